// Positions on a ship, and which of them lie over one another.
import json { Json }
import ./names { Container }

type Bay = Int where 1 <= it <= 99
type TwoDigits = Int where 0 <= it <= 99

// Written as BBRRTT, such as 020682. A 20-foot box is in an odd bay. A 40-foot box is in an even
// one, and takes up the odd bays on both sides of it. Tiers count upward.
pub data Slot { bay: Bay, row: TwoDigits, tier: TwoDigits }

pub Slot is Shown {
  fn text(self) -> Text { "{@bay.zero_pad(2)}{@row.zero_pad(2)}{@tier.zero_pad(2)}" }
}

pub Slot is FromText {
  misfit = "must be a bay, a row and a tier, of two digits each, such as 020682"

  fn read(text: Str) -> Slot? {
    if text.size != 6 { return none }
    digits = try text.parse_digits(10)
    Slot { bay: try Bay.of(digits / 10_000), row: Int(digits / 100 % 100), tier: Int(digits % 100) }
  }
}

// The first and last of the odd bays that a box here takes up.
fn Slot.span(self) -> (Int, Int) {
  if @bay % 2 == 0 { (@bay - 1, @bay + 1) } else { (@bay, @bay) }
}

pub fn Slot.shares_stack(self, other: Slot) -> Bool {
  (ours, theirs) = (@span(), other.span())
  @row == other.row and ours.0 <= theirs.1 and theirs.0 <= ours.1
}

pub data Spot is Json { container: Container, slot: Slot }

// Boxes and their slots, kept so that it's quick to find those in one stack.
pub type Stacks { by_bay_and_row: Map<(Int, Int), List<Spot>> = Map() }

pub fn Stacks.new() -> Stacks { Stacks {} }

pub fn Stacks.add(edit self, container: Container, slot: Slot) {
  @by_bay_and_row.get_or_insert((slot.bay, slot.row), []).push(Spot { container, slot })
}

// None stands for no slot at all.
pub fn Stacks.move(edit self, container: Container, from: Slot?, to: Slot?) {
  if from is some(slot) {
    @by_bay_and_row[(slot.bay, slot.row)].retain(spot => spot.container != container)
  }

  if to is some(slot) { @add(container, slot) }
}

// The boxes that are over, under or in the slot.
pub fn Stacks.in_stack(self, slot: Slot) -> List<Spot> {
  var found = List<Spot>()
  for bay in slot.bay - 2..=slot.bay + 2 {
    spots = @by_bay_and_row.get((bay, slot.row)) else continue
    found.append(spots.filter(spot => spot.slot.shares_stack(slot)))
  }

  found
}

// Returns a slot that overlaps an earlier one, if there is one.
pub fn first_clash(spots: [Spot]) -> Slot? {
  var stacks = Stacks()
  for spot in spots {
    if stacks.in_stack(spot.slot).any(other => other.slot.tier == spot.slot.tier) {
      return spot.slot
    }

    stacks.add(spot.container, spot.slot)
  }

  none
}
