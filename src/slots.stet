// Slots on a ship, and which of them lie over one another.
import json { Json }
import ./names { Container }

pub type Bay = Int where 1 <= it <= 99
pub type TwoDigits = Int where 0 <= it <= 99

// Written as BBRRTT, such as 020682. A 20-foot box is in an odd bay. A 40-foot box is in an even
// one, and takes up the odd bays on both sides of it. Tiers count upward.
pub data Slot { bay: Bay, row: TwoDigits, tier: TwoDigits }

pub Slot is Shown {
  fn text(self) -> Text { "{@bay.zero_pad(2)}{@row.zero_pad(2)}{@tier.zero_pad(2)}" }
}

pub Slot is FromText {
  misfit = "must be a bay, a row and a tier, of two digits each, such as 020682"

  fn read(text: Str) -> Slot? {
    if text.size != 6 { return none }
    digits = try text.parse_digits(10)
    Slot { bay: try Bay.of(digits / 10_000), row: Int(digits / 100 % 100), tier: Int(digits % 100) }
  }
}

pub fn Slot.footprint(self) -> Footprint { Footprint { bay: @bay, row: @row } }

pub spec fn Slot.is_in_line_with(self, other: Slot) -> Bool {
  @footprint().is_in_line_with(other.footprint())
}

pub spec fn Slot.overlaps(self, other: Slot) -> Bool {
  @is_in_line_with(other) and @tier == other.tier
}

// The length of one row that a box or a cover takes up, as it's seen from above.
pub data Footprint { bay: Bay, row: TwoDigits }

// The first and last of its odd bays.
fn Footprint.span(self) -> (Int, Int) {
  if @bay % 2 == 0 { (@bay - 1, @bay + 1) } else { (@bay, @bay) }
}

// It takes up one odd bay or two.
spec fn Footprint.takes_up(self, bay: Int) -> Bool { bay % 2 == 1 and -1 <= bay - @bay <= 1 }

// Whether some 20 feet of one row are in both.
pub spec fn Footprint.is_in_line_with(self, other: Footprint) -> Bool {
  @row == other.row
    and ((@takes_up(@bay - 1) and other.takes_up(@bay - 1))
      or (@takes_up(@bay) and other.takes_up(@bay))
      or (@takes_up(@bay + 1) and other.takes_up(@bay + 1)))
}

pub fn Footprint.shares_stack(self, other: Footprint) -> Bool {
  claim result == @is_in_line_with(other)
  claim result == other.is_in_line_with(self)

  (ours, theirs) = (@span(), other.span())
  @row == other.row and ours.0 <= theirs.1 and theirs.0 <= ours.1
}

// Whether the other sticks out at neither end of this one.
pub fn Footprint.contains(self, other: Footprint) -> Bool {
  claim if result {
    every lower: Footprint {
      if lower.is_in_line_with(other) { lower.is_in_line_with(self) }
    }
  }

  (ours, theirs) = (@span(), other.span())
  @row == other.row and ours.0 <= theirs.0 and theirs.1 <= ours.1
}

pub data Spot is Json { container: Container, slot: Slot }

// Boxes and their slots, kept so that it's quick to find those in one stack.
pub type Stacks { by_bay_and_row: Map<(Int, Int), List<Spot>> = Map() }
  claim every key, spots in @by_bay_and_row {
    every spot in spots { key == (Int(spot.slot.bay), Int(spot.slot.row)) }
  }

pub spec fn Stacks.holds(self, spot: Spot) -> Bool {
  @by_bay_and_row.get((spot.slot.bay, spot.slot.row)) is some(spots) and spots.has(spot)
}

pub fn Stacks.new() -> Stacks {
  claim every spot: Spot { not result.holds(spot) }

  Stacks {}
}

pub fn Stacks.add(edit self, container: Container, slot: Slot) {
  claim every spot: Spot {
    @holds(spot) == ((old self).holds(spot) or (spot.container == container and spot.slot == slot))
  }

  @by_bay_and_row.get_or_insert((slot.bay, slot.row), []).push(Spot { container, slot })
}

// None stands for no slot at all.
pub fn Stacks.move(edit self, container: Container, from: Slot?, to: Slot?) {
  proved require if from is some(slot) { @holds(Spot { container, slot }) }
  claim every spot: Spot {
    @holds(spot)
      == if spot.container == container {
        to == spot.slot or (from != spot.slot and (old self).holds(spot))
      } else {
        (old self).holds(spot)
      }
  }

  if from is some(slot) {
    @by_bay_and_row[(slot.bay, slot.row)].retain(spot => {
      spot.slot != slot or spot.container != container
    })
  }

  if to is some(slot) { @add(container, slot) }
}

// The boxes, in any tier, that share some of the footprint.
pub fn Stacks.in_stack(self, footprint: Footprint) -> List<read Spot> {
  from self
  claim every spot: Spot {
    result.has(spot) == (@holds(spot) and spot.slot.footprint().is_in_line_with(footprint))
  }

  var found = List<read Spot>()
  for bay in footprint.bay - 2..footprint.bay + 3 {
    invariant every spot: Spot {
      found.has(spot)
        == (@holds(spot)
          and spot.slot.footprint().is_in_line_with(footprint)
          and spot.slot.bay < bay)
    }

    spots = @by_bay_and_row.get((bay, footprint.row)) else continue

    // These all have one footprint.
    if spots.first() is some(first) and first.slot.footprint().shares_stack(footprint) {
      for spot in spots { found.push(spot) }
    }
  }

  found
}

pub fn Stacks.is_taken(self, slot: Slot) -> Bool {
  claim result == any spot: Spot { @holds(spot) and spot.slot.overlaps(slot) }

  @in_stack(slot.footprint()).any(other => other.slot.tier == slot.tier)
}

// Returns a slot that overlaps an earlier one, if there is one.
pub fn first_clash(spots: [Spot]) -> Slot? {
  claim (result is none) == every i in 0..spots.size {
    every j in 0..i { not spots[j].slot.overlaps(spots[i].slot) }
  }

  var stacks = Stacks()
  for index, spot in spots {
    invariant every held: Spot { stacks.holds(held) == spots[..index].has(held) }
    invariant every i in 0..index {
      every j in 0..i { not spots[j].slot.overlaps(spots[i].slot) }
    }

    if stacks.is_taken(spot.slot) { return spot.slot }
    stacks.add(spot.container, spot.slot)
  }

  none
}
