// Hatch covers, which lie between the hold and the deck.
import json { Json }
import sql { Row }
import ./names { CoverName }
import ./slots { Bay, Slot, TwoDigits }

// A slot in a lower tier is in the hold.
const first_deck_tier = 70

pub fn is_on_deck(slot: Slot) -> Bool { slot.tier >= first_deck_tier }

type Rows = List<TwoDigits>
  where not it.is_empty() and not names.has_repeat(it), "must have at least one row, and none twice"

// In each of its rows, it's as long as a box in its bay.
pub data Cover is Json, Row { name: CoverName, bay: Bay, rows: Rows }

// Where it lies, as the highest slot of the hold in each of its rows.
fn Cover.slots(self) -> List<Slot> {
  @rows.map(row => Slot { bay: @bay, row, tier: first_deck_tier - 1 })
}

// The part of a cover that's in one row.
data Strip { cover: CoverName, slot: Slot }

// A ship's covers, kept so that it's quick to find those of one stack.
pub type Covers {
  by_name: Map<CoverName, List<Slot>> = Map(),
  by_row: Map<Int, List<Strip>> = Map(),
}

pub fn Covers.new(planned: [Cover]) -> Covers {
  var all = Covers {}
  for cover in planned { all.add(cover) }
  all
}

fn Covers.add(edit self, cover: Cover) {
  for slot in cover.slots() {
    @by_row.get_or_insert(slot.row, []).push(Strip { cover: cover.name, slot })
  }

  @by_name.get_or_insert(cover.name, []).append(cover.slots())
}

pub fn Covers.has(self, name: CoverName) -> Bool { @by_name.has(name) }

pub fn Covers.slots_of(self, name: CoverName) -> [Slot] { @by_name[name] }

// The covers that the slot is on or under.
pub fn Covers.in_stack(self, slot: Slot) -> List<CoverName> {
  strips = @by_row.get(slot.row) else return []
  strips.filter(strip => strip.slot.shares_stack(slot)).map(strip => strip.cover)
}

pub fn has_overlap(planned: [Cover]) -> Bool {
  var earlier = Covers {}
  for cover in planned {
    if cover.slots().any(slot => not earlier.in_stack(slot).is_empty()) { return true }
    earlier.add(cover)
  }

  false
}
