// Hatch covers, which lie between the hold and the deck.
import json { Json }
import sql { Row }
import ./names { CoverName }
import ./slots { Bay, Slot, TwoDigits }

// A slot in a lower tier is in the hold.
const first_deck_tier = 70

pub fn is_on_deck(slot: Slot) -> Bool { slot.tier >= first_deck_tier }

type Rows = List<TwoDigits>
  where not it.is_empty() and not names.has_repeat(it), "must have at least one row, and none twice"

// In each of its rows, it's as long as a box in its bay.
pub data Cover is Json, Row { name: CoverName, bay: Bay, rows: Rows }

// Where it lies, as the highest slot of the hold in each of its rows.
pub spec fn Cover.lies_at(self, slot: Slot) -> Bool {
  slot.bay == @bay and @rows.has(slot.row) and slot.tier == 69
}

fn Cover.slots(self) -> List<Slot> {
  claim every slot: Slot { result.has(slot) == @lies_at(slot) }

  @rows.map(row => Slot { bay: @bay, row, tier: first_deck_tier - 1 })
}

// The part of a cover that's in one row.
data Strip { cover: CoverName, slot: Slot }

// A ship's covers, kept so that it's quick to find those of one stack.
pub type Covers {
  by_name: Map<CoverName, List<Slot>> = Map(),
  by_row: Map<Int, List<Strip>> = Map(),
}
  claim every strip: Strip {
    has_strip(@by_row, strip)
      == (@by_name.get(strip.cover) is some(places) and places.has(strip.slot))
  }

spec fn has_strip(by_row: Map<Int, List<Strip>>, strip: Strip) -> Bool {
  by_row.get(strip.slot.row) is some(strips) and strips.has(strip)
}

pub spec fn Covers.holds(self, name: CoverName, slot: Slot) -> Bool {
  @by_name.get(name) is some(places) and places.has(slot)
}

pub fn Covers.new(planned: [Cover]) -> Covers {
  claim every name: CoverName {
    result.has(name) == any cover in planned { cover.name == name }
  }

  claim every name: CoverName, slot: Slot {
    result.holds(name, slot) == any cover in planned { cover.name == name and cover.lies_at(slot) }
  }

  var all = Covers {}
  for next in planned { all.add(next) }
  all
}

fn Covers.add(edit self, cover: Cover) {
  claim every name: CoverName { @has(name) == ((old self).has(name) or name == cover.name) }
  claim every name: CoverName, slot: Slot {
    @holds(name, slot)
      == ((old self).holds(name, slot) or (name == cover.name and cover.lies_at(slot)))
  }

  places = cover.slots()
  for index, slot in places {
    invariant every strip: Strip {
      has_strip(@by_row, strip)
        == ((old self).holds(strip.cover, strip.slot)
          or (strip.cover == cover.name and places[..index].has(strip.slot)))
    }

    @by_row.get_or_insert(slot.row, []).push(Strip { cover: cover.name, slot })
  }

  @by_name.get_or_insert(cover.name, []).append(places)
}

pub fn Covers.has(self, name: CoverName) -> Bool { @by_name.has(name) }

pub fn Covers.slots_of(self, name: CoverName) -> [Slot] {
  claim every slot: Slot { result.has(slot) == @holds(name, slot) }

  @by_name[name]
}

// The covers that the slot is on or under.
pub fn Covers.in_stack(self, slot: Slot) -> List<CoverName> {
  claim every name: CoverName {
    result.has(name) == any place: Slot { @holds(name, place) and place.is_in_line_with(slot) }
  }

  prove every name: CoverName, place: Slot {
    @holds(name, place) == has_strip(@by_row, Strip { cover: name, slot: place })
  }

  strips = @by_row.get(slot.row) else return []
  strips.filter(strip => strip.slot.shares_stack(slot)).map(strip => strip.cover)
}

pub fn has_overlap(planned: [Cover]) -> Bool {
  var earlier = Covers {}
  for cover in planned {
    if cover.slots().any(slot => not earlier.in_stack(slot).is_empty()) { return true }
    earlier.add(cover)
  }

  false
}
