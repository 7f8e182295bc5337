// Hatch covers, and which stacks they lie across. src/positions.stet says how high they lie.
import json { Json }
import sql { Row }
import ./names { CoverName }
import ./slots { Bay, Footprint, TwoDigits }

type Rows = List<TwoDigits>
  where not it.is_empty() and not names.has_repeat(it), "must have at least one row, and none twice"

// In each of its rows, it's as long as a box in its bay.
pub data Cover is Json, Row { name: CoverName, bay: Bay, rows: Rows }

pub spec fn Cover.lies_at(self, footprint: Footprint) -> Bool {
  footprint.bay == @bay and @rows.has(footprint.row)
}

fn Cover.footprints(self) -> List<Footprint> {
  claim every footprint: Footprint { result.has(footprint) == @lies_at(footprint) }

  @rows.map(row => Footprint { bay: @bay, row })
}

// The part of a cover that's in one row.
data Strip { cover: CoverName, footprint: Footprint }

// A ship's covers, kept so that it's quick to find those of one stack.
pub type Covers {
  by_name: Map<CoverName, List<Footprint>> = Map(),
  by_row: Map<Int, List<Strip>> = Map(),
}
  claim every strip: Strip {
    has_strip(@by_row, strip)
      == (@by_name.get(strip.cover) is some(places) and places.has(strip.footprint))
  }

spec fn has_strip(by_row: Map<Int, List<Strip>>, strip: Strip) -> Bool {
  by_row.get(strip.footprint.row) is some(strips) and strips.has(strip)
}

pub spec fn Covers.holds(self, name: CoverName, footprint: Footprint) -> Bool {
  @by_name.get(name) is some(places) and places.has(footprint)
}

pub fn Covers.new(planned: [Cover]) -> Covers {
  claim every name: CoverName {
    result.has(name) == any cover in planned { cover.name == name }
  }

  claim every name: CoverName, footprint: Footprint {
    result.holds(name, footprint)
      == any cover in planned { cover.name == name and cover.lies_at(footprint) }
  }

  var all = Covers {}
  for next in planned { all.add(next) }
  all
}

fn Covers.add(edit self, cover: Cover) {
  claim every name: CoverName { @has(name) == ((old self).has(name) or name == cover.name) }
  claim every name: CoverName, footprint: Footprint {
    @holds(name, footprint)
      == ((old self).holds(name, footprint) or (name == cover.name and cover.lies_at(footprint)))
  }

  places = cover.footprints()
  for index, footprint in places {
    invariant every strip: Strip {
      has_strip(@by_row, strip)
        == ((old self).holds(strip.cover, strip.footprint)
          or (strip.cover == cover.name and places[..index].has(strip.footprint)))
    }

    @by_row.get_or_insert(footprint.row, []).push(Strip { cover: cover.name, footprint })
  }

  @by_name.get_or_insert(cover.name, []).append(places)
}

pub fn Covers.has(self, name: CoverName) -> Bool { @by_name.has(name) }

pub fn Covers.footprints_of(self, name: CoverName) -> [Footprint] {
  claim every footprint: Footprint { result.has(footprint) == @holds(name, footprint) }

  @by_name[name]
}

// The covers that share some of the footprint.
pub fn Covers.in_stack(self, footprint: Footprint) -> List<CoverName> {
  claim every name: CoverName {
    result.has(name)
      == any place: Footprint { @holds(name, place) and place.is_in_line_with(footprint) }
  }

  prove every name: CoverName, place: Footprint {
    @holds(name, place) == has_strip(@by_row, Strip { cover: name, footprint: place })
  }

  strips = @by_row.get(footprint.row) else return []
  strips.filter(strip => strip.footprint.shares_stack(footprint)).map(strip => strip.cover)
}

pub fn has_overlap(planned: [Cover]) -> Bool {
  var earlier = Covers {}
  for cover in planned {
    if cover.footprints().any(footprint => not earlier.in_stack(footprint).is_empty()) {
      return true
    }

    earlier.add(cover)
  }

  false
}
