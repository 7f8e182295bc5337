// Finds the work that a box or a cover is in the way of.
part of ship

// Work is charged to the box's booking or latest listing, unless the terminal misplaced the box.
spec fn is_as_recorded(need: Need, box: Standing) -> Bool {
  need.work.aim == box.aim()
    and if box.is_misplaced {
      need.charge is none
    } else {
      need.charge is not none and need.charge == box.charge()
    }
}

// The work on other boxes that this one blocks by standing in `place`, which is none for the quay.
fn Ship.work_under_box(self, container: Container, place: Slot?) -> List<Need> {
  from self
  claim every other: Container {
    result.any(need => need.work.container == other) == @past.box_blocks(container, place, other)
  }

  claim every need in result { is_as_recorded(need, @past.standing(need.work.container)) }

  slot = place else return []
  @work_below(container, positions.of_box(slot))
}

fn Ship.work_under_cover(self, name: CoverName) -> List<Need> {
  claim every other: Container {
    result.any(need => need.work.container == other) == @past.cover_blocks(name, other)
  }

  claim every need in result { is_as_recorded(need, @past.standing(need.work.container)) }

  places = @covers.footprints_of(name)
  var found = List<Need>()
  for index, footprint in places {
    invariant every other: Container {
      found.any(need => need.work.container == other)
        == any place in places[..index] { @past.blocks(none, positions.of_cover(place), other) }
    }

    found.append(@work_below(none, positions.of_cover(footprint)))
  }

  found
}

// The work on other boxes that's blocked from `upper`. `lifted` is none for a cover.
fn Ship.work_below(self, lifted: Container?, upper: Position) -> List<Need> {
  from self

  // None of it is missed.
  claim every container: Container, reach: Slot {
    if container != lifted
        and @units.get(container) is some(unit)
        and unit.has_work_at(reach)
        and @past.is_in_way(lifted, upper, reach) {
      result.has(unit.need(container, reach))
    }
  }

  // None of it is made up.
  claim every need in result {
    need.work.container != lifted
      and @units.get(need.work.container) is some(unit)
      and any reach: Slot {
        unit.has_work_at(reach)
          and @past.is_in_way(lifted, upper, reach)
          and need == unit.need(need.work.container, reach)
      }
  }

  claim every other: Container {
    result.any(need => need.work.container == other) == @past.blocks(lifted, upper, other)
  }

  claim every need in result { is_as_recorded(need, @past.standing(need.work.container)) }

  spots = @tops_pinned_from(lifted, upper).flat_map(top => @spots_at_or_under(top))
  prove every container: Container, reach: Slot {
    if @units.get(container) is some(unit)
        and unit.has_work_at(reach)
        and @past.is_in_way(lifted, upper, reach) {
      spots.has(Spot { container, slot: reach })
    }
  }

  var found = List<Need>()
  for index, spot in spots {
    invariant every done in spots[..index] {
      if done.container != lifted
          and @units.get(done.container) is some(box)
          and box.has_work_at(done.slot) {
        found.has(box.need(done.container, done.slot))
      }
    }

    invariant every need in found {
      need.work.container != lifted
        and @units.get(need.work.container) is some(box)
        and any reach: Slot {
          box.has_work_at(reach)
            and @past.is_in_way(lifted, upper, reach)
            and need == box.need(need.work.container, reach)
        }
    }

    unit = @units[spot.container]
    if spot.container != lifted and unit.has_work_at(spot.slot) {
      found.push(unit.need(spot.container, spot.slot))
    }
  }

  found
}

// Where boxes stand, and where they're listed to go.
fn Ship.spots_at_or_under(self, top: Position) -> List<read Spot> {
  from self
  claim every spot: Spot {
    result.has(spot)
      == ((@aboard.holds(spot) or @awaited.holds(spot)) and rules.is_at_or_under(spot.slot, top))
  }

  spots = @aboard.in_stack(top.footprint) + @awaited.in_stack(top.footprint)
  spots.filter(spot => positions.of_box(spot.slot).height() <= top.height())
}

// Whether all that's under `upper`, other than the lifted box, is shaded by one of `tops`.
spec fn Ship.is_shaded_under(self, lifted: Container?, upper: Position, tops: [Position]) -> Bool {
  every lower: Position {
    if @past.has_under(lifted, upper, lower) { tops.any(top => top.shades(lower)) }
  }
}

// A box pins down those under it, and a 40-foot one or a cover passes that on to its other stacks.
// This returns `start`, and the positions of the pinned boxes and covers that lead to other stacks.
fn Ship.tops_pinned_from(self, lifted: Container?, start: Position) -> List<Position> {
  claim every lower: Slot {
    @past.is_in_way(lifted, start, lower) == result.any(top => rules.is_at_or_under(lower, top))
  }

  var tops: List<Position> = [start], searched = 0
  while searched < tops.size {
    // Nothing is missed under the tops that have been searched, and no top reaches too far.
    invariant every i in 0..searched { @is_shaded_under(lifted, tops[i], tops) }
    invariant every top in tops {
      every lower: Slot {
        if @past.is_in_way(lifted, top, lower) { @past.is_in_way(lifted, start, lower) }
      }
    }

    tops.append(@unshaded_under(lifted, tops[searched], tops))
    searched += 1
  }

  prove every lower: Slot {
    if @past.is_in_way(lifted, start, lower) { tops.any(top => rules.is_at_or_under(lower, top)) }
  } by {
    tops_cover_all(self, lifted, tops, start, lower)
  }

  tops
}

// Returns enough of what's under `upper` to shade all that `tops` don't.
fn Ship.unshaded_under(
  self,
  lifted: Container?,
  upper: Position,
  tops: [Position],
) -> List<Position> {
  claim @is_shaded_under(lifted, upper, tops + result)
  claim every lower in result { @past.has_under(lifted, upper, lower) }

  var under =
    @positions_under(lifted, upper).filter(lower => not tops.any(top => top.shades(lower)))
  under.sort_by(lower => -lower.height())
  var found = List<Position>()
  for index, lower in under {
    invariant every done in under[..index] { found.any(top => top.shades(done)) }
    invariant every top in found { under.has(top) }

    if not found.any(top => top.shades(lower)) { found.push(lower) }
  }

  found
}

// Where the other boxes under `upper` stand. A closed cover counts as one box across all its rows.
fn Ship.positions_under(self, lifted: Container?, upper: Position) -> List<Position> {
  claim every lower: Position { result.has(lower) == @past.has_under(lifted, upper, lower) }

  prove every other: Container {
    if @past.standing(other).slot is some(its) {
      @aboard.holds(Spot { container: other, slot: its })
    }
  }

  spots = @aboard.in_stack(upper.footprint)
  prove every spot in spots { @past.standing(spot.container).slot == spot.slot }
  boxes = spots.filter_map(spot => {
    lower = positions.of_box(spot.slot)
    if spot.container != lifted and lower.height() < upper.height() { lower } else { none }
  })

  if upper.height() <= Level.covers.height() { return boxes }
  boxes + @closed_covers_across(upper.footprint).map(place => positions.of_cover(place))
}

// Every row of each closed cover that shares some of the footprint.
fn Ship.closed_covers_across(self, footprint: Footprint) -> List<Footprint> {
  claim every place: Footprint {
    result.has(place) == any name: CoverName {
      @past.spans(name, footprint) and not @past.is_open(name) and @past.lies_at(name, place)
    }
  }

  spanning = @covers.in_stack(footprint)
  var found = List<Footprint>()
  for index, next in spanning {
    invariant every place: Footprint {
      found.has(place)
        == any name in spanning[..index] { not @past.is_open(name) and @past.lies_at(name, place) }
    }

    if not @is_open(next) { found.extend(@covers.footprints_of(next)) }
  }

  found
}
