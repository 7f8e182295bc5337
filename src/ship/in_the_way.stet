// Finds the work that a box or a cover is in the way of.
part of ship

// Work is charged to the box's booking or latest listing, unless the terminal misplaced the box.
spec fn is_as_recorded(need: Need, box: Standing) -> Bool {
  need.work.aim == box.aim()
    and if box.is_misplaced {
      need.charge is none
    } else {
      need.charge is not none and need.charge == box.charge()
    }
}

// The work on other boxes that the lifted one blocks by standing in this slot. `lifted` is none
// for a cover.
fn Ship.work_below(self, lifted: Container?, place: Slot?) -> List<Need> {
  from self

  // None of it is missed.
  claim every container: Container, reach: Slot {
    if container != lifted
        and place is some(slot)
        and @units.get(container) is some(unit)
        and unit.has_work_at(reach)
        and @past.is_in_way(lifted, slot, reach) {
      result.has(unit.need(container, reach))
    }
  }

  // None of it is made up.
  claim every need in result {
    need.work.container != lifted
      and place is some(slot)
      and @units.get(need.work.container) is some(unit)
      and any reach: Slot {
        unit.has_work_at(reach)
          and @past.is_in_way(lifted, slot, reach)
          and need == unit.need(need.work.container, reach)
      }
  }

  claim every other: Container {
    result.any(need => need.work.container == other) == @past.blocks(lifted, place, other)
  }

  claim every need in result { is_as_recorded(need, @past.standing(need.work.container)) }

  slot = place else return []
  spots = @tops_pinned_from(lifted, slot).flat_map(top => @spots_at_or_under(top))
  prove every container: Container, reach: Slot {
    if @units.get(container) is some(unit)
        and unit.has_work_at(reach)
        and @past.is_in_way(lifted, slot, reach) {
      spots.has(Spot { container, slot: reach })
    }
  }

  var found = List<Need>()
  for index, spot in spots {
    invariant every done in spots[..index] {
      if done.container != lifted
          and @units.get(done.container) is some(box)
          and box.has_work_at(done.slot) {
        found.has(box.need(done.container, done.slot))
      }
    }

    invariant every need in found {
      need.work.container != lifted
        and @units.get(need.work.container) is some(box)
        and any reach: Slot {
          box.has_work_at(reach)
            and @past.is_in_way(lifted, slot, reach)
            and need == box.need(need.work.container, reach)
        }
    }

    unit = @units[spot.container]
    if spot.container != lifted and unit.has_work_at(spot.slot) {
      found.push(unit.need(spot.container, spot.slot))
    }
  }

  found
}

fn Ship.work_under_cover(self, name: CoverName) -> List<Need> {
  claim every other: Container {
    result.any(need => need.work.container == other) == @past.cover_blocks(name, other)
  }

  claim every need in result { is_as_recorded(need, @past.standing(need.work.container)) }

  places = @tops_under(name)
  var found = List<Need>()
  for index, slot in places {
    invariant every other: Container {
      found.any(need => need.work.container == other)
        == any place in places[..index] { @past.blocks(none, place, other) }
    }

    found.append(@work_below(none, slot))
  }

  found
}

// Where boxes stand, and where they're listed to go.
fn Ship.spots_at_or_under(self, top: Slot) -> List<read Spot> {
  from self
  claim every spot: Spot {
    result.has(spot)
      == ((@aboard.holds(spot) or @awaited.holds(spot)) and spot.slot.is_at_or_under(top))
  }

  (@aboard.in_stack(top.footprint()) + @awaited.in_stack(top.footprint())).filter(
    spot => spot.slot.tier <= top.tier
  )
}

// Whether each box that's under `upper`, other than the lifted one, is shaded by one of `tops`.
spec fn Ship.is_shaded_under(self, lifted: Container?, upper: Slot, tops: [Slot]) -> Bool {
  every slot: Slot {
    if @past.has_under(lifted, upper, slot) { tops.any(top => top.shades(slot)) }
  }
}

// A box pins down those under it, and a 40-foot one or a cover passes that on to its other stacks.
// This returns the lifted box's slot, and those of the pinned boxes that lead to other stacks.
fn Ship.tops_pinned_from(self, lifted: Container?, slot: Slot) -> List<Slot> {
  claim every lower: Slot {
    @past.is_in_way(lifted, slot, lower) == result.any(top => lower.is_at_or_under(top))
  }

  var tops: List<Slot> = [slot], searched = 0
  while searched < tops.size {
    // Nothing is missed under the tops that have been searched, and no top reaches too far.
    invariant every i in 0..searched { @is_shaded_under(lifted, tops[i], tops) }
    invariant every top in tops {
      every lower: Slot {
        if @past.is_in_way(lifted, top, lower) { @past.is_in_way(lifted, slot, lower) }
      }
    }

    tops.append(@unshaded_under(lifted, tops[searched], tops))
    searched += 1
  }

  prove every lower: Slot {
    if @past.is_in_way(lifted, slot, lower) { tops.any(top => lower.is_at_or_under(top)) }
  } by {
    tops_cover_all(self, lifted, tops, slot, lower)
  }

  tops
}

// Returns enough of the boxes under `upper` to shade all of those that `tops` don't.
fn Ship.unshaded_under(self, lifted: Container?, upper: Slot, tops: [Slot]) -> List<Slot> {
  claim @is_shaded_under(lifted, upper, tops + result)
  claim every slot in result { @past.has_under(lifted, upper, slot) }

  var under = @slots_under(lifted, upper).filter(slot => not tops.any(top => top.shades(slot)))
  under.sort_by(slot => -slot.tier)
  var found = List<Slot>()
  for index, slot in under {
    invariant every done in under[..index] { found.any(top => top.shades(done)) }
    invariant every top in found { under.has(top) }

    if not found.any(top => top.shades(slot)) { found.push(slot) }
  }

  found
}

// Where the other boxes under `upper` stand. A closed cover counts as one box across all its rows.
fn Ship.slots_under(self, lifted: Container?, upper: Slot) -> List<Slot> {
  claim every slot: Slot { result.has(slot) == @past.has_under(lifted, upper, slot) }

  prove every other: Container {
    if @past.standing(other).slot is some(its) {
      @aboard.holds(Spot { container: other, slot: its })
    }
  }

  boxes = @aboard.in_stack(upper.footprint()).filter_map(spot => {
    if spot.container != lifted and spot.slot.tier < upper.tier { spot.slot } else { none }
  })

  if not is_on_deck(upper) { return boxes }
  boxes + @closed_covers_under(upper)
}

fn Ship.closed_covers_under(self, upper: Slot) -> List<Slot> {
  claim every slot: Slot {
    result.has(slot) == any name: CoverName {
      @past.spans(name, upper) and not @past.is_open(name) and @past.lies_at_or_on(name, slot)
    }
  }

  spanning = @covers.in_stack(upper)
  var found = List<Slot>()
  for index, next in spanning {
    invariant every slot: Slot {
      found.has(slot) == any name in spanning[..index] {
        not @past.is_open(name) and @past.lies_at_or_on(name, slot)
      }
    }

    if not @is_open(next) { found.append(@tops_under(next)) }
  }

  found
}

// Where the cover lies, and the boxes in the hold's top tier, which may reach beyond it.
fn Ship.tops_under(self, name: CoverName) -> List<Slot> {
  claim every slot: Slot { result.has(slot) == @past.lies_at_or_on(name, slot) }

  places = @covers.slots_of(name)
  prove every place: Slot { places.has(place) == @past.lies_at(name, place) }

  var found = copy places
  for index, place in places {
    invariant every slot: Slot {
      found.has(slot)
        == (places.has(slot)
          or (@past.has_box_at(slot) and any done in places[..index] { slot.overlaps(done) }))
    }

    found.append(@boxes_level_with(place))
  }

  prove every slot: Slot {
    (any place in places { slot.overlaps(place) }) == (slot.tier == 69 and @past.spans(name, slot))
  }

  found
}

fn Ship.boxes_level_with(self, place: Slot) -> List<Slot> {
  claim every slot: Slot {
    result.has(slot) == (slot.overlaps(place) and @past.has_box_at(slot))
  }

  spots = @aboard.in_stack(place.footprint())
  prove every spot in spots { @past.standing(spot.container).slot == spot.slot }
  prove every container: Container {
    if @past.standing(container).slot is some(its) and its.is_in_line_with(place) {
      spots.has(Spot { container, slot: its })
    }
  }

  spots.filter_map(spot => if spot.slot.tier == place.tier { spot.slot } else { none })
}
