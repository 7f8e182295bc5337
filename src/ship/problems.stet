// Why a lift can't have happened as it's recorded.
part of ship

pub type Problem =
  | not_in_that_slot
  | already_aboard
  | slot_occupied
  | under_another_box
  | no_such_cover
  | cover_closed
  | cover_open

pub Problem is Json

// It has a `container` or a `cover`.
pub data Unexplained is Json {
  lift: Int,
  container: Container? = none,
  cover: CoverName? = none,
  problem: Problem,
}

fn Ship.problem_with(self, lift: Lift) -> Problem? {
  claim (result is none) == @past.allows(lift)

  current = @units.get(lift.container)?.slot
  match lift.move {
    :on(_) => if current is not none { return :already_aboard }
    :off(from) | :shift(from, _) => {
      if current != from { return :not_in_that_slot }
      if @obstacle(lift.container, from) is some(problem) { return problem }
    }
  }

  to = lift.move.destination()
  if to is some(slot) and @obstacle(lift.container, slot) is some(problem) { return problem }
  if @is_shut_in(lift.move.origin()) or @is_shut_in(to) { return :cover_closed }
  if @is_on_open_cover(to) { :cover_open } else { none }
}

// What stops a crane from reaching the slot, other than the box that it's lifting.
fn Ship.obstacle(self, lifted: Container, slot: Slot) -> Problem? {
  claim (result is none) == @past.is_clear(lifted, slot)

  others = @aboard.in_stack(slot.footprint()).filter(spot => spot.container != lifted)
  prove every other: Container {
    if other != lifted and @units.get(other)?.slot is some(its) and its.is_in_line_with(slot) {
      others.has(Spot { container: other, slot: its })
    }
  }

  if others.any(spot => spot.slot.tier == slot.tier) { return :slot_occupied }
  if others.any(spot => spot.slot.tier > slot.tier) { return :under_another_box }
  none
}

fn Ship.is_shut_in(self, place: Slot?) -> Bool {
  claim result == @past.is_shut_in(place)

  slot = place else return false
  not is_on_deck(slot) and @covers.in_stack(slot.footprint()).any(name => not @is_open(name))
}

fn Ship.is_on_open_cover(self, place: Slot?) -> Bool {
  claim result == @past.is_on_open_cover(place)

  slot = place else return false
  is_on_deck(slot) and @covers.in_stack(slot.footprint()).any(name => @is_open(name))
}

fn Ship.problem_with_cover(self, lift: CoverLift) -> Problem? {
  claim (result is none) == @past.allows_cover(lift)

  if not @covers.has(lift.cover) { return :no_such_cover }
  match (lift.move, @is_open(lift.cover)) {
    (:close, false) => :cover_closed
    (:close, true) => none
    (:open, true) => :cover_open
    (:open, false) => if @has_box_on(lift.cover) { :under_another_box } else { none }
  }
}

fn Ship.has_box_on(self, name: CoverName) -> Bool {
  claim result == @past.has_box_on(name)

  @covers.footprints_of(name).any(footprint => @has_deck_box_over(footprint))
}

fn Ship.has_deck_box_over(self, footprint: Footprint) -> Bool {
  claim result == any container: Container {
    @past.standing(container).slot is some(its)
      and is_on_deck(its)
      and footprint.is_in_line_with(its.footprint())
  }

  spots = @aboard.in_stack(footprint)
  prove every container: Container {
    if @past.standing(container).slot is some(its) and footprint.is_in_line_with(its.footprint()) {
      spots.has(Spot { container, slot: its })
    }
  }

  spots.any(spot => is_on_deck(spot.slot))
}
