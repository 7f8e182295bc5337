// The longer steps of the ship's proofs. None of this runs.
part of ship

// Once every box under the tops is shaded, a box in their shade is only in the way of what's at or
// under one of them.
proof fn tops_cover_all(
  ship: Ship,
  lifted: Container?,
  tops: [Position],
  upper: Position,
  lower: Slot,
) {
  require every top in tops { ship.is_shaded_under(lifted, top, tops) }
  require tops.any(top => top.shades(upper))
  decreases upper.height()
  claim if ship.past.is_in_way(lifted, upper, lower) {
    tops.any(top => rules.is_at_or_under(lower, top))
  }

  prove every between: Position {
    if ship.past.has_under(lifted, upper, between) and ship.past.is_in_way(lifted, between, lower) {
      tops.any(top => rules.is_at_or_under(lower, top))
    }
  } by {
    tops_cover_all(ship, lifted, tops, between, lower)
  }
}

// A unit that goes by the work found below it blames only what the whole record would.
proof fn blames_rightly(ship: Ship, lift: Lift, freed: [Need], cause: Cause) {
  require ship.past.allows(lift)
  require ship.work_under_box(lift.container, lift.move.origin()) returns _
  require freed == ship.work_under_box(lift.container, lift.move.origin())

  spec unit = ship.units.get(lift.container) else Unit.ashore()
  claim if unit.may_blame(freed, cause) { ship.past.may_blame(lift, cause) }
  claim ship.past.is_corrected_by(lift)
    == (unit.is_misplaced
      or (unit.is_due_aboard
        and freed.any(need => need.charge is none or unit.blocked.has(need.work))))

  prove unit.standing() == ship.past.standing(lift.container)
  prove every work: WorkId {
    unit.blocked.has(work) == ship.past.was_put_over(lift.container, work)
  }

  prove every need in freed { ship.past.is_freed_by(lift, need.work.container) }
  prove freed.is_empty() == not any other: Container { ship.past.is_freed_by(lift, other) }
}

// So does a cover.
proof fn blames_opening_rightly(ship: Ship, name: CoverName, below: [Need], cause: Cause) {
  require ship.work_under_cover(name) returns _
  require below == ship.work_under_cover(name)

  spec hatch = ship.hatches.get(name) else Hatch.closed()
  claim if hatch.may_blame(below, cause) { ship.past.may_blame_opening(name, cause) }

  prove every work: WorkId {
    hatch.blocked.has(work) == ship.past.was_closed_over(name, work)
  }

  prove every need in below { ship.past.cover_blocks(name, need.work.container) }
  prove below.is_empty() == not any other: Container { ship.past.cover_blocks(name, other) }
  prove ship.past.is_over_mistake(name)
    == below.any(need => need.charge is none or hatch.blocked.has(need.work))
}
