// The longer steps of the ship's proofs. None of this runs.
part of ship

// Once every box under the tops is shaded, a box in their shade is only in the way of what's at or
// under one of them.
proof fn tops_cover_all(
  ship: Ship,
  lifted: Container?,
  tops: [Position],
  upper: Position,
  lower: Slot,
) {
  require every top in tops { ship.is_shaded_under(lifted, top, tops) }
  require tops.any(top => top.shades(upper))
  decreases upper.height()
  claim if ship.past.is_in_way(lifted, upper, lower) {
    tops.any(top => rules.is_at_or_under(lower, top))
  }

  prove every between: Position {
    if ship.past.has_under(lifted, upper, between) and ship.past.is_in_way(lifted, between, lower) {
      tops.any(top => rules.is_at_or_under(lower, top))
    }
  } by {
    tops_cover_all(ship, lifted, tops, between, lower)
  }
}

// Once a box's lift is past, the record bears out what its unit makes of it, and all that it did.
proof fn box_lift_is_borne_out(ship: Ship, lift: Lift, freed: [Need], blocked: BlockedWork) {
  require ship.past.allows(lift)
  require ship.work_under_box(lift.container, lift.move.origin()) returns _
  require freed == ship.work_under_box(lift.container, lift.move.origin())
  require every work: WorkId {
    blocked.has(work)
      == (ship.past.box_blocks(lift.container, lift.move.destination(), work.container)
        and ship.past.work_on(work.container) == work)
  }

  spec before = ship.past
  spec after = before.then(:lift(lift))
  spec unit = ship.units.get(lift.container) else Unit.ashore()
  claim not unit.blocked.has(WorkId { container: lift.container, aim: :box })
  claim every cause: Cause {
    if unit.may_blame(freed, cause) { after.has_lift_for(lift.number, :box(lift.container), cause) }
  } by {
    blames_rightly(ship, lift, freed, cause)
  }

  claim every job: Job {
    if before.bears_out(job) { after.bears_out(job) }
  }

  claim every job: Job {
    if before.is_billable(job) { after.is_billable(job) }
  }

  claim every job: Job {
    if before.names_its_load(job) { after.names_its_load(job) }
  }

  claim every container: Container, work: WorkId {
    after.was_put_over(container, work)
      == if container == lift.container {
        blocked.has(work)
      } else {
        before.was_put_over(container, work)
      }
  }

  claim after.has_lift_after_load(lift.number, unit.standing().unplaced_load)
  claim if not before.is_corrected_by(lift) { after.has_billable_lift(lift.number) }
  claim if before.is_corrected_by(lift) {
    unit.is_misplaced
      or (unit.is_due_aboard
        and freed.any(need => need.charge is none or unit.blocked.has(need.work)))
  } by {
    blames_rightly(ship, lift, freed, :terminal(:no_need))
  }
}

// The same goes for a cover's lift.
proof fn cover_lift_is_borne_out(ship: Ship, lift: CoverLift, below: [Need]) {
  require ship.past.allows_cover(lift)
  require ship.work_under_cover(lift.cover) returns _
  require below == ship.work_under_cover(lift.cover)

  spec before = ship.past
  spec after = before.then(:cover_lift(lift))
  spec hatch = ship.hatches.get(lift.cover) else Hatch.closed()
  claim every cause: Cause {
    if lift.move == :open and hatch.may_blame(below, cause) {
      after.has_lift_for(lift.number, :cover(lift.cover), cause)
        and if cause is :line(_) { after.has_billable_lift(lift.number) }
    }
  } by {
    blames_opening_rightly(ship, lift.cover, below, cause)
  }

  claim every job: Job {
    if before.bears_out(job) { after.bears_out(job) }
  }

  claim every job: Job {
    if before.is_billable(job) { after.is_billable(job) }
  }
}

// A unit that goes by the work found below it blames only what the whole record would.
proof fn blames_rightly(ship: Ship, lift: Lift, freed: [Need], cause: Cause) {
  require ship.past.allows(lift)
  require ship.work_under_box(lift.container, lift.move.origin()) returns _
  require freed == ship.work_under_box(lift.container, lift.move.origin())

  spec unit = ship.units.get(lift.container) else Unit.ashore()
  claim if unit.may_blame(freed, cause) { ship.past.may_blame(lift, cause) }
  claim ship.past.is_corrected_by(lift)
    == (unit.is_misplaced
      or (unit.is_due_aboard
        and freed.any(need => need.charge is none or unit.blocked.has(need.work))))

  prove unit.standing() == ship.past.standing(lift.container)
  prove every work: WorkId {
    unit.blocked.has(work) == ship.past.was_put_over(lift.container, work)
  }

  prove every need in freed { ship.past.is_freed_by(lift, need.work.container) }
  prove freed.is_empty() == not any other: Container { ship.past.is_freed_by(lift, other) }
}

// So does a cover.
proof fn blames_opening_rightly(ship: Ship, name: CoverName, below: [Need], cause: Cause) {
  require ship.work_under_cover(name) returns _
  require below == ship.work_under_cover(name)

  spec hatch = ship.hatches.get(name) else Hatch.closed()
  claim if hatch.may_blame(below, cause) { ship.past.may_blame_opening(name, cause) }

  prove every work: WorkId {
    hatch.blocked.has(work) == ship.past.was_closed_over(name, work)
  }

  prove every need in below { ship.past.cover_blocks(name, need.work.container) }
  prove below.is_empty() == not any other: Container { ship.past.cover_blocks(name, other) }
  prove ship.past.is_over_mistake(name)
    == below.any(need => need.charge is none or hatch.blocked.has(need.work))
}
