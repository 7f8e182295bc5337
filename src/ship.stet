// The ship as it stands partway through a replay, and what each list change and lift does to it.
import json { Json }
import ./causes { Cause, BlockedWork, Need, WorkId }
import ./covers { Cover, Covers }
import ./events { Arrival, Change, CoverLift, Lift }
import ./hatches { Hatch }
import ./jobs { Job, uses_if_any, uses_in }
import ./names { Container, CoverName }
import ./positions { Level, Position, is_on_deck }
import ./rules { Past, Standing }
import ./slots { Footprint, Slot, Spot, Stacks }
import ./units { Task, Unit }

part ship/in_the_way, ship/problems, ship/lemmas

pub type Ship {
  units: Map<Container, Unit> = Map(),
  aboard: Stacks = Stacks(),   // each unit's slot
  awaited: Stacks = Stacks(),  // each unit's requested slot
  covers: Covers,
  hatches: Map<CoverName, Hatch> = Map(),  // the covers that have been lifted
  has_work_begun: Bool = false,
  finished: List<Job> = [],
  pub readonly unexplained: List<Unexplained> = [],
  // what it has been through, which the claims below hold it to
  pub readonly past: ProofOnly<Past>,
}
  claim every container: Container { standing_in(@units, container) == @past.standing(container) }
  claim @unexplained.map(found => found.lift) == @past.impossible_lifts()
  claim every job in @finished { job.is_complete() }

  claim every container: Container, work: WorkId {
    (@units.get(container) is some(unit) and unit.blocked.has(work))
      == @past.was_put_over(container, work)
  }

  // Only what's billable is put down to a line, or can be if the line lists it afterward.
  claim every job in @finished {
    if job.cause is :line(_) { @past.is_billable(job) }
  }

  claim every _, unit in @units {
    if unit.unpaired is some(job) and not job.is_correction() { @past.has_billable_lift(job.first) }
  }

  // Every cause is borne out by the record, and every listing is one that its line made.
  claim @has_work_begun == @past.has_work_begun()
  claim every job in @finished { @past.bears_out(job) }
  claim every container, unit in @units {
    if unit.unpaired is some(job) { job.subject == :box(container) and @past.bears_out(job) }
  }

  claim every container, unit in @units {
    if unit.standing().listing is some(charge) {
      charge.container == container and @past.has_entry(charge.line, charge.change, container)
    }
  }

  claim every container, unit in @units {
    if unit.standing().booking is some(booking) { booking.charge.container == container }
  }

  claim every job in @finished { @past.names_its_load(job) }
  claim every _, unit in @units {
    if unit.unpaired is some(job) { @past.names_its_load(job) }
  }

  // The stacks have each box just where it is, and just where it's listed to go.
  claim every spot: Spot {
    @aboard.holds(spot) == (@units.get(spot.container)?.slot == spot.slot)
  }
  claim every spot: Spot {
    @awaited.holds(spot) == (@units.get(spot.container)?.awaited_at() == spot.slot)
  }

  // The covers are the plan's, and each is as the record leaves it.
  claim every name: CoverName { @covers.has(name) == @past.has_cover(name) }
  claim every name: CoverName, place: Footprint {
    @covers.holds(name, place) == @past.lies_at(name, place)
  }
  claim every name: CoverName {
    (@hatches.get(name) is some(hatch) and hatch.is_open()) == @past.is_open(name)
  }

  claim every name: CoverName, work: WorkId {
    (@hatches.get(name) is some(hatch) and hatch.blocked.has(work))
      == @past.was_closed_over(name, work)
  }

  claim every _, hatch in @hatches {
    if hatch.unpaired is some(job) {
      @past.bears_out(job) and if job.cause is :line(_) { @past.has_billable_lift(job.first) }
    }
  }

spec fn standing_in(all_units: Map<Container, Unit>, container: Container) -> Standing {
  if all_units.get(container) is some(unit) { unit.standing() } else { Standing {} }
}

pub spec fn Ship.uses_of(self, lift: Int) -> Int {
  uses_in(@finished, lift)
    + @units.values().sum(unit => uses_if_any(unit.unpaired, lift))
    + @hatches.values().sum(hatch => uses_if_any(hatch.unpaired, lift))
    + @unexplained.count(found => found.lift == lift)
}

pub fn Ship.new(plan: [Arrival], all_covers: [Cover]) -> Ship {
  claim result.past == Past { plan, covers: all_covers, events: [] }
  claim every number: Int { result.uses_of(number) == 0 }

  var ship = Ship {
    covers: Covers(all_covers),
    past: proof_only(Past { plan: [], covers: all_covers, events: [] }),
  }

  for index, box in plan {
    invariant ship.past == Past { plan: plan[..index], covers: all_covers, events: [] }
    invariant every spot: Spot {
      ship.aboard.holds(spot) == (ship.units.get(spot.container)?.slot == spot.slot)
    }

    ship.past = proof_only(Past { plan: plan[..index + 1], covers: all_covers, events: [] })
    ship.aboard.move(box.container, ship.units.get(box.container)?.slot, box.slot)
    ship.units[box.container] = Unit.arrived(box.slot)
  }

  ship
}

pub fn Ship.amend(edit self, change: Change) {
  claim @past == (old @past).then(:change(change))
  claim every number: Int { @uses_of(number) == (old self).uses_of(number) }

  edit unit = @units.get_or_insert(change.container, Unit.ashore())
  awaited_at = unit.awaited_at()
  if unit.amend(change, is_late: @has_work_begun) is some(job) { @finished.push(job) }
  @awaited.move(change.container, awaited_at, unit.awaited_at())
  @past = proof_only(@past.then(:change(change)))
}

// An unexplained lift doesn't move its box, since it's not known what really happened.
pub fn Ship.lift(edit self, lift: Lift) {
  claim @past == (old @past).then(:lift(lift))
  claim every number: Int {
    @uses_of(number) == (old self).uses_of(number) + Int(number == lift.number)
  }

  if @problem_with(lift) is some(problem) {
    @unexplained.push(Unexplained { lift: lift.number, container: lift.container, problem })
    @past = proof_only(@past.then(:lift(lift)))
    return
  }

  freed = @work_under_box(lift.container, lift.move.origin())
  blocked = BlockedWork(@work_under_box(lift.container, lift.move.destination()))
  proof box_lift_is_borne_out(self, lift, freed, blocked)

  // It's a copy, since `freed` borrows from the other units.
  var unit = copy @units.get(lift.container) else Unit.ashore()
  (slot, awaited_at) = (unit.slot, unit.awaited_at())
  if unit.lift(lift, freed, blocked) is some(job) { @finished.push(job) }

  @aboard.move(lift.container, slot, unit.slot)
  @awaited.move(lift.container, awaited_at, unit.awaited_at())
  @units[lift.container] = unit
  @has_work_begun = true
  @past = proof_only(@past.then(:lift(lift)))
}

pub fn Ship.lift_cover(edit self, lift: CoverLift) {
  claim @past == (old @past).then(:cover_lift(lift))
  claim every number: Int {
    @uses_of(number) == (old self).uses_of(number) + Int(number == lift.number)
  }

  if @problem_with_cover(lift) is some(problem) {
    @unexplained.push(Unexplained { lift: lift.number, cover: lift.cover, problem })
    @past = proof_only(@past.then(:cover_lift(lift)))
    return
  }

  below = @work_under_cover(lift.cover)
  proof cover_lift_is_borne_out(self, lift, below)

  var hatch = copy @hatches.get(lift.cover) else Hatch.closed()
  if hatch.lift(lift, below) is some(job) { @finished.push(job) }

  @hatches[lift.cover] = hatch
  @has_work_begun = true
  @past = proof_only(@past.then(:cover_lift(lift)))
}

fn Ship.is_open(self, name: CoverName) -> Bool {
  claim result == @past.is_open(name)

  @hatches.get(name) is some(hatch) and hatch.is_open()
}

pub fn Ship.tasks(self) -> List<Task> {
  claim every task: Task { result.has(task) == @past.calls_for(task) }

  claim result.is_empty() == @past.is_finished()

  @units.filter_map((container, unit) => unit.task(container))
    + @hatches.filter_map((name, hatch) => hatch.task(name))
}

// Finished or not, in the order that they were recorded.
pub fn Ship.jobs(self) -> List<Job> {
  claim every number: Int {
    uses_in(result, number) + @unexplained.count(found => found.lift == number) == @uses_of(number)
  }

  claim every job in result {
    @finished.has(job)
      or @units.any((_, unit) => unit.unpaired == job)
      or @hatches.any((_, hatch) => hatch.unpaired == job)
  }

  claim if @past.is_finished() {
    every job in result { job.is_complete() }
  }

  var all_jobs = @finished + unpaired_jobs(@units) + open_hatch_jobs(@hatches)
  all_jobs.sort_by(job => job.first)
  all_jobs
}

fn unpaired_jobs(all_units: Map<Container, Unit>) -> List<Job> {
  claim every number: Int {
    uses_in(result, number) == all_units.values().sum(unit => uses_if_any(unit.unpaired, number))
  }

  claim every job in result {
    any _, unit in all_units { unit.unpaired == job }
  }

  all_units.filter_map((_, unit) => unit.unpaired)
}

fn open_hatch_jobs(all_hatches: Map<CoverName, Hatch>) -> List<Job> {
  claim every number: Int {
    uses_in(result, number)
      == all_hatches.values().sum(hatch => uses_if_any(hatch.unpaired, number))
  }

  claim every job in result {
    any _, hatch in all_hatches { hatch.unpaired == job }
  }

  all_hatches.filter_map((_, hatch) => hatch.unpaired)
}
