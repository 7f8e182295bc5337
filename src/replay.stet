// Works out a call's jobs by going through its lifts and list changes in order of time. Nothing is
// carried over from one replay to the next, so a lift that's recorded late simply takes its place.
import json { Json }
import ./causes { Cause, Covered, Need }
import ./covers { Cover, Covers, is_on_deck }
import ./events { Arrival, Change, CoverLift, Event, Lift }
import ./hatches { Hatch }
import ./homes
import ./jobs { Job, uses_if_any, uses_in }
import ./names { Container, CoverName }
import ./rules { Past, Standing }
import ./slots { Slot, Spot, Stacks }
import ./units { Task, Unit }

// Why a lift can't have happened as it's recorded.
pub type Problem =
  | not_in_that_slot
  | already_aboard
  | slot_occupied
  | under_another_box
  | no_such_cover
  | cover_closed
  | cover_open

pub Problem is Json

// It has a `container` or a `cover`.
pub data Unexplained is Json {
  lift: Int,
  container: Container? = none,
  cover: CoverName? = none,
  problem: Problem,
}

pub data Outcome { jobs: List<Job>, unexplained: List<Unexplained>, tasks: List<Task> }

// An unexplained lift holds the ship too, since it may have left a box on the quay.
pub fn Outcome.can_close(self) -> Bool { @tasks.is_empty() and @unexplained.is_empty() }

pub data History {
  plan: List<Arrival>,
  covers: List<Cover> = [],
  changes: List<Change>,
  lifts: List<Lift>,
  cover_lifts: List<CoverLift> = [],
}

fn order_of(event: Event) -> (Moment, Int) {
  match event {
    :change(change) => (change.at, change.number)
    :lift(lift) => (lift.at, lift.entry)
    :cover_lift(lift) => (lift.at, lift.entry)
  }
}

spec fn is_lift(event: Event, number: Int) -> Bool {
  (event is :lift(lift) and lift.number == number)
    or (event is :cover_lift(lift) and lift.number == number)
}

spec fn History.lifts_numbered(self, number: Int) -> Int {
  @lifts.count(lift => lift.number == number) + @cover_lifts.count(lift => lift.number == number)
}

fn History.events(self) -> List<Event> {
  claim every number: Int {
    result.count(event => is_lift(event, number)) == @lifts_numbered(number)
  }

  // It's the whole record, in order.
  claim is_permutation(
    result,
    @changes.map(change => Event.change(change))
      + @lifts.map(lift => Event.lift(lift))
      + @cover_lifts.map(lift => Event.cover_lift(lift)),
  )
  claim every i in 1..result.size { rules.may_precede(result[i - 1], result[i]) }

  var events = @changes.map(change => Event.change(change))
    + @lifts.map(lift => Event.lift(lift))
    + @cover_lifts.map(lift => Event.cover_lift(lift))
  events.sort_by(event => order_of(event))
  events
}

// The lifts that a planner has put down to the terminal, and the loads that count as if one had.
fn History.mistakes(self, all_jobs: [Job]) -> Set<Int> {
  claim every number: Int {
    result.has(number)
      == (@lifts.any(lift => lift.is_mistake and lift.number == number)
        or @cover_lifts.any(lift => lift.is_mistake and lift.number == number)
        or all_jobs.any(job => job.kind is :left_ashore and job.unplaced_load == number))
  }

  Set.of(
    @lifts.filter(lift => lift.is_mistake).map(lift => lift.number)
      + @cover_lifts.filter(lift => lift.is_mistake).map(lift => lift.number)
      + all_jobs.filter_map(job => job.spoiled_load())
  )
}

spec fn is_billable(job: Job, past: Past) -> Bool {
  job.kind is not :wrong_load
    and past.has_billable_lift(job.first)
    and if job.second is some(second) { past.has_billable_lift(second) }
}

spec fn names_its_load(job: Job, past: Past) -> Bool {
  if job.kind is :left_ashore { past.has_lift_after_load(job.first, job.unplaced_load) }
}

pub fn History.replay(self) -> Outcome {
  // Every lift belongs to exactly one job or appears as unexplained, and none is made up.
  claim every number: Int {
    uses_in(result.jobs, number) + result.unexplained.count(found => found.lift == number)
      == @lifts_numbered(number)
  }

  // A call can't close while a box is waiting to be put back, or to be taken off again.
  claim if result.can_close() {
    every job in result.jobs { job.is_complete() }
  }

  // Nor without a box that's listed for loading, unless it was left ashore after its latest slot.
  // One that's in the plan can't stay listed for loading.
  spec past = Past { plan: @plan, covers: @covers, events: @events() }
  claim every container: Container {
    if result.can_close()
        and past.latest_change(container) is some(change)
        and change.order is :load(_)
        and not past.standing(container).has_arrived
        and past.standing(container).slot is none {
      past.was_left_ashore_after(change)
    }
  } by {
    rules.standing_keeps_latest(past, container)
  }

  // Nor while the last lift that's recorded for some cover opened it.
  claim every name: CoverName {
    if result.can_close() { past.latest_move(name) != :open }
  } by {
    rules.cover_keeps_latest(past, name)
  }

  // The unexplained lifts are just those that couldn't have happened.
  claim result.unexplained.map(found => found.lift) == past.impossible_lifts()

  // Every undone load, discharge, move, put-back and closing is in what remains, and nothing else.
  claim every task: Task { result.tasks.has(task) == past.calls_for(task) }

  // No line pays for a job that has a lift which corrects the terminal's mistake.
  claim every job in result.jobs {
    if job.cause is :line(_) { is_billable(job, past) }
  }

  // A box that's left ashore has spoiled the load that the record shows it hadn't placed, if any.
  claim every job in result.jobs { names_its_load(job, past) }

  // No line pays for a job that begins with its box astray, unless it discharges a box whose home
  // is aboard.
  claim if @mistakes(result.jobs) returns marks {
    every job in result.jobs {
      if job.cause is :line(_) { not past.puts_right(job, result.jobs, marks) }
    }
  }

  // Each job is put down to a cause that the lists and the stacks bear out, or is let off.
  claim every job in result.jobs {
    job.cause is :terminal(:admitted | :put_right) or past.bears_out(job)
  }

  claim if @mistakes(result.jobs) returns marks {
    every job in result.jobs {
      if job.has_any_of(marks) { job.cause is :terminal(_) }
    }
  }

  claim if @mistakes(result.jobs) returns marks {
    every job in result.jobs {
      if job.cause is :terminal(:admitted) { not marks.is_empty() }
    }
  }

  // The jobs that are let off are those that the planners' notes free, then those that are freed by
  // a box that's astray, and no others.
  claim any jobs.excuse(unexcused, marked, first_fault) returned noted {
    marked == @mistakes(unexcused)
      and first_fault == :admitted
      and any jobs.excuse(given, freeing, second_fault) returned excused {
        given == noted
          and freeing == homes.putting_right(@plan, @events(), noted, marked)
          and second_fault == :put_right
          and result.jobs == excused
      }
  }

  // A finished call can close, and no other can.
  claim result.can_close() == (past.impossible_lifts().size == 0 and past.is_finished())

  events = @events()
  var ship = Ship(@plan, @covers)
  for index, event in events {
    invariant ship.past == Past { plan: @plan, covers: @covers, events: events[..index] }
    invariant every number: Int {
      ship.uses_of(number) == events[..index].count(earlier => is_lift(earlier, number))
    }

    match event {
      :change(change) => ship.amend(change)
      :lift(lift) => ship.lift(lift)
      :cover_lift(lift) => ship.lift_cover(lift)
    }
  }

  tasks = ship.tasks()
  paired = ship.jobs()
  mistakes = @mistakes(paired)
  admitted = jobs.excuse(paired, mistakes, :admitted)
  astray = homes.putting_right(@plan, events, admitted, mistakes)
  all_jobs = jobs.excuse(admitted, astray, :put_right)

  // For the proof: letting those jobs off has spoiled no load, and moved no home.
  prove every i, job in paired {
    (all_jobs[i].kind, all_jobs[i].unplaced_load) == (job.kind, job.unplaced_load)
  }

  prove if @mistakes(all_jobs) returns marks {
    every number: Int { marks.has(number) == mistakes.has(number) }
  }

  prove every job: Job {
    if @mistakes(all_jobs) returns _ {
      past.puts_right(job, all_jobs, @mistakes(all_jobs))
        == Past { plan: @plan, events }.puts_right(job, admitted, mistakes)
    }
  } by {
    spec marks = @mistakes(all_jobs)
    prove every number: Int {
      rules.moves_home(number, all_jobs, marks) == rules.moves_home(number, admitted, mistakes)
    }

    rules.homes_ignore_covers(past, job, admitted, mistakes)
    rules.same_homes(past, job, all_jobs, marks, admitted, mistakes)
  }

  Outcome { jobs: all_jobs, unexplained: ship.unexplained, tasks }
}

type Ship {
  units: Map<Container, Unit> = Map(),
  aboard: Stacks = Stacks(),   // each unit's slot
  awaited: Stacks = Stacks(),  // each unit's target or booked slot
  covers: Covers,
  hatches: Map<CoverName, Hatch> = Map(),  // the covers that have been lifted
  has_work_begun: Bool = false,
  finished: List<Job> = [],
  unexplained: List<Unexplained> = [],
  past: ProofOnly<Past>,  // what it has been through, which the claims below hold it to
}
  claim every container: Container { standing_in(@units, container) == @past.standing(container) }
  claim @unexplained.map(found => found.lift) == @past.impossible_lifts()
  claim every job in @finished { job.is_complete() }

  claim every container: Container, other: Container, is_booking: Bool {
    (@units.get(container) is some(unit) and unit.covered.has(other, is_booking))
      == @past.was_put_over(container, other, is_booking)
  }

  // Only what's billable is put down to a line, or can be if the line lists it afterward.
  claim every job in @finished {
    if job.cause is :line(_) { is_billable(job, @past) }
  }

  claim every _, unit in @units {
    if unit.unpaired is some(job) and not job.is_correction() { @past.has_billable_lift(job.first) }
  }

  // Every cause is borne out by the record, and every listing is one that its line made.
  claim @has_work_begun == @past.has_work_begun()
  claim every job in @finished { @past.bears_out(job) }
  claim every container, unit in @units {
    if unit.unpaired is some(job) { job.subject == :box(container) and @past.bears_out(job) }
  }

  claim every container, unit in @units {
    if unit.standing().listing is some(charge) {
      charge.container == container and @past.has_entry(charge.line, charge.change, container)
    }
  }

  claim every container, unit in @units {
    if unit.standing().booking is some(booking) { booking.charge.container == container }
  }

  claim every job in @finished { names_its_load(job, @past) }
  claim every _, unit in @units {
    if unit.unpaired is some(job) { names_its_load(job, @past) }
  }

  // The stacks have each box just where it is, and just where it's listed to go.
  claim every spot: Spot {
    @aboard.holds(spot) == (@units.get(spot.container)?.slot == spot.slot)
  }
  claim every spot: Spot {
    @awaited.holds(spot) == (@units.get(spot.container)?.awaited_at() == spot.slot)
  }

  // The covers are the plan's, and each is as the record leaves it.
  claim every name: CoverName { @covers.has(name) == @past.has_cover(name) }
  claim every name: CoverName, slot: Slot { @covers.holds(name, slot) == @past.lies_at(name, slot) }
  claim every name: CoverName {
    (@hatches.get(name) is some(hatch) and hatch.is_open()) == @past.is_open(name)
  }

  claim every name: CoverName, other: Container, is_booking: Bool {
    (@hatches.get(name) is some(hatch) and hatch.covered.has(other, is_booking))
      == @past.was_closed_over(name, other, is_booking)
  }

  claim every _, hatch in @hatches {
    if hatch.unpaired is some(job) {
      @past.bears_out(job) and if job.cause is :line(_) { @past.has_billable_lift(job.first) }
    }
  }

spec fn standing_in(all_units: Map<Container, Unit>, container: Container) -> Standing {
  if all_units.get(container) is some(unit) { unit.standing() } else { Standing {} }
}

spec fn Ship.uses_of(self, lift: Int) -> Int {
  uses_in(@finished, lift)
    + @units.values().sum(unit => uses_if_any(unit.unpaired, lift))
    + @hatches.values().sum(hatch => uses_if_any(hatch.unpaired, lift))
    + @unexplained.count(found => found.lift == lift)
}

fn Ship.new(plan: [Arrival], all_covers: [Cover]) -> Ship {
  claim result.past == Past { plan, covers: all_covers, events: [] }
  claim every number: Int { result.uses_of(number) == 0 }

  var ship = Ship {
    covers: Covers(all_covers),
    past: proof_only(Past { plan: [], covers: all_covers, events: [] }),
  }

  for index, box in plan {
    invariant ship.past == Past { plan: plan[..index], covers: all_covers, events: [] }
    invariant every spot: Spot {
      ship.aboard.holds(spot) == (ship.units.get(spot.container)?.slot == spot.slot)
    }

    ship.past = proof_only(Past { plan: plan[..index + 1], covers: all_covers, events: [] })
    ship.aboard.move(box.container, ship.units.get(box.container)?.slot, box.slot)
    ship.units[box.container] = Unit.arrived(box.slot)
  }

  ship
}

fn Ship.tasks(self) -> List<Task> {
  claim every task: Task { result.has(task) == @past.calls_for(task) }

  claim result.is_empty() == @past.is_finished()

  @units.filter_map((container, unit) => unit.task(container))
    + @hatches.filter_map((name, hatch) => hatch.task(name))
}

// Finished or not, in the order that they were recorded.
fn Ship.jobs(self) -> List<Job> {
  claim every number: Int {
    uses_in(result, number) + @unexplained.count(found => found.lift == number) == @uses_of(number)
  }

  claim every job in result {
    @finished.has(job)
      or @units.any((_, unit) => unit.unpaired == job)
      or @hatches.any((_, hatch) => hatch.unpaired == job)
  }

  claim if @past.is_finished() {
    every job in result { job.is_complete() }
  }

  var all_jobs = @finished + unpaired_jobs(@units) + open_hatch_jobs(@hatches)
  all_jobs.sort_by(job => job.first)
  all_jobs
}

fn unpaired_jobs(all_units: Map<Container, Unit>) -> List<Job> {
  claim every number: Int {
    uses_in(result, number) == all_units.values().sum(unit => uses_if_any(unit.unpaired, number))
  }

  claim every job in result {
    any _, unit in all_units { unit.unpaired == job }
  }

  all_units.filter_map((_, unit) => unit.unpaired)
}

fn open_hatch_jobs(all_hatches: Map<CoverName, Hatch>) -> List<Job> {
  claim every number: Int {
    uses_in(result, number)
      == all_hatches.values().sum(hatch => uses_if_any(hatch.unpaired, number))
  }

  claim every job in result {
    any _, hatch in all_hatches { hatch.unpaired == job }
  }

  all_hatches.filter_map((_, hatch) => hatch.unpaired)
}

fn Ship.amend(edit self, change: Change) {
  claim @past == (old @past).then(:change(change))
  claim every number: Int { @uses_of(number) == (old self).uses_of(number) }

  edit unit = @units.get_or_insert(change.container, Unit.ashore())
  awaited_at = unit.awaited_at()
  if unit.amend(change, is_late: @has_work_begun) is some(job) { @finished.push(job) }
  @awaited.move(change.container, awaited_at, unit.awaited_at())
  @past = proof_only(@past.then(:change(change)))
}

// An unexplained lift doesn't move its box, since it's not known what really happened.
fn Ship.lift(edit self, lift: Lift) {
  claim @past == (old @past).then(:lift(lift))
  claim every number: Int {
    @uses_of(number) == (old self).uses_of(number) + Int(number == lift.number)
  }

  if @problem_with(lift) is some(problem) {
    @unexplained.push(Unexplained { lift: lift.number, container: lift.container, problem })
    @past = proof_only(@past.then(:lift(lift)))
    return
  }

  freed = @work_below(lift.container, lift.move.origin())
  covered = Covered(@work_below(lift.container, lift.move.destination()))

  // For the proof: this lift's job is borne out once the lift is past, and earlier jobs still are.
  spec before = @past
  spec after = before.then(:lift(lift))
  spec lifted = @units.get(lift.container) else Unit.ashore()
  prove not lifted.covered.has(lift.container, is_booking: false)
  prove every cause: Cause {
    if lifted.may_blame(freed, cause) {
      after.has_lift_for(lift.number, :box(lift.container), cause)
    }
  } by {
    blames_rightly(self, lift, freed, cause)
  }

  prove every job: Job {
    if before.bears_out(job) { after.bears_out(job) }
  }

  prove every job: Job {
    if is_billable(job, before) { is_billable(job, after) }
  }

  prove every job: Job {
    if names_its_load(job, before) { names_its_load(job, after) }
  }

  prove every other: Container, is_booking: Bool {
    covered.has(other, is_booking)
      == (before.blocks(lift.container, lift.move.destination(), other)
        and before.standing(other).is_booked() == is_booking)
  }

  prove every container: Container, other: Container, is_booking: Bool {
    after.was_put_over(container, other, is_booking)
      == if container == lift.container {
        covered.has(other, is_booking)
      } else {
        before.was_put_over(container, other, is_booking)
      }
  }

  prove after.has_lift_after_load(lift.number, lifted.standing().unplaced_load)
  prove if not before.is_corrected_by(lift) { after.has_billable_lift(lift.number) }
  prove if before.is_corrected_by(lift) {
    lifted.is_misplaced
      or (lifted.is_due_aboard
        and freed.any(need => need.charge is none or lifted.covered.has_work(need)))
  } by {
    blames_rightly(self, lift, freed, :terminal(:no_need))
  }

  // It's a copy, since `freed` borrows from the other units.
  var unit = copy @units.get(lift.container) else Unit.ashore()
  (slot, awaited_at) = (unit.slot, unit.awaited_at())
  if unit.lift(lift, freed, covered) is some(job) {
    prove after.bears_out(job)
    prove if job.cause is :line(_) { is_billable(job, after) }
    @finished.push(job)
  }

  @aboard.move(lift.container, slot, unit.slot)
  @awaited.move(lift.container, awaited_at, unit.awaited_at())
  @units[lift.container] = unit
  @has_work_begun = true
  @past = proof_only(@past.then(:lift(lift)))
}

fn Ship.lift_cover(edit self, lift: CoverLift) {
  claim @past == (old @past).then(:cover_lift(lift))
  claim every number: Int {
    @uses_of(number) == (old self).uses_of(number) + Int(number == lift.number)
  }

  if @problem_with_cover(lift) is some(problem) {
    @unexplained.push(Unexplained { lift: lift.number, cover: lift.cover, problem })
    @past = proof_only(@past.then(:cover_lift(lift)))
    return
  }

  below = @work_under_cover(lift.cover)

  // For the proof, as for a box's lift.
  spec before = @past
  spec after = before.then(:cover_lift(lift))
  spec lifted = @hatches.get(lift.cover) else Hatch.closed()
  prove every cause: Cause {
    if lift.move == :open and lifted.may_blame(below, cause) {
      after.has_lift_for(lift.number, :cover(lift.cover), cause)
        and if cause is :line(_) { after.has_billable_lift(lift.number) }
    }
  } by {
    blames_opening_rightly(self, lift.cover, below, cause)
  }

  prove every job: Job {
    if before.bears_out(job) { after.bears_out(job) }
  }

  prove every job: Job {
    if is_billable(job, before) { is_billable(job, after) }
  }

  var hatch = copy @hatches.get(lift.cover) else Hatch.closed()
  if hatch.lift(lift, below) is some(job) {
    prove after.bears_out(job)
    prove if job.cause is :line(_) { is_billable(job, after) }
    @finished.push(job)
  }

  @hatches[lift.cover] = hatch
  @has_work_begun = true
  @past = proof_only(@past.then(:cover_lift(lift)))
}

fn Ship.is_open(self, name: CoverName) -> Bool {
  claim result == @past.is_open(name)

  @hatches.get(name) is some(hatch) and hatch.is_open()
}

// Whether each box that's under `upper`, other than the lifted one, is shaded by one of `tops`.
spec fn Ship.is_shaded_under(self, lifted: Container?, upper: Slot, tops: [Slot]) -> Bool {
  every slot: Slot {
    if @past.has_under(lifted, upper, slot) { tops.any(top => top.shades(slot)) }
  }
}

// A box pins down those under it, and a 40-foot one or a cover passes that on to its other stacks.
// This returns the lifted box's slot, and those of the pinned boxes that lead to other stacks.
fn Ship.tops_pinned_from(self, lifted: Container?, slot: Slot) -> List<Slot> {
  claim every lower: Slot {
    @past.is_in_way(lifted, slot, lower) == result.any(top => lower.is_at_or_under(top))
  }

  var tops: List<Slot> = [slot], searched = 0
  while searched < tops.size {
    // Nothing is missed under the tops that have been searched, and no top reaches too far.
    invariant every i in 0..searched { @is_shaded_under(lifted, tops[i], tops) }
    invariant every top in tops {
      every lower: Slot {
        if @past.is_in_way(lifted, top, lower) { @past.is_in_way(lifted, slot, lower) }
      }
    }

    tops.append(@unshaded_under(lifted, tops[searched], tops))
    searched += 1
  }

  prove every lower: Slot {
    if @past.is_in_way(lifted, slot, lower) { tops.any(top => lower.is_at_or_under(top)) }
  } by {
    tops_cover_all(self, lifted, tops, slot, lower)
  }

  tops
}

// Returns enough of the boxes under `upper` to shade all of those that `tops` don't.
fn Ship.unshaded_under(self, lifted: Container?, upper: Slot, tops: [Slot]) -> List<Slot> {
  claim @is_shaded_under(lifted, upper, tops + result)
  claim every slot in result { @past.has_under(lifted, upper, slot) }

  var under = @slots_under(lifted, upper).filter(slot => not tops.any(top => top.shades(slot)))
  under.sort_by(slot => -slot.tier)
  var found = List<Slot>()
  for index, slot in under {
    invariant every done in under[..index] { found.any(top => top.shades(done)) }
    invariant every top in found { under.has(top) }

    if not found.any(top => top.shades(slot)) { found.push(slot) }
  }

  found
}

// Where the other boxes under `upper` stand. A closed cover counts as one box across all its rows.
fn Ship.slots_under(self, lifted: Container?, upper: Slot) -> List<Slot> {
  claim every slot: Slot { result.has(slot) == @past.has_under(lifted, upper, slot) }

  prove every other: Container {
    if @past.standing(other).slot is some(its) {
      @aboard.holds(Spot { container: other, slot: its })
    }
  }

  boxes = @aboard.in_stack(upper).filter_map(spot => {
    if spot.container != lifted and spot.slot.tier < upper.tier { spot.slot } else { none }
  })

  if not is_on_deck(upper) { return boxes }
  boxes + @closed_covers_under(upper)
}

fn Ship.closed_covers_under(self, upper: Slot) -> List<Slot> {
  claim every slot: Slot {
    result.has(slot) == any name: CoverName {
      @past.spans(name, upper) and not @past.is_open(name) and @past.lies_at_or_on(name, slot)
    }
  }

  spanning = @covers.in_stack(upper)
  var found = List<Slot>()
  for index, next in spanning {
    invariant every slot: Slot {
      found.has(slot) == any name in spanning[..index] {
        not @past.is_open(name) and @past.lies_at_or_on(name, slot)
      }
    }

    if not @is_open(next) { found.append(@tops_under(next)) }
  }

  found
}

// Where the cover lies, and the boxes in the hold's top tier, which may reach beyond it.
fn Ship.tops_under(self, name: CoverName) -> List<Slot> {
  claim every slot: Slot { result.has(slot) == @past.lies_at_or_on(name, slot) }

  places = @covers.slots_of(name)
  prove every place: Slot { places.has(place) == @past.lies_at(name, place) }

  var found = copy places
  for index, place in places {
    invariant every slot: Slot {
      found.has(slot)
        == (places.has(slot)
          or (@past.has_box_at(slot) and any done in places[..index] { slot.overlaps(done) }))
    }

    found.append(@boxes_level_with(place))
  }

  prove every slot: Slot {
    (any place in places { slot.overlaps(place) }) == (slot.tier == 69 and @past.spans(name, slot))
  }

  found
}

fn Ship.boxes_level_with(self, place: Slot) -> List<Slot> {
  claim every slot: Slot {
    result.has(slot) == (slot.overlaps(place) and @past.has_box_at(slot))
  }

  spots = @aboard.in_stack(place)
  prove every spot in spots { @past.standing(spot.container).slot == spot.slot }
  prove every container: Container {
    if @past.standing(container).slot is some(its) and its.is_in_line_with(place) {
      spots.has(Spot { container, slot: its })
    }
  }

  spots.filter_map(spot => if spot.slot.tier == place.tier { spot.slot } else { none })
}

// Work is charged to the box's booking or latest listing, unless the terminal misplaced the box.
spec fn is_as_recorded(need: Need, box: Standing) -> Bool {
  need.is_booking == box.is_booked()
    and if box.is_misplaced {
      need.charge is none
    } else {
      need.charge is not none and need.charge == box.charge()
    }
}

// The work on other boxes that the lifted one blocks by standing in this slot. `lifted` is none
// for a cover.
fn Ship.work_below(self, lifted: Container?, place: Slot?) -> List<Need> {
  from self

  // None of it is missed.
  claim every container: Container, reach: Slot {
    if container != lifted
        and place is some(slot)
        and @units.get(container) is some(unit)
        and unit.has_work_at(reach)
        and @past.is_in_way(lifted, slot, reach) {
      result.has(unit.need(container, reach))
    }
  }

  // None of it is made up.
  claim every need in result {
    need.container != lifted
      and place is some(slot)
      and @units.get(need.container) is some(unit)
      and any reach: Slot {
        unit.has_work_at(reach)
          and @past.is_in_way(lifted, slot, reach)
          and need == unit.need(need.container, reach)
      }
  }

  claim every other: Container {
    result.any(need => need.container == other) == @past.blocks(lifted, place, other)
  }

  claim every need in result { is_as_recorded(need, @past.standing(need.container)) }

  slot = place else return []
  spots = @tops_pinned_from(lifted, slot).flat_map(top => @spots_at_or_under(top))
  prove every container: Container, reach: Slot {
    if @units.get(container) is some(unit)
        and unit.has_work_at(reach)
        and @past.is_in_way(lifted, slot, reach) {
      spots.has(Spot { container, slot: reach })
    }
  }

  var found = List<Need>()
  for index, spot in spots {
    invariant every done in spots[..index] {
      if done.container != lifted
          and @units.get(done.container) is some(box)
          and box.has_work_at(done.slot) {
        found.has(box.need(done.container, done.slot))
      }
    }

    invariant every need in found {
      need.container != lifted and @units.get(need.container) is some(box) and any reach: Slot {
        box.has_work_at(reach)
          and @past.is_in_way(lifted, slot, reach)
          and need == box.need(need.container, reach)
      }
    }

    unit = @units[spot.container]
    if spot.container != lifted and unit.has_work_at(spot.slot) {
      found.push(unit.need(spot.container, spot.slot))
    }
  }

  found
}

fn Ship.work_under_cover(self, name: CoverName) -> List<Need> {
  claim every other: Container {
    result.any(need => need.container == other) == @past.cover_blocks(name, other)
  }

  claim every need in result { is_as_recorded(need, @past.standing(need.container)) }

  places = @tops_under(name)
  var found = List<Need>()
  for index, slot in places {
    invariant every other: Container {
      found.any(need => need.container == other)
        == any place in places[..index] { @past.blocks(none, place, other) }
    }

    found.append(@work_below(none, slot))
  }

  found
}

// Where boxes stand, and where they're listed to go.
fn Ship.spots_at_or_under(self, top: Slot) -> List<read Spot> {
  from self
  claim every spot: Spot {
    result.has(spot)
      == ((@aboard.holds(spot) or @awaited.holds(spot)) and spot.slot.is_at_or_under(top))
  }

  (@aboard.in_stack(top) + @awaited.in_stack(top)).filter(spot => spot.slot.tier <= top.tier)
}

fn Ship.problem_with(self, lift: Lift) -> Problem? {
  claim (result is none) == @past.allows(lift)

  current = @units.get(lift.container)?.slot
  match lift.move {
    :on(_) => if current is not none { return :already_aboard }
    :off(from) | :shift(from, _) => {
      if current != from { return :not_in_that_slot }
      if @obstacle(lift.container, from) is some(problem) { return problem }
    }
  }

  to = lift.move.destination()
  if to is some(slot) and @obstacle(lift.container, slot) is some(problem) { return problem }
  if @is_shut_in(lift.move.origin()) or @is_shut_in(to) { return :cover_closed }
  if @is_on_open_cover(to) { :cover_open } else { none }
}

fn Ship.is_shut_in(self, place: Slot?) -> Bool {
  claim result == @past.is_shut_in(place)

  slot = place else return false
  not is_on_deck(slot) and @covers.in_stack(slot).any(name => not @is_open(name))
}

fn Ship.is_on_open_cover(self, place: Slot?) -> Bool {
  claim result == @past.is_on_open_cover(place)

  slot = place else return false
  is_on_deck(slot) and @covers.in_stack(slot).any(name => @is_open(name))
}

fn Ship.problem_with_cover(self, lift: CoverLift) -> Problem? {
  claim (result is none) == @past.allows_cover(lift)

  if not @covers.has(lift.cover) { return :no_such_cover }
  match (lift.move, @is_open(lift.cover)) {
    (:close, false) => :cover_closed
    (:close, true) => none
    (:open, true) => :cover_open
    (:open, false) => if @has_box_on(lift.cover) { :under_another_box } else { none }
  }
}

fn Ship.has_box_on(self, name: CoverName) -> Bool {
  claim result == @past.has_box_on(name)

  @covers.slots_of(name).any(slot => @has_deck_box_over(slot))
}

fn Ship.has_deck_box_over(self, slot: Slot) -> Bool {
  claim result == any container: Container {
    @past.standing(container).slot is some(its) and its.tier >= 70 and slot.is_in_line_with(its)
  }

  spots = @aboard.in_stack(slot)
  prove every container: Container {
    if @past.standing(container).slot is some(its) and slot.is_in_line_with(its) {
      spots.has(Spot { container, slot: its })
    }
  }

  spots.any(spot => is_on_deck(spot.slot))
}

// What stops a crane from reaching the slot, other than the box that it's lifting.
fn Ship.obstacle(self, lifted: Container, slot: Slot) -> Problem? {
  claim (result is none) == @past.is_clear(lifted, slot)

  others = @aboard.in_stack(slot).filter(spot => spot.container != lifted)
  prove every other: Container {
    if other != lifted and @units.get(other)?.slot is some(its) and its.is_in_line_with(slot) {
      others.has(Spot { container: other, slot: its })
    }
  }

  if others.any(spot => spot.slot.tier == slot.tier) { return :slot_occupied }
  if others.any(spot => spot.slot.tier > slot.tier) { return :under_another_box }
  none
}

// ## Lemmas

// Once every box under the tops is shaded, a box in their shade is only in the way of what's at or
// under one of them.
proof fn tops_cover_all(ship: Ship, lifted: Container?, tops: [Slot], upper: Slot, lower: Slot) {
  require every top in tops { ship.is_shaded_under(lifted, top, tops) }
  require tops.any(top => top.shades(upper))
  decreases upper.tier
  claim if ship.past.is_in_way(lifted, upper, lower) { tops.any(top => lower.is_at_or_under(top)) }

  prove every between: Slot {
    if ship.past.has_under(lifted, upper, between) and ship.past.is_in_way(lifted, between, lower) {
      tops.any(top => lower.is_at_or_under(top))
    }
  } by {
    tops_cover_all(ship, lifted, tops, between, lower)
  }
}

// A unit that goes by the work found below it blames only what the whole record would.
proof fn blames_rightly(ship: Ship, lift: Lift, freed: [Need], cause: Cause) {
  require ship.past.allows(lift)
  require ship.work_below(lift.container, lift.move.origin()) returns _
  require freed == ship.work_below(lift.container, lift.move.origin())

  spec unit = ship.units.get(lift.container) else Unit.ashore()
  claim if unit.may_blame(freed, cause) { ship.past.may_blame(lift, cause) }
  claim ship.past.is_corrected_by(lift)
    == (unit.is_misplaced
      or (unit.is_due_aboard
        and freed.any(need => need.charge is none or unit.covered.has_work(need))))

  prove unit.standing() == ship.past.standing(lift.container)
  prove every other: Container, is_booking: Bool {
    unit.covered.has(other, is_booking) == ship.past.was_put_over(lift.container, other, is_booking)
  }

  prove every need in freed { ship.past.is_freed_by(lift, need.container) }
  prove freed.is_empty() == not any other: Container { ship.past.is_freed_by(lift, other) }
}

// So does a cover.
proof fn blames_opening_rightly(ship: Ship, name: CoverName, below: [Need], cause: Cause) {
  require ship.work_under_cover(name) returns _
  require below == ship.work_under_cover(name)

  spec hatch = ship.hatches.get(name) else Hatch.closed()
  claim if hatch.may_blame(below, cause) { ship.past.may_blame_opening(name, cause) }

  prove every other: Container, is_booking: Bool {
    hatch.covered.has(other, is_booking) == ship.past.was_closed_over(name, other, is_booking)
  }

  prove every need in below { ship.past.cover_blocks(name, need.container) }
  prove below.is_empty() == not any other: Container { ship.past.cover_blocks(name, other) }
  prove ship.past.is_over_mistake(name)
    == below.any(need => need.charge is none or hatch.covered.has_work(need))
}
