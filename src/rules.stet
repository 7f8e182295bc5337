// What a call's record means, said as plainly as NOTES.md says it. None of this runs. The replay is
// proved against it, so it mustn't share any of the replay's logic. That's why it writes out 70,
// the first tier on deck.
import ./causes { Aim, Cause, Charge, SlotRequest, WorkId }
import ./covers { Cover }
import ./events { Arrival, Change, CoverLift, CoverMove, Event, Lift, Receipt }
import ./jobs { Job, Subject }
import ./names { Container, CoverName, LineCode }
import ./positions { Level, Position }
import ./slots { Footprint, Slot }
import ./units { Task }

// ## One box

// What became of a box that was taken off while it was due aboard, for as long as it's still both.
pub type Absence = waiting | left_ashore

pub data Standing {
  has_arrived: Bool = false,
  slot: Slot? = none,
  is_due_aboard: Bool = false,
  target: Slot? = none,  // its listed slot, until it has been there
  absence: Absence? = none,
  slot_given: Receipt? = none,   // when it was given its latest slot
  decision: Receipt? = none,     // the latest decision to leave it ashore after its last lift
  listing: Charge? = none,       // the latest change to it, as what making way for it is charged to
  booking: SlotRequest? = none,  // a load's slot, if the box arrived aboard and hasn't been there
  // A crane put it where the lists didn't have it, and it's still wrong.
  is_misplaced: Bool = false,
  unplaced_load: Int? = none,  // the lift that loaded it, until it's as the lists have it
}

spec fn is_before(first: Receipt, second: Receipt) -> Bool {
  first.at < second.at or (first.at == second.at and first.sequence < second.sequence)
}

// Whether a planner left it ashore after it was given its latest slot.
pub spec fn Standing.is_let_go(self) -> Bool {
  @decision is some(decided) and if @slot_given is some(given) { is_before(given, decided) }
}

pub spec fn Standing.after_change(self, change: Change, is_late: Bool) -> Standing {
  charge = Charge {
    line: change.line,
    ground: if is_late { :late_change } else { :cargo },
    container: change.container,
    change: change.sequence,
  }

  // For a box that's in the plan, listing a load and withdrawing it do nothing but book the slot.
  if @has_arrived and change.order is :load(booked) {
    booking: SlotRequest? = if @slot == booked {
      none
    } else {
      SlotRequest { slot: booked, charge }
    }

    return Standing { ..self, booking }
  }

  if @has_arrived and @is_due_aboard and change.order is :withdraw {
    return Standing { ..self, booking: none }
  }

  is_due_aboard = change.order is :load(_) or (change.order is :withdraw and @has_arrived)
  after = Standing {
    ..self,
    is_due_aboard,
    target: if change.order is :load(slot) and @slot != slot { slot } else { none },
    slot_given: if change.order is :load(_) {
      Receipt { at: change.at, sequence: change.sequence }
    } else {
      @slot_given
    },
    listing: charge,
    booking: none,
  }

  absence: Absence? = if @absence == :left_ashore and not after.is_let_go() {
    :waiting
  } else {
    @absence
  }

  Standing {
    ..after,
    absence: if is_due_aboard { absence } else { none },
    is_misplaced: @is_misplaced and not after.is_as_listed(),
    unplaced_load: if after.is_as_listed() { none } else { @unplaced_load },
  }
}

pub spec fn Standing.after_lift(self, lift: Lift) -> Standing {
  slot = lift.move.destination()
  after = Standing {
    ..self,
    slot,
    target: if @target == slot { none } else { @target },
    booking: if @booking?.slot == slot { none } else { @booking },
    decision: lift.decision,
  }

  absence: Absence = if after.is_let_go() { :left_ashore } else { :waiting }
  is_wrong_load = lift.move is :on(_) and not @is_due_aboard
  is_wrong_slot = slot is not none and after.target is not none
  is_misplaced = is_wrong_load or is_wrong_slot or (@is_misplaced and not after.is_as_listed())
  load: Int? = if lift.move is :on(_) and @absence is none { lift.number } else { @unplaced_load }
  Standing {
    ..after,
    absence: if slot is none and @is_due_aboard { absence } else { none },
    is_misplaced,
    unplaced_load: if after.is_as_listed() { none } else { load },
  }
}

pub spec fn Standing.is_as_listed(self) -> Bool {
  (@slot is not none) == @is_due_aboard and @target is none
}

pub spec fn Standing.is_finished(self) -> Bool { @is_as_listed() or @absence == :left_ashore }

pub spec fn Standing.aim(self) -> Aim {
  if @booking is none { :box } else { :booked_slot }
}

// What making way for its work is charged to.
pub spec fn Standing.charge(self) -> Charge? { @booking?.charge else @listing }

pub spec fn Standing.calls_for(self, task: Task) -> Bool {
  task.from == @slot and task.to == @target and match task.action {
    :discharge => @slot is not none and not @is_due_aboard
    :load => @slot is none and @is_due_aboard and @absence is none
    :move => @slot is not none and @target is not none
    :put_back => @absence == :waiting
    :close_cover => false
  }
}

// ## The ship

spec fn time_of(event: Event) -> Moment {
  match event {
    :change(change) => change.at
    :lift(lift) => lift.at
    :cover_lift(lift) => lift.at
  }
}

spec fn sequence_of(event: Event) -> Int {
  match event {
    :change(change) => change.sequence
    :lift(lift) => lift.sequence
    :cover_lift(lift) => lift.sequence
  }
}

// Events go by their times, and ties by the order that they were recorded in.
pub spec fn may_precede(first: Event, second: Event) -> Bool {
  time_of(first) < time_of(second)
    or (time_of(first) == time_of(second) and sequence_of(first) <= sequence_of(second))
}

// A call's plan, and its events so far in the order that they happened.
pub spec data Past { plan: List<Arrival>, covers: List<Cover>, events: List<Event> }

pub spec fn Past.then(self, event: Event) -> Past { Past { ..self, events: @events + [event] } }

pub spec fn Past.before_last(self) -> Past {
  Past { ..self, events: @events[..max(@events.size - 1, 0)] }
}

pub spec fn on_arrival(plan: [Arrival], container: Container) -> Standing {
  box = plan.last() else return Standing {}
  if box.container != container { return on_arrival(plan[..plan.size - 1], container) }
  Standing { has_arrived: true, slot: box.slot, is_due_aboard: true }
}

pub spec fn Past.standing(self, container: Container) -> Standing {
  decreases (@events.size, 0)

  last = @events.last() else return on_arrival(@plan, container)
  earlier = @before_last()
  before = earlier.standing(container)
  match last {
    :change(change) if change.container == container =>
      before.after_change(change, earlier.has_work_begun())
    :lift(lift) if lift.container == container and earlier.allows(lift) => before.after_lift(lift)
    else => before
  }
}

// Whether no other box is in the slot or over it. The quay is always clear.
pub spec fn Past.is_clear(self, lifted: Container, place: Slot?) -> Bool {
  decreases (@events.size, 1)

  slot = place else return true
  every other: Container {
    if other != lifted and @standing(other).slot is some(its) and its.is_in_line_with(slot) {
      its.tier < slot.tier
    }
  }
}

// Whether the lift could happen next.
pub spec fn Past.allows(self, lift: Lift) -> Bool {
  decreases (@events.size, 2)

  @standing(lift.container).slot == lift.move.origin()
    and @is_clear(lift.container, lift.move.origin())
    and @is_clear(lift.container, lift.move.destination())
    and not @is_shut_in(lift.move.origin())
    and not @is_shut_in(lift.move.destination())
    and not @is_on_open_cover(lift.move.destination())
}

pub spec fn Past.has_work_begun(self) -> Bool {
  decreases (@events.size, 3)

  last = @events.last() else return false
  earlier = @before_last()
  earlier.has_work_begun()
    or (last is :lift(lift) and earlier.allows(lift))
    or (last is :cover_lift(lift) and earlier.allows_cover(lift))
}

// The numbers of the lifts that couldn't have happened.
pub spec fn Past.impossible_lifts(self) -> [Int] {
  decreases @events.size

  last = @events.last() else return []
  earlier = @before_last()
  if last is :lift(lift) and not earlier.allows(lift) {
    earlier.impossible_lifts() + [lift.number]
  } else if last is :cover_lift(lift) and not earlier.allows_cover(lift) {
    earlier.impossible_lifts() + [lift.number]
  } else {
    earlier.impossible_lifts()
  }
}

pub spec fn Past.is_finished(self) -> Bool {
  (every container: Container { @standing(container).is_finished() })
    and every name: CoverName { not @is_open(name) }
}

// Whether the task is among what remains.
pub spec fn Past.calls_for(self, task: Task) -> Bool {
  if task.cover is some(name) {
    return @is_open(name) and task == Task { action: :close_cover, cover: name }
  }

  task.container is some(container) and @standing(container).calls_for(task)
}

pub spec fn Past.latest_change(self, container: Container) -> Change? {
  decreases @events.size

  last = @events.last() else return none
  if last is :change(change) and change.container == container { return change }
  @before_last().latest_change(container)
}

spec fn Past.latest_lift(self, container: Container) -> Lift? {
  decreases @events.size

  last = @events.last() else return none
  earlier = @before_last()
  if last is :lift(lift) and lift.container == container and earlier.allows(lift) { return lift }
  earlier.latest_lift(container)
}

// Whether a planner decided, after this change, that its box should stay where a lift left it.
pub spec fn Past.was_left_ashore_after(self, change: Change) -> Bool {
  @latest_lift(change.container)?.decision is some(decided)
    and is_before(Receipt { at: change.at, sequence: change.sequence }, decided)
}

// ## Hatch covers

pub spec fn Past.has_cover(self, name: CoverName) -> Bool {
  any cover in @covers { cover.name == name }
}

pub spec fn Past.lies_at(self, name: CoverName, footprint: Footprint) -> Bool {
  any cover in @covers { cover.name == name and cover.lies_at(footprint) }
}

// Whether whatever has this footprint is on the cover or under it.
pub spec fn Past.spans(self, name: CoverName, footprint: Footprint) -> Bool {
  any place: Footprint { @lies_at(name, place) and place.is_in_line_with(footprint) }
}

pub spec fn Past.is_open(self, name: CoverName) -> Bool {
  decreases (@events.size, 0)

  last = @events.last() else return false
  earlier = @before_last()
  if last is :cover_lift(lift) and lift.cover == name and earlier.allows_cover(lift) {
    lift.move == :open
  } else {
    earlier.is_open(name)
  }
}

// Whether the slot is under a closed cover.
pub spec fn Past.is_shut_in(self, place: Slot?) -> Bool {
  decreases (@events.size, 1)

  slot = place else return false
  slot.tier < 70 and any name: CoverName { @spans(name, slot.footprint()) and not @is_open(name) }
}

pub spec fn Past.is_on_open_cover(self, place: Slot?) -> Bool {
  decreases (@events.size, 1)

  slot = place else return false
  slot.tier >= 70 and any name: CoverName { @spans(name, slot.footprint()) and @is_open(name) }
}

pub spec fn Past.has_box_on(self, name: CoverName) -> Bool {
  decreases (@events.size, 1)

  any container: Container {
    @standing(container).slot is some(slot) and slot.tier >= 70 and @spans(name, slot.footprint())
  }
}

// Whether the cover's lift could happen next.
pub spec fn Past.allows_cover(self, lift: CoverLift) -> Bool {
  decreases (@events.size, 2)

  @has_cover(lift.cover) and match lift.move {
    :open => not @is_open(lift.cover) and not @has_box_on(lift.cover)
    :close => @is_open(lift.cover)
  }
}

// The last that a clerk recorded, whether or not it could have happened.
pub spec fn Past.latest_move(self, name: CoverName) -> CoverMove? {
  decreases @events.size

  last = @events.last() else return none
  if last is :cover_lift(lift) and lift.cover == name { return lift.move }
  @before_last().latest_move(name)
}

// ## What's in whose way

pub spec fn is_below(lower: Level, upper: Level) -> Bool {
  claim result == (lower.height() < upper.height())

  match (lower, upper) {
    (:tier(low), :tier(high)) => low < high
    (:tier(low), :covers) => low < 70
    (:covers, :tier(high)) => high >= 70
    (:covers, :covers) => false
  }
}

pub spec fn is_at_or_under(lower: Slot, upper: Position) -> Bool {
  lower.footprint().is_in_line_with(upper.footprint)
    and not is_below(upper.level, :tier(lower.tier))
}

// Whether a box that's under `upper`, other than the lifted one, is at `lower`. A closed cover
// counts as one box across all its rows. `lifted` is none when a cover is lifted.
pub spec fn Past.has_under(self, lifted: Container?, upper: Position, lower: Position) -> Bool {
  claim if result { lower.height() < upper.height() }

  is_below(lower.level, upper.level) and match lower.level {
    :tier(_) => lower.footprint.is_in_line_with(upper.footprint) and any other: Container {
      other != lifted and @standing(other).slot is some(slot) and positions.of_box(slot) == lower
    }
    :covers => any name: CoverName {
      @spans(name, upper.footprint) and not @is_open(name) and @lies_at(name, lower.footprint)
    }
  }
}

// Whether what's lifted, by being at `upper`, keeps a crane from `lower`. It does if it's in or
// over that slot, or over a box or a closed cover that keeps a crane from it.
pub spec fn Past.is_in_way(self, lifted: Container?, upper: Position, lower: Slot) -> Bool {
  decreases upper.height()

  is_at_or_under(lower, upper) or any between: Position {
    @has_under(lifted, upper, between) and @is_in_way(lifted, between, lower)
  }
}

// Whether what's lifted, by being at `upper`, is in the way of work that's left on the other box,
// for which a crane has to get to that one's slot or its listed slot. For a booking, it only has to
// get to the booked slot.
pub spec fn Past.blocks(self, lifted: Container?, upper: Position, other: Container) -> Bool {
  box = @standing(other)
  other != lifted
    and if box.booking is some(booking) {
      @is_in_way(lifted, upper, booking.slot)
    } else {
      not box.is_finished()
        and ((box.slot is some(slot) and @is_in_way(lifted, upper, slot))
          or (box.target is some(target) and @is_in_way(lifted, upper, target)))
    }
}

// A box on the quay is in nobody's way.
pub spec fn Past.box_blocks(self, lifted: Container, place: Slot?, other: Container) -> Bool {
  place is some(slot) and @blocks(lifted, positions.of_box(slot), other)
}

// Whether the cover, if it were a box, would be in the way of work on this one.
pub spec fn Past.cover_blocks(self, name: CoverName, other: Container) -> Bool {
  any place: Footprint {
    @lies_at(name, place) and @blocks(none, positions.of_cover(place), other)
  }
}

// ## The terminal's mistakes

// The work that a crane would now be doing for the box.
pub spec fn Past.work_on(self, container: Container) -> WorkId {
  WorkId { container, aim: @standing(container).aim() }
}

// Whether the box, when it was last put down, was put in the way of that work.
pub spec fn Past.was_put_over(self, container: Container, work: WorkId) -> Bool {
  decreases @events.size
  claim if result { work.container != container }

  last = @events.last() else return false
  earlier = @before_last()
  if last is :lift(lift) and lift.container == container and earlier.allows(lift) {
    earlier.box_blocks(container, lift.move.destination(), work.container)
      and earlier.work_on(work.container) == work
  } else {
    earlier.was_put_over(container, work)
  }
}

// Whether the lift, if it came next, would clear the way for work on the other box.
pub spec fn Past.is_freed_by(self, lift: Lift, other: Container) -> Bool {
  @box_blocks(lift.container, lift.move.origin(), other)
}

// Whether the lift, if it came next, would correct the terminal's own mistake.
pub spec fn Past.is_corrected_by(self, lift: Lift) -> Bool {
  box = @standing(lift.container)
  box.is_misplaced
    or (box.is_due_aboard and any other: Container {
      @is_freed_by(lift, other)
        and (@standing(other).is_misplaced or @was_put_over(lift.container, @work_on(other)))
    })
}

// Whether the cover, when it was last closed, was closed over that work.
pub spec fn Past.was_closed_over(self, name: CoverName, work: WorkId) -> Bool {
  decreases @events.size

  last = @events.last() else return false
  earlier = @before_last()
  if last is :cover_lift(lift)
      and lift.cover == name
      and lift.move == :close
      and earlier.allows_cover(lift) {
    earlier.cover_blocks(name, work.container) and earlier.work_on(work.container) == work
  } else {
    earlier.was_closed_over(name, work)
  }
}

// Whether opening the cover next would correct the terminal's own mistake.
pub spec fn Past.is_over_mistake(self, name: CoverName) -> Bool {
  any other: Container {
    @cover_blocks(name, other)
      and (@standing(other).is_misplaced or @was_closed_over(name, @work_on(other)))
  }
}

// Whether a lift with this number happened, and didn't correct a mistake.
pub spec fn Past.has_billable_lift(self, number: Int) -> Bool {
  decreases @events.size

  last = @events.last() else return false
  earlier = @before_last()
  earlier.has_billable_lift(number)
    or (last is :lift(lift)
      and lift.number == number
      and earlier.allows(lift)
      and not earlier.is_corrected_by(lift))
    or (last is :cover_lift(lift)
      and lift.number == number
      and earlier.allows_cover(lift)
      and not (lift.move == :open and earlier.is_over_mistake(lift.cover)))
}

// Whether a lift with this number happened, and found its box with that load still unplaced.
pub spec fn Past.has_lift_after_load(self, number: Int, unplaced_load: Int?) -> Bool {
  decreases @events.size

  last = @events.last() else return false
  earlier = @before_last()
  earlier.has_lift_after_load(number, unplaced_load)
    or (last is :lift(lift)
      and lift.number == number
      and earlier.allows(lift)
      and earlier.standing(lift.container).unplaced_load == unplaced_load)
}

// Whether none of the job's lifts corrected a mistake, and it's of a kind that has a price.
pub spec fn Past.is_billable(self, job: Job) -> Bool {
  job.kind is not :wrong_load
    and @has_billable_lift(job.first)
    and if job.second is some(second) { @has_billable_lift(second) }
}

// Whether a job that left its box ashore has the load that the box hadn't placed, if there was one.
pub spec fn Past.names_its_load(self, job: Job) -> Bool {
  if job.kind is :left_ashore { @has_lift_after_load(job.first, job.unplaced_load) }
}

// ## Who pays

// Whether the lift, if it came next, would begin a job that may be put down to this cause, as
// anything but a listed load or discharge.
pub spec fn Past.may_blame(self, lift: Lift, cause: Cause) -> Bool {
  box = @standing(lift.container)
  if @is_corrected_by(lift) {
    return cause is :terminal(:misplaced | :over_misplaced | :covered_work)
  }

  if box.slot is none { return cause is :terminal(:not_listed) }

  is_needed = box.is_due_aboard
    and (box.target is not none or any other: Container { @is_freed_by(lift, other) })
  if not is_needed { return cause is :terminal(:no_need) }

  cause is :line(charge)
    and @standing(charge.container).charge() == charge
    and @is_needed_for(lift, charge.container)
    and if charge.ground == :late_change { @is_first_to_need(lift, charge) }
}

// Whether the lift, if it came next, would make way for work on the other box, or is that work.
pub spec fn Past.is_needed_for(self, lift: Lift, other: Container) -> Bool {
  @is_freed_by(lift, other) or (other == lift.container and @standing(other).target is not none)
}

// Whether all the work that needs the lift was listed late, and none of it before this change.
pub spec fn Past.is_first_to_need(self, lift: Lift, charge: Charge) -> Bool {
  every other: Container {
    if @is_needed_for(lift, other) and @standing(other).charge() is some(theirs) {
      theirs.ground == :late_change and theirs.change >= charge.change
    }
  }
}

// Whether opening the cover next would begin a job that may be put down to this cause.
pub spec fn Past.may_blame_opening(self, name: CoverName, cause: Cause) -> Bool {
  if @is_over_mistake(name) { return cause is :terminal(:over_misplaced | :covered_work) }

  is_needed = any other: Container { @cover_blocks(name, other) }
  if not is_needed { return cause is :terminal(:no_need) }

  cause is :line(charge)
    and @standing(charge.container).charge() == charge
    and @cover_blocks(name, charge.container)
    and if charge.ground == :late_change {
      every other: Container {
        if @cover_blocks(name, other) and @standing(other).charge() is some(theirs) {
          theirs.ground == :late_change and theirs.change >= charge.change
        }
      }
    }
}

// Whether a lift of the subject with this number happened, and could be put down to the cause.
pub spec fn Past.has_lift_for(self, number: Int, subject: Subject, cause: Cause) -> Bool {
  decreases @events.size
  claim if result { cause is not :terminal(:admitted | :put_right) }

  last = @events.last() else return false
  earlier = @before_last()
  earlier.has_lift_for(number, subject, cause)
    or (last is :lift(lift)
      and lift.number == number
      and subject == :box(lift.container)
      and earlier.allows(lift)
      and earlier.may_blame(lift, cause))
    or (last is :cover_lift(lift)
      and lift.number == number
      and subject == :cover(lift.cover)
      and lift.move == :open
      and earlier.allows_cover(lift)
      and earlier.may_blame_opening(lift.cover, cause))
}

// Whether the line that's charged made that list entry, about that box.
pub spec fn Past.has_entry(self, line: LineCode, sequence: Int, container: Container) -> Bool {
  decreases @events.size

  last = @events.last() else return false
  @before_last().has_entry(line, sequence, container)
    or (last is :change(change)
      and change.line == line
      and change.sequence == sequence
      and change.container == container)
}

// A load or a discharge is paid by the line that listed the box, unless it's a correction. Any
// other job goes by its first lift.
pub spec fn Past.bears_out(self, job: Job) -> Bool {
  if job.kind is :load | :discharge and not job.is_correction() {
    job.cause is :line(charge)
      and job.subject == :box(charge.container)
      and @has_entry(charge.line, charge.change, charge.container)
  } else {
    @has_lift_for(job.first, job.subject, job.cause)
  }
}

// ## Homes

// Whether this lift ends a job that moves its box's home. `admitted` has the marked lifts and the
// spoiled loads.
pub spec fn moves_home(number: Int, all_jobs: [Job], admitted: Set<Int>) -> Bool {
  any job in all_jobs {
    (job.second else job.first) == number
      and not job.has_any_of(admitted)
      and job.cause is not :terminal(:no_need)
  }
}

// None stands for the quay. The jobs are those of the whole call.
pub spec fn Past.home(self, container: Container, all_jobs: [Job], admitted: Set<Int>) -> Slot? {
  decreases @events.size

  last = @events.last() else return on_arrival(@plan, container).slot
  if last is :lift(lift)
      and lift.container == container
      and moves_home(lift.number, all_jobs, admitted) {
    lift.move.destination()
  } else {
    @before_last().home(container, all_jobs, admitted)
  }
}

// Whether the job begins with its box astray, and isn't the discharge of one whose home is aboard.
pub spec fn Past.puts_right(self, job: Job, all_jobs: [Job], admitted: Set<Int>) -> Bool {
  decreases @events.size

  last = @events.last() else return false
  earlier = @before_last()
  if earlier.puts_right(job, all_jobs, admitted) { return true }

  :lift(lift) = last else return false
  home = earlier.home(lift.container, all_jobs, admitted)
  lift.number == job.first
    and lift.move.origin() != home
    and not (job.kind is :discharge and home is not none)
}

// ## Lemmas

// A box's standing has its latest slot and its latest decision, however long ago they came.
pub proof fn standing_keeps_latest(past: Past, container: Container) {
  decreases past.events.size

  spec box = past.standing(container)
  claim box.decision == past.latest_lift(container)?.decision
  claim if box.absence == :left_ashore { box.is_let_go() }
  claim if past.latest_change(container) is some(change)
      and change.order is :load(_)
      and not box.has_arrived {
    change.container == container
      and box.is_due_aboard
      and box.slot_given == Receipt { at: change.at, sequence: change.sequence }
  }

  if past.events.size > 0 { standing_keeps_latest(past.before_last(), container) }
}

// Two lists of jobs that move homes at the same lifts have the same boxes astray.
pub proof fn same_homes(
  past: Past,
  job: Job,
  ours: [Job],
  our_admitted: Set<Int>,
  theirs: [Job],
  their_admitted: Set<Int>,
) {
  require every number: Int {
    moves_home(number, ours, our_admitted) == moves_home(number, theirs, their_admitted)
  }

  decreases past.events.size
  claim every container: Container {
    past.home(container, ours, our_admitted) == past.home(container, theirs, their_admitted)
  }

  claim past.puts_right(job, ours, our_admitted) == past.puts_right(job, theirs, their_admitted)

  if past.events.size > 0 {
    same_homes(past.before_last(), job, ours, our_admitted, theirs, their_admitted)
  }
}

// Where every lift is explained, a cover is as the clerks last recorded it.
pub proof fn cover_keeps_latest(past: Past, name: CoverName) {
  decreases past.events.size
  claim if past.impossible_lifts().size == 0 {
    past.is_open(name) == (past.latest_move(name) == :open)
  }

  if past.events.size > 0 { cover_keeps_latest(past.before_last(), name) }
}

// Whatever is recorded, no box ever stands on an open cover.
pub proof fn no_box_on_open_cover(past: Past, container: Container, name: CoverName) {
  decreases past.events.size
  claim if past.standing(container).slot is some(slot)
      and slot.tier >= 70
      and past.spans(name, slot.footprint()) {
    not past.is_open(name)
  }

  if past.events.size > 0 { no_box_on_open_cover(past.before_last(), container, name) }
}

// Nor does one enter or leave a slot while that's under a closed cover.
pub proof fn closed_hold_stays(past: Past, event: Event, container: Container, slot: Slot) {
  claim if past.is_shut_in(slot) {
    (past.then(event).standing(container).slot == slot) == (past.standing(container).slot == slot)
  }
}

// A cover is in the way of whatever a box under it is in the way of, however high that box stands.
// So is any box on that cover, while it's closed.
pub proof fn cover_pins_its_hold(past: Past, name: CoverName, box: Container, slot: Slot) {
  require past.standing(box).slot == slot and slot.tier < 70 and past.spans(name, slot.footprint())
  claim every other: Container {
    if past.blocks(none, positions.of_box(slot), other) { past.cover_blocks(name, other) }
  }

  claim every lifted: Container, upper: Slot, lower: Slot {
    if lifted != box
        and upper.tier >= 70
        and past.spans(name, upper.footprint())
        and not past.is_open(name)
        and past.is_in_way(lifted, positions.of_box(slot), lower) {
      past.is_in_way(lifted, positions.of_box(upper), lower)
    }
  }

  prove every place: Footprint, lifted: Container?, lower: Slot {
    if lifted != box
        and place.is_in_line_with(slot.footprint())
        and past.is_in_way(lifted, positions.of_box(slot), lower) {
      past.is_in_way(lifted, positions.of_cover(place), lower)
    }
  }
}
