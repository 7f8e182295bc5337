// Works out a call's jobs by going through its lifts and list changes in order of time. Nothing is
// carried over from one replay to the next, so a lift that's recorded late simply takes its place.
import ./covers { Cover }
import ./events { Arrival, Change, CoverLift, Event, Lift }
import ./homes
import ./jobs { Job, uses_in }
import ./names { Container, CoverName }
import ./rules { Past }
import ./ship { Ship, Unexplained }
import ./units { Task }

pub data Outcome { jobs: List<Job>, unexplained: List<Unexplained>, tasks: List<Task> }

// An unexplained lift holds the ship too, since it may have left a box on the quay.
pub fn Outcome.can_close(self) -> Bool { @tasks.is_empty() and @unexplained.is_empty() }

pub data History {
  plan: List<Arrival>,
  covers: List<Cover> = [],
  changes: List<Change>,
  lifts: List<Lift>,
  cover_lifts: List<CoverLift> = [],
}

fn order_of(event: Event) -> (Moment, Int) {
  match event {
    :change(change) => (change.at, change.sequence)
    :lift(lift) => (lift.at, lift.sequence)
    :cover_lift(lift) => (lift.at, lift.sequence)
  }
}

spec fn is_lift(event: Event, number: Int) -> Bool {
  (event is :lift(lift) and lift.number == number)
    or (event is :cover_lift(lift) and lift.number == number)
}

spec fn History.lifts_numbered(self, number: Int) -> Int {
  @lifts.count(lift => lift.number == number) + @cover_lifts.count(lift => lift.number == number)
}

fn History.events(self) -> List<Event> {
  claim every number: Int {
    result.count(event => is_lift(event, number)) == @lifts_numbered(number)
  }

  // It's the whole record, in order.
  claim is_permutation(
    result,
    @changes.map(change => Event.change(change))
      + @lifts.map(lift => Event.lift(lift))
      + @cover_lifts.map(lift => Event.cover_lift(lift)),
  )
  claim every i in 1..result.size { rules.may_precede(result[i - 1], result[i]) }

  var events = @changes.map(change => Event.change(change))
    + @lifts.map(lift => Event.lift(lift))
    + @cover_lifts.map(lift => Event.cover_lift(lift))
  events.sort_by(event => order_of(event))
  events
}

// The lifts that the terminal admits to: those that a planner has marked, and the spoiled loads.
fn History.admitted_lifts(self, all_jobs: [Job]) -> Set<Int> {
  claim every number: Int {
    result.has(number)
      == (@lifts.any(lift => lift.is_mistake and lift.number == number)
        or @cover_lifts.any(lift => lift.is_mistake and lift.number == number)
        or all_jobs.any(job => job.kind is :left_ashore and job.unplaced_load == number))
  }

  Set.of(
    @lifts.filter(lift => lift.is_mistake).map(lift => lift.number)
      + @cover_lifts.filter(lift => lift.is_mistake).map(lift => lift.number)
      + all_jobs.filter_map(job => job.spoiled_load())
  )
}

pub fn History.replay(self) -> Outcome {
  // Every lift belongs to exactly one job or appears as unexplained, and none is made up.
  claim every number: Int {
    uses_in(result.jobs, number) + result.unexplained.count(found => found.lift == number)
      == @lifts_numbered(number)
  }

  // A call can't close while a box is waiting to be put back, or to be taken off again.
  claim if result.can_close() {
    every job in result.jobs { job.is_complete() }
  }

  // Nor without a box that's listed for loading, unless it was left ashore after its latest slot.
  // One that's in the plan can't stay listed for loading.
  spec past = Past { plan: @plan, covers: @covers, events: @events() }
  claim every container: Container {
    if result.can_close()
        and past.latest_change(container) is some(change)
        and change.order is :load(_)
        and not past.standing(container).has_arrived
        and past.standing(container).slot is none {
      past.was_left_ashore_after(change)
    }
  } by {
    rules.standing_keeps_latest(past, container)
  }

  // Nor while the last lift that's recorded for some cover opened it.
  claim every name: CoverName {
    if result.can_close() { past.latest_move(name) != :open }
  } by {
    rules.cover_keeps_latest(past, name)
  }

  // The unexplained lifts are just those that couldn't have happened.
  claim result.unexplained.map(found => found.lift) == past.impossible_lifts()

  // Every undone load, discharge, move, put-back and closing is in what remains, and nothing else.
  claim every task: Task { result.tasks.has(task) == past.calls_for(task) }

  // No line pays for a job that has a lift which corrects the terminal's mistake.
  claim every job in result.jobs {
    if job.cause is :line(_) { past.is_billable(job) }
  }

  // A box that's left ashore has spoiled the load that the record shows it hadn't placed, if any.
  claim every job in result.jobs { past.names_its_load(job) }

  // No line pays for a job that begins with its box astray, unless it discharges a box whose home
  // is aboard.
  claim if @admitted_lifts(result.jobs) returns admitted {
    every job in result.jobs {
      if job.cause is :line(_) { not past.puts_right(job, result.jobs, admitted) }
    }
  }

  // Each job is put down to a cause that the lists and the stacks bear out, or is let off.
  claim every job in result.jobs {
    job.cause is :terminal(:admitted | :put_right) or past.bears_out(job)
  }

  claim if @admitted_lifts(result.jobs) returns admitted {
    every job in result.jobs {
      if job.has_any_of(admitted) { job.cause is :terminal(_) }
    }
  }

  claim if @admitted_lifts(result.jobs) returns admitted {
    every job in result.jobs {
      if job.cause is :terminal(:admitted) { not admitted.is_empty() }
    }
  }

  // The jobs that are let off are those that the planners' notes free, then those that are freed by
  // a box that's astray, and no others.
  claim any jobs.excuse(unexcused, admitted, first_fault) returned noted {
    admitted == @admitted_lifts(unexcused)
      and first_fault == :admitted
      and any jobs.excuse(given, freeing, second_fault) returned excused {
        given == noted
          and freeing == homes.putting_right(self, @events(), noted, admitted)
          and second_fault == :put_right
          and result.jobs == excused
      }
  }

  // A finished call can close, and no other can.
  claim result.can_close() == (past.impossible_lifts().size == 0 and past.is_finished())

  events = @events()
  var ship = Ship(@plan, @covers)
  for index, event in events {
    invariant ship.past == Past { plan: @plan, covers: @covers, events: events[..index] }
    invariant every number: Int {
      ship.uses_of(number) == events[..index].count(earlier => is_lift(earlier, number))
    }

    match event {
      :change(change) => ship.amend(change)
      :lift(lift) => ship.lift(lift)
      :cover_lift(lift) => ship.lift_cover(lift)
    }
  }

  tasks = ship.tasks()
  paired = ship.jobs()
  admitted = @admitted_lifts(paired)
  noted = jobs.excuse(paired, admitted, :admitted)
  astray = homes.putting_right(self, events, noted, admitted)
  all_jobs = jobs.excuse(noted, astray, :put_right)

  // For the proof: letting those jobs off has spoiled no load, and moved no home.
  prove every i, job in paired {
    (all_jobs[i].kind, all_jobs[i].unplaced_load) == (job.kind, job.unplaced_load)
  }

  prove if @admitted_lifts(all_jobs) returns still_admitted {
    every number: Int { still_admitted.has(number) == admitted.has(number) }
  }

  prove every job: Job {
    if @admitted_lifts(all_jobs) returns _ {
      past.puts_right(job, all_jobs, @admitted_lifts(all_jobs))
        == past.puts_right(job, noted, admitted)
    }
  } by {
    spec still_admitted = @admitted_lifts(all_jobs)
    prove every number: Int {
      rules.moves_home(number, all_jobs, still_admitted)
        == rules.moves_home(number, noted, admitted)
    }

    rules.same_homes(past, job, all_jobs, still_admitted, noted, admitted)
  }

  Outcome { jobs: all_jobs, unexplained: ship.unexplained, tasks }
}
