// A box's home is where it would be but for the terminal's mistakes. Anywhere else it's astray.
import ./events { Arrival, Event }
import ./jobs { Job }
import ./names { Container }
import ./replay { History }
import ./rules { Past }
import ./slots { Slot }

// Returns the first lifts of the jobs that are free because they begin with their box astray. It
// takes all of the call's jobs, since a later list or mark can change whether one moves a home.
// `events` are the history's, in order.
pub fn putting_right(
  history: History,
  events: [Event],
  all_jobs: [Job],
  admitted: Set<Int>,
) -> Set<Int> {
  spec past = Past { plan: history.plan, covers: history.covers, events }
  claim every number: Int {
    result.has(number) == any job in all_jobs {
      job.first == number and past.puts_right(job, all_jobs, admitted)
    }
  }

  moving_home = Set.of(
    all_jobs
      .filter(job => job.cause is not :terminal(:no_need) and not job.has_lift_in(admitted))
      .map(job => job.second else job.first)
  )

  prove every number: Int {
    moving_home.has(number) == rules.moves_home(number, all_jobs, admitted)
  }

  // A box that isn't in here has its home on the quay.
  var homes = slots_in(history.plan)
  var astray = Set<Int>(), astray_from_quay = Set<Int>()
  for index, event in events {
    spec done = Past { ..past, events: events[..index] }

    invariant every container: Container {
      homes.get(container) == done.home(container, all_jobs, admitted)
    }

    invariant every job: Job {
      done.puts_right(job, all_jobs, admitted)
        == if job.kind is :discharge {
          astray_from_quay.has(job.first)
        } else {
          astray.has(job.first)
        }
    }

    :lift(lift) = event else continue
    home = homes.get(lift.container)
    if lift.move.origin() != home {
      astray.add(lift.number)
      if home is none { astray_from_quay.add(lift.number) }
    }

    if not moving_home.has(lift.number) { continue }
    if lift.move.destination() is some(slot) {
      homes[lift.container] = slot
    } else {
      homes.swap_remove(lift.container)
    }
  }

  freed = all_jobs.filter(job => {
    if job.kind is :discharge { astray_from_quay.has(job.first) } else { astray.has(job.first) }
  })

  Set.of(freed.map(job => job.first))
}

fn slots_in(plan: [Arrival]) -> Map<Container, Slot> {
  claim every container: Container {
    result.get(container) == rules.on_arrival(plan, container).slot
  }

  Map.of(plan, box => (box.container, box.slot))
}
