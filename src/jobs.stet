// A job is one piece of crane work on one box, and has one or two lifts.
import json { Json }
import sql { Row }
import ./causes { Cause }
import ./names { Container }

pub type Kind =
  | discharge
  | load
  | shift        // from one slot to another
  | restow       // off the ship, and back on
  | left_ashore  // a restow that ends on the quay, by a planner's decision
  | wrong_load   // onto the ship against the lists, and off again

pub Kind is Json
pub Kind is Row

// `first` and `second` are lifts' numbers.
pub data Job { kind: Kind, container: Container, first: Int, second: Int? = none, cause: Cause }

pub fn Job.is_complete(self) -> Bool { @kind is not (:restow | :wrong_load) or @second is not none }

pub fn Job.has_lift_in(self, lifts: Set<Int>) -> Bool {
  lifts.has(@first) or (@second is some(second) and lifts.has(second))
}

// Puts down to the terminal each job that has one of these lifts. If that job carried out a list
// entry, the jobs that made way for it go too.
pub fn excuse(jobs: [Job], mistakes: Set<Int>) -> List<Job> {
  changes = Set.of(jobs.filter_map(job => {
    :line(charge) = job.cause else return none
    if job.has_lift_in(mistakes) and charge.container == job.container {
      charge.change
    } else {
      none
    }
  }))

  jobs.map(job => {
    is_excused =
      job.cause is :line(charge) and (job.has_lift_in(mistakes) or changes.has(charge.change))
    if is_excused { Job { ..job, cause: :terminal(:admitted) } } else { job }
  })
}
