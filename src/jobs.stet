// A job is one piece of crane work on one box or hatch cover, and has one or two lifts.
import json { Json }
import sql { Row }
import ./causes { Cause, Fault }
import ./names { Container, CoverName }

pub type Kind =
  | discharge
  | load
  | shift        // from one slot to another
  | restow       // off the ship, and back on
  | left_ashore  // a restow that ends on the quay, by a planner's decision
  | wrong_load   // onto the ship against the lists, and off again
  | hatch        // a cover is opened, and closed again

pub Kind is Json
pub Kind is Row

// What a crane lifts. A cover's name may be spelled like a container's number.
pub type Subject = box(Container) | cover(CoverName)

pub fn Subject.container(self) -> Container? {
  if self is :box(number) { number } else { none }
}

pub fn Subject.cover_name(self) -> CoverName? {
  if self is :cover(name) { name } else { none }
}

// `first`, `second` and `unplaced_load` are lifts' numbers.
pub data Job {
  kind: Kind,
  subject: Subject,
  first: Int,
  second: Int? = none,
  cause: Cause,
  unplaced_load: Int? = none,  // its box's load, if that had yet to reach a listed slot as it began
}

// The load that came to nothing, if this job left its box ashore before it reached a listed slot.
pub fn Job.spoiled_load(self) -> Int? {
  if @kind == :left_ashore { @unplaced_load } else { none }
}

pub fn Job.is_complete(self) -> Bool {
  @kind is not (:restow | :wrong_load | :hatch) or @second is not none
}

pub fn Job.is_on_box(self, container: Container) -> Bool {
  claim result == (@subject == :box(container))

  @subject is :box(number) and number == container
}

pub fn Job.is_correction(self) -> Bool {
  claim if result { @cause is not :line(_) }

  @cause is :terminal(fault) and fault.is_correction
}

// How many times the job has the lift with this number.
pub spec fn Job.uses_of(self, lift: Int) -> Int { Int(@first == lift) + Int(@second == lift) }

pub spec fn uses_in(jobs: [Job], lift: Int) -> Int { jobs.sum(job => job.uses_of(lift)) }

pub spec fn uses_if_any(job: Job?, lift: Int) -> Int {
  if job is some(found) { found.uses_of(lift) } else { 0 }
}

pub fn Job.has_lift_in(self, lifts: Set<Int>) -> Bool {
  lifts.has(@first) or (@second is some(second) and lifts.has(second))
}

pub spec fn Job.has_any_of(self, lifts: Set<Int>) -> Bool {
  lifts.has(@first) or (@second is some(second) and lifts.has(second))
}

// Whether the job carried out the list entry that `other` is charged to.
spec fn Job.is_purpose_of(self, other: Job) -> Bool {
  @cause is :line(ours)
    and @is_on_box(ours.container)
    and other.cause is :line(theirs)
    and theirs.change == ours.change
}

// Puts down to the terminal each job that has one of these lifts. If that job carried out a list
// entry, the jobs that made way for it go too.
pub fn excuse(jobs: [Job], lifts: Set<Int>, fault: Fault) -> List<Job> {
  // Nothing changes but who pays, and that only to the terminal.
  claim result.size == jobs.size
  claim every i in 0..jobs.size {
    result[i] == jobs[i] or result[i] == Job { ..jobs[i], cause: :terminal(fault) }
  }

  claim every lift: Int { uses_in(result, lift) == uses_in(jobs, lift) }
  claim every job in result {
    if job.has_any_of(lifts) { job.cause is :terminal(_) }
  }

  // A job changes just when a line would pay, and it has such a lift or made way for one that has.
  claim every i, job in jobs {
    (result[i] != job)
      == (job.cause is :line(_)
        and (job.has_any_of(lifts)
          or any other in jobs { other.has_any_of(lifts) and other.is_purpose_of(job) }))
  }

  changes = Set.of(jobs.filter_map(job => {
    :line(charge) = job.cause else return none
    if job.has_lift_in(lifts) and job.is_on_box(charge.container) { charge.change } else { none }
  }))

  jobs.map(job => {
    is_excused =
      job.cause is :line(charge) and (job.has_lift_in(lifts) or changes.has(charge.change))
    if is_excused { Job { ..job, cause: :terminal(fault) } } else { job }
  })
}
