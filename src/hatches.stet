// Follows one hatch cover through a call, and pairs its lifts into jobs.
import ./causes { Cause, BlockedWork, Need }
import ./events { CoverLift }
import ./jobs { Job, uses_if_any }
import ./names { Container, CoverName }
import ./units { Task, is_no_earlier }

pub type Hatch {
  // The work that it blocked at the moment that it was last closed.
  pub readonly blocked: BlockedWork = BlockedWork([]),

  // The job of the lift that opened it, until it's closed.
  pub readonly unpaired: Job? = none,
}
  claim if @unpaired is some(job) { job.kind is :hatch and job.second is none }

pub fn Hatch.closed() -> Hatch { Hatch {} }

pub fn Hatch.is_open(self) -> Bool { @unpaired is not none }

// Whether opening the cover over this work may be put down to the cause.
pub spec fn Hatch.may_blame(self, below: [Need], cause: Cause) -> Bool {
  if below.is_empty() { return cause is :terminal(:no_need) }
  if below.any(need => need.charge is none or @blocked.has(need.work)) {
    return cause is :terminal(:over_misplaced | :covered_work)
  }

  cause is :line(charge)
    and below.any(need => need.charge == charge)
    and if charge.ground == :late_change { below.all(need => is_no_earlier(need.charge, charge)) }
}

// Returns the job that this lift completes, if any. `below` is the work that's under the cover.
pub fn Hatch.lift(edit self, lift: CoverLift, below: [Need]) -> Job? {
  proved require @is_open() == (lift.move == :close)
  claim @is_open() == (lift.move == :open)
  claim result == (old @unpaired).map(begun => Job { ..begun, second: lift.number })
  claim every number: Int {
    uses_if_any(result, number) + uses_if_any(@unpaired, number)
      == uses_if_any(old @unpaired, number) + Int(number == lift.number)
  }

  claim if @unpaired is some(job) {
    job.subject == :cover(lift.cover)
      and job.first == lift.number
      and (old self).may_blame(below, job.cause)
  }

  claim @blocked == if @is_open() { old @blocked } else { BlockedWork(below) }

  if @unpaired.take() is some(begun) {
    @blocked = BlockedWork(below)
    return Job { ..begun, second: lift.number }
  }

  cause = causes.blame(below, @blocked)
  @unpaired = Job { kind: :hatch, subject: :cover(lift.cover), first: lift.number, cause }
  none
}

pub fn Hatch.task(self, cover: CoverName) -> Task? {
  if @is_open() { Task { action: :close_cover, cover } } else { none }
}
