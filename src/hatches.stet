// Follows one hatch cover through a call, and pairs its lifts into jobs.
import ./causes { Covered, Need }
import ./events { CoverLift }
import ./jobs { Job }
import ./names { CoverName }
import ./units { Task }

pub type Hatch {
  // The boxes whose work it blocked at the moment that it was last closed.
  pub readonly covered: Covered = Covered([]),

  // The job of the lift that opened it, until it's closed.
  pub readonly unpaired: Job? = none,
}

pub fn Hatch.closed() -> Hatch { Hatch {} }

pub fn Hatch.is_open(self) -> Bool { @unpaired is not none }

// Returns the job that this lift completes, if any. `below` is the work that's under the cover.
pub fn Hatch.lift(edit self, lift: CoverLift, below: [Need]) -> Job? {
  proved require @is_open() == (lift.move == :close)

  if @unpaired.take() is some(begun) {
    @covered = Covered(below)
    return Job { ..begun, second: lift.number }
  }

  cause = causes.blame(below, @covered)
  @unpaired = Job { kind: :hatch, subject: :cover(lift.cover), first: lift.number, cause }
  none
}

pub fn Hatch.task(self, cover: CoverName) -> Task? {
  if @is_open() { Task { action: :close_cover, cover } } else { none }
}
