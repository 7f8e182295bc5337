// How a call stands, as replayed from its record.
import cores
import error
import json { Json }
import server/db { Tx }
import server/http
import server/verbs { Verbs }
import ./access { Call, Clerk, Planner }
import ./arrival
import ./calls
import ./causes { Fault, Ground }
import ./jobs { Job, Kind }
import ./lifts
import ./lists
import ./names { Container, CoverName, LineCode, Reason }
import ./replay { History, Outcome }
import ./ship { Unexplained }
import ./units { Task }

pub fn add_routes(edit router: http.Router<Text>) {
  router.query("GET /calls/:id/jobs", show_jobs)
  router.query("GET /calls/:id/remaining", show_remaining)
  router.with(replaying_change, group => group.change("POST /calls/:id/left-ashore", leave_ashore))
}

// The limits of each route that calls `outcome_in_change`. They're only for planners, and a ship
// can't sail without them, so they get all the CPU time that a request can.
pub const replaying_change = http.Options { cpu: 60s, time_limit: 3m }

// The transaction has to be a snapshot or hold the call's lock, so that the reads agree.
pub fn history_of(edit tx: Tx, call: Call) -> History {
  plan = arrival.read_plan(edit tx, call)
  covers = arrival.read_covers(edit tx, call)
  changes = lists.read_changes(edit tx, call)
  (box_lifts, cover_lifts) = lifts.read_lifts(edit tx, call)
  History { plan, covers, changes, lifts: box_lifts, cover_lifts }
}

// A large call takes about three seconds to replay, so reads, which screens may poll, do that on a
// helper thread. A change isn't allowed to.
pub fn outcome_of(edit tx: Tx, call: Call) -> Outcome {
  claim if succeeds {
    any history_of(_, asked) returned history { asked == call and result == history.replay() }
  }

  history = history_of(edit tx, call)
  cores.compute(() => history.replay())
    else fail error.unavailable("there was no time to replay the call")
}

// Postgres would end the transaction 3 s into a replay. This gives one the route's CPU limit.
pub fn outcome_in_change(edit tx: Tx, call: Call) -> Outcome {
  tx.execute("set local idle_in_transaction_session_timeout = '60s'")
  history_of(edit tx, call).replay()
}

type CauseView = line(LineCause) | terminal(TerminalCause)
CauseView is Json { tag = :member("payer") }

data LineCause { line: LineCode, reason: Ground, for_container: Container }
data TerminalCause { reason: Fault }

data JobView is Json {
  kind: Kind,
  container: Container?,
  cover: CoverName?,
  lifts: List<Int>,
  is_complete: Bool,
  cause: CauseView,
}

fn JobView.new(job: Job) -> JobView {
  JobView {
    kind: job.kind,
    container: job.subject.container(),
    cover: job.subject.cover_name(),
    lifts: if job.second is some(second) { [job.first, second] } else { [job.first] },
    is_complete: job.is_complete(),
    cause: match job.cause {
      :line(charge) => :line(LineCause {
        line: charge.line,
        reason: charge.ground,
        for_container: charge.container,
      })
      :terminal(fault) => :terminal(TerminalCause { reason: fault })
    },
  }
}

data JobsView is Json { jobs: List<JobView>, unexplained: List<Unexplained> }

fn show_jobs(clerk: Clerk, edit tx: Tx, id: Int) -> JobsView {
  outcome = outcome_of(edit tx, access.find_call(edit tx, clerk.user, id))
  JobsView { jobs: outcome.jobs.map(job => JobView(job)), unexplained: outcome.unexplained }
}

data Remaining is Json { can_close: Bool, tasks: List<Task>, unexplained: List<Unexplained> }

fn show_remaining(clerk: Clerk, edit tx: Tx, id: Int) -> Remaining {
  outcome = outcome_of(edit tx, access.find_call(edit tx, clerk.user, id))
  Remaining {
    can_close: outcome.can_close(),
    tasks: outcome.tasks,
    unexplained: outcome.unexplained,
  }
}

data Decision is Json { container: Container, reason: Reason }

// The decision is a note on the lift that took the box off, so it doesn't cover a later one. Once a
// new slot has canceled it, the box is waiting again, and that lift can be given another.
fn leave_ashore(planner: Planner, edit tx: Tx, id: Int, decision: Decision) {
  open = access.lock_open_call(edit tx, planner.user, id)
  outcome = outcome_in_change(edit tx, open.call)
  job = outcome.jobs.first_where(job => {
    job.is_on_box(decision.container) and job.kind == :restow and not job.is_complete()
  })
    else fail calls.conflict("not_waiting", `{it} isn't waiting to be put back`, decision.container)

  lifts.add_decision(edit tx, planner, open, job.first, decision.reason)
}
