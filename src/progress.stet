// How a call stands, as replayed from its record.
import json { Json }
import server/db { Tx }
import server/http
import server/verbs { Verbs }
import ./access { Call, Clerk }
import ./arrival
import ./causes { Fault, Ground }
import ./jobs { Job, Kind }
import ./lifts
import ./lists
import ./names { Container, LineCode }
import ./replay { History, Outcome, Unexplained }

pub fn add_routes(edit router: http.Router<Text>) { router.query("GET /calls/:id/jobs", show_jobs) }

// The transaction has to be a snapshot or hold the call's lock, so that the three reads agree.
pub fn outcome_of(edit tx: Tx, call: Call) -> Outcome {
  plan = arrival.read_plan(edit tx, call)
  changes = lists.read_changes(edit tx, call)
  History { plan, changes, lifts: lifts.read_lifts(edit tx, call) }.replay()
}

type CauseView = line(LineCause) | terminal(TerminalCause)
CauseView is Json { tag = :member("payer") }

data LineCause { line: LineCode, reason: Ground, for_container: Container }
data TerminalCause { reason: Fault }

data JobView is Json {
  kind: Kind,
  container: Container,
  lifts: List<Int>,
  is_complete: Bool,
  cause: CauseView,
}

fn JobView.new(job: Job) -> JobView {
  JobView {
    kind: job.kind,
    container: job.container,
    lifts: if job.second is some(second) { [job.first, second] } else { [job.first] },
    is_complete: job.is_complete(),
    cause: match job.cause {
      :line(charge) => :line(LineCause {
        line: charge.line,
        reason: charge.ground,
        for_container: charge.container,
      })
      :terminal(fault) => :terminal(TerminalCause { reason: fault })
    },
  }
}

data JobsView is Json { jobs: List<JobView>, unexplained: List<Unexplained> }

fn show_jobs(clerk: Clerk, edit tx: Tx, id: Int) -> JobsView {
  outcome = outcome_of(edit tx, access.find_call(edit tx, clerk.user, id))
  JobsView { jobs: outcome.jobs.map(job => JobView(job)), unexplained: outcome.unexplained }
}
