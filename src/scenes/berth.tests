// One call on the server, and the steps that scenes take on it. ../story.tests has the
// words for those steps.
import json { Json }
import tasks
import server/scenarios { Reply, TestClient }
import server/test_db
import ../events { Change, CoverMove, Move }
import ../names { Container, CoverName }
import ../slots { Slot, Spot }
import ../story
import ./clients { add_clerk, add_line, planner, sign_up_agent }

// ## Setting up

pub const rates: Str =
  `{"discharge":100.00,"load":110.00,"shift":60.00,"restow":150.50,"hatch":200.00}`

pub const rates_without_hatch: Text = rates.replace(`,"hatch":200.00`, "")

pub const stack: List<Str> = ["arrives RED1 020182", "arrives BLU1 020184"]

// RED1 is under BLU1, and RED2 stands alone.
pub const usual_plan: List<Str> = stack + ["arrives RED2 060182"]

pub const p_and_s: List<Str> = ["cover P 2 2,4", "cover S 2 1,3"]

pub const red1_under_p: List<Str> = p_and_s + ["arrives RED1 020202"]

pub const work_hold: List<Str> = ["open P", "off RED1 020202", "close P"]

pub const left_open: List<Str> = [
  "arrives RED1 020202",
  "discharge RED1",
  "open P",
  "off RED1 020202",
]

pub const red1_listed: List<Str> = stack + ["discharge RED1"]

// BLU1 is shifted off RED1, and needlessly shifted again once RED1 has gone.
pub const shifted_twice: List<Str> =
  red1_listed + ["shift BLU1 020184 020282", "off RED1 020182", "shift BLU1 020282 020182"]

// Returns the call's path.
pub fn open_call(lines: [Str]) -> Text {
  call = "/calls/{planner().post("/calls", `{"ship":"Northern Star"}`).int_at("id")}"
  for line in lines {
    expect planner().put("{call}/lines/{line}/rates", rates).status() == 204
  }

  call
}

// A call, with a clerk and the agents of RED and BLU.
pub data Berth { call: Text, clerk: TestClient, red: TestClient, blue: TestClient }

// Opens a call that begins with this story. Any other line that owns a box in it has rates too.
pub fn Berth.new(steps: [Str] = usual_plan) -> Berth {
  owners = story.history(steps).plan.map(box => box.line[..])
  lines = Set.of(["RED", "BLU"] + owners).keys()
  for line in lines { expect add_line(line).status() == 201 }

  // A simulation ends by repeating its latest writes, so those should be the call's, not sign-ups.
  berth = Berth.of_first_call()
  expect open_call(lines) == berth.call
  expect berth.send_plan(steps).status() == 204
  berth.play(steps)
  berth
}

// Signs people up to work on the database's first call. The clerk's is the first new account.
pub fn Berth.of_first_call() -> Berth {
  Berth {
    call: "/calls/1",
    clerk: add_clerk(),
    red: sign_up_agent("RED"),
    blue: sign_up_agent("BLU"),
  }
}

// Has a story's arrivals and covers.
pub fn plan_body(steps: [Str]) -> Text {
  told = story.history(steps)
  body = json.object().put("boxes", told.plan)
  if told.covers.is_empty() { body.finish() } else { body.put("covers", told.covers).finish() }
}

pub fn Berth.send_plan(self, steps: [Str]) -> Reply {
  planner().put("{@call}/arrival", plan_body(steps))
}

// ## Lists and lifts

pub fn amendment_for(change: Change) -> Text {
  match change.order {
    :load(slot) => json.object().put("load", [Spot { container: change.container, slot }]).finish()
    :discharge => json.object().put("discharge", [change.container]).finish()
    :withdraw => json.object().put("withdraw", [change.container]).finish()
  }
}

// A planner sends the lists of a line that has no agent.
pub fn Berth.send_lists(self, line: Str, amendment: Str) -> Reply {
  by = match line {
    "RED" => @red
    "BLU" => @blue
    else => planner()
  }

  by.post("{@call}/lines/{line}/lists", amendment)
}

pub fn Berth.amend(self, step: Str) -> Reply {
  change = story.history([step]).changes.first() else panic("the step is a list change")
  @send_lists(change.line, amendment_for(change))
}

// A field that's none is left out.
data LiftBody is Json {
  crane: Text = "QC1",
  container: Container? = none,
  from: Slot? = none,
  to: Slot? = none,
  cover: CoverName? = none,
  move: CoverMove? = none,
  at: Moment? = none,
}

pub fn box_lift_body(container: Container, move: Move, at: Moment? = none) -> Text {
  json.encode(LiftBody { container, from: move.origin(), to: move.destination(), at })
}

// The step is a box's lift or a cover's.
pub fn lift_body(step: Str, at: Moment? = none) -> Text {
  told = story.history([step])
  if told.lifts.first() is some(lift) { return box_lift_body(lift.container, lift.move, at) }
  lift = told.cover_lifts.first() else panic("the step is a lift")
  json.encode(LiftBody { cover: lift.cover, move: lift.move, at })
}

pub fn Berth.send_lift(self, step: Str, at: Moment? = none) -> Reply {
  @clerk.post("{@call}/lifts", lift_body(step, at))
}

// Returns the lift's number.
pub fn Berth.lift(self, step: Str, at: Moment? = none) -> Int {
  @send_lift(step, at).int_at("number")
}

// Sends a story's list changes and lifts.
pub fn Berth.play(self, steps: [Str]) {
  for step in steps {
    told = story.history([step])
    if not told.changes.is_empty() { expect @amend(step).status() == 200 }
    if not told.lifts.is_empty() or not told.cover_lifts.is_empty() { _ = @lift(step) }
  }
}

// Discharges RED1 from under BLU1, which is left on the quay. Returns the lift that took BLU1 off.
pub fn Berth.dig_out(self) -> Int {
  expect @amend("discharge RED1").status() == 200
  number = @lift("off BLU1 020184")
  _ = @lift("off RED1 020182")
  number
}

pub fn Berth.put_back(self) { _ = @lift("on BLU1 020182") }

// ## Notes and decisions

pub const why: Str = `{"reason":"as the foreman says"}`

// `kind` is "void" or "mistake".
pub fn Berth.note(self, lift: Int, kind: Str, by: TestClient = planner()) -> Reply {
  by.post("{@call}/lifts/{lift}/{kind}", why)
}

pub fn decision_body(container: Container, reason: Str = "no room") -> Text {
  json.object().put("container", container).put("reason", reason).finish()
}

pub fn Berth.leave_ashore(
  self,
  box: Str,
  reason: Str = "no room",
  by: TestClient = planner(),
) -> Reply {
  by.post("{@call}/left-ashore", decision_body(story.container(box), reason))
}

// ## Closing and cutting

pub fn Berth.close(self) -> Reply { planner().post("{@call}/close", "") }

pub fn Berth.cut(self, by: TestClient = planner()) -> Reply { by.post("{@call}/cut", "") }

// Has a clerk record the lift just as `finish` closes or cuts the call, in each order, and expects
// one of the two to be refused. `success` is the status that `finish` gets if it wins, and this
// returns whether it did.
pub fn Berth.race_lift(self, step: Str, success: Int, finish: concurrent fn() -> Reply) -> Bool {
  finisher = each(0, 1)
  statuses = simulate(only: [], () => tasks.map_index(2, i => {
    reply = if i == finisher { finish() } else { @send_lift(step) }
    reply.status()
  }))

  (finished, lifted) = (statuses[finisher], statuses[1 - finisher])
  expect (finished, lifted) == (success, 409) or (finished, lifted) == (409, 201)
  finished == success
}

// ## Reports

pub fn Berth.jobs(self) -> Reply { @clerk.get("{@call}/jobs") }

// Each job's kind and reason.
pub fn Berth.reasons(self) -> List<Text> {
  reply = @jobs()
  List.filled_by(reply.int_at("jobs.size"), i => {
    "{reply.text_at("jobs.{i}.kind")} {reply.text_at("jobs.{i}.cause.reason")}"
  })
}

pub fn Berth.tasks(self) -> Text { @clerk.get("{@call}/remaining").json_at("tasks") }

pub fn put_back_to(slot: Str) -> Text {
  `[{"action":"put_back","container":"REDU0000003","to":"` + slot + `"}]`
}

pub fn Berth.invoice(self, line: Str) -> Reply { planner().get("{@call}/lines/{line}/invoice") }

// As in "250.50" for a draft, or "250.50 final".
pub fn Berth.total(self, line: Str) -> Text {
  invoice = @invoice(line)
  total = invoice.json_at("total")
  if invoice.json_at("is_final") == "true" { "{total} final" } else { total }
}

// The call's own row, its list changes and its invoices.
pub fn Berth.record(self) -> Text {
  calls = test_db.rows("select call::text from call")
  changes = test_db.rows("select list_change::text from list_change order by number")
  "{calls} {changes} {planner().get("{@call}/invoices").body}"
}
