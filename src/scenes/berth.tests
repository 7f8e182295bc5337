// One call on the server, and the steps that scenes take on it. ../story.tests has the
// words for those steps.
import json
import server/scenarios { Reply, TestClient }
import server/test_db
import ../events { Change }
import ../slots { Slot }
import ../story
import ./clients { add_clerk, add_line, planner, sign_up_agent }

// ## Setting up

pub const rates: Str =
  `{"discharge":100.00,"load":110.00,"shift":60.00,"restow":150.50,"hatch":200.00}`

pub const rates_without_hatch: Text = rates.replace(`,"hatch":200.00`, "")

// RED1 is under BLU1, and RED2 stands alone.
pub const usual_plan: List<Str> = [
  "arrives RED1 020182",
  "arrives BLU1 020184",
  "arrives RED2 060182",
]

pub const p_and_s: List<Str> = ["cover P 2 2,4", "cover S 2 1,3"]

pub const red1_under_p: List<Str> = p_and_s + ["arrives RED1 020202"]

pub const work_hold: List<Str> = ["open P", "off RED1 020202", "close P"]

pub const left_open: List<Str> = [
  "arrives RED1 020202",
  "discharge RED1",
  "open P",
  "off RED1 020202",
]

pub const stacked: List<Str> = ["arrives RED1 020182", "arrives BLU1 020184", "discharge RED1"]

// Returns the call's path.
pub fn open_call(lines: [Str]) -> Text {
  call = "/calls/{planner().post("/calls", `{"ship":"Northern Star"}`).int_at("id")}"
  for line in lines {
    expect planner().put("{call}/lines/{line}/rates", rates).status() == 204
  }

  call
}

// A call, with a clerk and the agents of RED and BLU.
pub data Berth { call: Text, clerk: TestClient, red: TestClient, blue: TestClient }

// Opens a call that begins with this story. Any other line that owns a box in it has rates too.
pub fn Berth.new(steps: [Str] = usual_plan) -> Berth {
  owners = story.history(steps).plan.map(box => box.line[..])
  lines = Set.of(["RED", "BLU"] + owners).keys()
  for line in lines { expect add_line(line).status() == 201 }
  berth = Berth.of(open_call(lines))
  expect berth.send_plan(steps).status() == 204
  berth.play(steps)
  berth
}

// Signs people up to work on a call that's there already. The clerk's is the first new account.
pub fn Berth.of(call: Str) -> Berth {
  Berth { call, clerk: add_clerk(), red: sign_up_agent("RED"), blue: sign_up_agent("BLU") }
}

// Has a story's arrivals and covers.
pub fn plan_body(steps: [Str]) -> Text {
  told = story.history(steps)
  body = json.object().put("boxes", told.plan)
  if told.covers.is_empty() { body.finish() } else { body.put("covers", told.covers).finish() }
}

pub fn Berth.send_plan(self, steps: [Str]) -> Reply {
  planner().put("{@call}/arrival", plan_body(steps))
}

// ## Lists and lifts

pub fn load_list(container: Str, slot: Str) -> Text {
  `{"load":[` + json.object().put("container", container).put("slot", slot).finish() + "]}"
}

pub fn amendment_for(change: Change) -> Text {
  match change.order {
    :load(slot) => load_list(change.container, "{slot}")
    :discharge => json.object().put("discharge", [change.container]).finish()
    :withdraw => json.object().put("withdraw", [change.container]).finish()
  }
}

pub fn Berth.amend(self, line: Str, amendment: Str) -> Reply {
  agent = if line == "RED" { @red } else { @blue }
  agent.post("{@call}/lines/{line}/lists", amendment)
}

pub fn Berth.give_slot(self, slot: Str) -> Reply { @amend("RED", load_list("REDU0000003", slot)) }

pub fn place(slot: Slot?) -> Text {
  if slot is some(found) { "{found}" } else { "quay" }
}

// The quay is written "quay".
pub fn lift_body(container: Str, from: Str, to: Str, at: Moment? = none) -> Text {
  var body = json.object().put("crane", "QC1").put("container", container)
  if from != "quay" { body = body.put("from", from) }
  if to != "quay" { body = body.put("to", to) }
  if at is some(time) { body = body.put("at", time) }
  body.finish()
}

// Returns the lift's number.
pub fn Berth.lift(self, container: Str, from: Str, to: Str, at: Moment? = none) -> Int {
  @clerk.post("{@call}/lifts", lift_body(container, from, to, at)).int_at("number")
}

pub fn cover_body(cover: Str, move: Str, at: Moment? = none) -> Text {
  var body = json.object().put("crane", "QC1").put("cover", cover).put("move", move)
  if at is some(time) { body = body.put("at", time) }
  body.finish()
}

// Returns the lift's number.
pub fn Berth.lift_cover(self, cover: Str, move: Str, at: Moment? = none) -> Int {
  @clerk.post("{@call}/lifts", cover_body(cover, move, at)).int_at("number")
}

// Sends a story's list changes and lifts.
pub fn Berth.play(self, steps: [Str]) {
  for step in steps {
    told = story.history([step])
    for change in told.changes {
      expect planner().post("{@call}/lines/{change.line}/lists", amendment_for(change)).status()
        == 200
    }

    for lift in told.lifts {
      _ = @lift(lift.container, place(lift.move.origin()), place(lift.move.destination()))
    }

    for lift in told.cover_lifts { _ = @lift_cover(lift.cover, lift.move.name) }
  }
}

// Discharges RED's first box from under BLU's, which is left on the quay. Returns the lift that
// took BLU's off.
pub fn Berth.dig_out(self) -> Int {
  expect @amend("RED", `{"discharge":["REDU0000001"]}`).status() == 200
  number = @lift("BLUU0000001", "020184", "quay")
  _ = @lift("REDU0000001", "020182", "quay")
  number
}

pub fn Berth.put_back(self) { _ = @lift("BLUU0000001", "quay", "020182") }

// ## Notes and decisions

pub const why: Str = `{"reason":"as the foreman says"}`

// `kind` is "void" or "mistake".
pub fn Berth.note(self, lift: Int, kind: Str, by: TestClient = planner()) -> Reply {
  by.post("{@call}/lifts/{lift}/{kind}", why)
}

pub const leave_blue: Str = `{"container":"BLUU0000001","reason":"its door is broken"}`

pub fn Berth.leave_load(self, reason: Str = "no room", by: TestClient = planner()) -> Reply {
  decision = json.object().put("container", "REDU0000003").put("reason", reason).finish()
  by.post("{@call}/left-ashore", decision)
}

pub fn Berth.leave_red1(self) {
  decision = `{"container":"REDU0000001","reason":"there's no time"}`
  expect planner().post("{@call}/left-ashore", decision).status() == 204
}

pub fn Berth.close(self) -> Reply { planner().post("{@call}/close", "") }

pub fn Berth.cut(self, by: TestClient = planner()) -> Reply { by.post("{@call}/cut", "") }

// ## Reports

pub fn Berth.jobs(self) -> Reply { @clerk.get("{@call}/jobs") }

// Each job's kind and reason.
pub fn Berth.reasons(self) -> List<Text> {
  reply = @jobs()
  List.filled_by(reply.int_at("jobs.size"), i => {
    "{reply.text_at("jobs.{i}.kind")} {reply.text_at("jobs.{i}.cause.reason")}"
  })
}

pub fn Berth.tasks(self) -> Text { @clerk.get("{@call}/remaining").json_at("tasks") }

pub fn put_back_to(slot: Str) -> Text {
  `[{"action":"put_back","container":"REDU0000003","to":"` + slot + `"}]`
}

pub fn Berth.invoice(self, line: Str) -> Reply { planner().get("{@call}/lines/{line}/invoice") }

pub fn Berth.total(self, line: Str) -> Text { @invoice(line).json_at("total") }

// RED's and BLU's.
pub fn Berth.totals(self) -> (Text, Text) {
  (@invoice("RED").json_at("total"), @invoice("BLU").json_at("total"))
}

pub fn Berth.final_total(self, line: Str) -> Text {
  expect @invoice(line).json_at("is_final") == "true"
  @total(line)
}

// The call's own row, its list changes and its invoices.
pub fn Berth.record(self) -> Text {
  calls = test_db.rows("select call::text from call")
  changes = test_db.rows("select list_change::text from list_change order by number")
  "{calls} {changes} {planner().get("{@call}/invoices").body}"
}
