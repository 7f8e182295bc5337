// These tests run the real server beside an empty database, on a simulated network and clock.
import json
import sql
import tasks
import server/access_test { Customer }
import server/db { Schema }
import server/test_db
import server/two_worlds
import ./billing { LineRates }
import ./database
import ./events { Change, Lift, Move, Receipt }
import ./generated { Step }
import ./names { Container }
import ./replay { History }
import ./slots { Slot }
import ./scenes/berth {
  Berth, amendment_for, cover_body, in_hold, leave_blue, lift_body, load_list, open_call, place,
  plan_of, put_back_to, rates, two_covers, why, work_hold,
}
import ./scenes/clients { add_agent, add_line, is_allowed, planner }

with main

test "a call that was open before lifts had their own numbers keeps its order, and carries on" {
  inserts: List<Sql> = [
    "insert into line values ('RED', 'Red Line')",
    "insert into call (ship, entries) values ('Northern Star', 2)",
    "insert into rate values (1, 'RED', 1, 1, 1, 1)",
    "insert into arrival values (1, 'BLUU0000001', 'BLUE', '020182')",
    "insert into list_change values (1, 1, now(), 'RED', 'REDU0000001', 'load', '020182', 1)",
    "insert into lift values (1, 2, now(), 'QC1', 'BLUU0000001', '020182', null, 1)",
  ]
  test_db.run(main, database.Migrations.steps[..12], inserts: inserts, () => {
    put_back = planner().post("/calls/1/lifts", lift_body("BLUU0000001", "quay", "060182"))
    expect put_back.int_at("number") == 3
    expect planner().get("/calls/1/lines/RED/invoice").int_at("items.0.first_lift") == 2
  })
}

test "a clerk's void of a marked lift stands, if it's from before that was refused" {
  inserts: List<Sql> = [
    "insert into account (name, role) values ('Cleo', 'clerk')",
    "insert into call (ship, entries, last_lift) values ('Northern Star', 1, 1)",
    "insert into lift values (1, 1, now(), 'QC1', 'REDU0000001', null, '020182', 2, 1)",
    "insert into lift_note values (1, 1, 'mistake', 'why', now(), 1)",
    "insert into lift_note values (1, 1, 'voided', 'why', now(), 2)",
  ]
  test_db.run(main, database.Migrations.steps[..25], inserts: inserts, () => {
    expect planner().get("/calls/1/notes").int_at("items.size") == 2
    expect planner().get("/calls/1/jobs").body == `{"jobs":[],"unexplained":[]}`
    expect planner().post("/calls/1/close", "").status() == 204
  })
}

// A call from before decisions had entries. RED's box was given a new slot at some time, and was
// left ashore two minutes after the call opened.
fn old_call(new_slot: Sql) -> List<Sql> {
  [
    "insert into line values ('RED', 'Red Line')",
    "insert into call (ship, entries, last_lift) values ('Northern Star', 4, 2)",
    "insert into rate values (1, 'RED', 1, 1, 1, 1)",
    "insert into list_change values (1, 1, now(), 'RED', 'REDU0000003', 'load', '020182', 1)",
    "insert into lift values (1, 1, now(), 'QC1', 'REDU0000003', null, '020182', 1, 2)",
    "insert into lift values (1, 2, now(), 'QC1', 'REDU0000003', '020182', null, 1, 3)",
    "insert into lift_note values (1, 2, 'left_ashore', 'why', now() + interval '2 min', 1)",
    new_slot,
  ]
}

test "on a call that was open already, a decision and a slot go by their times" {
  slot_before: Sql = """
    insert into list_change
    values (1, 4, now() + interval '1 min', 'RED', 'REDU0000003', 'load', '020282', 1)
    """
  slot_after: Sql = """
    insert into list_change
    values (1, 4, now() + interval '3 min', 'RED', 'REDU0000003', 'load', '020282', 1)
    """
  is_after = each(false, true)
  inserts = old_call(if is_after { slot_after } else { slot_before })
  test_db.run(main, database.Migrations.steps[..24], inserts: inserts, () => {
    berth = Berth { call: "/calls/1", clerk: planner(), red: planner(), blue: planner() }
    expect berth.tasks() == if is_after { put_back_to("020282") } else { "[]" }

    _ = berth.give_slot("020382")
    expect berth.tasks() == put_back_to("020382")
    expect berth.leave_load().status() == 204 and berth.close().status() == 204
    expect berth.clerk.get("/calls/1/notes").int_at("items.size") == 2
  })
}

test "a call from before covers has none, and a hatch rate of 0.00" {
  inserts: List<Sql> = [
    "insert into line values ('RED', 'Red Line')",
    "insert into call (ship, entries) values ('Northern Star', 1)",
    "insert into rate values (1, 'RED', 1, 1, 1, 1)",
    "insert into arrival values (1, 'REDU0000001', 'RED', '020202')",
    "insert into list_change values (1, 1, now(), 'RED', 'REDU0000001', 'discharge', null, 1)",
  ]
  test_db.run(main, database.Migrations.steps[..25], inserts: inserts, () => {
    berth = Berth { call: "/calls/1", clerk: planner(), red: planner(), blue: planner() }
    expect berth.clerk.get("/calls/1/arrival").body == plan_of(in_hold, none)
    _ = berth.send_plan(in_hold)
    for move in ["open", "close"] { _ = berth.lift_cover("P", move) }
    expect berth.invoice("RED").json_at("items.0.amount") == "0.00"
  })
}

test "a call that closed before such loads were free keeps its invoice" {
  inserts: List<Sql> = [
    "insert into line values ('RED', 'Red Line')",
    "insert into call (ship, entries, closed_at) values ('Northern Star', 3, now())",
    "insert into rate values (1, 'RED', 100, 110, 60, 150.50)",
    "insert into list_change values (1, 1, now(), 'RED', 'REDU0000001', 'load', '020182', 1)",
    "insert into lift values (1, 2, now(), 'QC1', 'REDU0000001', null, '020282', 1)",
    "insert into lift values (1, 3, now(), 'QC1', 'REDU0000001', '020282', null, 1)",
    "insert into lift_note values (1, 3, 'left_ashore', 'why', now() + interval '1 min', 1)",
    "insert into invoice_item values (1, 'RED', 'load', 'REDU0000001', 2, null, 'list', 'REDU0000001', 110)",
  ]
  test_db.run(main, database.Migrations.steps[..12], inserts: inserts, () => {
    berth = Berth { call: "/calls/1", clerk: planner(), red: planner(), blue: planner() }
    expect berth.reasons() == ["load admitted", "left_ashore misplaced"]
    expect berth.final_total("RED") == "110.00"
  })
}

// ## Closed calls

test "the database keeps no second token for the first planner, even one from an older build" {
  inserts: List<Sql> = ["update account set token_hash = 'old'"]
  test_db.run(main, database.Migrations.steps[..12], inserts: inserts, () => {
    expect test_db.rows("select id from account where token_hash is not null").is_empty()
    expect not is_allowed("update account set token_hash = 'new'")
  })
}

test "the database refuses to reopen a call or to alter its invoices" {
  with_server(() => {
    berth = Berth()
    _ = berth.dig_out()
    berth.put_back()
    with db.Pool = db.new_pool(), db.Db = test_db.of_scene() {
      // Before the call closes, it's no rule's business.
      expect db.execute("update call set closed_at = null") == 1
      expect db.execute("update invoice_item set amount = 0") == 0
      expect db.execute("delete from invoice_item") == 0

      expect berth.close().status() == 204
      expect db.execute("update call set closed_at = null") fails _
      expect db.execute("update invoice_item set amount = 0") fails _
      expect db.execute("delete from invoice_item") fails _
    }
  })
}

// A call that's ready to close, with rows in each table but the invoices'. TAN has rates on it, and
// GREEN has none. The second call is empty.
fn finished_berth() -> Berth {
  berth = Berth()
  _ = berth.dig_out()
  expect planner().post("{berth.call}/left-ashore", leave_blue).status() == 204
  for line in ["TAN", "GREEN"] { expect add_line(line).status() == 201 }
  expect planner().put("{berth.call}/lines/TAN/rates", rates).status() == 204
  _ = open_call([])
  berth
}

test "the database lets a call's record, rates and plan change only until it closes" {
  is_closed = each(false, true)
  with_server(() => {
    berth = finished_berth()
    expect is_allowed("insert into arrival values (2, 'NEWU0000002', 'RED', '100282')")
    expect is_allowed("insert into cover values (1, 'P', 90, array[2])")
    if is_closed { expect berth.close().status() == 204 }

    allowed = [
      is_allowed(
        "insert into lift values (1, 90, now(), 'QC1', 'NEWU0000001', null, '100182', 1, 90)"
      ),
      is_allowed("insert into lift_note values (1, 2, 'voided', 'why', now(), 1)"),
      is_allowed(
        "insert into list_change values (1, 91, now(), 'RED', 'REDU0000002', 'discharge', null, 1)"
      ),
      is_allowed("insert into rate values (1, 'GREEN', 1, 1, 1, 1)"),
      is_allowed("update rate set shift = 1 where line = 'RED'"),
      is_allowed("delete from rate where line = 'TAN'"),
      is_allowed("insert into arrival values (1, 'NEWU0000001', 'RED', '100182')"),
      is_allowed("update arrival set slot = '140182' where container = 'REDU0000002'"),
      is_allowed("update arrival set call_id = 1 where container = 'NEWU0000002'"),
      is_allowed("update arrival set call_id = 2 where container = 'REDU0000002'"),
      is_allowed("delete from arrival where container = 'BLUU0000001'"),
      is_allowed("insert into cover values (1, 'S', 90, array[1])"),
      is_allowed("update cover set bay = 94"),
      is_allowed("delete from cover"),
    ]

    expect allowed == List.filled(allowed.size, not is_closed)
  })
}

test "the database lets nothing be taken back from the record, or be billed except at closing" {
  is_closed = each(false, true)
  with_server(() => {
    berth = finished_berth()
    if is_closed { expect berth.close().status() == 204 }

    expect not is_allowed("update lift set crane = 'QC2'")
    expect not is_allowed("delete from lift where container = 'REDU0000001'")
    expect not is_allowed("update list_change set container = 'REDU0000002'")
    expect not is_allowed("delete from list_change")
    expect not is_allowed("update lift_note set kind = 'mistake'")
    expect not is_allowed("update lift_note set reason = 'another'")
    expect not is_allowed("delete from lift_note")
    expect not is_allowed("""
      insert into invoice_item
      values (1, 'RED', 'shift', 'REDU0000002', 90, null, 'cargo', 'REDU0000001', 60)
      """)

    if is_closed { expect planner().post("/calls/2/close", "").status() == 204 }
    expect is_allowed("delete from call where id = 2") == not is_closed
  })
}

test "the database takes a second decision on a lift, but none without its place in the record" {
  with_server(() => {
    _ = finished_berth()
    expect is_allowed("insert into lift_note values (1, 1, 'left_ashore', 'why', now(), 1, 90)")
    expect not is_allowed("insert into lift_note values (1, 2, 'left_ashore', 'why', now(), 1)")
  })
}

// Account 1 is a planner's, and 2 a clerk's.
test "the database lets only a planner void a marked lift, and nobody mark a voided one" {
  with_server(() => {
    _ = finished_berth()
    expect is_allowed("insert into lift_note values (1, 1, 'mistake', 'why', now(), 1)")
    expect not is_allowed("insert into lift_note values (1, 1, 'voided', 'why', now(), 2)")
    expect is_allowed("insert into lift_note values (1, 1, 'voided', 'why', now(), 1)")

    expect is_allowed("insert into lift_note values (1, 2, 'voided', 'why', now(), 2)")
    expect not is_allowed("insert into lift_note values (1, 2, 'mistake', 'why', now(), 1)")
  })
}

// Adds a note without the call's lock, and is slow to commit.
fn add_carelessly(note: sql.Statement) -> Bool {
  db.transaction(tx => {
    _ = tx.execute_and_count(note)
    for _ in 0..50 { _ = tx.one<Int>("select 1") }
  }) catch _ {
    return false
  }

  true
}

test "it takes just one of a clerk's void and a mark that come at once, even without the lock" {
  with_server(() => {
    _ = finished_berth()
    with db.Pool = db.new_pool(), db.Db = test_db.of_scene() {
      accepted = simulate(only: [], () => tasks.map_index(2, i => {
        if i == 0 {
          add_carelessly("insert into lift_note values (1, 2, 'voided', 'why', now(), 2)")
        } else {
          add_carelessly("insert into lift_note values (1, 2, 'mistake', 'why', now(), 1)")
        }
      }))

      expect accepted[0] != accepted[1]
    }
  })
}

test "the database doesn't let a closed call's plan be wiped with the whole table" {
  with_server(() => {
    berth = finished_berth()
    expect berth.close().status() == 204
    with db.Pool = db.new_pool(), db.Db = test_db.of_scene() {
      expect db.execute("truncate arrival") fails _
    }
  })
}

test "every table of a call's rows is guarded, including any that's added later" {
  with_server(() => {
    unguarded = test_db.rows("""
      select table_name::text from information_schema.columns
      where table_schema = 'public' and column_name = 'call_id' and 4 <> (
        select count(*) from pg_trigger
        where tgrelid = to_regclass(table_name::text) and tgfoid = 'require_open_call'::regproc)
      """)
    expect unguarded.is_empty()

    unguarded_from_truncate = test_db.rows("""
      select table_name::text from information_schema.columns
      where table_schema = 'public' and column_name = 'call_id' and not exists (
        select from pg_trigger
        where tgrelid = to_regclass(table_name::text) and pg_get_triggerdef(oid) like '% TRUNCATE %')
      """)
    expect unguarded_from_truncate == []
  })
}

// Voids the lift that took BLUE's box off.
fn void_carelessly() -> Bool {
  add_carelessly(
    "insert into lift_note select call_id, lift, 'voided', 'why', at, 1 from lift_note"
  )
}

test "even a write that forgets the call's lock can't slip in as the call closes" {
  with_server(() => {
    berth = finished_berth()
    with db.Pool = db.new_pool(), db.Db = test_db.of_scene() {
      _ = db.one<Int>("select 1")  // so that connecting doesn't lose it the race
      accepted = simulate(only: [], () => tasks.map_index(2, i => {
        if i == 0 { void_carelessly() } else { berth.close().status() == 204 }
      }))

      expect accepted[0] != accepted[1]
    }
  })
}

// A line with a call of its own, on which one box was loaded and then left ashore, and another is
// waiting to be put back.
fn set_up_line(name: Str) -> Customer {
  line = name.upper_ascii()
  agent = add_agent(line)
  call = open_call([line])
  (arrived, loaded) = ("{line[..3]}U0000001", "{line[..3]}U0000002")
  box = json.object().put("container", arrived).put("line", line).put("slot", "020182").finish()
  covers = two_covers.replace(`"name":"`, `"name":"` + line)
  expect planner().put("{call}/arrival", plan_of(box, covers)).status() == 204

  for amendment in [
    json.object().put("discharge", [arrived]).finish(),
    json.object().put("withdraw", [arrived]).finish(),
    load_list(loaded, "060182"),
  ] {
    expect agent.post("{call}/lines/{line}/lists", amendment).status() == 200
  }

  for lift in [
    lift_body(arrived, "020182", "quay"),
    lift_body(loaded, "quay", "060182"),
    lift_body(loaded, "060182", "quay"),
    cover_body("{line}P", "open"),
  ] {
    expect planner().post("{call}/lifts", lift).status() == 201
  }

  decision = json.object().put("container", loaded).put("reason", name).finish()
  expect planner().post("{call}/left-ashore", decision).status() == 204
  for part in ["rates", "lists", "invoice"] {
    expect agent.get("{call}/lines/{line}/{part}").status() == 200
  }

  Customer {
    people: [agent],
    staff: [planner()],
    staff_only: [
      "POST /calls",
      "PUT /calls/:id/lines/:line/rates",
      "/calls/:id/arrival",
      "/calls/:id/lifts/*",
      "/calls/:id/notes",
      "/calls/:id/jobs",
      "/calls/:id/remaining",
      "/calls/:id/left-ashore",
      "/calls/:id/invoices",
      "/calls/:id/close",
      "/calls/:id/cut",
    ],
  }
}

// This finds each route by itself, and fails if one line's agent can see or change another's data.
test "each route keeps the lines apart" {
  set_time_limit(10m)
  access_test.run(with_server, set_up_line, [
    :untested("/lines"),  // These are only for planners, which the first tests above check.
    :untested("/accounts/*"),
    // Lines lease boxes, so any of them may load one that another carried on a different call.
    :shared_input("POST /calls/:id/lines/:line/lists", "container"),
  ])
}

// ## Generated calls, through the routes and the database

type Steps = List<Step> where it.size <= 30

// How many seconds fast a clerk's clock is.
type Lead = Int where 0 <= it <= 60

// A call on the server, and the record that it has accepted. Its first lifts are timed by clocks
// that have these leads, and the rest by the server.
type Mirror { call: Text, history: History, leads: List<Lead>, decisions: Int = 0 }

fn Mirror.next_entry(self) -> Int { 1 + @history.changes.size + @history.lifts.size + @decisions }

fn Mirror.amend(edit self, change: Change) {
  reply = planner().post("{@call}/lines/{change.line}/lists", amendment_for(change))
  if reply.status() != 409 and reply.int_at("changes") == 1 {
    @history.changes.push(Change { ..change, number: @next_entry() })
  }
}

fn Mirror.lift(edit self, container: Container, move: Move) {
  at = @leads.get(@history.lifts.size).map(lead => Clock.now() + 1s * lead)
  body = lift_body(container, place(move.origin()), place(move.destination()), at)
  number = planner().post("{@call}/lifts", body).int_at("number")
  expect number == 1 + @history.lifts.size
  @history.lifts.push(Lift { number, entry: @next_entry(), at: Moment.epoch(), container, move })
}

fn Mirror.leave_ashore(edit self, container: Container) {
  decision = json.object().put("container", container).put("reason", "damaged").finish()
  if planner().post("{@call}/left-ashore", decision).status() != 204 { return }

  job = @history.replay().jobs.last_where(job => job.is_on_box(container))
    else panic("it was taken off")
  @history.lifts[job.first - 1].decision = Receipt { at: Moment.epoch(), entry: @next_entry() }
  @decisions += 1
}

fn Mirror.admit_last_lift(edit self) {
  number = @history.lifts.size
  expect planner().post("{@call}/lifts/{number}/mistake", why).status() == 204
  @history.lifts[number - 1].is_mistake = true
}

// Empties the ship from the top down, and then puts back what remains from the bottom up.
fn Mirror.finish_work(edit self) {
  unexplained = @history.replay().unexplained.map(found => found.lift)
  var aboard = Map.of(@history.plan, box => (box.container, some(box.slot)))
  for lift in @history.lifts {
    if not unexplained.has(lift.number) { aboard[lift.container] = lift.move.destination() }
  }

  spots = aboard.filter_map((container, slot) => (container, try slot))
  for (container, slot) in spots.sorted_by(spot => -spot.1.tier) { @lift(container, :off(slot)) }
  for row, task in @history.replay().tasks.sorted_by(task => task.to?.tier else 0) {
    container = task.container else panic("every cover is closed")
    @lift(container, :on(task.to else Slot { bay: 10, row, tier: 2 }))
  }

  for number in unexplained {
    expect planner().post("{@call}/lifts/{number}/void", why).status() == 204
  }

  @history.lifts.retain(lift => not unexplained.has(lift.number))
}

// Returns the drafts.
fn Mirror.expect_same_reports(self) -> Text {
  outcome = @history.replay()
  remaining = planner().get("{@call}/remaining")
  expect remaining.int_at("tasks.size") == outcome.tasks.size
  expect outcome.tasks.all(task => remaining.body.contains(json.encode(task)))
  expect remaining.json_at("unexplained") == json.encode(outcome.unexplained)

  parties = ["BLU", "RED"].map(line => LineRates { line, rates: generated.rates })
  drafts = planner().get("{@call}/invoices").json_at("invoices")
  expect drafts == json.encode(billing.drafts(parties, outcome.jobs))
  drafts
}

// Opens a call for BLU and RED, and sends it these steps.
fn Mirror.new(steps: [Step], leads: [Lead]) -> Mirror {
  (told, decisions) = (generated.history_after(steps), generated.decisions_in(steps))
  var mirror = Mirror {
    call: open_call(["BLU", "RED"]),
    history: History { plan: told.plan, changes: [], lifts: [] },
    leads,
  }

  boxes = json.object().put("boxes", told.plan).finish()
  expect planner().put("{mirror.call}/arrival", boxes).status() == 204

  for entry in 1..=told.changes.size + told.lifts.size + decisions.size {
    if told.changes.first_where(change => change.number == entry) is some(change) {
      mirror.amend(change)
    } else if told.lifts.first_where(lift => lift.entry == entry) is some(lift) {
      mirror.lift(lift.container, lift.move)
      if lift.is_mistake { mirror.admit_last_lift() }
    } else {
      mirror.leave_ashore(decisions[entry])
    }
  }

  mirror
}

test "any call is stored as it was sent, can be finished, and closes with its last drafts" (
  steps: Steps,
  leads: List<Lead>,
) {
  set_time_limit(5m)
  with_server(() => {
    for line in ["BLU", "RED"] { expect add_line(line).status() == 201 }
    var mirror = Mirror(steps, leads)
    _ = mirror.expect_same_reports()
    mirror.finish_work()
    drafts = mirror.expect_same_reports()
    expect planner().post("{mirror.call}/close", "").status() == 204
    expect planner().get("{mirror.call}/invoices").json_at("invoices")
      == drafts.replace(`"is_final":false`, `"is_final":true`)
  })
}

test "any cut ends as withdrawing by hand and closing does, or else changes nothing" (
  steps: Steps,
) {
  set_time_limit(5m)

  // Few calls can be cut after many steps, so this also tries the last stage at which one can be.
  last = List
      .filled_by(steps.size + 1, count => generated.history_after(steps[..count]).replay())
      .find_last_where(outcome => {
        outcome.unexplained.is_empty() and outcome.jobs.all(job => job.is_complete())
      })
    else panic("nothing is wrong before the first step")
  sent = steps[..each(last, steps.size)]
  with_server(() => {
    for line in ["BLU", "RED"] { expect add_line(line).status() == 201 }
    mirror = Mirror(sent, [])
    berth = Berth { call: mirror.call, clerk: planner(), red: planner(), blue: planner() }
    (before, drafts) = (berth.record(), mirror.expect_same_reports())
    reply = berth.cut()
    if reply.status() == 409 {
      expect berth.record() == before
      return
    }

    expect planner().get("{mirror.call}/invoices").json_at("invoices")
      == drafts.replace(`"is_final":false`, `"is_final":true`)

    twin = Mirror(sent, [])
    for i in 0..reply.int_at("withdrawn.size") {
      amendment = json.object().put("withdraw", [reply.text_at("withdrawn.{i}.container")]).finish()
      path = "{twin.call}/lines/{reply.text_at("withdrawn.{i}.line")}/lists"
      expect planner().post(path, amendment).int_at("changes") == 1
    }

    expect planner().post("{twin.call}/close", "").status() == 204
    for part in ["invoices", "jobs", "remaining", "lines/RED/lists", "lines/BLU/lists"] {
      expect planner().get("{mirror.call}/{part}").body == planner().get("{twin.call}/{part}").body
    }
  })
}

// ## What a line may learn

// An amendment is meant to tell a line if its own box or slot is taken, so the scenes send theirs.
const telling_writes: List<Str> = ["POST /calls/:id/lines/:line/lists"]

test "a line can't tell what another has listed away from its own work, or how often" {
  set_time_limit(10m)
  is_closed = each(false, true)
  two_worlds.run(with_server, except: telling_writes, worlds => {
    berth = Berth()
    _ = worlds.secretly(owner: berth.blue, outsiders: [berth.red], () => {
      _ = berth.amend("BLUE", load_list("BLUU0000002", "100182"))
      berth.amend("BLUE", load_list("BLUU0000002", "140182"))
    })

    // None of these loads that box, or asks for its slot.
    for amendment in [
      `{"withdraw":["BLUU0000002"]}`,
      `{"discharge":["BLUU0000002"]}`,
      load_list("REDU0000003", "100182")[..],
      load_list("REDU0000003", "140184")[..],
      `{"withdraw":["REDU0000003"]}`,
    ] {
      _ = berth.amend("RED", amendment)
    }

    _ = berth.dig_out()
    berth.put_back()
    _ = berth.lift("BLUU0000002", "quay", "140182")
    if is_closed {
      _ = berth.amend("BLUE", load_list("BLUU0000002", "140182"))
      expect berth.close().status() == 204
    }

    expect berth.red.get("{berth.call}/lines/RED/invoice").int_at("items.size") == 2
  })
}

test "nor what another has listed under the cover beside its own" {
  set_time_limit(5m)
  two_worlds.run(with_server, except: telling_writes, worlds => {
    berth = Berth()
    _ = berth.send_plan(in_hold)
    _ = worlds.secretly(owner: berth.blue, outsiders: [berth.red], () => {
      berth.amend("BLUE", load_list("BLUU0000002", "020104"))
    })

    berth.play(["open S", "discharge RED1"] + work_hold + ["close S"])
    expect berth.red.get("{berth.call}/lines/RED/invoice").int_at("items.size") == 2
  })
}

test "a refusal doesn't show what another line will discharge" {
  set_time_limit(5m)
  two_worlds.run(with_server, worlds => {
    berth = Berth()
    _ = worlds.secretly(owner: berth.blue, outsiders: [berth.red], () => {
      berth.amend("BLUE", `{"discharge":["BLUU0000001"]}`)
    })

    for amendment in [
      `{"discharge":["BLUU0000001"]}`,
      `{"withdraw":["BLUU0000001"]}`,
      load_list("BLUU0000001", "100182")[..],
    ] {
      expect berth.amend("RED", amendment).status() == 409
    }
  })
}

test "a refusal doesn't show which box has taken a slot, or which slot a listed box has" {
  set_time_limit(5m)
  (other_load, asked) = each(
    (load_list("TANU0000002", "110182"), load_list("REDU0000003", "100182")),
    (load_list("BLUU0000002", "140182"), load_list("BLUU0000002", "180182")),
  )
  two_worlds.run(with_server, except: telling_writes, worlds => {
    berth = Berth()
    _ = berth.amend("RED", load_list("REDU0000003", "220182"))
    _ = worlds.secretly_either(
      owner: berth.blue,
      outsiders: [berth.red],
      () => berth.amend("BLUE", load_list("BLUU0000002", "090182")),
      () => berth.amend("BLUE", other_load),
    )
    expect berth.amend("RED", asked).status() == 409
  })
}

test "a line can't tell what another is charged" {
  set_time_limit(5m)
  is_closed = each(false, true)
  two_worlds.run(with_server, worlds => {
    berth = Berth()
    _ = worlds.secretly(owner: berth.blue, outsiders: [berth.red], () => {
      planner().put("{berth.call}/lines/BLUE/rates", rates.replace("100.00", "77.00"))
    })

    _ = berth.amend("BLUE", `{"discharge":["BLUU0000001"]}`)
    _ = berth.dig_out()
    if is_closed { expect berth.close().status() == 204 }
  })
}
