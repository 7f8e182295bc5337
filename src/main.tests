// These tests run the real server beside an empty database, on a simulated network and clock.
import json
import sql
import tasks
import server/access_test { Customer }
import server/db { Schema }
import server/scenarios { Reply, kill, start, wait }
import server/test_db
import server/two_worlds
import ./billing { LineRates }
import ./database
import ./events { Change, Lift, Move, Receipt }
import ./generated { Step }
import ./names { Container }
import ./replay { History }
import ./slots { Slot }
import ./story
import ./scenes/berth {
  Berth, amendment_for, berth_after, cover_body, in_hold, leave_blue, left_open, lift_body,
  load_list, open_call, p_and_s, place, plan, plan_of, rates, rates_without_hatch, stacked,
  two_covers, why, work_hold,
}
import ./scenes/clients { add_agent, add_line, is_allowed, planner, sign_up }

with main

test "a call that was open before lifts had their own numbers keeps its order, and carries on" {
  inserts: List<Sql> = [
    "insert into line values ('RED', 'Red Line')",
    "insert into call (ship, entries) values ('Northern Star', 2)",
    "insert into rate values (1, 'RED', 1, 1, 1, 1)",
    "insert into arrival values (1, 'BLUU0000001', 'BLUE', '020182')",
    "insert into list_change values (1, 1, now(), 'RED', 'REDU0000001', 'load', '020182', 1)",
    "insert into lift values (1, 2, now(), 'QC1', 'BLUU0000001', '020182', null, 1)",
  ]
  test_db.run(main, database.Migrations.steps[..12], inserts: inserts, () => {
    put_back = planner().post("/calls/1/lifts", lift_body("BLUU0000001", "quay", "060182"))
    expect put_back.int_at("number") == 3
    expect planner().get("/calls/1/lines/RED/invoice").int_at("items.0.first_lift") == 2
  })
}

test "a box that was taken off remains to be put back, until a planner decides otherwise" {
  with_server(() => {
    berth = Berth()
    (remaining, decide) = ("{berth.call}/remaining", "{berth.call}/left-ashore")
    expect planner().post(decide, leave_blue).text_at("code") == "not_waiting"

    number = berth.dig_out()
    expect berth.clerk.get(remaining).body
      == `{"can_close":false,"tasks":[{"action":"put_back","container":"BLUU0000001"}],"unexplained":[]}`
    expect berth.red.get(remaining).status() == 403

    expect berth.clerk.post(decide, leave_blue).status() == 403
    expect planner().post(decide, leave_blue).status() == 204
    expect berth.clerk.get(remaining).json_at("can_close") == "true"
    expect berth.jobs().text_at("jobs.0.kind") == "left_ashore"
    expect berth.clerk.get("{berth.call}/notes").int_at("items.0.lift") == number
  })
}

test "a clerk's void of a marked lift stands, if it's from before that was refused" {
  inserts: List<Sql> = [
    "insert into account (name, role) values ('Cleo', 'clerk')",
    "insert into call (ship, entries, last_lift) values ('Northern Star', 1, 1)",
    "insert into lift values (1, 1, now(), 'QC1', 'REDU0000001', null, '020182', 2, 1)",
    "insert into lift_note values (1, 1, 'mistake', 'why', now(), 1)",
    "insert into lift_note values (1, 1, 'voided', 'why', now(), 2)",
  ]
  test_db.run(main, database.Migrations.steps[..25], inserts: inserts, () => {
    expect planner().get("/calls/1/notes").int_at("items.size") == 2
    expect planner().get("/calls/1/jobs").body == `{"jobs":[],"unexplained":[]}`
    expect planner().post("/calls/1/close", "").status() == 204
  })
}

test "a call doesn't close while a box is ashore with no decision" {
  with_server(() => {
    berth = Berth()
    _ = berth.dig_out()
    expect berth.close().text_at("code") == "work_remains"
    expect berth.red.get(berth.call).json_at("closed_at") == "null"

    _ = planner().post("{berth.call}/left-ashore", leave_blue)
    expect berth.clerk.post("{berth.call}/close", "").status() == 403
    expect berth.close().status() == 204
    expect berth.invoice("RED").text_at("items.0.kind") == "left_ashore"
  })
}

// ## A new slot for a box that was left ashore

// RED's third box is loaded onto BLUE's, and then taken off so that BLUE's can be discharged.
fn berth_with_a_load_waiting() -> Berth {
  berth = Berth()
  _ = berth.give_slot("020186")
  _ = berth.lift("REDU0000003", "quay", "020186")
  _ = berth.amend("BLUE", `{"discharge":["BLUU0000001"]}`)
  _ = berth.lift("REDU0000003", "020186", "quay")
  _ = berth.lift("BLUU0000001", "020184", "quay")
  berth
}

fn Berth.give_slot(self, slot: Str) -> Reply { @amend("RED", load_list("REDU0000003", slot)) }

fn put_back_to(slot: Str) -> Text {
  `[{"action":"put_back","container":"REDU0000003","to":"` + slot + `"}]`
}

test "a new slot cancels the decision to leave a box ashore" {
  with_server(() => {
    berth = berth_with_a_load_waiting()
    expect berth.leave_load().status() == 204
    expect berth.totals() == ("110.00", "200.00")

    expect berth.give_slot("020282").int_at("changes") == 1
    expect berth.tasks() == put_back_to("020282")
    expect berth.close().status() == 409
    expect berth.jobs().text_at("jobs.1.kind") == "restow"
    expect berth.totals() == ("110.00", "100.00")

    _ = berth.lift("REDU0000003", "quay", "020282")
    expect berth.close().status() == 204
    expect berth.totals() == ("110.00", "250.50")
  })
}

test "a planner may decide again, and only another new slot cancels that" {
  with_server(() => {
    berth = berth_with_a_load_waiting()
    other = sign_up("other", `{"name":"Pat","role":"planner"}`)
    _ = berth.leave_load()
    _ = berth.give_slot("020282")
    wait(1h)
    expect berth.leave_load("still no room", by: other).status() == 204

    notes = berth.clerk.get("{berth.call}/notes")
    expect notes.int_at("items.size") == 2
    expect notes.text_at("items.0.reason") == "no room" and notes.int_at("items.0.recorded_by") == 1
    expect notes.text_at("items.1.reason") == "still no room"
    expect notes.int_at("items.1.recorded_by") == 5
    expect notes.text_at("items.0.at") < notes.text_at("items.1.at")
    next = berth.clerk.get("{berth.call}/notes?limit=1").text_at("next")
    expect berth.clerk.get("{berth.call}/notes?after={next}").json_at("items.0")
      == notes.json_at("items.1")

    _ = berth.amend("BLUE", load_list("BLUU0000002", "100182"))
    expect berth.give_slot("100182").text_at("code") == "slot_taken"
    _ = berth.amend("BLUE", `{"withdraw":["BLUU0000002"]}`)
    expect berth.give_slot("020282").int_at("changes") == 0
    expect berth.leave_load().text_at("code") == "not_waiting"
    expect berth.clerk.get("{berth.call}/notes").body == notes.body
    expect berth.clerk.get("{berth.call}/remaining").json_at("can_close") == "true"
    expect berth.totals() == ("110.00", "200.00")

    _ = berth.give_slot("020382")
    expect berth.tasks() == put_back_to("020382")
  })
}

test "a slot that's received before the decision doesn't cancel it" {
  with_server(() => {
    berth = berth_with_a_load_waiting()
    _ = berth.give_slot("020282")
    expect berth.leave_load().status() == 204
    expect berth.tasks() == "[]" and berth.close().status() == 204
    expect berth.totals() == ("110.00", "200.00")
  })
}

test "if a new slot and a decision come at once, the box remains unless the decision was last" {
  with_server(() => {
    berth = berth_with_a_load_waiting()
    first = each(0, 1)
    statuses = simulate(only: [], () => tasks.map_index(3, i => {
      reply = if i == first { berth.give_slot("020282") } else { berth.leave_load() }
      reply.status()
    }))

    decisions = statuses.count(status => status == 204)
    expect statuses[first] == 200 and decisions >= 1
    expect berth.clerk.get("{berth.call}/notes").int_at("items.size") == decisions
    is_slot_last = test_db.rows(
      "select number from list_change where number > (select max(entry) from lift_note)"
    ).size == 1
    expect berth.tasks() == if is_slot_last { put_back_to("020282") } else { "[]" }
    if decisions == 2 { expect not is_slot_last }
  })
}

// A call from before decisions had entries. RED's box was given a new slot at some time, and was
// left ashore two minutes after the call opened.
fn old_call(new_slot: Sql) -> List<Sql> {
  [
    "insert into line values ('RED', 'Red Line')",
    "insert into call (ship, entries, last_lift) values ('Northern Star', 4, 2)",
    "insert into rate values (1, 'RED', 1, 1, 1, 1)",
    "insert into list_change values (1, 1, now(), 'RED', 'REDU0000003', 'load', '020182', 1)",
    "insert into lift values (1, 1, now(), 'QC1', 'REDU0000003', null, '020182', 1, 2)",
    "insert into lift values (1, 2, now(), 'QC1', 'REDU0000003', '020182', null, 1, 3)",
    "insert into lift_note values (1, 2, 'left_ashore', 'why', now() + interval '2 min', 1)",
    new_slot,
  ]
}

test "on a call that was open already, a decision and a slot go by their times" {
  slot_before: Sql = """
    insert into list_change
    values (1, 4, now() + interval '1 min', 'RED', 'REDU0000003', 'load', '020282', 1)
    """
  slot_after: Sql = """
    insert into list_change
    values (1, 4, now() + interval '3 min', 'RED', 'REDU0000003', 'load', '020282', 1)
    """
  is_after = each(false, true)
  inserts = old_call(if is_after { slot_after } else { slot_before })
  test_db.run(main, database.Migrations.steps[..24], inserts: inserts, () => {
    berth = Berth { call: "/calls/1", clerk: planner(), red: planner(), blue: planner() }
    expect berth.tasks() == if is_after { put_back_to("020282") } else { "[]" }

    _ = berth.give_slot("020382")
    expect berth.tasks() == put_back_to("020382")
    expect berth.leave_load().status() == 204 and berth.close().status() == 204
    expect berth.clerk.get("/calls/1/notes").int_at("items.size") == 2
  })
}

type Twist = give_slot(generated.Row) | withdraw | lift | leave
type Twists = List<Twist> where 20 <= it.size <= 40

// This goes only by what the line and the planner were told, and by where the box really is.
test "a call never closes without a listed load, unless it was left ashore after its latest slot" (
  twists: Twists,
  is_clock_stopped: Bool,
) {
  set_time_limit(5m)
  with_server(() => {
    berth = berth_with_a_load_waiting()
    if is_clock_stopped {
      expect is_allowed("update call set last_entry_at = now() + interval '1 hour'")
    }

    var listed: Text? = "020186", aboard: Text? = none
    var is_left = false, decisions = 0
    for twist in twists {
      match twist {
        :give_slot(row) => {
          slot = "100{row}82"
          expect berth.give_slot(slot).status() == 200
          if listed != slot { is_left = false }
          listed = slot
        }
        :withdraw => {
          _ = berth.amend("RED", `{"withdraw":["REDU0000003"]}`)
          listed = none
        }
        :lift => {
          to: Text? = if aboard is none { listed else "140182" } else { none }
          _ = berth.lift("REDU0000003", aboard else "quay", to else "quay")
          (aboard, is_left) = (to, false)
        }
        :leave => if berth.leave_load().status() == 204 {
          expect not is_left
          is_left = true
          decisions += 1
        }
      }

      if listed is not none and aboard is none { expect (berth.tasks() == "[]") == is_left }
    }

    expect berth.clerk.get("{berth.call}/notes").int_at("items.size") == decisions
    if listed is not none and aboard is none { expect (berth.close().status() == 204) == is_left }
  })
}

// ## Hatch covers

test "no decision leaves a cover open, even if it's named like a container" {
  with_server(() => {
    berth = Berth()
    _ = berth.send_plan(in_hold, `{"name":"BLUU0000001","bay":2,"rows":[2]}`)
    _ = berth.lift_cover("BLUU0000001", "open")
    expect planner().post("{berth.call}/left-ashore", leave_blue).text_at("code") == "not_waiting"
    expect berth.close().status() == 409
  })
}

test "if a cover is opened as the call closes, just one of the two is accepted" {
  with_server(() => {
    berth = Berth()
    _ = berth.send_plan(in_hold)
    (body, closer) = (cover_body("P", "open"), each(0, 1))
    statuses = simulate(only: [], () => tasks.map_index(2, i => {
      reply = if i == closer { berth.close() } else { berth.clerk.post("{berth.call}/lifts", body) }
      reply.status()
    }))

    expect statuses.sorted() == [201, 409] or statuses.sorted() == [204, 409]
  })
}

test "a call from before covers has none, and a hatch rate of 0.00" {
  inserts: List<Sql> = [
    "insert into line values ('RED', 'Red Line')",
    "insert into call (ship, entries) values ('Northern Star', 1)",
    "insert into rate values (1, 'RED', 1, 1, 1, 1)",
    "insert into arrival values (1, 'REDU0000001', 'RED', '020202')",
    "insert into list_change values (1, 1, now(), 'RED', 'REDU0000001', 'discharge', null, 1)",
  ]
  test_db.run(main, database.Migrations.steps[..25], inserts: inserts, () => {
    berth = Berth { call: "/calls/1", clerk: planner(), red: planner(), blue: planner() }
    expect berth.clerk.get("/calls/1/arrival").body == plan_of(in_hold, none)
    _ = berth.send_plan(in_hold)
    for move in ["open", "close"] { _ = berth.lift_cover("P", move) }
    expect berth.invoice("RED").json_at("items.0.amount") == "0.00"
  })
}

// ## Whole calls with covers

const decked: List<Str> = [
  "arrives RED1 020202",
  "arrives BLU1 020282",
  "arrives BLU2 020482",
  "arrives GRN1 020182",
  "discharge RED1",
]

const clear_deck: List<Str> = ["off BLU1 020282", "off BLU2 020482"]

const restore_deck: List<Str> = ["on BLU1 020282", "on BLU2 020482"]

test "a line pays for the cover over its box, and for every box on that cover" {
  has_hatch_rate = each(true, false)
  with_server(() => {
    berth = berth_after(p_and_s + decked + clear_deck + work_hold + restore_deck)
    if not has_hatch_rate {
      _ = planner().put("{berth.call}/lines/RED/rates", rates_without_hatch)
    }

    expect berth.reasons() == ["restow cargo", "restow cargo", "hatch cargo", "discharge list"]
    expect berth.jobs().json_at("jobs.2")
      == `{"kind":"hatch","cover":"P","lifts":[3,5],"is_complete":true,`
        + `"cause":{"payer":"line","line":"RED","reason":"cargo","for_container":"REDU0000001"}}`

    expect berth.close().status() == 204
    (total, amount) = if has_hatch_rate { ("601.00", "200.00") } else { ("401.00", "0.00") }
    expect berth.total("RED") == total
    expect berth.invoice("RED").json_at("items.2")
      == `{"kind":"hatch","cover":"P","first_lift":3,"second_lift":5,`
        + `"reason":"cargo","for_container":"REDU0000001","amount":`
        + amount
        + "}"
  })
}

test "without covers, it pays only for the boxes in its own row" {
  with_server(() => {
    berth = berth_after(decked + clear_deck + ["off RED1 020202"] + restore_deck)
    expect berth.close().status() == 204 and berth.total("RED") == "250.50"
  })
}

fn Berth.expect_only_cover_remains(self) {
  expect @tasks() == `[{"action":"close_cover","cover":"P"}]`
  expect @close().status() == 409 and @total("RED") == "100.00"
}

test "an open cover holds the call, and isn't billed until it's closed" {
  with_server(() => {
    berth = berth_after(p_and_s + left_open)
    berth.expect_only_cover_remains()

    closing = berth.lift_cover("P", "close")
    expect berth.total("RED") == "300.00"
    expect berth.clerk.get("{berth.call}/remaining").json_at("can_close") == "true"

    expect berth.clerk.post("{berth.call}/lifts/{closing}/void", why).status() == 204
    berth.expect_only_cover_remains()
  })
}

test "lifts that contradict the covers are unexplained, and aren't billed" {
  with_server(() => {
    berth = berth_after(p_and_s + decked + ["open Q", "close P", "open P", "off RED1 020202"])
    berth.play(clear_deck + ["off RED1 020202", "open P", "open P", "on BLU1 020282"])
    reply = berth.jobs()
    expect List.filled_by(
      reply.int_at("unexplained.size"),
      i => reply.text_at("unexplained.{i}.problem"),
    )
      == [
        "no_such_cover", "cover_closed", "under_another_box", "under_another_box", "cover_closed",
        "cover_open", "cover_open",
      ]
    expect reply.json_at("unexplained.0") == `{"lift":1,"cover":"Q","problem":"no_such_cover"}`
    for line in ["RED", "BLU", "GRN"] { expect berth.total(line) == "0.00" }
  })
}

test "the highest box under a cover pays for it, and of two in one tier, the first to be listed" {
  (slot, red, green) = each(("020404", "100.00", "450.50"), ("020402", "450.50", "100.00"))
  with_server(() => {
    berth = berth_after(
      p_and_s + [
        "arrives RED1 020202",
        "arrives GRN1 {slot}"[..],
        "arrives BLU1 020282",
        "discharge RED1",
        "discharge GRN1",
        "off BLU1 020282",
        "open P",
        "off RED1 020202",
        "off GRN1 {slot}"[..],
        "close P",
        "on BLU1 020282",
      ]
    )
    expect berth.total("RED") == red and berth.total("GRN") == green
  })
}

test "reopening a hold is free if it was closed over listed work, and otherwise a late change" {
  is_listed_first = each(true, false)
  with_server(() => {
    berth = berth_after(p_and_s + ["arrives RED1 020202", "arrives RED2 020402", "discharge RED1"])
    if is_listed_first { berth.play(["discharge RED2"]) }
    berth.play(["load BLU1 020282"] + work_hold + ["on BLU1 020282"])
    if not is_listed_first { berth.play(["discharge RED2"]) }
    berth.play(["off BLU1 020282", "open P", "off RED2 020402", "close P", "on BLU1 020282"])

    (reason, red) = if is_listed_first {
      ("covered_work", "400.00")
    } else {
      ("late_change", "750.50")
    }

    expect berth.reasons()[3..5] == ["restow {reason}", "hatch {reason}"]
    expect berth.total("RED") == red and berth.total("BLU") == "110.00"
  })
}

test "a needless hatch job begins the work, and marks free hatch jobs as they do restows" {
  (marked, red) = each((6, "250.50"), (5, "0.00"))
  with_server(() => {
    berth =
      berth_after(p_and_s + ["arrives RED1 020202", "arrives BLU2 020482", "open S", "close S"])
    berth.play(["discharge RED1", "off BLU2 020482"] + work_hold + ["on BLU2 020482"])
    expect berth.reasons()
      == ["hatch no_need", "restow late_change", "hatch late_change", "discharge list"]
    expect berth.total("RED") == "450.50"

    expect planner().post("{berth.call}/lifts/{marked}/mistake", why).status() == 204
    expect berth.total("RED") == red
  })
}

test "a load pays for a box on the far end of its cover, but not for one in the next bay" {
  with_server(() => {
    berth = berth_after(
      p_and_s + [
        "arrives BLU1 010472",
        "arrives BLU2 050282",
        "load RED1 030202",
        "off BLU1 010472",
        "off BLU2 050282",
        "open P",
        "on RED1 030202",
        "close P",
        "on BLU1 010472",
        "on BLU2 050282",
      ]
    )
    expect berth.reasons() == ["restow cargo", "restow no_need", "hatch cargo", "load list"]
    expect berth.total("RED") == "460.50"
  })
}

test "a 40-foot box in any tier of the hold joins both of its covers to the work under it" {
  slot = each("020268", "020269")
  with_server(() => {
    berth = berth_after([
      "cover P 1 2,4",
      "cover Q 3 2,4",
      "arrives RED1 030202",
      "arrives BLU1 {slot}"[..],
      "arrives BLU2 010482",
      "discharge RED1",
      "off BLU2 010482",
      "open P",
      "open Q",
      "off BLU1 {slot}"[..],
      "off RED1 030202",
      "on BLU1 {slot}"[..],
      "close P",
      "close Q",
      "on BLU2 010482",
    ])
    expect berth.close().status() == 204 and berth.final_total("RED") == "801.00"
  })
}

test "a plan that drops a cover leaves its lifts unexplained, until they're voided" {
  with_server(() => {
    berth = berth_after(p_and_s + left_open + ["close P"])
    expect berth.send_plan(in_hold, none) == 204
    expect berth.total("RED") == "100.00"
    for number in [1, 3] {
      expect berth.jobs().text_at("unexplained.0.problem") == "no_such_cover"
      expect berth.close().status() == 409
      expect berth.clerk.post("{berth.call}/lifts/{number}/void", why).status() == 204
    }

    expect berth.close().status() == 204
  })
}

// ## A load that the terminal spoiled

const misloaded: List<Str> = [
  "arrives BLU1 020182",
  "load RED1 020182",
  "shift BLU1 020182 020382",
  "on RED1 020282",
  "off RED1 020282",
]

test "a load that never reached its slot is free if the box is left ashore, as is making way for it" {
  with_server(() => {
    berth = berth_after(misloaded)
    berth.leave_red1()
    expect berth.reasons() == ["shift admitted", "load admitted", "left_ashore misplaced"]
    expect berth.close().status() == 204 and berth.final_total("RED") == "0.00"
  })
}

test "it's billed after all if a new slot cancels the decision, or the box goes back aboard" {
  ending: List<Str> = each(["load RED1 060182", "on RED1 060182"], ["on RED1 020182"])
  with_server(() => {
    berth = berth_after(misloaded)
    berth.leave_red1()
    berth.play(ending[..1])
    expect berth.total("RED") == "170.00"
    berth.play(ending[1..])
    expect berth.close().status() == 204 and berth.final_total("RED") == "170.00"
  })
}

test "a load that did reach its slot is billed, though the box is left ashore" {
  with_server(() => {
    berth = berth_after([
      "load RED1 020182",
      "on RED1 020282",
      "shift RED1 020282 020182",
      "off RED1 020182",
    ])
    berth.leave_red1()
    expect berth.close().status() == 204 and berth.final_total("RED") == "110.00"
  })
}

test "a call that closed before such loads were free keeps its invoice" {
  inserts: List<Sql> = [
    "insert into line values ('RED', 'Red Line')",
    "insert into call (ship, entries, closed_at) values ('Northern Star', 3, now())",
    "insert into rate values (1, 'RED', 100, 110, 60, 150.50)",
    "insert into list_change values (1, 1, now(), 'RED', 'REDU0000001', 'load', '020182', 1)",
    "insert into lift values (1, 2, now(), 'QC1', 'REDU0000001', null, '020282', 1)",
    "insert into lift values (1, 3, now(), 'QC1', 'REDU0000001', '020282', null, 1)",
    "insert into lift_note values (1, 3, 'left_ashore', 'why', now() + interval '1 min', 1)",
    "insert into invoice_item values (1, 'RED', 'load', 'REDU0000001', 2, null, 'list', 'REDU0000001', 110)",
  ]
  test_db.run(main, database.Migrations.steps[..12], inserts: inserts, () => {
    berth = Berth { call: "/calls/1", clerk: planner(), red: planner(), blue: planner() }
    expect berth.reasons() == ["load admitted", "left_ashore misplaced"]
    expect berth.final_total("RED") == "110.00"
  })
}

// ## Cutting a call

// Each entry's line, action and box.
fn withdrawn_in(reply: Reply) -> List<Text> {
  expect reply.status() == 200
  List.filled_by(reply.int_at("withdrawn.size"), i => {
    box = story.short_name(reply.text_at("withdrawn.{i}.container"))
    "{reply.text_at("withdrawn.{i}.line")} {reply.text_at("withdrawn.{i}.action")} {box}"
  })
}

fn Berth.expect_cut_refused(self) {
  before = @record()
  refused = @cut()
  expect refused.status() == 409 and refused.text_at("code") == "work_remains"
  expect @record() == before
}

test "a cut withdraws every line's undone work, and closes the call" {
  with_server(() => {
    berth = Berth()
    second = `{"container":"REDU0000002","line":"RED","slot":"020282"}`
    expect berth.send_plan("{in_hold.replace("020202", "020182")},{second}", none) == 204
    berth.play(["discharge RED1", "discharge RED2", "load RED3 060182"])
    expect berth.amend("BLUE", load_list("BLUU0000001", "100182")).status() == 200
    berth.play(["off RED1 020182"])

    reply = berth.cut()
    expect reply.status() == 200
    expect reply.body
      == `{"withdrawn":[{"line":"BLUE","container":"BLUU0000001","action":"load"},`
        + `{"line":"RED","container":"REDU0000002","action":"discharge"},`
        + `{"line":"RED","container":"REDU0000003","action":"load"}]}`
    expect berth.red.get(berth.call).json_at("closed_at") != "null"
    expect berth.clerk.get("{berth.call}/remaining").body
      == `{"can_close":true,"tasks":[],"unexplained":[]}`
    expect berth.red.get("{berth.call}/lines/RED/lists").body
      == `{"discharge":["REDU0000001"],"load":[]}`
    expect berth.blue.get("{berth.call}/lines/BLUE/lists").body == `{"discharge":[],"load":[]}`
    expect berth.final_total("RED") == "100.00" and berth.final_total("BLUE") == "0.00"
    expect test_db.rows(
      "select number from list_change where action = 'withdraw' and recorded_by = 1"
    ).size == 3
  })
}

test "a line still pays for a shift that made way for what was cut" {
  with_server(() => {
    berth = berth_after(stacked + ["shift BLU1 020184 020282"])
    expect withdrawn_in(berth.cut()) == ["RED discharge RED1"]
    expect berth.final_total("RED") == "60.00"
  })
}

test "a cut gives up the work that's left in a hold, once its cover is closed" {
  with_server(() => {
    berth = berth_after(["cover P 2 2,4", "arrives RED2 020402", "discharge RED2"] + left_open)
    berth.expect_cut_refused()
    berth.play(["close P"])
    expect withdrawn_in(berth.cut()) == ["RED discharge RED2"]
    expect berth.final_total("RED") == "300.00"
  })
}

const two_loads: List<Str> = ["load RED1 020182", "load RED2 060182"]

test "a cut waits for a box that was loaded into the wrong slot" {
  with_server(() => {
    berth = berth_after(two_loads + ["on RED1 020282"])
    berth.expect_cut_refused()
    expect berth.red.get("{berth.call}/lines/RED/lists").text_at("load.1.container")
      == "REDU0000002"
    berth.play(["shift RED1 020282 020182"])
    expect withdrawn_in(berth.cut()) == ["RED load RED2"]
    expect berth.final_total("RED") == "110.00"
  })
}

test "a cut waits for a box that was loaded and then withdrawn" {
  with_server(() => {
    berth = berth_after(two_loads + ["on RED1 020182", "withdraw RED1"])
    berth.expect_cut_refused()
    berth.play(["off RED1 020182"])
    expect withdrawn_in(berth.cut()) == ["RED load RED2"]
    expect berth.final_total("RED") == "210.00"
  })
}

test "a cut waits for a discharged box that was put on again, and doesn't bill that as a load" {
  with_server(() => {
    berth =
      berth_after(["arrives RED1 020182", "discharge RED1", "off RED1 020182", "on RED1 020182"])
    berth.expect_cut_refused()
    berth.play(["off RED1 020182"])
    expect withdrawn_in(berth.cut()) == [] and berth.final_total("RED") == "100.00"
  })
}

test "a cut waits for an unexplained lift" {
  with_server(() => {
    berth = berth_after(["arrives RED1 020182", "discharge RED1", "off RED1 020282"])
    berth.expect_cut_refused()
    expect berth.clerk.post("{berth.call}/lifts/1/void", why).status() == 204
    expect withdrawn_in(berth.cut()) == ["RED discharge RED1"]
    expect berth.final_total("RED") == "0.00"
  })
}

test "a cut waits for a box on the quay to be put back, or to be left ashore by decision" {
  is_put_back = each(true, false)
  with_server(() => {
    berth = berth_after(stacked + ["off BLU1 020184"])
    berth.expect_cut_refused()
    if is_put_back {
      berth.play(["on BLU1 020184"])
    } else {
      expect planner().post("{berth.call}/left-ashore", leave_blue).status() == 204
    }

    expect withdrawn_in(berth.cut()) == ["RED discharge RED1"]
    expect berth.final_total("RED") == if is_put_back { "150.50" } else { "100.00" }
  })
}

test "only a planner cuts a call, and only once" {
  with_server(() => {
    berth = Berth()
    berth.play(["discharge RED2", "off RED2 060182"])
    for client in [berth.clerk, berth.red] { expect berth.cut(by: client).status() == 403 }
    expect planner().post("/calls/99/cut", "").status() == 404
    expect berth.cut().body == `{"withdrawn":[]}` and berth.final_total("RED") == "100.00"
    expect berth.cut().status() == 409
  })
}

test "what a crane and an agent write during a cut comes wholly before it, or is refused" {
  set_time_limit(120s)
  first = each(0..4)
  with_server(() => {
    berth = berth_after(["arrives RED1 020182", "discharge RED1", "load RED2 060182"])
    replies = simulate(only: [], () => tasks.map_index(4, i => match (first + i) % 4 {
      0 => berth.clerk.post("{berth.call}/lifts", lift_body("REDU0000001", "020182", "quay"))
      1 => berth.amend("BLU", load_list("BLUU0000001", "100182"))
      else => berth.cut()
    }))

    [lift, amendment, cut, other_cut] =
      List.filled_by(4, i => replies[(4 + i - first) % 4]) else panic("there are four")
    expect [cut.status(), other_cut.status()].sorted() == [200, 409]
    var expected = List<Text>()
    if amendment.status() == 200 {
      expected.push("BLU load BLU1")
    } else {
      expect amendment.text_at("code") == "call_closed"
    }

    if lift.status() != 201 {
      expect lift.text_at("code") == "call_closed"
      expected.push("RED discharge RED1")
    }

    expect withdrawn_in(if cut.status() == 200 { cut } else { other_cut })
      == expected + ["RED load RED2"]
    expect berth.tasks() == "[]" and berth.final_total("BLU") == "0.00"
    expect berth.final_total("RED") == if lift.status() == 201 { "100.00" } else { "0.00" }
  })
}

fn count_withdrawals() -> Int {
  test_db.rows("select number from list_change where action = 'withdraw'").size
}

test "if a box is lifted off during a cut, just one of the two is accepted" {
  with_server(() => {
    berth = berth_after(stacked)
    (body, cutter) = (lift_body("BLUU0000001", "020184", "quay"), each(0, 1))
    statuses = simulate(only: [], () => tasks.map_index(2, i => {
      reply = if i == cutter { berth.cut() } else { berth.clerk.post("{berth.call}/lifts", body) }
      reply.status()
    }))

    expect statuses.sorted() == [201, 409] or statuses.sorted() == [200, 409]
    expect count_withdrawals() == Int(statuses[cutter] == 200)
  })
}

test "whatever fails during a cut, it's whole or not at all, and a retry is told what was cut" {
  set_time_limit(5m)
  with_server(() => {
    berth = berth_after(stacked + ["load BLU2 060182", "shift BLU1 020184 020282"])
    cutter = planner().with_header("idempotency-key", "cut")
    _ = simulate(() => berth.cut(by: cutter))
    stored = test_db.rows("""
      select closed_at from call
      where (closed_at is not null) = exists (select from invoice_item)
        and (select count(*) from list_change) = case when closed_at is null then 2 else 4 end
      """)
    expect stored.size == 1

    expect withdrawn_in(berth.cut(by: cutter)) == ["BLU load BLU2", "RED discharge RED1"]
    expect count_withdrawals() == 2 and berth.final_total("RED") == "60.00"
  })
}

test "a cut that fails at its last step withdraws nothing" {
  with_server(() => {
    berth = berth_after(stacked + ["shift BLU1 020184 020282"])
    with db.Pool = db.new_pool(), db.Db = test_db.of_scene() {
      _ = db.execute("alter table call add constraint stays_open check (closed_at is null)")
    }

    before = berth.record()
    expect berth.cut().status() == 400
    expect berth.record() == before
  })
}

// ## Closed calls

test "closing makes the drafts final, and nothing changes afterward" {
  with_server(() => {
    berth = Berth()
    number = berth.dig_out()
    berth.put_back()
    drafts = planner().get("{berth.call}/invoices")
    expect drafts.int_at("invoices.size") == 2 and drafts.json_at("invoices.1.total") == "250.50"
    expect berth.close().status() == 204
    kill()
    start([])

    for (method, path, body) in [
      ("POST", "close", ""),
      ("POST", "cut", ""),
      ("PUT", "arrival", plan),
      ("PUT", "lines/RED/rates", rates),
      ("POST", "lines/RED/lists", `{"discharge":["REDU0000002"]}`),
      ("POST", "lifts", lift_body("REDU0000002", "060182", "quay")[..]),
      ("POST", "lifts/{number}/void"[..], why),
      ("POST", "lifts/{number}/mistake"[..], why),
      ("POST", "left-ashore", leave_blue),
    ] {
      expect planner().call(method, "{berth.call}/{path}", body).text_at("code") == "call_closed"
    }

    expect planner().get("{berth.call}/invoices").body
      == drafts.body.replace(`"is_final":false`, `"is_final":true`)
    expect berth.invoice("RED").json_at("total") == "250.50"
    expect berth.invoice("BLUE").int_at("items.size") == 0
    expect berth.red.get("{berth.call}/invoices").status() == 403
  })
}

test "the database keeps no second token for the first planner, even one from an older build" {
  inserts: List<Sql> = ["update account set token_hash = 'old'"]
  test_db.run(main, database.Migrations.steps[..12], inserts: inserts, () => {
    expect test_db.rows("select id from account where token_hash is not null").is_empty()
    expect not is_allowed("update account set token_hash = 'new'")
  })
}

test "the database refuses to reopen a call or to alter its invoices" {
  with_server(() => {
    berth = Berth()
    _ = berth.dig_out()
    berth.put_back()
    with db.Pool = db.new_pool(), db.Db = test_db.of_scene() {
      // Before the call closes, it's no rule's business.
      expect db.execute("update call set closed_at = null") == 1
      expect db.execute("update invoice_item set amount = 0") == 0
      expect db.execute("delete from invoice_item") == 0

      expect berth.close().status() == 204
      expect db.execute("update call set closed_at = null") fails _
      expect db.execute("update invoice_item set amount = 0") fails _
      expect db.execute("delete from invoice_item") fails _
    }
  })
}

// A call that's ready to close, with rows in each table but the invoices'. TAN has rates on it, and
// GREEN has none. The second call is empty.
fn finished_berth() -> Berth {
  berth = Berth()
  _ = berth.dig_out()
  expect planner().post("{berth.call}/left-ashore", leave_blue).status() == 204
  for line in ["TAN", "GREEN"] { expect add_line(line).status() == 201 }
  expect planner().put("{berth.call}/lines/TAN/rates", rates).status() == 204
  _ = open_call([])
  berth
}

test "the database lets a call's record, rates and plan change only until it closes" {
  is_closed = each(false, true)
  with_server(() => {
    berth = finished_berth()
    expect is_allowed("insert into arrival values (2, 'NEWU0000002', 'RED', '100282')")
    expect is_allowed("insert into cover values (1, 'P', 90, array[2])")
    if is_closed { expect berth.close().status() == 204 }

    allowed = [
      is_allowed(
        "insert into lift values (1, 90, now(), 'QC1', 'NEWU0000001', null, '100182', 1, 90)"
      ),
      is_allowed("insert into lift_note values (1, 2, 'voided', 'why', now(), 1)"),
      is_allowed(
        "insert into list_change values (1, 91, now(), 'RED', 'REDU0000002', 'discharge', null, 1)"
      ),
      is_allowed("insert into rate values (1, 'GREEN', 1, 1, 1, 1)"),
      is_allowed("update rate set shift = 1 where line = 'RED'"),
      is_allowed("delete from rate where line = 'TAN'"),
      is_allowed("insert into arrival values (1, 'NEWU0000001', 'RED', '100182')"),
      is_allowed("update arrival set slot = '140182' where container = 'REDU0000002'"),
      is_allowed("update arrival set call_id = 1 where container = 'NEWU0000002'"),
      is_allowed("update arrival set call_id = 2 where container = 'REDU0000002'"),
      is_allowed("delete from arrival where container = 'BLUU0000001'"),
      is_allowed("insert into cover values (1, 'S', 90, array[1])"),
      is_allowed("update cover set bay = 94"),
      is_allowed("delete from cover"),
    ]

    expect allowed == List.filled(allowed.size, not is_closed)
  })
}

test "the database lets nothing be taken back from the record, or be billed except at closing" {
  is_closed = each(false, true)
  with_server(() => {
    berth = finished_berth()
    if is_closed { expect berth.close().status() == 204 }

    expect not is_allowed("update lift set crane = 'QC2'")
    expect not is_allowed("delete from lift where container = 'REDU0000001'")
    expect not is_allowed("update list_change set container = 'REDU0000002'")
    expect not is_allowed("delete from list_change")
    expect not is_allowed("update lift_note set kind = 'mistake'")
    expect not is_allowed("update lift_note set reason = 'another'")
    expect not is_allowed("delete from lift_note")
    expect not is_allowed("""
      insert into invoice_item
      values (1, 'RED', 'shift', 'REDU0000002', 90, null, 'cargo', 'REDU0000001', 60)
      """)

    if is_closed { expect planner().post("/calls/2/close", "").status() == 204 }
    expect is_allowed("delete from call where id = 2") == not is_closed
  })
}

test "the database takes a second decision on a lift, but none without its place in the record" {
  with_server(() => {
    _ = finished_berth()
    expect is_allowed("insert into lift_note values (1, 1, 'left_ashore', 'why', now(), 1, 90)")
    expect not is_allowed("insert into lift_note values (1, 2, 'left_ashore', 'why', now(), 1)")
  })
}

// Account 1 is a planner's, and 2 a clerk's.
test "the database lets only a planner void a marked lift, and nobody mark a voided one" {
  with_server(() => {
    _ = finished_berth()
    expect is_allowed("insert into lift_note values (1, 1, 'mistake', 'why', now(), 1)")
    expect not is_allowed("insert into lift_note values (1, 1, 'voided', 'why', now(), 2)")
    expect is_allowed("insert into lift_note values (1, 1, 'voided', 'why', now(), 1)")

    expect is_allowed("insert into lift_note values (1, 2, 'voided', 'why', now(), 2)")
    expect not is_allowed("insert into lift_note values (1, 2, 'mistake', 'why', now(), 1)")
  })
}

// Adds a note without the call's lock, and is slow to commit.
fn add_carelessly(note: sql.Statement) -> Bool {
  db.transaction(tx => {
    _ = tx.execute_and_count(note)
    for _ in 0..50 { _ = tx.one<Int>("select 1") }
  }) catch _ {
    return false
  }

  true
}

test "it takes just one of a clerk's void and a mark that come at once, even without the lock" {
  with_server(() => {
    _ = finished_berth()
    with db.Pool = db.new_pool(), db.Db = test_db.of_scene() {
      accepted = simulate(only: [], () => tasks.map_index(2, i => {
        if i == 0 {
          add_carelessly("insert into lift_note values (1, 2, 'voided', 'why', now(), 2)")
        } else {
          add_carelessly("insert into lift_note values (1, 2, 'mistake', 'why', now(), 1)")
        }
      }))

      expect accepted[0] != accepted[1]
    }
  })
}

test "the database doesn't let a closed call's plan be wiped with the whole table" {
  with_server(() => {
    berth = finished_berth()
    expect berth.close().status() == 204
    with db.Pool = db.new_pool(), db.Db = test_db.of_scene() {
      expect db.execute("truncate arrival") fails _
    }
  })
}

test "every table of a call's rows is guarded, including any that's added later" {
  with_server(() => {
    unguarded = test_db.rows("""
      select table_name::text from information_schema.columns
      where table_schema = 'public' and column_name = 'call_id' and 4 <> (
        select count(*) from pg_trigger
        where tgrelid = to_regclass(table_name::text) and tgfoid = 'require_open_call'::regproc)
      """)
    expect unguarded.is_empty()

    unguarded_from_truncate = test_db.rows("""
      select table_name::text from information_schema.columns
      where table_schema = 'public' and column_name = 'call_id' and not exists (
        select from pg_trigger
        where tgrelid = to_regclass(table_name::text) and pg_get_triggerdef(oid) like '% TRUNCATE %')
      """)
    expect unguarded_from_truncate == []
  })
}

// Voids the lift that took BLUE's box off.
fn void_carelessly() -> Bool {
  add_carelessly(
    "insert into lift_note select call_id, lift, 'voided', 'why', at, 1 from lift_note"
  )
}

test "even a write that forgets the call's lock can't slip in as the call closes" {
  with_server(() => {
    berth = finished_berth()
    with db.Pool = db.new_pool(), db.Db = test_db.of_scene() {
      _ = db.one<Int>("select 1")  // so that connecting doesn't lose it the race
      accepted = simulate(only: [], () => tasks.map_index(2, i => {
        if i == 0 { void_carelessly() } else { berth.close().status() == 204 }
      }))

      expect accepted[0] != accepted[1]
    }
  })
}

test "if a box is lifted off as the call closes, just one of the two is accepted" {
  with_server(() => {
    berth = Berth()
    body = lift_body("BLUU0000001", "020184", "quay")
    closer = each(0, 1)
    statuses = simulate(only: [], () => tasks.map_index(2, i => {
      reply = if i == closer { berth.close() } else { berth.clerk.post("{berth.call}/lifts", body) }
      reply.status()
    }))

    expect statuses.sorted() == [201, 409] or statuses.sorted() == [204, 409]
  })
}

test "whatever fails as a call closes, a retry leaves it closed with each job billed once" {
  set_time_limit(5m)
  with_server(() => {
    berth = Berth()
    _ = berth.dig_out()
    berth.put_back()
    closer = planner().with_header("idempotency-key", "close")
    _ = simulate(() => closer.post("{berth.call}/close", ""))
    expect closer.post("{berth.call}/close", "").status() == 204

    invoice = berth.invoice("RED")
    expect invoice.json_at("is_final") == "true" and invoice.json_at("total") == "250.50"
  })
}

// A line with a call of its own, on which one box was loaded and then left ashore, and another is
// waiting to be put back.
fn set_up_line(name: Str) -> Customer {
  line = name.upper_ascii()
  agent = add_agent(line)
  call = open_call([line])
  (arrived, loaded) = ("{line[..3]}U0000001", "{line[..3]}U0000002")
  box = json.object().put("container", arrived).put("line", line).put("slot", "020182").finish()
  covers = two_covers.replace(`"name":"`, `"name":"` + line)
  expect planner().put("{call}/arrival", plan_of(box, covers)).status() == 204

  for amendment in [
    json.object().put("discharge", [arrived]).finish(),
    json.object().put("withdraw", [arrived]).finish(),
    load_list(loaded, "060182"),
  ] {
    expect agent.post("{call}/lines/{line}/lists", amendment).status() == 200
  }

  for lift in [
    lift_body(arrived, "020182", "quay"),
    lift_body(loaded, "quay", "060182"),
    lift_body(loaded, "060182", "quay"),
    cover_body("{line}P", "open"),
  ] {
    expect planner().post("{call}/lifts", lift).status() == 201
  }

  decision = json.object().put("container", loaded).put("reason", name).finish()
  expect planner().post("{call}/left-ashore", decision).status() == 204
  for part in ["rates", "lists", "invoice"] {
    expect agent.get("{call}/lines/{line}/{part}").status() == 200
  }

  Customer {
    people: [agent],
    staff: [planner()],
    staff_only: [
      "POST /calls",
      "PUT /calls/:id/lines/:line/rates",
      "/calls/:id/arrival",
      "/calls/:id/lifts/*",
      "/calls/:id/notes",
      "/calls/:id/jobs",
      "/calls/:id/remaining",
      "/calls/:id/left-ashore",
      "/calls/:id/invoices",
      "/calls/:id/close",
      "/calls/:id/cut",
    ],
  }
}

// This finds each route by itself, and fails if one line's agent can see or change another's data.
test "each route keeps the lines apart" {
  set_time_limit(10m)
  access_test.run(with_server, set_up_line, [
    :untested("/lines"),  // These are only for planners, which the first tests above check.
    :untested("/accounts/*"),
    // Lines lease boxes, so any of them may load one that another carried on a different call.
    :shared_input("POST /calls/:id/lines/:line/lists", "container"),
  ])
}

// ## Generated calls, through the routes and the database

type Steps = List<Step> where it.size <= 30

// How many seconds fast a clerk's clock is.
type Lead = Int where 0 <= it <= 60

// A call on the server, and the record that it has accepted. Its first lifts are timed by clocks
// that have these leads, and the rest by the server.
type Mirror { call: Text, history: History, leads: List<Lead>, decisions: Int = 0 }

fn Mirror.next_entry(self) -> Int { 1 + @history.changes.size + @history.lifts.size + @decisions }

fn Mirror.amend(edit self, change: Change) {
  reply = planner().post("{@call}/lines/{change.line}/lists", amendment_for(change))
  if reply.status() != 409 and reply.int_at("changes") == 1 {
    @history.changes.push(Change { ..change, number: @next_entry() })
  }
}

fn Mirror.lift(edit self, container: Container, move: Move) {
  at = @leads.get(@history.lifts.size).map(lead => Clock.now() + 1s * lead)
  body = lift_body(container, place(move.origin()), place(move.destination()), at)
  number = planner().post("{@call}/lifts", body).int_at("number")
  expect number == 1 + @history.lifts.size
  @history.lifts.push(Lift { number, entry: @next_entry(), at: Moment.epoch(), container, move })
}

fn Mirror.leave_ashore(edit self, container: Container) {
  decision = json.object().put("container", container).put("reason", "damaged").finish()
  if planner().post("{@call}/left-ashore", decision).status() != 204 { return }

  job = @history.replay().jobs.last_where(job => job.is_on_box(container))
    else panic("it was taken off")
  @history.lifts[job.first - 1].decision = Receipt { at: Moment.epoch(), entry: @next_entry() }
  @decisions += 1
}

fn Mirror.admit_last_lift(edit self) {
  number = @history.lifts.size
  expect planner().post("{@call}/lifts/{number}/mistake", why).status() == 204
  @history.lifts[number - 1].is_mistake = true
}

// Empties the ship from the top down, and then puts back what remains from the bottom up.
fn Mirror.finish_work(edit self) {
  unexplained = @history.replay().unexplained.map(found => found.lift)
  var aboard = Map.of(@history.plan, box => (box.container, some(box.slot)))
  for lift in @history.lifts {
    if not unexplained.has(lift.number) { aboard[lift.container] = lift.move.destination() }
  }

  spots = aboard.filter_map((container, slot) => (container, try slot))
  for (container, slot) in spots.sorted_by(spot => -spot.1.tier) { @lift(container, :off(slot)) }
  for row, task in @history.replay().tasks.sorted_by(task => task.to?.tier else 0) {
    container = task.container else panic("every cover is closed")
    @lift(container, :on(task.to else Slot { bay: 10, row, tier: 2 }))
  }

  for number in unexplained {
    expect planner().post("{@call}/lifts/{number}/void", why).status() == 204
  }

  @history.lifts.retain(lift => not unexplained.has(lift.number))
}

// Returns the drafts.
fn Mirror.expect_same_reports(self) -> Text {
  outcome = @history.replay()
  remaining = planner().get("{@call}/remaining")
  expect remaining.int_at("tasks.size") == outcome.tasks.size
  expect outcome.tasks.all(task => remaining.body.contains(json.encode(task)))
  expect remaining.json_at("unexplained") == json.encode(outcome.unexplained)

  parties = ["BLU", "RED"].map(line => LineRates { line, rates: generated.rates })
  drafts = planner().get("{@call}/invoices").json_at("invoices")
  expect drafts == json.encode(billing.drafts(parties, outcome.jobs))
  drafts
}

// Opens a call for BLU and RED, and sends it these steps.
fn Mirror.new(steps: [Step], leads: [Lead]) -> Mirror {
  (told, decisions) = (generated.history_after(steps), generated.decisions_in(steps))
  var mirror = Mirror {
    call: open_call(["BLU", "RED"]),
    history: History { plan: told.plan, changes: [], lifts: [] },
    leads,
  }

  boxes = json.object().put("boxes", told.plan).finish()
  expect planner().put("{mirror.call}/arrival", boxes).status() == 204

  for entry in 1..=told.changes.size + told.lifts.size + decisions.size {
    if told.changes.first_where(change => change.number == entry) is some(change) {
      mirror.amend(change)
    } else if told.lifts.first_where(lift => lift.entry == entry) is some(lift) {
      mirror.lift(lift.container, lift.move)
      if lift.is_mistake { mirror.admit_last_lift() }
    } else {
      mirror.leave_ashore(decisions[entry])
    }
  }

  mirror
}

test "any call is stored as it was sent, can be finished, and closes with its last drafts" (
  steps: Steps,
  leads: List<Lead>,
) {
  set_time_limit(5m)
  with_server(() => {
    for line in ["BLU", "RED"] { expect add_line(line).status() == 201 }
    var mirror = Mirror(steps, leads)
    _ = mirror.expect_same_reports()
    mirror.finish_work()
    drafts = mirror.expect_same_reports()
    expect planner().post("{mirror.call}/close", "").status() == 204
    expect planner().get("{mirror.call}/invoices").json_at("invoices")
      == drafts.replace(`"is_final":false`, `"is_final":true`)
  })
}

test "any cut ends as withdrawing by hand and closing does, or else changes nothing" (
  steps: Steps,
) {
  set_time_limit(5m)

  // Few calls can be cut after many steps, so this also tries the last stage at which one can be.
  last = List
      .filled_by(steps.size + 1, count => generated.history_after(steps[..count]).replay())
      .find_last_where(outcome => {
        outcome.unexplained.is_empty() and outcome.jobs.all(job => job.is_complete())
      })
    else panic("nothing is wrong before the first step")
  sent = steps[..each(last, steps.size)]
  with_server(() => {
    for line in ["BLU", "RED"] { expect add_line(line).status() == 201 }
    mirror = Mirror(sent, [])
    berth = Berth { call: mirror.call, clerk: planner(), red: planner(), blue: planner() }
    (before, drafts) = (berth.record(), mirror.expect_same_reports())
    reply = berth.cut()
    if reply.status() == 409 {
      expect berth.record() == before
      return
    }

    expect planner().get("{mirror.call}/invoices").json_at("invoices")
      == drafts.replace(`"is_final":false`, `"is_final":true`)

    twin = Mirror(sent, [])
    for i in 0..reply.int_at("withdrawn.size") {
      amendment = json.object().put("withdraw", [reply.text_at("withdrawn.{i}.container")]).finish()
      path = "{twin.call}/lines/{reply.text_at("withdrawn.{i}.line")}/lists"
      expect planner().post(path, amendment).int_at("changes") == 1
    }

    expect planner().post("{twin.call}/close", "").status() == 204
    for part in ["invoices", "jobs", "remaining", "lines/RED/lists", "lines/BLU/lists"] {
      expect planner().get("{mirror.call}/{part}").body == planner().get("{twin.call}/{part}").body
    }
  })
}

// ## What a line may learn

// An amendment is meant to tell a line if its own box or slot is taken, so the scenes send theirs.
const telling_writes: List<Str> = ["POST /calls/:id/lines/:line/lists"]

test "a line can't tell what another has listed away from its own work, or how often" {
  set_time_limit(10m)
  is_closed = each(false, true)
  two_worlds.run(with_server, except: telling_writes, worlds => {
    berth = Berth()
    _ = worlds.secretly(owner: berth.blue, outsiders: [berth.red], () => {
      _ = berth.amend("BLUE", load_list("BLUU0000002", "100182"))
      berth.amend("BLUE", load_list("BLUU0000002", "140182"))
    })

    // None of these loads that box, or asks for its slot.
    for amendment in [
      `{"withdraw":["BLUU0000002"]}`,
      `{"discharge":["BLUU0000002"]}`,
      load_list("REDU0000003", "100182")[..],
      load_list("REDU0000003", "140184")[..],
      `{"withdraw":["REDU0000003"]}`,
    ] {
      _ = berth.amend("RED", amendment)
    }

    _ = berth.dig_out()
    berth.put_back()
    _ = berth.lift("BLUU0000002", "quay", "140182")
    if is_closed {
      _ = berth.amend("BLUE", load_list("BLUU0000002", "140182"))
      expect berth.close().status() == 204
    }

    expect berth.red.get("{berth.call}/lines/RED/invoice").int_at("items.size") == 2
  })
}

test "nor what another has listed under the cover beside its own" {
  set_time_limit(5m)
  two_worlds.run(with_server, except: telling_writes, worlds => {
    berth = Berth()
    _ = berth.send_plan(in_hold)
    _ = worlds.secretly(owner: berth.blue, outsiders: [berth.red], () => {
      berth.amend("BLUE", load_list("BLUU0000002", "020104"))
    })

    berth.play(["open S", "discharge RED1"] + work_hold + ["close S"])
    expect berth.red.get("{berth.call}/lines/RED/invoice").int_at("items.size") == 2
  })
}

test "a refusal doesn't show what another line will discharge" {
  set_time_limit(5m)
  two_worlds.run(with_server, worlds => {
    berth = Berth()
    _ = worlds.secretly(owner: berth.blue, outsiders: [berth.red], () => {
      berth.amend("BLUE", `{"discharge":["BLUU0000001"]}`)
    })

    for amendment in [
      `{"discharge":["BLUU0000001"]}`,
      `{"withdraw":["BLUU0000001"]}`,
      load_list("BLUU0000001", "100182")[..],
    ] {
      expect berth.amend("RED", amendment).status() == 409
    }
  })
}

test "a refusal doesn't show which box has taken a slot, or which slot a listed box has" {
  set_time_limit(5m)
  (other_load, asked) = each(
    (load_list("TANU0000002", "110182"), load_list("REDU0000003", "100182")),
    (load_list("BLUU0000002", "140182"), load_list("BLUU0000002", "180182")),
  )
  two_worlds.run(with_server, except: telling_writes, worlds => {
    berth = Berth()
    _ = berth.amend("RED", load_list("REDU0000003", "220182"))
    _ = worlds.secretly_either(
      owner: berth.blue,
      outsiders: [berth.red],
      () => berth.amend("BLUE", load_list("BLUU0000002", "090182")),
      () => berth.amend("BLUE", other_load),
    )
    expect berth.amend("RED", asked).status() == 409
  })
}

test "a line can't tell what another is charged" {
  set_time_limit(5m)
  is_closed = each(false, true)
  two_worlds.run(with_server, worlds => {
    berth = Berth()
    _ = worlds.secretly(owner: berth.blue, outsiders: [berth.red], () => {
      planner().put("{berth.call}/lines/BLUE/rates", rates.replace("100.00", "77.00"))
    })

    _ = berth.amend("BLUE", `{"discharge":["BLUU0000001"]}`)
    _ = berth.dig_out()
    if is_closed { expect berth.close().status() == 204 }
  })
}
