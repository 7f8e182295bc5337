// Decisions to leave a box ashore.
import tasks
import server/scenarios { wait }
import server/test_db
import ../generated
import ../main { with_server }
import ./berth { Berth, put_back_to, red1_listed, usual_plan }
import ./clients { is_allowed, sign_up }

with main

test "a box that was taken off remains to be put back, until a planner decides otherwise" {
  with_server(() => {
    berth = Berth()
    remaining = "{berth.call}/remaining"
    expect berth.leave_ashore("BLU1").text_at("code") == "not_waiting"

    number = berth.dig_out()
    expect berth.clerk.get(remaining).body
      == `{"can_close":false,"tasks":[{"action":"put_back","container":"BLUU0000001"}],"unexplained":[]}`
    expect berth.red.get(remaining).status() == 403

    expect berth.leave_ashore("BLU1", by: berth.clerk).status() == 403
    expect berth.leave_ashore("BLU1").status() == 204
    expect berth.clerk.get(remaining).json_at("can_close") == "true"
    expect berth.jobs().text_at("jobs.0.kind") == "left_ashore"
    expect berth.clerk.get("{berth.call}/notes").int_at("items.0.lift") == number
  })
}

test "a call doesn't close while a box is ashore with no decision" {
  with_server(() => {
    berth = Berth()
    _ = berth.dig_out()
    expect berth.close().text_at("code") == "work_remains"
    expect berth.red.get(berth.call).json_at("closed_at") == "null"

    _ = berth.leave_ashore("BLU1")
    expect berth.clerk.post("{berth.call}/close", "").status() == 403
    expect berth.close().status() == 204
    expect berth.invoice("RED").text_at("items.0.kind") == "left_ashore"
  })
}

test "a decision goes with its lift, so a lift that's voided and recorded again needs a new one" {
  with_server(() => {
    berth = Berth(red1_listed)
    wait(1m)
    at = Clock.now()
    expect berth.lift("off BLU1 020184", at) == 1
    wait(1m)
    berth.play(["off RED1 020182"])
    expect berth.leave_ashore("BLU1").status() == 204

    expect berth.note(1, "void", by: berth.clerk).status() == 204
    expect berth.lift("off BLU1 020184", at) == 3
    expect berth.tasks() == `[{"action":"put_back","container":"BLUU0000001"}]`
    expect berth.close().status() == 409

    expect berth.leave_ashore("BLU1").status() == 204 and berth.close().status() == 204
    expect berth.total("RED") == "200.00 final" and berth.invoice("BLU").int_at("items.size") == 0
  })
}

test "no decision leaves a cover open, even if it's named like a container" {
  with_server(() => {
    berth = Berth(["arrives RED1 020202", "cover BLUU0000001 2 2", "open BLUU0000001"])
    expect berth.leave_ashore("BLU1").text_at("code") == "not_waiting"
    expect berth.close().status() == 409
  })
}

// ## A new slot for a box that was left ashore

// RED3 is loaded onto BLU1, and then taken off so that BLU1 can be discharged.
const load_waiting: List<Str> = usual_plan
  + ["load RED3 020186", "on RED3 020186", "discharge BLU1", "off RED3 020186", "off BLU1 020184"]

test "a new slot cancels the decision to leave a box ashore" {
  with_server(() => {
    berth = Berth(load_waiting)
    expect berth.leave_ashore("RED3").status() == 204
    expect berth.total("RED") == "110.00" and berth.total("BLU") == "200.00"

    expect berth.amend("load RED3 020282").int_at("changes") == 1
    expect berth.tasks() == put_back_to("020282")
    expect berth.close().status() == 409
    expect berth.jobs().text_at("jobs.1.kind") == "restow"
    expect berth.total("RED") == "110.00" and berth.total("BLU") == "100.00"

    berth.play(["on RED3 020282"])
    expect berth.close().status() == 204
    expect berth.total("RED") == "110.00 final" and berth.total("BLU") == "250.50 final"
  })
}

test "a planner may decide again, and only another new slot cancels that" {
  with_server(() => {
    berth = Berth(load_waiting)
    other = sign_up("other", `{"name":"Pat","role":"planner"}`)
    _ = berth.leave_ashore("RED3")
    berth.play(["load RED3 020282"])
    wait(1h)
    expect berth.leave_ashore("RED3", "still no room", by: other).status() == 204

    notes = berth.clerk.get("{berth.call}/notes")
    expect notes.int_at("items.size") == 2
    expect notes.text_at("items.0.reason") == "no room" and notes.int_at("items.0.recorded_by") == 1
    expect notes.text_at("items.1.reason") == "still no room"
    expect notes.int_at("items.1.recorded_by") == 5
    expect notes.text_at("items.0.at") < notes.text_at("items.1.at")
    next = berth.clerk.get("{berth.call}/notes?limit=1").text_at("next")
    expect berth.clerk.get("{berth.call}/notes?after={next}").json_at("items.0")
      == notes.json_at("items.1")

    berth.play(["load BLU2 100182"])
    expect berth.amend("load RED3 100182").text_at("code") == "slot_taken"
    berth.play(["withdraw BLU2"])
    expect berth.amend("load RED3 020282").int_at("changes") == 0
    expect berth.leave_ashore("RED3").text_at("code") == "not_waiting"
    expect berth.clerk.get("{berth.call}/notes").body == notes.body
    expect berth.clerk.get("{berth.call}/remaining").json_at("can_close") == "true"
    expect berth.total("RED") == "110.00" and berth.total("BLU") == "200.00"

    berth.play(["load RED3 020382"])
    expect berth.tasks() == put_back_to("020382")
  })
}

test "a slot that's received before the decision doesn't cancel it" {
  with_server(() => {
    berth = Berth(load_waiting)
    berth.play(["load RED3 020282"])
    expect berth.leave_ashore("RED3").status() == 204
    expect berth.tasks() == "[]" and berth.close().status() == 204
    expect berth.total("RED") == "110.00 final" and berth.total("BLU") == "200.00 final"
  })
}

test "if a new slot and a decision come at once, the box remains unless the decision was last" {
  with_server(() => {
    berth = Berth(load_waiting)
    first = each(0, 1)
    statuses = simulate(only: [], () => tasks.map_index(3, i => {
      reply = if i == first { berth.amend("load RED3 020282") } else { berth.leave_ashore("RED3") }
      reply.status()
    }))

    decisions = statuses.count(status => status == 204)
    expect statuses[first] == 200 and decisions >= 1
    expect berth.clerk.get("{berth.call}/notes").int_at("items.size") == decisions
    is_slot_last = test_db.rows(
      "select number from list_change where number > (select max(entry) from lift_note)"
    ).size == 1
    expect berth.tasks() == if is_slot_last { put_back_to("020282") } else { "[]" }
    if decisions == 2 { expect not is_slot_last }
  })
}

type Twist = give_slot(generated.Row) | withdraw | lift | leave
type Twists = List<Twist> where 20 <= it.size <= 40

// This goes only by what the line and the planner were told, and by where the box really is.
test "a call never closes without a listed load, unless it was left ashore after its latest slot" (
  twists: Twists,
  is_clock_stopped: Bool,
) {
  set_time_limit(5m)
  with_server(() => {
    berth = Berth(load_waiting)
    if is_clock_stopped {
      expect is_allowed("update call set last_entry_at = now() + interval '1 hour'")
    }

    var listed: Text? = "020186", aboard: Text? = none
    var is_left = false, decisions = 0
    for twist in twists {
      match twist {
        :give_slot(row) => {
          slot = "100{row}82"
          expect berth.amend("load RED3 {slot}").status() == 200
          if listed != slot { is_left = false }
          listed = slot
        }
        :withdraw => {
          _ = berth.amend("withdraw RED3")
          listed = none
        }
        :lift => {
          to: Text? = if aboard is none { listed else "140182" } else { none }
          if to is some(slot) { berth.play(["on RED3 {slot}"[..]]) }
          if aboard is some(slot) { berth.play(["off RED3 {slot}"[..]]) }
          (aboard, is_left) = (to, false)
        }
        :leave => if berth.leave_ashore("RED3").status() == 204 {
          expect not is_left
          is_left = true
          decisions += 1
        }
      }

      if listed is not none and aboard is none { expect (berth.tasks() == "[]") == is_left }
    }

    expect berth.clerk.get("{berth.call}/notes").int_at("items.size") == decisions
    if listed is not none and aboard is none { expect (berth.close().status() == 204) == is_left }
  })
}

// ## A load that the terminal spoiled

const misloaded: List<Str> = [
  "arrives BLU1 020182",
  "load RED1 020182",
  "shift BLU1 020182 020382",
  "on RED1 020282",
  "off RED1 020282",
]

test "a load that never reached its slot is free if the box is left ashore, as is making way for it" {
  with_server(() => {
    berth = Berth(misloaded)
    expect berth.leave_ashore("RED1").status() == 204
    expect berth.reasons() == ["shift admitted", "load admitted", "left_ashore misplaced"]
    expect berth.close().status() == 204 and berth.total("RED") == "0.00 final"
  })
}

test "it's billed after all if a new slot cancels the decision, or the box goes back aboard" {
  ending: List<Str> = each(["load RED1 060182", "on RED1 060182"], ["on RED1 020182"])
  with_server(() => {
    berth = Berth(misloaded)
    expect berth.leave_ashore("RED1").status() == 204
    berth.play(ending[..1])
    expect berth.total("RED") == "170.00"
    berth.play(ending[1..])
    expect berth.close().status() == 204 and berth.total("RED") == "170.00 final"
  })
}

test "a load that did reach its slot is billed, though the box is left ashore" {
  with_server(() => {
    berth =
      Berth(["load RED1 020182", "on RED1 020282", "shift RED1 020282 020182", "off RED1 020182"])
    expect berth.leave_ashore("RED1").status() == 204
    expect berth.close().status() == 204 and berth.total("RED") == "110.00 final"
  })
}
