// Generated calls, sent through the routes and the database.
import json
import ../billing { LineRates }
import ../events { Change, Lift, Move, Receipt }
import ../generated { Step }
import ../main { with_server }
import ../names { Container }
import ../replay { History }
import ../slots { Slot }
import ../story
import ./berth { Berth, amendment_for, box_lift_body, open_call }
import ./clients { planner }

with main

type Steps = List<Step> where it.size <= 30

// How many seconds fast a clerk's clock is.
type Lead = Int where 0 <= it <= 60

// A call on the server, and the record that it has accepted. Its first lifts are timed by clocks
// that have these leads, and the rest by the server.
type Mirror { berth: Berth, history: History, leads: List<Lead>, decisions: Int = 0 }

fn Mirror.next_sequence(self) -> Int {
  1 + @history.changes.size + @history.lifts.size + @decisions
}

fn Mirror.amend(edit self, change: Change) {
  reply = @berth.send_lists(change.line, amendment_for(change))
  if reply.status() != 409 and reply.int_at("changes") == 1 {
    @history.changes.push(Change { ..change, sequence: @next_sequence() })
  }
}

fn Mirror.lift(edit self, container: Container, move: Move) {
  at = @leads.get(@history.lifts.size).map(lead => Clock.now() + 1s * lead)
  body = box_lift_body(container, move, at)
  number = @berth.clerk.post("{@berth.call}/lifts", body).int_at("number")
  expect number == 1 + @history.lifts.size
  @history.lifts.push(Lift {
    number,
    sequence: @next_sequence(),
    at: Moment.epoch(),
    container,
    move,
  })
}

fn Mirror.leave_ashore(edit self, container: Container) {
  if @berth.leave_ashore(story.short_name(container)).status() != 204 { return }

  job = @history.replay().jobs.last_where(job => job.is_on_box(container))
    else panic("it was taken off")
  @history.lifts[job.first - 1].decision = Receipt {
    at: Moment.epoch(),
    sequence: @next_sequence(),
  }

  @decisions += 1
}

fn Mirror.admit_last_lift(edit self) {
  number = @history.lifts.size
  expect @berth.note(number, "mistake").status() == 204
  @history.lifts[number - 1].is_mistake = true
}

// Empties the ship from the top down, and then puts back what remains from the bottom up.
fn Mirror.finish_work(edit self) {
  unexplained = @history.replay().unexplained.map(found => found.lift)
  var aboard = Map.of(@history.plan, box => (box.container, some(box.slot)))
  for lift in @history.lifts {
    if not unexplained.has(lift.number) { aboard[lift.container] = lift.move.destination() }
  }

  spots = aboard.filter_map((container, slot) => (container, try slot))
  for (container, slot) in spots.sorted_by(spot => -spot.1.tier) { @lift(container, :off(slot)) }
  for row, task in @history.replay().tasks.sorted_by(task => task.to?.tier else 0) {
    container = task.container else panic("every cover is closed")
    @lift(container, :on(task.to else Slot { bay: 10, row, tier: 2 }))
  }

  for number in unexplained { expect @berth.note(number, "void").status() == 204 }

  @history.lifts.retain(lift => not unexplained.has(lift.number))
}

// Returns the drafts.
fn Mirror.expect_same_reports(self) -> Text {
  outcome = @history.replay()
  remaining = planner().get("{@berth.call}/remaining")
  expect remaining.int_at("tasks.size") == outcome.tasks.size
  expect outcome.tasks.all(task => remaining.body.contains(json.encode(task)))
  expect remaining.json_at("unexplained") == json.encode(outcome.unexplained)

  parties = ["BLU", "RED"].map(line => LineRates { line, rates: generated.rates })
  drafts = planner().get("{@berth.call}/invoices").json_at("invoices")
  expect drafts == json.encode(billing.drafts(parties, outcome.jobs))
  drafts
}

// Sends these steps to a call that's empty.
fn Mirror.new(berth: Berth, steps: [Step], leads: [Lead]) -> Mirror {
  (told, decisions) = (generated.history_after(steps), generated.decisions_in(steps))
  var mirror = Mirror { berth, history: History { plan: told.plan, changes: [], lifts: [] }, leads }

  boxes = json.object().put("boxes", told.plan).finish()
  expect planner().put("{berth.call}/arrival", boxes).status() == 204

  for sequence in 1..=told.changes.size + told.lifts.size + decisions.size {
    if told.changes.first_where(change => change.sequence == sequence) is some(change) {
      mirror.amend(change)
    } else if told.lifts.first_where(lift => lift.sequence == sequence) is some(lift) {
      mirror.lift(lift.container, lift.move)
      if lift.is_mistake { mirror.admit_last_lift() }
    } else {
      mirror.leave_ashore(decisions[sequence])
    }
  }

  mirror
}

test "any call is stored as it was sent, can be finished, and closes with its last drafts" (
  steps: Steps,
  leads: List<Lead>,
) {
  set_time_limit(5m)
  with_server(() => {
    berth = Berth([])
    var mirror = Mirror(berth, steps, leads)
    _ = mirror.expect_same_reports()
    mirror.finish_work()
    drafts = mirror.expect_same_reports()
    expect berth.close().status() == 204
    expect planner().get("{berth.call}/invoices").json_at("invoices")
      == drafts.replace(`"is_final":false`, `"is_final":true`)
  })
}

test "any cut ends as withdrawing by hand and closing does, or else changes nothing" (
  steps: Steps,
) {
  set_time_limit(5m)

  // Few calls can be cut after many steps, so this also tries the last stage at which one can be.
  last = List
      .filled_by(steps.size + 1, count => generated.history_after(steps[..count]).replay())
      .find_last_where(outcome => {
        outcome.unexplained.is_empty() and outcome.jobs.all(job => job.is_complete())
      })
    else panic("nothing is wrong before the first step")
  sent = steps[..each(last, steps.size)]
  with_server(() => {
    berth = Berth([])
    mirror = Mirror(berth, sent, [])
    (before, drafts) = (berth.record(), mirror.expect_same_reports())
    reply = berth.cut()
    if reply.status() == 409 {
      expect berth.record() == before
      return
    }

    expect planner().get("{berth.call}/invoices").json_at("invoices")
      == drafts.replace(`"is_final":false`, `"is_final":true`)

    twin = Mirror(Berth { ..berth, call: open_call(["BLU", "RED"]) }, sent, [])
    for i in 0..reply.int_at("withdrawn.size") {
      amendment = json.object().put("withdraw", [reply.text_at("withdrawn.{i}.container")]).finish()
      path = "{twin.berth.call}/lines/{reply.text_at("withdrawn.{i}.line")}/lists"
      expect planner().post(path, amendment).int_at("changes") == 1
    }

    expect twin.berth.close().status() == 204
    for part in ["invoices", "jobs", "remaining", "lines/RED/lists", "lines/BLU/lists"] {
      expect planner().get("{berth.call}/{part}").body
        == planner().get("{twin.berth.call}/{part}").body
    }
  })
}
