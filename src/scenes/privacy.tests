// What one line can reach or learn of another's.
import json
import server/access_test { Customer }
import server/two_worlds
import ../main { with_server }
import ../slots { Spot }
import ../story
import ./berth {
  Berth, decision_body, lift_body, open_call, plan_body, rates, red1_under_p, work_hold,
}
import ./clients { add_agent, planner }

with main

// ## Access

// A line with a call of its own, on which one box was loaded and then left ashore, and another is
// waiting to be put back.
fn set_up_line(name: Str) -> Customer {
  line = name.upper_ascii()
  agent = add_agent(line)
  call = open_call([line])
  box = line[..3]
  (arrived, loaded) = (story.container("{box}1"), story.container("{box}2"))
  plan =
    plan_body(["arrives {box}1 020182"[..], "cover {line}P 2 2,4"[..], "cover {line}S 2 1,3"[..]])
  owned = plan.replace(json.quote(box), json.quote(line))
  expect planner().put("{call}/arrival", owned).status() == 204

  for amendment in [
    json.object().put("discharge", [arrived]).finish(),
    json.object().put("withdraw", [arrived]).finish(),
    json.object().put("load", [Spot { container: loaded, slot: story.slot("060182") }]).finish(),
  ] {
    expect agent.post("{call}/lines/{line}/lists", amendment).status() == 200
  }

  for step in ["off {box}1 020182", "on {box}2 060182", "off {box}2 060182", "open {line}P"] {
    expect planner().post("{call}/lifts", lift_body(step)).status() == 201
  }

  expect planner().post("{call}/left-ashore", decision_body(loaded, name)).status() == 204
  for part in ["rates", "lists", "invoice"] {
    expect agent.get("{call}/lines/{line}/{part}").status() == 200
  }

  Customer {
    people: [agent],
    staff: [planner()],
    staff_only: [
      "POST /calls",
      "PUT /calls/:id/lines/:line/rates",
      "/calls/:id/arrival",
      "/calls/:id/lifts/*",
      "/calls/:id/notes",
      "/calls/:id/jobs",
      "/calls/:id/remaining",
      "/calls/:id/left-ashore",
      "/calls/:id/invoices",
      "/calls/:id/close",
      "/calls/:id/cut",
    ],
  }
}

// This finds each route by itself, and fails if one line's agent can see or change another's data.
test "each route keeps the lines apart" {
  set_time_limit(10m)
  access_test.run(with_server, set_up_line, [
    :untested("/lines"),  // These are only for planners, which accounts.tests checks.
    :untested("/accounts/*"),
    // Lines lease boxes, so any of them may load one that another carried on a different call.
    :shared_input("POST /calls/:id/lines/:line/lists", "container"),
  ])
}

// ## What a line may learn

// An amendment is meant to tell a line if its own box or slot is taken, so the scenes send theirs.
const telling_writes: List<Str> = ["POST /calls/:id/lines/:line/lists"]

test "a line can't tell what another has listed away from its own work, or how often" {
  set_time_limit(10m)
  is_closed = each(false, true)
  two_worlds.run(with_server, except: telling_writes, worlds => {
    berth = Berth()
    _ = worlds.secretly(owner: berth.blue, outsiders: [berth.red], () => {
      _ = berth.amend("load BLU2 100182")
      berth.amend("load BLU2 140182")
    })

    // None of these loads that box, or asks for its slot.
    for step in [
      "withdraw BLU2 by RED",
      "discharge BLU2 by RED",
      "load RED3 100182",
      "load RED3 140184",
      "withdraw RED3",
    ] {
      _ = berth.amend(step)
    }

    _ = berth.dig_out()
    berth.put_back()
    _ = berth.lift("on BLU2 140182")
    if is_closed {
      _ = berth.amend("load BLU2 140182")
      expect berth.close().status() == 204
    }

    expect berth.red.get("{berth.call}/lines/RED/invoice").int_at("items.size") == 2
  })
}

test "nor what another has listed under the cover beside its own" {
  set_time_limit(5m)
  two_worlds.run(with_server, except: telling_writes, worlds => {
    berth = Berth(red1_under_p)
    _ = worlds.secretly(owner: berth.blue, outsiders: [berth.red], () => {
      berth.amend("load BLU2 020104")
    })

    berth.play(["open S", "discharge RED1"] + work_hold + ["close S"])
    expect berth.red.get("{berth.call}/lines/RED/invoice").int_at("items.size") == 2
  })
}

test "a refusal doesn't show what another line will discharge" {
  set_time_limit(5m)
  two_worlds.run(with_server, worlds => {
    berth = Berth()
    _ = worlds.secretly(owner: berth.blue, outsiders: [berth.red], () => {
      berth.amend("discharge BLU1")
    })

    for step in ["discharge BLU1", "withdraw BLU1", "load BLU1 100182"] {
      expect berth.amend("{step} by RED").status() == 409
    }
  })
}

test "a refusal doesn't show which box has taken a slot, or which slot a listed box has" {
  set_time_limit(5m)
  (other_load, asked) = each(
    ("load TAN2 110182 by BLU", "load RED3 100182"),
    ("load BLU2 140182", "load BLU2 180182 by RED"),
  )
  two_worlds.run(with_server, except: telling_writes, worlds => {
    berth = Berth()
    _ = berth.amend("load RED3 220182")
    _ = worlds.secretly_either(
      owner: berth.blue,
      outsiders: [berth.red],
      () => berth.amend("load BLU2 090182"),
      () => berth.amend(other_load),
    )
    expect berth.amend(asked).status() == 409
  })
}

test "a line can't tell what another is charged" {
  set_time_limit(5m)
  is_closed = each(false, true)
  two_worlds.run(with_server, worlds => {
    berth = Berth()
    _ = worlds.secretly(owner: berth.blue, outsiders: [berth.red], () => {
      planner().put("{berth.call}/lines/BLU/rates", rates.replace("100.00", "77.00"))
    })

    _ = berth.amend("discharge BLU1")
    _ = berth.dig_out()
    if is_closed { expect berth.close().status() == 204 }
  })
}
