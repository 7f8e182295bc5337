// Arrival plans, and the lines' lists.
import json
import tasks
import ../main { with_server }
import ./berth { Berth, open_call, plan_body, usual_plan, work_hold }
import ./clients { add_agent, add_clerk, is_allowed, planner }

with main

const plan: Text = plan_body(usual_plan)

const two_covers: Str = `{"name":"P","bay":2,"rows":[2,4]},{"name":"S","bay":2,"rows":[1,3]}`

// RED's first box, under P.
const in_hold: Str = `{"container":"REDU0000001","line":"RED","slot":"020202"}`

fn plan_of(boxes: Str, covers: Str?) -> Text {
  rest = if covers is some(listed) { `,"covers":[` + listed + "]" } else { "" }
  `{"boxes":[` + boxes + "]" + rest + "}"
}

// Takes JSON, so that it can send what no story has. Returns the status.
fn Berth.send_raw_plan(self, boxes: Str, covers: Str?) -> Int {
  planner().put("{@call}/arrival", plan_of(boxes, covers)).status()
}

fn cover_with(rows: Int) -> Text {
  json.object()
    .put("name", "P")
    .put("bay", 2)
    .put("rows", List.filled_by(rows, row => row))
    .finish()
}

// ## Plans

test "an arrival plan has each box once, in a slot of its own, and can be replaced" {
  with_server(() => {
    (red, clerk) = (add_agent("RED"), add_clerk())
    path = "{open_call(["RED"])}/arrival"

    expect clerk.put(path, plan).status() == 403 and red.get(path).status() == 403
    expect planner().put(path, plan.replace("BLUU", "REDU")).status() == 400
    expect planner().put(path, plan.replace("BLUU", "BLU")).status() == 400
    clash = planner().put(path, plan.replace("060182", "030182"))
    expect clash.status() == 400 and clash.text_at("error") == "two boxes overlap at 030182"

    expect planner().put(path, plan).status() == 204
    expect planner().put(path, plan.replace("060182", "060282")).status() == 204
    expect clerk.get(path).int_at("boxes.size") == 3
    expect clerk.get(path).text_at("boxes.2.slot") == "060282"
  })
}

test "a plan shows its covers, and a new plan replaces them" {
  with_server(() => {
    berth = Berth()
    for covers in [some(two_covers), some(`{"name":"P","bay":99,"rows":[99,0]}`), none] {
      expect berth.send_raw_plan(in_hold, covers) == 204
      expect berth.clerk.get("{berth.call}/arrival").body == plan_of(in_hold, covers)
    }

    expect berth.send_raw_plan(in_hold, covers: "") == 204
    expect berth.clerk.get("{berth.call}/arrival").body == plan_of(in_hold, none)
  })
}

test "each cover has a name and a place of its own, and has each of its rows once" {
  with_server(() => {
    berth = Berth()
    for (third, status) in [
      (`{"name":"T","bay":3,"rows":[4]}`, 400),
      (`{"name":"T","bay":4,"rows":[6,4]}`, 400),
      (`{"name":"P","bay":6,"rows":[4]}`, 400),
      (`{"name":"T","bay":6,"rows":[]}`, 400),
      (`{"name":"T","bay":6,"rows":[4,2,4]}`, 400),
      (`{"name":"T","bay":0,"rows":[6]}`, 400),
      (`{"name":"T","bay":6,"rows":[100]}`, 400),
      (`{"name":"t","bay":6,"rows":[4]}`, 400),
      (`{"name":"","bay":6,"rows":[4]}`, 400),
      (`{"name":"T12345678901234567890","bay":6,"rows":[4]}`, 400),
      (`{"name":"T1234567890123456789","bay":5,"rows":[4]}`, 204),
      (`{"name":"T","bay":2,"rows":[0]}`, 204),
      (`{"name":"T","bay":6,"rows":[4]}`, 204),
    ] {
      expect berth.send_raw_plan(in_hold, "{two_covers},{third}") == status
    }
  })
}

test "a cover has 12 rows at most" {
  with_server(() => {
    berth = Berth()
    expect berth.send_raw_plan(in_hold, cover_with(rows: 12)) == 204
    expect berth.send_raw_plan("", cover_with(rows: 13)) == 400
    expect berth.send_raw_plan("", `{"name":"A","bay":6,"rows":[2]},` + cover_with(rows: 13)) == 400
    expect berth.clerk.get("{berth.call}/arrival").body == plan_of(in_hold, cover_with(rows: 12))
  })
}

test "a plan that was stored with a wider cover is still shown, worked and billed" {
  with_server(() => {
    berth = Berth(["arrives RED1 020202", "arrives BLU1 022482"])
    expect is_allowed("insert into cover values (1, 'P', 2, array(select generate_series(0, 24)))")
    expect berth.clerk.get("{berth.call}/arrival").json_at("covers.0") == cover_with(rows: 25)

    berth.play(["discharge RED1", "off BLU1 022482"] + work_hold + ["on BLU1 022482"])
    expect berth.close().status() == 204 and berth.total("RED") == "450.50 final"
  })
}

// ## Lists

test "a line amends its own lists, and an amendment is taken whole or not at all" {
  with_server(() => {
    berth = Berth()
    path = "{berth.call}/lines/RED/lists"
    first = `{"discharge":["REDU0000001"],"load":[{"container":"REDU0000003","slot":"100182"}]}`
    expect berth.send_lists("RED", first).int_at("changes") == 2
    expect berth.send_lists("RED", first).int_at("changes") == 0
    expect berth.red.get(path).body == first
    expect berth.blue.get("{berth.call}/lines/BLU/lists").body == `{"discharge":[],"load":[]}`
    for client in [berth.blue, berth.clerk] {
      expect client.get(path).status() == 403 and client.post(path, first).status() == 403
    }

    refused = berth.send_lists("RED", `{"discharge":["REDU0000002"],"withdraw":["REDU0000009"]}`)
    expect refused.status() == 409 and refused.text_at("code") == "not_listed"
    expect refused.text_at("error") == "REDU0000009 isn't on this line's lists"
    twice = `{"discharge":["REDU0000001"],"withdraw":["REDU0000001"]}`
    expect berth.send_lists("RED", twice).status() == 400
    expect berth.red.get(path).body == first

    expect planner().post(path, `{"withdraw":["REDU0000001"]}`).int_at("changes") == 1
    expect berth.red.get(path).int_at("discharge.size") == 0
  })
}

test "a new arrival plan can't contradict the lists" {
  with_server(() => {
    berth = Berth(usual_plan + ["discharge BLU1"])
    refused = planner().put("{berth.call}/arrival", plan.replace(`"BLU"`, `"RED"`))
    expect refused.text_at("code") == "not_in_plan"
  })
}

test "when two lines ask for one slot at once, only one gets it" {
  with_server(() => {
    (berth, lines) = (Berth(), ["RED", "BLU"])
    statuses = tasks.map_index(2, i => { berth.amend("load NEW{i} 100182 by {lines[i]}").status() })

    expect statuses.sorted() == [200, 409]
  })
}
