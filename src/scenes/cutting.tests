// Cutting a call, which gives up its undone work and closes it.
import tasks
import server/db
import server/scenarios { Reply }
import server/test_db
import ../main { with_server }
import ../story
import ./berth { Berth, left_open, lift_body, red1_listed, usual_plan }
import ./clients { planner }

with main

// Each entry's line, action and box.
fn withdrawn_in(reply: Reply) -> List<Text> {
  expect reply.status() == 200
  List.filled_by(reply.int_at("withdrawn.size"), i => {
    box = story.short_name(reply.text_at("withdrawn.{i}.container"))
    "{reply.text_at("withdrawn.{i}.line")} {reply.text_at("withdrawn.{i}.action")} {box}"
  })
}

fn Berth.expect_cut_refused(self) {
  before = @record()
  refused = @cut()
  expect refused.status() == 409 and refused.text_at("code") == "work_remains"
  expect @record() == before
}

fn count_withdrawals() -> Int {
  test_db.rows("select number from list_change where action = 'withdraw'").size
}

const two_loads: List<Str> = ["load RED1 020182", "load RED2 060182"]

test "a cut withdraws every line's undone work, and closes the call" {
  with_server(() => {
    berth = Berth(["arrives RED1 020182", "arrives RED2 020282"])
    berth.play(["discharge RED1", "discharge RED2", "load RED3 060182"])
    expect berth.amend("load BLU1 100182").status() == 200
    berth.play(["off RED1 020182"])

    reply = berth.cut()
    expect reply.status() == 200
    expect reply.body
      == `{"withdrawn":[{"line":"BLU","container":"BLUU0000001","action":"load"},`
        + `{"line":"RED","container":"REDU0000002","action":"discharge"},`
        + `{"line":"RED","container":"REDU0000003","action":"load"}]}`
    expect berth.red.get(berth.call).json_at("closed_at") != "null"
    expect berth.clerk.get("{berth.call}/remaining").body
      == `{"can_close":true,"tasks":[],"unexplained":[]}`
    expect berth.red.get("{berth.call}/lines/RED/lists").body
      == `{"discharge":["REDU0000001"],"load":[]}`
    expect berth.blue.get("{berth.call}/lines/BLU/lists").body == `{"discharge":[],"load":[]}`
    expect berth.total("RED") == "100.00 final" and berth.total("BLU") == "0.00 final"
    expect test_db.rows(
      "select number from list_change where action = 'withdraw' and recorded_by = 1"
    ).size == 3
  })
}

test "a line still pays for a shift that made way for what was cut" {
  with_server(() => {
    berth = Berth(red1_listed + ["shift BLU1 020184 020282"])
    expect withdrawn_in(berth.cut()) == ["RED discharge RED1"]
    expect berth.total("RED") == "60.00 final"
  })
}

test "a cut gives up the work that's left in a hold, once its cover is closed" {
  with_server(() => {
    berth = Berth(["cover P 2 2,4", "arrives RED2 020402", "discharge RED2"] + left_open)
    berth.expect_cut_refused()
    berth.play(["close P"])
    expect withdrawn_in(berth.cut()) == ["RED discharge RED2"]
    expect berth.total("RED") == "300.00 final"
  })
}

test "a cut waits for a box that was loaded into the wrong slot" {
  with_server(() => {
    berth = Berth(two_loads + ["on RED1 020282"])
    berth.expect_cut_refused()
    expect berth.red.get("{berth.call}/lines/RED/lists").text_at("load.1.container")
      == "REDU0000002"
    berth.play(["shift RED1 020282 020182"])
    expect withdrawn_in(berth.cut()) == ["RED load RED2"]
    expect berth.total("RED") == "110.00 final"
  })
}

test "a cut waits for a box that was loaded and then withdrawn" {
  with_server(() => {
    berth = Berth(two_loads + ["on RED1 020182", "withdraw RED1"])
    berth.expect_cut_refused()
    berth.play(["off RED1 020182"])
    expect withdrawn_in(berth.cut()) == ["RED load RED2"]
    expect berth.total("RED") == "210.00 final"
  })
}

test "a spoiled load stays listed after a cut, and is free" {
  with_server(() => {
    berth = Berth(two_loads + ["on RED1 020282", "off RED1 020282"])
    expect berth.leave_ashore("RED1").status() == 204
    expect withdrawn_in(berth.cut()) == ["RED load RED2"]
    expect berth.red.get("{berth.call}/lines/RED/lists").body
      == `{"discharge":[],"load":[{"container":"REDU0000001","slot":"020182"}]}`
    expect berth.total("RED") == "0.00 final"
  })
}

test "a cut gives up a load that's listed again, and the first load and its undoing are billed" {
  with_server(() => {
    berth = Berth([
      "load RED1 020182", "on RED1 020182", "withdraw RED1", "off RED1 020182", "load RED1 020182",
    ])
    expect withdrawn_in(berth.cut()) == ["RED load RED1"]
    expect berth.reasons() == ["load list", "discharge late_change"]
    expect berth.total("RED") == "210.00 final"
  })
}

test "a cut waits for a discharged box that was put on again, and doesn't bill that as a load" {
  with_server(() => {
    berth = Berth(["arrives RED1 020182", "discharge RED1", "off RED1 020182", "on RED1 020182"])
    berth.expect_cut_refused()
    berth.play(["off RED1 020182"])
    expect withdrawn_in(berth.cut()) == [] and berth.total("RED") == "100.00 final"
  })
}

test "a cut waits for an unexplained lift" {
  with_server(() => {
    berth = Berth(["arrives RED1 020182", "discharge RED1", "off RED1 020282"])
    berth.expect_cut_refused()
    expect berth.note(1, "void", by: berth.clerk).status() == 204
    expect withdrawn_in(berth.cut()) == ["RED discharge RED1"]
    expect berth.total("RED") == "0.00 final"
  })
}

test "a cut waits for a box on the quay to be put back, or to be left ashore by decision" {
  is_put_back = each(true, false)
  with_server(() => {
    berth = Berth(red1_listed + ["off BLU1 020184"])
    berth.expect_cut_refused()
    if is_put_back {
      berth.play(["on BLU1 020184"])
    } else {
      expect berth.leave_ashore("BLU1").status() == 204
    }

    expect withdrawn_in(berth.cut()) == ["RED discharge RED1"]
    expect berth.total("RED") == if is_put_back { "150.50 final" } else { "100.00 final" }
  })
}

test "only a planner cuts a call, and only once" {
  with_server(() => {
    berth = Berth(usual_plan + ["discharge RED2", "off RED2 060182"])
    for client in [berth.clerk, berth.red] { expect berth.cut(by: client).status() == 403 }
    expect planner().post("/calls/99/cut", "").status() == 404
    expect berth.cut().body == `{"withdrawn":[]}` and berth.total("RED") == "100.00 final"
    expect berth.cut().status() == 409
  })
}

test "a cut ignores its body, though a lift with an unknown field is refused" {
  with_server(() => {
    berth = Berth(red1_listed)
    lift = lift_body("off BLU1 020184").replace("}", `,"dry_run":true}`)
    expect berth.clerk.post("{berth.call}/lifts", lift).status() == 400

    reply = planner().post("{berth.call}/cut", `{"dry_run":true}`)
    expect withdrawn_in(reply) == ["RED discharge RED1"]
    expect berth.red.get(berth.call).json_at("closed_at") != "null"
  })
}

test "what a crane and an agent write during a cut comes wholly before it, or is refused" {
  set_time_limit(120s)
  first = each(0..4)
  with_server(() => {
    berth = Berth(["arrives RED1 020182", "discharge RED1", "load RED2 060182"])
    replies = simulate(only: [], () => tasks.map_index(4, i => match (first + i) % 4 {
      0 => berth.send_lift("off RED1 020182")
      1 => berth.amend("load BLU1 100182")
      else => berth.cut()
    }))

    [lift, amendment, cut, other_cut] =
      List.filled_by(4, i => replies[(4 + i - first) % 4]) else panic("there are four")
    expect [cut.status(), other_cut.status()].sorted() == [200, 409]
    var expected = List<Text>()
    if amendment.status() == 200 {
      expected.push("BLU load BLU1")
    } else {
      expect amendment.text_at("code") == "call_closed"
    }

    if lift.status() != 201 {
      expect lift.text_at("code") == "call_closed"
      expected.push("RED discharge RED1")
    }

    expect withdrawn_in(if cut.status() == 200 { cut } else { other_cut })
      == expected + ["RED load RED2"]
    expect berth.tasks() == "[]" and berth.total("BLU") == "0.00 final"
    expect berth.total("RED") == if lift.status() == 201 { "100.00 final" } else { "0.00 final" }
  })
}

test "if a box is lifted off during a cut, just one of the two is accepted" {
  with_server(() => {
    berth = Berth(red1_listed)
    was_cut = berth.race_lift("off BLU1 020184", success: 200, () => berth.cut())
    expect count_withdrawals() == Int(was_cut)
  })
}

test "whatever fails during a cut, it's whole or not at all, and a retry is told what was cut" {
  set_time_limit(5m)
  with_server(() => {
    berth = Berth(red1_listed + ["load BLU2 060182", "shift BLU1 020184 020282"])
    cutter = planner().with_header("idempotency-key", "cut")
    _ = simulate(() => berth.cut(by: cutter))
    stored = test_db.rows("""
      select closed_at from call
      where (closed_at is not null) = exists (select from invoice_item)
        and (select count(*) from list_change) = case when closed_at is null then 2 else 4 end
      """)
    expect stored.size == 1

    expect withdrawn_in(berth.cut(by: cutter)) == ["BLU load BLU2", "RED discharge RED1"]
    expect count_withdrawals() == 2 and berth.total("RED") == "60.00 final"
  })
}

test "a cut that fails at its last step withdraws nothing" {
  with_server(() => {
    berth = Berth(red1_listed + ["shift BLU1 020184 020282"])
    with db.Pool = db.new_pool(), db.Db = test_db.of_scene() {
      _ = db.execute("alter table call add constraint stays_open check (closed_at is null)")
    }

    before = berth.record()
    expect berth.cut().status() == 400
    expect berth.record() == before
  })
}
