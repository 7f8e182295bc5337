// Closing a call.
import server/scenarios { kill, start }
import ../main { with_server }
import ./berth {
  Berth, decision_body, lift_body, open_call, plan_body, rates, red1_under_p, usual_plan, why,
}
import ./clients { planner }

with main

test "closing makes the drafts final, and nothing changes afterward" {
  with_server(() => {
    berth = Berth()
    number = berth.dig_out()
    berth.put_back()
    drafts = planner().get("{berth.call}/invoices")
    expect drafts.int_at("invoices.size") == 2 and drafts.json_at("invoices.1.total") == "250.50"
    expect berth.close().status() == 204
    kill()
    start([])

    for (method, path, body) in [
      ("POST", "close", ""),
      ("POST", "cut", ""),
      ("PUT", "arrival", plan_body(usual_plan)[..]),
      ("PUT", "lines/RED/rates", rates),
      ("POST", "lines/RED/lists", `{"discharge":["REDU0000002"]}`),
      ("POST", "lifts", lift_body("off RED2 060182")[..]),
      ("POST", "lifts/{number}/void"[..], why),
      ("POST", "lifts/{number}/mistake"[..], why),
      ("POST", "left-ashore", decision_body("BLUU0000001")[..]),
    ] {
      expect planner().call(method, "{berth.call}/{path}", body).text_at("code") == "call_closed"
    }

    expect planner().get("{berth.call}/invoices").body
      == drafts.body.replace(`"is_final":false`, `"is_final":true`)
    expect berth.total("RED") == "250.50 final"
    expect berth.invoice("BLU").int_at("items.size") == 0
    expect berth.red.get("{berth.call}/invoices").status() == 403
  })
}

test "closing ignores its body" {
  with_server(() => {
    call = open_call([])
    expect planner().post("{call}/close", `{"dry_run":true}`).status() == 204
    expect planner().get(call).json_at("closed_at") != "null"
  })
}

test "if a box is lifted off as the call closes, just one of the two is accepted" {
  with_server(() => {
    berth = Berth()
    _ = berth.race_lift("off BLU1 020184", success: 204, () => berth.close())
  })
}

test "if a cover is opened as the call closes, just one of the two is accepted" {
  with_server(() => {
    berth = Berth(red1_under_p)
    _ = berth.race_lift("open P", success: 204, () => berth.close())
  })
}

test "whatever fails as a call closes, a retry leaves it closed with each job billed once" {
  set_time_limit(5m)
  with_server(() => {
    berth = Berth()
    _ = berth.dig_out()
    berth.put_back()
    closer = planner().with_header("idempotency-key", "close")
    _ = simulate(() => closer.post("{berth.call}/close", ""))
    expect closer.post("{berth.call}/close", "").status() == 204

    expect berth.total("RED") == "250.50 final"
  })
}
