// Closing a call.
import tasks
import server/scenarios { kill, start }
import ../main { with_server }
import ./berth { Berth, leave_blue, lift_body, plan_body, rates, red1_under_p, usual_plan, why }
import ./clients { planner }

with main

test "closing makes the drafts final, and nothing changes afterward" {
  with_server(() => {
    berth = Berth()
    number = berth.dig_out()
    berth.put_back()
    drafts = planner().get("{berth.call}/invoices")
    expect drafts.int_at("invoices.size") == 2 and drafts.json_at("invoices.1.total") == "250.50"
    expect berth.close().status() == 204
    kill()
    start([])

    for (method, path, body) in [
      ("POST", "close", ""),
      ("POST", "cut", ""),
      ("PUT", "arrival", plan_body(usual_plan)[..]),
      ("PUT", "lines/RED/rates", rates),
      ("POST", "lines/RED/lists", `{"discharge":["REDU0000002"]}`),
      ("POST", "lifts", lift_body("off RED2 060182")[..]),
      ("POST", "lifts/{number}/void"[..], why),
      ("POST", "lifts/{number}/mistake"[..], why),
      ("POST", "left-ashore", leave_blue),
    ] {
      expect planner().call(method, "{berth.call}/{path}", body).text_at("code") == "call_closed"
    }

    expect planner().get("{berth.call}/invoices").body
      == drafts.body.replace(`"is_final":false`, `"is_final":true`)
    expect berth.invoice("RED").json_at("total") == "250.50"
    expect berth.invoice("BLU").int_at("items.size") == 0
    expect berth.red.get("{berth.call}/invoices").status() == 403
  })
}

test "if a box is lifted off as the call closes, just one of the two is accepted" {
  with_server(() => {
    berth = Berth()
    body = lift_body("off BLU1 020184")
    closer = each(0, 1)
    statuses = simulate(only: [], () => tasks.map_index(2, i => {
      reply = if i == closer { berth.close() } else { berth.clerk.post("{berth.call}/lifts", body) }
      reply.status()
    }))

    expect statuses.sorted() == [201, 409] or statuses.sorted() == [204, 409]
  })
}

test "if a cover is opened as the call closes, just one of the two is accepted" {
  with_server(() => {
    berth = Berth(red1_under_p)
    (body, closer) = (lift_body("open P"), each(0, 1))
    statuses = simulate(only: [], () => tasks.map_index(2, i => {
      reply = if i == closer { berth.close() } else { berth.clerk.post("{berth.call}/lifts", body) }
      reply.status()
    }))

    expect statuses.sorted() == [201, 409] or statuses.sorted() == [204, 409]
  })
}

test "whatever fails as a call closes, a retry leaves it closed with each job billed once" {
  set_time_limit(5m)
  with_server(() => {
    berth = Berth()
    _ = berth.dig_out()
    berth.put_back()
    closer = planner().with_header("idempotency-key", "close")
    _ = simulate(() => closer.post("{berth.call}/close", ""))
    expect closer.post("{berth.call}/close", "").status() == 204

    invoice = berth.invoice("RED")
    expect invoice.json_at("is_final") == "true" and invoice.json_at("total") == "250.50"
  })
}
