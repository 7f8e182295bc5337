// Jobs and draft invoices.
import ../main { with_server }
import ./berth { Berth, plan_body, rates, shifted_twice, usual_plan, why }
import ./clients { planner }

with main

test "staff see each job with its lifts and its cause" {
  with_server(() => {
    berth = Berth()
    _ = berth.dig_out()
    expect berth.jobs().json_at("jobs.0.is_complete") == "false"
    berth.put_back()
    expect berth.jobs().json_at("jobs.0")
      == `{"kind":"restow","container":"BLUU0000001","lifts":[1,3],"is_complete":true,`
        + `"cause":{"payer":"line","line":"RED","reason":"cargo","for_container":"REDU0000001"}}`

    berth.play(["shift RED2 060182 060282"])
    expect berth.jobs().json_at("jobs.2.cause") == `{"payer":"terminal","reason":"no_need"}`
    expect berth.red.get("{berth.call}/jobs").status() == 403
  })
}

test "a line sees its own invoice grow, at its own rates" {
  with_server(() => {
    berth = Berth()
    _ = planner().put("{berth.call}/lines/BLU/rates", rates.replace("150.50", "999"))
    _ = berth.dig_out()
    expect berth.total("RED") == "100.00"
    berth.put_back()

    path = "{berth.call}/lines/RED/invoice"
    expect berth.red.get(path).json_at("total") == "250.50"
    expect berth.red.get(path).json_at("items.0")
      == `{"kind":"restow","container":"BLUU0000001","first_lift":1,"second_lift":3,`
        + `"reason":"cargo","for_container":"REDU0000001","amount":150.50}`
    expect berth.invoice("BLU").body == `{"line":"BLU","is_final":false,"total":0.00,"items":[]}`
    for client in [berth.blue, berth.clerk] { expect client.get(path).status() == 403 }
  })
}

test "a line pays for the shift that reaches its box, but not for shifting that box back" {
  with_server(() => {
    berth = Berth(shifted_twice)
    expect berth.close().status() == 204
    expect berth.reasons() == ["shift cargo", "discharge list", "shift no_need"]
    expect berth.total("RED") == "160.00 final" and berth.total("BLU") == "0.00 final"
  })
}

test "a discharge is paid by the line that listed it, though the plan had the wrong owner" {
  with_server(() => {
    berth = Berth(["arrives RED1 020182", "discharge RED1", "off RED1 020182", "withdraw RED1"])
    corrected = plan_body(["arrives RED1 020182"]).replace(`"RED"`, `"BLU"`)
    expect planner().put("{berth.call}/arrival", corrected).status() == 204
    berth.play(["discharge RED1 by BLU"])
    expect berth.close().status() == 204
    expect berth.total("RED") == "100.00 final" and berth.total("BLU") == "0.00 final"
  })
}

test "a job that a planner puts down to the terminal leaves the invoice" {
  with_server(() => {
    berth = Berth()
    path = "{berth.call}/lifts/{berth.dig_out()}/mistake"
    berth.put_back()
    for client in [berth.clerk, berth.red] { expect client.post(path, why).status() == 403 }
    expect planner().post(path, why).status() == 204
    expect berth.total("RED") == "100.00"
  })
}

test "putting a mistake right is free, whether it's marked before or afterward" {
  is_marked_first = each(true, false)
  with_server(() => {
    berth = Berth(usual_plan + ["discharge RED2"])
    mark = "{berth.call}/lifts/{berth.lift("off RED2 060182")}/mistake"
    if is_marked_first { expect planner().post(mark, why).status() == 204 }
    berth.play(["withdraw RED2", "on RED2 060182"])
    if not is_marked_first {
      expect berth.total("RED") == "210.00"
      expect planner().post(mark, why).status() == 204
    }

    expect berth.total("RED") == "0.00"
    expect berth.jobs().json_at("jobs.0.cause") == `{"payer":"terminal","reason":"admitted"}`
    expect berth.jobs().json_at("jobs.1.cause") == `{"payer":"terminal","reason":"put_right"}`
  })
}

// ## A box that was missing from the plan

// RED lists GRN1, which is really aboard, and BLU lists the box under it.
const crossed_lists: List<Str> = ["load GRN1 100182 by RED", "discharge BLU1"]

fn Berth.close_with_grn1_in(self, arrivals: [Str]) {
  @play(["withdraw GRN1 by RED"])
  expect @send_plan(arrivals + ["arrives GRN1 020184"]).status() == 204
  expect @close().status() == 204
}

test "once the plan has a box, the line that had listed it for loading doesn't pay to restow it" {
  with_server(() => {
    arrivals: List<Str> = ["arrives BLU1 020182"]
    berth = Berth(arrivals + crossed_lists)
    berth.play(["off GRN1 020184", "off BLU1 020182", "on GRN1 020182"])
    berth.close_with_grn1_in(arrivals)
    expect berth.total("BLU") == "250.50 final" and berth.total("RED") == "0.00 final"
  })
}

test "nor to reach it, but it does pay for clearing the slot that it asked for" {
  with_server(() => {
    arrivals: List<Str> = ["arrives BLU1 020182", "arrives GRN2 020186", "arrives BLU2 100182"]
    berth = Berth(arrivals + crossed_lists + ["shift BLU2 100182 100282"])
    berth.play(["off GRN2 020186", "off GRN1 020184", "off BLU1 020182"])
    berth.play(["on GRN1 020182", "on GRN2 020184"])
    berth.close_with_grn1_in(arrivals)
    expect berth.total("BLU") == "401.00 final" and berth.total("RED") == "60.00 final"
  })
}
