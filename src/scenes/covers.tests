// Whole calls of a ship with hatch covers.
import ../main { with_server }
import ./berth { Berth, left_open, p_and_s, rates_without_hatch, work_hold }
import ./clients { planner }

with main

const decked: List<Str> = [
  "arrives RED1 020202",
  "arrives BLU1 020282",
  "arrives BLU2 020482",
  "arrives GRN1 020182",
  "discharge RED1",
]

const clear_deck: List<Str> = ["off BLU1 020282", "off BLU2 020482"]

const restore_deck: List<Str> = ["on BLU1 020282", "on BLU2 020482"]

fn Berth.expect_only_cover_remains(self) {
  expect @tasks() == `[{"action":"close_cover","cover":"P"}]`
  expect @close().status() == 409 and @total("RED") == "100.00"
}

test "a line pays for the cover over its box, and for every box on that cover" {
  has_hatch_rate = each(true, false)
  with_server(() => {
    berth = Berth(p_and_s + decked + clear_deck + work_hold + restore_deck)
    if not has_hatch_rate {
      _ = planner().put("{berth.call}/lines/RED/rates", rates_without_hatch)
    }

    expect berth.reasons() == ["restow cargo", "restow cargo", "hatch cargo", "discharge list"]
    expect berth.jobs().json_at("jobs.2")
      == `{"kind":"hatch","cover":"P","lifts":[3,5],"is_complete":true,`
        + `"cause":{"payer":"line","line":"RED","reason":"cargo","for_container":"REDU0000001"}}`

    expect berth.close().status() == 204
    (total, amount) = if has_hatch_rate { ("601.00", "200.00") } else { ("401.00", "0.00") }
    expect berth.total("RED") == "{total} final"
    expect berth.invoice("RED").json_at("items.2")
      == `{"kind":"hatch","cover":"P","first_lift":3,"second_lift":5,`
        + `"reason":"cargo","for_container":"REDU0000001","amount":`
        + amount
        + "}"
  })
}

test "without covers, it pays only for the boxes in its own row" {
  with_server(() => {
    berth = Berth(decked + clear_deck + ["off RED1 020202"] + restore_deck)
    expect berth.close().status() == 204 and berth.total("RED") == "250.50 final"
  })
}

test "an open cover holds the call, and isn't billed until it's closed" {
  with_server(() => {
    berth = Berth(p_and_s + left_open)
    berth.expect_only_cover_remains()

    closing = berth.lift("close P")
    expect berth.total("RED") == "300.00"
    expect berth.clerk.get("{berth.call}/remaining").json_at("can_close") == "true"

    expect berth.note(closing, "void", by: berth.clerk).status() == 204
    berth.expect_only_cover_remains()
  })
}

test "lifts that contradict the covers are unexplained, and aren't billed" {
  with_server(() => {
    berth = Berth(p_and_s + decked + ["open Q", "close P", "open P", "off RED1 020202"])
    berth.play(clear_deck + ["off RED1 020202", "open P", "open P", "on BLU1 020282"])
    reply = berth.jobs()
    expect List.filled_by(
      reply.int_at("unexplained.size"),
      i => reply.text_at("unexplained.{i}.problem"),
    )
      == [
        "no_such_cover", "cover_closed", "under_another_box", "under_another_box", "cover_closed",
        "cover_open", "cover_open",
      ]
    expect reply.json_at("unexplained.0") == `{"lift":1,"cover":"Q","problem":"no_such_cover"}`
    for line in ["RED", "BLU", "GRN"] { expect berth.total(line) == "0.00" }
  })
}

test "the highest box under a cover pays for it, and of two in one tier, the first to be listed" {
  (slot, red, green) = each(("020404", "100.00", "450.50"), ("020402", "450.50", "100.00"))
  with_server(() => {
    berth = Berth(
      p_and_s + [
        "arrives RED1 020202",
        "arrives GRN1 {slot}"[..],
        "arrives BLU1 020282",
        "discharge RED1",
        "discharge GRN1",
        "off BLU1 020282",
        "open P",
        "off RED1 020202",
        "off GRN1 {slot}"[..],
        "close P",
        "on BLU1 020282",
      ]
    )
    expect berth.total("RED") == red and berth.total("GRN") == green
  })
}

test "reopening a hold is free if it was closed over listed work, and otherwise a late change" {
  is_listed_first = each(true, false)
  with_server(() => {
    berth = Berth(p_and_s + ["arrives RED1 020202", "arrives RED2 020402", "discharge RED1"])
    if is_listed_first { berth.play(["discharge RED2"]) }
    berth.play(["load BLU1 020282"] + work_hold + ["on BLU1 020282"])
    if not is_listed_first { berth.play(["discharge RED2"]) }
    berth.play(["off BLU1 020282", "open P", "off RED2 020402", "close P", "on BLU1 020282"])

    (reason, red) = if is_listed_first {
      ("covered_work", "400.00")
    } else {
      ("late_change", "750.50")
    }

    expect berth.reasons()[3..5] == ["restow {reason}", "hatch {reason}"]
    expect berth.total("RED") == red and berth.total("BLU") == "110.00"
  })
}

test "a needless hatch job begins the work, and marks free hatch jobs as they do restows" {
  (marked, red) = each((6, "250.50"), (5, "0.00"))
  with_server(() => {
    berth = Berth(p_and_s + ["arrives RED1 020202", "arrives BLU2 020482", "open S", "close S"])
    berth.play(["discharge RED1", "off BLU2 020482"] + work_hold + ["on BLU2 020482"])
    expect berth.reasons()
      == ["hatch no_need", "restow late_change", "hatch late_change", "discharge list"]
    expect berth.total("RED") == "450.50"

    expect berth.note(marked, "mistake").status() == 204
    expect berth.total("RED") == red
  })
}

test "a load pays for a box on the far end of its cover, but not for one in the next bay" {
  with_server(() => {
    berth = Berth(
      p_and_s + [
        "arrives BLU1 010472",
        "arrives BLU2 050282",
        "load RED1 030202",
        "off BLU1 010472",
        "off BLU2 050282",
        "open P",
        "on RED1 030202",
        "close P",
        "on BLU1 010472",
        "on BLU2 050282",
      ]
    )
    expect berth.reasons() == ["restow cargo", "restow no_need", "hatch cargo", "load list"]
    expect berth.total("RED") == "460.50"
  })
}

test "a 40-foot box in any tier of the hold joins both of its covers to the work under it" {
  slot = each("020268", "020269")
  with_server(() => {
    berth = Berth([
      "cover P 1 2,4",
      "cover Q 3 2,4",
      "arrives RED1 030202",
      "arrives BLU1 {slot}"[..],
      "arrives BLU2 010482",
      "discharge RED1",
      "off BLU2 010482",
      "open P",
      "open Q",
      "off BLU1 {slot}"[..],
      "off RED1 030202",
      "on BLU1 {slot}"[..],
      "close P",
      "close Q",
      "on BLU2 010482",
    ])
    expect berth.close().status() == 204 and berth.total("RED") == "801.00 final"
  })
}

test "a plan that drops a cover leaves its lifts unexplained, until they're voided" {
  with_server(() => {
    berth = Berth(p_and_s + left_open + ["close P"])
    expect berth.send_plan(["arrives RED1 020202"]).status() == 204
    expect berth.total("RED") == "100.00"
    for number in [1, 3] {
      expect berth.jobs().text_at("unexplained.0.problem") == "no_such_cover"
      expect berth.close().status() == 409
      expect berth.note(number, "void", by: berth.clerk).status() == 204
    }

    expect berth.close().status() == 204
  })
}
