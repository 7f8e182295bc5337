// Recording lifts, and voiding and marking them.
import tasks
import server/scenarios { anonymous, wait }
import ../main { with_server }
import ./berth { Berth, lift_body, open_call, red1_under_p, shifted_twice, stack, usual_plan, why }
import ./clients { add_clerk, is_allowed, planner }

with main

// ## Recording

test "a lift goes somewhere, at a time during the call, and is recorded by staff" {
  with_server(() => {
    berth = Berth()
    path = "{berth.call}/lifts"
    wait(1h)
    expect berth.red.post(path, lift_body("off RED2 060182")).status() == 403
    expect berth.red.get(path).status() == 403
    for refused in [
      `{"crane":"QC1","container":"REDU0000002"}`,
      lift_body("shift RED2 060182 060182"),
      lift_body("off RED2 060182", Clock.now() - 2h),
      lift_body("off RED2 060182", Clock.now() + 2m),
    ] {
      expect berth.clerk.post(path, refused).status() == 400
    }

    unknown = berth.clerk.post("/calls/99/lifts", lift_body("off RED2 060182"))
    expect unknown.status() == 404
    expect berth.lift("off RED2 060182", Clock.now() - 30m) == 1
    expect berth.clerk.get(path).text_at("items.0.from") == "060182"
  })
}

test "a lift is wholly a cover's or wholly a box's" {
  with_server(() => {
    berth = Berth()
    for fields in [
      `"cover":"P","move":"open","container":"REDU0000001"`,
      `"cover":"P","move":"open","from":"020202"`,
      `"cover":"P","move":"close","to":"020202"`,
      `"container":"REDU0000001","from":"020202","move":"open"`,
      `"container":"REDU0000001","from":"020202","cover":"P"`,
      `"cover":"P"`,
      `"move":"open"`,
      `"from":"020202"`,
      `"cover":"P","move":"lift"`,
      `"cover":"p","move":"open"`,
    ] {
      expect berth.clerk.post("{berth.call}/lifts", `{"crane":"QC1",` + fields + "}").status()
        == 400
    }

    expect is_allowed(
      "insert into lift values (1, 1, now(), 'Q', null, null, null, 1, 1, 'P', 'open')"
    )
    expect not is_allowed("insert into lift values (1, 2, now(), 'Q', null, null, null, 1, 2, 'P')")
    expect not is_allowed("insert into lift values (1, 2, now(), 'Q', null, null, '020202', 1, 2)")
    expect not is_allowed("insert into lift values (1, 2, now(), 'Q', 'C', null, null, 1, 2)")
    expect not is_allowed(
      "insert into lift values (1, 2, now(), 'Q', 'C', null, null, 1, 2, 'P', 'open')"
    )
  })
}

test "a cover's lift is numbered, timed and listed with the boxes'" {
  with_server(() => {
    berth = Berth(red1_under_p)
    path = "{berth.call}/lifts"
    wait(1h)
    expect berth.red.post(path, lift_body("open P")).status() == 403
    for at in [Clock.now() - 2h, Clock.now() + 2m] {
      expect berth.clerk.post(path, lift_body("open P", at)).status() == 400
    }

    expect berth.lift("off RED1 020202") == 1
    expect berth.jobs().text_at("unexplained.0.problem") == "cover_closed"
    expect berth.lift("open P", Clock.now() - 5m) == 2
    expect berth.jobs().int_at("unexplained.size") == 0
    expect berth.clerk.get(path)
      .json_at("items.1")
      .ends_with(`"crane":"QC1","cover":"P","move":"open","recorded_by":2}`)
  })
}

test "a closed call's lifts come in pages, and need a token as the health check doesn't" {
  with_server(() => {
    berth = Berth(shifted_twice)
    expect berth.close().status() == 204
    path = "{berth.call}/lifts"
    first = berth.clerk.get("{path}?limit=2")
    expect first.int_at("items.size") == 2
    expect first.int_at("items.0.number") == 1 and first.int_at("items.1.number") == 2
    rest = berth.clerk.get("{path}?after={first.text_at("next")}")
    expect rest.int_at("items.size") == 1 and rest.int_at("items.0.number") == 3

    expect anonymous().get(path).status() == 401 and anonymous().get("/healthz").status() == 200
  })
}

test "cranes that record at once each get a number of their own" {
  with_server(() => {
    berth = Berth()
    numbers = tasks.map_index(4, i => berth.lift("on NEW{i} 100{i}82"))
    expect numbers.sorted() == [1, 2, 3, 4]
  })
}

test "a lift and a change that have the same time go in the order that they were recorded" {
  is_listed_first = each(false, true)
  with_server(() => {
    berth = Berth(usual_plan + ["discharge RED2"])

    // Changes and lifts get this time until the clock catches up with it.
    expect is_allowed("update call set last_entry_at = now() + interval '1 hour'")
    if is_listed_first { _ = berth.amend("discharge RED1") }
    expect berth.lift("off BLU1 020184") == 1
    if not is_listed_first { _ = berth.amend("discharge RED1") }
    expect berth.jobs().text_at("jobs.0.cause.payer")
      == if is_listed_first { "line" } else { "terminal" }
  })
}

test "a lift from a fast clock comes before whatever is recorded after it" {
  with_server(() => {
    berth = Berth()
    _ = berth.lift("off BLU1 020184", Clock.now() + 40s)
    wait(10s)
    berth.play(["discharge RED1", "off RED1 020182"])
    expect berth.jobs().json_at("jobs.0.cause") == `{"payer":"terminal","reason":"no_need"}`
    expect berth.jobs().int_at("unexplained.size") == 0
  })
}

test "a retry doesn't record a lift twice, even if a reply is lost" {
  with_server(() => {
    (clerk, path) = (add_clerk().with_header("idempotency-key", "k"), "{open_call([])}/lifts")
    body = lift_body("on NEW1 100182")
    _ = simulate(only: [:lost_reply], () => clerk.post(path, body))
    expect clerk.post(path, body).status() == 201
    expect clerk.get(path).int_at("items.size") == 1
  })
}

test "an unexplained lift is cleared by recording the missing one, or by voiding it" {
  with_server(() => {
    berth = Berth(usual_plan + ["discharge RED1"])
    wait(10m)
    berth.play(["off RED1 020182"])
    mistyped = berth.lift("off RED9 060182")
    expect berth.jobs().int_at("unexplained.size") == 2 and berth.jobs().int_at("jobs.size") == 0
    expect berth.jobs().text_at("unexplained.0.problem") == "under_another_box"

    _ = berth.lift("off BLU1 020184", Clock.now() - 5m)
    _ = berth.note(mistyped, "void", by: berth.clerk)
    expect berth.jobs().int_at("unexplained.size") == 0 and berth.jobs().int_at("jobs.size") == 2
  })
}

// ## Voids and marks

test "a voided lift stays on record, with who voided it and why" {
  with_server(() => {
    berth = Berth()
    number = berth.lift("off RED2 060182")
    expect berth.clerk.post("{berth.call}/lifts/{number}/void", `{"reason":" "}`).status() == 400
    expect berth.note(99, "void", by: berth.clerk).status() == 404
    expect berth.note(number, "void", by: berth.clerk).status() == 204

    notes = berth.clerk.get("{berth.call}/notes")
    expect notes.text_at("items.0.reason") == "as the foreman says"
    expect notes.int_at("items.0.recorded_by") == 2
    expect berth.clerk.get("{berth.call}/lifts").int_at("items.size") == 1
  })
}

test "a lift that's voided or marked twice keeps the first note" {
  kind = each("void", "mistake")
  with_server(() => {
    berth = Berth()
    path = "{berth.call}/lifts/{berth.lift("off RED2 060182")}/{kind}"
    for body in [why, `{"reason":"again"}`] { expect planner().post(path, body).status() == 204 }
    notes = berth.clerk.get("{berth.call}/notes")
    expect notes.int_at("items.size") == 1 and notes.text_at("items.0.reason") != "again"
  })
}

test "only a planner voids a marked lift, and one that's recorded again has to be marked again" {
  with_server(() => {
    berth = Berth(["arrives RED1 020182", "discharge RED1"])
    wait(1m)
    at = Clock.now()
    expect berth.note(berth.lift("off RED1 020182", at), "mistake").status() == 204
    wait(1m)
    berth.play(["withdraw RED1", "on RED1 020182"])

    refused = berth.note(1, "void", by: berth.clerk)
    expect refused.status() == 409 and berth.total("RED") == "0.00"
    expect refused.text_at("error") == "only a planner may void a lift that's marked as a mistake"

    expect berth.note(1, "void").status() == 204
    expect berth.lift("off RED1 020182", at) == 3 and berth.total("RED") == "210.00"
    expect berth.note(1, "mistake").status() == 409
    expect berth.note(3, "mistake").status() == 204 and berth.total("RED") == "0.00"
  })
}

test "once a planner has marked a lift and voided it, it takes no more notes" {
  with_server(() => {
    berth = Berth(stack + ["off BLU1 020184"])
    for kind in ["mistake", "void"] { expect berth.note(1, kind).status() == 204 }

    (voided, marked) = (berth.note(1, "void", by: berth.clerk), berth.note(1, "mistake"))
    expect voided.status() == 409 and voided.text_at("code") == "lift_marked"
    expect marked.status() == 409 and marked.text_at("code") == "lift_voided"
    expect berth.note(1, "void").status() == 204
    expect berth.clerk.get("{berth.call}/notes").int_at("items.size") == 2
  })
}

test "if a clerk voids a lift as a planner marks it, just one of the two is accepted" {
  with_server(() => {
    berth = Berth()
    (number, voider) = (berth.dig_out(), each(0, 1))
    statuses = simulate(only: [], () => tasks.map_index(2, i => {
      (kind, by) = if i == voider { ("void", berth.clerk) } else { ("mistake", planner()) }
      berth.note(number, kind, by).status()
    }))

    expect statuses.sorted() == [204, 409]
    notes = berth.clerk.get("{berth.call}/notes")
    expect notes.int_at("items.size") == 1
    expect notes.text_at("items.0.kind")
      == if statuses[voider] == 204 { "voided" } else { "mistake" }
  })
}
