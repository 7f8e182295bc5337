// Stories of a ship with hatch covers.
import ./replay { Outcome }
import ./ship { Problem }
import ./story

// P and S lie side by side, and Q lies end to end with P.
const covers: List<Str> = ["cover P 2 2,4", "cover S 2 1,3", "cover Q 6 2,4"]

fn outcome_after(steps: [Str]) -> Outcome { story.history(covers + steps).replay() }

fn causes_among_covers(steps: [Str]) -> List<Text> { story.causes_after(covers + steps) }

// ## Lifts

test "opening a cover and next closing it are one job, which holds the ship until it ends" {
  steps: List<Str> = ["open P", "open S", "close P", "open P", "close S"]
  expect causes_among_covers(steps)
    == ["hatch P 1+3: no_need", "hatch S 2+5: no_need", "hatch P 4...: no_need"]
  expect outcome_after(steps).tasks == [Task { action: :close_cover, cover: "P" }]
  expect outcome_after(steps + ["close P"]).can_close()
}

test "a lift that contradicts the covers gets the first problem that fits, and moves nothing" {
  start: List<Str> = [
    "arrives RED1 020102",
    "arrives RED2 020104",
    "arrives RED3 040202",
    "arrives BLU1 030370",
    "open P",
  ]
  (step, problem) = each(
    ("open T", Problem.no_such_cover),
    ("close T", Problem.no_such_cover),
    ("close S", Problem.cover_closed),
    ("off RED2 020104", Problem.cover_closed),
    ("off RED3 040202", Problem.cover_closed),
    ("on RED4 010169", Problem.cover_closed),
    ("shift RED2 020104 020402", Problem.cover_closed),
    ("shift RED2 020104 020482", Problem.cover_closed),
    ("open P", Problem.cover_open),
    ("on RED4 010470", Problem.cover_open),
    ("shift BLU1 030370 040482", Problem.cover_open),
    ("open S", Problem.under_another_box),
    ("off RED1 020102", Problem.under_another_box),
    ("off RED2 020106", Problem.not_in_that_slot),
    ("on RED2 020482", Problem.already_aboard),
    ("shift RED2 020104 040202", Problem.slot_occupied),
  )
  (before, after) = (outcome_after(start), outcome_after(start + [step]))
  expect after.unexplained.map(found => (found.lift, found.problem)) == [(2, problem)]
  expect after.jobs == before.jobs and after.tasks == before.tasks
}

// ## Who pays for a cover

const in_hold: List<Str> = ["arrives RED1 020202", "discharge RED1"]

test "the line whose box or slot is under a cover pays for it" {
  expect causes_among_covers(in_hold + ["load BLU1 030302", "open P", "open S", "open Q"])
    == ["hatch P 1...: RED cargo RED1", "hatch S 2...: BLU cargo BLU1", "hatch Q 3...: no_need"]
}

test "so does a line whose box is pinned by a 40-foot box that reaches under it" {
  pinning = each("arrives BLU1 040204", "arrives BLU1 040269")
  steps = ["arrives RED1 050202", pinning, "discharge RED1", "open P"]
  expect causes_among_covers(steps) == ["hatch P 1...: RED cargo RED1"]
}

test "work on a cover doesn't need it opened" {
  expect causes_among_covers(["load RED1 020282", "open P"]) == ["hatch P 1...: no_need"]
}

test "a box goes ahead of a slot, then the highest tier in any row, and then the first entry" {
  (rival, payer) = each(
    ("arrives GRN1 020404,discharge GRN1", "GRN cargo GRN1"),
    ("arrives GRN1 020402,discharge GRN1", "RED cargo RED1"),
    ("load GRN1 020408", "RED cargo RED1"),
  )
  expect causes_among_covers(in_hold + rival.split(',').list() + ["open P"])
    == ["hatch P 1...: {payer}"]
}

test "a cover's lift can be the call's first, unless it's unexplained" {
  expect causes_among_covers(["open S"] + in_hold + ["open P"])[1]
    == "hatch P 2...: RED late_change RED1"
  job = outcome_after(["close S"] + in_hold + ["open P"]).jobs[0]
  expect story.describe_cause(job.cause) == "RED cargo RED1"
}

test "a hatch job goes by how things stood when the cover was opened" {
  expect causes_among_covers(in_hold + ["open P", "withdraw RED1", "close P"])
    == ["hatch P 1+2: RED cargo RED1"]
  expect causes_among_covers(["open P"] + in_hold + ["off RED1 020202", "close P"])[0]
    == "hatch P 1+3: no_need"
}

test "a cover that's closed over listed work is opened again for free, whoever else needs it" {
  expect causes_among_covers(in_hold + ["open P", "close P", "load BLU1 020402", "open P"])
    == ["hatch P 1+2: RED cargo RED1", "hatch P 3...: covered_work"]
}

test "so is one that's over a misplaced box, or over the slot that it belongs in" {
  steps = ["load RED1 020202", "open S", "on RED1 020102", "close S", "open S", "open P"]
  expect causes_among_covers(steps)[2..]
    == ["hatch S 4...: over_misplaced", "hatch P 5...: over_misplaced"]
}

test "closing a cover over a slot that was listed for a box in the plan doesn't cover that box" {
  start: List<Str> = ["arrives RED1 020202", "load RED1 020402 by GRN", "open P", "close P"]
  expect causes_among_covers(start + ["open P"])
    == ["hatch P 1+2: GRN cargo RED1", "hatch P 3...: covered_work"]
  expect causes_among_covers(start + ["withdraw RED1 by GRN", "discharge RED1", "open P"])[1]
    == "hatch P 3...: RED late_change RED1"
}

test "opening a cover for a marked job is free, and so is opening it to put that right" {
  expect causes_among_covers(
    in_hold + [
      "open P", "off RED1 020202", "admit", "close P", "load RED2 020202", "open P",
      "on RED2 020202", "admit", "close P", "withdraw RED2", "open P", "off RED2 020202",
    ]
  ).filter(job => job.starts_with("hatch"))
    == ["hatch P 1+3: admitted", "hatch P 4+6: admitted", "hatch P 7...: put_right"]
}

test "a mark on either of a cover's lifts frees that job alone, and leaves nothing astray" {
  marked = each(
    ["open P", "admit", "off RED1 020202", "close P"],
    ["open P", "off RED1 020202", "close P", "admit"],
  )
  expect causes_among_covers(in_hold + marked + ["load BLU1 020202", "open P"]) == [
    "hatch P 1+3: admitted",
    "discharge RED1 2: RED list RED1",
    "hatch P 4...: BLU late_change BLU1",
  ]
}

test "a cover that's named like a container isn't taken for it" {
  expect causes_among_covers([
    "cover REDU0000001 10 1",
    "arrives RED1 100102",
    "discharge RED1",
    "open REDU0000001",
    "admit",
    "off RED1 100102",
  ]) == ["hatch REDU0000001 1...: admitted", "discharge RED1 2: RED list RED1"]
}

// ## Who pays for the boxes on a cover

test "every box on a cover is in the way of all the work under it, and no other is" {
  (slot, cause) = each(
    ("020282", "RED cargo RED1"),
    ("010470", "RED cargo RED1"),
    ("040482", "RED cargo RED1"),
    ("020182", "no_need"),
    ("050282", "no_need"),
  )
  expect causes_among_covers(in_hold + ["arrives BLU1 {slot}"[..], "off BLU1 {slot}"[..]])
    == ["restow BLU1 1...: {cause}"]
}

test "so is one over the far end of a 40-foot box that's on the cover" {
  expect causes_among_covers(
    in_hold + ["arrives BLU1 040482", "arrives BLU2 050484", "off BLU2 050484"]
  ) == ["restow BLU2 1...: RED cargo RED1"]
}

test "a box isn't in the way of another row's work on its own side of the cover" {
  expect causes_among_covers(in_hold + ["arrives BLU1 020469", "open P", "off BLU1 020469"])[1]
    == "restow BLU1 2...: no_need"
  expect causes_among_covers(["arrives BLU1 020484", "load RED1 020282", "off BLU1 020484"])
    == ["restow BLU1 1...: no_need"]
}

test "a box that's put on a cover over listed work is moved again for free, but the cover isn't" {
  expect causes_among_covers(
    in_hold + ["load BLU1 020482", "on BLU1 020482", "off BLU1 020482", "open P"]
  )[1..] == ["restow BLU1 2...: covered_work", "hatch P 3...: RED cargo RED1"]
}

test "clearing a cover to reach a misplaced box is free" {
  expect causes_among_covers([
    "load RED1 100282", "load BLU1 020482", "open P", "on RED1 020202", "close P", "on BLU1 020482",
    "off BLU1 020482",
  ])[3] == "restow BLU1 5...: over_misplaced"
}

// Rule 6 in NOTES.md allows this.
test "work under a cover can take the bill for a box from work that the cover isn't over" {
  (red, blue) = each(("020482", "020484"), ("060202", "040482"))
  start: List<Text> = ["arrives RED1 {red}", "arrives BLU1 {blue}", "arrives GRN1 020202"]
  rest: List<Text> = ["open S", "discharge RED1", "off BLU1 {blue}"]
  (alone, shared) = (start + rest, start + ["discharge GRN1"] + rest)
  expect causes_among_covers(alone.map(step => step[..]))[1]
    == "restow BLU1 2...: RED late_change RED1"
  expect causes_among_covers(shared.map(step => step[..]))[1] == "restow BLU1 2...: GRN cargo GRN1"
}
