// Whole stories, each of which ends in who pays for what.
import ./story

fn causes_after(steps: [Str]) -> List<Text> {
  outcome = story.history(steps).replay()
  expect outcome.unexplained.is_empty()
  outcome.jobs.map(job => "{story.describe(job)}: {story.describe_cause(job.cause)}")
}

// BLU1 stands on RED1.
const stack: List<Str> = ["arrives RED1 020182", "arrives BLU1 020184"]

// A lift elsewhere on the ship, after which every change is late.
const work_begins: List<Str> = ["arrives TAN9 900182", "discharge TAN9", "off TAN9 900182"]

// ## The lines' moves

test "the line whose box is reached pays for the box on top" {
  expect causes_after(
    stack + ["discharge RED1", "off BLU1 020184", "off RED1 020182", "on BLU1 020182"]
  ) == ["restow BLU1 1+3: RED cargo RED1", "discharge RED1 2: RED list RED1"]
}

test "so does the line whose slot is reached, or is taken" {
  listed = each("load RED2 020102", "load RED2 030184")
  expect causes_after(["arrives BLU1 020184", listed, "shift BLU1 020184 060182"])
    == ["shift BLU1 1: RED cargo RED2"]
}

// A 40-foot box stands on RED1, and BLU2 is over its other end.
const bridge: List<Str> = ["arrives RED1 010102", "arrives BLU1 020104", "arrives BLU2 030182"]

test "it pays for a box over the far end of a 40-foot box that's in its way" {
  expect causes_after(bridge + ["discharge RED1", "off BLU2 030182", "off BLU1 020104"])
    == ["restow BLU2 1...: RED cargo RED1", "restow BLU1 2...: RED cargo RED1"]
}

test "of several lines, the nearest box pays, and a box goes ahead of a slot" {
  expect causes_after(
    stack + [
      "arrives TAN1 020186",
      "load GRN1 020186",
      "discharge RED1",
      "discharge BLU1",
      "off TAN1 020186",
    ]
  ) == ["restow TAN1 1...: BLU cargo BLU1"]
}

test "a late change doesn't pay for a move that was needed already" {
  deeper = stack + ["arrives TAN1 020186"]
  expect causes_after(
    deeper + ["discharge RED1"] + work_begins + ["discharge BLU1", "off TAN1 020186"]
  )[1] == "restow TAN1 2...: RED cargo RED1"
  expect causes_after(
    deeper + work_begins + ["discharge RED1", "discharge BLU1", "off TAN1 020186"]
  )[1] == "restow TAN1 2...: RED late_change RED1"
}

test "withdrawing a load costs its unloading, and the box that was loaded over it" {
  expect causes_after([
    "load RED1 020182", "load BLU1 020184", "on RED1 020182", "on BLU1 020184", "withdraw RED1",
    "off BLU1 020184", "off RED1 020182", "on BLU1 020182",
  ])[2..] == ["restow BLU1 3+5: RED late_change RED1", "discharge RED1 4: RED late_change RED1"]
}

test "a line that changes its mind still pays for the way that was cleared" {
  expect causes_after(
    stack + ["discharge RED1", "off BLU1 020184", "withdraw RED1", "on BLU1 020184"]
  ) == ["restow BLU1 1+2: RED cargo RED1"]
}

test "a line pays to move its own box to a new slot" {
  expect causes_after([
    "load RED1 020182",
    "on RED1 020182",
    "load RED1 060182",
    "shift RED1 020182 060182",
  ]) == ["load RED1 1: RED list RED1", "shift RED1 2: RED late_change RED1"]
}

test "a box that was in the way and is then listed is only its own line's discharge" {
  expect causes_after(stack + ["discharge RED1", "off BLU1 020184", "discharge BLU1"])
    == ["discharge BLU1 1: BLU list BLU1"]
}

// ## The terminal's moves

test "a box in the wrong slot is billed as one load, and moving it or the box over it is free" {
  expect causes_after([
    "load RED1 020182",
    "load BLU1 060184",
    "on RED1 060182",
    "on BLU1 060184",
    "off BLU1 060184",
    "shift RED1 060182 100182",
    "off RED1 100182",
    "on RED1 020182",
    "on BLU1 060182",
  ])
    == [
      "load RED1 1: RED list RED1",
      "load BLU1 2: BLU list BLU1",
      "restow BLU1 3+7: over_misplaced",
      "shift RED1 4: misplaced",
      "restow RED1 5+6: misplaced",
    ]
}

test "a box that's put over listed work is moved again for free" {
  expect causes_after(
    stack + ["discharge RED1", "off BLU1 020184", "on BLU1 020184", "shift BLU1 020184 060182"]
  ) == ["restow BLU1 1+2: RED cargo RED1", "shift BLU1 3: covered_work"]
}

test "so is one that's put over the far end of a 40-foot box, even if another line needs it moved" {
  expect causes_after(
    bridge[..2] + [
      "arrives TAN1 030102",
      "discharge RED1",
      "load BLU2 030182",
      "on BLU2 030182",
      "discharge TAN1",
      "off BLU2 030182",
    ]
  )[1] == "restow BLU2 2...: covered_work"
}

test "so is one that's put in a slot that's listed for another" {
  expect causes_after(
    stack + [
      "discharge RED1",
      "load TAN1 060182",
      "shift BLU1 020184 060182",
      "shift BLU1 060182 100182",
    ]
  ) == ["shift BLU1 1: RED cargo RED1", "shift BLU1 2: covered_work"]
}

test "a late change doesn't turn a correction into a bill" {
  misplaced: List<Str> = ["load RED1 020182", "on RED1 060182"]
  ending = each(["withdraw RED1", "off RED1 060182"], ["off RED1 060182", "withdraw RED1"])
  expect causes_after(misplaced + ending)[1] == "discharge RED1 2: misplaced"
}

test "a discharge is billed once, even if the box is put back by mistake" {
  expect causes_after(
    stack + ["discharge BLU1", "off BLU1 020184", "on BLU1 020184", "off BLU1 020184"]
  ) == ["discharge BLU1 1: BLU list BLU1", "wrong_load BLU1 2+3: not_listed"]
}

test "nobody pays for a move that frees nothing, or for shifting a box that should come off" {
  expect causes_after(stack + ["off BLU1 020184", "on BLU1 020184"]) == ["restow BLU1 1+2: no_need"]
  expect causes_after(
    stack + ["discharge RED1", "discharge BLU1", "shift BLU1 020184 060182", "off BLU1 060182"]
  ) == ["shift BLU1 1: no_need", "discharge BLU1 2: BLU list BLU1"]
}

test "nobody pays to clear the slot of a box that's to stay ashore" {
  expect causes_after([
    "arrives BLU1 060182",
    "load RED1 020182",
    "on RED1 020182",
    "load RED1 060182",
    "off RED1 020182",
    "leave",
    "shift BLU1 060182 100182",
  ])[1..] == ["left_ashore RED1 2: RED late_change RED1", "shift BLU1 3: no_need"]
}

test "once a line accepts the wrong slot, its next change is its own" {
  expect causes_after([
    "load RED1 020182", "on RED1 060182", "load RED1 060182", "withdraw RED1", "off RED1 060182",
  ])[1] == "discharge RED1 2: RED late_change RED1"
}

test "admitting either lift of a restow excuses that job alone" {
  start = stack + ["discharge RED1", "off BLU1 020184"]
  rest = each(
    ["admit", "off RED1 020182", "on BLU1 020182"],
    ["off RED1 020182", "on BLU1 020182", "admit"],
  )
  expect causes_after(start + rest)
    == ["restow BLU1 1+3: admitted", "discharge RED1 2: RED list RED1"]
}

test "admitting a listed move excuses the way that was cleared for it too" {
  expect causes_after(
    work_begins + stack + ["discharge RED1", "off BLU1 020184", "off RED1 020182", "admit"]
  )
    == [
      "discharge TAN9 1: TAN list TAN9",
      "restow BLU1 2...: admitted",
      "discharge RED1 3: admitted",
    ]
}

test "a move that two lines needed is excused only with the entry that it's charged to" {
  start = stack + ["arrives TAN1 020186", "discharge RED1", "discharge BLU1", "off TAN1 020186"]
  expect causes_after(start + ["off BLU1 020184", "off RED1 020182", "admit"]) == [
    "restow TAN1 1...: BLU cargo BLU1",
    "discharge BLU1 2: BLU list BLU1",
    "discharge RED1 3: admitted",
  ]
  expect causes_after(start + ["off BLU1 020184", "admit", "off RED1 020182"]) == [
    "restow TAN1 1...: admitted",
    "discharge BLU1 2: admitted",
    "discharge RED1 3: RED list RED1",
  ]
}
