// Whole stories, each of which ends in who pays for what.
import ./story { causes_after }

// BLU1 stands on RED1.
const stack: List<Str> = ["arrives RED1 020182", "arrives BLU1 020184"]

// A lift elsewhere on the ship, after which every change is late.
const work_begins: List<Str> = ["arrives TAN9 900182", "discharge TAN9", "off TAN9 900182"]

// ## The lines' moves

test "the line whose box is reached pays for the box on top" {
  expect causes_after(
    stack + ["discharge RED1", "off BLU1 020184", "off RED1 020182", "on BLU1 020182"]
  ) == ["restow BLU1 1+3: RED cargo RED1", "discharge RED1 2: RED list RED1"]
}

test "so does the line whose slot is reached, or is taken" {
  listed = each("load RED2 020102", "load RED2 030184")
  expect causes_after(["arrives BLU1 020184", listed, "shift BLU1 020184 060182"])
    == ["shift BLU1 1: RED cargo RED2"]
}

// A 40-foot box stands on RED1, and BLU2 is over its other end.
const bridge: List<Str> = ["arrives RED1 010102", "arrives BLU1 020104", "arrives BLU2 030182"]

test "it pays for a box over the far end of a 40-foot box that's in its way" {
  expect causes_after(bridge + ["discharge RED1", "off BLU2 030182", "off BLU1 020104"])
    == ["restow BLU2 1...: RED cargo RED1", "restow BLU1 2...: RED cargo RED1"]
}

test "of several lines, the nearest box pays, and a box goes ahead of a slot" {
  expect causes_after(
    stack + [
      "arrives TAN1 020186",
      "load GRN1 020186",
      "discharge RED1",
      "discharge BLU1",
      "off TAN1 020186",
    ]
  ) == ["restow TAN1 1...: BLU cargo BLU1"]
}

test "a late change doesn't pay for a move that was needed already" {
  deeper = stack + ["arrives TAN1 020186"]
  expect causes_after(
    deeper + ["discharge RED1"] + work_begins + ["discharge BLU1", "off TAN1 020186"]
  )[1] == "restow TAN1 2...: RED cargo RED1"
  expect causes_after(
    deeper + work_begins + ["discharge RED1", "discharge BLU1", "off TAN1 020186"]
  )[1] == "restow TAN1 2...: RED late_change RED1"
}

test "withdrawing a load costs its unloading, and the box that was loaded over it" {
  expect causes_after([
    "load RED1 020182", "load BLU1 020184", "on RED1 020182", "on BLU1 020184", "withdraw RED1",
    "off BLU1 020184", "off RED1 020182", "on BLU1 020182",
  ])[2..] == ["restow BLU1 3+5: RED late_change RED1", "discharge RED1 4: RED late_change RED1"]
}

test "a line that changes its mind still pays for the way that was cleared" {
  expect causes_after(
    stack + ["discharge RED1", "off BLU1 020184", "withdraw RED1", "on BLU1 020184"]
  ) == ["restow BLU1 1+2: RED cargo RED1"]
}

test "a line pays to move its own box to a new slot" {
  expect causes_after([
    "load RED1 020182",
    "on RED1 020182",
    "load RED1 060182",
    "shift RED1 020182 060182",
  ]) == ["load RED1 1: RED list RED1", "shift RED1 2: RED late_change RED1"]
}

test "a box that was in the way and is then listed is only its own line's discharge" {
  expect causes_after(stack + ["discharge RED1", "off BLU1 020184", "discharge BLU1"])
    == ["discharge BLU1 1: BLU list BLU1"]
}

// ## The terminal's moves

test "a box in the wrong slot is billed as one load, and moving it or the box over it is free" {
  expect causes_after([
    "load RED1 020182",
    "load BLU1 060184",
    "on RED1 060182",
    "on BLU1 060184",
    "off BLU1 060184",
    "shift RED1 060182 100182",
    "off RED1 100182",
    "on RED1 020182",
    "on BLU1 060182",
  ])
    == [
      "load RED1 1: RED list RED1",
      "load BLU1 2: BLU list BLU1",
      "restow BLU1 3+7: over_misplaced",
      "shift RED1 4: misplaced",
      "restow RED1 5+6: misplaced",
    ]
}

test "a box that's put over listed work is moved again for free" {
  expect causes_after(
    stack + ["discharge RED1", "off BLU1 020184", "on BLU1 020184", "shift BLU1 020184 060182"]
  ) == ["restow BLU1 1+2: RED cargo RED1", "shift BLU1 3: covered_work"]
}

test "so is one that's put over the far end of a 40-foot box, even if another line needs it moved" {
  expect causes_after(
    bridge[..2] + [
      "arrives TAN1 030102",
      "discharge RED1",
      "load BLU2 030182",
      "on BLU2 030182",
      "discharge TAN1",
      "off BLU2 030182",
    ]
  )[1] == "restow BLU2 2...: covered_work"
}

test "so is one that's put in a slot that's listed for another" {
  expect causes_after(
    stack + [
      "discharge RED1",
      "load TAN1 060182",
      "shift BLU1 020184 060182",
      "shift BLU1 060182 100182",
    ]
  ) == ["shift BLU1 1: RED cargo RED1", "shift BLU1 2: covered_work"]
}

test "a late change doesn't turn a correction into a bill" {
  misplaced: List<Str> = ["load RED1 020182", "on RED1 060182"]
  ending = each(["withdraw RED1", "off RED1 060182"], ["off RED1 060182", "withdraw RED1"])
  expect causes_after(misplaced + ending)[1] == "discharge RED1 2: misplaced"
}

test "a discharge is billed once, even if the box is put back by mistake" {
  expect causes_after(
    stack + ["discharge BLU1", "off BLU1 020184", "on BLU1 020184", "off BLU1 020184"]
  ) == ["discharge BLU1 1: BLU list BLU1", "wrong_load BLU1 2+3: not_listed"]
}

test "nobody pays for a move that frees nothing, or for shifting a box that should come off" {
  expect causes_after(stack + ["off BLU1 020184", "on BLU1 020184"]) == ["restow BLU1 1+2: no_need"]
  expect causes_after(
    stack + ["discharge RED1", "discharge BLU1", "shift BLU1 020184 060182", "off BLU1 060182"]
  ) == ["shift BLU1 1: no_need", "discharge BLU1 2: BLU list BLU1"]
}

test "nobody pays to clear the slot of a box that's to stay ashore" {
  expect causes_after([
    "arrives BLU1 060182",
    "load RED1 020182",
    "on RED1 020182",
    "load RED1 060182",
    "off RED1 020182",
    "leave",
    "shift BLU1 060182 100182",
  ])[1..] == ["left_ashore RED1 2: RED late_change RED1", "shift BLU1 3: no_need"]
}

test "a canceled decision counts until its new slot is received, and not afterward" {
  expect causes_after([
    "arrives BLU1 060182",
    "arrives BLU2 140182",
    "load RED1 020182",
    "on RED1 020182",
    "load RED1 060182",
    "off RED1 020182",
    "leave",
    "shift BLU1 060182 100182",
    "load RED1 140182",
    "shift BLU2 140182 180182",
  ])[1..]
    == [
      "restow RED1 2...: RED late_change RED1",
      "shift BLU1 3: no_need",
      "shift BLU2 4: RED late_change RED1",
    ]
}

test "once a line accepts the wrong slot, its next change is its own" {
  expect causes_after([
    "load RED1 020182", "on RED1 060182", "load RED1 060182", "withdraw RED1", "off RED1 060182",
  ])[1] == "discharge RED1 2: RED late_change RED1"
}

test "admitting either lift of a restow excuses that job alone" {
  start = stack + ["discharge RED1", "off BLU1 020184"]
  rest = each(
    ["admit", "off RED1 020182", "on BLU1 020182"],
    ["off RED1 020182", "on BLU1 020182", "admit"],
  )
  expect causes_after(start + rest)
    == ["restow BLU1 1+3: admitted", "discharge RED1 2: RED list RED1"]
}

test "admitting a listed move excuses the way that was cleared for it too" {
  expect causes_after(
    work_begins + stack + ["discharge RED1", "off BLU1 020184", "off RED1 020182", "admit"]
  )
    == [
      "discharge TAN9 1: TAN list TAN9",
      "restow BLU1 2...: admitted",
      "discharge RED1 3: admitted",
    ]
}

test "a move that two lines needed is excused only with the entry that it's charged to" {
  start = stack + ["arrives TAN1 020186", "discharge RED1", "discharge BLU1", "off TAN1 020186"]
  expect causes_after(start + ["off BLU1 020184", "off RED1 020182", "admit"]) == [
    "restow TAN1 1...: BLU cargo BLU1",
    "discharge BLU1 2: BLU list BLU1",
    "discharge RED1 3: admitted",
  ]
  expect causes_after(start + ["off BLU1 020184", "admit", "off RED1 020182"]) == [
    "restow TAN1 1...: admitted",
    "discharge BLU1 2: admitted",
    "discharge RED1 3: RED list RED1",
  ]
}

// ## Loads that never reach their slots

const misloaded: List<Str> = ["load RED1 020182", "on RED1 060182"]

test "a load is free if its box is left ashore, however it was moved on the way" {
  steps: List<Str> = each(
    ["shift RED1 060182 100182", "off RED1 100182", "leave"],
    ["off RED1 060182", "leave", "on RED1 100182", "off RED1 100182", "leave"],
    ["off RED1 060182", "leave", "load RED1 100182", "leave"],
    ["off RED1 060182", "leave", "withdraw RED1"],
  )
  expect causes_after(misloaded + steps)[0] == "load RED1 1: admitted"
}

test "it's billed if the box has ever stood where it was listed, or had no slot to reach" {
  steps: List<Str> = each(
    misloaded + ["load RED1 060182", "load RED1 020182"],
    ["load RED1 020182", "on RED1 020182", "load RED1 100182", "shift RED1 020182 060182"],
    ["arrives RED1 020182", "discharge RED1", "off RED1 020182", "withdraw RED1", "on RED1 060182"],
  )
  load =
    causes_after(steps + ["off RED1 060182", "leave"]).first_where(job => job.starts_with("load"))
  expect load?.contains(": RED ") == true
}

test "a box that's left ashore, withdrawn and listed again is billed for its new load alone" {
  left: List<Str> = each(["off RED1 060182", "leave"], ["off RED1 060182", "admit", "leave"])
  expect causes_after(misloaded + left + ["withdraw RED1", "load RED1 020182", "on RED1 020182"])
    == ["load RED1 1: admitted", "left_ashore RED1 2: misplaced", "load RED1 3: RED list RED1"]
}

// ## A load that's listed for a box in the plan

// RED has asked for the slot under TAN1, for BLU1.
const booked: List<Str> = stack + ["arrives TAN1 060184", "load BLU1 060182 by RED"]

test "the line pays to clear that slot until it withdraws the load, or the box has been there" {
  (steps, cause) = each(
    (List<Str>(), "RED cargo BLU1"),
    (["off BLU1 020184", "leave"], "RED cargo BLU1"),
    (["withdraw BLU1 by RED"], "no_need"),
    (["load BLU1 020184 by RED"], "no_need"),
  )
  expect causes_after(booked + steps + ["off TAN1 060184"]).last()?.ends_with(cause) == true
  expect causes_after(
    booked + ["off TAN1 060184", "shift BLU1 020184 060182", "on TAN1 060184", "off TAN1 060184"]
  ) == ["restow TAN1 1+3: RED cargo BLU1", "shift BLU1 2: no_need", "restow TAN1 4...: no_need"]
}

test "it doesn't pay to move the box itself, even from over that slot" {
  expect causes_after(stack + ["load BLU1 020182 by TAN", "off BLU1 020184", "off RED1 020182"])
    == ["restow BLU1 1...: no_need", "restow RED1 2...: TAN cargo BLU1"]
}

test "a box that's put over that slot has covered the slot, and not the box that was listed" {
  start = stack + ["load RED1 020186 by GRN", "load TAN1 020188", "on TAN1 020188"]
  expect causes_after(start + ["off TAN1 020188"])[1] == "restow TAN1 2...: covered_work"
  expect causes_after(start + ["withdraw RED1 by GRN", "discharge RED1", "off TAN1 020188"])[1]
    == "restow TAN1 2...: RED late_change RED1"
}

// ## Boxes that are astray

// BLU1 has been put on RED1 for no reason.
const strayed: List<Str> = [
  "arrives RED1 020182",
  "arrives BLU1 020282",
  "shift BLU1 020282 020184",
]

test "a box that's astray is taken off for free, whether it's put back or left ashore" {
  (ending, job) = each(("on BLU1 060182", "restow BLU1 2+3"), ("leave", "left_ashore BLU1 2"))
  expect causes_after(strayed + ["discharge RED1", "off BLU1 020184", ending])[1]
    == "{job}: put_right"
}

test "a job that's the terminal's already keeps its reason, though its box is astray" {
  expect causes_after(strayed + ["shift BLU1 020184 060182"])[1] == "shift BLU1 2: no_need"
  dug = strayed + ["discharge RED1", "shift BLU1 020184 060182"]
  expect causes_after(dug + ["admit"])[1] == "shift BLU1 2: admitted"
  expect causes_after(dug + ["off RED1 020182", "admit"])[1] == "shift BLU1 2: admitted"
}

test "making way for the discharge of a box that has strayed aboard is billed, as that is" {
  expect causes_after(
    strayed + [
      "load TAN1 020186",
      "on TAN1 020186",
      "discharge BLU1",
      "shift TAN1 020186 060182",
      "off BLU1 020184",
    ]
  )[2..] == ["shift TAN1 3: BLU late_change BLU1", "discharge BLU1 4: BLU list BLU1"]
}

test "a mark on either lift of a restow leaves its box astray" {
  restow = each(
    ["off BLU1 020184", "admit", "on BLU1 060184"],
    ["off BLU1 020184", "on BLU1 060184", "admit"],
  )
  expect causes_after(
    stack
      + ["arrives TAN1 060182", "discharge RED1"]
      + restow
      + ["discharge TAN1", "shift BLU1 060184 100182"]
  ) == ["restow BLU1 1+2: admitted", "shift BLU1 3: put_right"]
}

test "a move that only made way for a marked job gives its box a new home" {
  expect causes_after(
    stack + [
      "arrives TAN1 060182",
      "discharge RED1",
      "shift BLU1 020184 060184",
      "off RED1 020182",
      "admit",
      "discharge TAN1",
      "shift BLU1 060184 100182",
    ]
  )[2] == "shift BLU1 3: TAN late_change TAN1"
}

test "a lift that's listed afterward moves its box's home, so undoing it is billed" {
  expect causes_after(
    stack + ["off BLU1 020184", "discharge BLU1", "withdraw BLU1", "on BLU1 020184"]
  ) == ["discharge BLU1 1: BLU list BLU1", "load BLU1 2: BLU late_change BLU1"]
  expect causes_after([
    "on RED1 020182",
    "shift RED1 020182 060182",
    "load RED1 060182",
    "load RED1 100182",
    "shift RED1 060182 100182",
  ])[2] == "shift RED1 3: RED late_change RED1"
}

// In these three, a planner has to mark the reversal as well.
test "a box that's loaded by mistake and then moved is at home, so its discharge is billed" {
  expect causes_after([
    "load RED1 020182",
    "on RED1 020182",
    "admit",
    "load RED1 060182",
    "shift RED1 020182 060182",
    "withdraw RED1",
    "off RED1 060182",
  ])
    == [
      "load RED1 1: admitted",
      "shift RED1 2: put_right",
      "discharge RED1 3: RED late_change RED1",
    ]
}

test "marking both a mistake and its undoing doesn't free the real work that follows" {
  expect causes_after([
    "load RED1 020182", "on RED1 020182", "admit", "withdraw RED1", "off RED1 020182", "admit",
    "load RED1 020182", "on RED1 020182",
  ])[2] == "load RED1 3: RED list RED1"
}

test "a marked discharge that's put back and made again is at home ashore, so its reload is billed" {
  steps: List<Str> = [
    "arrives RED1 020182",
    "discharge RED1",
    "off RED1 020182",
    "admit",
    "on RED1 020182",
    "off RED1 020182",
    "withdraw RED1",
    "on RED1 020182",
  ]
  expect causes_after(steps) == [
    "discharge RED1 1: admitted",
    "wrong_load RED1 2+3: not_listed",
    "load RED1 4: RED late_change RED1",
  ]
  expect causes_after(steps + ["admit"])[2] == "load RED1 4: admitted"
}
