import ./ship { Problem }
import ./story

// BLU1 stands on RED1.
const stack: List<Str> = ["arrives RED1 020182", "arrives BLU1 020184"]

fn jobs_after(steps: [Str]) -> List<Text> {
  outcome = story.history(stack + steps).replay()
  expect outcome.unexplained.is_empty()
  outcome.jobs.map(job => story.describe(job))
}

test "a box that's taken off and put back is one job, wherever it goes back" {
  back = each("on BLU1 020182", "on BLU1 060182")
  expect jobs_after(["discharge RED1", "off BLU1 020184", "off RED1 020182", back])
    == ["restow BLU1 1+3", "discharge RED1 2"]
}

test "a job stays open until its second lift" {
  expect jobs_after(["off BLU1 020184", "on RED2 060182"])
    == ["restow BLU1 1...", "wrong_load RED2 2..."]
}

test "a load, a shift, and a wrong load that's taken off again" {
  expect jobs_after([
    "load RED2 060182",
    "on RED2 060182",
    "on RED3 060184",
    "shift RED3 060184 100182",
    "off RED3 100182",
  ]) == ["load RED2 1", "wrong_load RED3 2+4", "shift RED3 3"]
}

test "a list that follows the lift completes its job" {
  expect jobs_after(["off BLU1 020184", "on RED2 060182", "discharge BLU1", "load RED2 060182"])
    == ["discharge BLU1 1", "load RED2 2"]
}

test "undoing what was withdrawn is a job of its own" {
  expect jobs_after(["discharge BLU1", "off BLU1 020184", "withdraw BLU1", "on BLU1 020184"])
    == ["discharge BLU1 1", "load BLU1 2"]
}

test "a lift that contradicts the stacks is unexplained, and moves nothing" {
  (step, problem) = each(
    ("off RED9 060182", Problem.not_in_that_slot),
    ("off BLU1 020186", Problem.not_in_that_slot),
    ("on BLU1 060182", Problem.already_aboard),
    ("on RED2 030184", Problem.slot_occupied),
    ("shift BLU1 020184 020182", Problem.slot_occupied),
    ("off RED1 020182", Problem.under_another_box),
    ("on RED2 010102", Problem.under_another_box),
  )
  outcome = story.history(stack + [step, "off BLU1 020184"]).replay()
  expect outcome.unexplained.map(found => (found.lift, found.problem)) == [(1, problem)]
  expect outcome.jobs.map(job => story.describe(job)) == ["restow BLU1 2..."]
}

test "lifts go by their times, and by their sequences only when those tie" {
  var history = story.history(stack + ["off RED1 020182", "off BLU1 020184"])
  history.lifts[1].at = history.lifts[0].at
  expect history.replay().unexplained.size == 1
  history.lifts[1].at -= 1s
  expect history.replay().unexplained.is_empty()
}

// ## What remains

fn tasks_after(steps: [Str]) -> List<Text> {
  outcome = story.history(stack + steps).replay()
  expect outcome.can_close() == outcome.tasks.is_empty()
  outcome.tasks.map(task => {
    name = task.container.map(number => story.short_name(number)) else panic("it's about a box")
    "{task.action.name} {name}"
  })
}

test "whatever isn't as the lists have it remains to be done" {
  expect tasks_after([]).is_empty()
  expect tasks_after(["discharge RED1", "load RED2 060182"]) == ["discharge RED1", "load RED2"]
  expect tasks_after(["off BLU1 020184"]) == ["put_back BLU1"]
  expect tasks_after(["on RED2 060182"]) == ["discharge RED2"]
  expect tasks_after(["load RED2 060182", "on RED2 060282"]) == ["move RED2"]
  expect tasks_after(["discharge BLU1", "off BLU1 020184", "withdraw BLU1"]) == ["load BLU1"]
}

test "a box that has reached its listed slot may stand anywhere afterward" {
  expect tasks_after(["load RED2 060182", "on RED2 060182", "shift RED2 060182 060282"]).is_empty()
}

test "a decision covers one stay ashore" {
  expect tasks_after(["off BLU1 020184", "leave"]).is_empty()
  again = ["off BLU1 020184", "leave", "on BLU1 020184", "off BLU1 020184"]
  expect tasks_after(again) == ["put_back BLU1"]
  expect jobs_after(again) == ["restow BLU1 1+2", "restow BLU1 3..."]
}

test "listing a box that was left ashore doesn't make its line pay for a discharge" {
  expect jobs_after(["off BLU1 020184", "leave", "discharge BLU1"]) == ["left_ashore BLU1 1"]
}

// RED2 was loaded, taken off and left ashore.
const left: List<Str> = ["load RED2 060182", "on RED2 060182", "off RED2 060182", "leave"]

test "once a new slot has canceled a decision, withdrawing the box makes its lift a discharge" {
  expect jobs_after(left + ["load RED2 100182"])[1] == "restow RED2 2..."
  expect jobs_after(left + ["load RED2 100182", "withdraw RED2"])[1] == "discharge RED2 2"
  expect jobs_after(left + ["load RED2 100182", "leave", "withdraw RED2"])[1]
    == "left_ashore RED2 2"
}

test "a box that's left ashore, withdrawn and listed again is a new load" {
  expect tasks_after(left + ["withdraw RED2", "load RED2 100182"]) == ["load RED2"]
}

// An older build stored the time from a fast clock.
test "a slot cancels an earlier decision even if the lift is timed after both" {
  var history = story.history(left + ["load RED2 100182"])
  history.lifts[1].at += 1h
  expect history.replay().tasks.map(task => task.action) == [:put_back]
}

test "an unexplained lift holds the ship" {
  expect not story.history(stack + ["off BLU1 020186"]).replay().can_close()
}
