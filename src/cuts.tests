import ./generated { Step }
import ./replay { History }
import ./story

// The latest change to each box that's on a list.
fn listed_in(history: History) -> List<Change> {
  latest = Map.of(history.changes, change => (change.container, change))
  latest.values().filter(change => change.order is not :withdraw)
}

// BLU1 stands on RED1.
const stack: List<Str> = ["cover P 6 2,4", "arrives RED1 020182", "arrives BLU1 020184"]

fn cut_after(steps: [Str]) -> List<Text>? {
  history = story.history(stack + steps)
  found = try withdrawals(listed_in(history), history.replay())
  found.map(entry => "{entry.line} {entry.action.name} {story.short_name(entry.container)}")
}

test "a cut gives up the listed work that's undone, and none that's done or withdrawn" {
  expect cut_after([]) == some([])
  expect cut_after([
    "load RED4 100182", "load RED3 100282", "load RED2 100382", "load BLU2 100482",
    "discharge RED1", "discharge BLU1", "off BLU1 020184", "on RED3 100282", "withdraw RED2",
  ]) == some(["BLU load BLU2", "RED discharge RED1", "RED load RED4"])
}

test "the entries go by their lines, whatever their boxes' numbers begin with" {
  var history = story.history(["load RED1 020182", "load BLU1 060182"])
  history.changes[0].line = "AAA"
  expect withdrawals(history.changes, history.replay())?.first()?.line == "AAA"
}

test "a cut gives up the discharge of a box that was shifted or restowed" {
  moves: List<Str> = each(["shift BLU1 020184 020282"], ["off BLU1 020184", "on BLU1 020282"])
  expect cut_after(moves + ["discharge BLU1"]) == some(["BLU discharge BLU1"])
}

// RED2 was loaded, and has been taken off again.
const taken_off: List<Str> = ["load RED2 100182", "on RED2 100182", "off RED2 100182"]

test "a load that was left ashore isn't given up, unless it's listed afresh" {
  expect cut_after(taken_off + ["leave"]) == some([])
  expect cut_after(taken_off + ["leave", "withdraw RED2", "load RED2 100282"])
    == some(["RED load RED2"])
}

test "a cut is refused while a box that was loaded has to be moved or taken off" {
  steps: List<Str> = each(
    ["load RED2 100182", "on RED2 100282"],
    ["load RED2 100182", "on RED2 100182", "load RED2 100282"],
    ["load RED2 100182", "on RED2 100182", "withdraw RED2"],
    ["on RED2 100182"],
    ["discharge BLU1", "off BLU1 020184", "on BLU1 020184"],
    ["discharge BLU1", "off BLU1 020184", "withdraw BLU1", "on BLU1 020184", "discharge BLU1"],
  )
  expect cut_after(steps) is none
}

test "a cut is refused while a box that should be aboard waits on the quay" {
  steps: List<Str> = each(
    ["discharge RED1", "off BLU1 020184"],
    ["discharge BLU1", "off BLU1 020184", "withdraw BLU1"],
    taken_off,
    taken_off + ["leave", "load RED2 100282"],
  )
  expect cut_after(steps) is none
}

test "a cut is refused while a cover is open or a lift is unexplained" {
  expect cut_after([each("open P", "off RED1 020182")]) is none
}

// ## Generated calls

// Few calls can be cut after many steps, so this returns the call as it stood after each.
fn stages_of(steps: [Step]) -> List<History> {
  List.filled_by(steps.size + 1, count => generated.history_after(steps[..count]))
}

fn with_withdrawn(take history: History, entries: [Withdrawal]) -> History {
  for entry in entries {
    history.changes.push(Change {
      sequence: 1_000_000 + history.changes.size,
      at: Moment.epoch() + 1h,
      line: entry.line,
      container: entry.container,
      order: :withdraw,
    })
  }

  history
}

// No job is added or changed, so there's none to bill for what was cut.
test "a cut leaves nothing to do, changes no job, and withdraws no more than it has to" (
  steps: List<Step>,
) {
  for history in stages_of(steps) {
    before = history.replay()
    entries = withdrawals(listed_in(history), before) else continue
    after = with_withdrawn(history, entries).replay()
    expect after.can_close() and after.jobs == before.jobs
    for kept in entries {
      expect not with_withdrawn(history, entries.filter(entry => entry != kept))
        .replay()
        .can_close()
    }
  }
}

test "a call with nothing loaded, withdrawn, unexplained or half done can always be cut" (
  steps: List<Step>,
) {
  for history in stages_of(steps.filter(step => step is not (:withdraw(_) | :put_on(_, _)))) {
    outcome = history.replay()
    if outcome.unexplained.is_empty() and outcome.jobs.all(job => job.is_complete()) {
      expect withdrawals(listed_in(history), outcome) is not none
    }
  }
}
