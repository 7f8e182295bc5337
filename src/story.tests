// A short way for tests to write a call's history, and to read its jobs.
import ./causes { Cause }
import ./covers { Cover }
import ./events { Arrival, Change, CoverLift, CoverMove, Lift, Move, Order, Receipt }
import ./jobs { Job }
import ./names { Container, LineCode }
import ./replay { History }
import ./slots { Slot, TwoDigits }

// A box is named by its line and a digit, as in "RED1".
pub fn container(name: Str) -> Container { "{name[..3]}U000000{name[3..]}" }

fn line_of(name: Str) -> LineCode { copy name[..3] }

pub fn short_name(number: Container) -> Text { "{number[..3]}{number[10..]}" }

pub fn slot(text: Str) -> Slot { Slot.read(text) else panic("that's a slot") }

// Each step is one of these, and happens a minute after the last:
//
//     arrives BOX SLOT    discharge BOX    load BOX SLOT         withdraw BOX
//     off BOX SLOT        on BOX SLOT      shift BOX SLOT SLOT
//     open COVER          close COVER      cover COVER BAY ROW,ROW
//
// "leave" is a decision to leave the last lift's box ashore, and "admit" says that the last lift
// was down to the terminal. A list change that ends in "by LINE" is that line's, and not
// the box's own. Lifts are numbered from 1, and the changes' sequences begin at 101.
pub fn history(steps: [Str]) -> History {
  var told = History { plan: [], changes: [], lifts: [] }
  for index, step in steps {
    at = Moment.epoch() + 1m * index
    match step.words().list() {
      ["arrives", box, place] =>
        told.plan.push(Arrival { container: container(box), line: line_of(box), slot: slot(place) })
      ["discharge", box] => add_change(edit told, at, box, :discharge)
      ["load", box, place] => add_change(edit told, at, box, :load(slot(place)))
      ["withdraw", box] => add_change(edit told, at, box, :withdraw)
      ["discharge", box, "by", line] => add_change(edit told, at, box, :discharge, line)
      ["load", box, place, "by", line] => add_change(edit told, at, box, :load(slot(place)), line)
      ["withdraw", box, "by", line] => add_change(edit told, at, box, :withdraw, line)
      ["off", box, from] => add_lift(edit told, at, box, :off(slot(from)))
      ["on", box, to] => add_lift(edit told, at, box, :on(slot(to)))
      ["shift", box, from, to] => add_lift(edit told, at, box, :shift(slot(from), slot(to)))
      ["cover", name, bay, rows] => add_cover(edit told, name, bay, rows)
      ["open", name] => add_cover_lift(edit told, at, name, :open)
      ["close", name] => add_cover_lift(edit told, at, name, :close)
      ["leave"] => told.lifts[told.lifts.size - 1].decision = Receipt { at, sequence: 0 }
      ["admit"] => mark_last_lift(edit told)
      else => panic("that's not a step")
    }
  }

  told
}

fn add_change(edit told: History, at: Moment, box: Str, order: Order, by: Str? = none) {
  (sequence, line) = (101 + told.changes.size, line_of(by else box))
  told.changes.push(Change { sequence, at, line, container: container(box), order })
}

fn add_lift(edit told: History, at: Moment, box: Str, move: Move) {
  number = next_lift(told)
  told.lifts.push(Lift { number, sequence: number, at, container: container(box), move })
}

fn add_cover(edit told: History, name: Str, bay: Str, rows: Str) {
  told.covers.push(Cover {
    name: copy name,
    bay: two_digits(bay),
    rows: rows.split(',').map(row => two_digits(row)),
  })
}

fn two_digits(text: Str) -> TwoDigits { text.to_int() else panic("that's a number") }

fn add_cover_lift(edit told: History, at: Moment, name: Str, move: CoverMove) {
  number = next_lift(told)
  told.cover_lifts.push(CoverLift { number, sequence: number, at, cover: copy name, move })
}

pub fn next_lift(told: History) -> Int { 1 + told.lifts.size + told.cover_lifts.size }

pub fn mark_last_lift(edit told: History) {
  last = next_lift(told) - 1
  for edit lift in told.lifts {
    if lift.number == last { lift.is_mistake = true }
  }

  for edit lift in told.cover_lifts {
    if lift.number == last { lift.is_mistake = true }
  }
}

// As in "restow BLU1 1+3". An open job has "..." in place of its second lift.
pub fn describe(job: Job) -> Text {
  rest = if job.second is some(second) {
    "+{second}"
  } else if job.is_complete() {
    ""
  } else {
    "..."
  }

  name = match job.subject {
    :box(number) => short_name(number)
    :cover(cover) => copy cover[..]
  }

  "{job.kind.name} {name} {job.first}{rest}"
}

// As in "RED cargo RED1", or the name of the terminal's fault.
pub fn describe_cause(cause: Cause) -> Text {
  match cause {
    :line(charge) => "{charge.line} {charge.ground.name} {short_name(charge.container)}"
    :terminal(fault) => copy fault.name
  }
}

// Each job with its cause, as in "restow BLU1 1+3: RED cargo RED1". Every lift has to be explained.
pub fn causes_after(steps: [Str]) -> List<Text> {
  outcome = history(steps).replay()
  expect outcome.unexplained.is_empty()
  outcome.jobs.map(job => "{describe(job)}: {describe_cause(job.cause)}")
}
