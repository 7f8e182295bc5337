// What's recorded about a call. Jobs and bills are all worked out from these.
//
// A call's list changes, lifts and decisions share one series, in the order that they're received.
// The `sequence` of each is its place in that, and orders those that have the same time.
import json { Json }
import sql { Row }
import ./names { Container, CoverName, LineCode }
import ./slots { Slot }

// A box that was aboard when the ship arrived.
pub data Arrival is Json, Row { container: Container, line: LineCode, slot: Slot }

// What a line asks for one box. Withdrawing takes it off the line's lists.
pub type Order = discharge | load(Slot) | withdraw

// One entry of a list or of an amendment.
pub data Change { sequence: Int, at: Moment, line: LineCode, container: Container, order: Order }

// When a change or a decision was received.
pub data Receipt { at: Moment, sequence: Int }
pub Receipt is Ordered

pub type Move = off(Slot) | on(Slot) | shift(from: Slot, to: Slot)

// None stands for the quay.
pub fn Move.between(from: Slot?, to: Slot?) -> Move? {
  claim (result is none) == (from == to)
  claim if result is some(move) { move.origin() == from and move.destination() == to }

  start = from else return :on(try to)
  end = to else return :off(start)
  if start == end { none } else { :shift(start, end) }
}

// Where the box starts, or none for the quay.
pub fn Move.origin(self) -> Slot? {
  match self {
    :on(_) => none
    :off(from) | :shift(from, _) => from
  }
}

// Where the box ends up, or none for the quay.
pub fn Move.destination(self) -> Slot? {
  match self {
    :off(_) => none
    :on(to) | :shift(_, to) => to
  }
}

// Lines see a lift's `number`, so that only counts lifts. They never see its `sequence`.
pub data Lift {
  number: Int,
  sequence: Int,
  at: Moment,
  container: Container,
  move: Move,
  decision: Receipt? = none,  // A planner's latest decision that the box needn't be put back.
  is_mistake: Bool = false,   // A planner has said that it's down to the terminal's own mistake.
}

pub type CoverMove = open | close
pub CoverMove is Json
pub CoverMove is Row

// It's numbered, timed and marked as a box's lift is, and in the same series.
pub data CoverLift {
  number: Int,
  sequence: Int,
  at: Moment,
  cover: CoverName,
  move: CoverMove,
  is_mistake: Bool = false,
}

pub type Event = change(Change) | lift(Lift) | cover_lift(CoverLift)
