// The crane clerks' record. A lift is never edited or deleted. A wrong one is voided by a note.
import error
import json { Json }
import sql { Row }
import server/db { Page, Tx }
import server/http { Created }
import server/owned
import server/verbs { Verbs }
import ./access { Call, Clerk, OpenCall, Planner, User }
import ./events { CoverLift, CoverMove, Lift, Move, Receipt }
import ./names { Container, CoverName, Name, Reason }
import ./slots { Slot }

pub fn add_routes(edit router: http.Router<Text>) {
  router.change("POST /calls/:id/lifts", record_lift)
  router.query("GET /calls/:id/lifts", list_lifts)
  router.change("POST /calls/:id/lifts/:number/void", void_lift)
  router.change("POST /calls/:id/lifts/:number/mistake", admit_mistake)
  router.query("GET /calls/:id/notes", list_notes)
}

// How far ahead of the server's clock a clerk's may be.
const max_clock_lead = 1m

// With no `from` the box came from the quay, and with no `to` it went there. A cover's lift has
// `cover` and `move` in place of those and `container`. `at` is for a lift that's recorded some
// time after it was made.
data NewLift is Json {
  crane: Name,
  container: Container? = none,
  from: Slot? = none,
  to: Slot? = none,
  cover: CoverName? = none,
  move: CoverMove? = none,
  at: Moment? = none,
}

fn NewLift.check_form(self) {
  if @cover is none and @move is none {
    _ = error.check_field("container", @container, "is needed")
    error.check(
      Move.between(@from, @to) is not none,
      "a lift needs a `from`, a `to` or both, and they have to differ",
    )
  } else {
    error.check(
      @container is none and @from is none and @to is none,
      "a cover's lift has no `container`, `from` or `to`",
    )
    _ = error.check_field("cover", @cover, "is needed")
    _ = error.check_field("move", @move, "is needed")
  }
}

data Recorded is Json { number: Int }

fn record_lift(clerk: Clerk, edit tx: Tx, id: Int, new: NewLift) -> Created<Recorded> {
  new.check_form()
  (open, stamp) = access.lock_for_lift(edit tx, clerk, id)
  given = new.at else stamp.at
  error.check(given >= open.call.opened_at, "the lift's time is before the call was opened")
  error.check(given <= stamp.at + max_clock_lead, "the lift's time is in the future")

  // The lift has happened by now, so it mustn't count after anything that's received later.
  at = min(given, stamp.at)
  tx.execute("""
    insert into {access.lifts_to_add(clerk, open)}
      (call_id, number, entry, at, crane, container, from_slot, to_slot, cover, move, recorded_by)
    values ({id}, {stamp.number}, {stamp.sequence}, {at}, {new.crane}, {new.container}, {new.from},
      {new.to}, {new.cover}, {new.move}, {clerk.user.id})
    """)
  Created(Recorded { number: stamp.number })
}

data LiftView is Json {
  number: Int,
  at: Moment,
  crane: Text,
  container: Container?,
  from: Slot?,
  to: Slot?,
  cover: CoverName?,
  move: CoverMove?,
  recorded_by: Int,
}

LiftView is Row {
  from as "from_slot"
  to as "to_slot"
}

fn list_lifts(clerk: Clerk, edit tx: Tx, id: Int, paging: owned.Wanted<1000>) -> Page<LiftView> {
  call = access.find_call(edit tx, clerk.user, id)
  tx.page<LiftView>(access.lifts(call), "number", paging.page())
}

data LiftRow is Row {
  number: Int,
  entry: Int?,
  at: Moment,
  container: Container?,
  from_slot: Slot?,
  to_slot: Slot?,
  cover: CoverName?,
  move: CoverMove?,
}

data NoteRow is Row { lift: Int, kind: NoteKind }

fn has_note(notes: Set<NoteRow>, lift: LiftRow, kind: NoteKind) -> Bool {
  notes.has(NoteRow { lift: lift.number, kind })
}

data DecisionRow is Row { lift: Int, at: Moment, entry: Int }

// The latest for each lift. One that has no sequence goes before a change that has the same time.
fn read_decisions(edit tx: Tx, call: Call) -> Map<Int, Receipt> {
  latest = tx.all<DecisionRow>("""
    select distinct on (lift) lift, at, entry from {access.notes(call)}
    where kind = {NoteKind.left_ashore} order by lift, entry desc
    """)
  Map.of(latest, found => (found.lift, Receipt { at: found.at, sequence: found.entry }))
}

// Returns the boxes' lifts and the covers', without those that were voided.
pub fn read_lifts(edit tx: Tx, call: Call) -> (List<Lift>, List<CoverLift>) {
  notes = Set.of(tx.all<NoteRow>("select lift, kind from {access.notes(call)}"))
  decisions = read_decisions(edit tx, call)
  var box_lifts = List<Lift>(), cover_lifts = List<CoverLift>()
  for found in tx.all<LiftRow>("select * from {access.lifts(call)}") {
    if has_note(notes, found, :voided) { continue }
    (number, sequence, at) = (found.number, found.entry else found.number, found.at)
    is_mistake = has_note(notes, found, :mistake)
    if found.cover is some(cover) {
      move = found.move else panic("a constraint makes every cover's lift open or close it")
      cover_lifts.push(CoverLift { number, sequence, at, cover, move, is_mistake })
    } else {
      container = found.container else panic("a constraint gives every other lift a container")
      move = Move.between(found.from_slot, found.to_slot)
        else panic("a constraint makes every lift go somewhere")
      decision = decisions.get(number)
      box_lifts.push(Lift { number, sequence, at, container, move, decision, is_mistake })
    }
  }

  (box_lifts, cover_lifts)
}

// ## Notes on lifts

type NoteKind = voided | left_ashore | mistake
NoteKind is Json
NoteKind is Row

data Why is Json { reason: Reason }

fn void_lift(clerk: Clerk, edit tx: Tx, id: Int, number: Int, why: Why) {
  open = access.lock_open_call(edit tx, clerk.user, id)
  if clerk.user.role != :planner and is_noted(edit tx, open, number, :mistake) {
    fail error.conflict(
      "only a planner may void a lift that's marked as a mistake",
      code: "lift_marked",
    )
  }

  add_note(edit tx, clerk.user, open, number, :voided, why.reason)
}

fn admit_mistake(planner: Planner, edit tx: Tx, id: Int, number: Int, why: Why) {
  open = access.lock_open_call(edit tx, planner.user, id)
  if is_noted(edit tx, open, number, :voided) {
    fail error.conflict("a lift that was voided can't be marked", code: "lift_voided")
  }

  add_note(edit tx, planner.user, open, number, :mistake, why.reason)
}

// The call's lock keeps the answer true until the transaction ends.
fn is_noted(edit tx: Tx, open: OpenCall, lift: Int, kind: NoteKind) -> Bool {
  notes = access.notes(open.call)
  tx.one<Int>("select lift from {notes} where lift = {lift} and kind = {kind} limit 1") is not none
}

// If the lift has such a note already, that one stands.
fn add_note(edit tx: Tx, by: User, open: OpenCall, lift: Int, kind: NoteKind, reason: Reason) {
  _ = error.found(tx.one<Int>("select number from {access.lifts(open.call)} where number = {lift}"))
  tx.execute("""
    insert into {access.notes_to_add(open)} (call_id, lift, kind, reason, recorded_by)
    values ({open.call.id}, {lift}, {kind}, {reason}, {by.id})
    on conflict (call_id, lift, kind, entry) do nothing
    """)
}

// It's stamped as a list change is, so that it's known which of them came first.
pub fn add_decision(edit tx: Tx, planner: Planner, open: OpenCall, lift: Int, reason: Reason) {
  stamp = access.stamp(edit tx, open, 1)
  tx.execute("""
    insert into {access.notes_to_add(open)} (call_id, lift, kind, entry, at, reason, recorded_by)
    values ({open.call.id}, {lift}, {NoteKind.left_ashore}, {stamp.first_sequence}, {stamp.at},
      {reason}, {planner.user.id})
    """)
}

data NoteView is Row {
  lift: Int,
  kind: NoteKind,
  entry: Int = 0,
  reason: Text,
  at: Moment,
  recorded_by: Int,
}

NoteView is Json { skip entry }  // It's only there to order the pages.

fn list_notes(clerk: Clerk, edit tx: Tx, id: Int, paging: owned.Wanted<1000>) -> Page<NoteView> {
  call = access.find_call(edit tx, clerk.user, id)
  tx.page<NoteView>(access.notes(call), "lift, kind, entry", paging.page())
}
