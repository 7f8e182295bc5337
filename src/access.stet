// Who is calling, and which rows they may reach. A statement takes each table from one of these
// functions, so a handler can't forget the rule.

import error
import json { Json }
import keys
import sql { Row }
import server/auth
import server/db { Tx }
import server/http { SignedIn }
import server/row
import server/tables
import server/verbs
import ./names { LineCode }

// ## Callers

// An agent acts for one shipping line. Clerks and planners are the terminal's staff. They're in
// order of rank, since the library knows a role by its number.
pub type Role = agent | clerk | planner
pub Role is Json
pub Role is Row

// The first account, which a migration adds, is a planner.
pub const admin_id = 1

// Only an agent has a line.
data Account is Row { id: Int, role: Role, line: LineCode? }

// The admin's token is a setting. Every other is stored, as its hash.
pub fn sign_in(request: http.SignInRequest, admin_token: keys.Key) -> auth.SignIn<Text> {
  proof = auth.verify_key("ADMIN_TOKEN", request.bearer(), admin_token) catch e {
    return auth.key_unavailable(e)
  }

  if proof is not none {
    return auth.by_proof_lookup(proof, _ => :found("{admin_id}", Int(Role.planner)))
  }

  auth.by_hash(request.bearer(), hash => {
    owner = Accounts.whole().find_by_token<Account>("token_hash", hash) else return :unknown
    :found("{owner.id}", Int(owner.role))
  })
}

// Anyone who's signed in. It has a line if they're an agent.
pub check User { pub id: Int, pub role: Role, pub line: LineCode? }

fn user_of(edit tx: Tx, by: SignedIn<Text>) -> User {
  account = row.required(tx.one<Account>("select * from {Accounts.readable(by.owner())}"))
  User { id: account.id, role: account.role, line: account.line }
}

pub User is verbs.Caller<Text> {
  checks = []
  fn admit(take by: SignedIn<Text>, _given: (), edit tx: Tx) -> User { user_of(edit tx, by) }
}

// A clerk or a planner.
pub check Clerk { pub user: User }

pub Clerk is verbs.Caller<Text> {
  checks = ["clerk"]
  role = Int(Role.clerk)

  fn admit(take by: SignedIn<Text>, _given: (), edit tx: Tx) -> Clerk {
    Clerk { user: user_of(edit tx, by) }
  }
}

pub check Planner { pub user: User }

pub Planner is verbs.Caller<Text> {
  checks = ["clerk", "planner"]
  role = Int(Role.planner)

  fn admit(take by: SignedIn<Text>, _given: (), edit tx: Tx) -> Planner {
    Planner { user: user_of(edit tx, by) }
  }
}

// Someone who may act for the line in the path, which is one of its agents or a planner.
pub check ForLine { pub user: User, pub line: LineCode }

pub data LineInPath { line: LineCode }

pub ForLine is verbs.Caller<Text> {
  checks = ["the line's agent, or a planner"]

  fn admit(take by: SignedIn<Text>, given: LineInPath, edit tx: Tx) -> ForLine {
    user = user_of(edit tx, by)
    if user.role != :planner and user.line != given.line { fail error.forbidden() }
    ForLine { user, line: given.line }
  }
}

// ## Accounts and lines

pub type Accounts {}

Accounts is tables.OfMember {
  name = "account"
  member_column = "id"
}

pub fn accounts(_: Planner) -> sql.Writable<Accounts, sql.Everyone> { Accounts.whole().shared() }

pub type Lines {}
Lines is tables.Shared { name = "line" }

pub fn lines(_: Planner) -> sql.Writable<Lines, sql.Everyone> { Lines.rows() }

// ## Calls

pub type Calls {}
Calls is tables.Shared { name = "call" }

// Staff see every call, and an agent those that their line takes part in.
fn calls_of(user: User) -> sql.Writable<Calls, sql.Everyone> {
  line = user.line else return Calls.rows()
  Calls.rows().where("id in (select rate.call_id from {RateRows.rows()} where rate.line = {line})")
}

pub fn calls(user: User) -> sql.Rows<Calls> { calls_of(user).read_only() }

pub fn new_calls(_: Planner) -> sql.Writable<Calls, sql.Everyone> { Calls.rows() }

// A call that the user may see.
pub check Call { pub id: Int, pub opened_at: Moment, pub is_closed: Bool }

// A call that's open, and stays locked until the transaction ends. Every write to a call's rows
// needs one, so its writers take turns, and none of them can slip in as it closes.
pub check OpenCall { pub call: Call }

data CallRow is Row { id: Int, opened_at: Moment, closed_at: Moment? }

fn call_of(found: CallRow) -> Call {
  Call { id: found.id, opened_at: found.opened_at, is_closed: found.closed_at is not none }
}

pub fn find_call(edit tx: Tx, user: User, id: Int) -> Call {
  call_of(error.found(tx.find<CallRow>(calls_of(user), id)))
}

pub fn lock_open_call(edit tx: Tx, user: User, id: Int) -> OpenCall {
  call = call_of(error.found(tx.find_for_update<CallRow>(calls_of(user), id)))
  if call.is_closed { fail call_closed() }
  OpenCall { call }
}

fn call_closed() -> error.Error { error.conflict("the call has closed", code: "call_closed") }

pub fn mark_closed(edit tx: Tx, planner: Planner, open: OpenCall) {
  tx.must_change("""
    update {Calls.rows()} set closed_at = now(), closed_by = {planner.user.id}
    where id = {open.call.id}
    """)
}

pub data Stamp is Row { first_sequence: Int, at: Moment }

// Takes the next places in a call's record, and a time that's never before an earlier one's, even
// if this transaction began first or the clock was set back.
pub fn stamp(edit tx: Tx, open: OpenCall, count: Int) -> Stamp {
  row.required(tx.execute_one<Stamp>("""
    update {Calls.rows()}
    set entries = entries + {count}, last_entry_at = greatest(last_entry_at, now())
    where id = {open.call.id}
    returning entries - {count} + 1 as first_sequence, last_entry_at as at
    """))
}

pub data LiftStamp is Row { number: Int, sequence: Int, at: Moment }
data StampedCall is Row { call: CallRow, stamp: LiftStamp }

// Does the work of `lock_open_call` and `stamp` for one lift, and numbers it. That's one statement,
// because the other cranes wait for as long as the lock is held.
pub fn lock_for_lift(edit tx: Tx, clerk: Clerk, id: Int) -> (OpenCall, LiftStamp) {
  found = tx.execute_one<StampedCall>("""
    update {Calls.rows()}
    set entries = entries + 1, last_lift = last_lift + 1,
      last_entry_at = greatest(last_entry_at, now())
    where id = {id} and closed_at is null
    returning id, opened_at, closed_at, last_lift as number, entries as sequence,
      last_entry_at as at
    """) else {
    fail if find_call(edit tx, clerk.user, id).is_closed {
      call_closed()
    } else {
      error.not_found()
    }
  }

  (OpenCall { call: call_of(found.call) }, found.stamp)
}

// ## A call's rows

pub type RateRows {}
RateRows is tables.Shared { name = "rate" }

pub fn rates(call: Call, caller: ForLine) -> sql.Rows<RateRows> {
  RateRows.rows().where("call_id = {call.id} and line = {caller.line}").read_only()
}

pub fn all_rates(_: Planner, call: Call) -> sql.Rows<RateRows> {
  RateRows.rows().where("call_id = {call.id}").read_only()
}

pub fn rates_to_change(_: Planner, open: OpenCall) -> sql.Writable<RateRows, sql.Everyone> {
  RateRows.rows().restrict_to("call_id = {open.call.id}")
}

pub type Arrivals {}
Arrivals is tables.Shared { name = "arrival" }

pub fn arrivals(call: Call) -> sql.Rows<Arrivals> {
  Arrivals.rows().where("call_id = {call.id}").read_only()
}

pub fn arrivals_to_change(_: Planner, open: OpenCall) -> sql.Writable<Arrivals, sql.Everyone> {
  Arrivals.rows().restrict_to("call_id = {open.call.id}")
}

pub type CoverRows {}
CoverRows is tables.Shared { name = "cover" }

pub fn covers(call: Call) -> sql.Rows<CoverRows> {
  CoverRows.rows().where("call_id = {call.id}").read_only()
}

pub fn covers_to_change(_: Planner, open: OpenCall) -> sql.Writable<CoverRows, sql.Everyone> {
  CoverRows.rows().restrict_to("call_id = {open.call.id}")
}

pub type Changes {}
Changes is tables.Shared { name = "list_change" }

// Every line's, since one line's bill depends on the others' lists. Don't send these to an agent.
pub fn changes(call: Call) -> sql.Rows<Changes> {
  Changes.rows().where("call_id = {call.id}").read_only()
}

pub fn changes_to_add(caller: ForLine, open: OpenCall) -> sql.Writable<Changes, sql.Everyone> {
  Changes.rows().restrict_to("call_id = {open.call.id} and line = {caller.line}")
}

// Any line's, for a cut.
pub fn withdrawals_to_add(_: Planner, open: OpenCall) -> sql.Writable<Changes, sql.Everyone> {
  Changes.rows().restrict_to("call_id = {open.call.id} and action = 'withdraw'")
}

pub type Lifts {}
Lifts is tables.Shared { name = "lift" }

pub fn lifts(call: Call) -> sql.Rows<Lifts> {
  Lifts.rows().where("call_id = {call.id}").read_only()
}

pub fn lifts_to_add(_: Clerk, open: OpenCall) -> sql.Writable<Lifts, sql.Everyone> {
  Lifts.rows().restrict_to("call_id = {open.call.id}")
}

pub type Notes {}
Notes is tables.Shared { name = "lift_note" }

pub fn notes(call: Call) -> sql.Rows<Notes> {
  Notes.rows().where("call_id = {call.id}").read_only()
}

pub fn notes_to_add(open: OpenCall) -> sql.Writable<Notes, sql.Everyone> {
  Notes.rows().restrict_to("call_id = {open.call.id}")
}

pub type InvoiceItems {}
InvoiceItems is tables.Shared { name = "invoice_item" }

pub fn invoice_items(call: Call, line: LineCode) -> sql.Rows<InvoiceItems> {
  InvoiceItems.rows().where("call_id = {call.id} and line = {line}").read_only()
}

pub fn invoice_items_to_add(
  _: Planner,
  open: OpenCall,
) -> sql.Writable<InvoiceItems, sql.Everyone> {
  InvoiceItems.rows().restrict_to("call_id = {open.call.id}")
}
