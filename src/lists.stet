// The lines' loading and unloading lists. Every change to them is kept, with its time.
import error
import json { Json }
import sql { Row }
import server/db { Tx }
import server/http
import server/row
import server/verbs { Verbs }
import ./access { Call, ForLine, OpenCall, Planner }
import ./amendments { Entry, Refusal }
import ./arrival
import ./calls
import ./cuts { Withdrawal }
import ./events { Change, Order }
import ./names { Container, LineCode }
import ./slots { Slot, Spot }

pub fn add_routes(edit router: http.Router<Text>) {
  router.change("POST /calls/:id/lines/:line/lists", amend)
  router.query("GET /calls/:id/lines/:line/lists", show_lists)
}

// About twice what it takes to empty and refill the largest ship. Planners aren't held to either
// limit, so a line that reaches one can still be worked.
const max_changes_by_line = 100_000

// The whole record has to fit in a request's memory, or the call could never close.
const max_changes_by_call = 500_000

// A line's first list is just its first amendment.
data Amendment is Json {
  discharge: List<Container> = [],
  load: List<Spot> = [],
  withdraw: List<Container> = [],
}

fn Amendment.entries(self) -> List<Entry> {
  @discharge.map(container => Entry { container, order: :discharge })
    + @load.map(spot => Entry { container: spot.container, order: :load(spot.slot) })
    + @withdraw.map(container => Entry { container, order: :withdraw })
}

data Amended is Json { changes: Int }

fn amend(caller: ForLine, edit tx: Tx, id: Int, amendment: Amendment) -> Amended {
  entries = amendment.entries()
  error.check(
    not names.has_repeat(entries.map(entry => entry.container)),
    "a container is in the amendment twice",
  )

  open = access.lock_open_call(edit tx, caller.user, id)
  _ = calls.rates_of(edit tx, open.call, caller)
  plan = arrival.read_plan(edit tx, open.call)
  listed = read_listed(edit tx, open.call)
  accepted = amendments.accept(plan, listed, caller.line, entries) catch refusal {
    fail conflict_for(refusal)
  }

  if caller.user.role == :agent { check_limits(edit tx, open.call, caller.line, accepted.size) }

  stamp = access.stamp(edit tx, open, accepted.size)
  var changes = List<SavedChange>()
  for index, entry in accepted {
    change = ChangeRow.new(stamp.first_sequence + index, stamp.at, caller.line, entry)
    changes.push(SavedChange { call_id: id, recorded_by: caller.user.id, change })
  }

  Amended { changes: tx.insert_all(access.changes_to_add(caller, open), changes) }
}

// Records these as the planner's own amendments would be.
pub fn withdraw_all(edit tx: Tx, planner: Planner, open: OpenCall, withdrawn: [Withdrawal]) {
  stamp = access.stamp(edit tx, open, withdrawn.size)
  var changes = List<SavedChange>()
  for index, withdrawal in withdrawn {
    entry = Entry { container: withdrawal.container, order: :withdraw }
    change = ChangeRow.new(stamp.first_sequence + index, stamp.at, withdrawal.line, entry)
    changes.push(SavedChange { call_id: open.call.id, recorded_by: planner.user.id, change })
  }

  _ = tx.insert_all(access.withdrawals_to_add(planner, open), changes)
}

data ChangeCounts is Row { by_line: Int, by_call: Int }

fn check_limits(edit tx: Tx, call: Call, line: LineCode, added: Int) {
  earlier = row.required(tx.one<ChangeCounts>("""
    select count(*) filter (where line = {line}) as by_line, count(*) as by_call
    from {access.changes(call)}
    """))
  if earlier.by_line + added > max_changes_by_line {
    fail error.conflict("this line has changed its lists too often", code: "too_many_changes")
  }

  if earlier.by_call + added > max_changes_by_call {
    fail error.conflict("this call's lists have changed too often", code: "too_many_changes")
  }
}

pub fn conflict_for(refusal: Refusal) -> error.Error {
  match refusal {
    :not_in_plan(container) => calls.conflict(
      "not_in_plan",
      `{it} isn't in the arrival plan under the line that lists it`,
      container,
    )
    :arrived_aboard(container) => calls.conflict(
      "arrived_aboard",
      `{it} can't both arrive on the ship and be loaded`,
      container,
    )
    :listed_by_another(container) =>
      calls.conflict("listed_by_another", `{it} is on another line's list`, container)
    :not_listed(container) =>
      calls.conflict("not_listed", `{it} isn't on this line's lists`, container)
    :slot_taken(slot) => calls.conflict("slot_taken", `two loads would overlap at {it}`, "{slot}")
  }
}

data Lists is Json { discharge: List<Container> = [], load: List<Spot> = [] }

fn show_lists(caller: ForLine, edit tx: Tx, id: Int) -> Lists {
  call = access.find_call(edit tx, caller.user, id)
  _ = calls.rates_of(edit tx, call, caller)
  var lists = Lists {}
  for entry in amendments.lists_of(caller.line, read_listed(edit tx, call)) {
    match entry.order {
      :discharge => lists.discharge.push(entry.container)
      :load(slot) => lists.load.push(Spot { container: entry.container, slot })
      :withdraw => {}
    }
  }

  lists
}

// ## Storage

type Action = discharge | load | withdraw
Action is Row

data ChangeRow is Row {
  number: Int,
  at: Moment,
  line: LineCode,
  container: Container,
  action: Action,
  slot: Slot?,
}

data SavedChange is Row { call_id: Int, recorded_by: Int, change: ChangeRow }

fn ChangeRow.new(sequence: Int, at: Moment, line: LineCode, entry: Entry) -> ChangeRow {
  blank = ChangeRow {
    number: sequence,
    at,
    line,
    container: entry.container,
    action: :withdraw,
    slot: none,
  }

  match entry.order {
    :discharge => ChangeRow { ..blank, action: :discharge }
    :load(slot) => ChangeRow { ..blank, action: :load, slot }
    :withdraw => blank
  }
}

fn ChangeRow.change(take self) -> Change {
  order: Order = match @action {
    :discharge => :discharge
    :load => :load(@slot else panic("a constraint gives every load a slot"))
    :withdraw => :withdraw
  }

  Change { sequence: @number, at: @at, line: @line, container: @container, order }
}

// A call can have a million, so this moves their texts, where `map` would copy them.
fn changes_in(take rows: List<ChangeRow>) -> List<Change> {
  var changes = List<Change>()
  changes.reserve(rows.size)
  for found in take rows { changes.push(found.change()) }
  changes
}

pub fn read_changes(edit tx: Tx, call: Call) -> List<Change> {
  changes_in(tx.all<ChangeRow>("select * from {access.changes(call)}"))
}

// The latest change to each box that's on any line's lists.
pub fn read_listed(edit tx: Tx, call: Call) -> List<Change> {
  latest = tx.all<ChangeRow>("""
    select distinct on (container) * from {access.changes(call)} order by container, number desc
    """)
  changes_in(latest.filter(found => found.action != :withdraw))
}
