// Ships' calls, and the lines that take part in each.
import error
import json { Json }
import sql { Row }
import server/db { Page, Tx }
import server/http { Created }
import server/owned
import server/row
import server/verbs { Verbs }
import ./access { Call, ForLine, Planner, User }
import ./billing { Rates }
import ./lines
import ./names { LineCode, Name }

pub fn add_routes(edit router: http.Router<Text>) {
  router.change("POST /calls", open_call)
  router.query("GET /calls", list_calls)
  router.query("GET /calls/:id", show_call)
  router.change("PUT /calls/:id/lines/:line/rates", set_rates)
  router.query("GET /calls/:id/lines/:line/rates", show_rates)
}

data NewCall is Json { ship: Name }
data Opened is Json, Row { id: Int }

fn open_call(planner: Planner, edit tx: Tx, new: NewCall) -> Created<Opened> {
  Created(
    row.required(
      tx.execute_one<Opened>(
        "insert into {access.new_calls(planner)} (ship) values ({new.ship}) returning id"
      )
    )
  )
}

data CallView is Row { id: Int, ship: Text, opened_at: Moment, closed_at: Moment? }
CallView is Json { writes_null = true }

fn list_calls(user: User, edit tx: Tx, paging: owned.Wanted<100>) -> Page<CallView> {
  tx.page<CallView>(access.calls(user), "id desc", paging.page())
}

fn show_call(user: User, edit tx: Tx, id: Int) -> CallView {
  error.found(tx.find<CallView>(access.calls(user), id))
}

// A line takes part in a call once it has rates there.
fn set_rates(planner: Planner, edit tx: Tx, id: Int, line: LineCode, rates: Rates) {
  open = access.lock_open_call(edit tx, planner.user, id)
  lines.check_known(edit tx, planner, line)
  tx.execute("""
    insert into {access.rates_to_change(planner, open)}
      (call_id, line, discharge, load, shift, restow, hatch)
    values ({id}, {line}, {rates.discharge}, {rates.load}, {rates.shift}, {rates.restow},
      {rates.hatch})
    on conflict (call_id, line) do update set discharge = excluded.discharge, load = excluded.load,
      shift = excluded.shift, restow = excluded.restow, hatch = excluded.hatch
    """)
}

fn show_rates(caller: ForLine, edit tx: Tx, id: Int) -> Rates {
  rates_of(edit tx, access.find_call(edit tx, caller.user, id), caller)
}

// Fails with 404 if the line takes no part in the call.
pub fn rates_of(edit tx: Tx, call: Call, caller: ForLine) -> Rates {
  tx.one<Rates>("select * from {access.rates(call, caller)}")
    else fail error.not_found("that line has no rates for this call")
}

// A 409 whose sentence has `subject` in place of `{it}`.
pub fn conflict(code: Literal, sentence: Literal, subject: Str) -> error.Error {
  error.with_sentence(error.conflict(code: "{code}"), sentence, [("it", copy subject)])
}
