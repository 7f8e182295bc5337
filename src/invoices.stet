// Each line's invoice. It's a draft until the call closes, and is then saved, so that not even a
// later change to the rules can alter it.
import error
import json { Json }
import sql { Row }
import server/db { Tx }
import server/http
import server/verbs { Verbs }
import ./access { Call, ForLine, Planner }
import ./billing { Invoice, Item, Rates }
import ./calls
import ./names { LineCode }
import ./progress

pub fn add_routes(edit router: http.Router<Text>) {
  router.query("GET /calls/:id/lines/:line/invoice", show_invoice)
  router.query("GET /calls/:id/invoices", list_invoices)
  router.change("POST /calls/:id/close", close_call)
}

data LineRates is Row { line: LineCode, rates: Rates }
data ItemRow is Row { call_id: Int, line: LineCode, item: Item }

fn show_invoice(caller: ForLine, edit tx: Tx, id: Int) -> Invoice {
  call = access.find_call(edit tx, caller.user, id)
  rates = calls.rates_of(edit tx, call, caller)
  invoices_of(edit tx, call, [LineRates { line: caller.line, rates }])[0]
}

data Invoices is Json { invoices: List<Invoice> }

fn list_invoices(planner: Planner, edit tx: Tx, id: Int) -> Invoices {
  call = access.find_call(edit tx, planner.user, id)
  lines = lines_of(edit tx, planner, call)
  Invoices { invoices: invoices_of(edit tx, call, lines) }
}

fn lines_of(edit tx: Tx, planner: Planner, call: Call) -> List<LineRates> {
  tx.all<LineRates>("select * from {access.all_rates(planner, call)} order by line")
}

fn invoices_of(edit tx: Tx, call: Call, lines: [LineRates]) -> List<Invoice> {
  if call.is_closed {
    return lines.map(party => {
      rows = access.invoice_items(call, party.line)
      Invoice(party.line, is_final: true, tx.all<Item>("select * from {rows} order by first_lift"))
    })
  }

  outcome = progress.outcome_of(edit tx, call)
  lines.map(party => {
    Invoice(party.line, is_final: false, billing.items_for(party.line, party.rates, outcome.jobs))
  })
}

fn close_call(planner: Planner, edit tx: Tx, id: Int) {
  open = access.lock_open_call(edit tx, planner.user, id)
  outcome = progress.history_of(edit tx, open.call).replay()
  if not outcome.can_close() {
    fail error.conflict("there's still work to do or a lift to explain", code: "work_remains")
  }

  items = lines_of(edit tx, planner, open.call).flat_map(party => {
    billing.items_for(party.line, party.rates, outcome.jobs)
      .map(item => ItemRow { call_id: id, line: party.line, item })
  })

  _ = tx.insert_all(access.invoice_items_to_add(planner, open), items)
  access.mark_closed(edit tx, planner, open)
}
