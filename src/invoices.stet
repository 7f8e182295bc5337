// Each line's invoice for a call.
import server/db { Tx }
import server/http
import server/verbs { Verbs }
import ./access { ForLine }
import ./billing { Invoice }
import ./calls
import ./progress

pub fn add_routes(edit router: http.Router<Text>) {
  router.query("GET /calls/:id/lines/:line/invoice", show_invoice)
}

fn show_invoice(caller: ForLine, edit tx: Tx, id: Int) -> Invoice {
  call = access.find_call(edit tx, caller.user, id)
  rates = calls.rates_of(edit tx, call, caller)
  items = billing.items_for(caller.line, rates, progress.outcome_of(edit tx, call).jobs)
  Invoice(caller.line, is_final: false, items)
}
