// Each line's invoice. It's a draft until the call closes, and is then saved, so that not even a
// later change to the rules can alter it.
import error
import json { Json }
import sql { Row }
import server/db { Tx }
import server/http
import server/row_ids
import server/verbs { Verbs }
import ./access { Call, ForLine, OpenCall, Planner }
import ./billing { Invoice, Item, LineRates, Money }
import ./calls
import ./cuts { Withdrawal }
import ./lists
import ./names { LineCode }
import ./progress
import ./replay

pub fn add_routes(edit router: http.Router<Text>) {
  router.query("GET /calls/:id/lines/:line/invoice", show_invoice)
  router.query("GET /calls/:id/invoices", list_invoices)
  router.with(progress.replaying_change, group => {
    group.change("POST /calls/:id/close", close_call)
    group.change("POST /calls/:id/cut", cut_call)
  })
}

data ItemRow is Row { call_id: Int, line: LineCode, item: Item }

fn show_invoice(caller: ForLine, edit tx: Tx, id: Int) -> Invoice {
  call = access.find_call(edit tx, caller.user, id)
  rates = calls.rates_of(edit tx, call, caller)
  invoices_of(edit tx, call, [LineRates { line: caller.line, rates }])[0]
}

data Invoices is Json { invoices: List<Invoice> }

fn list_invoices(planner: Planner, edit tx: Tx, id: Int) -> Invoices {
  call = access.find_call(edit tx, planner.user, id)
  lines = lines_of(edit tx, planner, call)
  Invoices { invoices: invoices_of(edit tx, call, lines) }
}

fn lines_of(edit tx: Tx, planner: Planner, call: Call) -> List<LineRates> {
  tx.all<LineRates>("select * from {access.all_rates(planner, call)} order by line")
}

fn invoices_of(edit tx: Tx, call: Call, lines: [LineRates]) -> List<Invoice> {
  claim if succeeds and not call.is_closed {
    any progress.outcome_of(_, asked) returned outcome {
      asked == call and result == billing.drafts(lines, outcome.jobs)
    }
  }

  claim if succeeds {
    every invoice in result {
      invoice.total == invoice.items.sum(item => Money(item.amount))
    }
  }

  if call.is_closed {
    return lines.map(party => {
      rows = access.invoice_items(call, party.line)
      Invoice(party.line, is_final: true, tx.all<Item>("select * from {rows} order by first_lift"))
    })
  }

  billing.drafts(lines, progress.outcome_of(edit tx, call).jobs)
}

fn close_call(planner: Planner, edit tx: Tx, id: Int) {
  // Once the record is found to leave nothing to do, the call closes unless saving fails.
  claim after replay.History.replay(_) returned outcome {
    if outcome.can_close() { save_invoices called }
  }

  claim after save_invoices(_, _, _, _) returned _ { access.mark_closed called }
  claim if succeeds { access.mark_closed returned _ }

  // Nothing stops it from looking, but a call that's missing or closed, or the database.
  claim after access.lock_open_call(_, _, _) returned _ {
    lines_of failed _ or progress.history_of failed _ or replay.History.replay called
  }

  close(edit tx, planner, access.lock_open_call(edit tx, planner.user, id))
}

data Cut is Json { withdrawn: List<Withdrawal> }

// A list change is never deleted, so a repeated request may always be shown these.
Cut is row_ids.Searchable { skip withdrawn }

// The call stays locked from before its record is read until it has closed, so nothing comes
// between.
fn cut_call(planner: Planner, edit tx: Tx, id: Int) -> Cut {
  // The reply has just what was withdrawn, and is only sent if the call closed.
  claim if succeeds {
    access.mark_closed returned _
      and work_to_give_up returned result.withdrawn
      and any lists.withdraw_all(_, _, _, saved) returned _ { saved == result.withdrawn }
  }

  // The invoices come from a record that's read after the withdrawals.
  claim before save_invoices(_, _, _, _) {
    lists.withdraw_all returned _
      and after lists.withdraw_all(_, _, _, _) returned _ { progress.history_of returned _ }
  }

  claim before work_to_give_up(_, call) {
    any access.lock_open_call(_, _, _) returned locked { locked.call == call }
  }

  open = access.lock_open_call(edit tx, planner.user, id)
  withdrawn = work_to_give_up(edit tx, open.call)
  lists.withdraw_all(edit tx, planner, open, withdrawn)
  close(edit tx, planner, open)
  Cut { withdrawn }
}

fn work_to_give_up(edit tx: Tx, call: Call) -> List<Withdrawal> {
  claim if succeeds {
    any progress.history_of(_, asked) returned history {
      asked == call and any lists.read_listed(_, same) returned listed {
        same == call and cuts.withdrawals(listed, history.replay()) == result
      }
    }
  }

  outcome = progress.outcome_in_change(edit tx, call)
  cuts.withdrawals(lists.read_listed(edit tx, call), outcome) else fail error.conflict(
    "there's still a lift to explain, or work that can't be given up",
    code: "work_remains",
  )
}

fn close(edit tx: Tx, planner: Planner, open: OpenCall) {
  lines = lines_of(edit tx, planner, open.call)
  outcome = progress.outcome_in_change(edit tx, open.call)
  if not outcome.can_close() {
    fail error.conflict("there's still work to do or a lift to explain", code: "work_remains")
  }

  save_invoices(edit tx, planner, open, billing.drafts(lines, outcome.jobs))
  access.mark_closed(edit tx, planner, open)
}

fn save_invoices(edit tx: Tx, planner: Planner, open: OpenCall, invoices: [Invoice]) {
  claim if succeeds {
    any Tx.insert_all<access.InvoiceItems, sql.Everyone, ItemRow>(_, _, items) returned _ {
      items == rows_of(open.call.id, invoices)
    }
  }

  _ = tx.insert_all(access.invoice_items_to_add(planner, open), rows_of(open.call.id, invoices))
}

fn rows_of(call_id: Int, invoices: [Invoice]) -> List<ItemRow> {
  // Each item is saved once, under its own line, and nothing else is.
  claim result.size == invoices.sum(invoice => invoice.items.size)
  claim every invoice in invoices {
    every item in invoice.items { result.has(ItemRow { call_id, line: invoice.line, item }) }
  }

  claim every row in result {
    row.call_id == call_id
      and any invoice in invoices { invoice.line == row.line and invoice.items.has(row.item) }
  }

  invoices.flat_map(invoice => invoice.items.map(item => ItemRow {
    call_id,
    line: invoice.line,
    item,
  }))
}
