// A container terminal's service, which matches crane lifts to the shipping lines' lists and bills
// the lines. Any number of copies can share the database. NOTES.md has the rules.

import cores
import error
import json
import keys
import settings
import system
import server/config
import server/db { Db, Tx }
import server/http
import ./access { Role }
import ./accounts
import ./arrival
import ./billing
import ./calls
import ./database
import ./invoices
import ./lifts
import ./lines
import ./lists
import ./progress
import ./replay

// A call only closes if its record, as last read in the same transaction, leaves nothing to do.
claim before access.mark_closed(_, _, open) inside db.change {
  last progress.history_of(_, call) returned history
    and call.id == open.call.id
    and any replay.History.replay(replayed) returned outcome {
      replayed == history and outcome.can_close()
    }
}

// The invoices that are saved are the drafts, for that same record and the rates read with it.
claim before invoices.save_invoices(_, _, open, saved) inside db.change {
  last progress.history_of(_, call) returned history
    and call == open.call
    and any invoices.lines_of(_, _, rated) returned parties {
      rated == call and saved == billing.drafts(parties, history.replay().jobs)
    }
}

// A call doesn't close without them, and nothing else adds an item.
claim before access.mark_closed(_, _, open) inside db.change {
  any invoices.save_invoices(_, _, billed, _) returned _ { billed == open }
}

claim never uses access.invoice_items_to_add except [invoices.save_invoices]

// Every change that replays a call gets as long to do that as any other.
claim never uses replay.History.replay except [progress.outcome_of, progress.outcome_in_change]

// Only a cut withdraws for every line at once.
claim never uses access.withdrawals_to_add except [invoices.cut_call]

fn add_routes(edit router: http.Router<Text>) {
  lines.add_routes(edit router)
  accounts.add_routes(edit router)
  calls.add_routes(edit router)

  // These read or write a whole ship's worth of boxes. The memory is for the largest record that
  // agents can make (lists.max_changes_by_call).
  router.with(http.Options { max_body: 4 << 20, cpu: 10s, memory: 1 << 30 }, group => {
    arrival.add_routes(edit group)
    lists.add_routes(edit group)
    progress.add_routes(edit group)
    invoices.add_routes(edit group)
  })

  lifts.add_routes(edit router)
  router.health("/healthz", () => true)
}

// A refusal's sentence can name a caller's box or slot, which its logged message mustn't.
fn error_response(request: http.Request, failure: error.Error) -> http.Response {
  (sentence, values) = failure.sentence() else return http.json_errors(request, failure)
  var message = copy sentence
  for (name, value) in values { message = message.replace("\{{name}}", value) }
  http.json(
    failure.status,
    json.object().put("error", message).put("code", failure.client_code()).finish(),
  )
}

// HOSTS lists the names that the server answers to, and DATABASE_URL names the database.
fn main() {
  system.private_file_modes()  // so that this machine's other users can't read what it saves
  host = settings.host("HOST") else "127.0.0.1"
  port = settings.port("PORT") else 8080
  admin_token = Keys.get("ADMIN_TOKEN") else fail config.invalid("ADMIN_TOKEN", "it isn't set")
  if not keys.has_min_size(admin_token, 16) {
    fail config.invalid("ADMIN_TOKEN", "it's under 16 bytes, so it could be guessed")
  }

  http_config = http.Config { max_body: 65_536, staff_role: Int(Role.clerk) }

  // Check the settings first, since a migration can't be undone.
  http_config.validate(host)

  // Many cranes write to one call, so its writers queue for its lock (access.lock_open_call), where
  // serializable transactions would keep conflicting and starting again.
  var opened = db.open_from_settings(db.all_read_committed())
  opened.migrate<database.Migrations>()

  // Up to four cores serve requests. They share what's created above, and the database's
  // connections. Each has its own copy of anything that's created inside this call.
  cores.each(config.core_count(port), _ => {
    with Db = opened {
      http.serve(
        host,
        port,
        http_config,
        request => access.sign_in(request, admin_token),
        error_response,
        add_routes,
      )
    }
  })
}
