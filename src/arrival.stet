// The arrival plan, which says where each box and hatch cover was when the ship came in.
import error
import json { Json }
import sql { Row }
import server/db { Tx }
import server/http
import server/verbs { Verbs }
import ./access { Call, Clerk, Planner }
import ./amendments
import ./covers { Cover }
import ./events { Arrival }
import ./lists
import ./names
import ./slots { Spot }

pub fn add_routes(edit router: http.Router<Text>) {
  router.change("PUT /calls/:id/arrival", replace_plan)
  router.query("GET /calls/:id/arrival", show_plan)
}

// Wider covers make a call slow to replay. This isn't in Cover's type, since a plan that was stored
// before the limit may have them.
const max_cover_rows = 12

data Plan is Json { boxes: List<Arrival>, covers: List<Cover>? = none }
data ArrivalRow is Row { call_id: Int, box: Arrival }
data CoverRow is Row { call_id: Int, cover: Cover }

// A plan can be corrected for as long as the call is open.
fn replace_plan(planner: Planner, edit tx: Tx, id: Int, plan: Plan) {
  error.check(
    not names.has_repeat(plan.boxes.map(box => box.container)),
    "a container is in the plan twice",
  )
  spots = plan.boxes.map(box => Spot { container: box.container, slot: box.slot })
  if slots.first_clash(spots) is some(slot) {
    fail error.with_sentence(error.bad_request(code: "slot_taken"), `two boxes overlap at {slot}`, [
      ("slot", "{slot}"),
    ])
  }

  planned = plan.covers else []
  error.check(
    planned.all(cover => cover.rows.size <= max_cover_rows),
    "a cover has more than {max_cover_rows} rows",
  )
  error.check(not names.has_repeat(planned.map(cover => cover.name)), "two covers share a name")
  error.check(not covers.has_overlap(planned), "two covers overlap")

  open = access.lock_open_call(edit tx, planner.user, id)
  listed = lists.read_listed(edit tx, open.call)
  amendments.check_plan(plan.boxes, listed) catch refusal { fail lists.conflict_for(refusal) }

  rows = access.arrivals_to_change(planner, open)
  tx.execute("delete from {rows}")
  _ = tx.insert_all(rows, plan.boxes.map(box => ArrivalRow { call_id: id, box }))

  cover_rows = access.covers_to_change(planner, open)
  tx.execute("delete from {cover_rows}")
  _ = tx.insert_all(cover_rows, planned.map(cover => CoverRow { call_id: id, cover }))
}

fn show_plan(clerk: Clerk, edit tx: Tx, id: Int) -> Plan {
  call = access.find_call(edit tx, clerk.user, id)
  planned = read_covers(edit tx, call)
  Plan { boxes: read_plan(edit tx, call), covers: if planned.is_empty() { none } else { planned } }
}

pub fn read_plan(edit tx: Tx, call: Call) -> List<Arrival> {
  tx.all<Arrival>("select * from {access.arrivals(call)} order by slot")
}

pub fn read_covers(edit tx: Tx, call: Call) -> List<Cover> {
  tx.all<Cover>("select * from {access.covers(call)} order by name")
}
