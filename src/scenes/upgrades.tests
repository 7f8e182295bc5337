// Databases that older builds wrote. The server migrates each as it starts.
import sql { Sql }
import server/test_db
import ../main { with_upgraded_server }
import ./berth { Berth, lift_body, plan_body, put_back_to, red1_under_p, why }
import ./clients { is_allowed, planner }

with main

test "a call that was open before lifts had their own numbers keeps its order, and carries on" {
  inserts: List<Sql> = [
    "insert into line values ('RED', 'Red Line'), ('BLU', 'Blue Line')",
    "insert into call (ship, entries) values ('Northern Star', 2)",
    "insert into rate values (1, 'RED', 1, 1, 1, 1)",
    "insert into arrival values (1, 'BLUU0000001', 'BLU', '020182')",
    "insert into list_change values (1, 1, now(), 'RED', 'REDU0000001', 'load', '020182', 1)",
    "insert into lift values (1, 2, now(), 'QC1', 'BLUU0000001', '020182', null, 1)",
  ]
  with_upgraded_server(:before_closed_call_takes_no_writes, inserts, () => {
    put_back = planner().post("/calls/1/lifts", lift_body("on BLU1 060182"))
    expect put_back.int_at("number") == 3
    expect planner().get("/calls/1/lines/RED/invoice").int_at("items.0.first_lift") == 2
  })
}

test "the database keeps no second token for the first planner, even one from an older build" {
  inserts: List<Sql> = ["update account set token_hash = 'old'"]
  with_upgraded_server(:before_closed_call_takes_no_writes, inserts, () => {
    expect test_db.rows("select id from account where token_hash is not null").is_empty()
    expect not is_allowed("update account set token_hash = 'new'")
  })
}

test "a call that closed before such loads were free keeps its invoice" {
  inserts: List<Sql> = [
    "insert into line values ('RED', 'Red Line'), ('BLU', 'Blue Line')",
    "insert into call (ship, entries, closed_at) values ('Northern Star', 3, now())",
    "insert into rate values (1, 'RED', 100, 110, 60, 150.50)",
    "insert into list_change values (1, 1, now(), 'RED', 'REDU0000001', 'load', '020182', 1)",
    "insert into lift values (1, 2, now(), 'QC1', 'REDU0000001', null, '020282', 1)",
    "insert into lift values (1, 3, now(), 'QC1', 'REDU0000001', '020282', null, 1)",
    "insert into lift_note values (1, 3, 'left_ashore', 'why', now() + interval '1 min', 1)",
    "insert into invoice_item values (1, 'RED', 'load', 'REDU0000001', 2, null, 'list', 'REDU0000001', 110)",
  ]
  with_upgraded_server(:before_closed_call_takes_no_writes, inserts, () => {
    berth = Berth.of_first_call()
    expect berth.reasons() == ["load admitted", "left_ashore misplaced"]
    expect berth.total("RED") == "110.00 final"
  })
}

// A call from before decisions had a sequence. RED's box was given a new slot at some time, and was
// left ashore two minutes after the call opened.
fn old_call(new_slot: Sql) -> List<Sql> {
  [
    "insert into line values ('RED', 'Red Line'), ('BLU', 'Blue Line')",
    "insert into call (ship, entries, last_lift) values ('Northern Star', 4, 2)",
    "insert into rate values (1, 'RED', 1, 1, 1, 1)",
    "insert into list_change values (1, 1, now(), 'RED', 'REDU0000003', 'load', '020182', 1)",
    "insert into lift values (1, 1, now(), 'QC1', 'REDU0000003', null, '020182', 1, 2)",
    "insert into lift values (1, 2, now(), 'QC1', 'REDU0000003', '020182', null, 1, 3)",
    "insert into lift_note values (1, 2, 'left_ashore', 'why', now() + interval '2 min', 1)",
    new_slot,
  ]
}

test "on a call that was open already, a decision and a slot go by their times" {
  slot_before: Sql = """
    insert into list_change
    values (1, 4, now() + interval '1 min', 'RED', 'REDU0000003', 'load', '020282', 1)
    """
  slot_after: Sql = """
    insert into list_change
    values (1, 4, now() + interval '3 min', 'RED', 'REDU0000003', 'load', '020282', 1)
    """
  is_after = each(false, true)
  inserts = old_call(if is_after { slot_after } else { slot_before })
  with_upgraded_server(:before_number_decisions, inserts, () => {
    berth = Berth.of_first_call()
    expect berth.tasks() == if is_after { put_back_to("020282") } else { "[]" }

    berth.play(["load RED3 020382"])
    expect berth.tasks() == put_back_to("020382")
    expect berth.leave_ashore("RED3").status() == 204 and berth.close().status() == 204
    expect berth.clerk.get("/calls/1/notes").int_at("items.size") == 2
  })
}

test "a clerk's void of a marked lift stands, if it's from before that was refused" {
  inserts: List<Sql> = [
    "insert into account (name, role) values ('Cleo', 'clerk')",
    "insert into call (ship, entries, last_lift) values ('Northern Star', 1, 1)",
    "insert into lift values (1, 1, now(), 'QC1', 'REDU0000001', null, '020182', 2, 1)",
    "insert into lift_note values (1, 1, 'mistake', 'why', now(), 1)",
    "insert into lift_note values (1, 1, 'voided', 'why', now(), 2)",
  ]
  with_upgraded_server(:before_create_cover, inserts, () => {
    expect planner().get("/calls/1/notes").int_at("items.size") == 2
    expect planner().get("/calls/1/jobs").body == `{"jobs":[],"unexplained":[]}`
    expect planner().post("/calls/1/close", "").status() == 204
  })
}

test "a call from before covers has none, and a hatch rate of 0.00" {
  inserts: List<Sql> = [
    "insert into line values ('RED', 'Red Line'), ('BLU', 'Blue Line')",
    "insert into call (ship, entries) values ('Northern Star', 1)",
    "insert into rate values (1, 'RED', 1, 1, 1, 1)",
    "insert into arrival values (1, 'REDU0000001', 'RED', '020202')",
    "insert into list_change values (1, 1, now(), 'RED', 'REDU0000001', 'discharge', null, 1)",
  ]
  with_upgraded_server(:before_create_cover, inserts, () => {
    berth = Berth.of_first_call()
    expect berth.clerk.get("/calls/1/arrival").body == plan_body(["arrives RED1 020202"])
    _ = berth.send_plan(red1_under_p)
    for move in ["open", "close"] { _ = berth.lift("{move} P") }
    expect berth.invoice("RED").json_at("items.0.amount") == "0.00"
  })
}
