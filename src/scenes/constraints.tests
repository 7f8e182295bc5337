// What the database refuses by itself, whichever route or program sends the statement.
import sql
import tasks
import server/db
import server/test_db
import ../main { with_server }
import ./berth { Berth, open_call, rates, why }
import ./clients { add_line, is_allowed, planner }

with main

// A call that's ready to close, with rows in each table but the invoices'. TAN has rates on it, and
// GREEN has none. The second call is empty.
fn finished_berth() -> Berth {
  berth = Berth()
  _ = berth.dig_out()
  expect berth.leave_ashore("BLU1").status() == 204
  for line in ["TAN", "GREEN"] { expect add_line(line).status() == 201 }
  expect planner().put("{berth.call}/lines/TAN/rates", rates).status() == 204
  _ = open_call([])
  berth
}

// Adds a note without the call's lock, and is slow to commit.
fn add_carelessly(note: sql.Statement) -> Bool {
  db.transaction(tx => {
    _ = tx.execute_and_count(note)
    for _ in 0..50 { _ = tx.one<Int>("select 1") }
  }) catch _ {
    return false
  }

  true
}

// Voids the lift that took BLU's box off.
fn void_carelessly() -> Bool {
  add_carelessly(
    "insert into lift_note select call_id, lift, 'voided', 'why', at, 1 from lift_note"
  )
}

test "the database refuses to reopen a call or to alter its invoices" {
  with_server(() => {
    berth = Berth()
    _ = berth.dig_out()
    berth.put_back()
    with db.Pool = db.new_pool(), db.Db = test_db.of_scene() {
      // Before the call closes, it's no rule's business.
      expect db.execute("update call set closed_at = null") == 1
      expect db.execute("update invoice_item set amount = 0") == 0
      expect db.execute("delete from invoice_item") == 0

      expect berth.close().status() == 204
      expect db.execute("update call set closed_at = null") fails _
      expect db.execute("update invoice_item set amount = 0") fails _
      expect db.execute("delete from invoice_item") fails _
    }
  })
}

test "the database lets a call's record, rates and plan change only until it closes" {
  is_closed = each(false, true)
  with_server(() => {
    berth = finished_berth()
    expect is_allowed("insert into arrival values (2, 'NEWU0000002', 'RED', '100282')")
    expect is_allowed("insert into cover values (1, 'P', 90, array[2])")
    if is_closed { expect berth.close().status() == 204 }

    allowed = [
      is_allowed(
        "insert into lift values (1, 90, now(), 'QC1', 'NEWU0000001', null, '100182', 1, 90)"
      ),
      is_allowed("insert into lift_note values (1, 2, 'voided', 'why', now(), 1)"),
      is_allowed(
        "insert into list_change values (1, 91, now(), 'RED', 'REDU0000002', 'discharge', null, 1)"
      ),
      is_allowed("insert into rate values (1, 'GREEN', 1, 1, 1, 1)"),
      is_allowed("update rate set shift = 1 where line = 'RED'"),
      is_allowed("delete from rate where line = 'TAN'"),
      is_allowed("insert into arrival values (1, 'NEWU0000001', 'RED', '100182')"),
      is_allowed("update arrival set slot = '140182' where container = 'REDU0000002'"),
      is_allowed("update arrival set call_id = 1 where container = 'NEWU0000002'"),
      is_allowed("update arrival set call_id = 2 where container = 'REDU0000002'"),
      is_allowed("delete from arrival where container = 'BLUU0000001'"),
      is_allowed("insert into cover values (1, 'S', 90, array[1])"),
      is_allowed("update cover set bay = 94"),
      is_allowed("delete from cover"),
    ]

    expect allowed == List.filled(allowed.size, not is_closed)
  })
}

test "the database lets nothing be taken back from the record, or be billed except at closing" {
  is_closed = each(false, true)
  with_server(() => {
    berth = finished_berth()
    if is_closed { expect berth.close().status() == 204 }

    expect not is_allowed("update lift set crane = 'QC2'")
    expect not is_allowed("delete from lift where container = 'REDU0000001'")
    expect not is_allowed("update list_change set container = 'REDU0000002'")
    expect not is_allowed("delete from list_change")
    expect not is_allowed("update lift_note set kind = 'mistake'")
    expect not is_allowed("update lift_note set reason = 'another'")
    expect not is_allowed("delete from lift_note")
    expect not is_allowed("""
      insert into invoice_item
      values (1, 'RED', 'shift', 'REDU0000002', 90, null, 'cargo', 'REDU0000001', 60)
      """)

    if is_closed { expect planner().post("/calls/2/close", "").status() == 204 }
    expect is_allowed("delete from call where id = 2") == not is_closed
  })
}

test "the database takes a second decision on a lift, but none without its place in the record" {
  with_server(() => {
    _ = finished_berth()
    expect is_allowed("insert into lift_note values (1, 1, 'left_ashore', 'why', now(), 1, 90)")
    expect not is_allowed("insert into lift_note values (1, 2, 'left_ashore', 'why', now(), 1)")
  })
}

// Account 1 is a planner's, and 2 a clerk's.
test "the database lets only a planner void a marked lift, and nobody mark a voided one" {
  with_server(() => {
    _ = finished_berth()
    expect is_allowed("insert into lift_note values (1, 1, 'mistake', 'why', now(), 1)")
    expect not is_allowed("insert into lift_note values (1, 1, 'voided', 'why', now(), 2)")
    expect is_allowed("insert into lift_note values (1, 1, 'voided', 'why', now(), 1)")

    expect is_allowed("insert into lift_note values (1, 2, 'voided', 'why', now(), 2)")
    expect not is_allowed("insert into lift_note values (1, 2, 'mistake', 'why', now(), 1)")
  })
}

test "it takes just one of a clerk's void and a mark that come at once, even without the lock" {
  with_server(() => {
    _ = finished_berth()
    with db.Pool = db.new_pool(), db.Db = test_db.of_scene() {
      accepted = simulate(only: [], () => tasks.map_index(2, i => {
        if i == 0 {
          add_carelessly("insert into lift_note values (1, 2, 'voided', 'why', now(), 2)")
        } else {
          add_carelessly("insert into lift_note values (1, 2, 'mistake', 'why', now(), 1)")
        }
      }))

      expect accepted[0] != accepted[1]
    }
  })
}

test "the database doesn't let a closed call's plan be wiped with the whole table" {
  with_server(() => {
    berth = finished_berth()
    expect berth.close().status() == 204
    with db.Pool = db.new_pool(), db.Db = test_db.of_scene() {
      expect db.execute("truncate arrival") fails _
    }
  })
}

test "every table of a call's rows is guarded, including any that's added later" {
  with_server(() => {
    unguarded = test_db.rows("""
      select table_name::text from information_schema.columns
      where table_schema = 'public' and column_name = 'call_id' and 4 <> (
        select count(*) from pg_trigger
        where tgrelid = to_regclass(table_name::text) and tgfoid = 'require_open_call'::regproc)
      """)
    expect unguarded.is_empty()

    unguarded_from_truncate = test_db.rows("""
      select table_name::text from information_schema.columns
      where table_schema = 'public' and column_name = 'call_id' and not exists (
        select from pg_trigger
        where tgrelid = to_regclass(table_name::text) and pg_get_triggerdef(oid) like '% TRUNCATE %')
      """)
    expect unguarded_from_truncate == []
  })
}

test "even a write that forgets the call's lock can't slip in as the call closes" {
  with_server(() => {
    berth = finished_berth()
    with db.Pool = db.new_pool(), db.Db = test_db.of_scene() {
      _ = db.one<Int>("select 1")  // so that connecting doesn't lose it the race
      accepted = simulate(only: [], () => tasks.map_index(2, i => {
        if i == 0 { void_carelessly() } else { berth.close().status() == 204 }
      }))

      expect accepted[0] != accepted[1]
    }
  })
}
