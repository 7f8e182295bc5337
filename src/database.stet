// The tables. Every statement in the program is checked against them.
//
// The tables have older names for what the code calls a `sequence`. It's a list change's `number`,
// and a lift's or a note's `entry`, and a call's `entries` is the last one that it has given out.
import server/db
import server/db_rules
import server/idempotency_sql

pub type Migrations {}

// At startup the server runs any of these that it hasn't run before. To change a table, add a step
// at the end, and never edit one that has run.
pub Migrations is db.Schema {
  steps = [
    db.app_id("3b3f9fd631523867"),
    idempotency_sql.create_table,
    db.step("create_line", "create table line (code text primary key, name text not null)"),
    db.step(
      "create_account",
      """
        create table account (
          id bigserial primary key,
          name text not null,
          role text not null check (role in ('agent', 'clerk', 'planner')),
          line text references line,
          token_hash bytea unique,
          constraint only_agents_have_lines check ((role = 'agent') = (line is not null)));
        insert into account (name, role) values ('admin', 'planner')
        """,
    ),
    db.step(
      "create_call",
      """
        create table call (
          id bigserial primary key,
          ship text not null,
          opened_at timestamptz not null default now(),
          closed_at timestamptz);
        create table rate (
          call_id bigint not null references call,
          line text not null references line,
          discharge numeric(9, 2) not null,
          load numeric(9, 2) not null,
          shift numeric(9, 2) not null,
          restow numeric(9, 2) not null,
          primary key (call_id, line));
        create index rate_by_line on rate (line, call_id)
        """,
    ),
    // A box that's only passing through may belong to a line that the terminal doesn't know.
    db.step(
      "create_arrival",
      """
        create table arrival (
          call_id bigint not null references call,
          container text not null,
          line text not null,
          slot text not null,
          primary key (call_id, container))
        """,
    ),
    db.step(
      "create_list_change",
      """
        alter table call
          add column entries bigint not null default 0,
          add column last_entry_at timestamptz not null default now();
        create table list_change (
          call_id bigint not null,
          number bigint not null,
          at timestamptz not null,
          line text not null,
          container text not null,
          action text not null check (action in ('discharge', 'load', 'withdraw')),
          slot text,
          recorded_by bigint not null references account,
          primary key (call_id, number),
          foreign key (call_id, line) references rate,
          constraint only_loads_have_slots check ((action = 'load') = (slot is not null)))
        """,
    ),
    db.step(
      "create_lift",
      """
        create table lift (
          call_id bigint not null references call,
          number bigint not null,
          at timestamptz not null,
          crane text not null,
          container text not null,
          from_slot text,
          to_slot text,
          recorded_by bigint not null references account,
          primary key (call_id, number),
          constraint lift_moves check (from_slot is distinct from to_slot));
        create table lift_note (
          call_id bigint not null,
          lift bigint not null,
          kind text not null,
          reason text not null,
          at timestamptz not null default now(),
          recorded_by bigint not null references account,
          primary key (call_id, lift, kind),
          foreign key (call_id, lift) references lift)
        """,
    ),
    // The key keeps a job off a second invoice.
    db.step(
      "create_invoice_item",
      """
        alter table call add column closed_by bigint references account;
        create table invoice_item (
          call_id bigint not null,
          line text not null,
          kind text not null,
          container text not null,
          first_lift bigint not null,
          second_lift bigint,
          reason text not null,
          for_container text not null,
          amount numeric(9, 2) not null,
          primary key (call_id, first_lift),
          foreign key (call_id, line) references rate)
        """,
    ),
    // Every lift and list change updates its call's counter, so this refuses those too.
    db_rules.on_update("closed_call_is_final", "call", "old.closed_at is null"),
    db_rules.on_update("invoice_item_is_final", "invoice_item", "false"),
    db_rules.on_delete("invoice_item_is_kept", "invoice_item", "false"),
    // A write to a call's rows waits for any close that's under way, and is refused once the call
    // has closed. It's a plain trigger because db_rules.on_insert halved the rate of lifts. A new
    // table of a call's rows needs these triggers too.
    db.step(
      "closed_call_takes_no_writes",
      """
        create function require_open_call() returns trigger language plpgsql as $$
        declare
          written_id bigint;
        begin
          for written_id in select distinct call_id from written loop
            perform from call where id = written_id and closed_at is null for share;
            if not found then
              raise check_violation using message = 'the call has closed';
            end if;
          end loop;
          return null;
        end $$;
        create function guard_rows_of_calls(rows_table regclass) returns void language plpgsql as $$
        declare
          event text;
          side text;
        begin
          for event, side in
            values ('insert', 'new'), ('update', 'old'), ('update', 'new'), ('delete', 'old')
          loop
            execute format(
              'create trigger %I after %s on %s referencing %s table as written '
                'for each statement execute function require_open_call()',
              concat_ws('_', 'open_call', event, side), event, rows_table, side);
          end loop;
        end $$;
        select guard_rows_of_calls(rows_table) from unnest(
          array['rate', 'arrival', 'list_change', 'lift', 'lift_note', 'invoice_item']::regclass[]
        ) rows_table
        """,
    ),
    // With that trigger, this leaves only the transaction that closes a call to add its items.
    db_rules.on_insert(
      "invoice_item_added_at_closing",
      "invoice_item",
      "exists (select 1 from call where call.id = new.call_id and call.closed_at is not null)",
    ),
    db_rules.on_delete("closed_call_is_kept", "call", "old.closed_at is null"),
    // Even while a call is open, its lifts, list changes and notes are only ever added to.
    db_rules.on_update("lift_is_final", "lift", "false"),
    db_rules.on_delete("lift_is_kept", "lift", "false"),
    db_rules.on_update("list_change_is_final", "list_change", "false"),
    db_rules.on_delete("list_change_is_kept", "list_change", "false"),
    db_rules.on_update("lift_note_is_final", "lift_note", "false"),
    db_rules.on_delete("lift_note_is_kept", "lift_note", "false"),
    // A lift from before this step has no entry, since its number is that too. An older build would
    // give a lift a number that the counter has yet to reach, so it mustn't record any.
    db.step(
      "number_lifts_apart",
      """
        alter table call add column last_lift bigint not null default 0;
        alter table lift
          add column entry bigint,
          add constraint lift_has_entry check (entry is not null) not valid;
        update call set last_lift = entries where closed_at is null
        """,
    ).block_rollback(),
    // The first planner's token is ADMIN_TOKEN, and no account has two.
    db.step(
      "admin_has_no_stored_token",
      """
        update account set token_hash = null where id = 1;
        alter table account
          add constraint admin_has_no_stored_token check (id <> 1 or token_hash is null)
        """,
    ),
    // A truncate skips the triggers for deletes. A table that has db_rules refuses one already.
    db.step(
      "plans_and_rates_take_no_truncate",
      """
        create function refuse_truncate() returns trigger language plpgsql as $$
        begin
          raise check_violation using message = 'a closed call may have rows here';
        end $$;
        create trigger no_truncate before truncate on arrival execute function refuse_truncate();
        create trigger no_truncate before truncate on rate execute function refuse_truncate()
        """,
    ),
    // A box can be left ashore more than once for one lift, so each decision has an entry, as a
    // list change does. It's 0 for any other note, and for a decision from before this step. An
    // older build would sail without a box whose decision was canceled.
    db.step(
      "number_decisions",
      """
        alter table lift_note
          add column entry bigint not null default 0,
          add constraint only_decisions_have_entries
            check ((kind = 'left_ashore') = (entry > 0)) not valid,
          drop constraint lift_note_pkey,
          add primary key (call_id, lift, kind, entry)
        """,
    ).block_rollback(),
    // An older build would let a crane reach through a closed cover, and bill without the covers.
    db.step(
      "create_cover",
      """
        create table cover (
          call_id bigint not null references call,
          name text not null,
          bay bigint not null,
          rows bigint[] not null,
          primary key (call_id, name));
        select guard_rows_of_calls('cover');
        create trigger no_truncate before truncate on cover execute function refuse_truncate()
        """,
    ).block_rollback(),
    db.step("add_hatch_rate", "alter table rate add column hatch numeric(9, 2) not null default 0"),
    db.step(
      "add_invoice_item_cover",
      """
        alter table invoice_item
          alter column container drop not null,
          add column cover text,
          add constraint item_has_box_or_cover
            check ((container is null) = (cover is not null)) not valid
        """,
    ),
    db.step(
      "add_cover_lifts",
      """
        alter table lift
          alter column container drop not null,
          add column cover text,
          add column move text,
          drop constraint lift_moves,
          add constraint lift_moves check (
            case when cover is null
              then container is not null and from_slot is distinct from to_slot and move is null
              else num_nonnulls(container, from_slot, to_slot) = 0
                and (move in ('open', 'close')) is true
            end) not valid
        """,
    ).block_rollback(),
    // A void takes a lift's mark with it. These don't look at the notes that are stored already.
    db_rules.on_insert(
      "only_planners_void_marked_lifts",
      "lift_note",
      """
        new.kind <> 'voided'
        or exists (select 1 from account where account.id = new.recorded_by and role = 'planner')
        or not exists (
          select 1 from lift_note mark
          where mark.call_id = new.call_id and mark.lift = new.lift and mark.kind = 'mistake')
        """,
    ),
    db_rules.on_insert(
      "voided_lifts_take_no_mark",
      "lift_note",
      """
        new.kind <> 'mistake' or not exists (
          select 1 from lift_note void
          where void.call_id = new.call_id and void.lift = new.lift and void.kind = 'voided')
        """,
    ),
  ]
}
