// The tables, and the rules that the database itself enforces.
import server/db
import server/db_rules
import server/idempotency_sql

pub type Migrations {}

// At startup the server runs any of these that it hasn't run before. To change a table, add a step
// at the end, and never edit one that has run.
pub Migrations is db.Schema {
  steps = [
    // Another app has another id, so neither starts on the other's database.
    db.app_id("8c94f59d50ef9e82"),
    idempotency_sql.create_table,
    db.step(
      "create_crate_type",
      """
        create table crate_type (
          id bigserial primary key,
          name text not null unique,
          value_cents bigint not null check (value_cents >= 0))
        """,
    ),
    db.step(
      "create_place",
      """
        create table place (
          id bigserial primary key,
          kind text not null check (kind in ('depot', 'lost', 'truck', 'customer')),
          name text not null,
          unique (kind, name));
        insert into place (kind, name) values ('depot', 'Depot'), ('lost', 'Lost')
        """,
    ),
    db.step(
      "create_account",
      """
        create table account (
          id bigserial primary key,
          name text not null,
          role text not null check (role in ('customer', 'driver', 'office')),
          customer_id bigint references place,
          token_hash bytea unique,
          check ((role = 'customer') = (customer_id is not null)));
        insert into account (name, role) values ('admin', 'office')
        """,
    ),
    db.step(
      "create_movement",
      """
        alter table crate_type add owned bigint not null default 0;
        create table stock (
          place_id bigint not null references place,
          crate_type_id bigint not null references crate_type,
          quantity bigint not null check (quantity >= 0),
          primary key (place_id, crate_type_id));
        create index on stock (crate_type_id);
        create table movement (
          id bigserial primary key,
          kind text not null,
          crate_type_id bigint not null references crate_type,
          day date not null,
          from_id bigint references place,
          to_id bigint not null references place,
          quantity bigint not null check (quantity >= 0),
          recorded_by bigint not null references account,
          recorded_at timestamptz not null default now(),
          check (from_id <> to_id),
          check ((from_id is null) = (kind = 'purchase')));
        create index on movement (from_id, crate_type_id, day);
        create index on movement (to_id, crate_type_id, day);
        create index on movement (recorded_by, id)
        """,
    ),
    db_rules.always(
      "crates_are_conserved",
      "crate_type",
      "owned = (select coalesce(sum(quantity), 0) from stock where crate_type_id = crate_type.id)",
    ),
    db.step(
      "create_terms",
      """
        create table terms (
          customer_id bigint not null references place,
          crate_type_id bigint not null references crate_type,
          starts_on date not null,
          free_days bigint not null check (free_days >= 0),
          daily_rent_cents bigint not null check (daily_rent_cents >= 0),
          deposit_cents bigint not null check (deposit_cents >= 0),
          primary key (customer_id, crate_type_id, starts_on))
        """,
    ),
    db_rules.on_insert(
      "arrival_has_terms",
      "movement",
      """
        new.kind not in ('drop', 'transfer') or exists (
          select 1 from terms
          where customer_id = new.to_id and crate_type_id = new.crate_type_id
            and starts_on <= new.day)
        """,
      message: "The receiver has no terms for that crate type on that day.",
    ),
    db.step(
      "create_statement",
      """
        create table statement (
          id bigserial primary key,
          customer_id bigint not null references place,
          first_day date not null,
          last_day date not null check (last_day >= first_day),
          total_cents bigint not null,
          issued_at timestamptz not null default now(),
          unique (customer_id, first_day));
        create table statement_line (
          statement_id bigint not null references statement,
          crate_type_id bigint not null references crate_type,
          held bigint not null,
          crate_days bigint not null,
          rent_cents bigint not null,
          deposits_cents bigint not null,
          refunds_cents bigint not null,
          forfeited_cents bigint not null,
          correction_cents bigint not null,
          total_cents bigint not null,
          primary key (statement_id, crate_type_id))
        """,
    ),
    db_rules.on_update("statement_is_final", "statement", "false"),
    db_rules.on_delete("statement_is_kept", "statement", "false"),
    db_rules.on_update("line_is_final", "statement_line", "false"),
    db_rules.on_delete("line_is_kept", "statement_line", "false"),
    db.step(
      "create_correction",
      """
        create table correction (
          id bigserial primary key,
          movement_id bigint not null references movement,
          old_quantity bigint not null,
          new_quantity bigint not null,
          note text not null,
          corrected_by bigint not null references account,
          corrected_at timestamptz not null default now());
        create index on correction (movement_id, id)
        """,
    ),
    db.step(
      "create_dispute",
      """
        create table dispute (
          id bigserial primary key,
          movement_id bigint not null references movement,
          customer_id bigint not null references place,
          status text not null default 'open' check (status in ('open', 'settled')),
          recorded_quantity bigint not null,
          claimed_quantity bigint not null check (claimed_quantity >= 0),
          note text not null,
          opened_at timestamptz not null default now(),
          settled_quantity bigint,
          settlement_note text,
          settled_by bigint references account,
          settled_at timestamptz,
          check ((status = 'settled') = (settled_quantity is not null)));
        create unique index one_open_dispute on dispute (movement_id, customer_id)
          where status = 'open';
        create index on dispute (customer_id, movement_id)
        """,
    ),
    db_rules.on_update("settlement_is_final", "dispute", "old.status = 'open'"),
    db.step(
      "add_disputed_to_line",
      "alter table statement_line add disputed bigint not null default 0",
    ),
    db.step(
      "create_lot",
      """
        create table lot (
          customer_id bigint not null references place,
          crate_type_id bigint not null references crate_type,
          rent_starts_on date not null,
          quantity bigint not null check (quantity > 0));
        create index on lot (customer_id, crate_type_id)
        """,
    ),
    db_rules.on_delete("movement_is_kept", "movement", "false"),
    db_rules.on_update(
      "only_a_count_changes",
      "movement",
      """
        (new.kind, new.crate_type_id, new.day, new.from_id, new.to_id)
          is not distinct from (old.kind, old.crate_type_id, old.day, old.from_id, old.to_id)
        """,
    ),

    // Bills are worked out from `movement`, and a busy place has too many of those to add up at
    // each write. So the database keeps what they leave at each place when each day ends, and works
    // that out again from the first day that a statement changed. The table's constraint refuses a
    // day that ends short, and the rule after it ties it to `stock`.
    db.step(
      "create_day_end",
      """
        create table day_end (
          place_id bigint not null,
          crate_type_id bigint not null,
          day date not null,
          quantity bigint not null constraint no_day_is_short check (quantity >= 0),
          primary key (place_id, crate_type_id, day),
          foreign key (place_id, crate_type_id) references stock deferrable initially deferred);

        create function update_day_ends() returns trigger language plpgsql as $$
        declare
          changed record;
        begin
          for changed in
            select place_id, crate_type_id, min(day) as since
            from written, lateral (values (from_id), (to_id)) ends (place_id)
            where place_id is not null group by crate_type_id, place_id order by crate_type_id
          loop
            perform from crate_type where id = changed.crate_type_id for no key update;
            insert into day_end
            select changed.place_id, changed.crate_type_id, day,
              coalesce((
                select quantity from day_end
                where place_id = changed.place_id and crate_type_id = changed.crate_type_id
                  and day < changed.since
                order by day desc limit 1), 0)
              + sum(sum(case when to_id = changed.place_id then quantity else -quantity end))
                over (order by day)
            from movement
            where (from_id = changed.place_id or to_id = changed.place_id)
              and crate_type_id = changed.crate_type_id and day >= changed.since
            group by day
            on conflict (place_id, crate_type_id, day) do update set quantity = excluded.quantity;
          end loop;
          return null;
        end $$;
        create trigger after_insert after insert on movement referencing new table as written
          for each statement execute function update_day_ends();
        create trigger after_update after update on movement referencing new table as written
          for each statement execute function update_day_ends();

        insert into day_end
        select place_id, crate_type_id, day,
          sum(sum(gain)) over (partition by place_id, crate_type_id order by day)
        from movement, lateral (values (to_id, quantity), (from_id, -quantity)) leg (place_id, gain)
        where place_id is not null group by place_id, crate_type_id, day
        """,
    ),
    db_rules.always(
      "stock_is_what_moved",
      "stock",
      """
        quantity = coalesce((
          select quantity from day_end
          where place_id = stock.place_id and crate_type_id = stock.crate_type_id
          order by day desc limit 1), 0)
        """,
    ),
    db_rules.always(
      "statement_is_its_lines",
      "statement",
      """
        total_cents = (
          select coalesce(sum(total_cents), 0) from statement_line where statement_id = statement.id)
        """,
    ),
    db_rules.on_insert(
      "statement_follows_the_last",
      "statement",
      """
        new.first_day = coalesce((
          select max(last_day) + 1 from statement
          where customer_id = new.customer_id and id <> new.id), new.first_day)
        """,
    ),

    // An arrival's terms are only looked for when it's recorded, so they have to stay.
    db_rules.on_delete("terms_are_kept", "terms", "false"),
    db_rules.on_update(
      "terms_keep_their_start",
      "terms",
      """
        (new.customer_id, new.crate_type_id, new.starts_on)
          = (old.customer_id, old.crate_type_id, old.starts_on)
        """,
    ),
    db_rules.on_insert(
      "only_a_party_disputes",
      "dispute",
      """
        exists (
          select 1 from movement where id = new.movement_id and new.customer_id in (from_id, to_id))
        """,
    ),
    db_rules.on_delete("dispute_is_kept", "dispute", "false"),
    db_rules.on_update(
      "dispute_is_not_amended",
      "dispute",
      """
        (new.movement_id, new.customer_id, new.claimed_quantity)
          = (old.movement_id, old.customer_id, old.claimed_quantity)
        """,
    ),
    db_rules.on_update(
      "office_settles_and_ledger_follows",
      "dispute",
      """
        new.status = 'open' or (
          exists (select 1 from account where id = new.settled_by and role = 'office')
          and exists (
            select 1 from movement where id = new.movement_id and quantity = new.settled_quantity))
        """,
    ),
    db_rules.on_insert("dispute_begins_open", "dispute", "new.status = 'open'"),

    // `now()` is when the transaction began, so it's only the same in the one that issued it.
    db_rules.on_insert(
      "line_comes_with_its_statement",
      "statement_line",
      "exists (select 1 from statement where id = new.statement_id and issued_at = now())",
    ),

    // This can't see a statement that's still being issued, so `locks.lock_closed_days` waits.
    db_rules.on_insert(
      "billed_days_are_closed",
      "movement",
      """
        new.kind <> 'transfer'
          or exists (select 1 from account where id = new.recorded_by and role = 'office')
          or not exists (
            select 1 from statement where customer_id = new.from_id and last_day >= new.day)
        """,
    ),

    // Null stands for `free_days`.
    db.step(
      "add_transfer_free_days",
      "alter table terms add transfer_free_days bigint check (transfer_free_days between 0 and free_days)",
    ),
    db_rules.on_insert(
      "receiver_claims_no_more",
      "dispute",
      """
        not exists (
          select 1 from movement
          where id = new.movement_id and kind = 'transfer' and to_id = new.customer_id
            and quantity < new.claimed_quantity)
        """,
    ),
    db.step(
      "add_loss_fees",
      """
        alter table terms add loss_fee_cents bigint not null default 0 check (loss_fee_cents >= 0);
        alter table statement_line add loss_fees_cents bigint not null default 0
        """,
    ),

    // These find a customer's losses and recoveries without reading the rest of their history.
    db.step(
      "index_losses_and_recoveries",
      """
        create index loss_by_giver on movement (from_id, crate_type_id, day) where kind = 'loss';
        create index recovery_by_receiver on movement (to_id, crate_type_id, day)
          where kind = 'recovery'
        """,
    ),
    db_rules.on_insert(
      "each_arrival_has_terms",
      "movement",
      """
        new.kind not in ('drop', 'transfer', 'recovery') or exists (
          select 1 from terms
          where customer_id = new.to_id and crate_type_id = new.crate_type_id
            and starts_on <= new.day)
        """,
      message: "The receiver has no terms for that crate type on that day.",
    ),
    db_rules.drop("arrival_has_terms"),
    db.step(
      "add_recovered_to_line",
      "alter table statement_line add recovered_cents bigint not null default 0",
    ),
    db.step(
      "create_crate_count",
      """
        create table crate_count (
          id bigserial primary key,
          customer_id bigint not null references place,
          crate_type_id bigint not null references crate_type,
          day date not null,
          quantity bigint not null check (quantity >= 0),
          status text not null default 'open' check (status in ('open', 'accepted', 'rejected')),
          counted_by bigint not null references account,
          counted_at timestamptz not null default now(),
          recorded_at_closing bigint,
          movement_id bigint unique references movement,
          closed_by bigint references account,
          closed_at timestamptz,
          check ((status = 'open') = (recorded_at_closing is null)),
          check ((movement_id is not null) = (status = 'accepted' and quantity <> recorded_at_closing)));
        create index on crate_count (customer_id, id);
        create index on crate_count (counted_by, id);
        create index on crate_count (status, id);
        create index on crate_count (customer_id, crate_type_id, day) where status = 'accepted'
        """,
    ),
    db_rules.on_insert("count_begins_open", "crate_count", "new.status = 'open'"),
    db_rules.on_delete("count_is_kept", "crate_count", "false"),
    db_rules.on_update(
      "office_closes_a_count_once",
      "crate_count",
      """
        old.status = 'open' and new.status <> 'open'
          and (new.customer_id, new.crate_type_id, new.day, new.quantity)
            = (old.customer_id, old.crate_type_id, old.day, old.quantity)
          and exists (select 1 from account where id = new.closed_by and role = 'office')
        """,
    ),
    db_rules.on_update(
      "books_equal_an_accepted_count",
      "crate_count",
      """
        new.status <> 'accepted' or new.quantity = coalesce((
          select quantity from day_end
          where place_id = new.customer_id and crate_type_id = new.crate_type_id and day <= new.day
          order by day desc limit 1), 0)
        """,
    ),

    // This can't see a dispute that's still being opened, so `counts.lock_open` waits.
    db_rules.on_update(
      "count_waits_for_disputes",
      "crate_count",
      """
        new.movement_id is null or (
          select count(*) from dispute join movement on movement.id = dispute.movement_id
          where dispute.status = 'open' and new.customer_id in (movement.from_id, movement.to_id)
            and movement.crate_type_id = new.crate_type_id and movement.day <= new.day) = 0
        """,
    ),

    // This isn't a column of `movement`, where an update works out each later day's end again.
    db.step(
      "create_waiver",
      """
        create table waiver (
          movement_id bigint primary key references movement,
          waived_by bigint not null references account,
          waived_at timestamptz not null default now())
        """,
    ),
    db_rules.on_insert(
      "office_waives_a_customers_loss",
      "waiver",
      """
        exists (select 1 from account where id = new.waived_by and role = 'office')
          and exists (
            select 1 from movement join place on place.id = movement.from_id
            where movement.id = new.movement_id and movement.kind = 'loss'
              and place.kind = 'customer')
        """,
    ),
    db_rules.on_update("waiver_is_final", "waiver", "false"),
    db_rules.on_delete("waiver_is_kept", "waiver", "false"),
    db.step(
      "add_waived_to_line",
      "alter table statement_line add waived_cents bigint not null default 0",
    ),

    // A handover is a drop, a collection or a transfer. Each count notes how many its customer had
    // on its day when it was sent, and as none is ever deleted, any more are new. Times can't tell
    // that, since a movement's is from before it waited for its crate type. But they're all that
    // there is for the counts that were open already.
    db.step(
      "add_handovers_seen",
      """
        alter table crate_count add handovers_seen bigint;

        create function note_handovers_seen() returns trigger language plpgsql as $$
        begin
          select count(*) into new.handovers_seen from movement
          where (from_id = new.customer_id or to_id = new.customer_id)
            and crate_type_id = new.crate_type_id and day = new.day
            and kind in ('drop', 'collection', 'transfer');
          return new;
        end $$;
        create trigger before_insert before insert on crate_count
          for each row execute function note_handovers_seen();

        alter table crate_count disable trigger user;
        update crate_count set handovers_seen = (
          select count(*) from movement
          where (from_id = crate_count.customer_id or to_id = crate_count.customer_id)
            and crate_type_id = crate_count.crate_type_id and day = crate_count.day
            and kind in ('drop', 'collection', 'transfer') and recorded_at < crate_count.counted_at)
        where status = 'open';
        alter table crate_count enable trigger user
        """,
    ),
    db_rules.on_update(
      "count_has_seen_its_days_handovers",
      "crate_count",
      """
        new.movement_id is null or old.handovers_seen = (
          select count(*) from movement
          where (from_id = new.customer_id or to_id = new.customer_id)
            and crate_type_id = new.crate_type_id and day = new.day
            and kind in ('drop', 'collection', 'transfer'))
        """,
    ),
    db_rules.on_update(
      "count_repeats_no_later_booking",
      "crate_count",
      """
        new.movement_id is null or (
          select count(*) from movement
          where crate_type_id = new.crate_type_id and day > new.day and quantity > 0 and (
            new.quantity < new.recorded_at_closing and kind = 'loss' and from_id = new.customer_id
            or new.quantity > new.recorded_at_closing and kind = 'recovery' and to_id = new.customer_id)
          ) = 0
        """,
    ),
    db_rules.on_update(
      "no_later_count_was_accepted",
      "crate_count",
      """
        new.status <> 'accepted' or not exists (
          select 1 from crate_count later
          where later.customer_id = new.customer_id and later.crate_type_id = new.crate_type_id
            and (later.day, later.id) > (new.day, new.id) and later.status = 'accepted')
        """,
    ),
  ]
}
