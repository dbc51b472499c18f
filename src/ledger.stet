// The one place where crates move. Each movement takes from one place exactly what it gives to
// another, and only a purchase comes from nowhere.
import error
import json { Json }
import sql { Row }
import time { Date }
import server/db { Tx }
import server/row
import server/row_ids { Id }
import ./access { Movements, Office, User }
import ./locks { TypeLock }
import ./lots
import ./places { lost_id }
import ./units { Quantity }

pub type Kind = purchase | load | unload | drop | collection | transfer | loss | find | recovery
pub Kind is Json, Row

pub data NewMovement is Row {
  kind: Kind,
  crate_type_id: Int,
  day: Date,
  from_id: Int?,
  to_id: Int,
  quantity: Quantity,
}

pub data Movement is Json, Row {
  id: Id<Movements>,
  kind: Kind,
  crate_type_id: Int,
  day: Date,
  from_id: Int?,
  to_id: Int,
  quantity: Quantity,
  recorded_by: Int,
  recorded_at: Moment,
  fee_waived: Bool,
}

// `closed_through` comes from `locks.lock_closed_days`.
pub fn record(edit tx: Tx, user: User, new: NewMovement, closed_through: Date?) -> Movement {
  // The receiver's terms are private, so only a giver who has the crates hears that there are none.
  claim before check_terms(_, _) { take_from returned _ }

  held = locks.lock_type(edit tx, user, new.crate_type_id, moving: new)
  if closed_through is some(last_day) and new.day <= last_day {
    fail error.conflict("That day is on a statement already.", code: "already_billed")
  }

  // A recovery follows an earlier arrival's loss, so it's sure to have terms.
  if new.kind == :recovery { check_lost(edit tx, held, new.to_id, new.day, new.quantity) }
  take_from(edit tx, held, new.from_id, new.day, new.quantity)
  if new.kind is :drop | :transfer { check_terms(edit tx, new) }
  give_to(edit tx, held, new.to_id, new.quantity)
  movement = row.required(tx.execute_one<Movement>("""
    insert into {access.ledger_movements()}
      (kind, crate_type_id, day, from_id, to_id, quantity, recorded_by)
    values ({new.kind}, {new.crate_type_id}, {new.day}, {new.from_id}, {new.to_id},
      {new.quantity}, {access.account_id(user.by)})
    returning *, false as fee_waived
    """))
  lots.refresh_ends(edit tx, held, movement)
  movement
}

fn check_terms(edit tx: Tx, new: NewMovement) {
  _ = tx.one<Date>("""
    select starts_on from {access.all_terms()}
    where customer_id = {new.to_id} and crate_type_id = {new.crate_type_id}
      and starts_on <= {new.day} limit 1
    """)
    else fail error.conflict(
      "The receiver has no terms for that crate type on that day.",
      code: "no_terms",
    )
}

// Fails with 404 unless this user may see the movement.
pub fn find(edit tx: Tx, user: User, id: Int) -> Movement {
  error.found(tx.find<Movement>(access.with_waivers(access.movements_seen_by(user)), id))
}

// A movement as it stands once its crate type is locked.
pub check LockedMovement { pub readonly held: TypeLock, pub readonly movement: Movement }

pub fn lock_movement(edit tx: Tx, user: User, id: Int) -> LockedMovement {
  held = locks.lock_type(edit tx, user, find(edit tx, user, id).crate_type_id)
  LockedMovement { held, movement: find(edit tx, user, id) }
}

// Changes a movement's count as of its own day. The difference goes between the same two places.
pub fn correct(
  edit tx: Tx,
  office: Office,
  take locked: LockedMovement,
  quantity: Quantity,
  note: Str,
) -> Movement {
  LockedMovement { held, movement } = take locked
  if quantity != movement.quantity {
    change_quantity(edit tx, office, held, movement, quantity, note)
  }

  // Even if the count stands, a dispute over it may just have been settled.
  lots.refresh_ends(edit tx, held, movement)
  Movement { ..movement, quantity }
}

fn change_quantity(
  edit tx: Tx,
  office: Office,
  held: TypeLock,
  movement: Movement,
  quantity: Quantity,
  note: Str,
) {
  (giver, receiver) = if quantity > movement.quantity {
    (movement.from_id, some(movement.to_id))
  } else {
    (some(movement.to_id), movement.from_id)
  }

  difference = (quantity - movement.quantity).abs()
  if movement.kind is :loss | :recovery and giver == lost_id and receiver is some(place_id) {
    check_lost(edit tx, held, place_id, movement.day, difference)
  }

  take_from(edit tx, held, giver, movement.day, difference)
  give_to(edit tx, held, receiver, difference)
  tx.must_change(
    "update {access.ledger_movements()} set quantity = {quantity} where id = {movement.id}"
  )
  tx.execute("""
    insert into {access.corrections_for(office)}
      (movement_id, old_quantity, new_quantity, note, corrected_by)
    values ({movement.id}, {movement.quantity}, {quantity}, {note},
      {access.account_id(office.caller)})
    """)
}

// Fails unless a place can have this many back from its own losses as of `day`, given all that it
// has recovered before and since.
fn check_lost(edit tx: Tx, held: TypeLock, place_id: Int, day: Date, quantity: Int) {
  own = access.ledger_movements().where("""
    crate_type_id = {held.crate_type_id}
      and (kind = 'loss' and from_id = {place_id} or kind = 'recovery' and to_id = {place_id})
    """)
  now = row.required(tx.one<Int>("select {net_loss} from {own}"))
  gains =
    tx.all<Int>("select {net_loss} from {own} where day > {day} group by day order by day desc")
  if quantity > lowest_balance(now, gains) {
    fail error.conflict(
      "That would have the customer recover more than they lost, by that day or a later one.",
      code: "more_than_lost",
    )
  }
}

const net_loss: Sql =
  "coalesce(sum(case when kind = 'loss' then quantity else -quantity end), 0)::bigint"

// Takes crates out of a place as of `day`. Those from no place are newly bought.
fn take_from(edit tx: Tx, held: TypeLock, place_id: Int?, day: Date, quantity: Int) {
  id = place_id else return change_owned(edit tx, held, quantity)
  if quantity > spare_since(edit tx, held, id, day) {
    fail error.conflict(
      "That would leave a place with fewer than no crates, on that day or a later one.",
      code: "not_enough_crates",
    )
  }

  tx.execute("""
    update {access.ledger_stock()} set quantity = quantity - {quantity}
    where place_id = {id} and crate_type_id = {held.crate_type_id}
    """)
}

fn give_to(edit tx: Tx, held: TypeLock, place_id: Int?, quantity: Int) {
  id = place_id else return change_owned(edit tx, held, -quantity)
  tx.execute("""
    insert into {access.ledger_stock()} (place_id, crate_type_id, quantity)
    values ({id}, {held.crate_type_id}, {quantity})
    on conflict (place_id, crate_type_id) do update set quantity = stock.quantity + {quantity}
    """)
}

fn change_owned(edit tx: Tx, held: TypeLock, by: Int) {
  tx.must_change("""
    update {access.ledger_crate_types()} set owned = owned + {by} where id = {held.crate_type_id}
    """)
}

// The most that could have left a place on `day`, given all that has moved since.
fn spare_since(edit tx: Tx, held: TypeLock, place_id: Int, day: Date) -> Int {
  now = tx.one<Int>("""
    select quantity from {access.ledger_stock()}
    where place_id = {place_id} and crate_type_id = {held.crate_type_id}
    """)
    else return 0

  lowest_balance(now, tx.all<Int>("""
    select sum(case when to_id = {place_id} then quantity else -quantity end)::bigint
    from {access.ledger_movements()}
    where (from_id = {place_id} or to_id = {place_id})
      and crate_type_id = {held.crate_type_id} and day > {day}
    group by day order by day desc
    """))
}

// Works back from the present balance through each day's net gain, newest first, and returns the
// lowest balance on the way.
fn lowest_balance(now: Int, gains: [Int]) -> Int {
  claim every days in 0..=gains.size { result <= now - gains[..days].sum() }
  claim any days in 0..=gains.size { result == now - gains[..days].sum() }

  var balance = now, lowest = now
  for gain in gains {
    balance -= gain
    lowest = min(lowest, balance)
  }

  lowest
}

expect lowest_balance(5, []) == 5
expect lowest_balance(5, [4, -9]) == 1
