// How requests take turns. Each lock lasts until the commit, and covers all copies of the server.
// A write takes those that it needs in this order, and may ask again for one that it has:
//
// 1. Its sender's, if that's a driver or a customer. The other two locks take this one first.
// 2. A customer's, to issue their statement or to record a transfer that they report.
// 3. A crate type's, to change its movements, disputes or terms, or to close a count.
//
// So a customer's transfer takes all three. The lock on a customer's history is only for their
// reads, which take no other.
import error
import time { Date }
import server/db { Tx }
import server/row
import ./access { ForCustomer, Office, User }
import ./ledger { NewMovement }

// ## 1. The sender

// A driver's writes, or a customer's from all their accounts, go one at a time. So however many
// they send, only one is ever ahead of someone else's.
fn wait_for_own_writes(edit tx: Tx, user: User) {
  if user.sender() is some(name) { wait_in_line(edit tx, name) }
}

// ## 2. The customer
// A statement can take seconds, so this comes before the crate type, which everyone waits for.

pub fn lock_customer(office: Office, edit tx: Tx, customer_id: Int) -> ForCustomer {
  access.for_customer(office, error.found(access.lock_customer_row(edit tx, customer_id)))
}

// The last of the days on which this caller may not date a transfer, if there are any. It stays so
// until the commit. A customer's billed days are closed to them, and none are to the office.
pub fn lock_closed_days(giver: ForCustomer, edit tx: Tx) -> Date? {
  if giver.is_office() { return none }
  wait_for_own_writes(edit tx, giver.user)
  _ = access.lock_customer_row(edit tx, giver.id)
  tx.one<Date>("select last_day from {access.statements_of(giver)} order by first_day desc limit 1")
}

// ## 3. The crate type

// Shows that this transaction has locked a crate type. All writes about one type take turns, so
// what's read after the lock is still true at the commit.
pub check TypeLock { pub readonly crate_type_id: Int }

// `moving` is the movement that's about to be recorded, if there is one.
pub fn lock_type(
  edit tx: Tx,
  user: User,
  crate_type_id: Int,
  moving: NewMovement? = none,
) -> TypeLock {
  wait_for_own_writes(edit tx, user)

  // A row's lock alone can go to a newcomer, ahead of those who were waiting.
  line = "crate type {crate_type_id}"
  if not try_line(edit tx, line) {
    if moving is some(new) { give_way(edit tx, new) }
    wait_in_line(edit tx, line)
  }

  locked = access.lock_crate_type_row(edit tx, crate_type_id)
    else fail error.not_found("There's no such crate type.")
  TypeLock { crate_type_id: locked }
}

// A movement takes about twice this long for each later day's end that it changes.
const pause_per_day_end = 25us

// A backdated movement pauses before it joins others in line. More of them may be waiting for a
// connection, and would otherwise find one such write ahead of every few.
fn give_way(edit tx: Tx, new: NewMovement) {
  tx.execute("""
    select pg_sleep_for(count(*) * {pause_per_day_end}::interval) from {access.day_end_keys()}
    where place_id in ({new.from_id}, {new.to_id}) and crate_type_id = {new.crate_type_id}
      and day > {new.day}
    """)
}

// ## A customer's history

// Reading a whole history keeps a core and the database busy, so a customer does one at a time.
pub fn wait_for_own_histories(edit tx: Tx, customer: ForCustomer) {
  if not customer.is_office() { wait_in_line(edit tx, "history {customer.id}") }
}

// ## Lines

// Waits until the commit of whichever transaction last asked for this name. Unlike a row's lock,
// this goes strictly in the order of asking, and holds up no update.
fn wait_in_line(edit tx: Tx, name: Str) {
  _ = tx.one<Int>(
    "select 1 from pg_advisory_xact_lock(hashtextextended(current_schema() || {name}, 0))"
  )
}

// The same if nobody else is in that line. Otherwise it returns false at once.
fn try_line(edit tx: Tx, name: Str) -> Bool {
  row.required(
    tx.one<Bool>(
      "select pg_try_advisory_xact_lock(hashtextextended(current_schema() || {name}, 0))"
    )
  )
}
