// A count says how many crates a customer really had when a day ended. It changes nothing until the
// office accepts it.
import error
import json { Json }
import sql { Row }
import time { Date }
import server/db { Page, Tx }
import server/http { Created }
import server/row
import server/row_ids { Id }
import server/verbs { Verbs }
import ./access { AcceptedCount, AtCustomer, Counts, Holding, Movements, Office, User }
import ./bodies
import ./calendar
import ./crate_types
import ./ledger { Movement, NewMovement }
import ./locks
import ./places { lost_id }
import ./units { Day, Paging, Quantity }

pub fn add_routes(edit router: http.Router<Text>) {
  router.change("POST /customers/:customer_id/counts", add_count)
  router.query("GET /counts", list_counts)
  router.change("POST /counts/:id/acceptance", accept)
  router.change("POST /counts/:id/rejection", reject)
}

pub type Status = open | accepted | rejected
pub Status is Json, Row

// `recorded` is the customer's balance when `day` ended: by the books as they are while the count
// is open, and then as they were just before it was closed. Only a customer's latest accepted
// count of a type can be `contradicted`, which it is while the books for its day differ from it.
pub data CrateCount is Json, Row {
  id: Id<Counts>,
  customer_id: Int,
  crate_type_id: Int,
  day: Date,
  quantity: Quantity,
  recorded: Int,
  contradicted: Bool,
  status: Status,
  counted_by: Int,
  counted_at: Moment,
  movement_id: Int?,
  closed_by: Int?,
  closed_at: Moment?,
}

// The latest accepted count of each of these, where there is one. That's the one of the latest day,
// and of those, the last to be sent.
fn latest_accepted(holdings: sql.Rows<Holding>) -> sql.Rows<AcceptedCount> {
  """
    select latest.id, held.place_id as customer_id, held.crate_type_id, latest.day
    from {holdings} held, lateral (
      select id, day from {access.accepted_counts()} accepted
      where accepted.customer_id = held.place_id and accepted.crate_type_id = held.crate_type_id
      order by day desc, id desc limit 1) latest
    """
}

// The counts that can be contradicted. A customer with no row in `stock` has never had crates to
// disagree about.
fn standing() -> sql.Rows<AcceptedCount> { latest_accepted(access.holdings()) }

// Each count is compared with the books as it's read, so no change to them can be missed.
fn seen_by(user: User) -> sql.Rows<CrateCount> {
  """
    select crate_count.*, coalesce(recorded_at_closing, balance) as recorded,
      status = 'accepted' and quantity <> balance and id in (
        select latest.id from {standing()} latest
        where latest.customer_id = crate_count.customer_id
          and latest.crate_type_id = crate_count.crate_type_id) as contradicted
    from {access.counts_seen_by(user)}, lateral (
      select coalesce((
        select day_end.quantity from {access.day_ends_for_counts(user)}
        where place_id = crate_count.customer_id
          and day_end.crate_type_id = crate_count.crate_type_id and day_end.day <= crate_count.day
        order by day_end.day desc limit 1), 0) as balance) books
    """
}

// This starts from the latest counts, so that it needn't go through years of older ones.
fn only_contradicted(counts: sql.Rows<CrateCount>) -> sql.Rows<CrateCount> {
  counts.where("contradicted and id = any(array(select latest.id from {standing()} latest))")
}

data NewCount is Json { crate_type_id: Int, quantity: Quantity, day: Day? }

fn add_count(customer: AtCustomer, edit tx: Tx, new: NewCount) -> Created<CrateCount> {
  day = calendar.day_or_today(new.day)
  crate_types.check_exists(edit tx, new.crate_type_id)
  id = row.required(tx.execute_one<Int>("""
    insert into {access.counts_at(customer)} (customer_id, crate_type_id, day, quantity, counted_by)
    values ({customer.id}, {new.crate_type_id}, {day}, {new.quantity},
      {access.account_id(customer.user.by)})
    returning id
    """))
  Created(row.required(tx.find<CrateCount>(seen_by(customer.user), id)))
}

data Filter is http.Query { status: Status?, customer_id: Int?, contradicted: Bool? }

fn list_counts(user: User, edit tx: Tx, filter: Filter, paging: Paging) -> Page<CrateCount> {
  var rows = seen_by(user)
  if filter.status is some(status) { rows = rows.where("status = {status}") }
  if filter.customer_id is some(id) { rows = rows.where("customer_id = {id}") }
  if filter.contradicted is some(wanted) {
    rows = if wanted { only_contradicted(rows) } else { rows.where("not contradicted") }
  }

  tx.page<CrateCount>(rows, "id", paging.page())
}

fn accept(office: Office, edit tx: Tx, id: Int, body: http.Body) -> CrateCount {
  bodies.check_empty(body)
  count = lock_open(office, edit tx, id)
  if has_later_accepted(edit tx, count) {
    fail error.conflict("A later count has been accepted.", code: "later_count")
  }

  if count.quantity == count.recorded { return close(office, edit tx, count, :accepted, none) }

  if is_in_doubt(office, edit tx, count) {
    fail error.conflict("An open dispute leaves that day's balance in doubt.", code: "open_dispute")
  }

  if has_new_handover(office, edit tx, count) {
    fail error.conflict(
      "Crates have been recorded as moving on that day since the count was sent.",
      code: "stale_count",
    )
  }

  if has_later_booking(office, edit tx, count) {
    fail error.conflict(
      "A later day's loss or recovery may be of the same crates.",
      code: "stale_count",
    )
  }

  movement = record_difference(office, edit tx, count)
  close(office, edit tx, count, :accepted, movement.id.value)
}

fn reject(office: Office, edit tx: Tx, id: Int, body: http.Body) -> CrateCount {
  bodies.check_empty(body)
  count = lock_open(office, edit tx, id)
  close(office, edit tx, count, :rejected, none)
}

// Locks the crate type, so that until the commit nobody else closes the count, changes the books
// or disputes them.
fn lock_open(office: Office, edit tx: Tx, id: Int) -> CrateCount {
  _ = locks.lock_type(edit tx, access.as_user(office), find(office, edit tx, id).crate_type_id)
  count = find(office, edit tx, id)
  if count.status != :open {
    fail error.conflict("That count is closed already.", code: "already_closed")
  }

  count
}

fn find(office: Office, edit tx: Tx, id: Int) -> CrateCount {
  error.found(tx.find<CrateCount>(seen_by(access.as_user(office)), id))
}

fn has_later_accepted(edit tx: Tx, count: CrateCount) -> Bool {
  own: sql.Rows<Holding> =
    "select {count.customer_id}::bigint as place_id, {count.crate_type_id}::bigint as crate_type_id"
  tx.one<AcceptedCount>("select * from {latest_accepted(own)}") is some(latest)
    and (latest.day, latest.id) > (count.day, count.id.value)
}

// Those of the count's type, to or from its customer.
fn movements_of(office: Office, count: CrateCount) -> sql.Rows<Movements> {
  access.movements_seen_by(access.as_user(office)).where("""
    (from_id = {count.customer_id} or to_id = {count.customer_id})
      and crate_type_id = {count.crate_type_id}
    """)
}

// Says whether anyone disputes a movement that's part of the balance that the count is compared
// with.
fn is_in_doubt(office: Office, edit tx: Tx, count: CrateCount) -> Bool {
  disputed = row.required(tx.one<Int>("""
    select count(*) from {movements_of(office, count)}
    where day <= {count.day}
      and id in (select movement_id from {access.disputes_for(office)} where status = 'open')
    """))
  disputed > 0
}

// Says whether a drop, a collection or a transfer has been recorded for the count's day since it
// was sent. Nothing tells whether those crates were there to be counted.
fn has_new_handover(office: Office, edit tx: Tx, count: CrateCount) -> Bool {
  seen = row.required(
    tx.one<Int?>("select handovers_seen from {access.counts_for(office)} where id = {count.id}")
  )
  handovers = row.required(tx.one<Int>("""
    select count(*) from {movements_of(office, count)}
    where day = {count.day} and kind in ('drop', 'collection', 'transfer')
    """))
  seen != handovers
}

// Says whether a later day has a loss, if the count is short of the books, or otherwise a recovery.
fn has_later_booking(office: Office, edit tx: Tx, count: CrateCount) -> Bool {
  alike = movements_of(office, count).where(
    if count.quantity < count.recorded {
      "kind = 'loss' and from_id = {count.customer_id}"
    } else {
      "kind = 'recovery' and to_id = {count.customer_id}"
    }
  )

  row.required(tx.one<Int>("select count(*) from {alike} where day > {count.day} and quantity > 0"))
    > 0
}

fn record_difference(office: Office, edit tx: Tx, count: CrateCount) -> Movement {
  quantity = Quantity.of((count.quantity - count.recorded).abs())
    else fail error.bad_request("The difference is more than one movement may have.")

  is_short = count.quantity < count.recorded
  new = NewMovement {
    kind: if is_short { :loss } else { :recovery },
    crate_type_id: count.crate_type_id,
    day: count.day,
    from_id: if is_short { count.customer_id } else { lost_id },
    to_id: if is_short { lost_id } else { count.customer_id },
    quantity,
  }

  ledger.record(edit tx, access.as_user(office), new, closed_through: none)
}

fn close(
  office: Office,
  edit tx: Tx,
  count: CrateCount,
  status: Status,
  movement_id: Int?,
) -> CrateCount {
  tx.must_change("""
    update {access.counts_for(office)}
    set status = {status}, recorded_at_closing = {count.recorded}, movement_id = {movement_id},
      closed_by = {access.account_id(office.caller)}, closed_at = now()
    where id = {count.id}
    """)
  find(office, edit tx, count.id.value)
}
