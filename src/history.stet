// Reads a customer's movements in the form that billing needs.
import sql { Row }
import time { Date }
import server/db { Tx }
import server/http
import ./access { ForCustomer, Movements }
import ./ledger { Kind }
import ./locks
import ./matching { Event, Terms, Way }
import ./undisputed { Entry }
import ./units { Cents, Count, FreeDays }

// One crate type's movements to and from a customer. They're in order of day. Each day has the
// recoveries, the transfers that arrived, the drops and then the departures, each as they were
// recorded.
pub data History { crate_type_id: Int, entries: List<Entry> }

// The terms are null unless the crates arrived. `free_days` are those for this kind of arrival.
data Moved is Row {
  id: Int,
  kind: Kind,
  crate_type_id: Int,
  day: Date,
  quantity: Count,
  claimed: List<Count>,
  is_arrival: Bool,
  fee_waived: Bool,
  free_days: FreeDays?,
  daily_rent_cents: Cents?,
  deposit_cents: Cents?,
  loss_fee_cents: Cents?,
}

fn Moved.terms(self) -> Terms? {
  Terms {
    free_days: try @free_days,
    daily_rent_cents: try @daily_rent_cents,
    deposit_cents: try @deposit_cents,
    loss_fee_cents: try @loss_fee_cents,
  }
}

fn Moved.way(self) -> Way {
  if @is_arrival {
    terms = @terms() else panic("the database requires an arrival's terms")
    return :arrived(terms, if @kind == :recovery { :recovered } else { :delivered })
  }

  :left(if @kind == :loss { :lost(is_waived: @fee_waived) } else { :returned })
}

fn Moved.entry(self) -> Entry {
  recorded = Event { movement_id: @id, day: @day.day_number(), way: @way(), quantity: @quantity }
  Entry { recorded, claimed: @claimed }
}

// The limits for a route that calls `through`. A history only grows, and the usual limits would
// stop a customer from being billed after about 200,000 movements.
pub fn route_limits() -> http.Options { http.Options { cpu: 10s, memory: 1 << 30 } }

pub fn through(edit tx: Tx, customer: ForCustomer, last_day: Date) -> List<History> {
  locks.wait_for_own_histories(edit tx, customer)
  rows = load(edit tx, customer.id, access.all_movements().where("day <= {last_day}"))
  rows.chunks_by(moved => moved.crate_type_id).map(chunk => History {
    crate_type_id: chunk[0].crate_type_id,
    entries: chunk.map(moved => moved.entry()),
  })
}

// The movements of one type that have an open dispute.
pub fn in_dispute(edit tx: Tx, customer_id: Int, crate_type_id: Int) -> List<Entry> {
  movements = access.all_movements().where("""
    crate_type_id = {crate_type_id}
      and id in (select dispute.movement_id from {access.all_disputes()} where status = 'open')
    """)
  load(edit tx, customer_id, movements).map(moved => moved.entry())
}

// All the crates of one type that are recorded as reaching a customer on one day, with the same
// free days. So a day has at most one for each kind of arrival.
pub data Intake is Row { day: Date, quantity: Int, free_days: FreeDays }

// Those of the last `most` days on which crates arrived, newest first. A day's drops are newer than
// its transfers, and those than its recoveries. The newer never have fewer free days.
pub fn last_intakes(edit tx: Tx, customer_id: Int, crate_type_id: Int, most: Int) -> List<Intake> {
  tx.all<Intake>("""
    select day, sum(part.quantity)::bigint as quantity, part.free_days
    from (
      select day, sum(quantity) filter (where kind = 'drop') as dropped,
        sum(quantity) filter (where kind = 'transfer') as passed_on,
        sum(quantity) filter (where kind = 'recovery') as recovered
      from {access.all_movements()}
      where to_id = {customer_id} and crate_type_id = {crate_type_id}
      group by day order by day desc limit {most}) came,
    lateral (
      select free_days, coalesce(transfer_free_days, free_days) as transfer_free_days
      from {access.all_terms()}
      where customer_id = {customer_id} and crate_type_id = {crate_type_id}
        and starts_on <= came.day
      order by starts_on desc limit 1) agreed,
    lateral (
      values (came.dropped, agreed.free_days), (came.passed_on, agreed.transfer_free_days),
        (came.recovered, 0)) part (quantity, free_days)
    where part.quantity is not null
    group by day, part.free_days order by day desc, part.free_days desc
    """)
}

// This is one statement, so it sees a single moment even while others write.
fn load(edit tx: Tx, customer_id: Int, movements: sql.Rows<Movements>) -> List<Moved> {
  tx.all<Moved>("""
    select movement.id, kind, movement.crate_type_id, day, quantity,
      array(
        select claimed_quantity from {access.all_disputes()}
        where movement_id = movement.id and status = 'open') as claimed,
      to_id = {customer_id} as is_arrival, fee_waived, daily_rent_cents, deposit_cents,
      loss_fee_cents,
      case kind
        when 'recovery' then 0
        when 'transfer' then coalesce(transfer_free_days, free_days)
        else free_days end as free_days
    from {access.with_waivers(movements)}
    left join lateral (
      select free_days, transfer_free_days, daily_rent_cents, deposit_cents, loss_fee_cents
      from {access.all_terms()}
      where customer_id = movement.to_id and movement.to_id = {customer_id}
        and terms.crate_type_id = movement.crate_type_id and starts_on <= movement.day
      order by starts_on desc limit 1) agreed on true
    where from_id = {customer_id} or to_id = {customer_id}
    order by movement.crate_type_id, day, is_arrival desc, kind = 'recovery' desc,
      (to_id = {customer_id} and kind = 'transfer') desc, movement.id
    """)
}
