// Reads a customer's movements in the form that billing needs.
import sql { Row }
import time { Date }
import server/db { Tx }
import server/http
import ./access { ForCustomer, Movements }
import ./ledger { Kind }
import ./locks
import ./matching { Event, Terms, Way }
import ./undisputed { Entry }
import ./units { Cents, FreeDays, Quantity }

// ## The rules for arrivals
// Bills get these through `load`, and the collection list through `last_intakes`.

// Ends a query on `terms`, so that it finds those in force for the row `movement`.
const in_force: Sql = """
  terms.customer_id = movement.to_id and terms.crate_type_id = movement.crate_type_id
    and terms.starts_on <= movement.day
  order by terms.starts_on desc limit 1
  """

// The free days that those terms give each kind of arrival.
const free_days_by_kind: Sql = """
  case kind
    when 'recovery' then 0
    when 'transfer' then coalesce(transfer_free_days, free_days)
    else free_days end
  """

// The order of a day's arrivals, oldest first. The newer must never have fewer free days, since
// `last_intakes` puts those with the same number together.
const rank_by_kind: Sql = "case kind when 'recovery' then 1 when 'transfer' then 2 else 3 end"

// ## Reading movements

// One crate type's movements to and from a customer. They're in order of day. Each day has its
// arrivals by rank and then its departures, and otherwise they're as they were recorded.
pub data History { crate_type_id: Int, entries: List<Entry> }

// The terms are null unless the crates arrived. `free_days` are those for this kind of arrival.
data Moved is Row {
  id: Int,
  kind: Kind,
  crate_type_id: Int,
  day: Date,
  quantity: Quantity,
  claimed: List<Quantity>,
  is_arrival: Bool,
  fee_waived: Bool,
  free_days: FreeDays?,
  daily_rent_cents: Cents?,
  deposit_cents: Cents?,
  loss_fee_cents: Cents?,
}

fn Moved.terms(self) -> Terms? {
  Terms {
    free_days: try @free_days,
    daily_rent_cents: try @daily_rent_cents,
    deposit_cents: try @deposit_cents,
    loss_fee_cents: try @loss_fee_cents,
  }
}

fn Moved.way(self) -> Way {
  if @is_arrival {
    terms = @terms() else panic("the database requires an arrival's terms")
    return :arrived(terms, if @kind == :recovery { :recovered } else { :delivered })
  }

  :left(if @kind == :loss { :lost(is_waived: @fee_waived) } else { :returned })
}

fn Moved.entry(self) -> Entry {
  recorded = Event { movement_id: @id, day: @day.day_number(), way: @way(), quantity: @quantity }
  Entry { recorded, claimed: @claimed }
}

// The limits for a route that calls `through`. A history only grows, and the usual limits would
// stop a customer from being billed after about 200,000 movements.
pub fn route_limits() -> http.Options { http.Options { cpu: 10s, memory: 1 << 30 } }

pub fn through(edit tx: Tx, customer: ForCustomer, last_day: Date) -> List<History> {
  locks.wait_for_own_histories(edit tx, customer)
  rows = load(edit tx, customer.id, access.all_movements().where("day <= {last_day}"))
  rows.chunks_by(moved => moved.crate_type_id).map(chunk => History {
    crate_type_id: chunk[0].crate_type_id,
    entries: chunk.map(moved => moved.entry()),
  })
}

// The movements of one type that have an open dispute.
pub fn in_dispute(edit tx: Tx, customer_id: Int, crate_type_id: Int) -> List<Entry> {
  movements = access.all_movements().where("""
    crate_type_id = {crate_type_id}
      and id in (select dispute.movement_id from {access.all_disputes()} where status = 'open')
    """)
  load(edit tx, customer_id, movements).map(moved => moved.entry())
}

// All the crates of one type that are recorded as reaching a customer on one day, with the same
// free days. So a day has at most one for each kind of arrival.
pub data Intake is Row { day: Date, quantity: Int, free_days: FreeDays }

// Those of the last `most` days on which crates arrived, newest first.
pub fn last_intakes(edit tx: Tx, customer_id: Int, crate_type_id: Int, most: Int) -> List<Intake> {
  tx.all<Intake>("""
    select day, sum(quantity)::bigint as quantity, {free_days_by_kind} as free_days
    from (
      select {customer_id}::bigint as to_id, {crate_type_id}::bigint as crate_type_id, day,
        sum(quantity) filter (where kind = 'drop') as dropped,
        sum(quantity) filter (where kind = 'transfer') as passed_on,
        sum(quantity) filter (where kind = 'recovery') as recovered
      from {access.all_movements()}
      where to_id = {customer_id} and crate_type_id = {crate_type_id}
      group by day order by day desc limit {most}) movement,
    lateral (
      select free_days, transfer_free_days from {access.all_terms()} where {in_force}) agreed,
    lateral (
      values ('drop', movement.dropped), ('transfer', movement.passed_on),
        ('recovery', movement.recovered)) part (kind, quantity)
    where quantity is not null
    group by day, {free_days_by_kind} order by day desc, max({rank_by_kind}) desc
    """)
}

// This is one statement, so it sees a single moment even while others write.
fn load(edit tx: Tx, customer_id: Int, movements: sql.Rows<Movements>) -> List<Moved> {
  tx.all<Moved>("""
    select movement.id, kind, movement.crate_type_id, day, quantity,
      array(
        select claimed_quantity from {access.all_disputes()}
        where movement_id = movement.id and status = 'open') as claimed,
      to_id = {customer_id} as is_arrival, fee_waived, daily_rent_cents, deposit_cents,
      loss_fee_cents, {free_days_by_kind} as free_days
    from {access.with_waivers(movements)}
    left join lateral (
      select free_days, transfer_free_days, daily_rent_cents, deposit_cents, loss_fee_cents
      from {access.all_terms()} where movement.to_id = {customer_id} and {in_force}) agreed on true
    where from_id = {customer_id} or to_id = {customer_id}
    order by movement.crate_type_id, day,
      case when to_id = {customer_id} then {rank_by_kind} end nulls last, movement.id
    """)
}
