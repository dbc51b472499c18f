// Keeps a table of the undisputed crates that each customer still has, by the day they arrived and
// their free days, so that the collection list needn't go through everyone's history. Bills don't
// read it.
//
// This runs while other writes wait, so it doesn't go through one customer's history either. Crates
// leave oldest first, so it counts those that are left, and finds them among the last to arrive.
import sql { Row }
import time { Date }
import server/db { Tx }
import ./access
import ./history { Intake }
import ./ledger { Movement }
import ./locks { TypeLock }
import ./undisputed { Entry }

data Lot is Row { rent_starts_on: Date, quantity: Int }
data StoredLot is Row { customer_id: Int, crate_type_id: Int, lot: Lot }

// Call this after any change to a customer's movements, disputes or terms.
pub fn refresh(edit tx: Tx, held: TypeLock, customer_id: Int) {
  crate_type_id = held.crate_type_id
  lots = find_lots(edit tx, customer_id, crate_type_id)
    .map(lot => StoredLot { customer_id, crate_type_id, lot })

  tx.execute("""
    delete from {access.all_lots()}
    where customer_id = {customer_id} and crate_type_id = {crate_type_id}
    """)
  _ = tx.insert_all(access.all_lots(), lots)
}

// Refreshes whichever ends of a movement are customers.
pub fn refresh_ends(edit tx: Tx, held: TypeLock, movement: Movement) {
  customer_ids = tx.all<Int>("""
    select id from {access.place_kinds()}
    where (id = {movement.from_id} or id = {movement.to_id}) and kind = 'customer' order by id
    """)
  for id in customer_ids { refresh(edit tx, held, id) }
}

fn find_lots(edit tx: Tx, customer_id: Int, crate_type_id: Int) -> List<Lot> {
  disputed = history.in_dispute(edit tx, customer_id, crate_type_id)
  since = disputed.first().map(entry => Date.from_day_number(entry.recorded.day))
  crates = undisputed_count(day_ends(edit tx, customer_id, crate_type_id, since), disputed)

  var most = 16
  loop {
    intakes = history.last_intakes(edit tx, customer_id, crate_type_id, most)
    if newest(intakes, disputed, crates) is some(lots) { return lots }
    if intakes.size < most { panic("a customer has no more crates than arrived") }
    most *= 4
  }
}

// What the ledger has with a customer at the end of a day on which crates moved.
data DayEnd is Row { day: Date, quantity: Int }

// Returns them in order from `since` on, or if that's none, just the last.
fn day_ends(edit tx: Tx, customer_id: Int, crate_type_id: Int, since: Date?) -> List<DayEnd> {
  own = access.all_day_ends().where("place_id = {customer_id} and crate_type_id = {crate_type_id}")
  tx.all<DayEnd>("""
    select day, quantity from {own}
    where day >= coalesce({since}, (select max(day) from {own})) order by day
    """)
}

// How many crates the disputes over this movement keep off the rent.
fn off_rent(entry: Entry) -> Int { (entry.recorded.quantity - entry.for_rent().quantity).abs() }

// How many of the crates at the last day's end are there whoever is right. Each dispute puts some
// in doubt, but no more can stay in doubt than the customer has.
fn undisputed_count(ends: [DayEnd], disputed: [Entry]) -> Int {
  var doubts = Map<Int, Int>()  // by the number of the day
  for entry in disputed {
    doubts.get_or_insert(entry.recorded.day, 0) += off_rent(entry)
  }

  var in_doubt = 0, count = 0
  for end in ends {
    in_doubt = min(in_doubt + (doubts.get(end.day.day_number()) else 0), end.quantity)
    count = end.quantity - in_doubt
  }

  count
}

// The lots of the last undisputed crates to arrive, newest first. It's none if too few did.
fn newest(intakes: [Intake], disputed: [Entry], crates: Int) -> List<Lot>? {
  var doubts = Map<(Int, Int), Int>()  // by the intake's day and free days
  for entry in disputed {
    :arrived(terms, _) = entry.recorded.way else continue
    doubts.get_or_insert((entry.recorded.day, terms.free_days), 0) += off_rent(entry)
  }

  var lots = List<Lot>(), left = crates
  for intake in intakes {
    day = intake.day.day_number()
    quantity = min(intake.quantity - (doubts.get((day, intake.free_days)) else 0), left)
    if quantity > 0 {
      lots.push(Lot { rent_starts_on: Date.from_day_number(day + intake.free_days), quantity })
      left -= quantity
    }
  }

  if left == 0 { lots } else { none }
}
