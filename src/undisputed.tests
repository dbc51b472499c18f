import time { DayNumber }
import ./matching { Exit, Terms, Way }

const terms = Terms { free_days: 7, daily_rent_cents: 10, deposit_cents: 300, loss_fee_cents: 400 }
const lost = Exit.lost(is_waived: false)

fn entry(day: DayNumber, way: Way, quantity: Quantity, claimed: List<Quantity> = []) -> Entry {
  Entry { recorded: Event { movement_id: day, day, way, quantity }, claimed }
}

test "a day's arrivals have to come before its departures" {
  (drop, collection) = (entry(2, :arrived(terms, :delivered), 5), entry(2, :left(:returned), 5))
  expect is_in_order([entry(1, :left(lost), 0), drop, drop, collection, entry(2, :left(lost), 0)])
  expect not is_in_order([collection, drop])
  expect not is_in_order([drop, entry(1, :left(:returned), 0)])
}

test "a disputed loss forfeits only the deposits that both sides agree on" {
  found = stays([entry(1, :arrived(terms, :delivered), 10, [8]), entry(5, :left(lost), 3, [1])])
  expect found.for_deposits.map(stay => (stay.quantity, stay.departure?.exit))
    == [(1, some(lost)), (7, none)]
  expect found.for_rent.map(stay => stay.quantity) == [3, 5]
}
