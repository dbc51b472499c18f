import ./billing
import ./matching { Event, Terms, Way }
import ./undisputed
import ./units { FreeDays }

type Few = Int where 0 <= it <= 6
type Source = recovery | transfer | drop  // in the order that they count within a day
data Step { day: Few, way: Way, source: Source, quantity: Few, claimed: List<Few> }

// What the database would hold for one customer.
data Ledger { entries: List<Entry> = [], ends: List<DayEnd> = [], intakes: List<Intake> = [] }

// Makes a history that the ledger would accept. A day's arrivals all get the first one's terms, but
// its transfers may get fewer free days, and its recoveries get none.
fn ledger_of(steps: [Step], days_fewer: Few) -> Ledger {
  var books = Ledger {}, balance = 0
  in_order = steps.sorted_by(step => (step.day, step.way is not :arrived(_, _), Int(step.source)))
  for same_day in in_order.chunks_by(step => step.day) {
    (first, day) = (same_day[0], same_day[0].day + 1)
    date = Date.from_day_number(day)
    var came = Map<FreeDays, Int>()
    for step in same_day {
      is_arrival = step.way is :arrived(_, _)
      quantity = if is_arrival { step.quantity } else { min(step.quantity, balance) }
      balance += if is_arrival { quantity } else { -quantity }
      var way = step.way
      if is_arrival and first.way is :arrived(terms, origin) {
        free_days: FreeDays = match step.source {
          :recovery => 0
          :transfer => max(terms.free_days - days_fewer, 0)
          :drop => terms.free_days
        }

        way = :arrived(Terms { ..terms, free_days }, origin)
        came.get_or_insert(free_days, 0) += quantity
      }

      books.entries.push(Entry {
        recorded: Event { movement_id: books.entries.size, day, way, quantity },
        claimed: step.claimed.first_items(2).map(count => count),
      })
    }

    books.ends.push(DayEnd { day: date, quantity: balance })
    for free_days, quantity in came {
      books.intakes.insert(0, Intake { day: date, quantity, free_days })
    }
  }

  books
}

fn Ledger.lots(self) -> List<Lot>? {
  disputed = @entries.filter(entry => not entry.claimed.is_empty())
  newest(@intakes, disputed, undisputed_count(@ends, disputed))
}

test "the lots are the stays that matching the whole history leaves open" (
  steps: List<Step>,
  days_fewer: Few,
) {
  books = ledger_of(steps, days_fewer)
  open = undisputed.stays(books.entries).for_rent.filter(stay => stay.departure is none)
  expected = open
    .chunks_by(stay => (stay.arrival.day, billing.first_rent_day(stay)))
    .map(alike => Lot {
      rent_starts_on: Date.from_day_number(billing.first_rent_day(alike[0])),
      quantity: alike.sum(stay => stay.quantity),
    })

  expect books.lots() == some(expected.reversed())
}

// Each write saves all of the customer's lots again, and nothing limits the movements in a day.
test "a day has at most one lot, and another for recoveries or for transfers with fewer free days" (
  steps: List<Step>,
  days_fewer: Few,
) {
  books = ledger_of(steps, days_fewer)
  recoveries = steps.filter(step => step.way is :arrived(_, _) and step.source == :recovery)
  recovery_days = Set.of(recoveries.map(step => step.day)).size
  expect books.lots() is some(lots)
    and lots.size <= recovery_days + books.ends.size * if days_fewer == 0 { 1 } else { 2 }
}
