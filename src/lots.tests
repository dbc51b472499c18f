import ./billing
import ./matching { Event, Terms, Way }
import ./undisputed

type Few = Int where 0 <= it <= 6
data Step { day: Few, way: Way, quantity: Few, claimed: List<Few> }

// What the database would hold for one customer.
data Ledger { entries: List<Entry> = [], ends: List<DayEnd> = [], intakes: List<Intake> = [] }

// Makes a history that the ledger would accept. A day's arrivals all get the first one's terms.
fn ledger_of(steps: [Step]) -> Ledger {
  var books = Ledger {}, balance = 0
  in_order = steps.sorted_by(step => (step.day, step.way is not :arrived(_)))
  for same_day in in_order.chunks_by(step => step.day) {
    (first, day) = (same_day[0], same_day[0].day + 1)
    var came = 0
    for step in same_day {
      is_arrival = step.way is :arrived(_)
      quantity = if is_arrival { step.quantity } else { min(step.quantity, balance) }
      balance += if is_arrival { quantity } else { -quantity }
      if is_arrival { came += quantity }
      way = if is_arrival { first.way } else { step.way }
      books.entries.push(Entry {
        recorded: Event { movement_id: books.entries.size, day, way, quantity },
        claimed: step.claimed.first_items(2).map(count => count),
      })
    }

    date = Date.from_day_number(day)
    books.ends.push(DayEnd { day: date, quantity: balance })
    if first.way is :arrived(terms) {
      books.intakes.insert(0, Intake { day: date, quantity: came, free_days: terms.free_days })
    }
  }

  books
}

fn Ledger.lots(self) -> List<Lot>? {
  disputed = @entries.filter(entry => not entry.claimed.is_empty())
  newest(@intakes, disputed, undisputed_count(@ends, disputed))
}

test "the lots are the stays that matching the whole history leaves open" (steps: List<Step>) {
  books = ledger_of(steps)
  open = undisputed.stays(books.entries).for_rent.filter(stay => stay.departure is none)
  by_day = open.chunks_by(stay => stay.arrival.day).map(same_day => Lot {
    rent_starts_on: Date.from_day_number(billing.first_rent_day(same_day[0])),
    quantity: same_day.sum(stay => stay.quantity),
  })

  expect books.lots() == some(by_day.reversed())
}

// Each write saves all of the customer's lots again, and nothing limits the movements in a day.
test "there's at most one lot for each day on which crates moved" (steps: List<Step>) {
  books = ledger_of(steps)
  expect books.lots() is some(lots) and lots.size <= books.ends.size
}
