import ./matching { Event, Terms, Way }
import ./undisputed

type Few = Int where 0 <= it <= 6
data Step { day: Few, way: Way, quantity: Few, claimed: List<Few> }

// Makes a history that the ledger would accept, along with each day's end.
fn ledger_of(steps: [Step]) -> (List<Entry>, List<DayEnd>) {
  var entries = List<Entry>(), ends = List<DayEnd>(), balance = 0
  in_order = steps.sorted_by(step => (step.day, step.way is not :arrived(_)))
  for same_day in in_order.chunks_by(step => step.day) {
    for step in same_day {
      quantity = if step.way is :arrived(_) { step.quantity } else { min(step.quantity, balance) }
      balance += if step.way is :arrived(_) { quantity } else { -quantity }
      entries.push(Entry {
        recorded: Event { movement_id: entries.size, day: step.day + 1, way: step.way, quantity },
        claimed: step.claimed.first_items(2).map(count => count),
      })
    }

    ends.push(DayEnd { day: Date.from_day_number(same_day[0].day + 1), quantity: balance })
  }

  (entries, ends)
}

test "the lots are the stays that matching the whole history leaves open" (steps: List<Step>) {
  (entries, ends) = ledger_of(steps)
  crates = undisputed_count(ends, entries.filter(entry => not entry.claimed.is_empty()))
  open = undisputed.stays(entries).for_rent.filter(stay => stay.departure is none)
  expect newest(entries, crates) == some(open.reversed())
}

// Each write saves all of the customer's lots again, and nothing limits the movements in a day.
test "there's at most one lot for each day on which crates moved" (steps: List<Step>) {
  (entries, ends) = ledger_of(steps)
  crates = undisputed_count(ends, entries.filter(entry => not entry.claimed.is_empty()))
  expect newest(entries, crates) is some(lots) and lots.size <= ends.size
}
