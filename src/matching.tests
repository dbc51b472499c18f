const terms = Terms { free_days: 7, daily_rent_cents: 10, deposit_cents: 300, loss_fee_cents: 400 }

fn arrive(day: DayNumber, quantity: Quantity) -> Event {
  Event { movement_id: day, day, way: :arrived(terms, :delivered), quantity }
}

fn leave(day: DayNumber, quantity: Quantity) -> Event {
  Event { movement_id: day, day, way: :left(:returned), quantity }
}

// Each stay's quantity, first day and day of leaving.
fn spans(events: [Event]) -> List<(Int, Int, Int?)> {
  match_returns(events).map(stay => (stay.quantity, stay.arrival.day, stay.departure?.day))
}

expect spans([]) == []

test "a return uses up the oldest drop before it touches the next" {
  expect spans([arrive(1, 10), arrive(3, 10), leave(5, 4), leave(8, 9)])
    == [(4, 1, some(5)), (6, 1, some(8)), (3, 3, some(8)), (7, 3, none)]
}

test "a return of more than is there doesn't count against a later drop" {
  expect spans([arrive(1, 7), leave(5, 10), arrive(9, 5)]) == [(7, 1, some(5)), (5, 9, none)]
}

test "a drop that was corrected to zero leaves no stay" {
  expect spans([arrive(1, 0), arrive(2, 3), leave(5, 0)]) == [(3, 2, none)]
}

test "crates that come and go on one day keep their own terms and their own way of leaving" {
  dearer = Terms { ..terms, deposit_cents: 400 }
  lost = Exit.lost(is_waived: false)
  stays = match_returns([
    arrive(1, 2),
    Event { ..arrive(5, 3), way: :arrived(dearer, :delivered) },
    Event { ..leave(5, 3), way: :left(lost) },
    leave(5, 2),
  ])

  expect stays.map(stay => (stay.quantity, stay.arrival.terms, stay.departure?.exit))
    == [(2, terms, some(lost)), (1, dearer, some(lost)), (2, dearer, some(Exit.returned))]
}
