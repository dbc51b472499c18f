import ./matching { Arrival, Departure, Exit, Terms }

const terms = Terms { free_days: 7, daily_rent_cents: 10, deposit_cents: 300, loss_fee_cents: 400 }

// Two crates that arrive on day 101.
fn stay_until(day: DayNumber?, exit: Exit = :returned) -> Stay {
  Stay {
    quantity: 2,
    arrival: Arrival { movement_id: 1, day: 101, terms, origin: :delivered },
    departure: day.map(left => Departure { movement_id: 2, day: left, exit }),
  }
}

fn agreed(stays: List<Stay>) -> Stays { Stays { for_rent: stays, for_deposits: stays } }

const month = Period { first: 101, last: 130 }

test "rent starts after the free days, and isn't charged for the day of return" {
  expect rent_days(stay_until(101), month) == 0
  expect rent_days(stay_until(108), month) == 0
  expect rent_days(stay_until(109), month) == 1
  expect rent_days(stay_until(131), month) == 23
  expect rent_days(stay_until(none), month) == 23
  expect rent_days(stay_until(none), Period { first: 131, last: 131 }) == 1
}

test "a return gets its deposit back, and a loss pays a fee instead" {
  expect charges(agreed([stay_until(111), stay_until(112, :lost(is_waived: false))]), month, 0)
    == Charges {
      crate_days: 14,
      rent_cents: 140,
      deposits_cents: 1200,
      refunds_cents: 600,
      forfeited_cents: 600,
      loss_fees_cents: 800,
      waived_cents: 0,
      recovered_cents: 0,
      correction_cents: 0,
      total_cents: 1540,
    }
}

test "a waiver takes off its own loss's fee, and changes no other amount" {
  other = stay_until(111, :lost(is_waived: false))
  usual = charges(agreed([other, stay_until(112, :lost(is_waived: false))]), month, 0)
  expect charges(agreed([other, stay_until(112, :lost(is_waived: true))]), month, 0)
    == Charges { ..usual, waived_cents: 800, total_cents: usual.total_cents - 800 }
}

test "a return that's recorded late is credited on the next statement" {
  billed = charges(agreed([stay_until(none)]), month, 0).total_cents
  expect billed == 600 + 460
  next = charges(agreed([stay_until(111)]), Period { first: 131, last: 160 }, billed)
  expect next.correction_cents == -1000 and next.total_cents == -1000
}
