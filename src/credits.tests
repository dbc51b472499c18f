import time { DayNumber }
import ./matching { Event, Origin, Terms }
import ./units { Quantity }

// Each crate has a deposit of one cent.
fn arrive(day: DayNumber, quantity: Quantity, fee: Cents, origin: Origin = :delivered) -> Event {
  terms = Terms { free_days: 0, daily_rent_cents: 0, deposit_cents: 1, loss_fee_cents: fee }
  Event { movement_id: day, day, way: :arrived(terms, origin), quantity }
}

fn recover(day: DayNumber, quantity: Quantity) -> Event { arrive(day, quantity, 1000, :recovered) }

fn lose(day: DayNumber, quantity: Quantity) -> Event {
  Event { movement_id: day, day, way: :left(:lost(is_waived: false)), quantity }
}

// The credits on each of the days from 1 to 5.
fn by_day(events: [Event]) -> List<Int> {
  stays = matching.match_returns(events)
  [1, 2, 3, 4, 5].map(day => through(stays, day) - through(stays, day - 1))
}

expect by_day([]) == [0, 0, 0, 0, 0]

test "the earliest lost crates are credited first, and a returned one never is" {
  returned = Event { ..lose(2, 1), way: :left(:returned) }
  lost = [arrive(1, 3, 10), arrive(1, 2, 100), returned, lose(2, 4)]
  expect by_day(lost[..] + [recover(3, 1), recover(4, 2)]) == [0, 0, 11, 11 + 101, 0]
}

test "a crate whose fee was waived keeps its turn, and earns only its deposit" {
  waived = Event { ..lose(2, 2), way: :left(:lost(is_waived: true)) }
  expect by_day([arrive(1, 3, 10), waived, lose(2, 1), recover(3, 1), recover(4, 2)])
    == [0, 0, 1, 1 + 11, 0]
}

test "a crate that finds no loss earns nothing, even from a later one" {
  expect by_day([arrive(1, 9, 10), lose(1, 1), recover(2, 3), lose(3, 5), recover(4, 1)])
    == [0, 11, 0, 11, 0]
}

test "a loss on the day of the recovery counts, though it's matched after it" {
  expect by_day([arrive(1, 2, 10), recover(2, 2), lose(2, 2)]) == [0, 22, 0, 0, 0]
}

test "a crate that's lost again is credited at the terms that it was recovered under" {
  expect by_day([arrive(1, 1, 10), lose(2, 1), recover(3, 1), lose(4, 1), recover(5, 1)])
    == [0, 0, 11, 0, 1001]
}
