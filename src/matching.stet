// Matches one customer's returns of one crate type to their oldest drops. Crates have no serial
// numbers, so this is what decides how long each one stayed.
import time { DayNumber }
import ./units { Cents, FreeDays, Quantity }

// What the contract gives one kind of arrival.
pub data Terms {
  free_days: FreeDays,
  daily_rent_cents: Cents,
  deposit_cents: Cents,
  loss_fee_cents: Cents,
}

// Crates that are passed on count as returned by the giver, and as delivered to the receiver.
pub type Origin = delivered | recovered
pub type Exit = returned | lost(is_waived: Bool)
pub type Way = arrived(Terms, Origin) | left(Exit)
pub data Event { movement_id: Int, day: DayNumber, way: Way, quantity: Quantity }

pub data Arrival { movement_id: Int, day: DayNumber, terms: Terms, origin: Origin }
pub data Departure { movement_id: Int, day: DayNumber, exit: Exit }

// Crates that came together, and either left together or are still there.
pub data Stay { quantity: Quantity, arrival: Arrival, departure: Departure? }

// A day belongs to whoever has the crate when that day ends.
pub spec fn Stay.covers(self, day: Int) -> Bool {
  @arrival.day <= day and not (@departure is some(left) and left.day <= day)
}

pub spec fn crates_on(stays: [Stay], day: Int) -> Int {
  stays.sum(stay => if stay.covers(day) { stay.quantity } else { 0 })
}

pub fn held(stays: [Stay], day: Int) -> Int {
  claim result == crates_on(stays, day)

  stays.sum(stay => {
    has_left = stay.departure is some(left) and left.day <= day
    if has_left or stay.arrival.day > day { 0 } else { stay.quantity }
  })
}

// A plain running count of what the customer has when `day` ends, which stops at zero.
pub spec fn on_hand(events: [Event], day: Int) -> Int {
  claim result >= 0

  last = events.last() else return 0
  count_after(last, day, on_hand(events[..events.size - 1], day))
}

spec fn count_after(event: Event, day: Int, before: Int) -> Int {
  if event.day > day { return before }
  if event.way is :arrived(_, _) {
    before + event.quantity
  } else {
    max(before - event.quantity, 0)
  }
}

pub spec fn repeated<T: Exact>(item: T, times: Int) -> [T] {
  claim result.size == max(times, 0), every each in result { each == item }
  decreases max(times, 0)

  if times <= 0 { [] } else { repeated(item, times - 1) + [item] }
}

// How the crates came, in order, with an item for each crate.
pub spec fn arrivals(events: [Event]) -> [Arrival] {
  last = events.last() else return []
  arrivals(events[..events.size - 1]) + arrivals_by(last)
}

pub spec fn arrivals_by(event: Event) -> [Arrival] {
  :arrived(terms, origin) = event.way else return []
  arrival = Arrival { movement_id: event.movement_id, day: event.day, terms, origin }
  repeated(arrival, event.quantity)
}

// How the crates left, in the same form. Only a crate that's there can leave.
pub spec fn departures(events: [Event]) -> [Departure] {
  last = events.last() else return []
  earlier = events[..events.size - 1]
  departures(earlier) + departures_by(last, arrivals(earlier).size - departures(earlier).size)
}

spec fn departures_by(event: Event, there: Int) -> [Departure] {
  :left(exit) = event.way else return []
  departure = Departure { movement_id: event.movement_id, day: event.day, exit }
  repeated(departure, min(event.quantity, there))
}

pub spec fn arrivals_in(stays: [Stay]) -> [Arrival] {
  stays.flat_map(stay => repeated(stay.arrival, stay.quantity))
}

pub spec fn departures_in(stays: [Stay]) -> [Departure] {
  stays.flat_map(stay => {
    if stay.departure is some(left) { repeated(left, stay.quantity) } else { [] }
  })
}

// The whole rule, crate by crate. The stays' nth crate has the nth arrival, with its movement, day
// and terms, and the nth departure if there is one. That covers a stay that ends on the day it
// began.
pub spec fn is_matching_of(stays: [Stay], events: [Event]) -> Bool {
  arrivals_in(stays) == arrivals(events)
    and departures_in(stays) == departures(events)
    and is_first_in_first_out(stays)
}

// Says that `older` came no later than `newer`, and left no later.
spec fn is_ahead(older: Stay, newer: Stay) -> Bool {
  older.arrival.day <= newer.arrival.day
    and if newer.departure is some(second) {
      older.departure is some(first) and first.day <= second.day
    } else {
      true
    }
}

pub fn is_in_order(events: [Event]) -> Bool {
  every i in 1..events.size { events[i - 1].day <= events[i].day }
}

// If more crates leave than are there, the excess matches nothing. The ledger refuses that of the
// recorded counts, but it can happen once disputed crates are left out.
pub fn match_returns(events: [Event]) -> List<Stay> {
  require is_in_order(events)

  // Each crate that the customer has on a day is in exactly one stay.
  claim every day: Int { crates_on(result, day) == on_hand(events, day) }

  // No crate leaves while an older one stays.
  claim is_first_in_first_out(result)

  claim is_matching_of(result, events)

  // No crate leaves before it came.
  claim every stay in result {
    if stay.departure is some(left) { stay.arrival.day <= left.day }
  }

  var ended = List<Stay>(), present = Deque<Stay>()
  for at, event in events {
    invariant is_matched_to(ended, present.items(), if at == 0 { 0 } else { events[at - 1].day })
    invariant every day: Int {
      crates_on(ended, day) + crates_on(present.items(), day) == on_hand(events[..at], day)
    }

    invariant arrivals_in(ended) + arrivals_in(present.items()) == arrivals(events[..at])
    invariant departures_in(ended) == departures(events[..at])

    apply(edit ended, edit present, event)
  }

  ended + present.into_list()
}

pub spec fn is_first_in_first_out(stays: [Stay]) -> Bool {
  every j in 0..stays.size {
    every i in 0..j { is_ahead(stays[i], stays[j]) }
  }
}

// What holds of the stays after the events up to `day`.
spec fn is_matched_to(ended: [Stay], present: [Stay], day: Int) -> Bool {
  every stay in ended {
    stay.departure is some(left) and stay.arrival.day <= left.day <= day
  }
    and departures_in(ended).size == arrivals_in(ended).size
    and every stay in present { stay.departure is none and stay.arrival.day <= day }
    and is_first_in_first_out(ended)
    and is_first_in_first_out(present)
    and every older in ended {
      every newer in present { older.arrival.day <= newer.arrival.day }
    }
}

fn apply(edit ended: List<Stay>, edit present: Deque<Stay>, event: Event) {
  proved require is_matched_to(ended, present.items(), event.day)
  claim is_matched_to(ended, present.items(), event.day)
  claim every day: Int {
    crates_on(ended, day) + crates_on(present.items(), day)
      == count_after(event, day, crates_on(old ended, day) + crates_on((old present).items(), day))
  }

  claim arrivals_in(ended) + arrivals_in(present.items())
    == arrivals_in(old ended) + arrivals_in((old present).items()) + arrivals_by(event)
  claim departures_in(ended)
    == departures_in(old ended) + departures_by(event, arrivals_in((old present).items()).size)

  Event { movement_id, day: today, way, quantity } = event
  if quantity == 0 { return }
  match way {
    :arrived(terms, origin) => {
      arrival = Arrival { movement_id, day: today, terms, origin }
      present.push_back(Stay { quantity, arrival, departure: none })
    }
    :left(exit) =>
      end_oldest(edit ended, edit present, quantity, Departure { movement_id, day: today, exit })
  }
}

// Says that this many more crates have left by `departure`, and each still has its own arrival.
spec fn has_sent_off(
  was_ended: [Stay],
  was_present: [Stay],
  ended: [Stay],
  present: [Stay],
  departure: Departure,
  crates: Int,
) -> Bool {
  arrivals_in(ended) + arrivals_in(present) == arrivals_in(was_ended) + arrivals_in(was_present)
    and departures_in(ended) == departures_in(was_ended) + repeated(departure, crates)
}

fn end_oldest(
  edit ended: List<Stay>,
  edit present: Deque<Stay>,
  quantity: Quantity,
  departure: Departure,
) {
  proved require is_matched_to(ended, present.items(), departure.day)
  claim is_matched_to(ended, present.items(), departure.day)
  claim every day: Int {
    before = crates_on(old ended, day) + crates_on((old present).items(), day)
    crates_on(ended, day) + crates_on(present.items(), day)
      == if day < departure.day { before } else { max(before - quantity, 0) }
  }

  claim has_sent_off(
    old ended,
    (old present).items(),
    ended,
    present.items(),
    departure,
    min(quantity, arrivals_in((old present).items()).size),
  )

  var left = quantity
  while left > 0 and not present.is_empty() {
    invariant every day: Int {
      crates_on(ended, day)
          + crates_on(present.items(), day)
          + (if day < departure.day { 0 } else { quantity - left })
        == crates_on(old ended, day) + crates_on((old present).items(), day)
    }

    invariant has_sent_off(
      old ended,
      (old present).items(),
      ended,
      present.items(),
      departure,
      quantity - left,
    )

    left -= end_first(edit ended, edit present, left, departure)
  }
}

// Ends the stay of at most `most` crates from the oldest arrival, and returns how many.
fn end_first(
  edit ended: List<Stay>,
  edit present: Deque<Stay>,
  most: Quantity,
  departure: Departure,
) -> Quantity {
  proved require present.size > 0, is_matched_to(ended, present.items(), departure.day)
  claim result <= most, is_matched_to(ended, present.items(), departure.day)
  claim every day: Int {
    crates_on(ended, day)
        + crates_on(present.items(), day)
        + (if day < departure.day { 0 } else { result })
      == crates_on(old ended, day) + crates_on((old present).items(), day)
  }

  claim has_sent_off(old ended, (old present).items(), ended, present.items(), departure, result)

  oldest = present.pop_front() else panic("there's a stay to end")
  taken = min(most, oldest.quantity)
  ended.push(Stay { ..oldest, quantity: taken, departure })
  if taken < oldest.quantity {
    present.push_front(Stay { ..oldest, quantity: oldest.quantity - taken })
  }

  taken
}
