// Proves what a dispute does to deposits, in terms of the customer's movements. Nothing here runs.
import ./billing { Period, deposits_in }
import ./matching {
  Arrival, Departure, Event, Stay, arrivals, arrivals_in, departures, departures_in,
}
import ./undisputed { Entry, Stays, agreed }

// A deposit is charged on each crate that everyone agrees came, at the price of its own terms, and
// on no other.
pub proof fn charged_on_what_surely_came(stays: Stays, entries: [Entry], period: Period) {
  require stays.are_for(entries)
  claim deposits_in(stays.for_deposits, period) == entries.sum(entry => {
    if entry.recorded.way is :arrived(terms, _)
        and period.first <= entry.recorded.day <= period.last {
      entry.fewest() * terms.deposit_cents
    } else {
      0
    }
  })

  deposits_by_stay(stays.for_deposits, period)
  deposits_by_event(agreed(entries), period)
}

spec fn due(arrival: Arrival, period: Period) -> Int {
  if period.first <= arrival.day <= period.last { arrival.terms.deposit_cents } else { 0 }
}

proof fn deposits_by_stay(stays: [Stay], period: Period) {
  claim arrivals_in(stays).sum(arrival => due(arrival, period)) == deposits_in(stays, period)
}

proof fn deposits_by_event(events: [Event], period: Period) {
  claim arrivals(events).sum(arrival => due(arrival, period))
    == events.sum(
      event => if event.way is :arrived(terms, _) and period.first <= event.day <= period.last {
        event.quantity * terms.deposit_cents
      } else {
        0
      }
    )
}

// A return refunds, and a loss forfeits, the deposits on no more crates than everyone agrees left.
// It's on all of those, unless by the agreed counts more have left than came.
pub proof fn released_on_what_surely_left(stays: Stays, entries: [Entry], departure: Departure) {
  require stays.are_for(entries)
  claim released(stays.for_deposits, departure) <= sent_off(agreed(entries), departure)
  claim if never_runs_out(agreed(entries)) {
    released(stays.for_deposits, departure) == sent_off(agreed(entries), departure)
  }

  released_by_stay(stays.for_deposits, departure)
  released_by_event(agreed(entries), departure)
}

spec fn released(stays: [Stay], departure: Departure) -> Int {
  stays.sum(stay => if stay.departure == some(departure) { stay.quantity } else { 0 })
}

spec fn sent_off(events: [Event], departure: Departure) -> Int {
  events.sum(event => {
    is_same_way = event.way == :left(departure.exit)
    if is_same_way and event.movement_id == departure.movement_id and event.day == departure.day {
      event.quantity
    } else {
      0
    }
  })
}

spec fn net(events: [Event]) -> Int {
  events.sum(event => if event.way is :arrived(_, _) { event.quantity } else { -event.quantity })
}

spec fn never_runs_out(events: [Event]) -> Bool {
  every done in 0..=events.size { net(events[..done]) >= 0 }
}

proof fn released_by_stay(stays: [Stay], departure: Departure) {
  claim departures_in(stays).count_of(departure) == released(stays, departure)
}

proof fn released_by_event(events: [Event], departure: Departure) {
  claim departures(events).count_of(departure) <= sent_off(events, departure)
  claim if never_runs_out(events) {
    departures(events).count_of(departure) == sent_off(events, departure)
      and arrivals(events).size - departures(events).size == net(events)
  }

  if events.size > 0 { released_by_event(events[..events.size - 1], departure) }
}
