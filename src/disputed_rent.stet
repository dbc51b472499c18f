// Proves that an open dispute never costs a customer rent that a settlement could take back. The
// claims in undisputed.stet count crates, and this one is about money. Nothing here runs.
import ./billing { rent_on }
import ./matching {
  Arrival, Event, Stay, arrivals, arrivals_by, arrivals_in, departures, departures_in,
  is_first_in_first_out, is_matching_of,
}
import ./undisputed { Entry, Stays, could_settle_as, least_kept }

// Wherever between the parties' counts the disputes are settled, each day's rent is then at least
// what it was while they were open.
pub proof fn settling_never_lowers_rent(
  entries: [Entry],
  open: Stays,
  settled: [Event],
  settled_stays: [Stay],
  day: Int,
) {
  require undisputed.is_in_order(entries), open.are_for(entries)
  require settled.size == entries.size, is_matching_of(settled_stays, settled)
  require every i in 0..entries.size { could_settle_as(entries[i], settled[i]) }
  claim rent_on(open.for_rent, day) <= rent_on(settled_stays, day)

  // Either way, the rent is what a plain queue of crates earns, so it's enough to compare queues.
  rent_is_on_the_queue(open.for_rent, least_kept(entries), day)
  rent_is_on_the_queue(settled_stays, settled, day)
  fewer_earn_less(least_kept(entries), settled, day, 0)
}

spec fn is_by_day(events: [Event]) -> Bool {
  every i in 1..events.size { events[i - 1].day <= events[i].day }
}

spec fn without_oldest(crates: [Arrival], count: Int) -> [Arrival] {
  crates[min(max(count, 0), crates.size)..]
}

// The crates that are there when `day` ends, oldest first.
spec fn queue(events: [Event], day: Int) -> [Arrival] {
  last = events.last() else return []
  before = queue(events[..events.size - 1], day)
  if last.day > day { return before }
  if last.way is :arrived(_, _) {
    before + arrivals_by(last)
  } else {
    without_oldest(before, last.quantity)
  }
}

spec fn price(crate: Arrival, day: Int) -> Int {
  if day - crate.day >= crate.terms.free_days { crate.terms.daily_rent_cents } else { 0 }
}

spec fn earned(crates: [Arrival], day: Int) -> Int { crates.sum(crate => price(crate, day)) }

spec fn gone_by(events: [Event], day: Int) -> Int {
  departures(events).count(left => left.day <= day)
}

proof fn rent_is_on_the_queue(stays: [Stay], events: [Event], day: Int) {
  require is_matching_of(stays, events), is_by_day(events)
  claim rent_on(stays, day) == earned(queue(events, day), day)

  rent_by_crate(stays, day)
  later_events_earn_nothing(events, day)
}

proof fn rent_by_crate(stays: [Stay], day: Int) {
  require is_first_in_first_out(stays)
  claim rent_on(stays, day) == earned(
    without_oldest(arrivals_in(stays), departures_in(stays).count(left => left.day <= day)),
    day,
  )

  if stays.size > 0 {
    (first, rest) = (stays[0], stays[1..])
    rent_by_crate(rest, day)
    prove stays == [first] + rest
    prove arrivals_in(stays) == arrivals_in([first]) + arrivals_in(rest)
    prove departures_in(stays) == departures_in([first]) + departures_in(rest)

    // While the oldest stay is there, so are all the others.
    if not (first.departure is some(left) and left.day <= day) { none_has_left(stays, day) }
  }
}

proof fn none_has_left(stays: [Stay], day: Int) {
  require every stay in stays { not (stay.departure is some(left) and left.day <= day) }
  claim departures_in(stays).count(left => left.day <= day) == 0
  claim rent_on(stays, day) == earned(arrivals_in(stays), day)

  if stays.size > 0 { none_has_left(stays[..stays.size - 1], day) }
}

proof fn later_events_earn_nothing(events: [Event], day: Int) {
  require is_by_day(events)
  claim gone_by(events, day) <= arrivals(events).size
  claim earned(without_oldest(arrivals(events), gone_by(events, day)), day)
    == earned(queue(events, day), day)

  if events.last() is some(last) {
    earlier = events[..events.size - 1]
    if last.day > day {
      later_events_earn_nothing(earlier, day)
      prove without_oldest(arrivals(events), gone_by(events, day))
        == without_oldest(arrivals(earlier), gone_by(earlier, day)) + arrivals_by(last)
    } else {
      queue_is_what_has_not_left(events, day)
    }
  }
}

proof fn queue_is_what_has_not_left(events: [Event], day: Int) {
  require is_by_day(events), events.size == 0 or events[events.size - 1].day <= day
  claim gone_by(events, day) == departures(events).size <= arrivals(events).size
  claim queue(events, day) == without_oldest(arrivals(events), departures(events).size)

  if events.size > 0 { queue_is_what_has_not_left(events[..events.size - 1], day) }
}

// It has to hold with any number of the oldest taken away, since a later departure does that.
proof fn fewer_earn_less(fewer: [Event], more: [Event], day: Int, taken: Int) {
  require fewer.size == more.size, taken >= 0
  require every i in 0..more.size {
    fewer[i].day == more[i].day
      and fewer[i].way == more[i].way
      and if more[i].way is :arrived(_, _) {
        fewer[i].quantity <= more[i].quantity
      } else {
        fewer[i].quantity >= more[i].quantity
      }
  }

  claim queue(fewer, day).size <= queue(more, day).size
  claim earned(without_oldest(queue(fewer, day), taken), day)
    <= earned(without_oldest(queue(more, day), taken), day)

  if more.size > 0 {
    at = more.size - 1
    (small, large) = (queue(fewer[..at], day), queue(more[..at], day))
    if more[at].day > day {
      fewer_earn_less(fewer[..at], more[..at], day, taken)
    } else if more[at].way is :arrived(terms, origin) {
      fewer_earn_less(fewer[..at], more[..at], day, taken)
      each_price = price(Arrival { movement_id: 0, day: more[at].day, terms, origin }, day)
      earned_with(small, arrivals_by(fewer[at]), each_price, taken, day)
      earned_with(large, arrivals_by(more[at]), each_price, taken, day)
    } else {
      fewer_earn_less(fewer[..at], more[..at], day, taken + fewer[at].quantity)
      earned_without(large, more[at].quantity, taken, taken + fewer[at].quantity, day)
    }
  }
}

proof fn earned_with(crates: [Arrival], added: [Arrival], each_price: Int, taken: Int, day: Int) {
  require taken >= 0, every crate in added { price(crate, day) == each_price }
  claim earned(without_oldest(crates + added, taken), day)
    == earned(without_oldest(crates, taken), day)
      + each_price * without_oldest(added, taken - crates.size).size
}

proof fn earned_without(crates: [Arrival], first: Int, second: Int, most: Int, day: Int) {
  require first >= 0, second >= 0, most >= first + second
  claim without_oldest(without_oldest(crates, first), second)
    == without_oldest(crates, first + second)
  claim earned(without_oldest(crates, most), day)
    <= earned(without_oldest(crates, first + second), day)
}
