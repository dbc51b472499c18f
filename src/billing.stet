// Works out rent, deposits and fees from one customer's stays of one crate type. Amounts are in
// cents.
import json { Json }
import sql { Row }
import time { DayNumber }
import ./credits
import ./matching { Stay, crates_on }
import ./undisputed { Stays }

// Both days are included. It's empty if `last` is before `first`.
pub data Period { first: DayNumber, last: DayNumber }

fn Period.has(self, day: Int) -> Bool { @first <= day <= @last }

// The day of arrival is the first free day.
pub fn first_rent_day(stay: Stay) -> Int { stay.arrival.day + stay.arrival.terms.free_days }

spec fn earns_rent(stay: Stay, day: Int) -> Bool {
  stay.covers(day) and day - stay.arrival.day >= stay.arrival.terms.free_days
}

// Counts the days that earn rent, one by one.
spec fn counted_days(stay: Stay, first: Int, last: Int) -> Int {
  claim result == max(
    (if stay.departure is some(left) { min(left.day, last + 1) } else { last + 1 })
      - max(stay.arrival.day + stay.arrival.terms.free_days, first),
    0,
  )
  decreases max(last - first + 1, 0)

  if last < first { return 0 }
  counted_days(stay, first, last - 1) + if earns_rent(stay, last) { 1 } else { 0 }
}

pub fn rent_days(stay: Stay, period: Period) -> Int {
  claim result == counted_days(stay, period.first, period.last)

  start = max(first_rent_day(stay), period.first)
  end = if stay.departure is some(left) { min(left.day, period.last + 1) } else { period.last + 1 }
  max(end - start, 0)
}

pub fn rent(stay: Stay, period: Period) -> Int {
  rent_days(stay, period) * stay.quantity * stay.arrival.terms.daily_rent_cents
}

// The crates that earn rent on `day`, and what they earn.
pub spec fn rented_on(stays: [Stay], day: Int) -> Int {
  stays.sum(stay => if earns_rent(stay, day) { stay.quantity } else { 0 })
}

pub spec fn rent_on(stays: [Stay], day: Int) -> Int {
  stays.sum(stay => if earns_rent(stay, day) {
    stay.quantity * stay.arrival.terms.daily_rent_cents
  } else {
    0
  })
}

pub spec fn Period.days(self) -> [Int] { range_list(@first, @last + 1) }

// Adding up stay by stay comes to the same as adding up day by day.
proof fn days_add_up(stays: [Stay], first: Int, last: Int) {
  require first <= last + 1
  claim stays.sum(stay => counted_days(stay, first, last) * stay.quantity)
    == range_list(first, last + 1).sum(day => rented_on(stays, day))
  claim stays.sum(
    stay => counted_days(stay, first, last) * stay.quantity * stay.arrival.terms.daily_rent_cents
  ) == range_list(first, last + 1).sum(day => rent_on(stays, day))
  decreases last + 1 - first

  if first <= last { days_add_up(stays, first, last - 1) }
}

// Nobody pays a day's rent on more crates than their stays hold when it ends.
pub proof fn rent_is_only_for_crates_held(stays: [Stay], day: Int) {
  claim rented_on(stays, day) <= crates_on(stays, day)
}

fn deposit(stay: Stay) -> Int { stay.quantity * stay.arrival.terms.deposit_cents }

fn deposit_charged(stay: Stay, period: Period) -> Int {
  if period.has(stay.arrival.day) { deposit(stay) } else { 0 }
}

// A refund is of the deposit that was paid on those crates, whatever the terms are by then.
fn deposit_refunded(stay: Stay, period: Period) -> Int {
  if stay.departure is some(left) and left.exit is :returned and period.has(left.day) {
    deposit(stay)
  } else {
    0
  }
}

fn deposit_forfeited(stay: Stay, period: Period) -> Int {
  if stay.departure is some(left) and left.exit is :lost(_) and period.has(left.day) {
    deposit(stay)
  } else {
    0
  }
}

fn fees_charged(stays: [Stay], period: Period) -> Int {
  claim result == loss_fees(stays, period.first, period.last)

  stays.sum(stay => {
    is_lost = stay.departure is some(left) and left.exit is :lost(_) and period.has(left.day)
    if is_lost { stay.quantity * stay.arrival.terms.loss_fee_cents } else { 0 }
  })
}

fn fees_waived(stays: [Stay], period: Period) -> Int {
  claim result == waived_fees(stays, period.first, period.last)

  stays.sum(stay => {
    is_waived =
      stay.departure is some(left) and left.exit is :lost(is_waived: true) and period.has(left.day)
    if is_waived { stay.quantity * stay.arrival.terms.loss_fee_cents } else { 0 }
  })
}

// A forfeited deposit was paid when its crates arrived, so it's only shown, and adds nothing.
pub data Charges is Json, Row {
  crate_days: Int,
  rent_cents: Int,
  deposits_cents: Int,
  refunds_cents: Int,
  forfeited_cents: Int,
  loss_fees_cents: Int,
  waived_cents: Int,
  recovered_cents: Int,
  correction_cents: Int,
  total_cents: Int,
}

// A stay's rent from the beginning through `day`.
spec fn rent_owed(stay: Stay, day: Int) -> Int {
  counted_days(stay, 0, day) * stay.quantity * stay.arrival.terms.daily_rent_cents
}

// A stay's deposit, if by the end of `day` it has been charged and not refunded.
spec fn deposit_owed(stay: Stay, day: Int) -> Int {
  amount = stay.quantity * stay.arrival.terms.deposit_cents
  is_charged = 0 <= stay.arrival.day <= day
  is_refunded = stay.departure is some(left) and left.exit is :returned and 0 <= left.day <= day
  (if is_charged { amount } else { 0 }) - (if is_refunded { amount } else { 0 })
}

spec fn owed(stays: Stays, day: Int) -> Int {
  stays.for_rent.sum(stay => rent_owed(stay, day))
    + stays.for_deposits.sum(stay => deposit_owed(stay, day))
    + loss_fees(stays.for_deposits, 0, day)
    - waived_fees(stays.for_deposits, 0, day)
    - credits.due(stays.for_deposits, day)
}

// The deposits that were paid on the crates that came in the period.
pub spec fn deposits_in(stays: [Stay], period: Period) -> Int {
  stays.sum(stay => {
    if period.first <= stay.arrival.day <= period.last {
      stay.quantity * stay.arrival.terms.deposit_cents
    } else {
      0
    }
  })
}

// The deposits that were paid on the crates that left in the period, in one of the two ways.
pub spec fn deposits_out(stays: [Stay], period: Period, is_lost: Bool) -> Int {
  stays.sum(stay => {
    if stay.departure is some(left)
        and (left.exit is :lost(_)) == is_lost
        and period.first <= left.day <= period.last {
      stay.quantity * stay.arrival.terms.deposit_cents
    } else {
      0
    }
  })
}

// The fees on the crates that were lost from the first day through the last.
pub spec fn loss_fees(stays: [Stay], first: Int, last: Int) -> Int {
  stays.sum(stay => {
    if stay.departure is some(left) and left.exit is :lost(_) and first <= left.day <= last {
      stay.quantity * stay.arrival.terms.loss_fee_cents
    } else {
      0
    }
  })
}

// The part of those that's for losses whose fee was waived.
pub spec fn waived_fees(stays: [Stay], first: Int, last: Int) -> Int {
  stays.sum(stay => {
    if stay.departure is some(left)
        and left.exit is :lost(is_waived: true)
        and first <= left.day <= last {
      stay.quantity * stay.arrival.terms.loss_fee_cents
    } else {
      0
    }
  })
}

// What each amount on a statement's line has to be.
pub spec fn Charges.are_right(self, stays: Stays, period: Period, billed: Int) -> Bool {
  @crate_days == period.days().sum(day => rented_on(stays.for_rent, day))
    and @rent_cents == period.days().sum(day => rent_on(stays.for_rent, day))
    and @deposits_cents == deposits_in(stays.for_deposits, period)
    and @refunds_cents == deposits_out(stays.for_deposits, period, is_lost: false)
    and @forfeited_cents == deposits_out(stays.for_deposits, period, is_lost: true)
    and @loss_fees_cents == loss_fees(stays.for_deposits, period.first, period.last)
    and @waived_cents == waived_fees(stays.for_deposits, period.first, period.last)
    and @recovered_cents
      == credits.due(stays.for_deposits, period.last)
        - credits.due(stays.for_deposits, period.first - 1)
    and @correction_cents == owed(stays, period.first - 1) - billed
    and @total_cents == owed(stays, period.last) - billed
}

proof fn rents_add_up(stay: Stay, earlier: Period, period: Period) {
  require earlier.first == 0, earlier.last + 1 == period.first, 0 <= period.first <= period.last
  claim rent(stay, earlier) + rent(stay, period) == rent_owed(stay, period.last)

  prove rent_days(stay, earlier) + rent_days(stay, period) == counted_days(stay, 0, period.last)
}

// `billed` is the total of the statements before this period. If what's known about their days has
// changed since, the difference is this one's correction.
pub fn charges(stays: Stays, period: Period, billed: Int) -> Charges {
  require 0 <= period.first <= period.last
  proved require matching.is_first_in_first_out(stays.for_deposits)

  // Together with the earlier statements, this bills each day exactly once.
  claim billed + result.total_cents == owed(stays, period.last)
  claim result.total_cents
    == result.rent_cents
      + result.deposits_cents
      - result.refunds_cents
      + result.loss_fees_cents
      - result.waived_cents
      - result.recovered_cents
      + result.correction_cents
  claim result.are_right(stays, period, billed)

  // A line never lets the customer off more than the fees that it charges.
  claim 0 <= result.waived_cents <= result.loss_fees_cents

  rent_cents = stays.for_rent.sum(stay => rent(stay, period))
  prove rent_cents == stays.for_rent.sum(
    stay => counted_days(stay, period.first, period.last) * stay.quantity
      * stay.arrival.terms.daily_rent_cents
  )
  deposits_cents = stays.for_deposits.sum(stay => deposit_charged(stay, period))
  refunds_cents = stays.for_deposits.sum(stay => deposit_refunded(stay, period))
  loss_fees_cents = fees_charged(stays.for_deposits, period)
  waived_cents = fees_waived(stays.for_deposits, period)
  credited_before = credits.through(stays.for_deposits, period.first - 1)
  recovered_cents = credits.through(stays.for_deposits, period.last) - credited_before
  period_cents =
    rent_cents + deposits_cents - refunds_cents + loss_fees_cents - waived_cents - recovered_cents

  earlier = Period { first: 0, last: period.first - 1 }
  earlier_cents = stays.for_rent.sum(stay => rent(stay, earlier))
    + stays.for_deposits.sum(
      stay => deposit_charged(stay, earlier) - deposit_refunded(stay, earlier)
    )
    + fees_charged(stays.for_deposits, earlier)
    - fees_waived(stays.for_deposits, earlier)
    - credited_before
  correction_cents = earlier_cents - billed
  prove every stay in stays.for_rent {
    rent(stay, earlier) + rent(stay, period) == rent_owed(stay, period.last)
  } by {
    rents_add_up(stay, earlier, period)
  }

  // These steps keep the proof short.
  prove loss_fees(stays.for_deposits, 0, period.first - 1) + loss_fees_cents
    == loss_fees(stays.for_deposits, 0, period.last)
  prove waived_fees(stays.for_deposits, 0, period.first - 1) + waived_cents
    == waived_fees(stays.for_deposits, 0, period.last)
  prove stays.for_deposits.sum(stay => deposit_owed(stay, period.first - 1))
      + deposits_cents
      - refunds_cents
    == stays.for_deposits.sum(stay => deposit_owed(stay, period.last))
  prove earlier_cents == owed(stays, period.first - 1)
  prove earlier_cents + period_cents == owed(stays, period.last)
  proof days_add_up(stays.for_rent, period.first, period.last)
  prove rent_cents == period.days().sum(day => rent_on(stays.for_rent, day))
  prove refunds_cents == deposits_out(stays.for_deposits, period, is_lost: false)

  Charges {
    crate_days: stays.for_rent.sum(stay => rent_days(stay, period) * stay.quantity),
    rent_cents,
    deposits_cents,
    refunds_cents,
    forfeited_cents: stays.for_deposits.sum(stay => deposit_forfeited(stay, period)),
    loss_fees_cents,
    waived_cents,
    recovered_cents,
    correction_cents,
    total_cents: period_cents + correction_cents,
  }
}
