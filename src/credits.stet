// Works out what a customer gets back for lost crates that have turned up, from their stays of one
// crate type. Those are in the order that the crates came, which is also the order that they left.
import ./matching { Arrival, Exit, Stay, is_first_in_first_out, repeated }
import ./units { Cents }

// ## The rule, crate by crate

// `fee_cents` is what the customer pays, so it's 0 if the fee was waived.
pub data LostCrate { day: Int, fee_cents: Cents, deposit_cents: Cents }

pub spec fn lost_crates(stays: [Stay]) -> [LostCrate] {
  stays.flat_map(stay => {
    if stay.departure is some(left) and left.exit is :lost(is_waived) {
      terms = stay.arrival.terms
      crate = LostCrate {
        day: left.day,
        fee_cents: if is_waived { 0 } else { terms.loss_fee_cents },
        deposit_cents: terms.deposit_cents,
      }

      repeated(crate, stay.quantity)
    } else {
      []
    }
  })
}

// How each crate that was recovered through `last_day` came.
pub spec fn recovered_crates(stays: [Stay], last_day: Int) -> [Arrival] {
  stays.flat_map(stay => {
    if stay.arrival.origin == :recovered and stay.arrival.day <= last_day {
      repeated(stay.arrival, stay.quantity)
    } else {
      []
    }
  })
}

// How many of the lost crates get credited. Each recovered crate takes the earliest that's left, if
// that was lost by the end of its own day, and otherwise it never takes one.
pub spec fn credited(lost: [LostCrate], recovered: [Arrival]) -> Int {
  claim 0 <= result <= lost.size

  last = recovered.last() else return 0
  done = credited(lost, recovered[..recovered.size - 1])
  if done < lost.size and lost[done].day <= last.day { done + 1 } else { done }
}

pub spec fn cost(lost: [LostCrate]) -> Int {
  lost.sum(crate => crate.fee_cents + crate.deposit_cents)
}

// All the credits through `day`.
pub spec fn due(stays: [Stay], day: Int) -> Int {
  opaque

  lost = lost_crates(stays)
  cost(lost[..credited(lost, recovered_crates(stays, day))])
}

// ## The same, a stay at a time

pub fn through(stays: [Stay], day: Int) -> Int {
  proved require is_first_in_first_out(stays)
  claim result == due(stays, day)

  cost_of_earliest(stays, count_credited(stays, day))
}

fn count_credited(stays: [Stay], last_day: Int) -> Int {
  proved require is_first_in_first_out(stays)
  claim result == credited(lost_crates(stays), recovered_crates(stays, last_day))

  // The first `ended` stays are over by the day of the recovery, and `lost` of their crates were
  // lost.
  var count = 0, ended = 0, lost = 0
  for at, stay in stays {
    invariant if at < stays.size { are_over(stays[..ended], stays[at].arrival.day) }
    invariant count == credited(lost_crates(stays), recovered_crates(stays[..at], last_day))

    if stay.arrival.origin != :recovered or stay.arrival.day > last_day { continue }
    while ended < stays.size
        and stays[ended].departure is some(left)
        and left.day <= stay.arrival.day {
      invariant 0 <= ended <= stays.size
        and count <= lost
        and lost == lost_crates(stays[..ended]).size

      if left.exit is :lost(_) { lost += stays[ended].quantity }
      ended += 1
    }

    proof earliest_were_lost_by(stays, ended, stay.arrival.day)
    proof credits_together(
      lost_crates(stays),
      recovered_crates(stays[..at], last_day),
      stay.arrival,
      stay.quantity,
      lost,
    )
    count = min(count + stay.quantity, lost)
  }

  count
}

// The deposits of the first `crates` to be lost, and those of their fees that weren't waived.
fn cost_of_earliest(stays: [Stay], crates: Int) -> Int {
  proved require 0 <= crates <= lost_crates(stays).size
  claim result == cost(lost_crates(stays)[..crates])

  var to_go = crates, cents = 0
  for at, stay in stays {
    invariant to_go == max(crates - lost_crates(stays[..at]).size, 0)
    invariant cents == cost(lost_crates(stays[..at])[..crates - to_go])

    if stay.departure is some(left) and left.exit is :lost(is_waived) {
      taken = min(to_go, stay.quantity)
      proof cost_with(stays[..at], stay, crates - to_go, taken)
      fee_cents = if is_waived { 0 } else { stay.arrival.terms.loss_fee_cents }
      cents += taken * (fee_cents + stay.arrival.terms.deposit_cents)
      to_go -= taken
    }
  }

  cents
}

// ## Why the two agree

spec fn is_over(stay: Stay, day: Int) -> Bool { stay.departure is some(left) and left.day <= day }

spec fn are_over(stays: [Stay], day: Int) -> Bool {
  every stay in stays { is_over(stay, day) }
}

// Says that the crates lost by the end of `day` are exactly the first `count`.
spec fn were_lost_by(lost: [LostCrate], count: Int, day: Int) -> Bool {
  count <= lost.size and every i in 0..lost.size { (lost[i].day <= day) == (i < count) }
}

proof fn earliest_were_lost_by(stays: [Stay], ended: Int, day: Int) {
  require is_first_in_first_out(stays), 0 <= ended <= stays.size, are_over(stays[..ended], day)
  require ended == stays.size or not is_over(stays[ended], day)
  claim were_lost_by(lost_crates(stays), lost_crates(stays[..ended]).size, day)

  lost_as_they_end(stays[..ended], day, true)
  lost_as_they_end(stays[ended..], day, false)
}

proof fn lost_as_they_end(stays: [Stay], day: Int, has_ended: Bool) {
  require every stay in stays { is_over(stay, day) == has_ended }
  claim every crate in lost_crates(stays) { (crate.day <= day) == has_ended }

  if stays.size > 0 { lost_as_they_end(stays[..stays.size - 1], day, has_ended) }
}

proof fn credits_together(
  lost: [LostCrate],
  earlier: [Arrival],
  arrival: Arrival,
  quantity: Int,
  most: Int,
) {
  require quantity >= 0, were_lost_by(lost, most, arrival.day), credited(lost, earlier) <= most
  claim credited(lost, earlier + repeated(arrival, quantity))
    == min(credited(lost, earlier) + quantity, most)
  decreases quantity

  if quantity > 0 { credits_together(lost, earlier, arrival, quantity - 1, most) }
}

proof fn cost_with(earlier: [Stay], stay: Stay, done: Int, taken: Int) {
  require stay.departure is some(left) and left.exit is :lost(_), 0 <= taken <= stay.quantity
  require 0 <= done <= lost_crates(earlier).size, taken == 0 or done == lost_crates(earlier).size
  claim cost(lost_crates(earlier + [stay])[..done + taken])
    == cost(lost_crates(earlier)[..done]) + taken * (
      (if stay.departure?.exit == Exit.lost(is_waived: true) {
        0
      } else {
        stay.arrival.terms.loss_fee_cents
      }) + stay.arrival.terms.deposit_cents
    )

  prove lost_crates(earlier + [stay])[..done + taken]
    == lost_crates(earlier)[..done] + lost_crates([stay])[..taken]
}
