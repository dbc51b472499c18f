// Works out what a customer gets back for lost crates that have turned up, from their stays of one
// crate type. Those are in the order that the crates came, which is also the order that they left.
import ./matching { Stay, is_first_in_first_out, repeated }
import ./units { Cents }

// ## The rule, crate by crate

pub data LostCrate { day: Int, fee_cents: Cents, deposit_cents: Cents }

pub spec fn lost_crates(stays: [Stay]) -> [LostCrate] {
  stays.flat_map(stay => {
    if stay.departure is some(left) and left.is_lost {
      terms = stay.arrival.terms
      crate = LostCrate {
        day: left.day,
        fee_cents: terms.loss_fee_cents,
        deposit_cents: terms.deposit_cents,
      }

      repeated(crate, stay.quantity)
    } else {
      []
    }
  })
}

// The day on which each crate was recovered, through `last_day`.
pub spec fn recovery_days(stays: [Stay], last_day: Int) -> [Int] {
  stays.flat_map(stay => {
    if stay.arrival.terms.earns_credit and stay.arrival.day <= last_day {
      repeated(Int(stay.arrival.day), stay.quantity)
    } else {
      []
    }
  })
}

// How many of the lost crates get credited. Each recovered crate takes the earliest that's left, if
// that was lost by the end of its own day, and otherwise it never takes one.
pub spec fn credited(lost: [LostCrate], days: [Int]) -> Int {
  claim 0 <= result <= lost.size, result <= days.size

  day = days.last() else return 0
  done = credited(lost, days[..days.size - 1])
  if done < lost.size and lost[done].day <= day { done + 1 } else { done }
}

pub spec fn cost(lost: [LostCrate]) -> Int {
  lost.sum(crate => crate.fee_cents + crate.deposit_cents)
}

// All the credits through `day`.
pub spec fn due(stays: [Stay], day: Int) -> Int {
  lost = lost_crates(stays)
  cost(lost[..credited(lost, recovery_days(stays, day))])
}

// ## The same, a stay at a time

pub fn through(stays: [Stay], day: Int) -> Int {
  proved require is_first_in_first_out(stays)
  claim result == due(stays, day)

  cost_of_earliest(stays, count_credited(stays, day))
}

fn count_credited(stays: [Stay], last_day: Int) -> Int {
  // The first `ended` stays are over by the day of the recovery, and `lost` of their crates were
  // lost.
  var count = 0, ended = 0, lost = 0
  for stay in stays {
    if not stay.arrival.terms.earns_credit or stay.arrival.day > last_day { continue }
    while ended < stays.size
        and stays[ended].departure is some(left)
        and left.day <= stay.arrival.day {
      if left.is_lost { lost += stays[ended].quantity }
      ended += 1
    }

    count = min(count + stay.quantity, lost)
  }

  count
}

// The fees and deposits of the first `crates` to be lost.
fn cost_of_earliest(stays: [Stay], crates: Int) -> Int {
  var to_go = crates, cents = 0
  for stay in stays {
    if stay.departure is some(left) and left.is_lost {
      taken = min(to_go, stay.quantity)
      cents += taken * (stay.arrival.terms.loss_fee_cents + stay.arrival.terms.deposit_cents)
      to_go -= taken
    }
  }

  cents
}
