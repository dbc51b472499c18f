// Proves that nobody is credited more for recovered crates than they were charged for losing them.
// Nothing here runs.
import ./billing { Period, deposits_out, loss_fees, waived_fees }
import ./credits { LostCrate, cost, credited, lost_crates, recovered_crates }
import ./matching { Arrival, Stay }

// What losing crates has cost the customer, by the amounts on their statements.
pub spec fn charged(stays: [Stay], period: Period) -> Int {
  loss_fees(stays, period.first, period.last)
    - waived_fees(stays, period.first, period.last)
    + deposits_out(stays, period, is_lost: true)
}

// `so_far` runs from the start of the history through any day. This holds for any stays at all, so
// it holds whatever is disputed, corrected or waived.
pub proof fn never_more_than_was_charged(stays: [Stay], so_far: Period) {
  require every stay in stays {
    if stay.departure is some(left) { so_far.first <= left.day }
  }

  claim credits.due(stays, so_far.last) <= charged(stays, so_far)

  (lost, recovered) = (lost_crates(stays), recovered_crates(stays, so_far.last))
  credited_were_lost_by(lost, recovered, so_far.last)
  earliest_cost_no_more(lost, credited(lost, recovered), so_far.last)
  charged_by_crate(stays, so_far)
}

spec fn cost_through(lost: [LostCrate], day: Int) -> Int {
  lost.sum(crate => if crate.day <= day { crate.fee_cents + crate.deposit_cents } else { 0 })
}

proof fn credited_were_lost_by(lost: [LostCrate], recovered: [Arrival], day: Int) {
  require every crate in recovered { crate.day <= day }
  claim every i in 0..credited(lost, recovered) { lost[i].day <= day }

  if recovered.size > 0 {
    credited_were_lost_by(lost, recovered[..recovered.size - 1], day)
  }
}

proof fn earliest_cost_no_more(lost: [LostCrate], count: Int, day: Int) {
  require 0 <= count <= lost.size, every i in 0..count { lost[i].day <= day }
  claim cost(lost[..count]) <= cost_through(lost, day)

  if lost.size > 0 {
    earliest_cost_no_more(lost[..lost.size - 1], min(count, lost.size - 1), day)
  }
}

proof fn charged_by_crate(stays: [Stay], so_far: Period) {
  require every stay in stays {
    if stay.departure is some(left) { so_far.first <= left.day }
  }

  claim cost_through(lost_crates(stays), so_far.last) == charged(stays, so_far)

  if stays.last() is some(last) {
    earlier = stays[..stays.size - 1]
    charged_by_crate(earlier, so_far)
    prove cost_through(lost_crates([last]), so_far.last) == charged([last], so_far)
  }
}
