// Leaves disputed crates out of a customer's movements, so that they're billed for just the part
// that nobody questions.
import ./matching { Event, Stay, on_hand }
import ./units { Quantity }

// A movement with its recorded count, and the counts that open disputes give for it. A transfer can
// have one from each of its customers, and both apply to both.
pub data Entry { recorded: Event, claimed: List<Quantity> }

spec fn is_someones_count(entry: Entry, quantity: Int) -> Bool {
  quantity == entry.recorded.quantity or any claimed in entry.claimed { claimed == quantity }
}

// Everyone agrees that at least this many moved.
pub fn Entry.fewest(self) -> Quantity {
  claim is_someones_count(self, result)
  claim result <= @recorded.quantity, every claimed in @claimed { result <= claimed }

  min(@recorded.quantity, @claimed.min() else @recorded.quantity)
}

// Everyone agrees that no more than this many moved.
pub fn Entry.most(self) -> Quantity {
  claim is_someones_count(self, result)
  claim result >= @recorded.quantity, every claimed in @claimed { result >= claimed }

  max(@recorded.quantity, @claimed.max() else @recorded.quantity)
}

pub fn Entry.disputed(self) -> Quantity { @most() - @fewest() }

// Rent is only due on crates that are there whoever is right.
pub fn Entry.for_rent(self) -> Event {
  Event { ..@recorded, quantity: if @recorded.way is :arrived(_, _) { @fewest() } else { @most() } }
}

// A deposit is only charged or refunded on crates that moved whoever is right.
fn Entry.for_deposits(self) -> Event { Event { ..@recorded, quantity: @fewest() } }

// The two are the same while no dispute is open.
pub data Stays { for_rent: List<Stay>, for_deposits: List<Stay> }

// The movements as if no disputed crate had moved, and all the others had.
pub spec fn agreed(entries: [Entry]) -> [Event] {
  entries.map(entry => Event { ..entry.recorded, quantity: entry.fewest() })
}

// The movements as if no disputed crate had come, or else it had left.
pub spec fn least_kept(entries: [Entry]) -> [Event] {
  entries.map(entry => Event {
    ..entry.recorded,
    quantity: match entry.recorded.way {
      :arrived(_, _) => entry.fewest()
      :left(_) => entry.most()
    },
  })
}

pub spec fn Stays.are_for(self, entries: [Entry]) -> Bool {
  matching.is_matching_of(@for_deposits, agreed(entries))
    and matching.is_matching_of(@for_rent, least_kept(entries))
}

pub spec fn Stays.are_within(self, entries: [Entry]) -> Bool {
  not no_day_ends_short(entries) or every day: Int {
    matching.crates_on(@for_rent, day) <= recorded_balance(entries, day)
  }
}

// Movements go in order of day, and each day's arrivals come before its departures.
fn Entry.rank(self) -> Int {
  2 * @recorded.day + if @recorded.way is :arrived(_, _) { 0 } else { 1 }
}

pub fn is_in_order(entries: [Entry]) -> Bool {
  every i in 1..entries.size { entries[i - 1].rank() <= entries[i].rank() }
}

pub fn stays(entries: [Entry]) -> Stays {
  require is_in_order(entries)
  claim result.are_for(entries)

  // On each day, the crates that can earn rent are the undisputed ones.
  claim every day: Int {
    matching.crates_on(result.for_rent, day) == undisputed_on(entries, day)
  }

  // They're no more than the ledger has with this customer. rent_once.stet goes on from here.
  claim result.are_within(entries)

  prove if no_day_ends_short(entries) {
    every day: Int {
      undisputed_on(entries, day) <= recorded_balance(entries, day)
    }
  } by {
    prove every day: Int {
      undisputed_on(entries, day) <= recorded_balance(entries, day)
    } by {
      is_never_short_within_a_day(entries, day)
      is_within_balance(entries, day)
    }
  }

  // The code leaves out the same crates as the claims do.
  prove entries.map(entry => entry.for_deposits()) == agreed(entries)
  prove entries.map(entry => entry.for_rent()) == least_kept(entries)
  Stays {
    for_rent: matching.match_returns(entries.map(entry => entry.for_rent())),
    for_deposits: matching.match_returns(entries.map(entry => entry.for_deposits())),
  }
}

pub spec fn undisputed_on(entries: [Entry], day: Int) -> Int { on_hand(least_kept(entries), day) }

// Says that `event` is this movement, with a count somewhere between the parties' own.
pub spec fn could_settle_as(entry: Entry, event: Event) -> Bool {
  event.day == entry.recorded.day
    and event.way == entry.recorded.way
    and entry.fewest() <= event.quantity <= entry.most()
}

// However the disputes end, the customer did have every crate that was treated as undisputed. And
// no more crates were left out than are in dispute.
pub proof fn only_disputed_crates_are_left_out(entries: [Entry], settled: [Event], day: Int) {
  require settled.size == entries.size
  require every i in 0..entries.size { could_settle_as(entries[i], settled[i]) }
  claim undisputed_on(entries, day) <= on_hand(settled, day)
  claim undisputed_on(entries, day)
    >= on_hand(settled, day) - entries.sum(entry => entry.disputed())

  if entries.size > 0 {
    last = entries.size - 1
    only_disputed_crates_are_left_out(entries[..last], settled[..last], day)
  }
}

// Says that `after` is `before` with one more claim about the movement at `at`.
pub spec fn adds_claim(before: [Entry], after: [Entry], at: Int, claimed: Quantity) -> Bool {
  after.size == before.size and every i in 0..before.size {
    after[i].recorded == before[i].recorded
      and after[i].claimed
        == if i == at { before[i].claimed + [claimed] } else { before[i].claimed }
  }
}

// The other party's claim about a transfer takes no more of this customer's crates off the rent
// than the highest count that it has had, on any day and whatever else is in dispute.
pub proof fn claim_takes_no_more_than_passed(
  before: [Entry],
  after: [Entry],
  at: Int,
  claimed: Quantity,
  highest: Int,
  day: Int,
) {
  require 0 <= at < before.size, adds_claim(before, after, at, claimed)
  require before[at].recorded.quantity <= highest

  // A giver may claim any count. The database checks a receiver's, as `receiver_claims_no_more`.
  require before[at].recorded.way is :arrived(_, _) or claimed <= highest
  claim undisputed_on(after, day) >= undisputed_on(before, day) - highest
}

// What the ledger has with the customer when `day` ends.
pub spec fn recorded_balance(entries: [Entry], day: Int) -> Int {
  entries.sum(entry => {
    event = entry.recorded
    if event.day > day {
      0
    } else if event.way is :arrived(_, _) {
      event.quantity
    } else {
      -event.quantity
    }
  })
}

// The database refuses any write that would make this false.
pub spec fn no_day_ends_short(entries: [Entry]) -> Bool {
  every day: Int { recorded_balance(entries, day) >= 0 }
}

// The same, after each movement.
spec fn is_never_short(entries: [Entry], day: Int) -> Bool {
  every done in 0..=entries.size { recorded_balance(entries[..done], day) >= 0 }
}

proof fn is_never_short_within_a_day(entries: [Entry], day: Int) {
  require is_in_order(entries), no_day_ends_short(entries)
  claim is_never_short(entries, day)

  prove every done in 0..=entries.size { recorded_balance(entries[..done], day) >= 0 } by {
    is_not_short_after(entries, done, day)
  }
}

proof fn is_not_short_after(entries: [Entry], done: Int, day: Int) {
  require is_in_order(entries), no_day_ends_short(entries)
  require 0 <= done <= entries.size
  claim recorded_balance(entries[..done], day) >= 0
  decreases done

  if done > 0 {
    last = entries[done - 1].recorded
    is_not_short_after(entries, done - 1, day)

    // After a departure, the rest of its day can only take crates away.
    if not last.way is :arrived(_, _) and last.day <= day {
      prove every i in 0..done { entries[i].rank() <= entries[done - 1].rank() }
      prove every i in done..entries.size { entries[i].rank() >= entries[done - 1].rank() }
      prove recorded_balance(entries[..done], day) == recorded_balance(entries[..done], last.day)
      prove recorded_balance(entries[done..], last.day) <= 0
      prove recorded_balance(entries, last.day) >= 0
    }
  }
}

proof fn is_within_balance(entries: [Entry], day: Int) {
  require is_never_short(entries, day)
  claim undisputed_on(entries, day) <= recorded_balance(entries, day)

  if entries.size > 0 {
    last = entries.size - 1
    is_within_balance(entries[..last], day)
  }
}
