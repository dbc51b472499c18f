// A slow, plain version of the rules, which follows each crate through each day of February 2027.
// It shares no code with the server.

pub type Place = supplier | depot | van | lorry | ann | bo | lost

// `claims` are the counts that open disputes give.
pub data Move {
  crate_type: Int,
  from: Place,
  to: Place,
  day: Int,
  quantity: Int,
  claims: List<Int> = [],
  is_waived: Bool = false,
}

pub fn Move.is_transfer(self) -> Bool { @from is :ann | :bo and @to is :ann | :bo }

pub fn Move.is_recovery(self) -> Bool { @from == :lost and @to is :ann | :bo }

pub data Crate { free_days_left: Int, rent: Int, deposit: Int, loss_fee: Int }

// What a crate is like if it reaches this customer on `starts_on` or later.
pub data Offer {
  customer: Place,
  crate_type: Int,
  starts_on: Int,
  crate: Crate,
  transfer_free_days: Int?,
}

// Of two offers that start on one day, the later in the list counts.
pub fn crate_for(offers: [Offer], move: Move) -> Crate? {
  for day in reverse 1..move.day + 1 {
    found = offers.last_where(offer => {
      offer.customer == move.to and offer.crate_type == move.crate_type and offer.starts_on == day
    })

    offer = found else continue
    if move.is_recovery() { return Crate { ..offer.crate, free_days_left: 0 } }
    if move.is_transfer() and offer.transfer_free_days is some(free_days_left) {
      return Crate { ..offer.crate, free_days_left }
    }

    return offer.crate
  }

  none
}

// February begins with 500 of the first type at the depot, and 500 on the van.
pub fn balance(moves: [Move], crate_type: Int, place: Place, day: Int) -> Int {
  var count = if crate_type == 1 and place is :depot | :van { 500 } else { 0 }
  for move in moves.filter(move => move.crate_type == crate_type and move.day <= day) {
    if move.to == place { count += move.quantity }
    if move.from == place { count -= move.quantity }
  }

  count
}

fn is_possible(moves: [Move]) -> Bool {
  moves.all(move => Place.all.all(place => {
    place == :supplier or balance(moves, move.crate_type, place, move.day) >= 0
  }))
}

fn recovers_more_than_lost(moves: [Move]) -> Bool {
  moves.any(last => [Place.ann, :bo].any(customer => {
    so_far = moves.filter(move => move.crate_type == last.crate_type and move.day <= last.day)
    moved(so_far, :lost, customer) > moved(so_far, customer, :lost)
  }))
}

fn moved(moves: [Move], from: Place, to: Place) -> Int {
  moves.filter(move => move.from == from and move.to == to).sum(move => move.quantity)
}

// Why the books can't hold these moves.
pub fn refusal(moves: [Move]) -> Text? {
  if recovers_more_than_lost(moves) { return "more_than_lost" }
  if not is_possible(moves) { return "not_enough_crates" }
  none
}

// One customer's crates of one type. The amounts are for the days from `first_day` on, and
// `owed_before` is for all the days before that.
pub data Outcome {
  held: Int = 0,
  overdue: Int = 0,
  disputed: Int = 0,
  crate_days: Int = 0,
  rent: Int = 0,
  deposits: Int = 0,
  refunds: Int = 0,
  forfeited: Int = 0,
  loss_fees: Int = 0,
  waived: Int = 0,
  recovered: Int = 0,
  owed_before: Int = 0,
}

pub fn Outcome.owed(self) -> Int {
  @owed_before + @rent + @deposits - @refunds + @loss_fees - @waived - @recovered
}

pub fn outcome(
  moves: [Move],
  offers: [Offer],
  customer: Place,
  first_day: Int,
  last_day: Int,
) -> Outcome {
  var rented = List<Crate>(), paid_for = List<Crate>(), sums = Outcome {}
  var not_credited = List<Crate>()
  for day in 1..=last_day {
    if day == first_day {
      sums = Outcome { disputed: sums.disputed, owed_before: sums.owed() }
    }

    came = moves.filter(move => move.day == day and move.to == customer)
    for move in came.filter(move => move.is_recovery())
        + came.filter(move => move.is_transfer())
        + came.filter(move => move.from is :van | :lorry) {
      sums.disputed += counts(move)[move.claims.size] - counts(move)[0]
      for _ in 0..counts(move)[0] {
        crate = crate_for(offers, move) else panic("a move without terms was refused")
        rented.push(crate)
        paid_for.push(crate)
        sums.deposits += crate.deposit
      }
    }

    for move in moves.filter(move => move.day == day and move.from == customer) {
      sums.disputed += counts(move)[move.claims.size] - counts(move)[0]
      for _ in 0..counts(move)[move.claims.size] {
        if not rented.is_empty() { rented.remove(0) }
      }

      for _ in 0..counts(move)[0] {
        if paid_for.is_empty() { break }
        crate = paid_for.remove(0)
        if move.to == :lost {
          sums.forfeited += crate.deposit
          sums.loss_fees += crate.loss_fee
          if move.is_waived { sums.waived += crate.loss_fee }
          not_credited.push(if move.is_waived { Crate { ..crate, loss_fee: 0 } } else { crate })
        } else {
          sums.refunds += crate.deposit
        }
      }
    }

    for move in came.filter(move => move.is_recovery()) {
      for _ in 0..counts(move)[0] {
        if not_credited.is_empty() { break }
        crate = not_credited.remove(0)
        sums.recovered += crate.loss_fee + crate.deposit
      }
    }

    sums.held = rented.size
    sums.overdue = rented.count(crate => crate.free_days_left == 0)
    sums.crate_days += sums.overdue
    for edit crate in rented {
      if crate.free_days_left > 0 { crate.free_days_left -= 1 } else { sums.rent += crate.rent }
    }
  }

  sums
}

// Everyone's counts, from the lowest to the highest.
fn counts(move: Move) -> List<Int> { (move.claims + [move.quantity]).sorted() }
