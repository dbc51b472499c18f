// A slow, plain version of the rules, which follows each crate through each day of February 2027.
// It shares no code with the server.

pub type Place = van | ann | bo | lost

// `claims` are the counts that open disputes give.
pub data Move { from: Place, to: Place, day: Int, quantity: Int, claims: List<Int> = [] }

pub data Crate { free_days_left: Int, rent: Int, deposit: Int }

// Ann's terms change on the 5th.
pub fn crate_for(customer: Place, day: Int) -> Crate {
  if customer == :bo { return Crate { free_days_left: 1, rent: 3, deposit: 50 } }
  if day < 5 { return Crate { free_days_left: 2, rent: 10, deposit: 300 } }
  Crate { free_days_left: 22, rent: 7, deposit: 100 }
}

pub fn balance(moves: [Move], place: Place, day: Int) -> Int {
  var count = if place == :van { 500 } else { 0 }
  for move in moves {
    if move.day <= day and move.to == place { count += move.quantity }
    if move.day <= day and move.from == place { count -= move.quantity }
  }

  count
}

pub fn is_possible(moves: [Move]) -> Bool {
  moves.all(move => Place.all.all(place => balance(moves, place, move.day) >= 0))
}

pub data Outcome { owed: Int, overdue: Int }

pub fn outcome(moves: [Move], customer: Place, last_day: Int) -> Outcome {
  var rented = List<Crate>(), deposits = List<Int>(), owed = 0, overdue = 0
  for day in 1..=last_day {
    for move in moves.filter(move => move.day == day and move.to == customer) {
      for _ in 0..counts(move)[0] {
        crate = crate_for(customer, day)
        rented.push(crate)
        deposits.push(crate.deposit)
        owed += crate.deposit
      }
    }

    for move in moves.filter(move => move.day == day and move.from == customer) {
      for _ in 0..counts(move)[move.claims.size] {
        if not rented.is_empty() { rented.remove(0) }
      }

      for _ in 0..counts(move)[0] {
        if deposits.is_empty() { break }
        deposit = deposits.remove(0)
        if move.to != :lost { owed -= deposit }
      }
    }

    overdue = rented.count(crate => crate.free_days_left == 0)
    for edit crate in rented {
      if crate.free_days_left > 0 { crate.free_days_left -= 1 } else { owed += crate.rent }
    }
  }

  Outcome { owed, overdue }
}

// Everyone's counts, from the lowest to the highest.
fn counts(move: Move) -> List<Int> { (move.claims + [move.quantity]).sorted() }
