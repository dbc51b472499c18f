// Proves that no crate earns rent from two customers on one day, for all the customers at once.
// Nothing here runs.
import ./billing { rented_on }
import ./undisputed { Entry, Stays, recorded_balance }

// A row of `movement`, for one crate type. Only a purchase comes from no place.
pub data Move { from_id: Int?, to_id: Int, day: Int, quantity: Int }

spec fn Move.gain_for(self, place_id: Int) -> Int {
  (if @to_id == place_id { @quantity } else { 0 })
    - (if @from_id == some(place_id) { @quantity } else { 0 })
}

// What a place has when `day` ends, which is what the table `day_end` holds.
spec fn balance(moves: [Move], place_id: Int, day: Int) -> Int {
  moves.sum(move => if move.day <= day { move.gain_for(place_id) } else { 0 })
}

spec fn bought(moves: [Move], day: Int) -> Int {
  moves.sum(move => if move.day <= day and move.from_id is none { move.quantity } else { 0 })
}

spec fn lists_each_place_once(place_ids: [Int], moves: [Move]) -> Bool {
  every move in moves {
    place_ids.count_of(move.to_id) == 1
      and if move.from_id is some(id) { place_ids.count_of(id) == 1 } else { true }
  }
}

// On every day, past ones too, the places hold exactly the crates that had been bought.
pub proof fn crates_are_conserved(moves: [Move], place_ids: [Int], day: Int) {
  require lists_each_place_once(place_ids, moves)
  claim place_ids.sum(id => balance(moves, id, day)) == bought(moves, day)

  if moves.last() is some(last) {
    earlier = moves[..moves.size - 1]
    crates_are_conserved(earlier, place_ids, day)
    gains_add_up(last, place_ids)
    prove place_ids.sum(id => last.gain_for(id))
      == if last.from_id is none { last.quantity } else { 0 }
    prove every id in place_ids {
      balance(moves, id, day)
        == balance(earlier, id, day) + if last.day <= day { last.gain_for(id) } else { 0 }
    }
  }
}

proof fn gains_add_up(move: Move, place_ids: [Int]) {
  claim place_ids.sum(id => move.gain_for(id))
    == move.quantity * place_ids.count_of(move.to_id)
      - if move.from_id is some(id) { move.quantity * place_ids.count_of(id) } else { 0 }
}

// A customer's movements as `history` reads them, and the stays that they're billed for.
pub data Customer { id: Int, entries: List<Entry>, stays: Stays }

spec data Change { day: Int, gain: Int }

// Says that the entries are the movements to and from this customer, in any order.
spec fn Customer.has_history_from(self, moves: [Move]) -> Bool {
  is_permutation(
    @entries.map(entry => change_by(entry)),
    moves
      .filter(move => move.to_id == @id or move.from_id == some(@id))
      .map(move => Change { day: move.day, gain: move.gain_for(@id) }),
  )
}

spec fn change_by(entry: Entry) -> Change {
  event = entry.recorded
  Change {
    day: event.day,
    gain: if event.way is :arrived(_, _) { event.quantity } else { -event.quantity },
  }
}

// The crates that earn rent on a day, from all customers, and those that are at the depot, on
// trucks or lost, are together no more than were bought. So none is counted twice, whatever is in
// dispute.
pub proof fn no_crate_earns_rent_twice(
  moves: [Move],
  customers: [Customer],
  other_ids: [Int],
  day: Int,
) {
  require lists_each_place_once(customers.map(customer => customer.id) + other_ids, moves)
  require every customer in customers {
    customer.has_history_from(moves) and customer.stays.are_within(customer.entries)
  }

  // The database checks this, as `no_day_is_short`.
  require every customer in customers {
    every earlier: Int { balance(moves, customer.id, earlier) >= 0 }
  }

  claim customers.sum(customer => rented_on(customer.stays.for_rent, day))
      + other_ids.sum(id => balance(moves, id, day))
    <= bought(moves, day)

  crates_are_conserved(moves, customers.map(customer => customer.id) + other_ids, day)
  prove every customer in customers {
    rented_on(customer.stays.for_rent, day) <= balance(moves, customer.id, day)
  } by {
    pays_within_balance(moves, customer, day)
  }
}

proof fn pays_within_balance(moves: [Move], customer: Customer, day: Int) {
  require customer.has_history_from(moves), customer.stays.are_within(customer.entries)
  require every earlier: Int { balance(moves, customer.id, earlier) >= 0 }
  claim rented_on(customer.stays.for_rent, day) <= balance(moves, customer.id, day)

  prove every each_day: Int {
    recorded_balance(customer.entries, each_day) == balance(moves, customer.id, each_day)
  } by {
    history_has_the_balance(moves, customer, each_day)
  }

  // The crates that earn rent are among those in stays, which are within that balance.
  billing.rent_is_only_for_crates_held(customer.stays.for_rent, day)
}

proof fn history_has_the_balance(moves: [Move], customer: Customer, day: Int) {
  require customer.has_history_from(moves)
  claim recorded_balance(customer.entries, day) == balance(moves, customer.id, day)

  own = moves.filter(move => move.to_id == customer.id or move.from_id == some(customer.id))
  permutation_sum(
    customer.entries.map(entry => change_by(entry)),
    own.map(move => Change { day: move.day, gain: move.gain_for(customer.id) }),
    change => if change.day <= day { change.gain } else { 0 },
  )
}
