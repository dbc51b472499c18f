// Drawn histories, on which the server has to agree with the model.
import random
import /src/books { Books }
import /src/main { with_server }
import /src/model { Crate, Move, Place }
import /src/scenes { add_crate_type, add_named, correct, start_round }

with main

fn Books.take_step(edit self, edit rng: random.Rng) {
  (customer, other) = if rng.below(2) == 0 { (Place.ann, Place.bo) } else { (Place.bo, Place.ann) }
  truck = if rng.below(3) == 0 { Place.lorry } else { Place.van }
  crate_type = if rng.below(3) == 0 { 2 } else { 1 }
  (day, quantity) = (1 + rng.below(9), rng.below(6))
  given = Move { crate_type, from: customer, to: truck, day, quantity: quantity + 1 }
  match rng.below(19) {
    0..=2 => @record(Move { ..given, from: truck, to: customer, quantity: quantity + 3 })
    3 | 4 => @record(given)
    5..=7 => @record(Move { ..given, to: other }, is_by_office: rng.below(2) == 0)
    8 => @record(Move { ..given, to: :lost, quantity: 1 + quantity % 2 })
    9..=11 => @dispute(rng.below(@moves.size), customer, quantity)
    12 => if not @disputes.is_empty() { @settle(rng.below(@disputes.size), quantity) }
    13 => {
      at = rng.below(@moves.size)
      @change_quantity(at, quantity, correct(@ids[at], quantity))
    }
    14 => {
      crate = Crate {
        free_days_left: rng.below(4),
        rent: rng.below(20),
        deposit: rng.below(500),
        loss_fee: rng.below(900),
      }

      days = rng.below(crate.free_days_left + 2)
      @offer(
        customer,
        crate_type,
        day,
        crate,
        if days > crate.free_days_left { none } else { days },
      )
    }
    15 | 16 => {
      ends: List<(Place, Place)> = [
        (:supplier, :depot),
        (:depot, truck),
        (truck, :depot),
        (:depot, :lost),
        (truck, :lost),
        (:lost, :depot),
      ]
      (from, to) = ends[rng.below(ends.size)]
      @record(Move { ..given, from, to })
    }
    17 => {
      // This claims the most that could have left the giver, or one more.
      at = @moves.find_last_where(move => move.from is :ann | :bo) else return
      move = @moves[at]
      most = move.quantity + model.balance(@moves, move.crate_type, move.from, move.day)
      @dispute(at, if move.to == customer { customer } else { move.from }, most + quantity % 2)
    }
    else => @bill(customer, 1 + quantity)
  }
}

// A step about lost crates, which `take_step` seldom gets to.
fn Books.take_loss_step(edit self, edit rng: random.Rng) {
  customer = if rng.below(3) == 0 { Place.bo } else { Place.ann }
  crate_type = if rng.below(4) == 0 { 2 } else { 1 }
  (day, quantity) = (1 + rng.below(9), rng.below(4))
  loss = Move { crate_type, from: customer, to: :lost, day, quantity: quantity + 1 }
  last = @moves.find_last_where(move => move.from == :lost or move.to == :lost) else 0
  match rng.below(10) {
    0 => @record(Move { ..loss, from: :van, to: customer, day: 1 + day / 2, quantity: 6 })
    1..=3 => @record(loss)
    4..=6 => @record(Move { ..loss, from: :lost, to: customer })
    7 | 8 => @dispute(last, customer, quantity)
    else => @change_quantity(last, quantity, correct(@ids[last], quantity))
  }
}

// Tries to waive one of the last four moves that lost crates or brought them back.
fn Books.take_waiver_step(edit self, edit rng: random.Rng) {
  var chosen = List<Int>()
  for at, move in @moves {
    if move.from == :lost or move.to == :lost { chosen.push(at) }
  }

  if not chosen.is_empty() { @waive(chosen[max(chosen.size - 1 - rng.below(4), 0)]) }
}

// Sends a count, or closes one of the last three. Half the time, the disputes that would hold that
// up are settled first.
fn Books.take_count_step(edit self, edit rng: random.Rng) {
  if not @counts.is_empty() and rng.below(5) < 3 {
    at = max(@counts.size - 1 - rng.below(3), 0)
    if rng.below(2) == 0 {
      for index in 0..@disputes.size {
        dispute = @disputes[index]
        if dispute.settled_at is none and @bears_on(dispute, @counts[at]) {
          @settle(index, @moves[dispute.move].quantity)
        }
      }
    }

    return @close_count(at, accepts: rng.below(5) > 0)
  }

  customer = if rng.below(2) == 0 { Place.bo } else { Place.ann }
  (crate_type, day) = (1 + rng.below(2), 1 + @counts.size / 2 + rng.below(5))
  @send_count(edit rng, customer, crate_type, day)
}

// Sends a count for one of the three days from `first_day` on, moves or corrects crates on one of
// them, or accepts one of the last four counts. So counts often meet entries of their own day.
fn Books.take_crowded_step(edit self, edit rng: random.Rng, first_day: Int) {
  (customer, other) = if rng.below(5) == 0 { (Place.bo, Place.ann) } else { (Place.ann, Place.bo) }
  (crate_type, day) = (if rng.below(6) == 0 { 2 } else { 1 }, first_day + rng.below(3))
  far_end = [Place.van, other, :lost, :lost][rng.below(4)]
  left = Move { crate_type, from: customer, to: far_end, day, quantity: 1 + rng.below(2) }
  last = @moves.size - 1 - rng.below(3)
  match rng.below(12) {
    0 | 1 => @record(left)
    2 | 3 => @record(Move { ..left, from: far_end, to: customer })
    4 => @change_quantity(last, 0, correct(@ids[last], 0))
    5..=7 => @send_count(edit rng, customer, crate_type, day)
    else => if not @counts.is_empty() {
      @close_count(max(@counts.size - 1 - rng.below(4), 0), accepts: true)
    }
  }
}

fn open_books() -> Books {
  var books = Books { round: start_round(), lorry: add_named("/trucks", "Lorry") }
  _ = add_crate_type("Pallet", value_cents: 4000)
  books.offer(:ann, 1, 1, Crate { free_days_left: 2, rent: 10, deposit: 300, loss_fee: 410 })
  books.offer(:ann, 1, 5, Crate { free_days_left: 22, rent: 7, deposit: 100, loss_fee: 930 }, 3)
  books.offer(:bo, 1, 1, Crate { free_days_left: 1, rent: 3, deposit: 50, loss_fee: 0 }, 0)
  books.offer(:ann, 2, 1, Crate { free_days_left: 0, rent: 41, deposit: 900, loss_fee: 3100 })
  books.offer(:bo, 2, 4, Crate { free_days_left: 3, rent: 29, deposit: 700, loss_fee: 2300 })

  // There are few enough pallets, and trays on the lorry, to run out.
  pallets = Move { crate_type: 2, from: :depot, to: :van, day: 1, quantity: 25 }
  books.record(Move { ..pallets, from: :supplier, to: :depot, quantity: 40 })
  books.record(pallets)
  books.record(Move { ..pallets, to: :lorry, quantity: 12 })
  books.record(Move { ..pallets, crate_type: 1, to: :lorry })
  books
}

test "counts, bills and the collection list agree with a model that follows each crate" {
  set_time_limit(10m)
  with_server(() => {
    var books = open_books(), rng = random.new(each(0..12))
    for step in 1..=120 {
      books.take_step(edit rng)
      if step % 4 == 0 {
        books.compare_stock()
        books.compare_bills()
        books.compare_disputes()
      }
    }
  })
}

test "they agree with the model when many crates are counted, lost, waived and recovered" {
  set_time_limit(10m)
  with_server(() => {
    var books = open_books(), rng = random.new(each(0..12))
    for _ in 0..40 {
      books.take_step(edit rng)
      for _ in 0..3 { books.take_loss_step(edit rng) }
      books.take_count_step(edit rng)
      if rng.below(2) == 0 { books.take_waiver_step(edit rng) }
      books.compare_counts()
      books.compare_stock()
      books.compare_bills()
    }

    expect books.moves.count(move => move.is_recovery()) >= 5
    expect books.moves.count(move => move.is_waived) >= 3
  })
}

test "counts agree with the model when they share their days with many other entries" {
  set_time_limit(10m)
  with_server(() => {
    var books = open_books(), rng = random.new(each(0..12))
    for customer in [Place.ann, :bo] {
      for (crate_type, quantity) in [(1, 40), (2, 10)] {
        books.record(Move { crate_type, from: :van, to: customer, day: 4, quantity })
      }
    }

    for step in 0..150 {
      books.take_crowded_step(edit rng, 5 + step / 8)
      books.compare_counts()
    }

    books.compare_stock()
    books.compare_bills()
  })
}
