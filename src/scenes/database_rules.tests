// What the database refuses, whoever writes to it.
import tasks
import server/db
import server/scenarios { wait }
import server/test_db
import /src/main { with_server }
import /src/scenes {
  accept, add_crate_type, correct, crates, office, settle, start_round, start_with_ten, whereabouts,
}

with main
with db.Pool = db.new_pool(), db.Db = test_db.of_scene()

// A refusal names a rule, but for a constraint it only gives the kind.
const a_check: Str = "a value is invalid"
const a_foreign_key: Str = "a link to another record"

// Writes in one transaction, as another program might, and expects this rule to refuse it.
fn breaks(rule: Str, write: fn(edit db.Tx)) {
  db.transaction(tx => write(edit tx)) catch e {
    expect "{e}".contains(rule)
    return
  }

  panic("the database accepted a write that breaks {rule}")
}

// Records a collection from Ann, who is place 4, onto the van, which is place 3.
fn insert_collection(edit tx: db.Tx, quantity: Int, day: Str) {
  tx.execute("""
    insert into movement (kind, crate_type_id, day, from_id, to_id, quantity, recorded_by)
    values ('collection', 1, {day}::text::date, 4, 3, {quantity}, 1)
    """)
}

fn shift_to_van(edit tx: db.Tx, quantity: Int) {
  tx.execute("update stock set quantity = quantity - {quantity} where place_id = 4")
  tx.execute("update stock set quantity = quantity + {quantity} where place_id = 3")
}

test "the database refuses a write that makes a crate appear or vanish" {
  with_server(() => {
    _ = add_crate_type("Tray")
    _ = office().post("/depot/purchases", crates(10, "2027-01-05"))
    expect db.transaction(tx => tx.execute("update stock set quantity = 11")) fails _
    expect db.transaction(tx => tx.execute("delete from stock")) fails _
    breaks("crates_are_conserved", tx => tx.execute("update crate_type set owned = 11"))

    expect whereabouts() == [10, 0, 0, 0]
  })
}

test "the database refuses counts that disagree with the movements" {
  with_server(() => {
    round = start_round()
    _ = round.drop(round.ann, 10, "2027-01-04")
    breaks("stock_is_what_moved", tx => shift_to_van(edit tx, 1))
    breaks("stock_is_what_moved", tx => insert_collection(edit tx, 1, "2027-01-05"))
    breaks("stock_is_what_moved", tx => tx.execute("update movement set quantity = 9 where id = 3"))
    breaks(a_foreign_key, tx => tx.execute("""
      insert into movement (kind, crate_type_id, day, to_id, quantity, recorded_by)
      values ('purchase', 1, '2027-01-05', 2, 1, 1)
      """))
    breaks("movement_is_kept", tx => tx.execute("delete from movement where id = 3"))
    breaks("only_a_count_changes", tx => tx.execute("update movement set day = day + 1"))

    db.transaction(tx => {
      insert_collection(edit tx, 1, "2027-01-05")
      shift_to_van(edit tx, 1)
    })

    expect whereabouts() == [500, 491, 9, 0]
  })
}

test "the database refuses to leave a past day short, even if today isn't" {
  with_server(() => {
    round = start_round()
    _ = round.drop(round.ann, 10, "2027-01-04")
    _ = round.collect(round.ann, 6, "2027-01-10")
    _ = round.drop(round.ann, 50, "2027-02-01")
    for (quantity, day) in [(1, "2027-01-03"), (5, "2027-01-04"), (5, "2027-01-31")] {
      breaks(a_check, tx => {
        insert_collection(edit tx, quantity, day)
        shift_to_van(edit tx, quantity)
      })
    }

    breaks(a_check, tx => {
      tx.execute("update movement set quantity = 5 where id = 3")
      shift_to_van(edit tx, 5)
    })

    expect round.collect(round.ann, 4, "2027-01-04").status() == 201
  })
}

test "writers that skip the ledger's lock can't leave a past day short between them" {
  with_server(() => {
    round = start_round()
    _ = round.drop(round.ann, 10, "2027-01-04")
    _ = round.drop(round.ann, 50, "2027-02-01")
    days = ["2027-01-05", "2027-01-06", "2027-01-07"]
    were_saved = tasks.map_index(3, i => {
      db.transaction(tx => {
        insert_collection(edit tx, 6, days[i])
        shift_to_van(edit tx, 6)
      }) catch e {
        expect "{e}".contains(a_check)
        return false
      }

      true
    })

    expect were_saved.count(was_saved => was_saved) == 1

    expect whereabouts() == [500, 446, 54, 0]
  })
}

test "the database refuses to leave an arrival without terms" {
  with_server(() => {
    round = start_round()
    _ = round.drop(round.ann, 10, "2027-01-04")
    breaks("terms_are_kept", tx => tx.execute("delete from terms"))
    breaks("terms_keep_their_start", tx => tx.execute("update terms set starts_on = '2027-02-01'"))
    for kind in ["drop", "transfer", "recovery"] {
      breaks("The receiver has no terms", tx => {
        tx.execute("""
          insert into movement (kind, crate_type_id, day, from_id, to_id, quantity, recorded_by)
          values ({kind}, 1, '2026-12-31', 3, 4, 1, 1)
          """)
        shift_to_van(edit tx, -1)
      })
    }
  })
}

test "the database refuses to change an issued statement" {
  with_server(() => {
    round = start_round()
    _ = round.drop(round.ann, 1, "2027-01-01")
    _ = round.ann.bill("2027-01-31")
    expect db.transaction(tx => tx.execute("update statement set total_cents = 0")) fails _
    expect db.transaction(tx => tx.execute("update statement_line set held = 0")) fails _
    breaks("statement_is_final", tx => tx.execute("update statement set last_day = last_day + 1"))
    breaks("line_is_kept", tx => tx.execute("delete from statement_line"))
  })
}

// Adds a statement for Ann that has no lines.
fn insert_statement(edit tx: db.Tx, first_day: Str, total_cents: Int = 0) {
  tx.execute("""
    insert into statement (customer_id, first_day, last_day, total_cents)
    values (4, {first_day}::text::date, '2027-02-28', {total_cents})
    """)
}

test "the database refuses a statement that repeats a day, skips one or doesn't add up" {
  with_server(() => {
    round = start_round()
    _ = round.drop(round.ann, 1, "2027-01-01")
    _ = round.ann.bill("2027-01-31")
    for first_day in ["2026-12-31", "2027-01-31", "2027-02-02"] {
      breaks("statement_follows_the_last", tx => insert_statement(edit tx, first_day))
    }

    breaks("statement_is_its_lines", tx => insert_statement(edit tx, "2027-02-01", 1))
    db.transaction(tx => insert_statement(edit tx, "2027-02-01"))
    breaks("statement_is_kept", tx => tx.execute("delete from statement where id > 1"))
  })
}

test "the database refuses to add a line to an issued statement" {
  with_server(() => {
    (round, pallet) = (start_round(), add_crate_type("Pallet"))
    _ = round.drop(round.ann, 1, "2027-01-01")
    issued = round.ann.bill("2027-01-31")
    wait(1s)
    breaks("line_comes_with_its_statement", tx => tx.execute("""
      insert into statement_line (statement_id, crate_type_id, held, crate_days, rent_cents,
        deposits_cents, refunds_cents, forfeited_cents, correction_cents, total_cents)
      values (1, {pallet}, 5, 50, 500, 0, 0, 0, -500, 0)
      """))

    expect office().get("/customers/{round.ann.id}/statements/1").body == issued.body
  })
}

test "the database refuses a customer's transfer on a day that they were billed for" {
  with_server(() => {
    round = start_round()
    _ = round.drop(round.ann, 10, "2027-01-01")
    _ = round.ann.pass_to(round.bo, 1, "2027-01-02")
    _ = round.ann.bill("2027-01-31")
    breaks("billed_days_are_closed", tx => {
      tx.execute("update stock set quantity = quantity - 1 where place_id = {round.ann.id}")
      tx.execute("update stock set quantity = quantity + 1 where place_id = {round.bo.id}")
      tx.execute("""
        insert into movement (kind, crate_type_id, day, from_id, to_id, quantity, recorded_by)
        select kind, crate_type_id, '2027-01-31', from_id, to_id, quantity, recorded_by
        from movement where kind = 'transfer'
        """)
    })
  })
}

fn mark_settled(edit tx: db.Tx, account_id: Int, quantity: Int) {
  tx.execute("""
    update dispute set status = 'settled', settled_by = {account_id}, settled_quantity = {quantity}
    """)
}

test "the database only lets a party open a dispute, and the office end it" {
  with_server(() => {
    round = start_round()
    _ = round.ann.dispute(round.drop(round.ann, 10, "2027-01-04").int_at("id"), 7)
    (admin, driver) = (1, 2)
    breaks("only_a_party_disputes", tx => tx.execute("""
      insert into dispute (movement_id, customer_id, recorded_quantity, claimed_quantity, note)
      values (3, {round.bo.id}, 10, 0, '')
      """))
    breaks("dispute_is_kept", tx => tx.execute("delete from dispute"))
    breaks("dispute_is_not_amended", tx => tx.execute("update dispute set claimed_quantity = 0"))
    breaks("office_settles_and_ledger_follows", tx => mark_settled(edit tx, driver, 10))
    breaks("office_settles_and_ledger_follows", tx => mark_settled(edit tx, admin, 7))
    db.transaction(tx => mark_settled(edit tx, admin, 10))
    breaks("settlement_is_final", tx => tx.execute("update dispute set note = 'Later'"))
  })
}

test "the database refuses a receiver's claim of more than a transfer's count" {
  with_server(() => {
    round = start_round()
    transfer = round.pass_one_of_fifty()
    breaks("receiver_claims_no_more", tx => tx.execute("""
      insert into dispute (movement_id, customer_id, recorded_quantity, claimed_quantity, note)
      values ({transfer}, {round.bo.id}, 5, 2, '')
      """))
  })
}

test "the database refuses a dispute that's settled from the start" {
  with_server(() => {
    round = start_round()
    drop = round.drop(round.ann, 10, "2027-01-04").int_at("id")
    (admin, driver) = (1, 2)
    for (account_id, quantity) in [(driver, 10), (admin, 7), (admin, 10)] {
      breaks("dispute_begins_open", tx => tx.execute("""
        insert into dispute (movement_id, customer_id, recorded_quantity, claimed_quantity, note,
          status, settled_by, settled_quantity)
        values ({drop}, {round.ann.id}, 10, 7, '', 'settled', {account_id}, {quantity})
        """))
    }

    expect round.ann.dispute(drop, 7).status() == 201
  })
}

fn mark_closed(edit tx: db.Tx, status: Str, account_id: Int) {
  tx.execute("""
    update crate_count set status = {status}, closed_by = {account_id}, recorded_at_closing = quantity
    """)
}

test "the database only lets the office close a count, once, and accept it if the books agree" {
  with_server(() => {
    round = start_round()
    _ = round.drop(round.ann, 10, "2027-01-04")
    _ = round.count_at(round.ann, 7, "2027-01-20")
    (admin, driver) = (1, 2)
    breaks("count_begins_open", tx => tx.execute("""
      insert into crate_count
        (customer_id, crate_type_id, day, quantity, counted_by, status, recorded_at_closing)
      values (4, 1, '2027-01-20', 7, 1, 'accepted', 7)
      """))
    breaks("count_is_kept", tx => tx.execute("delete from crate_count"))
    breaks("office_closes_a_count_once", tx => tx.execute("update crate_count set quantity = 10"))
    breaks("office_closes_a_count_once", tx => mark_closed(edit tx, "rejected", driver))
    breaks("books_equal_an_accepted_count", tx => mark_closed(edit tx, "accepted", admin))

    _ = round.collect(round.ann, 3, "2027-01-20")
    db.transaction(tx => mark_closed(edit tx, "accepted", admin))
    breaks("office_closes_a_count_once", tx => mark_closed(edit tx, "rejected", admin))
  })
}

fn mark_booked(edit tx: db.Tx, movement_id: Int) {
  tx.execute("""
    update crate_count
    set status = 'accepted', closed_by = 1, recorded_at_closing = 10, movement_id = {movement_id}
    """)
}

test "the database refuses to book a count's difference while its day is in dispute" {
  with_server(() => {
    round = start_round()
    id = round.ann.dispute(round.drop(round.ann, 10, "2027-01-20").int_at("id"), 7).int_at("id")
    _ = round.count_at(round.ann, 7, "2027-01-20")
    loss = round.ann.write_off(3, "2027-01-20").int_at("id")
    breaks("count_waits_for_disputes", tx => mark_booked(edit tx, loss))
    _ = settle(id, 10)
    db.transaction(tx => mark_booked(edit tx, loss))
  })
}

test "the database refuses to book the difference of a count that missed its day's collection" {
  with_server(() => {
    round = start_round()
    _ = round.drop(round.ann, 10, "2027-01-04")
    _ = round.count_at(round.ann, 7, "2027-01-20")
    _ = round.collect(round.ann, 1, "2027-01-20")
    loss = round.ann.write_off(2, "2027-01-20").int_at("id")
    breaks("count_has_seen_its_days_handovers", tx => mark_booked(edit tx, loss))
  })
}

test "the database refuses to book a count's loss ahead of a later day's" {
  with_server(() => {
    round = start_round()
    _ = round.drop(round.ann, 10, "2027-01-04")
    _ = round.count_at(round.ann, 7, "2027-01-20")
    losses = ["2027-01-20", "2027-01-21"].map(day => round.ann.write_off(3, day).int_at("id"))
    breaks("count_repeats_no_later_booking", tx => mark_booked(edit tx, losses[0]))
    _ = correct(losses[1], 0)
    db.transaction(tx => mark_booked(edit tx, losses[0]))
  })
}

test "the database refuses to accept a count after a later one" {
  with_server(() => {
    round = start_round()
    _ = round.count_at(round.ann, 0, "2027-01-20")
    expect accept(round.count_at(round.ann, 0, each("2027-01-20", "2027-01-21"))).status() == 200
    breaks("no_later_count_was_accepted", tx => tx.execute("""
      update crate_count set status = 'accepted', closed_by = 1, recorded_at_closing = 0
      where id = 1
      """))
  })
}

fn insert_waiver(edit tx: db.Tx, movement_id: Int, account_id: Int) {
  tx.execute("insert into waiver (movement_id, waived_by) values ({movement_id}, {account_id})")
}

test "the database only lets the office waive a customer's loss, once and for good" {
  with_server(() => {
    round = start_with_ten()
    loss = round.lose_three()
    collection = round.collect(round.ann, 1, "2026-01-21").int_at("id")
    at_depot = office().post("/depot/losses", crates(1, "2026-01-21")).int_at("id")
    (admin, driver) = (1, 2)
    for (id, account_id) in [(loss, driver), (collection, admin), (at_depot, admin)] {
      breaks("office_waives_a_customers_loss", tx => insert_waiver(edit tx, id, account_id))
    }

    db.transaction(tx => insert_waiver(edit tx, loss, admin))
    expect db.transaction(tx => insert_waiver(edit tx, loss, admin)) fails _
    breaks("waiver_is_final", tx => tx.execute("update waiver set movement_id = {at_depot}"))
    breaks("waiver_is_kept", tx => tx.execute("delete from waiver"))
  })
}
