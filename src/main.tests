// These tests run the real server beside an empty database, on a simulated network and clock.
import random
import sql
import tasks
import server/db { Schema }
import server/scenarios { Reply, TestClient, anonymous, kill, start, wait }
import server/test_db
import ./scenes {
  Round, Shop, accept, add_crate_type, add_driver, add_named, add_shop, amounts, conflict, correct,
  count, crates, office, reject, set_terms, settle, start_round, start_round_with_fees,
  start_with_ten, waive, whereabouts, with_field, date, today, trips, count_ids, contradicted,
  booked,
}

with main

test "a movement is dated today in the distributor's time zone" {
  test_db.run(main, database.Migrations.steps, settings: ["TIME_ZONE=Pacific/Auckland"], () => {
    _ = add_crate_type("Tray")
    wait(3h)  // It's now noon in UTC, and one in the morning in Auckland.
    bought = office().post("/depot/purchases", `{"crate_type_id":1,"quantity":5}`)
    expect bought.text_at("day") == "2027-03-02"
  })
}

test "terms from before transfers had their own free days give them a drop's" {
  old_rows: Sql = """
    insert into crate_type (name, value_cents) values ('Tray', 500);
    insert into place (kind, name) values ('customer', 'Cafe');
    insert into terms values (3, 1, '2027-01-01', 7, 10, 300)
    """
  test_db.run(main, database.Migrations.steps[..33], inserts: [old_rows], () => {
    expect office().get("/customers/3/terms").int_at("items.0.transfer_free_days") == 7
  })
}

test "a dispute from before claims had limits stays open, and is settled as usual" {
  old_rows: Sql = """
    insert into place (kind, name) values ('customer', 'Ann'), ('customer', 'Bo');
    with tray as (insert into crate_type (name, value_cents, owned) values ('Tray', 500, 50))
    insert into stock values (1, 1, 0), (3, 1, 49), (4, 1, 1);
    insert into terms values (3, 1, '2027-01-01', 7, 10, 300), (4, 1, '2027-01-01', 7, 10, 300);
    insert into movement (kind, crate_type_id, day, from_id, to_id, quantity, recorded_by)
    values ('purchase', 1, '2027-01-01', null, 1, 50, 1), ('drop', 1, '2027-01-01', 1, 3, 50, 1),
      ('transfer', 1, '2027-01-02', 3, 4, 1, 1);
    insert into dispute (movement_id, customer_id, recorded_quantity, claimed_quantity, note)
    values (3, 4, 1, 100000, '')
    """
  test_db.run(main, database.Migrations.steps[..19], inserts: [old_rows], () => {
    ann = Shop { id: 3, client: office() }
    expect ann.preview("2027-01-31").int_at("lines.0.disputed") == 99_999
    expect settle(1, 1).status() == 200
    expect ann.preview("2027-01-31").int_at("lines.0.rent_cents") == 11_760
  })
}

test "terms and statements from before fees, waivers and credits show none, and keep their amounts" {
  old_rows: Sql = """
    insert into place (kind, name) values ('customer', 'Ann');
    with tray as (insert into crate_type (name, value_cents, owned) values ('Tray', 700, 10))
    insert into stock values (1, 1, 0), (2, 1, 3), (3, 1, 7);
    insert into terms values (3, 1, '2026-01-01', 7, 10, 300);
    insert into movement (kind, crate_type_id, day, from_id, to_id, quantity, recorded_by)
    values ('purchase', 1, '2026-01-01', null, 1, 10, 1), ('drop', 1, '2026-01-01', 1, 3, 10, 1),
      ('loss', 1, '2026-01-20', 3, 2, 3, 1);
    insert into statement (customer_id, first_day, last_day, total_cents)
    values (3, '2026-01-01', '2026-01-31', 5040);
    insert into statement_line values (1, 1, 7, 204, 2040, 3000, 0, 900, 0, 5040)
    """
  test_db.run(main, database.Migrations.steps[..19], inserts: [old_rows], () => {
    ann = Shop { id: 3, client: office() }
    expect office().get("/customers/3/terms").int_at("items.0.loss_fee_cents") == 0
    fields = [
      "forfeited_cents", "loss_fees_cents", "waived_cents", "recovered_cents", "correction_cents",
      "total_cents",
    ]
    expect amounts(office().get("/customers/3/statements/1"), fields) == [900, 0, 0, 0, 0, 5040]
    expect amounts(ann.preview("2026-02-01"), fields) == [0, 0, 0, 0, 0, 70]
    expect office().get("/movements/3").json_at("fee_waived") == "false"
    expect waive(3).status() == 200
  })
}

// ## Counts

test "an open count follows the books, and changes no stock and no bill" {
  with_server(() => {
    round = start_with_ten()
    ann = round.ann
    draft = ann.preview("2026-01-31")
    sent = round.count_at(ann, 7, "2026-01-20")
    expect sent.status() == 201 and sent.text_at("status") == "open"
    expect sent.int_at("recorded") == 10 and whereabouts() == [500, 490, 10, 0]
    expect ann.preview("2026-01-31").body == draft.body and trips() == [("ann", 7000)]
    expect amounts(draft, ["rent_cents", "total_cents"]) == [2400, 5400]

    for day in ["2026-01-19", "2026-01-20", "2026-01-21"] { _ = round.collect(ann, 1, day) }
    _ = ann.dispute(3, 5)
    expect office().get("/counts").int_at("items.0.recorded") == 8
  })
}

test "a count needs a real customer, type, day and quantity, but no crates or terms" {
  with_server(() => {
    (round, cy) = (start_round_with_fees(), add_shop("cy"))
    path = "/customers/{cy.id}/counts"
    expect office().post(path, crates(1, "2026-01-01", 9)).status() == 404
    expect round.driver.post("/customers/{round.van}/counts", crates(1, "2026-01-01")).status()
      == 404
    for (quantity, day) in [
      (-1, "2026-01-01"),
      (100_001, "2026-01-01"),
      (1, "2027-03-02"),
      (1, "1999-12-31"),
    ] {
      expect cy.count_own(quantity, day).status() == 400
    }

    sent = office().post(path, `{"crate_type_id":1,"quantity":0}`)
    expect sent.text_at("day") == "2027-03-01" and sent.int_at("recorded") == 0
  })
}

test "the office sees all counts, a customer those of their crates, and a driver those they sent" {
  with_server(() => {
    (round, eve) = (start_round_with_fees(), add_driver("eve"))
    (ann, bo) = (round.ann, round.bo)
    expect Shop { id: ann.id, client: bo.client }.count_own(7, "2026-01-20").status() == 404
    by_driver = round.count_at(ann, 7, "2026-01-20").int_at("id")
    for query in ["", "?customer_id={ann.id}", "?status=open"] {
      for client in [round.driver, ann.client, office()] {
        expect count_ids(client, query) == [by_driver]
      }

      for client in [bo.client, eve] { expect count_ids(client, query) == [] }
    }

    (by_ann, by_bo) =
      (ann.count_own(6, "2026-01-20").int_at("id"), bo.count_own(0, "2026-01-20").int_at("id"))
    expect count_ids(round.driver) == [by_driver] and count_ids(ann.client) == [by_driver, by_ann]
    expect count_ids(office(), "?customer_id={bo.id}") == [by_bo]
    expect count_ids(office(), "?status=accepted") == []
    expect count_ids(office(), "?after={office().get("/counts?limit=2").text_at("next")}")
      == [by_bo]
  })
}

test "only the office closes a count, once, and accepting it bills the missing crates" {
  with_server(() => {
    round = start_with_ten()
    ann = round.ann
    sent = round.count_at(ann, 7, "2026-01-20")
    for action in ["acceptance", "rejection"] {
      expect office().post("/counts/9/{action}", "").status() == 404
      for client in [ann.client, round.driver] {
        expect client.post("/counts/1/{action}", "").status() == 403
      }
    }

    accepted = accept(sent)
    expect accepted.status() == 200 and accepted.text_at("status") == "accepted"
    expect booked(accepted) == "loss of 3 on 2026-01-20" and accepted.int_at("recorded") == 10
    draft = ann.preview("2026-01-31")
    expect amounts(draft, ["held", "rent_cents", "deposits_cents"]) == [7, 2040, 3000]
    expect amounts(draft, ["forfeited_cents", "loss_fees_cents", "total_cents"])
      == [900, 1200, 6240]
    for again in [accept(sent), reject(sent)] { expect conflict(again) == "already_closed" }

    // Later entries change neither the count nor its movement, though they can contradict it.
    expect round.collect(ann, 3, "2026-01-15").status() == 201
    flagged = accepted.body.replace(`"contradicted":false`, `"contradicted":true`)
    expect office().get("/counts?status=accepted").json_at("items") == "[{flagged}]"
    expect booked(accepted) == "loss of 3 on 2026-01-20"
  })
}

test "a count is accepted against the books as they stand, unless a later day's was" {
  with_server(() => {
    round = start_with_ten()
    ann = round.ann
    sent = ann.count_own(7, "2026-01-20")
    _ = round.collect(ann, 3, "2026-01-15")
    expect ann.client.get("/counts").int_at("items.0.recorded") == 7
    agreed = accept(sent)
    expect agreed.status() == 200 and not agreed.body.contains("movement_id")

    earlier = ann.count_own(5, "2026-01-19")
    expect conflict(accept(earlier)) == "later_count"
    expect conflict(accept(ann.count_own(50, "2026-01-19"))) == "later_count"
    rejected = reject(earlier)
    expect rejected.status() == 200 and rejected.text_at("status") == "rejected"
    expect conflict(accept(earlier)) == "already_closed" and whereabouts() == [500, 493, 7, 0]
    expect booked(accept(ann.count_own(0, "2026-01-20"))) == "loss of 7 on 2026-01-20"

    _ = round.drop(ann, 4, "2026-01-02")
    expect office().get("/counts?status=rejected").int_at("items.0.recorded") == 7
  })
}

test "a surplus is a recovery, and its count stays open if that's refused" {
  with_server(() => {
    round = start_with_ten()
    _ = round.lose_three(is_by_count: true)
    expect conflict(accept(round.count_at(round.ann, 11, "2026-01-25"))) == "more_than_lost"
    expect booked(accept(round.count_at(round.ann, 9, "2026-01-25")))
      == "recovery of 2 on 2026-01-25"
    expect count_ids(office(), "?status=open") == [2]
  })
}

test "crates that were found at the depot refund nothing, and can't be recovered too" {
  with_server(() => {
    round = start_with_ten()
    _ = round.lose_three(is_by_count: true)
    expect office().post("/depot/finds", crates(3, "2026-01-22")).status() == 201
    expect conflict(accept(round.count_at(round.ann, 9, "2026-01-25"))) == "not_enough_crates"
    expect count_ids(office(), "?status=open") == [2]
    expect round.ann.preview("2026-01-31").int_at("total_cents") == 6240
  })
}

test "a shortfall that's too large for one movement is refused as that would be" {
  with_server(() => {
    round = start_round_with_fees()
    ann = round.ann
    for path in ["/depot/purchases", "/trucks/3/loads"] {
      _ = office().post(path, crates(100_000, "2026-01-01"))
    }

    drops = [100_000, 1].map(quantity => round.drop(ann, quantity, "2026-01-01").int_at("id"))
    sent = ann.count_own(0, "2026-01-20")
    expect sent.int_at("recorded") == 100_001
    id = ann.dispute(drops[1], 0).int_at("id")
    expect conflict(accept(sent)) == "open_dispute" and settle(id, 1).status() == 200
    expect accept(sent).status() == 400 and ann.write_off(100_001, "2026-01-20").status() == 400
    _ = ann.write_off(1, "2026-01-20")
    expect booked(accept(sent)) == "loss of 100000 on 2026-01-20"
  })
}

test "a count waits until the dispute over an earlier drop is settled" {
  with_server(() => {
    round = start_round_with_fees()
    ann = round.ann
    id = ann.dispute(round.drop(ann, 10, "2026-01-01").int_at("id"), 7).int_at("id")
    sent = round.count_at(ann, 7, "2026-01-20")
    expect conflict(accept(sent)) == "open_dispute" and count_ids(office(), "?status=open") == [1]
    expect whereabouts() == [500, 490, 10, 0]

    _ = settle(id, 7)
    accepted = accept(sent)
    expect accepted.status() == 200 and not accepted.body.contains("movement_id")
    expect amounts(ann.preview("2026-01-31"), ["held", "loss_fees_cents", "total_cents"])
      == [7, 0, 3780]
  })
}

test "a disputed transfer holds up both customers' counts from its day on, unless they agree" {
  with_server(() => {
    round = start_with_ten()
    (ann, bo) = (round.ann, round.bo)
    _ = bo.dispute(ann.pass_to(bo, 4, "2026-01-20").int_at("id"), 2)
    for quantity in [5, 7] {
      expect conflict(accept(round.count_at(ann, quantity, "2026-01-20"))) == "open_dispute"
    }

    expect booked(accept(round.count_at(ann, 9, "2026-01-19"))) == "loss of 1 on 2026-01-19"
    agreed = accept(round.count_at(ann, 5, "2026-01-20"))
    expect agreed.status() == 200 and not agreed.body.contains("movement_id")
    at_bo = round.count_at(bo, 8, "2026-01-20")
    expect conflict(accept(at_bo)) == "open_dispute" and reject(at_bo).status() == 200
  })
}

test "a count hears of a later count before an open dispute, even one that a correction has met" {
  with_server(() => {
    round = start_round_with_fees()
    ann = round.ann
    drop = round.drop(ann, 10, "2026-01-01").int_at("id")
    expect ann.dispute(drop, 7).status() == 201 and correct(drop, 7).status() == 200
    expect accept(round.count_at(ann, 7, "2026-01-20")).status() == 200
    expect conflict(accept(round.count_at(ann, 5, "2026-01-19"))) == "later_count"
    expect conflict(accept(round.count_at(ann, 5, "2026-01-20"))) == "open_dispute"
  })
}

test "when clerks close counts at once, each closes once and the shortfall is booked once" {
  with_server(() => {
    round = start_with_ten()
    sent = [0, 1].map(_ => round.count_at(round.ann, 7, "2026-01-20"))
    statuses = simulate(only: [], () => tasks.map_index(4, i => match i {
      0 | 1 => accept(sent[0]).status()
      2 => reject(sent[0]).status()
      else => accept(sent[1]).status()
    }))

    expect statuses[..3].sorted() == [200, 409, 409] and statuses[3] == 200
    expect whereabouts() == [500, 490, 7, 3]
    expect round.ann.client.get("/movements").int_at("items.size") == 2
  })
}

// ## Counts that the books have overtaken

test "a count doesn't write off a drop that came after it, and a new count can be sent" {
  with_server(() => {
    round = start_with_ten()
    ann = round.ann
    sent = round.count_at(ann, 7, "2026-01-20")
    _ = round.drop(ann, 20, "2026-01-20")
    expect conflict(accept(sent)) == "stale_count" and count_ids(office(), "?status=open") == [1]

    expect booked(accept(round.count_at(ann, 27, "2026-01-20"))) == "loss of 3 on 2026-01-20"
    draft = ann.preview("2026-01-31")
    expect amounts(draft, ["held", "rent_cents", "deposits_cents"]) == [27, 3040, 9000]
    expect amounts(draft, ["loss_fees_cents", "total_cents"]) == [1200, 13_240]
  })
}

test "a collection on a count's day makes it stale, unless the books then agree with it" {
  with_server(() => {
    round = start_with_ten()
    sent = [10, 4].map(quantity => round.count_at(round.ann, quantity, "2026-01-20"))
    _ = round.collect(round.ann, 6, "2026-01-20")
    expect conflict(accept(sent[0])) == "stale_count"
    agreed = accept(sent[1])
    expect agreed.status() == 200 and not agreed.body.contains("movement_id")
  })
}

test "a late entry for an earlier day doesn't make a count stale" {
  with_server(() => {
    round = start_with_ten()
    sent = round.count_at(round.ann, 5, "2026-01-20")
    _ = round.collect(round.ann, 3, "2026-01-15")
    expect booked(accept(sent)) == "loss of 2 on 2026-01-20"
  })
}

test "a count hears of a dispute before it's stale, and is stale before its movement is refused" {
  with_server(() => {
    round = start_with_ten()
    (ann, bo) = (round.ann, round.bo)
    sent = [ann, bo].map(shop => round.count_at(shop, 50, "2026-01-20"))
    transfer = ann.pass_to(bo, 4, "2026-01-20").int_at("id")
    id = bo.dispute(transfer, 0).int_at("id")
    for each_count in sent { expect conflict(accept(each_count)) == "open_dispute" }
    _ = settle(id, 0)
    for each_count in sent { expect conflict(accept(each_count)) == "stale_count" }
    expect reject(sent[0]).status() == 200
  })
}

test "a count doesn't write off crates that the office wrote off on a later day" {
  with_server(() => {
    round = start_with_ten()
    ann = round.ann
    sent = round.count_at(ann, 7, "2026-01-20")
    loss = ann.write_off(3, "2026-01-25").int_at("id")
    expect conflict(accept(sent)) == "stale_count" and ann.january_total() == 6390

    _ = correct(loss, 0)
    expect booked(accept(sent)) == "loss of 3 on 2026-01-20" and ann.january_total() == 6240
  })
}

test "a count doesn't recover crates that were recovered on a later day" {
  with_server(() => {
    round = start_with_ten()
    ann = round.ann
    for (quantity, day) in [(4, "2026-01-10"), (1, "2026-01-28")] {
      _ = ann.write_off(quantity, day)
    }

    recovery = round.recover(ann, 2, "2026-01-25").int_at("id")
    sent = round.count_at(ann, 8, "2026-01-20")
    expect conflict(accept(sent)) == "stale_count"

    _ = correct(recovery, 0)
    expect booked(accept(sent)) == "recovery of 2 on 2026-01-20"
  })
}

test "a mistaken count can't be accepted after its recount" {
  with_server(() => {
    round = start_with_ten()
    sent = [7, 10].map(quantity => round.count_at(round.ann, quantity, "2026-01-20"))
    expect accept(sent[1]).status() == 200
    expect conflict(accept(sent[0])) == "later_count" and round.ann.january_total() == 5400
  })
}

test "a recount that's accepted after the mistaken count undoes it" {
  with_server(() => {
    round = start_with_ten()
    sent = [7, 10].map(quantity => round.count_at(round.ann, quantity, "2026-01-20"))
    expect sent.map(each_count => booked(accept(each_count)))
      == ["loss of 3 on 2026-01-20", "recovery of 3 on 2026-01-20"]
    expect contradicted() == []
  })
}

test "a late collection contradicts an accepted count, until the office corrects its loss" {
  with_server(() => {
    round = start_with_ten()
    ann = round.ann
    accepted = accept(round.count_at(ann, 7, "2026-01-20"))
    expect accepted.json_at("contradicted") == "false"

    expect round.collect(ann, 3, "2026-01-15").status() == 201
    shown = office().get("/counts")
    expect shown.json_at("items.0.contradicted") == "true"
    expect shown.int_at("items.0.recorded") == 10
    expect contradicted() == [1] and ann.january_total() == 4830

    _ = correct(accepted.int_at("movement_id"), 0)
    expect contradicted() == [] and ann.january_total() == 3990
  })
}

test "a settlement contradicts an accepted count, until a later count is accepted" {
  with_server(() => {
    round = start_with_ten()
    ann = round.ann
    _ = accept(round.count_at(ann, 7, "2026-01-20"))
    id = ann.dispute(3, 7).int_at("id")
    expect contradicted() == []
    _ = settle(id, 7)
    expect contradicted() == [1]

    later = round.count_at(ann, 7, "2026-01-25")
    expect later.json_at("contradicted") == "false" and contradicted() == [1]
    expect booked(accept(later)) == "recovery of 3 on 2026-01-25" and contradicted() == []
  })
}

test "counts are listed by whether they're contradicted, with the other filters" {
  with_server(() => {
    round = start_with_ten()
    (ann, bo) = (round.ann, round.bo)
    _ = accept(round.count_at(ann, 10, "2026-01-20"))
    _ = accept(bo.count_own(0, "2026-01-20"))
    _ = round.count_at(ann, 3, "2026-01-21")
    _ = ann.pass_to(bo, 1, "2026-01-20")
    expect contradicted() == [1, 2] and count_ids(office(), "?contradicted=false") == [3]
    expect count_ids(office(), "?contradicted=true&customer_id={bo.id}") == [2]
    expect count_ids(office(), "?contradicted=true&status=open") == []
    for client in [ann.client, round.driver] {
      expect count_ids(client, "?contradicted=true") == [1]
    }

    next = office().get("/counts?contradicted=true&limit=1").text_at("next")
    expect count_ids(office(), "?contradicted=true&after={next}") == [2]
    expect office().get("/counts?contradicted=maybe").status() == 400
  })
}

test "a count that was open before the upgrade is stale if its day's drop was recorded after it" {
  old_rows: Sql = """
    insert into place (kind, name) values ('customer', 'Ann');
    insert into crate_type (name, value_cents) values ('Tray', 500);
    insert into terms values (3, 1, '2027-01-01', 7, 10, 300);
    with bought as (update crate_type set owned = 30),
      stocked as (insert into stock values (1, 1, 0), (3, 1, 30))
    insert into movement (kind, crate_type_id, day, from_id, to_id, quantity, recorded_by)
    values ('purchase', 1, '2027-01-01', null, 1, 30, 1), ('drop', 1, '2027-01-01', 1, 3, 10, 1),
      ('drop', 1, '2027-01-20', 1, 3, 20, 1);
    insert into crate_count (customer_id, crate_type_id, day, quantity, counted_by, counted_at)
    values (3, 1, '2027-01-20', 7, 1, now() - interval '1 minute'),
      (3, 1, '2027-01-20', 27, 1, now() + interval '1 minute')
    """
  test_db.run(main, database.Migrations.steps[..52], inserts: [old_rows], () => {
    expect conflict(office().post("/counts/1/acceptance", "")) == "stale_count"
    expect booked(office().post("/counts/2/acceptance", "")) == "loss of 3 on 2027-01-20"
  })
}

test "when a day's counts are accepted at once, the books end at the last one that was sent" {
  with_server(() => {
    round = start_with_ten()
    sent = [7, 10, 8].map(quantity => round.count_at(round.ann, quantity, "2026-01-20"))
    first = each(0..3)
    _ = simulate(only: [], () => tasks.map_index(3, i => accept(sent[(first + i) % 3])))
    expect whereabouts() == [500, 490, 8, 2]
  })
}

fn lost() -> Int { whereabouts()[3] }

// This knows none of the rules for counts. It knows which crates really went missing.
test "honest counts never bill more crates than went missing, whenever they're accepted" {
  with_server(() => {
    round = start_with_ten()
    (ann, bo) = (round.ann, round.bo)
    _ = round.drop(bo, 200, "2026-01-01")
    var rng = random.new(each(0..12)), sent = List<Reply>(), there = 10, missing = 0
    for step in 0..100 {
      (day, few) = ("2026-01-{10 + step / 5}", 1 + rng.below(3))
      match rng.below(11) {
        0 => if round.drop(ann, few, day).status() == 201 { there += few }
        1 => if bo.pass_to(ann, few, day).status() == 201 { there += few }
        2 => if few <= there and round.collect(ann, few, day).status() == 201 { there -= few }
        3 => if there > 0 {
          there -= 1
          missing += 1
        }
        4 => if lost() < missing { _ = ann.write_off(missing - lost(), day) }
        5..=7 => sent.push(round.count_at(ann, there, day))
        else => if not sent.is_empty() {
          _ = accept(sent[max(sent.size - few, 0)])
          expect lost() <= missing
        }
      }
    }

    _ = accept(round.count_at(ann, there, "2026-01-31"))
    expect lost() == missing
  })
}

test "movements from before the database kept each day's end still count" {
  old_rows: Sql = """
    with tray as (insert into crate_type (name, value_cents, owned) values ('Tray', 500, 15))
    insert into stock values (1, 1, 7), (2, 1, 8);
    insert into movement (kind, crate_type_id, day, from_id, to_id, quantity, recorded_by)
    values ('loss', 1, '2027-01-10', 1, 2, 8, 1), ('purchase', 1, '2027-01-10', null, 1, 5, 1),
      ('purchase', 1, '2027-01-05', null, 1, 10, 1)
    """
  first_release = database.Migrations.steps[..19]
  test_db.run(main, first_release, inserts: [old_rows], () => {
    expect office().post("/depot/finds", crates(3, "2027-01-11")).status() == 201
    expect test_db.rows("select quantity from day_end order by place_id, day").flat_map(row => row)
      == ["10", "7", "10", "8", "5"]
  })
}
