// These tests run the real server beside an empty database, on a simulated network and clock.
import random
import sql
import tasks
import server/db { Schema }
import server/scenarios { Reply, TestClient, anonymous, kill, start, wait }
import server/test_db
import ./scenes {
  Round, Shop, accept, add_crate_type, add_driver, add_named, add_shop, amounts, conflict, correct,
  count, crates, office, reject, set_terms, settle, start_round, start_round_with_fees,
  start_with_ten, waive, whereabouts, with_field, date, today, trips, count_ids, contradicted,
  booked,
}

with main

test "a movement is dated today in the distributor's time zone" {
  test_db.run(main, database.Migrations.steps, settings: ["TIME_ZONE=Pacific/Auckland"], () => {
    _ = add_crate_type("Tray")
    wait(3h)  // It's now noon in UTC, and one in the morning in Auckland.
    bought = office().post("/depot/purchases", `{"crate_type_id":1,"quantity":5}`)
    expect bought.text_at("day") == "2027-03-02"
  })
}

test "terms from before transfers had their own free days give them a drop's" {
  old_rows: Sql = """
    insert into crate_type (name, value_cents) values ('Tray', 500);
    insert into place (kind, name) values ('customer', 'Cafe');
    insert into terms values (3, 1, '2027-01-01', 7, 10, 300)
    """
  test_db.run(main, database.Migrations.steps[..33], inserts: [old_rows], () => {
    expect office().get("/customers/3/terms").int_at("items.0.transfer_free_days") == 7
  })
}

test "a dispute from before claims had limits stays open, and is settled as usual" {
  old_rows: Sql = """
    insert into place (kind, name) values ('customer', 'Ann'), ('customer', 'Bo');
    with tray as (insert into crate_type (name, value_cents, owned) values ('Tray', 500, 50))
    insert into stock values (1, 1, 0), (3, 1, 49), (4, 1, 1);
    insert into terms values (3, 1, '2027-01-01', 7, 10, 300), (4, 1, '2027-01-01', 7, 10, 300);
    insert into movement (kind, crate_type_id, day, from_id, to_id, quantity, recorded_by)
    values ('purchase', 1, '2027-01-01', null, 1, 50, 1), ('drop', 1, '2027-01-01', 1, 3, 50, 1),
      ('transfer', 1, '2027-01-02', 3, 4, 1, 1);
    insert into dispute (movement_id, customer_id, recorded_quantity, claimed_quantity, note)
    values (3, 4, 1, 100000, '')
    """
  test_db.run(main, database.Migrations.steps[..19], inserts: [old_rows], () => {
    ann = Shop { id: 3, client: office() }
    expect ann.preview("2027-01-31").int_at("lines.0.disputed") == 99_999
    expect settle(1, 1).status() == 200
    expect ann.preview("2027-01-31").int_at("lines.0.rent_cents") == 11_760
  })
}

// ## Loss fees

test "a loss fee runs from 0 to 1,000,000, and is 0 if it's left out" {
  with_server(() => {
    path = "/customers/{start_round().ann.id}/terms"
    terms = `{"crate_type_id":1,"starts_on":"2027-01-01","free_days":5,"daily_rent_cents":1,"deposit_cents":1}`
    for cents in [0, 1_000_000] {
      saved = office().post(path, with_field(terms, "loss_fee_cents", cents))
      expect saved.int_at("loss_fee_cents") == cents
      expect office().get(path).json_at("items") == "[{saved.body}]"
    }

    for wrong in ["-1", "1000001", "1.5", `"2"`, "null"] {
      body = terms.replace(`"free_days"`, "\"loss_fee_cents\":{wrong},\"free_days\"")
      expect office().post(path, body).status() == 400
    }

    expect office().get(path).int_at("items.0.loss_fee_cents") == 1_000_000
    expect office().post(path, terms).int_at("loss_fee_cents") == 0
    expect office().get(path).int_at("items.0.loss_fee_cents") == 0
  })
}

test "a lost crate's fee is that of the terms it arrived under, and waits while it's disputed" {
  with_server(() => {
    round = start_round_with_fees()
    ann = round.ann
    set_terms(ann, "2026-01-10", rent: 20, deposit: 100, loss_fee: 900)
    for day in ["2026-01-01", "2026-01-10"] { _ = round.drop(ann, 5, day) }
    loss = ann.write_off(7, "2026-01-20").int_at("id")
    fields = ["forfeited_cents", "loss_fees_cents", "correction_cents"]
    expect amounts(ann.preview("2026-01-19"), fields) == [0, 0, 0]
    expect amounts(ann.preview("2026-01-20"), fields) == [1700, 3800, 0]

    id = ann.dispute(loss, 4).int_at("id")
    expect amounts(ann.bill("2026-01-31"), fields) == [1200, 1600, 0]
    _ = settle(id, 7)
    expect amounts(ann.preview("2026-02-01"), fields) == [0, 0, 400 + 2 * 900]
  })
}

test "terms and statements from before fees, waivers and credits show none, and keep their amounts" {
  old_rows: Sql = """
    insert into place (kind, name) values ('customer', 'Ann');
    with tray as (insert into crate_type (name, value_cents, owned) values ('Tray', 700, 10))
    insert into stock values (1, 1, 0), (2, 1, 3), (3, 1, 7);
    insert into terms values (3, 1, '2026-01-01', 7, 10, 300);
    insert into movement (kind, crate_type_id, day, from_id, to_id, quantity, recorded_by)
    values ('purchase', 1, '2026-01-01', null, 1, 10, 1), ('drop', 1, '2026-01-01', 1, 3, 10, 1),
      ('loss', 1, '2026-01-20', 3, 2, 3, 1);
    insert into statement (customer_id, first_day, last_day, total_cents)
    values (3, '2026-01-01', '2026-01-31', 5040);
    insert into statement_line values (1, 1, 7, 204, 2040, 3000, 0, 900, 0, 5040)
    """
  test_db.run(main, database.Migrations.steps[..19], inserts: [old_rows], () => {
    ann = Shop { id: 3, client: office() }
    expect office().get("/customers/3/terms").int_at("items.0.loss_fee_cents") == 0
    fields = [
      "forfeited_cents", "loss_fees_cents", "waived_cents", "recovered_cents", "correction_cents",
      "total_cents",
    ]
    expect amounts(office().get("/customers/3/statements/1"), fields) == [900, 0, 0, 0, 0, 5040]
    expect amounts(ann.preview("2026-02-01"), fields) == [0, 0, 0, 0, 0, 70]
    expect office().get("/movements/3").json_at("fee_waived") == "false"
    expect waive(3).status() == 200
  })
}

// ## Recoveries

test "crates that turn up can be collected, up to the customer's own losses" {
  with_server(() => {
    round = start_with_ten()
    (ann, loss) = (round.ann, round.lose_three(is_by_count: true))
    expect ann.bill("2026-01-31").int_at("total_cents") == 6240
    expect conflict(round.recover(ann, 1, "2026-01-19")) == "more_than_lost"
    for (shop, quantity) in [(ann, 4), (round.bo, 1), (add_shop("cy"), 1)] {
      expect conflict(round.recover(shop, quantity, "2026-02-10")) == "more_than_lost"
    }

    path = "/customers/{ann.id}/recoveries"
    expect ann.client.post(path, crates(2, "2026-02-10")).status() == 403
    expect office().post(path, crates(2, "2026-02-10", 9)).status() == 404

    recovery = round.recover(ann, 2, "2026-02-10")
    expect recovery.status() == 201 and recovery.text_at("kind") == "recovery"
    expect round.collect(ann, 9, "2026-02-10").status() == 201
    fields = ["rent_cents", "deposits_cents", "refunds_cents", "recovered_cents", "total_cents"]
    expect amounts(ann.preview("2026-02-28"), fields) == [630, 600, 2700, 1400, -2870]
    expect whereabouts() == [500, 499, 0, 1]
    expect conflict(correct(loss, 1)) == "more_than_lost"
  })
}

test "recoveries can't exceed losses on any day since, even if today they don't" {
  with_server(() => {
    round = start_with_ten()
    (ann, loss) = (round.ann, round.lose_three(is_by_count: true))
    _ = office().post("/depot/losses", crates(50, "2026-01-01"))
    recovery = round.recover(ann, 2, "2026-01-25").int_at("id")
    _ = ann.write_off(5, "2026-01-26")
    expect conflict(round.recover(ann, 2, "2026-01-20")) == "more_than_lost"
    expect conflict(correct(recovery, 4)) == "more_than_lost"
    expect conflict(correct(loss, 1)) == "more_than_lost"

    // As for a drop, a claim has no limit.
    id = ann.dispute(recovery, 100_000).int_at("id")
    expect conflict(settle(id, 4)) == "more_than_lost" and settle(id, 3).status() == 200
  })
}

test "recovered crates are their day's oldest, and have no free days" {
  with_server(() => {
    round = start_with_ten()
    ann = round.ann
    _ = round.lose_three(is_by_count: true)
    _ = round.collect(ann, 7, "2026-01-21")
    _ = round.drop(ann, 5, "2027-03-01")
    recovery = round.recover(ann, 2, "2027-03-01").int_at("id")
    collection = round.collect(ann, 1, "2027-03-01").int_at("id")

    stays = ann.client.get("/customers/{ann.id}/stays?from=2027-03-01")
    expect stays.int_at("items.0.arrival_id") == recovery
    expect stays.int_at("items.0.departure_id") == collection
    expect trips() == [("ann", 700)]
    expect office().get("/collection-list").int_at("items.0.overdue_crates") == 1
  })
}

test "recovered crates earn back what the earliest lost ones cost" {
  with_server(() => {
    round = start_round_with_fees()
    ann = round.ann
    _ = round.drop(ann, 5, "2026-01-01")
    set_terms(ann, "2026-01-10", rent: 20, deposit: 100, loss_fee: 900)
    _ = round.drop(ann, 5, "2026-01-10")
    _ = ann.write_off(7, "2026-01-20")
    recovery = round.recover(ann, 6, "2026-01-25").int_at("id")
    draft = ann.preview("2026-01-31")
    expect amounts(draft, ["held", "rent_cents", "deposits_cents", "forfeited_cents"])
      == [9, 2460, 2600, 1700]
    expect amounts(draft, ["loss_fees_cents", "recovered_cents", "total_cents"])
      == [3800, 4500, 4360]

    _ = ann.dispute(recovery, 2)
    expect amounts(ann.preview("2026-01-31"), ["held", "disputed", "recovered_cents"])
      == [5, 4, 1400]
  })
}

test "the disputed part of a loss brings no fee, and no credit if it's recovered" {
  with_server(() => {
    round = start_with_ten()
    ann = round.ann
    id = ann.dispute(round.lose_three(is_by_count: true), 1).int_at("id")
    fields = ["disputed", "rent_cents", "forfeited_cents", "loss_fees_cents", "total_cents"]
    expect amounts(ann.preview("2026-01-31"), fields) == [2, 2040, 300, 400, 5440]

    _ = round.recover(ann, 3, "2026-01-25")
    issued = ann.bill("2026-01-31")
    expect amounts(issued, fields) == [2, 2250, 300, 400, 5850]
    expect amounts(issued, ["deposits_cents", "recovered_cents"]) == [3900, 700]

    expect conflict(settle(id, 1)) == "more_than_lost"
    expect office().get("/disputes").text_at("items.0.status") == "open"
    expect settle(id, 3).status() == 200
    expect ann.preview("2026-02-01").int_at("lines.0.correction_cents") == -600
  })
}

// ## Counts

test "an open count follows the books, and changes no stock and no bill" {
  with_server(() => {
    round = start_with_ten()
    ann = round.ann
    draft = ann.preview("2026-01-31")
    sent = round.count_at(ann, 7, "2026-01-20")
    expect sent.status() == 201 and sent.text_at("status") == "open"
    expect sent.int_at("recorded") == 10 and whereabouts() == [500, 490, 10, 0]
    expect ann.preview("2026-01-31").body == draft.body and trips() == [("ann", 7000)]
    expect amounts(draft, ["rent_cents", "total_cents"]) == [2400, 5400]

    for day in ["2026-01-19", "2026-01-20", "2026-01-21"] { _ = round.collect(ann, 1, day) }
    _ = ann.dispute(3, 5)
    expect office().get("/counts").int_at("items.0.recorded") == 8
  })
}

test "a count needs a real customer, type, day and quantity, but no crates or terms" {
  with_server(() => {
    (round, cy) = (start_round_with_fees(), add_shop("cy"))
    path = "/customers/{cy.id}/counts"
    expect office().post(path, crates(1, "2026-01-01", 9)).status() == 404
    expect round.driver.post("/customers/{round.van}/counts", crates(1, "2026-01-01")).status()
      == 404
    for (quantity, day) in [
      (-1, "2026-01-01"),
      (100_001, "2026-01-01"),
      (1, "2027-03-02"),
      (1, "1999-12-31"),
    ] {
      expect cy.count_own(quantity, day).status() == 400
    }

    sent = office().post(path, `{"crate_type_id":1,"quantity":0}`)
    expect sent.text_at("day") == "2027-03-01" and sent.int_at("recorded") == 0
  })
}

test "the office sees all counts, a customer those of their crates, and a driver those they sent" {
  with_server(() => {
    (round, eve) = (start_round_with_fees(), add_driver("eve"))
    (ann, bo) = (round.ann, round.bo)
    expect Shop { id: ann.id, client: bo.client }.count_own(7, "2026-01-20").status() == 404
    by_driver = round.count_at(ann, 7, "2026-01-20").int_at("id")
    for query in ["", "?customer_id={ann.id}", "?status=open"] {
      for client in [round.driver, ann.client, office()] {
        expect count_ids(client, query) == [by_driver]
      }

      for client in [bo.client, eve] { expect count_ids(client, query) == [] }
    }

    (by_ann, by_bo) =
      (ann.count_own(6, "2026-01-20").int_at("id"), bo.count_own(0, "2026-01-20").int_at("id"))
    expect count_ids(round.driver) == [by_driver] and count_ids(ann.client) == [by_driver, by_ann]
    expect count_ids(office(), "?customer_id={bo.id}") == [by_bo]
    expect count_ids(office(), "?status=accepted") == []
    expect count_ids(office(), "?after={office().get("/counts?limit=2").text_at("next")}")
      == [by_bo]
  })
}

test "only the office closes a count, once, and accepting it bills the missing crates" {
  with_server(() => {
    round = start_with_ten()
    ann = round.ann
    sent = round.count_at(ann, 7, "2026-01-20")
    for action in ["acceptance", "rejection"] {
      expect office().post("/counts/9/{action}", "").status() == 404
      for client in [ann.client, round.driver] {
        expect client.post("/counts/1/{action}", "").status() == 403
      }
    }

    accepted = accept(sent)
    expect accepted.status() == 200 and accepted.text_at("status") == "accepted"
    expect booked(accepted) == "loss of 3 on 2026-01-20" and accepted.int_at("recorded") == 10
    draft = ann.preview("2026-01-31")
    expect amounts(draft, ["held", "rent_cents", "deposits_cents"]) == [7, 2040, 3000]
    expect amounts(draft, ["forfeited_cents", "loss_fees_cents", "total_cents"])
      == [900, 1200, 6240]
    for again in [accept(sent), reject(sent)] { expect conflict(again) == "already_closed" }

    // Later entries change neither the count nor its movement, though they can contradict it.
    expect round.collect(ann, 3, "2026-01-15").status() == 201
    flagged = accepted.body.replace(`"contradicted":false`, `"contradicted":true`)
    expect office().get("/counts?status=accepted").json_at("items") == "[{flagged}]"
    expect booked(accepted) == "loss of 3 on 2026-01-20"
  })
}

test "a count is accepted against the books as they stand, unless a later day's was" {
  with_server(() => {
    round = start_with_ten()
    ann = round.ann
    sent = ann.count_own(7, "2026-01-20")
    _ = round.collect(ann, 3, "2026-01-15")
    expect ann.client.get("/counts").int_at("items.0.recorded") == 7
    agreed = accept(sent)
    expect agreed.status() == 200 and not agreed.body.contains("movement_id")

    earlier = ann.count_own(5, "2026-01-19")
    expect conflict(accept(earlier)) == "later_count"
    expect conflict(accept(ann.count_own(50, "2026-01-19"))) == "later_count"
    rejected = reject(earlier)
    expect rejected.status() == 200 and rejected.text_at("status") == "rejected"
    expect conflict(accept(earlier)) == "already_closed" and whereabouts() == [500, 493, 7, 0]
    expect booked(accept(ann.count_own(0, "2026-01-20"))) == "loss of 7 on 2026-01-20"

    _ = round.drop(ann, 4, "2026-01-02")
    expect office().get("/counts?status=rejected").int_at("items.0.recorded") == 7
  })
}

test "a surplus is a recovery, and its count stays open if that's refused" {
  with_server(() => {
    round = start_with_ten()
    _ = round.lose_three(is_by_count: true)
    expect conflict(accept(round.count_at(round.ann, 11, "2026-01-25"))) == "more_than_lost"
    expect booked(accept(round.count_at(round.ann, 9, "2026-01-25")))
      == "recovery of 2 on 2026-01-25"
    expect count_ids(office(), "?status=open") == [2]
  })
}

test "crates that were found at the depot refund nothing, and can't be recovered too" {
  with_server(() => {
    round = start_with_ten()
    _ = round.lose_three(is_by_count: true)
    expect office().post("/depot/finds", crates(3, "2026-01-22")).status() == 201
    expect conflict(accept(round.count_at(round.ann, 9, "2026-01-25"))) == "not_enough_crates"
    expect count_ids(office(), "?status=open") == [2]
    expect round.ann.preview("2026-01-31").int_at("total_cents") == 6240
  })
}

test "a shortfall that's too large for one movement is refused as that would be" {
  with_server(() => {
    round = start_round_with_fees()
    ann = round.ann
    for path in ["/depot/purchases", "/trucks/3/loads"] {
      _ = office().post(path, crates(100_000, "2026-01-01"))
    }

    drops = [100_000, 1].map(quantity => round.drop(ann, quantity, "2026-01-01").int_at("id"))
    sent = ann.count_own(0, "2026-01-20")
    expect sent.int_at("recorded") == 100_001
    id = ann.dispute(drops[1], 0).int_at("id")
    expect conflict(accept(sent)) == "open_dispute" and settle(id, 1).status() == 200
    expect accept(sent).status() == 400 and ann.write_off(100_001, "2026-01-20").status() == 400
    _ = ann.write_off(1, "2026-01-20")
    expect booked(accept(sent)) == "loss of 100000 on 2026-01-20"
  })
}

test "a count waits until the dispute over an earlier drop is settled" {
  with_server(() => {
    round = start_round_with_fees()
    ann = round.ann
    id = ann.dispute(round.drop(ann, 10, "2026-01-01").int_at("id"), 7).int_at("id")
    sent = round.count_at(ann, 7, "2026-01-20")
    expect conflict(accept(sent)) == "open_dispute" and count_ids(office(), "?status=open") == [1]
    expect whereabouts() == [500, 490, 10, 0]

    _ = settle(id, 7)
    accepted = accept(sent)
    expect accepted.status() == 200 and not accepted.body.contains("movement_id")
    expect amounts(ann.preview("2026-01-31"), ["held", "loss_fees_cents", "total_cents"])
      == [7, 0, 3780]
  })
}

test "a disputed transfer holds up both customers' counts from its day on, unless they agree" {
  with_server(() => {
    round = start_with_ten()
    (ann, bo) = (round.ann, round.bo)
    _ = bo.dispute(ann.pass_to(bo, 4, "2026-01-20").int_at("id"), 2)
    for quantity in [5, 7] {
      expect conflict(accept(round.count_at(ann, quantity, "2026-01-20"))) == "open_dispute"
    }

    expect booked(accept(round.count_at(ann, 9, "2026-01-19"))) == "loss of 1 on 2026-01-19"
    agreed = accept(round.count_at(ann, 5, "2026-01-20"))
    expect agreed.status() == 200 and not agreed.body.contains("movement_id")
    at_bo = round.count_at(bo, 8, "2026-01-20")
    expect conflict(accept(at_bo)) == "open_dispute" and reject(at_bo).status() == 200
  })
}

test "a count hears of a later count before an open dispute, even one that a correction has met" {
  with_server(() => {
    round = start_round_with_fees()
    ann = round.ann
    drop = round.drop(ann, 10, "2026-01-01").int_at("id")
    expect ann.dispute(drop, 7).status() == 201 and correct(drop, 7).status() == 200
    expect accept(round.count_at(ann, 7, "2026-01-20")).status() == 200
    expect conflict(accept(round.count_at(ann, 5, "2026-01-19"))) == "later_count"
    expect conflict(accept(round.count_at(ann, 5, "2026-01-20"))) == "open_dispute"
  })
}

test "when clerks close counts at once, each closes once and the shortfall is booked once" {
  with_server(() => {
    round = start_with_ten()
    sent = [0, 1].map(_ => round.count_at(round.ann, 7, "2026-01-20"))
    statuses = simulate(only: [], () => tasks.map_index(4, i => match i {
      0 | 1 => accept(sent[0]).status()
      2 => reject(sent[0]).status()
      else => accept(sent[1]).status()
    }))

    expect statuses[..3].sorted() == [200, 409, 409] and statuses[3] == 200
    expect whereabouts() == [500, 490, 7, 3]
    expect round.ann.client.get("/movements").int_at("items.size") == 2
  })
}

// ## Counts that the books have overtaken

test "a count doesn't write off a drop that came after it, and a new count can be sent" {
  with_server(() => {
    round = start_with_ten()
    ann = round.ann
    sent = round.count_at(ann, 7, "2026-01-20")
    _ = round.drop(ann, 20, "2026-01-20")
    expect conflict(accept(sent)) == "stale_count" and count_ids(office(), "?status=open") == [1]

    expect booked(accept(round.count_at(ann, 27, "2026-01-20"))) == "loss of 3 on 2026-01-20"
    draft = ann.preview("2026-01-31")
    expect amounts(draft, ["held", "rent_cents", "deposits_cents"]) == [27, 3040, 9000]
    expect amounts(draft, ["loss_fees_cents", "total_cents"]) == [1200, 13_240]
  })
}

test "a collection on a count's day makes it stale, unless the books then agree with it" {
  with_server(() => {
    round = start_with_ten()
    sent = [10, 4].map(quantity => round.count_at(round.ann, quantity, "2026-01-20"))
    _ = round.collect(round.ann, 6, "2026-01-20")
    expect conflict(accept(sent[0])) == "stale_count"
    agreed = accept(sent[1])
    expect agreed.status() == 200 and not agreed.body.contains("movement_id")
  })
}

test "a late entry for an earlier day doesn't make a count stale" {
  with_server(() => {
    round = start_with_ten()
    sent = round.count_at(round.ann, 5, "2026-01-20")
    _ = round.collect(round.ann, 3, "2026-01-15")
    expect booked(accept(sent)) == "loss of 2 on 2026-01-20"
  })
}

test "a count hears of a dispute before it's stale, and is stale before its movement is refused" {
  with_server(() => {
    round = start_with_ten()
    (ann, bo) = (round.ann, round.bo)
    sent = [ann, bo].map(shop => round.count_at(shop, 50, "2026-01-20"))
    transfer = ann.pass_to(bo, 4, "2026-01-20").int_at("id")
    id = bo.dispute(transfer, 0).int_at("id")
    for each_count in sent { expect conflict(accept(each_count)) == "open_dispute" }
    _ = settle(id, 0)
    for each_count in sent { expect conflict(accept(each_count)) == "stale_count" }
    expect reject(sent[0]).status() == 200
  })
}

test "a count doesn't write off crates that the office wrote off on a later day" {
  with_server(() => {
    round = start_with_ten()
    ann = round.ann
    sent = round.count_at(ann, 7, "2026-01-20")
    loss = ann.write_off(3, "2026-01-25").int_at("id")
    expect conflict(accept(sent)) == "stale_count" and ann.january_total() == 6390

    _ = correct(loss, 0)
    expect booked(accept(sent)) == "loss of 3 on 2026-01-20" and ann.january_total() == 6240
  })
}

test "a count doesn't recover crates that were recovered on a later day" {
  with_server(() => {
    round = start_with_ten()
    ann = round.ann
    for (quantity, day) in [(4, "2026-01-10"), (1, "2026-01-28")] {
      _ = ann.write_off(quantity, day)
    }

    recovery = round.recover(ann, 2, "2026-01-25").int_at("id")
    sent = round.count_at(ann, 8, "2026-01-20")
    expect conflict(accept(sent)) == "stale_count"

    _ = correct(recovery, 0)
    expect booked(accept(sent)) == "recovery of 2 on 2026-01-20"
  })
}

test "a mistaken count can't be accepted after its recount" {
  with_server(() => {
    round = start_with_ten()
    sent = [7, 10].map(quantity => round.count_at(round.ann, quantity, "2026-01-20"))
    expect accept(sent[1]).status() == 200
    expect conflict(accept(sent[0])) == "later_count" and round.ann.january_total() == 5400
  })
}

test "a recount that's accepted after the mistaken count undoes it" {
  with_server(() => {
    round = start_with_ten()
    sent = [7, 10].map(quantity => round.count_at(round.ann, quantity, "2026-01-20"))
    expect sent.map(each_count => booked(accept(each_count)))
      == ["loss of 3 on 2026-01-20", "recovery of 3 on 2026-01-20"]
    expect contradicted() == []
  })
}

test "a late collection contradicts an accepted count, until the office corrects its loss" {
  with_server(() => {
    round = start_with_ten()
    ann = round.ann
    accepted = accept(round.count_at(ann, 7, "2026-01-20"))
    expect accepted.json_at("contradicted") == "false"

    expect round.collect(ann, 3, "2026-01-15").status() == 201
    shown = office().get("/counts")
    expect shown.json_at("items.0.contradicted") == "true"
    expect shown.int_at("items.0.recorded") == 10
    expect contradicted() == [1] and ann.january_total() == 4830

    _ = correct(accepted.int_at("movement_id"), 0)
    expect contradicted() == [] and ann.january_total() == 3990
  })
}

test "a settlement contradicts an accepted count, until a later count is accepted" {
  with_server(() => {
    round = start_with_ten()
    ann = round.ann
    _ = accept(round.count_at(ann, 7, "2026-01-20"))
    id = ann.dispute(3, 7).int_at("id")
    expect contradicted() == []
    _ = settle(id, 7)
    expect contradicted() == [1]

    later = round.count_at(ann, 7, "2026-01-25")
    expect later.json_at("contradicted") == "false" and contradicted() == [1]
    expect booked(accept(later)) == "recovery of 3 on 2026-01-25" and contradicted() == []
  })
}

test "counts are listed by whether they're contradicted, with the other filters" {
  with_server(() => {
    round = start_with_ten()
    (ann, bo) = (round.ann, round.bo)
    _ = accept(round.count_at(ann, 10, "2026-01-20"))
    _ = accept(bo.count_own(0, "2026-01-20"))
    _ = round.count_at(ann, 3, "2026-01-21")
    _ = ann.pass_to(bo, 1, "2026-01-20")
    expect contradicted() == [1, 2] and count_ids(office(), "?contradicted=false") == [3]
    expect count_ids(office(), "?contradicted=true&customer_id={bo.id}") == [2]
    expect count_ids(office(), "?contradicted=true&status=open") == []
    for client in [ann.client, round.driver] {
      expect count_ids(client, "?contradicted=true") == [1]
    }

    next = office().get("/counts?contradicted=true&limit=1").text_at("next")
    expect count_ids(office(), "?contradicted=true&after={next}") == [2]
    expect office().get("/counts?contradicted=maybe").status() == 400
  })
}

test "a count that was open before the upgrade is stale if its day's drop was recorded after it" {
  old_rows: Sql = """
    insert into place (kind, name) values ('customer', 'Ann');
    insert into crate_type (name, value_cents) values ('Tray', 500);
    insert into terms values (3, 1, '2027-01-01', 7, 10, 300);
    with bought as (update crate_type set owned = 30),
      stocked as (insert into stock values (1, 1, 0), (3, 1, 30))
    insert into movement (kind, crate_type_id, day, from_id, to_id, quantity, recorded_by)
    values ('purchase', 1, '2027-01-01', null, 1, 30, 1), ('drop', 1, '2027-01-01', 1, 3, 10, 1),
      ('drop', 1, '2027-01-20', 1, 3, 20, 1);
    insert into crate_count (customer_id, crate_type_id, day, quantity, counted_by, counted_at)
    values (3, 1, '2027-01-20', 7, 1, now() - interval '1 minute'),
      (3, 1, '2027-01-20', 27, 1, now() + interval '1 minute')
    """
  test_db.run(main, database.Migrations.steps[..52], inserts: [old_rows], () => {
    expect conflict(office().post("/counts/1/acceptance", "")) == "stale_count"
    expect booked(office().post("/counts/2/acceptance", "")) == "loss of 3 on 2027-01-20"
  })
}

test "when a day's counts are accepted at once, the books end at the last one that was sent" {
  with_server(() => {
    round = start_with_ten()
    sent = [7, 10, 8].map(quantity => round.count_at(round.ann, quantity, "2026-01-20"))
    first = each(0..3)
    _ = simulate(only: [], () => tasks.map_index(3, i => accept(sent[(first + i) % 3])))
    expect whereabouts() == [500, 490, 8, 2]
  })
}

fn lost() -> Int { whereabouts()[3] }

// This knows none of the rules for counts. It knows which crates really went missing.
test "honest counts never bill more crates than went missing, whenever they're accepted" {
  with_server(() => {
    round = start_with_ten()
    (ann, bo) = (round.ann, round.bo)
    _ = round.drop(bo, 200, "2026-01-01")
    var rng = random.new(each(0..12)), sent = List<Reply>(), there = 10, missing = 0
    for step in 0..100 {
      (day, few) = ("2026-01-{10 + step / 5}", 1 + rng.below(3))
      match rng.below(11) {
        0 => if round.drop(ann, few, day).status() == 201 { there += few }
        1 => if bo.pass_to(ann, few, day).status() == 201 { there += few }
        2 => if few <= there and round.collect(ann, few, day).status() == 201 { there -= few }
        3 => if there > 0 {
          there -= 1
          missing += 1
        }
        4 => if lost() < missing { _ = ann.write_off(missing - lost(), day) }
        5..=7 => sent.push(round.count_at(ann, there, day))
        else => if not sent.is_empty() {
          _ = accept(sent[max(sent.size - few, 0)])
          expect lost() <= missing
        }
      }
    }

    _ = accept(round.count_at(ann, there, "2026-01-31"))
    expect lost() == missing
  })
}

// ## Waivers

test "a waiver shows on its own movement, stays through a correction and moves no crates" {
  with_server(() => {
    round = start_with_ten()
    (ann, loss) = (round.ann, round.lose_three())
    expect ann.write_off(1, "2026-01-20").json_at("fee_waived") == "false"
    before = ann.client.get("/movements/{loss}")
    expect before.json_at("fee_waived") == "false"

    waived = waive(loss)
    expect waived.status() == 200 and whereabouts() == [500, 490, 6, 4]
    expect waived.body == before.body.replace(`"fee_waived":false`, `"fee_waived":true`)
    expect ann.client.get("/movements/{loss}").body == waived.body
    list = ann.client.get("/movements")
    expect [0, 1, 2].map(i => list.json_at("items.{i}.fee_waived")) == ["false", "true", "false"]
    expect correct(loss, 0).json_at("fee_waived") == "true"
    expect conflict(waive(loss)) == "already_waived"
  })
}

test "only the office waives a fee, and only that of a loss at a customer" {
  with_server(() => {
    round = start_with_ten()
    (ann, loss) = (round.ann, round.lose_three())
    for client in [ann.client, round.bo.client, round.driver] {
      expect client.post("/movements/{loss}/waiver", "").status() == 403
    }

    one = crates(1, "2026-01-21")
    for other in [
      round.drop(ann, 1, "2026-01-21"),
      round.collect(ann, 1, "2026-01-21"),
      round.recover(ann, 1, "2026-01-21"),
      ann.pass_to(round.bo, 1, "2026-01-21"),
      office().post("/trucks/{round.van}/losses", one),
      office().post("/depot/losses", one),
      office().post("/depot/purchases", one),
    ] {
      expect conflict(waive(other.int_at("id"))) == "not_customer_loss"
    }

    expect waive(99).status() == 404
    expect not office().get("/movements").contains(`"fee_waived":true`)
  })
}

test "when clerks waive a fee at once, it's waived once" {
  with_server(() => {
    round = start_with_ten()
    loss = round.lose_three()
    replies = simulate(only: [], () => tasks.map_index(3, _ => waive(loss)))
    refused = replies.filter(reply => reply.status() != 200)
    expect refused.map(reply => conflict(reply)) == ["already_waived", "already_waived"]
    expect amounts(round.ann.preview("2026-01-31"), fee_fields) == [1200, 1200, 5040]
  })
}

const fee_fields: [Str] = ["loss_fees_cents", "waived_cents", "total_cents"]

test "a waived fee stays on the statement, and comes off its total on the day of the loss" {
  with_server(() => {
    round = start_with_ten()
    (ann, loss) = (round.ann, round.lose_three())
    expect amounts(ann.preview("2026-01-31"), fee_fields) == [1200, 0, 6240]
    expect waive(loss).status() == 200
    draft = ann.preview("2026-01-31")
    expect amounts(draft, ["held", "rent_cents", "deposits_cents", "forfeited_cents"])
      == [7, 2040, 3000, 900]
    expect amounts(draft, fee_fields) == [1200, 1200, 5040] and whereabouts() == [500, 490, 7, 3]
    expect ["2026-01-19", "2026-01-20"].map(day => ann.preview(day).int_at("lines.0.waived_cents"))
      == [0, 1200]
  })
}

test "a fee that's waived after it was billed is the next statement's correction, once" {
  with_server(() => {
    round = start_with_ten()
    (ann, loss) = (round.ann, round.lose_three(is_by_count: true))
    january = ann.bill("2026-01-31")
    expect amounts(january, fee_fields) == [1200, 0, 6240] and waive(loss).status() == 200
    expect ann.client.get("/customers/{ann.id}/statements/1").body == january.body

    fields = ["rent_cents", "waived_cents", "correction_cents", "total_cents"]
    expect amounts(ann.bill("2026-02-01"), fields) == [70, 0, -1200, -1130]
    expect amounts(ann.preview("2026-02-02"), fields) == [70, 0, 0, 70]
  })
}

test "a waiver is of its own loss's crates, each at the terms it arrived under" {
  with_server(() => {
    round = start_round_with_fees()
    ann = round.ann
    set_terms(ann, "2026-01-10", rent: 20, deposit: 100, loss_fee: 900)
    for day in ["2026-01-01", "2026-01-10"] { _ = round.drop(ann, 5, day) }
    _ = ann.write_off(3, "2026-01-20")
    _ = waive(ann.write_off(4, "2026-01-20").int_at("id"))
    draft = ann.preview("2026-01-31")
    expect amounts(draft, ["held", "rent_cents", "deposits_cents", "forfeited_cents"])
      == [3, 1620, 2000, 1700]
    expect amounts(draft, fee_fields) == [3800, 2600, 4820]
  })
}

test "a waiver follows its fee through a dispute, a settlement and a correction" {
  with_server(() => {
    round = start_with_ten()
    (ann, loss) = (round.ann, round.lose_three())
    _ = waive(loss)
    id = ann.dispute(loss, 1).int_at("id")
    draft = ann.preview("2026-01-31")
    expect draft.int_at("lines.0.disputed") == 2 and amounts(draft, fee_fields) == [400, 400, 5040]
    _ = settle(id, 2)
    expect amounts(ann.preview("2026-01-31"), fee_fields) == [800, 800, 5160]
    _ = correct(loss, 5)
    expect amounts(ann.preview("2026-01-31"), fee_fields) == [2000, 2000, 4800]
  })
}

test "a fee of 0 may be waived, and stays waived when the terms get one" {
  with_server(() => {
    round = start_with_ten()
    ann = round.ann
    set_terms(ann, "2026-01-01")
    expect waive(round.lose_three()).status() == 200
    expect amounts(ann.preview("2026-01-31"), fee_fields) == [0, 0, 5040]
    set_terms(ann, "2026-01-01", loss_fee: 400)
    expect amounts(ann.preview("2026-01-31"), fee_fields) == [1200, 1200, 5040]
  })
}

test "a recovered crate whose fee was waived earns back only its deposit" {
  with_server(() => {
    round = start_with_ten()
    (ann, loss) = (round.ann, round.lose_three())
    _ = waive(loss)
    _ = round.recover(ann, 3, "2026-01-25")
    _ = round.collect(ann, 10, "2026-01-25")

    // Every crate is back, so all that Ann owes is rent.
    draft = ann.preview("2026-01-31")
    expect amounts(draft, ["rent_cents", "recovered_cents"]) == [1550, 900]
    expect amounts(draft, fee_fields) == [1200, 1200, 1550]
  })
}

test "a fee that was credited on a recovery isn't given back again by a waiver" {
  with_server(() => {
    round = start_with_ten()
    (ann, loss) = (round.ann, round.lose_three())
    _ = round.recover(ann, 2, "2026-01-25")
    expect ann.bill("2026-01-31").int_at("lines.0.recovered_cents") == 2 * (400 + 300)
    _ = waive(loss)
    expect ann.preview("2026-02-01").int_at("lines.0.correction_cents") == -400
  })
}

// ## Writes that take nothing

test "a waiver, an acceptance or a rejection that names a quantity or a note is refused" {
  with_server(() => {
    round = start_with_ten()
    (ann, loss) = (round.ann, round.lose_three())
    expect office().post("/movements/{loss}/waiver", count(1)).status() == 400
    expect office().get("/movements/{loss}").json_at("fee_waived") == "false"
    expect ann.january_total() == 6240
    expect office().post("/movements/{loss}/waiver", "\{}").status() == 200
    expect ann.january_total() == 5040

    sent = round.count_at(ann, 2, "2026-01-25")
    expect office().post("/counts/1/acceptance", count(6)).status() == 400
    expect office().post("/counts/1/rejection", `{"note":"wrong"}`).status() == 400
    expect count_ids(office(), "?status=open") == [1]
    expect booked(accept(sent)) == "loss of 5 on 2026-01-25"
  })
}

// Everything that a waiver, an acceptance or a rejection could change.
fn counts_and_movements() -> List<Text> {
  ["/counts", "/movements"].map(path => copy office().get(path).body)
}

test "a write that takes nothing is refused with any body that says something, and only then" {
  with_server(() => {
    round = start_with_ten()
    loss = round.lose_three()
    _ = round.count_at(round.ann, 2, "2026-01-25")
    path = each("/movements/{loss}/waiver", "/counts/1/acceptance", "/counts/1/rejection")
    body_type: scenarios.BodyType = each(:json, :form, :text)

    before = counts_and_movements()
    for value in ["1", "null", "true", `""`, "[]", "\{}"] {
      for body in [
        "[{value}]",
        with_field("\{\"note\":{value}}", "quantity", 1),
        "\{\"\":{value}}",
        "\{}{value}",
        "quantity={value}",
      ] {
        expect office().post(path, body, body_type).status() == 400
        expect round.driver.post(path, body, body_type).status() == 403
      }

      if value != "\{}" { expect office().post(path, value, body_type).status() == 400 }
    }

    expect counts_and_movements() == before
    expect office().post(path, each("", "\{}", " \{ }\n"), body_type).status() == 200
    expect counts_and_movements() != before
  })
}

test "movements from before the database kept each day's end still count" {
  old_rows: Sql = """
    with tray as (insert into crate_type (name, value_cents, owned) values ('Tray', 500, 15))
    insert into stock values (1, 1, 7), (2, 1, 8);
    insert into movement (kind, crate_type_id, day, from_id, to_id, quantity, recorded_by)
    values ('loss', 1, '2027-01-10', 1, 2, 8, 1), ('purchase', 1, '2027-01-10', null, 1, 5, 1),
      ('purchase', 1, '2027-01-05', null, 1, 10, 1)
    """
  first_release = database.Migrations.steps[..19]
  test_db.run(main, first_release, inserts: [old_rows], () => {
    expect office().post("/depot/finds", crates(3, "2027-01-11")).status() == 201
    expect test_db.rows("select quantity from day_end order by place_id, day").flat_map(row => row)
      == ["10", "7", "10", "8", "5"]
  })
}
