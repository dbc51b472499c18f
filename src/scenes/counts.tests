// Sending, listing and closing counts.
import tasks
import /src/main { with_server }
import /src/scenes {
  Shop, accept, add_driver, add_shop, amounts, booked, conflict, correct, count_ids, crates, office,
  reject, settle, start_round_with_fees, start_with_ten, trips, whereabouts,
}

with main

test "an open count follows the books, and changes no stock and no bill" {
  with_server(() => {
    round = start_with_ten()
    ann = round.ann
    draft = ann.preview("2026-01-31")
    sent = round.count_at(ann, 7, "2026-01-20")
    expect sent.status() == 201 and sent.text_at("status") == "open"
    expect sent.int_at("recorded") == 10 and whereabouts() == [500, 490, 10, 0]
    expect ann.preview("2026-01-31").body == draft.body and trips() == [("ann", 7000)]
    expect amounts(draft, ["rent_cents", "total_cents"]) == [2400, 5400]

    for day in ["2026-01-19", "2026-01-20", "2026-01-21"] { _ = round.collect(ann, 1, day) }
    _ = ann.dispute(3, 5)
    expect office().get("/counts").int_at("items.0.recorded") == 8
  })
}

test "a count needs a real customer, type, day and quantity, but no crates or terms" {
  with_server(() => {
    (round, cy) = (start_round_with_fees(), add_shop("cy"))
    path = "/customers/{cy.id}/counts"
    expect office().post(path, crates(1, "2026-01-01", 9)).status() == 404
    expect round.driver.post("/customers/{round.van}/counts", crates(1, "2026-01-01")).status()
      == 404
    for (quantity, day) in [
      (-1, "2026-01-01"),
      (100_001, "2026-01-01"),
      (1, "2027-03-02"),
      (1, "1999-12-31"),
    ] {
      expect cy.count_own(quantity, day).status() == 400
    }

    sent = office().post(path, `{"crate_type_id":1,"quantity":0}`)
    expect sent.text_at("day") == "2027-03-01" and sent.int_at("recorded") == 0
  })
}

test "the office sees all counts, a customer those of their crates, and a driver those they sent" {
  with_server(() => {
    (round, eve) = (start_round_with_fees(), add_driver("eve"))
    (ann, bo) = (round.ann, round.bo)
    expect Shop { id: ann.id, client: bo.client }.count_own(7, "2026-01-20").status() == 404
    by_driver = round.count_at(ann, 7, "2026-01-20").int_at("id")
    for query in ["", "?customer_id={ann.id}", "?status=open"] {
      for client in [round.driver, ann.client, office()] {
        expect count_ids(client, query) == [by_driver]
      }

      for client in [bo.client, eve] { expect count_ids(client, query) == [] }
    }

    (by_ann, by_bo) =
      (ann.count_own(6, "2026-01-20").int_at("id"), bo.count_own(0, "2026-01-20").int_at("id"))
    expect count_ids(round.driver) == [by_driver] and count_ids(ann.client) == [by_driver, by_ann]
    expect count_ids(office(), "?customer_id={bo.id}") == [by_bo]
    expect count_ids(office(), "?status=accepted") == []
    expect count_ids(office(), "?after={office().get("/counts?limit=2").text_at("next")}")
      == [by_bo]
  })
}

test "only the office closes a count, once, and accepting it bills the missing crates" {
  with_server(() => {
    round = start_with_ten()
    ann = round.ann
    sent = round.count_at(ann, 7, "2026-01-20")
    for action in ["acceptance", "rejection"] {
      expect office().post("/counts/9/{action}", "").status() == 404
      for client in [ann.client, round.driver] {
        expect client.post("/counts/1/{action}", "").status() == 403
      }
    }

    accepted = accept(sent)
    expect accepted.status() == 200 and accepted.text_at("status") == "accepted"
    expect booked(accepted) == "loss of 3 on 2026-01-20" and accepted.int_at("recorded") == 10
    draft = ann.preview("2026-01-31")
    expect amounts(draft, ["held", "rent_cents", "deposits_cents"]) == [7, 2040, 3000]
    expect amounts(draft, ["forfeited_cents", "loss_fees_cents", "total_cents"])
      == [900, 1200, 6240]
    for again in [accept(sent), reject(sent)] { expect conflict(again) == "already_closed" }

    // Later entries change neither the count nor its movement, though they can contradict it.
    expect round.collect(ann, 3, "2026-01-15").status() == 201
    flagged = accepted.body.replace(`"contradicted":false`, `"contradicted":true`)
    expect office().get("/counts?status=accepted").json_at("items") == "[{flagged}]"
    expect booked(accepted) == "loss of 3 on 2026-01-20"
  })
}

test "a count is accepted against the books as they stand, unless a later day's was" {
  with_server(() => {
    round = start_with_ten()
    ann = round.ann
    sent = ann.count_own(7, "2026-01-20")
    _ = round.collect(ann, 3, "2026-01-15")
    expect ann.client.get("/counts").int_at("items.0.recorded") == 7
    agreed = accept(sent)
    expect agreed.status() == 200 and not agreed.body.contains("movement_id")

    earlier = ann.count_own(5, "2026-01-19")
    expect conflict(accept(earlier)) == "later_count"
    expect conflict(accept(ann.count_own(50, "2026-01-19"))) == "later_count"
    rejected = reject(earlier)
    expect rejected.status() == 200 and rejected.text_at("status") == "rejected"
    expect conflict(accept(earlier)) == "already_closed" and whereabouts() == [500, 493, 7, 0]
    expect booked(accept(ann.count_own(0, "2026-01-20"))) == "loss of 7 on 2026-01-20"

    _ = round.drop(ann, 4, "2026-01-02")
    expect office().get("/counts?status=rejected").int_at("items.0.recorded") == 7
  })
}

test "a later count stops an earlier one, even for a customer who has never had crates" {
  with_server(() => {
    bo = start_round_with_fees().bo
    earlier = bo.count_own(0, "2026-01-19")
    expect accept(bo.count_own(0, "2026-01-20")).json_at("contradicted") == "false"
    expect conflict(accept(earlier)) == "later_count"
  })
}

test "a surplus is a recovery, and its count stays open if that's refused" {
  with_server(() => {
    round = start_with_ten()
    _ = round.lose_three(is_by_count: true)
    expect conflict(accept(round.count_at(round.ann, 11, "2026-01-25"))) == "more_than_lost"
    expect booked(accept(round.count_at(round.ann, 9, "2026-01-25")))
      == "recovery of 2 on 2026-01-25"
    expect count_ids(office(), "?status=open") == [2]
  })
}

test "crates that were found at the depot refund nothing, and can't be recovered too" {
  with_server(() => {
    round = start_with_ten()
    _ = round.lose_three(is_by_count: true)
    expect office().post("/depot/finds", crates(3, "2026-01-22")).status() == 201
    expect conflict(accept(round.count_at(round.ann, 9, "2026-01-25"))) == "not_enough_crates"
    expect count_ids(office(), "?status=open") == [2]
    expect round.ann.preview("2026-01-31").int_at("total_cents") == 6240
  })
}

test "a shortfall that's too large for one movement is refused as that would be" {
  with_server(() => {
    round = start_round_with_fees()
    ann = round.ann
    for path in ["/depot/purchases", "/trucks/3/loads"] {
      _ = office().post(path, crates(100_000, "2026-01-01"))
    }

    drops = [100_000, 1].map(quantity => round.drop(ann, quantity, "2026-01-01").int_at("id"))
    sent = ann.count_own(0, "2026-01-20")
    expect sent.int_at("recorded") == 100_001
    id = ann.dispute(drops[1], 0).int_at("id")
    expect conflict(accept(sent)) == "open_dispute" and settle(id, 1).status() == 200
    expect accept(sent).status() == 400 and ann.write_off(100_001, "2026-01-20").status() == 400
    _ = ann.write_off(1, "2026-01-20")
    expect booked(accept(sent)) == "loss of 100000 on 2026-01-20"
  })
}

test "a count waits until the dispute over an earlier drop is settled" {
  with_server(() => {
    round = start_round_with_fees()
    ann = round.ann
    id = ann.dispute(round.drop(ann, 10, "2026-01-01").int_at("id"), 7).int_at("id")
    sent = round.count_at(ann, 7, "2026-01-20")
    expect conflict(accept(sent)) == "open_dispute" and count_ids(office(), "?status=open") == [1]
    expect whereabouts() == [500, 490, 10, 0]

    _ = settle(id, 7)
    accepted = accept(sent)
    expect accepted.status() == 200 and not accepted.body.contains("movement_id")
    expect amounts(ann.preview("2026-01-31"), ["held", "loss_fees_cents", "total_cents"])
      == [7, 0, 3780]
  })
}

test "a disputed transfer holds up both customers' counts from its day on, unless they agree" {
  with_server(() => {
    round = start_with_ten()
    (ann, bo) = (round.ann, round.bo)
    _ = bo.dispute(ann.pass_to(bo, 4, "2026-01-20").int_at("id"), 2)
    for quantity in [5, 7] {
      expect conflict(accept(round.count_at(ann, quantity, "2026-01-20"))) == "open_dispute"
    }

    expect booked(accept(round.count_at(ann, 9, "2026-01-19"))) == "loss of 1 on 2026-01-19"
    agreed = accept(round.count_at(ann, 5, "2026-01-20"))
    expect agreed.status() == 200 and not agreed.body.contains("movement_id")
    at_bo = round.count_at(bo, 8, "2026-01-20")
    expect conflict(accept(at_bo)) == "open_dispute" and reject(at_bo).status() == 200
  })
}

test "a count hears of a later count before an open dispute, even one that a correction has met" {
  with_server(() => {
    round = start_round_with_fees()
    ann = round.ann
    drop = round.drop(ann, 10, "2026-01-01").int_at("id")
    expect ann.dispute(drop, 7).status() == 201 and correct(drop, 7).status() == 200
    expect accept(round.count_at(ann, 7, "2026-01-20")).status() == 200
    expect conflict(accept(round.count_at(ann, 5, "2026-01-19"))) == "later_count"
    expect conflict(accept(round.count_at(ann, 5, "2026-01-20"))) == "open_dispute"
  })
}

test "when clerks close counts at once, each closes once and the shortfall is booked once" {
  with_server(() => {
    round = start_with_ten()
    sent = [0, 1].map(_ => round.count_at(round.ann, 7, "2026-01-20"))
    statuses = simulate(only: [], () => tasks.map_index(4, i => match i {
      0 | 1 => accept(sent[0]).status()
      2 => reject(sent[0]).status()
      else => accept(sent[1]).status()
    }))

    expect statuses[..3].sorted() == [200, 409, 409] and statuses[3] == 200
    expect whereabouts() == [500, 490, 7, 3]
    expect round.ann.client.get("/movements").int_at("items.size") == 2
  })
}
