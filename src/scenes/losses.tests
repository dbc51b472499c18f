// The fees on lost crates, and the credits for those that are recovered.
import /src/main { with_server }
import /src/scenes {
  add_shop, amounts, conflict, correct, crates, office, set_terms, settle, start_round,
  start_round_with_fees, start_with_ten, trips, whereabouts, with_field,
}

with main

test "a loss fee runs from 0 to 1,000,000, and is 0 if it's left out" {
  with_server(() => {
    path = "/customers/{start_round().ann.id}/terms"
    terms = `{"crate_type_id":1,"starts_on":"2027-01-01","free_days":5,"daily_rent_cents":1,"deposit_cents":1}`
    for cents in [0, 1_000_000] {
      saved = office().post(path, with_field(terms, "loss_fee_cents", cents))
      expect saved.int_at("loss_fee_cents") == cents
      expect office().get(path).json_at("items") == "[{saved.body}]"
    }

    for wrong in ["-1", "1000001", "1.5", `"2"`, "null"] {
      body = terms.replace(`"free_days"`, "\"loss_fee_cents\":{wrong},\"free_days\"")
      expect office().post(path, body).status() == 400
    }

    expect office().get(path).int_at("items.0.loss_fee_cents") == 1_000_000
    expect office().post(path, terms).int_at("loss_fee_cents") == 0
    expect office().get(path).int_at("items.0.loss_fee_cents") == 0
  })
}

test "a lost crate's fee is that of the terms it arrived under, and waits while it's disputed" {
  with_server(() => {
    round = start_round_with_fees()
    ann = round.ann
    set_terms(ann, "2026-01-10", rent: 20, deposit: 100, loss_fee: 900)
    for day in ["2026-01-01", "2026-01-10"] { _ = round.drop(ann, 5, day) }
    loss = ann.write_off(7, "2026-01-20").int_at("id")
    fields = ["forfeited_cents", "loss_fees_cents", "correction_cents"]
    expect amounts(ann.preview("2026-01-19"), fields) == [0, 0, 0]
    expect amounts(ann.preview("2026-01-20"), fields) == [1700, 3800, 0]

    id = ann.dispute(loss, 4).int_at("id")
    expect amounts(ann.bill("2026-01-31"), fields) == [1200, 1600, 0]
    _ = settle(id, 7)
    expect amounts(ann.preview("2026-02-01"), fields) == [0, 0, 400 + 2 * 900]
  })
}

test "crates that turn up can be collected, up to the customer's own losses" {
  with_server(() => {
    round = start_with_ten()
    (ann, loss) = (round.ann, round.lose_three(is_by_count: true))
    expect ann.bill("2026-01-31").int_at("total_cents") == 6240
    expect conflict(round.recover(ann, 1, "2026-01-19")) == "more_than_lost"
    for (shop, quantity) in [(ann, 4), (round.bo, 1), (add_shop("cy"), 1)] {
      expect conflict(round.recover(shop, quantity, "2026-02-10")) == "more_than_lost"
    }

    path = "/customers/{ann.id}/recoveries"
    expect ann.client.post(path, crates(2, "2026-02-10")).status() == 403
    expect office().post(path, crates(2, "2026-02-10", 9)).status() == 404

    recovery = round.recover(ann, 2, "2026-02-10")
    expect recovery.status() == 201 and recovery.text_at("kind") == "recovery"
    expect round.collect(ann, 9, "2026-02-10").status() == 201
    fields = ["rent_cents", "deposits_cents", "refunds_cents", "recovered_cents", "total_cents"]
    expect amounts(ann.preview("2026-02-28"), fields) == [630, 600, 2700, 1400, -2870]
    expect whereabouts() == [500, 499, 0, 1]
    expect conflict(correct(loss, 1)) == "more_than_lost"
  })
}

test "recoveries can't exceed losses on any day since, even if today they don't" {
  with_server(() => {
    round = start_with_ten()
    (ann, loss) = (round.ann, round.lose_three(is_by_count: true))
    _ = office().post("/depot/losses", crates(50, "2026-01-01"))
    recovery = round.recover(ann, 2, "2026-01-25").int_at("id")
    _ = ann.write_off(5, "2026-01-26")
    expect conflict(round.recover(ann, 2, "2026-01-20")) == "more_than_lost"
    expect conflict(correct(recovery, 4)) == "more_than_lost"
    expect conflict(correct(loss, 1)) == "more_than_lost"

    // As for a drop, a claim has no limit.
    id = ann.dispute(recovery, 100_000).int_at("id")
    expect conflict(settle(id, 4)) == "more_than_lost" and settle(id, 3).status() == 200
  })
}

test "recovered crates are their day's oldest, and have no free days" {
  with_server(() => {
    round = start_with_ten()
    ann = round.ann
    _ = round.lose_three(is_by_count: true)
    _ = round.collect(ann, 7, "2026-01-21")
    _ = round.drop(ann, 5, "2027-03-01")
    recovery = round.recover(ann, 2, "2027-03-01").int_at("id")
    collection = round.collect(ann, 1, "2027-03-01").int_at("id")

    stays = ann.client.get("/customers/{ann.id}/stays?from=2027-03-01")
    expect stays.int_at("items.0.arrival_id") == recovery
    expect stays.int_at("items.0.departure_id") == collection
    expect trips() == [("ann", 700)]
    expect office().get("/collection-list").int_at("items.0.overdue_crates") == 1
  })
}

test "recovered crates earn back what the earliest lost ones cost" {
  with_server(() => {
    round = start_round_with_fees()
    ann = round.ann
    _ = round.drop(ann, 5, "2026-01-01")
    set_terms(ann, "2026-01-10", rent: 20, deposit: 100, loss_fee: 900)
    _ = round.drop(ann, 5, "2026-01-10")
    _ = ann.write_off(7, "2026-01-20")
    recovery = round.recover(ann, 6, "2026-01-25").int_at("id")
    draft = ann.preview("2026-01-31")
    expect amounts(draft, ["held", "rent_cents", "deposits_cents", "forfeited_cents"])
      == [9, 2460, 2600, 1700]
    expect amounts(draft, ["loss_fees_cents", "recovered_cents", "total_cents"])
      == [3800, 4500, 4360]

    _ = ann.dispute(recovery, 2)
    expect amounts(ann.preview("2026-01-31"), ["held", "disputed", "recovered_cents"])
      == [5, 4, 1400]
  })
}

test "the disputed part of a loss brings no fee, and no credit if it's recovered" {
  with_server(() => {
    round = start_with_ten()
    ann = round.ann
    id = ann.dispute(round.lose_three(is_by_count: true), 1).int_at("id")
    fields = ["disputed", "rent_cents", "forfeited_cents", "loss_fees_cents", "total_cents"]
    expect amounts(ann.preview("2026-01-31"), fields) == [2, 2040, 300, 400, 5440]

    _ = round.recover(ann, 3, "2026-01-25")
    issued = ann.bill("2026-01-31")
    expect amounts(issued, fields) == [2, 2250, 300, 400, 5850]
    expect amounts(issued, ["deposits_cents", "recovered_cents"]) == [3900, 700]

    expect conflict(settle(id, 1)) == "more_than_lost"
    expect office().get("/disputes").text_at("items.0.status") == "open"
    expect settle(id, 3).status() == 200
    expect ann.preview("2026-02-01").int_at("lines.0.correction_cents") == -600
  })
}
