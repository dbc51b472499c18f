// Opening and settling disputes, what they leave off a bill, and how much may be claimed.
import random
import tasks
import /src/main { with_server }
import /src/scenes {
  Shop, conflict, correct, office, quantity_body, set_terms, settle, start_round, whereabouts,
  with_field,
}

with main

test "a customer disputes their own count once, and only the office settles it" {
  with_server(() => {
    round = start_round()
    (ann, bo) = (round.ann, round.bo)
    drop = round.drop(ann, 10, "2027-01-04").int_at("id")
    expect bo.dispute(drop, 7).status() == 404 and ann.dispute(drop, 10).status() == 409
    for_bo = with_field(quantity_body(7), "movement_id", drop)
    expect office().post("/customers/{bo.id}/disputes", for_bo).status() == 404

    id = ann.dispute(drop, 7).int_at("id")
    expect ann.dispute(drop, 6).status() == 409 and whereabouts() == [500, 490, 10, 0]
    expect office().get("/disputes?status=open").int_at("items.size") == 1
    expect bo.client.get("/disputes").int_at("items.size") == 0
    for client in [ann.client, round.driver] {
      expect client.post("/disputes/{id}/settlement", quantity_body(7)).status() == 403
    }

    expect settle(id, 8).text_at("status") == "settled" and whereabouts() == [500, 492, 8, 0]
    expect settle(id, 7).status() == 409 and ann.dispute(drop, 7).status() == 409

    // A new count is a new question.
    _ = correct(drop, 9)
    expect ann.dispute(drop, 7).status() == 201
  })
}

test "a settlement that would leave the customer short is refused, and the dispute stays open" {
  with_server(() => {
    round = start_round()
    drop = round.drop(round.ann, 10, "2027-01-04").int_at("id")
    id = round.ann.dispute(drop, 7).int_at("id")
    collection = round.collect(round.ann, 10, "2027-01-20").int_at("id")
    expect settle(id, 7).status() == 409
    expect correct(collection, 7).status() == 200 and settle(id, 7).status() == 200
  })
}

test "when two clerks settle a dispute at once, one count stands" {
  with_server(() => {
    round = start_round()
    drop = round.drop(round.ann, 10, "2027-01-04").int_at("id")
    id = round.ann.dispute(drop, 7).int_at("id")
    statuses = tasks.map_index(2, i => settle(id, 7 + i).status())
    expect statuses.sorted() == [200, 409]
    held = if statuses[0] == 200 { 7 } else { 8 }
    expect whereabouts() == [500, 500 - held, held, 0]
  })
}

test "a disputed drop is left off the bill until it's settled, and the rest is billed" {
  with_server(() => {
    round = start_round()
    ann = round.ann
    id = ann.dispute(round.drop(ann, 10, "2027-01-01").int_at("id"), 7).int_at("id")
    january = ann.bill("2027-01-31")
    expect january.int_at("lines.0.held") == 7 and january.int_at("lines.0.disputed") == 3
    expect january.int_at("total_cents") == 7 * (300 + 24 * 10)

    _ = settle(id, 9)
    february = ann.bill("2027-02-28")
    expect february.int_at("lines.0.disputed") == 0
    expect february.int_at("lines.0.correction_cents") == 2 * (300 + 24 * 10)
    expect february.int_at("lines.0.rent_cents") == 9 * 28 * 10
  })
}

test "crates that a customer says were collected earn no rent, and get no refund yet" {
  with_server(() => {
    round = start_round()
    ann = round.ann
    _ = round.drop(ann, 10, "2027-01-01")
    _ = ann.dispute(round.collect(ann, 5, "2027-01-08").int_at("id"), 8)
    draft = ann.preview("2027-01-31")
    expect draft.int_at("lines.0.rent_cents") == 2 * 24 * 10
    expect draft.int_at("lines.0.refunds_cents") == 5 * 300

    // All ten are back now, whoever was right.
    _ = round.collect(ann, 5, "2027-02-01")
    expect ann.preview("2027-02-28").int_at("total_cents") == 2 * 24 * 10
  })
}

test "the disputed part of a transfer is on neither customer's bill" {
  with_server(() => {
    round = start_round()
    (ann, bo) = (round.ann, round.bo)
    for shop in [ann, bo] { set_terms(shop, free_days: 0, deposit: 0) }
    _ = round.drop(ann, 10, "2027-01-01")
    transfer = ann.pass_to(bo, 6, "2027-01-01").int_at("id")
    daily_rents = [ann, bo].map(shop => shop.preview("2027-01-01").int_at("total_cents"))
    expect daily_rents == [40, 60]

    (by_bo, by_ann) = (bo.dispute(transfer, 4).int_at("id"), ann.dispute(transfer, 7).int_at("id"))
    expect [ann, bo].map(shop => shop.preview("2027-01-01").int_at("total_cents")) == [30, 40]
    _ = settle(by_bo, 5)
    expect [ann, bo].map(shop => shop.preview("2027-01-01").int_at("total_cents")) == [30, 50]
    _ = settle(by_ann, 5)
    expect [ann, bo].map(shop => shop.preview("2027-01-01").int_at("total_cents")) == [50, 50]
  })
}

test "a dispute over days that were billed is credited on the next statement" {
  with_server(() => {
    round = start_round()
    drop = round.drop(round.ann, 10, "2027-01-01").int_at("id")
    billed = round.ann.bill("2027-01-31").int_at("total_cents")
    _ = round.ann.dispute(drop, 0)
    expect round.ann.bill("2027-02-28").int_at("total_cents") == -billed
  })
}

test "the receiver of a transfer may only claim fewer than are recorded" {
  with_server(() => {
    round = start_round()
    transfer = round.pass_one_of_fifty()
    for client in [round.bo.client, office()] {
      bo = Shop { id: round.bo.id, client }
      expect conflict(bo.dispute(transfer, 100_000)) == "more_than_recorded"
      expect conflict(bo.dispute(transfer, 2)) == "more_than_recorded"
      expect conflict(bo.dispute(transfer, 1)) == "same_count"
    }

    draft = round.ann.preview("2027-01-31")
    expect draft.int_at("lines.0.rent_cents") == 11_760 and draft.int_at("lines.0.disputed") == 0

    // The older refusals come first, and the office may settle at more.
    id = round.bo.dispute(transfer, 0).int_at("id")
    expect conflict(round.bo.dispute(transfer, 2)) == "already_disputed"
    expect settle(id, 3).status() == 200
    expect conflict(round.bo.dispute(transfer, 4)) == "already_settled"
  })
}

test "a customer can't claim that more crates left than they had that day" {
  with_server(() => {
    round = start_round()
    ann = round.ann
    _ = round.drop(ann, 50, "2027-01-01")
    collection = round.collect(ann, 1, "2027-01-02").int_at("id")
    drop = round.drop(ann, 20, "2027-01-03").int_at("id")
    for client in [ann.client, office()] {
      expect conflict(Shop { id: ann.id, client }.dispute(collection, 51)) == "not_enough_crates"
    }

    expect ann.dispute(collection, 50).status() == 201
    draft = ann.preview("2027-01-31")
    expect ["held", "disputed", "rent_cents"].map(field => draft.int_at("lines.0.{field}"))
      == [20, 49, 4400]
    expect conflict(ann.dispute(collection, 51)) == "already_disputed"
    expect ann.dispute(drop, 500).status() == 201
  })
}

test "what left on later days doesn't lower what the giver of a transfer may claim" {
  with_server(() => {
    round = start_round()
    transfer = round.pass_one_of_fifty()
    _ = round.collect(round.ann, 9, "2027-01-02")
    _ = round.collect(round.ann, 40, "2027-01-03")
    expect conflict(round.ann.dispute(transfer, 42)) == "not_enough_crates"
    expect round.ann.dispute(transfer, 41).status() == 201
  })
}

// How many of a customer's crates earn rent on the last day of January.
fn Shop.on_rent(self) -> Int {
  stays = @client.get("/customers/{@id}/stays?from=2027-01-31&through=2027-01-31")
  List
    .filled_by(stays.int_at("items.size"), i => {
      stays.int_at("items.{i}.quantity") * stays.int_at("items.{i}.rent_days")
    })
    .sum()
}

test "no claim takes more of another's crates off rent than were ever recorded as passing" {
  with_server(() => {
    round = start_round()
    shops = [round.ann, round.bo]
    for shop in shops { _ = round.drop(shop, 200, "2027-01-01") }

    var rng = random.new(each(0..4))
    for _ in 0..10 {
      (giver, by) = (rng.below(2), rng.below(2))
      (recorded, corrected) = (1 + rng.below(5), rng.below(6))
      day = "2027-01-{(1 + rng.below(31)).zero_pad(2)}"
      transfer = shops[giver].pass_to(shops[1 - giver], recorded, day).int_at("id")

      other = shops[1 - by]
      before = other.on_rent()
      claimed = [rng.below(7), rng.below(30), 100_000][rng.below(3)]
      opened = shops[by].dispute(transfer, claimed)
      expect before - other.on_rent() <= recorded
      if opened.status() != 201 { continue }

      // That still holds if the count is corrected while the dispute is open.
      expect correct(transfer, corrected).status() == 200
      in_dispute = other.on_rent()
      expect settle(opened.int_at("id"), corrected).status() == 200
      expect other.on_rent() - in_dispute <= max(recorded, corrected)
    }
  })
}
