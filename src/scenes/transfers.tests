// Crates that one customer passes to another: who may report that, and the free days they get.
import random
import tasks
import /src/main { with_server }
import /src/scenes { Round, add_shop, conflict, crates, office, set_terms, start_round, with_field }

with main

test "only the customer or the office reports a transfer" {
  with_server(() => {
    round = start_round()
    _ = round.drop(round.ann, 5, "2027-01-04")
    path = "/customers/{round.ann.id}/transfers"
    body = with_field(crates(1, "2027-01-05"), "to_customer_id", round.bo.id)
    expect round.bo.client.post(path, body).status() == 404
    expect round.driver.post(path, body).status() == 403
    expect office().post(path, body).status() == 201
  })
}

test "only the receiver pays for the day of a transfer, even one that's reported late" {
  with_server(() => {
    round = start_round()
    (ann, bo) = (round.ann, round.bo)
    for shop in [ann, bo] { set_terms(shop, free_days: 0, deposit: 0) }
    _ = round.drop(ann, 1, "2027-01-01")
    january = ann.bill("2027-01-31")
    expect january.int_at("total_cents") == 310

    _ = ann.pass_by_office(bo, 1, "2027-01-11")
    expect bo.bill("2027-01-31").int_at("total_cents") == 210
    expect ann.bill("2027-02-28").int_at("lines.0.correction_cents") == -210
    expect office().get("/customers/{ann.id}/statements/1").body == january.body
  })
}

test "a customer can't report a transfer on a day that they were billed for" {
  with_server(() => {
    (round, cy) = (start_round(), add_shop("cy"))
    (ann, bo) = (round.ann, round.bo)
    _ = round.drop(ann, 10, "2027-01-01")
    expect ann.bill("2027-01-31").int_at("lines.0.rent_cents") == 2400
    for day in ["2026-12-31", "2027-01-02", "2027-01-31"] {
      // Ann doesn't have eleven, and Cy has no terms.
      for reply in [ann.pass_to(bo, 10, day), ann.pass_to(bo, 11, day), ann.pass_to(cy, 10, day)] {
        expect conflict(reply) == "already_billed"
      }
    }

    no_such_type = with_field(crates(1, "2027-01-02", 9), "to_customer_id", bo.id)
    expect ann.client.post("/customers/{ann.id}/transfers", no_such_type).status() == 404
    expect ann.client.get("/movements").int_at("items.size") == 1
    expect ann.pass_to(bo, 10, "2027-02-01").status() == 201
  })
}

test "the office may record a transfer on a billed day" {
  with_server(() => {
    round = start_round()
    (ann, bo) = (round.ann, round.bo)
    _ = round.drop(ann, 10, "2027-01-01")
    _ = ann.bill("2027-01-31")
    expect ann.pass_by_office(bo, 10, "2027-01-02").status() == 201
    expect bo.preview("2027-01-31").int_at("lines.0.rent_cents") == 2300
    expect ann.preview("2027-02-01").int_at("lines.0.correction_cents") == -5400
  })
}

test "the receiver's statements don't stop a transfer" {
  with_server(() => {
    round = start_round()
    _ = round.drop(round.ann, 10, "2027-01-01")
    expect round.bo.bill("2027-01-31").status() == 201
    expect round.ann.pass_to(round.bo, 10, "2027-01-02").status() == 201
  })
}

test "a transfer that's sent while a statement is being issued is either on it or refused" {
  has_head_start = each(false, true)  // Without one, the transfer loses the race.
  with_server(() => {
    round = start_round()
    _ = round.drop(round.ann, 10, "2027-01-01")
    (issued, passed) = simulate(
      only: [],
      () => tasks.all(
        () => {
          if has_head_start { _ = tasks.sleep(1s) }
          round.ann.bill("2027-01-31")
        },
        () => round.ann.pass_to(round.bo, 10, "2027-01-02"),
      ),
    )

    if passed.status() == 201 {
      expect issued.int_at("lines.0.rent_cents") == 0
    } else {
      expect conflict(passed) == "already_billed" and issued.int_at("lines.0.rent_cents") == 2400
    }
  })
}

fn Round.january_rents(self) -> List<Int> {
  [@ann, @bo].map(shop => shop.preview("2027-01-31").int_at("lines.0.rent_cents"))
}

test "passing crates back and forth avoids no rent once transfers get no free days" {
  with_server(() => {
    round = start_round()
    (ann, bo) = (round.ann, round.bo)
    _ = round.drop(ann, 10, "2027-01-01")
    for (there, back) in [("2027-01-08", "2027-01-15"), ("2027-01-22", "2027-01-29")] {
      expect ann.pass_to(bo, 10, there).status() == 201
      expect bo.pass_to(ann, 10, back).status() == 201
    }

    expect round.january_rents() == [0, 0]
    for shop in [ann, bo] { set_terms(shop, transfer_free_days: 0) }
    expect round.january_rents() == [1000, 1400]
  })
}

test "where transfers get no free days, no way of passing crates around lowers the rent" {
  with_server(() => {
    round = start_round()
    shops = [round.ann, round.bo]
    for shop in shops { set_terms(shop, transfer_free_days: 0) }

    var rng = random.new(each(0..4))
    for at in 0..6 {
      _ = round.drop(shops[at % 2], 5, "2027-01-{(1 + rng.below(12)).zero_pad(2)}")
    }

    unmoved = round.january_rents().sum()
    var passed = 0
    for _ in 0..20 {
      (giver, day) = (rng.below(2), "2027-01-{(1 + rng.below(31)).zero_pad(2)}")
      if shops[giver].pass_to(shops[1 - giver], 1 + rng.below(8), day).status() == 201 {
        passed += 1
      }

      expect round.january_rents().sum() >= unmoved
    }

    expect passed >= 5
  })
}

test "a transfer's free days run from none to a drop's, which they are if they're left out" {
  with_server(() => {
    path = "/customers/{start_round().ann.id}/terms"
    expect office().get(path).int_at("items.0.transfer_free_days") == 7

    terms = `{"crate_type_id":1,"starts_on":"2027-01-01","free_days":5,"daily_rent_cents":1,"deposit_cents":1}`
    for days in [5, 0, 2] {
      saved = office().post(path, with_field(terms, "transfer_free_days", days))
      expect saved.int_at("transfer_free_days") == days
      expect office().get(path).json_at("items") == "[{saved.body}]"
    }

    for wrong in ["6", "-1", "1.5", `"2"`, "null"] {
      body = terms.replace(`"free_days"`, "\"transfer_free_days\":{wrong},\"free_days\"")
      expect office().post(path, body).status() == 400
    }

    expect office().get(path).int_at("items.0.transfer_free_days") == 2
    expect office().post(path, terms).int_at("transfer_free_days") == 5
    expect office().get(path).int_at("items.0.transfer_free_days") == 5
  })
}

test "a day's transfers count as older than its drops" {
  with_server(() => {
    round = start_round()
    (ann, bo) = (round.ann, round.bo)
    set_terms(bo, transfer_free_days: 0)
    _ = round.drop(ann, 10, "2027-01-01")
    _ = round.drop(bo, 5, "2027-01-10")
    transfer = ann.pass_to(bo, 4, "2027-01-10").int_at("id")
    collection = round.collect(bo, 4, "2027-01-12").int_at("id")

    stays = bo.client.get("/customers/{bo.id}/stays?from=2027-01-01")
    fields = ["arrival_id", "departure_id", "quantity", "rent_days", "rent_cents"]
    expect fields.map(field => stays.int_at("items.0.{field}")) == [transfer, collection, 4, 2, 80]
    expect bo.preview("2027-01-31").int_at("lines.0.rent_cents") == 830
  })
}
