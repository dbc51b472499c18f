// Recording movements, and correcting them.
import tasks
import /src/main { with_server }
import /src/scenes {
  add_crate_type, add_driver, add_named, add_shop, conflict, correct, crates, office, quantity_body,
  set_terms, start_round, start_with_ten, whereabouts,
}

with main

test "crates are bought, loaded, lost and found, and always add up" {
  with_server(() => {
    (_, van, driver) = (add_crate_type("Tray"), add_named("/trucks", "Van"), add_driver("dan"))
    expect office().post("/depot/purchases", crates(100, "2027-01-01")).status() == 201
    expect driver.post("/trucks/{van}/loads", crates(40, "2027-01-02")).status() == 201
    expect driver.post("/trucks/{van}/unloads", crates(10, "2027-01-02")).status() == 201
    expect office().post("/trucks/{van}/losses", crates(3, "2027-01-03")).status() == 201
    expect office().post("/depot/losses", crates(2, "2027-01-03")).status() == 201
    expect office().post("/depot/finds", crates(6, "2027-01-04")).status() == 409
    expect office().post("/depot/finds", crates(1, "2027-01-04")).status() == 201
    expect whereabouts() == [69, 27, 0, 4]
    expect office().get("/stock").int_at("items.0.owned") == 100
    expect driver.get("/trucks/{van}/crates").json_at("items")
      == `[{"crate_type_id":1,"quantity":27}]`
    expect driver.get("/movements").int_at("items.size") == 2
    expect office().get("/movements?place_id={van}").int_at("items.size") == 3
  })
}

test "a late entry can't leave a place short on any day since" {
  with_server(() => {
    (_, van) = (add_crate_type("Tray"), add_named("/trucks", "Van"))
    _ = office().post("/depot/purchases", crates(10, "2027-01-05"))
    _ = office().post("/trucks/{van}/loads", crates(8, "2027-01-10"))
    _ = office().post("/trucks/{van}/unloads", crates(8, "2027-01-11"))
    expect office().post("/depot/losses", crates(1, "2027-01-04")).status() == 409
    expect office().post("/depot/losses", crates(3, "2027-01-05")).status() == 409
    expect office().post("/depot/losses", crates(2, "2027-01-05")).status() == 201
    expect whereabouts() == [8, 0, 0, 2]
  })
}

test "a movement needs a real type, truck, day and quantity" {
  with_server(() => {
    _ = add_crate_type("Tray")
    expect office().post("/depot/purchases", crates(1, "2027-01-01", 9)).status() == 404
    expect office().post("/trucks/2/loads", crates(1, "2027-01-01")).status() == 404
    for body in [crates(0, "2027-01-01"), crates(1, "2027-03-02"), crates(1, "0027-01-01")] {
      expect office().post("/depot/purchases", body).status() == 400
    }
  })
}

test "crates are dropped off, passed on, collected and written off" {
  with_server(() => {
    round = start_round()
    (ann, bo) = (round.ann, round.bo)
    expect round.drop(ann, 501, "2027-01-04").status() == 409
    expect round.drop(ann, 20, "2027-01-04").status() == 201
    expect ann.pass_to(bo, 21, "2027-01-05").status() == 409
    expect ann.pass_to(ann, 1, "2027-01-05").status() == 400
    expect ann.pass_to(bo, 8, "2027-01-05").status() == 201
    expect round.collect(bo, 1, "2027-01-04").status() == 409
    expect round.collect(bo, 5, "2027-01-06").status() == 201
    expect office().post("/customers/{bo.id}/losses", crates(1, "2027-01-07")).status() == 201
    expect whereabouts() == [500, 485, 14, 1]
    expect ann.client.get("/customers/{ann.id}/crates").int_at("items.0.quantity") == 12
    expect bo.client.get("/customers/{bo.id}/crates").int_at("items.0.quantity") == 2
    expect ann.client.get("/movements").int_at("items.size") == 2
    expect bo.client.get("/movements").int_at("items.size") == 3
  })
}

test "nobody receives crates without terms for that day" {
  with_server(() => {
    (round, cy) = (start_round(), add_shop("cy"))
    _ = round.drop(round.ann, 5, "2027-01-04")
    expect round.drop(cy, 5, "2027-01-04").status() == 409
    set_terms(cy, "2027-01-05")
    expect round.ann.pass_to(cy, 6, "2027-01-04").text_at("code") == "not_enough_crates"
    refused = round.ann.pass_to(cy, 5, "2027-01-04")
    expect refused.status() == 409 and refused.text_at("code") == "no_terms"
    expect round.ann.pass_to(cy, 5, "2027-01-05").status() == 201
    expect whereabouts() == [500, 495, 5, 0]

    set_terms(cy, "2027-01-05", free_days: 3)
    terms = cy.client.get("/customers/{cy.id}/terms")
    expect terms.int_at("items.size") == 1 and terms.int_at("items.0.free_days") == 3
  })
}

test "crates that are collected and passed on at once only leave once" {
  with_server(() => {
    round = start_round()
    _ = round.drop(round.ann, 10, "2027-01-04")
    _ = round.drop(round.ann, 50, "2027-02-01")  // So only January is short, and not today.
    statuses = tasks.map_index(4, i => {
      if i % 2 == 0 { return round.collect(round.ann, 6, "2027-01-05").status() }
      round.ann.pass_to(round.bo, 6, "2027-01-05").status()
    })

    expect statuses.sorted() == [201, 409, 409, 409]
  })
}

test "a driver's retry doesn't drop twice, even if a reply is lost" {
  with_server(() => {
    var round = start_round()
    round.driver = round.driver.with_header("idempotency-key", "stop 1")
    _ = simulate(only: [:lost_reply], () => round.drop(round.ann, 10, "2027-01-04"))
    expect round.drop(round.ann, 10, "2027-01-04").status() == 201
    expect whereabouts() == [500, 490, 10, 0]
  })
}

test "a repeated key gets the first reply, and is refused for another drop" {
  with_server(() => {
    var round = start_with_ten()
    round.driver = round.driver.with_header("idempotency-key", "stop 1")
    (first, again) =
      (round.drop(round.ann, 2, "2026-01-20"), round.drop(round.ann, 2, "2026-01-20"))
    expect first.status() == 201 and again.status() == 201 and again.body == first.body
    expect conflict(round.drop(round.ann, 3, "2026-01-20")) == "key_reused"
    expect round.ann.preview("2026-01-31").int_at("lines.0.held") == 12
  })
}

test "a correction moves the difference between the same two places, and is kept on record" {
  with_server(() => {
    round = start_round()
    id = round.drop(round.ann, 10, "2027-01-04").int_at("id")
    _ = round.collect(round.ann, 6, "2027-01-05")
    expect round.driver.post("/movements/{id}/corrections", quantity_body(12)).status() == 403
    expect correct(id, 12).int_at("quantity") == 12 and whereabouts() == [500, 494, 6, 0]
    expect correct(id, 5).status() == 409 and correct(id, 501).status() == 409
    expect correct(id, 6).status() == 200 and whereabouts() == [500, 500, 0, 0]

    changes = round.ann.client.get("/movements/{id}/corrections")
    expect changes.int_at("items.size") == 2 and changes.int_at("items.0.old_quantity") == 10
    expect round.bo.client.get("/movements/{id}/corrections").status() == 404
  })
}

test "correcting a purchase changes how many crates are owned" {
  with_server(() => {
    _ = start_round()
    expect correct(1, 499).status() == 409
    expect correct(1, each(500, 1200)).int_at("quantity")
      == office().get("/stock").int_at("items.0.owned")
  })
}
