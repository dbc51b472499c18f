// What customers can learn of each other.
import server/scenarios { Reply, anonymous }
import server/two_worlds
import /src/main { with_server }
import /src/scenes {
  Round, Shop, accept, add_shop, conflict, office, set_terms, settle, start_round, waive,
}

with main

test "each party to a transfer sees the other's disputes of it, without their notes" {
  with_server(() => {
    (round, cy) = (start_round(), add_shop("cy"))
    (ann, bo) = (round.ann, round.bo)
    transfer = round.pass_one_of_fifty()
    id = bo.dispute(transfer, 0, "Never came").int_at("id")
    open = ann.client.get("/disputes")
    fields = ["id", "customer_id", "recorded_quantity", "claimed_quantity"]
    expect open.int_at("items.size") == 1 and not open.body.contains("note")
    expect fields.map(field => open.int_at("items.0.{field}")) == [id, bo.id, 1, 0]
    for client in [bo.client, office()] {
      expect client.get("/disputes").text_at("items.0.note") == "Never came"
    }

    _ = settle(id, 0, "Bo is right")
    expect bo.dispute(round.drop(bo, 5, "2027-01-03").int_at("id"), 4).status() == 201
    settled = ann.client.get("/disputes")
    expect settled.int_at("items.size") == 1 and not settled.body.contains("note")
    expect settled.text_at("items.0.status") == "settled"
    for client in [bo.client, office()] {
      expect client.get("/disputes").text_at("items.0.settlement_note") == "Bo is right"
    }

    // The filter says whose dispute it is, and shows no others.
    _ = ann.dispute(transfer, 1, "It went")
    by_ann = bo.client.get("/disputes?customer_id={ann.id}")
    expect by_ann.int_at("items.size") == 1 and not by_ann.body.contains("note")
    expect ann.client.get("/disputes?customer_id={bo.id}").body == settled.body
    expect ann.client.get("/disputes?status=open").text_at("items.0.note") == "It went"
    for query in ["", "?customer_id={bo.id}"] {
      expect cy.client.get("/disputes{query}").int_at("items.size") == 0
    }
  })
}

test "a customer can't find when another's terms begin by passing on crates that they lack" {
  set_time_limit(10m)
  two_worlds.run(with_server, worlds => {
    (round, cy) = (start_round(), add_shop("cy"))
    _ = worlds.secretly_either(
      owner: cy.client,
      outsiders: [round.ann.client],
      () => begin_terms(cy, "2027-01-10"),
      () => begin_terms(cy, "2027-01-20"),
    )

    for day in ["2027-01-05", "2027-01-15", "2027-01-25"] {
      expect round.ann.pass_to(cy, 1, day).status() == 409
    }
  })
}

fn begin_terms(shop: Shop, day: Str) -> Reply {
  set_terms(shop, day)
  shop.client.get("/customers/{shop.id}/terms")
}

test "a customer can't tell another's prices, counts, disputes, notes, waivers or bills" {
  set_time_limit(10m)
  two_worlds.run(with_server, worlds => {
    round = start_round()
    (ann, bo) = (round.ann, round.bo)
    for shop in [ann, bo] { _ = round.drop(shop, 10, "2027-01-04") }
    transfer = ann.pass_to(bo, 2, "2027-01-05").int_at("id")
    _ = worlds.secretly_either(
      owner: ann.client,
      outsiders: [bo.client, anonymous()],
      () => do_business(round, transfer, 3, "2027-01-15"),
      () => do_business(round, transfer, 6, "2027-01-25"),
    )

    worlds.also_get([ann, bo].map(shop => "/customers/{shop.id}/stays?from=2027-01-01"))
  })
}

// Ids come from counters, which everyone can see. So this adds the same rows whatever it's given.
fn do_business(round: Round, transfer: Int, size: Int, day: Str) -> Reply {
  set_terms(round.ann, day, free_days: size, rent: size, deposit: size, loss_fee: size)
  drop = round.drop(round.ann, 10 * size, day).int_at("id")
  collection = round.collect(round.ann, size, day).int_at("id")
  expect settle(round.ann.dispute(drop, 9 * size).int_at("id"), 9 * size).status() == 200
  loss = accept(round.count_at(round.ann, 5 * size, day)).int_at("movement_id")
  other_loss = round.ann.write_off(1, day).int_at("id")
  expect waive(if size % 2 == 0 { loss } else { other_loss }).status() == 200
  expect round.ann.dispute(collection, 2 * size).status() == 201
  expect conflict(accept(round.count_at(round.ann, size, day))) == "open_dispute"
  expect round.recover(round.ann, size, day).status() == 201

  // Bo sees this dispute, so only its notes differ.
  of_transfer = round.ann.dispute(transfer, 3, "Ask about {day}").int_at("id")
  expect settle(of_transfer, 3, "Asked about {day}").status() == 200
  round.ann.bill(day)
}
