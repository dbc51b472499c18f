// Every route, as every kind of caller.
import json
import server/access_test { Customer }
import server/request_search
import /src/main { with_server }
import /src/scenes {
  Round, accept, add_crate_type, add_driver, add_named, add_shop, correct, count_ids, crates,
  office, reject, set_terms, settle, waive, with_field,
}

with main

fn with_depot(scene: fn()) {
  with_server(() => {
    van = add_named("/trucks", "Van")
    for crate_type in [add_crate_type("Tray"), add_crate_type("Pallet")] {
      _ = office().post("/depot/purchases", crates(1000, "2026-12-01", crate_type))
      _ = office().post("/trucks/{van}/loads", crates(500, "2026-12-01", crate_type))
    }

    scene()
  })
}

const office_only: List<Text> = [
  "/accounts/*",
  "/depot/*",
  "/stock",
  "/collection-list",
  "POST /crate-types",
  "POST /trucks",
  "POST /customers",
  "/trucks/:truck_id/losses",
  "/customers/:customer_id/losses",
  "POST /customers/:customer_id/terms",
  "POST /customers/:customer_id/statements",
  "POST /movements/:id/corrections",
  "/movements/:id/waiver",
  "/disputes/:id/settlement",
  "/counts/:id/*",
]

const crew_only: List<Text> = [
  "/trucks/*",
  "GET /customers",
  "/customers/:customer_id/drops",
  "/customers/:customer_id/collections",
  "/customers/:customer_id/recoveries",
]

const not_for_drivers: List<Text> = [
  "/disputes",
  "/customers/:customer_id/* except /customers/:customer_id/drops /customers/:customer_id/collections /customers/:customer_id/recoveries /customers/:customer_id/counts",
]

fn set_up_customer(name: Str) -> Customer {
  (shop, neighbor) = (add_shop(name), add_shop("{name} next door"))
  round = Round { van: 3, driver: add_driver("{name} driver"), ann: shop, bo: neighbor }
  for each_shop in [shop, neighbor] { set_terms(each_shop, loss_fee: 987_000 + each_shop.id) }
  drops =
    ["2027-01-04", "2027-01-05", "2027-01-06"].map(day => round.drop(shop, 20, day).int_at("id"))
  _ = round.collect(shop, 2, "2027-01-20")

  base = "/customers/{shop.id}"
  set_terms(shop, crate_type_id: 2)
  _ = round.driver.post(
    "{base}/drops",
    with_field(crates(5, "2027-02-01", 2), "truck_id", round.van),
  )

  _ = shop.write_off(5, "2027-02-01")
  _ = round.recover(shop, 1, "2027-02-01")
  _ = round.count_at(shop, 50, "2027-02-03")

  // These come after the driver's last request, so that the access test tries them as the driver.
  _ = shop.pass_to(neighbor, 1, "2027-01-21")
  _ = settle(shop.dispute(drops[0], 18).int_at("id"), 19)
  _ = office().post("/accounts", `{"name":"clerk","role":"office"}`)
  for day in ["2027-01-15", "2027-01-31"] { _ = shop.bill(day) }

  loss = shop.write_off(2, "2027-02-02").int_at("id")
  expect correct(loss, 1).status() == 200 and waive(loss).status() == 200
  expect accept(shop.count_own(49, "2027-02-02")).status() == 200
  noted = json.object().int("movement_id", drops[1]).int("quantity", 18).text("note", "Short")
  _ = shop.client.post("/customers/{shop.id}/disputes", noted.finish())
  _ = reject(shop.count_own(48, "2027-02-04"))
  _ = shop.count_own(49, "2027-02-04")
  _ = shop.client.get("{base}/stays?from=2027-01-01")
  for path in ["{base}/crates", "{base}/statements", "{base}/terms", "/disputes"] {
    next = shop.client.get("{path}?limit=1").text_at("next")
    expect shop.client.get("{path}?after={next}").int_at("items.size") == 1
  }

  second_count = shop.client.get("/counts?limit=1").text_at("next")
  expect count_ids(shop.client, "?after={second_count}").size == 3

  Customer {
    people: [shop.client],
    staff: [office(), round.driver],
    staff_only: office_only + crew_only,
    refused: (office_only + not_for_drivers).map(routes => (round.driver, routes)),
  }
}

// This finds each route by itself, and fails if one customer can see or change another's data.
test "each route keeps customers apart" {
  set_time_limit(10m)
  access_test.run(with_depot, set_up_customer, [
    :shared("/crate-types"),
    :shared_input("POST /customers/:customer_id/transfers", "to_customer_id"),  // as the spec asks
  ])
}

test "no request gets a 500" (seed: request_search.Seed) {
  set_time_limit(10m)
  request_search.run(with_depot, seed, set_up_customer)
}
