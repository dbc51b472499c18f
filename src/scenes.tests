// The steps that the tests in scenes/ share.
import json
import server/scenarios { Reply, TestClient, as_user }
import ./main { admin_token }

pub fn with_token(name: Str, token: Str) -> TestClient {
  as_user(name).with_header("authorization", "Bearer {token}")
}

pub fn office() -> TestClient { with_token("office", admin_token) }

// Adds a truck or a customer, and returns its id.
pub fn add_named(path: Str, name: Str) -> Int {
  office().post(path, json.object().text("name", name).finish()).int_at("id")
}

fn add_account(name: Str, body: Str) -> TestClient {
  id = office().post("/accounts", body).int_at("id")
  with_token(name, office().post("/accounts/{id}/token", "").text_at("token"))
}

pub fn add_driver(name: Str) -> TestClient {
  add_account(name, json.object().text("name", name).text("role", "driver").finish())
}

pub data Shop { id: Int, client: TestClient }

// Adds a customer, with an account.
pub fn add_shop(name: Str) -> Shop {
  id = add_named("/customers", name)
  body = json.object().text("name", name).text("role", "customer").int("customer_id", id)
  Shop { id, client: add_account(name, body.finish()) }
}

pub fn add_crate_type(name: Str, value_cents: Int = 500) -> Int {
  body = json.object().text("name", name).int("value_cents", value_cents).finish()
  office().post("/crate-types", body).int_at("id")
}

// The 1st of March, counted from February.
pub const today = 29

pub fn date(day: Int) -> Text {
  if day == today { "2027-03-01" } else { "2027-02-{day.zero_pad(2)}" }
}

// A movement's body, for the first crate type unless another is named. A scene's today is
// 2027-03-01.
pub fn crates(quantity: Int, day: Str, crate_type_id: Int = 1) -> Text {
  json.object()
    .int("crate_type_id", crate_type_id)
    .int("quantity", quantity)
    .text("day", day)
    .finish()
}

// The first crate type's count at the depot, on trucks, with customers and lost.
pub fn whereabouts() -> List<Int> {
  stock = office().get("/stock")
  ["depot", "trucks", "customers", "lost"].map(place => stock.int_at("items.0.{place}"))
}

pub fn set_terms(
  shop: Shop,
  starts_on: Str = "2027-01-01",
  free_days: Int = 7,
  rent: Int = 10,
  deposit: Int = 300,
  crate_type_id: Int = 1,
  transfer_free_days: Int? = none,
  loss_fee: Int? = none,
) {
  var body = json.object()
    .int("crate_type_id", crate_type_id)
    .text("starts_on", starts_on)
    .int("free_days", free_days)
    .int("daily_rent_cents", rent)
    .int("deposit_cents", deposit)
  if transfer_free_days is some(days) { body = body.int("transfer_free_days", days) }
  if loss_fee is some(cents) { body = body.int("loss_fee_cents", cents) }
  expect office().post("/customers/{shop.id}/terms", body.finish()).status() == 200
}

pub data Round { van: Int, driver: TestClient, ann: Shop, bo: Shop }

// Buys 1,000 trays and loads 500 on a van. Both customers get 7 free days, then pay 10 cents a day,
// and leave a deposit of 300 cents.
pub fn start_round(
  value_cents: Int = 500,
  stocked_on: Str = "2026-12-01",
  terms_from: Str = "2027-01-01",
  loss_fee: Int? = none,
) -> Round {
  _ = add_crate_type("Tray", value_cents)
  (van, driver) = (add_named("/trucks", "Van"), add_driver("dan"))
  (ann, bo) = (add_shop("ann"), add_shop("bo"))
  for shop in [ann, bo] { set_terms(shop, terms_from, loss_fee: loss_fee) }
  expect office().post("/depot/purchases", crates(1000, stocked_on)).status() == 201
  expect driver.post("/trucks/{van}/loads", crates(500, stocked_on)).status() == 201
  Round { van, driver, ann, bo }
}

pub fn start_round_with_fees() -> Round {
  start_round(value_cents: 700, stocked_on: "2026-01-01", terms_from: "2026-01-01", loss_fee: 400)
}

// The same, and drops ten at Ann's on 1 January.
pub fn start_with_ten() -> Round {
  round = start_round_with_fees()
  expect round.drop(round.ann, 10, "2026-01-01").status() == 201
  round
}

// The office writes three of those ten off on the 20th, or accepts a count of seven for that day.
// Returns the loss's id.
pub fn Round.lose_three(self, is_by_count: Bool = false) -> Int {
  if is_by_count {
    return accept(@count_at(@ann, 7, "2026-01-20")).int_at("movement_id")
  }

  @ann.write_off(3, "2026-01-20").int_at("id")
}

// Drops fifty at Ann's, who passes one to Bo. Returns that transfer's id.
pub fn Round.pass_one_of_fifty(self) -> Int {
  _ = @drop(@ann, 50, "2027-01-01")
  @ann.pass_to(@bo, 1, "2027-01-02").int_at("id")
}

pub fn with_field(body: Str, name: Str, value: Int) -> Text {
  "\{\"{name}\":{value},{body.trim_prefix("\{")}"
}

pub fn Round.drop(self, shop: Shop, quantity: Int, day: Str) -> Reply {
  body = with_field(crates(quantity, day), "truck_id", @van)
  @driver.post("/customers/{shop.id}/drops", body)
}

pub fn Round.collect(self, shop: Shop, quantity: Int, day: Str) -> Reply {
  body = with_field(crates(quantity, day), "truck_id", @van)
  @driver.post("/customers/{shop.id}/collections", body)
}

pub fn Round.recover(self, shop: Shop, quantity: Int, day: Str) -> Reply {
  @driver.post("/customers/{shop.id}/recoveries", crates(quantity, day))
}

pub fn Shop.write_off(self, quantity: Int, day: Str) -> Reply {
  office().post("/customers/{@id}/losses", crates(quantity, day))
}

pub fn Shop.pass_to(self, other: Shop, quantity: Int, day: Str) -> Reply {
  body = with_field(crates(quantity, day), "to_customer_id", other.id)
  @client.post("/customers/{@id}/transfers", body)
}

// Has the office record the transfer, in place of the customer.
pub fn Shop.pass_by_office(self, other: Shop, quantity: Int, day: Str) -> Reply {
  Shop { id: @id, client: office() }.pass_to(other, quantity, day)
}

pub fn Shop.bill(self, through: Str) -> Reply {
  office().post("/customers/{@id}/statements", json.object().text("through", through).finish())
}

pub fn Shop.preview(self, through: Str) -> Reply {
  @client.get("/customers/{@id}/next-statement?through={through}")
}

pub fn Shop.january_total(self) -> Int { @preview("2026-01-31").int_at("total_cents") }

// These fields of a statement's first line.
pub fn amounts(statement: Reply, fields: [Str]) -> List<Int> {
  fields.map(field => statement.int_at("lines.0.{field}"))
}

// The code that a 409 gives.
pub fn conflict(reply: Reply) -> Text {
  expect reply.status() == 409
  reply.text_at("code")
}

pub fn quantity_body(quantity: Int) -> Text { json.object().int("quantity", quantity).finish() }

pub fn correct(movement_id: Int, quantity: Int) -> Reply {
  office().post("/movements/{movement_id}/corrections", quantity_body(quantity))
}

pub fn waive(movement_id: Int) -> Reply { office().post("/movements/{movement_id}/waiver", "") }

fn noted(quantity: Int, note: Str) -> Text {
  if note.is_empty() { return quantity_body(quantity) }
  json.object().int("quantity", quantity).text("note", note).finish()
}

pub fn Shop.dispute(self, movement_id: Int, quantity: Int, note: Str = "") -> Reply {
  body = with_field(noted(quantity, note), "movement_id", movement_id)
  @client.post("/customers/{@id}/disputes", body)
}

pub fn settle(dispute_id: Int, quantity: Int, note: Str = "") -> Reply {
  office().post("/disputes/{dispute_id}/settlement", noted(quantity, note))
}

// Has the driver count a customer's crates.
pub fn Round.count_at(self, shop: Shop, quantity: Int, day: Str) -> Reply {
  @driver.post("/customers/{shop.id}/counts", crates(quantity, day))
}

pub fn Shop.count_own(self, quantity: Int, day: Str) -> Reply {
  @client.post("/customers/{@id}/counts", crates(quantity, day))
}

// These take the reply to the count.
pub fn accept(sent: Reply) -> Reply { office().post("/counts/{sent.int_at("id")}/acceptance", "") }

pub fn reject(sent: Reply) -> Reply { office().post("/counts/{sent.int_at("id")}/rejection", "") }

pub fn count_ids(client: TestClient, query: Str = "") -> List<Int> {
  list = client.get("/counts{query}")
  List.filled_by(list.int_at("items.size"), i => list.int_at("items.{i}.id"))
}

// The ids of the counts that the office finds as contradicted.
pub fn contradicted() -> List<Int> { count_ids(office(), "?contradicted=true") }

// The kind, quantity and day of the movement that an accepted count names.
pub fn booked(accepted: Reply) -> Text {
  movement = office().get("/movements/{accepted.int_at("movement_id")}")
  "{movement.text_at("kind")} of {movement.int_at("quantity")} on {movement.text_at("day")}"
}

// Each customer on the collection list, with the value of their overdue crates.
pub fn trips() -> List<(Text, Int)> {
  list = office().get("/collection-list")
  List.filled_by(list.int_at("items.size"), i => {
    (list.text_at("items.{i}.name"), list.int_at("items.{i}.value_cents"))
  })
}
