// The steps that the server's tests share.
import json
import server/scenarios { TestClient, as_user }

pub const admin_token: Str = "the admin's token for tests"

fn with_token(name: Str, token: Str) -> TestClient {
  as_user(name).with_header("authorization", "Bearer {token}")
}

pub fn office() -> TestClient { with_token("office", admin_token) }

// Adds a truck or a customer, and returns its id.
pub fn add_named(path: Str, name: Str) -> Int {
  office().post(path, json.object().text("name", name).finish()).int_at("id")
}

fn add_account(name: Str, body: Str) -> TestClient {
  id = office().post("/accounts", body).int_at("id")
  with_token(name, office().post("/accounts/{id}/token", "").text_at("token"))
}

pub fn add_driver(name: Str) -> TestClient {
  add_account(name, json.object().text("name", name).text("role", "driver").finish())
}

pub data Shop { id: Int, client: TestClient }

// Adds a customer, with an account.
pub fn add_shop(name: Str) -> Shop {
  id = add_named("/customers", name)
  body = json.object().text("name", name).text("role", "customer").int("customer_id", id)
  Shop { id, client: add_account(name, body.finish()) }
}

pub fn add_crate_type(name: Str, value_cents: Int = 500) -> Int {
  body = json.object().text("name", name).int("value_cents", value_cents).finish()
  office().post("/crate-types", body).int_at("id")
}

// A movement's body, for the first crate type unless another is named. A scene's today is
// 2027-03-01.
pub fn crates(quantity: Int, day: Str, crate_type_id: Int = 1) -> Text {
  json.object()
    .int("crate_type_id", crate_type_id)
    .int("quantity", quantity)
    .text("day", day)
    .finish()
}

// The first crate type's count at the depot, on trucks, with customers and lost.
pub fn whereabouts() -> List<Int> {
  stock = office().get("/stock")
  ["depot", "trucks", "customers", "lost"].map(place => stock.int_at("items.0.{place}"))
}
