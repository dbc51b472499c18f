// The steps that the server's tests share.
import json
import server/scenarios { TestClient, as_user }

pub const admin_token: Str = "the admin's token for tests"

fn with_token(name: Str, token: Str) -> TestClient {
  as_user(name).with_header("authorization", "Bearer {token}")
}

pub fn office() -> TestClient { with_token("office", admin_token) }

// Adds a truck or a customer, and returns its id.
pub fn add_named(path: Str, name: Str) -> Int {
  office().post(path, json.object().text("name", name).finish()).int_at("id")
}

fn add_account(name: Str, body: Str) -> TestClient {
  id = office().post("/accounts", body).int_at("id")
  with_token(name, office().post("/accounts/{id}/token", "").text_at("token"))
}

pub fn add_driver(name: Str) -> TestClient {
  add_account(name, json.object().text("name", name).text("role", "driver").finish())
}

pub data Shop { id: Int, client: TestClient }

// Adds a customer, with an account.
pub fn add_shop(name: Str) -> Shop {
  id = add_named("/customers", name)
  body = json.object().text("name", name).text("role", "customer").int("customer_id", id)
  Shop { id, client: add_account(name, body.finish()) }
}
