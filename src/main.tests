// These tests run the real server beside an empty database, on a simulated network and clock.
import keys { FakeKeys }
import server/db { Schema }
import server/scenarios { TestClient, anonymous, as_user }
import server/test_db

with scenarios

const admin_token: Str = "the admin's token for tests"

// The test database accepts any client, so its password is empty.
with Keys, KeyChecks =
  FakeKeys.with_keys([("DATABASE_URL", "".bytes), ("ADMIN_TOKEN", admin_token.bytes)])

fn with_server(scene: fn()) { test_db.run(main, database.Migrations.steps, scene) }

fn with_token(name: Str, token: Str) -> TestClient {
  as_user(name).with_header("authorization", "Bearer {token}")
}

fn office() -> TestClient { with_token("office", admin_token) }

test "the office adds crate types, each under its own name" {
  with_server(() => {
    pallet = `{"name":"Pallet","value_cents":1500}`
    expect anonymous().post("/crate-types", pallet).status() == 401
    expect office().post("/crate-types", pallet).status() == 201
    expect office().post("/crate-types", pallet).status() == 409
    expect office().post("/crate-types", `{"name":"Tray","value_cents":-1}`).status() == 400
    expect office().get("/crate-types").json_at("items")
      == `[{"id":1,"name":"Pallet","value_cents":1500}]`
  })
}
