// A scene runs the real server beside an empty database, on a simulated network and clock. The
// files in scenes/ each have one subject's, and say `with main` to get these fakes.
import keys { FakeKeys }
import server/db { Schema }
import server/scenarios
import server/test_db

pub const admin_token: Str = "the admin's token for tests"

// The test database accepts any client, so its password is empty.
fn keys_with(token: Str) -> FakeKeys {
  FakeKeys.with_keys([("DATABASE_URL", "".bytes), ("ADMIN_TOKEN", token.bytes)])
}

with scenarios
with Keys, KeyChecks = keys_with(admin_token)

pub fn with_server(scene: fn()) { test_db.run(main, database.Migrations.steps, scene) }
