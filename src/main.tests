// These tests run the real server beside an empty database, on a simulated network and clock.
import keys { FakeKeys }
import server/db { Schema }
import server/scenarios { TestClient, anonymous, as_user }
import server/test_db

with scenarios

const admin_token: Str = "the admin's token for tests"

// The test database accepts any client, so its password is empty.
with Keys, KeyChecks =
  FakeKeys.with_keys([("DATABASE_URL", "".bytes), ("ADMIN_TOKEN", admin_token.bytes)])

fn with_server(scene: fn()) { test_db.run(main, database.Migrations.steps, scene) }

fn with_token(name: Str, token: Str) -> TestClient {
  as_user(name).with_header("authorization", "Bearer {token}")
}

fn platform() -> TestClient { with_token("platform", admin_token) }

// ## Teams

test "the platform team adds teams, each under its own name" {
  with_server(() => {
    orders = `{"name":"orders","role":"feature"}`
    expect anonymous().post("/teams", orders).status() == 401
    expect platform().post("/teams", orders).status() == 201
    expect platform().post("/teams", orders).text_at("code") == "name_taken"
    expect platform().post("/teams", `{"name":"Orders","role":"feature"}`).status() == 400
  })
}
