// These tests run the real server beside an empty database, on a simulated network and clock.
import json
import keys { FakeKeys }
import server/db { Schema }
import server/scenarios { TestClient, anonymous, as_user }
import server/test_db

with scenarios

const admin_token: Str = "the admin's token for tests"

// The test database accepts any client, so its password is empty.
with Keys, KeyChecks =
  FakeKeys.with_keys([("DATABASE_URL", "".bytes), ("ADMIN_TOKEN", admin_token.bytes)])

fn with_server(scene: fn()) { test_db.run(main, database.Migrations.steps, scene) }

fn with_token(name: Str, token: Str) -> TestClient {
  as_user(name).with_header("authorization", "Bearer {token}")
}

fn platform() -> TestClient { with_token("platform", admin_token) }

fn add_team(name: Str, role: Str = "feature") -> TestClient {
  body = json.object().put("name", name).put("role", role).finish()
  expect platform().post("/teams", body).status() == 201
  with_token(name, platform().post("/teams/{name}/token", "").text_at("token"))
}

// ## Teams

test "the platform team adds teams, each under its own name" {
  with_server(() => {
    orders = `{"name":"orders","role":"feature"}`
    expect anonymous().post("/teams", orders).status() == 401
    expect platform().post("/teams", orders).status() == 201
    expect platform().post("/teams", orders).text_at("code") == "name_taken"
    expect platform().post("/teams", `{"name":"Orders","role":"feature"}`).status() == 400
  })
}

test "only the platform team hands out tokens, and a new token ends the last one" {
  with_server(() => {
    (orders, deputy) = (add_team("orders"), add_team("deputy", "platform"))
    expect orders.get("/teams").status() == 403
    expect orders.post("/teams", `{"name":"mine","role":"platform"}`).status() == 403
    expect orders.post("/teams/orders/token", "").status() == 403
    expect deputy.get("/teams").json_at("items.1") == `{"name":"orders","role":"feature"}`
    expect deputy.post("/teams/nobody/token", "").status() == 404
    expect deputy.post("/teams/orders/token", "").status() == 201
    expect orders.get("/teams").status() == 401
  })
}
