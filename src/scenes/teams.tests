// Teams and their tokens.
import json
import tasks
import server/scenarios { Reply, TestClient, anonymous }
import ../access { Role }
import ../main { with_server }
import ./requests { add_team, platform, with_token }

with main

test "the platform team adds teams, each under its own name" {
  with_server(() => {
    orders = `{"name":"orders","role":"feature"}`
    expect anonymous().post("/teams", orders).status() == 401
    expect platform().post("/teams", orders).status() == 201
    expect platform().post("/teams", orders).text_at("code") == "name_taken"
    expect platform().post("/teams", `{"name":"Orders","role":"feature"}`).status() == 400
  })
}

test "only the platform team hands out tokens, and a new token ends the last one" {
  with_server(() => {
    (orders, deputy) = (add_team("orders"), add_team("deputy", "platform"))
    expect orders.get("/teams").status() == 403
    expect orders.post("/teams", `{"name":"mine","role":"platform"}`).status() == 403
    expect orders.post("/teams/orders/token", "").status() == 403
    expect deputy.get("/teams").json_at("items.1") == `{"name":"orders","role":"feature"}`
    expect deputy.post("/teams/nobody/token", "").status() == 404
    expect deputy.post("/teams/orders/token", "").status() == 201
    expect orders.get("/teams").status() == 401
  })
}

test "nobody can make a token for the team `platform`, which signs in by ADMIN_TOKEN" {
  with_server(() => {
    (shops, ops) = (add_team("shops"), add_team("ops", "platform"))
    for team in [ops, platform()] {
      refused = team.post("/teams/platform/token", "")
      expect refused.status() == 409 and refused.text_at("code") == "uses_admin_token"
    }

    expect shops.post("/teams/platform/token", "").status() == 403
    expect platform().get("/teams").status() == 200

    replaced = ops.post("/teams/ops/token", "")
    expect replaced.status() == 201
    expect with_token("ops", replaced.text_at("token")).get("/teams").status() == 200
    expect ops.get("/teams").status() == 401
  })
}

// ## A leaked token

// README.md's steps for a leaked platform token.
fn shut_out_holder() {
  new_token = "the admin's next token for tests"
  scenarios.kill()
  Keys.put("ADMIN_TOKEN", new_token.bytes)
  scenarios.start([])

  admin = with_token("platform", new_token)
  teams = admin.get("/teams")
  for at in 0..teams.int_at("items.size") {
    name = teams.text_at("items.{at}.name")
    if name != "platform" { expect admin.post("/teams/{name}/token", "").status() == 201 }
  }
}

type Foothold = platform | ops | shops | spare

test "whoever had a leaked platform token can be shut out, whatever teams and tokens they made" (
  is_admin_token: Bool,
  footholds: [(Foothold, Role); 4],
) {
  set_time_limit(5m)
  with_server(() => {
    (_, ops) = (add_team("shops"), add_team("ops", "platform"))
    var held: List<TestClient> = [if is_admin_token { platform() } else { ops }]
    for (team, role) in footholds {
      holder = held.last_where(each => each.get("/teams").status() == 200) else panic("none works")
      _ = holder.post("/teams", json.object().put("name", team.name).put("role", role).finish())
      made = holder.post("/teams/{team.name}/token", "")
      if made.status() == 201 { held.push(with_token(team.name, made.text_at("token"))) }
    }

    shut_out_holder()
    for holder in held {
      expect holder.get("/trail?screen=home&visitor=signed_in").status() == 401
    }
  })
}

// ## A token that ends during a request

// Begins a request, and replaces its team's token before the last of the body has arrived.
fn send_as_token_ends(team: TestClient, method: Str, path: Str, body: Str) -> Reply {
  replies = tasks.map_index(2, at => {
    if at == 0 { return team.with_slow_body(2s).call(method, path, body) }

    _ = tasks.sleep(1s)
    platform().post("/teams/{team.name}/token", "")
  })

  expect replies[1].status() == 201
  replies[0]
}

test "a token that has ended can't get a new one by a request that it had already begun" {
  with_server(() => {
    deputy = add_team("deputy", "platform")
    expect send_as_token_ends(deputy, "POST", "/teams/deputy/token", `{ }`).status() == 401
  })
}

// This finds each route by itself, including any that's added later.
test "no route goes on with a request once its token has ended" {
  with_server(() => {
    expect not scenarios.served_routes().is_empty()
    var went_on = List<Text>()
    for at, (method, pattern) in scenarios.served_routes() {
      if pattern == "/healthz" { continue }

      // Its role may use every route, and "1" is both a name and an id.
      team = add_team("deputy{at}", "platform")
      path = scenarios.fill_in_path(pattern, ["1"])[0]
      if send_as_token_ends(team, method, path, `{ }`).status() != 401 {
        went_on.push("{method} {pattern}")
      }
    }

    expect went_on == []
  })
}
