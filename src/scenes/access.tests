// What a team can do to another's rows, and what an app can do at all.
import server/access_test { Customer }
import server/scenarios { TestClient }
import server/test_db
import ../main { with_server }
import ./requests {
  add_lookup, add_screen, add_team, apply, lookup_replacement, platform, propose,
  propose_for_lookup, publish, removal, replacement,
}

with main

test "a closed proposal gives its team no hold on a screen that another has since registered" {
  with_server(() => {
    (deputy, shops) = (add_team("deputy", "platform"), add_team("shops"))
    expect add_screen(shops, "shop", ["home"]).status() == 201
    withdrawn = propose(shops, "shop", removal).int_at("id")
    expect shops.post("/proposals/{withdrawn}/withdraw", "").status() == 204
    applied = propose(shops, "shop", removal).int_at("id")
    expect apply(shops, applied).status() == 204

    expect add_screen(deputy, "shop", ["home"]).status() == 201
    for id in [withdrawn, applied] { expect apply(shops, id).text_at("code") == "closed" }
    expect propose(shops, "shop", removal).status() == 403
    expect shops.get("/screens/shop").text_at("team") == "deputy"
  })
}

// Adds a team that has some of everything. Its proposals stay open: if the set-up applied or
// withdrew one, the access test would copy that request, which only works once, and skip the route.
fn add_busy_team(name: Str) -> TestClient {
  team = add_team(name)
  expect add_screen(team, "{name}-a", ["home"]).status() == 201
  expect add_screen(team, "{name}-b", ["{name}-a", "home"]).status() == 201
  for suffix in ["a", "b"] {
    expect add_lookup(team, "{name}-{suffix}", ["{name}-in"], "{name}-out").status() == 201
    expect publish(team, "{name}-{suffix}", "{name}-a").status() == 201
  }

  expect publish(team, "{name}-c", "{name}-a").status() == 201
  expect team.delete("/links/{name}-c").status() == 204
  expect add_lookup(team, "{name}-c", ["{name}-in"], "{name}-out", true).status() == 201
  public = lookup_replacement(["{name}-in"], "{name}-out", false)
  expect propose_for_lookup(team, "{name}-c", public).status() == 201
  expect propose(team, "{name}-a", replacement(["{name}-b", "home"])).status() == 201
  expect propose(team, "{name}-b", removal).status() == 201
  expect add_screen(team, "{name}-c", ["home"]).status() == 201
  expect propose(team, "{name}-c", replacement(["home"], ["{name}-in", "{name}-out"])).status()
    == 201
  team
}

fn set_up_team(name: Str) -> Customer {
  _ = add_busy_team("{name}-neighbor")
  (team, app) = (add_busy_team(name), add_team("{name}-app", "app"))
  _ = team.get("/trail?screen={name}-a&visitor=signed_in")
  _ = team.get("/links/{name}-a/trail?visitor=signed_in")

  Customer {
    people: [team, app],
    staff: [platform()],
    staff_only: ["/teams/*"],
    never_changes: [
      (
        [team],
        "select * from screen where team_id not in (select id from team where name = {name})",
      ),
      (
        [team],
        "select * from lookup where team_id not in (select id from team where name = {name})",
      ),
      ([team], "select * from link where team_id not in (select id from team where name = {name})"),
      (
        [team],
        "select * from deleted_link where team_id not in (select id from team where name = {name})",
      ),
      (
        [team],
        "select * from proposal where team_id not in (select id from team where name = {name})",
      ),
    ],
    refused: [(app, "/* except /trail /links/:name/trail /healthz")],
  }
}

// This finds each route by itself, including any that's added later. Teams share what they read.
test "no route lets a team change another's rows, or an app do more than ask for trails" {
  set_time_limit(5m)
  access_test.run(with_server, set_up_team, [:shared("/*")], read_rows: test_db.rows)
}
