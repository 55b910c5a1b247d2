// The platform team adds the other teams, and hands out their tokens.
import error
import json { Json }
import sql { Row }
import server/auth
import server/db { Page, Tx }
import server/http { Created }
import server/owned
import server/verbs { Verbs }
import ./access { Bearer, Platform, Role }
import ./names { Name }

pub fn add_routes(edit router: http.Router<Bearer>) {
  router.read("GET /teams", list_teams)
  router.change("POST /teams", add_team)

  // A token is never stored, so a retry can't be sent the same one. It gets a new one.
  router.change("POST /teams/:name/token", replace_token, key: :ignored)
}

data Listed is Json, Row { name: Text, role: Role }

fn list_teams(platform: Platform, paging: owned.Wanted<100>) -> Page<Listed> {
  db.page<Listed>(access.teams(platform), "name", paging.page())
}

data NewTeam is Json { name: Name, role: Role }
data Added is Json, Row { id: Int }

fn add_team(platform: Platform, edit tx: Tx, new: NewTeam) -> Created<Added> {
  added = tx.execute_one<Added>("""
    insert into {access.teams(platform)} (name, role) values ({new.name}, {new.role})
    on conflict (name) do nothing returning id
    """)
  Created(added else fail error.conflict("a team has that name", code: "name_taken"))
}

// The team's last token stops working.
fn replace_token(platform: Platform, edit tx: Tx, name: Name) -> http.Response {
  if name == "platform" {
    fail error.conflict("that team signs in by ADMIN_TOKEN alone", code: "uses_admin_token")
  }

  token = auth.new_token()
  teams = access.teams(platform)
  tx.must_change("update {teams} set token_hash = {token.hash} where name = {name}")
  http.json_with_token(201, "token", token)
}
