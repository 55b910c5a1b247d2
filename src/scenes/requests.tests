// The callers and the requests that the scenes share.
import json
import server/scenarios { Reply, TestClient, as_user }
import ../main { admin_token }
import ../visitors { Visitor }

// ## Callers

pub fn with_token(name: Str, token: Str) -> TestClient {
  as_user(name).with_header("authorization", "Bearer {token}")
}

pub fn platform() -> TestClient { with_token("platform", admin_token) }

pub fn with_new_token(team: Str) -> TestClient {
  with_token(team, platform().post("/teams/{team}/token", "").text_at("token"))
}

pub fn add_team(name: Str, role: Str = "feature") -> TestClient {
  body = json.object().put("name", name).put("role", role).finish()
  expect platform().post("/teams", body).status() == 201
  with_new_token(name)
}

// ## Registering

fn definition(
  parents: List<Text>,
  requires: List<Text> = [],
  is_private: Bool = false,
) -> json.Writer {
  json.object().put("is_private", is_private).put("requires", requires).put("parents", parents)
}

pub fn add_screen(
  team: TestClient,
  name: Str,
  parents: List<Text>,
  requires: List<Text> = [],
  is_private: Bool = false,
) -> Reply {
  team.post("/screens", definition(parents, requires, is_private).put("name", name).finish())
}

// `is_private` is left out if it's none.
pub fn add_lookup(
  team: TestClient,
  name: Str,
  needs: List<Text>,
  gives: Str,
  is_private: Bool? = none,
) -> Reply {
  var body = json.object().put("name", name).put("needs", needs).put("gives", gives)
  if is_private is some(said) { body = body.put("is_private", said) }
  team.post("/lookups", body.finish())
}

pub fn publish(team: TestClient, name: Str, screen: Str, parameters: List<Text> = []) -> Reply {
  team.post(
    "/links",
    json.object().put("name", name).put("screen", screen).put("parameters", parameters).finish(),
  )
}

// ## Proposals

pub const removal: Str = `{"action":"remove"}`

pub fn replacement(
  parents: List<Text>,
  requires: List<Text> = [],
  is_private: Bool = false,
) -> Text {
  definition(parents, requires, is_private).put("action", "replace").finish()
}

pub fn propose(team: TestClient, screen: Str, change: Str) -> Reply {
  team.post("/proposals", "\{\"screen\":{json.quote(screen)},\"change\":{change}}")
}

pub fn lookup_replacement(needs: List<Text>, gives: Str, is_private: Bool) -> Text {
  fields = json.object().put("action", "replace").put("is_private", is_private)
  fields.put("needs", needs).put("gives", gives).finish()
}

pub fn propose_for_lookup(team: TestClient, lookup: Str, change: Str) -> Reply {
  team.post("/proposals", "\{\"lookup\":{json.quote(lookup)},\"change\":{change}}")
}

// An entry of `strand`, as a client writes it.
pub data Approval is json.Json { link_id: Int, visitor: Visitor, after: Text }

// What goes in `strand` to approve any harm to these links.
pub fn any_harm_to(link_ids: [Int]) -> List<Approval> {
  link_ids.flat_map(link_id => Visitor.all.map(visitor => Approval {
    link_id,
    visitor,
    after: "stranded",
  }))
}

pub fn apply(team: TestClient, id: Int, strand: List<Approval> = []) -> Reply {
  team.post("/proposals/{id}/apply", json.object().put("strand", strand).finish())
}

// What goes in `strand` to approve all that a proposal would strand now.
pub fn seen_in_impact(id: Int) -> List<Approval> {
  json.decode<List<Approval>>(platform().get("/proposals/{id}/impact").json_at("stranded"))
}

// Proposes to remove a screen and applies that, approving whatever it strands.
pub fn remove_screen(team: TestClient, name: Str) -> Reply {
  id = propose(team, name, removal).int_at("id")
  apply(team, id, seen_in_impact(id))
}

// ## Asking for trails

// Each of `has` goes into the query as it is.
pub fn ask(screen: Str, has: List<Text>, visitor: Visitor) -> Reply {
  query = has.map(value => "&has={value}").join("")
  platform().get("/trail?screen={screen}&visitor={visitor.name}{query}")
}

pub fn ask_for_link(link: Str, visitor: Visitor) -> Reply {
  platform().get("/links/{link}/trail?visitor={visitor.name}")
}
