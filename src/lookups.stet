// The routes for lookups.
import error
import json { Json }
import sql { Row }
import server/db { Page, Tx }
import server/http
import server/owned
import server/verbs { Verbs }
import ./access { Bearer, Team }
import ./guard
import ./impact { Approval }
import ./limits
import ./names { Name }
import ./owners
import ./quotas { Needs }
import ./registry { Lookup }
import ./turns

pub fn add_routes(edit router: http.Router<Bearer>) {
  router.read("GET /lookups", list_lookups)
  router.with(registering.options(), group => group.change("POST /lookups", register))
  router.with(removing.options(), group => group.change("DELETE /lookups/:name", remove))
}

data Listed is Json, Row {
  name: Text,
  team: Text,
  is_private: Bool,
  needs: List<Text>,
  gives: Text,
}

fn list_lookups(_: Team, paging: owned.Wanted<100>) -> Page<Listed> {
  rows: sql.Rows<Listed> = """
    select lookup.name, team.name as team, is_private, needs, gives
    from {access.all_lookups()} join {access.team_names()} on team.id = team_id
    """
  db.page<Listed>(rows, "name", paging.page())
}

pub const registering = turns.CheckedRoute {
  route: "POST /lookups",
  max_body: limits.usual_body,
  skips_check: says_private,
}

data NewLookup is Json { name: Name, is_private: Bool = false, needs: Needs, gives: Name }

fn register(team: Team, edit tx: Tx, new: NewLookup) -> http.Response {
  check_gives(new.needs, new.gives, "gives")
  owners.check_lookup_name(edit tx, new.name)
  quotas.check_room_for(edit tx, new.name, access.all_lookups(), quotas.max_lookups)
  lookup = Lookup { name: new.name, needs: new.needs, gives: new.gives, is_private: new.is_private }
  if lookup.is_private {
    guard.add_private_lookup(edit tx, team, lookup)
    return http.empty(201)
  }

  // This may show a screen with no way home to a visitor who would have been asked to sign in.
  guard.change(edit tx, team, :add_lookup(lookup), Set<Approval>()).reply(if_saved: 201)
}

data Privacy is Json { is_private: Bool }

// Whether `register` will add this lookup without a check, so that it needn't wait for a turn.
fn says_private(body: [u8]) -> Bool {
  text = body.utf8() else return false
  json.try_decode<Privacy>(text) is some(said) and said.is_private
}

pub fn check_gives(needs: Needs, gives: Name, field: Str) {
  if needs.has(gives) {
    fail error.with_field(error.bad_request("a lookup can't need what it gives"), field)
  }
}

// This reads no body, but has never refused a large one.
pub const removing = turns.CheckedRoute {
  route: "DELETE /lookups/:name",
  max_body: limits.largest_body,
}

// A lookup that a published link depends on stays, whoever asks. Only a proposal can approve that.
fn remove(team: Team, edit tx: Tx, name: Name) -> http.Response {
  team.check_owns(error.found(owners.of_lookup(edit tx, name)))

  // Otherwise that proposal could be applied to the next team's lookup of this name.
  proposal_id =
    tx.one<Int>("select id from {access.all_proposals()} where lookup = {name} and status = 'open'")
  if proposal_id is not none {
    fail error.conflict("that lookup has an open proposal", code: "already_proposed")
  }

  guard.change(edit tx, team, :remove_lookup(name), Set<Approval>()).reply(if_saved: 204)
}
