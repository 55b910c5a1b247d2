// The routes that register and show screens.
import error
import json { Json }
import sql { Row }
import server/db { Page, Tx }
import server/http
import server/owned
import server/verbs { Verbs }
import ./access { Bearer, Team }
import ./guard
import ./names { Name }
import ./parents
import ./quotas { Parents, Requires }
import ./registry { Screen }

pub fn add_routes(edit router: http.Router<Bearer>) {
  router.read("GET /screens", list_screens)
  router.read("GET /screens/:name", show_screen)
  router.change("POST /screens", register)
}

data Listed is Json, Row {
  name: Text,
  team: Text,
  is_private: Bool,
  requires: List<Text>,
  parents: List<Text>,
}

fn listed() -> sql.Rows<Listed> {
  """
    select screen.name, team.name as team, is_private, requires, parents
    from {access.all_screens()} join {access.team_names()} on team.id = team_id
    """
}

fn list_screens(_: Team, paging: owned.Wanted<100>) -> Page<Listed> {
  db.page<Listed>(listed(), "name", paging.page())
}

fn show_screen(_: Team, name: Name) -> Listed {
  error.found(db.one<Listed>("select * from {listed().where("name = {name}")}"))
}

// `is_private` has no default, so that no screen is public by oversight.
data NewScreen is Json { name: Name, is_private: Bool, requires: Requires = [], parents: Parents }

fn register(team: Team, edit tx: Tx, new: NewScreen) -> http.Response {
  screen = Screen { is_private: new.is_private, requires: new.requires, parents: new.parents }
  guard.add_screen(edit tx, team, new.name, screen)
  parents.check_registered(edit tx, new.name, new.parents, "parents")
  quotas.check_room_for(edit tx, new.name, access.all_screens(), quotas.max_screens)
  http.empty(201)
}
