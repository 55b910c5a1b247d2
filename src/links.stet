// The routes for links and their trails.
import error
import json { Json }
import sql { Row }
import server/db { Page, Tx }
import server/http { Created }
import server/owned
import server/verbs { Verbs }
import ./access { AnyTeam, Bearer, Team }
import ./answers { Answer }
import ./carried
import ./graph { Graph }
import ./names { Name }
import ./owners
import ./quotas { Parameters }
import ./registry { Link }
import ./rules
import ./stored
import ./visitors { Visitor }

pub fn add_routes(edit router: http.Router<Bearer>) {
  router.query("GET /trail", show_trail)
  router.read("GET /links", list_links)
  router.change("POST /links", publish)
  router.change("DELETE /links/:name", unpublish)
  router.query("GET /links/:name/trail", show_published_trail)
}

// `visitor` has no default, so that nobody is taken to be signed in by oversight.
data Asked is http.Query { screen: Name, visitor: Visitor }

fn show_trail(_: AnyTeam, edit tx: Tx, request: http.Request, asked: Asked) -> Answer {
  link = Link { screen: asked.screen, parameters: carried.parameters(request.target()) }
  answers.answer(stored.registry(edit tx), link, asked.visitor)
}

data Listed is Json, Row { id: Int, name: Text, team: Text, screen: Text, parameters: List<Text> }

fn list_links(_: Team, paging: owned.Wanted<100>) -> Page<Listed> {
  rows: sql.Rows<Listed> = """
    select link.id, link.name, team.name as team, screen, parameters
    from {access.all_links()} join {access.team_names()} on team.id = team_id
    """
  db.page<Listed>(rows, "name", paging.page())
}

data NewLink is Json { name: Name, screen: Name, parameters: Parameters = [] }
data Added is Json, Row { id: Int }

fn publish(team: Team, edit tx: Tx, new: NewLink) -> Created<Added> {
  // No link is stranded from the start.
  claim if succeeds {
    last stored.registry(_) returned app and every visitor: Visitor {
      rules.Visit {
        app,
        link: Link { screen: new.screen, parameters: new.parameters },
        visitor,
      }.leads_somewhere()
    }
  }

  owners.check_link_name(edit tx, team, new.name)
  added = tx.execute_one<Added>("""
    insert into {access.own_links(team)} (name, team_id, screen, parameters)
    values ({new.name}, {team.id}, {new.screen}, {new.parameters}::text[])
    on conflict (name) do nothing returning id
    """)
    else fail owners.link_name_taken()

  quotas.check_room_for(edit tx, new.name, access.all_links(), quotas.max_links)
  current = stored.registry(edit tx)
  link = Link { screen: new.screen, parameters: new.parameters }
  graph = Graph(current)
  open = graph.open(link)
  for at, visitor in Visitor.all {
    invariant every tried in Visitor.all[..at] {
      rules.Visit { app: current, link, visitor: tried }.leads_somewhere()
    }

    if open.trail(visitor) is none and not open.needs_sign_in(visitor) {
      why = answers.why_stranded(open)
      fail error.new(422, "a {visitor} visitor would be stranded: {why.reason}", code: "stranded")
    }
  }

  Created(added)
}

data Owned is Row { id: Int, team_id: Int }

fn unpublish(team: Team, edit tx: Tx, name: Name) {
  link = error.found(tx.one<Owned>("select * from {access.all_links()} where name = {name}"))
  team.check_owns(link.team_id)
  tx.must_change("delete from {access.own_links(team)} where name = {name}")
  tx.execute("""
    insert into {access.own_deleted_links(team)} (name, id, team_id)
    values ({name}, {link.id}, {link.team_id})
    """)
}

data ForVisitor is http.Query { visitor: Visitor }

fn show_published_trail(_: AnyTeam, edit tx: Tx, name: Name, asked: ForVisitor) -> Answer {
  link = error.found(tx.one<Link>("select * from {access.all_links()} where name = {name}"))
  answers.answer(stored.registry(edit tx), link, asked.visitor)
}
