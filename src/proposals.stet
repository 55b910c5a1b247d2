// A registered screen changes only by a proposal, so that its effect on links can be seen first.
import error
import json { Json }
import sql { Row }
import server/db { Page, Tx }
import server/http { Created }
import server/owned
import server/verbs { Verbs }
import ./access { Bearer, Team }
import ./guard
import ./impact { Stranding }
import ./names { Name }
import ./quotas { Parents, Requires }
import ./registry { Edit, Screen, home }
import ./screens
import ./stored

pub fn add_routes(edit router: http.Router<Bearer>) {
  router.read("GET /proposals", list_proposals)
  router.read("GET /proposals/:id", show_proposal)
  router.with(
    http.Options { slow: :finish },
    group => group.read("GET /proposals/:id/impact", show_impact),
  )
  router.change("POST /proposals", propose)
  router.change("POST /proposals/:id/withdraw", withdraw)
  router.with(guard.options(), group => group.change("POST /proposals/:id/apply", apply))
}

// A replacement gives every field, so that none is dropped by oversight.
data Definition { is_private: Bool, requires: Requires, parents: Parents }

type Change = replace(Definition) | remove

Change is Json {
  tag = :member("action")
  is_saved = true
}

type Status = open | applied | withdrawn
Status is Json
Status is Row

data Listed is Json, Row {
  id: Int,
  screen: Text,
  team: Text,
  status: Status,
  change: json.AsText<Change>,
}

fn listed() -> sql.Rows<Listed> {
  """
    select proposal.id, screen, team.name as team, status, change
    from {access.all_proposals()} join {access.team_names()} on team.id = team_id
    """
}

data Filter is http.Query { status: Status = :open }

fn list_proposals(_: Team, filter: Filter, paging: owned.Wanted<100>) -> Page<Listed> {
  db.page<Listed>(listed().where("status = {filter.status}"), "id", paging.page())
}

fn show_proposal(_: Team, id: Int) -> Listed { error.found(db.find<Listed>(listed(), id)) }

data NewProposal is Json { screen: Name, change: Change }
data Added is Json, Row { id: Int }

fn propose(team: Team, edit tx: Tx, new: NewProposal) -> Created<Added> {
  owner_id =
    error.found(tx.one<Int>("select team_id from {access.all_screens()} where name = {new.screen}"))
  team.check_owns(owner_id)
  if new.screen == home {
    fail error.new(422, "home can't be changed or removed", code: "home_is_fixed")
  }

  if new.change is :replace(definition) {
    screens.check_parents(edit tx, new.screen, definition.parents, "change.parents")
  }

  added = tx.execute_one<Added>("""
    insert into {access.own_proposals(team)} (screen, team_id, change)
    values ({new.screen}, {owner_id}, {json.AsText(new.change)})
    on conflict (screen) where status = 'open' do nothing returning id
    """)
  Created(
    added else fail error.conflict("that screen has an open proposal", code: "already_proposed")
  )
}

data Proposal is Row { screen: Text, team_id: Int, status: Status, change: json.AsText<Change> }

fn find_open(edit tx: Tx, id: Int) -> Proposal {
  proposal = error.found(tx.one<Proposal>("select * from {access.all_proposals()} where id = {id}"))
  if proposal.status is not :open {
    fail error.conflict("that proposal has been {proposal.status}", code: "closed")
  }

  proposal
}

fn close(team: Team, edit tx: Tx, id: Int, status: Status) {
  tx.must_change("update {access.own_proposals(team)} set status = {status} where id = {id}")
}

fn withdraw(team: Team, edit tx: Tx, id: Int) {
  team.check_owns(find_open(edit tx, id).team_id)
  close(team, edit tx, id, :withdrawn)
}

fn Proposal.as_edit(self) -> Edit {
  // An edit has all that was proposed.
  claim match @change.value {
    :replace(new) => result is :replace_screen(name, screen)
      and name == @screen
      and screen.is_private == new.is_private
      and screen.requires == new.requires
      and screen.parents == new.parents
    :remove => result is :remove_screen(name) and name == @screen
  }

  :replace(new) = @change.value else return :remove_screen(@screen)
  Definition { is_private, requires, parents } = new
  :replace_screen(@screen, Screen { is_private, requires, parents })
}

data Impact is Json { stranded: List<Stranding> }

// This is worked out afresh, since links and other screens may have changed since the proposal.
fn show_impact(_: Team, request: http.Request, id: Int) -> Impact {
  (proposal, current, links) = db.snapshot(tx => {
    (find_open(edit tx, id), stored.registry(edit tx), stored.published_links(edit tx))
  })

  Impact {
    stranded: request.compute(
      () => impact.strandings(current, proposal.as_edit().applied_to(current), links)
    ),
  }
}

// Links are approved one by one, by id, so that one published since the impact was read isn't
// stranded unseen.
data Approval is Json { strand: List<Int> = [] }

fn apply(team: Team, edit tx: Tx, id: Int, approval: Approval) -> http.Response {
  proposal = find_open(edit tx, id)
  team.check_owns(proposal.team_id)
  close(team, edit tx, id, :applied)
  guard.change(edit tx, team, proposal.as_edit(), Set.of(approval.strand))
}
