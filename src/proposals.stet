// A screen or a lookup changes only by a proposal, so that its effect on links can be seen first.
import error
import json { Json }
import sql { Row }
import server/db { Page, Tx }
import server/http { Created }
import server/owned
import server/verbs { Verbs }
import ./access { Bearer, Team }
import ./guard
import ./impact { Approval, Stranding }
import ./limits
import ./lookups
import ./names { Name }
import ./owners
import ./parents
import ./quotas { Needs, Parents, Requires }
import ./registry { Edit, Lookup, Screen, home }
import ./stored
import ./turns

pub fn add_routes(edit router: http.Router<Bearer>) {
  router.read("GET /proposals", list_proposals)
  router.read("GET /proposals/:id", show_proposal)
  router.with(
    http.Options { slow: :finish },
    group => group.read("GET /proposals/:id/impact", show_impact),
  )
  router.change("POST /proposals", propose)
  router.change("POST /proposals/:id/withdraw", withdraw)
  router.with(applying.options(), group => group.change("POST /proposals/:id/apply", apply))
}

// A replacement gives every field, so that none is dropped by oversight.
data ScreenDefinition { is_private: Bool, requires: Requires, parents: Parents }

type ScreenChange = replace(ScreenDefinition) | remove

ScreenChange is Json {
  tag = :member("action")
  is_saved = true
}

data LookupDefinition { is_private: Bool, needs: Needs, gives: Name }

type LookupChange = replace(LookupDefinition) | remove

LookupChange is Json {
  tag = :member("action")
  is_saved = true
}

type Status = open | applied | withdrawn
Status is Json
Status is Row

// It has a screen and its change, or else a lookup and its change.
data Proposal is Row {
  id: Int,
  screen: Text?,
  change: json.AsText<ScreenChange>?,
  lookup: Text?,
  lookup_change: json.AsText<LookupChange>?,
  team: Text,
  team_id: Int,
  status: Status,
}

fn listed() -> sql.Rows<Proposal> {
  """
    select proposal.id, team.name as team, team_id, status,
      screen, case when screen is not null then change end as change,
      lookup, case when lookup is not null then change end as lookup_change
    from {access.all_proposals()} join {access.team_names()} on team.id = team_id
    """
}

data Listed is Json {
  id: Int,
  screen: Text?,
  lookup: Text?,
  team: Text,
  status: Status,
  change: json.RawJson,
}

fn Proposal.shown(self) -> Listed {
  change = if @screen is not none {
    json.encode_raw(@change)
  } else {
    json.encode_raw(@lookup_change)
  }

  Listed { id: @id, screen: @screen, lookup: @lookup, team: @team, status: @status, change }
}

data Filter is http.Query { status: Status = :open }

fn list_proposals(_: Team, filter: Filter, paging: owned.Wanted<100>) -> Page<Listed> {
  page = db.page<Proposal>(listed().where("status = {filter.status}"), "id", paging.page())
  Page { items: page.items.map(proposal => proposal.shown()), next: page.next }
}

fn show_proposal(_: Team, id: Int) -> Listed {
  error.found(db.find<Proposal>(listed(), id)).shown()
}

data ForScreen is Json { screen: Name, change: ScreenChange }
data ForLookup is Json { lookup: Name, change: LookupChange }
data Added is Json, Row { id: Int }

// Each type refuses the other's fields, so a body that names both, or neither, is a 400.
fn propose(
  team: Team,
  edit tx: Tx,
  body: http.Later<json.Doc>,
  for_lookup: http.Later<ForLookup>,
  for_screen: http.Later<ForScreen>,
) -> Created<Added> {
  if body.read().at("lookup").has_value() {
    Created(propose_for_lookup(team, edit tx, for_lookup.read()))
  } else {
    Created(propose_for_screen(team, edit tx, for_screen.read()))
  }
}

fn propose_for_screen(team: Team, edit tx: Tx, new: ForScreen) -> Added {
  owner_id = error.found(owners.of_screen(edit tx, new.screen))
  team.check_owns(owner_id)
  if new.screen == home {
    fail error.new(422, "home can't be changed or removed", code: "home_is_fixed")
  }

  if new.change is :replace(definition) {
    parents.check_registered(edit tx, new.screen, definition.parents, "change.parents")
  }

  added = tx.execute_one<Added>("""
    insert into {access.own_proposals(team)} (screen, team_id, change)
    values ({new.screen}, {owner_id}, {json.AsText(new.change)})
    on conflict (screen) where status = 'open' do nothing returning id
    """)
  added else fail error.conflict("that screen has an open proposal", code: "already_proposed")
}

fn propose_for_lookup(team: Team, edit tx: Tx, new: ForLookup) -> Added {
  if new.change is :replace(definition) {
    lookups.check_gives(definition.needs, definition.gives, "change.gives")
  }

  owner_id = error.found(owners.of_lookup(edit tx, new.lookup))
  team.check_owns(owner_id)
  added = tx.execute_one<Added>("""
    insert into {access.own_proposals(team)} (lookup, team_id, change)
    values ({new.lookup}, {owner_id}, {json.AsText(new.change)})
    on conflict (lookup) where status = 'open' do nothing returning id
    """)
  added else fail error.conflict("that lookup has an open proposal", code: "already_proposed")
}

fn find_open(edit tx: Tx, id: Int) -> Proposal {
  proposal = error.found(tx.find<Proposal>(listed(), id))
  if proposal.status is not :open {
    fail error.conflict("that proposal has been {proposal.status}", code: "closed")
  }

  proposal
}

fn close(team: Team, edit tx: Tx, id: Int, status: Status) {
  tx.must_change("update {access.own_proposals(team)} set status = {status} where id = {id}")
}

fn withdraw(team: Team, edit tx: Tx, id: Int) {
  team.check_owns(find_open(edit tx, id).team_id)
  close(team, edit tx, id, :withdrawn)
}

fn Proposal.as_edit(self) -> Edit {
  // An edit is to just what the proposal names.
  claim match result {
    :replace_screen(name, _) | :remove_screen(name) => @screen == name
    :replace_lookup(lookup) => @lookup == lookup.name
    :remove_lookup(name) => @lookup == name
    :add_lookup(_) => false
  }

  claim if @screen is some(name) and @change is some(change) {
    result == change.value.as_edit(name)
  }

  claim if @screen is none and @lookup is some(name) and @lookup_change is some(change) {
    result == change.value.as_edit(name)
  }

  if @screen is some(name) and @change is some(change) { return change.value.as_edit(name) }
  if @lookup is some(name) and @lookup_change is some(change) { return change.value.as_edit(name) }
  panic("the database has each proposal name a screen or a lookup")
}

fn ScreenChange.as_edit(self, name: Str) -> Edit {
  // An edit has all that was proposed.
  claim match self {
    :replace(new) => result is :replace_screen(edited, screen)
      and edited == name
      and screen.is_private == new.is_private
      and screen.requires == new.requires
      and screen.parents == new.parents
    :remove => result is :remove_screen(edited) and edited == name
  }

  :replace(ScreenDefinition { is_private, requires, parents }) =
    self else return :remove_screen(name)
  :replace_screen(name, Screen { is_private, requires, parents })
}

fn LookupChange.as_edit(self, name: Str) -> Edit {
  claim match self {
    :replace(new) => result is :replace_lookup(lookup)
      and lookup.name == name
      and lookup.is_private == new.is_private
      and lookup.needs == new.needs
      and lookup.gives == new.gives
    :remove => result is :remove_lookup(edited) and edited == name
  }

  :replace(LookupDefinition { is_private, needs, gives }) = self else return :remove_lookup(name)
  :replace_lookup(Lookup { name, needs, gives, is_private })
}

data Impact is Json { stranded: List<Stranding> }

// This is worked out afresh, since links, screens and lookups may have changed since the proposal.
fn show_impact(_: Team, request: http.Request, id: Int) -> Impact {
  (proposal, current, links) = db.snapshot(tx => {
    (find_open(edit tx, id), stored.registry(edit tx), stored.published_links(edit tx))
  })

  Impact {
    stranded: request.compute(
      () => impact.strandings(current, proposal.as_edit().applied_to(current), links)
    ),
  }
}

pub const applying = turns.CheckedRoute {
  route: "POST /proposals/:id/apply",
  max_body: limits.largest_body,
}

// An impact's rows are approved one by one, so that harm which has come since it was read isn't
// done unseen.
data ApplyBody is Json { strand: List<Approval> = [] }

fn apply(team: Team, edit tx: Tx, id: Int, body: ApplyBody) -> http.Response {
  proposal = find_open(edit tx, id)
  team.check_owns(proposal.team_id)
  close(team, edit tx, id, :applied)
  guard.change(edit tx, team, proposal.as_edit(), Set.of(body.strand)).reply(if_saved: 204)
}
