// A screen or a lookup changes only by a proposal, so that its effect on links can be seen first.
import error
import json { Json }
import sql { Row }
import server/db { Page, Tx }
import server/http { Created }
import server/owned
import server/verbs { Verbs }
import ./access { Bearer, Team }
import ./guard
import ./impact { Approval, Stranding }
import ./limits
import ./lookups
import ./names { Name }
import ./owners
import ./parents
import ./quotas { Needs, Parents, Requires }
import ./registry { Edit, Lookup, Screen, home }
import ./stored
import ./turns

pub fn add_routes(edit router: http.Router<Bearer>) {
  router.read("GET /proposals", list_proposals)
  router.read("GET /proposals/:id", show_proposal)
  router.with(
    http.Options { slow: :finish },
    group => group.read("GET /proposals/:id/impact", show_impact),
  )
  router.change("POST /proposals", propose)
  router.change("POST /proposals/:id/withdraw", withdraw)
  router.with(applying.options(), group => group.change("POST /proposals/:id/apply", apply))
}

// A replacement gives every field, so that none is dropped by oversight.
data ScreenDefinition { is_private: Bool, requires: Requires, parents: Parents }

type ScreenChange = replace(ScreenDefinition) | remove

ScreenChange is Json {
  tag = :member("action")
  is_saved = true
}

data LookupDefinition { is_private: Bool, needs: Needs, gives: Name }

type LookupChange = replace(LookupDefinition) | remove

LookupChange is Json {
  tag = :member("action")
  is_saved = true
}

data ForScreen is Json { screen: Name, change: ScreenChange }
data ForLookup is Json { lookup: Name, change: LookupChange }

type Proposed = screen(ForScreen) | lookup(ForLookup)

// Its `screen`, `lookup` and `change`, as the table and the replies have them.
fn Proposed.columns(self) -> (Text?, Text?, json.RawJson) {
  match self {
    :screen(ForScreen { screen, change }) => (screen, none, json.encode_raw(change))
    :lookup(ForLookup { lookup, change }) => (none, lookup, json.encode_raw(change))
  }
}

type Status = open | applied | withdrawn
Status is Json
Status is Row

type Kind = screen | lookup
Kind is Row

// `change` is JSON, whose type depends on `kind`.
data Proposal is Row {
  id: Int,
  kind: Kind,
  name: Name,
  change: Text,
  team: Text,
  team_id: Int,
  status: Status,
}

fn Proposal.proposed(self) -> Proposed {
  // It's for just what the row names.
  claim if succeeds {
    match result {
      :screen(new) => @kind is :screen and new.screen == @name
      :lookup(new) => @kind is :lookup and new.lookup == @name
    }
  }

  match @kind {
    :screen =>
      :screen(ForScreen { screen: @name, change: json.decode_saved<ScreenChange>(@change) })
    :lookup =>
      :lookup(ForLookup { lookup: @name, change: json.decode_saved<LookupChange>(@change) })
  }
}

// The database has each proposal name a screen or a lookup, and never both.
fn listed() -> sql.Rows<Proposal> {
  """
    select proposal.id, team.name as team, team_id, status, change,
      case when screen is not null then 'screen' else 'lookup' end as kind,
      coalesce(screen, lookup) as name
    from {access.all_proposals()} join {access.team_names()} on team.id = team_id
    """
}

data Listed is Json {
  id: Int,
  screen: Text?,
  lookup: Text?,
  team: Text,
  status: Status,
  change: json.RawJson,
}

fn Proposal.shown(self) -> Listed {
  (screen, lookup, change) = @proposed().columns()
  Listed { id: @id, screen, lookup, team: @team, status: @status, change }
}

data Filter is http.Query { status: Status = :open }

fn list_proposals(_: Team, filter: Filter, paging: owned.Wanted<100>) -> Page<Listed> {
  page = db.page<Proposal>(listed().where("status = {filter.status}"), "id", paging.page())
  Page { items: page.items.map(proposal => proposal.shown()), next: page.next }
}

fn show_proposal(_: Team, id: Int) -> Listed {
  error.found(db.find<Proposal>(listed(), id)).shown()
}

data Added is Json, Row { id: Int }

// The last three inputs are the one body, which is looked at and then read as just one type. Each
// type refuses the other's fields, so a body that names both, or neither, is a 400. Decoding the
// Doc here instead would word a 400 differently from every other route.
fn propose(
  team: Team,
  edit tx: Tx,
  body: http.Later<json.Doc>,
  for_lookup: http.Later<ForLookup>,
  for_screen: http.Later<ForScreen>,
) -> Created<Added> {
  proposed: Proposed = if body.read().at("lookup").has_value() {
    :lookup(for_lookup.read())
  } else {
    :screen(for_screen.read())
  }

  (kind, owner_id) = match proposed {
    :screen(new) => (Kind.screen, new.check(edit tx, team))
    :lookup(new) => (Kind.lookup, new.check(edit tx, team))
  }

  // All that can conflict is another open proposal for the same screen or lookup.
  (screen, lookup, change) = proposed.columns()
  added = tx.execute_one<Added>("""
    insert into {access.own_proposals(team)} (screen, lookup, team_id, change)
    values ({screen}, {lookup}, {owner_id}, {json.AsText(change)})
    on conflict do nothing returning id
    """)
    else fail error.conflict("that {kind} has an open proposal", code: "already_proposed")

  Created(added)
}

// Fails unless the team may propose this. Returns the screen's team, whose proposal it will be.
fn ForScreen.check(self, edit tx: Tx, team: Team) -> Int {
  owner_id = error.found(owners.of_screen(edit tx, @screen))
  team.check_owns(owner_id)
  if @screen == home {
    fail error.new(422, "home can't be changed or removed", code: "home_is_fixed")
  }

  if @change is :replace(definition) {
    parents.check_registered(edit tx, @screen, definition.parents, "change.parents")
  }

  owner_id
}

// The same for a lookup, whose replacement is judged before anything is read.
fn ForLookup.check(self, edit tx: Tx, team: Team) -> Int {
  if @change is :replace(definition) {
    lookups.check_gives(definition.needs, definition.gives, "change.gives")
  }

  owner_id = error.found(owners.of_lookup(edit tx, @lookup))
  team.check_owns(owner_id)
  owner_id
}

fn find_open(edit tx: Tx, id: Int) -> Proposal {
  proposal = error.found(tx.find<Proposal>(listed(), id))
  if proposal.status is not :open {
    fail error.conflict("that proposal has been {proposal.status}", code: "closed")
  }

  proposal
}

fn close(team: Team, edit tx: Tx, id: Int, status: Status) {
  tx.must_change("update {access.own_proposals(team)} set status = {status} where id = {id}")
}

fn withdraw(team: Team, edit tx: Tx, id: Int) {
  team.check_owns(find_open(edit tx, id).team_id)
  close(team, edit tx, id, :withdrawn)
}

fn Proposed.as_edit(self) -> Edit {
  // An edit is to just what the proposal names.
  claim match result {
    :replace_screen(name, _) | :remove_screen(name) => self is :screen(new) and new.screen == name
    :replace_lookup(lookup) => self is :lookup(new) and new.lookup == lookup.name
    :remove_lookup(name) => self is :lookup(new) and new.lookup == name
    :add_lookup(_) => false
  }

  claim if self is :screen(new) { result == new.change.as_edit(new.screen) }
  claim if self is :lookup(new) { result == new.change.as_edit(new.lookup) }

  match self {
    :screen(new) => new.change.as_edit(new.screen)
    :lookup(new) => new.change.as_edit(new.lookup)
  }
}

fn ScreenChange.as_edit(self, name: Str) -> Edit {
  // An edit has all that was proposed.
  claim match self {
    :replace(new) => result is :replace_screen(edited, screen)
      and edited == name
      and screen.is_private == new.is_private
      and screen.requires == new.requires
      and screen.parents == new.parents
    :remove => result is :remove_screen(edited) and edited == name
  }

  :replace(ScreenDefinition { is_private, requires, parents }) =
    self else return :remove_screen(name)
  :replace_screen(name, Screen { is_private, requires, parents })
}

fn LookupChange.as_edit(self, name: Str) -> Edit {
  claim match self {
    :replace(new) => result is :replace_lookup(lookup)
      and lookup.name == name
      and lookup.is_private == new.is_private
      and lookup.needs == new.needs
      and lookup.gives == new.gives
    :remove => result is :remove_lookup(edited) and edited == name
  }

  :replace(LookupDefinition { is_private, needs, gives }) = self else return :remove_lookup(name)
  :replace_lookup(Lookup { name, needs, gives, is_private })
}

data Impact is Json { stranded: List<Stranding> }

// This is worked out afresh, since links, screens and lookups may have changed since the proposal.
fn show_impact(_: Team, request: http.Request, id: Int) -> Impact {
  (proposal, current, links) = db.snapshot(tx => {
    (find_open(edit tx, id), stored.registry(edit tx), stored.published_links(edit tx))
  })

  wanted = proposal.proposed().as_edit()
  Impact {
    stranded: request.compute(() => impact.strandings(current, wanted.applied_to(current), links)),
  }
}

pub const applying = turns.CheckedRoute {
  route: "POST /proposals/:id/apply",
  max_body: limits.largest_body,
}

// An impact's rows are approved one by one, so that harm which has come since it was read isn't
// done unseen.
data ApplyBody is Json { strand: List<Approval> = [] }

fn apply(team: Team, edit tx: Tx, id: Int, body: ApplyBody) -> http.Response {
  proposal = find_open(edit tx, id)
  team.check_owns(proposal.team_id)
  close(team, edit tx, id, :applied)
  guard.change(edit tx, team, proposal.proposed().as_edit(), Set.of(body.strand))
    .reply(if_saved: 204)
}
