// A plain model of the server, which against_model.tests drives. It gets its answers from
// plain.tests, and has to share nothing with the code that it checks.
import json
import server/scenarios { Reply, TestClient }
import ../answers
import ../mall
import ../plain { DrawnLookup, DrawnScreen, Letters, Place }
import ../registry { Link, Lookup, Registry, Screen }
import ../visitors { Visitor }
import ./replies { rows_in, screens_in }
import ./requests {
  Approval, add_lookup, add_screen, add_team, any_harm_to, apply, ask_for_link, lookup_replacement,
  platform, propose, propose_for_lookup, publish, removal, replacement,
}

pub type Caller = shops | orders | platform | deputy

fn Caller.is_platform(self) -> Bool { self is :platform | :deputy }

pub type Slot = first | second | third  // The name of a lookup or a link.
pub type Approving = no_link | first_link | every_link

pub type Action =
  | register(Caller, Place, DrawnScreen)
  | add_lookup(Caller, Slot, DrawnLookup)
  | remove_lookup(Caller, Slot)
  | publish(Caller, Slot, Place, Letters)
  | unpublish(Caller, Slot)
  | publish_again(Caller, Slot)  // The link is deleted, and the caller publishes one just like it.
  | change(proposer: Caller, place: Place, to: DrawnScreen?, applier: Caller, approving: Approving)
  | propose_for_lookup(Caller, Slot, to: DrawnLookup?)  // It stays open.
  | change_lookup(
    proposer: Caller,
    slot: Slot,
    to: DrawnLookup?,
    applier: Caller,
    approving: Approving,
  )

// A removal holds none.
pub type Wanted = screen(Screen?) | lookup(Lookup?)
pub data Proposed { id: Int, name: Text, to: Wanted }

fn Proposed.path(self) -> Text {
  if @to is :screen(_) { "screens/{@name}" } else { "lookups/{@name}" }
}

// Each method sends a request, expects the status that NOTES.md calls for, and follows its effect.
pub data Model {
  clients: List<TestClient>,
  app: Registry,
  published: Map<Text, Link> = Map(),
  link_ids: List<(Int, Text)> = [],        // Every link that has been published, with its name.
  owners: Map<Text, Caller> = Map(),       // By path, such as "screens/a".
  last_owners: Map<Text, Caller> = Map(),  // The same, of every screen and link there has been.
  open: Map<Text, Proposed> = Map(),       // By path too.
}

fn Model.client(self, caller: Caller) -> TestClient { @clients[Int(caller)] }

// The status that refuses this caller a change to what's at `path`, if any does.
fn Model.refusal(self, caller: Caller, path: Str) -> Int? {
  owner = @owners.get(path) else return 404
  if caller == owner or caller.is_platform() { none } else { 403 }
}

fn Model.is_taken_for(self, caller: Caller, path: Str) -> Bool {
  was_anothers = @last_owners.get(path) is some(owner) and owner != caller
  @owners.has(path) or (was_anothers and not caller.is_platform())
}

fn Model.are_parents_of(self, name: Str, screen: Screen) -> Bool {
  screen.parents.all(parent => parent != name and @app.screens.has(parent))
}

// The id of the last link to have this name.
pub fn Model.id_of(self, name: Str) -> Int {
  (@link_ids.last_where(((_, each)) => each == name) else panic("never published")).0
}

// Each is a link's id and name, and a visitor, in the order of a report.
fn Model.worse_off(self, changed: Registry) -> List<(Int, Text, Visitor)> {
  @published.keys().sorted().flat_map(name => {
    Visitor.all
      .filter(visitor => plain.is_worse_off(@app, changed, @published[name], visitor))
      .map(visitor => (@id_of(name), copy name, visitor))
  })
}

fn expect_lists(report: Reply, worse_off: List<(Int, Text, Visitor)>) {
  expect rows_in(report).map(row => (row.link_id, copy row.link, row.visitor)) == worse_off
}

pub fn Model.register(edit self, caller: Caller, name: Str, new: Screen) {
  is_taken = @is_taken_for(caller, "screens/{name}")
  status = if is_taken { 409 } else if @are_parents_of(name, new) { 201 } else { 422 }
  expect add_screen(@client(caller), name, new.parents, new.requires, new.is_private).status()
    == status
  if status != 201 { return }

  @app.screens[name] = new
  @owners["screens/{name}"] = caller
  @last_owners["screens/{name}"] = caller
}

pub fn Model.add_lookup(edit self, caller: Caller, new: Lookup) {
  path = "lookups/{new.name}"
  changed = Registry { screens: @app.screens, lookups: @app.lookups + [copy new] }
  is_refused = @owners.has(path) or not @worse_off(changed).is_empty()
  status = if new.needs.has(new.gives) { 400 } else if is_refused { 409 } else { 201 }
  reply = add_lookup(@client(caller), new.name, new.needs, new.gives, new.is_private)
  expect reply.status() == status
  if status == 409 and not @owners.has(path) { expect_lists(reply, @worse_off(changed)) }
  if status != 201 { return }

  @app = changed
  @owners[path] = caller
}

fn Model.remove_lookup(edit self, caller: Caller, name: Str) {
  path = "lookups/{name}"
  changed = Registry {
    screens: @app.screens,
    lookups: @app.lookups.filter(each => each.name != name),
  }

  is_free = not @open.has(path) and @worse_off(changed).is_empty()
  status = @refusal(caller, path) else if is_free { 204 } else { 409 }
  reply = @client(caller).delete("/{path}")
  expect reply.status() == status
  if status == 409 {
    expect reply.text_at("code")
      == if @open.has(path) { "already_proposed" } else { "would_strand" }
  }

  if status != 204 { return }

  @app = changed
  @owners.swap_remove(path)
}

pub fn Model.publish(edit self, caller: Caller, name: Str, link: Link) {
  is_stranded = Visitor.all.any(visitor => plain.outcome(@app, link, visitor) == "stranded")
  is_taken = @is_taken_for(caller, "links/{name}")
  status = if is_taken { 409 } else if is_stranded { 422 } else { 201 }
  reply = publish(@client(caller), name, link.screen, link.parameters)
  expect reply.status() == status
  if status != 201 { return }

  expect @link_ids.all(((id, _)) => id != reply.int_at("id"))
  @link_ids.push((reply.int_at("id"), name))
  @published[name] = link
  @owners["links/{name}"] = caller
  @last_owners["links/{name}"] = caller
}

pub fn Model.unpublish(edit self, caller: Caller, name: Str) {
  path = "links/{name}"
  status = @refusal(caller, path) else 204
  expect @client(caller).delete("/{path}").status() == status
  if status != 204 { return }

  @published.swap_remove(name)
  @owners.swap_remove(path)
}

// Returns none if it's refused.
pub fn Model.propose(edit self, caller: Caller, name: Str, to: Screen?) -> Proposed? {
  is_valid = name != "home" and (to.map(new => @are_parents_of(name, new)) else true)
  status = @refusal(caller, "screens/{name}")
    else if not is_valid { 422 } else if @open.has("screens/{name}") { 409 } else { 201 }
  body = to.map(new => replacement(new.parents, new.requires, new.is_private)) else removal
  reply = propose(@client(caller), name, body)
  expect reply.status() == status
  if status != 201 { return none }

  proposed = Proposed { id: reply.int_at("id"), name, to: :screen(to) }
  @open[proposed.path()] = proposed
  proposed
}

fn Model.propose_for_lookup(edit self, caller: Caller, name: Str, to: Lookup?) {
  path = "lookups/{name}"
  status = if to is some(new) and new.needs.has(new.gives) {
    400
  } else {
    @refusal(caller, path) else if @open.has(path) { 409 } else { 201 }
  }

  body = to.map(new => lookup_replacement(new.needs, new.gives, new.is_private)) else removal
  reply = propose_for_lookup(@client(caller), name, body)
  expect reply.status() == status
  if status == 201 {
    @open[path] = Proposed { id: reply.int_at("id"), name, to: :lookup(to) }
  }
}

// Approves any harm to these links, by the ids that they now have.
pub fn Model.approvals(self, approving: Approving) -> List<Approval> {
  match approving {
    :no_link => []
    :first_link => any_harm_to([@id_of("first")])
    :every_link => any_harm_to(@published.keys().map(name => @id_of(name)))
  }
}

// A proposal that isn't applied is withdrawn.
pub fn Model.apply(edit self, caller: Caller, proposed: Proposed, approvals: List<Approval>) {
  Proposed { id, name, to } = proposed
  var changed = copy @app
  match to {
    :screen(some(new)) => changed.screens[name] = new
    :screen(none) => changed.screens.swap_remove(name)
    :lookup(some(new)) => changed.lookups =
      @app.lookups.map(each => if each.name == name { copy new } else { copy each })
    :lookup(none) => changed.lookups.retain(each => each.name != name)
  }

  expect_lists(platform().get("/proposals/{id}/impact"), @worse_off(changed))

  path = proposed.path()
  surprised = @worse_off(changed).filter(((link_id, link, visitor)) => {
    enough = [plain.outcome(changed, @published[link], visitor), "stranded"]
    not enough.any(after => approvals.has(Approval { link_id, visitor, after }))
  })

  may_approve = approvals.is_empty() or caller.is_platform()
  is_stale = to is :screen(some(new)) and not @are_parents_of(name, new)
  status = @refusal(caller, path)
    else if not may_approve {
      403
    } else if is_stale {
      422
    } else if surprised.is_empty() {
      204
    } else {
      409
    }

  reply = apply(@client(caller), id, approvals)
  expect reply.status() == status
  if status == 409 { expect_lists(reply, surprised) }
  @open.swap_remove(path)
  if status != 204 {
    expect @client(@owners[path]).post("/proposals/{id}/withdraw", "").status() == 204
    return
  }

  @app = changed
  if to is :screen(none) | :lookup(none) { @owners.swap_remove(path) }
}

pub fn Model.act(edit self, action: Action) {
  match action {
    :register(caller, place, drawn) => @register(caller, place.name, drawn.build())
    :add_lookup(caller, slot, drawn) => @add_lookup(caller, drawn.build(slot.name))
    :remove_lookup(caller, slot) => @remove_lookup(caller, slot.name)
    :publish(caller, slot, place, letters) =>
      @publish(caller, slot.name, Link { screen: place.name, parameters: plain.names_in(letters) })
    :unpublish(caller, slot) => @unpublish(caller, slot.name)
    :publish_again(caller, slot) => {
      link = @published.get(slot.name) else return
      @unpublish(:platform, slot.name)
      @publish(caller, slot.name, link)
    }
    :change(proposer, place, drawn, applier, approving) => {
      proposed = @propose(proposer, place.name, drawn.map(screen => screen.build())) else return
      @apply(applier, proposed, @approvals(approving))
    }
    :propose_for_lookup(caller, slot, drawn) =>
      @propose_for_lookup(caller, slot.name, drawn.map(lookup => lookup.build(slot.name)))
    :change_lookup(proposer, slot, drawn, applier, approving) => {
      @propose_for_lookup(proposer, slot.name, drawn.map(lookup => lookup.build(slot.name)))

      // If an earlier proposal is still open, it's that one.
      proposed = @open.get("lookups/{slot.name}") else return
      @apply(applier, proposed, @approvals(approving))
    }
  }
}

data ScreenShown is json.Json {
  name: Text,
  team: Text,
  is_private: Bool,
  requires: List<Text>,
  parents: List<Text>,
}

data LookupShown is json.Json {
  name: Text,
  team: Text,
  is_private: Bool,
  needs: List<Text>,
  gives: Text,
}

pub fn Model.expect_server_agrees(self) {
  shown = @app.screens.keys().sorted().map(name => {
    Screen { is_private, requires, parents } = @app.screens[name]
    ScreenShown { name, team: @owners["screens/{name}"].name, is_private, requires, parents }
  })

  expect platform().get("/screens").json_at("items") == json.encode(shown)
  lookups = @app.lookups.sorted_by(lookup => lookup.name[..]).map(lookup => {
    Lookup { name, needs, gives, is_private } = lookup
    LookupShown { name, team: @owners["lookups/{name}"].name, is_private, needs, gives }
  })

  expect platform().get("/lookups").json_at("items") == json.encode(lookups)
  expect platform().get("/links").int_at("items.size") == @published.size
  for name, link in @published {
    for visitor in Visitor.all {
      trail = plain.trail(@app, link, visitor).map(found => found.join(" "))
      reply = ask_for_link(name, visitor)
      expect screens_in(reply) == (trail else plain.outcome(@app, link, visitor))
      steps = match json.decode<answers.Answer>(reply.body) {
        :stranded(_) => continue
        :trail(found) => found.steps
        :sign_in_first(sign_in) => {
          expect plain.back(@app, link) == sign_in.back.map(step => copy step.screen)
          sign_in.back
        }
      }

      chosen = plain.chosen_lookups(@app, link, visitor)
      for step in steps {
        expect step.lookups.all(lookup => lookup.name == chosen[lookup.gives])
      }
    }
  }
}

// Drawn actions would seldom build links with something to lose, so the model starts with some.
pub fn start_model() -> Model {
  var model = Model {
    clients: [add_team("shops"), add_team("orders"), platform(), add_team("deputy", "platform")],
    app: Registry { screens: Map.of_pairs<Text, Screen>([("home", mall.screen([]))]), lookups: [] },
  }

  model.owners["screens/home"] = :platform
  model.register(:shops, "a", mall.screen(["home"], ["w"]))
  model.register(:orders, "b", mall.screen(["a"], ["v"], is_private: true))
  model.register(:orders, "c", mall.screen(["b", "a"], ["v"]))
  model.add_lookup(:shops, Lookup { name: "first", needs: ["v"], gives: "w" })
  model.publish(:orders, "first", mall.link("c", ["v", "x"]))
  model.publish(:shops, "second", mall.link("b", ["v", "y"]))
  model
}
