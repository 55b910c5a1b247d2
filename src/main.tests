// These tests run the real server beside an empty database, on a simulated network and clock.
import json
import server/scenarios { Reply, TestClient }
import ./answers
import ./mall
import ./plain { DrawnLookup, DrawnScreen, Letter, Letters, Place }
import ./registry { Link, Lookup, Registry, Screen }
import ./trails { Visitor }
import ./scenes/replies { rows_in, screens_in }
import ./scenes/requests {
  Approval, add_lookup, add_screen, add_team, any_harm_to, apply, ask_for_link, lookup_replacement,
  platform, propose, propose_for_lookup, publish, removal, replacement,
}

with main

// ## The server against a plain model

type Caller = shops | orders | platform | deputy

fn Caller.is_platform(self) -> Bool { self is :platform | :deputy }

type Slot = first | second | third  // The name of a lookup or a link.
type Approving = no_link | first_link | every_link

type Action =
  | register(Caller, Place, DrawnScreen)
  | add_lookup(Caller, Slot, DrawnLookup)
  | remove_lookup(Caller, Slot)
  | publish(Caller, Slot, Place, Letters)
  | unpublish(Caller, Slot)
  | publish_again(Caller, Slot)  // The link is deleted, and the caller publishes one just like it.
  | change(proposer: Caller, place: Place, to: DrawnScreen?, applier: Caller, approving: Approving)
  | propose_for_lookup(Caller, Slot, to: DrawnLookup?)  // It stays open.
  | change_lookup(
    proposer: Caller,
    slot: Slot,
    to: DrawnLookup?,
    applier: Caller,
    approving: Approving,
  )

type Actions = List<Action> where it.size <= 12
type FewActions = List<Action> where it.size <= 5

// A removal holds none.
type Wanted = screen(Screen?) | lookup(Lookup?)
data Proposed { id: Int, name: Text, to: Wanted }

fn Proposed.path(self) -> Text {
  if @to is :screen(_) { "screens/{@name}" } else { "lookups/{@name}" }
}

// Each method sends a request, expects the status that NOTES.md calls for, and follows its effect.
data Model {
  clients: List<TestClient>,
  app: Registry,
  published: Map<Text, Link> = Map(),
  link_ids: List<(Int, Text)> = [],        // Every link that has been published, with its name.
  owners: Map<Text, Caller> = Map(),       // By path, such as "screens/a".
  last_owners: Map<Text, Caller> = Map(),  // The same, of every screen and link there has been.
  open: Map<Text, Proposed> = Map(),       // By path too.
}

fn Model.client(self, caller: Caller) -> TestClient { @clients[Int(caller)] }

// The status that refuses this caller a change to what's at `path`, if any does.
fn Model.refusal(self, caller: Caller, path: Str) -> Int? {
  owner = @owners.get(path) else return 404
  if caller == owner or caller.is_platform() { none } else { 403 }
}

fn Model.is_taken_for(self, caller: Caller, path: Str) -> Bool {
  was_anothers = @last_owners.get(path) is some(owner) and owner != caller
  @owners.has(path) or (was_anothers and not caller.is_platform())
}

fn Model.are_parents_of(self, name: Str, screen: Screen) -> Bool {
  screen.parents.all(parent => parent != name and @app.screens.has(parent))
}

// The id of the last link to have this name.
fn Model.id_of(self, name: Str) -> Int {
  (@link_ids.last_where(((_, each)) => each == name) else panic("never published")).0
}

// Each is a link's id and name, and a visitor, in the order of a report.
fn Model.worse_off(self, changed: Registry) -> List<(Int, Text, Visitor)> {
  @published.keys().sorted().flat_map(name => {
    Visitor.all
      .filter(visitor => plain.is_worse_off(@app, changed, @published[name], visitor))
      .map(visitor => (@id_of(name), copy name, visitor))
  })
}

fn expect_lists(report: Reply, worse_off: List<(Int, Text, Visitor)>) {
  expect rows_in(report).map(row => (row.link_id, copy row.link, row.visitor)) == worse_off
}

fn Model.register(edit self, caller: Caller, name: Str, new: Screen) {
  is_taken = @is_taken_for(caller, "screens/{name}")
  status = if is_taken { 409 } else if @are_parents_of(name, new) { 201 } else { 422 }
  expect add_screen(@client(caller), name, new.parents, new.requires, new.is_private).status()
    == status
  if status != 201 { return }

  @app.screens[name] = new
  @owners["screens/{name}"] = caller
  @last_owners["screens/{name}"] = caller
}

fn Model.add_lookup(edit self, caller: Caller, new: Lookup) {
  path = "lookups/{new.name}"
  changed = Registry { screens: @app.screens, lookups: @app.lookups + [copy new] }
  is_refused = @owners.has(path) or not @worse_off(changed).is_empty()
  status = if new.needs.has(new.gives) { 400 } else if is_refused { 409 } else { 201 }
  reply = add_lookup(@client(caller), new.name, new.needs, new.gives, new.is_private)
  expect reply.status() == status
  if status == 409 and not @owners.has(path) { expect_lists(reply, @worse_off(changed)) }
  if status != 201 { return }

  @app = changed
  @owners[path] = caller
}

fn Model.remove_lookup(edit self, caller: Caller, name: Str) {
  path = "lookups/{name}"
  changed = Registry {
    screens: @app.screens,
    lookups: @app.lookups.filter(each => each.name != name),
  }

  is_free = not @open.has(path) and @worse_off(changed).is_empty()
  status = @refusal(caller, path) else if is_free { 204 } else { 409 }
  reply = @client(caller).delete("/{path}")
  expect reply.status() == status
  if status == 409 {
    expect reply.text_at("code")
      == if @open.has(path) { "already_proposed" } else { "would_strand" }
  }

  if status != 204 { return }

  @app = changed
  @owners.swap_remove(path)
}

fn Model.publish(edit self, caller: Caller, name: Str, link: Link) {
  is_stranded = Visitor.all.any(visitor => plain.outcome(@app, link, visitor) == "stranded")
  is_taken = @is_taken_for(caller, "links/{name}")
  status = if is_taken { 409 } else if is_stranded { 422 } else { 201 }
  reply = publish(@client(caller), name, link.screen, link.parameters)
  expect reply.status() == status
  if status != 201 { return }

  expect @link_ids.all(((id, _)) => id != reply.int_at("id"))
  @link_ids.push((reply.int_at("id"), name))
  @published[name] = link
  @owners["links/{name}"] = caller
  @last_owners["links/{name}"] = caller
}

fn Model.unpublish(edit self, caller: Caller, name: Str) {
  path = "links/{name}"
  status = @refusal(caller, path) else 204
  expect @client(caller).delete("/{path}").status() == status
  if status != 204 { return }

  @published.swap_remove(name)
  @owners.swap_remove(path)
}

// Returns none if it's refused.
fn Model.propose(edit self, caller: Caller, name: Str, to: Screen?) -> Proposed? {
  is_valid = name != "home" and (to.map(new => @are_parents_of(name, new)) else true)
  status = @refusal(caller, "screens/{name}")
    else if not is_valid { 422 } else if @open.has("screens/{name}") { 409 } else { 201 }
  body = to.map(new => replacement(new.parents, new.requires, new.is_private)) else removal
  reply = propose(@client(caller), name, body)
  expect reply.status() == status
  if status != 201 { return none }

  proposed = Proposed { id: reply.int_at("id"), name, to: :screen(to) }
  @open[proposed.path()] = proposed
  proposed
}

fn Model.propose_for_lookup(edit self, caller: Caller, name: Str, to: Lookup?) {
  path = "lookups/{name}"
  status = if to is some(new) and new.needs.has(new.gives) {
    400
  } else {
    @refusal(caller, path) else if @open.has(path) { 409 } else { 201 }
  }

  body = to.map(new => lookup_replacement(new.needs, new.gives, new.is_private)) else removal
  reply = propose_for_lookup(@client(caller), name, body)
  expect reply.status() == status
  if status == 201 {
    @open[path] = Proposed { id: reply.int_at("id"), name, to: :lookup(to) }
  }
}

// Approves any harm to these links, by the ids that they now have.
fn Model.approvals(self, approving: Approving) -> List<Approval> {
  match approving {
    :no_link => []
    :first_link => any_harm_to([@id_of("first")])
    :every_link => any_harm_to(@published.keys().map(name => @id_of(name)))
  }
}

// A proposal that isn't applied is withdrawn.
fn Model.apply(edit self, caller: Caller, proposed: Proposed, approvals: List<Approval>) {
  Proposed { id, name, to } = proposed
  var changed = copy @app
  match to {
    :screen(some(new)) => changed.screens[name] = new
    :screen(none) => changed.screens.swap_remove(name)
    :lookup(some(new)) => changed.lookups =
      @app.lookups.map(each => if each.name == name { copy new } else { copy each })
    :lookup(none) => changed.lookups.retain(each => each.name != name)
  }

  expect_lists(platform().get("/proposals/{id}/impact"), @worse_off(changed))

  path = proposed.path()
  surprised = @worse_off(changed).filter(((link_id, link, visitor)) => {
    enough = [plain.outcome(changed, @published[link], visitor), "stranded"]
    not enough.any(after => approvals.has(Approval { link_id, visitor, after }))
  })

  may_approve = approvals.is_empty() or caller.is_platform()
  is_stale = to is :screen(some(new)) and not @are_parents_of(name, new)
  status = @refusal(caller, path)
    else if not may_approve {
      403
    } else if is_stale {
      422
    } else if surprised.is_empty() {
      204
    } else {
      409
    }

  reply = apply(@client(caller), id, approvals)
  expect reply.status() == status
  if status == 409 { expect_lists(reply, surprised) }
  @open.swap_remove(path)
  if status != 204 {
    expect @client(@owners[path]).post("/proposals/{id}/withdraw", "").status() == 204
    return
  }

  @app = changed
  if to is :screen(none) | :lookup(none) { @owners.swap_remove(path) }
}

fn Model.act(edit self, action: Action) {
  match action {
    :register(caller, place, drawn) => @register(caller, place.name, drawn.build())
    :add_lookup(caller, slot, drawn) => @add_lookup(caller, drawn.build(slot.name))
    :remove_lookup(caller, slot) => @remove_lookup(caller, slot.name)
    :publish(caller, slot, place, letters) =>
      @publish(caller, slot.name, Link { screen: place.name, parameters: plain.names_in(letters) })
    :unpublish(caller, slot) => @unpublish(caller, slot.name)
    :publish_again(caller, slot) => {
      link = @published.get(slot.name) else return
      @unpublish(:platform, slot.name)
      @publish(caller, slot.name, link)
    }
    :change(proposer, place, drawn, applier, approving) => {
      proposed = @propose(proposer, place.name, drawn.map(screen => screen.build())) else return
      @apply(applier, proposed, @approvals(approving))
    }
    :propose_for_lookup(caller, slot, drawn) =>
      @propose_for_lookup(caller, slot.name, drawn.map(lookup => lookup.build(slot.name)))
    :change_lookup(proposer, slot, drawn, applier, approving) => {
      @propose_for_lookup(proposer, slot.name, drawn.map(lookup => lookup.build(slot.name)))

      // If an earlier proposal is still open, it's that one.
      proposed = @open.get("lookups/{slot.name}") else return
      @apply(applier, proposed, @approvals(approving))
    }
  }
}

data ScreenShown is json.Json {
  name: Text,
  team: Text,
  is_private: Bool,
  requires: List<Text>,
  parents: List<Text>,
}

data LookupShown is json.Json {
  name: Text,
  team: Text,
  is_private: Bool,
  needs: List<Text>,
  gives: Text,
}

fn Model.expect_server_agrees(self) {
  shown = @app.screens.keys().sorted().map(name => {
    Screen { is_private, requires, parents } = @app.screens[name]
    ScreenShown { name, team: @owners["screens/{name}"].name, is_private, requires, parents }
  })

  expect platform().get("/screens").json_at("items") == json.encode(shown)
  lookups = @app.lookups.sorted_by(lookup => lookup.name[..]).map(lookup => {
    Lookup { name, needs, gives, is_private } = lookup
    LookupShown { name, team: @owners["lookups/{name}"].name, is_private, needs, gives }
  })

  expect platform().get("/lookups").json_at("items") == json.encode(lookups)
  expect platform().get("/links").int_at("items.size") == @published.size
  for name, link in @published {
    for visitor in Visitor.all {
      trail = plain.trail(@app, link, visitor).map(found => found.join(" "))
      reply = ask_for_link(name, visitor)
      expect screens_in(reply) == (trail else plain.outcome(@app, link, visitor))
      steps = match json.decode<answers.Answer>(reply.body) {
        :stranded(_) => continue
        :trail(found) => found.steps
        :sign_in_first(sign_in) => {
          expect plain.back(@app, link) == sign_in.back.map(step => copy step.screen)
          sign_in.back
        }
      }

      chosen = plain.chosen_lookups(@app, link, visitor)
      for step in steps {
        expect step.lookups.all(lookup => lookup.name == chosen[lookup.gives])
      }
    }
  }
}

// Drawn actions would seldom build links with something to lose, so the model starts with some.
fn start_model() -> Model {
  var model = Model {
    clients: [add_team("shops"), add_team("orders"), platform(), add_team("deputy", "platform")],
    app: Registry { screens: Map.of_pairs<Text, Screen>([("home", mall.screen([]))]), lookups: [] },
  }

  model.owners["screens/home"] = :platform
  model.register(:shops, "a", mall.screen(["home"], ["w"]))
  model.register(:orders, "b", mall.screen(["a"], ["v"], is_private: true))
  model.register(:orders, "c", mall.screen(["b", "a"], ["v"]))
  model.add_lookup(:shops, Lookup { name: "first", needs: ["v"], gives: "w" })
  model.publish(:orders, "first", mall.link("c", ["v", "x"]))
  model.publish(:shops, "second", mall.link("b", ["v", "y"]))
  model
}

test "the server saves, refuses and reports just what a plain model does" (actions: Actions) {
  set_time_limit(5m)
  with_server(() => {
    var model = start_model()
    for action in actions {
      model.act(action)
      model.expect_server_agrees()
    }
  })
}

type LookupAction =
  | add(Caller, Slot, Letter, is_private: Bool)
  | remove(Caller, Slot)
  | change(Caller, Slot, Letter?, is_private: Bool, approving: Approving)

type LookupActions = List<LookupAction> where it.size <= 8

// Any other drawn lookup is seldom one that a link can run, or that gives what a screen lacks.
fn LookupAction.widened(self) -> Action {
  match self {
    :add(caller, slot, gives, is_private) =>
      :add_lookup(caller, slot, DrawnLookup { needs: [:v, :v], gives, is_private })
    :remove(caller, slot) => :remove_lookup(caller, slot)
    :change(caller, slot, letter, is_private, approving) => {
      to = letter.map(gives => DrawnLookup { needs: [:v, :v], gives, is_private })
      :change_lookup(:platform, slot, to, caller, approving)
    }
  }
}

test "no change to the lookups strands a link that wasn't approved, with private ones about" (
  actions: LookupActions,
) {
  set_time_limit(5m)
  with_server(() => {
    // Signed out, the link `third` is sign_in_first, and a public lookup for z would strand it.
    var model = start_model()
    model.register(:orders, "d", mall.screen(["b"], ["z"]))
    model.add_lookup(:orders, Lookup { name: "second", needs: ["v"], gives: "z", is_private: true })
    model.publish(:orders, "third", mall.link("d", ["v"]))
    for action in actions {
      model.act(action.widened())
      model.expect_server_agrees()
    }
  })
}

type Churn = add | replace | remove | remove_by_proposal

test "a lookup keeps its rank until it's removed, however the others come and go" (
  churn: [(Churn, Slot, Bool); 8],
) {
  set_time_limit(5m)
  with_server(() => {
    // Every lookup gets w from v, as `first` does, so they all tie.
    var model = start_model()
    for name in ["third", "second"] {
      model.add_lookup(:orders, Lookup { name, needs: ["v"], gives: "w" })
    }

    for (kind, slot, is_private) in churn {
      action: LookupAction = match kind {
        :add => :add(:orders, slot, :w, is_private)
        :replace => :change(:platform, slot, :w, is_private, :no_link)
        :remove => :remove(:platform, slot)
        :remove_by_proposal => :change(:platform, slot, none, is_private, :no_link)
      }

      model.act(action.widened())
      model.expect_server_agrees()
    }
  })
}

test "an approval covers just the links that were seen, whatever happens before it's sent" (
  place: Place,
  to: DrawnScreen?,
  meanwhile: FewActions,
) {
  set_time_limit(5m)
  with_server(() => {
    var model = start_model()
    proposed = model.propose(:platform, place.name, to.map(screen => screen.build())) else return
    seen = model.approvals(:every_link)
    for action in meanwhile { model.act(action) }

    model.apply(:platform, proposed, seen)
    model.expect_server_agrees()
  })
}

// The link `first` opens `c`, whose only way home would be by `d`. So as `d` changes, each visitor
// meets every outcome that they can, under every approval.
test "a visitor only meets an outcome that was approved for them, or a better one" {
  set_time_limit(5m)
  with_server(() => {
    var model = start_model()
    model.register(:shops, "d", mall.screen(["home"]))
    to = mall.screen(["d"], is_private: each(false, true))
    proposed = model.propose(:orders, "c", to) else panic("refused")

    meanwhile = mall.screen(["home"], [each("v", "z")], is_private: each(false, true))
    model.apply(:shops, model.propose(:shops, "d", meanwhile) else panic("refused"), [])

    var strand = any_harm_to([model.id_of("second")])
    for visitor in Visitor.all {
      after = ["sign_in_first", "stranded"].get(each(0..3)) else continue
      strand.push(Approval { link_id: model.id_of("first"), visitor, after })
    }

    model.apply(:platform, proposed, strand)
    model.expect_server_agrees()
  })
}

test "a proposal is refused for any parent that has gone, after each 403 and before would_strand" {
  set_time_limit(5m)
  with_server(() => {
    var model = start_model()
    model.register(:shops, "d", mall.screen(["home"]))
    to = mall.screen(["d", "a"], ["z"])  // This strands the link `first`, which has no z.
    proposed = model.propose(:orders, "c", to) else panic("refused")
    model.act(:change(:platform, each(:a, :b, :d), none, :platform, :every_link))
    model.apply(
      each(:shops, :orders, :platform),
      proposed,
      model.approvals(each(:no_link, :every_link)),
    )
    model.expect_server_agrees()
  })
}

data Tenancy { registrant: Caller, is_ended_by_platform: Bool }

test "a screen's name only passes to a platform team, however often it's removed" (
  tenancies: [Tenancy; 5],
) {
  set_time_limit(5m)
  with_server(() => {
    var model = start_model()
    for tenancy in tenancies {
      model.register(tenancy.registrant, "d", mall.screen(["home"]))
      remover = if tenancy.is_ended_by_platform { Caller.platform } else { tenancy.registrant }
      model.act(:change(remover, :d, none, remover, :no_link))
    }

    for caller in Caller.all { model.register(caller, "d", mall.screen(["home"])) }
    model.expect_server_agrees()
  })
}

test "a link's name only passes to a platform team, however often it's deleted or refused" (
  tenancies: [(Tenancy, Bool); 5],
) {
  set_time_limit(5m)
  with_server(() => {
    var model = start_model()
    for (tenancy, is_stranded) in tenancies {
      model.publish(tenancy.registrant, "third", mall.link(if is_stranded { "d" } else { "home" }))
      remover = if tenancy.is_ended_by_platform { Caller.platform } else { tenancy.registrant }
      model.unpublish(remover, "third")
    }

    for caller in Caller.all { model.publish(caller, "third", mall.link("home")) }
    model.expect_server_agrees()
  })
}
