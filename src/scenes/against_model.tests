// Drawn requests go to both the server and the plain model in model.tests.
import ../main { with_server }
import ../mall
import ../plain { DrawnLookup, DrawnScreen, Letter, Place }
import ../registry { Lookup }
import ../visitors { Visitor }
import ./model { Action, Approving, Caller, Slot, start_model }
import ./requests { Approval, any_harm_to }

with main

type Actions = List<Action> where it.size <= 12
type FewActions = List<Action> where it.size <= 5

test "the server saves, refuses and reports just what a plain model does" (actions: Actions) {
  set_time_limit(5m)
  with_server(() => {
    var model = start_model()
    for action in actions {
      model.act(action)
      model.expect_server_agrees()
    }
  })
}

type LookupAction =
  | add(Caller, Slot, Letter, is_private: Bool)
  | remove(Caller, Slot)
  | change(Caller, Slot, Letter?, is_private: Bool, approving: Approving)

type LookupActions = List<LookupAction> where it.size <= 8

// Any other drawn lookup is seldom one that a link can run, or that gives what a screen lacks.
fn LookupAction.widened(self) -> Action {
  match self {
    :add(caller, slot, gives, is_private) =>
      :add_lookup(caller, slot, DrawnLookup { needs: [:v, :v], gives, is_private })
    :remove(caller, slot) => :remove_lookup(caller, slot)
    :change(caller, slot, letter, is_private, approving) => {
      to = letter.map(gives => DrawnLookup { needs: [:v, :v], gives, is_private })
      :change_lookup(:platform, slot, to, caller, approving)
    }
  }
}

test "no change to the lookups strands a link that wasn't approved, with private ones about" (
  actions: LookupActions,
) {
  set_time_limit(5m)
  with_server(() => {
    // Signed out, the link `third` is sign_in_first, and a public lookup for z would strand it.
    var model = start_model()
    model.register(:orders, "d", mall.screen(["b"], ["z"]))
    model.add_lookup(:orders, Lookup { name: "second", needs: ["v"], gives: "z", is_private: true })
    model.publish(:orders, "third", mall.link("d", ["v"]))
    for action in actions {
      model.act(action.widened())
      model.expect_server_agrees()
    }
  })
}

type Churn = add | replace | remove | remove_by_proposal

test "a lookup keeps its rank until it's removed, however the others come and go" (
  churn: [(Churn, Slot, Bool); 8],
) {
  set_time_limit(5m)
  with_server(() => {
    // Every lookup gets w from v, as `first` does, so they all tie.
    var model = start_model()
    for name in ["third", "second"] {
      model.add_lookup(:orders, Lookup { name, needs: ["v"], gives: "w" })
    }

    for (kind, slot, is_private) in churn {
      action: LookupAction = match kind {
        :add => :add(:orders, slot, :w, is_private)
        :replace => :change(:platform, slot, :w, is_private, :no_link)
        :remove => :remove(:platform, slot)
        :remove_by_proposal => :change(:platform, slot, none, is_private, :no_link)
      }

      model.act(action.widened())
      model.expect_server_agrees()
    }
  })
}

test "an approval covers just the links that were seen, whatever happens before it's sent" (
  place: Place,
  to: DrawnScreen?,
  meanwhile: FewActions,
) {
  set_time_limit(5m)
  with_server(() => {
    var model = start_model()
    proposed = model.propose(:platform, place.name, to.map(screen => screen.build())) else return
    seen = model.approvals(:every_link)
    for action in meanwhile { model.act(action) }

    model.apply(:platform, proposed, seen)
    model.expect_server_agrees()
  })
}

// The link `first` opens `c`, whose only way home would be by `d`. So as `d` changes, each visitor
// meets every outcome that they can, under every approval.
test "a visitor only meets an outcome that was approved for them, or a better one" {
  set_time_limit(5m)
  with_server(() => {
    var model = start_model()
    model.register(:shops, "d", mall.screen(["home"]))
    to = mall.screen(["d"], is_private: each(false, true))
    proposed = model.propose(:orders, "c", to) else panic("refused")

    meanwhile = mall.screen(["home"], [each("v", "z")], is_private: each(false, true))
    model.apply(:shops, model.propose(:shops, "d", meanwhile) else panic("refused"), [])

    var strand = any_harm_to([model.id_of("second")])
    for visitor in Visitor.all {
      after = ["sign_in_first", "stranded"].get(each(0..3)) else continue
      strand.push(Approval { link_id: model.id_of("first"), visitor, after })
    }

    model.apply(:platform, proposed, strand)
    model.expect_server_agrees()
  })
}

test "a proposal is refused for any parent that has gone, after each 403 and before would_strand" {
  set_time_limit(5m)
  with_server(() => {
    var model = start_model()
    model.register(:shops, "d", mall.screen(["home"]))
    to = mall.screen(["d", "a"], ["z"])  // This strands the link `first`, which has no z.
    proposed = model.propose(:orders, "c", to) else panic("refused")
    model.act(:change(:platform, each(:a, :b, :d), none, :platform, :every_link))
    model.apply(
      each(:shops, :orders, :platform),
      proposed,
      model.approvals(each(:no_link, :every_link)),
    )
    model.expect_server_agrees()
  })
}

data Tenancy { registrant: Caller, is_ended_by_platform: Bool }

test "a screen's name only passes to a platform team, however often it's removed" (
  tenancies: [Tenancy; 5],
) {
  set_time_limit(5m)
  with_server(() => {
    var model = start_model()
    for tenancy in tenancies {
      model.register(tenancy.registrant, "d", mall.screen(["home"]))
      remover = if tenancy.is_ended_by_platform { Caller.platform } else { tenancy.registrant }
      model.act(:change(remover, :d, none, remover, :no_link))
    }

    for caller in Caller.all { model.register(caller, "d", mall.screen(["home"])) }
    model.expect_server_agrees()
  })
}

test "a link's name only passes to a platform team, however often it's deleted or refused" (
  tenancies: [(Tenancy, Bool); 5],
) {
  set_time_limit(5m)
  with_server(() => {
    var model = start_model()
    for (tenancy, is_stranded) in tenancies {
      model.publish(tenancy.registrant, "third", mall.link(if is_stranded { "d" } else { "home" }))
      remover = if tenancy.is_ended_by_platform { Caller.platform } else { tenancy.registrant }
      model.unpublish(remover, "third")
    }

    for caller in Caller.all { model.publish(caller, "third", mall.link("home")) }
    model.expect_server_agrees()
  })
}
