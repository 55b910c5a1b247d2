// What a visitor is told about a link: its trail, with the lookups to run on the way, or why it has
// none.
import json { Json }
import ./graph { Graph, OpenLink }
import ./registry { Link, Lookup, Registry }
import ./supply { LookupId }
import ./trails { ScreenId, Visit, Visitor }

pub type Answer = trail(Trail) | sign_in_first | stranded(Why)
pub Answer is Json { tag = :member("outcome") }

pub data Trail { steps: List<Step> }

// The app runs a step's lookups in order before it shows the screen, and keeps what they give for
// the later steps. So the first screen never waits for what only its parents need.
pub data Step { screen: Text, requires: List<Text>, lookups: List<Lookup> }

pub type Reason = unknown_screen | missing_parameters | no_way_home
pub data Why { reason: Reason, missing: List<Text> = [] }

pub fn answer(named: Registry, link: Link, visitor: Visitor) -> Answer {
  graph = Graph(named)
  open = graph.open(link)
  if open.trail(visitor) is some(trail) {
    return :trail(Trail { steps: steps_of(named, graph, open.visit(visitor), trail) })
  }

  if open.needs_sign_in(visitor) { :sign_in_first } else { :stranded(why_stranded(open)) }
}

// Returns the lookups to run before each screen of a trail.
fn lookups_along(visit: Visit, trail: [ScreenId]) -> List<List<LookupId>> {
  claim result.size == trail.size and visit.supply.can_run(in_turn(result))
  claim every at, id in trail { is_supplied(visit, id, in_turn(result[..at + 1])) }

  var batches = List<List<LookupId>>(), chain = List<LookupId>()
  for at, id in trail {
    invariant batches.size == at and chain == in_turn(batches) and visit.supply.can_run(chain)

    already_run = chain.size
    for done, parameter in visit.screens[id].requires {
      invariant every earlier in visit.screens[id].requires[..done] {
        visit.supply.is_held(chain, earlier)
      }

      visit.supply.extend_chain(edit chain, parameter)
    }

    batches.push(copy chain[already_run..])
  }

  batches
}

spec fn in_turn(batches: [List<LookupId>]) -> [LookupId] { batches.flat_map(batch => batch) }

spec fn is_supplied(visit: Visit, id: ScreenId, chain: [LookupId]) -> Bool {
  id < visit.screens.size
    and every parameter in visit.screens[id].requires { visit.supply.is_held(chain, parameter) }
}

fn steps_of(named: Registry, graph: Graph, visit: Visit, trail: [ScreenId]) -> List<Step> {
  batches = lookups_along(visit, trail)
  List.filled_by(trail.size, at => {
    screen = graph.screen_names.key_at(trail[at])
    lookups = batches[at].map(id => copy named.lookups[id])
    Step { screen, requires: named.screens[screen].requires, lookups }
  })
}

pub fn why_stranded(open: OpenLink) -> Why {
  start = open.start else return Why { reason: :unknown_screen }
  missing = open.graph.screens[start].requires
    .filter(parameter => not open.supply.has(parameter))
    .map(parameter => copy open.graph.parameter_names.key_at(parameter))
  Why { reason: if missing.is_empty() { :no_way_home } else { :missing_parameters }, missing }
}
