// What a visitor is told about a link: its trail, with the lookups to run on the way, or why it has
// none.
import json { Json }
import ./graph { Graph, OpenLink }
import ./registry { Link, Lookup, Registry }
import ./supply { LookupId }
import ./trails { ScreenId, Visitor }

pub type Answer = trail(Trail) | sign_in_first | stranded(Why)
pub Answer is Json { tag = :member("outcome") }

pub data Trail { steps: List<Step> }

// The app runs a step's lookups in order before it shows the screen, and keeps what they give for
// the later steps. So the first screen never waits for what only its parents need.
pub data Step { screen: Text, requires: List<Text>, lookups: List<Lookup> }

pub type Reason = unknown_screen | missing_parameters | no_way_home
pub data Why { reason: Reason, missing: List<Text> = [] }

pub fn answer(named: Registry, link: Link, visitor: Visitor) -> Answer {
  graph = Graph(named)
  open = graph.open(link)
  if open.start is some(start) {
    visit = open.visit(visitor)
    if visit.trail(start) is some(trail) {
      return :trail(Trail { steps: steps_of(named, open, trail) })
    }

    if visit.needs_sign_in(start) { return :sign_in_first }
  }

  :stranded(why_stranded(open))
}

fn steps_of(named: Registry, open: OpenLink, trail: [ScreenId]) -> List<Step> {
  var steps = List<Step>(), chain = List<LookupId>()
  for id in trail {
    already_run = chain.size
    for parameter in open.graph.screens[id].requires {
      open.supply.extend_chain(edit chain, parameter)
    }

    screen = open.graph.screen_names.key_at(id)
    lookups = chain[already_run..].map(lookup => copy named.lookups[lookup])
    steps.push(Step { screen, requires: named.screens[screen].requires, lookups })
  }

  steps
}

pub fn why_stranded(open: OpenLink) -> Why {
  start = open.start else return Why { reason: :unknown_screen }
  missing = open.graph.screens[start].requires
    .filter(parameter => not open.supply.has(parameter))
    .map(parameter => copy open.graph.parameter_names.key_at(parameter))
  Why { reason: if missing.is_empty() { :no_way_home } else { :missing_parameters }, missing }
}
