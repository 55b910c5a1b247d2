// What a visitor is told about a link: its trail, with the lookups to run on the way, or why it has
// none.
import json { Json }
import sql { Row }
import ./supply { Lookup, Lookups, Supply }
import ./trails { Screen, Visit, Visitor }

pub data Registry { screens: Map<Text, Screen>, lookups: Lookups }

// The screen that a link opens, and the names of the parameters that it carries.
pub data Link is Row { screen: Text, parameters: List<Text> }

pub type Answer = trail(Trail) | sign_in_first | stranded(Why)
pub Answer is Json { tag = :member("outcome") }

pub data Trail { steps: List<Step> }

// The app runs a step's lookups in order before it shows the screen, and keeps what they give for
// the later steps. So the first screen never waits for what only its parents need.
pub data Step { screen: Text, requires: List<Text>, lookups: List<Lookup> }

pub type Reason = unknown_screen | missing_parameters | no_way_home
pub data Why { reason: Reason, missing: List<Text> = [] }

pub fn Registry.answer(self, link: Link, visitor: Visitor) -> Answer {
  supply = @lookups.supply(link.parameters)
  visit = Visit { screens: @screens, supply, visitor }
  if visit.trail(link.screen) is some(names) {
    return :trail(Trail { steps: steps_of(visit, names) })
  }

  if visit.needs_sign_in(link.screen) { return :sign_in_first }
  :stranded(why_stranded(@screens, supply, link.screen))
}

fn steps_of(visit: Visit, names: [Text]) -> List<Step> {
  var steps = List<Step>(), chain = List<Lookup>()
  for name in names {
    requires = visit.screens[name].requires
    already_run = chain.size
    for parameter in requires { visit.supply.extend_chain(edit chain, parameter) }
    steps.push(Step { screen: name, requires, lookups: copy chain[already_run..] })
  }

  steps
}

pub fn why_stranded(screens: Map<Text, Screen>, supply: Supply, start: Str) -> Why {
  screen = screens.get(start) else return Why { reason: :unknown_screen }
  missing = screen.requires.filter(parameter => not supply.has(parameter))
  Why { reason: if missing.is_empty() { :no_way_home } else { :missing_parameters }, missing }
}
