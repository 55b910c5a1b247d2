// What a visitor is told about a link: its trail, with the lookups to run on the way, or why it has
// none.
part proofs/answers

import json { Json }
import ./graph { Graph, OpenLink }
import ./registry { Link, Lookup, Registry }
import ./rules
import ./supply { LookupId }
import ./trails { ScreenId, Visit }
import ./visitors { Visitor }

pub type Answer = trail(Trail) | sign_in_first(SignIn) | stranded(Why)
pub Answer is Json { tag = :member("outcome") }

pub data Trail { steps: List<Step> }

// Where back leads from the sign-in screen, which stands in for the link's own.
pub data SignIn { back: List<Step> }

// The app runs a step's lookups in order before it shows the screen, and keeps what they give for
// the later steps. So the first screen never waits for what only its parents need.
pub data Step { screen: Text, requires: List<Text>, lookups: List<Lookup> }

pub type Reason = unknown_screen | missing_parameters | no_way_home
pub data Why { reason: Reason, missing: List<Text> = [] }

spec fn lookups_in(steps: [Step]) -> [Lookup] { steps.flat_map(step => step.lookups) }

// Whether an app that runs the steps' lookups in order never lacks a parameter, for a lookup or for
// a screen.
spec fn can_follow(visit: rules.Visit, steps: [Step]) -> Bool {
  visit.can_run(lookups_in(steps)) and every at, step in steps {
    visit.app.screens.get(step.screen) is some(screen)
      and step.requires == screen.requires
      and every parameter in screen.requires {
        rules.is_held(visit.link, lookups_in(steps[..at + 1]), parameter)
      }
  }
}

// Whether this is the reason for a link that has no trail. `missing` is what its own screen would
// lack even after signing in.
pub spec fn explains(app: Registry, link: Link, why: Why) -> Bool {
  screen = app.screens.get(link.screen)
    else return why.reason is :unknown_screen and why.missing.is_empty()

  signed_in = rules.Visit { app, link, visitor: :signed_in }
  why.missing == screen.requires.filter(parameter => not signed_in.can_get(parameter))
    and why.reason == if why.missing.is_empty() { :no_way_home } else { :missing_parameters }
}

pub fn answer(named: Registry, link: Link, visitor: Visitor) -> Answer {
  spec visit = rules.Visit { app: named, link, visitor }
  claim (result is :trail(_)) == visit.has_trail()
  claim (result is :sign_in_first(_)) == visit.can_sign_in()
  claim if result is :trail(trail) { visit.is_trail(trail.steps.map(step => step.screen)) }
  claim if result is :trail(trail) { can_follow(visit, trail.steps) }
  claim if result is :stranded(why) { explains(named, link, why) }

  // Nobody who's signed out is shown a private screen.
  claim if result is :trail(trail) and visitor is :signed_out {
    every step in trail.steps {
      named.screens.get(step.screen) is some(screen) and not screen.is_private
    }
  }

  // Nor is their app told to run a private lookup.
  claim if result is :trail(trail) and visitor is :signed_out {
    every lookup in lookups_in(trail.steps) { named.lookups.has(lookup) and not lookup.is_private }
  }

  claim if result is :sign_in_first(SignIn { back }) {
    visit.is_back(back.map(step => step.screen)) and can_follow(visit, back)
  }

  // Whoever presses back instead of signing in gets home, and never lands on the screen that asked.
  claim if result is :sign_in_first(SignIn { back }) {
    back.last() is some(last)
      and last.screen == registry.home
      and every step in back { step.screen != link.screen }
  }

  // They're still signed out, so they meet nothing private on the way.
  claim if result is :sign_in_first(SignIn { back }) {
    every step in back {
      named.screens.get(step.screen) is some(screen) and not screen.is_private
    } and every lookup in lookups_in(back) { named.lookups.has(lookup) and not lookup.is_private }
  }

  // Neither a lookup's name nor the order of the link's parameters has a part in which is run.
  claim if result is :trail(Trail { steps }) | :sign_in_first(SignIn { back: steps }) {
    every lookup in lookups_in(steps) { visit.is_first_shallowest(lookup) }
  }

  graph = Graph(named)
  open = graph.open(link)
  if open.trail(visitor) is some(trail) {
    return :trail(Trail { steps: steps_of(open, visitor, trail) })
  }

  if not open.needs_sign_in(visitor) { return :stranded(why_stranded(open)) }
  :sign_in_first(SignIn { back: steps_of(open, :signed_out, open.back()) })
}

// Returns the lookups to run before each screen of a trail.
fn lookups_along(visit: Visit, trail: [ScreenId]) -> List<List<LookupId>> {
  claim result.size == trail.size and visit.supply.can_run(in_turn(result))
  claim visit.supply.are_chosen(in_turn(result))
  claim every at, id in trail { is_supplied(visit, id, in_turn(result[..at + 1])) }

  var batches = List<List<LookupId>>(), chain = List<LookupId>()
  for at, id in trail {
    invariant batches.size == at and chain == in_turn(batches) and visit.supply.can_run(chain)

    already_run = chain.size
    for done, parameter in visit.screens[id].requires {
      invariant every earlier in visit.screens[id].requires[..done] {
        visit.supply.is_held(chain, earlier)
      }

      visit.supply.extend_chain(edit chain, parameter)
    }

    batches.push(copy chain[already_run..])
  }

  batches
}

spec fn in_turn(batches: [List<LookupId>]) -> [LookupId] { batches.flat_map(batch => batch) }

spec fn is_supplied(visit: Visit, id: ScreenId, chain: [LookupId]) -> Bool {
  id < visit.screens.size
    and every parameter in visit.screens[id].requires { visit.supply.is_held(chain, parameter) }
}

fn steps_of(open: OpenLink, visitor: Visitor, trail: [ScreenId]) -> List<Step> {
  claim result.map(step => step.screen) == open.graph.names_of(trail)
  claim can_follow(open.by_name(visitor), result)
  claim every lookup in lookups_in(result) { open.by_name(visitor).is_first_shallowest(lookup) }

  named = open.graph.named
  batches = lookups_along(open.visit(visitor), trail)
  steps = List.filled_by(trail.size, at => {
    screen = open.graph.screen_names.key_at(trail[at])
    lookups = batches[at].map(id => copy named.lookups[id])
    Step { screen, requires: named.screens[screen].requires, lookups }
  })

  prove every count in 0..=steps.size {
    are_lookups_of(named, in_turn(batches[..count]), lookups_in(steps[..count]))
  }

  proof runs_the_same(open, visitor, in_turn(batches), lookups_in(steps))
  proof are_chosen_the_same(open, visitor, in_turn(batches), lookups_in(steps))
  prove every at, step in steps {
    every rank, parameter in step.requires {
      rules.is_held(open.link, lookups_in(steps[..at + 1]), parameter)
    }
  } by {
    holds_the_same(
      open,
      visitor,
      in_turn(batches[..at + 1]),
      lookups_in(steps[..at + 1]),
      parameter,
      open.graph.screens[trail[at]].requires[rank],
    )
  }

  steps
}

pub fn why_stranded(open: OpenLink) -> Why {
  claim explains(open.graph.named, open.link, result)

  screen = open.graph.named.screens.get(open.link.screen)
    else return Why { reason: :unknown_screen }
  missing = screen.requires.filter(parameter => not open.can_get(parameter))
  Why { reason: if missing.is_empty() { :no_way_home } else { :missing_parameters }, missing }
}
