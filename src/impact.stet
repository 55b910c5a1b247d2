// Which published links a change to the registry would strand.
import json { Json }
import sql { Row }
import ./answers { Link, Registry, Why }
import ./trails { Visit, Visitor }

pub data Published is Row { name: Text, team: Text, link: Link }

// `before` and `after` are the outcomes that this visitor gets from the link.
pub data Stranding is Json {
  link: Text,
  team: Text,
  visitor: Visitor,
  before: Outcome,
  after: Outcome,
  why: Why?,  // None if signing in would still get the visitor a trail.
}

// From worst to best.
pub type Outcome = stranded | sign_in_first | trail

fn outcome(visit: Visit, start: Str) -> Outcome {
  if visit.trail(start) is not none { return :trail }
  if visit.needs_sign_in(start) { :sign_in_first } else { :stranded }
}

// Lists each link and visitor whose outcome gets worse. A link that only takes another way home
// isn't listed, and nor is one that was stranded already.
pub fn strandings(current: Registry, changed: Registry, links: [Published]) -> List<Stranding> {
  links.flat_map(published => strandings_of(current, changed, published))
}

fn strandings_of(current: Registry, changed: Registry, published: Published) -> List<Stranding> {
  start = published.link.screen
  supply_before = current.lookups.supply(published.link.parameters)
  supply_after = changed.lookups.supply(published.link.parameters)

  var found = List<Stranding>()
  for visitor in Visitor.all {
    after = outcome(Visit { screens: changed.screens, supply: supply_after, visitor }, start)
    if after is :trail { continue }

    before = outcome(Visit { screens: current.screens, supply: supply_before, visitor }, start)
    if Int(after) >= Int(before) { continue }

    why = if after is :stranded {
      some(answers.why_stranded(changed.screens, supply_after, start))
    } else {
      none
    }

    found.push(Stranding {
      link: published.name,
      team: published.team,
      visitor,
      before,
      after,
      why,
    })
  }

  found
}
