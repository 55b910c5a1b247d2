// Which published links a change to the registry would strand.
import json { Json }
import sql { Row }
import ./answers { Why }
import ./graph { Graph, OpenLink }
import ./registry { Link, Registry }
import ./trails { Visit, Visitor }

pub data Published is Row { name: Text, team: Text, link: Link }

// `before` and `after` are the outcomes that this visitor gets from the link.
pub data Stranding is Json {
  link: Text,
  team: Text,
  visitor: Visitor,
  before: Outcome,
  after: Outcome,
  why: Why?,  // None if signing in would still get the visitor a trail.
}

// From worst to best.
pub type Outcome = stranded | sign_in_first | trail

spec fn has_way_home(open: OpenLink, visitor: Visitor) -> Bool {
  open.start is some(start)
    and Visit { screens: open.graph.screens, supply: open.supply, visitor }.is_workable(start, [])
}

spec fn can_sign_in(open: OpenLink, visitor: Visitor) -> Bool {
  visitor is :signed_out
    and has_way_home(open, :signed_in)
    and open.start is some(start)
    and start < open.graph.screens.size
    and open.graph.screens[start].is_private
}

// Whether the visitor loses their trail, or could have signed in for one and now meets a dead end.
spec fn is_stranded(before: OpenLink, after: OpenLink, visitor: Visitor) -> Bool {
  opaque
  not has_way_home(after, visitor)
    and (has_way_home(before, visitor)
      or (can_sign_in(before, visitor) and not can_sign_in(after, visitor)))
}

fn outcome(open: OpenLink, visitor: Visitor) -> Outcome {
  claim (result is :trail) == has_way_home(open, visitor)
  claim (result is :stranded) == not (has_way_home(open, visitor) or can_sign_in(open, visitor))

  start = open.start else return :stranded
  visit = open.visit(visitor)
  if visit.trail(start) is not none { return :trail }
  if visit.needs_sign_in(start) { :sign_in_first } else { :stranded }
}

// Lists each link and visitor whose outcome gets worse. A link that only takes another way home
// isn't listed, and nor is one that was stranded already.
pub fn strandings(current: Registry, changed: Registry, links: [Published]) -> List<Stranding> {
  compare(Graph(current), Graph(changed), links)
}

fn compare(current: Graph, changed: Graph, links: [Published]) -> List<Stranding> {
  // No stranded link is left out, and there's no false alarm.
  claim every published in links {
    every visitor: Visitor {
      if is_stranded(current.open(published.link), changed.open(published.link), visitor) {
        any each in result { each.link == published.name and each.visitor == visitor }
      }
    }
  }

  claim every each in result {
    any published in links {
      each.link == published.name
        and is_stranded(current.open(published.link), changed.open(published.link), each.visitor)
    }
  }

  var found = List<Stranding>()
  for published in links {
    found += strandings_of(published, current.open(published.link), changed.open(published.link))
  }

  found
}

fn strandings_of(published: Published, current: OpenLink, changed: OpenLink) -> List<Stranding> {
  claim every visitor: Visitor {
    if is_stranded(current, changed, visitor) {
      any each in result { each.visitor == visitor }
    }
  }

  claim every each in result {
    each.link == published.name and is_stranded(current, changed, each.visitor)
  }

  Visitor.all.filter_map(visitor => stranding(published, current, changed, visitor))
}

fn stranding(
  published: Published,
  current: OpenLink,
  changed: OpenLink,
  visitor: Visitor,
) -> Stranding? {
  claim (result is not none) == is_stranded(current, changed, visitor)
  claim if result is some(found) { found.link == published.name and found.visitor == visitor }

  after = outcome(changed, visitor)
  if after is :trail { return none }

  before = outcome(current, visitor)
  if Int(after) >= Int(before) { return none }

  why = if after is :stranded { some(answers.why_stranded(changed)) } else { none }
  Stranding { link: published.name, team: published.team, visitor, before, after, why }
}
