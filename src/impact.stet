// Which published links a change to the registry would strand.
import json { Json }
import sql { Row }
import ./answers { Why }
import ./graph { Graph, OpenLink }
import ./registry { Link, Registry }
import ./trails { Visitor }

pub data Published is Row { name: Text, team: Text, link: Link }

// `before` and `after` are the outcomes that this visitor gets from the link.
pub data Stranding is Json {
  link: Text,
  team: Text,
  visitor: Visitor,
  before: Outcome,
  after: Outcome,
  why: Why?,  // None if signing in would still get the visitor a trail.
}

// From worst to best.
pub type Outcome = stranded | sign_in_first | trail

fn outcome(open: OpenLink, visitor: Visitor) -> Outcome {
  start = open.start else return :stranded
  visit = open.visit(visitor)
  if visit.trail(start) is not none { return :trail }
  if visit.needs_sign_in(start) { :sign_in_first } else { :stranded }
}

// Lists each link and visitor whose outcome gets worse. A link that only takes another way home
// isn't listed, and nor is one that was stranded already.
pub fn strandings(current: Registry, changed: Registry, links: [Published]) -> List<Stranding> {
  (graph_before, graph_after) = (Graph(current), Graph(changed))
  links.flat_map(published => {
    (before, after) = (graph_before.open(published.link), graph_after.open(published.link))
    Visitor.all.filter_map(visitor => stranding(published, before, after, visitor))
  })
}

fn stranding(
  published: Published,
  current: OpenLink,
  changed: OpenLink,
  visitor: Visitor,
) -> Stranding? {
  after = outcome(changed, visitor)
  if after is :trail { return none }

  before = outcome(current, visitor)
  if Int(after) >= Int(before) { return none }

  why = if after is :stranded { some(answers.why_stranded(changed)) } else { none }
  Stranding { link: published.name, team: published.team, visitor, before, after, why }
}
