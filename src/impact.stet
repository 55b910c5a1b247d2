// Which published links a change to the registry would strand.
import json { Json }
import sql { Row }
import ./answers { Why }
import ./graph { Graph, OpenLink }
import ./registry { Link, Registry }
import ./rules { is_stranded }
import ./visitors { Visitor }

// A name may pass to another link once this one is deleted, but an id never does.
pub data Published is Row { id: Int, name: Text, team: Text, link: Link }

// `before` and `after` are the outcomes that this visitor gets from the link.
pub data Stranding is Json {
  link: Text,
  link_id: Int,
  team: Text,
  visitor: Visitor,
  before: Outcome,
  after: Outcome,
  why: Why?,  // None if signing in would still get the visitor a trail.
}

// From worst to best.
pub type Outcome = stranded | sign_in_first | trail

// Any `Outcome` but `trail`, which is never worse than what a visitor had. It's a type of its own
// so that an approval can't name that one.
pub type WorseOutcome = stranded | sign_in_first

// An entry of `strand`: three fields of a row, by which the platform team approves that outcome or
// a better one.
pub data Approval is Json { link_id: Int, visitor: Visitor, after: WorseOutcome }

pub fn Stranding.is_covered_by(self, approvals: Set<Approval>) -> Bool {
  worst = Approval { link_id: @link_id, visitor: @visitor, after: :stranded }
  approvals.has(worst)
    or (@after is :sign_in_first and approvals.has(Approval { ..worst, after: :sign_in_first }))
}

spec fn outcome_of(visit: rules.Visit) -> Outcome {
  if visit.has_trail() { :trail } else if visit.can_sign_in() { :sign_in_first } else { :stranded }
}

// Whether this row is about a visitor whom the change strands, and each of its fields is true.
spec fn Stranding.is_true_of(
  self,
  published: Published,
  current: Registry,
  changed: Registry,
) -> Bool {
  link = published.link
  @link == published.name
    and @link_id == published.id
    and @team == published.team
    and is_stranded(current, changed, link, @visitor)
    and @before == outcome_of(rules.Visit { app: current, link, visitor: @visitor })
    and @after == outcome_of(rules.Visit { app: changed, link, visitor: @visitor })
    and if @why is some(why) {
      @after is :stranded and answers.explains(changed, link, why)
    } else {
      @after is :sign_in_first
    }
}

spec fn has_no_repeats(rows: [Stranding]) -> Bool {
  every at, row in rows {
    every earlier in rows[..at] { earlier.link != row.link or earlier.visitor != row.visitor }
  }
}

spec fn have_own_names(links: [Published]) -> Bool {
  every at, published in links {
    every earlier in links[..at] { earlier.name != published.name }
  }
}

fn outcome(open: OpenLink, visitor: Visitor) -> Outcome {
  claim result == outcome_of(open.by_name(visitor))

  if open.trail(visitor) is not none { return :trail }
  if open.needs_sign_in(visitor) { :sign_in_first } else { :stranded }
}

// Lists each link and visitor whose outcome gets worse. A link that only takes another way home
// isn't listed, and nor is one that was stranded already.
pub fn strandings(current: Registry, changed: Registry, links: [Published]) -> List<Stranding> {
  // No stranded link is left out, there's no false alarm, and nobody is listed twice.
  claim every published in links {
    every visitor: Visitor {
      if is_stranded(current, changed, published.link, visitor) {
        any each in result {
          each.visitor == visitor and each.is_true_of(published, current, changed)
        }
      }
    }
  }

  claim every each in result {
    any published in links { each.is_true_of(published, current, changed) }
  }

  claim if have_own_names(links) { has_no_repeats(result) }

  (before, after) = (Graph(current), Graph(changed))
  var found = List<Stranding>()
  for at, published in links {
    invariant every each in found {
      any done in links[..at] { each.is_true_of(done, current, changed) }
    }

    found += strandings_of(published, before, after)
  }

  found
}

fn strandings_of(published: Published, current: Graph, changed: Graph) -> List<Stranding> {
  claim every visitor: Visitor {
    if is_stranded(current.named, changed.named, published.link, visitor) {
      any each in result { each.visitor == visitor }
    }
  }

  claim every each in result { each.is_true_of(published, current.named, changed.named) }
  claim has_no_repeats(result)

  (before, after) = (current.open(published.link), changed.open(published.link))
  var found = List<Stranding>()
  for at, visitor in Visitor.all {
    invariant every done in Visitor.all[..at] {
      if is_stranded(current.named, changed.named, published.link, done) {
        any each in found { each.visitor == done }
      }
    }

    if stranding(published, before, after, visitor) is some(each) { found.push(each) }
  }

  found
}

fn stranding(
  published: Published,
  current: OpenLink,
  changed: OpenLink,
  visitor: Visitor,
) -> Stranding? {
  proved require current.link == published.link and changed.link == published.link
  claim (result is not none)
    == is_stranded(current.graph.named, changed.graph.named, published.link, visitor)
  claim if result is some(found) {
    found.visitor == visitor
      and found.is_true_of(published, current.graph.named, changed.graph.named)
  }

  after = outcome(changed, visitor)
  if after is :trail { return none }

  before = outcome(current, visitor)
  if Int(after) >= Int(before) { return none }

  why = if after is :stranded { some(answers.why_stranded(changed)) } else { none }
  Stranding {
    link: published.name,
    link_id: published.id,
    team: published.team,
    visitor,
    before,
    after,
    why,
  }
}
