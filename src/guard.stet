// Every write to a screen or a lookup is here, as main.stet claims, so that none strands a
// published link by surprise.
import error
import json { Json }
import server/db { Tx }
import server/http
import ./access { Team }
import ./impact { Approval, Published, Stranding }
import ./owners
import ./parents
import ./registry { Edit, Lookup, Registry, Screen }
import ./rules
import ./stored
import ./visitors { Visitor }

// ## Additions
//
// These need no check (`rules.adding_strands_nobody`), as long as they never replace a row. A
// public lookup does need one, and is added by `change`.

pub fn add_screen(edit tx: Tx, team: Team, name: Str, screen: Screen) {
  owners.check_screen_name(edit tx, team, name)
  Screen { is_private, requires, parents } = screen
  tx.execute("""
    insert into {access.own_screens(team)} (name, team_id, is_private, requires, parents)
    values ({name}, {team.id}, {is_private}, {requires}::text[], {parents}::text[])
    """)
}

pub fn add_private_lookup(edit tx: Tx, team: Team, lookup: Lookup) {
  proved require lookup.is_private

  insert_lookup(edit tx, team, lookup)
}

fn insert_lookup(edit tx: Tx, team: Team, lookup: Lookup) {
  Lookup { name, needs, gives, is_private } = lookup
  tx.execute("""
    insert into {access.own_lookups(team)} (name, team_id, is_private, needs, gives)
    values ({name}, {team.id}, {is_private}, {needs}::text[], {gives})
    """)
}

// ## Edits

// Whether each visitor whom the edit would strand has an approval for that link. One that only
// approves signing in doesn't count unless they can.
spec fn is_no_surprise(
  wanted: Edit,
  current: Registry,
  links: [Published],
  approvals: Set<Approval>,
) -> Bool {
  changed = wanted.applied_to(current)
  every published in links {
    every visitor: Visitor {
      if rules.is_stranded(current, changed, published.link, visitor) {
        any approval in approvals {
          approval.link_id == published.id
            and approval.visitor == visitor
            and (approval.after is :stranded
              or rules.Visit { app: changed, link: published.link, visitor }.can_sign_in())
        }
      }
    }
  }
}

spec fn has_its_parents(wanted: Edit, current: Registry) -> Bool {
  if wanted is :replace_screen(_, screen) {
    every parent in screen.parents { current.screens.has(parent) }
  }
}

// A refusal has the rows that no approval covers.
pub type Verdict = saved | would_strand(List<Stranding>)

data Refusal is Json { error: Text, code: Text, stranded: List<Stranding> }

// On a 409, the library rolls back whatever else the handler has written.
pub fn Verdict.reply(take self, if_saved: u16) -> http.Response {
  claim result.status == if old self is :saved { if_saved } else { 409 }

  :would_strand(stranded) = take self else return http.empty(if_saved)
  refusal = Refusal { error: "this would strand published links", code: "would_strand", stranded }
  http.json(409, json.encode(refusal))
}

// Saves an edit, unless it would do harm that `approvals` don't cover.
pub fn change(edit tx: Tx, team: Team, wanted: Edit, approvals: Set<Approval>) -> Verdict {
  // Nothing strands a visitor unless the platform team has approved that outcome, or a worse one,
  // for that very link and visitor.
  claim before write(_, _, saved) {
    (team.is_platform or approvals.is_empty())
      and last stored.registry(_) returned current
      and last stored.published_links(_) returned links
      and is_no_surprise(saved, current, links, approvals)
  }

  // No screen is given a parent that isn't there.
  claim before write(_, _, saved) {
    last stored.registry(_) returned current and has_its_parents(saved, current)
  }

  // Any other edit is saved, and the verdict says which it was.
  claim if succeeds {
    if write called {
      write(_, _, wanted) called and result is :saved
    } else {
      result is :would_strand(_)
        and last stored.registry(_) returned current
        and last stored.published_links(_) returned links
        and not is_no_surprise(wanted, current, links, approvals)
    }
  }

  if not approvals.is_empty() and not team.is_platform {
    fail error.forbidden("only the platform team may strand a link")
  }

  current = stored.registry(edit tx)

  // A parent may have been removed since this was proposed.
  if wanted is :replace_screen(_, screen) {
    parents.check_among(current.screens.keys(), screen.parents, "change.parents")
  }

  changed = wanted.applied_to(current)
  links = stored.published_links(edit tx)
  stranded =
    impact.strandings(current, changed, links).filter(each => not each.is_covered_by(approvals))
  if not stranded.is_empty() { return :would_strand(stranded) }

  // A proof can't see what a statement does, so its work is read back.
  write(edit tx, team, wanted)
  if stored.registry(edit tx) != changed {
    fail error.other("what would be saved isn't what was checked")
  }

  :saved
}

fn write(edit tx: Tx, team: Team, wanted: Edit) {
  match wanted {
    :replace_screen(name, Screen { is_private, requires, parents }) => tx.must_change("""
      update {access.own_screens(team)}
      set is_private = {is_private}, requires = {requires}::text[], parents = {parents}::text[]
      where name = {name}
      """)
    :remove_screen(name) =>
      tx.must_change("delete from {access.own_screens(team)} where name = {name}")
    :add_lookup(lookup) => insert_lookup(edit tx, team, lookup)
    :replace_lookup(Lookup { name, needs, gives, is_private }) => tx.must_change("""
      update {access.own_lookups(team)}
      set is_private = {is_private}, needs = {needs}::text[], gives = {gives}
      where name = {name}
      """)
    :remove_lookup(name) =>
      tx.must_change("delete from {access.own_lookups(team)} where name = {name}")
  }
}
