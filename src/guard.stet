// Every change that could strand a published link is checked here, in its own transaction.
import error
import json { Json }
import server/db { Tx }
import server/http
import ./access { Team }
import ./impact { Stranding }
import ./registry { Edit, Screen }
import ./stored

// With every quota full, a check takes a second or so, and several on a slow or busy machine. A
// transaction can't hand it to another thread, and sends no statement meanwhile.
pub const max_check_time = 20s

// For the routes that call `change`. A request may name every link.
pub fn options() -> http.Options { http.Options { cpu: max_check_time, max_body: 1 << 20 } }

data Refusal is Json { error: Text, code: Text, stranded: List<Stranding> }

// Saves an edit, and returns the reply to it. If it has stranded a link that isn't in `accepted`,
// that's a 409, and the library rolls the change back.
//
// The registry is read back after the write, so what's checked is just what would be saved.
pub fn change(edit tx: Tx, team: Team, wanted: Edit, accepted: Set<Text>) -> http.Response {
  current = stored.registry(edit tx)
  write(edit tx, team, wanted)
  changed = stored.registry(edit tx)
  if changed != wanted.applied_to(current) {
    fail error.other("what would be saved isn't what an impact would have shown")
  }

  links = stored.published_links(edit tx)

  stranded = impact.strandings(current, changed, links).filter(each => not accepted.has(each.link))
  if stranded.is_empty() { return http.empty(204) }

  refusal = Refusal { error: "this would strand published links", code: "would_strand", stranded }
  http.json(409, json.encode(refusal))
}

fn write(edit tx: Tx, team: Team, wanted: Edit) {
  match wanted {
    :replace_screen(name, Screen { is_private, requires, parents }) => tx.must_change("""
      update {access.own_screens(team)}
      set is_private = {is_private}, requires = {requires}::text[], parents = {parents}::text[]
      where name = {name}
      """)
    :remove_screen(name) =>
      tx.must_change("delete from {access.own_screens(team)} where name = {name}")
    :remove_lookup(name) =>
      tx.must_change("delete from {access.own_lookups(team)} where name = {name}")
  }
}
