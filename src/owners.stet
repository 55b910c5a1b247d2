// Which team has each name, and who may have it next.
import error
import server/db { Tx }
import ./access { Team }

pub fn of_screen(edit tx: Tx, name: Str) -> Int? {
  tx.one<Int>("select team_id from {access.all_screens()} where name = {name}")
}

pub fn of_lookup(edit tx: Tx, name: Str) -> Int? {
  tx.one<Int>("select team_id from {access.all_lookups()} where name = {name}")
}

// The team whose screen last had this name, if one has been removed. A screen is only removed by a
// proposal, which is its team's, and is the last to be applied to it.
fn of_removed_screen(edit tx: Tx, name: Str) -> Int? {
  tx.one<Int>("""
    select team_id from {access.all_proposals()}
    where screen = {name} and status = 'applied' order by id desc limit 1
    """)
}

// The team whose link last had this name, if one has been deleted.
fn of_deleted_link(edit tx: Tx, name: Str) -> Int? {
  tx.one<Int>(
    "select team_id from {access.all_deleted_links()} where name = {name} order by id desc limit 1"
  )
}

// Old links and children lead to whatever has a removed screen's name, and apps go on asking for a
// deleted link by its own. So those names stay with the team that last had them.
fn may_reuse(team: Team, last_owner: Int?) -> Bool { team.may_act_for(last_owner else return true) }

fn name_taken(why: error.Sentence) -> error.Error { error.conflict(why, code: "name_taken") }

pub fn check_screen_name(edit tx: Tx, team: Team, name: Str) {
  if of_screen(edit tx, name) is not none { fail name_taken("a screen has that name") }
  if not may_reuse(team, of_removed_screen(edit tx, name)) {
    fail name_taken("another team's screen had that name")
  }
}

// A removed lookup's name is free for any team.
pub fn check_lookup_name(edit tx: Tx, name: Str) {
  if of_lookup(edit tx, name) is not none { fail name_taken("a lookup has that name") }
}

// This leaves a name that's in use to the link's insert, which is then refused in the same words.
pub fn check_link_name(edit tx: Tx, team: Team, name: Str) {
  if not may_reuse(team, of_deleted_link(edit tx, name)) { fail link_name_taken() }
}

pub fn link_name_taken() -> error.Error { name_taken("a link has that name") }
