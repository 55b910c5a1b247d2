// Where Back Leads: builds the trail of screens behind a mobile deep link. Any number of copies can
// share the database. NOTES.md lists what must always hold, and README.md says what checks it.

import cores
import keys
import settings
import system
import tasks
import server/config
import server/db { Db, Tx }
import server/http
import server/slots { Slots }
import ./access { Bearer, Role }
import ./database
import ./guard
import ./impact
import ./limits
import ./links
import ./lookups
import ./proposals
import ./screens
import ./teams
import ./turns

// No route, now or later, can write a screen or a lookup without going through guard.stet.
claim never uses access.own_screens except [guard.add_screen, guard.write]
claim never uses access.own_lookups except [guard.add_private_lookup, guard.write]
claim never uses guard.write except [guard.change]

// An edit can take seconds, so each route that makes one is among `checked_routes`, and is tried by
// test/slow_edit.py and test/many_edits.py. The only other route that checks every link does so on
// another thread.
claim never uses guard.change except [lookups.register, lookups.remove, proposals.apply]
claim never uses impact.strandings except [guard.change, proposals.show_impact]

const checked_routes: List<turns.CheckedRoute> = [
  lookups.registering,
  lookups.removing,
  proposals.applying,
]

// No route can add a link that hasn't been tried for both kinds of visitor, or free a link's name.
claim never uses access.own_links except [links.publish, links.unpublish]
claim never uses access.own_deleted_links except [links.unpublish]

fn add_routes(edit router: http.Router<Bearer>) {
  router.with(http.Options { max_body: limits.usual_body }, group => {
    teams.add_routes(edit group)
    screens.add_routes(edit group)
    lookups.add_routes(edit group)
    links.add_routes(edit group)
    proposals.add_routes(edit group)
  })

  router.health("/healthz", is_database_up)
}

// The limit is for a database that has gone silent. It leaves the library the 2 s that it takes to
// give up on stale connections, and time to open a new one.
fn is_database_up() -> Bool {
  _ = tasks.limit_waits(3s, () => db.one<Int>("select 1")) catch _ { return false }
  true
}

// HOSTS lists the names that the server answers to, and DATABASE_URL names the database.
fn main() {
  system.private_file_modes()  // so that this machine's other users can't read what it saves
  host = settings.host("HOST") else "127.0.0.1"
  port = settings.port("PORT") else 8080
  admin_token = Keys.get("ADMIN_TOKEN") else fail config.invalid("ADMIN_TOKEN", "it isn't set")
  if not keys.has_min_size(admin_token, 16) {
    fail config.invalid("ADMIN_TOKEN", "it's under 16 bytes, so it could be guessed")
  }

  http_config = http.Config { max_body: limits.largest_body, staff_role: Int(Role.platform) }

  // Check the settings first, since a migration can't be undone.
  http_config.validate(host)

  // Transactions behave as if they ran one at a time, across all copies of the server. So what a
  // handler has checked is still true when it commits.
  var opened = db.open_from_settings(db.all_serializable())
  opened.idle_transaction_timeout = limits.max_check_time
  opened.max_write_pause = limits.max_write_pause
  opened.migrate<database.Migrations>()

  // Up to four cores serve requests. They share what's created above, and the database's
  // connections. Each has its own copy of anything that's created inside this call
  // (`stet doc SERVICE.cores`).
  with Slots = slots.SlotTable.new() {
    cores.each(config.core_count(port), _ => {
      with Db = opened {
        http.serve(
          host,
          port,
          http_config,
          request => access.sign_in(request, admin_token),
          http.json_errors,
          add_routes,
          order: turns.ForEdits { routes: checked_routes },
        )
      }
    })
  }
}
