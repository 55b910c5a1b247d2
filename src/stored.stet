// Reads the registry from the database, as the plain values that trails are built from.
import sql { Row }
import server/db { Tx }
import ./access
import ./impact { Published }
import ./registry { Lookup, Registry, Screen }

data NamedScreen is Row { name: Text, screen: Screen }

pub fn registry(edit tx: Tx) -> Registry {
  var screens = Map<Text, Screen>()
  for named in take tx.all<NamedScreen>("select * from {access.all_screens()}") {
    screens[named.name] = take named.screen
  }

  lookups = tx.all<Lookup>("select * from {access.all_lookups()} order by rank")
  Registry { screens, lookups }
}

pub fn published_links(edit tx: Tx) -> List<Published> {
  tx.all<Published>("""
    select link.id, link.name, team.name as team, screen, parameters
    from {access.all_links()} join {access.team_names()} on team.id = team_id
    order by link.name
    """)
}
