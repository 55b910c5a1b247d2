// The platform team adds the other teams.
import error
import json { Json }
import sql { Row }
import server/db { Tx }
import server/http { Created, Staff }
import server/verbs { Verbs }
import ./access { Role }
import ./names { Name }

pub fn add_routes(edit router: http.Router<Text>) { router.change("POST /teams", add_team) }

data NewTeam is Json { name: Name, role: Role }
data Added is Json, Row { id: Int }

fn add_team(platform: Staff<Text>, edit tx: Tx, new: NewTeam) -> Created<Added> {
  added = tx.execute_one<Added>("""
    insert into {access.teams(platform)} (name, role) values ({new.name}, {new.role})
    on conflict (name) do nothing returning id
    """)
  Created(added else fail error.conflict("a team has that name", code: "name_taken"))
}
