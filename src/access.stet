// Who is calling, and which rows they may reach. A statement takes each table from one of these
// functions, so a handler can't forget whose a row is.

import json { Json }
import keys
import sql { Row }
import server/auth
import server/http { Staff }
import server/tables

// ## Callers

// In order of rank, since the library knows a role by its number. An app only asks for trails. The
// platform team is what the library calls staff.
pub type Role = app | feature | platform
pub Role is Json
pub Role is Row

// The first migration adds this team.
const platform_id: Str = "1"

data TokenOwner is Row { id: Int, role: Role }

// The platform team's first token is a setting. Every other is stored, as its hash.
pub fn sign_in(request: http.SignInRequest, admin_token: keys.Key) -> auth.SignIn<Text> {
  proof = auth.verify_key("ADMIN_TOKEN", request.bearer(), admin_token) catch e {
    return auth.key_unavailable(e)
  }

  if proof is not none {
    return auth.by_proof_lookup(proof, _ => :found(copy platform_id, Int(Role.platform)))
  }

  auth.by_hash(request.bearer(), hash => {
    owner = Teams.whole().find_by_token<TokenOwner>("token_hash", hash) else return :unknown
    :found("{owner.id}", Int(owner.role))
  })
}

// ## Tables

pub type Teams {}

Teams is tables.OfMember {
  name = "team"
  member_column = "id"
}

pub fn teams(platform: Staff<Text>) -> sql.Writable<Teams, sql.Everyone> {
  Teams.whole().for_staff(platform)
}
