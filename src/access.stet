// Who is calling, and which rows they may reach. A statement takes each table from one of these
// functions, so a handler can't forget whose a row is.

import error
import json { Json }
import keys
import sql { Row }
import server/auth
import server/db { Tx }
import server/http { SignedIn, Staff }
import server/tables
import server/verbs

// ## Callers

// In order of rank, since the library knows a role by its number. An app only asks for trails. The
// platform team is what the library calls staff.
pub type Role = app | feature | platform
pub Role is Json
pub Role is Row

// The first migration adds this team.
const platform_id = 1

// Whoever signed in. There's no hash for ADMIN_TOKEN, which can't be replaced.
pub type Bearer { pub readonly team_id: Int, pub readonly role: Role, token_hash: [u8; 32]? }

fn Bearer.account(self) -> Text { "{@team_id}" }

data TokenOwner is Row { id: Int, role: Role }

// The only token of the team `platform` is a setting. Every other team's is stored, as its hash.
pub fn sign_in(request: http.SignInRequest, admin_token: keys.Key) -> auth.SignIn<Bearer> {
  proof = auth.verify_key("ADMIN_TOKEN", request.bearer(), admin_token) catch e {
    return auth.key_unavailable(e)
  }

  if proof is not none {
    admin = Bearer { team_id: platform_id, role: :platform, token_hash: none }
    return auth.by_proof_lookup_with_id(
      proof,
      _ => :found(admin, Int(Role.platform)),
      Bearer.account,
    )
  }

  auth.by_hash_with_id(request.bearer(), find_bearer, Bearer.account)
}

fn find_bearer(take hash: [u8; 32]) -> auth.LookupResult<Bearer> {
  owner = Teams.whole().find_by_token<TokenOwner>("token_hash", hash) else return :unknown
  :found(Bearer { team_id: owner.id, role: owner.role, token_hash: hash }, Int(owner.role))
}

// Sign-in comes before a request's body, and the token may have been replaced since. So each kind
// of caller below is admitted by this, which for a change is in the change's own transaction.
fn Bearer.check_token(self, edit tx: Tx) {
  hash = @token_hash else return
  owners = Teams.whole().any_owner_read<TokenOwner>("token_hash = {hash}")
  if tx.one<Int>("select id from {owners} where id = {@team_id}") is none {
    fail error.new(401, "that token has been replaced")
  }
}

// A team of any role, even an app.
pub check AnyTeam {}

pub AnyTeam is verbs.Caller<Bearer> {
  checks = ["token"]

  fn admit(take by: SignedIn<Bearer>, _given: (), edit tx: Tx) -> AnyTeam {
    by.id.check_token(edit tx)
    AnyTeam {}
  }
}

pub check Platform { staff: Staff<Bearer> }

pub Platform is verbs.Caller<Bearer> {
  checks = ["token"]

  fn admit(take by: Staff<Bearer>, _given: (), edit tx: Tx) -> Platform {
    by.id.check_token(edit tx)
    Platform { staff: by }
  }
}

// A feature team or the platform team, and not an app.
pub check Team { pub readonly id: Int, pub readonly is_platform: Bool }

pub Team is verbs.Caller<Bearer> {
  checks = ["token", "team"]
  role = Int(Role.feature)

  fn admit(take by: SignedIn<Bearer>, _given: (), edit tx: Tx) -> Team {
    by.id.check_token(edit tx)
    Team { id: by.id.team_id, is_platform: by.role == Int(Role.platform) }
  }
}

pub fn Team.may_act_for(self, owner_id: Int) -> Bool { @is_platform or owner_id == @id }

// The rows below leave another team's out, which would be a 404. This says why instead.
pub fn Team.check_owns(self, owner_id: Int) {
  if not @may_act_for(owner_id) { fail error.forbidden("it belongs to another team") }
}

// ## Tables

pub type Teams {}

Teams is tables.OfMember {
  name = "team"
  member_column = "id"
}

pub fn teams(platform: Platform) -> sql.Writable<Teams, sql.Everyone> {
  Teams.whole().for_staff(platform.staff)
}

pub data TeamName is Row { id: Int, name: Text }

pub fn team_names() -> sql.Rows<TeamName> { Teams.whole().any_owner_read<TeamName>("true") }

// Trails cross teams, so everyone may read what any team has registered. A feature team writes only
// its own rows, and the platform team anyone's.
fn writable_by<T: tables.Shared>(team: Team) -> sql.Writable<T, sql.Everyone> {
  T.rows().restrict_to("{team.is_platform} or team_id = {team.id}")
}

pub type Screens {}

Screens is tables.Shared {
  name = "screen"
  fixed = ["name", "team_id"]
}

pub fn all_screens() -> sql.Rows<Screens> { Screens.rows().read_only() }
pub fn own_screens(team: Team) -> sql.Writable<Screens, sql.Everyone> { writable_by<Screens>(team) }

pub type Lookups {}

// A lookup's rank is its place in the order of registering, and it keeps that if it's replaced.
Lookups is tables.Shared {
  name = "lookup"
  fixed = ["name", "team_id", "rank"]
}

pub fn all_lookups() -> sql.Rows<Lookups> { Lookups.rows().read_only() }
pub fn own_lookups(team: Team) -> sql.Writable<Lookups, sql.Everyone> { writable_by<Lookups>(team) }

pub type Links {}

// Changing a link's screen or parameters could strand it, so no statement may.
Links is tables.Shared {
  name = "link"
  fixed = ["id", "name", "team_id", "screen", "parameters"]
}

pub fn all_links() -> sql.Rows<Links> { Links.rows().read_only() }
pub fn own_links(team: Team) -> sql.Writable<Links, sql.Everyone> { writable_by<Links>(team) }

// These have to be kept, since they're what reserves a deleted link's name (owners.stet).
pub type DeletedLinks {}

DeletedLinks is tables.Shared {
  name = "deleted_link"
  fixed = ["id", "name", "team_id"]
}

pub fn all_deleted_links() -> sql.Rows<DeletedLinks> { DeletedLinks.rows().read_only() }

pub fn own_deleted_links(team: Team) -> sql.Writable<DeletedLinks, sql.Everyone> {
  writable_by<DeletedLinks>(team)
}

// A proposal belongs to the team that owns its screen or lookup. An applied one has to be kept,
// since it's what reserves a removed screen's name (owners.stet).
pub type Proposals {}

Proposals is tables.Shared {
  name = "proposal"
  fixed = ["screen", "lookup", "team_id", "change"]
}

pub fn all_proposals() -> sql.Rows<Proposals> { Proposals.rows().read_only() }

pub fn own_proposals(team: Team) -> sql.Writable<Proposals, sql.Everyone> {
  writable_by<Proposals>(team)
}
