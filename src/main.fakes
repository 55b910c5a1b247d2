// What the scenes in scenes/ run on: the real server, beside an empty database, on a simulated
// network and clock. Each file there gets these providers by saying `with main`.
import keys { FakeKeys }
import sql
import server/db { Schema }
import server/scenarios
import server/test_db

pub const admin_token: Str = "the admin's token for tests"

with scenarios

// The test database accepts any client, so its password is empty.
with Keys, KeyChecks =
  FakeKeys.with_keys([("DATABASE_URL", "".bytes), ("ADMIN_TOKEN", admin_token.bytes)])

pub fn with_server(scene: fn()) { test_db.run(main, database.Migrations.steps, scene) }

pub fn with_rows(rows: Sql, scene: fn()) {
  test_db.run(main, database.Migrations.steps, inserts: [rows], scene)
}

// The database starts with just its first few migrations, and then these rows.
pub fn with_old_database(migration_count: Size, rows: Sql, scene: fn()) {
  test_db.run(main, database.Migrations.steps[..migration_count], inserts: [rows], scene)
}
