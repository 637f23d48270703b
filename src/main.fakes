// Runs the real server beside an empty database, on a simulated network and clock. The tests that
// do so are in scenes/, and each file there gets these providers by saying `with main`.
import keys { FakeKeys }
import sql
import server/scenarios
import server/test_db

with scenarios

pub const admin_token: Str = "the admin's token for tests"

// The test database accepts any client, so its password is empty.
with Keys, KeyChecks =
  FakeKeys.with_keys([("DATABASE_URL", "".bytes), ("ADMIN_TOKEN", admin_token.bytes)])

// The database starts with these migrations and rows, and the server runs any later migrations.
pub fn with_server(
  migrations: [db.Step] = database.Migrations.steps,
  inserts: [Sql] = [],
  scene: fn(),
) {
  test_db.run(main, migrations, inserts: inserts, scene)
}
