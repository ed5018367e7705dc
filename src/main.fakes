// Starts the real server for the tests in server_tests/, on a simulated network and clock. The
// clock starts on 2027-03-01, just after 09:00 UTC. A file of tests gets these fakes by
// `with main`.
import keys { FakeKeys }
import sql
import server/db { Schema }
import server/scenarios
import server/test_db
import ./server_tests/helpers/scenes { admin_token }

with scenarios

// The test database accepts any client, so its password is empty.
with Keys, KeyChecks =
  FakeKeys.with_keys([("DATABASE_URL", "".bytes), ("ADMIN_TOKEN", admin_token.bytes)])

// The database starts empty.
pub fn with_server(scene: fn()) { test_db.run(main, database.Migrations.steps, scene) }

// The database has had only that many migrations, and has these rows. The server runs the rest.
pub fn with_upgraded_server(migrations: Size, rows: [Sql], scene: fn()) {
  test_db.run(main, database.Migrations.steps[..migrations], inserts: rows, scene)
}
