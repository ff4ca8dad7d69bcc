// Runs the real server for the tests in scenes/, beside a database, on a simulated network
// and clock.
import keys { FakeKeys }
import sql
import server/db { Schema }
import server/scenarios
import server/test_db

with scenarios

// The test database accepts any client, so its password is empty.
with Keys, KeyChecks = FakeKeys.with_keys([("DATABASE_URL", "".bytes)])

const first_admin: [Str; 2] = ["ADMIN_NAME=ann", "ADMIN_PASSWORD=the password of ann"]

// The database starts out empty.
pub fn with_server(scene: fn()) {
  test_db.run(main, database.Migrations.steps, settings: first_admin, scene)
}

// The database is as an earlier build left it, which had run that many migrations and saved `rows`.
pub fn with_old_database(steps: Size, rows: [Sql], scene: fn()) {
  test_db.run(main, database.Migrations.steps[..steps], settings: first_admin, inserts: rows, scene)
}
