// The scenes in src/scenes run the real server beside a database, on a simulated network and clock.
import keys { FakeKeys }
import sql { Sql }
import server/db { Schema }
import server/scenarios
import server/test_db
import ./scenes/clients { admin_token }

with scenarios

// The test database accepts any client, so its password is empty.
with Keys, KeyChecks =
  FakeKeys.with_keys([("DATABASE_URL", "".bytes), ("ADMIN_TOKEN", admin_token.bytes)])

// The database starts empty.
pub fn with_server(scene: fn()) { test_db.run(main, database.Migrations.steps, scene) }

// The database starts with that many migrations and then those rows. The server runs the rest.
pub fn with_upgraded_server(migrations: Int, rows: [Sql], scene: fn()) {
  test_db.run(main, database.Migrations.steps[..migrations], inserts: rows, scene)
}
