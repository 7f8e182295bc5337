// The scenes in src/scenes run the real server beside a database, on a simulated network and clock.
import keys { FakeKeys }
import sql { Sql }
import server/db { Schema }
import server/scenarios
import server/test_db
import ./scenes/clients { admin_token }

with scenarios

// The test database accepts any client, so its password is empty.
with Keys, KeyChecks =
  FakeKeys.with_keys([("DATABASE_URL", "".bytes), ("ADMIN_TOKEN", admin_token.bytes)])

// The database starts empty.
pub fn with_server(scene: fn()) { test_db.run(main, database.Migrations.steps, scene) }

// Each is named for the first migration that it lacks, and has had all those before that one.
pub table OldDatabase                | migrations: Int {
  before_closed_call_takes_no_writes | 12
  before_number_decisions            | 24
  before_create_cover                | 25
}

// The old database starts with these rows, and the server then runs the rest of the migrations.
pub fn with_upgraded_server(from: OldDatabase, rows: [Sql], scene: fn()) {
  test_db.run(main, database.Migrations.steps[..from.migrations], inserts: rows, scene)
}
