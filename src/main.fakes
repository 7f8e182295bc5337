// The scenes in src/scenes run the real server beside a database, on a simulated network and clock.
import keys { FakeKeys }
import server/db { Schema }
import server/scenarios
import server/test_db
import ./scenes/clients { admin_token }

with scenarios

// The test database accepts any client, so its password is empty.
with Keys, KeyChecks =
  FakeKeys.with_keys([("DATABASE_URL", "".bytes), ("ADMIN_TOKEN", admin_token.bytes)])

// The database starts empty.
pub fn with_server(scene: fn()) { test_db.run(main, database.Migrations.steps, scene) }
