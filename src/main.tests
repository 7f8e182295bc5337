// These tests run the real server beside an empty database, on a simulated network and clock.
import json
import keys { FakeKeys }
import server/db { Schema }
import server/scenarios { Reply, TestClient, anonymous, as_user }
import server/test_db

with scenarios

const admin_token: Str = "the admin's token for tests"

// The test database accepts any client, so its password is empty.
with Keys, KeyChecks =
  FakeKeys.with_keys([("DATABASE_URL", "".bytes), ("ADMIN_TOKEN", admin_token.bytes)])

fn with_server(scene: fn()) { test_db.run(main, database.Migrations.steps, scene) }

fn with_token(name: Str, token: Str) -> TestClient {
  as_user(name).with_header("authorization", "Bearer {token}")
}

fn planner() -> TestClient { with_token("planner", admin_token) }

fn add_line(code: Str, by: TestClient = planner()) -> Reply {
  by.post("/lines", json.object().put("code", code).put("name", "{code} Line").finish())
}

test "a line's code is well formed, and is used once" {
  with_server(() => {
    expect add_line("RED", by: anonymous()).status() == 401
    expect add_line("RED").status() == 201
    expect add_line("RED").text_at("code") == "code_taken"
    expect add_line("red").status() == 400
  })
}
