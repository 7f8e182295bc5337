// These tests run the real server beside an empty database, on a simulated network and clock.
import json
import keys { FakeKeys }
import server/db { Schema }
import server/scenarios { Reply, TestClient, anonymous, as_user }
import server/test_db

with scenarios

const admin_token: Str = "the admin's token for tests"

// The test database accepts any client, so its password is empty.
with Keys, KeyChecks =
  FakeKeys.with_keys([("DATABASE_URL", "".bytes), ("ADMIN_TOKEN", admin_token.bytes)])

fn with_server(scene: fn()) { test_db.run(main, database.Migrations.steps, scene) }

fn with_token(name: Str, token: Str) -> TestClient {
  as_user(name).with_header("authorization", "Bearer {token}")
}

fn planner() -> TestClient { with_token("planner", admin_token) }

fn add_line(code: Str, by: TestClient = planner()) -> Reply {
  by.post("/lines", json.object().put("code", code).put("name", "{code} Line").finish())
}

test "a line's code is well formed, and is used once" {
  with_server(() => {
    expect add_line("RED", by: anonymous()).status() == 401
    expect add_line("RED").status() == 201
    expect add_line("RED").text_at("code") == "code_taken"
    expect add_line("red").status() == 400
  })
}

fn sign_up(name: Str, account: Str) -> TestClient {
  id = planner().post("/accounts", account).int_at("id")
  with_token(name, planner().post("/accounts/{id}/token", "").text_at("token"))
}

fn add_clerk() -> TestClient { sign_up("clerk", `{"name":"Cleo","role":"clerk"}`) }

// Adds the line too.
fn add_agent(line: Str) -> TestClient {
  expect add_line(line).status() == 201
  sign_up(line, json.object().put("name", line).put("role", "agent").put("line", line).finish())
}

test "only planners hand out tokens, and a new token ends the last one" {
  with_server(() => {
    (clerk, red) = (add_clerk(), add_agent("RED"))
    for client in [clerk, red] { expect client.post("/accounts/2/token", "").status() == 403 }
    expect planner().post("/accounts/2/token", "").status() == 201
    expect clerk.post("/accounts/2/token", "").status() == 401
  })
}

test "an agent has a known line, and staff have none" {
  with_server(() => {
    _ = add_line("RED")
    expect planner().post("/accounts", `{"name":"Al","role":"agent"}`).status() == 400
    expect planner().post("/accounts", `{"name":"Al","role":"clerk","line":"RED"}`).status() == 400
    expect planner().post("/accounts", `{"name":"Al","role":"agent","line":"TAN"}`).status() == 404
  })
}
