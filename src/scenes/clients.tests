// The people who call the server in a scene, and a way around it to the database.
import json
import sql
import server/db
import server/scenarios { Reply, TestClient, as_user }
import server/test_db

pub const admin_token: Str = "the admin's token for tests"

fn with_token(name: Str, token: Str) -> TestClient {
  as_user(name).with_header("authorization", "Bearer {token}")
}

pub fn planner() -> TestClient { with_token("planner", admin_token) }

pub fn add_line(code: Str, by: TestClient = planner()) -> Reply {
  by.post("/lines", json.object().put("code", code).put("name", "{code} Line").finish())
}

pub fn sign_up(name: Str, account: Str) -> TestClient {
  id = planner().post("/accounts", account).int_at("id")
  with_token(name, planner().post("/accounts/{id}/token", "").text_at("token"))
}

pub fn add_clerk() -> TestClient { sign_up("clerk", `{"name":"Cleo","role":"clerk"}`) }

pub fn sign_up_agent(line: Str) -> TestClient {
  sign_up(line, json.object().put("name", line).put("role", "agent").put("line", line).finish())
}

// Adds the line too.
pub fn add_agent(line: Str) -> TestClient {
  expect add_line(line).status() == 201
  sign_up_agent(line)
}

// Sends a statement straight to the database, as a route that skipped every check would.
pub fn is_allowed(statement: sql.Statement) -> Bool {
  with db.Pool = db.new_pool(), db.Db = test_db.of_scene() {
    changed = db.execute(statement) catch _ { return false }
    expect changed > 0
  }

  true
}
