// Planners add accounts, and hand out their tokens.
import error
import json { Json }
import sql { Row }
import server/auth
import server/db { Tx }
import server/http { Created }
import server/row
import server/verbs { Verbs }
import ./access { Planner, Role }
import ./lines
import ./names { LineCode, Name }

pub fn add_routes(edit router: http.Router<Text>) {
  router.change("POST /accounts", add_account)

  // A token is never stored, so a retry can't be sent the same one. It gets a new one.
  router.change("POST /accounts/:id/token", replace_token, key: :ignored)
}

data NewAccount is Json { name: Name, role: Role, line: LineCode? = none }
data Added is Json, Row { id: Int }

fn add_account(planner: Planner, edit tx: Tx, new: NewAccount) -> Created<Added> {
  error.check(
    (new.role == :agent) == (new.line is not none),
    "an agent needs a line, and nobody else has one",
  )
  if new.line is some(line) { lines.check_known(edit tx, planner, line) }

  Created(row.required(tx.execute_one<Added>("""
    insert into {access.accounts(planner)} (name, role, line)
    values ({new.name}, {new.role}, {new.line}) returning id
    """)))
}

// The account's last token stops working.
fn replace_token(planner: Planner, edit tx: Tx, id: Int) -> http.Response {
  if id == access.admin_id {
    fail error.conflict("change ADMIN_TOKEN to replace this token", code: "token_is_a_setting")
  }

  token = auth.new_token()
  tx.must_change("update {access.accounts(planner)} set token_hash = {token.hash} where id = {id}")
  http.json_with_token(201, "token", token)
}
