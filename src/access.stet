// Who is calling, and which rows they may reach. A statement takes each table from one of these
// functions, so a handler can't forget the rule.

import json { Json }
import keys
import sql { Row }
import server/auth
import server/db { Tx }
import server/http { SignedIn }
import server/row
import server/tables
import server/verbs
import ./names { LineCode }

// ## Callers

// An agent acts for one shipping line. Clerks and planners are the terminal's staff. They're in
// order of rank, since the library knows a role by its number.
pub type Role = agent | clerk | planner
pub Role is Json
pub Role is Row

// The first account, which a migration adds, is a planner.
const admin_id: Str = "1"

// Only an agent has a line.
data Account is Row { id: Int, role: Role, line: LineCode? }

// The admin's token is a setting. Every other is stored, as its hash.
pub fn sign_in(request: http.SignInRequest, admin_token: keys.Key) -> auth.SignIn<Text> {
  proof = auth.verify_key("ADMIN_TOKEN", request.bearer(), admin_token) catch e {
    return auth.key_unavailable(e)
  }

  if proof is not none {
    return auth.by_proof_lookup(proof, _ => :found(copy admin_id, Int(Role.planner)))
  }

  auth.by_hash(request.bearer(), hash => {
    owner = Accounts.whole().find_by_token<Account>("token_hash", hash) else return :unknown
    :found("{owner.id}", Int(owner.role))
  })
}

// Anyone who's signed in. It has a line if they're an agent.
pub check User { pub id: Int, pub line: LineCode? }

fn user_of(edit tx: Tx, by: SignedIn<Text>) -> User {
  account = row.required(tx.one<Account>("select * from {Accounts.readable(by.owner())}"))
  User { id: account.id, line: account.line }
}

pub check Planner { pub user: User }

pub Planner is verbs.Caller<Text> {
  checks = ["planner"]
  role = Int(Role.planner)

  fn admit(take by: SignedIn<Text>, _given: (), edit tx: Tx) -> Planner {
    Planner { user: user_of(edit tx, by) }
  }
}

// ## Accounts and lines

pub type Accounts {}

Accounts is tables.OfMember {
  name = "account"
  member_column = "id"
}

pub fn accounts(_: Planner) -> sql.Writable<Accounts, sql.Everyone> { Accounts.whole().shared() }

pub type Lines {}
Lines is tables.Shared { name = "line" }

pub fn lines(_: Planner) -> sql.Writable<Lines, sql.Everyone> { Lines.rows() }
