// Who is calling, and which rows they may reach. A statement takes each table from one of these
// functions, so a handler can't forget the rule.

import keys
import sql
import server/auth
import server/http
import server/tables
import server/verbs

// ## Callers

// An agent acts for one shipping line. Clerks and planners are the terminal's staff. They're in
// order of rank, since the library knows a role by its number.
pub type Role = agent | clerk | planner

pub type Planner = verbs.HasRole<Text, 2>

const admin_id: Str = "1"

pub fn sign_in(request: http.SignInRequest, admin_token: keys.Key) -> auth.SignIn<Text> {
  proof = auth.verify_key("ADMIN_TOKEN", request.bearer(), admin_token) catch e {
    return auth.key_unavailable(e)
  }

  auth.by_proof_lookup(proof, _ => :found(copy admin_id, Int(Role.planner)))
}

// ## Tables

pub type Lines {}
Lines is tables.Shared { name = "line" }

pub fn lines(_: Planner) -> sql.Writable<Lines, sql.Everyone> { Lines.rows() }
