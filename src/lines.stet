// The shipping lines that the terminal bills.
import error
import json { Json }
import server/db { Tx }
import server/http
import server/verbs { Verbs }
import ./access { Planner }
import ./names { LineCode, Name }

pub fn add_routes(edit router: http.Router<Text>) { router.change("POST /lines", add_line) }

data NewLine is Json { code: LineCode, name: Name }

fn add_line(planner: Planner, edit tx: Tx, new: NewLine) -> http.Response {
  added = tx.execute_and_count("""
    insert into {access.lines(planner)} (code, name) values ({new.code}, {new.name})
    on conflict (code) do nothing
    """)
  if added == 0 {
    fail error.conflict("another line has that code", code: "code_taken")
  }

  http.empty(201)
}

pub fn check_known(edit tx: Tx, planner: Planner, line: LineCode) {
  if tx.one<Text>("select code from {access.lines(planner)} where code = {line}") is none {
    fail error.not_found("no line has that code")
  }
}
