// What a ship gives up when it sails with work undone.
import json { Json }
import ./events { Change }
import ./names { Container, LineCode }
import ./replay { Outcome }
import ./units { Task }

pub type Work = load | discharge
pub Work is Json

pub data Withdrawal is Json { line: LineCode, container: Container, action: Work }

// Returns the list entries that are still to be done, in order of line and then of container. It's
// none if the ship couldn't sail by giving those up. `listed` is what's on every line's lists now.
pub fn withdrawals(listed: [Change], outcome: Outcome) -> List<Withdrawal>? {
  if not outcome.unexplained.is_empty() { return none }

  loaded = Set.of(outcome.jobs.filter_map(job => {
    if job.kind is :load | :wrong_load { job.subject.container() } else { none }
  }))

  entries = Map.of(listed, change => (change.container, change))
  var found = List<Withdrawal>()
  for task in outcome.tasks {
    container = try task.container
    entry = try entries.get(container)
    action: Work = match (task.action, entry.order) {
      (:load, :load(_)) => :load

      // Withdrawing a box that was put on by mistake would make that lift a load, and bill it.
      (:discharge, :discharge) if not loaded.has(container) => :discharge
      else => return none
    }

    found.push(Withdrawal { line: entry.line, container, action })
  }

  found.sort_by(withdrawal => (withdrawal.line[..], withdrawal.container[..]))
  found
}
