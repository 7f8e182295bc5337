// What a ship gives up when it sails with work undone.
import json { Json }
import ./events { Change }
import ./names { Container, LineCode }
import ./replay { Outcome }
import ./units { Task }

pub type Work = load | discharge
pub Work is Json

pub data Withdrawal is Json { line: LineCode, container: Container, action: Work }

// Whether the task is to carry out this list entry, and doesn't take off a box that was loaded.
spec fn gives_up(entry: Change, task: Task, outcome: Outcome) -> Bool {
  task.container == entry.container and match entry.order {
    :load(_) => task.action is :load
    :discharge => task.action is :discharge and not any job in outcome.jobs {
      job.subject == :box(entry.container) and job.kind is :load | :wrong_load
    }
    :withdraw => false
  }
}

spec fn Withdrawal.names(self, entry: Change) -> Bool {
  @line == entry.line
    and @container == entry.container
    and (@action is :load) == (entry.order is :load(_))
}

spec fn has_each_box_once(listed: [Change]) -> Bool {
  every one in listed {
    every other in listed {
      if one.container == other.container { one == other }
    }
  }
}

// Returns the list entries that are still to be done, in order of line and then of container. It's
// none if the ship couldn't sail by giving those up. `listed` is what's on every line's lists now.
pub fn withdrawals(listed: [Change], outcome: Outcome) -> List<Withdrawal>? {
  // It's refused just when a lift is unexplained, or some task can't be given up.
  claim if has_each_box_once(listed) {
    (result is not none)
      == (outcome.unexplained.is_empty() and every task in outcome.tasks {
        any entry in listed { gives_up(entry, task, outcome) }
      })
  }

  // Each task's entry is withdrawn, under the line that listed it, and nothing else is.
  claim if result is some(withdrawn) {
    withdrawn.size == outcome.tasks.size and every task in outcome.tasks {
      any withdrawal in withdrawn { withdrawal.container == task.container }
    }
  }

  claim if result is some(withdrawn) {
    every withdrawal in withdrawn {
      any entry in listed {
        withdrawal.names(entry) and any task in outcome.tasks { gives_up(entry, task, outcome) }
      }
    }
  }

  claim if result is some(withdrawn) {
    every i in 1..withdrawn.size {
      (earlier, later) = (withdrawn[i - 1], withdrawn[i])
      earlier.line < later.line
        or (earlier.line == later.line and earlier.container <= later.container)
    }
  }

  // No cut gets past a box that waits to be put back or is in the wrong slot, or an open cover.
  claim if outcome.tasks.any(task => task.action is :put_back | :move | :close_cover) {
    result is none
  }

  if not outcome.unexplained.is_empty() { return none }

  loaded = Set.of(outcome.jobs.filter_map(job => {
    if job.kind is :load | :wrong_load { job.subject.container() } else { none }
  }))

  entries = Map.of(listed, change => (change.container, change))
  var found = List<Withdrawal>()
  for task in outcome.tasks {
    container = try task.container
    entry = try entries.get(container)
    action: Work = match (task.action, entry.order) {
      (:load, :load(_)) => :load

      // Withdrawing a box that was put on by mistake would make that lift a load, and bill it.
      (:discharge, :discharge) if not loaded.has(container) => :discharge
      else => return none
    }

    found.push(Withdrawal { line: entry.line, container, action })
  }

  found.sort_by(withdrawal => (withdrawal.line[..], withdrawal.container[..]))
  found
}
