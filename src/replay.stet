// Works out a call's jobs by going through its lifts and list changes in order of time. Nothing is
// carried over from one replay to the next, so a lift that's recorded late simply takes its place.
import json { Json }
import ./causes { Need }
import ./events { Arrival, Change, Lift }
import ./jobs { Job }
import ./names { Container }
import ./slots { Slot, Stacks }
import ./units { Task, Unit }

// Why a lift can't have happened as it's recorded.
pub type Problem = not_in_that_slot | already_aboard | slot_occupied | under_another_box
pub Problem is Json

pub data Unexplained is Json { lift: Int, container: Container, problem: Problem }

pub data Outcome { jobs: List<Job>, unexplained: List<Unexplained>, tasks: List<Task> }

// An unexplained lift holds the ship too, since it may have left a box on the quay.
pub fn Outcome.can_close(self) -> Bool { @tasks.is_empty() and @unexplained.is_empty() }

pub data History { plan: List<Arrival>, changes: List<Change>, lifts: List<Lift> }

type Event = change(Change) | lift(Lift)

fn Event.order(self) -> (Moment, Int) {
  match self {
    :change(change) => (change.at, change.number)
    :lift(lift) => (lift.at, lift.number)
  }
}

pub fn History.replay(self) -> Outcome {
  var events = @changes.map(change => Event.change(change)) + @lifts.map(lift => Event.lift(lift))
  events.sort_by(event => event.order())

  var ship = Ship(@plan)
  for event in events {
    match event {
      :change(change) => ship.amend(change)
      :lift(lift) => ship.lift(lift)
    }
  }

  mistakes = Set.of(@lifts.filter(lift => lift.is_mistake).map(lift => lift.number))
  unpaired = ship.units.filter_map((_, unit) => unit.unpaired)
  var all_jobs = jobs.excuse(ship.finished + unpaired, mistakes)
  all_jobs.sort_by(job => job.first)
  tasks = ship.units.filter_map((container, unit) => unit.task(container))
  Outcome { jobs: all_jobs, unexplained: ship.unexplained, tasks }
}

type Ship {
  units: Map<Container, Unit> = Map(),
  aboard: Stacks = Stacks(),   // each unit's slot
  awaited: Stacks = Stacks(),  // each unit's target
  has_work_begun: Bool = false,
  finished: List<Job> = [],
  unexplained: List<Unexplained> = [],
}

fn Ship.new(plan: [Arrival]) -> Ship {
  var ship = Ship {}
  for box in plan {
    ship.units[box.container] = Unit.arrived(box.slot)
    ship.aboard.add(box.container, box.slot)
  }

  ship
}

fn Ship.amend(edit self, change: Change) {
  edit unit = @units.get_or_insert(change.container, Unit.ashore())
  target = unit.target
  if unit.amend(change, is_late: @has_work_begun) is some(job) { @finished.push(job) }
  @awaited.move(change.container, target, unit.target)
}

// An unexplained lift doesn't move its box, since it's not known what really happened.
fn Ship.lift(edit self, lift: Lift) {
  if @problem_with(lift) is some(problem) {
    @unexplained.push(Unexplained { lift: lift.number, container: lift.container, problem })
    return
  }

  @has_work_begun = true
  freed = @work_below(lift.container, lift.move.origin())
  covered = @work_below(lift.container, lift.move.destination()).map(need => need.container)

  edit unit = @units.get_or_insert(lift.container, Unit.ashore())
  (slot, target) = (unit.slot, unit.target)
  if unit.lift(lift, freed, covered) is some(job) { @finished.push(job) }
  @aboard.move(lift.container, slot, unit.slot)
  @awaited.move(lift.container, target, unit.target)
}

// The work on other boxes that the lifted one blocks by standing in this slot.
fn Ship.work_below(self, lifted: Container, place: Slot?) -> List<Need> {
  slot = place else return []
  (@aboard.in_stack(slot) + @awaited.in_stack(slot)).filter_map(spot => {
    unit = @units[spot.container]
    if spot.container == lifted or spot.slot.tier > slot.tier or unit.is_done() { return none }
    unit.need(spot.container, spot.slot)
  })
}

fn Ship.problem_with(self, lift: Lift) -> Problem? {
  current = @units.get(lift.container)?.slot
  match lift.move {
    :on(_) => if current is not none { return :already_aboard }
    :off(from) | :shift(from, _) => {
      if current != from { return :not_in_that_slot }
      if @obstacle(lift.container, from) is some(problem) { return problem }
    }
  }

  @obstacle(lift.container, try lift.move.destination())
}

// What stops a crane from reaching the slot, other than the box that it's lifting.
fn Ship.obstacle(self, lifted: Container, slot: Slot) -> Problem? {
  others = @aboard.in_stack(slot).filter(spot => spot.container != lifted)
  if others.any(spot => spot.slot.tier == slot.tier) { return :slot_occupied }
  if others.any(spot => spot.slot.tier > slot.tier) { return :under_another_box }
  none
}
