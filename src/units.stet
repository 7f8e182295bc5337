// Follows one box through a call, and pairs its lifts into jobs.
import ./events { Change, Lift }
import ./jobs { Job }
import ./slots { Slot }

pub type Unit {
  has_arrived: Bool = false,
  pub readonly slot: Slot? = none,  // It's none while the box is ashore.

  // Whether the lists, as they now stand, have the ship leave with it.
  pub readonly is_due_aboard: Bool = false,

  // The job of a lift that took it on or off against the lists, until a lift undoes that one.
  pub readonly unpaired: Job? = none,
}

pub fn Unit.ashore() -> Unit { Unit {} }

pub fn Unit.arrived(slot: Slot) -> Unit { Unit { has_arrived: true, slot, is_due_aboard: true } }

pub fn Unit.is_aboard(self) -> Bool { @slot is not none }

// Returns the job that this lift completes, if any. The lift has to start from where the box is.
pub fn Unit.lift(edit self, lift: Lift) -> Job? {
  @slot = lift.move.destination()
  job = Job { kind: :shift, container: lift.container, first: lift.number }
  if lift.move is :shift(_, _) { return job }
  if @unpaired.take() is some(begun) { return Job { ..begun, second: lift.number } }
  if @is_aboard() == @is_due_aboard { return @as_listed(job) }

  @unpaired = Job { ..job, kind: if @is_aboard() { :wrong_load } else { :restow } }
  none
}

// Returns the job that this change completes, if it asks for a lift that has already been made.
pub fn Unit.amend(edit self, change: Change) -> Job? {
  @is_due_aboard = match change.order {
    :discharge => false
    :load(_) => true
    :withdraw => @has_arrived
  }

  if @is_aboard() != @is_due_aboard { return none }
  begun = try @unpaired.take()
  @as_listed(begun)
}

// Makes the job into the load or the discharge that the lists ask for.
fn Unit.as_listed(self, job: Job) -> Job {
  Job { ..job, kind: if @is_aboard() { :load } else { :discharge } }
}
