// Follows one box through a call, and pairs its lifts into jobs.
import json { Json }
import ./causes { Aim, BlockedWork, Cause, Charge, Ground, Need, SlotRequest, WorkId }
import ./events { Change, Lift, Order, Receipt }
import ./jobs { Job, uses_if_any }
import ./names { Container, CoverName }
import ./rules { Standing }
import ./slots { Slot }

pub type Unit {
  has_arrived: Bool = false,
  pub readonly slot: Slot? = none,  // It's none while the box is ashore.

  // Whether the lists, as they now stand, have the ship leave with it.
  pub readonly is_due_aboard: Bool = false,

  // What's charged for making way for the latest change to its listing.
  listing: Charge? = none,

  // It lasts until the load is withdrawn or the box gets there, and then it may stand anywhere.
  request: SlotRequest? = none,

  slot_given: Receipt? = none,  // when it was given its latest slot
  decision: Receipt? = none,    // its last lift's

  // The terminal put it where the lists didn't have it, and that hasn't been set right yet.
  pub readonly is_misplaced: Bool = false,

  // The lift that loaded it, until it reaches a listed slot or is no longer to be loaded.
  unplaced_load: Int? = none,

  // The work that it blocked at the moment that it was last put down.
  pub readonly blocked: BlockedWork = BlockedWork([]),

  // The job of a lift that took it on or off against the lists, until a lift undoes that one.
  pub readonly unpaired: Job? = none,
}
  claim if @unpaired is some(job) {
    job.second is none
      and (@slot is not none) != @is_due_aboard
      and if @is_due_aboard { job.kind is :restow | :left_ashore } else { job.kind is :wrong_load }
  }
  claim if @request is some(request) and not @has_arrived {
    @is_due_aboard and request.slot != @slot and request.charge == @listing
  }

  // A box that was never listed is only out of place because a crane put it there.
  claim if @listing is none {
    @is_due_aboard == @has_arrived
      and (@unpaired is none) == ((@slot is not none) == @is_due_aboard)
      and if @slot is not none and not @is_due_aboard { @is_misplaced }
  }
  claim if @unpaired is some(job) and job.cause is :line(_) {
    job.kind is not :wrong_load and not @is_misplaced
  }

pub spec fn Unit.standing(self) -> Standing {
  Standing {
    has_arrived: @has_arrived,
    slot: @slot,
    is_due_aboard: @is_due_aboard,
    target: @target(),
    absence: match @unpaired?.kind {
      some(:restow) => :waiting
      some(:left_ashore) => :left_ashore
      else => none
    },
    slot_given: @slot_given,
    decision: @decision,
    listing: @listing,
    booking: if @has_arrived { @request } else { none },
    is_misplaced: @is_misplaced,
    unplaced_load: @unplaced_load,
  }
}

pub fn Unit.ashore() -> Unit { Unit {} }

pub fn Unit.arrived(slot: Slot) -> Unit { Unit { has_arrived: true, slot, is_due_aboard: true } }

pub fn Unit.is_aboard(self) -> Bool { @slot is not none }

fn Unit.is_as_listed(self) -> Bool { @is_aboard() == @is_due_aboard and @target() is none }

// A slot that's received after a decision to leave the box ashore cancels it.
fn Unit.has_standing_decision(self) -> Bool {
  decision = @decision else return false
  given = @slot_given else return true
  given < decision
}

fn Unit.is_done(self) -> Bool { @is_as_listed() or @unpaired?.kind == :left_ashore }

pub fn Unit.awaited_at(self) -> Slot? { @request?.slot }

// The slot that the box itself has to reach. A load of a box that arrived aboard gives it none.
fn Unit.target(self) -> Slot? {
  if @has_arrived { none } else { @awaited_at() }
}

fn Unit.aim(self) -> Aim {
  if @has_arrived and @request is not none { :booked_slot } else { :box }
}

// Whether a line is waiting for a crane to get to `reach`.
pub fn Unit.has_work_at(self, reach: Slot) -> Bool {
  match @aim() {
    :box => not @is_done() and (@slot == reach or @awaited_at() == reach)
    :booked_slot => @awaited_at() == reach
  }
}

// The work that's left to do on this box, for which the crane has to reach `slot`.
pub fn Unit.need(self, container: Container, slot: Slot) -> Need {
  claim if @is_misplaced { result.charge is none }

  charge: read Charge? = if @is_misplaced { none } else { @request?.charge else @listing }
  work = WorkId { container, aim: @aim() }
  Need { work, tier: slot.tier, is_for_slot: @slot != slot, charge }
}

// Whether moving the box off this work may be put down to the cause.
pub spec fn Unit.may_blame(self, freed: [Need], cause: Cause) -> Bool {
  if @is_misplaced { return cause is :terminal(:misplaced) }
  if @slot is none { return cause is :terminal(:not_listed) }
  if not @is_due_aboard or (freed.is_empty() and @target() is none) {
    return cause is :terminal(:no_need)
  }

  if freed.any(need => need.charge is none or @blocked.has(need.work)) {
    return cause is :terminal(:over_misplaced | :covered_work)
  }

  cause is :line(charge)
    and (freed.any(need => need.charge == charge) or (@target() is not none and @listing == charge))
    and if charge.ground == :late_change {
      freed.all(need => is_no_earlier(need.charge, charge))
        and if @target() is not none { is_no_earlier(@listing, charge) }
    }
}

pub spec fn is_no_earlier(listing: Charge?, late: Charge) -> Bool {
  listing is some(other) and other.ground == :late_change and other.change >= late.change
}

// Returns the job that this lift completes, if any. The lift has to start from where the box is.
// `freed` is the work below that slot, and `blocked` names the work below the slot that it goes to.
pub fn Unit.lift(edit self, lift: Lift, freed: [Need], take blocked: BlockedWork) -> Job? {
  proved require lift.move.origin() == @slot
  claim @standing() == (old self).standing().after_lift(lift)
  claim @blocked == old blocked
  claim every number: Int {
    uses_if_any(result, number) + uses_if_any(@unpaired, number)
      == uses_if_any(old @unpaired, number) + Int(number == lift.number)
  }

  claim if result is some(job) { job.is_complete() }

  // A box that's taken off while it's due aboard waits, unless that very lift has a decision
  // that stands.
  claim if lift.move is :off(_) and @is_due_aboard {
    @unpaired is some(job) and job.is_complete() == @standing().is_let_go()
  }

  // A box that's put where the lists don't have it is misplaced, until it's as they have it.
  claim if lift.move is :on(_) and not @is_due_aboard { @is_misplaced }
  claim if (old self).target() is some(listed) and @is_aboard() and @slot != listed {
    @is_misplaced
  }

  claim if old @is_misplaced { @is_misplaced or @is_as_listed() }

  // Moving a misplaced box is never billed. Nor is moving a box that's to stay aboard, if it was in
  // the way of a misplaced one or had been put in the way of listed work.
  spec is_second = lift.move is not :shift(_, _) and old @unpaired is not none
  spec is_clearing_a_mistake = (old @is_due_aboard)
    and lift.move is not :on(_)
    and freed.any(need => need.charge is none or (old @blocked).has(need.work))
  claim if not is_second and (old @is_misplaced or is_clearing_a_mistake) {
    (result else @unpaired) is some(job) and job.is_correction()
  }

  // A listed load or discharge is its own line's. Any other job goes by what the lift frees.
  claim if not is_second
      and not (old @blocked).has(WorkId { container: lift.container, aim: :box }) {
    (result else @unpaired) is some(job)
      and job.subject == :box(lift.container)
      and job.first == lift.number
      and if job.kind is :load | :discharge and not job.is_correction() {
        job.cause is :line(charge)
          and @listing is some(listing)
          and charge == Charge { ..listing, ground: charge.ground }
      } else {
        (old self).may_blame(freed, job.cause)
      }
  }

  claim if not is_second { (result else @unpaired)?.unplaced_load == old @unplaced_load }

  claim if is_second { result?.cause == (old @unpaired)?.cause }
  claim if is_second {
    result?.first == (old @unpaired)?.first and result?.second == lift.number
  }

  // The kind of job, which sets its price, follows from the move and the lists.
  claim (result else @unpaired) is some(job) and match lift.move {
    :shift(_, _) => job.kind is :shift
    :on(_) if is_second => job.kind is :restow
    :on(_) => if @is_due_aboard { job.kind is :load } else { job.kind is :wrong_load }
    :off(_) if is_second => job.kind is :wrong_load
    :off(_) if not @is_due_aboard => job.kind is :discharge
    :off(_) => if @standing().is_let_go() { job.kind is :left_ashore } else { job.kind is :restow }
  }

  // A shift is a job by itself. Any other lift completes a job, or begins one that's unpaired.
  claim if lift.move is :shift(_, _) {
    @unpaired == old @unpaired
  } else {
    (result is none) != (@unpaired is none)
  }

  cause = @cause_of_moving(lift.container, freed)
  job = Job {
    kind: :shift,
    subject: :box(lift.container),
    first: lift.number,
    cause,
    unplaced_load: @unplaced_load,
  }

  if lift.move is :on(_) and @unpaired is none { @unplaced_load = lift.number }
  @decision = lift.decision
  (finished, unpaired) = @pair(lift, job)

  @slot = lift.move.destination()
  if @request?.slot == @slot { @request = none }
  @unpaired = unpaired
  @blocked = blocked
  is_wrong_load = lift.move is :on(_) and not @is_due_aboard
  if is_wrong_load or (@is_aboard() and @target() is not none) { @is_misplaced = true }
  @settle()
  finished
}

// Who pays for moving the box, unless that's the load or discharge that the lists ask for.
fn Unit.cause_of_moving(self, container: Container, freed: [Need]) -> Cause {
  claim if not @blocked.has(WorkId { container, aim: :box }) { @may_blame(freed, result) }

  if @is_misplaced { return :terminal(:misplaced) }
  slot = @slot else return :terminal(:not_listed)

  // Discharging it would have cleared the way just as well.
  if not @is_due_aboard { return :terminal(:no_need) }

  if @target() is none { return causes.blame(freed, @blocked) }
  causes.blame(freed + [@need(container, slot)], @blocked)
}

// Returns the job that the lift completes, and the one that's unpaired after it. `job` is what the
// lift would be by itself, as a shift.
fn Unit.pair(self, lift: Lift, job: Job) -> (Job?, Job?) {
  proved require lift.move.origin() == @slot

  if lift.move is :shift(_, _) { return (job, @unpaired) }

  is_on = lift.move is :on(_)
  if @unpaired is some(begun) {
    // If it was to be left ashore, putting it back uses up that decision.
    return (
      Job { ..begun, kind: if is_on { :restow } else { :wrong_load }, second: job.first },
      none,
    )
  }

  if is_on == @is_due_aboard { return (@as_listed(job), none) }
  if is_on { return (none, Job { ..job, kind: :wrong_load }) }
  (none, Job { ..job, kind: if @has_standing_decision() { :left_ashore } else { :restow } })
}

// Returns the job that this change completes, if it asks for a lift that has already been made.
pub fn Unit.amend(edit self, change: Change, is_late: Bool) -> Job? {
  claim @standing() == (old self).standing().after_change(change, is_late)
  claim @blocked == old @blocked
  claim every number: Int {
    uses_if_any(result, number) + uses_if_any(@unpaired, number)
      == uses_if_any(old @unpaired, number)
  }

  claim if result is some(job) { job.is_complete() }

  claim if result is some(job) {
    match (old @unpaired)?.kind {
      some(:wrong_load) => job.kind is :load
      some(:restow) => job.kind is :discharge
      else => job.kind is :left_ashore
    }
  }

  // No change to the lists turns a correction into a bill, or lets off a box that's still due.
  claim if old @unpaired is some(begun) and begun.is_correction() {
    (result else @unpaired)?.cause == begun.cause
  }

  claim if old @is_misplaced { @is_misplaced or @is_as_listed() }
  claim if @is_due_aboard and not @is_aboard() {
    @unpaired == old @unpaired
      or (old @unpaired is some(begun) and @unpaired == Job { ..begun, kind: :restow })
  }

  ground: Ground = if is_late { :late_change } else { :cargo }
  charge = Charge {
    line: change.line,
    ground,
    container: change.container,
    change: change.sequence,
  }

  if @is_relisted_by(change.order) {
    @relist(change, charge)
  } else {
    @request = @request_in(change.order, charge)
    none
  }
}

// Every change replaces the box's request. A load makes a new one, unless the box is there already.
fn Unit.request_in(self, order: Order, charge: Charge) -> SlotRequest? {
  if order is :load(slot) and @slot != slot { SlotRequest { slot, charge } } else { none }
}

// A box that arrived aboard only has a discharge to list or to withdraw. Any other change to it
// just books a slot, or gives that up.
fn Unit.is_relisted_by(self, order: Order) -> Bool {
  match order {
    :discharge => true
    :load(_) => not @has_arrived
    :withdraw => not (@has_arrived and @is_due_aboard)
  }
}

// Changes where the lists have the box, and returns the job that this completes, if any.
fn Unit.relist(edit self, change: Change, take charge: Charge) -> Job? {
  is_due_aboard = match change.order {
    :discharge => false
    :load(_) => true
    :withdraw => @has_arrived
  }

  request = @request_in(change.order, charge)
  asked_for = if @is_aboard() == is_due_aboard { @unpaired.take() } else { none }
  (@is_due_aboard, @listing, @request) = (is_due_aboard, charge, request)
  if change.order is :load(_) {
    @slot_given = Receipt { at: change.at, sequence: change.sequence }
  }

  if @unpaired is some(job) and job.kind == :left_ashore and not @has_standing_decision() {
    @unpaired = Job { ..job, kind: :restow }
  }

  @settle()

  // A line that only makes its lists agree with a planner's decision hasn't asked for the lift.
  asked_for.map(job => if job.kind == :left_ashore { job } else { @as_listed(job) })
}

fn Unit.settle(edit self) {
  if not @is_as_listed() { return }
  @is_misplaced = false
  @unplaced_load = none
}

// Makes the job into the load or the discharge that the lists ask for. A correction stays unbilled.
fn Unit.as_listed(self, take job: Job) -> Job {
  proved require @listing is not none

  job.kind = if @is_due_aboard { :load } else { :discharge }
  if job.is_correction() { return job }

  listing = @listing else panic("only a listing makes a box due on the other side")
  is_undoing = @is_due_aboard == @has_arrived
  Job {
    ..job,
    cause: :line(Charge { ..listing, ground: if is_undoing { :late_change } else { :list } }),
  }
}

// ## What remains

pub type Action = discharge | load | move | put_back | close_cover

// A load or a put_back with no `to` may go anywhere. A close_cover has `cover` in place of
// `container`.
pub data Task is Json {
  action: Action,
  container: Container? = none,
  cover: CoverName? = none,
  from: Slot? = none,
  to: Slot? = none,
}

// What has to be done with the box before the ship can leave.
pub fn Unit.task(self, container: Container) -> Task? {
  claim (result is none) == @standing().is_finished()
  claim every task: Task {
    (result == task)
      == (task.container == container and task.cover is none and @standing().calls_for(task))
  }

  if @is_done() { return none }
  action: Action = match (@is_aboard(), @is_due_aboard) {
    (true, true) => :move
    (true, false) => :discharge
    (false, _) => if @unpaired is none { :load } else { :put_back }
  }

  Task { action, container, from: @slot, to: @target() }
}
