// Who caused a job, and so who pays for it.
import json { Json }
import sql { Row }
import ./names { Container, LineCode }
import ./slots { Slot }

pub type Cause = line(Charge) | terminal(Fault)

pub type Ground =
  | list         // The line listed this very load or discharge.
  | cargo        // The box was in the way of one that the line had listed before work began.
  | late_change  // The line changed its lists after the call's first lift.

pub Ground is Json
pub Ground is Row

// `change` is the `sequence` of the list entry that caused the job, which is about `container`.
pub data Charge { line: LineCode, ground: Ground, container: Container, change: Int }

pub table Fault  | is_correction: Bool {
  // The box had been put where the lists didn't have it.
  misplaced      | true
  // It was in the way of such a box, or of the slot that such a box belongs in.
  over_misplaced | true
  // It had been put down in the way of work that was already listed.
  covered_work   | true
  // It was loaded against the lists.
  not_listed     | false
  // The lists and the stacks show no reason to move it.
  no_need        | false
  // A planner has marked it, it's a spoiled load, or it made way for one of those.
  admitted       | true
  // It began with its box astray, or made way for a job that did.
  put_right      | true
}

pub Fault is Json

// The slot that a listed load asks for, and what clearing it is charged to.
pub data SlotRequest { slot: Slot, charge: Charge }

// A load that's listed for a box which the plan has since gained can't be carried out, and only
// books its slot. Clearing that slot does nothing for the box, so the two are separate pieces of
// work, and being put over one doesn't count as being put over the other.
pub type Aim = box | booked_slot

// Names a piece of work, whichever slots a crane has to reach for it.
pub data WorkId { container: read Container, aim: Aim }

// Some work that can't be done until a box is moved. Each lift of a box on a cover finds a whole
// hold's worth, so this borrows its texts.
pub data Need {
  work: WorkId,
  tier: Int,
  is_for_slot: Bool,     // The crane has to reach the slot that it's listed for, and not the box.
  charge: read Charge?,  // It's none if the work is to correct a box that the terminal misplaced.
}

spec fn Need.is_nearer_than(self, other: Need) -> Bool {
  if @is_for_slot == other.is_for_slot { @tier > other.tier } else { other.is_for_slot }
}

// The work that a box or a cover blocked at the moment that it was put down. Each box on a cover
// may keep a whole hold's worth, so the containers' numbers are packed, and aren't each a Text.
pub type BlockedWork { ids: List<([u8; 11], Aim)> }
pub BlockedWork is Equal

pub fn BlockedWork.new(needs: [Need]) -> BlockedWork {
  claim every work: WorkId { result.has(work) == needs.any(need => need.work == work) }

  BlockedWork { ids: needs.map(need => (packed(need.work.container), need.work.aim)) }
}

pub fn BlockedWork.has(self, work: WorkId) -> Bool { @ids.has((packed(work.container), work.aim)) }

fn packed(container: Container) -> [u8; 11] {
  claim result[..] == container.bytes

  var bytes = [u8(0); 11]
  for index, byte in container.bytes { bytes[index] = byte }
  bytes
}

// Decides who caused a box or a cover to be moved out of the way. One mistake is enough to leave
// the move unbilled.
pub fn blame(needs: [Need], blocked: BlockedWork) -> Cause {
  claim (result is :line(_))
    == (not needs.is_empty()
      and needs.all(need => need.charge is not none and not blocked.has(need.work)))
  claim if result is :line(charge) { needs.any(need => need.charge == charge) }
  claim if result is :terminal(fault) {
    if needs.is_empty() { fault is :no_need } else { fault is :over_misplaced | :covered_work }
  }

  // Nobody pays as a latecomer for a move that someone else needed first.
  claim if result is :line(charge) and charge.ground == :late_change {
    every need in needs {
      need.charge is some(other) and other.ground == :late_change and other.change >= charge.change
    }
  }

  // Of the work that was listed in time, the nearest pays.
  claim if result is :line(charge) and charge.ground != :late_change {
    any payer in needs {
      payer.charge == charge and every need in needs {
        if need.charge is some(other) and other.ground != :late_change {
          payer.is_nearer_than(need)
            or (not need.is_nearer_than(payer) and charge.change <= other.change)
        }
      }
    }
  }

  if needs.any(need => need.charge is none) { return :terminal(:over_misplaced) }
  if needs.any(need => blocked.has(need.work)) { return :terminal(:covered_work) }

  first = needs.min_by(need => precedence(need)) else return :terminal(:no_need)
  :line(first.charge else panic("none of the work is a correction"))
}

// The lowest pays. A late change didn't cause a move that was needed already, so those come last,
// in the order that they were made. Otherwise it's the work that the crane would come to first.
fn precedence(need: Need) -> (Bool, Int, Bool, Int, Int) {
  charge = need.charge else panic("none of the work is a correction")
  is_late = charge.ground == :late_change
  (is_late, if is_late { charge.change } else { 0 }, need.is_for_slot, -need.tier, charge.change)
}
