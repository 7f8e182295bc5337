// A job is one piece of crane work on one box, and has one or two lifts.
import json { Json }
import sql { Row }
import ./causes { Cause }
import ./names { Container }

pub type Kind =
  | discharge
  | load
  | shift        // from one slot to another
  | restow       // off the ship, and back on
  | left_ashore  // a restow that ends on the quay, by a planner's decision
  | wrong_load   // onto the ship against the lists, and off again

pub Kind is Json
pub Kind is Row

// `first` and `second` are lifts' numbers.
pub data Job { kind: Kind, container: Container, first: Int, second: Int? = none, cause: Cause }

pub fn Job.is_complete(self) -> Bool { @kind is not (:restow | :wrong_load) or @second is not none }
