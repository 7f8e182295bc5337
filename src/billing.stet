// What a line pays.
import json { Json }
import sql { Row }

// In the terminal's one currency.
pub type Money = Decimal(2)
pub type Rate = Money where 0 <= it <= 1_000_000

// What a line pays for each job of a call. A shift moves a box within the ship, and a restow takes
// it off and puts it back.
pub data Rates is Json, Row { discharge: Rate, load: Rate, shift: Rate, restow: Rate }
