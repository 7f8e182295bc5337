// What's recorded about a call. Jobs and bills are all worked out from these.
import json { Json }
import sql { Row }
import ./names { Container, LineCode }
import ./slots { Slot }

// A box that was aboard when the ship arrived.
pub data Arrival is Json, Row { container: Container, line: LineCode, slot: Slot }
