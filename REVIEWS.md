# Reviews

## 2027-01-09, of 51e3a14

All of this went through the built server and Postgres, on four cores. Rates are discharge 100,
load 110, shift 60, restow 150.50 and hatch 200. R1 is RED's box, and B1 and B2 are BLUE's.

Tried, and found right:
- 1,200 random calls with 20-foot and 40-foot boxes, marks, voids and decisions, half with covers, and
  each ending in a cut. No cut changed a job or an amount, and none that was refused changed anything.
- 100 races of two cuts against cranes and agents, and reading a plan while it's being replaced.
- Killing the server during a cut of 75,000 loads. After a restart nothing was withdrawn, and the retry worked.
- Strangers and the wrong roles, repeated and reused keys, writes to a closed call, and odd text,
  times, slots, rates and page marks.
- The 25,000-box ship with 12-row covers and ten tiers listed in each hold, while others polled it.

### Bugs

**1. A very large call can be neither closed nor cut.** Take the ship of `cut_covered_call` in
test/largest_ship.py: 25,000 boxes and 12-row covers, with RED's discharges and loads listed for ten
tiers of every hold. Before work begins, list loads for more of the holds' tiers, as below. Then work
all 75 covers as `work_hatch` does. RED's lists are within an agent's limit of 100,000 changes, though
no real hold is this deep.

| Extra loads | Then | `close` | `cut` |
|-|-|-|-|
| The other 60 tiers (75,000) | left listed | not tried | 500, four times of four, after 10 to 22 s |
| The same | withdrawn by a planner | 503 or 500, five times of five | 500 twice, then 200 after 19 s |
| Even tiers 22 to 68 (30,000) | withdrawn by a planner | 503, both times | 200 after 11 s |

The right answer is that the call closes. In the last two rows `remaining` says `can_close: true`, so
rule 7 applies. In the first only listed loads remain, so the ticket has the cut withdraw them and
close. NOTES.md knows of the 503, but gives the cut as the way out, and README.md said that took 12 s.
The 500 says "this needs more CPU time than a request's limit of 10000 ms", and the call stays open.
With the 75,000 listed, `left-ashore` got that 500 too. The times are near the limit, so a faster
machine may pass. The second row also had one more box loaded and restowed, and other calls' cranes
were writing during its first cut.

**2. A line isn't billed for a cover that its work needs, if a 40-foot box at tier 69 joins them.**
The covers are `{"name":"P","bay":1,"rows":[2,4]}` and `{"name":"Q","bay":3,"rows":[2,4]}`. R1 arrives
at 030202, B1 at 020269 and B2 at 010482, and RED lists R1. Take off B2, open P and Q, take off B1,
discharge R1, put back B1, close P and Q, put back B2, and close the call.

RED should pay 801.00, for the discharge, two restows and two hatch jobs. Tier 69 is under a cover, so
B1 can't be lifted while P is closed. NOTES.md has a cover lie between hold and deck, and be in the way
of whatever the boxes under it are in the way of. With B1 at 020268 RED does pay 801.00. At 020269 the
final invoice is 450.50, and P's job and B2's restow are the terminal's, as `no_need`. The proofs
allow this, since src/rules.stet says the same as the replay.

### For the owner to decide
These are as README.md or NOTES.md describes them, but could hurt a user. Each was tried.

- **A cut gets 409 in three cases where the ticket says that the call closes:** a box is waiting to be
  put back, a cover is open, or a box's discharge was done and then withdrawn. The first two follow
  from rules 3 and 8. In the third, `left-ashore` gets 409 too, and only listing the box for discharge
  again lets the ship sail. The refusal doesn't say which case it is.
- **A large cut's `withdrawn` can be lost.** A retry of the cut of 75,000 loads, with the same key, got
  409 `already_done`. The lists were then empty, and no route shows what to tell the lines.
- **A line can pay to undo a marked load.** R1 is loaded and that's marked as a mistake. It's shifted
  for BLUE's load, withdrawn and discharged. RED pays 100.00 unless a planner marks the discharge too,
  and nothing prompts them to.
- **A line can pay for a load that the terminal spoiled.** R1 is loaded into the wrong slot, taken off
  and left ashore by decision. RED pays 110.00, the ship sails without R1, and a cut doesn't name it.
- **A cut can name a load that's also on the invoice.** R1 is loaded, withdrawn, discharged and listed
  again. `withdrawn` has R1's load, and RED pays 210.00 for the earlier load and its undoing. That fits
  the ticket's case 5, but RED may read it as a bill for what was cut.
- **A cut ignores any body.** One sent with `{"dry_run":true}` closed the call for good, whereas a
  lift with an unknown field gets 400.
