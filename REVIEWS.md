# Reviews

## 2027-01-09, of 51e3a14

All of this went through the built server and Postgres, on four cores. Rates are discharge 100,
load 110, shift 60, restow 150.50 and hatch 200. R1 is RED's box, and B1 and B2 are BLUE's.

Tried, and found right:
- 1,200 random calls with 20-foot and 40-foot boxes, marks, voids and decisions, half with covers, and
  each ending in a cut. No cut changed a job or an amount, and none that was refused changed anything.
- 100 races of two cuts against cranes and agents, and reading a plan while it's being replaced.
- Killing the server during a cut of 75,000 loads. After a restart nothing was withdrawn, and the retry worked.
- Strangers and the wrong roles, repeated and reused keys, writes to a closed call, and odd text,
  times, slots, rates and page marks.
- The 25,000-box ship with 12-row covers and ten tiers listed in each hold, while others polled it.

### Bugs

**1. A very large call can be neither closed nor cut.** Take the ship of `cut_covered_call` in
test/largest_ship.py: 25,000 boxes and 12-row covers, with RED's discharges and loads listed for ten
tiers of every hold. Before work begins, list loads for more of the holds' tiers, as below. Then work
all 75 covers as `work_hatch` does. RED's lists are within an agent's limit of 100,000 changes, though
no real hold is this deep.

| Extra loads | Then | `close` | `cut` |
|-|-|-|-|
| The other 60 tiers (75,000) | left listed | not tried | 500, four times of four, after 10 to 22 s |
| The same | withdrawn by a planner | 503 or 500, five times of five | 500 twice, then 200 after 19 s |
| Even tiers 22 to 68 (30,000) | withdrawn by a planner | 503, both times | 200 after 11 s |

The right answer is that the call closes. In the last two rows `remaining` says `can_close: true`, so
rule 7 applies. In the first only listed loads remain, so the ticket has the cut withdraw them and
close. NOTES.md knows of the 503, but gives the cut as the way out, and README.md said that took 12 s.
The 500 says "this needs more CPU time than a request's limit of 10000 ms", and the call stays open.
With the 75,000 listed, `left-ashore` got that 500 too. The times are near the limit, so a faster
machine may pass. The second row also had one more box loaded and restowed, and other calls' cranes
were writing during its first cut.

**2. A line isn't billed for a cover that its work needs, if a 40-foot box at tier 69 joins them.**
The covers are `{"name":"P","bay":1,"rows":[2,4]}` and `{"name":"Q","bay":3,"rows":[2,4]}`. R1 arrives
at 030202, B1 at 020269 and B2 at 010482, and RED lists R1. Take off B2, open P and Q, take off B1,
discharge R1, put back B1, close P and Q, put back B2, and close the call.

RED should pay 801.00, for the discharge, two restows and two hatch jobs. Tier 69 is under a cover, so
B1 can't be lifted while P is closed. NOTES.md has a cover lie between hold and deck, and be in the way
of whatever the boxes under it are in the way of. With B1 at 020268 RED does pay 801.00. At 020269 the
final invoice is 450.50, and P's job and B2's restow are the terminal's, as `no_need`. The proofs
allow this, since src/rules.stet says the same as the replay.

### For the owner to decide
These are as README.md or NOTES.md describes them, but could hurt a user. Each was tried.

- **A cut gets 409 in three cases where the ticket says that the call closes:** a box is waiting to be
  put back, a cover is open, or a box's discharge was done and then withdrawn. The first two follow
  from rules 3 and 8. In the third, `left-ashore` gets 409 too, and only listing the box for discharge
  again lets the ship sail. The refusal doesn't say which case it is.
- **A large cut's `withdrawn` can be lost.** A retry of the cut of 75,000 loads, with the same key, got
  409 `already_done`. The lists were then empty, and no route shows what to tell the lines.
- **A line can pay to undo a marked load.** R1 is loaded and that's marked as a mistake. It's shifted
  for BLUE's load, withdrawn and discharged. RED pays 100.00 unless a planner marks the discharge too,
  and nothing prompts them to.
- **A line can pay for a load that the terminal spoiled.** R1 is loaded into the wrong slot, taken off
  and left ashore by decision. RED pays 110.00, the ship sails without R1, and a cut doesn't name it.
- **A cut can name a load that's also on the invoice.** R1 is loaded, withdrawn, discharged and listed
  again. `withdrawn` has R1's load, and RED pays 210.00 for the earlier load and its undoing. That fits
  the ticket's case 5, but RED may read it as a bill for what was cut.
- **A cut ignores any body.** One sent with `{"dry_run":true}` closed the call for good, whereas a
  lift with an unknown field gets 400.

## 2027-01-09, of 90dbbfb

The code is as in the review above, so its bugs stand, and weren't tried again. This one also went
through the built server and Postgres, with the same rates. G1 is GRN's box.

Tried, and found right:
- 3,000 random calls against a plain model of NOTES.md, which was written after reading the code. Most
  had covers, and they had late-recorded lifts, marks, voids, decisions, and plans that moved a box or
  changed the covers in mid-call. Every job, payer, reason, problem and total agreed. None used tier 69.
- Upgrading databases that 6bff32d, 193f392 and 0005b78 had written, with 120 open calls each. The
  records, final invoices, tokens and retry keys survived, and the jobs agreed with the model.
- Two copies on one database, one of which kept losing its connections. In 25 cuts among cranes that
  sent each lift twice, no lift was lost or doubled. A replaced token ended on both copies at once.
- An agent sending 128 amendments or invoice reads at once, on a worked ship of 11,520 boxes. Every
  lift was still recorded in under a second.
- Paging 1,202 lifts and 2,412 notes of the greatest length, repeated and unknown JSON fields, one key
  from two callers, and changing a closed call in SQL by upsert, `merge` and cascading `truncate`.

### Bugs

**1. After a plan is corrected, a line pays for another's moves, because of a load that it withdrew.**
The plan has B1 at 020182, but omits G1, which stands on it at 020184.

1. RED lists G1 for 100182, which is accepted as G1 isn't in the plan. BLUE lists B1.
2. G1 is taken off, B1 is discharged, and G1 is put back at 020182.
3. The planner adds G1 to the plan, as GRN's, and gets 409 `arrived_aboard`. So RED withdraws G1, the
   plan is accepted, and the call closes.

BLUE should pay 250.50 and RED 0.00. G1 was only moved to reach B1, it isn't RED's, and nothing was
lifted in the bay that RED asked for. Rule 4 has a line pay only for what its lists caused, and NOTES.md
lets no line load a box that's in the plan. The final invoices are BLUE 100.00 and RED 150.50, for
G1's restow as `cargo` for G1, and nothing warns of it. With another box on G1, RED pays for that too,
301.00 in all, and BLUE 100.00. Without RED's entry the same lifts cost BLUE 401.00. It takes a wrong
list and a wrong plan about one box, and work in that stack before they're put right.

**2. A line pays to reload a box whose discharge was marked, in a case that rule 2 doesn't except.**
B1 arrives at 020182 and R1 at 020184, and RED lists R1.

1. R1 is discharged, and a planner marks that as a mistake. R1 is put back at 020184.
2. BLUE lists B1. R1 is taken off, and B1 is discharged.
3. RED withdraws R1, it's put back at 020182, and the call closes.

RED should pay 0.00, as it does if its withdrawal comes just before R1 is taken off for BLUE. Rule 2
frees the load that undoes a marked discharge, but for two cases. Here the marked job is no load, and
began with its box at home, so it's neither. RED's final invoice is 110.00, for the last lift as a
`late_change` load. The rule about homes does give this, and the ticket on covers has a planner mark
such reversals. But NOTES.md tells planners of only two, so the fault may be in that list. A search of
one box's histories of up to seven steps, in the model, found no fourth case.

### For the owner to decide
Each was tried.

- **Correcting a marked lift drops its mark.** R1's discharge is marked, RED withdraws it, and it's
  reloaded, for 0.00. A clerk voids the discharge and records it again with the same time, as they
  would to mend the crane's name. RED now pays 210.00, and nobody is told. Marking a voided lift gets
  204, and frees nothing.
- **A line pays to dig out a box that the terminal buried.** B1 is shifted from the deck into a hold,
  and that's marked. The cover is closed, and G1 is loaded on it. BLUE then lists B1, and pays 450.50
  for a discharge that would have cost 100.00. README.md leaves such consequences for a planner to mark.
- **A line isn't shown that its box was left ashore.** B1 is only passing through, is taken off to reach
  R1, and is left ashore by decision. RED's invoice names it, but BLUE's invoice and lists are empty.
- **An older copy that's still running can close a call by its own rules.** With 193f392 left running
  beside this build, R1 was discharged through a closed cover. This build refused to close the call,
  and the older one closed it, against rule 9. An older build can't start on the upgraded database, but
  README.md doesn't say to stop those that are running.
