# Notes

No question about the brief is open. README.md explains the words that are used here.

## Rules that must always hold
1. Every lift belongs to exactly one job, or appears as unexplained.
2. No line is billed for a move that corrects the terminal's own mistake. That includes a shift or a
   restow that begins with its box astray, and the load or discharge that undoes a marked one
   (but for the three cases under "The terminal's mistakes" that a planner has to mark).
3. A call can't close while a box that was taken off for a while is ashore with no recorded decision.
   Nor without a box that's listed for loading, unless a planner left it ashore after it was given its
   latest slot.
4. A line pays only for finished work that its own lists caused, so never for a load or a discharge
   that was cut. No job is billed twice.
5. Once a call has closed, its lifts, lists, notes, rates, plan and invoices never change.
6. A line can't see or change another line's lists, rates or invoices. Beyond its own, it learns only:
   - The number, ship and times of opening and closing of the calls that it takes part in.
   - From a refusal, whether a box that it asks to discharge is its own in the plan, whether a box
     that it asks to load arrives aboard or is on another line's list, and whether a slot that it asks
     for overlaps another line's load. A refusal names only a box or a slot from its own lists or
     amendment. It also shows when the call is at its limit on changes. There's no limit on refusals.
   - From its invoice, which boxes and covers were moved for it, whoever's they are, and whether it
     changed its lists after work began. The lifts' numbers count all of the call's lifts.
   - From which moves it pays for, something of what others listed in the stacks where it has work or
     that a 40-foot box joins to those, and for the boxes that stood there. A cover joins stacks as a
     40-foot box does, so that goes for all that's on or under a cover that's over its work, that its
     work is on, or that a 40-foot box joins to the one over its work.
   - From a move that it isn't billed for, that the box may have been astray, and so something of what
     was listed in the stacks that the box was moved from.
7. A call that has nothing left to do and no unexplained lift can close, and its final invoices are
   the drafts as they then stood. Closing and leaving a box ashore work on any call that a cut can close.
8. A call never closes while a cover is open.
9. No job has a lift that passes through a closed cover, or leaves a box on an open one.
10. A cut is taken whole or not at all, even while cranes and agents are writing.
11. A clerk never voids a marked lift, even if the mark arrives at the same moment.

## Other rules
### Plans and lists
- A line discharges only boxes that the arrival plan has as its own, and loads only boxes that aren't
  in the plan or on another line's list. Two loads can't be listed for overlapping slots. Whoever lists
  a box or a slot first holds it, until they or a planner withdraw it.
- An amendment is taken whole or not at all. An entry that's sent again unchanged is ignored.
- A change counts from when it's received, with no time to act. So a box that's loaded to its old
  slot a moment later is the terminal's mistake. A change is late if the call's first lift came before it.
- The plan and the rates can be replaced until the call closes, and then apply to the whole call. A new
  plan replaces the covers too, even if it has none.
- A plan is refused if it contradicts the lists, if two covers overlap or share a name, or if a cover has
  no rows or repeats one. A stored cover with more rows than the limit works, but can't be sent again.

### Stacks and covers
- A 40-foot box (even bay) shares a stack with the odd bays on both sides. Gaps in a stack are allowed.
- In each of its rows, a cover is as long as a box in its bay. A slot that shares any of that length is
  *on* the cover if its tier is 70 or more, and otherwise *under* it. A 40-foot slot may have two covers.
  Covers arrive closed.
- A box is in the way of whatever is at or below it, and of whatever the boxes under it are in the way
  of. So a 20-foot box over one end of a 40-foot box is in the way of what's under the other end. A box
  is never in its own way.
- A closed cover counts as one box that lies across all its rows, between hold and deck. So every box
  on it is in the way of all the work under it.
- A box has to reach its listed slot once. After that, like a box that arrived aboard, it may be
  shifted or put back anywhere.

### Lifts
- The lifts of boxes and covers are numbered together from 1, as they're recorded, and are timed, voided
  and marked alike. Only lifts from before the migration number_lifts_apart have gaps in their numbers.
- Lifts count in the order of their times, which can't be before the call was opened or more than a
  minute ahead. A time that's ahead is replaced by the time of recording. Ties go by the order that
  they were recorded in.
- A box's lift is unexplained if the box wasn't there or was already aboard, or its slot was taken or
  under another box. Failing that, any lift is unexplained with the first of these that fits:
  `no_such_cover`; `cover_closed`, if it closes a closed cover or takes a box from or to a slot under
  one; `cover_open`, if it opens an open cover or puts a box on one; and `under_another_box`, if it
  opens a cover that has a box on it. An unexplained lift moves nothing.
- A voided lift stays on record, but no longer counts as a lift. No note can be taken back. A second void
  or mark changes nothing, and is refused just where a first would be, as `lift_marked` or `lift_voided`.
- While a cover is open, its hatch job is unfinished, and a `close_cover` task remains.

### Who pays
- A load or a discharge is paid by the line that listed it, even if the plan had the wrong owner and is
  corrected. So is undoing one that it withdraws. A load into the wrong slot is still billed as one load.
- A lift that's listed afterward is billed as an ordinary load or discharge, unless it was a
  correction or its box was left ashore by decision. The moves that made way for it aren't billed.
- A shift or a restow is paid by the line whose listed box or slot it was in the way of at that
  moment, even if the line withdraws that later. A line also pays to move its own box to a new slot.
  A hatch job goes to whoever would pay to restow the cover as a box, at the moment that it was opened.
- One line pays the whole of a move that several needed. Lists that came before work began go first:
  the line with the nearest box below, or else the nearest slot. Among late changes, the earliest pays.
  Nearest means the highest tier, whatever the row. Between equals, the entry received first pays.
- If a corrected plan has a box aboard that a line had listed for loading, that load only *books* its
  slot. The line pays to clear the slot, until it withdrew the load or the box got there, and putting a
  box or a cover over the slot is a mistake. The box's own moves, even from over that slot, and those
  made to reach it are billed as if nobody had listed it for loading.
- Amounts have two decimal places, are in one currency and have no tax.

### The terminal's mistakes
- Nobody is billed for a load against the lists, for a move that frees nothing, or for shifting a box
  that should be discharged. Nor for moving a misplaced box or a box in its way, even if a line needed
  that move too.
- Nor for moving a box or a cover off listed work that it had been put or closed over, which shows as
  `covered_work`. That includes a box that was put on a cover over such work.
- A job is free if a planner marks any of its lifts, whenever that's done, and shows as `admitted`. So
  is a job that begins with its box astray, whoever needed it, except the discharge of a box whose home
  is aboard. If either carried out a list entry, the moves that are charged to that entry are free for
  the same reason. A job that's the terminal's already keeps its own reason.
- A box's *home* is where it began the call: its slot in the plan, or the quay. Each job moves its
  home to where that job leaves it, unless the job is marked or shows as `no_need`. One that only made
  way for a marked job does move it. A box that isn't at its home is astray, and a cover never is.
- That still bills the reversal of a marked job in three cases, so a planner marks those too. One is a
  box that's loaded by mistake and then shifted or restowed, which gives it a home aboard. Another is a
  marked job that itself began with its box astray. The third is the reload after a marked discharge
  whose box was put back, taken off again while it was still listed, and then withdrawn.

### Leaving a box ashore
- A decision covers one stay ashore, from its start. The job is billed at the discharge rate, to whoever
  caused the box to be taken off. Asking for a decision that already stands gets 409.
- A different slot that's received after the decision cancels it. The box remains as a `put_back` to
  that slot, and from there all goes as if there had been no decision, until a planner decides again.
  The notes keep every decision. One from before the migration number_decisions goes by its time, and a
  slot with the very same time counts as later.
- A box that's left ashore, withdrawn and listed again is a new load.
- A load is *spoiled* if its box is left ashore without having reached a listed slot since it was loaded.
  It then counts as marked, until the decision is canceled or the box is put back. It stays free if the
  box is withdrawn and later loaded afresh. The reload of a box whose discharge was withdrawn has no
  slot to miss, so it's never spoiled.

### Closing and cutting
- A call also stays open while a listed load or discharge is undone, or a box is aboard against the
  lists or hasn't reached its slot.
- A closed call's invoices are saved, but its jobs and what remains are worked out afresh, by the
  current rules.
- A cut's withdrawals count as the planner's own would have just then, so the moves that made way for
  them are still billed. A load that was left ashore by decision isn't undone work, so it stays listed.
- A cut is refused while a discharge that was done and then withdrawn hasn't been undone. To sail without
  that box, list it for discharge again.
- It's also refused while a box that was loaded on this call has to be moved or taken off, even if that
  box arrived aboard and is listed for discharge. Putting a restowed box back isn't loading it.
