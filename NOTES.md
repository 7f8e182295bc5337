# Notes

## Open questions
The brief and the tickets leave these open. Each says what the service does until the owner decides.

- **Who pays to move a box that's in the plan, if it stood over the very slot that it was listed to be
  loaded into?** The ticket on wrong bills has its moves billed as if nobody had listed it, but has a move
  that cleared the slot stay the line's. The first is taken to win, since no box is in its own way.
- **Is a spoiled load billed after all, if its box is left ashore, withdrawn, and later loaded again?**
  That ticket bills it if "the box goes back aboard anyway". This is taken to mean putting it back while
  the decision stands. After a withdrawal it's a new load, and the line pays for that one alone.

## Rules that must always hold
1. Every lift belongs to exactly one job, or appears as unexplained.
2. No line is billed for a move that corrects the terminal's own mistake. That includes a shift or a
   restow that begins with its box astray, and the load or discharge that undoes a marked one
   (but for the three cases under "Who pays" that a planner has to mark).
3. A call can't close while a box that was taken off for a while is ashore with no recorded decision.
   Nor without a box that's listed for loading, unless a planner left it ashore after it was given its
   latest slot.
4. A line pays only for finished work that its own lists caused, and no job is billed twice.
5. Once a call has closed, its lifts, lists, notes, rates, plan and invoices never change.
6. A line can't see or change another line's lists, rates or invoices. Beyond its own, it learns only:
   - The number, ship and times of opening and closing of the calls that it takes part in.
   - From a refusal, whether a box that it asks to discharge is its own in the plan, whether a box
     that it asks to load arrives aboard or is on another line's list, and whether a slot that it asks
     for overlaps another line's load. A refusal names only a box or a slot from its own lists or
     amendment. It also shows when the call is at its limit on changes.
   - From its invoice, which boxes were moved for it, whoever's they are, and whether it changed its
     lists after work began. The lifts' numbers count all of the call's lifts. Which moves it pays for
     depends on what others listed in the stacks where it has work or that a 40-foot box joins to
     those, and for the boxes that stood there. It also depends on whether those boxes were astray,
     and so on what was listed in the stacks that they were moved from.
   - From its invoice too, which covers were opened for it. What it pays depends on what others listed
     on or under a cover that's over its work. A cover joins stacks as a 40-foot box does, so that
     also goes for a cover that its work is on, or that a 40-foot box joins to the one over its work.
7. A call that has nothing left to do and no unexplained lift can close, and its final invoices are
   the drafts as they then stood. Closing and leaving a box ashore work on any call that a cut can close.
8. A call never closes while a cover is open.
9. No job has a lift that passes through a closed cover, or leaves a box on an open one.
10. The rules for covers change no job, task or amount on a call that has none.
11. A cut is taken whole or not at all, even while cranes and agents are writing.
12. Nobody is billed for a load or a discharge that was cut.
13. A clerk never voids a marked lift, even if the mark arrives at the same moment.

## Other rules
Lists
- A line discharges only boxes that the arrival plan has as its own, and loads only boxes that aren't
  in the plan or on another line's list. Two loads can't be listed for overlapping slots.
- Whoever lists a box or a slot first holds it, until they or a planner withdraw it. Another line
  may learn from a refusal that it's taken, and there's no limit on refusals.
- An amendment is taken whole or not at all. An entry that's sent again unchanged is ignored.
- A change counts from when it's received, with no time to act. So a box that's loaded to its old
  slot a moment later is the terminal's mistake.
- A change is late if the call's first lift came before it.
- The arrival plan and the rates can be replaced until the call closes, and then apply to the whole
  call. A plan that contradicts the lists is refused.
- An agent's amendment is refused if it takes their line past 100,000 changes on a call, or the
  call past 500,000. A planner's isn't.

Lifts
- A 40-foot box (even bay) shares a stack with the odd bays on both sides. Gaps in a stack are allowed.
- A box is in the way of whatever is at or below it, and of whatever the boxes under it are in the way
  of. So a 20-foot box over one end of a 40-foot box is in the way of what's under the other end.
- Lifts count in the order of their times, which can't be before the call was opened or more than a
  minute ahead. A time that's ahead is replaced by the time of recording. Ties go by the order that
  they were recorded in.
- A lift is unexplained if its box wasn't there or was already aboard, or its slot was taken or under
  another box. It moves nothing, and holds the call open until it's voided or the record is mended.
- A call's lifts are numbered from 1, as they're recorded. List changes leave no gaps in the numbers,
  except among lifts from before the migration number_lifts_apart.
- A voided lift stays on record, but no longer counts as a lift. No note can be taken back.
- A clerk's void of a marked lift gets 409 `lift_marked`, and a mark on a voided lift 409 `lift_voided`,
  even if the lift has that note already. Notes that were stored before this rule stand.
- A box has to reach its listed slot once. After that, like a box that arrived aboard, it may be
  shifted or put back anywhere.

Hatch covers
- In each of its rows, a cover is as long as a box in its bay. A slot that shares any of that length is
  *on* the cover if its tier is 70 or more, and otherwise *under* it. A 40-foot slot may have two covers.
- Covers arrive closed. A plan is refused if two overlap or share a name, or if one has no rows or
  repeats a row. A new plan replaces the covers too, for the whole call, even if it has none.
- A plan is also refused if a cover has more than 12 rows. One that was stored before that limit is
  still shown, worked and billed, but can't be sent again as it is.
- A cover's lift is numbered, timed, listed, voided and marked like a box's, and can be the call's first.
- A box's lift is checked against the stacks first. Then any lift is unexplained, with the first of
  these that fits: `no_such_cover`; `cover_closed`, if it closes a closed cover or takes a box from or
  to a slot under one; `cover_open`, if it opens an open cover or puts a box on one; and
  `under_another_box`, if it opens a cover that has a box on it.
- Opening a cover and next closing it are one `hatch` job. Until then the job is unfinished, and a
  `close_cover` task remains.
- A closed cover counts as one box that lies across all its rows, between hold and deck. So every box
  on it is in the way of all the work under it.
- A hatch job goes to whoever would pay for restowing that box, as things stood when it was opened.
  A cover is never astray.
- Closing a cover over listed work is the terminal's mistake, and so is putting a box on any cover over
  such work. Moving either again for that work is `covered_work`.
- A finished hatch job costs the line's `hatch` rate, which is 0.00 where it's left out.

Who pays
- A load or a discharge is paid by the line that listed it, and so is undoing one that it withdraws.
  A load into the wrong slot is still billed as one load.
- But if a box is left ashore by decision without having reached a listed slot since it was loaded,
  that load is billed as if a planner had marked it, and shows as `admitted`. That ends if a new slot
  cancels the decision, or the box is put back. The reload of a box whose discharge was withdrawn has
  no slot to miss, so it's billed.
- The line that listed a discharge pays for it, even if the plan had the wrong owner and is corrected.
- Once the plan has a box aboard, its moves and those made to reach it are billed as if nobody had
  listed it for loading. The line that did still pays to clear the slot that it asked for, until it
  withdrew the load or the box got there. Putting a box or a cover over that slot is still a mistake.
- A lift that's listed afterward is billed as an ordinary load or discharge, unless it was a
  correction or its box was left ashore by decision. The moves that made way for it aren't billed.
- A shift or a restow is paid by the line whose listed box or slot it was in the way of at that
  moment, even if the line withdraws that later. A line also pays to move its own box to a new
  slot. The invoice names the box that was moved, even if it's another line's.
- One line pays the whole of a move that several needed. Lists that came before work began go first:
  the line with the nearest box below, or else the nearest slot. Among late changes, the earliest pays.
  Nearest means the highest tier, whatever the row. Between equals, the entry received first pays.
- Nobody is billed for a load against the lists, for a move that frees nothing, or for shifting a box
  that should be discharged. Nor for moving a misplaced box, a box in its way, or a box that had been
  put over listed work, even if a line needed that move too.
- When a planner marks a lift as a mistake, its whole job is free. If that job carried out a list
  entry, so are the moves that made way for it, which are those charged to that same entry.
- A box's *home* is where it began the call: its slot in the plan, or the quay. Each job moves its
  home to where that job leaves it, unless the job is marked or shows as `no_need`. One that only made
  way for a marked job does move it. A box that isn't at its home is *astray*.
- A job that begins with its box astray is free, whoever needed it, except the discharge of a box
  whose home is aboard. So are the moves that made way for it, as for a marked job. They show as
  `put_right`, unless they're the terminal's for another reason. When a mark is made doesn't matter.
- That still bills the reversal of a marked job in three cases, so a planner marks those too. One is a
  box that's loaded by mistake and then shifted or restowed, which gives it a home aboard. Another is a
  marked job that itself began with its box astray. The third is the reload after a marked discharge
  whose box was put back, taken off again while it was still listed, and then withdrawn.
- A line that isn't billed for moving a box may guess that it was astray.
- A box that's left ashore is billed at the discharge rate, to whoever caused it to be taken off. The
  decision covers that one stay ashore, from its start.
- Amounts have two decimal places, are in one currency and have no tax. A rate is at most 1,000,000.

Closing
- A call also stays open while a listed load or discharge is undone, or a box is aboard against the
  lists or hasn't reached its slot. To sail without some work, withdraw or amend it, or cut the call.
- A different slot that's received after a decision to leave a box ashore cancels it. The box remains
  as a `put_back` to that slot, its job is an unfinished restow again, and from there all goes as if
  there had been no decision. A box that's withdrawn and listed again is a new load instead.
- A planner may then decide again, and the notes keep every decision. Asking for one that still
  stands gets 409 and changes nothing.
- Decisions from before the migration number_decisions go by their times. A slot with the very same
  time counts as later.
- A closed call's invoices are saved, but its jobs and what remains are worked out afresh, by the
  current rules.

Cutting
- A cut withdraws each listed load or discharge that's still to be done, as the planner might have
  just then, and closes the call. Moves that made way for those are billed as after any withdrawal.
- It's refused if the call is closed, if a lift is unexplained, or if anything else remains: a box to
  move, to put back or to take off against the lists, or an open cover.
- So a cut is no decision to leave a box ashore. The planner first has the box put back or decides on
  it, and has the cover closed.
- It's refused while a discharge that was done and then withdrawn hasn't been undone. To sail without
  that box, list it for discharge again.
- It's also refused while a box that was loaded on this call has to be taken off, even if that box
  arrived aboard and is listed for discharge. Putting a restowed box back isn't loading it.
- A load that was left ashore by decision isn't still to be done, so it stays listed.
