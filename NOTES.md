# Notes

## Open questions
The brief leaves these open. Each says what the service does until the owner decides.

- **Who pays when one box is in the way of several lines?** One line pays the whole move. A list
  that came before work began goes ahead of a late change, and then the nearest box below decides.
- **Do hatch covers count?** No. A box is only in the way of its own stack, since the service isn't
  told where a ship's covers lie. A box that's lifted to open a cover over another row isn't billed.
- **Does the terminal get time to act on a change?** No. A change counts from when it's received.

## Rules that must always hold
1. Every lift belongs to exactly one job, or appears as unexplained.
2. No line is billed for a move that corrects the terminal's own mistake.
3. A call can't close while a box that was taken off for a while is ashore with no recorded decision.
4. A line pays only for finished work that its own lists caused, and no job is billed twice.
5. Once a call has closed, its lifts, lists and invoices never change.
6. A line can't see or change another line's lists, rates or invoices.
