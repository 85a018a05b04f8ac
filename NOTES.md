# Notes

## Open questions
None.

## Rules that must always hold
1. An item version that two different events consumed is always flagged, whatever order they arrive
   in, and even if the event that made it never does. It shows in FORKS, as a fork or as disputed,
   even if one of the two was refused for a conflict.
2. Nobody is accused because of a resend: sending a recorded event or a rival again, under its
   serial, never adds a fork, a rival or a dispute.
3. A missing ancestor stays pending until every world has caught up.
4. A move, a split or a merge that gains or loses even one unit of anything is reported. So is a
   SEIZE that gains one, but what a SEIZE removes is never an imbalance.
5. Staff see the first fork, its exact surplus and everything later made from it, and nothing else.
6. An event that was acknowledged is never lost or changed.
7. A world reports only its own events, and only staff read the findings.
8. A refused line never changes a recorded event, a surplus or how far a world has caught up.
9. For each kind, a RECALL's `take`, `spent` and `lost` amounts add up to exactly the known surplus
   of the recalled forks.
10. Staff are never told to take more than a stack holds, or from one that doesn't descend from a
    recalled fork.
11. The same recorded events give a RECALL the same amounts, whatever order they arrived in.
12. Once a world reports the amount in a `take` line as seized from that stack, RECALL doesn't ask
    for those units again. That covers the stack that was seized, and not its copies.
13. A craft never moves a debt to another holder.
14. ORIGIN shows every gain behind a version, and no other.

## Other rules
- A duplicate is seen only once both copies have been moved or used.
- Nothing marks an event as a reversal, so one that comes after play has resumed removes no fork.
- A stack that's merged with itself is a fork. An id that's created twice isn't, and HISTORY shows
  both.
- A move, a split or a merge that doesn't add up is kept, and listed for staff, as is a SEIZE that
  gains.
- A SEIZE that removes more than was brought into it loses only what was brought, by rule 9. The rest
  has no line, and pays off no other `take` or `spent`.
- A SEIZE may change its stack's id or holder, as a move may. One that keeps as much as it consumed
  removes nothing, and one that keeps another kind removes the whole input.
- A SEIZE that descends from itself has one line, marked `seized`, for all that was brought into it,
  whatever it removed. Like any SEIZE, it's a first use only if every use is a SEIZE.
- A surplus is the version's quantity for each use after the first. A later fork has its own.
- A trace follows every branch of a fork, and all of a merge or a craft that any of it went into.
- Events are listed by time, except that one is moved up to come before any that consumed its
  output. Those that are moved up go by the same rule among themselves, and a tie goes by world and
  serial. Only events that descend from each other can come before their makers.
- An ORIGIN's forks are moved up in the same way, and a tie goes by item, world and serial. A stack
  that's merged with itself has two uses at that time, and a rival has none. A SEIZE goes by its
  time here, like any other use. Forks that descend from each other are listed together, by time.
- A HISTORY follows only the links among its own events. If an item's id comes back after events
  that didn't name it, the clocks decide which part is listed first.
- GAPS begins with the version that was first consumed longest ago. Ties there and in FORKS, and
  the versions in a HISTORY, go by item, world and serial.
- Crafting isn't checked against recipes or for balance, and a move may change an item's id.
- A missing ancestor that turns up after all is linked like any other.
- A world has caught up with an event once it has sent everything that it had done when that event
  reached the collector. No clock is involved.
- A gap waits only for the worlds in WORLD_TOKENS, even if its maker is another. One that has never
  connected is waited for. Taking a world out ends the wait for it, and adding one makes every gap
  pending until it catches up.
- One malformed event stops its world, since no serial can be skipped. New gaps stay pending
  meanwhile. One that's malformed for naming its own serial, or a later one, isn't saved as a rival.
- A refusal is saved before the world is told of it, so the reply is `ERR down` if that fails.
  WORLDS doesn't show `down`, `busy`, `denied` or a sign-in that's too long.
- Names are compared byte for byte, with no Unicode normalization.
- A rival keeps the time that it was first sent with, so renumbering it with another time leaves it
  open. One that's refused under two serials is two rivals, which dispute each other's inputs.
- An event closes a rival even if its inputs are other versions of the same items, since it can't be
  told from a renumbering.
- A rival that names one version twice doesn't dispute it by itself.
- RECALL of a version that only rivals name gets `ERR unknown`, and of one that's only disputed,
  `ERR unforked`.
- Times are kept to the microsecond, so uses within the same one go by world and serial.
- A gap links no events, so naming one never makes an event descend from itself. An event with a gap
  among its inputs still passes on what the others brought. A gap's ORIGIN has no gain, even if the
  event that it names gained.
- Nothing is ever removed, and neither a fork nor an open rival can be dismissed.
- Queries have no quota, and any number may run at once. One goes on after its reader leaves, until
  it has something to send.
- A connection that's silent for five minutes is closed.
