# Notes

## Rules that must always hold
1. An item version that two different events consumed is always flagged, whatever order they arrive
   in, and even if the event that made it never does. It shows in FORKS, as a fork or as disputed,
   even if one of the two was refused for a conflict.
2. Nobody is accused because of a resend: sending a recorded event or a rival again, under its
   serial, never adds a fork, a rival or a dispute.
3. A missing ancestor stays pending until every world has caught up.
4. A move, a split or a merge that gains or loses even one unit of anything is kept and reported. So
   is a SEIZE that gains one, but what a SEIZE removes is never an imbalance.
5. Staff see the first fork, its exact surplus, everything later made from it and every gain behind
   a version, and nothing else.
6. An event that was acknowledged is never lost or changed, and a refused line never changes a
   surplus or how far a world has caught up.
7. A world reports only its own events, and only staff read the findings.
8. For each kind, a RECALL's `take`, `spent` and `lost` amounts add up to exactly the known surplus
   of the recalled forks. They're the same whatever order the recorded events arrived in.
9. Staff are never told to take more than a stack holds, or from one that doesn't descend from a
   recalled fork.
10. Once a world reports the amount in a `take` line as seized from that stack, RECALL doesn't ask
    for those units again. That covers the stack that was seized, and not its copies.
11. A craft never moves a debt to another holder.

## Other rules
- A stack that's merged with itself is a fork, with two uses at that time. An id that's created
  twice isn't one, and HISTORY shows both.
- Nothing is ever removed, and neither a fork nor an open rival can be dismissed. Nothing marks an
  event as a reversal, so one that comes after play has resumed removes no fork.
- A move or a SEIZE may change its stack's id or holder. A SEIZE that keeps as much as it consumed,
  or more, removes nothing. What one removes beyond its input's share has no line in a RECALL.
- A trace follows every branch of a fork, and all of a merge or a craft that any of it went into.
- Events are listed by time, and a tie goes by world and serial, except that one is moved up to come
  before any that consumed its output. Only events on a circle can come before their makers.
- Events, or an ORIGIN's forks, that are moved up go by the same rule among themselves. Forks that
  descend from each other are listed together, by time. For a fork's time, a SEIZE counts like any
  other use.
- Ties in FORKS, GAPS and an ORIGIN's forks, and the versions in a HISTORY, go by item, world and
  serial.
- Times are kept to the microsecond, so those within the same one tie.
- A HISTORY follows only the links among its own events. If an item's id comes back after events
  that didn't name it, the clocks decide which part is listed first.
- A gap links no events until its making arrives, which may happen even once it's missing. So naming
  one makes no circle, and its ORIGIN has no gain, even if the event that it names gained. An event
  with a gap among its inputs still passes on what the others brought.
- A gap waits only for the worlds in WORLD_TOKENS, even if its maker is another. One that has never
  connected, or that a malformed event has stopped, is waited for. Taking a world out ends the wait
  for it, and adding one makes every gap pending until it catches up.
- A refusal is saved before the world is told of it, so the reply is `ERR down` if that fails.
  WORLDS doesn't show `down`, `busy`, `denied` or a sign-in that's too long.
- A rival keeps the time that it was first sent with, so renumbering it with another time leaves it
  open. An event closes it even if its inputs are other versions of the same items.
- An event that's refused under two serials is two rivals, which dispute each other's inputs. A rival
  that names one version twice doesn't dispute it by itself, and a malformed event is never a rival.
- RECALL of a version that only rivals name gets `ERR unknown`, and of one that's only disputed,
  `ERR unforked`.
- Queries have no quota, and any number may run at once. One goes on after its reader leaves, until
  it has something to send.
