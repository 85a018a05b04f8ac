# Notes

## Open questions
- **Does an event that names one version twice count as a duplicate?** The spec speaks of two
  different events. Merging a stack with itself copies it just as well, so it's flagged too.
- **What happens to a split or a merge that doesn't add up?** It has already happened in the game,
  and refusing it would hide what it consumed. So it's kept, and listed for staff.
- **What does "caught up" mean?** A world has caught up with an event once it has sent everything
  that it had done when that event reached the collector. No clock is involved.
- **What if a world is rolled back, and uses a serial again?** The second event is refused and
  logged, since both would give their versions the same names. It counts only once the world sends
  it under a new serial. So a restored world has to skip past the serial that it's told at sign-in.
- **Is an item id that's created twice a duplicate?** Nothing was consumed twice, so it isn't
  flagged. HISTORY shows both.

## Rules that must always hold
1. An item version that two different events consumed is always flagged, whatever order they arrive
   in, and even if the event that made it never does.
2. Nobody is accused because of a resend: an event that's sent again changes nothing.
3. A missing ancestor stays pending until every world has caught up.
4. A move, a split or a merge that gains or loses even one unit of anything is reported.
5. Staff see the first fork, its exact surplus and everything later made from it, and nothing else.
6. An event that was acknowledged is never lost or changed.
7. A world reports only its own events, and only staff read the findings.

## Other rules
- A duplicate is seen only once both copies have been moved or used.
- A surplus is the version's quantity for each use after the first. A later fork has its own.
- A trace follows every branch of a fork, and all of a merge or a craft that any of it went into.
- Events are listed by time, except that one is moved up to come before any that consumed its
  output. Those that are moved up go by the same rule among themselves, and a tie goes by world and
  serial. Only events that descend from each other can come before their makers.
- In an ORIGIN, forks that don't descend from each other come in the order of the events that
  consumed them on the way to that version.
- GAPS begins with the version that was first consumed longest ago. Ties there and in FORKS, and
  the versions in a HISTORY, go by item, world and serial.
- Crafting isn't checked against recipes, and a move may change an item's id.
- A missing ancestor that turns up after all is linked like any other.
- A world that has never connected is waited for. Taking a world out of WORLD_TOKENS ends the wait
  for it, and adding one makes every gap pending until it catches up.
- Names are compared byte for byte, with no Unicode normalization.
- Nothing is ever removed, and a fork can't be dismissed.
- A connection that's silent for five minutes is closed.
