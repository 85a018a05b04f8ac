# Notes

## Open questions
- **Does an event that names one version twice count as a duplicate?** The spec speaks of two
  different events. Merging a stack with itself copies it just as well, so it's flagged too.
- **What happens to a split or a merge that doesn't add up?** It has already happened in the game,
  and refusing it would hide what it consumed. So it's kept, and listed for staff.
- **What does "caught up" mean?** A world has caught up with an event once it has sent everything
  that it had done when that event reached the collector. No clock is involved.

## Rules that must always hold
1. An item version that two different events consumed is always flagged, whatever order they arrive
   in, and even if the event that made it never does.
2. Nobody is accused because of a resend: an event that's sent again changes nothing.
3. A missing ancestor stays pending until every world has caught up.
4. A move, a split or a merge that gains or loses even one unit of anything is reported.
5. Staff see the first fork, its exact surplus and everything later made from it, and nothing else.
6. An event that was acknowledged is never lost or changed.
7. A world reports only its own events, and only staff read the findings.
