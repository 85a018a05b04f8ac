# Reviews

## 2027-01-08, at 5990a5d
**No bug found.** Tried on the built collector:
- RECALL against a new model of README.md's rules, on 1,643 random games with ties, gaps, cycles, seizures, the largest quantities and kills. All 22,869 recalls agreed, and seizing every `take` left none.
- Odd times and names, CRLF, a SEIZE cut off before its newline, a bad line in a long stream, and wrong tokens and roles.
- Three connections sending one world's events through six kills, two collectors on one folder, a linked folder, and each data file cut short, corrupted or removed. It gave the same answers, refused to start or said `ERR down`.
- A million events with 1,000 forks while worlds report, one version used 200,000 times, a cycle of 100,000 events, and 100-stack events with the longest names.

### For the owner to decide
These follow the written rules, but could hurt a player or mislead staff. `12:00` stands for `2027-01-07T12:00:00Z`. Cases 1 and 2 start from:

    seoul: CREATE 1 12:00 > coin:gold:500:민지 purse:gold:1000:하나
    seoul: MOVE 2 12:01 coin@seoul.1 > coin:gold:500:지수
    busan: MERGE 1 12:02 purse@seoul.1 coin@seoul.1 > purse:gold:1500:하나

1. **A `spent` debt can never be paid off, so staff can still charge twice.** After `busan: CRAFT 2 12:03 purse@busan.1 > ring:ring:1:하나 purse:gold:1490:하나`, all 500 count as spent, though the craft used 10. Seize 500 of her change, and the ring too, and RECALL still says `owes 하나 500 gold`, with no sign of either seizure.
2. **A late event hides a seizure from one fork's RECALL** (an open question in NOTES.md). After `busan: SEIZE 2 12:05 purse@busan.1 > purse:gold:1000:하나`, `RECALL coin@seoul.1` shows 500 seized. Once `seoul: MOVE 3 12:04 purse@busan.1 > purse:gold:1500:하나` arrives, it says `owes 하나 500 gold` again, with no `seized` line. Plain RECALL keeps that line.
3. **A rollback can invent a fork, if the world hands on an item before it renumbers.** README.md doesn't tell worlds to wait. Here busan means the second `seoul.2`:

       seoul: CREATE 1 12:00 > g:gold:100:a
       seoul: MOVE 2 12:01 g@seoul.1 > g:gold:100:b
       seoul: MOVE 3 12:02 g@seoul.2 > g:gold:100:c
       seoul: MOVE 2 12:30 g@seoul.1 > g:gold:100:d    (rolled back, so ERR conflict 2)
       busan: MOVE 1 12:31 g@seoul.2 > g:gold:100:e
       seoul: MOVE 4 12:30 g@seoul.1 > g:gold:100:d    (renumbered)

   100 gold was duplicated once. RECALL lists two forks, and asks for 100 from e and 100 from d, who no longer has it. Busan's event can't be corrected, and the closed rival leaves no warning.
4. **Seizing a copy early costs the player both** (an open question in NOTES.md). Seize `sword@seoul.1` at 12:01 and move the other copy at 12:02, and RECALL asks for the only sword left, with no `seized` line.
5. **Separate RECALLs can hide a debt.** With surpluses of 500 and 300 in one purse and 500 seized, each fork's own RECALL shows it as fully recovered. Only plain RECALL shows the 300 still owed.
6. **A slow clock moves the debt.** A second use stamped a minute before the real first one puts the whole surplus on the first buyer.
7. **Long queries can fail on a busy collector.** Through a million events, plain RECALL took about 45 s when idle. Beside a TRACE, with 10,000 events a second arriving, each took about 3 minutes, and two of six got `ERR down` after 80 s.

Also seen, and already settled as rules: one bad name stops a whole world; an id that's created twice isn't flagged; a gap doesn't wait for a maker outside WORLD_TOKENS; and FORKS omits a refused event that differs from the recorded one only in its time, or from any of its world's only in its serials.

## 2027-01-08, at ed5ab76
**No bug found.** This review looked where the one above didn't. Tried on the built collector:
- Every query but RECALL, and every reply to a world, against a new model of README.md and NOTES.md. It ran 1,276 random games with rivals, renumbering, catching up, refusals, ties, cycles and restarts, and all 110,980 answers agreed.
- Writes that fail partway, by a limit on file size (a disk that's really full wasn't tried). The world got `ERR down`, no acknowledged event was lost, and it recovered without a restart.
- Too little memory, with 20 long queries at once beside a busy world. Only queries failed.
- Data from before rivals and from before SEIZE, with kills during startup, and then going back to the old build, which refused to start.
- SIGTERM and a hand-over to a new process while a world reports, clients that close their sending side, slow readers, and odd tokens.
- A world that lags by 500,000 events, 100-stack merges that wait for their makers, 500,000 forks and 30,000 rivals. Through eight million events, RECALL and TRACE each took 4 minutes and at most 1.8 GB, and a world never waited over 0.7 s.

### For the owner to decide
These are besides the seven above, and `12:00` means the same.

1. **A rollback within one world makes an innocent player owe.** Here seoul is rolled back to before 12:01, and numbers its next event as README.md says:

       seoul: CREATE 1 12:00 > g:gold:100:a
       seoul: MOVE 2 12:01 g@seoul.1 > g:gold:100:b    (undone by the rollback)
       seoul: MOVE 3 12:30 g@seoul.1 > g:gold:100:c

   The game has only c's 100 gold, so nothing was duplicated. RECALL says `take g@seoul.3 100 of 100 gold c`, TRACE shows b still holding 100, and neither they nor WORLDS mention a rollback. Every stack that was used in the undone time does this when it's next used. A world can't report that events were undone, and an undone SEIZE still counts as `seized`.
2. **Gold that a split duplicates looks clean to ORIGIN and RECALL.** After the same CREATE, send `SPLIT 2 12:01 g@seoul.1 > g:gold:100:a h:gold:100:a` and `MOVE 3 12:02 h@seoul.2 > h:gold:100:b`. `ORIGIN h@seoul.3`, FORKS and RECALL give only `OK`. UNBALANCED lists the split, but staff who start from b's gold get no hint from ORIGIN to look there.
3. **An event that consumes its own output is flagged nowhere.** `busan: MOVE 2 12:03 g@busan.2 > g:gold:100:d`, which a world that's off by one would send, gives d 100 gold from nothing. FORKS, GAPS, UNBALANCED and `ORIGIN g@busan.2` show no sign of it, and RECALL goes on asking for the stack that the world meant, `g@busan.1`.
4. **A player's name can pass for another's in RECALL.** Zero-width spaces, no-break spaces and the Hangul filler are allowed. `하나` followed by U+200B prints as `owes 하나 100 gold`, so staff could charge the real 하나. A name that's only U+3164 prints as a blank.
5. **"Consumed most recently" in FORKS means reported most recently.** A fork whose uses were at 12:01 and 12:02 is listed after one from 15:00 and 15:01 if the 12:02 use arrives last. GAPS goes by arrival too. README.md and NOTES.md don't say so.

Also seen: case 7 above needs no heavy load. In three runs out of three, with 20 to 1,000 events a second arriving, a long HISTORY that was running about a minute after startup got `ERR down`, and asking again worked where that was tried. A reader that pauses for 90 s in a long answer is cut off, though NOTES.md gives five minutes for silence. A token such as `/abcdefghijklmnop HTTP/1.1` is accepted at startup, but can't sign in.
