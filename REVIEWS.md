# Reviews

## 2027-01-08, at 5990a5d
**No bug found.** Tried on the built collector:
- RECALL against a new model of README.md's rules, on 1,643 random games with ties, gaps, cycles, seizures, the largest quantities and kills. All 22,869 recalls agreed, and seizing every `take` left none.
- Odd times and names, CRLF, a SEIZE cut off before its newline, a bad line in a long stream, and wrong tokens and roles.
- Three connections sending one world's events through six kills, two collectors on one folder, a linked folder, and each data file cut short, corrupted or removed. It gave the same answers, refused to start or said `ERR down`.
- A million events with 1,000 forks while worlds report, one version used 200,000 times, a cycle of 100,000 events, and 100-stack events with the longest names.

### For the owner to decide
These follow the written rules, but could hurt a player or mislead staff. `12:00` stands for `2027-01-07T12:00:00Z`. Cases 1 and 2 start from:

    seoul: CREATE 1 12:00 > coin:gold:500:민지 purse:gold:1000:하나
    seoul: MOVE 2 12:01 coin@seoul.1 > coin:gold:500:지수
    busan: MERGE 1 12:02 purse@seoul.1 coin@seoul.1 > purse:gold:1500:하나

1. **A `spent` debt can never be paid off, so staff can still charge twice.** After `busan: CRAFT 2 12:03 purse@busan.1 > ring:ring:1:하나 purse:gold:1490:하나`, all 500 count as spent, though the craft used 10. Seize 500 of her change, and the ring too, and RECALL still says `owes 하나 500 gold`, with no sign of either seizure.
2. **A late event hides a seizure from one fork's RECALL** (an open question in NOTES.md). After `busan: SEIZE 2 12:05 purse@busan.1 > purse:gold:1000:하나`, `RECALL coin@seoul.1` shows 500 seized. Once `seoul: MOVE 3 12:04 purse@busan.1 > purse:gold:1500:하나` arrives, it says `owes 하나 500 gold` again, with no `seized` line. Plain RECALL keeps that line.
3. **A rollback can invent a fork, if the world hands on an item before it renumbers.** README.md doesn't tell worlds to wait. Here busan means the second `seoul.2`:

       seoul: CREATE 1 12:00 > g:gold:100:a
       seoul: MOVE 2 12:01 g@seoul.1 > g:gold:100:b
       seoul: MOVE 3 12:02 g@seoul.2 > g:gold:100:c
       seoul: MOVE 2 12:30 g@seoul.1 > g:gold:100:d    (rolled back, so ERR conflict 2)
       busan: MOVE 1 12:31 g@seoul.2 > g:gold:100:e
       seoul: MOVE 4 12:30 g@seoul.1 > g:gold:100:d    (renumbered)

   100 gold was duplicated once. RECALL lists two forks, and asks for 100 from e and 100 from d, who no longer has it. Busan's event can't be corrected, and the closed rival leaves no warning.
4. **Seizing a copy early costs the player both** (an open question in NOTES.md). Seize `sword@seoul.1` at 12:01 and move the other copy at 12:02, and RECALL asks for the only sword left, with no `seized` line.
5. **Separate RECALLs can hide a debt.** With surpluses of 500 and 300 in one purse and 500 seized, each fork's own RECALL shows it as fully recovered. Only plain RECALL shows the 300 still owed.
6. **A slow clock moves the debt.** A second use stamped a minute before the real first one puts the whole surplus on the first buyer.
7. **Long queries can fail on a busy collector.** Through a million events, plain RECALL took about 45 s when idle. Beside a TRACE, with 10,000 events a second arriving, each took about 3 minutes, and two of six got `ERR down` after 80 s.

Also seen, and already settled as rules: one bad name stops a whole world; an id that's created twice isn't flagged; a gap doesn't wait for a maker outside WORLD_TOKENS; and FORKS omits a refused event that differs from the recorded one only in its time, or from any of its world's only in its serials.
