# Duplicated Item Detector
Collects item events from a game's world servers over TCP, links them into histories, and flags each item version that was consumed twice: a *fork*. Economy staff can read the first fork behind an item, the surplus that it created, everything later made from it, and how much to take back from whom.

## Running it
    stet build
    export WORLD_TOKENS=seoul:change-me-seoul-0001,busan:change-me-busan-0002
    export STAFF_TOKENS=yuna:change-me-yuna-00003
    tmp/main --listen 127.0.0.1:7000

The names in WORLD_TOKENS are the worlds to wait for. The data goes in the folder DATA, or ./data. Nothing is encrypted, so use a private network, and random tokens of 16 bytes or more.

The first start on data from before rivals were kept indexes its events, which takes about 2 s for each million. Once a refusal has been saved, a build from before then won't open the data. Nor will one from before `SEIZE`, once one of those has been saved.

In another bash, let two worlds trade the same sword, and then trace it:

    talk() { exec 3<>/dev/tcp/127.0.0.1/7000; printf '%s\n' "$@" >&3; timeout 1 cat <&3; }
    talk 'WORLD change-me-seoul-0001' \
      'CREATE 1 2027-01-07T12:00:00Z > sword7:월광검:1:민지' \
      'MOVE 2 2027-01-07T12:01:00Z sword7@seoul.1 > sword7:월광검:1:지수'
    talk 'WORLD change-me-busan-0002' \
      'MOVE 1 2027-01-07T12:02:00Z sword7@seoul.1 > sword7:월광검:1:하나'
    talk 'STAFF change-me-yuna-00003' 'TRACE sword7@seoul.1'

The last command prints:

    OK
    fork sword7@seoul.1 consumed 2 surplus 1 월광검
    event seoul.2 2027-01-07T12:01:00.000Z MOVE sword7@seoul.1 > sword7:월광검:1:지수
    held sword7@seoul.2 1 월광검 지수
    event busan.1 2027-01-07T12:02:00.000Z MOVE sword7@seoul.1 > sword7:월광검:1:하나
    held sword7@busan.1 1 월광검 하나
    OK

## The protocol for worlds
Requests and replies are lines of UTF-8, with one space between words. A world sends `WORLD token`, and gets `OK serial`: its last event that's saved, or 0. It goes on from the next. It needn't wait for each reply, but has to keep reading them.

    ACTION serial time input… > output…

- A world numbers its events 1, 2, 3 and so on. The time is RFC 3339, and is used only for sorting, and to choose a fork's first use in RECALL.
- An output is `item:kind:quantity:holder`. The quantity is a whole number from 1 to 2^63 − 1. The other parts have 1 to 128 bytes, with no space, `:`, `@`, control character, line or paragraph separator, or mark that changes the direction of text. A world has to escape those in its players' names, since a malformed event holds up all its later ones. An event's outputs have different items.
- An input is a version, `item@world.serial`: the item as that event left it. A new event is malformed if an input names its own world with its own serial or a later one. Such events in older data stay, and a resend, a conflict or a skipped serial gets its usual reply. **A circle through several worlds is still accepted,** and can make units from nothing without being flagged.
- `CREATE` has no inputs, `MOVE` turns one stack into one, `SPLIT` one into several, and `MERGE` several into one. `CRAFT` turns one or more into any number, which is none for a failed craft or an item that's used up. Each side has 100 stacks at most.
- `SEIZE` reports a confiscation. It has one input, and its output is what the player keeps, or is left out if the whole stack was taken. The units that it *removed* are the input's quantity, less what's kept of that kind.

The reply is `OK serial new` once the event is on disk, or `OK serial resent`. With no reply, send it again.

**Catching up.** Every few seconds, even when it's idle, a world sends `CHECKPOINT` and gets `OK n`. *After that,* it looks up its newest serial, sends its events up to there, and sends `CAUGHTUP n serial`, which gets `OK caughtup`. For this to be exact, a world has to number an event before it lets another world have the item.

**After a rollback,** a world has to number its new events from beyond the serial that it gets at sign-in. If it can't tell whether it was rolled back, it should first send its own event of that serial again. It was, if it has none or gets `ERR conflict`. **A world that may have been rolled back has to settle its numbering before it hands any item to another world.** Otherwise that world's event names a version that means something else here, which can invent a fork, and can't be corrected. It should also [reverse its undone events](#reversing-undone-events) before play resumes.

An event that gets `ERR conflict` is first saved as a *rival*, unless it differs at most in its time from the recorded event or a saved rival of that serial. A rival makes no version, and counts in no fork, surplus, gap or checkpoint. It's *open* while its world has no recorded event, earlier or later, that's the same apart from serials: its own, and those in its inputs. So renumbering it closes it. Only FORKS shows rivals. A world still has to renumber before its events are traced, and those that it never sends can't be seen.

An error closes the connection, and no later line is run:

| `ERR …` | Meaning |
|-|-|
| `conflict serial` | That serial belongs to a different event. |
| `skipped serial` | An earlier event hasn't arrived. |
| `ahead` | CAUGHTUP names a checkpoint or an event that the collector doesn't have. |
| `malformed`, `long` | The line breaks the rules above, or is over 64 KB. |
| `denied`, `busy` | The token is wrong, or the collector has no room for the connection. |
| `down` | The store failed, and may or may not have saved the lines that got no `OK`. |

### Reversing undone events
An event that a rollback undid counts until its world reports the reversal, as ordinary events. A world that has kept its undone events does that before play resumes, for those up to the serial that it gets at sign-in, newest first. Each reversal consumes the current versions of the stacks that the event made, and makes the stacks that it consumed, as they were.

| Undone | Reversed by |
|-|-|
| `MOVE` | `MOVE` |
| `SPLIT` | `MERGE` |
| `MERGE` | `SPLIT` |
| `CREATE` | `CRAFT`, with no outputs |
| `CRAFT`, `SEIZE` | `CRAFT`, or `CREATE` if it had no outputs |

Play then goes on from the versions that the reversals made, and not from those in the restored data. Here seoul is rolled back to before 12:01:

    seoul: CREATE 1 2027-01-07T12:00:00Z > g:gold:100:a
    seoul: MOVE 2 2027-01-07T12:01:00Z g@seoul.1 > g:gold:100:b    (undone)
    seoul: MOVE 3 2027-01-07T12:29:00Z g@seoul.2 > g:gold:100:a    (its reversal)
    seoul: MOVE 4 2027-01-07T12:30:00Z g@seoul.3 > g:gold:100:c    (play resumes)

`FORKS` and `RECALL` give only `OK`. Had seoul gone on from `g@seoul.1`, that would be a fork for good, and c would owe 100 gold. An item that had left for another world really is in two places, and still makes a fork.

## The protocol for staff
Send `STAFF token`, and then queries. An answer shows one moment, and is complete only when it ends with `OK`. A bad query gets `ERR malformed`, an item or a version that no event names gets `ERR unknown`, and a RECALL of any other version that isn't a fork gets `ERR unforked`. None of those closes the connection, but `ERR down` does.

| Query | Answer |
|-|-|
| `FORKS` | Every fork, with the one that was consumed most recently last. Then the open rivals as they arrived, each followed by those of its inputs that are disputed. |
| `ORIGIN version` | The forks behind a version, and then any gaps in its ancestry. A fork goes by the time of its second-earliest use, whether or not that leads to the version, but is moved up to come before any that descends from it. Last come the `unbalanced … gained` lines that UNBALANCED has for the version's maker, or for an event that the maker descends from, by world, serial and kind. |
| `TRACE version` | Its surplus if it's a fork, each event that descends from it, and who holds the results. |
| `RECALL version` | Where that fork's surplus is now, and who owes it. |
| `RECALL` | The same for all forks together. Separate answers could claim the same coins twice, so don't add them up. |
| `HISTORY item` | The events that made or consumed that item, and then its forks, gaps and holders. |
| `GAPS` | The versions that were consumed, and whose making hasn't arrived. |
| `UNBALANCED` | The moves, splits and merges that don't add up, the seizures that gain units, and any of the four that can't be checked for a gap. |
| `WORLDS` | Each world's last serial, and how many events have arrived since it caught up. If one of its lines has been refused, and no new event of its own has been recorded since, the latest reason follows. |

    fork VERSION consumed TIMES surplus QUANTITY KIND    (or `surplus unknown`, while it's a gap)
    rival ID TIME ACTION INPUT… > OUTPUT…
    disputed VERSION                                     (a recorded event or another open rival consumed it too)
    event ID TIME ACTION INPUT… > OUTPUT…
    held VERSION QUANTITY KIND HOLDER
    pending VERSION                                      (a gap, and some world hasn't caught up)
    missing VERSION                                      (a gap, and every world has)
    unbalanced ID gained|lost QUANTITY KIND
    unchecked ID
    world NAME serial SERIAL behind EVENTS
    refused NAME REASON                                  (what followed `ERR`, such as `conflict 2`)

**FORKS and RECALL leave out gains,** such as a split that turned 100 gold into 200. UNBALANCED lists them all, and ORIGIN those behind a version. A craft isn't checked for balance, so what it gains shows nowhere.

In one run on a small machine, it saved about 40,000 moves a second, at 200 bytes of disk each. A trace through three million events took a minute and 700 MB of memory, and the worlds went on reporting meanwhile. A query that runs out of memory loses its connection. One that takes over 10 s while the store is compacting its files can get `ERR down`, and has to be asked again.

## Taking back a surplus
민지's 500 gold goes to 지수, and then to 하나 too, who pays two players and has a ring made:

    seoul: CREATE 1 2027-01-07T12:00:00Z > coin:gold:500:민지 purse:gold:1000:하나
    seoul: MOVE 2 2027-01-07T12:01:00Z coin@seoul.1 > coin:gold:500:지수
    busan: MERGE 1 2027-01-07T12:02:00Z purse@seoul.1 coin@seoul.1 > purse:gold:1500:하나
    busan: SPLIT 2 2027-01-07T12:03:00Z purse@busan.1 > tip:gold:100:보라 pay:gold:1100:준호 purse:gold:300:하나
    busan: CRAFT 3 2027-01-07T12:04:00Z purse@busan.2 > ring:반지:1:하나
    busan: MOVE 4 2027-01-07T12:05:00Z pay@busan.2 > pay:gold:150:태양

`RECALL` gives:

    fork coin@seoul.1 consumed 2 surplus 500 gold
    owes 하나 300 gold
    owes 태양 150 gold
    take pay@busan.4 150 of 150 gold 태양
    spent purse@busan.2 300 gold 하나
    lost busan.4 50 gold
    OK

The groups come in that order. Amounts are exact however large, and one of zero has no line.

| Line | Meaning | Order |
|-|-|-|
| `fork …` | A recalled fork. One that's a gap is followed by its `pending` or `missing` line. | As in FORKS |
| `owes HOLDER AMOUNT KIND` | The total of a holder's `take` and `spent` lines of one kind. | Kind, largest amount, holder |
| `take VERSION SHARE of QUANTITY KIND HOLDER` | The surplus in a version that nothing has consumed. | Item, world, serial |
| `spent VERSION AMOUNT KIND HOLDER` | What one version brought into crafts that didn't fit in their change. | Item, world, serial |
| `lost ID AMOUNT KIND` | What an event didn't pass on. A SEIZE's line ends with `seized`. | World, serial, kind |

A version's *share* is how many of its units are surplus.
- A fork's *first use* is its earliest by time, then by world and serial, then by place among the event's inputs. A SEIZE is the first use only if every use is a SEIZE.
- A version's first or only use brings its share into the event. Each other use brings the whole quantity if that fork is being recalled, and otherwise nothing.
- A move, split or merge passes on what was brought, kind by kind, filling one output before the next. Outputs come first if their holder held an input that brought some of that kind. Then the larger comes first, and then the event's order decides. What doesn't fit is *lost*, and units that an event gained aren't surplus.
- The units that a SEIZE removed come off what was brought, and are *lost*, so nobody owes them. The kept stack gets the rest.
- What an input brings into a craft passes on to its *change*: the outputs that have both its kind and its holder, filling one before the next. The larger comes first, and then the event's order decides. Inputs that compete for room go by item, world and serial. What doesn't fit is *spent*, and is charged to that input's holder. Other outputs get no share.
- An event that descends from itself, even a craft or a SEIZE, loses all that's brought into it.
- A gap brings nothing until its making arrives. Rivals count for nothing.

**Limits.** Nothing can tell the original from the copy, so the worlds' clocks and these rules decide who owes. A slow clock, or an event that's still to arrive, can move a debt to another player. **A share is no proof of cheating:** 태양 above may only have been paid. RECALL changes nothing.

**A rollback can make innocent players owe.** An undone event counts until its world [reports the reversal](#reversing-undone-events). Without one, the next use of each stack that it consumed looks just like a duplication, so ask whether a world was rolled back before you take anything. Even after a reversal, **an undone SEIZE still counts as seized,** though the player has the units back. What an undone craft spent stays `spent`, and a share follows the rules above, so it may not go back to its earlier holder.

With 1,000 forks among 300,000 events, plain RECALL took 13 s in one run, where a TRACE through them took 12 s.

### Reporting a confiscation
When staff take units from a stack, its world reports a `SEIZE`. Here they take 100 of 태양's 150 gold:

    busan: SEIZE 5 2027-01-07T12:06:00Z pay@busan.4 > pay:gold:50:태양

`RECALL` now gives:

    fork coin@seoul.1 consumed 2 surplus 500 gold
    owes 하나 300 gold
    owes 태양 50 gold
    take pay@busan.5 50 of 50 gold 태양
    spent purse@busan.2 300 gold 하나
    lost busan.4 50 gold
    lost busan.5 100 gold seized
    OK

Taking the rest would be `SEIZE 6 2027-01-07T12:07:00Z pay@busan.5 >`. The fork stays in FORKS with its whole surplus.

- Only a SEIZE counts. Units that are split off and destroyed can be asked for again, and those that a craft takes are still owed.
- It counts only against the share of the stack that it names, so **what's `spent` can't be paid off.** If staff take 하나's ring, or 300 gold from another stack, she's still shown as owing it. They have to keep their own record, or they could charge her twice.
- It's a use like any other, so a SEIZE of a version that something else consumes makes a fork. The seized copy counts as that fork's surplus, even if the other moved later.
- The promise not to ask again covers the stack that was seized, and not its copies. If it turns out to have one, a share from an older fork follows the first use, so a RECALL of just that fork asks for it there.
- Separate answers can each count the same seized units, and can put a share in different stacks. Where forks have mixed, work from plain `RECALL`.

## What's proved
These hold after any sequence of parsed requests, given that the libraries for the store and for tokens work. Two limits apply to all of them:
- They cover what the collector stores and what a query finds. **That the lines staff read say just what was found is only tested,** including a RECALL's amounts and the word `seized`.
- They're about the requests that get an answer. That none panics or runs forever is only tested.

**Recording**
- A world's stored events are just those from 1 to its last serial. So CAUGHTUP is taken only once every event that it speaks of is stored.
- A world's next serial is refused as malformed if an input names that serial or a later one of its own, and is otherwise always recorded.
- An event that gets an `OK` is stored as it was parsed, and no change alters or removes it. That last rule is also checked on every save.
- Sending a recorded event again changes nothing. Sending it or a rival again under its own serial adds no event or rival, even with another time.
- An event that's refused for a conflict is saved as a rival, unless it's such a resend. No rival is changed or removed, and no event or rival is saved that its world didn't report.
- A refused line changes only the rivals, and the reason that WORLDS gives. That reason is the world's latest refusal, and only a new event of its own clears it.
- A world catches up only by its own CAUGHTUP, and only to the checkpoint that it names.
- A version's stack is the output that its maker reported, and no other version has one.
- A version that two different recorded events consumed is a fork. One is a fork only if the recorded events name it at least twice.

**What a query finds**
- TRACE has every event that descends from the version, the forks and holders of what they made, whether the version itself is a fork, a gap or held, and nothing else.
- ORIGIN has just the forks, the gaps and the gains behind the version, and each gain is worked out exactly. HISTORY has just the events that made or consumed the item, and its forks, gaps and holders. All three refuse only what no event names.
- UNBALANCED has every move, split and merge that has an unknown input or a kind that doesn't add up, every SEIZE that has an unknown input or gains a kind, and no other event. Each difference is worked out exactly.
- A fork's count and surplus are exactly what the stored events give, and a held stack is the one that was reported.
- A gap starts out pending. It stays so just until every world has caught up with the first event that consumed it.
- FORKS lists just the forks, and GAPS just the gaps. That's proved for a table in memory, but the real one is on disk. There, that they list nothing false is checked on every call, and that they leave nothing out is only tested.
- FORKS has every open rival, and no other query has any. A version is disputed exactly if a listed rival consumed it, and so did a recorded event or another listed rival. That a closed rival isn't listed is only tested.

**What a RECALL finds**
- It follows the fork that it's given, or all those that FORKS finds, and says which of them are gaps. It refuses only a version that isn't a fork.
- For each kind, the amounts to take, spent and lost add up to exactly the known surplus of those forks. Part of that is checked on every call: that all of the surplus was followed to its end.
- An amount to take is in a stack that nothing has consumed and that descends from one of those forks. It's no more than the stack holds, and no stack comes twice.
- A loss counts as seized exactly if its event is a SEIZE.
- A SEIZE recovers its input's share or the units that it removed, whichever is less, unless it descends from itself. Only that arithmetic is proved. That it's given the right share, and finding which events descend from themselves, are only tested.
- A craft changes no holder's debt of any kind, and adds to what they've spent just what they brought beyond their change, unless it descends from itself. That too is only the arithmetic of one event. Which output gets a share, and which input is spent, are only tested.

**Who owes, and how much, is only tested.** The proofs would still hold if a share went to the wrong descendant, or were wrongly counted as lost.

**Access**
- A session serves a world only after a world's token, and staff only after a staff token. Only staff's sessions make answers.
- A world can add events and rivals, catch up and be shown as refused only under the name on its token.
- The reply to a world's request depends only on its own events and on the count of all events, so it gives away no finding.

## What's only tested
Besides what's named above:
- The order of an answer's lines, and so which fork leads an ORIGIN and which rivals a `disputed` line follows, and that no other line comes twice.
- That a RECALL's amounts are the same whatever order the events arrived in.
- That seizing the amount in a `take` line turns it into a `seized` line, and changes no other stack's share.
- Which use of a fork is its first, and so that a seized copy counts as the surplus.
- That a world that reverses its undone events as shown above makes no fork by its rollback.
- That an answer shows one moment.
- Parsing, reading the settings, and that a good token is let in.
- That a world is sent just its replies and its last serial, and only once they're on disk, and that events, rivals and reasons survive a crash.
- That worlds and short queries don't wait for long queries.

Every query's whole answer is compared with a slow model on random games. Scenes run the real server through faults, races and power cuts, and test/load.py runs the built one on long histories and lists, with many rivals, forks, seizures and gains, with the largest crafts, and with a crowd of staff.
