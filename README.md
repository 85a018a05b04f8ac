# Duplicated Item Detector
A bug in an online game can leave one sword, or one pile of gold, in two places. This program, the *collector*, helps the game's economy staff to find such duplicates and take them back. The game's servers tell it over TCP what happens to each item. Staff then ask it what was duplicated, what was later made from the copies, and how much to take from whom.

Begin with the terms and [a first run](#a-first-run). Staff should read [the limits](#limits-to-know-before-you-take-anything) before they take anything from a player. The last sections say [what's proved](#whats-proved) and [what's only tested](#whats-only-tested).

## Terms
- A *world* is one of the game's servers, such as `seoul`.
- A *stack* is some units of one kind of thing, with an id and a holder. `coin:gold:500:민지` is the item `coin`, which is 500 gold that 민지 holds. A single sword is a stack of one.
- An *event* consumes some stacks, which are its *inputs*, and makes others, which are its *outputs*. Each world numbers its events from 1. That number is the event's *serial*, so `seoul.2` is seoul's second event.
- A *version* is an item as one event left it, such as `coin@seoul.1`. That event is its *maker*, and each time that an event consumes it is a *use*. An event *descends* from a version if it consumed that version, or anything that was made from it.
- A *fork* is a version that was used more than once, which means that it was duplicated. Its *surplus* is its whole quantity for each use after the first.
- A version's *share* is how many of its units are surplus.
- A *gap* is a version that was used, and whose making hasn't been reported.

## A first run
Build the collector and start it:

    stet build
    export WORLD_TOKENS=seoul:change-me-seoul-0001,busan:change-me-busan-0002
    export STAFF_TOKENS=yuna:change-me-yuna-00003
    DATA=$(mktemp -d) tmp/main --listen 127.0.0.1:7000

Paste the rest into another bash. These lines define `seoul`, `busan` and `staff`, which each sign in, send their arguments as lines, and print the replies:

    talk() { exec 3<>/dev/tcp/127.0.0.1/7000; printf '%s\n' "$@" >&3; timeout 1 cat <&3; }
    seoul() { talk 'WORLD change-me-seoul-0001' "$@"; }
    busan() { talk 'WORLD change-me-busan-0002' "$@"; }
    staff() { talk 'STAFF change-me-yuna-00003' "$@"; }

**Report a duplicate.** In seoul, 민지 gives her 500 gold to 지수. In busan, the same gold goes into 하나's purse too. 하나 pays two players and has a ring made, and a part of one payment reaches 태양.

    seoul 'CREATE 1 2027-01-07T12:00:00Z > coin:gold:500:민지 purse:gold:1000:하나' \
          'MOVE 2 2027-01-07T12:01:00Z coin@seoul.1 > coin:gold:500:지수'
    busan 'MERGE 1 2027-01-07T12:02:00Z purse@seoul.1 coin@seoul.1 > purse:gold:1500:하나' \
          'SPLIT 2 2027-01-07T12:03:00Z purse@busan.1 > tip:gold:100:보라 pay:gold:1100:준호 purse:gold:300:하나' \
          'CRAFT 3 2027-01-07T12:04:00Z purse@busan.2 > ring:반지:1:하나' \
          'MOVE 4 2027-01-07T12:05:00Z pay@busan.2 > pay:gold:150:태양'

Each world gets `OK 0` for its sign-in, and then `OK 1 new`, `OK 2 new` and so on.

**Find it and trace it.**

    staff 'FORKS' 'TRACE coin@seoul.1'

The first `OK` is for the sign-in, and the others each end an answer. The trace has every event that descends from the fork, and says who holds the results. It also notices that the last move didn't add up.

    OK
    fork coin@seoul.1 consumed 2 surplus 500 gold
    OK
    fork coin@seoul.1 consumed 2 surplus 500 gold
    event seoul.2 2027-01-07T12:01:00.000Z MOVE coin@seoul.1 > coin:gold:500:지수
    held coin@seoul.2 500 gold 지수
    event busan.1 2027-01-07T12:02:00.000Z MERGE purse@seoul.1 coin@seoul.1 > purse:gold:1500:하나
    event busan.2 2027-01-07T12:03:00.000Z SPLIT purse@busan.1 > tip:gold:100:보라 pay:gold:1100:준호 purse:gold:300:하나
    held tip@busan.2 100 gold 보라
    event busan.3 2027-01-07T12:04:00.000Z CRAFT purse@busan.2 > ring:반지:1:하나
    held ring@busan.3 1 반지 하나
    event busan.4 2027-01-07T12:05:00.000Z MOVE pay@busan.2 > pay:gold:150:태양
    unbalanced busan.4 lost 950 gold
    held pay@busan.4 150 gold 태양
    OK

**Recall it,** which asks where the surplus is now, and changes nothing.

    staff 'RECALL'

Of the 500 extra gold, 150 can be taken from 태양, 하나 spent 300 on her ring, and 50 were lost in the last move.

    OK
    fork coin@seoul.1 consumed 2 surplus 500 gold
    owes 하나 300 gold
    owes 태양 150 gold
    take pay@busan.4 150 of 150 gold 태양
    spent purse@busan.2 300 gold 하나
    lost busan.4 50 gold
    OK

**Seize it.** Staff take 100 of 태양's gold in the game, and busan reports that, with the 50 that 태양 keeps.

    busan 'SEIZE 5 2027-01-07T12:06:00Z pay@busan.4 > pay:gold:50:태양'
    staff 'RECALL'

Those 100 are no longer asked for. The fork itself stays listed, with its whole surplus.

    OK 4
    OK 5 new
    OK
    fork coin@seoul.1 consumed 2 surplus 500 gold
    owes 하나 300 gold
    owes 태양 50 gold
    take pay@busan.5 50 of 50 gold 태양
    spent purse@busan.2 300 gold 하나
    lost busan.4 50 gold
    lost busan.5 100 gold seized
    OK

## Running it for a game
WORLD_TOKENS and STAFF_TOKENS are lists of `name:token`. The names in WORLD_TOKENS are also the worlds that the collector waits for when a version is a gap. The data goes in the folder that DATA names, or else in ./data. Nothing is encrypted, so use a private network, and random tokens of 16 bytes or more.

Requests and replies are lines of UTF-8, with one space between words. A connection that's silent for five minutes is closed. **A reader who stops reading a long answer for a minute is cut off.**

## The protocol for worlds
A world sends `WORLD token`, and gets `OK serial`, which is the serial of its last saved event, or 0. It goes on from the next one. It needn't wait for each reply, but has to keep reading them. An event is one line:

    ACTION serial time input… > output…

- The time is RFC 3339. It's used only for sorting, and to choose which use of a fork came first.
- An input is a version, `item@world.serial`. A new event is malformed if an input names its own world with its own serial or a later one. That applies only to the world's next serial, so any other gets its usual reply.
- An output is `item:kind:quantity:holder`, and an event's outputs have different items. The quantity is a whole number from 1 to 2^63 − 1. The other parts have 1 to 128 bytes, with no space, `:`, `@`, control character, line or paragraph separator, or mark that changes the direction of text. A world has to escape those, since a malformed event holds up all its later ones. The holder should be an account id, and not a name that the player chose.
- `CREATE` has no inputs, `MOVE` turns one stack into one, `SPLIT` turns one into several, and `MERGE` turns several into one. `CRAFT` turns one or more into any number, which is none for a failed craft or an item that's used up. Each side has 100 stacks at most.
- `SEIZE` reports a confiscation. It has one input, and its output is what the player keeps, or is left out if the whole stack was taken. The units that it *removed* are the input's quantity, less what's kept of that kind.

The reply is `OK serial new` once the event is on disk, or `OK serial resent` if it was there already. A world that gets no reply should send the event again.

### Catching up
A gap may only mean that some world is lagging. So it's *pending* until every world has *caught up*, by sending all that it had done when the collector first heard of the gap. After that it's *missing*. No clock is involved.

Every few seconds, even when it's idle, a world sends `CHECKPOINT` and gets `OK n`. *After that,* it looks up its newest serial, sends its events up to there, and sends `CAUGHTUP n serial`, which gets `OK caughtup`. For this to be exact, a world has to number an event before it lets another world have the item.

### Refusals
An error closes the connection, and no later line is run:

| `ERR …` | Meaning |
|-|-|
| `conflict serial` | That serial belongs to a different event. |
| `skipped serial` | An earlier event hasn't arrived. |
| `ahead` | CAUGHTUP names a checkpoint or an event that the collector doesn't have. |
| `malformed`, `long` | The line breaks the rules above, or is over 64 KB. |
| `denied`, `busy` | The token is wrong, or the collector has no room for the connection. |
| `down` | The store failed, and may or may not have saved the lines that got no `OK`. |

### After a rollback
A *rollback* restores a world to an earlier state, which undoes events that the collector may already have. The world then has to number its new events from beyond the serial that it gets at sign-in. If it can't tell whether it was rolled back, it should first send its own event of that serial again. It was rolled back if it has no such event, or gets `ERR conflict`.

**A world that may have been rolled back has to settle its numbering before it hands any item to another world.** Otherwise that world's event names a version that means something else here, which can invent a fork, and can't be corrected.

An event that gets `ERR conflict` is first saved as a *rival*, unless it differs at most in its time from the recorded event or a saved rival of that serial. A rival makes no version, and counts in no fork, surplus, gap or checkpoint. It's *open* while its world has no recorded event, earlier or later, that's the same apart from serials: its own, and those in its inputs. So renumbering it closes it. An input of an open rival is *disputed* if a recorded event or another open rival consumed it too. Only FORKS shows rivals. A world still has to renumber before its events are traced, and those that it never sends can't be seen.

### Reversing undone events
An event that a rollback undid counts until its world reports the reversal, as ordinary events. A world that has kept its undone events does that before play resumes, for those up to the serial that it gets at sign-in, newest first. Each reversal consumes the current versions of the stacks that the event made, and makes the stacks that it consumed, as they were.

| Undone | Reversed by |
|-|-|
| `MOVE` | `MOVE` |
| `SPLIT` | `MERGE` |
| `MERGE` | `SPLIT` |
| `CREATE` | `CRAFT`, with no outputs |
| `CRAFT`, `SEIZE` | `CRAFT`, or `CREATE` if it had no outputs |

Play then goes on from the versions that the reversals made, and not from those in the restored data. Here seoul is rolled back to before 12:01:

    seoul: CREATE 1 2027-01-07T12:00:00Z > g:gold:100:a
    seoul: MOVE 2 2027-01-07T12:01:00Z g@seoul.1 > g:gold:100:b    (undone)
    seoul: MOVE 3 2027-01-07T12:29:00Z g@seoul.2 > g:gold:100:a    (its reversal)
    seoul: MOVE 4 2027-01-07T12:30:00Z g@seoul.3 > g:gold:100:c    (play resumes)

`FORKS` and `RECALL` give only `OK`. Had seoul gone on from `g@seoul.1`, that would be a fork for good, and c would owe 100 gold. An item that had left for another world really is in two places, and still makes a fork.

## The protocol for staff
Send `STAFF token`, and then queries. An answer shows one moment, and is complete only when it ends with `OK`. A bad query gets `ERR malformed`, an item or a version that no event names gets `ERR unknown`, and a RECALL of any other version that isn't a fork gets `ERR unforked`. None of those closes the connection, but `ERR down` does.

A *gain* is a move, a split, a merge or a SEIZE that made more of some kind than it consumed. It's shown as an `unbalanced … gained` line.

| Query | Answer |
|-|-|
| `FORKS` | It lists every fork, ending with the one that most recently had a use arrive. Then come the open rivals as they arrived, each followed by those of its inputs that are disputed. |
| `ORIGIN version` | It lists the forks behind a version, and then any gaps in its ancestry. A fork goes by the time of its second-earliest use, whether or not that leads to the version, but is moved up to come before any that descends from it. Last come the gains of the version's maker, and of the events that the maker descends from, by world, serial and kind. |
| `TRACE version` | It gives the version's surplus if it's a fork, each event that descends from it, and who holds the results. |
| `RECALL version` | It says where that fork's surplus is now, and who owes it. |
| `RECALL` | It says the same for all forks together. |
| `HISTORY item` | It lists the events that made or consumed that item, and then its forks, gaps and holders. |
| `GAPS` | It lists every gap, beginning with the one that the collector heard of first. |
| `UNBALANCED` | It lists the moves, splits and merges that don't add up, the seizures that gain units, and any of the four that can't be checked because an input is a gap. |
| `WORLDS` | It gives each world's last serial, and how many events have arrived since it caught up. If one of its lines has been refused, and no new event of its own has been recorded since, the latest reason follows. |

**FORKS and GAPS go by when a use arrived at the collector, and not by its time.** The answers are made of these lines:

    fork VERSION consumed TIMES surplus QUANTITY KIND    (or `surplus unknown`, while it's a gap)
    rival ID TIME ACTION INPUT… > OUTPUT…
    disputed VERSION
    event ID TIME ACTION INPUT… > OUTPUT…
    held VERSION QUANTITY KIND HOLDER
    pending VERSION                                      (a gap, and some world hasn't caught up)
    missing VERSION                                      (a gap, and every world has)
    unbalanced ID gained|lost QUANTITY KIND
    unchecked ID
    world NAME serial SERIAL behind EVENTS
    refused NAME REASON                                  (what followed `ERR`, such as `conflict 2`)

### Reading a RECALL
A RECALL has these groups of lines, in this order. Amounts are exact however large, and an amount of zero has no line.

| Line | Meaning | Order |
|-|-|-|
| `fork …` | This fork is being recalled. One that's a gap is followed by its `pending` or `missing` line. | As in FORKS |
| `owes HOLDER AMOUNT KIND` | This is the total of a holder's `take` and `spent` lines of one kind. | Kind, largest amount, holder |
| `take VERSION SHARE of QUANTITY KIND HOLDER` | This share is in a version that nothing has consumed. | Item, world, serial |
| `spent VERSION AMOUNT KIND HOLDER` | The version brought this much into crafts, and its holder didn't get it back. | Item, world, serial |
| `lost ID AMOUNT KIND` | The event didn't pass this much on, and nobody owes it. A SEIZE's line ends with `seized`. | World, serial, kind |

These rules decide where the surplus goes:
- A fork's *first use* is its earliest by time, then by world and serial, then by place among the event's inputs. A SEIZE is the first use only if every use is a SEIZE.
- A version's first or only use brings its share into the event. Each other use brings the whole quantity if that fork is being recalled, and otherwise nothing.
- A move, split or merge passes on what was brought, kind by kind, filling one output before the next. Outputs come first if their holder held an input that brought some of that kind. Then the larger comes first, and then the event's order decides. What doesn't fit is *lost*, and units that an event gained aren't surplus.
- The units that a SEIZE removed come off what was brought, and are *lost*, so nobody owes them. The kept stack gets the rest.
- What an input brings into a craft passes on to its *change*: the outputs that have both its kind and its holder, filling one before the next. The larger comes first, and then the event's order decides. Inputs that compete for room go by item, world and serial. What doesn't fit is *spent*, and is charged to that input's holder. Other outputs get no share.
- Faulty worlds can report a *circle*, in which an event descends from its own output. An event on a circle, even a craft or a SEIZE, loses all that's brought into it.
- A gap brings nothing until its making arrives. Rivals count for nothing.

## Limits to know before you take anything
**A debt is no proof of cheating, and may fall on the wrong player.**
- A player who holds a share may only have been paid, like 태양 in the first run.
- Nothing can tell the original from the copy, so the worlds' clocks and the rules above decide who owes. A slow clock, or an event that's still to arrive, can move a debt to another player.
- Names are compared byte for byte, with no Unicode normalization, and may have invisible characters. `하나` followed by a zero-width space looks just like `하나`, but is another holder with another debt. That's why holders should be account ids.

**A rollback can make innocent players owe,** so ask whether a world was rolled back.
- An undone event counts until its world [reports the reversal](#reversing-undone-events). Without one, the next use of each stack that it consumed looks just like a duplication.
- A world that hands on an item before it has [settled its numbering](#after-a-rollback) can invent a fork.
- Even after a reversal, an undone SEIZE still counts as seized, though the player has the units back, and what an undone craft spent stays `spent`. A reversal is followed like any other event, so a share may not go back to its earlier holder.

**You could charge a player twice.**
- What's `spent` can't be paid off, since a SEIZE counts only against the share of the stack that it names. If you take 하나's ring, or 300 gold from another stack, she's still shown as owing it. Keep your own record.
- Only a SEIZE counts as taking. Units that are split off and destroyed can be asked for again, and those that a craft takes are still owed.
- Don't add up the RECALLs of separate forks. They can claim the same coins twice, put a share in different stacks, and each count the same seized units. Where forks have mixed, work from plain `RECALL`.
- A SEIZE is a use like any other, so seizing a version that something else consumes makes a fork. The seized copy counts as that fork's surplus, even if the other moved later.
- The promise not to ask again covers the stack that was seized, and not its copies. If it turns out to have one, a share from an older fork follows the first use, so a RECALL of just that fork asks for it there.

**Some extra units are in no RECALL.**
- A duplicate is seen only once both copies have been moved or used.
- FORKS and RECALL leave out gains, such as a split that turned 100 gold into 200. UNBALANCED lists them all, and ORIGIN lists those behind a version.
- A craft isn't checked against recipes or for balance, so what it gains shows nowhere.
- A circle through several worlds is accepted, and can make units from nothing without being flagged.

## Speed and size
In one run on a small machine, the collector saved about 40,000 moves a second, at 200 bytes of disk each. A trace through three million events took a minute and 700 MB of memory, and the worlds went on reporting meanwhile. Plain RECALL takes about as long as a TRACE through the same events.

A query that runs out of memory loses its connection. One that takes over 10 s while the store is compacting its files can get `ERR down`, and has to be asked again.

## Upgrading
The first start on data from before rivals were kept indexes its events, which takes about 2 s for each million. Older data may have events that name their own serial, or a later one of their world. Those stay, and can be resent.

Once a refusal has been saved, a build from before rivals were kept won't open the data. Once a SEIZE has been saved, nor will a build from before SEIZE.

## What's proved
`stet prove` shows that the rules in this section hold after any sequence of parsed requests, given that the libraries for the store and for tokens work. They cover what the collector stores and what a query finds, for the requests that get an answer. **They don't cover who owes how much, or the text that staff read.** Nothing is proved that this section doesn't list.

**Recording**
- A world's stored events are just those from 1 to its last serial. So CAUGHTUP is taken only once every event that it speaks of is stored.
- A world's next serial is refused as malformed if an input names that serial or a later one of its own, and is otherwise always recorded.
- An event that gets an `OK` is stored as it was parsed, and no change alters or removes it.
- Sending a recorded event again changes nothing. Sending it or a rival again under its own serial adds no event or rival, even with another time.
- An event that's refused for a conflict is saved as a rival, unless it's such a resend. No rival is changed or removed, and no event or rival is saved that its world didn't report.
- A refused line changes only the rivals, and the reason that WORLDS gives. That reason is the world's latest refusal, and only a new event of its own clears it.
- A world catches up only by its own CAUGHTUP, and only to the checkpoint that it names.
- A version's stack is the output that its maker reported, and no other version has one.
- A version that two different recorded events consumed is a fork. One is a fork only if the recorded events name it at least twice.

**What a query finds**
- TRACE has every event that descends from the version, the forks and holders of what they made, whether the version itself is a fork, a gap or held, and nothing else.
- ORIGIN has just the forks, the gaps and the gains behind the version, and each gain is worked out exactly. HISTORY has just the events that made or consumed the item, and its forks, gaps and holders. All three refuse only what no event names.
- UNBALANCED has every move, split and merge that has an unknown input or a kind that doesn't add up, every SEIZE that has an unknown input or gains a kind, and no other event. Each difference is worked out exactly.
- A fork's count and surplus are exactly what the stored events give, and a held stack is the one that was reported.
- A gap starts out pending. It stays so just until every world has caught up with the first event that consumed it.
- FORKS has every open rival, and no other query has any. A version is disputed exactly if a listed rival consumed it, and so did a recorded event or another listed rival.

**What a RECALL finds**
- It follows the fork that it's given, or all those that FORKS finds, and says which of them are gaps. It refuses only a version that isn't a fork.
- It starts with exactly the known surplus of those forks, and following an event never changes the total of any kind.
- An amount to take is in a stack that nothing has consumed and that descends from one of those forks. It's no more than the stack holds, and no stack comes twice.
- A loss counts as seized exactly if its event is a SEIZE.

**What one event does with the shares that it's handed,** unless it was found to be on a circle
- A SEIZE recovers its input's share or the units that it removed, whichever is less.
- A craft changes no holder's debt of any kind, and adds to what they've spent just what they brought beyond their change.

**Access**
- A session serves a world only after a world's token, and staff only after a staff token. Only staff's sessions make answers.
- A world can add events and rivals, catch up and be shown as refused only under the name on its token.
- The reply to a world's request depends only on its own events and on the count of all events, so it gives away no finding.

## What's checked on every call
The collector tests these rules as it runs, and gives no answer if one is broken.
- For each kind, a RECALL's amounts to take, spent and lost add up to exactly the known surplus. It checks that all of the surplus was followed to its end, and the proofs above do the rest.
- Each version that FORKS lists as a fork is one, and each that GAPS lists is a gap.

## What's only tested
**Who owes, and how much.** The proofs would still hold if a share went to the wrong descendant, or were wrongly counted as lost. So these rules are only tested:
- The right use of a fork is its first, so a seized copy counts as the surplus.
- Each event is handed the right shares, the right output gets each share, and the right input is spent.
- The events on circles are found, and no others.
- A RECALL's amounts are the same whatever order the events arrived in.
- Seizing the amount in a `take` line turns it into a `seized` line, and changes no other stack's share.
- A world that reverses its undone events as shown above makes no fork by its rollback.

**What staff read**
- The lines say just what was found, including a RECALL's amounts, its `owes` totals and the word `seized`.
- FORKS leaves out no fork, and nor does plain RECALL. GAPS leaves out no gap. The proof about those lists covers only a table in memory, and the real one is on disk.
- A closed rival isn't listed.
- The lines come in the right order, which decides the fork that leads an ORIGIN and the rivals that a `disputed` line follows. No other line comes twice.
- An answer shows one moment.

**The server**
- No request panics or runs forever.
- Lines and settings are read correctly, and a good token is let in.
- A world is sent just its replies and its last serial, and only once they're on disk. Events, rivals and the reasons for refusals survive a crash.
- Worlds and short queries don't wait for long queries.

`stet test --thorough --scripts` runs the tests. They compare every query's whole answer with a slow model on random games, and run the real server through simulated faults, races and power cuts. test/load.py runs the built collector on long histories and lists, with many rivals, forks, seizures and gains, with the largest crafts, and with a crowd of staff.
