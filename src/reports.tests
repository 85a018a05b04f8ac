import ./helpers { ask, ledger_after, old_ledger_after, send, send_all }
import ./intake

// ## Forks

const create_sword = "seoul CREATE 1 12:00 > sword:moonblade:1:minji"
const trade_in_seoul = "seoul MOVE 2 12:01 sword@seoul.1 > sword:moonblade:1:jisoo"
const trade_in_busan = "busan MOVE 1 12:02 sword@seoul.1 > sword:moonblade:1:hana"

test "a version that two events consumed is flagged, in any order" {
  ledger = ledger_after(
    each(
      [create_sword, trade_in_seoul, trade_in_busan],
      [create_sword, trade_in_busan, trade_in_seoul],
      [trade_in_busan, create_sword, trade_in_seoul],
    )
  )
  expect ask(ledger, "FORKS") == ["fork sword@seoul.1 consumed 2 surplus 1 moonblade"]
}

test "a resend isn't flagged, but the same trade under a new serial is" {
  var ledger = ledger_after([create_sword, trade_in_seoul])
  expect send(edit ledger, trade_in_seoul) == :ok("2 resent")
  expect ask(ledger, "FORKS") == []

  expect send(edit ledger, trade_in_seoul.replace("MOVE 2", "MOVE 3")) == :ok("3 new")
  expect ask(ledger, "FORKS") == ["fork sword@seoul.1 consumed 2 surplus 1 moonblade"]
}

test "a fork is flagged before its ancestor arrives, which then gives the surplus" {
  var ledger = ledger_after(["busan CRAFT 1 12:01 g@seoul.1 >", "daegu CRAFT 1 12:01 g@seoul.1 >"])
  expect ask(ledger, "FORKS") == ["fork g@seoul.1 consumed 2 surplus unknown"]
  send_all(edit ledger, ["seoul CREATE 1 12:00 > g:gold:70:minji"])
  expect ask(ledger, "FORKS") == ["fork g@seoul.1 consumed 2 surplus 70 gold"]
}

test "a stack that's merged with itself is flagged" {
  ledger = ledger_after([
    "seoul CREATE 1 12:00 > g:gold:70:minji",
    "seoul MERGE 2 12:01 g@seoul.1 g@seoul.1 > g:gold:140:minji",
  ])
  expect ask(ledger, "FORKS") == ["fork g@seoul.1 consumed 2 surplus 70 gold"]
}

test "a SEIZE is a use of its input, and can be resent or be a rival" {
  seizure = "busan SEIZE 1 12:02 sword@seoul.1 >"
  var ledger = ledger_after([create_sword, trade_in_seoul, seizure])
  expect send(edit ledger, seizure) == :ok("1 resent")
  expect send(edit ledger, "busan SEIZE 1 12:03 sword@seoul.2 >") == :refused("conflict 1")
  expect ask(ledger, "FORKS") == [
    "fork sword@seoul.1 consumed 2 surplus 1 moonblade",
    "rival busan.1 12:03 SEIZE sword@seoul.2 >",
  ]
}

test "an event that looks ahead is malformed only if it would be new, and an old one stays" {
  circle = "seoul MOVE 1 12:00 g@seoul.1 > g:gold:100:a"
  var ledger = old_ledger_after([circle])
  before = ask(ledger, "HISTORY g")
  (line, reply): (Str, intake.Reply) = each(
    (circle, :ok("1 resent")),
    ("seoul MOVE 1 12:01 g@seoul.2 > g:gold:100:b", :refused("conflict 1")),
    ("seoul MOVE 3 12:01 g@seoul.3 > g:gold:100:b", :refused("skipped 3")),
    ("seoul MERGE 2 12:01 g@seoul.1 ghost@seoul.2 > g:gold:100:b", :refused("malformed")),
    ("seoul SEIZE 2 12:01 g@seoul.9223372036854775807 >", :refused("malformed")),
  )
  expect send(edit ledger, line) == reply and ask(ledger, "HISTORY g") == before
  expect ask(ledger, "FORKS").is_empty() == (reply != :refused("conflict 1"))
}

test "names that only look alike are different items" {
  // The same syllable, as one character and as three.
  ledger = ledger_after([
    "seoul CREATE 1 12:00 > \u{ac80}:sword:1:minji \u{1100}\u{1165}\u{11b7}:sword:1:minji",
    "seoul CRAFT 2 12:01 \u{ac80}@seoul.1 >",
    "seoul CRAFT 3 12:02 \u{1100}\u{1165}\u{11b7}@seoul.1 >",
  ])
  expect ask(ledger, "FORKS") == [] and ask(ledger, "GAPS") == []
}

test "a surplus is exact however large, and the latest abuse is listed last" {
  ledger = ledger_after([
    "seoul CREATE 1 12:00 > g:gold:9223372036854775807:minji ore:iron:2:minji",
    "seoul CRAFT 2 12:01 g@seoul.1 g@seoul.1 >",
    "seoul CRAFT 3 12:02 ore@seoul.1 ore@seoul.1 >",
    "seoul CRAFT 4 12:03 g@seoul.1 g@seoul.1 >",
  ])
  expect ask(ledger, "FORKS") == [
    "fork ore@seoul.1 consumed 2 surplus 2 iron",
    "fork g@seoul.1 consumed 4 surplus 27670116110564327421 gold",
  ]
}

test "forks and gaps go by when their uses arrived, whatever the times and names" {
  ledger = ledger_after([
    "seoul CRAFT 1 15:00 y@daegu.1 y@daegu.1 >",
    "busan CRAFT 1 12:00 x@daegu.1 x@daegu.1 >",
  ])
  expect ask(ledger, "FORKS")
    == ["fork y@daegu.1 consumed 2 surplus unknown", "fork x@daegu.1 consumed 2 surplus unknown"]
  expect ask(ledger, "GAPS") == ["pending y@daegu.1", "pending x@daegu.1"]
}

test "an id that's created twice isn't a fork, and its history has both" {
  ledger =
    ledger_after(["seoul CREATE 1 12:00 > s:sword:1:a", "busan CREATE 1 12:01 > s:sword:1:b"])
  expect ask(ledger, "FORKS") == []
  expect ask(ledger, "HISTORY s") == [
    "event seoul.1 12:00 CREATE > s:sword:1:a",
    "event busan.1 12:01 CREATE > s:sword:1:b",
    "held s@busan.1 1 sword b",
    "held s@seoul.1 1 sword a",
  ]
}

// ## Gaps

test "a missing ancestor is pending until the last world catches up, and may still turn up" {
  var ledger = ledger_after([trade_in_busan])
  for line in ["seoul CAUGHTUP 1 0", "busan CAUGHTUP 1 1", "daegu CAUGHTUP 1 0"] {
    expect ask(ledger, "GAPS") == ["pending sword@seoul.1"]
    send_all(edit ledger, [line])
  }

  expect ask(ledger, "GAPS") == ["missing sword@seoul.1"]
  send_all(edit ledger, [create_sword])
  expect ask(ledger, "GAPS") == []
}

test "catching up before an event arrived says nothing about its ancestors" {
  var ledger = ledger_after(["daegu CREATE 1 23:59 > ore:iron:1:minji"])
  expect send(edit ledger, "seoul CHECKPOINT") == :ok("1")
  send_all(edit ledger, [
    trade_in_busan,
    "seoul CAUGHTUP 1 0",
    "busan CAUGHTUP 2 1",
    "daegu CAUGHTUP 2 1",
  ])
  expect ask(ledger, "GAPS") == ["pending sword@seoul.1"]
  expect ask(ledger, "WORLDS") == [
    "world busan serial 1 behind 0",
    "world daegu serial 1 behind 0",
    "world seoul serial 0 behind 1",
  ]
}

test "a world can't catch up with events still to come, or before its own have arrived" {
  var ledger = ledger_after([trade_in_busan])
  expect send(edit ledger, each("seoul CAUGHTUP 2 0", "seoul CAUGHTUP 1 1")) == :refused("ahead")
  expect ask(ledger, "WORLDS").has("world seoul serial 0 behind 1")
}

test "an old checkpoint or a second use doesn't make a missing ancestor pending again" {
  ledger = ledger_after([
    "busan CRAFT 1 12:00 ghost@seoul.9 >",
    "seoul CAUGHTUP 1 0",
    "busan CAUGHTUP 1 1",
    "daegu CAUGHTUP 1 0",
    "daegu CAUGHTUP 0 0",
    "busan CRAFT 2 12:01 ghost@seoul.9 >",
  ])
  expect ask(ledger, "GAPS") == ["missing ghost@seoul.9"]
}

test "an event that made other items doesn't fill a gap" {
  ledger = ledger_after([trade_in_busan, "seoul CREATE 1 12:00 > ore:iron:1:minji"])
  expect ask(ledger, "GAPS") == ["pending sword@seoul.1"]
}

// ## Conservation

const create_gold = "seoul CREATE 1 12:00 > g:gold:100:minji h:gold:5:minji ore:iron:5:minji"

fn imbalances_after(lines: [Str]) -> List<Text> {
  ask(ledger_after(lines), "UNBALANCED").filter(line => not line.starts_with("event "))
}

test "moves, splits and merges that add up aren't listed, and nor is crafting" {
  expect imbalances_after([
    create_gold,
    "seoul SPLIT 2 12:01 g@seoul.1 > g:gold:99:minji i:gold:1:hana",
    "seoul MERGE 3 12:02 g@seoul.2 h@seoul.1 > g:gold:104:minji",
    "busan MOVE 1 12:03 g@seoul.3 > g:gold:104:jisoo",
    "busan CRAFT 2 12:04 g@busan.1 ore@seoul.1 > axe:axe:1:jisoo",
  ]) == []
}

test "one unit too many or too few is listed, whichever event arrives first" {
  (line, finding) = each(
    ("busan SPLIT 1 12:01 g@seoul.1 > g:gold:100:minji i:gold:1:hana", "gained 1 gold"),
    ("busan MERGE 1 12:01 g@seoul.1 h@seoul.1 > g:gold:104:minji", "lost 1 gold"),
    ("busan MOVE 1 12:01 g@seoul.1 > g:gold:101:hana", "gained 1 gold"),
  )
  expect imbalances_after(each([create_gold, line], [line, create_gold]))
    == ["unbalanced busan.1 {finding}"]
}

test "a gain in one kind doesn't make up for a loss in another" {
  ledger =
    ledger_after([create_gold, "seoul MERGE 2 12:01 g@seoul.1 ore@seoul.1 > g:gold:105:minji"])
  expect ask(ledger, "UNBALANCED") == [
    "event seoul.2 12:01 MERGE g@seoul.1 ore@seoul.1 > g:gold:105:minji",
    "unbalanced seoul.2 gained 5 gold",
    "unbalanced seoul.2 lost 5 iron",
  ]
}

test "quantities that would wrap around don't balance" {
  most = Int.max_value()
  expect imbalances_after([
    create_gold,
    "seoul SPLIT 2 12:01 h@seoul.1 > a:gold:{most}:minji b:gold:{most}:minji c:gold:7:minji",
  ]) == ["unbalanced seoul.2 gained 18446744073709551616 gold"]
}

test "each consumer of a late ancestor is unchecked until it arrives" {
  trades = [
    "busan MOVE 1 12:01 g@seoul.1 > g:gold:100:hana",
    "busan MOVE 2 12:01 g@seoul.1 > g:gold:100:jisoo",
    "busan MOVE 3 12:01 g@seoul.1 > g:gold:200:yuna",
  ]
  expect imbalances_after(trades) == ["unchecked busan.1", "unchecked busan.2", "unchecked busan.3"]
  expect imbalances_after([trades[0], trades[1], trades[2], create_gold])
    == ["unbalanced busan.3 gained 100 gold"]
}

test "what a SEIZE removes isn't listed, but what it gains is, whichever event arrives first" {
  (kept, findings): (Str, List<Text>) = each(
    ("", []),
    ("g:gold:99:minji", []),
    ("g:gold:100:minji", []),
    ("g:gold:101:minji", ["unbalanced busan.1 gained 1 gold"]),
    ("g:iron:3:minji", ["unbalanced busan.1 gained 3 iron"]),
  )
  line = "busan SEIZE 1 12:01 g@seoul.1 > {kept}"
  expect imbalances_after([line]) == ["unchecked busan.1"]
  expect imbalances_after(each([create_gold, line[..]], [line[..], create_gold])) == findings
}

// ## Histories

test "a history has both branches of a fork, and who holds each copy" {
  ledger = ledger_after([
    trade_in_busan,
    create_sword,
    trade_in_seoul,
    "daegu CREATE 1 12:00 > ore:iron:1:minji",
  ])
  expect ask(ledger, "HISTORY sword") == [
    "event seoul.1 12:00 CREATE > sword:moonblade:1:minji",
    "event seoul.2 12:01 MOVE sword@seoul.1 > sword:moonblade:1:jisoo",
    "event busan.1 12:02 MOVE sword@seoul.1 > sword:moonblade:1:hana",
    "held sword@busan.1 1 moonblade hana",
    "fork sword@seoul.1 consumed 2 surplus 1 moonblade",
    "held sword@seoul.2 1 moonblade jisoo",
  ]
  expect ask(ledger, "HISTORY swor") == ["ERR unknown"]
}

test "a history follows the links, even when a world's clock is wrong" {
  ledger = ledger_after([create_sword, "busan CRAFT 1 03:00 sword@seoul.1 >"])
  expect ask(ledger, "HISTORY sword") == [
    "event seoul.1 12:00 CREATE > sword:moonblade:1:minji",
    "event busan.1 03:00 CRAFT sword@seoul.1 >",
  ]
}

test "a history shows where it's incomplete" {
  expect ask(ledger_after([trade_in_busan]), "HISTORY sword") == [
    "event busan.1 12:02 MOVE sword@seoul.1 > sword:moonblade:1:hana",
    "unchecked busan.1",
    "held sword@busan.1 1 moonblade hana",
    "pending sword@seoul.1",
  ]
}

// ## Tracing

// Gold is duplicated, split, mixed with honest gold and crafted into a ring, which is duplicated
// too. Daegu's clock is hours behind.
const laundering: List<Text> = [
  "seoul CREATE 1 12:00 > g:gold:100:minji h:gold:5:hana ore:iron:5:hana",
  "seoul MOVE 2 12:01 g@seoul.1 > g:gold:100:jisoo",
  "busan SPLIT 1 12:02 g@seoul.1 > g:gold:60:minji i:gold:40:hana",
  "busan MERGE 2 12:03 i@busan.1 h@seoul.1 > h:gold:45:hana",
  "daegu CRAFT 1 09:04 h@busan.2 > ring:ring:1:hana",
  "daegu MOVE 2 09:05 ring@daegu.1 > ring:ring:1:yuna",
  "daegu MOVE 3 09:06 ring@daegu.1 > ring:ring:1:sora",
  "seoul MOVE 3 12:07 ore@seoul.1 > ore:iron:5:yuna",
]

test "a trace follows a fork through splitting, merging and crafting, and leaves out the rest" {
  expect ask(ledger_after(laundering), "TRACE g@seoul.1") == [
    "fork g@seoul.1 consumed 2 surplus 100 gold",
    "event busan.1 12:02 SPLIT g@seoul.1 > g:gold:60:minji i:gold:40:hana",
    "held g@busan.1 60 gold minji",
    "event busan.2 12:03 MERGE i@busan.1 h@seoul.1 > h:gold:45:hana",
    "event daegu.1 09:04 CRAFT h@busan.2 > ring:ring:1:hana",
    "fork ring@daegu.1 consumed 2 surplus 1 ring",
    "event daegu.2 09:05 MOVE ring@daegu.1 > ring:ring:1:yuna",
    "held ring@daegu.2 1 ring yuna",
    "event daegu.3 09:06 MOVE ring@daegu.1 > ring:ring:1:sora",
    "held ring@daegu.3 1 ring sora",
    "event seoul.2 12:01 MOVE g@seoul.1 > g:gold:100:jisoo",
    "held g@seoul.2 100 gold jisoo",
  ]
}

test "the first fork leads an origin, whatever the clocks say" {
  ledger = ledger_after(laundering)
  gold = "fork g@seoul.1 consumed 2 surplus 100 gold"
  expect ask(ledger, "ORIGIN ring@daegu.3") == [gold, "fork ring@daegu.1 consumed 2 surplus 1 ring"]
  expect ask(ledger, "ORIGIN g@seoul.1") == [gold]
  expect ask(ledger, "ORIGIN ore@seoul.3") == []
  expect ask(ledger, "{each("ORIGIN", "TRACE")} ore@seoul.2") == ["ERR unknown"]
}

test "of two unrelated forks the earlier leads, even if a world with a slow clock crafted them" {
  inputs = each("gem@seoul.6 ore@seoul.3", "ore@seoul.3 gem@seoul.6")
  ledger = ledger_after([
    "seoul CREATE 1 12:00 > gem:ruby:1:minji ore:iron:5:minji",
    "seoul CRAFT 2 12:01 gem@seoul.1 ore@seoul.1 >",
    "seoul MOVE 3 12:03 ore@seoul.1 > ore:iron:5:hana",
    "seoul MOVE 4 12:02 gem@seoul.1 > gem:ruby:1:jisoo",
    "seoul MOVE 5 12:04 gem@seoul.4 > gem:ruby:1:yuna",
    "seoul MOVE 6 12:05 gem@seoul.5 > gem:ruby:1:hana",
    "daegu CRAFT 1 {each("12:06", "09:06")} {inputs} > ring:ring:1:hana",
  ])
  expect ask(ledger, "ORIGIN ring@daegu.1")
    == ["fork gem@seoul.1 consumed 2 surplus 1 ruby", "fork ore@seoul.1 consumed 2 surplus 5 iron"]
}

test "an origin begins with the fork that happened first, whichever use leads to the version" {
  var ledger = ledger_after([
    "seoul CREATE 1 12:00 > gem:gem:1:a ore:ore:5:a",
    "seoul MOVE 2 12:01 gem@seoul.1 > gem:gem:1:b",
    "seoul MOVE 3 12:02 gem@seoul.1 > gem:gem:1:c",
    "seoul MOVE 4 12:10 ore@seoul.1 > ore:ore:5:b",
    "seoul MOVE 5 12:11 ore@seoul.1 > ore:ore:5:c",
    "seoul MOVE 6 12:12 gem@seoul.1 > gem:gem:1:d",
    "seoul CRAFT 7 12:20 gem@seoul.6 ore@seoul.4 > ring:ring:1:d",
  ])
  gem = "fork gem@seoul.1 consumed 3 surplus 2 gem"
  ore = "fork ore@seoul.1 consumed 2 surplus 5 ore"
  expect ask(ledger, "ORIGIN ring@seoul.7") == [gem, ore]

  // Busan's clock is slow.
  send_all(edit ledger, [
    "busan MOVE 1 11:00 ring@seoul.7 > ring:ring:1:e",
    "busan MOVE 2 11:01 ring@seoul.7 > ring:ring:1:f",
  ])
  expect ask(ledger, "ORIGIN ring@busan.2")
    == [gem, ore, "fork ring@seoul.7 consumed 2 surplus 1 ring"]
}

test "forks that descend from each other go by time, after the one that went into them" {
  ledger = ledger_after([
    "seoul CRAFT 1 12:00 b@busan.1 ore@daegu.1 > a:gold:1:minji",
    "busan MOVE 1 12:00 a@seoul.1 > b:gold:1:hana",
    "busan CRAFT 2 12:02 a@seoul.1 >",
    "busan CRAFT 3 12:01 b@busan.1 >",
    "busan CRAFT 4 12:03 ore@daegu.1 >",
  ])
  expect ask(ledger, "ORIGIN a@seoul.1") == [
    "fork ore@daegu.1 consumed 2 surplus unknown",
    "fork b@busan.1 consumed 2 surplus 1 gold",
    "fork a@seoul.1 consumed 2 surplus 1 gold",
    "pending ore@daegu.1",
  ]
}

test "an origin that isn't all there doesn't look clean" {
  expect ask(ledger_after([trade_in_busan]), "ORIGIN sword@busan.1") == ["pending sword@seoul.1"]
}

const gaining_split: List<Text> = [
  "seoul CREATE 1 12:00 > g:gold:100:a",
  "seoul SPLIT 2 12:01 g@seoul.1 > g:gold:100:a h:gold:100:a",
  "seoul MOVE 3 12:02 h@seoul.2 > h:gold:100:b",
]

test "an origin ends with the gains behind it, and has no loss or unchecked event" {
  var ledger = ledger_after(gaining_split)
  expect ask(ledger, "ORIGIN h@seoul.3") == ["unbalanced seoul.2 gained 100 gold"]
  expect ask(ledger, "ORIGIN g@seoul.1") == [] and ask(ledger, "RECALL") == []

  send_all(edit ledger, [
    "busan MOVE 1 12:03 h@seoul.2 > h:gold:107:c",
    "busan MOVE 2 12:04 h@busan.1 > h:gold:90:c",
    "busan MERGE 3 12:05 h@busan.2 k@seoul.9 > h:gold:95:c",
  ])
  expect ask(ledger, "ORIGIN h@busan.3") == [
    "fork h@seoul.2 consumed 2 surplus 100 gold",
    "pending k@seoul.9",
    "unbalanced busan.1 gained 7 gold",
    "unbalanced seoul.2 gained 100 gold",
  ]
}

test "an origin has no gain of an event that didn't make the version" {
  ledger = ledger_after(gaining_split + ["busan CRAFT 1 12:03 ghost@seoul.2 > ring:ring:1:a"])
  expect ask(ledger, "ORIGIN {each("ghost@seoul.2", "ring@busan.1")}") == ["pending ghost@seoul.2"]
}

test "an origin's gains go by serial and kind, each once, and UNBALANCED keeps its order" {
  creates = List.filled_by(8, at => "seoul CREATE {at + 1} 12:00 > g:gold:5:a")
  ledger = ledger_after(
    creates + [
      "seoul SPLIT 9 12:01 g@seoul.8 > x:tin:1:a y:iron:2:a",
      "seoul MERGE 10 12:02 x@seoul.9 y@seoul.9 > x:tin:4:a",
    ]
  )
  iron = "unbalanced seoul.9 gained 2 iron"
  tin = "unbalanced seoul.9 gained 1 tin"
  expect ask(ledger, "UNBALANCED")[1..4] == ["unbalanced seoul.9 lost 5 gold", tin, iron]
  expect ask(ledger, "ORIGIN x@seoul.10") == [iron, tin, "unbalanced seoul.10 gained 3 tin"]
}

test "events that descend from each other are each shown once" {
  ledger = ledger_after([
    "seoul MOVE 1 12:00 a@busan.1 > a:gold:1:minji",
    "busan MOVE 1 12:00 a@seoul.1 > a:gold:1:hana",
    "busan CRAFT 2 12:01 a@seoul.1 >",
  ])
  fork = "fork a@seoul.1 consumed 2 surplus 1 gold"
  expect ask(ledger, "ORIGIN a@seoul.1") == [fork]
  expect ask(ledger, "TRACE a@seoul.1") == [
    fork,
    "event seoul.1 12:00 MOVE a@busan.1 > a:gold:1:minji",
    "event busan.1 12:00 MOVE a@seoul.1 > a:gold:1:hana",
    "event busan.2 12:01 CRAFT a@seoul.1 >",
  ]
}
