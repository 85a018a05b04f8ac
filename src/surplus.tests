import ./helpers { ledger_after, old_ledger_after }

const create = "seoul CREATE 1 12:00 > g:gold:10:a h:gold:4:b ore:iron:3:a"

// This is g's first use, unless a test has an earlier one.
const use_up_gold = "seoul CRAFT 2 12:01 g@seoul.1 >"

// Says where the surplus of every fork is after those two events and these.
fn whereabouts(lines: [Str]) -> List<Text> {
  whereabouts_in(ledger_after([create, use_up_gold] + lines))
}

fn whereabouts_in(ledger: Ledger) -> List<Text> {
  flow = follow(ledger, ledger.forks())
  flow.held.map(share => "held {share.version()} {share.amount}")
    + flow.spent.map((version, amount) => "spent {version} {amount}")
    + flow.lost.map(loss => "lost {loss.id} {loss.amount} {loss.kind}")
}

test "the holder's outputs are filled first, then the larger, then the earlier" {
  expect whereabouts([
    "seoul SPLIT 3 12:02 g@seoul.1 > z:gold:2:b y:gold:2:c x:gold:4:c w:gold:1:a v:gold:2:a",
  ])
    == [
      "held v@seoul.3 2",
      "held w@seoul.3 1",
      "held x@seoul.3 4",
      "held z@seoul.3 2",
      "held y@seoul.3 1",
    ]
}

test "the first use goes by time, and then by world and serial" {
  (line, place) = each(
    ("seoul MOVE 3 12:00", "spent g@seoul.1 10"),
    ("seoul MOVE 3 12:01", "held g@seoul.3 10"),
    ("busan MOVE 1 12:01", "spent g@seoul.1 10"),
    ("busan MOVE 1 12:02", "held g@busan.1 10"),
  )
  expect whereabouts(["{line} g@seoul.1 > g:gold:10:b"]) == [place]
}

test "units that are gained aren't surplus, and a kind that has no output is lost" {
  expect whereabouts(["seoul MERGE 3 12:02 g@seoul.1 ore@seoul.1 ore@seoul.1 > g:gold:16:b"])
    == ["held g@seoul.3 10", "lost seoul.3 3 iron"]
}

test "surplus follows the links, even when a world's clock is wrong" {
  expect whereabouts([
    "busan MERGE 1 03:00 h@seoul.1 g@seoul.3 > h:gold:14:b",
    "seoul MOVE 3 12:02 g@seoul.1 > g:gold:10:b",
  ]) == ["held h@busan.1 10"]
}

test "an event that consumes its own output loses everything, unless that's a gap" {
  (line, place) = each(
    ("CRAFT 3 12:02 g@seoul.1 g@seoul.3", "lost seoul.3 10 gold"),
    ("MERGE 3 12:02 g@seoul.1 g@seoul.3", "lost seoul.3 10 gold"),
    ("MERGE 3 12:02 g@seoul.1 ghost@seoul.3", "held g@seoul.3 10"),
  )
  ledger = old_ledger_after([create, use_up_gold, "seoul {line} > g:gold:20:b"])
  expect whereabouts_in(ledger) == [place]
}
