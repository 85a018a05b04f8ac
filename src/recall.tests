import ./helpers {
  ask, coin_fork, coin_is_paid, copy_is_merged, ledger_after, old_ledger_after, send, send_all,
  tainted_purse,
}

// Any further use of g@seoul.1 makes a fork.
const moved_gold: List<Text> = [
  "seoul CREATE 1 12:00 > g:gold:100:a",
  "seoul MOVE 2 12:01 g@seoul.1 > g:gold:100:b",
]

const gold_fork: Text = "fork g@seoul.1 consumed 2 surplus 100 gold"

test "a recall follows a surplus through a merge, a split, a craft, a loss and a later fork" {
  // The use that arrives second is the first by time.
  var ledger = ledger_after(copy_is_merged + coin_is_paid)
  expect ask(ledger, "RECALL coin@seoul.1")
    == [coin_fork, "owes 하나 500 gold", "take purse@busan.1 500 of 1500 gold 하나"]

  send_all(edit ledger, [
    "busan SPLIT 2 12:03 purse@busan.1 > tip:gold:100:보라 pay:gold:1100:준호 purse:gold:300:하나",
  ])
  expect ask(ledger, "RECALL coin@seoul.1") == [
    coin_fork,
    "owes 하나 300 gold",
    "owes 준호 200 gold",
    "take pay@busan.2 200 of 1100 gold 준호",
    "take purse@busan.2 300 of 300 gold 하나",
  ]

  send_all(edit ledger, [
    "busan CRAFT 3 12:04 purse@busan.2 > ring:반지:1:하나",
    "busan MOVE 4 12:05 pay@busan.2 > pay:gold:150:태양",
  ])
  coin_alone = ask(ledger, "RECALL coin@seoul.1")
  expect coin_alone == [
    coin_fork,
    "owes 하나 300 gold",
    "owes 태양 150 gold",
    "take pay@busan.4 150 of 150 gold 태양",
    "spent purse@busan.2 300 gold 하나",
    "lost busan.4 50 gold",
  ]

  send_all(edit ledger, ["seoul MOVE 3 12:06 pay@busan.2 > pay:gold:1100:태양"])
  expect ask(ledger, "RECALL coin@seoul.1") == coin_alone
  expect ask(ledger, "RECALL") == [
    coin_fork,
    "fork pay@busan.2 consumed 2 surplus 1100 gold",
    "owes 태양 1250 gold",
    "owes 하나 300 gold",
    "take pay@busan.4 150 of 150 gold 태양",
    "take pay@seoul.3 1100 of 1100 gold 태양",
    "spent purse@busan.2 300 gold 하나",
    "lost busan.4 50 gold",
  ]
}

test "a stack that's doubled twice has no coin claimed twice" {
  ledger = ledger_after([
    "seoul CREATE 1 12:00 > g:gold:10:a",
    "seoul MERGE 2 12:01 g@seoul.1 g@seoul.1 > g:gold:20:a",
    "seoul MERGE 3 12:02 g@seoul.2 g@seoul.2 > g:gold:40:a",
    "seoul SPLIT 4 12:03 g@seoul.3 > y:gold:20:a x:gold:20:a",
  ])
  first = "fork g@seoul.1 consumed 2 surplus 10 gold"
  expect ask(ledger, "RECALL g@seoul.1")
    == [first, "owes a 10 gold", "take y@seoul.4 10 of 20 gold a"]
  expect ask(ledger, "RECALL") == [
    first,
    "fork g@seoul.2 consumed 2 surplus 20 gold",
    "owes a 30 gold",
    "take x@seoul.4 10 of 20 gold a",
    "take y@seoul.4 20 of 20 gold a",
  ]
}

test "a fork brings nothing until its making arrives, and then an exact amount however large" {
  var ledger = ledger_after([
    "busan CRAFT 1 12:01 ore@seoul.1 > bar:bar:1:b",
    "busan CRAFT 2 12:02 ore@seoul.1 > bar2:bar:1:b",
    "busan CRAFT 3 12:03 ore@seoul.1 >",
  ])
  expect ask(ledger, "RECALL")
    == ["fork ore@seoul.1 consumed 3 surplus unknown", "pending ore@seoul.1"]

  send_all(edit ledger, ["seoul CREATE 1 12:00 > ore:ore:9223372036854775807:a"])
  expect ask(ledger, "RECALL") == [
    "fork ore@seoul.1 consumed 3 surplus 18446744073709551614 ore",
    "owes a 18446744073709551614 ore",
    "spent ore@seoul.1 18446744073709551614 ore a",
  ]
}

test "events that descend from each other lose what's brought into them" {
  ledger = old_ledger_after([
    "seoul CREATE 1 12:00 > g:gold:5:a",
    "seoul MOVE 2 12:01 g@seoul.1 > g:gold:5:b",
    "seoul MERGE 3 12:02 g@seoul.1 h@seoul.4 > g:gold:8:c",
    "seoul SPLIT 4 12:03 g@seoul.3 > g:gold:5:c h:gold:3:c",
  ])
  expect ask(ledger, "RECALL")
    == ["fork g@seoul.1 consumed 2 surplus 5 gold", "lost seoul.3 5 gold"]
}

test "a rival neither makes a fork, nor is a first use, nor consumes a share" {
  var ledger = ledger_after([
    "seoul CREATE 1 12:00 > g:gold:5:a h:gold:1:a",
    "seoul MERGE 2 12:02 g@seoul.1 g@seoul.1 h@seoul.1 > g:gold:11:a",
  ])
  before = ask(ledger, "RECALL")
  rival = "seoul CRAFT 2 12:01 g@seoul.1 h@seoul.1 g@seoul.2 ghost@seoul.1 >"
  expect send(edit ledger, rival) == :refused("conflict 2")
  expect ask(ledger, "RECALL") == before
  expect ask(ledger, "RECALL h@seoul.1") == ["ERR unforked"]
  expect ask(ledger, "RECALL ghost@seoul.1") == ["ERR unknown"]
}

test "holders that only look alike owe separately" {
  ledger = ledger_after(
    moved_gold + [
      "busan MOVE 1 12:02 g@seoul.1 > g:gold:100:하나\u{200b}",
      "busan MOVE 2 12:03 g@seoul.1 > g:gold:100:하나",
    ]
  )
  expect ask(ledger, "RECALL") == [
    "fork g@seoul.1 consumed 3 surplus 200 gold",
    "owes 하나 100 gold",
    "owes 하나\u{200b} 100 gold",
    "take g@busan.1 100 of 100 gold 하나\u{200b}",
    "take g@busan.2 100 of 100 gold 하나",
  ]
}

test "uses within one microsecond tie, and then go by world" {
  (seconds, expected) = each(
    ("00.0000009", "take g@seoul.2 100 of 100 gold b"),
    ("00.000001", "take g@busan.1 100 of 100 gold c"),
  )
  ledger = ledger_after([
    "seoul CREATE 1 12:00 > g:gold:100:a",
    "seoul MOVE 2 2027-01-07T12:01:00.0000001Z g@seoul.1 > g:gold:100:b",
    "busan MOVE 1 2027-01-07T12:01:{seconds}Z g@seoul.1 > g:gold:100:c",
  ])
  expect ask(ledger, "RECALL").filter(line => line.starts_with("take ")) == [expected]
}

// ## Seizures

test "a SEIZE takes the surplus first, and loses no more than it removed or was brought" {
  (kept, seized, left) = each(
    ("", 500, 0),
    ("purse:gold:999:하나", 500, 0),
    ("purse:gold:1000:하나", 500, 0),
    ("purse:gold:1001:하나", 499, 1),
    ("purse:gold:1499:하나", 1, 499),
    ("purse:gold:1500:하나", 0, 500),
    ("purse:gold:9223372036854775807:하나", 0, 500),
    ("purse:iron:1500:하나", 500, 0),
  )
  ledger = ledger_after(tainted_purse + ["busan SEIZE 2 12:03 purse@busan.1 > {kept}"])
  var expected: List<Text> = [coin_fork]
  if left > 0 {
    expected.push("owes 하나 {left} gold")
    expected.push("take purse@busan.2 {left} of {kept.split(':').list()[2]} gold 하나")
  }

  if seized > 0 { expected.push("lost busan.2 {seized} gold seized") }
  expect ask(ledger, "RECALL") == expected
}

test "seized units are sorted with the other losses, and pay off no other stack's share" {
  ledger = ledger_after(
    tainted_purse + [
      "busan SPLIT 2 12:03 purse@busan.1 > a:gold:300:하나 b:gold:200:하나 c:gold:1000:준호",
      "seoul SEIZE 3 12:04 a@busan.2 > a:gold:250:하나",
      "daegu MOVE 1 12:05 a@seoul.3 > a:gold:240:하나",
      "busan SEIZE 3 12:06 a@daegu.1 >",
      "busan SEIZE 4 12:07 c@busan.2 >",
    ]
  )
  expect ask(ledger, "RECALL") == [
    coin_fork,
    "owes 하나 200 gold",
    "take b@busan.2 200 of 200 gold 하나",
    "lost busan.3 240 gold seized",
    "lost daegu.1 10 gold",
    "lost seoul.3 50 gold seized",
  ]
}

test "a copy that's seized is the surplus, whether the other moves before or after" {
  ledger = ledger_after([
    "seoul CREATE 1 12:00 > sword7:월광검:1:민지",
    "busan SEIZE 1 {each("12:01", "12:02", "12:03")} sword7@seoul.1 >",
    "seoul MOVE 2 12:02 sword7@seoul.1 > sword7:월광검:1:지수",
  ])
  expect ask(ledger, "RECALL")
    == ["fork sword7@seoul.1 consumed 2 surplus 1 월광검", "lost busan.1 1 월광검 seized"]
}

test "if every use is a SEIZE, the earliest is the first" {
  ledger = ledger_after([
    "seoul CREATE 1 12:00 > sword7:월광검:1:민지",
    "busan SEIZE 1 12:02 sword7@seoul.1 >",
    "seoul SEIZE 2 12:01 sword7@seoul.1 >",
  ])
  expect ask(ledger, "RECALL")
    == ["fork sword7@seoul.1 consumed 2 surplus 1 월광검", "lost busan.1 1 월광검 seized"]
}

test "a seized stack that turns out to have a copy is a fork of its own" {
  (seized_at, moved_at) = each(("12:03", "12:04"), ("12:04", "12:03"))
  ledger = ledger_after(
    tainted_purse + [
      "busan SEIZE 2 {seized_at} purse@busan.1 > purse:gold:1000:하나",
      "seoul MOVE 3 {moved_at} purse@busan.1 > purse:gold:1500:준호",
    ]
  )
  in_the_copy = "take purse@seoul.3 500 of 1500 gold 준호"
  expect ask(ledger, "RECALL coin@seoul.1") == [coin_fork, "owes 준호 500 gold", in_the_copy]
  expect ask(ledger, "RECALL") == [
    coin_fork,
    "fork purse@busan.1 consumed 2 surplus 1500 gold",
    "owes 하나 1000 gold",
    "owes 준호 500 gold",
    "take purse@busan.2 1000 of 1000 gold 하나",
    in_the_copy,
    "lost busan.2 500 gold seized",
  ]
}

test "a SEIZE that descends from itself loses all that's brought into it" {
  ledger = old_ledger_after([
    "seoul CRAFT 1 12:00 g@seoul.2 >",
    "seoul SEIZE 2 12:01 g@seoul.2 > g:gold:5:a",
  ])
  expect ask(ledger, "RECALL")
    == ["fork g@seoul.2 consumed 2 surplus 5 gold", "lost seoul.2 5 gold seized"]
}

// ## Crafts

test "a craft's change keeps the surplus, and seizing it there settles the debt" {
  var ledger = ledger_after(
    tainted_purse + ["busan CRAFT 2 12:03 purse@busan.1 > ring:반지:1:하나 purse:gold:1490:하나"]
  )
  expect ask(ledger, "RECALL")
    == [coin_fork, "owes 하나 500 gold", "take purse@busan.2 500 of 1490 gold 하나"]

  send_all(edit ledger, ["busan SEIZE 3 12:04 purse@busan.2 > purse:gold:990:하나"])
  expect ask(ledger, "RECALL") == [coin_fork, "lost busan.3 500 gold seized"]
}

test "inputs compete for too little change, and another holder's output gets no share" {
  ledger = ledger_after([
    "seoul CREATE 1 12:00 > x:ore:30:a y:ore:50:a",
    "seoul MERGE 2 12:01 x@seoul.1 y@seoul.1 > x:ore:80:b",
    "busan CRAFT 1 12:02 y@seoul.1 x@seoul.1 > bar:iron:1:a fee:ore:20:smith p:ore:15:a q:ore:25:a",
  ])
  x = "fork x@seoul.1 consumed 2 surplus 30 ore"
  expect ask(ledger, "RECALL") == [
    x,
    "fork y@seoul.1 consumed 2 surplus 50 ore",
    "owes a 80 ore",
    "take p@busan.1 15 of 15 ore a",
    "take q@busan.1 25 of 25 ore a",
    "spent y@seoul.1 40 ore a",
  ]
  expect ask(ledger, "RECALL x@seoul.1")
    == [x, "owes a 30 ore", "take p@busan.1 5 of 15 ore a", "take q@busan.1 25 of 25 ore a"]
}

test "a split and a craft with the same stacks charge different players" {
  stacks = "g@seoul.1 > fee:gold:50:smith p:gold:10:a q:gold:30:a"
  expect ask(ledger_after(moved_gold + ["busan SPLIT 1 12:02 {stacks}"]), "RECALL") == [
    gold_fork,
    "owes smith 50 gold",
    "owes a 40 gold",
    "take fee@busan.1 50 of 50 gold smith",
    "take p@busan.1 10 of 10 gold a",
    "take q@busan.1 30 of 30 gold a",
    "lost busan.1 10 gold",
  ]
  expect ask(ledger_after(moved_gold + ["busan CRAFT 1 12:02 {stacks}"]), "RECALL") == [
    gold_fork,
    "owes a 100 gold",
    "take p@busan.1 10 of 10 gold a",
    "take q@busan.1 30 of 30 gold a",
    "spent g@seoul.1 60 gold a",
  ]
}

test "what's spent stays spent, even once the craft is reversed and the gold is seized" {
  var ledger = ledger_after(
    moved_gold + [
      "busan CRAFT 1 12:02 g@seoul.1 > ring:ring:1:a",
      "busan CRAFT 2 12:29 ring@busan.1 > g:gold:100:a",
    ]
  )
  still_owed: List<Text> = [gold_fork, "owes a 100 gold", "spent g@seoul.1 100 gold a"]
  expect ask(ledger, "RECALL") == still_owed

  send_all(edit ledger, ["busan SEIZE 3 12:30 g@busan.2 >"])
  expect ask(ledger, "RECALL") == still_owed
}
