// Tries what README.md tells a world to do after a rollback.
import random
import ./helpers { ask, ledger_after, send_all }
import ./ledger { Ledger }

// The move is undone by a rollback.
const undone_move: List<Text> = [
  "seoul CREATE 1 12:00 > g:gold:100:a",
  "seoul MOVE 2 12:01 g@seoul.1 > g:gold:100:b",
]

test "an undone event counts until its world reverses it" {
  unreversed = ledger_after(undone_move + ["seoul MOVE 3 12:30 g@seoul.1 > g:gold:100:c"])
  expect ask(unreversed, "RECALL") == [
    "fork g@seoul.1 consumed 2 surplus 100 gold",
    "owes c 100 gold",
    "take g@seoul.3 100 of 100 gold c",
  ]

  reversed = ledger_after(
    undone_move + [
      "seoul MOVE 3 12:29 g@seoul.2 > g:gold:100:a",
      "seoul MOVE 4 12:30 g@seoul.3 > g:gold:100:c",
    ]
  )
  expect ask(reversed, "FORKS") == [] and ask(reversed, "RECALL") == []
}

test "an undone SEIZE still counts as seized, even once it's reversed" {
  ledger = ledger_after(
    undone_move + [
      "busan MOVE 1 12:02 g@seoul.1 > g:gold:100:c",
      "busan SEIZE 2 12:03 g@busan.1 >",
      "busan CREATE 3 12:29 > g:gold:100:c",
    ]
  )
  expect ask(ledger, "RECALL")
    == ["fork g@seoul.1 consumed 2 surplus 100 gold", "lost busan.2 100 gold seized"]
}

test "a reversal doesn't hide a copy that had left for another world" {
  ledger = ledger_after(
    undone_move + [
      "busan MOVE 1 12:02 g@seoul.2 > g:gold:100:c",
      "seoul MOVE 3 12:29 g@seoul.2 > g:gold:100:a",
    ]
  )
  expect ask(ledger, "FORKS") == ["fork g@seoul.2 consumed 2 surplus 100 gold"]
}

// ## A world that duplicates nothing

data Gold { item: Text, quantity: Int, holder: Text }

data Deed { verb: Text, consumed: List<Gold>, made: List<Gold> }

// `makers` has the serial of each stack's current version.
type Game { ledger: Ledger = Ledger.new(), serial: Int = 0, makers: Map<Gold, Int> = Map() }

fn Game.report(edit self, deed: Deed) {
  @serial += 1
  inputs = deed.consumed.map(gold => "{gold.item}@seoul.{@makers[gold]}").join(" ")
  outputs = deed.made.map(gold => "{gold.item}:gold:{gold.quantity}:{gold.holder}").join(" ")
  send_all(edit @ledger, ["seoul {deed.verb} {@serial} 12:00 {inputs} > {outputs}"])
  for gold in deed.consumed { _ = @makers.swap_remove(gold) }
  for gold in deed.made { @makers[gold] = @serial }
}

fn Game.play(edit self, edit rng: random.Rng) -> Deed {
  var held = @makers.keys()
  rng.shuffle(edit held)
  (verb, consumed, quantities): (Str, List<Gold>, List<Int>) = match (rng.below(6), held[..]) {
    (0, [gold, ..]) => ("MOVE", [gold], [gold.quantity])
    (1, [gold, ..]) if gold.quantity > 1 => ("SPLIT", [gold], [1, gold.quantity - 1])
    (2, [gold, other, ..]) => ("MERGE", [gold, other], [gold.quantity + other.quantity])
    (3, [gold, ..]) => ("CRAFT", [gold], List.filled(rng.below(3), 5))
    (4, [gold, ..]) => ("SEIZE", [gold], List.filled(rng.below(2), 1))
    else => ("CREATE", [], [7, 9])
  }

  made = List.filled_by(quantities.size, at => {
    Gold { item: "g{@serial}-{at}", quantity: quantities[at], holder: "p{rng.below(3)}" }
  })

  deed = Deed { verb, consumed, made }
  @report(deed)
  deed
}

fn Deed.reversal(self) -> Deed {
  verb = match @verb {
    "MOVE" => "MOVE"
    "SPLIT" => "MERGE"
    "MERGE" => "SPLIT"
    else => if @made.is_empty() { "CREATE" } else { "CRAFT" }
  }

  Deed { verb, consumed: @made, made: @consumed }
}

test "a world that reverses its undone events, newest first, has nobody accused" (seed: u64) {
  var rng = random.new(seed), game = Game {}
  for _ in 0..8 { _ = game.play(edit rng) }
  restored = Set.of(game.makers.keys())
  undone = List.filled_by(8, _ => game.play(edit rng))
  for deed in undone.reversed() { game.report(deed.reversal()) }
  expect Set.of(game.makers.keys()) == restored

  for _ in 0..8 { _ = game.play(edit rng) }
  for query in ["FORKS", "RECALL", "GAPS", "UNBALANCED"] { expect ask(game.ledger, query) == [] }
}
