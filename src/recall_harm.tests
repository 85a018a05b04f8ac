// Acts on RECALL's answers in random games, as staff would, and checks that no harm comes of it.
import random
import ./comparisons { deliver, expect_same_recalls, tangled_trial }
import ./games { holders, kinds, Output, play_craft, worlds }
import ./helpers { ask, send }
import ./ledger { Ledger }
import ./model { held_by, Model, owes_lines, units }

fn all_recalls(model: Model) -> List<Text> {
  model.forks().map(fork => "RECALL {fork}") + ["RECALL"]
}

fn parse_amount(digits: Str) -> i128 {
  var amount: i128 = 0
  for digit in digits.bytes { amount = amount * 10 + (digit - '0') }
  amount
}

// This reads the answer as staff would, and knows nothing of the rules for shares.
fn expect_harmless(lines: [Text], model: Model) {
  var unaccounted = Map<Text, i128>(), tainted = Set<Text>()
  for line in lines {
    match line.words().list()[..] {
      ["fork", version, _, _, _, amount, kind] => {
        unaccounted.get_or_insert(kind, 0) += parse_amount(amount)
        tainted.add_all(model.lineage(version))
      }
      ["take", version, amount, _, quantity, kind, holder] => {
        unaccounted[kind] -= parse_amount(amount)
        expect model.held(version) == "held {version} {quantity} {kind} {holder}"
        expect 0 < parse_amount(amount) <= parse_amount(quantity)
        expect tainted.swap_remove(version)  // A second line for this stack would fail here.
      }
      ["spent", _, amount, kind, _] | ["lost", _, amount, kind, ..] =>
        unaccounted[kind] -= parse_amount(amount)
      else => {}
    }
  }

  expect unaccounted.all((_, amount) => amount == 0)
}

test "a recall adds up, takes only what's there, and is the same in any order of arrival" (
  seed: u64,
) {
  set_time_limit(120s)
  trial = tangled_trial(seed)
  reordered = deliver(trial.rng, trial.logs).ledger
  for query in all_recalls(trial.model) {
    lines = ask(trial.ledger, query)
    expect_harmless(lines, trial.model)
    expect ask(reordered, query).sorted() == lines.sorted()  // The forks are listed by arrival.
  }
}

// Reports the amount in a `take` line as seized, and returns the `lost` line that's then due.
fn seize(edit rng: random.Rng, edit ledger: Ledger, take_line: Str) -> Text {
  [_, version, amount, _, quantity, kind, holder] =
    take_line.words().list()[..] else panic("not a take line: {take_line}")
  world = worlds[rng.below(3)]
  serial = ledger.progress(world).last_serial + 1
  left = parse_amount(quantity) - parse_amount(amount)
  kept: Text = if left > 0 { "kept:{kind}:{left}:{holder}" } else { "" }
  line = "{world} SEIZE {serial} 1{rng.below(6)}:00 {version} > {kept}"
  expect send(edit ledger, line) == :ok("{serial} new")
  "lost {world}.{serial} {amount} {kind} seized"
}

fn without_totals(lines: [Text]) -> List<Text> {
  lines.filter(line => not line.starts_with("owes ")).sorted()
}

test "what staff seize as a recall tells them is never asked for again" (seed: u64) {
  set_time_limit(120s)
  var trial = tangled_trial(seed)
  for query in all_recalls(trial.model) {
    var ledger = copy trial.ledger, expected = without_totals(ask(trial.ledger, query))
    while expected.find_where(line => line.starts_with("take ")) is some(at) {
      expected[at] = seize(edit trial.rng, edit ledger, expected[at])
      expected.sort()
      expect without_totals(ask(ledger, query)) == expected
    }

    expect ask(ledger, "FORKS") == ask(trial.ledger, "FORKS")
    expect ask(ledger, "UNBALANCED") == ask(trial.ledger, "UNBALANCED")
  }
}

test "all that's seized from a fork is credited, so long as a copy stayed in play" (seed: u64) {
  set_time_limit(120s)
  var trial = tangled_trial(seed)
  for version in trial.model.versions() {
    stack = trial.model.output(version) else continue
    if not trial.model.deeds.any(deed => deed.verb != "SEIZE" and deed.inputs.has(version)) {
      continue
    }

    // Staff find another copy, at any time, and take some or all of it.
    var ledger = copy trial.ledger
    amount = stack.quantity - trial.rng.below(2) * (stack.quantity / 2)
    found = "take {version} {amount} of {stack.quantity} {stack.kind} {stack.holder}"
    credit = seize(edit trial.rng, edit ledger, found)
    expect ask(ledger, "RECALL").has(credit) and ask(ledger, "RECALL {version}").has(credit)
  }
}

test "a craft moves no debt, and what its holder got back can be paid off" (seed: u64) {
  set_time_limit(120s)
  var rng = random.new(seed)
  logs = play_craft(edit rng)
  craft = logs[0][0]
  var trial = deliver(rng, logs)
  copies = craft.inputs.filter_map(input => trial.model.output(input))
  lines = ask(trial.ledger, "RECALL")
  expect lines.filter(line => line.starts_with("owes ")) == owes_lines(copies)

  var ledger = copy trial.ledger, used_up = List<Output>()
  for line in lines {
    if line.starts_with("take ") { _ = seize(edit trial.rng, edit ledger, line) }
  }

  for kind in kinds {
    for holder in holders {
      quantity = units(held_by(copies, holder), kind) - units(held_by(craft.outputs, holder), kind)
      used_up.push(Output { version: "", kind, quantity: Int(quantity), holder })
    }
  }

  expect ask(ledger, "RECALL").filter(line => line.starts_with("owes ")) == owes_lines(used_up)
  expect_same_recalls(trial.ledger, trial.model)
}
