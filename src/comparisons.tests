// Plays random games on both the collector and the model, and compares their answers.
import random
import ./games { after_rollback, Deed, play, play_tangled, split_id, split_version, worlds }
import ./helpers { ask, record_as_old_data, send }
import ./ledger { Ledger }
import ./model { Model }

// ## Playing a game on both

// A game that both have been told all of. `rng` is for a test's further choices.
pub data Trial { logs: List<List<Deed>>, ledger: Ledger, model: Model, rng: random.Rng }

// Sends all of the logs, with the worlds taking turns at random.
pub fn deliver(take rng: random.Rng, logs: [List<Deed>]) -> Trial {
  var ledger = Ledger.new(), model = Model {}, unsent = copy logs
  while unsent.any(log => not log.is_empty()) {
    world = rng.below(3)
    if unsent[world].is_empty() { continue }
    deed = unsent[world].remove(0)
    send_next(edit ledger, deed)
    model.deeds.push(deed)
  }

  Trial { logs, ledger, model, rng }
}

pub fn tangled_trial(seed: u64) -> Trial {
  var rng = random.new(seed)
  logs = play_tangled(edit rng)
  deliver(rng, logs)
}

// Sends a world's next deed. One that looks ahead in its own world has to be refused, and is then
// recorded after all, since older data can have it.
fn send_next(edit ledger: Ledger, deed: Deed) {
  (world, serial) = split_id(deed.id)
  makers = deed.inputs.map(input => split_version(input).1)
  reply = send(edit ledger, deed.line())
  if makers.all(maker => maker.0 != world or maker.1 < serial) {
    expect reply == :ok("{serial} new")
  } else {
    expect reply == :refused("malformed")
    record_as_old_data(edit ledger, deed.line())
  }
}

// ## Comparing their answers

// An event's imbalances may come in any order, so this sorts each run of them.
fn answer(ledger: Ledger, query: Str) -> List<Text> {
  runs = ask(ledger, query).chunks_by(line => line.starts_with("unbalanced ")).list()
  runs.flat_map(run => if run[0].starts_with("unbalanced ") { run.sorted() } else { copy run })
}

fn expect_same_lists(ledger: Ledger, model: Model) {
  expect answer(ledger, "FORKS")
    == model.forks().filter_map(each => model.fork(each)) + model.open_rivals()
  expect answer(ledger, "GAPS") == model.gaps()
  expect answer(ledger, "UNBALANCED") == model.unbalanced()
  expect answer(ledger, "WORLDS")
    == List.filled_by(worlds.size, world => model.progress(world)).join([])
}

fn expect_same_traces(ledger: Ledger, model: Model) {
  lineages = Map.of(model.versions(), version => (version, model.lineage(version)))
  for version, later in lineages {
    expect answer(ledger, "TRACE {version}") == model.trace(version, later)

    origin = ask(ledger, "ORIGIN {version}")
    earlier = lineages.keys().filter(each => lineages[each].has(version))
    expect origin == model.origin(version, earlier)

    // No fork is listed before one that it descends from.
    forks = origin.filter_map(line => line.strip_prefix("fork ")).map(rest => Text(rest.cut(' ').0))
    for at, fork in forks {
      expect not forks[..at].any(other => lineages[fork].has(other))
    }
  }
}

pub fn expect_same_recalls(ledger: Ledger, model: Model) {
  expect ask(ledger, "RECALL") == model.recall(model.forks())
  for version in model.versions() {
    expected = if model.uses(version) >= 2 { model.recall([version]) } else { ["ERR unforked"] }
    expect ask(ledger, "RECALL {version}") == expected
  }
}

test "the collector agrees with the model, however the worlds lag, resend and roll back" (
  seed: u64,
) {
  set_time_limit(120s)
  var rng = random.new(seed), ledger = Ledger.new(), model = Model {}, sent = [0, 0, 0]
  logs = play(edit rng)
  for _ in 0..60 {
    world = rng.below(3)
    if rng.below(4) == 0 {
      line = "{worlds[world]} CAUGHTUP {model.deeds.size} {sent[world]}"
      expect send(edit ledger, line) == :ok("caughtup")
      model.caught_up[world] = model.deeds.size
    } else if rng.below(4) == 0 and sent[world] > 0 {
      at = rng.below(sent[world])
      expect send(edit ledger, logs[world][at].line()) == :ok("{at + 1} resent")
    } else if rng.below(2) == 0 and sent[world] > 0 {
      serial = 1 + rng.below(sent[world])
      like = if rng.below(4) == 0 { logs.join([]) } else { logs[world] + model.rivals }
      deed = after_rollback(edit rng, "{worlds[world]}.{serial}", like)
      reply = send(edit ledger, deed.line())
      if model.take_again(deed) {
        expect reply == :ok("{serial} resent")
      } else {
        expect reply == :refused("conflict {serial}")
        model.refusals[world] = "conflict {serial}"
      }
    } else if logs[world].get(sent[world]) is some(deed) {
      sent[world] += 1
      send_next(edit ledger, deed)
      model.deeds.push(deed)
      model.refusals[world] = none
    }

    expect_same_lists(ledger, model)
  }

  expect_same_traces(ledger, model)
  expect_same_recalls(ledger, model)
  for item in ["a", "b", "c", "ghost"] {
    expect answer(ledger, "HISTORY {item}") == model.history(item)
  }
}

test "recalls agree with the model, even with cycles and the largest quantities" (seed: u64) {
  set_time_limit(120s)
  trial = tangled_trial(seed)
  expect_same_recalls(trial.ledger, trial.model)
}
