// Compares the collector with a slow model that's written from the spec's words. The model keeps
// only a list of the events, and uses none of the collector's code.
import random
import ./helpers { ask, send }
import ./ledger { Ledger }

const worlds: List<Text> = ["busan", "daegu", "seoul"]
const kinds: List<Text> = ["gold", "iron"]
const holders: List<Text> = ["hana", "jisoo", "minji"]

data Output { version: Text, kind: Text, quantity: Int, holder: Text }

data Deed { id: Text, time: Text, verb: Text, inputs: List<Text>, outputs: List<Output> }

fn Deed.stacks(self) -> Text {
  made = @outputs.map(each => "{each.version.cut('@').0}:{each.kind}:{each.quantity}:{each.holder}")
  (@inputs + [">"] + made).join(" ")
}

fn Deed.line(self) -> Text {
  (world, serial) = split_id(@id)
  "{world} {@verb} {serial} {@time} {@stacks()}"
}

// Serials are compared as numbers.
fn split_id(id: Str) -> (Text, Int) {
  (world, serial) = id.cut('.')
  (world, (serial else "").to_int() else panic("not an id: {id}"))
}

fn split_version(version: Str) -> (Text, (Text, Int)) {
  (item, id) = version.cut('@')
  (item, split_id(id else ""))
}

// ## A game that duplicates items

// Returns each world's log. Inputs are picked from all that was ever made, so many are used twice.
fn play(edit rng: random.Rng) -> List<List<Deed>> {
  var logs: List<List<Deed>> = [[], [], []], versions: List<Text> = ["ghost@seoul.1"]
  for _ in 0..14 {
    world = rng.below(3)
    serial = logs[world].size + 1
    id = "{worlds[world]}.{serial}"
    (verb, input_count, output_count) = [
      ("CREATE", 0, 3),
      ("MOVE", 1, 1),
      ("SPLIT", 1, 2),
      ("MERGE", 2, 1),
      ("CRAFT", 2, rng.below(2)),
    ][rng.below(5)]

    inputs = List.filled_by(input_count, _ => versions[rng.below(versions.size)])
    var outputs = List<Output>()
    for item in ["a", "b", "c"][..output_count] {
      (kind, quantity) = (kinds[rng.below(5) / 4], 1 + rng.below(2))
      holder = holders[rng.below(holders.size)]
      outputs.push(Output { version: "{item}@{id}", kind, quantity, holder })
      versions.push("{item}@{id}")
    }

    time = "1{rng.below(6)}:00"
    logs[world].push(Deed { id, time, verb, inputs, outputs })
  }

  logs
}

// Returns what a restored world might send under an id that it has used. It's a copy of one of
// `deeds`, or differs from that in one way.
fn after_rollback(edit rng: random.Rng, id: Str, deeds: [Deed]) -> Deed {
  var deed = Deed { ..deeds[rng.below(deeds.size)], id }
  match rng.below(8) {
    0 => deed.time = "1{rng.below(6)}:00"
    1 => for edit input in deed.inputs { input = "{input.cut('.').0}.{1 + rng.below(3)}" }
    2 => for edit input in deed.inputs { input = input.replace("@seoul", "@busan") }
    3 => deed.inputs.reverse()
    4 => for edit output in deed.outputs { output.holder = holders[rng.below(holders.size)] }
    5 if not deed.inputs.is_empty() => deed.verb = "CRAFT"
    else => {}
  }

  deed
}

// ## The model

type Model {
  deeds: List<Deed> = [],
  rivals: List<Deed> = [],
  // How many deeds there were when each world last caught up.
  caught_up: List<Int> = [0, 0, 0],
  refusals: List<Text?> = [none, none, none],
}

fn Model.versions(self) -> List<Text> {
  Set.of(@deeds.flat_map(deed => deed.inputs + deed.outputs.map(output => output.version))).keys()
}

fn Model.output(self, version: Str) -> Output? {
  @deeds.flat_map(deed => deed.outputs).filter(output => output.version == version).pop()
}

fn Model.uses(self, version: Str) -> Int {
  @deeds.sum(deed => deed.inputs.count(input => input == version))
}

fn Model.fork(self, version: Str) -> Text? {
  count = @uses(version)
  if count < 2 { return none }
  output = @output(version) else return "fork {version} consumed {count} surplus unknown"
  "fork {version} consumed {count} surplus {(count - 1) * output.quantity} {output.kind}"
}

fn Model.gap(self, version: Str) -> Text? {
  if @output(version) is not none { return none }
  all_caught_up = @caught_up.all(count => @deeds[..count].any(deed => deed.inputs.has(version)))
  if all_caught_up { "missing {version}" } else { "pending {version}" }
}

fn Model.held(self, version: Str) -> Text? {
  output = try @output(version)
  if @uses(version) > 0 { return none }
  "held {version} {output.quantity} {output.kind} {output.holder}"
}

fn Model.findings(self, version: Str) -> List<Text> {
  [@fork(version), @gap(version), @held(version)].filter_map(line => line)
}

// Takes a deed under an id that's in use, and returns whether it's the very one that was recorded.
fn Model.take_again(edit self, deed: Deed) -> Bool {
  is_resend = (@deeds + @rivals).any(other => {
    other.id == deed.id and other.verb == deed.verb and other.stacks() == deed.stacks()
  })

  if not is_resend { @rivals.push(deed) }
  @deeds.any(other => other.line() == deed.line())
}

fn Deed.line_without_serials(self) -> Text {
  inputs = @inputs.map(input => Text(input.cut('.').0))
  Deed { ..self, id: "{split_id(@id).0}.0", inputs }.line()
}

fn Model.open_rivals(self) -> List<Text> {
  open = @rivals.filter(rival => {
    not @deeds.any(deed => deed.line_without_serials() == rival.line_without_serials())
  })

  var lines = List<Text>()
  for rival in open {
    lines.push("rival {rival.id} {rival.time} {rival.verb} {rival.stacks()}")
    others = @deeds + open.filter(other => other != rival)
    for input in Set.of(rival.inputs) {
      if others.any(other => other.inputs.has(input)) { lines.push("disputed {input}") }
    }
  }

  lines
}

// The fork that was consumed most recently comes last.
fn Model.forks(self) -> List<Text> {
  @versions()
    .sorted_by(
      each => (@deeds.find_last_where(deed => deed.inputs.has(each)) else 0, split_version(each))
    )
    .filter_map(each => @fork(each))
}

// The gap that has been open for longest comes first.
fn Model.gaps(self) -> List<Text> {
  @versions()
    .sorted_by(
      each => (@deeds.find_where(deed => deed.inputs.has(each)) else 0, split_version(each))
    )
    .filter_map(each => @gap(each))
}

fn Model.progress(self, world: Size) -> List<Text> {
  serial = @deeds.count(deed => deed.id.starts_with("{worlds[world]}."))
  line = "world {worlds[world]} serial {serial} behind {@deeds.size - @caught_up[world]}"
  reason = @refusals[world] else return [line]
  [line, "refused {worlds[world]} {reason}"]
}

fn Model.imbalances(self, deed: Deed) -> List<Text> {
  if deed.verb is "CREATE" | "CRAFT" { return [] }
  consumed = deed.inputs.filter_map(input => @output(input))
  if consumed.size < deed.inputs.size { return ["unchecked {deed.id}"] }

  var lines = List<Text>()
  for kind in kinds {
    gain = units(deed.outputs, kind) - units(consumed, kind)
    if gain > 0 { lines.push("unbalanced {deed.id} gained {gain} {kind}") }
    if gain < 0 { lines.push("unbalanced {deed.id} lost {-gain} {kind}") }
  }

  lines.sorted()
}

fn units(outputs: [Output], kind: Str) -> Int {
  outputs.filter(output => output.kind == kind).sum(output => output.quantity)
}

// Returns a version and all that's made from it.
fn Model.lineage(self, version: Str) -> Set<Text> {
  var found = Set<Text>()
  found.add(version)
  for _ in @deeds {
    for deed in @deeds {
      if deed.inputs.any(input => found.has(input)) {
        for output in deed.outputs { found.add(output.version) }
      }
    }
  }

  found
}

// Whether one deed consumed an output of the other.
fn Deed.feeds(self, other: Deed) -> Bool { @outputs.any(each => other.inputs.has(each.version)) }

// Returns those of `deeds` that lead to `last`.
fn leading_to(last: Deed, deeds: [Deed]) -> List<Deed> {
  var found = List<Deed>()
  for _ in deeds {
    found = deeds.filter(deed => deed.feeds(last) or found.any(other => deed.feeds(other)))
  }

  found
}

// The earliest deed comes next, after only those that lead to it, which go by the same rule.
fn listed(deeds: [Deed]) -> List<Deed> {
  earliest = deeds.min_by(deed => (deed.time[..], split_id(deed.id))) else return []
  moved_up = leading_to(earliest, deeds)
  rest = deeds.filter(deed => deed != earliest and not moved_up.has(deed))
  listed(moved_up) + [earliest] + listed(rest)
}

fn Model.describe(self, deed: Deed) -> List<Text> {
  heading: List<Text> = ["event {deed.id} {deed.time} {deed.verb} {deed.stacks()}"]
  heading + @imbalances(deed)
}

fn Model.unbalanced(self) -> List<Text> {
  @deeds
    .filter(deed => not @imbalances(deed).is_empty())
    .sorted_by(deed => split_id(deed.id))
    .flat_map(deed => @describe(deed))
}

fn Model.history(self, item: Str) -> List<Text> {
  versions = @versions().filter(each => each.starts_with("{item}@"))
  if versions.is_empty() { return ["ERR unknown"] }
  deeds = @deeds.filter(deed => {
    deed.inputs.any(input => versions.has(input))
      or deed.outputs.any(output => versions.has(output.version))
  })

  listed(deeds).flat_map(deed => @describe(deed))
    + versions.sorted_by(each => split_version(each)).flat_map(each => @findings(each))
}

// `later` is the version and all that's made from it.
fn Model.trace(self, version: Str, later: Set<Text>) -> List<Text> {
  var lines = @findings(version)
  for deed in listed(@deeds.filter(deed => deed.inputs.any(input => later.has(input)))) {
    lines.append(@describe(deed))
    for output in deed.outputs { lines.append(@findings(output.version)) }
  }

  lines
}

// The time of a fork's second-earliest use.
fn Model.fork_time(self, fork: Str) -> Text {
  times = @deeds.flat_map(deed => List.filled(deed.inputs.count(input => input == fork), deed.time))
  times.sorted()[1]
}

// The earliest fork comes next, after only those that it descends from, which go by the same rule.
fn Model.listed_forks(self, forks: [Text]) -> List<Text> {
  earliest = forks.min_by(fork => (@fork_time(fork), split_version(fork))) else return []
  moved_up = forks.filter(fork => fork != earliest and @lineage(fork).has(earliest))
  rest = forks.filter(fork => fork != earliest and not moved_up.has(fork))
  @listed_forks(moved_up) + [earliest] + @listed_forks(rest)
}

// `earlier` is the version and all that it's made from.
fn Model.origin(self, version: Str, earlier: [Text]) -> List<Text> {
  deeds = @deeds.filter(deed => deed.outputs.any(output => earlier.has(output.version)))
  versions = Set.of(listed(deeds).flat_map(deed => deed.inputs) + [Text(version)]).keys()
  forks = @listed_forks(earlier.filter(each => @uses(each) >= 2))
  forks.filter_map(each => @fork(each)) + versions.filter_map(each => @gap(each))
}

// ## Comparing them

// An event's imbalances may come in any order, so this sorts each run of them.
fn answer(ledger: Ledger, query: Str) -> List<Text> {
  runs = ask(ledger, query).chunks_by(line => line.starts_with("unbalanced ")).list()
  runs.flat_map(run => if run[0].starts_with("unbalanced ") { run.sorted() } else { copy run })
}

fn expect_same_lists(ledger: Ledger, model: Model) {
  expect answer(ledger, "FORKS") == model.forks() + model.open_rivals()
  expect answer(ledger, "GAPS") == model.gaps()
  expect answer(ledger, "UNBALANCED") == model.unbalanced()
  expect answer(ledger, "WORLDS")
    == List.filled_by(worlds.size, world => model.progress(world)).join([])
}

fn expect_same_traces(ledger: Ledger, model: Model) {
  lineages = Map.of(model.versions(), version => (version, model.lineage(version)))
  for version, later in lineages {
    expect answer(ledger, "TRACE {version}") == model.trace(version, later)

    origin = answer(ledger, "ORIGIN {version}")
    earlier = lineages.keys().filter(each => lineages[each].has(version))
    expect origin == model.origin(version, earlier)

    // No fork is listed before one that it descends from.
    forks = origin.filter_map(line => line.strip_prefix("fork ")).map(rest => Text(rest.cut(' ').0))
    for at, fork in forks {
      expect not forks[..at].any(other => lineages[fork].has(other))
    }
  }
}

test "the collector agrees with the model, however the worlds lag, resend and roll back" (
  seed: u64,
) {
  set_time_limit(120s)
  var rng = random.new(seed), ledger = Ledger.new(), model = Model {}, sent = [0, 0, 0]
  logs = play(edit rng)
  for _ in 0..60 {
    world = rng.below(3)
    if rng.below(4) == 0 {
      line = "{worlds[world]} CAUGHTUP {model.deeds.size} {sent[world]}"
      expect send(edit ledger, line) == :ok("caughtup")
      model.caught_up[world] = model.deeds.size
    } else if rng.below(4) == 0 and sent[world] > 0 {
      at = rng.below(sent[world])
      expect send(edit ledger, logs[world][at].line()) == :ok("{at + 1} resent")
    } else if rng.below(2) == 0 and sent[world] > 0 {
      serial = 1 + rng.below(sent[world])
      like = if rng.below(4) == 0 { logs.join([]) } else { logs[world] + model.rivals }
      deed = after_rollback(edit rng, "{worlds[world]}.{serial}", like)
      reply = send(edit ledger, deed.line())
      if model.take_again(deed) {
        expect reply == :ok("{serial} resent")
      } else {
        expect reply == :refused("conflict {serial}")
        model.refusals[world] = "conflict {serial}"
      }
    } else if logs[world].get(sent[world]) is some(deed) {
      sent[world] += 1
      expect send(edit ledger, deed.line()) == :ok("{sent[world]} new")
      model.deeds.push(deed)
      model.refusals[world] = none
    }

    expect_same_lists(ledger, model)
  }

  expect_same_traces(ledger, model)
  for item in ["a", "b", "c", "ghost"] {
    expect answer(ledger, "HISTORY {item}") == model.history(item)
  }
}
