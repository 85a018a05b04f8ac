// Compares the collector with a slow model that's written from the spec's words. The model keeps
// only a list of the events, and uses none of the collector's code.
import random
import ./helpers { ask, record_as_old_data, send }
import ./ledger { Ledger }

const worlds: List<Text> = ["busan", "daegu", "seoul"]
const kinds: List<Text> = ["gold", "iron"]
const holders: List<Text> = ["hana", "jisoo", "minji"]

data Output { version: Text, kind: Text, quantity: Int, holder: Text }

data Deed { id: Text, time: Text, verb: Text, inputs: List<Text>, outputs: List<Output> }

fn Deed.stacks(self) -> Text {
  made = @outputs.map(each => "{each.version.cut('@').0}:{each.kind}:{each.quantity}:{each.holder}")
  (@inputs + [">"] + made).join(" ")
}

fn Deed.line(self) -> Text {
  (world, serial) = split_id(@id)
  "{world} {@verb} {serial} {@time} {@stacks()}"
}

// Serials are compared as numbers.
fn split_id(id: Str) -> (Text, Int) {
  (world, serial) = id.cut('.')
  (world, (serial else "").to_int() else panic("not an id: {id}"))
}

fn split_version(version: Str) -> (Text, (Text, Int)) {
  (item, id) = version.cut('@')
  (item, split_id(id else ""))
}

// ## A game that duplicates items

// Returns each world's log. Inputs are picked from all that was ever made, so many are used twice.
fn play(edit rng: random.Rng) -> List<List<Deed>> {
  var logs: List<List<Deed>> = [[], [], []], versions: List<Text> = ["ghost@seoul.1"]
  for _ in 0..17 {
    world = rng.below(3)
    serial = logs[world].size + 1
    id = "{worlds[world]}.{serial}"
    (verb, input_count, output_count) = [
      ("CREATE", 0, 3),
      ("MOVE", 1, 1),
      ("SPLIT", 1, 2),
      ("MERGE", 2, 1),
      ("CRAFT", 2, rng.below(4)),
      ("SEIZE", 1, rng.below(2)),
    ][rng.below(6)]

    inputs = List.filled_by(input_count, _ => versions[rng.below(versions.size)])
    var outputs = List<Output>()
    for item in ["a", "b", "c"][..output_count] {
      (kind, quantity) = (kinds[rng.below(5) / 4], 1 + rng.below(2))
      holder = holders[rng.below(holders.size)]
      outputs.push(Output { version: "{item}@{id}", kind, quantity, holder })
      versions.push("{item}@{id}")
    }

    time = "1{rng.below(6)}:00"
    logs[world].push(Deed { id, time, verb, inputs, outputs })
  }

  logs
}

// Returns the logs of a game that's hard to recall. It has wider splits and merges, quantities up
// to the largest, and a few inputs that are made later, so some events descend from themselves.
fn play_tangled(edit rng: random.Rng) -> List<List<Deed>> {
  var logs = play(edit rng)
  versions = logs.join([]).flat_map(deed => deed.inputs + deed.outputs.map(each => each.version))
  largest = [3, 9, Int.max_value()][rng.below(3)]
  for edit log in logs {
    for edit deed in log {
      if deed.verb is "MERGE" | "CRAFT" and rng.below(2) == 0 {
        deed.inputs.push(versions[rng.below(versions.size)])
      }

      if deed.verb == "SPLIT" {
        holder = holders[rng.below(holders.size)]
        deed.outputs.push(Output { ..deed.outputs[0], version: "c@{deed.id}", holder })
        rng.shuffle(edit deed.outputs)
      }

      for edit output in deed.outputs { output.quantity = largest / (1 + rng.below(3)) }
    }
  }

  logs
}

// Returns the logs of a game in which Busan crafts with copies of stacks that Seoul has used up.
// There are few kinds and holders, so that the inputs often compete for the change.
fn play_craft(edit rng: random.Rng) -> List<List<Deed>> {
  made = draw_outputs(edit rng, "seoul.1", 4)
  versions = made.map(output => output.version)
  inputs = List.filled_by(1 + rng.below(5), _ => versions[rng.below(versions.size)])
  count = rng.below(6)
  outputs = draw_outputs(edit rng, "busan.1", count)
  [
    [Deed { id: "busan.1", time: "12:00", verb: "CRAFT", inputs, outputs }],
    [],
    [
      Deed { id: "seoul.1", time: "10:00", verb: "CREATE", inputs: [], outputs: made },
      Deed { id: "seoul.2", time: "11:00", verb: "CRAFT", inputs: versions, outputs: [] },
    ],
  ]
}

fn draw_outputs(edit rng: random.Rng, id: Str, count: Int) -> List<Output> {
  var outputs = List.filled_by(count, number => Output {
    version: "i{number}@{id}",
    kind: kinds[rng.below(4) / 3],
    quantity: 1 + rng.below(4),
    holder: holders[rng.below(4) / 3],
  })

  rng.shuffle(edit outputs)
  outputs
}

// Returns what a restored world might send under an id that it has used. It's a copy of one of
// `deeds`, or differs from that in one way.
fn after_rollback(edit rng: random.Rng, id: Str, deeds: [Deed]) -> Deed {
  var deed = Deed { ..deeds[rng.below(deeds.size)], id }
  match rng.below(8) {
    0 => deed.time = "1{rng.below(6)}:00"
    1 => for edit input in deed.inputs { input = "{input.cut('.').0}.{1 + rng.below(3)}" }
    2 => for edit input in deed.inputs { input = input.replace("@seoul", "@busan") }
    3 => deed.inputs.reverse()
    4 => for edit output in deed.outputs { output.holder = holders[rng.below(holders.size)] }
    5 if not deed.inputs.is_empty() => deed.verb = "CRAFT"
    else => {}
  }

  deed
}

// ## The model

type Model {
  deeds: List<Deed> = [],
  rivals: List<Deed> = [],
  // How many deeds there were when each world last caught up.
  caught_up: List<Int> = [0, 0, 0],
  refusals: List<Text?> = [none, none, none],
}

fn Model.versions(self) -> List<Text> {
  Set.of(@deeds.flat_map(deed => deed.inputs + deed.outputs.map(output => output.version))).keys()
}

fn Model.output(self, version: Str) -> Output? {
  @deeds.flat_map(deed => deed.outputs).filter(output => output.version == version).pop()
}

fn Model.uses(self, version: Str) -> Int {
  @deeds.sum(deed => deed.inputs.count(input => input == version))
}

fn Model.fork(self, version: Str) -> Text? {
  count = @uses(version)
  if count < 2 { return none }
  output = @output(version) else return "fork {version} consumed {count} surplus unknown"
  "fork {version} consumed {count} surplus {(count - 1) * i128(output.quantity)} {output.kind}"
}

fn Model.gap(self, version: Str) -> Text? {
  if @output(version) is not none { return none }
  all_caught_up = @caught_up.all(count => @deeds[..count].any(deed => deed.inputs.has(version)))
  if all_caught_up { "missing {version}" } else { "pending {version}" }
}

fn Model.held(self, version: Str) -> Text? {
  output = try @output(version)
  if @uses(version) > 0 { return none }
  "held {version} {output.quantity} {output.kind} {output.holder}"
}

fn Model.findings(self, version: Str) -> List<Text> {
  [@fork(version), @gap(version), @held(version)].filter_map(line => line)
}

// Takes a deed under an id that's in use, and returns whether it's the very one that was recorded.
fn Model.take_again(edit self, deed: Deed) -> Bool {
  is_resend = (@deeds + @rivals).any(other => {
    other.id == deed.id and other.verb == deed.verb and other.stacks() == deed.stacks()
  })

  if not is_resend { @rivals.push(deed) }
  @deeds.any(other => other.line() == deed.line())
}

fn Deed.line_without_serials(self) -> Text {
  inputs = @inputs.map(input => Text(input.cut('.').0))
  Deed { ..self, id: "{split_id(@id).0}.0", inputs }.line()
}

fn Model.open_rivals(self) -> List<Text> {
  open = @rivals.filter(rival => {
    not @deeds.any(deed => deed.line_without_serials() == rival.line_without_serials())
  })

  var lines = List<Text>()
  for rival in open {
    lines.push("rival {rival.id} {rival.time} {rival.verb} {rival.stacks()}")
    others = @deeds + open.filter(other => other != rival)
    for input in Set.of(rival.inputs) {
      if others.any(other => other.inputs.has(input)) { lines.push("disputed {input}") }
    }
  }

  lines
}

// The fork that was consumed most recently comes last.
fn Model.forks(self) -> List<Text> {
  @versions()
    .sorted_by(
      each => (@deeds.find_last_where(deed => deed.inputs.has(each)) else 0, split_version(each))
    )
    .filter(each => @uses(each) >= 2)
}

// The gap that has been open for longest comes first.
fn Model.gaps(self) -> List<Text> {
  @versions()
    .sorted_by(
      each => (@deeds.find_where(deed => deed.inputs.has(each)) else 0, split_version(each))
    )
    .filter_map(each => @gap(each))
}

fn Model.progress(self, world: Size) -> List<Text> {
  serial = @deeds.count(deed => deed.id.starts_with("{worlds[world]}."))
  line = "world {worlds[world]} serial {serial} behind {@deeds.size - @caught_up[world]}"
  reason = @refusals[world] else return [line]
  [line, "refused {worlds[world]} {reason}"]
}

fn Model.imbalances(self, deed: Deed) -> List<Text> {
  if deed.verb is "CREATE" | "CRAFT" { return [] }
  consumed = deed.inputs.filter_map(input => @output(input))
  if consumed.size < deed.inputs.size { return ["unchecked {deed.id}"] }

  var lines = List<Text>()
  for kind in kinds {
    gain = units(deed.outputs, kind) - units(consumed, kind)
    if gain > 0 { lines.push("unbalanced {deed.id} gained {gain} {kind}") }
    if gain < 0 and deed.verb != "SEIZE" { lines.push("unbalanced {deed.id} lost {-gain} {kind}") }
  }

  lines.sorted()
}

fn units(outputs: [Output], kind: Str) -> Int {
  outputs.filter(output => output.kind == kind).sum(output => output.quantity)
}

// Returns a version and all that's made from it.
fn Model.lineage(self, version: Str) -> Set<Text> {
  var found = Set<Text>()
  found.add(version)
  for _ in @deeds {
    for deed in @deeds {
      if deed.inputs.any(input => found.has(input)) {
        for output in deed.outputs { found.add(output.version) }
      }
    }
  }

  found
}

// Whether one deed consumed an output of the other.
fn Deed.feeds(self, other: Deed) -> Bool { @outputs.any(each => other.inputs.has(each.version)) }

// Returns those of `deeds` that lead to `last`.
fn leading_to(last: Deed, deeds: [Deed]) -> List<Deed> {
  var found = List<Deed>()
  for _ in deeds {
    found = deeds.filter(deed => deed.feeds(last) or found.any(other => deed.feeds(other)))
  }

  found
}

// The earliest deed comes next, after only those that lead to it, which go by the same rule.
fn listed(deeds: [Deed]) -> List<Deed> {
  earliest = deeds.min_by(deed => (deed.time[..], split_id(deed.id))) else return []
  moved_up = leading_to(earliest, deeds)
  rest = deeds.filter(deed => deed != earliest and not moved_up.has(deed))
  listed(moved_up) + [earliest] + listed(rest)
}

fn Model.describe(self, deed: Deed) -> List<Text> {
  heading: List<Text> = ["event {deed.id} {deed.time} {deed.verb} {deed.stacks()}"]
  heading + @imbalances(deed)
}

fn Model.unbalanced(self) -> List<Text> {
  @deeds
    .filter(deed => not @imbalances(deed).is_empty())
    .sorted_by(deed => split_id(deed.id))
    .flat_map(deed => @describe(deed))
}

fn Model.history(self, item: Str) -> List<Text> {
  versions = @versions().filter(each => each.starts_with("{item}@"))
  if versions.is_empty() { return ["ERR unknown"] }
  deeds = @deeds.filter(deed => {
    deed.inputs.any(input => versions.has(input))
      or deed.outputs.any(output => versions.has(output.version))
  })

  listed(deeds).flat_map(deed => @describe(deed))
    + versions.sorted_by(each => split_version(each)).flat_map(each => @findings(each))
}

// `later` is the version and all that's made from it.
fn Model.trace(self, version: Str, later: Set<Text>) -> List<Text> {
  var lines = @findings(version)
  for deed in listed(@deeds.filter(deed => deed.inputs.any(input => later.has(input)))) {
    lines.append(@describe(deed))
    for output in deed.outputs { lines.append(@findings(output.version)) }
  }

  lines
}

// The time of a fork's second-earliest use.
fn Model.fork_time(self, fork: Str) -> Text {
  times = @deeds.flat_map(deed => List.filled(deed.inputs.count(input => input == fork), deed.time))
  times.sorted()[1]
}

// The earliest fork comes next, after only those that it descends from, which go by the same rule.
fn Model.listed_forks(self, forks: [Text]) -> List<Text> {
  earliest = forks.min_by(fork => (@fork_time(fork), split_version(fork))) else return []
  moved_up = forks.filter(fork => fork != earliest and @lineage(fork).has(earliest))
  rest = forks.filter(fork => fork != earliest and not moved_up.has(fork))
  @listed_forks(moved_up) + [earliest] + @listed_forks(rest)
}

fn Model.gains(self, deed: Deed, kind: Str) -> List<Text> {
  @imbalances(deed).filter(line => line.contains(" gained ") and line.ends_with(" {kind}"))
}

// `earlier` is the version and all that it's made from.
fn Model.origin(self, version: Str, earlier: [Text]) -> List<Text> {
  deeds = @deeds.filter(deed => deed.outputs.any(output => earlier.has(output.version)))
  versions = Set.of(listed(deeds).flat_map(deed => deed.inputs) + [Text(version)]).keys()
  forks = @listed_forks(earlier.filter(each => @uses(each) >= 2))
  gains = deeds
    .sorted_by(deed => split_id(deed.id))
    .flat_map(deed => kinds.flat_map(kind => @gains(deed, kind)))
  forks.filter_map(each => @fork(each)) + versions.filter_map(each => @gap(each)) + gains
}

// ## The model's recall
// `recalled` is the forks that are being recalled.

fn Model.is_first_use(self, deed: Deed, place: Size) -> Bool {
  uses = @deeds.filter(other => other.inputs.has(deed.inputs[place]))
  in_play = uses.filter(other => other.verb != "SEIZE")
  candidates = if in_play.is_empty() { uses } else { in_play }
  if not candidates.has(deed) { return false }
  for other in candidates {
    for other_place, input in other.inputs {
      is_earlier =
        (other.time, split_id(other.id), other_place) < (deed.time, split_id(deed.id), place)
      if input == deed.inputs[place] and is_earlier { return false }
    }
  }

  true
}

fn Model.descends_from_itself(self, deed: Deed) -> Bool {
  deed.outputs.any(output => @lineage(output.version).has_any(Set.of(deed.inputs)))
}

// Each input that brings something, with that amount as its quantity.
fn Model.brought(self, recalled: [Text], deed: Deed) -> List<Output> {
  var found = List<Output>()
  for place, input in deed.inputs {
    output = @output(input) else continue
    if @is_first_use(deed, place) {
      found.push(Output { ..output, quantity: @share(recalled, output) })
    } else if recalled.has(input) {
      found.push(output)
    }
  }

  found.filter(each => each.quantity > 0)
}

fn exact_units(outputs: [Output], kind: Str) -> i128 {
  outputs.filter(output => output.kind == kind).sum(output => i128(output.quantity))
}

fn held_by(outputs: [Output], holder: Str) -> List<Output> {
  outputs.filter(output => output.holder == holder)
}

fn Model.removed(self, deed: Deed, kind: Str) -> i128 {
  if deed.verb != "SEIZE" { return 0 }
  input = @output(deed.inputs[0]) else return 0
  if input.kind == kind { max(0, input.quantity - exact_units(deed.outputs, kind)) } else { 0 }
}

fn Model.share(self, recalled: [Text], output: Output) -> Int {
  deed = @deeds.first_where(each => each.outputs.has(output)) else panic("a deed made it")
  if @descends_from_itself(deed) { return 0 }
  var brought = @brought(recalled, deed).filter(each => each.kind == output.kind)
  var by_size = deed.outputs.sorted_by(each => -each.quantity)
  if deed.verb == "CRAFT" {
    brought = held_by(brought, output.holder)
    by_size = held_by(by_size, output.holder)
  }

  kept = by_size.filter(each => brought.any(input => input.holder == each.holder))
  queue = kept + by_size.filter(each => not kept.has(each))
  ahead = queue[..queue.find(output) else panic("it's one of the outputs")]
  left = exact_units(brought, output.kind)
    - @removed(deed, output.kind)
    - exact_units(ahead, output.kind)
  Int(max(0, min(left, output.quantity)))
}

fn Model.lost(self, recalled: [Text], deed: Deed, kind: Str) -> i128 {
  brought = exact_units(@brought(recalled, deed), kind)
  if @descends_from_itself(deed) { return brought }
  if deed.verb == "SEIZE" { return min(brought, @removed(deed, kind)) }
  if deed.verb == "CRAFT" { 0 } else { max(0, brought - exact_units(deed.outputs, kind)) }
}

// Each input of a craft, with what didn't fit in its holder's change as its quantity.
fn Model.spent(self, recalled: [Text], deed: Deed) -> List<Output> {
  queue = @brought(recalled, deed).sorted_by(each => split_version(each.version))
  List.filled_by(queue.size, place => {
    input = queue[place]
    room = exact_units(held_by(deed.outputs, input.holder), input.kind)
      - exact_units(held_by(queue[..place], input.holder), input.kind)
    Output { ..input, quantity: Int(max(0, input.quantity - max(0, room))) }
  })
}

fn Model.recall(self, recalled: [Text]) -> List<Text> {
  crafted = @deeds
    .filter(deed => deed.verb == "CRAFT" and not @descends_from_itself(deed))
    .flat_map(deed => @spent(recalled, deed))
  var charged = copy crafted, takes = List<Text>(), spends = List<Text>(), losses = List<Text>()
  for version in @versions().sorted_by(each => split_version(each)) {
    output = @output(version) else continue
    share = if @uses(version) == 0 { @share(recalled, output) } else { 0 }
    if share > 0 {
      takes.push("take {version} {share} of {output.quantity} {output.kind} {output.holder}")
      charged.push(Output { ..output, quantity: share })
    }

    spent = exact_units(crafted.filter(each => each.version == version), output.kind)
    if spent > 0 {
      spends.push("spent {version} {spent} {output.kind} {output.holder}")
    }
  }

  for deed in @deeds.sorted_by(each => split_id(each.id)) {
    for kind in kinds {
      lost = @lost(recalled, deed, kind)
      ending = if deed.verb == "SEIZE" { " seized" } else { "" }
      if lost > 0 { losses.push("lost {deed.id} {lost} {kind}{ending}") }
    }
  }

  forks = recalled.flat_map(fork => [@fork(fork), @gap(fork)].filter_map(line => line))
  forks + owes_lines(charged) + takes + spends + losses
}

fn owes_lines(charged: [Output]) -> List<Text> {
  kinds.flat_map(kind => {
    holders
      .map(holder => (holder, exact_units(charged.filter(each => each.holder == holder), kind)))
      .filter(((_, amount)) => amount > 0)
      .sorted_by(((_, amount)) => -amount)
      .map(((holder, amount)) => "owes {holder} {amount} {kind}")
  })
}

// ## Comparing them

// An event's imbalances may come in any order, so this sorts each run of them.
fn answer(ledger: Ledger, query: Str) -> List<Text> {
  runs = ask(ledger, query).chunks_by(line => line.starts_with("unbalanced ")).list()
  runs.flat_map(run => if run[0].starts_with("unbalanced ") { run.sorted() } else { copy run })
}

fn expect_same_lists(ledger: Ledger, model: Model) {
  expect answer(ledger, "FORKS")
    == model.forks().filter_map(each => model.fork(each)) + model.open_rivals()
  expect answer(ledger, "GAPS") == model.gaps()
  expect answer(ledger, "UNBALANCED") == model.unbalanced()
  expect answer(ledger, "WORLDS")
    == List.filled_by(worlds.size, world => model.progress(world)).join([])
}

fn expect_same_traces(ledger: Ledger, model: Model) {
  lineages = Map.of(model.versions(), version => (version, model.lineage(version)))
  for version, later in lineages {
    expect answer(ledger, "TRACE {version}") == model.trace(version, later)

    origin = ask(ledger, "ORIGIN {version}")
    earlier = lineages.keys().filter(each => lineages[each].has(version))
    expect origin == model.origin(version, earlier)

    // No fork is listed before one that it descends from.
    forks = origin.filter_map(line => line.strip_prefix("fork ")).map(rest => Text(rest.cut(' ').0))
    for at, fork in forks {
      expect not forks[..at].any(other => lineages[fork].has(other))
    }
  }
}

fn expect_same_recalls(ledger: Ledger, model: Model) {
  expect ask(ledger, "RECALL") == model.recall(model.forks())
  for version in model.versions() {
    expected = if model.uses(version) >= 2 { model.recall([version]) } else { ["ERR unforked"] }
    expect ask(ledger, "RECALL {version}") == expected
  }
}

// Sends a world's next deed. One that looks ahead in its own world has to be refused, and is then
// recorded after all, since older data can have it.
fn send_next(edit ledger: Ledger, deed: Deed) {
  (world, serial) = split_id(deed.id)
  makers = deed.inputs.map(input => split_version(input).1)
  reply = send(edit ledger, deed.line())
  if makers.all(maker => maker.0 != world or maker.1 < serial) {
    expect reply == :ok("{serial} new")
  } else {
    expect reply == :refused("malformed")
    record_as_old_data(edit ledger, deed.line())
  }
}

test "the collector agrees with the model, however the worlds lag, resend and roll back" (
  seed: u64,
) {
  set_time_limit(120s)
  var rng = random.new(seed), ledger = Ledger.new(), model = Model {}, sent = [0, 0, 0]
  logs = play(edit rng)
  for _ in 0..60 {
    world = rng.below(3)
    if rng.below(4) == 0 {
      line = "{worlds[world]} CAUGHTUP {model.deeds.size} {sent[world]}"
      expect send(edit ledger, line) == :ok("caughtup")
      model.caught_up[world] = model.deeds.size
    } else if rng.below(4) == 0 and sent[world] > 0 {
      at = rng.below(sent[world])
      expect send(edit ledger, logs[world][at].line()) == :ok("{at + 1} resent")
    } else if rng.below(2) == 0 and sent[world] > 0 {
      serial = 1 + rng.below(sent[world])
      like = if rng.below(4) == 0 { logs.join([]) } else { logs[world] + model.rivals }
      deed = after_rollback(edit rng, "{worlds[world]}.{serial}", like)
      reply = send(edit ledger, deed.line())
      if model.take_again(deed) {
        expect reply == :ok("{serial} resent")
      } else {
        expect reply == :refused("conflict {serial}")
        model.refusals[world] = "conflict {serial}"
      }
    } else if logs[world].get(sent[world]) is some(deed) {
      sent[world] += 1
      send_next(edit ledger, deed)
      model.deeds.push(deed)
      model.refusals[world] = none
    }

    expect_same_lists(ledger, model)
  }

  expect_same_traces(ledger, model)
  expect_same_recalls(ledger, model)
  for item in ["a", "b", "c", "ghost"] {
    expect answer(ledger, "HISTORY {item}") == model.history(item)
  }
}

// Sends all of the logs, with the worlds taking turns at random.
fn deliver(edit rng: random.Rng, take logs: List<List<Deed>>) -> (Ledger, Model) {
  var ledger = Ledger.new(), model = Model {}
  while logs.any(log => not log.is_empty()) {
    world = rng.below(3)
    if logs[world].is_empty() { continue }
    deed = logs[world].remove(0)
    send_next(edit ledger, deed)
    model.deeds.push(deed)
  }

  (ledger, model)
}

test "recalls agree with the model, even with cycles and the largest quantities" (seed: u64) {
  set_time_limit(120s)
  var rng = random.new(seed)
  logs = play_tangled(edit rng)
  (ledger, model) = deliver(edit rng, logs)
  expect_same_recalls(ledger, model)
}

fn parse_amount(digits: Str) -> i128 {
  var amount: i128 = 0
  for digit in digits.bytes { amount = amount * 10 + (digit - '0') }
  amount
}

// This reads the answer as staff would, and knows nothing of the rules for shares.
fn expect_harmless(lines: [Text], model: Model) {
  var unaccounted = Map<Text, i128>(), tainted = Set<Text>()
  for line in lines {
    match line.words().list()[..] {
      ["fork", version, _, _, _, amount, kind] => {
        unaccounted.get_or_insert(kind, 0) += parse_amount(amount)
        tainted.add_all(model.lineage(version))
      }
      ["take", version, amount, _, quantity, kind, holder] => {
        unaccounted[kind] -= parse_amount(amount)
        expect model.held(version) == "held {version} {quantity} {kind} {holder}"
        expect 0 < parse_amount(amount) <= parse_amount(quantity)
        expect tainted.swap_remove(version)  // A second line for this stack would fail here.
      }
      ["spent", _, amount, kind, _] | ["lost", _, amount, kind, ..] =>
        unaccounted[kind] -= parse_amount(amount)
      else => {}
    }
  }

  expect unaccounted.all((_, amount) => amount == 0)
}

test "a recall adds up, takes only what's there, and is the same in any order of arrival" (
  seed: u64,
) {
  set_time_limit(120s)
  var rng = random.new(seed)
  logs = play_tangled(edit rng)
  (ledger, model) = deliver(edit rng, logs)
  (reordered, _) = deliver(edit rng, logs)
  for query in model.forks().map(fork => "RECALL {fork}") + ["RECALL"] {
    lines = ask(ledger, query)
    expect_harmless(lines, model)
    expect ask(reordered, query).sorted() == lines.sorted()  // The forks are listed by arrival.
  }
}

// Reports the amount in a `take` line as seized, and returns the `lost` line that's then due.
fn seize(edit rng: random.Rng, edit ledger: Ledger, take_line: Str) -> Text {
  [_, version, amount, _, quantity, kind, holder] =
    take_line.words().list()[..] else panic("not a take line: {take_line}")
  world = worlds[rng.below(3)]
  serial = ledger.progress(world).last_serial + 1
  left = parse_amount(quantity) - parse_amount(amount)
  kept: Text = if left > 0 { "kept:{kind}:{left}:{holder}" } else { "" }
  line = "{world} SEIZE {serial} 1{rng.below(6)}:00 {version} > {kept}"
  expect send(edit ledger, line) == :ok("{serial} new")
  "lost {world}.{serial} {amount} {kind} seized"
}

fn without_totals(lines: [Text]) -> List<Text> {
  lines.filter(line => not line.starts_with("owes ")).sorted()
}

test "what staff seize as a recall tells them is never asked for again" (seed: u64) {
  set_time_limit(120s)
  var rng = random.new(seed)
  logs = play_tangled(edit rng)
  (delivered, model) = deliver(edit rng, logs)
  for query in model.forks().map(fork => "RECALL {fork}") + ["RECALL"] {
    var ledger = copy delivered, expected = without_totals(ask(delivered, query))
    while expected.find_where(line => line.starts_with("take ")) is some(at) {
      expected[at] = seize(edit rng, edit ledger, expected[at])
      expected.sort()
      expect without_totals(ask(ledger, query)) == expected
    }

    expect ask(ledger, "FORKS") == ask(delivered, "FORKS")
    expect ask(ledger, "UNBALANCED") == ask(delivered, "UNBALANCED")
  }
}

test "all that's seized from a fork is credited, so long as a copy stayed in play" (seed: u64) {
  set_time_limit(120s)
  var rng = random.new(seed)
  logs = play_tangled(edit rng)
  (delivered, model) = deliver(edit rng, logs)
  for version in model.versions() {
    stack = model.output(version) else continue
    if not model.deeds.any(deed => deed.verb != "SEIZE" and deed.inputs.has(version)) { continue }

    // Staff find another copy, at any time, and take some or all of it.
    var ledger = copy delivered
    amount = stack.quantity - rng.below(2) * (stack.quantity / 2)
    found = "take {version} {amount} of {stack.quantity} {stack.kind} {stack.holder}"
    credit = seize(edit rng, edit ledger, found)
    expect ask(ledger, "RECALL").has(credit) and ask(ledger, "RECALL {version}").has(credit)
  }
}

test "a craft moves no debt, and what its holder got back can be paid off" (seed: u64) {
  set_time_limit(120s)
  var rng = random.new(seed)
  logs = play_craft(edit rng)
  craft = logs[0][0]
  (delivered, model) = deliver(edit rng, logs)
  copies = craft.inputs.filter_map(input => model.output(input))
  lines = ask(delivered, "RECALL")
  expect lines.filter(line => line.starts_with("owes ")) == owes_lines(copies)

  var ledger = copy delivered, used_up = List<Output>()
  for line in lines {
    if line.starts_with("take ") { _ = seize(edit rng, edit ledger, line) }
  }

  for kind in kinds {
    for holder in holders {
      quantity = units(held_by(copies, holder), kind) - units(held_by(craft.outputs, holder), kind)
      used_up.push(Output { version: "", kind, quantity, holder })
    }
  }

  expect ask(ledger, "RECALL").filter(line => line.starts_with("owes ")) == owes_lines(used_up)
  expect_same_recalls(delivered, model)
}
