// A slow model of the collector, written from the spec's words. It keeps only a list of the events,
// and uses none of the collector's code.
import ./games { Deed, holders, kinds, Output, split_id, split_version, worlds }

pub data Model {
  deeds: List<Deed> = [],
  rivals: List<Deed> = [],
  // How many deeds there were when each world last caught up.
  caught_up: List<Int> = [0, 0, 0],
  refusals: List<Text?> = [none, none, none],
}

pub fn Model.versions(self) -> List<Text> {
  Set.of(@deeds.flat_map(deed => deed.inputs + deed.outputs.map(output => output.version))).keys()
}

pub fn Model.output(self, version: Str) -> Output? {
  @deeds.flat_map(deed => deed.outputs).filter(output => output.version == version).pop()
}

pub fn Model.uses(self, version: Str) -> Int {
  @deeds.sum(deed => deed.inputs.count(input => input == version))
}

pub fn Model.fork(self, version: Str) -> Text? {
  count = @uses(version)
  if count < 2 { return none }
  output = @output(version) else return "fork {version} consumed {count} surplus unknown"
  "fork {version} consumed {count} surplus {(count - 1) * i128(output.quantity)} {output.kind}"
}

fn Model.gap(self, version: Str) -> Text? {
  if @output(version) is not none { return none }
  all_caught_up = @caught_up.all(count => @deeds[..count].any(deed => deed.inputs.has(version)))
  if all_caught_up { "missing {version}" } else { "pending {version}" }
}

pub fn Model.held(self, version: Str) -> Text? {
  output = try @output(version)
  if @uses(version) > 0 { return none }
  "held {version} {output.quantity} {output.kind} {output.holder}"
}

fn Model.findings(self, version: Str) -> List<Text> {
  [@fork(version), @gap(version), @held(version)].filter_map(line => line)
}

// Takes a deed under an id that's in use, and returns whether it's the very one that was recorded.
pub fn Model.take_again(edit self, deed: Deed) -> Bool {
  is_resend = (@deeds + @rivals).any(other => {
    other.id == deed.id and other.verb == deed.verb and other.stacks() == deed.stacks()
  })

  if not is_resend { @rivals.push(deed) }
  @deeds.any(other => other.line() == deed.line())
}

fn line_without_serials(deed: Deed) -> Text {
  inputs = deed.inputs.map(input => Text(input.cut('.').0))
  Deed { ..deed, id: "{split_id(deed.id).0}.0", inputs }.line()
}

pub fn Model.open_rivals(self) -> List<Text> {
  open = @rivals.filter(rival => {
    not @deeds.any(deed => line_without_serials(deed) == line_without_serials(rival))
  })

  var lines = List<Text>()
  for rival in open {
    lines.push("rival {rival.id} {rival.time} {rival.verb} {rival.stacks()}")
    others = @deeds + open.filter(other => other != rival)
    for input in Set.of(rival.inputs) {
      if others.any(other => other.inputs.has(input)) { lines.push("disputed {input}") }
    }
  }

  lines
}

// The fork that was consumed most recently comes last.
pub fn Model.forks(self) -> List<Text> {
  @versions()
    .sorted_by(
      each => (@deeds.find_last_where(deed => deed.inputs.has(each)) else 0, split_version(each))
    )
    .filter(each => @uses(each) >= 2)
}

// The gap that has been open for longest comes first.
pub fn Model.gaps(self) -> List<Text> {
  @versions()
    .sorted_by(
      each => (@deeds.find_where(deed => deed.inputs.has(each)) else 0, split_version(each))
    )
    .filter_map(each => @gap(each))
}

pub fn Model.progress(self, world: Size) -> List<Text> {
  serial = @deeds.count(deed => deed.id.starts_with("{worlds[world]}."))
  line = "world {worlds[world]} serial {serial} behind {@deeds.size - @caught_up[world]}"
  reason = @refusals[world] else return [line]
  [line, "refused {worlds[world]} {reason}"]
}

fn Model.imbalances(self, deed: Deed) -> List<Text> {
  if deed.verb is "CREATE" | "CRAFT" { return [] }
  consumed = deed.inputs.filter_map(input => @output(input))
  if consumed.size < deed.inputs.size { return ["unchecked {deed.id}"] }

  var lines = List<Text>()
  for kind in kinds {
    gain = units(deed.outputs, kind) - units(consumed, kind)
    if gain > 0 { lines.push("unbalanced {deed.id} gained {gain} {kind}") }
    if gain < 0 and deed.verb != "SEIZE" { lines.push("unbalanced {deed.id} lost {-gain} {kind}") }
  }

  lines.sorted()
}

pub fn units(outputs: [Output], kind: Str) -> i128 {
  outputs.filter(output => output.kind == kind).sum(output => i128(output.quantity))
}

// Returns a version and all that's made from it.
pub fn Model.lineage(self, version: Str) -> Set<Text> {
  var found = Set<Text>()
  found.add(version)
  for _ in @deeds {
    for deed in @deeds {
      if deed.inputs.any(input => found.has(input)) {
        for output in deed.outputs { found.add(output.version) }
      }
    }
  }

  found
}

// Returns those of `deeds` that lead to `last`.
fn leading_to(last: Deed, deeds: [Deed]) -> List<Deed> {
  var found = List<Deed>()
  for _ in deeds {
    found = deeds.filter(deed => deed.feeds(last) or found.any(other => deed.feeds(other)))
  }

  found
}

// The earliest deed comes next, after only those that lead to it, which go by the same rule.
fn listed(deeds: [Deed]) -> List<Deed> {
  earliest = deeds.min_by(deed => (deed.time[..], split_id(deed.id))) else return []
  moved_up = leading_to(earliest, deeds)
  rest = deeds.filter(deed => deed != earliest and not moved_up.has(deed))
  listed(moved_up) + [earliest] + listed(rest)
}

fn Model.describe(self, deed: Deed) -> List<Text> {
  heading: List<Text> = ["event {deed.id} {deed.time} {deed.verb} {deed.stacks()}"]
  heading + @imbalances(deed)
}

pub fn Model.unbalanced(self) -> List<Text> {
  @deeds
    .filter(deed => not @imbalances(deed).is_empty())
    .sorted_by(deed => split_id(deed.id))
    .flat_map(deed => @describe(deed))
}

pub fn Model.history(self, item: Str) -> List<Text> {
  versions = @versions().filter(each => each.starts_with("{item}@"))
  if versions.is_empty() { return ["ERR unknown"] }
  deeds = @deeds.filter(deed => {
    deed.inputs.any(input => versions.has(input))
      or deed.outputs.any(output => versions.has(output.version))
  })

  listed(deeds).flat_map(deed => @describe(deed))
    + versions.sorted_by(each => split_version(each)).flat_map(each => @findings(each))
}

// `later` is the version and all that's made from it.
pub fn Model.trace(self, version: Str, later: Set<Text>) -> List<Text> {
  var lines = @findings(version)
  for deed in listed(@deeds.filter(deed => deed.inputs.any(input => later.has(input)))) {
    lines.append(@describe(deed))
    for output in deed.outputs { lines.append(@findings(output.version)) }
  }

  lines
}

// The time of a fork's second-earliest use.
fn Model.fork_time(self, fork: Str) -> Text {
  times = @deeds.flat_map(deed => List.filled(deed.inputs.count(input => input == fork), deed.time))
  times.sorted()[1]
}

// The earliest fork comes next, after only those that it descends from, which go by the same rule.
fn Model.listed_forks(self, forks: [Text]) -> List<Text> {
  earliest = forks.min_by(fork => (@fork_time(fork), split_version(fork))) else return []
  moved_up = forks.filter(fork => fork != earliest and @lineage(fork).has(earliest))
  rest = forks.filter(fork => fork != earliest and not moved_up.has(fork))
  @listed_forks(moved_up) + [earliest] + @listed_forks(rest)
}

fn Model.gains(self, deed: Deed, kind: Str) -> List<Text> {
  @imbalances(deed).filter(line => line.contains(" gained ") and line.ends_with(" {kind}"))
}

// `earlier` is the version and all that it's made from.
pub fn Model.origin(self, version: Str, earlier: [Text]) -> List<Text> {
  deeds = @deeds.filter(deed => deed.outputs.any(output => earlier.has(output.version)))
  versions = Set.of(listed(deeds).flat_map(deed => deed.inputs) + [Text(version)]).keys()
  forks = @listed_forks(earlier.filter(each => @uses(each) >= 2))
  gains = deeds
    .sorted_by(deed => split_id(deed.id))
    .flat_map(deed => kinds.flat_map(kind => @gains(deed, kind)))
  forks.filter_map(each => @fork(each)) + versions.filter_map(each => @gap(each)) + gains
}

// ## The model's recall
// `recalled` is the forks that are being recalled.

fn Model.is_first_use(self, deed: Deed, place: Size) -> Bool {
  uses = @deeds.filter(other => other.inputs.has(deed.inputs[place]))
  in_play = uses.filter(other => other.verb != "SEIZE")
  candidates = if in_play.is_empty() { uses } else { in_play }
  if not candidates.has(deed) { return false }
  for other in candidates {
    for other_place, input in other.inputs {
      is_earlier =
        (other.time, split_id(other.id), other_place) < (deed.time, split_id(deed.id), place)
      if input == deed.inputs[place] and is_earlier { return false }
    }
  }

  true
}

fn Model.descends_from_itself(self, deed: Deed) -> Bool {
  deed.outputs.any(output => @lineage(output.version).has_any(Set.of(deed.inputs)))
}

// Each input that brings something, with that amount as its quantity.
fn Model.brought(self, recalled: [Text], deed: Deed) -> List<Output> {
  var found = List<Output>()
  for place, input in deed.inputs {
    output = @output(input) else continue
    if @is_first_use(deed, place) {
      found.push(Output { ..output, quantity: @share(recalled, output) })
    } else if recalled.has(input) {
      found.push(output)
    }
  }

  found.filter(each => each.quantity > 0)
}

pub fn held_by(outputs: [Output], holder: Str) -> List<Output> {
  outputs.filter(output => output.holder == holder)
}

fn Model.removed(self, deed: Deed, kind: Str) -> i128 {
  if deed.verb != "SEIZE" { return 0 }
  input = @output(deed.inputs[0]) else return 0
  if input.kind == kind { max(0, input.quantity - units(deed.outputs, kind)) } else { 0 }
}

fn Model.share(self, recalled: [Text], output: Output) -> Int {
  deed = @deeds.first_where(each => each.outputs.has(output)) else panic("a deed made it")
  if @descends_from_itself(deed) { return 0 }
  var brought = @brought(recalled, deed).filter(each => each.kind == output.kind)
  var by_size = deed.outputs.sorted_by(each => -each.quantity)
  if deed.verb == "CRAFT" {
    brought = held_by(brought, output.holder)
    by_size = held_by(by_size, output.holder)
  }

  kept = by_size.filter(each => brought.any(input => input.holder == each.holder))
  queue = kept + by_size.filter(each => not kept.has(each))
  ahead = queue[..queue.find(output) else panic("it's one of the outputs")]
  left = units(brought, output.kind) - @removed(deed, output.kind) - units(ahead, output.kind)
  Int(max(0, min(left, output.quantity)))
}

fn Model.lost(self, recalled: [Text], deed: Deed, kind: Str) -> i128 {
  brought = units(@brought(recalled, deed), kind)
  if @descends_from_itself(deed) { return brought }
  if deed.verb == "SEIZE" { return min(brought, @removed(deed, kind)) }
  if deed.verb == "CRAFT" { 0 } else { max(0, brought - units(deed.outputs, kind)) }
}

// Each input of a craft, with what didn't fit in its holder's change as its quantity.
fn Model.spent(self, recalled: [Text], deed: Deed) -> List<Output> {
  queue = @brought(recalled, deed).sorted_by(each => split_version(each.version))
  List.filled_by(queue.size, place => {
    input = queue[place]
    room = units(held_by(deed.outputs, input.holder), input.kind)
      - units(held_by(queue[..place], input.holder), input.kind)
    Output { ..input, quantity: Int(max(0, input.quantity - max(0, room))) }
  })
}

pub fn Model.recall(self, recalled: [Text]) -> List<Text> {
  crafted = @deeds
    .filter(deed => deed.verb == "CRAFT" and not @descends_from_itself(deed))
    .flat_map(deed => @spent(recalled, deed))
  var charged = copy crafted, takes = List<Text>(), spends = List<Text>(), losses = List<Text>()
  for version in @versions().sorted_by(each => split_version(each)) {
    output = @output(version) else continue
    share = if @uses(version) == 0 { @share(recalled, output) } else { 0 }
    if share > 0 {
      takes.push("take {version} {share} of {output.quantity} {output.kind} {output.holder}")
      charged.push(Output { ..output, quantity: share })
    }

    spent = units(crafted.filter(each => each.version == version), output.kind)
    if spent > 0 {
      spends.push("spent {version} {spent} {output.kind} {output.holder}")
    }
  }

  for deed in @deeds.sorted_by(each => split_id(each.id)) {
    for kind in kinds {
      lost = @lost(recalled, deed, kind)
      ending = if deed.verb == "SEIZE" { " seized" } else { "" }
      if lost > 0 { losses.push("lost {deed.id} {lost} {kind}{ending}") }
    }
  }

  forks = recalled.flat_map(fork => [@fork(fork), @gap(fork)].filter_map(line => line))
  forks + owes_lines(charged) + takes + spends + losses
}

pub fn owes_lines(charged: [Output]) -> List<Text> {
  kinds.flat_map(kind => {
    holders
      .map(holder => (holder, units(charged.filter(each => each.holder == holder), kind)))
      .filter(((_, amount)) => amount > 0)
      .sorted_by(((_, amount)) => -amount)
      .map(((holder, amount)) => "owes {holder} {amount} {kind}")
  })
}
