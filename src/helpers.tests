// Lets a test use the protocol's lines on a plain Ledger, with no server.
import ./events { EventId, World }
import ./intake
import ./ledger { Ledger }
import ./protocol { WorldRequest }
import ./recall
import ./reports
import ./topics { forks_among }
import ./wording

const roster: List<World> = ["busan", "daegu", "seoul"]

// Spells out an event's time, if it's only hours and minutes.
fn with_full_time(line: Str) -> Text {
  var words = line.words().map(word => Text(word))
  if words.has(">") and not words[2].has('T') { words[2] = "2027-01-07T{words[2]}:00Z" }
  words.join(" ")
}

// Reads a line that starts with its world, as in "seoul CREATE 1 12:00 > …".
fn parse(line: Str) -> (World, WorldRequest) {
  (world, some(request)) = line.cut(' ') else panic("no request: {line}")
  (world, protocol.parse_world_request(with_full_time(request)) else panic("malformed: {line}"))
}

pub fn send(edit ledger: Ledger, line: Str) -> intake.Reply {
  (world, request) = parse(line)
  intake.apply_all(edit ledger, world, [request]).remove(0)
}

pub fn send_all(edit ledger: Ledger, lines: [Str]) {
  for line in lines { expect send(edit ledger, line) is :ok(_) }
}

pub fn ledger_after(lines: [Str]) -> Ledger {
  var ledger = Ledger.new()
  send_all(edit ledger, lines)
  ledger
}

// Records an event as older builds did, even if an input names a serial that its world hasn't
// reached.
pub fn record_as_old_data(edit ledger: Ledger, line: Str) {
  (world, :report(serial, event)) = parse(line) else panic("not an event: {line}")
  id = EventId { world, serial }
  expect ledger.receipt_for(id, event) is :new | :looks_ahead
  ledger.record(id, event)
}

pub fn old_ledger_after(lines: [Str]) -> Ledger {
  var ledger = Ledger.new()
  for line in lines { record_as_old_data(edit ledger, line) }
  ledger
}

// Returns the lines of the answer, with times as `send` takes them.
pub fn ask(ledger: Ledger, line: Str) -> List<Text> {
  query = protocol.parse_query(line) else panic("malformed: {line}")
  topics = match reports.outline(ledger, roster, query) {
    :found(found) => found
    :unknown => return ["ERR unknown"]
    :unforked => return ["ERR unforked"]
  }

  var text = wording.describe(ledger, roster, topics)
  if query.is_recall() {
    text.add(recall.amounts(ledger, forks_among(topics)).join(""))
  }

  text.lines().map(each => each.replace("2027-01-07T", "").replace(":00.000Z", ""))
}
