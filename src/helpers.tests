// What the tests share: a story, and ways to use the protocol's lines on a plain Ledger.
import ./events { EventId, World }
import ./intake
import ./ledger { Ledger }
import ./protocol { WorldRequest }
import ./recall
import ./reports
import ./topics { forks_among }
import ./wording

const roster: List<World> = ["busan", "daegu", "seoul"]

// 민지's 500 gold goes to 지수, and a copy goes into 하나's purse, which then has a share of 500.
pub const tainted_purse: List<Text> = coin_is_paid + copy_is_merged

pub const coin_is_paid: List<Text> = [
  "seoul CREATE 1 12:00 > coin:gold:500:민지 purse:gold:1000:하나",
  "seoul MOVE 2 12:01 coin@seoul.1 > coin:gold:500:지수",
]

pub const copy_is_merged: List<Text> = [
  "busan MERGE 1 12:02 purse@seoul.1 coin@seoul.1 > purse:gold:1500:하나",
]

pub const coin_fork: Text = "fork coin@seoul.1 consumed 2 surplus 500 gold"

// A test's line starts with its world, and its time may be only hours and minutes, as in
// "seoul CREATE 1 12:00 > …". Returns the world, and the line as that world would send it.
pub fn expand(line: Str) -> (World, Text) {
  var words = line.words().map(word => Text(word))
  world = words.remove(0)
  if words.has(">") and not words[2].has('T') { words[2] = "2027-01-07T{words[2]}:00Z" }
  (world, words.join(" "))
}

fn parse(line: Str) -> (World, WorldRequest) {
  (world, request) = expand(line)
  (world, protocol.parse_world_request(request) else panic("malformed: {line}"))
}

pub fn send(edit ledger: Ledger, line: Str) -> intake.Reply {
  (world, request) = parse(line)
  intake.apply_all(edit ledger, world, [request]).remove(0)
}

pub fn send_all(edit ledger: Ledger, lines: [Str]) {
  for line in lines { expect send(edit ledger, line) is :ok(_) }
}

pub fn ledger_after(lines: [Str]) -> Ledger {
  var ledger = Ledger.new()
  send_all(edit ledger, lines)
  ledger
}

// Records an event as older builds did, even if an input names a serial that its world hasn't
// reached.
pub fn record_as_old_data(edit ledger: Ledger, line: Str) {
  (world, :report(serial, event)) = parse(line) else panic("not an event: {line}")
  id = EventId { world, serial }
  expect ledger.receipt_for(id, event) is :new | :looks_ahead
  ledger.record(id, event)
}

pub fn old_ledger_after(lines: [Str]) -> Ledger {
  var ledger = Ledger.new()
  for line in lines { record_as_old_data(edit ledger, line) }
  ledger
}

// Returns the lines of the answer, with times as `send` takes them.
pub fn ask(ledger: Ledger, line: Str) -> List<Text> {
  query = protocol.parse_query(line) else panic("malformed: {line}")
  topics = match reports.outline(ledger, roster, query) {
    :found(found) => found
    :unknown => return ["ERR unknown"]
    :unforked => return ["ERR unforked"]
  }

  var text = wording.describe(ledger, roster, topics)
  if query.is_recall() {
    text.add(recall.amounts(ledger, forks_among(topics)).join(""))
  }

  text.lines().map(each => each.replace("2027-01-07T", "").replace(":00.000Z", ""))
}
