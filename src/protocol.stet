// Parses the lines that clients send, and writes an event in the same form. README.md describes
// them.
import time
import ./events {
  Action, CheckedEvent, Event, EventId, Label, Quantity, Serial, Stack, Version, World,
}

// There's room for an event with the most inputs and outputs, all with the longest names.
pub const max_line_size = 64 << 10

pub type WorldRequest =
  | report(serial: Serial, event: CheckedEvent)
  | checkpoint
  | caught_up(checkpoint: Size, last_serial: Size)
  | malformed  // These two stand for a line that couldn't be parsed.
  | long

pub type Query =
  | forks
  | gaps
  | unbalanced
  | worlds
  | history(item: Label)
  | origin(Version)
  | trace(Version)
  | recall(Version)
  | recall_all

pub fn Query.is_recall(self) -> Bool { self is :recall(_) | :recall_all }

pub fn parse_query(line: [u8]) -> Query? {
  match (try line.utf8()).words().list()[..] {
    ["FORKS"] => :forks
    ["GAPS"] => :gaps
    ["UNBALANCED"] => :unbalanced
    ["WORLDS"] => :worlds
    ["HISTORY", item] => :history(try Label.of(item))
    ["ORIGIN", version] => :origin(try parse_version(version))
    ["TRACE", version] => :trace(try parse_version(version))
    ["RECALL", version] => :recall(try parse_version(version))
    ["RECALL"] => :recall_all
    else => none
  }
}

pub fn parse_world_request(line: [u8]) -> WorldRequest? {
  words = (try line.utf8()).split(' ').list()
  match words[..] {
    ["CHECKPOINT"] => :checkpoint
    ["CAUGHTUP", checkpoint, serial] =>
      :caught_up(try parse_size(checkpoint), try parse_size(serial))
    [verb, serial, at, ..] =>
      :report(try parse_serial(serial), try parse_event(verb, at, words[3..]))
    else => none
  }
}

// Writes what follows an event's id in a report.
pub fn event_text(event: Event) -> Text {
  var text = "{time.format(event.at)} {event.action.name.upper_ascii()}"
  for version in event.inputs { text.add(" {version}") }
  text.add(" >")
  for stack in event.outputs {
    text.add(" {stack.item}:{stack.kind}:{stack.quantity}:{stack.holder}")
  }

  text
}

fn parse_event(verb: Str, at: Str, words: [Str]) -> CheckedEvent? {
  action = try Action.all.first_where(action => action.name.upper_ascii() == verb)
  arrow = try words.find(">")
  var inputs = List<Version>(), outputs = List<Stack>()
  for word in words[..arrow] { inputs.push(try parse_version(word)) }
  for word in words[arrow + 1..] { outputs.push(try parse_stack(word)) }
  Event.checked(try time.parse(at), action, inputs, outputs)
}

// Reads a word such as "sword7@seoul.12".
fn parse_version(word: Str) -> Version? {
  (item, event_id) = word.cut('@')
  (world, serial) = (try event_id).cut('.')
  maker = EventId { world: try World.of(world), serial: try parse_serial(try serial) }
  Version { item: try Label.of(item), maker }
}

// Reads a word such as "sword7:moonblade:1:minji".
fn parse_stack(word: Str) -> Stack? {
  [item, kind, quantity, holder] = word.split(':').list()[..] else return none
  Stack {
    item: try Label.of(item),
    kind: try Label.of(kind),
    quantity: try Quantity.of(try quantity.parse_digits(10)),
    holder: try Label.of(holder),
  }
}

fn parse_serial(word: Str) -> Serial? { Serial.of(try word.parse_digits(10)) }

fn parse_size(word: Str) -> Size? { Size.of(try word.parse_digits(10)) }
