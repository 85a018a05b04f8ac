const noon = "2027-01-07T12:00:00Z"

fn is_accepted(verb: Str, stacks: Str) -> Bool {
  parse_world_request("{verb} 1 {noon} {stacks}") is not none
}

test "an event is read in full" {
  line = "MOVE 2 2027-01-07T21:00:00+09:00 검7@seoul.1 > 검7:월광검:1:민지"
  expect parse_world_request(line) == :report(2, Event {
    at: time.parse(noon) else panic("noon is a time"),
    action: :move,
    inputs: [Version { item: "검7", maker: EventId { world: "seoul", serial: 1 } }],
    outputs: [Stack { item: "검7", kind: "월광검", quantity: 1, holder: "민지" }],
  })
}

test "each action has its own numbers of inputs and outputs" {
  verb = each("CREATE", "MOVE", "SPLIT", "MERGE", "CRAFT", "SEIZE")
  var shapes = List<Text>()
  for i, inputs in ["", "a@w.1 ", "a@w.1 b@w.1 "] {
    for o, outputs in ["", " a:k:1:h", " a:k:1:h b:k:1:h"] {
      if is_accepted(verb, "{inputs}>{outputs}") { shapes.push("{i}>{o}") }
    }
  }

  expect shapes.join(" ") == match verb {
    "CREATE" => "0>1 0>2"
    "MOVE" => "1>1"
    "SPLIT" => "1>2"
    "MERGE" => "2>1"
    "SEIZE" => "1>0 1>1"
    else => "1>0 1>1 1>2 2>0 2>1 2>2"
  }
}

test "a quantity is a whole number above zero" {
  expect is_accepted("CREATE", "> a:gold:9223372036854775807:h")
  expect not is_accepted("CREATE", "> a:gold:{each("0", "-1", "1.5", "", "9223372036854775808")}:h")
}

test "malformed versions and stacks are refused" {
  expect not is_accepted(
    "CRAFT",
    each(
      "a@w.1",
      "a@w >",
      "a@w.0 >",
      "a@W.1 >",
      "@w.1 >",
      "a@w.1 > b:k:1",
      "a@w.1 > b@c:k:1:h",
      "a@w.1 > b:k:1:\u{1b}[2J",
      "a@w.1 > b:k:1:h b:k:2:h",
    ),
  )
}

test "a name can't break a line, or turn its text around" {
  mark = each("\r", "\u{85}", "\u{2028}", "\u{2029}", "\u{200f}", "\u{202e}")
  expect not is_accepted("CREATE", "> a:gold:1:min{mark}ji")
}

test "an event has up to 100 stacks on each side" {
  count = each(100, 101)
  expect is_accepted("CRAFT", "{"a@w.1 ".repeat(count)}>") == (count == 100)
  outputs = List.filled_by(count, i => "{i}:k:1:h").join(" ")
  expect is_accepted("CREATE", "> {outputs}") == (count == 100)
}

test "the earliest, latest and finest times are shown to staff" {
  (sent, shown) = each(
    ("0001-01-01T00:00:00Z", "0001-01-01T00:00:00.000Z"),
    ("1969-12-31T23:59:59.999Z", "1969-12-31T23:59:59.999Z"),
    ("9999-12-31T23:59:59Z", "9999-12-31T23:59:59.000Z"),
    ("2027-01-07T12:00:00.123456789Z", "2027-01-07T12:00:00.123456Z"),
  )
  :report(_, event) = parse_world_request("CRAFT 1 {sent} a@w.1 >") else panic("refused: {sent}")
  expect event_text(event) == "{shown} CRAFT a@w.1 >"
}

test "a time that UTC has no four-digit year for is refused" {
  at = each("9999-12-31T23:59:59-23:59", "0000-01-01T00:00:00+23:59")
  expect parse_world_request("CRAFT 1 {at} a@w.1 >") is none
}

test "no line makes the parser panic" (line: [u8]) {
  _ = parse_world_request(line)
  _ = parse_query(line)
}
