// Random games, for the model and for the tests of RECALL. A deed is an event, kept as plain text.
import random

pub const worlds: List<Text> = ["busan", "daegu", "seoul"]
pub const kinds: List<Text> = ["gold", "iron"]
pub const holders: List<Text> = ["hana", "jisoo", "minji"]

pub data Output { version: Text, kind: Text, quantity: Int, holder: Text }

pub data Deed { id: Text, time: Text, verb: Text, inputs: List<Text>, outputs: List<Output> }

pub fn Deed.stacks(self) -> Text {
  made = @outputs.map(each => "{each.version.cut('@').0}:{each.kind}:{each.quantity}:{each.holder}")
  (@inputs + [">"] + made).join(" ")
}

pub fn Deed.line(self) -> Text {
  (world, serial) = split_id(@id)
  "{world} {@verb} {serial} {@time} {@stacks()}"
}

// Whether one deed consumed an output of the other.
pub fn Deed.feeds(self, other: Deed) -> Bool {
  @outputs.any(each => other.inputs.has(each.version))
}

// Serials are compared as numbers.
pub fn split_id(id: Str) -> (Text, Int) {
  (world, serial) = id.cut('.')
  (world, (serial else "").to_int() else panic("not an id: {id}"))
}

pub fn split_version(version: Str) -> (Text, (Text, Int)) {
  (item, id) = version.cut('@')
  (item, split_id(id else ""))
}

// ## Games that duplicate items

// Returns each world's log. Inputs are picked from all that was ever made, so many are used twice.
pub fn play(edit rng: random.Rng) -> List<List<Deed>> {
  var logs: List<List<Deed>> = [[], [], []], versions: List<Text> = ["ghost@seoul.1"]
  for _ in 0..17 {
    world = rng.below(3)
    serial = logs[world].size + 1
    id = "{worlds[world]}.{serial}"
    (verb, input_count, output_count) = [
      ("CREATE", 0, 3),
      ("MOVE", 1, 1),
      ("SPLIT", 1, 2),
      ("MERGE", 2, 1),
      ("CRAFT", 2, rng.below(4)),
      ("SEIZE", 1, rng.below(2)),
    ][rng.below(6)]

    inputs = List.filled_by(input_count, _ => versions[rng.below(versions.size)])
    var outputs = List<Output>()
    for item in ["a", "b", "c"][..output_count] {
      (kind, quantity) = (kinds[rng.below(5) / 4], 1 + rng.below(2))
      holder = holders[rng.below(holders.size)]
      outputs.push(Output { version: "{item}@{id}", kind, quantity, holder })
      versions.push("{item}@{id}")
    }

    time = "1{rng.below(6)}:00"
    logs[world].push(Deed { id, time, verb, inputs, outputs })
  }

  logs
}

// Returns the logs of a game that's hard to recall. It has wider splits and merges, quantities up
// to the largest, and a few inputs that are made later, so some events descend from themselves.
pub fn play_tangled(edit rng: random.Rng) -> List<List<Deed>> {
  var logs = play(edit rng)
  versions = logs.join([]).flat_map(deed => deed.inputs + deed.outputs.map(each => each.version))
  largest = [3, 9, Int.max_value()][rng.below(3)]
  for edit log in logs {
    for edit deed in log {
      if deed.verb is "MERGE" | "CRAFT" and rng.below(2) == 0 {
        deed.inputs.push(versions[rng.below(versions.size)])
      }

      if deed.verb == "SPLIT" {
        holder = holders[rng.below(holders.size)]
        deed.outputs.push(Output { ..deed.outputs[0], version: "c@{deed.id}", holder })
        rng.shuffle(edit deed.outputs)
      }

      for edit output in deed.outputs { output.quantity = largest / (1 + rng.below(3)) }
    }
  }

  logs
}

// Returns the logs of a game in which Busan crafts with copies of stacks that Seoul has used up.
// There are few kinds and holders, so that the inputs often compete for the change.
pub fn play_craft(edit rng: random.Rng) -> List<List<Deed>> {
  made = draw_outputs(edit rng, "seoul.1", 4)
  versions = made.map(output => output.version)
  inputs = List.filled_by(1 + rng.below(5), _ => versions[rng.below(versions.size)])
  count = rng.below(6)
  outputs = draw_outputs(edit rng, "busan.1", count)
  [
    [Deed { id: "busan.1", time: "12:00", verb: "CRAFT", inputs, outputs }],
    [],
    [
      Deed { id: "seoul.1", time: "10:00", verb: "CREATE", inputs: [], outputs: made },
      Deed { id: "seoul.2", time: "11:00", verb: "CRAFT", inputs: versions, outputs: [] },
    ],
  ]
}

fn draw_outputs(edit rng: random.Rng, id: Str, count: Int) -> List<Output> {
  var outputs = List.filled_by(count, number => Output {
    version: "i{number}@{id}",
    kind: kinds[rng.below(4) / 3],
    quantity: 1 + rng.below(4),
    holder: holders[rng.below(4) / 3],
  })

  rng.shuffle(edit outputs)
  outputs
}

// Returns what a restored world might send under an id that it has used. It's a copy of one of
// `deeds`, or differs from that in one way.
pub fn after_rollback(edit rng: random.Rng, id: Str, deeds: [Deed]) -> Deed {
  var deed = Deed { ..deeds[rng.below(deeds.size)], id }
  match rng.below(8) {
    0 => deed.time = "1{rng.below(6)}:00"
    1 => for edit input in deed.inputs { input = "{input.cut('.').0}.{1 + rng.below(3)}" }
    2 => for edit input in deed.inputs { input = input.replace("@seoul", "@busan") }
    3 => deed.inputs.reverse()
    4 => for edit output in deed.outputs { output.holder = holders[rng.below(holders.size)] }
    5 if not deed.inputs.is_empty() => deed.verb = "CRAFT"
    else => {}
  }

  deed
}
