// Compares what an event consumed with what it made, kind by kind.
import ./events { Label, Stack }

// How many more units of a kind came out than went in. It's negative for a loss.
pub data Imbalance { kind: Label, change: i128 }

pub fn imbalances(consumed: [Stack], made: [Stack]) -> List<Imbalance> {
  var kinds = List<Label>()
  for stack in consumed { kinds.push_unique(stack.kind) }
  for stack in made { kinds.push_unique(stack.kind) }

  var found = List<Imbalance>()
  for kind in kinds {
    change = total(made, kind) - total(consumed, kind)
    if change != 0 { found.push(Imbalance { kind, change }) }
  }

  found
}

fn total(stacks: [Stack], kind: Str) -> i128 {
  stacks.sum(stack => if stack.kind == kind { i128(stack.quantity) } else { 0 })
}
