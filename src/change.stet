// A craft's change is the outputs that have both the kind and the holder of one of its inputs.
import ./events { Label, Stack, Version }

// The surplus that one input brought into a craft, or what's left of it.
pub data Brought { version: Version, kind: Label, holder: Label, amount: Int } where amount >= 0

// Moves all that fits from `brought` into the change, with the earlier inputs going first. In the
// result, a stack's quantity is just the part that's surplus.
pub fn give(edit brought: List<Brought>, outputs: [Stack]) -> List<Stack> {
  var passed = List<Stack>()
  for output in outputs.sorted_by(each => -each.quantity) {
    quantity = draw(edit brought, output)
    if quantity > 0 { passed.push(Stack { ..output, quantity }) }
  }

  passed
}

// Takes as much as fits in one output, and returns how much that is.
fn draw(edit brought: List<Brought>, output: Stack) -> Int {
  var room: Int = output.quantity
  for edit each in brought {
    if each.kind == output.kind and each.holder == output.holder {
      moved = min(each.amount, room)
      each.amount -= moved
      room -= moved
    }
  }

  output.quantity - room
}
