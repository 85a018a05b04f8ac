// A craft's change is the outputs that have both the kind and the holder of one of its inputs.
import ./balance
import ./events { Label, Stack, Version }

// The surplus that one input brought into a craft, or what's left of it.
pub data Brought { version: Version, kind: Label, holder: Label, amount: Int } where amount >= 0

pub spec fn units(brought: [Brought], kind: Label) -> Int {
  brought.sum(each => if each.kind == kind { each.amount } else { 0 })
}

pub spec fn brought_by(brought: [Brought], holder: Label, kind: Label) -> Int {
  brought.sum(each => if each.holder == holder and each.kind == kind { each.amount } else { 0 })
}

pub spec fn held_by(stacks: [Stack], holder: Label, kind: Label) -> Int {
  stacks.sum(each => if each.holder == holder and each.kind == kind { each.quantity } else { 0 })
}

// Whether only the amounts differ.
spec fn are_same_inputs(before: [Brought], after: [Brought]) -> Bool {
  after.size == before.size
    and every at, each in after { each == Brought { ..before[at], amount: each.amount } }
}

// Moves all that fits from `brought` into the change, with the earlier inputs going first. In the
// result, a stack's quantity is just the part that's surplus.
pub fn give(edit brought: List<Brought>, outputs: [Stack]) -> List<Stack> {
  claim are_same_inputs(old brought, brought)
  claim every kind: Label {
    units(brought, kind) + balance.units(result, kind) == units(old brought, kind)
  }

  claim every holder: Label, kind: Label {
    owed = brought_by(old brought, holder, kind)
    held_by(result, holder, kind) == min(owed, held_by(outputs, holder, kind))
      and brought_by(brought, holder, kind) == owed - held_by(result, holder, kind)
  }

  claim every each in result {
    any output in outputs {
      each == Stack { ..output, quantity: each.quantity } and each.quantity <= output.quantity
    }
  }

  claim if outputs.all_distinct(each => each.item) { result.all_distinct(each => each.item) }

  var passed = List<Stack>()
  queue = outputs.sorted_by(each => -each.quantity)
  for done, output in queue {
    invariant every holder: Label, kind: Label {
      owed = brought_by(old brought, holder, kind)
      held_by(passed, holder, kind) == min(owed, held_by(queue[..done], holder, kind))
        and brought_by(brought, holder, kind) == owed - held_by(passed, holder, kind)
    }

    invariant every each in passed { queue[..done].any(earlier => earlier.item == each.item) }

    quantity = draw(edit brought, output)
    if quantity > 0 { passed.push(Stack { ..output, quantity }) }
  }

  passed
}

// Takes as much as fits in one output, and returns how much that is.
fn draw(edit brought: List<Brought>, output: Stack) -> Int {
  claim are_same_inputs(old brought, brought)
  claim result == min(output.quantity, brought_by(old brought, output.holder, output.kind))
  claim every holder: Label, kind: Label {
    drawn = if holder == output.holder and kind == output.kind { result } else { 0 }
    brought_by(brought, holder, kind) == brought_by(old brought, holder, kind) - drawn
  }

  claim every kind: Label {
    units(brought, kind) == units(old brought, kind) - if kind == output.kind { result } else { 0 }
  }

  var room: Int = output.quantity
  for edit each in brought {
    if each.kind == output.kind and each.holder == output.holder {
      moved = min(each.amount, room)
      each.amount -= moved
      room -= moved
    }
  }

  output.quantity - room
}
