// Compares what an event consumed with what it made, kind by kind.
import ./events { Label, Stack }

// How many more units of a kind came out than went in. It's negative for a loss.
pub data Imbalance { kind: Label, change: i128 }

pub spec fn units(stacks: [Stack], kind: Str) -> Int {
  stacks.sum(stack => if stack.kind == kind { stack.quantity } else { 0 })
}

spec fn change_in(listed: [Imbalance], kind: Label) -> Int {
  listed.sum(each => if each.kind == kind { each.change } else { 0 })
}

pub fn imbalances(consumed: [Stack], made: [Stack]) -> List<Imbalance> {
  // Every kind that's off by even one unit is listed, with the exact difference, and no other is.
  claim every kind: Label {
    (units(made, kind) != units(consumed, kind)) == result.any(each => each.kind == kind)
  }

  claim every each in result {
    each.change == units(made, each.kind) - units(consumed, each.kind)
  }

  claim every kind: Label {
    change_in(result, kind) == units(made, kind) - units(consumed, kind)
  }

  var kinds = List<Label>(), found = List<Imbalance>()
  add_kinds(edit kinds, consumed)
  add_kinds(edit kinds, made)
  for done, kind in kinds {
    invariant every other: Label {
      change_in(found, other)
        == if kinds[..done].has(other) { units(made, other) - units(consumed, other) } else { 0 }
    }

    change = total(made, kind) - total(consumed, kind)
    if change != 0 { found.push(Imbalance { kind, change }) }
  }

  found
}

fn add_kinds(edit kinds: List<Label>, stacks: [Stack]) {
  claim every kind: Label {
    kinds.has(kind) or (not (old kinds).has(kind) and units(stacks, kind) == 0)
  }

  claim if (old kinds).all_distinct(kind => kind) { kinds.all_distinct(kind => kind) }

  for stack in stacks { kinds.push_unique(stack.kind) }
}

fn total(stacks: [Stack], kind: Str) -> i128 {
  claim result == units(stacks, kind)

  stacks.sum(stack => if stack.kind == kind { i128(stack.quantity) } else { 0 })
}
