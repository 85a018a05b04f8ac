// How one event passes on the surplus that its inputs brought. README.md has the rules in words.
import ./balance
import ./events { Event, EventId, Label, Stack, Version }

// Some units of a version that are surplus. `stack` is the whole stack, as `maker` left it.
pub type Share { pub readonly maker: EventId, pub readonly stack: Stack, pub readonly amount: Int }
  claim 0 <= @amount <= @stack.quantity

pub fn Share.all_of(maker: EventId, stack: Stack) -> Share {
  Share { maker, stack, amount: stack.quantity }
}

pub fn Share.version(self) -> Version { Version { item: @stack.item, maker: @maker } }

pub fn sort_by_version(edit shares: List<Share>) {
  shares.sort_by(share => (share.stack.item[..], share.maker.world[..], share.maker.serial))
}

// Whose outputs an input's share may pass to.
type Heirs = any_holder | same_holder

// Returns the outputs' shares, and leaves in `brought` what the event didn't pass on.
pub fn pass_on(edit brought: List<Share>, id: EventId, event: Event) -> List<Share> {
  claim are_in_outputs(result, id, event.outputs)
  claim are_remains_of(brought, old brought)

  // No unit appears or vanishes, and a craft moves none to another holder.
  claim every kind: Label, holder: Label? {
    if holder is none or event.action is :craft {
      units(result, kind, holder) + units(brought, kind, holder) == units(old brought, kind, holder)
    }
  }

  // A move, a split or a merge passes on all that fits, and a craft all that fits in its change.
  claim every kind: Label, holder: Label? {
    if event.action is not :seize and (holder is not none) == (event.action is :craft) {
      units(result, kind, holder)
        == min(units(old brought, kind, holder), room(event.outputs, kind, holder))
    }
  }

  claim if event.action is :seize and old brought is [share] {
    every kind: Label {
      units(brought, kind, none) == recovered(share, event.outputs, kind)
    }
  }

  match event.action {
    :move | :split | :merge | :create => {
      queue = event.outputs.sorted_by(
        output => (not holder_brought_some(output, brought), -output.quantity)
      )
      fill(edit brought, id, queue, :any_holder)
    }
    :craft => {
      sort_by_version(edit brought)
      fill(edit brought, id, event.outputs.sorted_by(output => -output.quantity), :same_holder)
    }
    :seize => pass_to_kept(edit brought, id, event.outputs)
  }
}

fn holder_brought_some(output: Stack, brought: [Share]) -> Bool {
  brought.any(share => share.stack.kind == output.kind and share.stack.holder == output.holder)
}

// Fills each output of the queue before the next.
fn fill(edit brought: List<Share>, id: EventId, queue: [Stack], heirs: Heirs) -> List<Share> {
  claim are_in_outputs(result, id, queue)
  claim are_remains_of(brought, old brought)
  claim every kind: Label, holder: Label? {
    if holder is none or heirs is :same_holder {
      units(result, kind, holder) + units(brought, kind, holder) == units(old brought, kind, holder)
    }
  }

  claim every kind: Label, holder: Label? {
    if (holder is not none) == (heirs is :same_holder) {
      units(result, kind, holder)
        == min(units(old brought, kind, holder), room(queue, kind, holder))
    }
  }

  var passed = List<Share>()
  for output in queue {
    amount = draw(edit brought, output, heirs)
    if amount > 0 { passed.push(Share { maker: id, stack: output, amount }) }
  }

  passed
}

// Takes as much as fits in one output, from the earlier inputs first, and returns how much that is.
fn draw(edit brought: List<Share>, output: Stack, heirs: Heirs) -> Int {
  spec giver = if heirs is :same_holder { some(output.holder) } else { none }
  claim result == min(output.quantity, units(old brought, output.kind, giver))
  claim are_remains_of(brought, old brought)
  claim every kind: Label, holder: Label? {
    drawn = if counts(output, kind, holder) { result } else { 0 }
    if holder is none or heirs is :same_holder {
      units(brought, kind, holder) == units(old brought, kind, holder) - drawn
    }
  }

  var unfilled: Int = output.quantity
  for edit share in brought {
    if share.stack.kind == output.kind
        and (heirs is :any_holder or share.stack.holder == output.holder) {
      moved = min(share.amount, unfilled)
      share.amount -= moved
      unfilled -= moved
    }
  }

  output.quantity - unfilled
}

// The units that a SEIZE removed come off its input's share first, and the kept stack has the rest.
fn pass_to_kept(edit brought: List<Share>, id: EventId, outputs: [Stack]) -> List<Share> {
  require brought.size == 1 and outputs.size <= 1  // The parser takes no other SEIZE.

  edit share = brought[0]
  [kept] = outputs else return []
  removed = max(share.stack.quantity - kept.quantity, 0)
  if kept.kind != share.stack.kind or share.amount <= removed { return [] }
  amount = share.amount - removed
  share.amount = removed
  [Share { maker: id, stack: kept, amount }]
}

// ## The terms of the claims
// A holder of none stands for all holders together.

pub spec fn counts(stack: Stack, kind: Label, holder: Label?) -> Bool {
  stack.kind == kind and (holder is none or holder == some(stack.holder))
}

pub spec fn units(shares: [Share], kind: Label, holder: Label?) -> Int {
  shares.sum(share => if counts(share.stack, kind, holder) { share.amount } else { 0 })
}

pub spec fn room(outputs: [Stack], kind: Label, holder: Label?) -> Int {
  outputs.sum(output => if counts(output, kind, holder) { output.quantity } else { 0 })
}

// How much of a share is among the units that a SEIZE of its stack removed, if those go first.
pub spec fn recovered(share: Share, kept: [Stack], kind: Label) -> Int {
  removed = share.stack.quantity - balance.units(kept, kind)
  if share.stack.kind == kind and removed > 0 { min(share.amount, removed) } else { 0 }
}

// Whether each share is all or part of a different one of an event's outputs.
pub spec fn are_in_outputs(shares: [Share], id: EventId, outputs: [Stack]) -> Bool {
  (every share in shares {
    share.maker == id and outputs.has(share.stack) and share.amount > 0
  })
    and (if outputs.all_distinct(stack => stack.item) {
      shares.all_distinct(share => share.stack.item)
    })
}

// Whether each share that's left is of a version that was brought.
pub spec fn are_remains_of(left: [Share], brought: [Share]) -> Bool {
  every share in left {
    any input in brought { input.maker == share.maker and input.stack == share.stack }
  }
}
