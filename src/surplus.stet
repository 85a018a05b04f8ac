// Follows the surplus of some forks from event to event, to where it ends up.
import ./balance
import ./events { EventId, Label, Quantity, Stack, Version }
import ./ledger { Ledger }
import ./lineage { Descendant }

// Some units of a version that are surplus.
pub data Share is Ordered { version: Version, amount: Quantity }

pub data Loss is Ordered { id: EventId, kind: Label, amount: i128 }

// Where the surplus has got to. Nothing here is in any set order.
pub type Flow {
  brought: Map<EventId, List<Share>> = Map(),  // Into each event that's still to be followed.
  pub readonly held: List<Share> = [],
  pub readonly spent: Map<Version, i128> = Map(),
  pub readonly lost: List<Loss> = [],
}

type Descent = Map<EventId, Descendant>

// However many forks there are, each event is followed once, when all its inputs have their shares.
pub fn follow(ledger: Ledger, forks: [Version]) -> Flow {
  descent = lineage.descent(ledger, forks)
  var flow = Flow {}
  for fork in forks { flow.add_fork(ledger, descent, fork) }
  for id, _ in descent { flow.go_through(ledger, descent, id) }
  if not flow.brought.is_empty() { panic("an event comes after all that bring it anything") }
  flow
}

fn Flow.add_fork(edit self, ledger: Ledger, descent: Descent, fork: Version) {
  stack = ledger.version(fork).stack else return
  for id in uses_in_order(ledger, descent, fork)[1..] {
    @bring(id, Share { version: fork, amount: stack.quantity })
  }
}

// An event comes once for each time that it names the version. Which of its inputs counts as the
// first use makes no difference, since they have the same kind and holder.
fn uses_in_order(ledger: Ledger, descent: Descent, version: Version) -> List<EventId> {
  ledger.consumers_of(version).sorted_by(id => (descent[id].at, id))
}

fn Flow.bring(edit self, id: EventId, share: Share) { @brought.get_or_insert(id, []).push(share) }

fn Flow.go_through(edit self, ledger: Ledger, descent: Descent, id: EventId) {
  shares = @brought.swap_remove(id) else return
  event = ledger.event(id)
  if descent[id].descends_from_itself {
    @pass_on(ledger, descent, id, shares, [])
  } else if event.action.conserves {
    @pass_on(ledger, descent, id, shares, event.outputs)
  } else {
    for share in shares { @spent.get_or_insert(share.version, 0) += share.amount }
  }
}

// What doesn't fit in `outputs` is lost.
fn Flow.pass_on(
  edit self,
  ledger: Ledger,
  descent: Descent,
  id: EventId,
  shares: [Share],
  outputs: [Stack],
) {
  brought = shares.map(share => Stack { ..ledger.stack(share.version), quantity: share.amount })
  passed = fill(outputs, brought)
  for each in balance.imbalances(brought, passed) {
    @lost.push(Loss { id, kind: each.kind, amount: -each.change })
  }

  for stack in passed {
    share = Share { version: Version { item: stack.item, maker: id }, amount: stack.quantity }
    match uses_in_order(ledger, descent, share.version).first() {
      some(first_use) => @bring(first_use, share)
      none => @held.push(share)
    }
  }
}

// Fills an event's outputs with what its inputs brought. In `brought` and in the result, a stack's
// quantity is just the part that's surplus.
fn fill(outputs: [Stack], brought: [Stack]) -> List<Stack> {
  var passed = List<Stack>()
  for output in outputs.sorted_by(
    each => (not holder_brought_some(each, brought), -each.quantity)
  ) {
    left = balance.total(brought, output.kind) - balance.total(passed, output.kind)
    if left > 0 {
      passed.push(Stack { ..output, quantity: Int(min(left, output.quantity)) })
    }
  }

  passed
}

fn holder_brought_some(output: Stack, brought: [Stack]) -> Bool {
  brought.any(input => input.kind == output.kind and input.holder == output.holder)
}
