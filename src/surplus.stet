// Follows the surplus of some forks from event to event, to where it ends up.
part surplus_terms

import ./balance
import ./change { Brought }
import ./events { Action, EventId, Label, Quantity, Stack, Version }
import ./ledger { Ledger }
import ./lineage { Descendant }

// Some units of a version that are surplus.
pub data Share is Ordered { version: Version, amount: Quantity }

pub data Loss is Ordered { id: EventId, kind: Label, amount: i128, is_seized: Bool }

// Where the surplus has got to. Nothing here is in any set order.
pub type Flow {
  brought: Map<EventId, List<Share>> = Map(),  // Into each event that's still to be followed.
  pub readonly held: List<Share> = [],
  pub readonly spent: Map<Version, i128> = Map(),
  pub readonly lost: List<Loss> = [],
}

type Descent = Map<EventId, Descendant>

// However many forks there are, each event is followed once, when all its inputs have their shares.
pub fn follow(ledger: Ledger, forks: [Version]) -> Flow {
  // For each kind, what's held, spent and lost adds up to exactly the known surplus.
  claim if ledger.is_valid() {
    every kind: Label {
      result.settled(ledger, kind) == forks.sum(fork => known_surplus(ledger, fork, kind))
    }
  }

  // Nothing is to be taken that isn't there, or from a stack that descends from none of the forks.
  claim if ledger.is_valid() {
    every share in result.held {
      is_there(ledger, share) and lineage.descends_from_any(ledger, share.version.maker, forks)
    }
  }

  claim if ledger.is_valid() { result.lists_no_stack_twice() }
  claim result.marks_just_seizures(ledger)

  descent = lineage.descent(ledger, forks)
  var flow = Flow {}
  for done, fork in forks {
    invariant if ledger.is_valid() {
      every kind: Label {
        flow.total(ledger, kind) == forks[..done].sum(each => known_surplus(ledger, each, kind))
      }
    }

    flow.add_fork(ledger, descent, fork)
  }

  for id, _ in descent {
    invariant if ledger.is_valid() {
      every kind: Label {
        flow.total(ledger, kind) == forks.sum(fork => known_surplus(ledger, fork, kind))
      }
    }

    invariant if ledger.is_valid() {
      flow.lists_no_stack_twice()
        and every share in flow.held { not _rest.has(share.version.maker) }
    }

    flow.go_through(ledger, descent, id)
  }

  if not flow.brought.is_empty() { panic("an event comes after all that bring it anything") }
  flow
}

fn Flow.add_fork(edit self, ledger: Ledger, descent: Descent, fork: Version) {
  claim if ledger.is_valid() {
    every kind: Label {
      @total(ledger, kind) == (old self).total(ledger, kind) + known_surplus(ledger, fork, kind)
    }
  }

  stack = ledger.version(fork).stack else return
  for done, id in uses_in_order(ledger, descent, fork)[1..] {
    invariant if ledger.is_valid() {
      every kind: Label {
        @total(ledger, kind)
          == (old self).total(ledger, kind)
            + if stack.kind == kind { stack.quantity * done } else { 0 }
      }
    }

    @bring(id, Share { version: fork, amount: stack.quantity })
  }
}

// An event comes once for each time that it names the version. Which of its inputs counts as the
// first use makes no difference, since they have the same kind and holder. Seizures come last, so
// that the copy that staff took counts as the surplus.
fn uses_in_order(ledger: Ledger, descent: Descent, version: Version) -> List<EventId> {
  claim if ledger.is_valid() { result.size == ledger.times_named(version) }

  ledger.consumers_of(version).sorted_by(id => {
    consumer = descent[id]
    (consumer.action is :seize, consumer.at, id)
  })
}

fn Flow.bring(edit self, id: EventId, share: Share) {
  claim every ledger: Ledger, kind: Label {
    @total(ledger, kind) == (old self).total(ledger, kind) + units(ledger, [share], kind)
  }

  claim every ledger: Ledger, holder: Label, kind: Label {
    @debt(ledger, holder, kind)
      == (old self).debt(ledger, holder, kind) + units_of(ledger, [share], holder, kind)
  }

  spec earlier = @brought.get(id) else []
  @brought.get_or_insert(id, []).push(share)
  prove @brought.get(id) == some(earlier + [share])
  prove every ledger: Ledger, holder: Label, kind: Label {
    units_of(ledger, @brought[id], holder, kind)
      == units_of(ledger, earlier, holder, kind) + units_of(ledger, [share], holder, kind)
  }
}

fn Flow.go_through(edit self, ledger: Ledger, descent: Descent, id: EventId) {
  claim if ledger.is_valid() {
    every kind: Label { @total(ledger, kind) == (old self).total(ledger, kind) }
  }

  claim if ledger.is_valid() {
    every share in @held {
      (old @held).has(share) or (share.version.maker == id and is_there(ledger, share))
    }
  }

  claim if ledger.is_valid() and (old self).is_ready_for(id) { @lists_no_stack_twice() }
  claim if (old self).marks_just_seizures(ledger) { @marks_just_seizures(ledger) }

  // What a SEIZE removes comes off the share that it's brought. The total stays the same, so those
  // units are neither passed on nor owed.
  claim if ledger.is_valid()
      and ledger.events.row(id) is some(seizure)
      and seizure.action is :seize
      and descent.get(id) is some(descendant)
      and not descendant.descends_from_itself
      and (old @brought).get(id) is some([share])
      and fits(ledger, share) {
    every kind: Label {
      @seized(kind) == (old self).seized(kind) + recovered(ledger, share, seizure.outputs, kind)
    }
  }

  // A craft changes nobody's debt, and only what its holder didn't get back becomes spent.
  claim if ledger.is_valid()
      and ledger.events.row(id) is some(craft)
      and craft.action is :craft
      and descent.get(id) is some(descendant)
      and not descendant.descends_from_itself
      and (old @brought).get(id) is some(inputs) {
    every holder: Label, kind: Label {
      @debt(ledger, holder, kind) == (old self).debt(ledger, holder, kind)
        and @spent_by(ledger, holder, kind)
          == (old self).spent_by(ledger, holder, kind)
            + shortfall(ledger, inputs, craft.outputs, holder, kind)
    }
  }

  shares = @brought.swap_remove(id) else return
  event = ledger.event(id)
  if descent[id].descends_from_itself {
    @pass_on(ledger, descent, id, event.action, shares, [])
  } else if event.action.carries_over {
    @pass_on(ledger, descent, id, event.action, shares, event.outputs)
  } else {
    @craft(ledger, descent, id, shares, event.outputs)
  }
}

// What doesn't fit in the change is spent.
fn Flow.craft(
  edit self,
  ledger: Ledger,
  descent: Descent,
  id: EventId,
  shares: [Share],
  outputs: [Stack],
) {
  proved require if ledger.is_valid() { are_within_outputs(ledger, id, outputs) }
  claim if ledger.is_valid() {
    every kind: Label {
      @total(ledger, kind) == (old self).total(ledger, kind) + units(ledger, shares, kind)
    }
  }

  claim if ledger.is_valid() {
    every share in @held {
      (old @held).has(share) or (share.version.maker == id and is_there(ledger, share))
    }
  }

  claim if ledger.is_valid() and (old self).is_ready_for(id) { @lists_no_stack_twice() }
  claim @lost == old @lost
  claim if ledger.is_valid() {
    every holder: Label, kind: Label {
      @debt(ledger, holder, kind)
          == (old self).debt(ledger, holder, kind) + units_of(ledger, shares, holder, kind)
        and @spent_by(ledger, holder, kind)
          == (old self).spent_by(ledger, holder, kind)
            + shortfall(ledger, shares, outputs, holder, kind)
    }
  }

  var left = look_up(ledger, shares.sorted())
  passed = change.give(edit left, outputs)
  @spend(left)
  @place(ledger, descent, id, passed)
}

fn look_up(ledger: Ledger, shares: [Share]) -> List<Brought> {
  claim if ledger.is_valid() { are_reported(ledger, result) }
  claim if ledger.is_valid() {
    every kind: Label { change.units(result, kind) == units(ledger, shares, kind) }
  }

  claim if ledger.is_valid() {
    every holder: Label, kind: Label {
      change.brought_by(result, holder, kind) == units_of(ledger, shares, holder, kind)
    }
  }

  shares.map(share => {
    input = ledger.stack(share.version)
    Brought { version: share.version, kind: input.kind, holder: input.holder, amount: share.amount }
  })
}

fn Flow.spend(edit self, left: [Brought]) {
  claim every ledger: Ledger, kind: Label {
    if are_reported(ledger, left) {
      @total(ledger, kind) == (old self).total(ledger, kind) + change.units(left, kind)
    }
  }

  claim every ledger: Ledger, holder: Label, kind: Label {
    if are_reported(ledger, left) {
      @spent_by(ledger, holder, kind)
        == (old self).spent_by(ledger, holder, kind) + change.brought_by(left, holder, kind)
    }
  }

  for done, each in left {
    invariant every ledger: Ledger, holder: Label, kind: Label {
      if are_reported(ledger, left) {
        @spent_by(ledger, holder, kind)
          == (old self).spent_by(ledger, holder, kind)
            + change.brought_by(left[..done], holder, kind)
      }
    }

    invariant every ledger: Ledger, kind: Label {
      if are_reported(ledger, left) {
        @total(ledger, kind) == (old self).total(ledger, kind) + change.units(left[..done], kind)
      }
    }

    if each.amount > 0 { @spent.get_or_insert(each.version, 0) += each.amount }
  }
}

// What's seized, or doesn't fit in `outputs`, is lost.
fn Flow.pass_on(
  edit self,
  ledger: Ledger,
  descent: Descent,
  id: EventId,
  action: Action,
  shares: [Share],
  outputs: [Stack],
) {
  proved require if ledger.is_valid() { are_within_outputs(ledger, id, outputs) }
  claim if ledger.is_valid() {
    every kind: Label {
      @total(ledger, kind) == (old self).total(ledger, kind) + units(ledger, shares, kind)
    }
  }

  claim if ledger.is_valid() {
    every share in @held {
      (old @held).has(share) or (share.version.maker == id and is_there(ledger, share))
    }
  }

  claim if ledger.is_valid() and (old self).is_ready_for(id) { @lists_no_stack_twice() }
  claim every loss in @lost {
    (old @lost).has(loss) or (loss.id == id and loss.is_seized == (action is :seize))
  }

  claim if ledger.is_valid() and action is :seize and shares is [share] and fits(ledger, share) {
    every kind: Label {
      @seized(kind) == (old self).seized(kind) + recovered(ledger, share, outputs, kind)
    }
  }

  brought = shares.map(share => Stack { ..ledger.stack(share.version), quantity: share.amount })
  passed = fill(outputs, if action is :seize { unseized(ledger, shares, outputs) } else { brought })
  prove if ledger.is_valid() {
    every kind: Label { balance.units(brought, kind) == units(ledger, shares, kind) }
  }

  @lose(id, action, balance.imbalances(brought, passed))
  @place(ledger, descent, id, passed)
}

// Each of an event's outputs takes its share into its first use, or else still holds it.
fn Flow.place(edit self, ledger: Ledger, descent: Descent, id: EventId, passed: [Stack]) {
  proved require if ledger.is_valid() { are_within_outputs(ledger, id, passed) }
  claim if ledger.is_valid() {
    every kind: Label {
      @total(ledger, kind) == (old self).total(ledger, kind) + balance.units(passed, kind)
    }
  }

  claim if ledger.is_valid() {
    every share in @held {
      (old @held).has(share) or (share.version.maker == id and is_there(ledger, share))
    }
  }

  claim if ledger.is_valid() and (old self).is_ready_for(id) { @lists_no_stack_twice() }

  claim if ledger.is_valid() {
    every holder: Label, kind: Label {
      @debt(ledger, holder, kind)
        == (old self).debt(ledger, holder, kind) + change.held_by(passed, holder, kind)
    }
  }

  for done, stack in passed {
    invariant if ledger.is_valid() {
      every holder: Label, kind: Label {
        @debt(ledger, holder, kind)
          == (old self).debt(ledger, holder, kind) + change.held_by(passed[..done], holder, kind)
      }
    }

    invariant if ledger.is_valid() {
      every kind: Label {
        @total(ledger, kind) == (old self).total(ledger, kind) + balance.units(passed[..done], kind)
      }
    }

    invariant if ledger.is_valid() {
      every each in @held {
        (old @held).has(each) or (each.version.maker == id and is_there(ledger, each))
      }
    }

    invariant if ledger.is_valid() and (old self).is_ready_for(id) {
      @lists_no_stack_twice() and every each in @held {
        each.version.maker != id or passed[..done].any(earlier => earlier.item == each.version.item)
      }
    }

    share = Share { version: Version { item: stack.item, maker: id }, amount: stack.quantity }
    prove if ledger.is_valid() {
      ledger.reported_stack(share.version) is some(made)
        and made.kind == stack.kind
        and share.amount <= made.quantity
    }

    match uses_in_order(ledger, descent, share.version).first() {
      some(first_use) => @bring(first_use, share)
      none => @held.push(share)
    }
  }
}

fn Flow.lose(edit self, id: EventId, action: Action, shortfalls: [balance.Imbalance]) {
  claim every ledger: Ledger, kind: Label {
    @total(ledger, kind) == (old self).total(ledger, kind) - balance.change_in(shortfalls, kind)
  }

  claim every loss in @lost {
    (old @lost).has(loss) or (loss.id == id and loss.is_seized == (action is :seize))
  }

  claim if action is :seize {
    every kind: Label {
      @seized(kind) == (old self).seized(kind) - balance.change_in(shortfalls, kind)
    }
  }

  for each in shortfalls {
    @lost.push(Loss { id, kind: each.kind, amount: -each.change, is_seized: action is :seize })
  }
}

// The units that a SEIZE removes come off its input's share first. Returns the rest of that share.
fn unseized(ledger: Ledger, shares: [Share], kept: [Stack]) -> List<Stack> {
  claim if ledger.is_valid() {
    every kind: Label {
      balance.units(result, kind)
        == units(ledger, shares, kind) - shares.sum(share => recovered(ledger, share, kept, kind))
    }
  }

  var left = List<Stack>()
  for share in shares {
    input = ledger.stack(share.version)
    removed = max(input.quantity - balance.total(kept, input.kind), 0)
    if share.amount > removed {
      left.push(Stack { ..input, quantity: Int(share.amount - removed) })
    }
  }

  left
}

// Fills an event's outputs with what its inputs brought. In `brought` and in the result, a stack's
// quantity is just the part that's surplus.
fn fill(outputs: [Stack], brought: [Stack]) -> List<Stack> {
  // All that fits is passed on, and no more than was brought.
  claim every kind: Label {
    balance.units(result, kind) == min(balance.units(brought, kind), balance.units(outputs, kind))
  }

  claim every each in result {
    any output in outputs {
      each == Stack { ..output, quantity: each.quantity } and each.quantity <= output.quantity
    }
  }

  claim if outputs.all_distinct(each => each.item) { result.all_distinct(each => each.item) }

  var passed = List<Stack>()
  queue = outputs.sorted_by(each => (not holder_brought_some(each, brought), -each.quantity))
  for done, output in queue {
    invariant every kind: Label {
      balance.units(passed, kind)
        == min(balance.units(brought, kind), balance.units(queue[..done], kind))
    }

    invariant every each in passed { queue[..done].any(earlier => earlier.item == each.item) }
    invariant if queue.all_distinct(each => each.item) { passed.all_distinct(each => each.item) }

    left = balance.total(brought, output.kind) - balance.total(passed, output.kind)
    if left > 0 {
      passed.push(Stack { ..output, quantity: Int(min(left, output.quantity)) })
    }
  }

  passed
}

fn holder_brought_some(output: Stack, brought: [Stack]) -> Bool {
  brought.any(input => input.kind == output.kind and input.holder == output.holder)
}
