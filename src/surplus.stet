// Follows the surplus of some forks from event to event, to where it ends up.
part surplus_terms

import ./events { Action, EventId, Label, Stack, Version }
import ./ledger { Ledger }
import ./lineage { Descendant }
import ./shares { Share, units }

pub data Loss is Ordered { id: EventId, kind: Label, amount: i128, is_seized: Bool }

// Where the surplus has got to. Nothing here is in any set order.
pub type Flow {
  brought: Map<EventId, List<Share>> = Map(),  // Into each event that's still to be followed.
  pub readonly held: List<Share> = [],
  pub readonly spent: Map<Version, i128> = Map(),
  pub readonly lost: List<Loss> = [],
}

// There can be millions of these, so a caller shouldn't have to sort a copy.
pub fn Flow.sort_held(edit self) { shares.sort_by_version(edit @held) }

type Descent = Map<EventId, Descendant>

// However many forks there are, each event is followed once, when all its inputs have their shares.
pub fn follow(ledger: Ledger, forks: [Version]) -> Flow {
  // For each kind, what's held, spent and lost adds up to exactly the known surplus.
  claim if ledger.is_valid() {
    every kind: Label {
      result.settled(ledger, kind) == forks.sum(fork => known_surplus(ledger, fork, kind))
    }
  }

  // Nothing is to be taken that isn't there, or from a stack that descends from none of the forks.
  claim if ledger.is_valid() {
    every share in result.held {
      is_there(ledger, share) and lineage.descends_from_any(ledger, share.maker, forks)
    }
  }

  claim if ledger.is_valid() { result.lists_no_stack_twice() }
  claim result.marks_just_seizures(ledger)

  descent = lineage.descendants_makers_first(ledger, forks)
  var flow = Flow {}
  for done, fork in forks {
    invariant if ledger.is_valid() {
      every kind: Label {
        flow.total(ledger, kind) == forks[..done].sum(each => known_surplus(ledger, each, kind))
      }
    }

    invariant if ledger.is_valid() { flow.brings_real_stacks(ledger) }

    flow.add_fork(ledger, descent, fork)
  }

  for id, _ in descent {
    invariant if ledger.is_valid() {
      every kind: Label {
        flow.total(ledger, kind) == forks.sum(fork => known_surplus(ledger, fork, kind))
      }
    }

    invariant if ledger.is_valid() { flow.brings_real_stacks(ledger) }
    invariant if ledger.is_valid() {
      flow.lists_no_stack_twice() and every share in flow.held { not _rest.has(share.maker) }
    }

    flow.go_through(ledger, descent, id)
  }

  if not flow.brought.is_empty() { panic("an event comes after all that bring it anything") }
  flow
}

fn Flow.add_fork(edit self, ledger: Ledger, descent: Descent, fork: Version) {
  claim if ledger.is_valid() {
    every kind: Label {
      @total(ledger, kind) == (old self).total(ledger, kind) + known_surplus(ledger, fork, kind)
    }
  }

  claim if ledger.is_valid() and (old self).brings_real_stacks(ledger) {
    @brings_real_stacks(ledger)
  }

  stack = ledger.version(fork).stack else return
  for done, id in uses_in_order(ledger, descent, fork)[1..] {
    invariant if ledger.is_valid() {
      every kind: Label {
        @total(ledger, kind)
          == (old self).total(ledger, kind)
            + if stack.kind == kind { stack.quantity * done } else { 0 }
      }
    }

    @bring(id, Share.all_of(fork.maker, stack))
  }
}

// An event comes once for each time that it names the version. Which of its inputs counts as the
// first use makes no difference, since they have the same kind and holder. Seizures come last, so
// that the copy that staff took counts as the surplus.
fn uses_in_order(ledger: Ledger, descent: Descent, version: Version) -> List<EventId> {
  claim if ledger.is_valid() { result.size == ledger.times_named(version) }

  ledger.consumers_of(version).sorted_by(id => {
    consumer = descent[id]
    (consumer.action is :seize, consumer.at, id)
  })
}

fn Flow.bring(edit self, id: EventId, share: Share) {
  claim every kind: Label, holder: Label? {
    @on_its_way(kind, holder) == (old self).on_its_way(kind, holder) + units([share], kind, holder)
  }

  claim every ledger: Ledger {
    if (old self).brings_real_stacks(ledger) and is_real(ledger, share) {
      @brings_real_stacks(ledger)
    }
  }

  spec earlier = @brought.get(id) else []
  @brought.get_or_insert(id, []).push(share)
  prove @brought.get(id) == some(earlier + [share])
  prove every kind: Label, holder: Label? {
    units(@brought[id], kind, holder) == units(earlier, kind, holder) + units([share], kind, holder)
  }
}

fn Flow.go_through(edit self, ledger: Ledger, descent: Descent, id: EventId) {
  spec was_sound = ledger.is_valid() and (old self).brings_real_stacks(ledger)
  claim if was_sound {
    every kind: Label { @total(ledger, kind) == (old self).total(ledger, kind) }
  }

  claim if was_sound { @has_placed_outputs(old self, ledger, id) }
  claim if (old self).marks_just_seizures(ledger) { @marks_just_seizures(ledger) }

  claim if was_sound
      and ledger.events.row(id) is some(stored)
      and descent.get(id) is some(descendant)
      and not descendant.descends_from_itself
      and (old @brought).get(id) is some(inputs) {
    match stored.action {
      :seize => @credits_seizure(old self, inputs, stored.outputs)
      :craft => @keeps_debts(old self, ledger, inputs, stored.outputs)
      else => true
    }
  }

  var left = @brought.swap_remove(id) else return
  event = ledger.event(id)

  // On a cycle, a share that's passed on could come back to an event that's already been followed.
  if descent[id].descends_from_itself { return @lose(id, event.action, left) }

  passed = shares.pass_on(edit left, id, event)
  @place(ledger, descent, id, passed)
  if event.action is :craft { @spend(left) } else { @lose(id, event.action, left) }
}

// Each of an event's outputs takes its share into its first use, or else still holds it.
fn Flow.place(edit self, ledger: Ledger, descent: Descent, id: EventId, passed: [Share]) {
  proved require ledger.events.row(id) is some(event)
    and shares.are_in_outputs(passed, id, event.outputs)
  claim every kind: Label, holder: Label? {
    @in_play(kind, holder) == (old self).in_play(kind, holder) + units(passed, kind, holder)
  }

  claim if ledger.is_valid() and (old self).brings_real_stacks(ledger) {
    @has_placed_outputs(old self, ledger, id)
  }

  for done, share in passed {
    invariant every kind: Label, holder: Label? {
      @in_play(kind, holder)
        == (old self).in_play(kind, holder) + units(passed[..done], kind, holder)
    }

    invariant if ledger.is_valid() and (old self).is_ready_for(id) {
      @lists_no_stack_twice() and every each in @held {
        each.maker != id or passed[..done].any(earlier => earlier.stack.item == each.stack.item)
      }
    }

    prove if ledger.is_valid() { is_real(ledger, share) }
    match uses_in_order(ledger, descent, share.version()).first() {
      some(first_use) => @bring(first_use, share)
      none => @held.push(share)
    }
  }
}

fn Flow.spend(edit self, left: [Share]) {
  claim every ledger: Ledger, kind: Label, holder: Label? {
    if every share in left { is_real(ledger, share) } {
      @spent_by(ledger, kind, holder)
        == (old self).spent_by(ledger, kind, holder) + units(left, kind, holder)
    }
  }

  for done, share in left {
    invariant every ledger: Ledger, kind: Label, holder: Label? {
      if every each in left { is_real(ledger, each) } {
        @spent_by(ledger, kind, holder)
          == (old self).spent_by(ledger, kind, holder) + units(left[..done], kind, holder)
      }
    }

    if share.amount > 0 { @spent.get_or_insert(share.version(), 0) += share.amount }
  }
}

// An event has one loss of each kind.
fn Flow.lose(edit self, id: EventId, action: Action, left: [Share]) {
  claim every kind: Label {
    @lost_of(kind) == (old self).lost_of(kind) + units(left, kind, none)
  }

  claim if action is :seize {
    every kind: Label {
      @seized(kind) == (old self).seized(kind) + units(left, kind, none)
    }
  }

  claim every loss in @lost {
    (old @lost).has(loss) or (loss.id == id and loss.is_seized == (action is :seize))
  }

  for kind, amount in totals_by_kind(left) {
    @lost.push(Loss { id, kind, amount, is_seized: action is :seize })
  }
}

fn totals_by_kind(left: [Share]) -> Map<Label, i128> {
  claim every kind: Label { (result.get(kind) else 0) == units(left, kind, none) }

  var totals = Map<Label, i128>()
  for share in left {
    if share.amount > 0 { totals.get_or_insert(share.stack.kind, 0) += share.amount }
  }

  totals
}
