// The terms of the claims about surplus. Kinds and quantities come from the stored events alone.
part of surplus

// It's 0 for a gap, whose surplus is unknown.
spec fn known_surplus(ledger: Ledger, fork: Version, kind: Label) -> Int {
  stack = ledger.reported_stack(fork) else return 0
  if stack.kind == kind { stack.quantity * (ledger.times_named(fork) - 1) } else { 0 }
}

spec fn is_of_kind(ledger: Ledger, version: Version, kind: Label) -> Bool {
  ledger.reported_stack(version) is some(stack) and stack.kind == kind
}

spec fn units(ledger: Ledger, shares: [Share], kind: Label) -> Int {
  shares.sum(share => if is_of_kind(ledger, share.version, kind) { share.amount } else { 0 })
}

// How much of a kind is held, spent or lost.
spec fn Flow.settled(self, ledger: Ledger, kind: Label) -> Int {
  units(ledger, @held, kind)
    + @spent.entry_list()
      .sum(each => if is_of_kind(ledger, each.key, kind) { each.value } else { 0 })
    + @lost.sum(loss => if loss.kind == kind { loss.amount } else { 0 })
}

// That, and what's still on its way.
spec fn Flow.total(self, ledger: Ledger, kind: Label) -> Int {
  @settled(ledger, kind) + @brought.values().sum(shares => units(ledger, shares, kind))
}

spec fn belongs_to(ledger: Ledger, version: Version, holder: Label, kind: Label) -> Bool {
  ledger.reported_stack(version) is some(stack) and stack.holder == holder and stack.kind == kind
}

spec fn units_of(ledger: Ledger, shares: [Share], holder: Label, kind: Label) -> Int {
  shares.sum(share => if belongs_to(ledger, share.version, holder, kind) {
    share.amount
  } else {
    0
  })
}

spec fn Flow.spent_by(self, ledger: Ledger, holder: Label, kind: Label) -> Int {
  @spent.entry_list()
    .sum(each => if belongs_to(ledger, each.key, holder, kind) { each.value } else { 0 })
}

// What a holder has spent, still holds, or is bringing into events that are still to be followed.
spec fn Flow.debt(self, ledger: Ledger, holder: Label, kind: Label) -> Int {
  @spent_by(ledger, holder, kind)
    + units_of(ledger, @held, holder, kind)
    + @brought.values().sum(shares => units_of(ledger, shares, holder, kind))
}

// How much more of a kind a holder brought into a craft than it gave back to them.
spec fn shortfall(
  ledger: Ledger,
  shares: [Share],
  outputs: [Stack],
  holder: Label,
  kind: Label,
) -> Int {
  max(0, units_of(ledger, shares, holder, kind) - change.held_by(outputs, holder, kind))
}

// Whether nothing has consumed the version, and its stack has that many units.
spec fn is_there(ledger: Ledger, share: Share) -> Bool {
  ledger.times_named(share.version) == 0 and fits(ledger, share)
}

spec fn fits(ledger: Ledger, share: Share) -> Bool {
  ledger.reported_stack(share.version) is some(stack) and share.amount <= stack.quantity
}

// Whether each of `stacks` is all or part of a different output of the event.
spec fn are_within_outputs(ledger: Ledger, id: EventId, stacks: [Stack]) -> Bool {
  stacks.all_distinct(stack => stack.item) and every stack in stacks {
    ledger.reported_stack(Version { item: stack.item, maker: id }) is some(made)
      and made.kind == stack.kind
      and made.holder == stack.holder
      and stack.quantity <= made.quantity
  }
}

// Whether each has the kind and the holder of its version.
spec fn are_reported(ledger: Ledger, brought: [Brought]) -> Bool {
  every each in brought {
    ledger.reported_stack(each.version) is some(made)
      and made.kind == each.kind
      and made.holder == each.holder
  }
}

spec fn Flow.lists_no_stack_twice(self) -> Bool { @held.all_distinct(share => share.version) }

// That holds so far, and none of this event's outputs is listed yet.
spec fn Flow.is_ready_for(self, id: EventId) -> Bool {
  @lists_no_stack_twice() and every share in @held { share.version.maker != id }
}

// Whether a loss is marked as seized exactly if its event is a SEIZE.
spec fn Flow.marks_just_seizures(self, ledger: Ledger) -> Bool {
  every loss in @lost {
    ledger.events.row(loss.id) is some(event) and loss.is_seized == (event.action is :seize)
  }
}

spec fn Flow.seized(self, kind: Label) -> Int {
  @lost.sum(loss => if loss.is_seized and loss.kind == kind { loss.amount } else { 0 })
}

// How much of a share is among the units that a SEIZE of its stack removed, if those go first.
spec fn recovered(ledger: Ledger, share: Share, kept: [Stack], kind: Label) -> Int {
  input = ledger.reported_stack(share.version) else return 0
  removed = input.quantity - balance.units(kept, kind)
  if input.kind == kind and removed > 0 { min(share.amount, removed) } else { 0 }
}
