// The terms of the claims about surplus. A holder of none stands for all holders together.
part of surplus

// It's 0 for a gap, whose surplus is unknown.
spec fn known_surplus(ledger: Ledger, fork: Version, kind: Label) -> Int {
  stack = ledger.reported_stack(fork) else return 0
  if stack.kind == kind { stack.quantity * (ledger.times_named(fork) - 1) } else { 0 }
}

// ## Where the surplus is

// What's being brought into events that are still to be followed.
spec fn Flow.on_its_way(self, kind: Label, holder: Label?) -> Int {
  @brought.values().sum(inputs => units(inputs, kind, holder))
}

spec fn Flow.in_play(self, kind: Label, holder: Label?) -> Int {
  units(@held, kind, holder) + @on_its_way(kind, holder)
}

spec fn Flow.spent_by(self, ledger: Ledger, kind: Label, holder: Label?) -> Int {
  @spent.entry_list().sum(each => {
    is_counted =
      ledger.reported_stack(each.key) is some(stack) and shares.counts(stack, kind, holder)
    if is_counted { each.value } else { 0 }
  })
}

spec fn Flow.lost_of(self, kind: Label) -> Int {
  @lost.sum(loss => if loss.kind == kind { loss.amount } else { 0 })
}

spec fn Flow.seized(self, kind: Label) -> Int {
  @lost.sum(loss => if loss.is_seized and loss.kind == kind { loss.amount } else { 0 })
}

spec fn Flow.settled(self, ledger: Ledger, kind: Label) -> Int {
  units(@held, kind, none) + @spent_by(ledger, kind, none) + @lost_of(kind)
}

spec fn Flow.total(self, ledger: Ledger, kind: Label) -> Int {
  @settled(ledger, kind) + @on_its_way(kind, none)
}

spec fn Flow.debt(self, ledger: Ledger, kind: Label, holder: Label) -> Int {
  @spent_by(ledger, kind, holder) + @in_play(kind, holder)
}

// ## Whether shares agree with the stored events

// Whether a share's stack is the one that its maker reported.
spec fn is_real(ledger: Ledger, share: Share) -> Bool {
  ledger.reported_stack(Version { item: share.stack.item, maker: share.maker }) == some(share.stack)
}

// Whether nothing has consumed the version, and its stack has that many units.
spec fn is_there(ledger: Ledger, share: Share) -> Bool {
  ledger.times_named(Version { item: share.stack.item, maker: share.maker }) == 0
    and is_real(ledger, share)
    and 0 < share.amount <= share.stack.quantity
}

spec fn Flow.brings_real_stacks(self, ledger: Ledger) -> Bool {
  every _, inputs in @brought {
    every share in inputs { is_real(ledger, share) }
  }
}

spec fn Flow.lists_no_stack_twice(self) -> Bool {
  @held.all_distinct(share => (share.stack.item, share.maker))
}

// That holds so far, and none of this event's outputs is listed yet.
spec fn Flow.is_ready_for(self, id: EventId) -> Bool {
  @lists_no_stack_twice() and every share in @held { share.maker != id }
}

// Whether a loss is marked as seized exactly if its event is a SEIZE.
spec fn Flow.marks_just_seizures(self, ledger: Ledger) -> Bool {
  every loss in @lost {
    ledger.events.row(loss.id) is some(event) and loss.is_seized == (event.action is :seize)
  }
}

// ## What following one event may do

// Whether each new share fits its stack, and each that's held is in an output of this event.
spec fn Flow.has_placed_outputs(self, before: Flow, ledger: Ledger, id: EventId) -> Bool {
  @brings_real_stacks(ledger)
    and (every share in @held {
      before.held.has(share) or (share.maker == id and is_there(ledger, share))
    })
    and (if before.is_ready_for(id) { @lists_no_stack_twice() })
}

// What a SEIZE removes comes off the share that it's brought. The total stays the same, so those
// units are neither passed on nor owed.
spec fn Flow.credits_seizure(self, before: Flow, inputs: [Share], kept: [Stack]) -> Bool {
  if inputs is [share] {
    every kind: Label {
      @seized(kind) == before.seized(kind) + shares.recovered(share, kept, kind)
    }
  }
}

// A craft changes nobody's debt, and only what its holder didn't get back becomes spent.
spec fn Flow.keeps_debts(
  self,
  before: Flow,
  ledger: Ledger,
  inputs: [Share],
  outputs: [Stack],
) -> Bool {
  every kind: Label, holder: Label {
    used_up = max(0, units(inputs, kind, holder) - shares.room(outputs, kind, holder))
    @debt(ledger, kind, holder) == before.debt(ledger, kind, holder)
      and @spent_by(ledger, kind, holder) == before.spent_by(ledger, kind, holder) + used_up
  }
}
