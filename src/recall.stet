// Tells staff how much to take back, and from whom.
import ./events { Label, Stack, Version }
import ./ledger { Ledger }
import ./surplus { Flow, Loss, Share }

pub data Debt { holder: Label, kind: Label, amount: i128 }

// A line of a RECALL, after its forks.
pub type Entry = owes(Debt) | take_back(Share) | spent(version: Version, amount: i128) | lost(Loss)

pub fn entries(ledger: Ledger, forks: [Version]) -> List<Entry> {
  flow = surplus.follow(ledger, forks)
  owed = debts(ledger, flow).sorted_by(debt => (debt.kind[..], -debt.amount, debt.holder[..]))
  held = flow.held.sorted_by(share => share.version)
  spent = flow.spent.entry_list().sorted_by(each => each.key)
  lost = flow.lost.sorted_by(loss => (loss.id, loss.kind[..]))
  owed.map(debt => Entry.owes(debt))
    + held.map(share => Entry.take_back(share))
    + spent.map(each => Entry.spent(each.key, each.value))
    + lost.map(loss => Entry.lost(loss))
}

fn debts(ledger: Ledger, flow: Flow) -> List<Debt> {
  var totals = Map<(Label, Label), i128>()
  for share in flow.held {
    charge(edit totals, ledger.stack(share.version), share.amount)
  }

  for version, amount in flow.spent { charge(edit totals, ledger.stack(version), amount) }
  totals.map(((holder, kind), amount) => Debt { holder, kind, amount })
}

fn charge(edit totals: Map<(Label, Label), i128>, stack: Stack, amount: i128) {
  totals.get_or_insert((stack.holder, stack.kind), 0) += amount
}

pub fn line(ledger: Ledger, entry: Entry) -> Text {
  match entry {
    :owes(debt) => "owes {debt.holder} {debt.amount} {debt.kind}\n"
    :take_back(share) => {
      stack = ledger.stack(share.version)
      "take {share.version} {share.amount} of {stack.quantity} {stack.kind} {stack.holder}\n"
    }
    :spent(version, amount) => {
      stack = ledger.stack(version)
      "spent {version} {amount} {stack.kind} {stack.holder}\n"
    }
    :lost(loss) => "lost {loss.id} {loss.amount} {loss.kind}\n"
  }
}
