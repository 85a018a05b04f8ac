// Tells staff how much to take back, and from whom.
import ./events { Label, Stack, Version }
import ./ledger { Ledger }
import ./shares { Share }
import ./surplus { Flow, Loss }

// The result of a read is copied in one step, while the worlds wait. That's slow if it has millions
// of small parts, so the amounts leave their read as large pieces of text, and not as topics.
const lines_per_piece = 2_048

data Debt { holder: Label, kind: Label, amount: i128 }

// Returns the lines of a RECALL that follow its forks, several to a piece.
pub fn amounts(ledger: Ledger, forks: [Version]) -> List<Text> {
  claim before surplus.follow(_, followed) { followed == forks }

  var flow = surplus.follow(ledger, forks)
  flow.sort_held()
  var pieces = List<Text>()
  add_lines(
    edit pieces,
    debts(ledger, flow).sorted_by(debt => (debt.kind[..], -debt.amount, debt.holder[..])),
    debt => "owes {debt.holder} {debt.amount} {debt.kind}\n",
  )
  add_lines(edit pieces, flow.held, share => take_line(share))
  add_lines(
    edit pieces,
    flow.spent.keys().sorted(),
    version => spent_line(ledger, version, flow.spent[version]),
  )
  add_lines(edit pieces, flow.lost.sorted(), loss => lost_line(loss))
  pieces
}

fn add_lines<T>(edit pieces: List<Text>, items: [T], line: fn(T) -> Text) {
  for chunk in items.chunks(lines_per_piece) { pieces.push(chunk.map(item => line(item)).join("")) }
}

fn debts(ledger: Ledger, flow: Flow) -> List<Debt> {
  var totals = Map<(Label, Label), i128>()
  for share in flow.held { charge(edit totals, share.stack, share.amount) }
  for version, amount in flow.spent { charge(edit totals, ledger.stack(version), amount) }
  totals.map(((holder, kind), amount) => Debt { holder, kind, amount })
}

fn charge(edit totals: Map<(Label, Label), i128>, stack: Stack, amount: i128) {
  totals.get_or_insert((stack.holder, stack.kind), 0) += amount
}

fn take_line(share: Share) -> Text {
  spec version = Version { item: share.stack.item, maker: share.maker }
  spec made = share.stack
  claim result == "take {version} {share.amount} of {made.quantity} {made.kind} {made.holder}\n"

  stack = share.stack
  "take {share.version()} {share.amount} of {stack.quantity} {stack.kind} {stack.holder}\n"
}

fn spent_line(ledger: Ledger, version: Version, amount: i128) -> Text {
  claim if ledger.is_valid() {
    ledger.reported_stack(version) is some(made)
      and result == "spent {version} {amount} {made.kind} {made.holder}\n"
  }

  stack = ledger.stack(version)
  "spent {version} {amount} {stack.kind} {stack.holder}\n"
}

fn lost_line(loss: Loss) -> Text {
  ending = if loss.is_seized { " seized" } else { "" }
  "lost {loss.id} {loss.amount} {loss.kind}{ending}\n"
}
