// Answers the staff's questions. An answer can be very long, so it's made in two parts: `outline`
// finds what it's about, and `describe` writes a piece of it at a time.
import ./events { Version }
import ./ledger { Ledger }
import ./protocol { Query }

pub type Topic = fork(Version)

pub fn outline(ledger: Ledger, query: Query) -> List<Topic> {
  match query {
    :forks => ledger.forks().map(version => Topic.fork(version))
  }
}

// Returns whole lines.
pub fn describe(ledger: Ledger, topics: [Topic]) -> Text {
  var text = ""
  for topic in topics {
    match topic {
      :fork(version) => text.add(fork_line(ledger, version))
    }
  }

  text
}

fn fork_line(ledger: Ledger, version: Version) -> Text {
  known = ledger.version(version)
  surplus: Text = match known.stack {
    some(stack) => "{surplus(stack.quantity, known.use_count)} {stack.kind}"
    none => "unknown"
  }

  "fork {version} consumed {known.use_count} surplus {surplus}\n"
}

// The first use was due, and each later one made the whole stack again out of nothing.
fn surplus(quantity: Int, use_count: Size) -> i128 { i128(quantity) * (use_count - 1) }
