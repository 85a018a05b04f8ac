// Answers a staff member's queries. Each answer shows the ledger as it was at one moment.
import server/listener
import server/store
import ./events { World }
import ./ledger { database }
import ./protocol { Query }
import ./recall
import ./reports
import ./topics { forks_among, listed_forks }
import ./wording

const max_query_size = 1_024
const topics_per_read = 64

pub fn serve(edit connection: listener.Connection, roster: [World]) {
  // No world is left out of those that a gap waits for.
  claim before wording.describe(_, awaited, _) { awaited == roster }

  connection.send("OK\n")
  loop {
    connection.mark_idle()
    match read_query(edit connection) {
      some(query) => answer(edit connection, roster, query)
      none => connection.send("ERR malformed\n")
    }
  }
}

// A malformed one is none.
fn read_query(edit connection: listener.Connection) -> Query? {
  line = connection.read_line(max_query_size) catch :too_long {
    connection.skip_line()
    return none
  }

  protocol.parse_query(line)
}

// An answer can be very long, so its topics are chosen first, and then written a few at a time. A
// RECALL's topics are its forks, and it goes on to say where their surplus is.
fn answer(edit connection: listener.Connection, roster: [World], query: Query) {
  // A RECALL that isn't refused accounts for just the forks that it lists.
  claim before recall.amounts(_, forks) {
    any reports.outline(_, _, asked) returned chosen {
      asked == query and chosen is :found(listed) and forks == listed_forks(listed)
    }
  }

  claim if succeeds and query is :recall(_) | :recall_all {
    recall.amounts returned _ or reports.outline returned :unknown | :unforked
  }

  connection.flush()  // Earlier answers mustn't wait for this one.
  snapshot = database.state()
  outline = store.read_state(copy snapshot, ledger => reports.outline(ledger, roster, query))
  topics = match take outline {
    :found(found) => found
    :unknown => return connection.send("ERR unknown\n")
    :unforked => return connection.send("ERR unforked\n")
  }

  for piece in topics.chunks(topics_per_read) {
    connection.send(
      store.read_state(copy snapshot, ledger => wording.describe(ledger, roster, piece))
    )
  }

  if query.is_recall() {
    amounts = store.read_state(copy snapshot, ledger => recall.amounts(ledger, forks_among(topics)))
    for piece in amounts { connection.send(piece) }
  }

  connection.send("OK\n")
}
