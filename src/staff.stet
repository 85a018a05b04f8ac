// Answers a staff member's queries. Each answer shows the ledger as it was at one moment.
import server/listener
import server/store
import ./events { World }
import ./ledger { database }
import ./protocol { Query }
import ./reports

const max_query_size = 1_024
const topics_per_read = 64

pub fn serve(edit connection: listener.Connection, roster: [World]) {
  connection.send("OK\n")
  loop {
    connection.mark_idle()
    match protocol.parse_query(connection.read_line(max_query_size)) {
      some(query) => answer(edit connection, roster, query)
      none => connection.send("ERR malformed\n")
    }
  }
}

fn answer(edit connection: listener.Connection, roster: [World], query: Query) {
  connection.flush()  // Earlier answers mustn't wait for this one.
  snapshot = database.state()
  topics = store.read_state(copy snapshot, ledger => reports.outline(ledger, roster, query))
    else return connection.send("ERR unknown\n")
  for piece in topics.chunks(topics_per_read) {
    connection.send(
      store.read_state(copy snapshot, ledger => reports.describe(ledger, roster, piece))
    )
  }

  connection.send("OK\n")
}
