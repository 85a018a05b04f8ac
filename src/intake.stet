// Takes a world's stream of events. Each is acknowledged only once it's on disk.
import server/listener
import server/rules
import ./events { EventId, World }
import ./ledger { database, Ledger }
import ./protocol { WorldRequest }

// The world's later lines may build on one that's refused, so a refusal ends the session.
pub type Reply = ok(Text) | refused(Text)

pub fn serve(edit connection: listener.Connection, world: World) {
  connection.send("OK {database.state().progress(world).last_serial}\n")
  loop {
    connection.mark_idle()
    request = protocol.parse_world_request(connection.read_line(protocol.max_line_size))
    match database.change(rules.no_caller(), (ledger, _) => apply(edit ledger, world, request)) {
      :ok(text) => connection.send("OK {text}\n")
      :refused(reason) => {
        Log.line("refused a line from {world}: {reason}")
        return connection.send("ERR {reason}\n")
      }
    }
  }
}

// `request` is none for a line that couldn't be parsed.
pub fn apply(edit ledger: Ledger, world: World, request: WorldRequest?) -> Reply {
  match request else return :refused("malformed") {
    :report(serial, event) => {
      receipt = ledger.record(EventId { world, serial }, event)
      match receipt {
        :new | :resent => :ok("{serial} {receipt.name}")
        :conflict | :skipped => :refused("{receipt.name} {serial}")
      }
    }
  }
}
