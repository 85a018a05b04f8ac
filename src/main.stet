// detector --listen HOST:PORT
//
// Collects item events from world servers, and finds the items that were duplicated. README.md has
// the settings and the protocol.
import cli
import net
import system
import tasks
import server/listener
import server/saved_state
import server/saved_state_disk
import server/store
import ./intake
import ./ledger { database, Ledger }
import ./recall
import ./reports
import ./staff
import ./talk
import ./wording

// There's no way to the findings or to the ledger's changes but through a sign-in.
claim never uses reports.outline except [staff.serve]
claim never uses wording.describe except [staff.serve]
claim never uses recall.amounts except [staff.serve]
claim never uses store.read_state except [staff.serve]
claim never uses saved_state.Database.change except [intake.serve]
claim never uses staff.serve except [talk.run_session]
claim never uses intake.serve except [talk.run_session]

// The ledger changes only by way of a world's batch, so the claims on that cover every change.
claim never uses Ledger.record except [intake.apply_all]
claim never uses Ledger.catch_up except [intake.apply_all]
claim never uses Ledger.add_rival except [intake.apply_all]
claim never uses Ledger.note_refusal except [intake.apply_all]

data Options is cli.Cli {
  listen: net.Address,  // where world servers and staff connect
}

fn run_listener(address: net.Address, access: talk.Access) {
  has_listened = listener.serve(
    address.host,
    address.port,
    talk.options,
    port => Console.line("listening on {address.line_with_port(port)}"),
    connection => talk.handle_connection(edit connection, access),
    talk.send_goodbye,
  )
  if not has_listened { tasks.quit(1) }
}

fn main() {
  system.private_file_modes()
  options = cli.read<Options>("detector")
  access = talk.Access.from_env()
  with saved_state.Store = saved_state_disk.open(database) {
    database.upkeep().run(() => run_listener(options.listen, access))
  }
}
