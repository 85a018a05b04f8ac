// The stored data. Only this module can change it.
import server/saved_state
import server/store
import ./events { Event, EventId, World }

// How far a world's stream has got.
pub data Progress { last_serial: Size = 0 }

pub type Ledger {
  pub readonly events: store.Table<EventId, Event, store.OnDisk> = store.Table(),
  worlds: store.Table<World, Progress> = store.Table(),
}

pub Ledger is store.Tables

pub const database = saved_state.Database<Ledger>.new()

pub fn Ledger.new() -> Ledger { Ledger {} }

pub Ledger is saved_state.Stored {
  // This runs after every change, and nothing is saved if a rule is broken.
  fn rules(before: Ledger, after: Ledger, edit tx: saved_state.Tx) {
    events_are_fixed = after.events.all_old_rows(before.events, _ => false)
    tx.guard_rule("an event is never changed or removed", events_are_fixed)
  }
}

// What became of a reported event. Only a new one changes the ledger.
pub type Receipt =
  | new
  | resent    // The ledger already has this very event.
  | conflict  // The world has used this serial for a different event.
  | skipped   // An earlier event of this world hasn't arrived.

pub fn Ledger.record(edit self, id: EventId, event: Event) -> Receipt {
  if @events.get(id) is some(stored) {
    return if stored == event { :resent } else { :conflict }
  }

  progress = @progress(id.world)
  if id.serial != progress.last_serial + 1 { return :skipped }
  @worlds.put(id.world, Progress { ..progress, last_serial: id.serial })
  @events.insert(id, event)
  :new
}

pub fn Ledger.progress(self, world: World) -> Progress { @worlds.get(world) else Progress {} }
