// A rival is an event that was refused because its serial belonged to a different one, as happens
// after a rollback. It's kept apart from the recorded events, and only FORKS shows it.
part of ledger

// The id that a rival was sent under, a hash that its resends share, and its number. Rivals are
// numbered from 1 as they arrive.
pub type RivalKey = (EventId, u32, Size)

// Saves an event that was refused for a conflict, unless it's a resend.
pub fn Ledger.add_rival(edit self, id: EventId, event: Event) {
  claim @has_heard(id, event)
  claim if (old self).is_valid() and (old self).has_heard(id, event) { identical(self, old self) }

  // It adds just this event, and changes nothing else.
  claim identical(self, Ledger { ..old self, rivals: @rivals })
  claim every key: RivalKey {
    @rivals.row(key) == old @rivals.row(key)
      or (old @rivals.row(key) is none and key.0 == id and @rivals.row(key) == some(event))
  }

  claim if (old self).is_valid() { @is_valid() }

  if @event(id).is_same_but_for_time(event) { return }
  hash = event.hash_without_time()
  keys = @rivals.all().under((id, hash)).keys()
  for done, key in keys {
    invariant every earlier in keys[..done] {
      @rivals.row(earlier) is some(rival) and not rival.is_same_but_for_time(event)
    }

    if @rival(key).is_same_but_for_time(event) { return }
  }

  @rivals.insert((id, hash, @rivals.size() + 1), event)
}

pub fn Ledger.rival(self, key: RivalKey) -> Event {
  @rivals.get(key) else panic("the key came from the ledger, which removes no rival")
}

// Returns the rivals that haven't been renumbered, as they arrived.
pub fn Ledger.open_rivals(self) -> List<RivalKey> {
  // That it has no closed one can't be proved, since a proof can't see into an index on disk.
  claim every key: RivalKey {
    if @is_open(key) { result.has(key) }
  }

  claim every key in result { @rivals.row(key) is not none }
  claim result.all_distinct(key => key)

  var open = List<RivalKey>()
  keys = @rivals.all().keys()
  for done, next in keys {
    invariant every key in keys[..done] {
      if @is_open(key) { open.has(key) }
    }

    invariant every key in open { keys[..done].has(key) }
    invariant open.all_distinct(key => key)

    if not @has_renumbered(next.0.world, @rival(next)) { open.push(next) }
  }

  open.sorted_by(key => key.2)
}

// Whether a world has a recorded event that's the same as `rival` apart from serials.
fn Ledger.has_renumbered(self, world: World, rival: Event) -> Bool {
  claim if result { @records_likeness(world, rival) }

  for row in @events.all_with_key(it => it.likeness, likeness(world, rival)) {
    id = row.key()
    if id.world == world and @event(id).is_same_but_for_serials(rival) { return true }
  }

  false
}

// A key that renumbering doesn't change. The time leads, so that new keys are near each other.
fn likeness(world: World, event: Event) -> (Moment, u32) {
  (event.at, fnv.hash_32(world, event.hash_without_serials()))
}

data EventIndexes { likeness: store.Index<(Moment, u32)> }

EventIndexes is store.Indexes<EventId, Event> {
  fn add_keys(edit self, id: EventId, event: Event) { @likeness.add(likeness(id.world, event)) }
}
