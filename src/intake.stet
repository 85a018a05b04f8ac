// Takes a world's stream of events. Each is acknowledged only once it's on disk.
import server/listener
import server/rules
import ./events { Event, EventId, Version, World }
import ./ledger { database, Ledger, RivalKey }
import ./protocol { WorldRequest }

// The lines that have already arrived are saved in one change, with one sync. Other worlds wait for
// a change, so it takes no more lines once it has this many bytes.
const max_batch_size = 32 << 10

// The world's later lines may build on one that's refused, so a refusal ends the session.
pub type Reply = ok(Text) | refused(Text)

pub fn serve(edit connection: listener.Connection, world: World) {
  claim before apply_all(_, reporter, requests) {
    reporter == world and any read_batch(_) returned lines { requests == lines }
  }

  // Forks, gaps, imbalances and rivals are all read through these.
  claim never uses Ledger.version except [apply_all]
  claim never uses Ledger.rival except [apply_all]

  connection.send("OK {database.state().progress(world).last_serial}\n")
  loop {
    connection.flush()
    connection.mark_idle()
    batch = read_batch(edit connection)
    replies =
      database.change(rules.no_caller(), (ledger, _) => apply_all(edit ledger, world, batch))
    for reply in replies {
      match reply {
        :ok(text) => connection.send("OK {text}\n")
        :refused(reason) => {
          Log.line("refused a line from {world}: {reason}")
          return connection.send("ERR {reason}\n")
        }
      }
    }
  }
}

// Waits for one line, and takes those that have arrived behind it.
fn read_batch(edit connection: listener.Connection) -> List<WorldRequest> {
  var batch = List<WorldRequest>(), size = 0
  loop {
    line = connection.read_line(protocol.max_line_size) catch :too_long { return batch + [:long] }
    batch.push(protocol.parse_world_request(line) else :malformed)
    size += line.size + 1
    if size >= max_batch_size or not connection.buffered().has('\n') { return batch }
  }
}

// Stops at the first refusal.
pub fn apply_all(edit ledger: Ledger, world: World, batch: [WorldRequest]) -> List<Reply> {
  claim if (old ledger).is_valid() { ledger.is_valid() }
  claim speaks_for_itself(old ledger, ledger, world)

  // No event is stored that the world didn't report, and it catches up only as far as it said.
  claim every id: EventId {
    ledger.events.row(id) == (old ledger).events.row(id)
      or any request in batch { reports(request, id, ledger.events.row(id)) }
  }

  // Within a world, each new link leads to an earlier event, so new events make no circle there.
  claim new_events_look_back(old ledger, ledger)

  claim ledger.caught_up_to(world) == (old ledger).caught_up_to(world) or any request in batch {
    vouches_for(request, ledger.caught_up_to(world), ledger.last_serial(world))
  }

  // Each event that gets an OK is stored as it was sent, and only a refusal cuts a batch short.
  claim result.size <= batch.size
  claim result.size == batch.size or result.last() is some(:refused(_))
  claim every at, reply in result {
    if reply is :ok(_) { is_stored(ledger, world, batch[at]) }
  }

  // An event that's refused for a conflict is kept, and no rival is saved that wasn't reported.
  claim every at, reply in result {
    if reply is :refused(_) { is_heard(ledger, world, batch[at]) }
  }

  claim every key: RivalKey {
    ledger.rivals.row(key) == (old ledger).rivals.row(key)
      or any request in batch { reports(request, key.0, ledger.rivals.row(key)) }
  }

  // Staff are given the latest refusal that the world was, until it reports a new event.
  claim if result.last() is some(:refused(reason)) {
    ledger.refusals.row(world) == some(reason)
  } else if ledger.last_serial(world) > (old ledger).last_serial(world) {
    ledger.refusals.row(world) is none
  } else {
    ledger.refusals.row(world) == (old ledger).refusals.row(world)
  }

  // A refused line saves its rival and its reason, and nothing else.
  claim if result.first() is some(:refused(_)) { ledger.differs_only_in_refusals(old ledger) }

  // Each reply is one that `apply` gave, so nothing else from the ledger gets into it.
  claim every reply in result {
    any apply(_, _, _) returned given { given == reply }
  }

  var replies = List<Reply>()
  for request in batch {
    // Without this, the proof needs a long search.
    invariant new_events_look_back(old ledger, ledger)

    reply = apply(edit ledger, world, request)
    replies.push(reply)
    if reply is :refused(reason) {
      ledger.note_refusal(world, reason)
      break
    }
  }

  replies
}

fn apply(edit ledger: Ledger, world: World, request: WorldRequest) -> Reply {
  claim if (old ledger).is_valid() { ledger.is_valid() }
  claim speaks_for_itself(old ledger, ledger, world)
  claim if result is :ok(_) { is_stored(ledger, world, request) }
  claim if result is :refused(_) {
    ledger.differs_only_in_refusals(old ledger) and is_heard(ledger, world, request)
  }

  claim if (old ledger).is_valid() { is_due(old ledger, world, request, result) }

  // Only a report stores an event, and only a CAUGHTUP that gets an OK moves the world's mark.
  claim every id: EventId {
    ledger.events.row(id) == (old ledger).events.row(id)
      or reports(request, id, ledger.events.row(id))
  }

  claim new_events_look_back(old ledger, ledger)

  claim ledger.last_serial(world) >= (old ledger).last_serial(world)
  spec mark = (old ledger).caught_up_to(world)
  claim if result is :ok(_) and request is :caught_up(checkpoint, serial) {
    ledger.caught_up_to(world) == max(mark, checkpoint) and serial <= ledger.last_serial(world)
  } else {
    ledger.caught_up_to(world) == mark
  }

  // Only a report that's refused for a conflict adds a rival.
  claim every key: RivalKey {
    ledger.rivals.row(key) == (old ledger).rivals.row(key)
      or (result is :refused(_)
        and ledger.events.row(key.0) is not none
        and reports(request, key.0, ledger.rivals.row(key)))
  }

  // Only a new event ends a refusal.
  claim if ledger.last_serial(world) > (old ledger).last_serial(world) {
    ledger.refusals.row(world) is none
  } else {
    ledger.refusals.row(world) == (old ledger).refusals.row(world)
  }

  // A resend changes nothing, even if it's of a rival or has another time.
  claim if (old ledger).is_valid() and request is :report(serial, event) {
    id = EventId { world, serial }
    if (old ledger).events.row(id) is not none and (old ledger).has_heard(id, event) {
      identical(ledger, old ledger)
    }
  }

  claim if request is :report(_, _) and is_stored(old ledger, world, request) {
    identical(ledger, old ledger)
  }

  match request {
    :report(serial, event) => {
      id = EventId { world, serial }
      match ledger.receipt_for(id, event) {
        :new => {
          ledger.record(id, event)
          :ok("{serial} new")
        }
        :resent => :ok("{serial} resent")
        :conflict => {
          ledger.add_rival(id, event)
          :refused("conflict {serial}")
        }
        :skipped => :refused("skipped {serial}")
        :looks_ahead => :refused("malformed")
      }
    }
    :checkpoint => :ok("{ledger.last_arrival}")
    :caught_up(checkpoint, last_serial) => {
      if not ledger.catch_up(world, checkpoint, last_serial) { return :refused("ahead") }
      :ok("caughtup")
    }
    :malformed => :refused("malformed")
    :long => :refused("long")
  }
}

// No stored event or rival is changed or lost, and no other world gains one, catches up or has its
// refusal changed.
spec fn speaks_for_itself(before: Ledger, after: Ledger, world: World) -> Bool {
  (every id: EventId {
    if id.world != world or before.events.row(id) is not none {
      after.events.row(id) == before.events.row(id)
    }
  })
    and (every key: RivalKey {
      if key.0.world != world or before.rivals.row(key) is not none {
        after.rivals.row(key) == before.rivals.row(key)
      }
    })
    and (every other: World {
      other == world
        or (after.caught_up_to(other) == before.caught_up_to(other)
          and after.refusals.row(other) == before.refusals.row(other))
    })
}

spec fn new_events_look_back(before: Ledger, after: Ledger) -> Bool {
  every id: EventId {
    if before.events.row(id) is none and after.events.row(id) is some(event) {
      looks_only_back(id, event)
    }
  }
}

spec fn looks_only_back(id: EventId, event: Event) -> Bool {
  every input in event.inputs {
    if input.maker.world == id.world { input.maker.serial < id.serial }
  }
}

spec fn is_stored(ledger: Ledger, world: World, request: WorldRequest) -> Bool {
  if request is :report(serial, event) {
    ledger.events.row(EventId { world, serial }) == some(event)
  }
}

spec fn is_heard(ledger: Ledger, world: World, request: WorldRequest) -> Bool {
  if request is :report(serial, event)
      and ledger.events.row(EventId { world, serial }) is not none {
    ledger.has_heard(EventId { world, serial }, event)
  }
}

spec fn reports(request: WorldRequest, id: EventId, stored: Event?) -> Bool {
  request is :report(serial, event) and serial == id.serial and stored == some(event)
}

// Whether a request is the world's word for this mark, and speaks of no event after `last_serial`.
spec fn vouches_for(request: WorldRequest, mark: Int, last_serial: Int) -> Bool {
  request is :caught_up(checkpoint, serial) and checkpoint == mark and serial <= last_serial
}

// A reply depends only on the world's own events and on how many have arrived in all, so it gives
// away no finding.
spec fn is_due(ledger: Ledger, world: World, request: WorldRequest, reply: Reply) -> Bool {
  last_serial = ledger.last_serial(world)
  match request {
    :report(serial, event) => {
      if serial > last_serial + 1 { return reply == :refused("skipped {serial}") }
      if serial > last_serial {
        if looks_only_back(EventId { world, serial }, event) { return reply == :ok("{serial} new") }
        return reply == :refused("malformed")
      }

      is_same = ledger.events.row(EventId { world, serial }) == some(event)
      if is_same { reply == :ok("{serial} resent") } else { reply == :refused("conflict {serial}") }
    }
    :checkpoint => reply == :ok("{ledger.last_arrival}")
    :caught_up(checkpoint, serial) => {
      is_ahead = checkpoint > ledger.last_arrival or serial > last_serial
      if is_ahead { reply == :refused("ahead") } else { reply == :ok("caughtup") }
    }
    :malformed => reply == :refused("malformed")
    :long => reply == :refused("long")
  }
}
