// Answers the staff's questions. An answer can be very long, so it's made in two parts: `outline`
// finds what it's about, and `describe` writes a piece of it at a time.
import ./events { EventId, Version, World }
import ./ledger { Ledger }
import ./protocol { Query }

pub type Topic = fork(Version) | gap(Version) | event(EventId) | world(World)

// `roster` is every world that may report, including any that never has.
pub fn outline(ledger: Ledger, roster: [World], query: Query) -> List<Topic> {
  match query {
    :forks => ledger.forks().map(version => Topic.fork(version))
    :gaps => ledger.gaps().map(version => Topic.gap(version))
    :unbalanced => ledger.unsound_events().map(id => Topic.event(id))
    :worlds => roster.map(world => Topic.world(world))
  }
}

// Returns whole lines.
pub fn describe(ledger: Ledger, roster: [World], topics: [Topic]) -> Text {
  var text = ""
  for topic in topics {
    match topic {
      :fork(version) => text.add(fork_line(ledger, version))
      :gap(version) => text.add(gap_line(ledger, roster, version))
      :event(id) => text.add(event_lines(ledger, id))
      :world(world) => text.add(world_line(ledger, world))
    }
  }

  text
}

fn fork_line(ledger: Ledger, version: Version) -> Text {
  known = ledger.version(version)
  surplus: Text = match known.stack {
    some(stack) => "{surplus(stack.quantity, known.use_count)} {stack.kind}"
    none => "unknown"
  }

  "fork {version} consumed {known.use_count} surplus {surplus}\n"
}

// The first use was due, and each later one made the whole stack again out of nothing.
fn surplus(quantity: Int, use_count: Size) -> i128 { i128(quantity) * (use_count - 1) }

fn gap_line(ledger: Ledger, roster: [World], version: Version) -> Text {
  if ledger.is_pending(version, roster) { "pending {version}\n" } else { "missing {version}\n" }
}

fn event_lines(ledger: Ledger, id: EventId) -> Text {
  event = ledger.event(id)
  var text = "event {id} {protocol.event_text(event)}\n"
  match ledger.verdict(event) {
    :sound => {}
    :unchecked => text.add("unchecked {id}\n")
    :unbalanced(imbalances) => for each in imbalances {
      direction = if each.change > 0 { "gained {each.change}" } else { "lost {-each.change}" }
      text.add("unbalanced {id} {direction} {each.kind}\n")
    }
  }

  text
}

fn world_line(ledger: Ledger, world: World) -> Text {
  progress = ledger.progress(world)
  "world {world} serial {progress.last_serial} behind {ledger.last_arrival - progress.caught_up_to}\n"
}
