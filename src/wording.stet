// Writes the lines that staff read about some topics.
import ./balance { Imbalance }
import ./events { EventId, Version, World }
import ./ledger { Ledger }
import ./protocol
import ./topics { Topic }

// Returns whole lines.
pub fn describe(ledger: Ledger, roster: [World], topics: [Topic]) -> Text {
  var text = ""
  for topic in topics {
    match topic {
      :fork(version) => text.add(fork_line(ledger, version))
      :gap(version) => text.add(gap_line(ledger, roster, version))
      :held(version) => text.add(held_line(ledger, version))
      :event(id) => text.add(event_lines(ledger, id))
      :gains(id) => text.add(gain_lines(ledger, id))
      :world(world) => text.add(world_lines(ledger, world))
      :rival(key) => text.add("rival {key.0} {protocol.event_text(ledger.rival(key))}\n")
      :disputed(version) => text.add("disputed {version}\n")
    }
  }

  text
}

fn fork_line(ledger: Ledger, version: Version) -> Text {
  // The numbers that staff read follow from the stored events alone.
  claim every count: Size, extra: i128 {
    if ledger.is_valid() and count == ledger.times_named(version) {
      if ledger.reported_stack(version) is some(stack) {
        if extra == stack.quantity * (count - 1) {
          result == "fork {version} consumed {count} surplus {extra} {stack.kind}\n"
        }
      } else {
        result == "fork {version} consumed {count} surplus unknown\n"
      }
    }
  }

  facts = ledger.version(version)
  surplus: Text = match facts.stack {
    some(stack) => "{surplus(stack.quantity, facts.use_count)} {stack.kind}"
    none => "unknown"
  }

  "fork {version} consumed {facts.use_count} surplus {surplus}\n"
}

// The first use was due, and each later one made the whole stack again out of nothing.
fn surplus(quantity: Int, use_count: Size) -> i128 {
  claim quantity + result == quantity * use_count

  i128(quantity) * (use_count - 1)
}

fn gap_line(ledger: Ledger, roster: [World], version: Version) -> Text {
  spec is_awaited = any world in roster {
    ledger.caught_up_to(world) < ledger.first_used_at(version)
  }

  claim result == if is_awaited { "pending {version}\n" } else { "missing {version}\n" }

  if ledger.is_pending(version, roster) { "pending {version}\n" } else { "missing {version}\n" }
}

fn held_line(ledger: Ledger, version: Version) -> Text {
  claim if ledger.is_valid() {
    ledger.reported_stack(version) is some(made)
      and result == "held {version} {made.quantity} {made.kind} {made.holder}\n"
  }

  stack = ledger.stack(version)
  "held {version} {stack.quantity} {stack.kind} {stack.holder}\n"
}

fn event_lines(ledger: Ledger, id: EventId) -> Text {
  event = ledger.event(id)
  var text = "event {id} {protocol.event_text(event)}\n"
  match ledger.verdict(event) {
    :sound => {}
    :unchecked => text.add("unchecked {id}\n")
    :unbalanced(imbalances) => for each in imbalances { text.add(imbalance_line(id, each)) }
  }

  text
}

fn gain_lines(ledger: Ledger, id: EventId) -> Text {
  ledger.gains(id).sorted_by(gain => gain.kind[..]).map(gain => imbalance_line(id, gain)).join("")
}

fn imbalance_line(id: EventId, imbalance: Imbalance) -> Text {
  change = imbalance.change
  direction = if change > 0 { "gained {change}" } else { "lost {-change}" }
  "unbalanced {id} {direction} {imbalance.kind}\n"
}

fn world_lines(ledger: Ledger, world: World) -> Text {
  progress = ledger.progress(world)
  behind = ledger.last_arrival - progress.caught_up_to
  var text = "world {world} serial {progress.last_serial} behind {behind}\n"
  if ledger.refusals.get(world) is some(reason) { text.add("refused {world} {reason}\n") }
  text
}
