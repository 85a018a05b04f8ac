// Answers the staff's questions. An answer can be very long, so it's made in two parts: `outline`
// finds what it's about, and `describe` writes a piece of it at a time.
import ./events { EventId, Label, Version, World }
import ./ledger { Ledger }
import ./lineage
import ./protocol { Query }

pub type Topic = fork(Version) | gap(Version) | held(Version) | event(EventId) | world(World)

// `roster` is every world that may report, including any that never has. Returns none if no event
// names what was asked about, so that a typing slip doesn't pass for a clean history.
pub fn outline(ledger: Ledger, roster: [World], query: Query) -> List<Topic>? {
  match query {
    :forks => ledger.forks().map(version => Topic.fork(version))
    :gaps => ledger.gaps().map(version => Topic.gap(version))
    :unbalanced => ledger.unsound_events().map(id => Topic.event(id))
    :worlds => roster.map(world => Topic.world(world))
    :history(item) => history(ledger, item)
    :origin(version) => origin(ledger, version)
    :trace(version) => aftermath(ledger, version)
  }
}

fn history(ledger: Ledger, item: Label) -> List<Topic>? {
  versions = ledger.versions_of(item)
  if versions.is_empty() { return none }
  var topics = lineage.events_touching(ledger, versions).map(id => Topic.event(id))
  for version in versions { topics.append(findings(ledger, version)) }
  topics
}

// The forks behind a version, each after any that it descends from, so the first fork leads. Then
// come the gaps, behind which there may be earlier ones.
fn origin(ledger: Ledger, version: Version) -> List<Topic>? {
  if not ledger.knows(version) { return none }
  var forks = Set<Version>(), gaps = Set<Version>()
  for id in lineage.ancestors(ledger, version) {
    for input in ledger.event(id).inputs { sort_out(ledger, input, edit forks, edit gaps) }
  }

  sort_out(ledger, version, edit forks, edit gaps)
  forks.keys().map(fork => Topic.fork(fork)) + gaps.keys().map(gap => Topic.gap(gap))
}

fn sort_out(ledger: Ledger, version: Version, edit forks: Set<Version>, edit gaps: Set<Version>) {
  facts = ledger.version(version)
  if facts.is_fork() { forks.add(version) }
  if facts.stack is none { gaps.add(version) }
}

// A version, and everything later made from it. Nothing tells the original from the copy, so every
// branch of a fork is followed.
fn aftermath(ledger: Ledger, version: Version) -> List<Topic>? {
  if not ledger.knows(version) { return none }
  var topics = findings(ledger, version)
  for id in lineage.descendants(ledger, version) {
    topics.push(:event(id))
    for made in ledger.versions_made_by(id) {
      // Only a cycle leads back to it.
      if made != version { topics.append(findings(ledger, made)) }
    }
  }

  topics
}

// There's nothing to say of a version that was made and then consumed once.
fn findings(ledger: Ledger, version: Version) -> List<Topic> {
  facts = ledger.version(version)
  var topics = List<Topic>()
  if facts.is_fork() { topics.push(:fork(version)) }
  if facts.stack is none { topics.push(:gap(version)) }
  if facts.use_count == 0 { topics.push(:held(version)) }
  topics
}

// Returns whole lines.
pub fn describe(ledger: Ledger, roster: [World], topics: [Topic]) -> Text {
  var text = ""
  for topic in topics {
    match topic {
      :fork(version) => text.add(fork_line(ledger, version))
      :gap(version) => text.add(gap_line(ledger, roster, version))
      :held(version) => text.add(held_line(ledger, version))
      :event(id) => text.add(event_lines(ledger, id))
      :world(world) => text.add(world_line(ledger, world))
    }
  }

  text
}

fn fork_line(ledger: Ledger, version: Version) -> Text {
  // The numbers that staff read follow from the stored events alone.
  claim every count: Size, extra: i128 {
    if ledger.is_valid() and count == ledger.times_named(version) {
      if ledger.reported_stack(version) is some(stack) {
        if extra == stack.quantity * (count - 1) {
          result == "fork {version} consumed {count} surplus {extra} {stack.kind}\n"
        }
      } else {
        result == "fork {version} consumed {count} surplus unknown\n"
      }
    }
  }

  facts = ledger.version(version)
  surplus: Text = match facts.stack {
    some(stack) => "{surplus(stack.quantity, facts.use_count)} {stack.kind}"
    none => "unknown"
  }

  "fork {version} consumed {facts.use_count} surplus {surplus}\n"
}

// The first use was due, and each later one made the whole stack again out of nothing.
fn surplus(quantity: Int, use_count: Size) -> i128 {
  claim quantity + result == quantity * use_count

  i128(quantity) * (use_count - 1)
}

fn gap_line(ledger: Ledger, roster: [World], version: Version) -> Text {
  spec is_awaited = any world in roster {
    ledger.caught_up_to(world) < ledger.first_used_at(version)
  }

  claim result == if is_awaited { "pending {version}\n" } else { "missing {version}\n" }

  if ledger.is_pending(version, roster) { "pending {version}\n" } else { "missing {version}\n" }
}

fn held_line(ledger: Ledger, version: Version) -> Text {
  claim if ledger.is_valid() {
    ledger.reported_stack(version) is some(made)
      and result == "held {version} {made.quantity} {made.kind} {made.holder}\n"
  }

  stack = ledger.version(version).stack else panic("a known version that's unused has been made")
  "held {version} {stack.quantity} {stack.kind} {stack.holder}\n"
}

fn event_lines(ledger: Ledger, id: EventId) -> Text {
  event = ledger.event(id)
  var text = "event {id} {protocol.event_text(event)}\n"
  match ledger.verdict(event) {
    :sound => {}
    :unchecked => text.add("unchecked {id}\n")
    :unbalanced(imbalances) => for each in imbalances {
      direction = if each.change > 0 { "gained {each.change}" } else { "lost {-each.change}" }
      text.add("unbalanced {id} {direction} {each.kind}\n")
    }
  }

  text
}

fn world_line(ledger: Ledger, world: World) -> Text {
  progress = ledger.progress(world)
  "world {world} serial {progress.last_serial} behind {ledger.last_arrival - progress.caught_up_to}\n"
}
