// Answers the staff's questions. An answer can be very long, so it's made in two parts: `outline`
// finds what it's about, and `describe` writes a piece of it at a time.
part report_terms

import ./balance { Imbalance }
import ./events { EventId, Label, Version, World }
import ./ledger { Ledger, RivalKey }
import ./lineage
import ./protocol { Query }
import ./recall

pub type Topic =
  | fork(Version)
  | gap(Version)
  | held(Version)
  | event(EventId)
  | gains(EventId)  // Just the kinds that it gained.
  | world(World)
  | rival(RivalKey)
  | disputed(Version)
  | amounts(Text)  // Some whole lines of a RECALL.

pub type Outline =
  | found(List<Topic>)
  | unknown  // No event names what was asked about. A typing slip mustn't pass for a clean history.
  | unforked  // The version to recall isn't a fork.

// `roster` is every world that may report, including any that never has.
pub fn outline(ledger: Ledger, roster: [World], query: Query) -> Outline {
  claim if ledger.is_valid() { (result is not :unknown) == is_known(ledger, query) }
  claim if ledger.is_valid() {
    (result is :unforked)
      == (query is :recall(version)
        and ledger.mentions(version)
        and ledger.times_named(version) < 2)
  }

  claim if ledger.is_valid() and result is :found(found) {
    every topic in found { belongs(ledger, roster, query, topic) }
  }

  claim if ledger.is_valid()
      and result is :found(found)
      and query is not :forks | :gaps | :recall(_) | :recall_all {
    every topic: Topic {
      if belongs(ledger, roster, query, topic) { found.has(topic) }
    }
  }

  // FORKS and GAPS have all that their indexes give (see `indexes_list_just_forks_and_gaps`).
  claim if query is :forks and result is :found(found) {
    any Ledger.forks(_) returned listed {
      every version in listed { found.has(:fork(version)) }
    }
  }

  claim if ledger.is_valid() and query is :forks and result is :found(found) {
    any Ledger.open_rivals(_) returned listed {
      (every key: RivalKey { found.has(:rival(key)) == listed.has(key) })
        and (every version: Version {
          found.has(:disputed(version)) == is_disputed(ledger, listed, version)
        })
    }
  }

  // No open rival is left out, and nor is any version that one of them and something else consumed.
  claim if ledger.is_valid() and query is :forks and result is :found(found) {
    (every key: RivalKey {
      if ledger.is_open(key) { found.has(:rival(key)) }
    })
      and (every key: RivalKey, id: EventId, version: Version {
        if ledger.is_open(key)
            and ledger.rival_consumed(key, version)
            and ledger.did_consume(id, version) {
          found.has(:disputed(version))
        }
      })
      and (every a: RivalKey, b: RivalKey, version: Version {
        if a != b
            and ledger.is_open(a)
            and ledger.is_open(b)
            and ledger.rival_consumed(a, version)
            and ledger.rival_consumed(b, version) {
          found.has(:disputed(version))
        }
      })
  }

  claim if query is :gaps and result is :found(found) {
    any Ledger.gaps(_) returned listed {
      every version in listed { found.has(:gap(version)) }
    }
  }

  // A RECALL accounts for just the forks that were asked for, and lists each, with its gap if any.
  claim before recall.amounts(_, forks) {
    if query is :recall(version) {
      forks == [version]
    } else {
      any Ledger.forks(_) returned listed { forks == listed }
    }
  }

  claim if ledger.is_valid() and query is :recall(_) | :recall_all and result is :found(found) {
    any recall.amounts(_, forks) returned _ {
      every fork in forks {
        found.has(:fork(fork)) and found.has(:gap(fork)) != ledger.was_made(fork)
      }
    }
  }

  topics: List<Topic> = match query {
    :forks =>
      ledger.forks().map(version => Topic.fork(version)) + disputes(ledger, ledger.open_rivals())
    :gaps => ledger.gaps().map(version => Topic.gap(version))
    :unbalanced => ledger.unsound_events().map(id => Topic.event(id))
    :worlds => roster.map(world => Topic.world(world))
    :history(item) => history(ledger, item) else return :unknown
    :origin(version) => origin(ledger, version) else return :unknown
    :trace(version) => aftermath(ledger, version) else return :unknown
    :recall(version) if not ledger.knows(version) => return :unknown
    :recall(version) if not ledger.version(version).is_fork() => return :unforked
    :recall(version) => account(ledger, [version])
    :recall_all => account(ledger, ledger.forks())
  }

  :found(topics)
}

// Some forks, and then where their surplus is.
fn account(ledger: Ledger, forks: [Version]) -> List<Topic> {
  all_findings(ledger, forks) + recall.amounts(ledger, forks).map(lines => Topic.amounts(lines))
}

// Each rival, and then those of its inputs that are disputed.
fn disputes(ledger: Ledger, rivals: [RivalKey]) -> List<Topic> {
  proved require rivals.all_distinct(key => key)
  claim if ledger.is_valid() {
    every topic: Topic {
      result.has(topic) == match topic {
        :rival(key) => rivals.has(key)
        :disputed(version) => is_disputed(ledger, rivals, version)
        else => false
      }
    }
  }

  disputed = disputed_versions(ledger, rivals)
  var topics = List<Topic>()
  for done, next in rivals {
    invariant every topic: Topic {
      topics.has(topic) == match topic {
        :rival(key) => rivals[..done].has(key)
        :disputed(version) =>
          disputed.has(version) and rivals_consumed(ledger, rivals[..done], version)
        else => false
      }
    }

    topics.push(:rival(next))
    topics.append(
      distinct_inputs(ledger, next)
        .filter(input => disputed.has(input))
        .map(input => Topic.disputed(input))
    )
  }

  topics
}

fn disputed_versions(ledger: Ledger, rivals: [RivalKey]) -> Set<Version> {
  proved require rivals.all_distinct(key => key)
  claim if ledger.is_valid() {
    every version: Version { result.has(version) == is_disputed(ledger, rivals, version) }
  }

  var seen = Set<Version>(), disputed = Set<Version>()
  for done, key in rivals {
    invariant every version: Version {
      seen.has(version) == rivals_consumed(ledger, rivals[..done], version)
    }

    invariant if ledger.is_valid() {
      every version: Version {
        disputed.has(version) == is_disputed(ledger, rivals[..done], version)
      }
    }

    inputs = distinct_inputs(ledger, key)
    spec before = disputed
    for at, input in inputs {
      invariant if ledger.is_valid() {
        every version: Version {
          disputed.has(version)
            == (before.has(version)
              or (inputs[..at].has(version)
                and (seen.has(version) or ledger.times_named(version) > 0)))
        }
      }

      if seen.has(input) or ledger.version(input).use_count > 0 { disputed.add(input) }
    }

    seen.extend(inputs)
  }

  disputed
}

fn distinct_inputs(ledger: Ledger, key: RivalKey) -> List<Version> {
  claim every version: Version { result.has(version) == ledger.rival_consumed(key, version) }

  Set.of(ledger.rival(key).inputs).keys()
}

fn history(ledger: Ledger, item: Label) -> List<Topic>? {
  claim if ledger.is_valid() {
    (result is not none)
      == any version: Version { version.item == item and ledger.mentions(version) }
  }

  claim if ledger.is_valid() and result is some(found) {
    every topic: Topic { found.has(topic) == is_in_history(ledger, item, topic) }
  }

  versions = ledger.versions_of(item)
  if versions.is_empty() { return none }
  prove if ledger.is_valid() { versions[0].item == item and ledger.mentions(versions[0]) }
  topics = lineage.events_touching(ledger, versions).map(id => Topic.event(id))
  prove every topic: Topic {
    if ledger.is_valid() {
      topics.has(topic) == (topic is :event(_) and is_in_history(ledger, item, topic))
    }
  }

  topics + all_findings(ledger, versions)
}

// The forks behind a version, with the first one leading. Then come the gaps, behind which there
// may be earlier ones, and the events that made units out of nothing.
fn origin(ledger: Ledger, version: Version) -> List<Topic>? {
  claim if ledger.is_valid() { (result is not none) == ledger.mentions(version) }
  claim if ledger.is_valid() and result is some(found) {
    every topic: Topic { found.has(topic) == is_in_origin(ledger, version, topic) }
  }

  if not ledger.knows(version) { return none }
  var forks = Set<Version>(), gaps = Set<Version>()
  ids = lineage.ancestors(ledger, version)
  for done, id in ids {
    invariant if ledger.is_valid() {
      every each: Version {
        is_input = any earlier in ids[..done] { ledger.did_consume(earlier, each) }
        forks.has(each) == (is_input and ledger.times_named(each) >= 2)
          and gaps.has(each) == (is_input and not ledger.was_made(each))
      }
    }

    sort_out(ledger, ledger.event(id).inputs, edit forks, edit gaps)
  }

  sort_out(ledger, [version], edit forks, edit gaps)
  prove if ledger.is_valid() {
    every each: Version {
      forks.has(each) == (is_behind(ledger, each, version) and ledger.times_named(each) >= 2)
        and gaps.has(each) == (is_behind(ledger, each, version) and not ledger.was_made(each))
    }
  }

  topics = lineage.forks_in_order(ledger, forks.keys(), ids).map(fork => Topic.fork(fork))
    + gaps.keys().map(gap => Topic.gap(gap))
  prove every topic: Topic {
    topics.has(topic) == match topic {
      :fork(each) => forks.has(each)
      :gap(each) => gaps.has(each)
      else => false
    }
  }

  topics + gains_among(ledger, ids)
}

fn gains_among(ledger: Ledger, ids: [EventId]) -> List<Topic> {
  claim if ledger.is_valid() {
    every topic: Topic {
      result.has(topic) == (topic is :gains(id) and ids.has(id) and ledger.has_gained(id))
    }
  }

  var found = List<EventId>()
  for done, next in ids {
    invariant if ledger.is_valid() {
      every id: EventId {
        found.has(id) == (ids[..done].has(id) and ledger.has_gained(id))
      }
    }

    if not ledger.gains(next).is_empty() { found.push(next) }
  }

  found.sorted().map(id => Topic.gains(id))
}

fn sort_out(
  ledger: Ledger,
  versions: [Version],
  edit forks: Set<Version>,
  edit gaps: Set<Version>,
) {
  claim if ledger.is_valid() {
    every each: Version {
      forks.has(each)
          == ((old forks).has(each) or (versions.has(each) and ledger.times_named(each) >= 2))
        and gaps.has(each)
          == ((old gaps).has(each) or (versions.has(each) and not ledger.was_made(each)))
    }
  }

  for version in versions {
    facts = ledger.version(version)
    if facts.is_fork() { forks.add(version) }
    if facts.stack is none { gaps.add(version) }
  }
}

// A version, and everything later made from it. Nothing tells the original from the copy, so every
// branch of a fork is followed.
fn aftermath(ledger: Ledger, version: Version) -> List<Topic>? {
  claim if ledger.is_valid() { (result is not none) == ledger.mentions(version) }
  claim if ledger.is_valid() and result is some(found) {
    every topic: Topic { found.has(topic) == is_in_aftermath(ledger, version, topic) }
  }

  if not ledger.knows(version) { return none }
  var topics = findings(ledger, version)
  ids = lineage.descendants(ledger, version)
  for done, id in ids {
    invariant if ledger.is_valid() {
      every topic: Topic {
        topics.has(topic) == is_about(ledger, version, ids[..done], topic)
      }
    }

    topics.push(:event(id))

    // Only a cycle leads back to the version itself.
    topics.append(all_findings(ledger, ledger.versions_made_by(id).filter(made => made != version)))
  }

  topics
}

fn all_findings(ledger: Ledger, versions: [Version]) -> List<Topic> {
  claim if ledger.is_valid() {
    every topic: Topic {
      result.has(topic) == (finding_about(ledger, topic) is some(version) and versions.has(version))
    }
  }

  var topics = List<Topic>()
  for version in versions { topics.append(findings(ledger, version)) }

  topics
}

// There's nothing to say of a version that was made and then consumed once.
fn findings(ledger: Ledger, version: Version) -> List<Topic> {
  claim if ledger.is_valid() {
    every topic: Topic {
      result.has(topic) == (finding_about(ledger, topic) == some(version))
    }
  }

  facts = ledger.version(version)
  var topics = List<Topic>()
  if facts.is_fork() { topics.push(:fork(version)) }
  if facts.stack is none { topics.push(:gap(version)) }
  if facts.use_count == 0 { topics.push(:held(version)) }
  topics
}

// Returns whole lines.
pub fn describe(ledger: Ledger, roster: [World], topics: [Topic]) -> Text {
  var text = ""
  for topic in topics {
    match topic {
      :fork(version) => text.add(fork_line(ledger, version))
      :gap(version) => text.add(gap_line(ledger, roster, version))
      :held(version) => text.add(held_line(ledger, version))
      :event(id) => text.add(event_lines(ledger, id))
      :gains(id) => text.add(gain_lines(ledger, id))
      :world(world) => text.add(world_lines(ledger, world))
      :rival(key) => text.add("rival {key.0} {protocol.event_text(ledger.rival(key))}\n")
      :disputed(version) => text.add("disputed {version}\n")
      :amounts(lines) => text.add(lines)
    }
  }

  text
}

fn fork_line(ledger: Ledger, version: Version) -> Text {
  // The numbers that staff read follow from the stored events alone.
  claim every count: Size, extra: i128 {
    if ledger.is_valid() and count == ledger.times_named(version) {
      if ledger.reported_stack(version) is some(stack) {
        if extra == stack.quantity * (count - 1) {
          result == "fork {version} consumed {count} surplus {extra} {stack.kind}\n"
        }
      } else {
        result == "fork {version} consumed {count} surplus unknown\n"
      }
    }
  }

  facts = ledger.version(version)
  surplus: Text = match facts.stack {
    some(stack) => "{surplus(stack.quantity, facts.use_count)} {stack.kind}"
    none => "unknown"
  }

  "fork {version} consumed {facts.use_count} surplus {surplus}\n"
}

// The first use was due, and each later one made the whole stack again out of nothing.
fn surplus(quantity: Int, use_count: Size) -> i128 {
  claim quantity + result == quantity * use_count

  i128(quantity) * (use_count - 1)
}

fn gap_line(ledger: Ledger, roster: [World], version: Version) -> Text {
  spec is_awaited = any world in roster {
    ledger.caught_up_to(world) < ledger.first_used_at(version)
  }

  claim result == if is_awaited { "pending {version}\n" } else { "missing {version}\n" }

  if ledger.is_pending(version, roster) { "pending {version}\n" } else { "missing {version}\n" }
}

fn held_line(ledger: Ledger, version: Version) -> Text {
  claim if ledger.is_valid() {
    ledger.reported_stack(version) is some(made)
      and result == "held {version} {made.quantity} {made.kind} {made.holder}\n"
  }

  stack = ledger.version(version).stack else panic("a known version that's unused has been made")
  "held {version} {stack.quantity} {stack.kind} {stack.holder}\n"
}

fn event_lines(ledger: Ledger, id: EventId) -> Text {
  event = ledger.event(id)
  var text = "event {id} {protocol.event_text(event)}\n"
  match ledger.verdict(event) {
    :sound => {}
    :unchecked => text.add("unchecked {id}\n")
    :unbalanced(imbalances) => for each in imbalances { text.add(imbalance_line(id, each)) }
  }

  text
}

fn gain_lines(ledger: Ledger, id: EventId) -> Text {
  ledger.gains(id).sorted_by(gain => gain.kind[..]).map(gain => imbalance_line(id, gain)).join("")
}

fn imbalance_line(id: EventId, imbalance: Imbalance) -> Text {
  change = imbalance.change
  direction = if change > 0 { "gained {change}" } else { "lost {-change}" }
  "unbalanced {id} {direction} {imbalance.kind}\n"
}

fn world_lines(ledger: Ledger, world: World) -> Text {
  progress = ledger.progress(world)
  behind = ledger.last_arrival - progress.caught_up_to
  var text = "world {world} serial {progress.last_serial} behind {behind}\n"
  if ledger.refusals.get(world) is some(reason) { text.add("refused {world} {reason}\n") }
  text
}
