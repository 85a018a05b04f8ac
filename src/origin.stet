// Finds what lies behind a version, for ORIGIN.
import ./events { EventId, Version }
import ./ledger { Ledger }
import ./lineage
import ./topics { finding_about, Topic }

// The forks behind a version, with the first one leading. Then come the gaps, behind which there
// may be earlier ones, and the events that made units out of nothing.
pub fn outline(ledger: Ledger, version: Version) -> List<Topic>? {
  claim if ledger.is_valid() { (result is not none) == ledger.mentions(version) }
  claim if ledger.is_valid() and result is some(found) {
    every topic: Topic { found.has(topic) == is_in_origin(ledger, version, topic) }
  }

  if not ledger.knows(version) { return none }
  var forks = Set<Version>(), gaps = Set<Version>()
  ids = lineage.ancestors(ledger, version)
  for done, id in ids {
    invariant if ledger.is_valid() {
      every each: Version {
        is_input = any earlier in ids[..done] { ledger.did_consume(earlier, each) }
        forks.has(each) == (is_input and ledger.times_named(each) >= 2)
          and gaps.has(each) == (is_input and not ledger.was_made(each))
      }
    }

    collect_forks_and_gaps(ledger, ledger.event(id).inputs, edit forks, edit gaps)
  }

  collect_forks_and_gaps(ledger, [version], edit forks, edit gaps)
  prove if ledger.is_valid() {
    every each: Version {
      forks.has(each) == (is_behind(ledger, each, version) and ledger.times_named(each) >= 2)
        and gaps.has(each) == (is_behind(ledger, each, version) and not ledger.was_made(each))
    }
  }

  topics = lineage.forks_in_order(ledger, forks.keys(), ids).map(fork => Topic.fork(fork))
    + gaps.keys().map(gap => Topic.gap(gap))
  prove every topic: Topic {
    topics.has(topic) == match topic {
      :fork(each) => forks.has(each)
      :gap(each) => gaps.has(each)
      else => false
    }
  }

  topics + gains_among(ledger, ids)
}

fn gains_among(ledger: Ledger, ids: [EventId]) -> List<Topic> {
  claim if ledger.is_valid() {
    every topic: Topic {
      result.has(topic) == (topic is :gains(id) and ids.has(id) and ledger.has_gained(id))
    }
  }

  var found = List<EventId>()
  for done, next in ids {
    invariant if ledger.is_valid() {
      every id: EventId {
        found.has(id) == (ids[..done].has(id) and ledger.has_gained(id))
      }
    }

    if not ledger.gains(next).is_empty() { found.push(next) }
  }

  found.sorted().map(id => Topic.gains(id))
}

fn collect_forks_and_gaps(
  ledger: Ledger,
  versions: [Version],
  edit forks: Set<Version>,
  edit gaps: Set<Version>,
) {
  claim if ledger.is_valid() {
    every each: Version {
      forks.has(each)
          == ((old forks).has(each) or (versions.has(each) and ledger.times_named(each) >= 2))
        and gaps.has(each)
          == ((old gaps).has(each) or (versions.has(each) and not ledger.was_made(each)))
    }
  }

  for version in versions {
    facts = ledger.version(version)
    if facts.is_fork() { forks.add(version) }
    if facts.stack is none { gaps.add(version) }
  }
}

// Whether `earlier` is the version itself, or went into it.
spec fn is_behind(ledger: Ledger, earlier: Version, version: Version) -> Bool {
  earlier == version or any id: EventId {
    lineage.is_ancestor(ledger, id, version) and ledger.did_consume(id, earlier)
  }
}

pub spec fn is_in_origin(ledger: Ledger, version: Version, topic: Topic) -> Bool {
  if topic is :gains(id) {
    return lineage.is_ancestor(ledger, id, version) and ledger.has_gained(id)
  }

  topic is not :held(_)
    and finding_about(ledger, topic) is some(earlier)
    and is_behind(ledger, earlier, version)
}
