// Answers the staff's questions. An answer can be very long, so it's made in two parts: `outline`
// finds what it's about, and `wording.describe` writes a piece of it at a time.
part report_terms

import ./disputes
import ./events { EventId, Label, Version, World }
import ./ledger { Ledger, RivalKey }
import ./lineage
import ./origin
import ./protocol { Query }
import ./recall
import ./topics { all_findings, finding_about, findings, Topic }

pub type Outline =
  | found(List<Topic>)
  | unknown  // No event names what was asked about. A typing slip mustn't pass for a clean history.
  | unforked  // The version to recall isn't a fork.

// `roster` is every world that may report, including any that never has.
pub fn outline(ledger: Ledger, roster: [World], query: Query) -> Outline {
  claim if ledger.is_valid() { (result is not :unknown) == is_known(ledger, query) }
  claim if ledger.is_valid() {
    (result is :unforked)
      == (query is :recall(version)
        and ledger.mentions(version)
        and ledger.times_named(version) < 2)
  }

  claim if ledger.is_valid() and result is :found(found) {
    every topic in found { belongs(ledger, roster, query, topic) }
  }

  claim if ledger.is_valid()
      and result is :found(found)
      and query is not :forks | :gaps | :recall(_) | :recall_all {
    every topic: Topic {
      if belongs(ledger, roster, query, topic) { found.has(topic) }
    }
  }

  // FORKS and GAPS have all that their indexes give (see `indexes_list_just_forks_and_gaps`).
  claim if query is :forks and result is :found(found) {
    any Ledger.forks(_) returned listed {
      every version in listed { found.has(:fork(version)) }
    }
  }

  claim if ledger.is_valid() and query is :forks and result is :found(found) {
    any Ledger.open_rivals(_) returned listed {
      (every key: RivalKey { found.has(:rival(key)) == listed.has(key) })
        and (every version: Version {
          found.has(:disputed(version)) == disputes.is_disputed(ledger, listed, version)
        })
    }
  }

  // No open rival is left out, and nor is any version that one of them and something else consumed.
  claim if ledger.is_valid() and query is :forks and result is :found(found) {
    (every key: RivalKey {
      if ledger.is_open(key) { found.has(:rival(key)) }
    })
      and (every key: RivalKey, id: EventId, version: Version {
        if ledger.is_open(key)
            and ledger.rival_consumed(key, version)
            and ledger.did_consume(id, version) {
          found.has(:disputed(version))
        }
      })
      and (every a: RivalKey, b: RivalKey, version: Version {
        if a != b
            and ledger.is_open(a)
            and ledger.is_open(b)
            and ledger.rival_consumed(a, version)
            and ledger.rival_consumed(b, version) {
          found.has(:disputed(version))
        }
      })
  }

  claim if query is :gaps and result is :found(found) {
    any Ledger.gaps(_) returned listed {
      every version in listed { found.has(:gap(version)) }
    }
  }

  // A RECALL accounts for just the forks that were asked for, and lists each, with its gap if any.
  claim before recall.amounts(_, forks) {
    if query is :recall(version) {
      forks == [version]
    } else {
      any Ledger.forks(_) returned listed { forks == listed }
    }
  }

  claim if ledger.is_valid() and query is :recall(_) | :recall_all and result is :found(found) {
    any recall.amounts(_, forks) returned _ {
      every fork in forks {
        found.has(:fork(fork)) and found.has(:gap(fork)) != ledger.was_made(fork)
      }
    }
  }

  topics: List<Topic> = match query {
    :forks => ledger.forks().map(version => Topic.fork(version))
      + disputes.outline(ledger, ledger.open_rivals())
    :gaps => ledger.gaps().map(version => Topic.gap(version))
    :unbalanced => ledger.unsound_events().map(id => Topic.event(id))
    :worlds => roster.map(world => Topic.world(world))
    :history(item) => history_topics(ledger, item) else return :unknown
    :origin(version) => origin.outline(ledger, version) else return :unknown
    :trace(version) => trace_topics(ledger, version) else return :unknown
    :recall(version) if not ledger.knows(version) => return :unknown
    :recall(version) if not ledger.version(version).is_fork() => return :unforked
    :recall(version) => account(ledger, [version])
    :recall_all => account(ledger, ledger.forks())
  }

  :found(topics)
}

// Some forks, and then where their surplus is.
fn account(ledger: Ledger, forks: [Version]) -> List<Topic> {
  all_findings(ledger, forks) + recall.amounts(ledger, forks).map(lines => Topic.amounts(lines))
}

fn history_topics(ledger: Ledger, item: Label) -> List<Topic>? {
  claim if ledger.is_valid() {
    (result is not none)
      == any version: Version { version.item == item and ledger.mentions(version) }
  }

  claim if ledger.is_valid() and result is some(found) {
    every topic: Topic { found.has(topic) == is_in_history(ledger, item, topic) }
  }

  versions = ledger.versions_of(item)
  if versions.is_empty() { return none }
  prove if ledger.is_valid() { versions[0].item == item and ledger.mentions(versions[0]) }
  topics = lineage.events_touching(ledger, versions).map(id => Topic.event(id))
  prove every topic: Topic {
    if ledger.is_valid() {
      topics.has(topic) == (topic is :event(_) and is_in_history(ledger, item, topic))
    }
  }

  topics + all_findings(ledger, versions)
}

// A version, and everything later made from it. Nothing tells the original from the copy, so every
// branch of a fork is followed.
fn trace_topics(ledger: Ledger, version: Version) -> List<Topic>? {
  claim if ledger.is_valid() { (result is not none) == ledger.mentions(version) }
  claim if ledger.is_valid() and result is some(found) {
    every topic: Topic { found.has(topic) == is_in_trace(ledger, version, topic) }
  }

  if not ledger.knows(version) { return none }
  var topics = findings(ledger, version)
  ids = lineage.descendants(ledger, version)
  for done, id in ids {
    invariant if ledger.is_valid() {
      every topic: Topic {
        topics.has(topic) == is_about(ledger, version, ids[..done], topic)
      }
    }

    topics.push(:event(id))

    // Only a cycle leads back to the version itself.
    topics.append(all_findings(ledger, ledger.versions_made_by(id).filter(made => made != version)))
  }

  topics
}
