// Chooses the topics of each query's answer. It writes no lines: see `staff.answer` for that.
part report_terms

import ./disputes
import ./events { EventId, Label, Version, World }
import ./ledger { Ledger, RivalKey }
import ./lineage
import ./origin
import ./protocol { Query }
import ./topics { all_findings, finding_about, findings, Topic }

pub type Outline =
  | found(List<Topic>)
  | unknown  // No event names what was asked about. A typing slip mustn't pass for a clean history.
  | unforked  // The version to recall isn't a fork.

// `roster` is every world that may report, including any that never has.
pub fn outline(ledger: Ledger, roster: [World], query: Query) -> Outline {
  claim if ledger.is_valid() { (result is not :unknown) == is_known(ledger, query) }
  claim if ledger.is_valid() { (result is :unforked) == is_unforked(ledger, query) }

  // Nothing is false, and nothing is left out, unless an index on disk leaves it out.
  claim if ledger.is_valid() and result is :found(found) {
    (every topic in found { belongs(ledger, roster, query, topic) })
      and (every topic: Topic {
        if is_due(ledger, roster, query, topic) { found.has(topic) }
      })
  }

  // It has all that those indexes give (see `indexes_list_just_forks_and_gaps`).
  claim if result is :found(found) {
    match query {
      :forks => (any Ledger.forks(_) returned listed {
        every fork in listed { found.has(:fork(fork)) }
      }) and (any Ledger.open_rivals(_) returned listed { has_disputes(ledger, found, listed) })
      :gaps => any Ledger.gaps(_) returned listed {
        every gap in listed { found.has(:gap(gap)) }
      }
      :recall_all => any Ledger.forks(_) returned listed { recalls_just(ledger, found, listed) }
      :recall(version) => recalls_just(ledger, found, [version])
      else => true
    }
  }

  chosen: List<Topic> = match query {
    :forks => ledger.forks().map(version => Topic.fork(version))
      + disputes.outline(ledger, ledger.open_rivals())
    :gaps => ledger.gaps().map(version => Topic.gap(version))
    :unbalanced => ledger.unsound_events().map(id => Topic.event(id))
    :worlds => roster.map(world => Topic.world(world))
    :history(item) => history_topics(ledger, item) else return :unknown
    :origin(version) => origin.outline(ledger, version) else return :unknown
    :trace(version) => trace_topics(ledger, version) else return :unknown
    :recall(version) if not ledger.knows(version) => return :unknown
    :recall(version) if not ledger.version(version).is_fork() => return :unforked
    :recall(version) => all_findings(ledger, [version])
    :recall_all => all_findings(ledger, ledger.forks())
  }

  :found(chosen)
}

fn history_topics(ledger: Ledger, item: Label) -> List<Topic>? {
  claim if ledger.is_valid() {
    (result is not none)
      == any version: Version { version.item == item and ledger.mentions(version) }
  }

  claim if ledger.is_valid() and result is some(found) {
    every topic: Topic { found.has(topic) == is_in_history(ledger, item, topic) }
  }

  versions = ledger.versions_of(item)
  if versions.is_empty() { return none }
  topics = lineage.events_touching(ledger, versions).map(id => Topic.event(id))
  prove every topic: Topic {
    if ledger.is_valid() {
      topics.has(topic) == (topic is :event(_) and is_in_history(ledger, item, topic))
    }
  }

  topics + all_findings(ledger, versions)
}

// A version, and everything later made from it. Nothing tells the original from the copy, so every
// branch of a fork is followed.
fn trace_topics(ledger: Ledger, version: Version) -> List<Topic>? {
  claim if ledger.is_valid() { (result is not none) == ledger.mentions(version) }
  claim if ledger.is_valid() and result is some(found) {
    every topic: Topic { found.has(topic) == is_in_trace(ledger, version, topic) }
  }

  if not ledger.knows(version) { return none }
  var topics = findings(ledger, version)
  ids = lineage.descendants_by_time(ledger, version)
  for done, id in ids {
    invariant if ledger.is_valid() {
      every topic: Topic {
        topics.has(topic) == is_about(ledger, version, ids[..done], topic)
      }
    }

    topics.push(:event(id))

    // Only a cycle leads back to the version itself.
    topics.append(all_findings(ledger, ledger.versions_made_by(id).filter(made => made != version)))
  }

  topics
}
