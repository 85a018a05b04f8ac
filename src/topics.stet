// A topic is what a line of an answer, or a few lines, will be about.
import ./events { EventId, Version, World }
import ./ledger { Ledger, RivalKey }

pub type Topic =
  | fork(Version)
  | gap(Version)
  | held(Version)
  | event(EventId)
  | gains(EventId)  // Just the kinds that it gained.
  | world(World)
  | rival(RivalKey)
  | disputed(Version)

pub fn forks_among(topics: [Topic]) -> List<Version> {
  claim result == listed_forks(topics)

  topics.filter_map(topic => if topic is :fork(version) { some(version) } else { none })
}

// A finding is that a version is a fork, is a gap or is held.
pub fn all_findings(ledger: Ledger, versions: [Version]) -> List<Topic> {
  claim if ledger.is_valid() {
    every topic: Topic {
      result.has(topic) == (finding_about(ledger, topic) is some(version) and versions.has(version))
    }
  }

  claim if ledger.is_valid() and versions.all(version => ledger.times_named(version) >= 2) {
    listed_forks(result) == versions
  }

  var topics = List<Topic>()
  for version in versions { topics.append(findings(ledger, version)) }

  topics
}

// There's nothing to say of a version that was made and then consumed once.
pub fn findings(ledger: Ledger, version: Version) -> List<Topic> {
  claim if ledger.is_valid() {
    every topic: Topic {
      result.has(topic) == (finding_about(ledger, topic) == some(version))
    }
  }

  claim if ledger.is_valid() and ledger.times_named(version) >= 2 {
    listed_forks(result) == [version]
  }

  facts = ledger.version(version)
  var topics = List<Topic>()
  if facts.is_fork() { topics.push(:fork(version)) }
  if facts.stack is none { topics.push(:gap(version)) }
  if facts.use_count == 0 { topics.push(:held(version)) }
  topics
}

// The version that a finding is about, if the finding is true.
pub spec fn finding_about(ledger: Ledger, topic: Topic) -> Version? {
  match topic {
    :fork(version) if ledger.times_named(version) >= 2 => version
    :gap(version) if not ledger.was_made(version) => version
    :held(version) if ledger.times_named(version) == 0 => version
    else => none
  }
}

pub spec fn listed_forks(topics: [Topic]) -> [Version] {
  topics.flat_map(topic => if topic is :fork(version) { [version] } else { [] })
}
