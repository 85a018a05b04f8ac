// Finds the versions that rivals dispute, for FORKS.
import ./events { Version }
import ./ledger { Ledger, RivalKey }
import ./topics { Topic }

// Each rival, and then those of its inputs that are disputed.
pub fn outline(ledger: Ledger, rivals: [RivalKey]) -> List<Topic> {
  proved require rivals.all_distinct(key => key)
  claim if ledger.is_valid() {
    every topic: Topic {
      result.has(topic) == match topic {
        :rival(key) => rivals.has(key)
        :disputed(version) => is_disputed(ledger, rivals, version)
        else => false
      }
    }
  }

  disputed = disputed_versions(ledger, rivals)
  var topics = List<Topic>()
  for done, next in rivals {
    invariant every topic: Topic {
      topics.has(topic) == match topic {
        :rival(key) => rivals[..done].has(key)
        :disputed(version) =>
          disputed.has(version) and rivals_consumed(ledger, rivals[..done], version)
        else => false
      }
    }

    topics.push(:rival(next))
    topics.append(
      distinct_inputs(ledger, next)
        .filter(input => disputed.has(input))
        .map(input => Topic.disputed(input))
    )
  }

  topics
}

fn disputed_versions(ledger: Ledger, rivals: [RivalKey]) -> Set<Version> {
  proved require rivals.all_distinct(key => key)
  claim if ledger.is_valid() {
    every version: Version { result.has(version) == is_disputed(ledger, rivals, version) }
  }

  var seen = Set<Version>(), disputed = Set<Version>()
  for done, key in rivals {
    invariant every version: Version {
      seen.has(version) == rivals_consumed(ledger, rivals[..done], version)
    }

    invariant if ledger.is_valid() {
      every version: Version {
        disputed.has(version) == is_disputed(ledger, rivals[..done], version)
      }
    }

    inputs = distinct_inputs(ledger, key)
    spec before = disputed
    for at, input in inputs {
      invariant if ledger.is_valid() {
        every version: Version {
          disputed.has(version)
            == (before.has(version)
              or (inputs[..at].has(version)
                and (seen.has(version) or ledger.times_named(version) > 0)))
        }
      }

      if seen.has(input) or ledger.version(input).use_count > 0 { disputed.add(input) }
    }

    seen.extend(inputs)
  }

  disputed
}

fn distinct_inputs(ledger: Ledger, key: RivalKey) -> List<Version> {
  claim every version: Version { result.has(version) == ledger.rival_consumed(key, version) }

  Set.of(ledger.rival(key).inputs).keys()
}

spec fn rivals_consumed(ledger: Ledger, rivals: [RivalKey], version: Version) -> Bool {
  any key in rivals { ledger.rival_consumed(key, version) }
}

// Whether one of these rivals consumed a version, and so did a recorded event or another of them.
pub spec fn is_disputed(ledger: Ledger, rivals: [RivalKey], version: Version) -> Bool {
  any key in rivals {
    ledger.rival_consumed(key, version)
      and (ledger.times_named(version) > 0
        or any other in rivals { other != key and ledger.rival_consumed(other, version) })
  }
}
