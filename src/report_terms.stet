// What belongs in each answer. These terms go by the stored events alone.
part of reports

spec fn is_known(ledger: Ledger, query: Query) -> Bool {
  match query {
    :forks | :gaps | :unbalanced | :worlds | :recall_all => true
    :history(item) => any version: Version { version.item == item and ledger.mentions(version) }
    :origin(version) | :trace(version) | :recall(version) => ledger.mentions(version)
  }
}

spec fn is_unforked(ledger: Ledger, query: Query) -> Bool {
  query is :recall(version) and ledger.mentions(version) and ledger.times_named(version) < 2
}

spec fn belongs(ledger: Ledger, roster: [World], query: Query, topic: Topic) -> Bool {
  match query {
    :forks => is_in_forks(ledger, topic)
    :gaps =>
      topic is :gap(version) and ledger.times_named(version) >= 1 and not ledger.was_made(version)
    :unbalanced =>
      topic is :event(id) and ledger.events.row(id) is some(event) and not ledger.is_sound(event)
    :worlds => topic is :world(world) and roster.has(world)
    :history(item) => is_in_history(ledger, item, topic)
    :origin(version) => origin.is_in_origin(ledger, version, topic)
    :trace(version) => is_in_trace(ledger, version, topic)
    :recall(version) => finding_about(ledger, topic) == some(version)
    :recall_all =>
      finding_about(ledger, topic) is some(version) and ledger.times_named(version) >= 2
  }
}

// Whether an answer has to have a topic, whatever the indexes on disk give.
spec fn is_due(ledger: Ledger, roster: [World], query: Query, topic: Topic) -> Bool {
  match query {
    :forks => is_about_open_rivals(ledger, topic)
    :gaps | :recall_all => false
    else => belongs(ledger, roster, query, topic)
  }
}

spec fn is_in_forks(ledger: Ledger, topic: Topic) -> Bool {
  match topic {
    :fork(version) => ledger.times_named(version) >= 2
    :rival(key) => ledger.rivals.row(key) is not none
    :disputed(version) => any key: RivalKey {
      ledger.rival_consumed(key, version)
        and (ledger.times_named(version) > 0
          or any other: RivalKey { other != key and ledger.rival_consumed(other, version) })
    }
    else => false
  }
}

// An open rival, or a version that one of them and something else consumed.
spec fn is_about_open_rivals(ledger: Ledger, topic: Topic) -> Bool {
  match topic {
    :rival(key) => ledger.is_open(key)
    :disputed(version) => any key: RivalKey {
      is_open_use(ledger, key, version)
        and ((any id: EventId { ledger.did_consume(id, version) })
          or any other: RivalKey { other != key and is_open_use(ledger, other, version) })
    }
    else => false
  }
}

spec fn is_open_use(ledger: Ledger, key: RivalKey, version: Version) -> Bool {
  ledger.is_open(key) and ledger.rival_consumed(key, version)
}

// Whether a FORKS has just these rivals, and just the versions that they dispute.
spec fn has_disputes(ledger: Ledger, found: [Topic], rivals: [RivalKey]) -> Bool {
  if ledger.is_valid() {
    (every key: RivalKey { found.has(:rival(key)) == rivals.has(key) })
      and (every version: Version {
        found.has(:disputed(version)) == disputes.is_disputed(ledger, rivals, version)
      })
  }
}

// Whether a RECALL lists just these forks, each with its gap if it has one.
spec fn recalls_just(ledger: Ledger, found: [Topic], forks: [Version]) -> Bool {
  if ledger.is_valid() {
    topics.listed_forks(found) == forks and every fork in forks {
      found.has(:fork(fork)) and found.has(:gap(fork)) != ledger.was_made(fork)
    }
  }
}

spec fn is_in_history(ledger: Ledger, item: Label, topic: Topic) -> Bool {
  if topic is :event(id) {
    return any version: Version {
      version.item == item and lineage.touches(ledger, id, version)
    }
  }

  finding_about(ledger, topic) is some(version)
    and version.item == item
    and ledger.mentions(version)
}

spec fn is_in_trace(ledger: Ledger, version: Version, topic: Topic) -> Bool {
  if topic is :event(id) { return lineage.is_descendant(ledger, id, version) }
  later = finding_about(ledger, topic) else return false
  later == version
    or (ledger.was_made(later) and lineage.is_descendant(ledger, later.maker, version))
}

// The part of a TRACE that some of its events account for.
spec fn is_about(ledger: Ledger, version: Version, ids: [EventId], topic: Topic) -> Bool {
  if topic is :event(id) { return ids.has(id) }
  later = finding_about(ledger, topic) else return false
  later == version or (ledger.was_made(later) and ids.has(later.maker))
}
