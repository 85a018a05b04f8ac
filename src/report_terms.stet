// What belongs in each answer. These terms go by the stored events alone.
part of reports

spec fn is_known(ledger: Ledger, query: Query) -> Bool {
  match query {
    :forks | :gaps | :unbalanced | :worlds | :recall_all => true
    :history(item) => any version: Version { version.item == item and ledger.mentions(version) }
    :origin(version) | :trace(version) | :recall(version) => ledger.mentions(version)
  }
}

spec fn belongs(ledger: Ledger, roster: [World], query: Query, topic: Topic) -> Bool {
  match query {
    :forks => is_in_forks(ledger, topic)
    :gaps =>
      topic is :gap(version) and ledger.times_named(version) >= 1 and not ledger.was_made(version)
    :unbalanced =>
      topic is :event(id) and ledger.events.row(id) is some(event) and not ledger.is_sound(event)
    :worlds => topic is :world(world) and roster.has(world)
    :history(item) => is_in_history(ledger, item, topic)
    :origin(version) => origin.is_in_origin(ledger, version, topic)
    :trace(version) => is_in_trace(ledger, version, topic)
    :recall(version) => topic is :amounts(_) or finding_about(ledger, topic) == some(version)
    :recall_all => topic is :amounts(_)
      or (finding_about(ledger, topic) is some(version) and ledger.times_named(version) >= 2)
  }
}

spec fn is_in_forks(ledger: Ledger, topic: Topic) -> Bool {
  match topic {
    :fork(version) => ledger.times_named(version) >= 2
    :rival(key) => ledger.rivals.row(key) is not none
    :disputed(version) => any key: RivalKey {
      ledger.rival_consumed(key, version)
        and (ledger.times_named(version) > 0
          or any other: RivalKey { other != key and ledger.rival_consumed(other, version) })
    }
    else => false
  }
}

spec fn is_in_history(ledger: Ledger, item: Label, topic: Topic) -> Bool {
  if topic is :event(id) {
    return any version: Version {
      version.item == item and lineage.touches(ledger, id, version)
    }
  }

  finding_about(ledger, topic) is some(version)
    and version.item == item
    and ledger.mentions(version)
}

spec fn is_in_trace(ledger: Ledger, version: Version, topic: Topic) -> Bool {
  if topic is :event(id) { return lineage.is_descendant(ledger, id, version) }
  later = finding_about(ledger, topic) else return false
  later == version
    or (ledger.was_made(later) and lineage.is_descendant(ledger, later.maker, version))
}

// The part of a TRACE that some of its events account for.
spec fn is_about(ledger: Ledger, version: Version, ids: [EventId], topic: Topic) -> Bool {
  if topic is :event(id) { return ids.has(id) }
  later = finding_about(ledger, topic) else return false
  later == version or (ledger.was_made(later) and ids.has(later.maker))
}
