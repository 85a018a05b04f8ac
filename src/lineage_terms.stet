// The terms of the claims about lineage. They go by the stored events alone.
part of lineage

pub spec fn touches(ledger: Ledger, id: EventId, version: Version) -> Bool {
  ledger.did_consume(id, version) or (version.maker == id and ledger.was_made(version))
}

// An event descends from a version if no list of its descendants can do without it.
pub spec fn is_descendant(ledger: Ledger, id: EventId, version: Version) -> Bool {
  every ids: List<EventId> {
    if has_descendants(ledger, version, ids) { ids.has(id) }
  }
}

pub spec fn descends_from_any(ledger: Ledger, id: EventId, versions: [Version]) -> Bool {
  any version in versions { is_descendant(ledger, id, version) }
}

pub spec fn is_ancestor(ledger: Ledger, id: EventId, version: Version) -> Bool {
  every ids: List<EventId> {
    if has_ancestors(ledger, version, ids) { ids.has(id) }
  }
}

// Whether `ids` has each event that consumed `version`, or an output of an event that it has.
spec fn has_descendants(ledger: Ledger, version: Version, ids: [EventId]) -> Bool {
  every id: EventId, input: Version {
    is_tainted = input == version or (ledger.was_made(input) and ids.has(input.maker))
    if is_tainted and ledger.did_consume(id, input) { ids.has(id) }
  }
}

// Whether `ids` has the event that made `version`, and each that made an input of one that it has.
spec fn has_ancestors(ledger: Ledger, version: Version, ids: [EventId]) -> Bool {
  (if ledger.was_made(version) { ids.has(version.maker) })
    and (every id: EventId, input: Version {
      if ids.has(id) and ledger.did_consume(id, input) and ledger.was_made(input) {
        ids.has(input.maker)
      }
    })
}
