// Follows the links between events. A history can be millions of events deep, so nothing here
// recurses. A broken world can also report events that descend from each other, so no walk visits
// an event twice.
part lineage_terms

import ./events { EventId, Label, Version }
import ./ledger { Ledger }
import ./timeline { Node }

// Returns the events that made or consumed any of these versions.
pub fn events_touching(ledger: Ledger, versions: [Version]) -> List<EventId> {
  claim if ledger.is_valid() {
    every id: EventId {
      result.has(id) == any version in versions { touches(ledger, id, version) }
    }
  }

  claim result.all_distinct(id => id)

  var found = Set<EventId>()
  for done, version in versions {
    invariant if ledger.is_valid() {
      every id: EventId {
        found.has(id) == any each in versions[..done] { touches(ledger, id, each) }
      }
    }

    if ledger.is_made(version) { found.add(version.maker) }
    found.extend(ledger.consumers_of(version))
  }

  in_order(ledger, found.keys())
}

// Returns the events that consumed a version, or anything that was made from it.
pub fn descendants(ledger: Ledger, version: Version) -> List<EventId> {
  claim if ledger.is_valid() {
    every id: EventId { result.has(id) == is_descendant(ledger, id, version) }
  }

  claim result.all_distinct(id => id)

  var found = Set<EventId>(), waiting: List<Version> = [version]
  while waiting.pop() is some(next) {
    invariant if ledger.is_valid() {
      every id: EventId, input: Version {
        is_tainted = input == version or (ledger.was_made(input) and found.has(input.maker))
        if is_tainted and ledger.did_consume(id, input) { found.has(id) or waiting.has(input) }
      }
    }

    invariant every input in waiting {
      input == version or (ledger.was_made(input) and found.has(input.maker))
    }

    invariant every other: List<EventId> {
      if ledger.is_valid() and has_descendants(ledger, version, other) {
        every id in found { other.has(id) }
      }
    }

    follow(ledger, ledger.consumers_of(next), edit found, edit waiting)
  }

  in_order(ledger, found.keys())
}

// Adds some events to those found. The outputs of each new one wait to be followed in turn.
fn follow(ledger: Ledger, ids: [EventId], edit found: Set<EventId>, edit waiting: List<Version>) {
  claim every id: EventId { found.has(id) == ((old found).has(id) or ids.has(id)) }
  claim every version: Version {
    is_new = found.has(version.maker) and not (old found).has(version.maker)
    waiting.has(version) == ((old waiting).has(version) or (is_new and ledger.was_made(version)))
  }

  for id in ids {
    if found.add(id) { waiting.append(ledger.versions_made_by(id)) }
  }
}

// Returns the events that made a version, or anything that it was made from.
pub fn ancestors(ledger: Ledger, version: Version) -> List<EventId> {
  claim if ledger.is_valid() {
    every id: EventId { result.has(id) == is_ancestor(ledger, id, version) }
  }

  claim result.all_distinct(id => id)

  var found = Set<EventId>(), waiting: List<Version> = [version]
  while waiting.pop() is some(next) {
    invariant if ledger.is_valid() and ledger.was_made(version) {
      found.has(version.maker) or waiting.has(version)
    }

    invariant every id: EventId, input: Version {
      if ledger.is_valid()
          and found.has(id)
          and ledger.did_consume(id, input)
          and ledger.was_made(input) {
        found.has(input.maker) or waiting.has(input)
      }
    }

    invariant every other: List<EventId> {
      if ledger.is_valid() and has_ancestors(ledger, version, other) {
        (every id in found { other.has(id) })
          and (every input in waiting {
            if ledger.was_made(input) { other.has(input.maker) }
          })
      }
    }

    if ledger.is_made(next) and found.add(next.maker) {
      waiting.extend(ledger.event(next.maker).inputs)
    }
  }

  in_order(ledger, found.keys())
}

fn in_order(ledger: Ledger, ids: [EventId]) -> List<EventId> {
  claim every id: EventId { result.has(id) == ids.has(id) }
  claim if ids.all_distinct(id => id) { result.all_distinct(id => id) }

  places = timeline.places(link(ledger, ids), ids)
  List.filled_by(ids.size, i => i).sorted_by(i => places[i]).map(i => ids[i])
}

fn link(ledger: Ledger, ids: [EventId]) -> List<Node> {
  var positions = Map<EventId, Size>()
  for position, id in ids { positions[id] = position }

  ids.map(id => {
    event = ledger.event(id)
    var parents = List<Size>()
    for version in event.inputs {
      if positions.get(version.maker) is some(parent) and ledger.is_made(version) {
        parents.push(parent)
      }
    }

    Node { at: event.at, parents }
  })
}
