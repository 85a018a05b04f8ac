// Follows the links between events. A history can be millions of events deep, so nothing here
// recurses. A broken world can also report events that descend from each other, so no walk visits
// an event twice.
import ./events { EventId, Label, Version }
import ./ledger { Ledger }
import ./timeline { Node }

// Returns the events that made or consumed any of these versions.
pub fn events_touching(ledger: Ledger, versions: [Version]) -> List<EventId> {
  var found = Set<EventId>()
  for version in versions {
    if ledger.is_made(version) { found.add(version.maker) }
    found.extend(ledger.consumers_of(version))
  }

  in_order(ledger, found.keys())
}

// Returns the events that consumed a version, or anything that was made from it.
pub fn descendants(ledger: Ledger, version: Version) -> List<EventId> {
  var found = Set<EventId>(), waiting: List<Version> = [version]
  while waiting.pop() is some(next) {
    for id in ledger.consumers_of(next) {
      if found.add(id) { waiting.append(ledger.versions_made_by(id)) }
    }
  }

  in_order(ledger, found.keys())
}

// Returns the events that made a version, or anything that it was made from.
pub fn ancestors(ledger: Ledger, version: Version) -> List<EventId> {
  var found = Set<EventId>(), waiting: List<Version> = [version]
  while waiting.pop() is some(next) {
    if ledger.is_made(next) and found.add(next.maker) {
      waiting.extend(ledger.event(next.maker).inputs)
    }
  }

  in_order(ledger, found.keys())
}

fn in_order(ledger: Ledger, ids: [EventId]) -> List<EventId> {
  places = timeline.places(link(ledger, ids), ids)
  List.filled_by(ids.size, i => i).sorted_by(i => places[i]).map(i => ids[i])
}

fn link(ledger: Ledger, ids: [EventId]) -> List<Node> {
  var positions = Map<EventId, Size>()
  for position, id in ids { positions[id] = position }

  ids.map(id => {
    event = ledger.event(id)
    var parents = List<Size>()
    for version in event.inputs {
      if positions.get(version.maker) is some(parent) and ledger.is_made(version) {
        parents.push(parent)
      }
    }

    Node { at: event.at, parents }
  })
}
