// Follows the links between events. A history can be millions of events deep, so nothing here
// recurses. A broken world can also report events that descend from each other, so no walk visits
// an event twice.
import ./events { EventId, Label, Version }
import ./ledger { Ledger }

// Returns the events that made or consumed any of these versions.
pub fn events_touching(ledger: Ledger, versions: [Version]) -> List<EventId> {
  var found = Set<EventId>()
  for version in versions {
    if ledger.is_made(version) { found.add(version.maker) }
    found.extend(ledger.consumers_of(version))
  }

  in_order(ledger, found.keys())
}

// Returns the events that consumed a version, or anything that was made from it.
pub fn descendants(ledger: Ledger, version: Version) -> List<EventId> {
  var found = Set<EventId>(), waiting: List<Version> = [version]
  while waiting.pop() is some(next) {
    for id in ledger.consumers_of(next) {
      if found.add(id) { waiting.append(ledger.versions_made_by(id)) }
    }
  }

  in_order(ledger, found.keys())
}

// Returns the events that made a version, or anything that it was made from.
pub fn ancestors(ledger: Ledger, version: Version) -> List<EventId> {
  var found = Set<EventId>(), waiting: List<Version> = [version]
  while waiting.pop() is some(next) {
    if ledger.is_made(next) and found.add(next.maker) {
      waiting.extend(ledger.event(next.maker).inputs)
    }
  }

  in_order(ledger, found.keys())
}

// An event, and the positions of those that made its inputs.
type Node { at: Moment, parents: List<Size>, is_reached: Bool = false }

// Sorts events by time. The worlds' clocks may disagree, so where that would put an event after
// one that consumed its output, it's moved up.
fn in_order(ledger: Ledger, ids: [EventId]) -> List<EventId> {
  var nodes = link(ledger, ids), ordered = List<EventId>()
  for start in List.filled_by(ids.size, i => i).sorted_by(i => (nodes[i].at, ids[i])) {
    if replace(edit nodes[start].is_reached, true) { continue }
    var path: List<Size> = [start]
    while path.last() is some(current) {
      if nodes[current].parents.pop() is some(parent) {
        if not replace(edit nodes[parent].is_reached, true) { path.push(parent) }
      } else {
        ordered.push(ids[current])
        _ = path.pop()
      }
    }
  }

  ordered
}

fn link(ledger: Ledger, ids: [EventId]) -> List<Node> {
  var positions = Map<EventId, Size>()
  for position, id in ids { positions[id] = position }

  ids.map(id => {
    event = ledger.event(id)
    var parents = List<Size>()
    for version in event.inputs {
      if positions.get(version.maker) is some(parent) and ledger.is_made(version) {
        parents.push(parent)
      }
    }

    Node { at: event.at, parents }
  })
}
