// Follows the links between events. A history can be millions of events deep, so nothing here
// recurses. A broken world can also report events that descend from each other, so no walk visits
// an event twice.
part lineage_terms

import graph { Graph }
import ./events { Action, Event, EventId, Label, Version }
import ./ledger { Ledger }
import ./timeline { Node }

// Returns the events that made or consumed any of these versions.
pub fn events_touching(ledger: Ledger, versions: [Version]) -> List<EventId> {
  claim if ledger.is_valid() {
    every id: EventId {
      result.has(id) == any version in versions { touches(ledger, id, version) }
    }
  }

  claim result.all_distinct(id => id)

  var found = Set<EventId>()
  for done, version in versions {
    invariant if ledger.is_valid() {
      every id: EventId {
        found.has(id) == any each in versions[..done] { touches(ledger, id, each) }
      }
    }

    if ledger.is_made(version) { found.add(version.maker) }
    found.extend(ledger.consumers_of(version))
  }

  in_order(ledger, found.keys())
}

// Returns a version's descendants in the order that staff read them.
pub fn descendants_by_time(ledger: Ledger, version: Version) -> List<EventId> {
  claim if ledger.is_valid() {
    every id: EventId { result.has(id) == is_descendant(ledger, id, version) }
  }

  claim result.all_distinct(id => id)

  in_order(ledger, descendants_unordered(ledger, [version]))
}

// What a RECALL needs in order to rank a version's uses, and to stop at a cycle.
pub data Descendant { at: Moment, action: Action, descends_from_itself: Bool }

// Returns the events that descend from any of these versions. Each comes after all that it descends
// from, apart from those that also descend from it.
pub fn descendants_makers_first(ledger: Ledger, versions: [Version]) -> Map<EventId, Descendant> {
  claim if ledger.is_valid() {
    every id, _ in result { descends_from_any(ledger, id, versions) }
  }

  ids = descendants_unordered(ledger, versions)
  (nodes, actions) = link_with_actions(ledger, ids)
  var found = Map<EventId, Descendant>()
  for (position, descends_from_itself) in timeline.parents_first(nodes) {
    found[ids[position]] = Descendant {
      at: nodes[position].at,
      action: actions[position],
      descends_from_itself,
    }
  }

  found
}

// Returns the events that consumed any of these versions, or anything that was made from one.
fn descendants_unordered(ledger: Ledger, versions: [Version]) -> List<EventId> {
  claim if ledger.is_valid() {
    every id: EventId { result.has(id) == descends_from_any(ledger, id, versions) }
  }

  claim result.all_distinct(id => id)

  var found = Set<EventId>(), waiting = copy versions
  while waiting.pop() is some(next) {
    invariant if ledger.is_valid() {
      every id: EventId, input: Version {
        is_tainted = versions.has(input) or (ledger.was_made(input) and found.has(input.maker))
        if is_tainted and ledger.did_consume(id, input) { found.has(id) or waiting.has(input) }
      }
    }

    invariant every input in waiting {
      versions.has(input) or (ledger.was_made(input) and found.has(input.maker))
    }

    invariant if ledger.is_valid() {
      every id in found { descends_from_any(ledger, id, versions) }
    }

    follow(ledger, ledger.consumers_of(next), edit found, edit waiting)
  }

  found.into_list()
}

// Adds some events to those found. The outputs of each new one wait to be followed in turn.
fn follow(ledger: Ledger, ids: [EventId], edit found: Set<EventId>, edit waiting: List<Version>) {
  claim every id: EventId { found.has(id) == ((old found).has(id) or ids.has(id)) }
  claim every version: Version {
    is_new = found.has(version.maker) and not (old found).has(version.maker)
    waiting.has(version) == ((old waiting).has(version) or (is_new and ledger.was_made(version)))
  }

  for id in ids {
    if found.add(id) { waiting.append(ledger.versions_made_by(id)) }
  }
}

// Returns the events that made a version, or anything that it was made from.
pub fn ancestors(ledger: Ledger, version: Version) -> List<EventId> {
  claim if ledger.is_valid() {
    every id: EventId { result.has(id) == is_ancestor(ledger, id, version) }
  }

  claim result.all_distinct(id => id)

  var found = Set<EventId>(), waiting: List<Version> = [version]
  while waiting.pop() is some(next) {
    invariant if ledger.is_valid() and ledger.was_made(version) {
      found.has(version.maker) or waiting.has(version)
    }

    invariant every id: EventId, input: Version {
      if ledger.is_valid()
          and found.has(id)
          and ledger.did_consume(id, input)
          and ledger.was_made(input) {
        found.has(input.maker) or waiting.has(input)
      }
    }

    invariant every other: List<EventId> {
      if ledger.is_valid() and has_ancestors(ledger, version, other) {
        (every id in found { other.has(id) })
          and (every input in waiting {
            if ledger.was_made(input) { other.has(input.maker) }
          })
      }
    }

    if ledger.is_made(next) and found.add(next.maker) {
      waiting.extend(ledger.event(next.maker).inputs)
    }
  }

  in_order(ledger, found.keys())
}

// Puts forks in the order that they happened, each before any that descends from it. `ids` has
// every event that they descend from.
pub fn forks_in_order(ledger: Ledger, forks: [Version], ids: [EventId]) -> List<Version> {
  claim every version: Version { result.has(version) == forks.has(version) }

  if forks.size < 2 { return copy forks }

  // The timeline takes the forks in order of time, and says which of them have to move up.
  times = fork_times(ledger, forks)
  by_time = rearranged(forks, position => (times[position], forks[position]))
  places = timeline.fork_places(link_forks(ledger, by_time, ids))
  rearranged(by_time, position => places[position])
}

// The time of each fork's second-earliest use.
fn fork_times(ledger: Ledger, forks: [Version]) -> List<Moment> {
  var known = Map<EventId, Moment>()  // One large event may have used a hundred of the forks.
  forks.map(fork => {
    uses =
      ledger.consumers_of(fork).map(id => known.get_or_insert_by(id, () => ledger.event(id).at))
    uses.sorted()[1]
  })
}

// The nodes are the forks and then the events. A fork stands between its maker and its consumers.
fn link_forks(ledger: Ledger, forks: [Version], ids: [EventId]) -> Graph {
  var fork_nodes = Map<Version, Size>(), event_nodes = Map<EventId, Size>(), links = Graph.new()
  for position, fork in forks { fork_nodes[fork] = position }
  for position, id in ids { event_nodes[id] = forks.size + position }

  for fork in forks {
    if ledger.is_made(fork) { links.add(event_nodes[fork.maker]) }
    links.end_node()
  }

  for id in ids {
    for input in ledger.event(id).inputs {
      if fork_nodes.get(input) is some(node) {
        links.add(node)
      } else if ledger.is_made(input) {
        links.add(event_nodes[input.maker])
      }
    }

    links.end_node()
  }

  links
}

fn in_order(ledger: Ledger, ids: [EventId]) -> List<EventId> {
  claim every id: EventId { result.has(id) == ids.has(id) }
  claim if ids.all_distinct(id => id) { result.all_distinct(id => id) }

  places = timeline.places(link(ledger, ids), ids)
  rearranged(ids, position => places[position])
}

// Sorts items by a key for each position. Taking the timeline's places only as keys is what lets us
// prove that nothing is lost or repeated, without proving the timeline.
fn rearranged<T: Copy + Equal, K: Ordered>(items: [T], key: fn(Size) -> K) -> List<T> {
  claim every item: T { result.has(item) == items.has(item) }

  positions = List<Size>.filled_by(items.size, position => position)
  positions.sorted_by(position => key(position)).map(position => items[position])
}

fn link(ledger: Ledger, ids: [EventId]) -> List<Node> {
  positions = positions_of(ids)
  ids.map(id => node_for(ledger, ledger.event(id), positions))
}

// Reading each event a second time, for its action, would slow a RECALL.
fn link_with_actions(ledger: Ledger, ids: [EventId]) -> (List<Node>, List<Action>) {
  positions = positions_of(ids)
  var actions = List<Action>()
  nodes = ids.map(id => {
    event = ledger.event(id)
    actions.push(event.action)
    node_for(ledger, event, positions)
  })

  (nodes, actions)
}

fn positions_of(ids: [EventId]) -> Map<EventId, Size> {
  var positions = Map<EventId, Size>()
  for position, id in ids { positions[id] = position }
  positions
}

// Its parents are those of its inputs' makers that have positions.
fn node_for(ledger: Ledger, event: Event, positions: Map<EventId, Size>) -> Node {
  var parents = List<Size>()
  for version in event.inputs {
    if positions.get(version.maker) is some(parent) and ledger.is_made(version) {
      parents.push(parent)
    }
  }

  Node { at: event.at, parents }
}
