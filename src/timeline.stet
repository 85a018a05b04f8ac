// Puts events and forks in order of time. The worlds' clocks may disagree, so where that would put
// one after another that descends from it, it's moved up.
import graph { Graph }
import ./events { EventId }

// An event, and the positions of those that made its inputs.
pub data Node { at: Moment, parents: List<Size> }

// Returns the place of each event in the order, counted from 0.
pub fn places(take nodes: List<Node>, ids: [EventId]) -> List<Size> {
  by_time = List<Size>.filled_by(ids.size, i => i).sorted_by(i => (nodes[i].at, ids[i]))
  cut_cycles(edit nodes, by_time)
  fill_places(links_to_parents(nodes), by_time)
}

// Returns the position of each event, and whether it descends from itself. Each comes after all
// that it descends from, apart from those that also descend from it. Time plays no part.
pub fn parents_first(nodes: [Node]) -> List<(Size, Bool)> {
  groups = links_to_parents(nodes).strongly_connected_components()
  groups.order.map(position => {
    group = groups.labels[position]
    (Size(position), nodes[position].parents.any(parent => groups.labels[parent] == group))
  })
}

fn links_to_parents(nodes: [Node]) -> Graph {
  Graph.of(nodes, (links, node) => for parent in node.parents { links.add(parent) })
}

// Returns a place for each node, which is lower for one that comes earlier. `links` lead from a
// node to its parents. The forks are the first nodes, and go by time. The events follow, so each
// takes its place as soon as it's ready, and never delays a fork.
//
// Nodes that descend from each other share a place. Cutting a link, as `places` does, would lose
// the descent of the forks on either side of their cycle.
pub fn fork_places(links: Graph) -> List<Size> {
  groups = links.strongly_connected_components()
  group_links = Graph.filled_by(groups.count, (merged, group) => {
    for member in groups.members(group) {
      for parent in links.successors(member) {
        if groups.labels[parent] != group { merged.add(groups.labels[parent]) }
      }
    }
  })

  var by_time = List<Size>.filled_by(groups.count, i => i)
  by_time.sort_by_int(group => groups.members(group).min() else panic("no group is empty"))
  chosen = fill_places(group_links, by_time)
  groups.labels.map(group => chosen[group])
}

// Fills the places from the end, each with the latest node whose children all have theirs.
fn fill_places(links: Graph, by_time: [Size]) -> List<Size> {
  var ranks = List<Size>.filled(by_time.size, 0), children_left = List.filled(by_time.size, 0)
  for rank, position in by_time {
    ranks[position] = rank
    for parent in links.successors(position) { children_left[parent] += 1 }
  }

  var ready = Heap.of(ranks.filter(rank => children_left[by_time[rank]] == 0), is_later)
  var chosen = List<Size>.filled(by_time.size, 0)
  for place in reverse 0..by_time.size {
    position = by_time[ready.pop(is_later) else panic("with no cycles, some node is ready")]
    chosen[position] = place
    for parent in links.successors(position) {
      children_left[parent] -= 1
      if children_left[parent] == 0 { ready.push(ranks[parent], is_later) }
    }
  }

  chosen
}

fn is_later(rank: Size, other: Size) -> Bool { rank > other }

type Visit = unseen | on_path | finished

// A broken world can report events that descend from each other. This drops the links that close
// such a cycle, and no others.
fn cut_cycles(edit nodes: List<Node>, starts: [Size]) {
  var visits = List.filled(nodes.size, Visit.unseen)
  var path = List<(Size, Size)>()  // Each event, and how many of its parents have been looked at.
  for start in starts {
    if visits[start] is :unseen { path.push((start, 0)) }
    while path.pop() is some((current, done)) {
      visits[current] = :on_path
      parent = nodes[current].parents.get(done) else {
        visits[current] = :finished
        continue
      }

      if visits[parent] is :on_path {
        _ = nodes[current].parents.remove(done)
        path.push((current, done))
      } else {
        path.push((current, done + 1))
        if visits[parent] is :unseen { path.push((parent, 0)) }
      }
    }
  }
}
