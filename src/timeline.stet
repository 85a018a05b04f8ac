// Puts events in order of time. The worlds' clocks may disagree, so where that would put an event
// after one that consumed its output, it's moved up.
import ./events { EventId }

// An event, and the positions of those that made its inputs.
pub data Node { at: Moment, parents: List<Size> }

// Returns the place of each event in the order, counted from 0. It fills the places from the end,
// each with the latest event whose consumers all have theirs.
pub fn places(take nodes: List<Node>, ids: [EventId]) -> List<Size> {
  by_time = List<Size>.filled_by(ids.size, i => i).sorted_by(i => (nodes[i].at, ids[i]))
  cut_cycles(edit nodes, by_time)

  var ranks = List<Size>.filled(ids.size, 0), consumers_left = List.filled(ids.size, 0)
  for rank, position in by_time {
    ranks[position] = rank
    for parent in nodes[position].parents { consumers_left[parent] += 1 }
  }

  var ready = Heap.of(ranks.filter(rank => consumers_left[by_time[rank]] == 0), is_later)
  var chosen = List<Size>.filled(ids.size, 0)
  for place in reverse 0..ids.size {
    position = by_time[ready.pop(is_later) else panic("with no cycles, some event is ready")]
    chosen[position] = place
    for parent in nodes[position].parents {
      consumers_left[parent] -= 1
      if consumers_left[parent] == 0 { ready.push(ranks[parent], is_later) }
    }
  }

  chosen
}

fn is_later(rank: Size, other: Size) -> Bool { rank > other }

type Visit = unseen | on_path | finished

// A broken world can report events that descend from each other. This drops the links that close
// such a cycle, and no others.
fn cut_cycles(edit nodes: List<Node>, starts: [Size]) {
  var visits = List.filled(nodes.size, Visit.unseen)
  var path = List<(Size, Size)>()  // Each event, and how many of its parents have been looked at.
  for start in starts {
    if visits[start] is :unseen { path.push((start, 0)) }
    while path.pop() is some((current, done)) {
      visits[current] = :on_path
      parent = nodes[current].parents.get(done) else {
        visits[current] = :finished
        continue
      }

      if visits[parent] is :on_path {
        _ = nodes[current].parents.remove(done)
        path.push((current, done))
      } else {
        path.push((current, done + 1))
        if visits[parent] is :unseen { path.push((parent, 0)) }
      }
    }
  }
}
