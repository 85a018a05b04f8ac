// The model doesn't say how events on a cycle are ordered, so of its games with cycles only the
// recalls are compared. This tries every way of linking a few events.
const size = 4

fn descends_from(nodes: [Node], later: Size, earlier: Size) -> Bool {
  var found = copy nodes[later].parents
  for _ in nodes {
    found = Set.of(found + found.flat_map(each => nodes[each].parents)).keys()
  }

  found.has(earlier)
}

// Each bit of `links` says whether one node is a parent of another.
fn linked_nodes(links: Int) -> List<Node> {
  positions = List<Size>.filled_by(size, i => i)
  positions.map(child => Node {
    at: Moment.epoch(),
    parents: positions.filter(parent => ((links >> (child * size + parent)) & 1) == 1),
  })
}

test "each event gets its own place, after any maker that doesn't descend from it" {
  set_time_limit(120s)
  positions = List<Size>.filled_by(size, i => i)
  ids = positions.map(i => EventId { world: "seoul", serial: i + 1 })
  for links in 0..1 << (size * size) {
    nodes = linked_nodes(links)
    found = places(nodes, ids)
    expect found.sorted() == positions
    for child, node in nodes {
      for parent in node.parents {
        expect found[parent] < found[child] or descends_from(nodes, parent, child)
      }
    }
  }
}

test "a fork comes before any that descends from it, even by way of a cycle" {
  set_time_limit(120s)
  for links in 0..1 << (size * size) {
    nodes = linked_nodes(links)
    found = fork_places(Graph.of_lists(nodes.map(node => node.parents.map(parent => Int(parent)))))
    for later in 0..size {
      for earlier in 0..size {
        if found[earlier] >= found[later] and descends_from(nodes, later, earlier) {
          expect found[earlier] == found[later] and descends_from(nodes, earlier, later)
        }
      }
    }
  }
}

test "just the events on a cycle descend from themselves, and other parents come first" {
  set_time_limit(120s)
  for links in 0..1 << (size * size) {
    nodes = linked_nodes(links)
    var done = List<Size>()
    for (child, descends_from_itself) in parents_first(nodes) {
      expect descends_from_itself == descends_from(nodes, child, child)
      for parent in nodes[child].parents {
        expect done.has(parent) or descends_from(nodes, parent, child)
      }

      done.push(child)
    }

    expect done.sorted() == List<Size>.filled_by(size, i => i)
  }
}
