// Bourdoncle's weak topological order: a graph's nodes in a row, bracketed into nested loops.

must not panic

part counting, layout, loops

import ./digraph { Edge, Graph }
import ./failures { UnknownNode }
import ./nesting { Nesting, room_for }
import ./search { find_loops }

// Each loop is a run of `nodes` that begins with its head. Every edge leads to a later node, or
// else back to the head of a loop that holds the edge's source.
pub type Order { pub readonly nodes: List<Size>, positions: List<Size>, loop_sizes: List<Size> }
  where nodes.all(node => node < nodes.size)
  claim @positions.size == @nodes.size and @loop_sizes.size == @nodes.size
  // Each node is there once.
  claim every position, node in @nodes { node < @nodes.size and @positions[node] == position }
  claim every node, position in @positions { position < @nodes.size and @nodes[position] == node }
  // Each loop ends within the order, and within any loop that its head is in.
  claim every node, position in @positions { position + @loop_sizes[node] <= @nodes.size }
  claim every head, start in @positions, node, position in @positions {
    if start < position < start + @loop_sizes[head] {
      position + @loop_sizes[node] <= start + @loop_sizes[head]
    }
  }

// Whether this orders all of a graph's nodes, so that each edge leads forward or back to a head.
pub spec fn Order.is_weakly_topological(self, graph: Graph) -> Bool {
  @nodes.size == graph.node_count and every edge in graph.edges {
    @position(edge.from) < @position(edge.to)
      or @position(edge.to) <= @position(edge.from) < @position(edge.to) + @loop_size(edge.to)
  }
}

// Orders all of a graph's nodes, whether or not `entries` lead to them. A loop's head is the first
// of its nodes that a depth-first search reaches, from `entries` and then from the lowest numbers.
pub fn Order.new(graph: Graph, entries: [Int] = []) -> Order fails UnknownNode {
  claim succeeds == every node in entries { 0 <= node < graph.node_count }

  // The second of these covers the first, but isn't short enough for `stet add`, which needs the
  // size for `solve`'s guards. See "Proofs in a user's project" in DEVELOPING.md, and check by
  // slow/added.sh.
  claim if succeeds { result.nodes.size == graph.node_count }
  claim if succeeds { result.is_weakly_topological(graph) }
  claim never panics
  claim terminates

  var roots = List<Size>()
  for node in entries {
    if not 0 <= node < graph.node_count { fail UnknownNode { node } }
    roots.push(node)
  }

  lay_out(graph.node_count, find_loops(graph, roots))
}

// Places the members of each loop, and those of no loop, in reverse postorder.
fn lay_out(count: Size, take nesting: Nesting) -> Order {
  proved require nesting.postorder.size == count and nesting.parent.size == count
  claim result.nodes.size == count
  claim every from in 0..result.nodes.size, to in 0..result.nodes.size {
    if nesting.allows(from, to) {
      result.positions[from] < result.positions[to] + result.loop_sizes[to]
    }
  }

  claim never panics

  var nodes = List<Size>.filled(count, 0), positions = List<Size>.filled(count, 0)
  var next_outside: Size = 0, next_inside = List<Size>.filled(count, 0)
  for rank, node in reverse nesting.postorder {
    invariant has_room(nesting, rank, positions, next_inside, next_outside)
    invariant is_bracketed(nesting, rank, positions, next_inside)
    invariant keeps_loops_together(nesting, rank, positions)
    invariant is_in_reverse_postorder(nesting, rank, positions)
    invariant every placed in 0..count {
      if nesting.ranks[placed] >= rank { nodes[positions[placed]] == placed }
    }

    prove every parent: Size? {
      room_for(nesting.shares[..rank + 1], parent)
        == room_for(nesting.shares[..rank], parent)
          + if nesting.parent[node] == parent { nesting.width(node) } else { 0 }
    }

    prove room_for(nesting.shares[..rank], node) == nesting.width(node) - 1
    prove room_for(nesting.shares[..rank], nesting.parent[node]) >= 0

    edit next = if nesting.parent[node] is some(head) { next_inside[head] } else { next_outside }
    position = next
    next += max(nesting.loop_size[node], 1)
    next_inside[node] = position + 1
    nodes[position] = node
    positions[node] = position
  }

  proof pigeonhole_in_range(positions, position => position, 0, count)
  Order { nodes, positions, loop_sizes: nesting.loop_size }
}

// Where a node is in `nodes`.
pub fn Order.position(self, node: Size) -> Size {
  require node < @nodes.size

  @positions[node]
}

// The number of nodes in the loop that a node heads, counting itself, or 0 if it heads none.
pub fn Order.loop_size(self, node: Size) -> Size {
  require node < @nodes.size

  @loop_sizes[node]
}

pub fn Order.is_head(self, node: Size) -> Bool {
  require node < @nodes.size

  @loop_size(node) > 0
}

// Whether an edge returns to the head of a loop that it's in. Every cycle has such an edge.
pub fn Order.leads_back(self, edge: Edge) -> Bool {
  require edge.from < @nodes.size and edge.to < @nodes.size

  @position(edge.to) <= @position(edge.from)
}

// Bourdoncle's notation, as in "0 (1 (2 3) 4) 5".
Order is Shown {
  fn text(self) -> Text {
    var text = "", loop_ends = List<Int>()
    for position, node in @nodes {
      if position > 0 { text.add(" ") }
      if @is_head(node) {
        text.add("(")
        loop_ends.push(position + @loop_size(node))
      }

      text.add_int(node)
      while loop_ends.last() == position + 1 {
        text.add(")")
        _ = loop_ends.pop()
      }
    }

    text
  }
}
