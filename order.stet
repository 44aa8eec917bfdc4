// Bourdoncle's weak topological order: a graph's nodes in a row, bracketed into nested loops.

import ./digraph { Edge, Graph, UnknownNode }
import ./nesting { Nesting }
import ./search { find_loops }

// Each loop is a run of `nodes` that begins with its head. Every edge leads to a later node, or
// else back to the head of a loop that holds the edge's source.
pub type Order { pub readonly nodes: List<Size>, positions: List<Size>, loop_sizes: List<Size> }

// Orders all of a graph's nodes, whether or not `entries` lead to them. A loop's head is the first
// of its nodes that a depth-first search reaches, from `entries` and then from the lowest numbers.
pub fn Order.new(graph: Graph, entries: [Int] = []) -> Order fails UnknownNode {
  claim succeeds == every node in entries { 0 <= node < graph.node_count }

  var roots = List<Size>()
  for node in entries {
    if not 0 <= node < graph.node_count { fail UnknownNode { node } }
    roots.push(node)
  }

  lay_out(find_loops(graph, roots))
}

// Places the members of each loop, and those of no loop, in reverse postorder.
fn lay_out(take nesting: Nesting) -> Order {
  count = nesting.postorder.size
  var nodes = List<Size>.filled(count, 0), positions = List<Size>.filled(count, 0)
  var next_outside: Size = 0, next_inside = List<Size>.filled(count, 0)
  for node in reverse nesting.postorder {
    edit next = if nesting.parent[node] is some(head) { next_inside[head] } else { next_outside }
    position = next
    next += max(nesting.loop_size[node], 1)
    next_inside[node] = position + 1
    nodes[position] = node
    positions[node] = position
  }

  Order { nodes, positions, loop_sizes: nesting.loop_size }
}

// Where a node is in `nodes`.
pub fn Order.position(self, node: Size) -> Size {
  require node < @positions.size

  @positions[node]
}

// The number of nodes in the loop that a node heads, counting itself, or 0 if it heads none.
pub fn Order.loop_size(self, node: Size) -> Size {
  require node < @loop_sizes.size

  @loop_sizes[node]
}

pub fn Order.is_head(self, node: Size) -> Bool { @loop_size(node) > 0 }

// Whether an edge returns to the head of a loop that it's in. Every cycle has such an edge.
pub fn Order.leads_back(self, edge: Edge) -> Bool { @position(edge.to) <= @position(edge.from) }

// Bourdoncle's notation, as in "0 (1 (2 3) 4) 5".
Order is Shown {
  fn text(self) -> Text {
    var text = "", loop_ends = List<Int>()
    for position, node in @nodes {
      if position > 0 { text.add(" ") }
      if @is_head(node) {
        text.add("(")
        loop_ends.push(position + @loop_size(node))
      }

      text.add_int(node)
      while loop_ends.last() == position + 1 {
        text.add(")")
        _ = loop_ends.pop()
      }
    }

    text
  }
}
