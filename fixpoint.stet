// Pushes facts along the edges of a graph, which may have cycles, until they settle.
//
// A *solution* gives each node a fact that covers the node's starting facts, and covers what the
// transfer function makes of the fact at the source of each edge that leads to it.

pub module

import ./digraph
import ./order as ordering
import ./worklist { Worklist }

pub type Graph = digraph.Graph
pub type Edge = digraph.Edge
pub type UnknownNode = digraph.UnknownNode
pub type Order = ordering.Order

// How facts compare and combine. Facts are only ever compared by `is_at_most`.
pub data Lattice<Fact: Owned + Copy> {
  // The fact that says nothing, which every other fact covers.
  bottom: Fact,
  // The least fact that covers both.
  join: fn(Fact, Fact) -> Fact,
  // Whether the second fact covers the first. It has to be reflexive and transitive.
  is_at_most: fn(Fact, Fact) -> Bool,
}

// Returns the least solution, as a fact for each node, if `transfer` is monotone and no fact can
// climb forever.
//
// `starts` has (node, fact) pairs, and those for one node are joined. `transfer` is given an edge
// and the fact at its source, and returns what arrives at its target. If it fails, so does this.
pub fn solve<Fact: Owned + Copy, E>(
  graph: Graph,
  lattice: Lattice<Fact>,
  starts: [(Int, Fact)],
  transfer: fn(Edge, Fact) -> Fact fails E,
) -> List<Fact> fails UnknownNode | E {
  order = Order.new(graph, starts.map(start => start.0))
  var facts = starting_facts(graph, lattice, starts)
  climb(edit facts, graph, order, lattice, transfer)
  facts
}

fn starting_facts<Fact: Owned + Copy>(
  graph: Graph,
  lattice: Lattice<Fact>,
  starts: [(Int, Fact)],
) -> List<Fact> {
  var facts = List.filled(graph.node_count, lattice.bottom)
  for (node, fact) in starts { facts[node] = lattice.join(facts[node], fact) }
  facts
}

// Raises the facts until no edge has anything to add.
fn climb<Fact: Owned + Copy, E>(
  edit facts: List<Fact>,
  graph: Graph,
  order: Order,
  lattice: Lattice<Fact>,
  transfer: fn(Edge, Fact) -> Fact fails E,
) fails E {
  var worklist = Worklist.new(order)
  while worklist.pop() is some(node) {
    for index in graph.edges_from(node) {
      edge = graph.edges[index]
      arriving = transfer(edge, facts[node])
      if lattice.is_at_most(arriving, facts[edge.to]) { continue }
      facts[edge.to] = lattice.join(facts[edge.to], arriving)
      worklist.add(order, edge.to, is_repeat: order.leads_back(edge))
    }
  }
}
