// A plain solver, written from the spec's words, for the real one to be compared with.

import fixpoint { Edge, Graph, Lattice }

// Updates every node over and over, until a whole round changes nothing.
pub fn least_solution<Fact: Owned + Copy + Equal>(
  graph: Graph,
  lattice: Lattice<Fact>,
  starts: [(Int, Fact)],
  transfer: fn(Edge, Fact) -> Fact,
) -> List<Fact> {
  var facts = List.filled(graph.node_count, lattice.bottom)
  loop {
    var next = List.filled(graph.node_count, lattice.bottom)
    for (node, fact) in starts { next[node] = lattice.join(next[node], fact) }
    for edge in graph.edges {
      next[edge.to] = lattice.join(next[edge.to], transfer(edge, facts[edge.from]))
    }

    if next == facts { return facts }
    facts = next
  }
}

// Whether the facts cover the starts, and no edge has anything to add to them.
pub fn is_solution<Fact: Owned + Copy>(
  facts: [Fact],
  graph: Graph,
  lattice: Lattice<Fact>,
  starts: [(Int, Fact)],
  transfer: fn(Edge, Fact) -> Fact,
) -> Bool {
  facts.size == graph.node_count
    and starts.all(((node, fact)) => lattice.is_at_most(fact, facts[node]))
    and graph.edges.all(
      edge => lattice.is_at_most(transfer(edge, facts[edge.from]), facts[edge.to])
    )
}

pub fn covers<Fact: Owned + Copy>(lattice: Lattice<Fact>, upper: [Fact], lower: [Fact]) -> Bool {
  upper.size == lower.size and every node, fact in lower { lattice.is_at_most(fact, upper[node]) }
}
