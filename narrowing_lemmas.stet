// Why narrowing can lower a node's fact.

part of fixpoint

// A node's fact can fall to anything that still covers what arrives there.
proof fn lowering_keeps_closed<Fact: Owned + Copy, E>(
  facts: [Fact],
  node: Size,
  lowered: Fact,
  graph: Graph,
  lattice: Lattice<Fact>,
  transfer: fn(Edge, Fact) -> Fact fails E,
) {
  require lattice.is_lawful(), is_monotone(graph, lattice, transfer)
  require is_closed(facts, graph, lattice, transfer)
  require node < facts.size, lattice.is_under(lowered, facts[node])
  require every edge in graph.edges {
    if edge.to == node {
      arrival(transfer, edge, facts[edge.from]) is some(arriving)
        and lattice.is_under(arriving, lowered)
    }
  }

  claim is_closed(facts.with_item_at(node, lowered), graph, lattice, transfer)
}
