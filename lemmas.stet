// Why each change that the solver makes to a fact is safe.

part of fixpoint

// Any solution that covers the facts so far has to cover what they pass along an edge.
proof fn joining_adds_nothing_extra<Fact: Owned + Copy>(
  origin: [Fact],
  facts: [Fact],
  edge: Edge,
  arriving: Fact,
  graph: Graph,
  lattice: Lattice<Fact>,
  transfer: fn(Edge, Fact) -> Fact,
) {
  require lattice.is_lawful(), is_monotone(graph, lattice, transfer)
  require facts.size == graph.node_count, graph.edges.has(edge)
  require identical(arrival(transfer, edge, facts[edge.from]), some(arriving))
  require has_nothing_extra(origin, facts, graph, lattice, transfer)

  spec joined = facts.with_item_at(edge.to, lattice.join(facts[edge.to], arriving))
  claim has_nothing_extra(origin, joined, graph, lattice, transfer)

  prove every other: List<Fact> {
    if is_settled(other, graph, lattice, transfer) and lattice.covers(other, facts) {
      lattice.is_under(arriving, other[edge.to])
    }
  } by {
    prove lattice.is_under(facts[edge.from], other[edge.from])
    prove arrival(transfer, edge, other[edge.from]) is some(upper)
      and lattice.is_under(arriving, upper)
      and lattice.is_under(upper, other[edge.to])
  }
}

// A node's fact can fall to anything that still covers what arrives there.
proof fn lowering_keeps_closed<Fact: Owned + Copy>(
  facts: [Fact],
  node: Size,
  lowered: Fact,
  graph: Graph,
  lattice: Lattice<Fact>,
  transfer: fn(Edge, Fact) -> Fact,
) {
  require lattice.is_lawful(), is_monotone(graph, lattice, transfer)
  require is_closed(facts, graph, lattice, transfer)
  require node < facts.size, lattice.is_under(lowered, facts[node])
  require every edge in graph.edges {
    if edge.to == node {
      arrival(transfer, edge, facts[edge.from]) is some(arriving)
        and lattice.is_under(arriving, lowered)
    }
  }

  claim is_closed(facts.with_item_at(node, lowered), graph, lattice, transfer)
}
