// Why narrowing can lower a node's fact.

part of fixpoint

// A node's fact can fall to anything that still covers what arrives there.
proof fn lowering_keeps_closed<Fact: Owned + Copy, E>(
  facts: [Fact],
  node: Size,
  lowered: Fact,
  problem: Problem<Fact>,
  transfer: fn(Edge, Fact) -> Fact fails E,
) {
  require problem.lattice.is_lawful(), problem.is_monotone(transfer)
  require problem.is_closed(facts, transfer)
  require node < facts.size, problem.lattice.is_under(lowered, facts[node])
  require every edge in problem.graph.edges {
    if edge.to == node {
      problem.arrival(transfer, edge, facts[edge.from]) is some(arriving)
        and problem.lattice.is_under(arriving, lowered)
    }
  }

  claim problem.is_closed(facts.with_item_at(node, lowered), transfer)
}
