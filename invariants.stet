// What the solver keeps true of the facts as it works. None of this is asked of a user.

part of fixpoint

// Whether no edge could add anything, given its source's fact or any smaller one. Narrowing keeps
// this true if the transfer is monotone.
spec fn is_closed<Fact: Owned + Copy, E>(
  facts: [Fact],
  graph: Graph,
  lattice: Lattice<Fact>,
  transfer: fn(Edge, Fact) -> Fact fails E,
) -> Bool {
  facts.size == graph.node_count and every edge in graph.edges, fact: Fact {
    if lattice.is_under(fact, facts[edge.from])
        and arrival(transfer, edge, fact) is some(arriving) {
      lattice.is_under(arriving, facts[edge.to])
    }
  }
}

// Whether the only edges that may have something to add leave a waiting node, or are in `pending`.
spec fn is_settled_except<Fact: Owned + Copy, E>(
  is_waiting: [Bool],
  pending: [Size],
  facts: [Fact],
  graph: Graph,
  lattice: Lattice<Fact>,
  transfer: fn(Edge, Fact) -> Fact fails E,
) -> Bool {
  facts.size == graph.node_count
    and is_waiting.size == graph.node_count
    and every index, edge in graph.edges {
      is_waiting[edge.from]
        or pending.has(index)
        or (arrival(transfer, edge, facts[edge.from]) is some(arriving)
          and lattice.is_under(arriving, facts[edge.to]))
    }
}

// Whether all the settled facts that cover `origin` also cover `facts`.
spec fn has_nothing_extra<Fact: Owned + Copy, E>(
  origin: [Fact],
  facts: [Fact],
  graph: Graph,
  lattice: Lattice<Fact>,
  transfer: fn(Edge, Fact) -> Fact fails E,
) -> Bool {
  every other: List<Fact> {
    if is_settled(other, graph, lattice, transfer) and lattice.covers(other, origin) {
      lattice.covers(other, facts)
    }
  }
}

// Whether all the facts that cover the starts also cover `facts`.
spec fn has_only_starts<Fact: Owned + Copy>(
  facts: [Fact],
  lattice: Lattice<Fact>,
  starts: [(Int, Fact)],
) -> Bool {
  every other: List<Fact> {
    if other.size == facts.size and covers_starts(other, lattice, starts) {
      lattice.covers(other, facts)
    }
  }
}
