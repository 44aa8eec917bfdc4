// What the solver relies on and keeps true as it works. None of this is asked of a user. The first
// few terms are those of laws.stet, said of a Problem, whose edges may stand for others.

part of fixpoint

// What arrives along one of the graph's edges, or none if the transfer doesn't return.
spec fn Problem.arrival<Fact: Owned + Copy, E>(
  self,
  transfer: fn(Edge, Fact) -> Fact fails E,
  edge: Edge,
  fact: Fact,
) -> Fact? {
  require edge.index < @originals.size

  arrival(transfer, @originals[edge.index], fact)
}

// Whether the lattice is lawful, and the transfer turns facts into facts.
spec fn Problem.is_lawful<Fact: Owned + Copy, E>(
  self,
  transfer: fn(Edge, Fact) -> Fact fails E,
) -> Bool {
  @lattice.is_lawful() and every edge in @graph.edges, fact: Fact {
    if @lattice.is_fact(fact) and @arrival(transfer, edge, fact) is some(arriving) {
      @lattice.is_fact(arriving)
    }
  }
}

// Whether a larger fact at an edge's source never makes a smaller one arrive.
spec fn Problem.is_monotone<Fact: Owned + Copy, E>(
  self,
  transfer: fn(Edge, Fact) -> Fact fails E,
) -> Bool {
  every edge in @graph.edges, a: Fact, b: Fact {
    if @lattice.is_under(a, b)
        and @arrival(transfer, edge, a) is some(lower)
        and @arrival(transfer, edge, b) is some(upper) {
      @lattice.is_under(lower, upper)
    }
  }
}

// Whether climbing has what it needs to find the least solution.
spec fn Problem.is_exact<Fact: Owned + Copy, E>(
  self,
  transfer: fn(Edge, Fact) -> Fact fails E,
) -> Bool {
  @is_lawful(transfer) and @lattice.widen is none and @is_monotone(transfer)
}

// Whether the transfer returns on every edge, and has nothing to add.
spec fn Problem.is_settled<Fact: Owned + Copy, E>(
  self,
  facts: [Fact],
  transfer: fn(Edge, Fact) -> Fact fails E,
) -> Bool {
  facts.size == @graph.node_count and every edge in @graph.edges {
    @arrival(transfer, edge, facts[edge.from]) is some(arriving)
      and @lattice.is_under(arriving, facts[edge.to])
  }
}

// Whether the guesses obey the laws too.
spec fn Problem.can_climb<Fact: Owned + Copy, E>(
  self,
  transfer: fn(Edge, Fact) -> Fact fails E,
) -> Bool {
  @is_lawful(transfer) and @lattice.can_take(@guesses)
}

// Whether the problem is also the user's whole graph. Loops are only ever cut out of that.
spec fn Problem.can_tighten<Fact: Owned + Copy, E>(
  self,
  transfer: fn(Edge, Fact) -> Fact fails E,
) -> Bool {
  @can_climb(transfer) and @originals == @graph.edges
}

// Whether no edge could add anything, given its source's fact or any smaller one. Narrowing keeps
// this true if the transfer is monotone.
spec fn Problem.is_closed<Fact: Owned + Copy, E>(
  self,
  facts: [Fact],
  transfer: fn(Edge, Fact) -> Fact fails E,
) -> Bool {
  facts.size == @graph.node_count and every edge in @graph.edges, fact: Fact {
    if @lattice.is_under(fact, facts[edge.from])
        and @arrival(transfer, edge, fact) is some(arriving) {
      @lattice.is_under(arriving, facts[edge.to])
    }
  }
}

// Whether the only edges that may have something to add leave a waiting node, or are in `pending`.
spec fn Problem.is_settled_except<Fact: Owned + Copy, E>(
  self,
  is_waiting: [Bool],
  pending: [Size],
  facts: [Fact],
  transfer: fn(Edge, Fact) -> Fact fails E,
) -> Bool {
  facts.size == @graph.node_count
    and is_waiting.size == @graph.node_count
    and every index, edge in @graph.edges {
      is_waiting[edge.from]
        or pending.has(index)
        or (@arrival(transfer, edge, facts[edge.from]) is some(arriving)
          and @lattice.is_under(arriving, facts[edge.to]))
    }
}

// Whether all the settled facts that cover `origin` also cover `facts`.
spec fn Problem.has_nothing_extra<Fact: Owned + Copy, E>(
  self,
  origin: [Fact],
  facts: [Fact],
  transfer: fn(Edge, Fact) -> Fact fails E,
) -> Bool {
  every other: List<Fact> {
    if @is_settled(other, transfer) and @lattice.covers(other, origin) {
      @lattice.covers(other, facts)
    }
  }
}

// Whether each node's fact is at least its floor, and at most what it was before.
spec fn Problem.is_between(self, floors: [Fact], facts: [Fact], before: [Fact]) -> Bool {
  @lattice.covers(facts, floors) and @lattice.covers(before, facts)
}

// Whether all the facts that cover the starts also cover `facts`.
spec fn has_only_starts<Fact: Owned + Copy>(
  facts: [Fact],
  lattice: Lattice<Fact>,
  starts: [(Int, Fact)],
) -> Bool {
  every other: List<Fact> {
    if other.size == facts.size and covers_starts(other, lattice, starts) {
      lattice.covers(other, facts)
    }
  }
}
