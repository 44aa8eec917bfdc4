// What the solver asks of its user's functions, and the terms that its claims are written in.
//
// The laws only speak of *facts*, which are the values that cover `bottom`, and only of the calls
// of a transfer that succeed. So they allow counts that are kept in an Int, and a transfer that
// would overflow on the largest one. test/lawful.stet shows that they can be met.

part of fixpoint

pub spec fn Lattice.is_fact(self, value: Fact) -> Bool { @is_at_most(@bottom, value) }

// Whether both are facts, and the second covers the first.
pub spec fn Lattice.is_under(self, a: Fact, b: Fact) -> Bool {
  @is_fact(a) and @is_fact(b) and @is_at_most(a, b)
}

// Whether the lattice's functions do what their comments ask, apart from widening's coming to an
// end.
pub spec fn Lattice.is_lawful(self) -> Bool {
  @always_returns()
    and @is_preorder()
    and @has_least_joins()
    and @widens_upward()
    and @narrows_between()
}

spec fn Lattice.always_returns(self) -> Bool {
  (every value: Fact { @call_is_at_most(@bottom, value) returns _ }) and every a: Fact, b: Fact {
    if @is_fact(a) and @is_fact(b) {
      @call_join(a, b) returns _ and @call_is_at_most(a, b) returns _
    }
  }
}

spec fn Lattice.is_preorder(self) -> Bool {
  @is_fact(@bottom)
    and (every a: Fact {
      if @is_fact(a) { @is_under(a, a) }
    })
    and every a: Fact, b: Fact, c: Fact {
      if @is_under(a, b) and @is_under(b, c) { @is_under(a, c) }
    }
}

spec fn Lattice.has_least_joins(self) -> Bool {
  (every a: Fact, b: Fact {
    if @is_fact(a) and @is_fact(b) { @is_under(a, @join(a, b)) and @is_under(b, @join(a, b)) }
  })
    and every a: Fact, b: Fact, c: Fact {
      if @is_under(a, c) and @is_under(b, c) { @is_under(@join(a, b), c) }
    }
}

spec fn Lattice.widens_upward(self) -> Bool {
  widen = @widen else return true
  every before: Fact, after: Fact {
    if @is_under(before, after) { @is_under(after, widen(before, after)) }
  }
}

spec fn Lattice.narrows_between(self) -> Bool {
  narrow = @narrow else return true
  every before: Fact, after: Fact {
    if @is_under(after, before) {
      @is_under(after, narrow(before, after)) and @is_under(narrow(before, after), before)
    }
  }
}

// Whether each node's fact in `upper` covers its fact in `lower`.
pub spec fn Lattice.covers(self, upper: [Fact], lower: [Fact]) -> Bool {
  upper.size == lower.size and every node in 0..lower.size { @is_under(lower[node], upper[node]) }
}

pub spec fn Lattice.are_facts(self, values: [Fact]) -> Bool {
  every value in values { @is_fact(value) }
}

// Whether the lattice is lawful, and the transfer turns facts into facts.
pub spec fn are_lawful<Fact: Owned + Copy, E>(
  graph: Graph,
  lattice: Lattice<Fact>,
  transfer: fn(Edge, Fact) -> Fact fails E,
) -> Bool {
  lattice.is_lawful() and every edge in graph.edges, fact: Fact {
    if lattice.is_fact(fact) and arrival(transfer, edge, fact) is some(arriving) {
      lattice.is_fact(arriving)
    }
  }
}

// Whether a larger fact at an edge's source never makes a smaller one arrive.
pub spec fn is_monotone<Fact: Owned + Copy, E>(
  graph: Graph,
  lattice: Lattice<Fact>,
  transfer: fn(Edge, Fact) -> Fact fails E,
) -> Bool {
  every edge in graph.edges, a: Fact, b: Fact {
    if lattice.is_under(a, b)
        and arrival(transfer, edge, a) is some(lower)
        and arrival(transfer, edge, b) is some(upper) {
      lattice.is_under(lower, upper)
    }
  }
}

// Whether the solver has what it needs to find the least solution.
pub spec fn is_exact<Fact: Owned + Copy, E>(
  graph: Graph,
  lattice: Lattice<Fact>,
  transfer: fn(Edge, Fact) -> Fact fails E,
) -> Bool {
  are_lawful(graph, lattice, transfer)
    and lattice.widen is none
    and is_monotone(graph, lattice, transfer)
}

pub spec fn is_solution<Fact: Owned + Copy, E>(
  facts: [Fact],
  graph: Graph,
  lattice: Lattice<Fact>,
  starts: [(Int, Fact)],
  transfer: fn(Edge, Fact) -> Fact fails E,
) -> Bool {
  covers_starts(facts, lattice, starts) and is_settled(facts, graph, lattice, transfer)
}

pub spec fn covers_starts<Fact: Owned + Copy>(
  facts: [Fact],
  lattice: Lattice<Fact>,
  starts: [(Int, Fact)],
) -> Bool {
  lattice.are_facts(facts) and every start in starts {
    0 <= start.0 < facts.size and lattice.is_under(start.1, facts[start.0])
  }
}

// Whether the transfer returns on every edge, and has nothing to add.
spec fn is_settled<Fact: Owned + Copy, E>(
  facts: [Fact],
  graph: Graph,
  lattice: Lattice<Fact>,
  transfer: fn(Edge, Fact) -> Fact fails E,
) -> Bool {
  facts.size == graph.node_count and every edge in graph.edges {
    arrival(transfer, edge, facts[edge.from]) is some(arriving)
      and lattice.is_under(arriving, facts[edge.to])
  }
}

// What arrives along an edge, or none if the transfer fails, panics or never ends.
pub spec fn arrival<Fact: Owned + Copy, E>(
  transfer: fn(Edge, Fact) -> Fact fails E,
  edge: Edge,
  fact: Fact,
) -> Fact? {
  opaque
  if call_transfer(transfer, edge, fact) returns _ {
    some(call_transfer(transfer, edge, fact)) catch _ { none }
  } else {
    none
  }
}

// A claim can only ask whether a named function returns, so these give the lattice's functions
// names.
fn Lattice.call_join(self, a: Fact, b: Fact) -> Fact { @join(a, b) }
fn Lattice.call_is_at_most(self, a: Fact, b: Fact) -> Bool { @is_at_most(a, b) }
