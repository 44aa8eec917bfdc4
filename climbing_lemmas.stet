// Why climbing can raise a fact, and why it ends on a solution.

part of fixpoint

// A climb that's under way.
spec data Climb<Fact: Owned + Copy> {
  guesses: Guesses<Fact>,
  // The facts that it began with, and those that it has got to.
  origin: List<Fact>,
  facts: List<Fact>,
  is_waiting: List<Bool>,
  // The edges still to follow from the node that's being visited.
  pending: List<Size>,
  // How many times each node has been raised by its own loop.
  risen: List<Int>,
}

spec fn Climb.is_sound<Fact: Owned + Copy, E>(
  self,
  graph: Graph,
  lattice: Lattice<Fact>,
  transfer: fn(Edge, Fact) -> Fact fails E,
) -> Bool {
  lattice.covers(@facts, @origin)
    and is_settled_except(@is_waiting, @pending, @facts, graph, lattice, transfer)
    and lattice.has_risen(@guesses, @facts, @risen)
    and (not is_exact(graph, lattice, transfer)
      or has_nothing_extra(@origin, @facts, graph, lattice, transfer))
}

proof fn climbing_begins<Fact: Owned + Copy, E>(
  climb: Climb<Fact>,
  graph: Graph,
  lattice: Lattice<Fact>,
  transfer: fn(Edge, Fact) -> Fact fails E,
) {
  require lattice.is_lawful(), lattice.are_facts(climb.facts), identical(climb.origin, climb.facts)
  require climb.facts.size == graph.node_count
  require climb.is_waiting.size == graph.node_count,
    every is_waiting in climb.is_waiting { is_waiting }
  require climb.risen.size == graph.node_count, every times in climb.risen { times == 0 }
  claim climb.is_sound(graph, lattice, transfer)
}

// The first pending edge is settled once its target covers what arrives. If the target has to rise
// for that, it waits for its own edges to be followed.
proof fn following_an_edge<Fact: Owned + Copy, E>(
  climb: Climb<Fact>,
  arriving: Fact,
  is_repeat: Bool,
  graph: Graph,
  lattice: Lattice<Fact>,
  transfer: fn(Edge, Fact) -> Fact fails E,
) {
  spec edge = graph.edges[climb.pending[0]]
  spec before = climb.facts[edge.to]
  spec after = if is_repeat {
    lattice.guessed_or_raised(climb.guesses, edge.to, before, arriving)
  } else {
    lattice.join(before, arriving)
  }

  spec followed = Climb { ..climb, pending: climb.pending[1..] }
  spec raised = Climb {
    ..followed,
    facts: climb.facts.with_item_at(edge.to, after),
    is_waiting: climb.is_waiting.with_item_at(edge.to, true),
    risen: climb.risen.with_item_at(edge.to, climb.risen[edge.to] + Int(is_repeat)),
  }

  require are_lawful(graph, lattice, transfer), climb.is_sound(graph, lattice, transfer)
  require lattice.can_take(climb.guesses)
  require climb.pending.size > 0,
    climb.pending[0] < graph.edges.size,
    climb.risen.size == graph.node_count
  require identical(arrival(transfer, edge, climb.facts[edge.from]), some(arriving))

  claim if lattice.is_at_most(arriving, before) {
    followed.is_sound(graph, lattice, transfer)
  } else {
    raised.is_sound(graph, lattice, transfer)
  }

  prove lattice.is_fact(climb.facts[edge.from])
    and lattice.is_fact(before)
    and lattice.is_fact(arriving)
  if not lattice.is_at_most(arriving, before) {
    prove lattice.is_under(before, after) and lattice.is_under(arriving, after)
    prove is_settled_except(
      raised.is_waiting, raised.pending, raised.facts, graph, lattice, transfer,
    )
    a_rise_is_counted(
      lattice, climb.guesses, climb.facts, climb.risen, edge.to, arriving, is_repeat,
    )
    if is_exact(graph, lattice, transfer) {
      joining_adds_nothing_extra(
        climb.origin, climb.facts, edge, arriving, graph, lattice, transfer,
      )
    }
  }
}

// Any solution that covers the facts so far has to cover what they pass along an edge.
proof fn joining_adds_nothing_extra<Fact: Owned + Copy, E>(
  origin: [Fact],
  facts: [Fact],
  edge: Edge,
  arriving: Fact,
  graph: Graph,
  lattice: Lattice<Fact>,
  transfer: fn(Edge, Fact) -> Fact fails E,
) {
  require lattice.is_lawful(), is_monotone(graph, lattice, transfer)
  require facts.size == graph.node_count, graph.edges.has(edge)
  require identical(arrival(transfer, edge, facts[edge.from]), some(arriving))
  require has_nothing_extra(origin, facts, graph, lattice, transfer)

  spec joined = facts.with_item_at(edge.to, lattice.join(facts[edge.to], arriving))
  claim has_nothing_extra(origin, joined, graph, lattice, transfer)

  prove every other: List<Fact> {
    if is_settled(other, graph, lattice, transfer) and lattice.covers(other, facts) {
      lattice.is_under(arriving, other[edge.to])
    }
  }
}
