// Why climbing can raise a fact, and why it ends on a solution.

part of fixpoint

// A climb that's under way.
spec data Climb<Fact: Owned + Copy> {
  // The facts that it began with, and those that it has got to.
  origin: List<Fact>,
  facts: List<Fact>,
  is_waiting: List<Bool>,
  // The edges still to follow from the node that's being visited.
  pending: List<Size>,
  // How many times each node has been raised by its own loop.
  risen: List<Int>,
}

spec fn Climb.is_sound<Fact: Owned + Copy, E>(
  self,
  problem: Problem<Fact>,
  transfer: fn(Edge, Fact) -> Fact fails E,
) -> Bool {
  problem.lattice.covers(@facts, @origin)
    and problem.is_settled_except(@is_waiting, @pending, @facts, transfer)
    and problem.lattice.has_risen(problem.guesses, @facts, @risen)
    and (not problem.is_exact(transfer) or problem.has_nothing_extra(@origin, @facts, transfer))
}

proof fn climbing_begins<Fact: Owned + Copy, E>(
  climb: Climb<Fact>,
  problem: Problem<Fact>,
  transfer: fn(Edge, Fact) -> Fact fails E,
) {
  require problem.lattice.is_lawful(),
    problem.lattice.are_facts(climb.facts),
    identical(climb.origin, climb.facts)
  require climb.facts.size == problem.graph.node_count
  require climb.is_waiting.size == problem.graph.node_count,
    every is_waiting in climb.is_waiting { is_waiting }
  require climb.risen.size == problem.graph.node_count, every times in climb.risen { times == 0 }
  claim climb.is_sound(problem, transfer)
}

// The first pending edge is settled once its target covers what arrives. If the target has to rise
// for that, it waits for its own edges to be followed.
proof fn following_an_edge<Fact: Owned + Copy, E>(
  climb: Climb<Fact>,
  arriving: Fact,
  is_repeat: Bool,
  problem: Problem<Fact>,
  transfer: fn(Edge, Fact) -> Fact fails E,
) {
  spec edge = problem.graph.edges[climb.pending[0]]
  spec before = climb.facts[edge.to]
  spec after = if is_repeat {
    problem.lattice.guessed_or_raised(problem.guesses, edge.to, before, arriving)
  } else {
    problem.lattice.join(before, arriving)
  }

  spec followed = Climb { ..climb, pending: climb.pending[1..] }
  spec raised = Climb {
    ..followed,
    facts: climb.facts.with_item_at(edge.to, after),
    is_waiting: climb.is_waiting.with_item_at(edge.to, true),
    risen: climb.risen.with_item_at(edge.to, climb.risen[edge.to] + Int(is_repeat)),
  }

  require problem.is_lawful(transfer), climb.is_sound(problem, transfer)
  require problem.lattice.can_take(problem.guesses)
  require climb.pending.size > 0,
    climb.pending[0] < problem.graph.edges.size,
    climb.risen.size == problem.graph.node_count
  require identical(problem.arrival(transfer, edge, climb.facts[edge.from]), some(arriving))

  claim if problem.lattice.is_at_most(arriving, before) {
    followed.is_sound(problem, transfer)
  } else {
    raised.is_sound(problem, transfer)
  }

  prove problem.lattice.is_fact(climb.facts[edge.from])
    and problem.lattice.is_fact(before)
    and problem.lattice.is_fact(arriving)
  if not problem.lattice.is_at_most(arriving, before) {
    prove problem.lattice.is_under(before, after) and problem.lattice.is_under(arriving, after)
    prove problem.is_settled_except(raised.is_waiting, raised.pending, raised.facts, transfer)
    a_rise_is_counted(
      problem.lattice, problem.guesses, climb.facts, climb.risen, edge.to, arriving, is_repeat,
    )
    if problem.is_exact(transfer) {
      joining_adds_nothing_extra(climb.origin, climb.facts, edge, arriving, problem, transfer)
    }
  }
}

// Any solution that covers the facts so far has to cover what they pass along an edge.
proof fn joining_adds_nothing_extra<Fact: Owned + Copy, E>(
  origin: [Fact],
  facts: [Fact],
  edge: Edge,
  arriving: Fact,
  problem: Problem<Fact>,
  transfer: fn(Edge, Fact) -> Fact fails E,
) {
  require problem.lattice.is_lawful(), problem.is_monotone(transfer)
  require facts.size == problem.graph.node_count, problem.graph.edges.has(edge)
  require identical(problem.arrival(transfer, edge, facts[edge.from]), some(arriving))
  require problem.has_nothing_extra(origin, facts, transfer)

  spec joined = facts.with_item_at(edge.to, problem.lattice.join(facts[edge.to], arriving))
  claim problem.has_nothing_extra(origin, joined, transfer)
}
