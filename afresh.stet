// Solves one loop afresh, as a graph of its own, and keeps its fresh facts if they're no larger.
// Lists of a loop's facts are in the loop's own order, so a node's *place* there is its index.

part of fixpoint

// Solves a loop afresh, and keeps its fresh facts if none is larger than the one that it replaces.
fn Solver.lower_loop<Fact: Owned + Copy, E>(
  edit self,
  head: Size,
  edit facts: List<Fact>,
  floors: [Fact],
  problem: Problem<Fact>,
  transfer: fn(Edge, Fact) -> Fact fails E,
) fails Unfinished | E {
  spec is_lawful = problem.can_tighten(transfer) and problem.lattice.covers(old facts, floors)
  spec is_safe =
    is_lawful and problem.is_monotone(transfer) and problem.is_closed(old facts, transfer)

  require facts.size == problem.graph.node_count and floors.size == problem.graph.node_count
  require head < problem.graph.node_count
  claim facts.size == problem.graph.node_count
  claim every rises: Size {
    if is_lawful and problem.stops_within(rises) {
      @budget.asked() - old @budget.asked() <= problem.steps_to_solve_afresh(rises)
    }
  }

  claim if succeeds and is_lawful { problem.is_between(floors, facts, old facts) }
  claim if succeeds and is_safe { problem.is_closed(facts, transfer) }

  Problem { order, lattice, .. } = problem
  entered = @entering_facts(head, facts, floors, problem, transfer)
  fresh = @solved_afresh(head, entered, problem, transfer)

  nodes = order.loop_nodes(head)
  if not every place, node in nodes { lattice.is_at_most(fresh[place], facts[node]) } { return }

  // This is that test by node and not by place, as the lemma below needs it.
  prove every node in 0..facts.size {
    if order.holds(head, node) {
      lattice.is_at_most(fresh[order.position(node) - order.position(head)], facts[node])
    }
  }

  spec replacing = fresh
  for place, fact in take fresh {
    invariant is_spliced(facts, old facts, replacing[..place], order, head)

    facts[nodes[place]] = fact
  }

  // Only the loop's facts have changed, each has fallen, and together they solve the loop.
  proof if is_lawful {
    prove is_spliced(facts, old facts, replacing, order, head)
    prove every node in 0..facts.size {
      if order.holds(head, node) { lattice.is_at_most(facts[node], (old facts)[node]) }
    }

    prove covers_entries(entered, head, old facts, floors, problem, transfer)
    prove lattice.covers(replacing, entered)
    prove is_loop_settled(replacing, head, problem, transfer)
    replacing_a_loop(head, old facts, facts, entered, replacing, floors, problem, transfer)
  }
}

// The floors for a loop's fresh solve. Each joins a node's own floor to what enters the loop there.
fn Solver.entering_facts<Fact: Owned + Copy, E>(
  edit self,
  head: Size,
  facts: [Fact],
  floors: [Fact],
  problem: Problem<Fact>,
  transfer: fn(Edge, Fact) -> Fact fails E,
) -> List<Fact> fails Unfinished | E {
  spec is_lawful = problem.is_lawful(transfer) and problem.lattice.covers(facts, floors)

  require facts.size == problem.graph.node_count and floors.size == problem.graph.node_count
  require head < problem.graph.node_count
  claim if succeeds { result.size == problem.order.loop_size(head) }
  claim @budget.asked() - old @budget.asked() <= problem.graph.edges.size
  claim if succeeds and is_lawful {
    covers_entries(result, head, facts, floors, problem, transfer)
  }

  Problem { graph, order, .. } = problem
  var entered = List<Fact>()
  for place, node in order.loop_nodes(head) {
    invariant entered.size == place
    invariant @budget.asked() - old @budget.asked()
      <= edges_entering(graph, order, order.position(head) + place)
    invariant if is_lawful {
      covers_entries(entered, head, facts, floors, problem, transfer)
    }

    proof passing_a_node(graph, order, node, 0)
    entering = graph.edges_to(node).filter(index => not order.holds(head, graph.edges[index].from))
    prove every index, edge in graph.edges {
      if edge.to == node and not order.holds(head, edge.from) { entering.has(index) }
    }

    entered.push(@gather(entering, floors[node], facts, problem, transfer))
  }

  entered
}

// Solves a loop as a graph of its own, from the floors that `entering_facts` gave it.
fn Solver.solved_afresh<Fact: Owned + Copy, E>(
  edit self,
  head: Size,
  entered: [Fact],
  problem: Problem<Fact>,
  transfer: fn(Edge, Fact) -> Fact fails E,
) -> List<Fact> fails Unfinished | E {
  spec is_lawful = problem.can_tighten(transfer) and problem.lattice.are_facts(entered)

  require head < problem.graph.node_count
  require entered.size == problem.order.loop_size(head)
  claim if succeeds { result.size == entered.size }
  claim every rises: Size {
    if is_lawful and problem.stops_within(rises) {
      @budget.asked() - old @budget.asked()
        <= problem.steps_to_climb(rises) + problem.steps_to_narrow()
    }
  }

  claim if succeeds and is_lawful { problem.lattice.covers(result, entered) }
  claim if succeeds and is_lawful { is_loop_settled(result, head, problem, transfer) }

  inside = problem.order.loop_graph(head, problem.graph)
  order = problem.order.loop_order(head)
  guesses = guesses_by_place(problem.guesses, problem.order.loop_nodes(head))
  inner = Problem { ..problem, graph: inside.graph, originals: inside.originals, order, guesses }
  prove if is_lawful { inner.can_climb(transfer) }
  proof a_part_takes_fewer_steps(problem, inner)

  fresh = @climb_and_narrow(entered, inner, transfer)
  proof if is_lawful {
    settling_a_loop(head, fresh, inside, inner, problem, transfer)
  }

  fresh
}
