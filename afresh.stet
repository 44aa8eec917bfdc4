// Solves one loop afresh, as a graph of its own, and keeps its fresh facts if they're no larger.
// Lists of a loop's facts are in the loop's own order, so a node's *place* there is its index.

part of fixpoint

// Solves a loop afresh, and keeps its fresh facts if none is larger than the one that it replaces.
fn Solver.lower_loop<Fact: Owned + Copy, E>(
  edit self,
  head: Size,
  edit facts: List<Fact>,
  graph: Graph,
  order: Order,
  lattice: Lattice<Fact>,
  guesses: Guesses<Fact>,
  floors: [Fact],
  passes: Size,
  transfer: fn(Edge, Fact) -> Fact fails E,
) fails Unfinished | E {
  spec is_lawful = are_lawful(graph, lattice, transfer)
    and lattice.covers(old facts, floors)
    and lattice.can_take(guesses)
  spec is_safe = is_lawful
    and is_monotone(graph, lattice, transfer)
    and is_closed(old facts, graph, lattice, transfer)

  require facts.size == graph.node_count and floors.size == graph.node_count
  require order.nodes.size == graph.node_count and head < graph.node_count
  claim facts.size == graph.node_count
  claim every rises: Size {
    if is_lawful and lattice.stops_within(lattice.bottom, rises) {
      @budget.asked() - old @budget.asked()
        <= steps_to_solve_afresh(graph, with_guess(rises, guesses), passes)
    }
  }

  claim if succeeds and is_lawful {
    lattice.covers(facts, floors) and lattice.covers(old facts, facts)
  }

  claim if succeeds and is_safe { is_closed(facts, graph, lattice, transfer) }

  entered = @entering_facts(head, facts, graph, order, lattice, floors, transfer)
  fresh = @solved_afresh(head, entered, graph, order, lattice, guesses, passes, transfer)

  nodes = order.loop_nodes(head)
  if not every place, node in nodes { lattice.is_at_most(fresh[place], facts[node]) } { return }

  // This is that test by node and not by place, as the lemma below needs it.
  prove every node in 0..facts.size {
    if order.holds(head, node) {
      lattice.is_at_most(fresh[order.position(node) - order.position(head)], facts[node])
    }
  }

  spec replacing = fresh
  for place, fact in take fresh {
    invariant is_spliced(facts, old facts, replacing[..place], order, head)

    facts[nodes[place]] = fact
  }

  // Only the loop's facts have changed, each has fallen, and together they solve the loop.
  proof if is_lawful {
    prove is_spliced(facts, old facts, replacing, order, head)
    prove every node in 0..facts.size {
      if order.holds(head, node) { lattice.is_at_most(facts[node], (old facts)[node]) }
    }

    prove covers_entries(entered, head, old facts, graph, order, lattice, floors, transfer)
    prove lattice.covers(replacing, entered)
    prove is_loop_settled(replacing, head, graph, order, lattice, transfer)
    replacing_a_loop(
      head,
      old facts,
      facts,
      entered,
      replacing,
      graph,
      order,
      lattice,
      floors,
      transfer,
    )
  }
}

// For each of a loop's nodes, the join of its starts and of what enters the loop there.
fn Solver.entering_facts<Fact: Owned + Copy, E>(
  edit self,
  head: Size,
  facts: [Fact],
  graph: Graph,
  order: Order,
  lattice: Lattice<Fact>,
  floors: [Fact],
  transfer: fn(Edge, Fact) -> Fact fails E,
) -> List<Fact> fails Unfinished | E {
  spec is_lawful = are_lawful(graph, lattice, transfer) and lattice.covers(facts, floors)

  require facts.size == graph.node_count and floors.size == graph.node_count
  require order.nodes.size == graph.node_count and head < graph.node_count
  claim if succeeds { result.size == order.loop_size(head) }
  claim @budget.asked() - old @budget.asked() <= graph.edges.size
  claim if succeeds and is_lawful {
    covers_entries(result, head, facts, graph, order, lattice, floors, transfer)
  }

  var entered = List<Fact>()
  for place, node in order.loop_nodes(head) {
    invariant entered.size == place
    invariant @budget.spent - old @budget.spent
      <= edges_entering(graph, order, order.position(head) + place)
    invariant if is_lawful {
      covers_entries(entered, head, facts, graph, order, lattice, floors, transfer)
    }

    proof passing_a_node(graph, order, node, 0)
    entering = graph.edges_to(node).filter(index => not order.holds(head, graph.edges[index].from))
    prove every index, edge in graph.edges {
      if edge.to == node and not order.holds(head, edge.from) { entering.has(index) }
    }

    entered.push(@gather(entering, floors[node], facts, graph, lattice, transfer))
  }

  entered
}

// Solves a loop as a graph of its own, from a fact for each of its nodes.
fn Solver.solved_afresh<Fact: Owned + Copy, E>(
  edit self,
  head: Size,
  entered: [Fact],
  graph: Graph,
  order: Order,
  lattice: Lattice<Fact>,
  guesses: Guesses<Fact>,
  passes: Size,
  transfer: fn(Edge, Fact) -> Fact fails E,
) -> List<Fact> fails Unfinished | E {
  spec is_lawful = are_lawful(graph, lattice, transfer)
    and lattice.are_facts(entered)
    and lattice.can_take(guesses)

  require order.nodes.size == graph.node_count and head < graph.node_count
  require entered.size == order.loop_size(head)
  claim if succeeds { result.size == entered.size }
  claim every rises: Size {
    if is_lawful and lattice.stops_within(lattice.bottom, rises) {
      @budget.asked() - old @budget.asked()
        <= steps_to_climb(graph, with_guess(rises, guesses)) + steps_to_narrow(graph, passes)
    }
  }

  claim if succeeds and is_lawful { lattice.covers(result, entered) }
  claim if succeeds and is_lawful {
    is_loop_settled(result, head, graph, order, lattice, transfer)
  }

  inside = order.loop_graph(head, graph)
  inner_guesses = guesses_by_place(guesses, order.loop_nodes(head))
  prove if is_lawful { lattice.can_take(inner_guesses) }
  prove every local in inside.edges, given: Fact {
    identical(
      arrival((edge, fact) => transfer(inside.original(edge), fact), local, given),
      arrival(transfer, inside.originals[local.index], given),
    )
  } by {
    unfold arrival((edge, fact) => transfer(inside.original(edge), fact), local, given)
    unfold arrival(transfer, inside.originals[local.index], given)
  }

  prove if is_lawful {
    are_lawful(inside, lattice, (edge, fact) => transfer(inside.original(edge), fact))
  }

  proof a_part_takes_fewer_steps(graph, guesses, inside, inner_guesses, passes)
  fresh = @climb_and_narrow(
    entered,
    inside,
    order.loop_order(head),
    lattice,
    inner_guesses,
    passes,
    (edge, fact) => transfer(inside.original(edge), fact),
  )
  prove if is_lawful { lattice.covers(fresh, entered) }
  proof if is_lawful {
    prove is_settled(fresh, inside, lattice, (edge, fact) => transfer(inside.original(edge), fact))
    settling_a_loop(
      head,
      fresh,
      inside,
      graph,
      order,
      lattice,
      transfer,
      (edge, fact) => transfer(inside.original(edge), fact),
    )
    prove is_loop_settled(fresh, head, graph, order, lattice, transfer)
  }

  fresh
}

// Does from `floors` what `solve` does from its starts, before it tightens.
fn Solver.climb_and_narrow<Fact: Owned + Copy, E>(
  edit self,
  floors: [Fact],
  graph: Graph,
  order: Order,
  lattice: Lattice<Fact>,
  guesses: Guesses<Fact>,
  passes: Size,
  transfer: fn(Edge, Fact) -> Fact fails E,
) -> List<Fact> fails Unfinished | E {
  spec is_lawful =
    are_lawful(graph, lattice, transfer) and lattice.are_facts(floors) and lattice.can_take(guesses)

  require floors.size == graph.node_count and order.nodes.size == graph.node_count
  claim if succeeds { result.size == graph.node_count }
  claim every rises: Size {
    if is_lawful and lattice.stops_within(lattice.bottom, rises) {
      @budget.asked() - old @budget.asked()
        <= steps_to_climb(graph, with_guess(rises, guesses)) + steps_to_narrow(graph, passes)
    }
  }

  claim if succeeds and is_lawful {
    is_settled(result, graph, lattice, transfer) and lattice.covers(result, floors)
  }

  var facts = copy floors
  @climb(edit facts, graph, order, lattice, guesses, transfer)
  @narrowed(facts, graph, order, lattice, floors, passes, transfer) else facts
}
