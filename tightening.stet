// Tightening wins back what narrowing can't. A widened fact that has entered a loop goes on feeding
// itself there, even once what enters has fallen, so the loop has to be solved afresh. This file
// runs the rounds, and afresh.stet solves each loop.

part of fixpoint

// Lowers a solution for up to `options.max_tightening_rounds` rounds, and returns how many of them
// lowered a fact and were kept.
fn Solver.tighten<Fact: Owned + Copy, E>(
  edit self,
  edit facts: List<Fact>,
  graph: Graph,
  order: Order,
  lattice: Lattice<Fact>,
  guesses: Guesses<Fact>,
  floors: [Fact],
  options: Options,
  transfer: fn(Edge, Fact) -> Fact fails E,
) -> Size fails Unfinished | E {
  spec is_lawful = are_lawful(graph, lattice, transfer)
    and lattice.covers(old facts, floors)
    and lattice.can_take(guesses)

  require facts.size == graph.node_count and floors.size == graph.node_count
  require order.nodes.size == graph.node_count
  claim if succeeds { result <= options.max_tightening_rounds }
  claim every rises: Size {
    if is_lawful and lattice.stops_within(lattice.bottom, rises) {
      @budget.asked() - old @budget.asked()
        <= options.max_tightening_rounds
          * steps_to_tighten(graph, with_guess(rises, guesses), options.max_narrowing_passes)
    }
  }

  claim if succeeds and is_lawful {
    lattice.covers(facts, floors) and lattice.covers(old facts, facts)
  }

  claim if succeeds and is_lawful and is_settled(old facts, graph, lattice, transfer) {
    is_settled(facts, graph, lattice, transfer)
  }

  // Rounds are counted only if the facts have fallen.
  claim if succeeds and result == 0 { identical(facts, old facts) }
  claim if succeeds and is_lawful and result > 0 { not lattice.covers(facts, old facts) }

  passes = options.max_narrowing_passes
  for kept in 0..options.max_tightening_rounds {
    invariant if is_lawful {
      lattice.covers(facts, floors) and lattice.covers(old facts, facts)
    }

    invariant every rises: Size {
      if is_lawful and lattice.stops_within(lattice.bottom, rises) {
        @budget.spent - old @budget.spent
          <= kept * steps_to_tighten(graph, with_guess(rises, guesses), passes)
      }
    }

    match @try_round(facts, graph, order, lattice, guesses, floors, passes, transfer) {
      :lowered(lower) => facts = lower
      :unchanged | :undone => return kept
    }
  }

  options.max_tightening_rounds
}

type Round<Fact: Owned + Copy> = lowered(List<Fact>) | unchanged | undone

// Makes a round on a copy of the facts, and checks that it has left no edge with something to add.
fn Solver.try_round<Fact: Owned + Copy, E>(
  edit self,
  facts: [Fact],
  graph: Graph,
  order: Order,
  lattice: Lattice<Fact>,
  guesses: Guesses<Fact>,
  floors: [Fact],
  passes: Size,
  transfer: fn(Edge, Fact) -> Fact fails E,
) -> Round<Fact> fails Unfinished | E {
  spec is_lawful = are_lawful(graph, lattice, transfer)
    and lattice.covers(facts, floors)
    and lattice.can_take(guesses)
  spec is_safe = is_lawful
    and is_monotone(graph, lattice, transfer)
    and is_settled(facts, graph, lattice, transfer)

  require facts.size == graph.node_count and floors.size == graph.node_count
  require order.nodes.size == graph.node_count
  claim if succeeds and result is :lowered(lower) { lower.size == graph.node_count }
  claim every rises: Size {
    if is_lawful and lattice.stops_within(lattice.bottom, rises) {
      @budget.asked() - old @budget.asked()
        <= steps_to_tighten(graph, with_guess(rises, guesses), passes)
    }
  }

  claim if succeeds and is_lawful and result is :lowered(lower) {
    is_settled(lower, graph, lattice, transfer)
      and lattice.covers(lower, floors)
      and lattice.covers(facts, lower)
      and not lattice.covers(lower, facts)
  }

  claim if succeeds and is_safe { result is not :undone }

  var lower = copy facts
  @go_round(edit lower, graph, order, lattice, guesses, floors, passes, transfer)
  if every node, fact in facts { lattice.is_at_most(fact, lower[node]) } { return :unchanged }
  if @has_settled(lower, graph, lattice, transfer) { :lowered(lower) } else { :undone }
}

// Goes through the order once, and never raises a fact. If the transfer isn't monotone, that can
// leave an edge with something to add.
fn Solver.go_round<Fact: Owned + Copy, E>(
  edit self,
  edit facts: List<Fact>,
  graph: Graph,
  order: Order,
  lattice: Lattice<Fact>,
  guesses: Guesses<Fact>,
  floors: [Fact],
  passes: Size,
  transfer: fn(Edge, Fact) -> Fact fails E,
) fails Unfinished | E {
  spec is_lawful = are_lawful(graph, lattice, transfer)
    and lattice.covers(old facts, floors)
    and lattice.can_take(guesses)
  spec is_safe = is_lawful
    and is_monotone(graph, lattice, transfer)
    and is_closed(old facts, graph, lattice, transfer)

  require facts.size == graph.node_count and floors.size == graph.node_count
  require order.nodes.size == graph.node_count
  claim facts.size == graph.node_count
  claim every rises: Size {
    if is_lawful and lattice.stops_within(lattice.bottom, rises) {
      @budget.asked() - old @budget.asked()
        <= graph.node_count * steps_to_solve_afresh(graph, with_guess(rises, guesses), passes)
          + graph.edges.size
    }
  }

  claim if succeeds and is_lawful {
    lattice.covers(facts, floors) and lattice.covers(old facts, facts)
  }

  claim if succeeds and is_safe { is_closed(facts, graph, lattice, transfer) }

  // The heads of the loops that the round is in, since those may nest deeper than a call stack
  // could.
  var heads = List<Size>()
  for position, node in order.nodes {
    // A user's proof that a call never panics needs this, though the proofs here can do without it.
    invariant heads.all(head => head < graph.node_count)
    invariant if is_lawful {
      lattice.covers(facts, floors) and lattice.covers(old facts, facts)
    }

    invariant if is_safe { is_closed(facts, graph, lattice, transfer) }
    invariant every rises: Size {
      if is_lawful and lattice.stops_within(lattice.bottom, rises) {
        @budget.spent - old @budget.spent + edges_to_each(graph, heads)
          <= position * steps_to_solve_afresh(graph, with_guess(rises, guesses), passes)
            + edges_entering(graph, order, position)
      }
    }

    proof passing_a_node(graph, order, node, position)
    proof one_more_loop_fits(graph, guesses, position, passes)
    if order.is_head(node) {
      @lower_loop(node, edit facts, graph, order, lattice, guesses, floors, passes, transfer)
      heads.push(node)
    } else {
      _ = @lower_node(node, edit facts, graph, order, lattice, floors, transfer)
    }

    // At the end of a loop, its head is narrowed by what the inside now gives it.
    spec paid = @budget.spent + edges_to_each(graph, heads)

    while heads.last() is some(head)
        and order.position(head) + order.loop_size(head) == position + 1 {
      invariant if is_lawful {
        lattice.covers(facts, floors) and lattice.covers(old facts, facts)
      }

      invariant if is_safe { is_closed(facts, graph, lattice, transfer) }
      invariant @budget.spent + edges_to_each(graph, heads) <= paid

      prove edges_to_each(graph, heads) >= graph.edges_to(head).size
      _ = @lower_node(head, edit facts, graph, order, lattice, floors, transfer)
      _ = heads.pop()
    }
  }
}
