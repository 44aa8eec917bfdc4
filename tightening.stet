// Tightening wins back what narrowing can't. A widened fact that has entered a loop goes on feeding
// itself there, even once what enters has fallen, so the loop has to be solved afresh. This file
// runs the rounds, and afresh.stet solves each loop.

part of fixpoint

// Lowers a solution for up to `max_rounds` rounds, and returns how many of them lowered a fact and
// were kept.
fn Solver.tighten<Fact: Owned + Copy, E>(
  edit self,
  edit facts: List<Fact>,
  floors: [Fact],
  max_rounds: Size,
  problem: Problem<Fact>,
  transfer: fn(Edge, Fact) -> Fact fails E,
) -> Size fails Unfinished | E {
  spec is_lawful = problem.can_tighten(transfer) and problem.lattice.covers(old facts, floors)

  require facts.size == problem.graph.node_count and floors.size == problem.graph.node_count
  claim if succeeds { result <= max_rounds }
  claim every rises: Size {
    if is_lawful and problem.stops_within(rises) {
      @budget.asked() - old @budget.asked() <= max_rounds * problem.steps_to_tighten(rises)
    }
  }

  claim if succeeds and is_lawful { problem.is_between(floors, facts, old facts) }
  claim if succeeds and is_lawful and problem.is_settled(old facts, transfer) {
    problem.is_settled(facts, transfer)
  }

  // Rounds are counted only if the facts have fallen.
  claim if succeeds and result == 0 { identical(facts, old facts) }
  claim if succeeds and is_lawful and result > 0 { not problem.lattice.covers(facts, old facts) }

  for kept in 0..max_rounds {
    invariant if is_lawful { problem.is_between(floors, facts, old facts) }
    invariant every rises: Size {
      if is_lawful and problem.stops_within(rises) {
        @budget.asked() - old @budget.asked() <= kept * problem.steps_to_tighten(rises)
      }
    }

    match @try_round(facts, floors, problem, transfer) {
      :lowered(lower) => facts = lower
      :unchanged | :undone => return kept
    }
  }

  max_rounds
}

type Round<Fact: Owned + Copy> = lowered(List<Fact>) | unchanged | undone

// Makes a round on a copy of the facts, and checks that it has left no edge with something to add.
fn Solver.try_round<Fact: Owned + Copy, E>(
  edit self,
  facts: [Fact],
  floors: [Fact],
  problem: Problem<Fact>,
  transfer: fn(Edge, Fact) -> Fact fails E,
) -> Round<Fact> fails Unfinished | E {
  spec is_lawful = problem.can_tighten(transfer) and problem.lattice.covers(facts, floors)
  spec is_safe = is_lawful and problem.is_monotone(transfer) and problem.is_settled(facts, transfer)

  require facts.size == problem.graph.node_count and floors.size == problem.graph.node_count
  claim if succeeds and result is :lowered(lower) { lower.size == problem.graph.node_count }
  claim every rises: Size {
    if is_lawful and problem.stops_within(rises) {
      @budget.asked() - old @budget.asked() <= problem.steps_to_tighten(rises)
    }
  }

  claim if succeeds and is_lawful and result is :lowered(lower) {
    problem.is_settled(lower, transfer)
      and problem.is_between(floors, lower, facts)
      and not problem.lattice.covers(lower, facts)
  }

  claim if succeeds and is_safe { result is not :undone }

  var lower = copy facts
  @go_round(edit lower, floors, problem, transfer)
  if every node, fact in facts { problem.lattice.is_at_most(fact, lower[node]) } {
    return :unchanged
  }

  if @has_settled(lower, problem, transfer) { :lowered(lower) } else { :undone }
}

// Goes through the order once, and never raises a fact. If the transfer isn't monotone, that can
// leave an edge with something to add.
fn Solver.go_round<Fact: Owned + Copy, E>(
  edit self,
  edit facts: List<Fact>,
  floors: [Fact],
  problem: Problem<Fact>,
  transfer: fn(Edge, Fact) -> Fact fails E,
) fails Unfinished | E {
  spec is_lawful = problem.can_tighten(transfer) and problem.lattice.covers(old facts, floors)
  spec is_safe =
    is_lawful and problem.is_monotone(transfer) and problem.is_closed(old facts, transfer)

  require facts.size == problem.graph.node_count and floors.size == problem.graph.node_count
  claim facts.size == problem.graph.node_count
  claim every rises: Size {
    if is_lawful and problem.stops_within(rises) {
      @budget.asked() - old @budget.asked()
        <= problem.graph.node_count * problem.steps_to_solve_afresh(rises)
          + problem.graph.edges.size
    }
  }

  claim if succeeds and is_lawful { problem.is_between(floors, facts, old facts) }
  claim if succeeds and is_safe { problem.is_closed(facts, transfer) }

  Problem { graph, order, .. } = problem

  // The heads of the loops that the round is in, since those may nest deeper than a call stack
  // could.
  var heads = List<Size>()
  for position, node in order.nodes {
    // The proofs here can do without this, but a user's proof that a call never panics can't.
    // See "Proofs in a user's project" in DEVELOPING.md, and check by slow/added.sh.
    invariant heads.all(head => head < graph.node_count)
    invariant if is_lawful { problem.is_between(floors, facts, old facts) }
    invariant if is_safe { problem.is_closed(facts, transfer) }
    invariant every rises: Size {
      if is_lawful and problem.stops_within(rises) {
        @budget.asked() - old @budget.asked() + edges_to_each(graph, heads)
          <= position * problem.steps_to_solve_afresh(rises)
            + edges_entering(graph, order, position)
      }
    }

    proof passing_a_node(graph, order, node, position)
    proof one_more_loop_fits(problem, position)
    if order.is_head(node) {
      @lower_loop(node, edit facts, floors, problem, transfer)
      heads.push(node)
    } else {
      _ = @lower_node(node, edit facts, floors, problem, transfer)
    }

    // At the end of a loop, its head is narrowed by what the inside now gives it.
    spec paid = @budget.asked() + edges_to_each(graph, heads)

    while heads.last() is some(head)
        and order.position(head) + order.loop_size(head) == position + 1 {
      invariant if is_lawful { problem.is_between(floors, facts, old facts) }
      invariant if is_safe { problem.is_closed(facts, transfer) }
      invariant @budget.asked() + edges_to_each(graph, heads) <= paid

      prove edges_to_each(graph, heads) >= graph.edges_to(head).size
      _ = @lower_node(head, edit facts, floors, problem, transfer)
      _ = heads.pop()
    }
  }
}
