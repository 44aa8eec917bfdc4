// The phase of solving in which facts descend to win back some of what widening gave up. They never
// fall below their floors, which problem.stet defines.

part of fixpoint

// Climbs from the floors to a solution, and then narrows that. It's how `solve` begins, and how
// tightening solves each loop afresh.
fn Solver.climb_and_narrow<Fact: Owned + Copy, E>(
  edit self,
  floors: [Fact],
  problem: Problem<Fact>,
  transfer: fn(Edge, Fact) -> Fact fails E,
) -> List<Fact> fails Unfinished | E {
  spec is_lawful = problem.can_climb(transfer) and problem.lattice.are_facts(floors)

  require floors.size == problem.graph.node_count
  claim if succeeds { result.size == problem.graph.node_count }
  claim every rises: Size {
    if is_lawful and problem.stops_within(rises) {
      @budget.asked() - old @budget.asked()
        <= problem.steps_to_climb(rises) + problem.steps_to_narrow()
    }
  }

  claim if succeeds and is_lawful {
    problem.is_settled(result, transfer) and problem.lattice.covers(result, floors)
  }

  claim if succeeds and problem.is_exact(transfer) {
    problem.has_nothing_extra(floors, result, transfer)
  }

  var facts = copy floors
  @climb(edit facts, problem, transfer)
  @narrowed(facts, floors, problem, transfer) else facts
}

// Narrows a solution to one that it covers. Returns none if that left an edge with something to
// add, as it can when a smaller fact at the edge's source makes a larger one arrive.
fn Solver.narrowed<Fact: Owned + Copy, E>(
  edit self,
  climbed: [Fact],
  floors: [Fact],
  problem: Problem<Fact>,
  transfer: fn(Edge, Fact) -> Fact fails E,
) -> List<Fact>? fails Unfinished | E {
  spec is_lawful = problem.is_lawful(transfer) and problem.lattice.covers(climbed, floors)
  spec is_safe =
    is_lawful and problem.is_monotone(transfer) and problem.is_settled(climbed, transfer)

  require climbed.size == problem.graph.node_count and floors.size == problem.graph.node_count
  claim if succeeds and result is some(lower) { lower.size == problem.graph.node_count }
  claim @budget.asked() - old @budget.asked() <= problem.steps_to_narrow()
  claim if succeeds and is_lawful and result is some(lower) {
    problem.is_settled(lower, transfer) and problem.is_between(floors, lower, climbed)
  }

  claim if succeeds and is_safe { result is not none }

  var facts = copy climbed
  for pass in 0..problem.passes {
    invariant @budget.asked() - old @budget.asked() <= problem.graph.edges.size * pass
    invariant if is_lawful { problem.is_between(floors, facts, climbed) }
    invariant if is_safe { problem.is_closed(facts, transfer) }

    match @descend(edit facts, floors, problem, transfer) {
      :fell => {}
      :settled => return facts
      :stuck => return none
    }
  }

  // The last pass made facts that the transfer may not have seen.
  if @has_settled(facts, problem, transfer) { facts } else { none }
}

// What narrowing found, in a pass or at one node. Unless a fact fell, it has followed each edge
// with the facts as they stand, and they're stuck if one had something to add.
type Descent = fell | settled | stuck

// Lowers each fact toward what its floor and its edges now give it, and never raises one.
fn Solver.descend<Fact: Owned + Copy, E>(
  edit self,
  edit facts: List<Fact>,
  floors: [Fact],
  problem: Problem<Fact>,
  transfer: fn(Edge, Fact) -> Fact fails E,
) -> Descent fails Unfinished | E {
  spec is_lawful = problem.is_lawful(transfer) and problem.lattice.covers(old facts, floors)
  spec is_safe =
    is_lawful and problem.is_monotone(transfer) and problem.is_closed(old facts, transfer)

  require facts.size == problem.graph.node_count and floors.size == problem.graph.node_count
  claim facts.size == problem.graph.node_count
  claim @budget.asked() - old @budget.asked() <= problem.graph.edges.size
  claim if succeeds and is_lawful { problem.is_between(floors, facts, old facts) }
  claim if succeeds and is_lawful and result is :settled { problem.is_settled(facts, transfer) }
  claim if succeeds and is_safe { problem.is_closed(facts, transfer) and result is not :stuck }

  Problem { graph, order, .. } = problem
  var has_fallen = false, has_more_to_add = false
  for position, node in order.nodes {
    // A pass takes one step for each edge.
    invariant @budget.asked() - old @budget.asked() <= edges_entering(graph, order, position)
    invariant if is_lawful { problem.is_between(floors, facts, old facts) }
    invariant if is_safe { problem.is_closed(facts, transfer) and not has_more_to_add }
    invariant if is_lawful and not has_fallen and not has_more_to_add {
      every edge in graph.edges {
        if order.position(edge.to) < position {
          problem.arrival(transfer, edge, facts[edge.from]) is some(arriving)
            and problem.lattice.is_under(arriving, facts[edge.to])
        }
      }
    }

    proof passing_a_node(graph, order, node, position)
    match @lower_node(node, edit facts, floors, problem, transfer) {
      :fell => has_fallen = true
      :settled => {}
      :stuck => has_more_to_add = true
    }
  }

  if has_fallen { :fell } else if has_more_to_add { :stuck } else { :settled }
}

// Lowers one node's fact to the join of its floor and of all that its edges now give it, unless
// that would raise it. A head falls only as far as the narrowing function lets it.
fn Solver.lower_node<Fact: Owned + Copy, E>(
  edit self,
  node: Size,
  edit facts: List<Fact>,
  floors: [Fact],
  problem: Problem<Fact>,
  transfer: fn(Edge, Fact) -> Fact fails E,
) -> Descent fails Unfinished | E {
  spec is_lawful = problem.is_lawful(transfer) and problem.lattice.covers(old facts, floors)
  spec is_safe =
    is_lawful and problem.is_monotone(transfer) and problem.is_closed(old facts, transfer)

  require facts.size == problem.graph.node_count and floors.size == problem.graph.node_count
  require node < problem.graph.node_count
  claim facts.size == problem.graph.node_count
  claim @budget.asked() - old @budget.asked() <= problem.graph.edges_to(node).size
  claim if succeeds and is_lawful { problem.is_between(floors, facts, old facts) }
  claim if succeeds and result is not :fell { identical(facts, old facts) }
  claim if succeeds and is_lawful and result is :settled {
    every edge in problem.graph.edges {
      if edge.to == node {
        problem.arrival(transfer, edge, facts[edge.from]) is some(arriving)
          and problem.lattice.is_under(arriving, facts[node])
      }
    }
  }

  claim if succeeds and is_safe { problem.is_closed(facts, transfer) and result is not :stuck }

  Problem { graph, order, lattice, .. } = problem
  entering = graph.edges_to(node)
  var lowered = @gather(entering, floors[node], facts, problem, transfer)
  if not lattice.is_at_most(lowered, facts[node]) { return :stuck }

  spec joined = lowered
  prove if is_lawful { lattice.is_under(joined, facts[node]) }
  if order.is_head(node) and lattice.narrow is some(narrow) {
    lowered = narrow(facts[node], lowered)
  }

  if lattice.is_at_most(facts[node], lowered) { return :settled }

  prove if is_safe {
    problem.is_closed(facts.with_item_at(node, lowered), transfer)
  } by {
    lowering_keeps_closed(facts, node, lowered, problem, transfer)
  }

  facts[node] = lowered
  :fell
}

// Joins to `floor` all that arrives along the edges whose indexes are in `entering`.
fn Solver.gather<Fact: Owned + Copy, E>(
  edit self,
  entering: [Size],
  floor: Fact,
  facts: [Fact],
  problem: Problem<Fact>,
  transfer: fn(Edge, Fact) -> Fact fails E,
) -> Fact fails Unfinished | E {
  spec is_lawful = problem.is_lawful(transfer)
    and problem.lattice.are_facts(facts)
    and problem.lattice.is_fact(floor)

  require facts.size == problem.graph.node_count
    and entering.all(index => index < problem.graph.edges.size)
  claim @budget.asked() - old @budget.asked() <= entering.size
  claim if succeeds and is_lawful {
    problem.lattice.is_under(floor, result) and every index in entering {
      problem.arrival(transfer, problem.graph.edges[index], facts[problem.graph.edges[index].from])
          is some(arriving)
        and problem.lattice.is_under(arriving, result)
    }
  }

  claim if succeeds and is_lawful and problem.is_closed(facts, transfer) {
    every node, fact in facts {
      if problem.lattice.is_under(floor, fact)
          and every index in entering { problem.graph.edges[index].to == node } {
        problem.lattice.is_under(result, fact)
      }
    }
  }

  Problem { graph, lattice, .. } = problem
  var joined = floor
  for done, index in entering {
    invariant if is_lawful {
      lattice.is_under(floor, joined) and every i in entering[..done] {
        problem.arrival(transfer, graph.edges[i], facts[graph.edges[i].from]) is some(arriving)
          and lattice.is_under(arriving, joined)
      }
    }

    edge = graph.edges[index]
    arriving = @follow(index, facts[edge.from], problem, transfer)
    prove if is_lawful {
      lattice.is_under(facts[edge.from], facts[edge.from]) and lattice.is_fact(arriving)
    }

    prove if is_lawful and problem.is_closed(facts, transfer) {
      lattice.is_under(arriving, facts[edge.to])
    }

    // A join makes a new fact, which may be large.
    if not lattice.is_at_most(arriving, joined) { joined = lattice.join(joined, arriving) }
  }

  joined
}

// Follows each edge, to see whether none has anything to add.
fn Solver.has_settled<Fact: Owned + Copy, E>(
  edit self,
  facts: [Fact],
  problem: Problem<Fact>,
  transfer: fn(Edge, Fact) -> Fact fails E,
) -> Bool fails Unfinished | E {
  spec is_lawful = problem.is_lawful(transfer) and problem.lattice.are_facts(facts)

  require facts.size == problem.graph.node_count
  claim @budget.asked() - old @budget.asked() <= problem.graph.edges.size
  claim if succeeds and is_lawful {
    if result {
      problem.is_settled(facts, transfer)
    } else {
      not problem.is_closed(facts, transfer)
    }
  }

  Problem { graph, lattice, .. } = problem
  for index, edge in graph.edges {
    invariant if is_lawful {
      every earlier in graph.edges[..index] {
        problem.arrival(transfer, earlier, facts[earlier.from]) is some(arriving)
          and lattice.is_under(arriving, facts[earlier.to])
      }
    }

    arriving = @follow(index, facts[edge.from], problem, transfer)
    if not lattice.is_at_most(arriving, facts[edge.to]) { return false }
  }

  true
}
