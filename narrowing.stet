// The phase of solving in which facts descend to win back some of what widening gave up.

part of fixpoint

// Narrows a solution to one that it covers. Returns none if that left an edge with something to
// add, as it can when a smaller fact at the edge's source makes a larger one arrive.
fn Solver.narrowed<Fact: Owned + Copy, E>(
  edit self,
  climbed: [Fact],
  graph: Graph,
  order: Order,
  lattice: Lattice<Fact>,
  floors: [Fact],
  passes: Size,
  transfer: fn(Edge, Fact) -> Fact fails E,
) -> List<Fact>? fails Unfinished | E {
  spec is_lawful = are_lawful(graph, lattice, transfer) and lattice.covers(climbed, floors)
  spec is_safe = is_lawful
    and is_monotone(graph, lattice, transfer)
    and is_settled(climbed, graph, lattice, transfer)

  require climbed.size == graph.node_count and floors.size == graph.node_count
  require order.nodes.size == graph.node_count
  claim if succeeds and result is some(lower) { lower.size == graph.node_count }
  claim @budget.asked() - old @budget.asked() <= steps_to_narrow(graph, passes)
  claim if succeeds and is_lawful and result is some(lower) {
    is_settled(lower, graph, lattice, transfer)
      and lattice.covers(lower, floors)
      and lattice.covers(climbed, lower)
  }

  claim if succeeds and is_safe { result is not none }

  var facts = copy climbed
  for pass in 0..passes {
    invariant @budget.spent - old @budget.spent <= graph.edges.size * pass
    invariant if is_lawful {
      lattice.covers(facts, floors) and lattice.covers(climbed, facts)
    }

    invariant if is_safe { is_closed(facts, graph, lattice, transfer) }

    match @descend(edit facts, graph, order, lattice, floors, transfer) {
      :fell => {}
      :settled => return facts
      :stuck => return none
    }
  }

  // The last pass made facts that the transfer may not have seen.
  if @has_settled(facts, graph, lattice, transfer) { facts } else { none }
}

// What narrowing found, in a pass or at one node. Unless a fact fell, it has followed each edge
// with the facts as they stand, and they're stuck if one had something to add.
type Descent = fell | settled | stuck

// Lowers each fact toward what its start and its edges now give it, and never raises one.
fn Solver.descend<Fact: Owned + Copy, E>(
  edit self,
  edit facts: List<Fact>,
  graph: Graph,
  order: Order,
  lattice: Lattice<Fact>,
  floors: [Fact],
  transfer: fn(Edge, Fact) -> Fact fails E,
) -> Descent fails Unfinished | E {
  spec is_lawful = are_lawful(graph, lattice, transfer) and lattice.covers(old facts, floors)
  spec is_safe = is_lawful
    and is_monotone(graph, lattice, transfer)
    and is_closed(old facts, graph, lattice, transfer)

  require facts.size == graph.node_count and floors.size == graph.node_count
  require order.nodes.size == graph.node_count
  claim facts.size == graph.node_count
  claim @budget.asked() - old @budget.asked() <= graph.edges.size
  claim if succeeds and is_lawful {
    lattice.covers(facts, floors) and lattice.covers(old facts, facts)
  }

  claim if succeeds and is_lawful and result is :settled {
    is_settled(facts, graph, lattice, transfer)
  }

  claim if succeeds and is_safe {
    is_closed(facts, graph, lattice, transfer) and result is not :stuck
  }

  var has_fallen = false, has_more_to_add = false
  for position, node in order.nodes {
    // A pass takes one step for each edge.
    invariant @budget.spent - old @budget.spent <= edges_entering(graph, order, position)
    invariant if is_lawful {
      lattice.covers(facts, floors) and lattice.covers(old facts, facts)
    }

    invariant if is_safe {
      is_closed(facts, graph, lattice, transfer) and not has_more_to_add
    }

    invariant if is_lawful and not has_fallen and not has_more_to_add {
      every edge in graph.edges {
        if order.position(edge.to) < position {
          arrival(transfer, edge, facts[edge.from]) is some(arriving)
            and lattice.is_under(arriving, facts[edge.to])
        }
      }
    }

    proof passing_a_node(graph, order, node, position)
    match @lower_node(node, edit facts, graph, order, lattice, floors, transfer) {
      :fell => has_fallen = true
      :settled => {}
      :stuck => has_more_to_add = true
    }
  }

  if has_fallen { :fell } else if has_more_to_add { :stuck } else { :settled }
}

// Lowers one node's fact to the join of its floor and of all that its edges now give it, unless
// that would raise it. A head falls only as far as the narrowing function lets it.
fn Solver.lower_node<Fact: Owned + Copy, E>(
  edit self,
  node: Size,
  edit facts: List<Fact>,
  graph: Graph,
  order: Order,
  lattice: Lattice<Fact>,
  floors: [Fact],
  transfer: fn(Edge, Fact) -> Fact fails E,
) -> Descent fails Unfinished | E {
  spec is_lawful = are_lawful(graph, lattice, transfer) and lattice.covers(old facts, floors)
  spec is_safe = is_lawful
    and is_monotone(graph, lattice, transfer)
    and is_closed(old facts, graph, lattice, transfer)

  require facts.size == graph.node_count and floors.size == graph.node_count
  require order.nodes.size == graph.node_count and node < graph.node_count
  claim facts.size == graph.node_count
  claim @budget.asked() - old @budget.asked() <= graph.edges_to(node).size
  claim if succeeds and is_lawful {
    lattice.covers(facts, floors) and lattice.covers(old facts, facts)
  }

  claim if succeeds and result is not :fell { identical(facts, old facts) }
  claim if succeeds and is_lawful and result is :settled {
    every edge in graph.edges {
      if edge.to == node {
        arrival(transfer, edge, facts[edge.from]) is some(arriving)
          and lattice.is_under(arriving, facts[node])
      }
    }
  }

  claim if succeeds and is_safe {
    is_closed(facts, graph, lattice, transfer) and result is not :stuck
  }

  entering = graph.edges_to(node)
  var lowered = @gather(entering, floors[node], facts, graph, lattice, transfer)
  if not lattice.is_at_most(lowered, facts[node]) { return :stuck }

  spec joined = lowered
  prove if is_lawful { lattice.is_under(joined, facts[node]) }
  if order.is_head(node) and lattice.narrow is some(narrow) {
    lowered = narrow(facts[node], lowered)
  }

  if lattice.is_at_most(facts[node], lowered) { return :settled }

  prove if is_safe {
    is_closed(facts.with_item_at(node, lowered), graph, lattice, transfer)
  } by {
    lowering_keeps_closed(facts, node, lowered, graph, lattice, transfer)
  }

  facts[node] = lowered
  :fell
}

// Joins to `floor` all that arrives along the edges whose indexes are in `entering`.
fn Solver.gather<Fact: Owned + Copy, E>(
  edit self,
  entering: [Size],
  floor: Fact,
  facts: [Fact],
  graph: Graph,
  lattice: Lattice<Fact>,
  transfer: fn(Edge, Fact) -> Fact fails E,
) -> Fact fails Unfinished | E {
  spec is_lawful =
    are_lawful(graph, lattice, transfer) and lattice.are_facts(facts) and lattice.is_fact(floor)

  require facts.size == graph.node_count and entering.all(index => index < graph.edges.size)
  claim @budget.asked() - old @budget.asked() <= entering.size
  claim if succeeds and is_lawful {
    lattice.is_under(floor, result) and every index in entering {
      arrival(transfer, graph.edges[index], facts[graph.edges[index].from]) is some(arriving)
        and lattice.is_under(arriving, result)
    }
  }

  claim if succeeds and is_lawful and is_closed(facts, graph, lattice, transfer) {
    every node, fact in facts {
      if lattice.is_under(floor, fact)
          and every index in entering { graph.edges[index].to == node } {
        lattice.is_under(result, fact)
      }
    }
  }

  var joined = floor
  for done, index in entering {
    invariant if is_lawful {
      lattice.is_under(floor, joined) and every i in entering[..done] {
        arrival(transfer, graph.edges[i], facts[graph.edges[i].from]) is some(arriving)
          and lattice.is_under(arriving, joined)
      }
    }

    edge = graph.edges[index]
    arriving = @follow(edge, facts[edge.from], graph, transfer)
    prove if is_lawful {
      lattice.is_under(facts[edge.from], facts[edge.from]) and lattice.is_fact(arriving)
    }

    prove if is_lawful and is_closed(facts, graph, lattice, transfer) {
      lattice.is_under(arriving, facts[edge.to])
    }

    // A join makes a new fact, which may be large.
    if not lattice.is_at_most(arriving, joined) { joined = lattice.join(joined, arriving) }
  }

  joined
}

// Follows each edge, to see whether none has anything to add.
fn Solver.has_settled<Fact: Owned + Copy, E>(
  edit self,
  facts: [Fact],
  graph: Graph,
  lattice: Lattice<Fact>,
  transfer: fn(Edge, Fact) -> Fact fails E,
) -> Bool fails Unfinished | E {
  spec is_lawful = are_lawful(graph, lattice, transfer) and lattice.are_facts(facts)

  require facts.size == graph.node_count
  claim @budget.asked() - old @budget.asked() <= graph.edges.size
  claim if succeeds and is_lawful {
    if result {
      is_settled(facts, graph, lattice, transfer)
    } else {
      not is_closed(facts, graph, lattice, transfer)
    }
  }

  for done, edge in graph.edges {
    invariant if is_lawful {
      every earlier in graph.edges[..done] {
        arrival(transfer, earlier, facts[earlier.from]) is some(arriving)
          and lattice.is_under(arriving, facts[earlier.to])
      }
    }

    arriving = @follow(edge, facts[edge.from], graph, transfer)
    if not lattice.is_at_most(arriving, facts[edge.to]) { return false }
  }

  true
}
