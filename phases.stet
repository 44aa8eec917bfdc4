// The phases of solving: facts start, climb until they settle, and may then descend again.

part of fixpoint

fn starting_facts<Fact: Owned + Copy>(
  graph: Graph,
  lattice: Lattice<Fact>,
  starts: [(Int, Fact)],
) -> List<Fact> {
  require every start in starts { 0 <= start.0 < graph.node_count }
  claim result.size == graph.node_count
  claim if lattice.is_lawful() and every start in starts { lattice.is_fact(start.1) } {
    covers_starts(result, lattice, starts) and has_only_starts(result, lattice, starts)
  }

  var facts = List.filled(graph.node_count, lattice.bottom)
  for (node, fact) in starts { facts[node] = lattice.join(facts[node], fact) }

  facts
}

// Raises the facts until no edge has anything to add.
fn climb<Fact: Owned + Copy, E>(
  edit facts: List<Fact>,
  edit budget: Budget,
  graph: Graph,
  order: Order,
  lattice: Lattice<Fact>,
  transfer: fn(Edge, Fact) -> Fact fails E,
) fails Unfinished | E {
  spec is_lawful = are_lawful(graph, lattice, transfer) and lattice.are_facts(old facts)

  require facts.size == graph.node_count and order.nodes.size == graph.node_count
  claim facts.size == graph.node_count
  claim budget.limit == old budget.limit
  claim if fails Unfinished(unfinished) { budget.limit == unfinished.steps }
  claim if succeeds and is_lawful {
    is_settled(facts, graph, lattice, transfer) and lattice.covers(facts, old facts)
  }

  claim if succeeds and is_exact(graph, lattice, transfer) {
    has_nothing_extra(old facts, facts, graph, lattice, transfer)
  }

  var worklist = Worklist.new(order, graph.node_count)
  while worklist.pop() is some(node) {
    invariant facts.size == graph.node_count and worklist.is_waiting.size == graph.node_count
    invariant if is_lawful { lattice.covers(facts, old facts) }
    invariant if is_lawful {
      is_settled_except(worklist.is_waiting, [], facts, graph, lattice, transfer)
    }

    invariant if is_exact(graph, lattice, transfer) {
      has_nothing_extra(old facts, facts, graph, lattice, transfer)
    }

    leaving = graph.edges_from(node)
    for done, index in leaving {
      invariant facts.size == graph.node_count and worklist.is_waiting.size == graph.node_count
      invariant if is_lawful { lattice.covers(facts, old facts) }
      invariant if is_lawful {
        is_settled_except(worklist.is_waiting, leaving[done..], facts, graph, lattice, transfer)
      }

      invariant if is_exact(graph, lattice, transfer) {
        has_nothing_extra(old facts, facts, graph, lattice, transfer)
      }

      edge = graph.edges[index]
      budget.spend(node)
      arriving = transfer(edge, facts[node])
      prove identical(arrival(transfer, edge, facts[node]), some(arriving))
      if lattice.is_at_most(arriving, facts[edge.to]) { continue }

      // What enters a loop is only joined, so that an inner loop doesn't widen an outer one's
      // facts.
      is_repeat = order.leads_back(edge)
      var raised = lattice.join(facts[edge.to], arriving)
      if is_repeat and lattice.widen is some(widen) { raised = widen(facts[edge.to], raised) }

      proof if is_exact(graph, lattice, transfer) {
        joining_adds_nothing_extra(old facts, facts, edge, arriving, graph, lattice, transfer)
      }

      facts[edge.to] = raised
      worklist.add(order, edge.to, is_repeat)
    }
  }
}

// Lowers each fact of a solution toward what its start and its edges now give it, which leaves a
// solution. Returns whether any fact fell.
fn descend<Fact: Owned + Copy, E>(
  edit facts: List<Fact>,
  edit budget: Budget,
  graph: Graph,
  order: Order,
  lattice: Lattice<Fact>,
  floors: [Fact],
  transfer: fn(Edge, Fact) -> Fact fails E,
) -> Bool fails Unfinished | E {
  spec is_safe = are_lawful(graph, lattice, transfer)
    and is_monotone(graph, lattice, transfer)
    and is_closed(old facts, graph, lattice, transfer)
    and lattice.covers(old facts, floors)

  require facts.size == graph.node_count and floors.size == graph.node_count
  require order.nodes.size == graph.node_count
  claim facts.size == graph.node_count
  claim budget.limit == old budget.limit
  claim if fails Unfinished(unfinished) { budget.limit == unfinished.steps }
  claim if succeeds and is_safe {
    is_closed_between(floors, old facts, facts, graph, lattice, transfer)
  }

  var has_fallen = false
  for node in order.nodes {
    invariant if is_safe {
      is_closed_between(floors, old facts, facts, graph, lattice, transfer)
    }

    var lowered = floors[node]
    entering = graph.edges_to(node)
    for done, index in entering {
      invariant if is_safe {
        lattice.is_under(floors[node], lowered) and lattice.is_under(lowered, facts[node])
      }

      invariant if is_safe {
        every i in entering[..done] {
          arrival(transfer, graph.edges[i], facts[graph.edges[i].from]) is some(arriving)
            and lattice.is_under(arriving, lowered)
        }
      }

      edge = graph.edges[index]
      budget.spend(edge.from)
      arriving = transfer(edge, facts[edge.from])
      prove identical(arrival(transfer, edge, facts[edge.from]), some(arriving))
      prove if is_safe { lattice.is_under(facts[edge.from], facts[edge.from]) }
      prove if is_safe { lattice.is_under(arriving, facts[node]) }
      lowered = lattice.join(lowered, arriving)
    }

    spec joined = lowered
    if order.is_head(node) and lattice.narrow is some(narrow) {
      lowered = narrow(facts[node], lowered)
    }

    if lattice.is_at_most(facts[node], lowered) { continue }
    prove if is_safe {
      lattice.is_under(joined, lowered) and lattice.is_under(lowered, facts[node])
    }

    prove if is_safe {
      is_closed(facts.with_item_at(node, lowered), graph, lattice, transfer)
    } by {
      lowering_keeps_closed(facts, node, lowered, graph, lattice, transfer)
    }

    facts[node] = lowered
    has_fallen = true
  }

  has_fallen
}
