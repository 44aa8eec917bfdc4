// The first phases of solving: facts start, and then climb until they settle.

part of fixpoint

fn starting_facts<Fact: Owned + Copy>(
  graph: Graph,
  lattice: Lattice<Fact>,
  starts: [(Int, Fact)],
) -> List<Fact> {
  require every start in starts { 0 <= start.0 < graph.node_count }
  claim result.size == graph.node_count
  claim if lattice.is_lawful() and every start in starts { lattice.is_fact(start.1) } {
    covers_starts(result, lattice, starts) and has_only_starts(result, lattice, starts)
  }

  var facts = List.filled(graph.node_count, lattice.bottom)
  for (node, fact) in starts { facts[node] = lattice.join(facts[node], fact) }

  facts
}

// Raises the facts until no edge has anything to add.
fn Solver.climb<Fact: Owned + Copy, E>(
  edit self,
  edit facts: List<Fact>,
  graph: Graph,
  order: Order,
  lattice: Lattice<Fact>,
  guesses: Guesses<Fact>,
  transfer: fn(Edge, Fact) -> Fact fails E,
) fails Unfinished | E {
  spec is_lawful = are_lawful(graph, lattice, transfer)
    and lattice.are_facts(old facts)
    and lattice.can_take(guesses)

  require facts.size == graph.node_count and order.nodes.size == graph.node_count
  claim facts.size == graph.node_count
  claim every rises: Size {
    if is_lawful and lattice.stops_within(lattice.bottom, rises) {
      @budget.asked() - old @budget.asked() <= steps_to_climb(graph, with_guess(rises, guesses))
    }
  }

  claim if succeeds and is_lawful {
    is_settled(facts, graph, lattice, transfer) and lattice.covers(facts, old facts)
  }

  claim if succeeds and is_exact(graph, lattice, transfer) {
    has_nothing_extra(old facts, facts, graph, lattice, transfer)
  }

  var worklist = Worklist.new(order)
  spec var risen = range_list(0, graph.node_count).map(_ => 0)
  spec var reached = 0
  spec began = Climb {
    guesses,
    origin: facts,
    facts,
    is_waiting: worklist.is_waiting,
    pending: [],
    risen,
  }

  proof if is_lawful { climbing_begins(began, graph, lattice, transfer) }
  while worklist.pop() is some(node) {
    spec before = Climb { ..began, facts, is_waiting: worklist.is_waiting, risen }

    invariant facts.size == graph.node_count and risen.size == graph.node_count
    invariant if is_lawful { before.is_sound(graph, lattice, transfer) }
    invariant worklist.sweep.reached == reached and worklist.sweep.repeats == risen.sum()
    invariant @budget.spent - old @budget.spent
      <= graph.edges.size * worklist.sweep.restarts + edges_leaving(graph, order, reached)
    decreases (@budget.limit - @budget.spent, worklist.is_waiting.count(is_waiting => is_waiting))

    leaving = graph.edges_from(node)
    proof passing_a_node(graph, order, node, reached)
    spec reached = worklist.sweep.reached
    spec popped = worklist
    spec spent = @budget.spent
    prove spent + leaving.size - old @budget.spent
      <= graph.edges.size * popped.sweep.restarts + edges_leaving(graph, order, reached)
    for done, index in leaving {
      spec now = Climb {
        ..began,
        facts,
        is_waiting: worklist.is_waiting,
        pending: leaving[done..],
        risen,
      }

      invariant if is_lawful { now.is_sound(graph, lattice, transfer) }
      invariant worklist.sweep == Sweep { ..popped.sweep, repeats: risen.sum() }
      invariant @budget.spent == spent + done
        and (done > 0 or worklist.is_waiting == popped.is_waiting)

      edge = graph.edges[index]
      proof if is_lawful {
        sweeps_are_few(graph, lattice, guesses, facts, risen, worklist.sweep.restarts)
      }

      arriving = @follow(edge, facts[node], graph, transfer)
      proof if is_lawful {
        following_an_edge(now, arriving, order.leads_back(edge), graph, lattice, transfer)
      }

      if lattice.is_at_most(arriving, facts[edge.to]) { continue }

      // What enters a loop is only joined, so that an inner loop doesn't widen an outer one's
      // facts.
      is_repeat = order.leads_back(edge)
      var raised = lattice.join(facts[edge.to], arriving)
      if is_repeat and lattice.widen is some(widen) {
        raised = lattice.covering_guess(guesses, edge.to, raised) else widen(facts[edge.to], raised)
      }

      facts[edge.to] = raised
      worklist.add(edge.to, is_repeat)
      spec risen = risen.with_item_at(edge.to, risen[edge.to] + Int(is_repeat))
    }
  }

  proof if is_lawful {
    sweeps_are_few(graph, lattice, guesses, facts, risen, worklist.sweep.restarts)
  }
}
