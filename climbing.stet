// The first phase of solving, in which the facts rise from their floors until they settle.

part of fixpoint

// Raises the facts until no edge has anything to add.
fn Solver.climb<Fact: Owned + Copy, E>(
  edit self,
  edit facts: List<Fact>,
  problem: Problem<Fact>,
  transfer: fn(Edge, Fact) -> Fact fails E,
) fails Unfinished | E {
  spec is_lawful = problem.can_climb(transfer) and problem.lattice.are_facts(old facts)

  require facts.size == problem.graph.node_count
  claim facts.size == problem.graph.node_count
  claim every rises: Size {
    if is_lawful and problem.stops_within(rises) {
      @budget.asked() - old @budget.asked() <= problem.steps_to_climb(rises)
    }
  }

  claim if succeeds and is_lawful {
    problem.is_settled(facts, transfer) and problem.lattice.covers(facts, old facts)
  }

  claim if succeeds and problem.is_exact(transfer) {
    problem.has_nothing_extra(old facts, facts, transfer)
  }

  Problem { graph, order, lattice, guesses, .. } = problem
  var worklist = Worklist.new(order)
  spec var risen = range_list(0, graph.node_count).map(_ => 0)
  spec var reached = 0
  spec began = Climb { origin: facts, facts, is_waiting: worklist.is_waiting, pending: [], risen }

  proof if is_lawful { climbing_begins(began, problem, transfer) }
  while worklist.pop() is some(node) {
    spec before = Climb { ..began, facts, is_waiting: worklist.is_waiting, risen }

    invariant facts.size == graph.node_count and risen.size == graph.node_count
    invariant if is_lawful { before.is_sound(problem, transfer) }
    invariant @budget.has_refused == old @budget.has_refused
    invariant worklist.sweep.reached == reached and worklist.sweep.repeats == risen.sum()
    invariant @budget.spent - old @budget.spent
      <= graph.edges.size * worklist.sweep.restarts + edges_leaving(graph, order, reached)
    decreases (@budget.limit - @budget.spent, worklist.is_waiting.count(is_waiting => is_waiting))

    leaving = graph.edges_from(node)
    proof passing_a_node(graph, order, node, reached)
    spec reached = worklist.sweep.reached
    spec popped = worklist
    spec spent = @budget.spent
    prove spent + leaving.size - old @budget.spent
      <= graph.edges.size * popped.sweep.restarts + edges_leaving(graph, order, reached)
    for done, index in leaving {
      spec now = Climb {
        ..began,
        facts,
        is_waiting: worklist.is_waiting,
        pending: leaving[done..],
        risen,
      }

      invariant if is_lawful { now.is_sound(problem, transfer) }
      invariant worklist.sweep == Sweep { ..popped.sweep, repeats: risen.sum() }
      invariant @budget.has_refused == old @budget.has_refused
      invariant @budget.spent == spent + done
        and (done > 0 or worklist.is_waiting == popped.is_waiting)

      edge = graph.edges[index]
      proof if is_lawful {
        sweeps_are_few(problem, facts, risen, worklist.sweep.restarts)
      }

      // The bound has room for this step, whether or not the budget refuses it.
      prove every rises: Size {
        if is_lawful and problem.stops_within(rises) {
          @budget.asked() - old @budget.asked() < problem.steps_to_climb(rises)
        }
      }

      arriving = @follow(index, facts[node], problem, transfer)
      proof if is_lawful {
        following_an_edge(now, arriving, order.leads_back(edge), problem, transfer)
      }

      if lattice.is_at_most(arriving, facts[edge.to]) { continue }

      // What enters a loop is only joined, so that an inner loop doesn't widen an outer one's
      // facts.
      is_repeat = order.leads_back(edge)
      var raised = lattice.join(facts[edge.to], arriving)
      if is_repeat and lattice.widen is some(widen) {
        raised = lattice.covering_guess(guesses, edge.to, raised) else widen(facts[edge.to], raised)
      }

      facts[edge.to] = raised
      worklist.add(edge.to, is_repeat)
      spec risen = risen.with_item_at(edge.to, risen[edge.to] + Int(is_repeat))
    }
  }

  proof if is_lawful {
    sweeps_are_few(problem, facts, risen, worklist.sweep.restarts)
  }
}
