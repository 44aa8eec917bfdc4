// How the solver takes a step, and pays for it. A step is one call of the user's transfer.

part of fixpoint

// Whatever takes steps is a method of this, in this file or another. So each has to prove these
// claims, and its own only need to say how many steps it may ask for.
type Solver { budget: Budget }
  // Each call of the transfer is paid for, from a budget whose limit never changes.
  claim every method {
    @budget.spent == old @budget.spent + call_transfer.calls.size
  }
  claim every method { @budget.limit == old @budget.limit }
  // Solving only gives up when the budget refuses a step, which it does at that limit.
  claim every method {
    @budget.has_refused == (old @budget.has_refused or fails Unfinished)
  }
  claim every method {
    if fails Unfinished(unfinished) {
      unfinished.steps == @budget.spent and @budget.spent == @budget.limit
    }
  }

// Takes one step, along the edge at `index` in the problem's graph. Returns what arrives when that
// edge's source holds `fact`.
fn Solver.follow<Fact: Owned + Copy, E>(
  edit self,
  index: Size,
  fact: Fact,
  problem: Problem<Fact>,
  transfer: fn(Edge, Fact) -> Fact fails E,
) -> Fact fails Unfinished | E {
  require index < problem.graph.edges.size
  claim @budget.asked() - old @budget.asked() <= 1
  claim if succeeds { @budget.spent == old @budget.spent + 1 }
  claim if succeeds {
    identical(problem.arrival(transfer, problem.graph.edges[index], fact), some(result))
  }

  // The user only knows their own graph's numbers. So that's the edge that their transfer is given,
  // and whose source an Unfinished names, even while a loop is solved as a graph of its own.
  original = problem.originals[index]
  @budget.spend(original.from)
  call_transfer(transfer, original, fact)
}

// The solver has to make every call of the transfer through this, or its claims won't count it.
fn call_transfer<Fact: Owned + Copy, E>(
  transfer: fn(Edge, Fact) -> Fact fails E,
  edge: Edge,
  fact: Fact,
) -> Fact fails E {
  transfer(edge, fact)
}
