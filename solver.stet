// How the solver takes a step, and pays for it. A step is one call of the user's transfer.

part of fixpoint

// Whatever takes steps is a method of this, in this file or another. So each has to prove these
// claims, and its own only need to say how many steps it may ask for.
type Solver { budget: Budget }
  // Each call of the transfer is paid for, from a budget whose limit never changes.
  claim every method {
    @budget.limit == old @budget.limit
      and @budget.spent == old @budget.spent + call_transfer.calls.size
  }
  // Solving only gives up when the budget refuses a step, which it does at that limit.
  claim every method {
    @budget.has_refused == (old @budget.has_refused or fails Unfinished)
  }
  claim every method {
    if fails Unfinished(unfinished) {
      unfinished.steps == @budget.spent and @budget.spent == @budget.limit
    }
  }

// Takes one step, and returns what arrives along an edge whose source holds `fact`.
fn Solver.follow<Fact: Owned + Copy, E>(
  edit self,
  edge: Edge,
  fact: Fact,
  problem: Problem<Fact>,
  transfer: fn(Edge, Fact) -> Fact fails E,
) -> Fact fails Unfinished | E {
  claim @budget.asked() - old @budget.asked() <= 1
  claim if succeeds { @budget.spent == old @budget.spent + 1 }
  claim if succeeds { identical(arrival(transfer, edge, fact), some(result)) }

  // A loop's own graph numbers its nodes anew, and Unfinished has to name one of the user's.
  @budget.spend(problem.graph.original(edge).from)
  call_transfer(transfer, edge, fact)
}

// The solver has to make every call of the transfer through this, or its claims won't count it.
fn call_transfer<Fact: Owned + Copy, E>(
  transfer: fn(Edge, Fact) -> Fact fails E,
  edge: Edge,
  fact: Fact,
) -> Fact fails E {
  transfer(edge, fact)
}
