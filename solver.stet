// How the solver takes a step.

part of fixpoint

// The solver has to make every call of the transfer through this, or its claims won't count it.
fn call_transfer<Fact: Owned + Copy, E>(
  transfer: fn(Edge, Fact) -> Fact fails E,
  edge: Edge,
  fact: Fact,
) -> Fact fails E {
  transfer(edge, fact)
}
