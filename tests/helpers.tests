// Helpers for tests with any type of fact.

import fixpoint { Edge, Graph, Lattice, Options, Solution, solve }

// As a narrowing, this takes back all that it can. As a widening, it gives up nothing.
pub fn take_new<Fact: Owned + Copy>(_before: Fact, after: Fact) -> Fact { after }

// A transfer's own failure.
pub data Refused { edge: Int }

// Solves a graph, and also returns the edge that each call of the transfer was given.
pub fn solve_recording<Fact: Owned + Copy>(
  graph: Graph,
  lattice: Lattice<Fact>,
  starts: [(Int, Fact)],
  transfer: fn(Edge, Fact) -> Fact,
  options: Options = Options {},
  guesses: [(Int, Fact)] = [],
) -> (Solution<Fact>, List<Edge>) {
  var followed = List<Edge>()
  solution = solve(graph, lattice, starts, (edge, fact) => {
    followed.push(edge)
    transfer(edge, fact)
  }, options, guesses)

  (solution, followed)
}
