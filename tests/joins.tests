// A join makes a new fact, which may be large, so it's only for an edge that adds something.

import fixpoint { Graph, Lattice, Options, solve }

const count = 80_000

// No edge below has anything to add, so the only joins are those of a start to the bottom fact.
fn join_start(bottom: Set<Int>, start: Set<Int>) -> Set<Int> {
  if not bottom.is_empty() or start.is_empty() { panic("something other than a start was joined") }
  start
}

fn is_subset(a: Set<Int>, b: Set<Int>) -> Bool { b.has_all(a) }
fn take_new(_before: Set<Int>, after: Set<Int>) -> Set<Int> { after }

fn sets() -> Lattice<Set<Int>> {
  Lattice { bottom: Set<Int>(), join: join_start, is_at_most: is_subset, narrow: take_new }
}

fn all_numbers() -> Set<Int> { Set.of(List.filled_by(count, number => Int(number))) }

// An edge to node 0 from each of the others.
fn spokes() -> List<(Int, Int)> { List.filled_by(count, i => (i + 1, 0)) }

test "narrowing joins nothing to a large fact that many empty ones feed" {
  solution = solve(Graph.new(count + 1, spokes()), sets(), [(0, all_numbers())], (_, held) => held)
  expect solution.facts == [all_numbers()] + List.filled(count, Set<Int>())
  expect solution.steps == 160_000
}

test "nor does tightening, when each edge brings a part of it" {
  graph = Graph.new(count + 1, spokes() + [(0, 0)])
  starts = [(0, all_numbers())] + List.filled_by(count, i => (i + 1, Set<Int>.of([i])))
  lattice = Lattice { ..sets(), widen: take_new }
  solution = solve(graph, lattice, starts, (_, held) => held, Options { max_tightening_rounds: 1 })
  expect solution.facts == starts.map(start => start.1) and solution.tightening_rounds == 0
}
