// Widening at the heads of loops.

import fixpoint { Graph, Lattice, Options, Unfinished, solve }
import random
import ../samples { random_graph }
import ./counts { counts, infinity, jumping_to }
import ./model { covers, is_solution }
import ./routines { Routine, counting_loop, only, random_routine, states, widened }

test "widening ends a climb that would go on forever" {
  routine = Routine.of(2, [(0, :set(5), 1), (1, :add(1), 1)])
  expect routine.analyze(Options { max_steps: 10_000 }, states()) fails Unfinished { .. }
  expect routine.analyze(Options { max_steps: 3 }, widened()).facts[1] == only(5, none)
}

test "a widened answer may be larger than the least solution" {
  expect counting_loop(100).analyze(lattice: states()).facts[3] == only(100, 100)
  expect counting_loop(100).analyze(lattice: widened()).facts[3] == only(100, none)
}

test "paths that meet outside a loop aren't widened" {
  routine = Routine.of(2, [(0, :set(1), 1), (0, :set(5), 1)])
  expect routine.analyze(lattice: widened()).facts[1] == only(1, 5)
}

test "an inner loop doesn't widen a variable that it leaves alone" {
  routine = Routine.of(4, [
    (0, :set(0), 1),
    (1, :if_at_most(9), 2),
    (2, :add(0), 3),
    (3, :add(0), 2),
    (2, :add(1), 1),
  ])

  expect routine.analyze(lattice: widened()).facts[2] == only(0, 9)
}

test "the first start that's given picks the head, where the widening happens" {
  ring = Graph.new(2, [(0, 1), (1, 0)])
  lattice = jumping_to(100)
  expect solve(ring, lattice, [(0, 1), (1, 1)], (_, n) => min(n + 1, 5)).facts == [100, 5]
  expect solve(ring, lattice, [(1, 1), (0, 1)], (_, n) => min(n + 1, 5)).facts == [5, 100]
}

test "with widening, any program gets a solution, which covers the least one" (seed: u64) {
  var rng = random.new(seed)
  for _ in 0..50 {
    routine = random_routine(edit rng)
    facts = routine.analyze(Options { max_steps: 10_000 }, widened()).facts
    expect routine.is_solved_by(facts)
    if routine.least_if_finite() is some(least) {
      expect covers(states(), facts, least)
      expect routine.analyze(lattice: states()).facts == least
    }
  }
}

// Two of these in a row reach infinity. But joining an even count in between puts that off, so no
// small number limits how often it can raise a head.
fn to_odd_or_infinity(before: Int, after: Int) -> Int {
  if before % 2 == 0 { min(after | 1, infinity) } else { infinity }
}

fn next_even(count: Int) -> Int { min(count + 2 - count % 2, infinity) }

test "a widening finishes even if what's joined to a head starts it again" (seed: u64) {
  var rng = random.new(seed)
  lattice = Lattice { ..counts(), widen: to_odd_or_infinity }
  for _ in 0..20 {
    graph = random_graph(edit rng, 20)
    facts = solve(graph, lattice, [], (_, n) => next_even(n), Options { max_steps: 10_000 }).facts
    expect is_solution(facts, graph, lattice, [], (_, n) => next_even(n))
  }
}
