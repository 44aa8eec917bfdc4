// Narrowing, and its limit on passes.

import fixpoint { Edge, Graph, Lattice, Options, Unfinished, solve }
import random
import ../samples { random_graph }
import ./bit_sets { bit_sets, is_bit_subset, random_tables }
import ./counts { jumping_to }
import ./helpers { Refused, take_new }
import ./model { covers, is_solution }
import ./routines { Routine, counting_loop, only, random_routine, states, widened }

test "narrowing finds a counting loop's bounds, in a few steps however far it counts" {
  limit = each(100, 1_000_000_000)
  facts = counting_loop(limit).analyze(Options { max_steps: 20 }).facts
  expect facts == [only(0, 0), only(0, limit), only(0, limit - 1), only(limit, limit)]
}

test "narrowing keeps a starting fact that's at a loop's head" {
  routine = Routine.of(2, [(0, :if_at_most(9), 1), (1, :add(1), 0)])
  expect routine.analyze().facts == [only(0, 10), only(0, 9)]
}

test "a narrowed answer may stay larger than the least solution" {
  // The edge that does nothing keeps feeding the widened fact back to the head.
  routine = Routine.of(2, [(0, :if_at_most(9), 1), (1, :add(1), 0), (0, :add(0), 0)])
  expect routine.analyze(lattice: states()).facts[0] == only(0, 10)
  expect routine.analyze().facts[0] == only(0, none)
}

test "narrowing stops after a pass that changes nothing" {
  routine = counting_loop(100)
  solution = routine.analyze(Options { max_narrowing_passes: 1_000_000 })
  expect solution.steps
    == routine.analyze(lattice: widened()).steps + 2 * routine.graph().edges.size
}

test "a budget that runs out while narrowing is reported as unfinished" {
  routine = counting_loop(100)
  for steps in routine.analyze(lattice: widened()).steps..routine.analyze().steps {
    expect routine.analyze(Options { max_steps: steps }) fails Unfinished { steps, .. }
  }
}

fn creep(before: Int, after: Int) -> Int { max(before - 1, after) }

// Node 0 has a self-loop, whose least solution is 1, and node 1 follows it.
fn halving(take narrow: fn(Int, Int) -> Int, max_narrowing_passes: Size) -> List<Int> {
  graph = Graph.new(2, [(0, 0), (0, 1)])
  lattice = Lattice { ..jumping_to(1024), narrow }
  solve(graph, lattice, [], (_, n) => max(n / 2, 1), Options { max_narrowing_passes }).facts
}

test "narrowing stops a long descent at the limit on passes" {
  expect halving(take_new, 0) == [1024, 512]
  expect halving(take_new, 3) == [128, 64]
  expect halving(take_new, 99) == [1, 1]
}

test "narrowing makes four passes, unless it's told otherwise" {
  lattice = Lattice { ..jumping_to(1024), narrow: creep }
  expect solve(Graph.new(1, [(0, 0)]), lattice, [], (_, _) => 1).facts == [1024 - 4]
}

test "narrowing that's stopped by the limit on passes follows each edge once more" {
  lattice = Lattice { ..jumping_to(1024), narrow: creep }
  (max_narrowing_passes, steps) = each((0, 2), (1, 4), (3, 6))
  options = Options { max_narrowing_passes }
  expect solve(Graph.new(1, [(0, 0)]), lattice, [], (_, _) => 1, options).steps == steps
}

test "the narrowing function decides how far a head falls, and other nodes just follow" {
  expect halving(creep, 24) == [1000, 500]
}

test "one narrowing pass carries a head's fall to all that follows it, undiminished" {
  // The order is (2) 1 0.
  graph = Graph.new(3, [(2, 2), (2, 1), (1, 0)])
  lattice = Lattice { ..jumping_to(1024), narrow: creep }
  options = Options { max_narrowing_passes: 1 }
  solution = solve(graph, lattice, [], (edge, n) => if edge.to == 2 { 1 } else { n * 10 }, options)
  expect solution.facts == [102_300, 10_230, 1023]
}

test "each narrowing pass leaves a solution, between the least and the last pass's" (seed: u64) {
  var rng = random.new(seed)
  for _ in 0..30 {
    routine = random_routine(edit rng)
    least = routine.least_if_finite()
    var before = routine.analyze(lattice: widened()).facts
    for max_narrowing_passes in 0..5 {
      facts = routine.analyze(Options { max_narrowing_passes }).facts
      expect routine.is_solved_by(facts) and covers(states(), before, facts)
      if least is some(lowest) { expect covers(states(), facts, lowest) }
      before = facts
    }
  }
}

test "narrowing doesn't stop on a fact that an edge would raise again" {
  // This isn't monotone, since it makes 5 of 1024, and 6 of 5.
  lattice = Lattice { ..jumping_to(1024), narrow: take_new }
  options = Options { max_narrowing_passes: each(1, 2, 4) }
  solution =
    solve(Graph.new(1, [(0, 0)]), lattice, [], (_, n) => if n < 1024 { n + 1 } else { 5 }, options)
  expect solution.facts == [1024]
}

test "narrowing doesn't stop on a fact that the transfer refuses" {
  lattice = Lattice { ..jumping_to(1024), narrow: take_new }
  options = Options { max_narrowing_passes: each(1, 2) }
  expect solve(Graph.new(1, [(0, 0)]), lattice, [], refuse_five, options) fails Refused { edge: 0 }
}

fn refuse_five(edge: Edge, count: Int) -> Int fails Refused {
  if count == 5 { fail Refused { edge: edge.index } }
  5
}

fn to_all_three(_before: u8, _after: u8) -> u8 { 7 }

fn take_subset(before: u8, after: u8) -> u8 {
  if not is_bit_subset(after, before) {
    panic("narrow was given a new fact that the old one doesn't cover")
  }

  after
}

test "whatever the transfers, narrowing leaves a solution that's no larger" (seed: u64) {
  var rng = random.new(seed)
  lattice = Lattice { ..bit_sets(), widen: to_all_three, narrow: take_subset }
  for _ in 0..30 {
    graph = random_graph(edit rng, 5)
    tables = random_tables(edit rng, graph, bits: 3, noise: 1)
    answers = List.filled_by(5, max_narrowing_passes => {
      options = Options { max_narrowing_passes }
      solve(graph, lattice, [], (edge, fact) => tables.transfer(edge, fact), options).facts
    })

    for facts in answers {
      expect is_solution(facts, graph, lattice, [], (edge, fact) => tables.transfer(edge, fact))
      expect covers(lattice, answers[0], facts)
    }
  }
}
