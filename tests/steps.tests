// The step budget.

import fixpoint { Edge, Graph, Lattice, Options, Solution, Unfinished, solve }
import random
import ../samples { random_graph }
import ./counts { bounds, counts, jumping_to }
import ./helpers { solve_recording, take_new }

test "an endless climb is reported as unfinished, at a node in its loop" {
  graph = Graph.new(4, [(0, 1), (1, 2), (2, 1), (2, 3)])

  // The second of these runs out at the edge that leaves the loop.
  (steps, node) = each((1000, 1), (1002, 2))
  options = Options { max_steps: steps }
  expect solve(graph, counts(), [], (_, n) => n + 1, options) fails Unfinished { steps, node }
}

test "running out of steps has a message" {
  expect "{Unfinished { steps: 1000, node: 1 }}" == "unfinished after 1,000 steps, at node 1"
}

test "a budget of one step runs out at the second edge, and its message says so" {
  row = Graph.new(3, [(0, 1), (1, 2)])
  expect solve(row, counts(), [], (_, n) => n, Options { max_steps: 1 }) fails Unfinished {
    steps: 1,
    node: 1,
  }

  expect "{Unfinished { steps: 1, node: 1 }}" == "unfinished after 1 step, at node 1"
}

test "a graph without nodes is solved at once, however many passes and rounds are allowed" {
  most = Size.largest()
  options = Options { max_steps: 0, max_narrowing_passes: most, max_tightening_rounds: most }
  solution = solve(Graph.new(0, []), bounds(), [], (_, n) => n, options)
  expect solution.facts.is_empty() and solution.steps == 0 and solution.tightening_rounds == 0
}

test "there's no budget, unless one is given" { expect Options {}.max_steps is none }

test "a graph without edges needs no steps" {
  solution = solve(Graph.new(2, []), counts(), [(1, 7)], (_, n) => n, Options { max_steps: 0 })
  expect solution.facts == [0, 7] and solution.steps == 0
}

test "a budget is enough exactly if it covers each call of the transfer" (seed: u64) {
  var rng = random.new(seed)
  graph = random_graph(edit rng, 8)
  unlimited = solve(graph, counts(), [], (_, count) => min(count + 1, 5))
  for max_steps in 0..=unlimited.steps + 1 {
    var calls = 0
    solution = some(
      solve(
        graph,
        counts(),
        [],
        (_, count) => {
          calls += 1
          min(count + 1, 5)
        },
        Options { max_steps },
      )
    ) catch Unfinished(unfinished) {
      expect unfinished.steps == max_steps
      none
    }

    expect calls == min(max_steps, unlimited.steps)
    expect solution == if max_steps >= unlimited.steps { some(unlimited) } else { none }
  }
}

fn halve(count: Int) -> Int { count / 2 + 1 }

test "climbing or narrowing, Unfinished names the source of the edge that was next" (seed: u64) {
  var rng = random.new(seed)
  graph = random_graph(edit rng, 8)
  lattice = Lattice { ..jumping_to(64), narrow: take_new }
  (solution, followed) = solve_recording(graph, lattice, [], (_, count) => halve(count))
  expect solution.steps == followed.size
  for steps, next in followed {
    expect solve(graph, lattice, [], (_, count) => halve(count), Options {
      max_steps: steps,
    }) fails Unfinished { steps, node: next.from }
  }
}

fn solve_endless_loop(_edge: Edge, _count: Int) -> Int {
  solve(Graph.new(9, [(8, 8)]), counts(), [], (_, n) => n + 1, Options { max_steps: 5 }).steps
}

fn solve_nested() -> Int {
  solve(Graph.new(2, [(0, 1)]), counts(), [], solve_endless_loop, Options { max_steps: 99 }).steps
}

test "an Unfinished from a transfer's own solve reaches the caller as it is" {
  expect solve_nested() fails Unfinished { steps: 5, node: 8 }
}

// The facts are distances, which are none where a node is unreached. A shorter one covers a longer.
fn is_no_shorter(a: Int?, b: Int?) -> Bool {
  a is none or (a is some(x) and b is some(y) and y <= x)
}

fn shorter(a: Int?, b: Int?) -> Int? {
  if is_no_shorter(a, b) { b } else { a }
}

// Each rung's loop holds those that follow it. They settle once for the long way past the rung, and
// again for the short way.
fn ladder_distances(rungs: Size, max_steps: Size?) -> Solution<Int?> {
  var roads = List<(Int, Int, Int)>()
  for i in 0..rungs {
    roads.push((2 * i, 2 * i + 2, 1 << (rungs - i)))
    roads.push((2 * i, 2 * i + 3, 0))
    roads.push((2 * i + 3, 2 * i + 2, 0))
    roads.push((2 * i + 3, 2 * i + 1, 1 << 40))
  }

  roads.push((2 * rungs, 2 * rungs + 1, 1 << 40))
  solve(
    Graph.new(2 * rungs + 2, roads.map(road => (road.0, road.1))),
    Lattice<Int?> { bottom: none, join: shorter, is_at_most: is_no_shorter },
    [(0, 0)],
    (edge, distance) => distance.map(so_far => so_far + roads[edge.index].2),
    Options { max_steps },
  )
}

test "without widening, the steps can double with every two nodes" {
  solution = ladder_distances(10, none)
  expect solution.facts[21] == 0 and solution.steps == 5116
  expect ladder_distances(11, none).steps > 2 * solution.steps
}

test "a budget stops a solve whose steps grow exponentially" {
  expect ladder_distances(28, 100_000) fails Unfinished { steps: 100_000, .. }
}
