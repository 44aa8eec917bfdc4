// Tightens large graphs, in the shapes where solving a loop afresh could cost more than that loop
// and the edges that enter it. It checks the answers and the steps, and prints how long each took.
import fixpoint { Edge, Graph, Lattice, Options, solve }

const unbounded = 1 << 60

fn larger(a: Int, b: Int) -> Int { max(a, b) }
fn is_at_most(a: Int, b: Int) -> Bool { a <= b }
fn widen(_before: Int, _after: Int) -> Int { unbounded }

fn narrow(before: Int, after: Int) -> Int {
  if before == unbounded { after } else { before }
}

// Node 0's self-loop counts to 10, and no other edge changes the count.
fn transfer(edge: Edge, count: Int) -> Int {
  if edge.to == 0 { min(count, 9) + 1 } else { count }
}

data WrongAnswer { shape: Text }

// Node 0 leads to node 1, and so to all the rest. Narrowing leaves those unbounded.
fn check(
  shape: Str,
  count: Size,
  pairs: [(Int, Int)],
  max_steps: Size,
  guesses: [(Int, Int)] = [],
) {
  began = Clock.monotonic()
  graph = Graph.new(count, [(0, 0), (0, 1)] + pairs)
  bounds = Lattice { bottom: 0, join: larger, is_at_most, widen, narrow }
  options = Options { max_steps, max_tightening_rounds: 1 }
  solution = solve(graph, bounds, [], transfer, options, guesses)
  took = Clock.monotonic() - began

  if solution.facts != List.filled(count, 10) or solution.tightening_rounds != 1 {
    fail WrongAnswer { shape }
  }

  Console.print("{shape}: {graph.edges.size} edges, {solution.steps} steps, {took.ms()} ms")
}

// The edges that join nodes 1 to `last` in a row.
fn row(last: Int) -> List<(Int, Int)> { List.filled_by(last - 1, i => (i + 1, i + 2)) }

// Those, and the same backward, so that each loop holds the next.
fn nest(last: Int) -> List<(Int, Int)> { row(last) + row(last).map(((from, to)) => (to, from)) }

// A guess for each node up to `last`. Node 0 takes its own and outgrows it, and each fresh solve
// has to find those of its loop among the rest.
fn small_guesses(last: Int) -> List<(Int, Int)> { List.filled_by(last + 1, node => (Int(node), 5)) }

fn main() {
  many = 1_000_000
  loops = row(many) + List.filled_by(many, i => (i + 1, i + 1))
  check("a million loops in a row", many + 1, loops, 16 * many)
  check("those, with guesses", many + 1, loops, 16 * many, small_guesses(many))
  check("one long loop", many + 1, row(many) + [(many, 1)], 8 * many)

  depth = 3000
  check("loops nested 3,000 deep", depth + 1, nest(depth), 3 * depth * depth)
  check("those, with guesses", depth + 1, nest(depth), 3 * depth * depth, small_guesses(depth))

  exits = List.filled(many, (depth, depth + 1))
  check(
    "those, with a million edges out of the innermost",
    depth + 2,
    nest(depth) + exits,
    3 * depth * depth + 8 * many,
  )
}
