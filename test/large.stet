// Solves graphs of a million nodes, in the shapes that would overflow a stack or take quadratic
// time, and checks the answers and the number of steps. It prints how long each took.
import fixpoint { Graph, Lattice, Options, solve }
import random

const count = 1_000_000

// The facts are sets of two tags, so none can rise more than twice.
const height = 2

fn union(a: u8, b: u8) -> u8 { a | b }
fn is_subset(a: u8, b: u8) -> Bool { (a & ~b) == 0 }

data WrongAnswer { shape: Text }

// Each shape is strongly connected, so both tags have to reach every node.
fn check(shape: Str, pairs: [(Int, Int)]) {
  began = Clock.monotonic()
  graph = Graph.new(count, pairs)
  tags = Lattice<u8> { bottom: 0, join: union, is_at_most: is_subset }
  options = Options { max_steps: (height + 1) * pairs.size }
  solution = solve(graph, tags, [(0, 1), (count - 1, 2)], (_, fact) => fact, options)
  took = Clock.monotonic() - began

  if solution.facts != List.filled(count, u8(3)) { fail WrongAnswer { shape } }
  Console.print("{shape}: {pairs.size} edges, {solution.steps} steps, {took.ms()} ms")
}

fn main() {
  ring = List.filled_by(count, node => (Int(node), (node + 1) % count))
  check("one long loop", ring)

  two_way = List.filled_by(count - 1, node => (Int(node), node + 1))
    + List.filled_by(count - 1, node => (node + 1, Int(node)))
  check("loops nested a million deep", two_way)
  check(
    "those, all feeding one hub",
    two_way + List.filled_by(count, node => (Int(node), count - 1)),
  )

  var rng = random.new(1)
  check(
    "a tangle",
    List.filled_by(2 * count, _ => (Int(rng.below(count)), Int(rng.below(count)))) + ring,
  )
}
