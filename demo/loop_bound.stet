// Finds how large i can be after "i = 0; while i < 1000000 { i += 1 }", with and without widening
// and narrowing.
import fixpoint { Edge, Graph, Lattice, Options, Unfinished, solve }

const limit = 1_000_000

// What's known of i at one point in the program.
type Bound = unreached | at_most(Int) | unbounded

fn is_tighter(a: Bound, b: Bound) -> Bool {
  if a is :at_most(x) and b is :at_most(y) { x <= y } else { a is :unreached or b is :unbounded }
}

fn looser(a: Bound, b: Bound) -> Bound {
  if is_tighter(a, b) { b } else { a }
}

// A bound that has grown is given up on, and only such a bound is taken back.
fn widen(before: Bound, after: Bound) -> Bound {
  if before is :unreached { after } else { :unbounded }
}

fn narrow(before: Bound, after: Bound) -> Bound {
  if before is :unbounded { after } else { before }
}

// Node 0 is the loop's test, 1 is its body and 2 is what follows it.
fn transfer(edge: Edge, bound: Bound) -> Bound {
  match (edge.to, bound) {
    (_, :unreached) => :unreached
    (0, :at_most(n)) => :at_most(n + 1)
    (1, :at_most(n)) => :at_most(min(n, limit - 1))
    (1, :unbounded) => :at_most(limit - 1)
    else => bound
  }
}

fn report(title: Str, bounds: Lattice<Bound>) {
  graph = Graph.new(3, [(0, 1), (1, 0), (0, 2)])
  starts = [(0, Bound.at_most(0))]
  solution = solve(graph, bounds, starts, transfer, Options {
    max_steps: 100,
  }) catch Unfinished(e) {
    return Console.print("{title}: {e}")
  }

  Console.print("{title}: {solution.facts[2]}, in {solution.steps} steps")
}

fn main() {
  bounds = Lattice { bottom: Bound.unreached, join: looser, is_at_most: is_tighter }
  report("plain", bounds)
  report("widened", Lattice { ..bounds, widen })
  report("narrowed", Lattice { ..bounds, widen, narrow })
}
