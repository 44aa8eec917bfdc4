// Finds how large i can be after "i = 0; while i < 1000000 { i += 1 }", with and without widening
// and narrowing. Then it adds a second loop, where it takes tightening to keep that bound.
import fixpoint { Edge, Graph, Lattice, Options, Unfinished, solve }

const limit = 1_000_000

// What's known of i at one point in the program.
type Bound = unreached | at_most(Int) | unbounded

fn is_tighter(a: Bound, b: Bound) -> Bool {
  if a is :at_most(x) and b is :at_most(y) { x <= y } else { a is :unreached or b is :unbounded }
}

fn looser(a: Bound, b: Bound) -> Bound {
  if is_tighter(a, b) { b } else { a }
}

// A bound that has grown is given up on, and only such a bound is taken back.
fn widen(before: Bound, after: Bound) -> Bound {
  if before is :unreached { after } else { :unbounded }
}

fn narrow(before: Bound, after: Bound) -> Bound {
  if before is :unbounded { after } else { before }
}

// Node 0 is the loop's test, 1 is its body and 2 is what follows it, which leaves i alone.
fn transfer(edge: Edge, bound: Bound) -> Bound {
  match (edge.to, bound) {
    (_, :unreached) => :unreached
    (0, :at_most(n)) => :at_most(n + 1)
    (1, :at_most(n)) => :at_most(min(n, limit - 1))
    (1, :unbounded) => :at_most(limit - 1)
    else => bound
  }
}

fn report(title: Str, graph: Graph, bounds: Lattice<Bound>, max_tightening_rounds: Size = 0) {
  starts = [(0, Bound.at_most(0))]
  options = Options { max_steps: 100, max_tightening_rounds }
  solution = solve(graph, bounds, starts, transfer, options) catch Unfinished(e) {
    return Console.print("{title}: {e}")
  }

  Console.print("{title}: {solution.facts[2]}, in {solution.steps} steps")
}

fn main() {
  bounds = Lattice { bottom: Bound.unreached, join: looser, is_at_most: is_tighter }
  narrowing = Lattice { ..bounds, widen, narrow }

  one_loop = Graph.new(3, [(0, 1), (1, 0), (0, 2)])
  report("plain", one_loop, bounds)
  report("widened", one_loop, Lattice { ..bounds, widen })
  report("narrowed", one_loop, narrowing)

  two_loops = Graph.new(3, [(0, 1), (1, 0), (0, 2), (2, 2)])
  report("two loops, narrowed", two_loops, narrowing)
  report("two loops, tightened", two_loops, narrowing, max_tightening_rounds: 1)
}
