// Finds i's range in a loop where widening loses its upper bound, and tightening alone can't win it
// back. It takes a guess to do that.
import fixpoint { Edge, Graph, Lattice, Options, solve }

const infinity = Int.max_value()

// The values that i may have, which are never negative. A `Range?` is none at an unreached node.
data Range { low: Int, high: Int }

fn range(low: Int, high: Int) -> Range? {
  if low <= high { Range { low, high } } else { none }
}

fn is_within(inner: Range?, outer: Range?) -> Bool {
  a = inner else return true
  outer is some(b) and b.low <= a.low and a.high <= b.high
}

fn hull(first: Range?, second: Range?) -> Range? {
  a = first else return second
  b = second else return first
  range(min(a.low, b.low), max(a.high, b.high))
}

// An upper bound that has grown is given up on, and only such a bound is taken back.
fn widen(before: Range?, after: Range?) -> Range? {
  if before is some(a) and after is some(b) and b.high > a.high {
    range(b.low, infinity)
  } else {
    after
  }
}

fn narrow(before: Range?, after: Range?) -> Range? {
  if before?.high == infinity { after } else { before }
}

// Node 0 counts i to 10. Then one way round node 1 sets it to 15, and the other leaves it alone.
fn transfer(edge: Edge, fact: Range?) -> Range? {
  Range { low, high } = try fact
  match edge.index {
    0 => range(min(low, 10) + 1, min(high, 9) + 1)
    1 => range(max(low, 10), high)
    2 => range(15, 15)
    else => fact
  }
}

fn describe(fact: Range?) -> Text {
  Range { low, high } = fact else return "unreached"
  if high == infinity { "[{low}, ∞]" } else { "[{low}, {high}]" }
}

fn main() {
  ranges = Lattice<Range?> { bottom: none, join: hull, is_at_most: is_within, widen, narrow }
  starts = [(0, range(0, 0))]

  graph = Graph.new(2, [(0, 0), (0, 1), (1, 1), (1, 1)])
  options = Options { max_tightening_rounds: 1 }
  lost = solve(graph, ranges, starts, transfer, options)
  won = solve(graph, ranges, starts, transfer, options, guesses: [(1, range(10, 15))])

  Console.print("tightened: {describe(lost.facts[1])}")
  Console.print("tightened, with a guess: {describe(won.facts[1])}")
}
