// The range of values that a program's one variable may have, which is the usual example of facts
// that need widening.

import fixpoint { Edge, Graph, Lattice, Options, Solution, Unfinished, solve }
import random
import ./model { is_solution, least_solution }
import ../samples { random_graph }

// An end that's none is unbounded. The bottom fact, which has no values, is a `Range?` that's none.
pub data Range { low: Int?, high: Int? }

pub fn range(low: Int?, high: Int?) -> Range? { Range { low, high } }

pub fn is_within(inner: Range?, outer: Range?) -> Bool {
  a = inner else return true
  b = outer else return false
  (b.low is none or (a.low is some(x) and b.low is some(y) and y <= x))
    and (b.high is none or (a.high is some(x) and b.high is some(y) and x <= y))
}

pub fn hull(first: Range?, second: Range?) -> Range? {
  a = first else return second
  b = second else return first
  Range {
    low: if a.low is some(x) and b.low is some(y) { min(x, y) } else { none },
    high: if a.high is some(x) and b.high is some(y) { max(x, y) } else { none },
  }
}

pub fn ranges() -> Lattice<Range?> { Lattice { bottom: none, join: hull, is_at_most: is_within } }

// Gives up on each end that has moved.
pub fn widen(before: Range?, after: Range?) -> Range? {
  a = before else return after
  b = after else return before
  Range {
    low: if a.low == b.low { a.low } else { none },
    high: if a.high == b.high { a.high } else { none },
  }
}

// Takes back only the ends that are unbounded.
pub fn narrow(before: Range?, after: Range?) -> Range? {
  a = try before
  b = try after
  Range { low: a.low else b.low, high: a.high else b.high }
}

pub fn widened() -> Lattice<Range?> { Lattice { ..ranges(), widen } }
pub fn narrowed() -> Lattice<Range?> { Lattice { ..ranges(), widen, narrow } }

pub type Action = set(Int) | add(Int) | if_at_most(Int) | if_at_least(Int)

// A control-flow graph, with an action on each edge.
pub data Program { graph: Graph, actions: List<Action> }

pub fn Program.of(node_count: Size, edges: [(Int, Action, Int)]) -> Program {
  Program {
    graph: Graph.new(node_count, edges.map(edge => (edge.0, edge.2))),
    actions: edges.map(edge => edge.1),
  }
}

pub fn random_program(edit rng: random.Rng) -> Program {
  graph = random_graph(edit rng, 12)
  actions = graph.edges.map(_ => random_action(edit rng))
  Program { graph, actions }
}

pub fn random_action(edit rng: random.Rng) -> Action {
  match rng.below(6) {
    0 => :set(rng.below(21) - 10)
    1 => :if_at_most(rng.below(21) - 10)
    2 => :if_at_least(rng.below(21) - 10)
    else => :add(rng.below(5) - 2)
  }
}

pub fn Program.transfer(self, edge: Edge, fact: Range?) -> Range? {
  @actions[edge.index].apply(fact)
}

pub fn Action.apply(self, fact: Range?) -> Range? {
  Range { low, high } = try fact
  after = match self {
    :set(n) => Range { low: n, high: n }
    :add(n) => Range { low: low.map(x => x + n), high: high.map(x => x + n) }
    :if_at_most(n) => Range { low, high: min(high else n, n) }
    :if_at_least(n) => Range { low: max(low else n, n), high }
  }

  if after.low is some(x) and after.high is some(y) and x > y { none } else { after }
}

// The variable is 0 at node 0.
const starts: List<(Int, Range?)> = [(0, Range { low: 0, high: 0 })]

pub fn Program.analyze(
  self,
  lattice: Lattice<Range?>,
  options: Options = Options {},
  guesses: [(Int, Range?)] = [],
) -> Solution<Range?> {
  solve(@graph, lattice, starts, (edge, fact) => @transfer(edge, fact), options, guesses)
}

pub fn Program.is_solved_by(self, facts: [Range?]) -> Bool {
  is_solution(facts, @graph, ranges(), starts, (edge, fact) => @transfer(edge, fact))
}

// This is none if the facts seem to climb forever, which the model couldn't follow.
pub fn Program.least(self) -> List<Range?>? {
  _ = @analyze(ranges(), Options { max_steps: 2000 }) catch Unfinished(_) { return none }
  least_solution(@graph, ranges(), starts, (edge, fact) => @transfer(edge, fact))
}

// i = 0; while i < limit { i += 1 }, where node 1 is the test and node 3 is after the loop.
pub fn counting_loop(limit: Int) -> Program {
  Program.of(4, [
    (0, :set(0), 1),
    (1, :if_at_most(limit - 1), 2),
    (2, :add(1), 1),
    (1, :if_at_least(limit), 3),
  ])
}
