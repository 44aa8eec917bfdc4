// Shows that the laws can be met, so that the claims of `solve` say something. Each function here
// gives it an ordinary lattice, and claims in plain arithmetic what only those claims can show.
//
// This is a program of its own. If the package itself called `solve`, as a proved.stet would, the
// claims would be proved only for the transfers that it passed, and no longer for every transfer.
import fixpoint {
  Edge, Graph, Lattice, Options, arrival, is_exact, is_solution, solve, steps_to_climb,
}

// With no more nodes or edges than this, the steps that `solve` may need can be counted in a Size.
const large = 100_000_000

// The facts are the numbers from 0 up, so most Ints aren't facts.
fn larger(a: Int, b: Int) -> Int { max(a, b) }
fn is_at_most(a: Int, b: Int) -> Bool { a <= b }
fn counts() -> Lattice<Int> { Lattice { bottom: 0, join: larger, is_at_most } }

// This overflows on the largest Int.
fn add_one(_edge: Edge, count: Int) -> Int { count + 1 }

spec fn rises_along_edges(depths: [Int], graph: Graph) -> Bool {
  depths.size == graph.node_count
    and (every depth in depths { depth >= 0 })
    and every edge in graph.edges { depths[edge.from] < depths[edge.to] }
}

// The length of the longest path that leads to each node.
pub fn depths(graph: Graph, options: Options) -> List<Int> {
  claim if succeeds { rises_along_edges(result, graph) }
  claim every other: List<Int> {
    if succeeds and rises_along_edges(other, graph) {
      every node, depth in result { depth <= other[node] }
    }
  }

  prove counts().is_lawful()
  prove every edge in graph.edges, count: Int {
    if arrival(add_one, edge, count) is some(next) { next == count + 1 }
  } by {
    unfold arrival(add_one, edge, count)
  }

  prove every edge in graph.edges, count: Int {
    if count < Int.max_value() { arrival(add_one, edge, count) == count + 1 }
  } by {
    unfold arrival(add_one, edge, count)
  }

  prove is_exact(graph, counts(), add_one)
  prove every other: List<Int> {
    if rises_along_edges(other, graph) { is_solution(other, graph, counts(), [], add_one) }
  }

  solve(graph, counts(), [], add_one, options).facts
}

pub data TooDeep {}

fn add_one_or_fail(_edge: Edge, count: Int) -> Int fails TooDeep {
  if count >= 99 { fail TooDeep {} }
  count + 1
}

// The same, with a transfer that can fail.
pub fn shallow_depths(graph: Graph) -> List<Int> {
  claim if succeeds { rises_along_edges(result, graph) }

  solve(graph, counts(), [], add_one_or_fail).facts
}

fn add_one_up_to_nine(_edge: Edge, count: Int) -> Int { min(count, 8) + 1 }
fn to_largest(_before: Int, _after: Int) -> Int { Int.max_value() }
fn take_new(_before: Int, after: Int) -> Int { after }

// Bounds a counter that starts at node 0, and that each edge adds one to, as far as 9. The claims
// hold with or without tightening, and whether a guess at node 0 is generous or too small.
pub fn bounds(graph: Graph, first: Size, is_tightened: Bool, guess: Size?) -> List<Int> {
  // Tightening and guesses may need more steps, so those fit in a Size for smaller graphs.
  spec largest = if is_tightened or guess is not none { 100_000 } else { large }

  claim if succeeds {
    result.size == graph.node_count
      and result[0] >= first
      and every edge in graph.edges { result[edge.to] >= min(result[edge.from] + 1, 9) }
  }

  claim if 0 < graph.node_count <= largest and graph.edges.size <= largest { succeeds }
  claim never panics
  claim terminates

  lattice = Lattice { ..counts(), widen: to_largest, narrow: take_new }
  prove lattice.stops_within(lattice.bottom, 1)

  options = Options { max_tightening_rounds: if is_tightened { 3 } else { 0 } }
  guesses: List<(Int, Int)> = if guess is some(count) { [(0, count)] } else { [] }
  solve(graph, lattice, [(0, first)], add_one_up_to_nine, options, guesses).facts
}

fn either(a: Bool, b: Bool) -> Bool { a or b }
fn implies(a: Bool, b: Bool) -> Bool { not a or b }
fn unchanged(_edge: Edge, is_reached: Bool) -> Bool { is_reached }

// Whether node 0 is marked, and no edge leads from a marked node to an unmarked one.
spec fn encloses(is_marked: [Bool], graph: Graph) -> Bool {
  is_marked.size == graph.node_count
    and is_marked.first() == true
    and every edge in graph.edges { not is_marked[edge.from] or is_marked[edge.to] }
}

// Which nodes can be reached from node 0. This needs no widening, since a Bool can only rise once.
pub fn reachable(graph: Graph) -> List<Bool> {
  claim if succeeds { encloses(result, graph) }
  claim every other: List<Bool> {
    if succeeds and encloses(other, graph) {
      every node, is_reached in result { not is_reached or other[node] }
    }
  }

  claim if 0 < graph.node_count <= large and graph.edges.size <= large { succeeds }
  claim never panics
  claim terminates

  lattice = Lattice { bottom: false, join: either, is_at_most: implies }
  prove lattice.stops_within(lattice.bottom, 1)
  prove every edge in graph.edges, is_reached: Bool {
    arrival(unchanged, edge, is_reached) == is_reached
  } by {
    unfold arrival(unchanged, edge, is_reached)
  }

  prove is_exact(graph, lattice, unchanged)
  prove every other: List<Bool> {
    if encloses(other, graph) { is_solution(other, graph, lattice, [(0, true)], unchanged) }
  }

  solve(graph, lattice, [(0, true)], unchanged).facts
}

fn bit_union(a: u64, b: u64) -> u64 { a | b }
fn is_bit_subset(a: u64, b: u64) -> Bool { (a & ~b) == 0 }
fn pass_on(_edge: Edge, tags: u64) -> u64 { tags }

// The tags that reach each node from node 0, with a bit for each. A Set wouldn't do, since `join`
// has to return on every pair of facts, and the union of two huge Sets doesn't fit in one.
pub fn spread(graph: Graph, tags: u64) -> List<u64> {
  claim if succeeds {
    result.size == graph.node_count
      and is_bit_subset(tags, result[0])
      and every edge in graph.edges { is_bit_subset(result[edge.from], result[edge.to]) }
  }

  lattice = Lattice<u64> { bottom: 0, join: bit_union, is_at_most: is_bit_subset }

  prove lattice.is_lawful()

  solve(graph, lattice, [(0, tags)], pass_on).facts
}

data WrongAnswer {}

fn main() {
  diamond = Graph.new(4, [(0, 1), (0, 2), (1, 2), (2, 3)])
  if depths(diamond, Options {}) != [0, 1, 2, 3] { fail WrongAnswer {} }
  if shallow_depths(diamond) != [0, 1, 2, 3] { fail WrongAnswer {} }

  counter = Graph.new(2, [(0, 1), (1, 1)])
  if bounds(counter, 3, is_tightened: false, guess: none) != [3, 9] { fail WrongAnswer {} }
  if bounds(counter, 3, is_tightened: true, guess: none) != [3, 9] { fail WrongAnswer {} }
  if bounds(Graph.new(1, [(0, 0)]), 3, is_tightened: true, guess: 5) != [9] { fail WrongAnswer {} }

  if spread(diamond, 5) != [5, 5, 5, 5] { fail WrongAnswer {} }
  if reachable(Graph.new(3, [(0, 1), (1, 0), (2, 0)])) != [true, true, false] {
    fail WrongAnswer {}
  }
}
