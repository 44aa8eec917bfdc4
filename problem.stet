// What solving works on, apart from the facts that it changes and the transfer, which may be a
// closure and so can't be kept in a record.
//
// A node's *floor* is the fact that it begins with, and that it may never fall below. That's the
// join of its starts, and in a loop that's solved afresh, also of what enters the loop there. The
// floors are passed beside a Problem, since a solve that only climbs would otherwise need a copy.

part of fixpoint

// The user's whole graph, or one loop of it that's being solved afresh.
type Problem<Fact: Owned + Copy> {
  graph: read Graph,
  // Each of the graph's edges as the user knows it, since a loop's own graph numbers its nodes and
  // edges anew. For the whole graph, these are just its edges.
  originals: [Edge],
  order: read Order,
  lattice: read Lattice<Fact>,
  guesses: read Guesses<Fact>,
  // The limit on narrowing's passes.
  passes: Size,
} where order.nodes.size == graph.node_count and originals.size == graph.edges.size

// The floor of each node in the user's graph.
fn starting_facts<Fact: Owned + Copy>(
  graph: Graph,
  lattice: Lattice<Fact>,
  starts: [(Int, Fact)],
) -> List<Fact> {
  require every start in starts { 0 <= start.0 < graph.node_count }
  claim result.size == graph.node_count
  claim if lattice.is_lawful() and every start in starts { lattice.is_fact(start.1) } {
    covers_starts(result, lattice, starts) and has_only_starts(result, lattice, starts)
  }

  var facts = List.filled(graph.node_count, lattice.bottom)
  for (node, fact) in starts { facts[node] = lattice.join(facts[node], fact) }

  facts
}
