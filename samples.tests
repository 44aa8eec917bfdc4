// Graphs for the other tests to run on.

import random
import ./digraph { Graph }

// The graph on `count` nodes that has an edge for each bit that's set in `mask`.
pub fn graph_from_bits(count: Size, mask: Int) -> Graph {
  var pairs = List<(Int, Int)>()
  for bit in 0..count * count {
    if (mask >> bit) % 2 == 1 { pairs.push((bit / count, bit % count)) }
  }

  Graph.new(count, pairs)
}

// A graph of 1 to `max_nodes` nodes, which may be anything from scattered to tangled.
pub fn random_graph(edit rng: random.Rng, max_nodes: Size) -> Graph {
  count = 1 + rng.below(max_nodes)
  var pairs = List<(Int, Int)>()
  for _ in 0..rng.below(3 * count + 1) { pairs.push((rng.below(count), rng.below(count))) }
  Graph.new(count, pairs)
}

// Nodes in a row, with edges both ways between neighbors, so that each loop holds the next.
pub fn two_way_chain(count: Size) -> Graph {
  var pairs = List<(Int, Int)>()
  for node in 1..count { pairs.extend([(node - 1, node), (node, node - 1)]) }
  Graph.new(count, pairs)
}
