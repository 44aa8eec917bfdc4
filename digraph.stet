// A directed graph whose nodes are numbered from 0, and whose edges can be followed either way.

// `index` is the edge's position in the list that its graph was built from.
pub data Edge { from: Size, to: Size, index: Size }

// A number that was given as a node, and isn't one of the graph's.
pub data UnknownNode { node: Int }

UnknownNode is Shown {
  fn text(self) -> Text { "the graph has no node {@node}" }
}

pub type Graph {
  pub readonly node_count: Size,
  pub readonly edges: List<Edge>,
  outgoing: List<List<Size>>,
  incoming: List<List<Size>>,
}

// Builds a graph from (from, to) pairs. Self-loops and parallel edges are kept.
pub fn Graph.new(node_count: Size, pairs: [(Int, Int)]) -> Graph fails UnknownNode {
  var edges = List<Edge>()
  for index, (from, to) in pairs {
    if not 0 <= from < node_count { fail UnknownNode { node: from } }
    if not 0 <= to < node_count { fail UnknownNode { node: to } }
    edges.push(Edge { from, to, index })
  }

  outgoing = group_by_node(node_count, edges.map(edge => edge.from))
  incoming = group_by_node(node_count, edges.map(edge => edge.to))
  Graph { node_count, edges, outgoing, incoming }
}

// For each node, the positions at which it appears in `ends`.
fn group_by_node(node_count: Size, ends: [Size]) -> List<List<Size>> {
  var groups = List.filled(node_count, List<Size>())
  for index, node in ends { groups[node].push(index) }
  groups
}

// The graph with every edge turned round, for facts that flow backward. Edges keep their indexes.
pub fn Graph.reversed(self) -> Graph {
  Graph {
    node_count: @node_count,
    edges: @edges.map(edge => Edge { from: edge.to, to: edge.from, index: edge.index }),
    outgoing: @incoming,
    incoming: @outgoing,
  }
}

// The indexes of the edges that leave a node, in the order that they were given.
pub fn Graph.edges_from(self, node: Size) -> [Size] {
  require node < @node_count

  @outgoing[node]
}

// The indexes of the edges that lead to a node, in the order that they were given.
pub fn Graph.edges_to(self, node: Size) -> [Size] {
  require node < @node_count

  @incoming[node]
}
