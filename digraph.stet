// A directed graph whose nodes are numbered from 0, and whose edges can be followed either way.

must not panic

import ./failures { UnknownNode }

// `index` is the edge's position in the list that its graph was built from.
pub data Edge { from: Size, to: Size, index: Size }

pub type Graph {
  pub readonly node_count: Size,
  pub readonly edges: List<Edge>,
  outgoing: List<List<Size>>,
  incoming: List<List<Size>>,
}
  where edges.all(edge => edge.from < node_count and edge.to < node_count),
    outgoing.all(group => group.all(index => index < edges.size)),
    incoming.all(group => group.all(index => index < edges.size))
  claim every index, edge in @edges { edge.index == index }
  claim @outgoing.size == @node_count and is_grouping(@outgoing, @edges.map(edge => edge.from))
  claim @incoming.size == @node_count and is_grouping(@incoming, @edges.map(edge => edge.to))

// Builds a graph from (from, to) pairs. Self-loops and parallel edges are kept.
pub fn Graph.new(node_count: Size, pairs: [(Int, Int)]) -> Graph fails UnknownNode {
  claim succeeds == every pair in pairs { 0 <= pair.0 < node_count and 0 <= pair.1 < node_count }
  claim if succeeds {
    result.node_count == node_count
      and result.edges.size == pairs.size
      and every index, edge in result.edges {
        edge.from == pairs[index].0 and edge.to == pairs[index].1
      }
  }

  var edges = List<Edge>()
  for index, (from, to) in pairs {
    if not 0 <= from < node_count { fail UnknownNode { node: from } }
    if not 0 <= to < node_count { fail UnknownNode { node: to } }
    edges.push(Edge { from, to, index })
  }

  Graph.of_edges(node_count, edges)
}

internal fn Graph.of_edges(node_count: Size, take edges: List<Edge>) -> Graph {
  proved require every index, edge in edges {
    edge.from < node_count and edge.to < node_count and edge.index == index
  }

  claim result.node_count == node_count and result.edges == edges

  outgoing = group_by_node(node_count, edges.map(edge => edge.from))
  incoming = group_by_node(node_count, edges.map(edge => edge.to))

  // allow(slow-guard): It's one more pass over the edges, and proves `solve`'s indexes.
  Graph { node_count, edges, outgoing, incoming }
}

// For each node, the positions at which it appears in `ends`.
fn group_by_node(node_count: Size, ends: [Size]) -> List<List<Size>> {
  proved require every node in ends { node < node_count }
  claim result.size == node_count and is_grouping(result, ends)

  var groups = List.filled(node_count, List<Size>())
  for index, node in ends { groups[node].push(index) }
  groups
}

// The graph with every edge turned round, for facts that flow backward. Edges keep their indexes.
pub fn Graph.reversed(self) -> Graph {
  claim result.node_count == @node_count and result.edges.size == @edges.size
  claim every index, edge in result.edges {
    edge.from == @edges[index].to and edge.to == @edges[index].from
  }

  Graph {
    node_count: @node_count,
    edges: @edges.map(edge => Edge { from: edge.to, to: edge.from, index: edge.index }),
    outgoing: @incoming,
    incoming: @outgoing,
  }
}

// The indexes of the edges that leave a node, in the order that they were given.
pub fn Graph.edges_from(self, node: Size) -> [Size] {
  require node < @node_count
  claim result.all(index => index < @edges.size)
  claim every index in result { @edges[index].from == node }
  claim result.size == @edges.count(edge => edge.from == node)
  claim every index, edge in @edges {
    if edge.from == node { result.has(index) }
  }

  @outgoing[node]
}

// The indexes of the edges that lead to a node, in the order that they were given.
pub fn Graph.edges_to(self, node: Size) -> [Size] {
  require node < @node_count
  claim result.all(index => index < @edges.size)
  claim every index in result { @edges[index].to == node }
  claim result.size == @edges.count(edge => edge.to == node)
  claim every index, edge in @edges {
    if edge.to == node { result.has(index) }
  }

  @incoming[node]
}

// Whether each node's group has just the positions at which that node appears in `ends`, once each.
spec fn is_grouping(groups: [List<Size>], ends: [Size]) -> Bool {
  (every index, node in ends { node < groups.size and groups[node].has(index) })
    and every node, group in groups {
      group.size == ends.count(end => end == node)
        and every index in group { index < ends.size and ends[index] == node }
    }
}
