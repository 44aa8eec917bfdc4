// Counts a graph's edges by where their ends come in an order, for the bounds on steps.

part of order

// How many edges leave the nodes that come before a position in the order.
internal spec fn edges_leaving(graph: Graph, order: Order, before: Int) -> Int {
  require order.nodes.size == graph.node_count
  claim 0 <= result <= graph.edges.size

  graph.edges.count(edge => order.position(edge.from) < before)
}

// How many edges lead to them.
internal spec fn edges_entering(graph: Graph, order: Order, before: Int) -> Int {
  require order.nodes.size == graph.node_count
  claim 0 <= result <= graph.edges.size

  graph.edges.count(edge => order.position(edge.to) < before)
}

// Moving past a node in the order adds just its own edges to each count. And no fewer edges leave
// the nodes before it than leave those before an earlier position, `reached`.
internal proof fn passing_a_node(graph: Graph, order: Order, node: Size, reached: Int) {
  require order.nodes.size == graph.node_count, node < graph.node_count

  spec position = order.position(node)
  claim edges_leaving(graph, order, position + 1)
    == edges_leaving(graph, order, position) + graph.edges_from(node).size
  claim edges_entering(graph, order, position + 1)
    == edges_entering(graph, order, position) + graph.edges_to(node).size
  claim if reached <= position {
    edges_leaving(graph, order, reached) <= edges_leaving(graph, order, position)
  }
}

// How many edges lead to some nodes, counting again for a node that's listed again.
internal spec fn edges_to_each(graph: Graph, nodes: [Size]) -> Int {
  claim result >= 0

  nodes.sum(node => graph.edges.count(edge => edge.to == node))
}
