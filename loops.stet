// Cuts one loop out of a graph, so that it can be solved by itself. Its nodes are numbered by their
// places in the loop, so that its head is 0. The work goes by the loop and the edges that enter it.

part of order

// The nodes of the loop that a node heads, in order.
internal fn Order.loop_nodes(self, head: Size) -> [Size] {
  require head < @nodes.size

  @nodes[@position(head)..@position(head) + @loop_size(head)]
}

// Whether a node is in the loop that `head` heads, at any depth.
internal fn Order.holds(self, head: Size, node: Size) -> Bool {
  require head < @nodes.size and node < @nodes.size

  @position(head) <= @position(node) < @position(head) + @loop_size(head)
}

// The loop's nodes, and the edges between them in the order that they were given.
internal fn Order.loop_graph(self, head: Size, graph: Graph) -> Graph {
  require head < @nodes.size and @nodes.size == graph.node_count

  // The edges are found from their targets, since any number may leave the loop.
  var inside = List<Edge>()
  for node in @loop_nodes(head) {
    for index in graph.edges_to(node) {
      edge = graph.edges[index]
      if @holds(head, edge.from) { inside.push(edge) }
    }
  }

  inside.sort_by_int(edge => edge.index)

  var edges = List<Edge>()
  start = @position(head)
  for index, edge in inside {
    edges.push(Edge { from: @position(edge.from) - start, to: @position(edge.to) - start, index })
  }

  Graph.of_edges(@loop_size(head), edges, originals: inside)
}

// The order of that graph, which has the same heads as this one has there.
internal fn Order.loop_order(self, head: Size) -> Order {
  require head < @nodes.size

  places = List<Size>.filled_by(@loop_size(head), place => place)
  Order {
    nodes: places,
    positions: places,
    loop_sizes: @loop_nodes(head).map(node => @loop_size(node)),
  }
}
