// Cuts one loop out of a graph, so that it can be solved by itself. Its nodes are numbered by their
// places in the loop, so that its head is 0. The work goes by the loop and the edges that enter it.

part of order

// One loop as a graph of its own. For each of that graph's edges, `originals` has the edge of the
// whole graph that it stands for.
internal data LoopGraph { graph: Graph, originals: List<Edge> }

// The nodes of the loop that a node heads, in order.
internal fn Order.loop_nodes(self, head: Size) -> [Size] {
  require head < @nodes.size
  claim result.all(node => node < @nodes.size)
  claim result.size == @loop_size(head)
  claim every place, node in result { @position(node) == @position(head) + place }

  claim every node in 0..@nodes.size {
    if @holds(head, node) { result[@position(node) - @position(head)] == node }
  }

  @nodes[@position(head)..@position(head) + @loop_size(head)]
}

// Whether a node is in the loop that `head` heads, at any depth.
internal fn Order.holds(self, head: Size, node: Size) -> Bool {
  require head < @nodes.size and node < @nodes.size

  @position(head) <= @position(node) < @position(head) + @loop_size(head)
}

// Whether both ends of an edge are nodes in that loop.
fn Order.holds_edge(self, head: Size, edge: Edge) -> Bool {
  require head < @nodes.size

  edge.from < @nodes.size
    and edge.to < @nodes.size
    and @holds(head, edge.from)
    and @holds(head, edge.to)
}

// Whether `inside` has just the edges between a loop's nodes, with each end numbered by its place.
internal spec fn Order.is_loop_graph(self, head: Size, graph: Graph, inside: LoopGraph) -> Bool {
  head < @nodes.size
    and @nodes.size == graph.node_count
    and inside.graph.node_count == @loop_size(head)
    and inside.originals.size == inside.graph.edges.size
    and (every index, original in inside.originals {
      graph.edges.has(original)
        and @position(original.from) == @position(head) + inside.graph.edges[index].from
        and @position(original.to) == @position(head) + inside.graph.edges[index].to
    })
    and every edge in graph.edges {
      if @holds(head, edge.from) and @holds(head, edge.to) { inside.originals.has(edge) }
    }
}

// The loop's nodes, and the edges between them in the order that they were given.
//
// Some claims and invariants here repeat a longer one in a short form, which is all that a user's
// proofs can use. See "Proofs in a user's project" in DEVELOPING.md, and check by slow/added.sh.
internal fn Order.loop_graph(self, head: Size, graph: Graph) -> LoopGraph {
  require head < @nodes.size and @nodes.size == graph.node_count

  // These two are short forms of the third, for the `where` on a Problem.
  claim result.graph.node_count == @loop_size(head)
  claim result.originals.size == result.graph.edges.size
  claim @is_loop_graph(head, graph, result) and result.graph.edges.size <= graph.edges.size

  start = @position(head)

  // The edges are found from their targets, since any number may leave the loop.
  var inside = List<Edge>()
  for place, node in @loop_nodes(head) {
    // This is the short form that shows a user's proofs that the edges' ends are in the loop.
    invariant inside.all(edge => @holds_edge(head, edge))
    invariant inside.size <= edges_entering(graph, self, start + place)

    invariant every edge in graph.edges {
      if @holds(head, edge.from) and start <= @position(edge.to) < start + place {
        inside.has(edge)
      }
    }

    proof passing_a_node(graph, self, node, 0)
    spec before = inside
    entering = graph.edges_to(node)
    for done, index in entering {
      // The inner loop changes `inside`, so it has to keep that short form too.
      invariant inside.all(edge => @holds_edge(head, edge))
      invariant inside.size <= before.size + done
      invariant every edge in before { inside.has(edge) }
      invariant every edge in inside { graph.edges.has(edge) }

      invariant every i in entering[..done] {
        if @holds(head, graph.edges[i].from) { inside.has(graph.edges[i]) }
      }

      edge = graph.edges[index]
      if @holds(head, edge.from) { inside.push(edge) }
    }
  }

  inside.sort_by_int(edge => edge.index)

  var edges = List<Edge>()
  for index, edge in inside {
    invariant edges.size == index and every done, local in edges {
      @position(inside[done].from) == start + local.from
        and @position(inside[done].to) == start + local.to
    }

    edges.push(Edge { from: @position(edge.from) - start, to: @position(edge.to) - start, index })
  }

  LoopGraph { graph: Graph.of_edges(@loop_size(head), edges), originals: inside }
}

// The order of that graph, which has the same heads as this one has there.
internal fn Order.loop_order(self, head: Size) -> Order {
  require head < @nodes.size
  claim result.nodes.size == @loop_size(head)

  places = List<Size>.filled_by(@loop_size(head), place => place)
  Order {
    nodes: places,
    positions: places,
    loop_sizes: @loop_nodes(head).map(node => @loop_size(node)),
  }
}
