// Tightening wins back what narrowing can't. A widened fact that has entered a loop goes on feeding
// itself there, even once what enters has fallen, so the loop has to be solved afresh.

part of fixpoint

// Lowers a solution for up to `options.max_tightening_rounds` rounds, and returns how many of them
// lowered a fact and were kept.
fn tighten<Fact: Owned + Copy, E>(
  edit facts: List<Fact>,
  edit budget: Budget,
  graph: Graph,
  order: Order,
  lattice: Lattice<Fact>,
  floors: [Fact],
  options: Options,
  transfer: fn(Edge, Fact) -> Fact fails E,
) -> Size fails Unfinished | E {
  require facts.size == graph.node_count and floors.size == graph.node_count
  require order.nodes.size == graph.node_count

  passes = options.max_narrowing_passes
  for kept in 0..options.max_tightening_rounds {
    var lower = copy facts
    go_round(edit lower, edit budget, graph, order, lattice, floors, passes, transfer)
    if is_each_at_most(lattice, facts, lower) { return kept }
    if not has_settled(lower, edit budget, graph, lattice, transfer) { return kept }
    facts = lower
  }

  options.max_tightening_rounds
}

// Goes through the order once, and never raises a fact. If the transfer isn't monotone, that can
// leave an edge with something to add.
fn go_round<Fact: Owned + Copy, E>(
  edit facts: List<Fact>,
  edit budget: Budget,
  graph: Graph,
  order: Order,
  lattice: Lattice<Fact>,
  floors: [Fact],
  passes: Size,
  transfer: fn(Edge, Fact) -> Fact fails E,
) fails Unfinished | E {
  require facts.size == graph.node_count and floors.size == graph.node_count
  require order.nodes.size == graph.node_count

  // The heads of the loops that the round is in, since those may nest deeper than a call stack
  // could.
  var heads = List<Size>()
  for position, node in order.nodes {
    if order.is_head(node) {
      lower_loop(node, edit facts, edit budget, graph, order, lattice, floors, passes, transfer)
      heads.push(node)
    } else {
      _ = lower_node(node, edit facts, edit budget, graph, order, lattice, floors, transfer)
    }

    // At the end of a loop, its head is narrowed by what the inside now gives it.
    while heads.last() is some(head)
        and order.position(head) + order.loop_size(head) == position + 1 {
      _ = lower_node(head, edit facts, edit budget, graph, order, lattice, floors, transfer)
      _ = heads.pop()
    }
  }
}

// Solves a loop afresh, and keeps its fresh facts if none is larger than the one that it replaces.
fn lower_loop<Fact: Owned + Copy, E>(
  head: Size,
  edit facts: List<Fact>,
  edit budget: Budget,
  graph: Graph,
  order: Order,
  lattice: Lattice<Fact>,
  floors: [Fact],
  passes: Size,
  transfer: fn(Edge, Fact) -> Fact fails E,
) fails Unfinished | E {
  require facts.size == graph.node_count and floors.size == graph.node_count
  require order.nodes.size == graph.node_count and head < graph.node_count

  nodes = order.loop_nodes(head)
  var entered = List<Fact>()
  for node in nodes {
    entering = graph.edges_to(node).filter(index => not order.holds(head, graph.edges[index].from))
    entered.push(gather(entering, floors[node], facts, edit budget, graph, lattice, transfer))
  }

  inside = order.loop_graph(head, graph)
  fresh = solved_afresh(
    entered,
    edit budget,
    inside,
    order.loop_order(head),
    lattice,
    passes,
    (edge, fact) => transfer(inside.original(edge.index), fact),
  )

  if every place, node in nodes { lattice.is_at_most(fresh[place], facts[node]) } {
    for place, fact in take fresh { facts[nodes[place]] = fact }
  }
}

// Climbs from `floors` and then narrows, as `solve` does from its starts.
fn solved_afresh<Fact: Owned + Copy, E>(
  floors: [Fact],
  edit budget: Budget,
  graph: Graph,
  order: Order,
  lattice: Lattice<Fact>,
  passes: Size,
  transfer: fn(Edge, Fact) -> Fact fails E,
) -> List<Fact> fails Unfinished | E {
  require floors.size == graph.node_count and order.nodes.size == graph.node_count

  var facts = copy floors
  climb(edit facts, edit budget, graph, order, lattice, transfer)
  narrowed(facts, edit budget, graph, order, lattice, floors, passes, transfer) else facts
}

fn is_each_at_most<Fact: Owned + Copy>(lattice: Lattice<Fact>, a: [Fact], b: [Fact]) -> Bool {
  require a.size == b.size

  every node, fact in a { lattice.is_at_most(fact, b[node]) }
}
