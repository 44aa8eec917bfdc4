// Why a loop's fresh facts can replace its old ones. Lists of those are in the loop's own order.

part of fixpoint

// Whether `entered` covers the floors, and what enters the loop, at as many nodes as it has facts.
spec fn covers_entries<Fact: Owned + Copy, E>(
  entered: [Fact],
  head: Size,
  facts: [Fact],
  floors: [Fact],
  problem: Problem<Fact>,
  transfer: fn(Edge, Fact) -> Fact fails E,
) -> Bool {
  require head < problem.graph.node_count
  require facts.size == problem.graph.node_count and floors.size == problem.graph.node_count

  Problem { graph, order, lattice, .. } = problem
  start = order.position(head)
  lattice.are_facts(entered)
    and (every node in 0..graph.node_count {
      if start <= order.position(node) < start + entered.size {
        lattice.is_under(floors[node], entered[order.position(node) - start])
      }
    })
    and every edge in graph.edges {
      if start <= order.position(edge.to) < start + entered.size
          and not order.holds(head, edge.from) {
        problem.arrival(transfer, edge, facts[edge.from]) is some(arriving)
          and lattice.is_under(arriving, entered[order.position(edge.to) - start])
      }
    }
}

// Whether no edge between a loop's nodes has anything to add to `fresh`.
spec fn is_loop_settled<Fact: Owned + Copy, E>(
  fresh: [Fact],
  head: Size,
  problem: Problem<Fact>,
  transfer: fn(Edge, Fact) -> Fact fails E,
) -> Bool {
  require head < problem.graph.node_count

  Problem { graph, order, lattice, .. } = problem
  start = order.position(head)
  fresh.size == order.loop_size(head) and every edge in graph.edges {
    if order.holds(head, edge.from) and order.holds(head, edge.to) {
      problem.arrival(transfer, edge, fresh[order.position(edge.from) - start]) is some(arriving)
        and lattice.is_under(arriving, fresh[order.position(edge.to) - start])
    }
  }
}

// Facts that have settled in a loop's own graph have settled in that loop of the whole graph.
proof fn settling_a_loop<Fact: Owned + Copy, E>(
  head: Size,
  fresh: [Fact],
  inside: LoopGraph,
  inner: Problem<Fact>,
  problem: Problem<Fact>,
  transfer: fn(Edge, Fact) -> Fact fails E,
) {
  require problem.originals == problem.graph.edges
  require problem.order.is_loop_graph(head, problem.graph, inside)
  require identical(inner.graph, inside.graph), inner.originals == inside.originals
  require identical(inner.lattice, problem.lattice), inner.is_settled(fresh, transfer)
  claim is_loop_settled(fresh, head, problem, transfer)
}

// Whether `after` is `before`, with `fresh` in place of the facts from `head` on in the order.
spec fn is_spliced<Fact: Owned + Copy>(
  after: [Fact],
  before: [Fact],
  fresh: [Fact],
  order: Order,
  head: Size,
) -> Bool {
  require head < order.nodes.size and before.size == order.nodes.size

  start = order.position(head)
  after.size == before.size and every node in 0..before.size {
    if start <= order.position(node) < start + fresh.size {
      identical(after[node], fresh[order.position(node) - start])
    } else {
      identical(after[node], before[node])
    }
  }
}

// No edge into the loop has anything to add to its fresh facts. If the transfer is monotone, nor
// does an edge out of it, since its source has only fallen.
proof fn replacing_a_loop<Fact: Owned + Copy, E>(
  head: Size,
  before: [Fact],
  after: [Fact],
  entered: [Fact],
  fresh: [Fact],
  floors: [Fact],
  problem: Problem<Fact>,
  transfer: fn(Edge, Fact) -> Fact fails E,
) {
  require head < problem.graph.node_count
  require problem.lattice.is_lawful(),
    before.size == problem.graph.node_count,
    problem.lattice.covers(before, floors)
  require covers_entries(entered, head, before, floors, problem, transfer)
  require problem.lattice.covers(fresh, entered), is_loop_settled(fresh, head, problem, transfer)
  require is_spliced(after, before, fresh, problem.order, head)
  require every node in 0..before.size {
    if problem.order.holds(head, node) { problem.lattice.is_at_most(after[node], before[node]) }
  }

  claim problem.is_between(floors, after, before)
  claim if problem.is_monotone(transfer) and problem.is_closed(before, transfer) {
    problem.is_closed(after, transfer)
  }

  prove problem.is_between(floors, after, before)
  prove every edge in problem.graph.edges {
    if problem.order.holds(head, edge.to) {
      problem.arrival(transfer, edge, after[edge.from]) is some(arriving)
        and problem.lattice.is_under(arriving, after[edge.to])
    }
  }
}
