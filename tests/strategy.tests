// The order in which the solver visits nodes, as a transfer function sees it.

import fixpoint { Edge, Graph, Lattice, Order }
import random
import ../samples { random_graph }
import ./counts { counts }
import ./helpers { solve_recording }

// Counts up by one along each edge, as far as that edge's limit.
fn count_up(limits: [Int], edge: Edge, count: Int) -> Int { min(count + 1, limits[edge.index]) }

fn edges_followed(graph: Graph, limits: [Int], entries: [Int] = []) -> List<Edge> {
  starts = entries.map(node => (node, 0))
  solve_recording(graph, counts(), starts, (edge, count) => count_up(limits, edge, count)).1
}

test "an inner loop settles before the outer one goes on, and that before what follows it" {
  // The order is 0 (1 (2) 3) 4 5.
  graph = Graph.new(6, [(0, 1), (1, 2), (2, 2), (2, 3), (3, 1), (3, 4), (4, 5)])
  sources = edges_followed(graph, [9, 9, 4, 9, 3, 9, 9]).map(edge => edge.from)
  expect sources == [0, 1, 2, 2, 2, 2, 2, 2, 3, 3, 1, 4]
}

test "without cycles, each edge is followed once" {
  graph = Graph.new(4, [(3, 2), (3, 1), (1, 2), (2, 0), (1, 0)])
  expect edges_followed(graph, [9, 9, 9, 9, 9]).size == 5
}

// Bourdoncle's recursive strategy, passing over each node that hasn't changed since its last visit.
type Recursive {
  limits: List<Int>,
  facts: List<Int>,
  is_new: List<Bool>,
  followed: List<Edge> = [],
  widen: (fn(Int, Int) -> Int)? = none,
  guesses: List<(Int, Int)> = [],
}

// What a head's count becomes when a larger one comes round its loop.
fn Recursive.raised(self, head: Size, arriving: Int) -> Int {
  widen = @widen else return arriving
  guess = @guesses.filter(guess => guess.0 == head).map(guess => guess.1).max()
  if guess is some(count) and count >= arriving { count } else { widen(@facts[head], arriving) }
}

fn Recursive.visit(edit self, graph: Graph, order: Order, node: Size) {
  if not replace(edit @is_new[node], false) { return }
  for edge in graph.edges.filter(edge => edge.from == node) {
    @followed.push(edge)
    arriving = count_up(@limits, edge, @facts[node])
    if arriving > @facts[edge.to] {
      @facts[edge.to] = if order.leads_back(edge) { @raised(edge.to, arriving) } else { arriving }
      @is_new[edge.to] = true
    }
  }
}

fn Recursive.settle(edit self, graph: Graph, order: Order, nodes: [Size]) {
  var at = 0
  while nodes.get(at) is some(node) {
    size = max(order.loop_size(node), 1)
    loop {
      @visit(graph, order, node)
      @settle(graph, order, nodes[at + 1..at + size])
      if not @is_new[node] { break }
    }

    at += size
  }
}

test "edges are followed in the order of the recursive strategy" (seed: u64) {
  var rng = random.new(seed)
  for _ in 0..20 {
    graph = random_graph(edit rng, 20)
    limits = graph.edges.map(_ => Int(rng.below(12)))
    count = graph.node_count
    var model = Recursive { limits, facts: List.filled(count, 0), is_new: List.filled(count, true) }
    entries = List.filled_by(rng.below(4), _ => Int(rng.below(count)))
    order = Order.new(graph, entries)
    model.settle(graph, order, order.nodes)
    expect edges_followed(graph, limits, entries) == model.followed
  }
}

fn overshoot(_before: Int, after: Int) -> Int { after + 3 }

test "with guesses, edges follow the recursive strategy, and each head takes its own" (seed: u64) {
  var rng = random.new(seed)
  for _ in 0..20 {
    graph = random_graph(edit rng, 20)
    limits = graph.edges.map(_ => Int(rng.below(24)))
    count = graph.node_count
    guesses = List.filled_by(rng.below(2 * count), _ => (Int(rng.below(count)), Int(rng.below(24))))
    var model = Recursive {
      limits,
      facts: List.filled(count, 0),
      is_new: List.filled(count, true),
      widen: overshoot,
      guesses,
    }

    entries = List.filled_by(rng.below(4), _ => Int(rng.below(count)))
    order = Order.new(graph, entries)
    model.settle(graph, order, order.nodes)

    (solution, followed) = solve_recording(
      graph,
      Lattice { ..counts(), widen: overshoot },
      entries.map(node => (node, 0)),
      (edge, fact) => count_up(limits, edge, fact),
      guesses: guesses,
    )

    expect followed == model.followed and solution.facts == model.facts
  }
}
