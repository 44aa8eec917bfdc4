import random
import ./samples { graph_from_bits, random_graph, two_way_chain }

fn shown(count: Size, pairs: [(Int, Int)], entries: [Int] = []) -> Text {
  "{Order.new(Graph.new(count, pairs), entries)}"
}

test "the example in Bourdoncle's paper gets the order that he gives" {
  pairs = [(1, 2), (2, 3), (2, 8), (3, 4), (4, 5), (4, 7), (5, 6), (6, 5), (6, 7), (7, 3), (7, 8)]
  expect shown(9, pairs) == "1 2 (3 4 (5 6) 7) 8 0"
}

test "a graph may be empty, or have self-loops, or be in pieces" {
  expect shown(0, []) == ""
  expect shown(1, [(0, 0), (0, 0)]) == "(0)"
  expect shown(4, [(0, 1), (1, 0), (2, 3), (3, 2)]) == "(2 3) (0 1)"
}

test "a loop's head is where the entries first lead into it" {
  ring = [(0, 1), (1, 2), (2, 0)]
  expect shown(3, ring) == "(0 1 2)"
  expect shown(3, ring, [2, 1]) == "(2 0 1)"
  expect shown(3, ring, [3]) fails UnknownNode { node: 3 }
  expect shown(3, ring, [-1]) fails UnknownNode { node: -1 }
}

test "loops may nest deeper than a call stack could" {
  order = Order.new(two_way_chain(100_000))
  expect order.loop_size(0) == 100_000 and order.loop_size(99_998) == 2
  expect not order.is_head(99_999)
}

test "a loop that's cut out keeps its inner loops, and its edges in the order given" {
  // The order is 0 (4 (2) 3) 1.
  graph = Graph.new(5, [(0, 4), (3, 4), (2, 3), (4, 2), (2, 2), (0, 3), (3, 1)])
  order = Order.new(graph)
  expect order.loop_nodes(4) == [4, 2, 3] and "{order.loop_order(4)}" == "(0 (1) 2)"

  inside = order.loop_graph(4, graph)
  expect inside.graph.edges.map(edge => (edge.from, edge.to)) == [(2, 0), (1, 2), (0, 1), (1, 1)]
  expect inside.originals == graph.edges[1..5]
}

test "a loop that's cut out is ordered as it would be by itself" (seed: u64) {
  var rng = random.new(seed)
  graph = random_graph(edit rng, 40)
  order = Order.new(graph)
  for head in order.nodes.filter(node => order.is_head(node)) {
    nodes = order.loop_nodes(head)
    inside = order.loop_graph(head, graph)
    originals = graph.edges.filter(edge => nodes.has(edge.from) and nodes.has(edge.to))
    expect inside.originals == originals
    expect inside.graph.edges.map(edge => (nodes[edge.from], nodes[edge.to]))
      == originals.map(edge => (edge.from, edge.to))
    expect order.loop_order(head) == Order.new(inside.graph)
  }
}

// Figure 4 of "Efficient chaotic iteration strategies with widenings" (Bourdoncle, 1993).
type Paper {
  successors: List<List<Int>>,
  numbers: List<Int>,
  stack: List<Int> = [],
  count: Int = 0,
}

fn Paper.visit(edit self, vertex: Int, edit partition: List<Text>) -> Int {
  @stack.push(vertex)
  @count += 1
  @numbers[vertex] = @count
  var head = @count, is_loop = false
  for next in copy @successors[vertex] {
    lowest = if @numbers[next] == 0 { @visit(next, edit partition) } else { @numbers[next] }
    if lowest <= head {
      head = lowest
      is_loop = true
    }
  }

  if head == @numbers[vertex] {
    @numbers[vertex] = Int.max_value()
    while @stack.pop() is some(element) and element != vertex { @numbers[element] = 0 }
    partition.insert(0, if is_loop { @component(vertex) } else { "{vertex}" })
  }

  head
}

fn Paper.component(edit self, vertex: Int) -> Text {
  var partition = List<Text>()
  for next in copy @successors[vertex] {
    if @numbers[next] == 0 { _ = @visit(next, edit partition) }
  }

  partition.insert(0, "{vertex}")
  "({partition.join(" ")})"
}

fn order_by_the_paper(graph: Graph, entries: [Int]) -> Text {
  count = graph.node_count
  var paper = Paper { successors: List.filled(count, List<Int>()), numbers: List.filled(count, 0) }
  for edge in graph.edges { paper.successors[edge.from].push(edge.to) }

  var partition = List<Text>()
  for root in entries + List.filled_by(count, node => node) {
    if paper.numbers[root] == 0 { _ = paper.visit(root, edit partition) }
  }

  partition.join(" ")
}

// The definition of a weak topological order, which doesn't depend on how one is found.
fn is_weakly_topological(order: Order, graph: Graph) -> Bool {
  order.nodes.sorted() == List<Size>.filled_by(graph.node_count, node => node)
    and order.nodes.all(node => order.nodes[order.position(node)] == node)
    and graph.edges.all(edge => {
      distance = order.position(edge.from) - order.position(edge.to)
      distance < order.loop_size(edge.to)
    })
}

test "every graph of four nodes is ordered as Bourdoncle's paper orders it" {
  set_time_limit(120s)
  for mask in 0..1 << 16 {
    graph = graph_from_bits(4, mask)
    expect "{Order.new(graph)}" == order_by_the_paper(graph, [])
  }
}

test "larger random graphs are ordered as Bourdoncle's paper orders them" (seed: u64) {
  var rng = random.new(seed)
  for _ in 0..20 {
    graph = random_graph(edit rng, 40)
    entries = List.filled_by(rng.below(3), _ => rng.below(graph.node_count))
    order = Order.new(graph, entries)
    expect "{order}" == order_by_the_paper(graph, entries)
    expect is_weakly_topological(order, graph)
  }
}
