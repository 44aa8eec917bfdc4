test "self-loops and parallel edges are kept, in order" {
  graph = Graph.new(3, [(0, 1), (1, 1), (0, 1), (2, 0)])
  expect graph.edges[3] == Edge { from: 2, to: 0, index: 3 }
  expect graph.edges_from(0) == [0, 2] and graph.edges_from(1) == [1]
  expect graph.edges_to(1) == [0, 1, 2] and graph.edges_to(2).is_empty()
}

test "an edge has to join two of the graph's nodes" {
  expect Graph.new(2, [(0, 1), (1, 2)]) fails UnknownNode { node: 2 }
  expect Graph.new(2, [(-1, 0)]) fails UnknownNode { node: -1 }
  expect Graph.new(0, [(0, 0)]) fails UnknownNode { node: 0 }
  expect "{UnknownNode { node: 2 }}" == "the graph has no node 2"
}

test "Graph.new names the first node in its pairs that isn't in the graph" {
  expect Graph.new(2, [(0, 1), (5, 7), (9, 0)]) fails UnknownNode { node: 5 }
  expect "{UnknownNode { node: 5 }}" == "the graph has no node 5"
}

type Node = Int where 0 <= it < 4

test "reversing a graph is the same as giving its pairs backward" (pairs: List<(Node, Node)>) {
  forward = Graph.new(4, pairs.map(((from, to)) => (Int(from), Int(to))))
  backward = Graph.new(4, pairs.map(((from, to)) => (Int(to), Int(from))))
  expect forward.reversed() == backward
}
