// Finds a graph's nested loops, and their heads, as Bourdoncle's algorithm does.
//
// Bourdoncle finds a strongly connected component, takes out its head, and searches the rest again.
// Each of those searches retraces the first, so a head's loop is just the nodes below it in the
// first search's tree that can reach it without leaving that subtree. Here the loops are collected
// in that one search, innermost first (as in Ramalingam's "Identifying loops in almost linear
// time"). Searching again at each level would take quadratic time on a tangled graph.

import ./digraph { Edge, Graph }

pub data Nesting {
  // The nodes, in the order that the search left them. A head comes after the rest of its loop.
  postorder: List<Size>,
  // For each node, the head of the innermost loop that holds it, other than the one that it heads.
  parent: List<Size?>,
  // For each head, the number of nodes in its loop, counting itself. It's 0 for other nodes.
  loop_size: List<Size>,
}

// A node that the search has entered and not yet left.
type Frame {
  node: Size,
  edges_done: Size = 0,
  // The edges for which this is the lowest node in the tree that has both ends at or below it.
  spanned: List<Size> = [],
}

type Stage = unseen | on_path(Size) | left

type Search {
  // The search keeps its own stack, since a path may be as long as the graph.
  path: List<Frame> = [],
  stages: List<Stage>,
  // A union-find forest, in which a node that has been left leads to its lowest ancestor on the
  // path.
  left_into: List<Size>,
  // Another, whose roots stand for the outermost loops that have been found so far.
  merged_into: List<Size>,
  // For each of those roots, the sources of the known edges that lead into its loop, or to itself.
  sources: List<List<Size>>,
  nesting: Nesting,
}

// Searches from each of `entries` in turn, and then from any node that's left, lowest first.
pub fn find_loops(graph: Graph, entries: [Size]) -> Nesting {
  count = graph.node_count
  var search = Search {
    stages: List.filled(count, Stage.unseen),
    left_into: List<Size>.filled_by(count, node => node),
    merged_into: List<Size>.filled_by(count, node => node),
    sources: List.filled(count, List<Size>()),
    nesting: Nesting {
      postorder: [],
      parent: List<Size?>.filled(count, none),
      loop_size: List<Size>.filled(count, 0),
    },
  }

  for entry in entries { search.explore(graph, entry) }
  for node in 0..count { search.explore(graph, node) }
  search.nesting
}

fn Search.explore(edit self, graph: Graph, root: Size) {
  if @stages[root] is :unseen { @enter(root) }
  while edit @path.last() is some(frame) {
    if graph.edges_from(frame.node).get(frame.edges_done) is some(index) {
      frame.edges_done += 1
      @follow(graph.edges[index])
    } else {
      @leave(graph)
    }
  }
}

fn Search.enter(edit self, node: Size) {
  @stages[node] = :on_path(@path.size)
  @path.push(Frame { node })
}

// Leaves an edge with the lowest node that spans it, since no loop below that can hold both ends.
fn Search.follow(edit self, edge: Edge) {
  ancestor = find_root(edit @left_into, edge.to)
  match @stages[ancestor] {
    :unseen => {
      @path[@path.size - 1].spanned.push(edge.index)
      @enter(edge.to)
    }
    :on_path(depth) => @path[depth].spanned.push(edge.index)
    :left => {}  // The edge leads into an earlier root's tree, so it's in no loop.
  }
}

fn Search.leave(edit self, graph: Graph) {
  frame = @path.pop() else panic("a node is entered before it's left")
  @stages[frame.node] = :left
  if @path.last() is some(above) { @left_into[frame.node] = above.node }

  var back_sources = List<Size>()
  for index in frame.spanned {
    edge = graph.edges[index]
    if edge.to == frame.node {
      back_sources.push(edge.from)
    } else {
      root = find_root(edit @merged_into, edge.to)
      @sources[root].push(edge.from)
    }
  }

  if not back_sources.is_empty() { @collect_loop(frame.node, back_sources) }
  @nesting.postorder.push(frame.node)
}

// Walks backward from the edges that return to `head`, taking in each inner loop as a whole.
fn Search.collect_loop(edit self, head: Size, take back_sources: List<Size>) {
  var pending = back_sources, size = 1
  while pending.pop() is some(source) {
    member = find_root(edit @merged_into, source)
    if member == head { continue }
    @merged_into[member] = head
    @nesting.parent[member] = head
    size += max(@nesting.loop_size[member], 1)
    pending.append(replace(edit @sources[member], []))
  }

  @nesting.loop_size[head] = size
}

// Follows a union-find forest's links to a node that links to itself, halving the path on the way.
fn find_root(edit links: List<Size>, node: Size) -> Size {
  var at = node
  while links[at] != at {
    links[at] = links[links[at]]
    at = links[at]
  }

  at
}
