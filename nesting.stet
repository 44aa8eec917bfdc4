// Finds a graph's nested loops, and their heads, as Bourdoncle's algorithm does.
//
// Bourdoncle finds a strongly connected component, takes out its head, and searches the rest again.
// Each of those searches retraces the first, so a head's loop is just the nodes below it in the
// first search's tree that can reach it without leaving that subtree. Here the loops are collected
// in that one search, innermost first (as in Ramalingam's "Identifying loops in almost linear
// time"). Searching again at each level would take quadratic time on a tangled graph.

import ./digraph { Edge, Graph }
import ./union_find { UnionFind }

pub data Nesting {
  // The nodes, in the order that the search left them. A head comes after the rest of its loop.
  postorder: List<Size>,
  // For each node, the head of the innermost loop that holds it, other than the one that it heads.
  parent: List<Size?>,
  // For each head, the number of nodes in its loop, counting itself. It's 0 for other nodes.
  loop_size: List<Size>,
}

// A node that the search has entered and not yet left.
type Frame {
  node: Size,
  edges_done: Size = 0,
  // The sources of the edges that lead back to this node, from itself or from below it.
  back_sources: List<Size> = [],
}

type Stage = unseen | on_path(Size) | left

type Search {
  // The search keeps its own stack, since a path may be as long as the graph.
  path: List<Frame> = [],
  stages: List<Stage>,
  // The roots of these sets stand for the outermost loops that have been found so far.
  outermost: UnionFind,
  // For each of those roots, the sources of the known edges that lead into its loop, or to itself.
  sources: List<List<Size>>,
  nesting: Nesting,
}

// Searches from each of `entries` in turn, and then from any node that's left, lowest first.
pub fn find_loops(graph: Graph, entries: [Size]) -> Nesting {
  count = graph.node_count
  var search = Search {
    stages: List.filled(count, Stage.unseen),
    outermost: UnionFind.new(count),
    sources: List.filled(count, List<Size>()),
    nesting: Nesting {
      postorder: [],
      parent: List<Size?>.filled(count, none),
      loop_size: List<Size>.filled(count, 0),
    },
  }

  for entry in entries { search.explore(graph, entry) }
  for node in 0..count { search.explore(graph, node) }
  search.nesting
}

fn Search.explore(edit self, graph: Graph, root: Size) {
  if @stages[root] is :unseen { @enter(root) }
  while edit @path.last() is some(frame) {
    if graph.edges_from(frame.node).get(frame.edges_done) is some(index) {
      frame.edges_done += 1
      @follow(graph.edges[index])
    } else {
      @leave()
    }
  }
}

fn Search.enter(edit self, node: Size) {
  @stages[node] = :on_path(@path.size)
  @path.push(Frame { node })
}

// No loop that's found from here on can hold the edge's target without also holding its source.
fn Search.follow(edit self, edge: Edge) {
  if @stages[edge.to] is :on_path(depth) { return @path[depth].back_sources.push(edge.from) }
  root = @outermost.find_root(edge.to)
  @sources[root].push(edge.from)
  if @stages[edge.to] is :unseen { @enter(edge.to) }
}

fn Search.leave(edit self) {
  Frame { node, back_sources, .. } = @path.pop() else panic("a node is entered before it's left")
  @stages[node] = :left
  if not back_sources.is_empty() { @collect_loop(node, back_sources) }
  @nesting.postorder.push(node)
}

// Walks backward from the edges that return to `head`, taking in each inner loop as a whole.
fn Search.collect_loop(edit self, head: Size, take back_sources: List<Size>) {
  var pending = back_sources, size = 1
  while pending.pop() is some(source) {
    member = @outermost.find_root(source)
    if member == head { continue }
    @outermost.merge(member, head)
    @nesting.parent[member] = head
    size += max(@nesting.loop_size[member], 1)
    pending.append(replace(edit @sources[member], []))
  }

  @nesting.loop_size[head] = size
}
