// Finds a graph's nested loops, and their heads, as Bourdoncle's algorithm does.
//
// Bourdoncle finds a strongly connected component, takes out its head, and searches the rest again.
// Each of those searches retraces the first, so a head's loop is just the nodes below it in the
// first search's tree that can reach it without leaving that subtree. Here the loops are collected
// in that one search, innermost first (as in Ramalingam's "Identifying loops in almost linear
// time"). Searching again at each level would take quadratic time on a tangled graph.

import ./digraph { Edge, Graph }
import ./nesting { Nesting }

// A node that the search has entered and not yet left.
type Frame {
  node: Size,
  edges_done: Size = 0,
  // The sources of the edges that lead back to this node, from itself or from below it.
  back_sources: List<Size> = [],
  // How many nodes had been left when this was entered. Those left since then are below it.
  first: ProofOnly<Size>,
}

type Stage = unseen | on_path(Size) | left

type Search {
  // The search keeps its own stack, since a path may be as long as the graph.
  path: List<Frame> = [],
  stages: List<Stage>,
  // For each node, the sources of the edges that were found to lead to it, or into its loop, while
  // no other loop held it. Edges that lead back to the path are kept there instead.
  sources: List<List<Size>>,
  // Nodes are added to this as they're left.
  nesting: Nesting,
}
  claim @sources.size == @stages.size and @nesting.parent.size == @stages.size
  // The stages agree with the path, and with the nodes that have been left.
  claim every depth, frame in @path {
    frame.node < @stages.size
      and @stages[frame.node] == :on_path(depth)
      and frame.first <= @nesting.postorder.size
  }
  claim every node, stage in @stages {
    (stage is :left) == @nesting.has(node)
      and if stage is :on_path(depth) {
        depth < @path.size and @path[depth].node == node
      } else {
        true
      }
  }
  claim every lower in 0..@path.size, upper in 0..lower { @path[upper].first <= @path[lower].first }
  // An edge that leads back to a node comes from that node, or from below it.
  claim every depth, frame in @path, source in frame.back_sources {
    source < @stages.size and match @stages[source] {
      :unseen => false
      :on_path(lower) => lower >= depth
      :left => @nesting.ranks[source] >= frame.first
    }
  }
  // Any other edge's source comes later in the postorder, and joins the loop that its target joins.
  claim every node, entering in @sources, source in entering {
    source < @stages.size and is_left_later(source, node, @stages, @path, @nesting.ranks)
  }
  claim every node, entering in @sources, source in entering {
    if source < @stages.size and @nesting.parent[node] is some(head) {
      @nesting.holds[head][source]
    }
  }

// Whether `source` is left after `node`, and no later than anything on the path above that node.
spec fn is_left_later(
  source: Size,
  node: Size,
  stages: [Stage],
  path: [Frame],
  ranks: [Size],
) -> Bool {
  source < stages.size
    and node < stages.size
    and ranks.size == stages.size
    and match (stages[source], stages[node]) {
      (:on_path(upper), :on_path(lower)) => lower == upper + 1
      (:on_path(depth), :left) => every lower in depth + 1..path.size {
        ranks[node] < path[lower].first
      }
      (:left, :left) => ranks[node] < ranks[source]
      else => false
    }
}

// Whether an edge is waiting for the head that it leads back to, or is in that head's loop, or is
// among the `sources` of its target or of a loop that holds that.
spec fn Search.has_filed(self, edge: Edge) -> Bool {
  if edge.from >= @stages.size or edge.to >= @stages.size { return false }
  (@stages[edge.to] is :on_path(depth) and @path[depth].back_sources.has(edge.from))
    or (@nesting.loop_size[edge.to] > 0 and @nesting.holds[edge.to][edge.from])
    or any outer in 0..@stages.size {
      @nesting.holds[outer][edge.to] and @sources[outer].has(edge.from)
    }
}

// Whether it has filed each edge of the nodes that it has left, and those that are done on the
// path.
spec fn Search.is_up_to_date(self, graph: Graph) -> Bool {
  @stages.size == graph.node_count
    and (every edge in graph.edges {
      if @stages[edge.from] is :left { @has_filed(edge) }
    })
    and every frame in @path {
      frame.edges_done <= graph.edges_from(frame.node).size and every done in 0..frame.edges_done {
        @has_filed(graph.edges[graph.edges_from(frame.node)[done]])
      }
    }
}

// How many edges the last node on the path has yet to follow.
spec fn Search.edges_left(self, graph: Graph) -> Int {
  frame = @path.last() else return 0
  if frame.node < graph.node_count {
    graph.edges_from(frame.node).size - frame.edges_done
  } else {
    0
  }
}

// Searches from each of `entries` in turn, and then from any node that's left, lowest first.
pub fn find_loops(graph: Graph, entries: [Size]) -> Nesting {
  proved require every entry in entries { entry < graph.node_count }
  claim result.parent.size == graph.node_count and result.postorder.size == graph.node_count
  claim every edge in graph.edges { result.allows(edge.from, edge.to) }
  claim never panics
  claim terminates

  count = graph.node_count
  var search = Search {
    stages: List.filled(count, Stage.unseen),
    sources: List.filled(count, List<Size>()),
    nesting: Nesting.new(count),
  }

  for entry in entries {
    // Each search from a root runs to its end, with every edge that it met filed.
    invariant search.path.is_empty() and search.is_up_to_date(graph)

    search.explore(graph, entry)
  }

  for node in 0..count {
    invariant search.path.is_empty() and search.is_up_to_date(graph)
    invariant every earlier in 0..node { search.stages[earlier] is :left }

    search.explore(graph, node)
  }

  prove every rank in search.nesting.ranks { rank < count }
  search.nesting
}

fn Search.explore(edit self, graph: Graph, root: Size) {
  proved require @path.is_empty() and @is_up_to_date(graph) and root < graph.node_count
  claim @path.is_empty() and @is_up_to_date(graph) and @stages[root] is :left
  claim every node, stage in old @stages {
    if stage is :left { @stages[node] is :left }
  }

  claim never panics
  claim terminates

  if @stages[root] is :unseen { @enter(root) }
  while @path.last() is some(frame) {
    invariant @is_up_to_date(graph) and @stages[root] is not :unseen
    invariant every node, stage in old @stages {
      if stage is :left { @stages[node] is :left }
    }

    decreases (@stages.count(stage => stage is :unseen), @path.size, @edges_left(graph))

    if graph.edges_from(frame.node).get(frame.edges_done) is some(index) {
      @follow(graph.edges[index])
    } else {
      @leave()
    }
  }
}

fn Search.enter(edit self, node: Size) {
  proved require node < @stages.size and @stages[node] is :unseen
  claim @stages == (old @stages).with_item_at(node, :on_path(old @path.size))
  claim @path.size == old @path.size + 1 and @path[..old @path.size] == old @path
  claim @path[old @path.size].node == node and @path[old @path.size].edges_done == 0
  claim every edge: Edge {
    if (old self).has_filed(edge) { @has_filed(edge) }
  }

  @stages[node] = :on_path(@path.size)
  @path.push(Frame { node, first: proof_only(@nesting.postorder.size) })
}

// Follows the next edge of the last node on the path.
fn Search.follow(edit self, edge: Edge) {
  proved require @path.last() is some(frame) and frame.node == edge.from and edge.to < @stages.size
  claim @has_filed(edge)
  claim every other: Edge {
    if (old self).has_filed(other) { @has_filed(other) }
  }

  claim every depth, before in old @path {
    depth < @path.size
      and @path[depth].node == before.node
      and @path[depth].edges_done
        == before.edges_done + if depth == old @path.size - 1 { 1 } else { 0 }
  }

  claim if (old @stages)[edge.to] is :unseen {
    @stages == (old @stages).with_item_at(edge.to, :on_path(old @path.size))
      and @path.size == old @path.size + 1
      and @path[old @path.size].edges_done == 0
  } else {
    @stages == old @stages and @path.size == old @path.size
  }

  @path[@path.size - 1].edges_done += 1
  if @stages[edge.to] is :on_path(depth) { return @path[depth].back_sources.push(edge.from) }
  if @stages[edge.to] is :unseen { @enter(edge.to) }

  // No loop that's found from here on can hold the edge's target without also holding its source.
  outer = @nesting.find_outermost(edge.to)
  @sources[outer].push(edge.from)
}

fn Search.leave(edit self) {
  proved require not @path.is_empty()
  claim @path == (old @path)[..old @path.size - 1]
  claim @stages == (old @stages).with_item_at((old @path)[old @path.size - 1].node, :left)
  claim every edge: Edge {
    if (old self).has_filed(edge) { @has_filed(edge) }
  }

  Frame { node, back_sources, first, .. } = @path.pop() else never
  @stages[node] = :left
  @nesting.add(node, back_sources, @sources, first)
}
