// Nodes in disjoint sets, each of which is known by one of its nodes, its root.

// How many links lay between each node and its root, before any path was halved.
spec data Depths { links: List<Int> }

pub type UnionFind {
  // Each node links to another in its set that's nearer to the root, which links to itself.
  links: List<Size>,
  pub readonly roots: ProofOnly<List<Size>>,
  depths: ProofOnly<Depths>,
}
  claim @roots.size == @links.size and @depths.links.size == @links.size
  claim every node, link in @links {
    link < @links.size
      and @roots[link] == @roots[node]
      and @depths.links[node] >= 0
      and (link == node) == (@roots[node] == node)
      and (link == node or @depths.links[link] < @depths.links[node])
  }
  claim every root in @roots { root < @roots.size and @roots[root] == root }

// Puts each node in a set of its own.
pub fn UnionFind.new(count: Size) -> UnionFind {
  claim result.roots.size == count and every node, root in result.roots { root == node }

  links = List<Size>.filled_by(count, node => node)
  UnionFind {
    roots: proof_only(links),
    depths: proof_only(Depths { links: links.map(_ => 0) }),
    links,
  }
}

// Follows the links to a node's root, halving the path on the way.
pub fn UnionFind.find_root(edit self, node: Size) -> Size {
  proved require node < @roots.size
  claim @roots == old @roots and result == @roots[node]
  claim never panics
  claim terminates

  var at = node
  while @links[at] != at {
    invariant at < @links.size and @roots[at] == @roots[node]
    decreases @depths.links[at]

    @links[at] = @links[@links[at]]
    at = @links[at]
  }

  at
}

// Moves all of one root's set into another's.
pub fn UnionFind.merge(edit self, root: Size, into: Size) {
  proved require root < @roots.size and @roots[root] == root
  proved require into < @roots.size and @roots[into] == into and into != root
  claim @roots.size == old @roots.size
  claim every node, before in old @roots {
    @roots[node] == if before == root { into } else { before }
  }

  @links[root] = into
  @depths = proof_only(
    Depths {
      links: range_list(0, @links.size).map(
        node => @depths.links[node] + if @roots[node] == root { @depths.links[into] + 1 } else { 0 }
      ),
    }
  )
  @roots = proof_only(@roots.map(before => if before == root { into } else { before }))
}
