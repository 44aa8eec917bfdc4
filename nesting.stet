// A graph's nested loops, which are built up from the inside out.

import ./union_find { UnionFind }

pub type Nesting {
  // The nodes that have been added, in that order. A head comes after the rest of its loop.
  pub readonly postorder: List<Size>,
  // For each node, the head of the innermost loop that holds it, other than the one that it heads.
  pub readonly parent: List<Size?>,
  // For each head, the number of nodes in its loop, counting itself. It's 0 for other nodes.
  pub readonly loop_size: List<Size>,
  // The roots are the nodes that have no parent, and each stands for all that's in its loop.
  outermost: UnionFind,
  // Where each node is in `postorder`. For one that hasn't been added, it's the number of nodes.
  pub readonly ranks: ProofOnly<List<Size>>,
  // `holds[head][node]` says that the node is that head, or is in its loop at any depth.
  pub readonly holds: ProofOnly<List<List<Bool>>>,
  // What each node of `postorder` takes up, and in whose loop.
  pub readonly shares: ProofOnly<List<Share>>,
}
  claim @loop_size.size == @parent.size
    and @outermost.roots.size == @parent.size
    and @ranks.size == @parent.size
    and @holds.size == @parent.size
    and @shares.size == @postorder.size
    and every row in @holds { row.size == @parent.size }
  // No node is added twice.
  claim every rank, node in @postorder { node < @ranks.size and @ranks[node] == rank }
  claim every node, rank in @ranks {
    if rank < @postorder.size {
      @postorder[rank] == node
    } else {
      rank == @ranks.size and @loop_size[node] == 0
    }
  }
  claim @postorder.size + @ranks.count_of(@ranks.size) == @ranks.size
  // The loops form a forest.
  claim every node, parent in @parent {
    if parent is some(head) {
      head < @ranks.size and @ranks[node] < @ranks[head] < @postorder.size
    }
  }
  claim every node, root in @outermost.roots {
    (root == node) == (@parent[node] is none)
      and (root == node or @ranks[node] < @ranks[root] < @postorder.size)
      and @holds[root][node]
  }
  claim every head in 0..@parent.size { @holds[head][head] }
  claim every head in 0..@parent.size, node in 0..@parent.size {
    if @holds[head][node] {
      node == head or (@parent[node] is some(inner) and @holds[head][inner])
    }
  }
  // A loop is just large enough for its members.
  claim every rank, node in @postorder {
    @shares[rank].parent == @parent[node] and @shares[rank].width == max(@loop_size[node], 1)
  }
  claim every head, size in @loop_size { room_for(@shares, head) == max(size, 1) - 1 }
  claim room_for(@shares, none) == @postorder.size

pub spec data Share { parent: Size?, width: Int } where width >= 1

// How many nodes are in the members of a head's loop, or with none, in those of no loop.
pub spec fn room_for(shares: [Share], parent: Size?) -> Int {
  shares.sum(share => if share.parent == parent { share.width } else { 0 })
}

pub spec fn Nesting.has(self, node: Size) -> Bool {
  node < @ranks.size and @ranks[node] < @postorder.size
}

// How many places a node takes up in an order, along with any loop that it heads.
pub spec fn Nesting.width(self, node: Size) -> Int { max(@loop_size.get(node) else 0, 1) }

// Whether `other` is somewhere in the loop that `node` is a member of, if there is one.
pub spec fn Nesting.shares_loop(self, node: Size, other: Size) -> Bool {
  require node < @parent.size and other < @parent.size

  head = @parent[node] else return true
  @holds[head][other]
}

// Whether an edge leads back to the head of a loop that it's in, or else will lead forward once
// each loop's members are put in reverse postorder.
pub spec fn Nesting.allows(self, from: Size, to: Size) -> Bool {
  from < @parent.size
    and to < @parent.size
    and ((@loop_size[to] > 0 and @holds[to][from]) or any outer in 0..@parent.size {
      @holds[outer][to] and @ranks[outer] < @ranks[from] and @shares_loop(outer, from)
    })
}

// Whether nothing has been taken out of a loop since `before`, or put in any but `head`'s.
pub spec fn Nesting.extends(self, before: Nesting, head: Size) -> Bool {
  @parent.size == before.parent.size
    and (every node in 0..@parent.size {
      (@parent[node] == before.parent[node]
          or (before.parent[node] is none and @parent[node] == head))
        and @loop_size[node] >= before.loop_size[node]
    })
    and every outer in 0..@parent.size, node in 0..@parent.size {
      if before.holds[outer][node] { @holds[outer][node] }
    }
}

pub fn Nesting.new(count: Size) -> Nesting {
  claim result.parent.size == count and result.postorder.is_empty()

  Nesting {
    postorder: [],
    parent: List<Size?>.filled(count, none),
    loop_size: List<Size>.filled(count, 0),
    outermost: UnionFind.new(count),
    ranks: proof_only(range_list(0, count).map(_ => count)),
    holds: proof_only(
      range_list(0, count).map(head => range_list(0, count).map(node => node == head))
    ),
    shares: proof_only([]),
  }
}

// The head of the outermost loop that holds a node, or else that node.
pub fn Nesting.find_outermost(edit self, node: Size) -> Size {
  proved require node < @parent.size
  claim @postorder == old @postorder and @parent == old @parent and @loop_size == old @loop_size
  claim @ranks == old @ranks and @holds == old @holds
  claim result < @parent.size and @parent[result] is none and @holds[result][node]
  claim result == node or @ranks[node] < @ranks[result] < @postorder.size

  @outermost.find_root(node)
}

// Adds a node that's in no loop yet.
fn Nesting.push(edit self, node: Size, is_head: Bool) {
  proved require node < @parent.size and not @has(node)
  claim @postorder == old @postorder + [node]
  claim @ranks == (old @ranks).with_item_at(node, old @postorder.size)
  claim @parent == old @parent and @holds == old @holds
  claim @loop_size == (old @loop_size).with_item_at(node, if is_head { 1 } else { 0 })

  @ranks = proof_only(@ranks.with_item_at(node, @postorder.size))
  @shares = proof_only(@shares + [Share { parent: none, width: 1 }])
  @postorder.push(node)
  if is_head { @loop_size[node] = 1 }
}

// Puts a member, with all of its own loop, in that of the head that was added last.
fn Nesting.absorb(edit self, member: Size, head: Size) {
  proved require @postorder.last() == head and @loop_size[head] > 0
  proved require @has(member) and member != head and @parent[member] is none
  claim @postorder == old @postorder and @ranks == old @ranks
  claim @parent == (old @parent).with_item_at(member, head)
  claim @extends(old self, head)
  claim every node in 0..@parent.size {
    if (old @holds)[member][node] { @holds[head][node] }
  }

  spec moved =
    @shares.with_item_at(@ranks[member], Share { parent: head, width: max(@loop_size[member], 1) })
  prove room_for(moved, none) >= @loop_size[head]
  @outermost.merge(member, head)
  @parent[member] = head
  @loop_size[head] += max(@loop_size[member], 1)
  @shares =
    proof_only(moved.with_item_at(@ranks[head], Share { parent: none, width: @loop_size[head] }))
  @holds = proof_only(
    @holds.with_item_at(
      head,
      range_list(0, @parent.size).map(node => @holds[head][node] or @holds[member][node]),
    )
  )
}

// Adds a node, which heads a loop if any edges lead back to it. That loop is found by walking
// backward from those edges' sources, taking in each inner loop as a whole. `sources` has, for each
// node, the sources of the other edges that lead to it or into its loop.
//
// The walk has to stay among the nodes that were added from the rank `first` on.
pub fn Nesting.add(
  edit self,
  head: Size,
  take back_sources: List<Size>,
  sources: [List<Size>],
  first: ProofOnly<Size>,
) {
  proved require head < @parent.size and not @has(head) and sources.size == @parent.size
  proved require first <= @postorder.size
  proved require every entering in sources, source in entering { source < @parent.size }
  proved require every source in back_sources {
    source == head or (@has(source) and @ranks[source] >= first)
  }

  proved require every node, entering in sources, source in entering {
    if @has(node) and @ranks[node] >= first {
      source == head or (@has(source) and @ranks[source] >= first)
    }
  }

  claim @postorder == old @postorder + [head]
  claim @ranks == (old @ranks).with_item_at(head, old @postorder.size)
  claim @extends(old self, head)
  claim every source in back_sources { @holds[head][source] and @loop_size[head] > 0 }
  claim every node, entering in sources, source in entering {
    if @parent[node] == head { @holds[head][source] }
  }

  claim never panics
  claim terminates

  @push(head, is_head: not back_sources.is_empty())
  spec pushed = self
  spec returning = back_sources
  var pending = back_sources
  while pending.pop() is some(source) {
    invariant @postorder == pushed.postorder and @ranks == pushed.ranks and @extends(pushed, head)
    invariant every waiting in pending {
      @has(waiting) and @ranks[waiting] >= first and @loop_size[head] > 0
    }

    invariant every back in returning { @holds[head][back] or pending.has(back) }
    invariant every node, entering in sources, from in entering {
      if @parent[node] == head { @holds[head][from] or pending.has(from) }
    }

    decreases (@parent.count(parent => parent is none), pending.size)

    member = @find_outermost(source)
    if member == head { continue }
    @absorb(member, head)
    pending.extend(sources[member])
  }
}
