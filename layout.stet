// What's true of an order while it's laid out. The nodes from the rank `first` on have been placed.

part of order

// Whether what's free in each loop, and outside them all, is just enough for the members to come.
spec fn has_room(
  nesting: Nesting,
  first: Size,
  positions: [Size],
  next_inside: [Size],
  next_outside: Int,
) -> Bool {
  count = nesting.parent.size
  first <= nesting.shares.size
    and positions.size == count
    and next_inside.size == count
    and next_outside + room_for(nesting.shares[..first], none) == count
    and next_outside <= count
    and every node in 0..count {
      if nesting.ranks[node] >= first {
        end = positions[node] + nesting.width(node)
        positions[node] < next_inside[node] <= end <= next_outside
          and next_inside[node] + room_for(nesting.shares[..first], node) == end
      }
    }
}

// Whether any two nodes' loops are apart, unless one is in the part of the other that's filled.
spec fn is_bracketed(
  nesting: Nesting,
  first: Size,
  positions: [Size],
  next_inside: [Size],
) -> Bool {
  count = nesting.parent.size
  positions.size == count and next_inside.size == count and every a in 0..count, b in 0..count {
    if nesting.ranks[a] >= first
        and nesting.ranks[b] >= first
        and a != b
        and positions[a] <= positions[b] {
      positions[a] + nesting.width(a) <= positions[b]
        or (positions[a] < positions[b] and positions[b] + nesting.width(b) <= next_inside[a])
    }
  }
}

// Whether each node is within the run of every head that holds it.
spec fn keeps_loops_together(nesting: Nesting, first: Size, positions: [Size]) -> Bool {
  count = nesting.parent.size
  positions.size == count and every head in 0..count, node in 0..count {
    if nesting.ranks[node] >= first and nesting.holds[head][node] {
      nesting.ranks[head] >= first
        and positions[head] <= positions[node]
        and positions[node] + nesting.width(node) <= positions[head] + nesting.width(head)
    }
  }
}

// Whether each node follows all that comes later in the postorder, in the loop that it's a member
// of.
spec fn is_in_reverse_postorder(nesting: Nesting, first: Size, positions: [Size]) -> Bool {
  count = nesting.parent.size
  positions.size == count and every node in 0..count, later in 0..count {
    if first <= nesting.ranks[node] < nesting.ranks[later] and nesting.shares_loop(node, later) {
      positions[later] < positions[node]
    }
  }
}
