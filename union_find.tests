type Node = Int where 0 <= it < 8

test "each node's root is the one that its set was last merged into" (merges: List<(Node, Node)>) {
  var sets = UnionFind.new(8), model = List<Size>.filled_by(8, node => node)
  for (a, b) in merges {
    root = sets.find_root(a)
    into = sets.find_root(b)
    expect root == model[a] and into == model[b]
    if root == into { continue }
    sets.merge(root, into)
    model = model.map(before => if before == root { into } else { before })
  }
}
