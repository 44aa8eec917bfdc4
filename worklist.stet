// The nodes whose facts have yet to be pushed on, handed out as Bourdoncle's recursive strategy
// would reach them: a loop goes round until it settles, and only then does the sweep move past it.

must not panic

import ./order { Order }

// A node is due once the sweep has got as far as the position `after`.
type Turn { after: Int, position: Size, node: Size }

// Where several loops end at one node, that node goes first, and then their heads from the inside
// out.
fn is_sooner(a: Turn, b: Turn) -> Bool {
  a.after < b.after or (a.after == b.after and a.position > b.position)
}

pub type Worklist { turns: Heap<Turn>, pub readonly is_waiting: List<Bool> }
  claim every turn in @turns.items() { turn.node < @is_waiting.size }
  // No node is forgotten.
  claim every node, is_waiting in @is_waiting {
    if is_waiting {
      any turn in @turns.items() { turn.node == node }
    }
  }

// Begins with every node, since a transfer may make something out of the bottom fact.
pub fn Worklist.new(order: Order, node_count: Size) -> Worklist {
  require order.nodes.size == node_count
  claim result.is_waiting.size == node_count
    and every is_waiting in result.is_waiting { is_waiting }

  var worklist = Worklist { turns: Heap(), is_waiting: List.filled(node_count, false) }
  for node in 0..node_count { worklist.add(order, node, is_repeat: false) }
  worklist
}

// Adds a node, unless it's waiting already. `is_repeat` says that it's a head whose new fact came
// round its own loop, so that it waits for the rest of that loop.
pub fn Worklist.add(edit self, order: Order, node: Size, is_repeat: Bool) {
  require node < @is_waiting.size and node < order.nodes.size
  claim @is_waiting == (old @is_waiting).with_item_at(node, true)

  if @is_waiting[node] { return }
  position = order.position(node)
  after = if is_repeat { position + order.loop_size(node) - 1 } else { position }
  @turns.push(Turn { after, position, node }, is_sooner)
  @is_waiting[node] = true
}

pub fn Worklist.pop(edit self) -> Size? {
  claim if result is some(node) {
    node < @is_waiting.size and @is_waiting == (old @is_waiting).with_item_at(node, false)
  } else {
    @is_waiting == old @is_waiting and not @is_waiting.has(true)
  }

  turn = try @turns.pop(is_sooner)
  @is_waiting[turn.node] = false
  turn.node
}
