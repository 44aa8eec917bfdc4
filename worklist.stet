// The nodes whose facts have yet to be pushed on, handed out as Bourdoncle's recursive strategy
// would reach them: a loop goes round until it settles, and only then does the sweep move past it.

import ./order { Order }

// A node is due once the sweep has got as far as the position `after`.
type Turn { after: Int, position: Size, node: Size }

// Where several loops end at one node, that node goes first, and then their heads from the inside
// out.
fn is_sooner(a: Turn, b: Turn) -> Bool {
  a.after < b.after or (a.after == b.after and a.position > b.position)
}

pub type Worklist { turns: Heap<Turn>, is_waiting: List<Bool> }

// Begins with every node, since a transfer may make something out of the bottom fact.
pub fn Worklist.new(order: Order) -> Worklist {
  var worklist = Worklist { turns: Heap(), is_waiting: List.filled(order.nodes.size, false) }
  for node in order.nodes { worklist.add(order, node, is_repeat: false) }
  worklist
}

// Adds a node, unless it's waiting already. `is_repeat` says that it's a head whose new fact came
// round its own loop, so that it waits for the rest of that loop.
pub fn Worklist.add(edit self, order: Order, node: Size, is_repeat: Bool) {
  if @is_waiting[node] { return }
  position = order.position(node)
  after = if is_repeat { position + order.loop_size(node) - 1 } else { position }
  @turns.push(Turn { after, position, node }, is_sooner)
  @is_waiting[node] = true
}

pub fn Worklist.pop(edit self) -> Size? {
  turn = try @turns.pop(is_sooner)
  @is_waiting[turn.node] = false
  turn.node
}
