// The nodes whose facts have yet to be pushed on, handed out as Bourdoncle's recursive strategy
// would reach them: a loop goes round until it settles, and only then does the sweep move past it.

must not panic

import ./order { Order }

// A node is due once the sweep has got as far as the position `after`. `may_go_back` says that the
// sweep may have to go back for it.
type Turn { after: Int, position: Size, node: Size, may_go_back: ProofOnly<Bool> }

// Where several loops end at one node, that node goes first, and then their heads from the inside
// out.
fn is_sooner(a: Turn, b: Turn) -> Bool {
  a.after < b.after or (a.after == b.after and a.position > b.position)
}

// How far the sweep has got, how many times it has gone back, and how many times it was told to.
pub spec data Sweep { reached: Int = 0, restarts: Int = 0, repeats: Int = 0 }

pub type Worklist {
  pub readonly order: read Order,
  turns: Heap<Turn>,
  pub readonly is_waiting: List<Bool>,
  pub readonly sweep: ProofOnly<Sweep>,
}
  claim @is_waiting.size == @order.nodes.size and 0 <= @sweep.reached <= @order.nodes.size
  claim is_heap(@turns.items(), is_sooner)
  // No node is forgotten, or has two turns.
  claim every node, is_waiting in @is_waiting {
    @turns.items().count(turn => turn.node == node) == if is_waiting { 1 } else { 0 }
  }
  // Any other turn is ahead of the sweep, so that only goes back when it's told to.
  claim every turn in @turns.items() {
    turn.node < @is_waiting.size
      and turn.position == @order.position(turn.node)
      and turn.after >= turn.position
      and (turn.may_go_back or (turn.after == turn.position and turn.position >= @sweep.reached))
  }
  claim 0 <= @sweep.restarts <= @sweep.repeats - @turns.items().count(turn => turn.may_go_back)

// Begins with every node, since a transfer may make something out of the bottom fact.
pub fn Worklist.new(order: Order) -> Worklist {
  claim result.is_waiting.size == order.nodes.size
  claim every is_waiting in result.is_waiting { is_waiting }
  claim identical(result.order, order) and result.sweep == Sweep {}

  var worklist = Worklist {
    order,
    turns: Heap(),
    is_waiting: List.filled(order.nodes.size, false),
    sweep: proof_only(Sweep {}),
  }

  for node in 0..order.nodes.size { worklist.add(node, is_repeat: false) }
  worklist
}

// Adds a node, unless it's waiting already. `is_repeat` says that it's a head whose new fact came
// round its own loop, so that it waits for the rest of that loop.
//
// This has no `proved require`. The guards here rest on the type's claims, so every project that
// uses the package would have to prove `climb` again for its own facts.
// See "Proofs in a user's project" in DEVELOPING.md, and check by slow/added.sh.
pub fn Worklist.add(edit self, node: Size, is_repeat: Bool) {
  spec may_go_back = is_repeat or (old @order).position(node) < old @sweep.reached

  require node < @is_waiting.size
  claim @is_waiting == (old @is_waiting).with_item_at(node, true)
  claim identical(@order, old @order)
  claim @sweep == Sweep { ..old @sweep, repeats: old @sweep.repeats + Int(may_go_back) }

  @sweep = proof_only(Sweep { ..@sweep, repeats: @sweep.repeats + Int(may_go_back) })
  if @is_waiting[node] { return }
  position = @order.position(node)
  after = if is_repeat { position + max(@order.loop_size(node), 1) - 1 } else { position }
  @turns.push(Turn { after, position, node, may_go_back: proof_only(may_go_back) }, is_sooner)
  @is_waiting[node] = true
}

pub fn Worklist.pop(edit self) -> Size? {
  claim if result is some(node) {
    node < @is_waiting.size
      and (old @is_waiting)[node]
      and @is_waiting == (old @is_waiting).with_item_at(node, false)
  } else {
    @is_waiting == old @is_waiting and not @is_waiting.has(true)
  }

  claim identical(@order, old @order) and @sweep.repeats == old @sweep.repeats
  claim if result is some(node) {
    @sweep.reached == @order.position(node) + 1
      and @sweep.restarts
        == old @sweep.restarts + if @sweep.reached > old @sweep.reached { 0 } else { 1 }
  } else {
    @sweep == old @sweep
  }

  turn = try @turns.pop(is_sooner)
  @is_waiting[turn.node] = false
  @sweep = proof_only(
    Sweep {
      ..@sweep,
      reached: turn.position + 1,
      restarts: @sweep.restarts + if turn.position >= @sweep.reached { 0 } else { 1 },
    }
  )
  turn.node
}
