// Tightening on random graphs, compared with a plain, recursive version of its rules.

import fixpoint { Edge, Graph, Lattice, Options, Order, solve }
import random
import ../samples { random_graph }
import ./bit_sets { bit_sets, is_bit_subset, random_tables }
import ./model { covers, is_solution }
import ./ranges { range }
import ./routines { Routine, State, narrowed, random_action }

type Model<Fact: Owned + Copy> {
  graph: Graph,
  order: Order,
  lattice: Lattice<Fact>,
  starts: List<(Int, Fact)>,
  guesses: List<(Int, Fact)>,
  passes: Size,
  facts: List<Fact>,
}

// The join of a node's starts and what its edges give it, leaving out those from `ignored`.
fn Model.given(self, node: Size, ignored: [Size], transfer: fn(Edge, Fact) -> Fact) -> Fact {
  var joined = @lattice.bottom
  for (start, fact) in @starts {
    if start == node { joined = @lattice.join(joined, fact) }
  }

  for edge in @graph.edges.filter(edge => edge.to == node and not ignored.has(edge.from)) {
    joined = @lattice.join(joined, transfer(edge, @facts[edge.from]))
  }

  joined
}

// Solves the whole graph, with none of its edges but the loop's own. The search begins at the head.
fn Model.solve_afresh(edit self, nodes: [Size], transfer: fn(Edge, Fact) -> Fact) {
  edges = @graph.edges.filter(edge => nodes.has(edge.from) and nodes.has(edge.to))
  fresh = solve(
    Graph.new(@graph.node_count, edges.map(edge => (Int(edge.from), Int(edge.to)))),
    @lattice,
    nodes.map(node => (Int(node), @given(node, nodes, transfer))),
    (edge, fact) => transfer(edges[edge.index], fact),
    Options { max_narrowing_passes: @passes },
    @guesses,
  ).facts

  if nodes.all(node => @lattice.is_at_most(fresh[node], @facts[node])) {
    for node in nodes { @facts[node] = fresh[node] }
  }
}

fn Model.go_through(edit self, nodes: [Size], transfer: fn(Edge, Fact) -> Fact) {
  var at = 0
  while nodes.get(at) is some(node) {
    size = @order.loop_size(node)
    if size > 0 {
      @solve_afresh(nodes[at..at + size], transfer)
      @go_through(nodes[at + 1..at + size], transfer)
    }

    given = @given(node, [], transfer)
    if @lattice.is_at_most(given, @facts[node]) {
      narrow = @lattice.narrow else panic("tightening needs a narrowing")
      @facts[node] = if size > 0 { narrow(@facts[node], given) } else { given }
    }

    at += max(size, 1)
  }
}

// Checks each limit on rounds against the model, and returns whether a round was undone.
fn check_rounds<Fact: Owned + Copy + Equal>(
  graph: Graph,
  lattice: Lattice<Fact>,
  starts: [(Int, Fact)],
  guesses: [(Int, Fact)],
  passes: Size,
  transfer: fn(Edge, Fact) -> Fact,
) -> Bool {
  options = Options { max_narrowing_passes: passes }
  order = Order.new(graph, starts.map(start => start.0))
  var before = solve(graph, lattice, starts, transfer, options, guesses).facts
  var kept = 0, is_undone = false
  for max_tightening_rounds in 1..=4 {
    var model = Model { graph, order, lattice, starts, guesses, passes, facts: before }
    model.go_through(order.nodes, transfer)
    if not is_solution(model.facts, graph, lattice, starts, transfer) {
      is_undone = true
      model.facts = before
    }

    if model.facts != before { kept += 1 }

    tightening = Options { ..options, max_tightening_rounds }
    solution = solve(graph, lattice, starts, transfer, tightening, guesses)
    expect is_solution(solution.facts, graph, lattice, starts, transfer)
    expect covers(lattice, before, solution.facts)
    expect solution.facts == model.facts and solution.tightening_rounds == kept
    before = solution.facts
  }

  is_undone
}

// Adds a few counted loops in a row, some with more inside them. Each counts a variable that the
// loops around it don't, so the least solution's bounds are all finite.
fn add_loops(edit routine: Routine, variables: [Int], edit rng: random.Rng) {
  for _ in 0..1 + rng.below(2) {
    variable = rng.choice(variables) else return
    counter = routine.open(variable, 1 + rng.below(6))
    if rng.below(2) == 0 {
      add_loops(edit routine, variables.filter(v => v != variable), edit rng)
    }

    routine.close(counter)
  }
}

// Guesses at any nodes, of which some are generous and some too small.
fn random_guesses(count: Size, edit rng: random.Rng) -> List<(Int, State)> {
  List.filled_by(count, _ => {
    guess: State = List.filled_by(3, _ => range(-rng.below(3), 2 + rng.below(12)))
    (Int(rng.below(count)), guess)
  })
}

test "tightening matches its model on loops with stray edges, and undoes no round" (seed: u64) {
  var rng = random.new(seed)
  var routine = Routine.new(3)
  for _ in 0..2 { add_loops(edit routine, [0, 1, 2], edit rng) }

  count = routine.node_count
  for _ in 0..rng.below(4) {
    routine.link(rng.below(count), rng.below(3), random_action(edit rng), rng.below(count))
  }

  if rng.below(3) == 0 {
    routine.starts.push((rng.below(count), List.filled(3, range(2, 7))))
  }

  passes = 1 + rng.below(4)
  for guesses in [[], random_guesses(count, edit rng)] {
    expect not check_rounds(
      routine.graph(),
      narrowed(),
      routine.starts,
      guesses,
      passes,
      (edge, state) => routine.transfer(edge, state),
    )
  }
}

// Adds the bit above each new one.
fn add_next_bits(before: u8, after: u8) -> u8 { after | (((after & ~before) << 1) & 15) }

// Drops only the lowest bit that it could, so that a descent takes several passes.
fn drop_a_bit(before: u8, after: u8) -> u8 {
  if not is_bit_subset(after, before) {
    panic("narrow was given a new fact that the old one doesn't cover")
  }

  extra = before & ~after
  after | (extra & (extra -% 1))
}

test "whatever the transfers, tightening leaves the model's solution, which is no larger" (
  seed: u64,
) {
  var rng = random.new(seed)
  lattice = Lattice { ..bit_sets(), widen: add_next_bits, narrow: drop_a_bit }
  for _ in 0..30 {
    graph = random_graph(edit rng, 7)

    // Transfers that are nearly monotone let some rounds be kept before one is undone.
    noise = 1 << (3 * rng.below(3))
    tables = random_tables(edit rng, graph, bits: 4, noise, made_one_in: 8)

    starts =
      List.filled_by(rng.below(3), _ => (Int(rng.below(graph.node_count)), u8(rng.below(16))))
    passes = 1 + rng.below(2)
    guessed =
      List.filled_by(graph.node_count, _ => (Int(rng.below(graph.node_count)), u8(rng.below(16))))
    for guesses in [[], guessed] {
      _ = check_rounds(
        graph,
        lattice,
        starts,
        guesses,
        passes,
        (edge, fact) => tables.transfer(edge, fact),
      )
    }
  }
}
