// A join makes a new fact, which may be large, so it's only for an edge that adds something.

import fixpoint { Edge, Graph, Lattice, Options, solve }
import random
import ../samples { random_graph }
import ./bit_sets { bit_sets, is_bit_subset, random_tables }
import ./counts { count_to, infinity }
import ./helpers { take_new }
import ./model { is_solution }
import ./sets { sets }

const count = 80_000

// No edge below has anything to add, so the only joins are those of a start to the bottom fact.
fn join_start(bottom: Set<Int>, start: Set<Int>) -> Set<Int> {
  if not bottom.is_empty() or start.is_empty() { panic("something other than a start was joined") }
  start
}

fn sets_of_starts() -> Lattice<Set<Int>> {
  Lattice { ..sets(), join: join_start, narrow: take_new }
}

fn all_numbers() -> Set<Int> { Set.of(List.filled_by(count, number => Int(number))) }

// An edge to node 0 from each of the others.
fn spokes() -> List<(Int, Int)> { List.filled_by(count, i => (i + 1, 0)) }

test "narrowing joins nothing to a large fact that many empty ones feed" {
  solution =
    solve(Graph.new(count + 1, spokes()), sets_of_starts(), [(0, all_numbers())], (_, held) => held)
  expect solution.facts == [all_numbers()] + List.filled(count, Set<Int>())
  expect solution.steps == 160_000
}

test "tightening joins nothing to a large fact when each edge brings only a part of it" {
  graph = Graph.new(count + 1, spokes() + [(0, 0)])
  starts = [(0, all_numbers())] + List.filled_by(count, i => (i + 1, Set<Int>.of([i])))
  lattice = Lattice { ..sets_of_starts(), widen: take_new }
  solution = solve(graph, lattice, starts, (_, held) => held, Options { max_tightening_rounds: 1 })
  expect solution.facts == starts.map(start => start.1) and solution.tightening_rounds == 0
}

fn join_something_new(gathered: u8, arriving: u8) -> u8 {
  if is_bit_subset(arriving, gathered) { panic("a join added nothing") }
  gathered | arriving
}

fn to_all_four(_before: u8, _after: u8) -> u8 { 15 }

// Facts for about a third of the nodes. Each adds something, since no node gets two.
fn scattered_facts(graph: Graph, edit rng: random.Rng) -> List<(Int, u8)> {
  List
    .filled_by(graph.node_count, node => (Int(node), u8(1 + rng.below(15))))
    .filter(_ => rng.below(3) == 0)
}

test "in every phase, whatever the graph and the transfers, each join adds something" (seed: u64) {
  var rng = random.new(seed)
  lattice = Lattice { ..bit_sets(), join: join_something_new, widen: to_all_four, narrow: take_new }

  for _ in 0..30 {
    graph = random_graph(edit rng, 8)
    tables =
      random_tables(edit rng, graph, bits: 4, noise: if rng.below(2) == 0 { none } else { 1 })
    (starts, guesses) = (scattered_facts(graph, edit rng), scattered_facts(graph, edit rng))
    options = Options { max_narrowing_passes: rng.below(3), max_tightening_rounds: rng.below(3) }
    facts = solve(
      graph,
      lattice,
      starts,
      (edge, fact) => tables.transfer(edge, fact),
      options,
      guesses,
    ).facts
    expect is_solution(facts, graph, lattice, starts, (edge, fact) => tables.transfer(edge, fact))
  }
}

// These facts are compared by their counts alone, so the note shows which of two equals was kept.
data Noted { count: Int, note: Text = "" }

fn larger_or_second(a: Noted, b: Noted) -> Noted {
  if a.count > b.count { a } else { b }
}

fn counts_no_higher(a: Noted, b: Noted) -> Bool { a.count <= b.count }
fn to_infinity(_before: Noted, after: Noted) -> Noted { Noted { ..after, count: infinity } }

fn count_or_note(edge: Edge, fact: Noted) -> Noted {
  match edge.index {
    0 => Noted { count: count_to(10, fact.count) }
    1 => Noted { ..fact, note: "first" }
    else => Noted { ..fact, note: "second" }
  }
}

test "of two facts that cover each other, a node keeps the one that arrived first" {
  plain = Lattice {
    bottom: Noted { count: 0 },
    join: larger_or_second,
    is_at_most: counts_no_higher,
  }

  (lattice, steps) =
    each((plain, 33), (Lattice { ..plain, widen: to_infinity, narrow: take_new }, 12))
  solution = solve(Graph.new(2, [(0, 0), (0, 1), (0, 1)]), lattice, [], count_or_note)
  expect solution.facts[1] == Noted { count: 10, note: "first" } and solution.steps == steps
}
