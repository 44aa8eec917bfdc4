// Solving without widening.

import fixpoint { Edge, Graph, UnknownNode, solve }
import random
import ../samples { graph_from_bits, random_graph }
import ./bit_sets { bit_sets, is_bit_subset }
import ./helpers { Refused }
import ./model { least_solution }
import ./sets { sets }

fn unchanged(_edge: Edge, fact: u8) -> u8 { fact }

test "facts go round a cycle, and only where edges lead" {
  graph = Graph.new(5, [(0, 1), (1, 2), (2, 1), (2, 3)])
  expect solve(graph, bit_sets(), [(0, 1), (2, 2)], unchanged).facts == [1, 3, 3, 3, 0]
}

test "an empty graph has no facts" {
  expect solve(Graph.new(0, []), bit_sets(), [], unchanged).facts.is_empty()
}

test "a node's starting facts are joined" {
  expect solve(Graph.new(1, []), bit_sets(), [(0, 1), (0, 4)], unchanged).facts == [5]
}

test "a starting fact has to be at one of the graph's nodes" {
  node = each(-1, 2)
  expect solve(Graph.new(2, []), bit_sets(), [(node, 1)], unchanged) fails UnknownNode { node }
}

test "solve names the first start that isn't in the graph" {
  starts: List<(Int, u8)> = [(0, 1), (8, 1), (3, 1)]
  expect solve(Graph.new(2, []), bit_sets(), starts, unchanged) fails UnknownNode { node: 8 }
  expect "{UnknownNode { node: 8 }}" == "the graph has no node 8"
}

test "a transfer can make a fact where no start leads" {
  graph = Graph.new(3, [(1, 2), (2, 1)])
  expect solve(graph, bit_sets(), [(0, 1)], (_, fact) => fact | 8).facts == [1, 8, 8]
}

test "a transfer's failure reaches the caller" {
  graph = Graph.new(3, [(0, 1), (1, 2)])
  expect solve(graph, bit_sets(), [], (edge, fact) => {
    if edge.to == 2 { fail Refused { edge: edge.index } }
    fact
  }) fails Refused { edge: 1 }
}

// A monotone transfer. As it needs two bits at once to set a third, it isn't distributive.
data Rule { kept: u8, made: u8, shift: Int, needed: u8, granted: u8 }

fn random_rule(edit rng: random.Rng) -> Rule {
  Rule {
    kept: u8(rng.below(256) | rng.below(256)),
    made: if rng.below(8) == 0 { u8(1 << rng.below(8)) } else { 0 },
    shift: rng.below(2),
    needed: u8((1 << rng.below(8)) | (1 << rng.below(8))),
    granted: u8(1 << rng.below(8)),
  }
}

fn apply(rule: Rule, fact: u8) -> u8 {
  granted = if is_bit_subset(rule.needed, fact) { rule.granted } else { 0 }
  ((fact & rule.kept) >> rule.shift) | rule.made | granted
}

fn agrees_with_model(graph: Graph, edit rng: random.Rng) -> Bool {
  rules = graph.edges.map(_ => random_rule(edit rng))
  starts = List.filled_by(rng.below(4), _ => (Int(rng.below(graph.node_count)), u8(rng.below(256))))
  solve(graph, bit_sets(), starts, (edge, fact) => apply(rules[edge.index], fact)).facts
    == least_solution(graph, bit_sets(), starts, (edge, fact) => apply(rules[edge.index], fact))
}

test "every graph of three nodes gets the least solution" (seed: u64) {
  var rng = random.new(seed)
  for mask in 0..1 << 9 { expect agrees_with_model(graph_from_bits(3, mask), edit rng) }
}

// Each edge drops one tag, and some add another.
fn retag(edge: Edge, tags: Set<Int>) -> Set<Int> {
  var kept = tags.filter(tag => tag != edge.index % 8)
  if edge.index % 5 == 0 { kept.add(edge.from % 8) }
  kept
}

// No claim covers these facts, since the union of two huge Sets doesn't return.
test "facts that are Sets get the least solution" (seed: u64) {
  var rng = random.new(seed)
  graph = random_graph(edit rng, 20)
  starts = List.filled_by(
    rng.below(6),
    _ => (Int(rng.below(graph.node_count)), Set<Int>.of([rng.below(8)])),
  )
  expect solve(graph, sets(), starts, retag).facts == least_solution(graph, sets(), starts, retag)
}

test "random graphs of up to 40 nodes get the least solution" (seed: u64) {
  var rng = random.new(seed)
  for _ in 0..20 {
    graph = random_graph(edit rng, 40)
    expect agrees_with_model(graph, edit rng)
  }
}
