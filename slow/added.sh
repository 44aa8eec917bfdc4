#!/bin/sh
# Adds the package to a new project, and proves claims about calls of it there, as a user would.
# Such a project uses fewer of the package's claims and invariants than `stet prove` does here, so
# `stet add` and these proofs can fail where that passes. "Proofs in a user's project", in
# DEVELOPING.md, has the rule that keeps them passing.
# It takes minutes, so the gate leaves it out. Run it from the project's top, after changing the
# code, a claim or a proof.
set -e

package=$PWD
project=$(mktemp -d)
trap 'rm -rf "$project"' EXIT

stet new "$project/user" tool empty
cd "$project/user"
stet add "$package" vendor/fixpoint

# A call that tightens is proved to end and never to panic, so its program can be released.
cat > src/main.stet <<'END'
import vendor/fixpoint { Edge, Graph, Lattice, Options, solve }

fn join(a: Int, b: Int) -> Int { max(a, b) }
fn is_at_most(a: Int, b: Int) -> Bool { a <= b }
fn widen(_before: Int, _after: Int) -> Int { Int.max_value() }
fn narrow(_before: Int, after: Int) -> Int { after }
fn counts() -> Lattice<Int> { Lattice { bottom: 0, join, is_at_most, widen, narrow } }
fn unchanged(_edge: Edge, count: Int) -> Int { count }

const one_round = Options { max_tightening_rounds: 1 }

pub fn tightened(graph: Graph) -> List<Int> {
  claim terminates
  claim never panics

  solve(graph, counts(), [(0, 1)], unchanged, one_round).facts
}

pub fn with_options(graph: Graph, options: Options) -> List<Int> {
  claim terminates
  claim never panics

  solve(graph, counts(), [(0, 1)], unchanged, options).facts
}

pub fn with_guess(graph: Graph) -> List<Int> {
  claim terminates
  claim never panics

  solve(graph, counts(), [(0, 1)], unchanged, one_round, guesses: [(0, 5)]).facts
}

fn main() {
  graph = Graph.new(1, [(0, 0)])
  Console.print("{tightened(graph)} {with_options(graph, one_round)} {with_guess(graph)}")
}
END
stet release
test "$(out/main)" = "[1] [1] [1]"

# So is any call, whatever its arguments, and whatever the type of its facts and failures.
cat > src/main.stet <<'END'
import vendor/fixpoint { Edge, Graph, Lattice, Options, Order, solve }

pub data Range { low: Int, high: Int }
pub data TooHigh {}

fn hull(first: Range?, second: Range?) -> Range? {
  a = first else return second
  b = second else return first
  Range { low: min(a.low, b.low), high: max(a.high, b.high) }
}

fn is_within(inner: Range?, outer: Range?) -> Bool { hull(inner, outer) == outer }

fn to_everything(_before: Range?, _after: Range?) -> Range? {
  Range { low: Int.min_value(), high: Int.max_value() }
}

fn take_new(_before: Range?, after: Range?) -> Range? { after }

fn count_on(_edge: Edge, fact: Range?) -> Range? fails TooHigh {
  range = try fact
  if range.high == Int.max_value() { fail TooHigh {} }
  Range { ..range, high: range.high + 1 }
}

pub fn ranges(
  node_count: Size,
  pairs: [(Int, Int)],
  starts: [(Int, Range?)],
  options: Options,
  guesses: [(Int, Range?)],
) -> List<Range?> {
  claim terminates
  claim never panics

  lattice = Lattice<Range?> {
    bottom: none,
    join: hull,
    is_at_most: is_within,
    widen: to_everything,
    narrow: take_new,
  }

  solve(Graph.new(node_count, pairs).reversed(), lattice, starts, count_on, options, guesses).facts
}

fn union(a: Set<Int>, b: Set<Int>) -> Set<Int> { a.union(b) }
fn is_subset(a: Set<Int>, b: Set<Int>) -> Bool { b.has_all(a) }
fn take_set(_before: Set<Int>, after: Set<Int>) -> Set<Int> { after }

// The union of two huge Sets doesn't fit in one, so this may panic.
pub fn sets(
  graph: Graph,
  starts: [(Int, Set<Int>)],
  options: Options,
  guesses: [(Int, Set<Int>)],
) -> List<Set<Int>> {
  claim terminates

  lattice = Lattice {
    bottom: Set<Int>(),
    join: union,
    is_at_most: is_subset,
    widen: take_set,
    narrow: take_set,
  }

  solve(graph, lattice, starts, (edge, held) => held.filter(n => n != edge.index), options, guesses)
    .facts
}

pub fn ordered(graph: Graph, entries: [Int]) -> Order {
  claim terminates
  claim never panics

  Order.new(graph, entries)
}

fn main() {}
END
stet prove --thorough

# And so is each claim of the program that shows that the laws can be met.
sed 's|^import fixpoint |import vendor/fixpoint |' "$package/test/lawful.stet" > src/main.stet
stet prove --thorough
