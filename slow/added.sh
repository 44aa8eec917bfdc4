#!/bin/sh
# Adds the package to a new project, and proves claims about calls of it there, as a user would.
# Such a project uses fewer of the package's claims and invariants than `stet prove` does here, so
# `stet add` and these proofs can fail where that passes.
# It takes minutes, so the gate leaves it out. Run it from the project's top, after changing the
# code, a claim or a proof.
set -e

package=$PWD
project=$(mktemp -d)
trap 'rm -rf "$project"' EXIT

stet new "$project/user" tool empty
cd "$project/user"
stet add "$package" vendor/fixpoint

# A call that tightens is proved to end and never to panic, so its program can be released.
cat > src/main.stet <<'END'
import vendor/fixpoint { Edge, Graph, Lattice, Options, solve }

fn join(a: Int, b: Int) -> Int { max(a, b) }
fn is_at_most(a: Int, b: Int) -> Bool { a <= b }
fn widen(_before: Int, _after: Int) -> Int { Int.max_value() }
fn narrow(_before: Int, after: Int) -> Int { after }
fn counts() -> Lattice<Int> { Lattice { bottom: 0, join, is_at_most, widen, narrow } }
fn unchanged(_edge: Edge, count: Int) -> Int { count }

const one_round = Options { max_tightening_rounds: 1 }

pub fn tightened(graph: Graph) -> List<Int> {
  claim terminates
  claim never panics

  solve(graph, counts(), [(0, 1)], unchanged, one_round).facts
}

pub fn with_options(graph: Graph, options: Options) -> List<Int> {
  claim terminates
  claim never panics

  solve(graph, counts(), [(0, 1)], unchanged, options).facts
}

pub fn with_guess(graph: Graph) -> List<Int> {
  claim terminates
  claim never panics

  solve(graph, counts(), [(0, 1)], unchanged, one_round, guesses: [(0, 5)]).facts
}

fn main() {
  graph = Graph.new(1, [(0, 0)])
  Console.print("{tightened(graph)} {with_options(graph, one_round)} {with_guess(graph)}")
}
END
stet release
test "$(out/main)" = "[1] [1] [1]"
