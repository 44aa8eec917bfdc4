#!/bin/sh
# Builds a user's library for Python, and has it pass on the package's failures. The package goes in
# a restricted folder, which hides its private modules as `stet add` does, but takes seconds.
set -e

package=$PWD
project=$(mktemp -d)
trap 'rm -rf "$project"' EXIT

stet new "$project/user" tool empty
cd "$project/user"
mkdir fixpoint
cp "$package"/*.stet fixpoint
rm fixpoint/package.stet
echo "folder fixpoint restricted" >> package.stet

cat > src/spread.stet <<'END'
import fixpoint { Graph, Lattice, Options, Unfinished, UnknownNode, solve }

fn join(a: Int, b: Int) -> Int { max(a, b) }
fn is_at_most(a: Int, b: Int) -> Bool { a <= b }

export fn spread(node: Int, max_steps: Size) -> List<Int> fails UnknownNode | Unfinished {
  counts = Lattice { bottom: 0, join, is_at_most }
  solve(Graph.new(2, [(0, 1)]), counts, [(node, 1)], (_, n) => n, Options { max_steps }).facts
}
END
stet build src/spread.stet --lib python -o wheels
python3 -m zipfile --extract wheels/*.whl .

python3 - <<'END'
from stet_spread import Unfinished, UnknownNode, spread

def outcome(node, max_steps):
    try:
        return spread(node, max_steps)
    except UnknownNode as unknown:
        return ("unknown", unknown.node)
    except Unfinished as unfinished:
        return ("unfinished", unfinished.steps, unfinished.node)

assert outcome(0, 10) == [1, 1]
assert outcome(7, 10) == ("unknown", 7)
assert outcome(0, 0) == ("unfinished", 0, 0)
END

# These make every call that can fail. An export has to list all of its failures, so a new kind has
# to be added here, and to build for Python too.
cat > src/calls.stet <<'END'
import fixpoint { Graph, Lattice, Order, Unfinished, UnknownNode, solve }

fn join(a: Int, b: Int) -> Int { max(a, b) }
fn is_at_most(a: Int, b: Int) -> Bool { a <= b }

export fn ordered(pairs: [(Int, Int)], entries: [Int]) -> List<Size> fails UnknownNode {
  Order.new(Graph.new(9, pairs), entries).nodes
}

export fn solved(starts: [(Int, Int)]) -> List<Int> fails UnknownNode | Unfinished {
  solve(Graph.new(9, []), Lattice { bottom: 0, join, is_at_most }, starts, (_, n) => n).facts
}
END
stet build src/calls.stet --lib python -o wheels

# That takes no other public module than the one with the failures.
cd fixpoint
test "$(grep -l '^pub module' *.stet | tr '\n' ' ')" = "failures.stet fixpoint.stet "
