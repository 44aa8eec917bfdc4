// Finds the variables that are live before each statement of a small program. Liveness flows
// backward, so this solves the control-flow graph in reverse.
import fixpoint { Graph, Lattice, solve }

data Statement { code: Text, reads: List<Text> = [], writes: Text? = none }

fn union(a: Set<Text>, b: Set<Text>) -> Set<Text> { a.union(b) }
fn is_subset(a: Set<Text>, b: Set<Text>) -> Bool { b.has_all(a) }

fn live_before(statement: Statement, live_after: Set<Text>) -> Set<Text> {
  var live = live_after.filter(name => statement.writes != name)
  live.extend(statement.reads)
  live
}

fn main() {
  program = [
    Statement { code: "total = 0", writes: "total" },
    Statement { code: "while n > 0:", reads: ["n"] },
    Statement { code: "  square = n * n", reads: ["n"], writes: "square" },
    Statement { code: "  total += square", reads: ["total", "square"], writes: "total" },
    Statement { code: "  n -= step", reads: ["n", "step"], writes: "n" },
    Statement { code: "return total", reads: ["total"] },
  ]

  control_flow = Graph.new(program.size, [(0, 1), (1, 2), (2, 3), (3, 4), (4, 1), (1, 5)])
  names = Lattice { bottom: Set<Text>(), join: union, is_at_most: is_subset }

  // A node's fact is what's live after its statement, and nothing is after the last one.
  solution = solve(control_flow.reversed(), names, [(5, Set<Text>())], (edge, live_after) => {
    live_before(program[edge.from], live_after)
  })

  for node, statement in program {
    live = live_before(statement, solution.facts[node]).keys().sorted()
    Console.print("{statement.code.pad_end(20)}{live.join(", ")}")
  }
}
