// Traces personal information through a data catalogue, where some jobs feed earlier tables.
import fixpoint { Graph, Lattice, Options, solve }

fn union(a: Set<Text>, b: Set<Text>) -> Set<Text> { a.union(b) }
fn is_subset(a: Set<Text>, b: Set<Text>) -> Bool { b.has_all(a) }

fn main() {
  tables = ["customers", "orders", "profiles", "reports"]
  jobs = Graph.new(tables.size, [(0, 1), (1, 2), (2, 1), (2, 3)])
  dropped_by_job = ["", "", "", "email"]

  tags = Lattice { bottom: Set<Text>(), join: union, is_at_most: is_subset }
  starts = [(0, Set<Text>.of(["email"])), (2, Set<Text>.of(["age"]))]
  solution = solve(
    jobs,
    tags,
    starts,
    (job, held) => { held.filter(tag => tag != dropped_by_job[job.index]) },
    Options { max_steps: 1000 },
  )

  for node, name in tables {
    Console.print("{name}: {solution.facts[node].keys().join(", ")}")
  }
}
