# fixpoint
This Stet package works out what's true at each node of a graph that may have cycles. A compiler would use it to find live variables, and a data catalogue to trace where personal information flows.

A *fact* is what you know about one node, such as the set of personal fields in a table. You choose its type. One fact *covers* another if it includes all that the other does, and the *join* of two facts is the least one that covers both. You give some nodes starting facts, and write a *transfer*, which says what each edge does to the fact at its source. The package pushes facts along the edges until they form a *solution*, in which each node's fact covers its starts and all that arrives there.

## A first call
Add the package to your project with `stet add PATH vendor/fixpoint`, where PATH is this folder. It needs no grants. Then save this as src/main.stet, and run `stet run`.

```stet
// Traces personal information through a data catalogue, where some jobs feed earlier tables.
import vendor/fixpoint { Graph, Lattice, Options, solve }

fn union(a: Set<Text>, b: Set<Text>) -> Set<Text> { a.union(b) }
fn is_subset(a: Set<Text>, b: Set<Text>) -> Bool { b.has_all(a) }

fn main() {
  tables = ["customers", "orders", "profiles", "reports"]
  jobs = Graph.new(tables.size, [(0, 1), (1, 2), (2, 1), (2, 3)])
  dropped_by_job = ["", "", "", "email"]

  tags = Lattice { bottom: Set<Text>(), join: union, is_at_most: is_subset }
  starts = [(0, Set<Text>.of(["email"])), (2, Set<Text>.of(["age"]))]
  solution = solve(
    jobs,
    tags,
    starts,
    (job, held) => { held.filter(tag => tag != dropped_by_job[job.index]) },
    Options { max_steps: 1000 },
  )

  for node, name in tables {
    Console.print("{name}: {solution.facts[node].keys().join(", ")}")
  }
}
```
```text
customers: email
orders: email, age
profiles: age, email
reports: age
```

The call is `solve(graph, lattice, starts, transfer, options, guesses)`, and you can leave out the last two.
- The `lattice` says how facts compare and join. Its `bottom` is the fact that says nothing.
- `starts` has (node, fact) pairs, and those for one node are joined.
- `transfer(edge, fact)` returns what arrives at `edge.to` when `edge.from` holds `fact`. `edge.index` is the edge's position in the graph's pairs.
- A *step* is one call of the transfer. Set `max_steps` if your facts can rise many times, since solving may then be very slow (see "Time").

The answer has `facts`, with one for each node, and the `steps` that it took. A transfer is *monotone* if a larger fact never makes a smaller one arrive. If yours is, this call gives the least solution.

demo/ has more examples, including a backward analysis.

## Facts that could climb forever
A count that goes round a cycle may never stop rising. The package arranges the nodes into nested *loops*, by Bourdoncle's weak topological order, and settles inner loops first. A loop's *head* is its first node, and every cycle passes through a head.
- *Widening* cuts a climb short. When a larger fact comes round to a head, your `widen` function jumps further, perhaps to infinity. The answer still covers the least solution, but may be larger, whatever is done afterward.
- *Narrowing* goes over the settled facts again, and uses your `narrow` function to win back some of what widening gave up.
- *Tightening* solves each loop afresh from what now enters it. That helps where a widened fact keeps feeding itself round a later loop.
- A *guess* is a fact that you expect a head to hold. The head takes it instead of being widened.

This program adds them one at a time.

```stet
// Finds how large a count can be at the heads of three loops in a row.
import vendor/fixpoint { Edge, Graph, Lattice, Options, solve }

const infinity = Int.max_value()

fn larger(a: Int, b: Int) -> Int { max(a, b) }
fn is_at_most(a: Int, b: Int) -> Bool { a <= b }
fn widen(_before: Int, _after: Int) -> Int { infinity }
fn narrow(before: Int, after: Int) -> Int { if before == infinity { after } else { before } }

// The first loop counts to 10, and the second leaves the count alone. The third has two ways round,
// and one of them sets it to 15.
fn transfer(edge: Edge, count: Int) -> Int {
  match edge.index {
    0 => min(count, 9) + 1
    5 => 15
    else => count
  }
}

fn show(title: Str, facts: [Int]) {
  bounds = facts.map(fact => if fact == infinity { "∞" } else { "{fact}" })
  Console.print("{title}: {bounds.join(", ")}")
}

fn main() {
  graph = Graph.new(3, [(0, 0), (0, 1), (1, 1), (1, 2), (2, 2), (2, 2)])
  widening = Lattice { bottom: 0, join: larger, is_at_most, widen }
  narrowing = Lattice { ..widening, narrow }
  one_round = Options { max_tightening_rounds: 1 }

  show("widened", solve(graph, widening, [], transfer).facts)
  show("narrowed", solve(graph, narrowing, [], transfer).facts)
  show("tightened", solve(graph, narrowing, [], transfer, one_round).facts)
  show("guessed", solve(graph, narrowing, [], transfer, one_round, guesses: [(2, 15)]).facts)
}
```
```text
widened: ∞, ∞, ∞
narrowed: 10, ∞, ∞
tightened: 10, 10, ∞
guessed: 10, 10, 15
```

## Reference
### The laws
A `Lattice` holds named functions, which have to obey these laws. Nothing checks that they do. The laws only speak of facts, which are the values that cover `bottom`, so an Int can hold a count from 0 up. The starts and guesses have to be facts. The transfer has to turn facts into facts, and always give the same result for the same edge and fact.

| Field | Its law |
|-|-|
| `is_at_most(a, b)` | It says whether `b` covers `a`, and is reflexive and transitive. |
| `bottom` | It's at most itself. |
| `join(a, b)` | It's the least fact that covers both. |
| `widen(old, new)`, optional | It covers `new`, which always covers `old`, and can't go on raising a fact forever. |
| `narrow(old, new)`, optional | It lies between `new` and `old`. |

If transfers aren't monotone, and narrowing leaves an edge with something to add, all of the narrowing is undone.

### Options and failures
| Option | Default | What it limits |
|-|-|-|
| `max_steps` | none | It limits the steps of all phases together. With no limit and no widening, an endless climb runs for years, until `steps` is full at 2^56. |
| `max_narrowing_passes` | 4 | It limits narrowing's passes over the graph. If it's reached, each edge is followed once more, as a check. |
| `max_tightening_rounds` | 0 | It limits the rounds of tightening. |

Reaching either of the last two isn't a failure, and a pass or a round that changes nothing is the last. These are the failures.
- `UnknownNode { node }` names a node that you gave and that isn't in the graph.
- `Unfinished { steps, node }` says that the steps ran out, and names the source of the edge that was next. You get no facts, even if that happens while narrowing or tightening.
- Your transfer's own failure reaches you as it is. If it calls `solve` or `Graph.new`, have it catch their failures and fail with a type of your own, or you won't be able to tell which graph they're about.

An `export fn` of yours can pass on the package's two failures, and in Python each is an exception class with the same fields.

### Graph and Order
| Name | What it does |
|-|-|
| `Graph.new(node_count, pairs)` | Builds a graph from (from, to) pairs, with nodes numbered from 0. Self-loops and parallel edges are fine. |
| `graph.node_count`, `graph.edges` | Hold its number of nodes, and its edges in the order given. |
| `graph.edges_from(node)`, `graph.edges_to(node)` | List the indexes of the edges that leave a node, or that lead to it. |
| `graph.reversed()` | Turns every edge round, for facts that flow backward. Edges keep their indexes. |
| `Order.new(graph, entries)` | Returns the order that `solve` uses when `entries` are its starts' nodes. It prints as `0 (1 (2 3) 4) 5`. |
| `order.nodes`, `order.position(node)` | Give the nodes in order, and where one is among them. |
| `order.is_head(node)`, `order.loop_size(node)` | Say whether a node heads a loop, and how many nodes that has, or 0. |
| `order.leads_back(edge)` | Says whether an edge returns to the head of a loop that it's in. |

### Tightening
Tightening begins from the narrowed answer, and does nothing without `widen`, `narrow` and at least one pass of narrowing. Each round solves every loop afresh, and keeps its fresh facts only if none is larger than before. If transfers aren't monotone, and a round leaves an edge with something to add, that round alone is undone, and tightening stops.

One round is usually enough for a row of loops, but each loop in it can need another, as when loops are left from their bodies and not their heads. Nested loops may gain from more too. The answer's `tightening_rounds` counts the rounds that lowered a fact and were kept. More rounds can only help if it equals your limit.

- **Some bounds can still be lost,** however many rounds you allow, since a fresh solve widens too. The third loop above never finds 15 without a guess.
- **A fresh solve may hand your transfer a larger fact** than solving without tightening ever did, on its way to a smaller one. If the transfer fails on that fact, so does `solve`. So checks, such as one for overflow, belong on the answer and not in the transfer.

### Guesses
`guesses` has (node, fact) pairs, and those for one node are joined. Taking one isn't a step. Tightening's fresh solves take them too. The example needs that, since its third loop is first entered with ∞.

- **A wrong guess is safe.** A head takes its guess only if that covers both the head's fact and what came round. Otherwise it's widened as usual, as it is if it later outgrows the guess. So a guess that's too small in one variable is passed over whole, and you aren't told.
- **A generous guess may leave a larger answer** than widening would have, since `narrow` may not take it back. Guess 100 for a loop that counts to 10, and it ends with 100. Even an exact guess may, if the loops around it have none.
- **A guess isn't a start.** It does nothing at a node that heads no loop, at a head to which nothing new comes round, or without `widen`. It never changes the order or its heads.

### Time
Ordering takes near-linear time however deeply loops nest, and nothing is recursive. A node's edges are followed once, again whenever its fact rises, and in each narrowing pass. With small facts that only rise a few times, a million nodes take about half a second, or 3 seconds if 3 million edges tangle them. `join` makes a new fact for each edge that adds something, so for large sets, prefer bit sets.

**Without widening, the work can be exponential, even on a small graph.** That takes facts that can rise many times, such as distances, in loops that nest deeply, as they do in a grid, a tangle or any graph whose edges run both ways. Each level of nesting can then double the work. Shortest distances on a ladder of just 58 nodes take 1.3 billion steps and about 25 seconds, and on a 500 × 500 grid they take a minute. Set `max_steps` to stop that.

**Tightening's cost can grow with the square of the nesting.** A fresh solve takes work by its loop and the edges that enter it, so a round solves an edge inside *d* loops *d* times. It also copies the facts. Where loops don't nest, a round takes a little more than the steps of solving without it. With small facts, one round takes under a second for a million loops in a row, or for loops nested 3,000 deep. But a tangle nests thousands deep, and one round on 10,000 nodes with 3 random edges from each can take half a minute.

Adding the package takes up to two minutes. Your project's first `stet prove` or release on another machine takes some 20 seconds more, to confirm that the package can't panic.

## What's proved
These hold for any graph.
- A graph holds exactly the edges that it was given. `edges_from` and `edges_to` list each of a node's edges once.
- `Order.new` finishes, and gives a weak topological order. It has each node once, its loops nest, and every edge leads to a later node or back to the head of a loop that holds its source.
- The package's own code never panics, unless you pass a Graph's or an Order's method a node that it doesn't have. Your own functions still may, and memory can run out.
- An answer's `steps` is within `max_steps`, and `Unfinished` is only reported at that limit.
- `steps` counts the calls of `transfer`. They all go through one helper, whose calls are proved to be counted. That none goes round it is only tested.
- An answer's `tightening_rounds` is within `max_tightening_rounds`.
- `solve` fails with `UnknownNode` exactly when a start or a guess is at a node that isn't in the graph.

These also need your lattice, starts, guesses and transfer to obey the laws above (laws.stet).
- **An answer misses nothing.** It covers the starts, and `transfer` succeeds on every edge and has nothing to add. That holds with or without widening, narrowing and tightening, and however wrong the guesses.
- **With monotone transfers and no widening, it has nothing extra.** It's at most every other solution.
- **Narrowing only lowers facts, and so does each round of tightening.** That they've left a solution is checked on every call, and with monotone transfers that check is proved to pass. That `solve` then returns the lowered facts is only tested.
- **Solving finishes,** if your functions return and a head can only rise *k* times. That's so if no chain of facts has more than *k* rises, or if widening can raise a fact at most *k* times, whatever is joined to it in between. A lawful widening that has no such *k* is only tested to finish.

In that last case, `edges * (2 + k * nodes + max_narrowing_passes)` steps are always enough, plus `edges * (2 + nodes * (3 + k * nodes + max_narrowing_passes))` for each of `max_tightening_rounds` (finishing.stet). If there are any guesses, use *k* + 1 for *k*.

test/lawful.stet uses these claims for counts, bit sets and reachability, so the laws can be met.

The proofs stop short in these places.
- **Your own type of fact.** What's said of `solve` is proved for every lattice and transfer whose facts and failures are Ints, and for the particular ones in demo/ and test/. To have it proved for yours, put a claim on your own function that calls `solve`.
- **Facts that are Sets,** as in the first example. The second list needs the lattice's functions to return on every fact, and `is_at_most(bottom, value)` on every value, though a transfer may fail or panic. The union of two huge Sets doesn't fit in one, so answers with Sets are only tested. Bit sets of a fixed size are covered.
- **How good a widened answer is.** One that gave up every bound at every node would meet the claims. What widening keeps, and what narrowing, tightening and guesses win back, is only tested.
- **A transfer that calls `solve`,** or that fails with `Unfinished` or `UnknownNode` itself. What's said above of `steps` and of those two failures leaves it out.
- **`must terminate` in your project refuses the package,** and `stet add` reports "3 loops that may not terminate". Those loops in the code are proved to end, if only when `steps` runs out, but neither check uses that proof. Put `claim terminates` on your own function instead, as test/lawful.stet does. You can prove that in your own project with any options and guesses, and likewise `claim never panics`, if the same is true of the functions that you pass.

## What's only tested
- The order is the one in Bourdoncle's paper, and `solve` follows his recursive strategy, so inner loops settle first.
- `Unfinished` and `UnknownNode` name the right node.
- Widening happens only on the way round a loop, and narrowing wins back bounds in the passes described.
- Answers, rounds of tightening and the taking of guesses agree with plain models, and guesses leave the order alone.
- More rounds never give a larger answer. With monotone transfers, nor does guessing an earlier answer's facts at every head.
- Tightening takes no steps when it can do nothing, and a fresh solve's work goes by its loop. An edge that adds nothing costs no join.
- Solving usually takes far fewer steps than the bound, and graphs of a million nodes get the right answer.
- The examples above print what they show, and a library for Python can pass on the two failures.
- A project can add the package, and prove test/lawful.stet's claims, and that its own calls end and never panic. That's tried by hand, for a few types of fact (slow/added.sh).

To change the package, begin with the map of its files in DEVELOPING.md.
