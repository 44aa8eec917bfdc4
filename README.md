# fixpoint
A Stet package that pushes facts along a graph's edges, round any cycles, until they settle. You choose the type of fact and what each edge does to it. It visits nodes in Bourdoncle's weak topological order, so inner loops settle first, and it can widen and narrow at loop heads.

Add it to your project with `stet add PATH vendor/fixpoint`, where PATH is this folder. It needs no grants. Adding it takes up to two minutes, and your project's first `stet prove` or release on another machine takes some 20 seconds more, to confirm that the package can't panic.

```stet
// Traces personal information through a data catalogue, where some jobs feed earlier tables.
import vendor/fixpoint { Graph, Lattice, Options, solve }

fn union(a: Set<Text>, b: Set<Text>) -> Set<Text> { a.union(b) }
fn is_subset(a: Set<Text>, b: Set<Text>) -> Bool { b.has_all(a) }

fn main() {
  tables = ["customers", "orders", "profiles", "reports"]
  jobs = Graph.new(tables.size, [(0, 1), (1, 2), (2, 1), (2, 3)])
  dropped_by_job = ["", "", "", "email"]

  tags = Lattice { bottom: Set<Text>(), join: union, is_at_most: is_subset }
  starts = [(0, Set<Text>.of(["email"])), (2, Set<Text>.of(["age"]))]
  solution = solve(
    jobs,
    tags,
    starts,
    (job, held) => { held.filter(tag => tag != dropped_by_job[job.index]) },
    Options { max_steps: 1000 },
  )

  for node, name in tables {
    Console.print("{name}: {solution.facts[node].keys().join(", ")}")
  }
}
```
```text
customers: email
orders: email, age
profiles: age, email
reports: age
```
demo/ has that program and three more. live_variables.stet is a backward analysis, loop_bound.stet shows widening, narrowing and tightening, and guessed_range.stet shows a guess.

## The calls
| Call | What it does |
|-|-|
| `Graph.new(node_count, pairs)` | Builds a graph from (from, to) pairs, with nodes numbered from 0. Self-loops and parallel edges are fine. |
| `graph.reversed()` | Turns every edge round, for facts that flow backward. |
| `solve(graph, lattice, starts, transfer, options, guesses)` | Returns `facts`, with one for each node, the `steps` that it took, and `tightening_rounds`. `options` and `guesses` can be left out. |
| `Order.new(graph, entries)` | Returns the order that `solve` uses when `entries` are its starts' nodes. It prints as `0 (1 (2 3) 4) 5`. |

`starts` and `guesses` have (node, fact) pairs. `transfer(edge, fact)` says what arrives at `edge.to` when `edge.from` holds `fact`, and `edge.index` is the edge's position in `pairs`. A *solution* covers the starts and all that arrives along each edge. `solve` fails with `UnknownNode` for a start, or else a guess, that isn't in the graph, with `Unfinished` if it runs out of steps, and with anything that `transfer` fails with. If your transfer calls `solve` or `Graph.new`, have it catch their failures and fail with a type of your own, or you won't be able to tell which graph they're about. An `export fn` of yours can pass on `UnknownNode` and `Unfinished`, and in Python each is an exception class with the same fields.

A `Lattice` holds named functions, which have to obey these laws. Nothing checks that they do. The laws only speak of *facts*, which are the values that cover `bottom`, so an Int can hold a count from 0 up. The starts and guesses have to be facts, and `transfer` has to turn facts into facts, and always give the same result for the same edge and fact.

| Field | Its law |
|-|-|
| `is_at_most(a, b)` | It's reflexive and transitive. |
| `bottom` | It's at most itself. |
| `join(a, b)` | It's the least fact that covers both. |
| `widen(old, new)`, optional | It covers `new`, which always covers `old`, and can't go on raising a fact forever. It's applied to what comes round a loop to its head. |
| `narrow(old, new)`, optional | It lies between `new` and `old`. It's applied at loop heads once the facts have settled. If transfers aren't monotone, and narrowing leaves an edge with something to add, all of it is undone. |

| Option | Default | What it limits |
|-|-|-|
| `max_steps` | none | Calls of `transfer`, while climbing, narrowing and tightening. With no limit and no widening, an endless climb runs for years, until `steps` is full at 2^56. |
| `max_narrowing_passes` | 4 | Narrowing's passes over the graph. Reaching it isn't a failure, but each edge is then followed once more, to check what the last pass left. |
| `max_tightening_rounds` | 0 | Rounds of tightening, described below. Reaching it isn't a failure. |

With monotone transfers and no widening, the answer is the least solution. With widening it covers that one and may be larger, even after narrowing and tightening.

Ordering takes near-linear time however deeply loops nest, and nothing is recursive. A node's edges are followed once, and again only when its fact has risen, and then once in each narrowing pass. With small facts that only rise a few times, a million nodes take about half a second, or 3 seconds if 3 million edges tangle them. `join` makes a new fact for each edge that raises one, so for large sets, prefer bit sets. Narrowing and tightening gather a node's fact again from its starts, and an edge that adds nothing to what they've gathered so far costs no join.

**Without widening, the work can be exponential, even on a small graph.** That takes facts that can rise many times, such as distances or large counts, in loops that nest deeply, as they do in a grid, a tangle or any graph whose edges run both ways. An inner loop settles all over again each time that the loop around it brings something new, so each level of nesting can double the work. Shortest distances on a ladder of just 58 nodes take 1.3 billion steps and about 25 seconds, and that doubles with every two more nodes (tests/steps.tests builds it). On a 500 × 500 grid they take a minute. A budget stops it: set `max_steps`, and `solve` fails with `Unfinished` after that many steps.

## Tightening
After "i counts to 10, then j counts to 10", narrowing leaves i with no upper bound, since the widened fact goes on feeding itself round the second loop. Tightening wins that bound back. With the lattice and transfer of demo/loop_bound.stet, where i counts to a million:

```stet
two_loops = Graph.new(3, [(0, 1), (1, 0), (0, 2), (2, 2)])
loose = solve(two_loops, narrowing, starts, transfer)
tight = solve(two_loops, narrowing, starts, transfer, Options { max_tightening_rounds: 1 })
// loose.facts[2] is unbounded, in 15 steps. tight.facts[2] is at_most(1000000), in 34.
```

It begins from the narrowed answer, and does nothing without `widen`, `narrow` and at least one pass of narrowing. A round goes through the order, and solves each loop afresh from its own starts and what now enters it. The loop keeps its fresh facts only if each is at most the one that it had. The loops inside it are then treated likewise, and its head is narrowed again.

One round is usually enough for a row of loops, but each loop in it can need another, as when loops are left from their bodies and not their heads. Nested loops may gain from more too. Tightening stops at the limit, or after a round that changes nothing. If transfers aren't monotone, and a round leaves an edge with something to add, that round alone is undone, and tightening stops. `tightening_rounds` counts the rounds that lowered a fact and were kept. If it equals your limit, more rounds might help. If it's less, they won't.

**Some bounds can still be lost,** however many rounds you allow, since a fresh solve widens too. Say that i enters a loop as 10, and one way round sets it to 15 while another leaves it alone. A fresh solve widens i to [10, ∞], which narrowing can't take back, so it never finds [10, 15] without a guess.

**A fresh solve may hand your transfer a larger fact** than solving without tightening ever did, on its way to a smaller one. If the transfer fails on that fact, so does `solve`.

**Its cost.** Solving a loop afresh takes work by that loop and the edges that enter it. A round does that once for each loop, so an edge inside *d* loops is solved *d* times, and a nest's cost grows with the square of its depth if each solve is linear. A round also copies the facts, follows each edge once to lower its target, and follows it again as a check if anything fell. So where loops don't nest, a round takes a little more than the steps of solving without it. With small facts, solving with one round takes under a second for a million loops in a row, or for loops nested 3,000 deep. But a tangle nests thousands deep, and one round on 10,000 nodes with 3 random edges from each can take half a minute. If `max_steps` runs out in a round, that's `Unfinished`, and you don't get the narrowed answer.

## Guesses
If you know what a loop's head should hold, from a declared range or an earlier run, pass that as a guess. Where solving would widen at that head, the head takes your guess instead, and so it does in tightening's fresh solves. That wins the bound that was lost above. In demo/guessed_range.stet, node 0 counts i to 10, and node 1 has the two ways round:

```stet
graph = Graph.new(2, [(0, 0), (0, 1), (1, 1), (1, 1)])
options = Options { max_tightening_rounds: 1 }
lost = solve(graph, ranges, starts, transfer, options)
won = solve(graph, ranges, starts, transfer, options, guesses: [(1, range(10, 15))])
// lost.facts[1] is [10, ∞]. won.facts[1] is [10, 15].
```

That needs the round of tightening, since i first reaches node 1 as [10, ∞], and then nothing new comes round.

- **A wrong guess is safe.** A head takes its guess only if that covers both the head's fact and what came round. Otherwise it's widened as usual, as it is if it later outgrows the guess. So a guess has to be large enough in every variable to be of use, and you aren't told when it wasn't.
- **A generous guess may leave a larger answer** than widening would have, since `narrow` may not take it back. Guess [0, 100] for a loop that counts to 10, and it ends with [10, 100]. Even an exact guess may, if the loops around it have none.
- **A guess isn't a start.** It does nothing at a node that heads no loop, at a head to which nothing new comes round, or without `widen`. It never changes the order or its heads, which `Order.new` and `is_head` will tell you.

Several guesses for one node are joined, and taking a guess isn't a step.

## What's proved
These hold for any graph.
- A graph holds exactly the edges that it was given. `edges_from` and `edges_to` list each of a node's edges once.
- `Order.new` finishes, and gives a weak topological order. It has each node once, its loops nest, and every edge leads to a later node or back to the head of a loop that holds its source.
- The package's own code never panics, unless you pass a Graph's or an Order's method a node that it doesn't have. Your own functions still may, and memory can run out.
- An answer's `steps` is within `max_steps`, and `Unfinished` is only reported at that limit.
- `steps` counts the calls of `transfer`. They all go through one helper, whose calls are proved to be counted. That none goes round it is only tested.
- An answer's `tightening_rounds` is within `max_tightening_rounds`.
- `solve` fails with `UnknownNode` exactly when a start or a guess is at a node that isn't in the graph.

These also need your lattice, starts, guesses and transfer to obey the laws under "The calls" (laws.stet).
- **An answer misses nothing.** It covers the starts, and `transfer` succeeds on every edge and has nothing to add. That holds with or without widening, narrowing and tightening, and however wrong the guesses.
- **With monotone transfers and no widening, it has nothing extra.** It's at most every other solution.
- **Narrowing only lowers facts, and so does each round of tightening.** That they've left a solution is checked on every call, and with monotone transfers that check is proved to pass. That `solve` then returns the lowered facts is only tested.
- **Solving finishes,** if your functions return and a head can only rise *k* times. That's so if no chain of facts has more than *k* rises, or if widening can raise a fact at most *k* times, whatever is joined to it in between. A proper widening that has no such *k* is only tested to finish.

In that last case, `edges * (2 + k * nodes + max_narrowing_passes)` steps are always enough, plus `edges * (2 + nodes * (3 + k * nodes + max_narrowing_passes))` for each of `max_tightening_rounds` (finishing.stet). If there are any guesses, use *k* + 1 for *k*.

test/lawful.stet shows that the laws can be met. It uses these claims to prove plain statements about counts, bit sets and reachability.

Where the proofs stop:
- **Your own type of fact.** What's said of `solve` is proved for every lattice and transfer whose facts and failures are Ints, and for the particular ones in demo/ and test/. To have it proved for yours, put a claim on your own function that calls `solve`.
- **Facts that are Sets,** as in the first example. The second list needs the lattice's functions to return on every fact, and `is_at_most(bottom, value)` on every value, though a transfer may fail or panic. The union of two huge Sets doesn't fit in one, so answers with Sets are only tested. Bit sets of a fixed size are covered.
- **How good a widened answer is.** One that gave up every bound at every node would meet the claims. What widening keeps, and what narrowing, tightening and guesses win back, is only tested.
- **A transfer that calls `solve`,** or that fails with `Unfinished` or `UnknownNode` itself. What's said above of `steps` and of those two failures leaves it out.
- **`must terminate` in your project refuses the package,** and `stet add` reports "3 loops that may not terminate". Those loops in the code are proved to end, if only when `steps` runs out, but neither check uses that proof. Put `claim terminates` on your own function instead, as test/lawful.stet does. You can prove that in your own project with any options and guesses, and likewise `claim never panics`, if the same is true of the functions that you pass.

## What's only tested
- That the order is Bourdoncle's, among all the weak topological ones: which nodes are heads, and that each loop is no larger than it has to be. It's compared with the algorithm in his paper on every graph of four nodes and on random larger ones.
- That `solve` searches from the starts in the order given, and that inner loops settle first, by comparison with his recursive strategy.
- Which node `Unfinished` or `UnknownNode` names.
- That widening happens only on the way round a loop, and that narrowing wins back a loop's bounds, in the order and the number of passes described.
- Which facts tightening gives, what `tightening_rounds` counts, and that a higher limit repeats a lower one's rounds, so that its answer is no larger. Those are compared with a plain, recursive model, on monotone transfers and on any (tests/rounds.tests).
- Where a guess is taken, that a node's guesses are joined, and that guesses leave the order alone. Those are compared with plain models (tests/strategy.tests and tests/rounds.tests).
- That with monotone transfers, and an earlier answer's facts as the guesses at every head, an answer is no larger than that one.
- That tightening takes no steps without a widening and a narrowing, and that a fresh solve's work goes by its loop (test/large_tightening.stet).
- That an edge which adds nothing costs no join (tests/joins.tests).
- That solving usually takes far fewer steps than the bound, and that graphs of a million nodes get the right answer (test/large.stet).
- That a library for Python can pass on the two failures (test/python.sh).
- That `stet add` accepts the package, and that a project which has added it can prove that its calls end and never panic, for a few types of fact, and can prove all of test/lawful.stet's claims (slow/added.sh, which is run by hand).

The answers are also compared with those from updating every node over and over.
