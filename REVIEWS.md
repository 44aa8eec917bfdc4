# Reviews
The bugs and questions below are all settled. README.md and NOTES.md say what holds today.

## 2027-01-07, at 40c824f: no bug found

### What I tried
All of it ran from a new project that had added the package with `stet add`.
- 60,000 random problems, compared with a separate model of Bourdoncle's paper and of NOTES.md. They had ranges for up to three variables, counted loops and tangles, reversed graphs, monotone transfers and others, right and wrong guesses, bad nodes, and many settings of each option. Every order, fact, count of steps or rounds, and failure was the same.
- 5,000 programs of counted loops, with the least solution as their guesses, which each then got. In 3,000 rows of loops, one round of tightening gave what nine did.
- An empty graph, each option at its largest, a repeated guess, and a transfer that calls `solve`.
- Half a million nodes with Lists as facts, a guess at each and a round of tightening: as a row of loops, that row inside a loop, a switch, a hub and a loop with an edge back from each node. Each took about a second at most.
- README.md's example, the demos and the large tests, which print what it says.

### For the owner to decide
Each of these follows from the rules as they're written, so I don't count it as a bug. But each could hurt a user.

1. **Facts that can rise many times take minutes on a tangled graph, where updating every node over and over takes seconds.** The answers are right. Such a graph's loops nest very deeply, and SPEC.md has each inner loop settle first. Without widening, any order gives the same answer. Should `solve` be free to use another there?

   | Input, with no widening | `solve` | Going over the edges until nothing changes |
   |-|-|-|
   | A catalogue of 4,000 tables. Each starts with a tag of its own in a `Set`, and feeds 3 random tables unchanged. | 112 s, 1,434,870 steps | 6 s, 108,000 steps |
   | The same with 20,000 tables, and bit sets | 44 s, 37 million steps | 0.5 s, 600,000 steps |
   | Shortest distances, as Ints, from a corner of a 500 × 500 grid, with edges both ways of random lengths 1 to 100 | 61 s, 1.0 billion steps | 0.8 s, 157 million steps |
   | The same, 1,000 × 1,000 | stopped after 8 minutes | 7 s |

2. **A guess that's exactly right can lose a bound that no guess keeps.** Count i to 5, inside it j to 3, and inside that k to 2, with widening and narrowing. With no guess, the end has i = [5, 5]. Guess just the innermost head's least fact, i = [0, 4], j = [0, 2] and k = [0, 2], and the end has i = [5, ∞]. The ticket only allows for a *generous* guess doing harm. With exact guesses at a random half of the nodes, 1,151 of 5,000 programs of counted loops lost a bound in this way. Guesses that were too small did it too. With nine rounds of tightening none did, nor did exact guesses at every head.

3. **One round of tightening can take thousands of times as long as solving.** Take 10,000 nodes with 3 random edges from each, whose transfers count up to 10. Solving takes 90,030 steps and 0.02 s, and with one round, 144 million and 27 s. With 20,000 nodes it's 3 minutes. README.md gives this cost by the depth of nesting, but a user may not know that a tangle nests thousands deep. If `max_steps` stops the round, the narrowed answer is lost as well.

4. **A guess that's wrong in one variable is dropped whole, and silently** (the open question in NOTES.md). Count i to 10, then j to 10, and guess i = [0, 10] and j = [1, 1] at the first head. The end has i = [10, ∞], as with no guess, and nothing in the answer says why.

5. **A transfer that remembers earlier calls can get an answer that isn't a solution.** On 0 → 1 → 2, have each edge give a shared number, which is 0 until the second edge sets it to 5. The answer is [0, 0, 5], though the first edge would now give 5. The laws in README.md didn't rule such a transfer out.

## 2027-01-07, at 4e52af1: two bugs, neither of which makes an answer unsafe

### Bugs
1. **A project that adds the package can't prove that its call of `solve` ends, or never panics, once it tightens.** In a new project, after `stet add PATH vendor/fixpoint`:

   ```stet
   import vendor/fixpoint { Edge, Graph, Lattice, Options, solve }

   fn join(a: Int, b: Int) -> Int { max(a, b) }
   fn is_at_most(a: Int, b: Int) -> Bool { a <= b }
   fn widen(_old: Int, _new: Int) -> Int { Int.max_value() }
   fn narrow(_old: Int, new: Int) -> Int { new }
   fn transfer(_edge: Edge, fact: Int) -> Int { fact }

   pub fn analyze(graph: Graph) -> List<Int> {
     claim terminates

     lattice = Lattice { bottom: 0, join, is_at_most, widen, narrow }
     solve(graph, lattice, [(0, 1)], transfer, Options { max_tightening_rounds: 1 }).facts
   }

   fn main() { _ = analyze(Graph.new(1, [(0, 0)])) }
   ```
   - **Right:** it's proved. README.md says "Put `claim terminates` on your own function instead, as test/lawful.stet does."
   - **Seen:** `stet prove --thorough` says "not proved: it depends on `analyze`, which isn't proved to return", and `stet release` builds nothing. `claim never panics` is refused too. With 0 rounds, `claim terminates` is proved. With the options as a parameter, the two claims are refused unless the lattice lacks `widen` or `narrow`.
   - test/lawful.stet itself, copied there with only its import changed, fails on those two claims of `tightened_bounds` and of `guessed_bounds`. It passes in a clone of this project, so the gate doesn't see this.

2. **Loops in a row can need a round of tightening each.** With the facts and terms of the ticket's cases, count x to 10, then z to 10. Follow that with *n* loops, each of a head, a body and an exit. The edge into the head sets z to min(x, 100). The edges from the head to the body, and from the body to the exit, change nothing. Two edges lead from the body back to the head: one sets x to 10, and the other sets x to 10 and z to 15. No loops nest, and the transfers are monotone.
   - **Right:** with one round, the end has x = [10, 10]. README.md says "One round serves any number of loops in a row", as did the ticket for tightening (386bfab).
   - **Seen:** the end has x = [10, ∞] with any limit up to *n*, and [10, 10] only after *n* + 1 rounds. For *n* = 1,000 that's 18.6 million steps, against 32,067 for one round. If the exits leave from the heads, one round does it.
   - It's rare: 1 of 100,000 random rows of loops gained from a second round, or 2,090 with one pass of narrowing. The steps that NOTES.md gives for a round allow it, so it may be the promise that has to change.

### What I tried
All of it ran from a new project that had added the package.
- 50,000 random problems, each with its facts written in 14 ways, such as optionals whose `none` is the top or the bottom, nested optionals, floats with NaN, Maps, arrays and a recursive variant. Facts, steps and rounds all agreed, and `widen` and `narrow` only got the pairs that their laws speak of.
- 400,000 random programs with `if`, `break`, do-while and copies between variables, each also run on plain numbers. None of the 66 million states fell outside the answer. Passing an answer back as guesses never gave a larger one.
- A transfer that fails at each call in turn (45,172 solves), and eight solves of one graph at once, in tasks whose transfers yield and on several cores.
- Builds for JavaScript and Wasm, which gave the native answers on 20,000 problems and on 200,000 nodes.
- 14 shapes of graph, of up to a million nodes, forward and reversed, with one start and with one at each node. Each took 2 s at most, but for a two-way tree with a round of tightening, at 7 to 19 s. A development build showed no quadratic cost.
- `stet release` with those 14 ways of writing facts, `stet prove deps`, and a claim that an answer over my own ranges is a solution. All passed.

### For the owner to decide
These are numbered on from the last review's, which are still open.

6. **Without widening, the work can double with every two nodes.** This is worse than 1, where the graphs were large. Take shortest distances from a₀, over nodes a₀, b₀, …, aₖ, bₖ. For each i < k, give the edges aᵢ → aᵢ₊₁ of length 2^(k − i), aᵢ → bᵢ₊₁ and bᵢ₊₁ → aᵢ₊₁ of length 0, and bᵢ₊₁ → bᵢ of length 2^40. Add aₖ → bₖ of length 2^40. With 42 nodes, `solve` takes 5 million steps, and with 58 it takes 1.3 billion and 28 s, where going over the edges until nothing changes takes 226. A plain 2 × 10,000 grid, with edges both ways of random lengths 1 to 100, takes 66 s against 0.09 s.

7. **Narrowing copies a large fact once for each edge that leads to it, though nothing rises.** Start one node with a `Set` of 200,000 Ints, and have 200,000 nodes with empty Sets feed it. Solving takes 0.05 s. With a `narrow` that returns the new fact, it takes 99 s. README.md only warns of a new fact "each time that one rises".

8. **Tightening can hand the transfer a larger fact than solving without it ever did.** Count x to 10, then z to 10, then set z to min(x, 100) and count it on to 20. Have the transfer fail if z is unbounded at that last head, as a check for overflow would. With 0 rounds, solving succeeds, and the head has z = [10, 100]. With 1 round it fails, since the fresh solve widens z on its way to [10, 20]. A transfer that logs warnings would log a false one.

9. **A library that passes on the package's failures can't be built for Python.** An `export fn` that says `fails UnknownNode | Unfinished` is refused by `stet build --lib python`: "It fails with a type that isn't pub, or that's in a private module." The same file builds for JavaScript and Wasm.
