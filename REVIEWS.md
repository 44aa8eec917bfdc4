# Reviews

## 2027-01-07, at 40c824f: no bug found

### What I tried
All of it ran from a new project that had added the package with `stet add`.
- 60,000 random problems, compared with a separate model of Bourdoncle's paper and of NOTES.md. They had ranges for up to three variables, counted loops and tangles, reversed graphs, monotone transfers and others, right and wrong guesses, bad nodes, and many settings of each option. Every order, fact, count of steps or rounds, and failure was the same.
- 5,000 programs of counted loops, with the least solution as their guesses, which each then got. In 3,000 rows of loops, one round of tightening gave what nine did.
- An empty graph, each option at its largest, a repeated guess, and a transfer that calls `solve`.
- Half a million nodes with Lists as facts, a guess at each and a round of tightening: as a row of loops, that row inside a loop, a switch, a hub and a loop with an edge back from each node. Each took about a second at most.
- README.md's example, the demos and the large tests, which print what it says.

### For the owner to decide
Each of these follows from the rules as they're written, so I don't count it as a bug. But each could hurt a user.

1. **Facts that can rise many times take minutes on a tangled graph, where updating every node over and over takes seconds.** The answers are right. Such a graph's loops nest very deeply, and SPEC.md has each inner loop settle first. Without widening, any order gives the same answer. Should `solve` be free to use another there?

   | Input, with no widening | `solve` | Going over the edges until nothing changes |
   |-|-|-|
   | A catalogue of 4,000 tables. Each starts with a tag of its own in a `Set`, and feeds 3 random tables unchanged. | 112 s, 1,434,870 steps | 6 s, 108,000 steps |
   | The same with 20,000 tables, and bit sets | 44 s, 37 million steps | 0.5 s, 600,000 steps |
   | Shortest distances, as Ints, from a corner of a 500 × 500 grid, with edges both ways of random lengths 1 to 100 | 61 s, 1.0 billion steps | 0.8 s, 157 million steps |
   | The same, 1,000 × 1,000 | stopped after 8 minutes | 7 s |

2. **A guess that's exactly right can lose a bound that no guess keeps.** Count i to 5, inside it j to 3, and inside that k to 2, with widening and narrowing. With no guess, the end has i = [5, 5]. Guess just the innermost head's least fact, i = [0, 4], j = [0, 2] and k = [0, 2], and the end has i = [5, ∞]. The ticket only allows for a *generous* guess doing harm. With exact guesses at a random half of the nodes, 1,151 of 5,000 programs of counted loops lost a bound in this way. Guesses that were too small did it too. With nine rounds of tightening none did, nor did exact guesses at every head.

3. **One round of tightening can take thousands of times as long as solving.** Take 10,000 nodes with 3 random edges from each, whose transfers count up to 10. Solving takes 90,030 steps and 0.02 s, and with one round, 144 million and 27 s. With 20,000 nodes it's 3 minutes. README.md gives this cost by the depth of nesting, but a user may not know that a tangle nests thousands deep. If `max_steps` stops the round, the narrowed answer is lost as well.

4. **A guess that's wrong in one variable is dropped whole, and silently** (the open question in NOTES.md). Count i to 10, then j to 10, and guess i = [0, 10] and j = [1, 1] at the first head. The end has i = [10, ∞], as with no guess, and nothing in the answer says why.

5. **A transfer that remembers earlier calls can get an answer that isn't a solution.** On 0 → 1 → 2, have each edge give a shared number, which is 0 until the second edge sets it to 5. The answer is [0, 0, 5], though the first edge would now give 5. The laws in README.md didn't rule such a transfer out.
