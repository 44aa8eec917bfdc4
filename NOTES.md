# Notes

## Open questions about the spec
None.

## Rules that must always hold
1. An answer misses nothing. It includes my starting facts, and no edge has anything to add to it,
   with or without widening, narrowing and tightening, and whatever I guess.
2. Without widening, an answer has nothing extra. It's the least solution, the one that I'd get by
   updating every node over and over.
3. With a proper widening, solving finishes, even if my facts could climb forever. A proper
   widening is one that can't go on raising a fact forever when it's applied again and again.
4. Narrowing and tightening never make any node's fact larger, and neither does allowing another
   round.
5. Solving never takes more steps than my budget, and I'm never handed half-done facts as an answer.
6. Nodes are visited in Bourdoncle's order, and an inner loop settles before the loop around it goes
   round again. Guesses never change that order, or which nodes are heads.
7. Solving doesn't panic, unless one of my own functions does.
8. What README.md says I can prove about my own call, I can prove in my own project.
9. In narrowing and tightening, an edge that adds nothing to what's gathered so far costs no join.

## Other rules
- A transfer belongs to an edge. A node's transfer is one that ignores where the edge leads.
- A loop's head is the first of its nodes that a depth-first search reaches. The search begins at
  the starts, in the order given, and then at the lowest numbers. So with widening, the order of the
  starts and of the edges can change how large an answer is.
- Every node is solved, even one that no start leads to, since a transfer may make something out of
  the bottom fact.
- A fact that enters a loop from outside is joined where it enters. If that isn't the head, it's
  widened when it gets there.
- If what arrives at a node and what's gathered there cover each other, the gathered fact is kept.
- `UnknownNode` names the first bad node in a graph's pairs. From `solve`, it names the first bad
  start, or if there's none, the first bad guess. That comes before any step, even without a
  widening.
- A round of tightening goes through the nodes in order. One that heads no loop falls to what its
  starts and edges now give it. A loop is solved afresh, and whether or not its fresh facts are kept,
  what's inside it is then treated likewise, and last its head is narrowed once more. A round that
  lowered a fact ends by following each edge, as a check.
- A fresh solve begins from the loop's own starts and what now enters it at any node. It widens and
  narrows at the same heads, with the same limit on passes, and follows no edge that leaves the loop.
