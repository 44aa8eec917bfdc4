# Notes

## Open questions about the spec
None.

## Rules that must always hold
1. An answer misses nothing. It includes my starting facts, and no edge has anything to add to it,
   with or without widening, narrowing and tightening, and whatever I guess.
2. Without widening, an answer has nothing extra. It's the least solution, the one that I'd get by
   updating every node over and over.
3. With a proper widening, solving finishes, even if my facts could climb forever. A proper
   widening is one that can't go on raising a fact forever when it's applied again and again.
4. Narrowing never makes an answer larger. Tightening never makes any node's fact larger, and
   neither does allowing another round.
5. Solving never takes more steps than my budget, and I'm never handed half-done facts as an answer.
6. Nodes are visited in Bourdoncle's order, and an inner loop settles before the loop around it goes
   round again.
7. Solving doesn't panic, unless one of my own functions does.
8. Guesses never change the order of the nodes, or which of them are heads.
9. What README.md says I can prove about my own call, I can prove in my own project.
10. In narrowing and tightening, an edge that adds nothing to what's gathered so far costs no join.

## Other rules
- A transfer belongs to an edge. A node's transfer is one that ignores where the edge leads.
- A step is one call of the transfer, whether it's made in climbing, narrowing or tightening.
- Running out of steps while narrowing or tightening is unfinished, though the facts are safe by then.
- A transfer's failure reaches the caller as it is, even if it's an `Unfinished` or an `UnknownNode`.
- If transfers aren't monotone, and narrowing leaves an edge with something to add, all of the
  narrowing is undone, and solving doesn't fail.
- Every node is solved, even one that no start leads to, since a transfer may make something out of
  the bottom fact.
- Starting facts for the same node are joined.
- A loop's head is the first of its nodes that a depth-first search reaches. The search begins at
  the starts, in the order given, and then at the lowest numbers. So with widening, the order of the
  starts and of the edges can change how large an answer is.
- A fact that enters a loop from outside is joined where it enters. If that isn't the head, it's
  widened when it gets there.
- If what arrives at a node and what's gathered there cover each other, the gathered fact is kept.
- Narrowing stops early after a pass that changes nothing.
- `Unfinished` has no facts. It has the steps taken, and the source of the edge that was next.

### Guesses
- Guesses are (node, fact) pairs, and there are none by default. Those for the same node are joined.
- Where solving would widen at a head, the head takes its guess instead, if that covers both the
  head's fact and what came round. Otherwise it's widened, as it is when it outgrows a guess that it
  took. That goes for the fresh solves of tightening too. A guess that's too small is passed over
  whole and silently, and isn't joined with what the head needs.
- Narrowing and tightening go on from there, so a generous guess may leave a larger answer than
  widening would have. So may exact guesses at only some of the heads.
- A guess isn't a start. It does nothing at a node that heads no loop, at a head to which nothing new
  comes round, or without a widening.
- A guess for a node that isn't in the graph fails with `UnknownNode` before any step, even without a
  widening. That names the first bad start, or if there's none, the first bad guess.
- Taking a guess isn't a step.

### Tightening
- It begins from the narrowed answer, and makes up to `max_tightening_rounds` rounds, 0 by default.
  It takes no steps without a widening, a narrowing and at least one pass of narrowing.
- A round goes through the graph in the usual order, and only lowers facts. A node that heads no loop
  falls to what its starts and edges now give it.
- Each loop is solved afresh, from its own starts and what now enters it at any node. That widens and
  narrows at the same heads, with the same limit on passes, and follows no edge that leaves the loop.
- A loop keeps its fresh facts only if each is at most the one that its node had. Kept or not, what's
  inside the loop is then treated likewise, and last its head is narrowed once more.
- A round that lowered a fact ends by following each edge, as a check. If one has something to add,
  that round alone is undone, and tightening stops. With monotone transfers that never happens.
- Tightening also stops after a round that changes nothing, or at the limit, which isn't a failure.
  `tightening_rounds` counts the rounds that lowered a fact and were kept.
- Solving a loop afresh takes work by that loop and the edges that enter it. The cost doesn't double
  with each level of nesting, and deep nesting doesn't overflow the stack.
