# Notes

## Open questions about the spec
- **Do transfers belong to nodes or to edges?** SPEC.md says that facts are pushed along edges, so a
  transfer belongs to an edge. A node's transfer is one that ignores where the edge leads.
- **What is a step?** One call of the transfer function, since that's the work that a user can see.
- **Is it "unfinished" if the budget runs out while narrowing?** The facts are safe to use by then,
  but SPEC.md makes no exception, so it is.
- **What is a "proper" widening?** One that can't go on raising a fact forever when it's applied
  again and again, as in the textbooks.
- **What if transfers aren't monotone, and narrowing leaves an edge with something to add?** All of
  the narrowing is undone, so the answer is larger but still misses nothing. The alternative is to
  fail.
- **Should a transfer's own `Unfinished` or `UnknownNode` be told apart from the solver's?** They
  reach the caller as they are. The alternative is to wrap every transfer's failure in a new type.

## Rules that must always hold
1. An answer misses nothing. It includes my starting facts, and no edge has anything to add to it,
   with or without widening and narrowing.
2. Without widening, an answer has nothing extra. It's the least solution, the one that I'd get by
   updating every node over and over.
3. With a proper widening, solving finishes, even if my facts could climb forever.
4. Narrowing never makes an answer larger.
5. Solving never takes more steps than my budget, and I'm never handed half-done facts as an answer.
6. Nodes are visited in Bourdoncle's order, and an inner loop settles before the loop around it goes
   round again.
7. Solving doesn't panic, unless one of my own functions does.

## Other rules
- Every node is solved, even one that no start leads to, since a transfer may make something out of
  the bottom fact.
- Starting facts for the same node are joined.
- A loop's head is the first of its nodes that a depth-first search reaches. The search begins at
  the starts, in the order given, and then at the lowest numbers. So with widening, the order of the
  starts and of the edges can change how large an answer is.
- A fact that enters a loop from outside is joined where it enters. If that isn't the head, it's
  widened when it gets there.
- Narrowing stops early after a pass that changes nothing.
- `Unfinished` has no facts. It has the steps taken, and the source of the edge that was next.
