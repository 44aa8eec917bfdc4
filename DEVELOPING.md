# Working on this package
README.md is for its users, and NOTES.md has the rules that a change must keep.

## A map of the files
Begin with `solve`, in fixpoint.stet. It orders the nodes, and then climbs, narrows and tightens. `stet doc FILE --code` prints a file without its claims and proofs.

These are the parts of the module `fixpoint`, in the order to read them.

| Code | What it holds | Its lemmas |
|-|-|-|
| fixpoint.stet | The public types, and `solve` with its claims | |
| problem.stet | The `Problem` that each phase works on, and what a node's *floor* is | |
| solver.stet | The `Solver`, which takes a step and pays for it | |
| climbing.stet | Raising the facts until they settle, with widening | climbing_lemmas.stet |
| guesses.stet | The guesses that heads take in place of widening | |
| narrowing.stet | Narrowing, and lowering one node | narrowing_lemmas.stet |
| tightening.stet | The rounds of tightening | |
| afresh.stet | Solving one loop afresh, within a round | afresh_lemmas.stet |

| Only for proofs | What it holds |
|-|-|
| laws.stet | What a user has to obey, and the terms in `solve`'s claims |
| invariants.stet | The solver's private terms, and what it keeps true |
| finishing.stet | Why solving finishes, with the bounds on steps |

The other modules know nothing of facts.

| Module | What it holds |
|-|-|
| digraph.stet | `Graph` and `Edge` |
| order.stet | `Order`. Its part loops.stet cuts a loop out as a `LoopGraph`, and layout.stet and counting.stet are for proofs |
| search.stet, nesting.stet, union_find.stet | Finding the nested loops that an order is laid out from |
| worklist.stet | Which node climbing visits next |
| budget.stet | The count of steps, and its limit |
| failures.stet | `UnknownNode` and `Unfinished` |

## The tests
| Where | What it holds | What runs it |
|-|-|-|
| .tests files at the top | Tests of the module with the same name, which see its private parts. samples.tests only makes graphs | `stet test` |
| tests/ | Tests of `solve`, which see only what a user would | `stet test` |
| demo/ | Example programs, each with a test of what it prints | `stet test` |
| test/ | Whole programs and scripts: large graphs, claims about ordinary calls (lawful.stet), README.md's examples and a build for Python | `stet test --scripts` |
| slow/ | added.sh, which is described below | You do |
| proofs/ | Proofs that took a long search. Commit what `stet prove` saves there | `stet prove` |

Seven files in tests/ hold only helpers. bit_sets, counts, sets and ranges are types of fact, routines builds programs to analyze, model is a plain solver to compare with, and helpers has the rest. The programs in demo/ and test/ can't import those, so each has its own lattice.

The gate is .ci/run.

## Proofs in a user's project
Users can prove that their own calls end and never panic (rule 8 in NOTES.md). Their project has to show again, for their type of fact, that none of the package's guards fails, and it has less to go on than `stet prove` has here. `stet add` uses only *short* claims and invariants, and a user's proofs can't count on any others. A short one compares sizes and numbers, and may use `all` or `any`, but doesn't need a spec function that loops, a `sum` or a `has`.

**So whatever a guard needs must be stated in a short form,** in a `where`, a plain `require`, or a claim or an invariant of its own. Keep that line even if a longer one says the same, and give it a comment so that `stet prove --prune` keeps it. `Order.new`, `Order.loop_graph` and `Solver.go_round` have such lines.

**And a function whose guards rest on claims mustn't ask generic code to meet a `proved require`.** Each user's project would then have to prove that generic code's long claims again. That's why `Worklist.add` has none.

**The gate doesn't notice when this breaks.** After you change code, a claim or a proof, run `sh slow/added.sh` from the top. It adds the package to a new project and proves calls there, which takes some five minutes.
