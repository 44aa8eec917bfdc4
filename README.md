# fixpoint
A Stet package that pushes facts around a graph with cycles until they settle. SPEC.md describes it.
