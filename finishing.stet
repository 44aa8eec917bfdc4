// Why solving finishes. Each sweep over the order follows an edge at most once, the sweep only goes
// back when a loop has raised its head, and a head can only be raised so many times.

part of fixpoint

// Whether a head that holds `fact` can be raised by its loop at most `rises` more times, whatever
// is joined to it in between. Without a widening, that's to say that no chain above it is longer.
pub spec fn Lattice.stops_within(self, fact: Fact, rises: Int) -> Bool {
  decreases rises

  rises >= 0 and every before: Fact, arriving: Fact {
    if @is_under(fact, before) and @is_fact(arriving) and not @is_at_most(arriving, before) {
      rises > 0 and @stops_within(@raised(before, arriving), rises - 1)
    }
  }
}

// What a head's fact becomes when something new comes round its loop, and it takes no guess.
pub spec fn Lattice.raised(self, before: Fact, arriving: Fact) -> Fact {
  joined = @join(before, arriving)
  widen = @widen else return joined
  widen(before, joined)
}

// Enough steps to climb, if a head rises at most `rises` times.
pub spec fn steps_to_climb(graph: Graph, rises: Int) -> Int {
  graph.edges.size * (1 + rises * graph.node_count)
}

// Enough steps for narrowing's passes, and for checking what the last one left.
pub spec fn steps_to_narrow(graph: Graph, passes: Int) -> Int { graph.edges.size * (passes + 1) }

// Enough steps to solve one loop afresh: to follow the edges that enter it, to climb and to narrow.
spec fn steps_to_solve_afresh(graph: Graph, rises: Int, passes: Int) -> Int {
  opaque
  graph.edges.size + steps_to_climb(graph, rises) + steps_to_narrow(graph, passes)
}

// Enough steps for a round of tightening. It solves a loop afresh at most once for each node, and
// follows each edge once to lower its target and once as a check.
pub spec fn steps_to_tighten(graph: Graph, rises: Int, passes: Int) -> Int {
  graph.node_count * steps_to_solve_afresh(graph, rises, passes) + 2 * graph.edges.size
}

// Whether a head can be raised by its loop at most `rises` times, if it takes no guess.
spec fn Problem.stops_within(self, rises: Int) -> Bool {
  @lattice.stops_within(@lattice.bottom, rises)
}

// The most times that a head rises, if widening can raise it `rises` times. It takes its guess at
// most once, since whatever raises it after that is more than the guess covers.
spec fn Problem.with_guess(self, rises: Int) -> Int { rises + Int(not @guesses.is_empty()) }

// The bounds above, for a problem's own graph, guesses and limit on passes.
spec fn Problem.steps_to_climb(self, rises: Int) -> Int {
  steps_to_climb(@graph, @with_guess(rises))
}

spec fn Problem.steps_to_narrow(self) -> Int { steps_to_narrow(@graph, @passes) }

spec fn Problem.steps_to_solve_afresh(self, rises: Int) -> Int {
  steps_to_solve_afresh(@graph, @with_guess(rises), @passes)
}

spec fn Problem.steps_to_tighten(self, rises: Int) -> Int {
  steps_to_tighten(@graph, @with_guess(rises), @passes)
}

// Whether each node's loop has raised it as many times as `risen` says, out of those that it can.
spec fn Lattice.has_risen(self, guesses: Guesses<Fact>, facts: [Fact], risen: [Int]) -> Bool {
  opaque
  risen.size == facts.size and every node in 0..facts.size, rises: Size {
    if @stops_within(@bottom, rises) {
      @has_rises_left(guesses, node, facts[node], rises - risen[node])
    }
  }
}

// Whether widening can raise a node at most `left` more times. Once the node covers its guess, one
// of the rises that were taken from `left` may have been that guess, and not a widening.
spec fn Lattice.has_rises_left(
  self,
  guesses: Guesses<Fact>,
  node: Size,
  fact: Fact,
  left: Int,
) -> Bool {
  @stops_within(fact, left)
    or (guesses.get(node) is some(guess)
      and @is_under(guess, fact)
      and @stops_within(fact, left + 1))
}

// This is why a fact that's joined to a head can't give it any more rises.
proof fn larger_facts_stop_too<Fact: Owned + Copy>(
  lattice: Lattice<Fact>,
  lower: Fact,
  upper: Fact,
  rises: Int,
) {
  require lattice.is_lawful(), lattice.is_under(lower, upper)
  claim if lattice.stops_within(lower, rises) { lattice.stops_within(upper, rises) }
}

proof fn a_rise_is_counted<Fact: Owned + Copy>(
  lattice: Lattice<Fact>,
  guesses: Guesses<Fact>,
  facts: [Fact],
  risen: [Int],
  node: Size,
  arriving: Fact,
  is_repeat: Bool,
) {
  require lattice.is_lawful(),
    lattice.can_take(guesses),
    lattice.has_risen(guesses, facts, risen),
    node < facts.size,
    risen.size == facts.size
  require lattice.is_fact(facts[node]),
    lattice.is_fact(arriving),
    not lattice.is_at_most(arriving, facts[node])

  spec after = if is_repeat {
    lattice.guessed_or_raised(guesses, node, facts[node], arriving)
  } else {
    lattice.join(facts[node], arriving)
  }

  claim lattice.has_risen(
    guesses,
    facts.with_item_at(node, after),
    risen.with_item_at(node, risen[node] + Int(is_repeat)),
  )

  before = facts[node]
  prove lattice.is_under(before, after) and lattice.is_under(arriving, after)
  prove every rises: Size {
    if lattice.has_rises_left(guesses, node, before, rises - risen[node]) {
      lattice.has_rises_left(guesses, node, after, rises - risen[node] - Int(is_repeat))
    }
  } by {
    // A fact that's only joined or guessed leaves the head no more widenings than it had.
    larger_facts_stop_too(lattice, before, after, rises - risen[node])
  }
}

// The sweeps so far, with the one that's under way, fit in the steps that climbing can take.
proof fn sweeps_are_few<Fact: Owned + Copy>(
  problem: Problem<Fact>,
  facts: [Fact],
  risen: [Int],
  restarts: Int,
) {
  require problem.lattice.has_risen(problem.guesses, facts, risen),
    facts.size == problem.graph.node_count,
    restarts <= risen.sum()
  claim every rises: Size {
    if problem.stops_within(rises) {
      problem.graph.edges.size * restarts + problem.graph.edges.size
        <= problem.steps_to_climb(rises)
    }
  } by {
    prove every times in risen { times <= problem.with_guess(rises) }
    prove risen.sum() <= problem.with_guess(rises) * problem.graph.node_count
  }
}

// Climbing and narrowing one loop takes no more steps than the bounds for the whole graph allow.
proof fn a_part_takes_fewer_steps<Fact: Owned + Copy>(whole: Problem<Fact>, inner: Problem<Fact>) {
  require inner.guesses.is_empty() or not whole.guesses.is_empty(), inner.passes == whole.passes
  require inner.graph.node_count <= whole.graph.node_count,
    inner.graph.edges.size <= whole.graph.edges.size
  claim inner.steps_to_narrow() <= whole.steps_to_narrow()
  claim every rises: Size { inner.steps_to_climb(rises) <= whole.steps_to_climb(rises) }
}

// What a round has spent up to some position leaves it enough for one more loop.
proof fn one_more_loop_fits<Fact: Owned + Copy>(problem: Problem<Fact>, position: Size) {
  require position < problem.graph.node_count
  claim every rises: Size {
    each_loop = problem.steps_to_solve_afresh(rises)
    each_loop >= 0 and position * each_loop + each_loop <= problem.graph.node_count * each_loop
  }
}

// A phase that `solve` leaves out only leaves more of its bound to spare.
proof fn skipping_takes_fewer_steps<Fact: Owned + Copy>(problem: Problem<Fact>, max_rounds: Size) {
  claim problem.steps_to_narrow() >= 0
  claim every rises: Size { max_rounds * problem.steps_to_tighten(rises) >= 0 }
}
