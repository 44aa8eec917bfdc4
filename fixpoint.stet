// Pushes facts along the edges of a graph, which may have cycles, until they settle.
//
// A *solution* gives each node a fact that covers the node's starting facts, and covers what the
// transfer function makes of the fact at the source of each edge that leads to it.
//
// DEVELOPING.md has a map of this module's parts.

pub module

// Every guard here is proved. `must not panic` would also cover the transfers in demo/, so that
// goes on the modules that don't call the user's code, and test/lawful.stet claims it of a whole
// solve.
must only panic explicitly
must terminate

part afresh, climbing, guesses, laws, narrowing, problem, solver, tightening
part afresh_lemmas, climbing_lemmas, finishing, invariants, narrowing_lemmas

import ./budget { Budget, most_steps }
import ./digraph
import ./failures
import ./order as ordering {
  LoopGraph, edges_entering, edges_leaving, edges_to_each, passing_a_node,
}
import ./worklist { Sweep, Worklist }

pub type Graph = digraph.Graph
pub type Edge = digraph.Edge
pub type UnknownNode = failures.UnknownNode
pub type Order = ordering.Order
pub type Unfinished = failures.Unfinished

// How facts compare and combine. Facts are only ever compared by `is_at_most`.
pub data Lattice<Fact: Owned + Copy> {
  // The fact that says nothing, which every other fact covers.
  bottom: Fact,
  // The least fact that covers both.
  join: fn(Fact, Fact) -> Fact,
  // Whether the second fact covers the first. It has to be reflexive and transitive.
  is_at_most: fn(Fact, Fact) -> Bool,
  // Cuts a climb short, when a fact comes round a loop and raises its head. It's given the head's
  // old fact and a new one that covers that, and the result has to cover the new one. For solving
  // to finish, no fact can be widened to a larger one forever.
  widen: (fn(Fact, Fact) -> Fact)? = none,
  // Wins back some of what widening gave up, once the facts have settled. It's given a head's old
  // fact and a new one that the old one covers, and the result has to lie between the two. If
  // the transfers aren't monotone, and narrowing doesn't end on a solution, it's undone.
  narrow: (fn(Fact, Fact) -> Fact)? = none,
}

pub data Options {
  // The most calls of `transfer` to make, before failing with Unfinished. There's no limit if this
  // is none.
  max_steps: Size? = none,
  // The most times that narrowing goes over the graph. It stops sooner if a pass changes nothing.
  // Reaching this limit isn't a failure, but each edge is then followed once more, as a check.
  max_narrowing_passes: Size = 4,
  // The most rounds of tightening, in which each loop is solved afresh from what now enters it, to
  // win back what narrowing couldn't. It needs a widening, a narrowing and at least one pass of
  // that. It stops sooner if a round changes nothing, and reaching this limit isn't a failure.
  max_tightening_rounds: Size = 0,
}

// `facts` has a fact for each node, and `steps` is how many calls of `transfer` it took.
// `tightening_rounds` counts the rounds that lowered a fact and were kept. A higher limit on them
// can only help if this has reached it.
pub data Solution<Fact: Owned + Copy> {
  facts: List<Fact>,
  steps: Size,
  tightening_rounds: Size = 0,
}

// Returns the least solution, if `transfer` is monotone and no fact can climb forever. With a
// widening, it returns a solution that covers the least one, and may be larger.
//
// `starts` has (node, fact) pairs, and those for one node are joined. `transfer` is given an edge
// and the fact at its source, and returns what arrives at its target. If it fails, so does this.
//
// `guesses` has such pairs too. Where a head would be widened, it takes its guess instead, provided
// that the guess covers its fact and what came round. So a wrong guess can't make an answer unsafe.
pub fn solve<Fact: Owned + Copy, E>(
  graph: Graph,
  lattice: Lattice<Fact>,
  starts: [(Int, Fact)],
  transfer: fn(Edge, Fact) -> Fact fails E,
  options: Options = Options {},
  guesses: [(Int, Fact)] = [],
) -> Solution<Fact> fails UnknownNode | Unfinished | E {
  spec is_lawful = are_lawful(graph, lattice, transfer)
    and (every start in starts { lattice.is_fact(start.1) })
    and every guess in guesses { lattice.is_fact(guess.1) }

  // The answer misses nothing, however wrong the guesses.
  claim if succeeds and is_lawful { is_solution(result.facts, graph, lattice, starts, transfer) }

  // Without widening, it has nothing extra.
  claim if succeeds and is_exact(graph, lattice, transfer) {
    every other: List<Fact> {
      if is_solution(other, graph, lattice, starts, transfer) {
        lattice.covers(other, result.facts)
      }
    }
  }

  // It finishes, unless a head can go on rising. So this many steps are always enough. Taking a
  // guess is one more rise than widening alone would make.
  claim every rises: Size {
    if is_lawful and lattice.stops_within(lattice.bottom, rises) {
      all_rises = rises + Int(not guesses.is_empty())
      enough = steps_to_climb(graph, all_rises)
        + steps_to_narrow(graph, options.max_narrowing_passes)
        + options.max_tightening_rounds * steps_to_tighten(
          graph, all_rises, options.max_narrowing_passes,
        )
      if succeeds {
        result.steps <= enough
      } else if fails Unfinished(unfinished) {
        unfinished.steps < enough
      } else {
        true
      }
    }
  }

  claim if succeeds { result.tightening_rounds <= options.max_tightening_rounds }

  // A step is one call of the transfer. This count would include any solve that the transfer makes.
  claim if succeeds { result.steps == call_transfer.calls.size }
  claim if fails Unfinished(unfinished) { unfinished.steps == call_transfer.calls.size }

  // It keeps to its budget, and only gives up for a reason. What's claimed of Unfinished and
  // UnknownNode doesn't hold for a transfer that fails with those itself.
  claim if succeeds and options.max_steps is some(limit) { result.steps <= limit }
  claim if fails Unfinished(unfinished) { unfinished.steps == (options.max_steps else most_steps) }
  claim (fails UnknownNode)
    == ((any start in starts { not 0 <= start.0 < graph.node_count })
      or any guess in guesses { not 0 <= guess.0 < graph.node_count })

  order = Order.new(graph, starts.map(start => start.0))
  guessed = joined_guesses(graph, lattice, guesses)
  passes = options.max_narrowing_passes
  problem = Problem { graph, originals: graph.edges, order, lattice, guesses: guessed, passes }
  var solver = Solver { budget: Budget.new(options.max_steps) }
  floors = starting_facts(graph, lattice, starts)

  // From here on, the claims above are met in the problem's own terms.
  prove if is_lawful { problem.can_tighten(transfer) and lattice.are_facts(floors) }
  proof skipping_takes_fewer_steps(problem, options.max_tightening_rounds)

  // If nothing will be lowered, the floors aren't needed again, and can climb without being copied.
  if lattice.narrow is none or passes == 0 {
    var facts = take floors
    solver.climb(edit facts, problem, transfer)
    return Solution { facts, steps: solver.budget.spent }
  }

  var facts = solver.climb_and_narrow(floors, problem, transfer)
  if lattice.widen is none { return Solution { facts, steps: solver.budget.spent } }

  tightening_rounds =
    solver.tighten(edit facts, floors, options.max_tightening_rounds, problem, transfer)
  Solution { facts, steps: solver.budget.spent, tightening_rounds }
}
