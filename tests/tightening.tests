// Tightening on chosen programs. rounds.tests has the random ones.

import fixpoint { Edge, Graph, Lattice, Options, Solution, Unfinished, solve }
import ./counts { bounds, count_to, infinity }
import ./helpers { Refused, solve_recording }
import ./model { covers }
import ./ranges { range }
import ./routines { Routine, State, narrowed }

const i = 0
const j = 1
const k = 2
const m = 3

fn rounds(max_tightening_rounds: Size) -> Options { Options { max_tightening_rounds } }

// The range of each variable at a routine's end.
fn at_end(routine: Routine, limit: Size) -> State {
  routine.analyze(rounds(limit)).facts[routine.end]
}

// Counts i to 10, and then j. The heads are 1 and 4, the bodies 2 and 5, and the exits 3 and 6.
fn two_loops() -> Routine {
  var routine = Routine.new(2)
  routine.count(i, 10)
  routine.count(j, 10)
  routine
}

test "narrowing alone loses a loop's bound in the loop that follows it" {
  solution = two_loops().analyze()
  expect solution.facts[3] == [range(10, 10), range(0, 0)]
  expect solution.facts[6] == [range(10, none), range(10, 10)] and solution.steps == 30
  expect two_loops().is_solved_by(solution.facts) and solution.tightening_rounds == 0
  expect two_loops().least()[6] == [range(10, 10), range(10, 10)]
}

test "one round of tightening keeps a bound through the next loop, and more change nothing" {
  solution = two_loops().analyze(rounds(each(1, 5)))
  expect solution.facts[6] == [range(10, 10), range(10, 10)] and solution.tightening_rounds == 1
}

test "tightening stops after a round that changes nothing" {
  expect two_loops().analyze(rounds(Size.largest())) == two_loops().analyze(rounds(2))
}

test "one round of tightening serves a long row of counted loops" {
  var routine = Routine.new(2)
  routine.count(i, 10)
  for _ in 0..9999 { routine.count(j, 10) }
  expect routine.analyze().steps == 150_000

  solution = routine.analyze(Options { ..rounds(1), max_steps: 750_000 })
  expect solution.facts[routine.end] == [range(10, 10), range(10, 10)]
}

// Three more loops follow those two, and each is left from its body. Each sets j to i on the way
// in, if that's at most 100. Both ways round set i to 10, and one also sets j to 15.
fn stubborn_row() -> Routine {
  var routine = two_loops()
  for _ in 0..3 {
    routine.then(j, :copy_of(i))
    routine.also(j, :if_at_most(100))
    head = routine.end
    routine.then(i, :add(0))
    routine.link(routine.end, i, :set(10), head)
    routine.link(routine.end, i, :set(10), head)
    routine.also(j, :set(15))
    routine.then(i, :add(0))
  }

  routine
}

test "each loop in a row can need another round of tightening, and each round is counted" {
  (limit, counted, high) = each((1, 1, none), (3, 3, none), (4, 4, some(10)), (9, 4, some(10)))
  solution = stubborn_row().analyze(rounds(limit))
  expect solution.facts.last() is some(some(ranges)) and ranges[i] == range(10, high)
  expect solution.tightening_rounds == counted
}

// Counts k to 5, and inside that m to 3, then i to 10, then j to 10.
fn nested_loops() -> Routine {
  var routine = Routine.new(4)
  outer = routine.open(k, 5)
  routine.count(m, 3)
  routine.count(i, 10)
  routine.count(j, 10)
  routine.close(outer)
  routine
}

test "the loops inside a loop are tightened, and then its head" {
  routine = nested_loops()
  before = at_end(routine, 0)
  expect before is some(ranges) and ranges[i] == range(0, none) and ranges[m] == range(0, none)
  expect at_end(routine, 1) == [range(0, 10), range(0, 10), range(5, 5), range(0, 3)]
  expect routine.analyze(rounds(2)).facts == routine.least()
}

test "tightening counts only the rounds that lowered a fact" {
  (limit, counted) = each((1, 1), (2, 2), (3, 2), (99, 2))
  expect nested_loops().analyze(rounds(limit)).tightening_rounds == counted
}

test "tightening's cost doesn't double with each level of nesting" {
  var routine = Routine.new(40)
  counters = List.filled_by(40, variable => routine.open(variable, 100))
  for counter in reverse counters { routine.close(counter) }

  facts = routine.analyze(Options { ..rounds(2), max_steps: 1_000_000 }).facts
  expect covers(narrowed(), routine.analyze().facts, facts) and routine.is_solved_by(facts)
}

test "tightening drops fresh facts that are worse, and the loops that follow still gain" {
  var routine = Routine.new(3)
  routine.count(i, 10)
  routine.then(i, :if_at_most(20))
  node = routine.end
  routine.link(node, i, :set(15), node)
  routine.link(node, i, :add(0), node)
  routine.count(j, 10)
  routine.count(k, 10)

  limit = each(0, 1)
  expect routine.analyze(rounds(limit)).facts[node] == [range(10, 20), range(0, 0), range(0, 0)]
  j_at_end = if limit == 0 { range(10, none) } else { range(10, 10) }
  expect at_end(routine, limit) == [range(10, 20), j_at_end, range(10, 10)]
}

test "a loop is solved afresh from its own starts too" {
  var routine = two_loops()
  routine.starts.push((4, [range(50, 50), range(0, 0)]))
  expect at_end(routine, 1) == [range(10, 50), range(10, 10)]
}

test "a loop is solved afresh from what enters it at any node" {
  var routine = two_loops()
  routine.link(0, i, :add(0), 5)
  expect at_end(routine, 0) == [range(none, none), range(10, 10)]
  expect at_end(routine, 1) == [range(none, 10), range(10, 10)]
}

test "tightening's steps are calls of the transfer, and come from the same budget" {
  routine = two_loops()
  graph = routine.graph()
  (solution, followed) = solve_recording(
    graph,
    narrowed(),
    routine.starts,
    (edge, state) => routine.transfer(edge, state),
    rounds(1),
  )

  expect solution.steps == followed.size and solution.steps > 30
  expect followed.all(edge => edge == graph.edges[edge.index])
  expect routine.analyze(Options { ..rounds(1), max_steps: solution.steps }) == solution
  for steps, next in followed {
    options = Options { ..rounds(1), max_steps: steps }
    expect routine.analyze(options) fails Unfinished { steps, node: next.from }
  }
}

test "there's no tightening without a widening, a narrowing and a pass of it" {
  (lattice, max_narrowing_passes) = each(
    (Lattice { ..narrowed(), narrow: none }, 4),
    (Lattice { ..narrowed(), widen: none }, 4),
    (narrowed(), 0),
  )

  solution = two_loops().analyze(Options { ..rounds(1), max_narrowing_passes }, lattice)
  expect solution == two_loops().analyze(Options { max_narrowing_passes }, lattice)
  expect solution.tightening_rounds == 0
}

fn is_bounded(state: State, variable: Int) -> Bool {
  state is some(ranges) and ranges[variable]?.high is not none
}

// Adds an edge to the routine's end, which sets i to what `probe` makes of the state there.
fn probed<E>(
  take routine: Routine,
  limit: Size,
  probe: fn(Edge, State) -> Int fails E,
) -> Solution<State> {
  routine.then(i, :add(0))
  solve(routine.graph(), narrowed(), routine.starts, (edge, state) => {
    var after = try routine.transfer(edge, state)
    if edge.to == routine.end {
      value = probe(edge, state)
      after[i] = range(value, value)
    }

    some(after)
  }, rounds(limit))
}

fn jump_if_bounded(_edge: Edge, state: State) -> Int {
  if is_bounded(state, i) { 99 } else { 0 }
}

test "a round of tightening that leaves an edge with something to add is undone" {
  solution = probed(two_loops(), 1, jump_if_bounded)
  expect solution.facts == probed(two_loops(), 0, jump_if_bounded).facts
  expect solution.tightening_rounds == 0
}

test "when a round is undone, the earlier ones are kept, and tightening stops" {
  // The first round bounds i at the outer head, but m's body only sees that in the second.
  var routine = nested_loops()
  routine.end = 4
  solution = probed(routine, each(2, 9), jump_if_bounded)
  expect solution.facts == probed(routine, 1, jump_if_bounded).facts
  expect solution.facts != probed(routine, 0, jump_if_bounded).facts
  expect solution.tightening_rounds == 1
  expect solution.steps == probed(routine, 2, jump_if_bounded).steps
}

fn refuse_if_bounded(edge: Edge, state: State) -> Int {
  if is_bounded(state, i) { fail Refused { edge: edge.index } }
  0
}

test "a transfer's failure while tightening reaches the caller" {
  expect probed(two_loops(), 0, refuse_if_bounded).steps > 0
  expect probed(two_loops(), 1, refuse_if_bounded) fails Refused { edge: 8 }
}

test "a transfer's own Unfinished, from a loop that's solved afresh, reaches the caller as it is" {
  routine = two_loops()
  expect solve(routine.graph(), narrowed(), routine.starts, (edge, state) => {
    if edge.from == 5 and is_bounded(state, i) { fail Unfinished { steps: 7, node: 1 } }
    routine.transfer(edge, state)
  }, rounds(1)) fails Unfinished { steps: 7, node: 1 }
}

// Node 0 counts to 10, and passes that through node 1's loop. It's capped at 100 on its way to node
// 2, which counts on to 20.
fn capped_row() -> Graph { Graph.new(3, [(0, 0), (0, 1), (1, 1), (1, 2), (2, 2)]) }

fn count_and_cap(edge: Edge, count: Int) -> Int {
  match edge.index {
    0 => count_to(10, count)
    3 => min(count, 100)
    4 => count_to(20, count)
    else => count
  }
}

test "tightening lowers a loop that was entered with a capped fact" {
  loose = solve(capped_row(), bounds(), [], count_and_cap)
  expect loose.facts == [10, infinity, 100] and loose.steps == 17

  tight = solve(capped_row(), bounds(), [], count_and_cap, rounds(1))
  expect tight.facts == [10, 10, 20] and tight.steps == 39
}

fn refuse_infinity_at_last_edge(edge: Edge, count: Int) -> Int fails Refused {
  if edge.index == 4 and count == infinity { fail Refused { edge: edge.index } }
  count_and_cap(edge, count)
}

test "a fresh solve may hand the transfer a larger fact than solving without tightening does" {
  expect solve(capped_row(), bounds(), [], refuse_infinity_at_last_edge)
    == solve(capped_row(), bounds(), [], count_and_cap)
  expect solve(capped_row(), bounds(), [], refuse_infinity_at_last_edge, rounds(1)) fails Refused {
    edge: 4,
  }
}

test "a reversed graph's transfer only sees the reversed edges, even in a fresh solve" {
  graph = Graph.new(2, [(0, 0), (0, 1), (1, 1)]).reversed()
  (limit, first, steps) = each((0, infinity, 11), (1, 10, 24))
  solution = solve(graph, bounds(), [(1, 0)], (edge, count) => {
    expect (edge.index, edge.from, edge.to) is (0, 0, 0) | (1, 1, 0) | (2, 1, 1)
    if edge.index == 2 { count_to(10, count) } else { count }
  }, rounds(limit))

  expect solution.facts == [first, 10] and solution.steps == steps
}
