// Guesses, which a loop's head takes in place of widening.

import fixpoint { Graph, Lattice, Options, UnknownNode, solve }
import random
import ./counts { jumping_to }
import ./model { covers }
import ./ranges { range }
import ./routines { Routine, State, counting_loop, narrowed, only, random_routine, states }

const i = 0
const j = 1
const k = 2

const no_narrowing = Options { max_narrowing_passes: 0 }

fn guessing(routine: Routine, guesses: [(Int, State)]) -> Routine { Routine { ..routine, guesses } }

// Counts i to 10. The head is 1, the body 2 and the end 3.
fn one_loop() -> Routine { counting_loop(10) }

test "a head takes its guess in place of the widened fact, and that isn't a step" {
  widened = one_loop().analyze(no_narrowing)
  expect widened.facts[3] == only(10, none) and widened.steps == 7

  guessed = guessing(one_loop(), [(1, only(0, 10))]).analyze(no_narrowing)
  expect guessed.facts[1] == only(0, 10) and guessed.facts[3] == only(10, 10)
  expect guessed.steps == 7
}

test "a guess keeps a loop's bound through the loop that follows it, which has none" {
  var routine = Routine.new(2)
  routine.count(i, 10)
  routine.count(j, 10)
  expect routine.analyze().facts[routine.end] == [range(10, none), range(10, 10)]

  routine.guesses = [(1, [range(0, 10), range(0, 0)])]
  expect routine.analyze().facts[routine.end] == [range(10, 10), range(10, 10)]
}

test "a guess that's too small in one variable is passed over whole" {
  var routine = Routine.new(2)
  routine.count(i, 10)
  routine.count(j, 10)
  solution = guessing(routine, [(1, [range(0, 10), range(1, 1)])]).analyze()
  expect solution.facts[routine.end] == [range(10, none), range(10, 10)] and solution.steps == 30
  expect solution == routine.analyze()
}

test "an exact guess at only the innermost head loses a bound, which tightening wins back" {
  var routine = Routine.new(3)
  counters = [routine.open(i, 5), routine.open(j, 3), routine.open(k, 2)]
  for counter in reverse counters { routine.close(counter) }

  exact: State = [range(0, 4), range(0, 2), range(0, 2)]
  expect routine.least()[counters[2].head] == exact

  (has_guess, max_tightening_rounds, high, steps) =
    each<(Bool, Size, Int?, Int)>((false, 0, 5, 69), (true, 0, none, 61), (true, 1, 5, 169))
  if has_guess { routine.guesses = [(counters[2].head, exact)] }
  solution = routine.analyze(Options { max_tightening_rounds })
  expect solution.facts[routine.end] is some(ranges) and ranges[i] == range(5, high)
  expect solution.steps == steps
}

test "each of two nested loops takes its own guess" {
  var routine = Routine.new(2)
  outer = routine.open(i, 5)
  inner = routine.open(j, 3)
  routine.close(inner)
  routine.close(outer)
  expect routine.analyze(no_narrowing).facts[routine.end] == [range(5, none), range(0, none)]

  routine.guesses = [
    (outer.head, [range(0, 5), range(0, 3)]),
    (inner.head, [range(0, 4), range(0, 3)]),
  ]
  expect routine.analyze(no_narrowing).facts[routine.end] == [range(5, 5), range(0, 3)]
}

test "a generous guess is narrowed only as far as a widened fact would be" {
  expect guessing(one_loop(), [(1, only(0, 100))]).analyze().facts[3] == only(10, 100)

  facts = guessing(one_loop(), [(1, only(-5, none))]).analyze().facts
  expect facts[1] == only(-5, 10) and facts[3] == only(10, 10)
}

test "a node's guesses are joined, in either order" {
  (first, second) = each((only(0, 20), only(-3, 10)), (only(-3, 10), only(0, 20)))
  expect guessing(one_loop(), [(1, first), (1, second)]).analyze().facts[1] == only(-3, 20)
}

test "tightening's fresh solve takes a guess, and wins a bound that no number of rounds would" {
  var routine = one_loop()
  routine.then(i, :add(0))
  node = routine.end
  routine.link(node, i, :set(15), node)
  routine.link(node, i, :add(0), node)
  expect routine.analyze(Options { max_tightening_rounds: 99 }).facts[node] == only(10, none)

  routine.guesses = [(node, only(10, 15))]
  expect routine.analyze().facts[node] == only(10, none)

  solution = routine.analyze(Options { max_tightening_rounds: 1 })
  expect solution.facts[node] == only(10, 15) and solution.tightening_rounds == 1
}

test "a guess does nothing at a node that heads no loop" {
  solution = guessing(one_loop(), [(2, only(0, 100)), (3, only(0, 100))]).analyze()
  expect solution == one_loop().analyze() and solution.steps == 15
}

test "a guess does nothing at a head to which nothing new comes round" {
  var routine = Routine.new(1)
  routine.then(i, :add(0))
  routine.link(1, i, :add(0), 1)
  expect guessing(routine, [(1, only(0, 100))]).analyze().facts[1] == only(0, 0)
}

test "a guess does nothing without a widening" {
  lattice = Lattice { ..narrowed(), widen: none }
  solution = guessing(one_loop(), [(1, only(0, 100))]).analyze(lattice: lattice)
  expect solution == one_loop().analyze(lattice: lattice) and solution.facts == one_loop().least()
}

test "a guess that doesn't cover the head's fact and what came round is passed over" {
  guess = each(none, only(0, 0), only(1, 10), only(20, 30))
  options = Options { max_steps: 100, max_narrowing_passes: each(0, 4) }
  expect guessing(one_loop(), [(1, guess)]).analyze(options) == one_loop().analyze(options)
}

test "a head that outgrows its guess is widened from there" {
  routine = guessing(one_loop(), [(1, only(-2, 5))])
  solution = routine.analyze(Options { ..no_narrowing, max_steps: 100 })
  expect solution.facts[1] == only(-2, none) and solution.steps == 10
  expect routine.analyze().facts[3] == only(10, 10)
}

test "a guess doesn't pick a loop's head, as a start would" {
  ring = Graph.new(2, [(0, 1), (1, 0)])
  lattice = jumping_to(100)
  expect solve(ring, lattice, [], (_, n) => min(n + 1, 5), guesses: [(1, 50)]).facts == [100, 5]
}

data Called {}

// Fails with Called if it gets as far as a step.
fn solve_without_steps(routine: Routine, lattice: Lattice<State> = narrowed()) {
  _ = solve(
    routine.graph(),
    lattice,
    routine.starts,
    (_, _) => fail Called {},
    guesses: routine.guesses,
  )
}

test "the first guess at a node that isn't in the graph fails, before any step" {
  node = each(4, -1)
  routine = guessing(one_loop(), [(1, only(0, 10)), (node, only(0, 10)), (9, none)])
  lattice = each(narrowed(), Lattice { ..narrowed(), widen: none })
  expect solve_without_steps(routine, lattice) fails UnknownNode { node }
}

test "a bad start is named ahead of a bad guess" {
  var routine = guessing(one_loop(), [(each(4, -1), only(0, 10))])
  routine.starts.push((7, only(0, 0)))
  expect solve_without_steps(routine) fails UnknownNode { node: 7 }
}

// This may be the bottom fact, or unbounded at either end.
fn random_state(edit rng: random.Rng) -> State {
  if rng.below(8) == 0 { return none }
  low = rng.below(21) - 15
  high = low + rng.below(25)
  only(if rng.below(5) > 0 { low } else { none }, if rng.below(5) > 0 { high } else { none })
}

fn random_options(edit rng: random.Rng) -> Options {
  Options {
    max_steps: 10_000,
    max_narrowing_passes: rng.below(3),
    max_tightening_rounds: rng.below(3),
  }
}

test "however wrong the guesses, solving finishes, and its answer misses nothing" (seed: u64) {
  var rng = random.new(seed)
  for _ in 0..30 {
    var routine = random_routine(edit rng)
    count = routine.node_count
    routine.guesses = List.filled_by(count, _ => (Int(rng.below(count)), random_state(edit rng)))
    facts = routine.analyze(random_options(edit rng)).facts
    expect routine.is_solved_by(facts)
    if routine.least_if_finite() is some(least) {
      expect covers(states(), facts, least)
      expect routine.analyze(lattice: states()).facts == least
    }
  }
}

test "with an earlier run's facts as its guesses, an answer is no larger than that run's" (
  seed: u64,
) {
  var rng = random.new(seed)
  for _ in 0..30 {
    var routine = random_routine(edit rng)
    earlier = routine.least_if_finite() else routine.analyze(random_options(edit rng)).facts
    routine.guesses = List.filled_by(earlier.size, node => (Int(node), earlier[node]))
    facts = routine.analyze(random_options(edit rng)).facts
    expect routine.is_solved_by(facts) and covers(states(), earlier, facts)
  }
}
