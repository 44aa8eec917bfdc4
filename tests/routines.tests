// Programs to analyze, whose facts have a range for each of their variables.

import fixpoint { Edge, Graph, Lattice, Options, Solution, Unfinished, solve }
import random
import ../samples { random_graph }
import ./model { is_solution, least_solution }
import ./ranges { Range, hull, is_within, narrow, range, widen }

// This is none where a node is unreached. Otherwise none of its ranges is.
pub type State = List<Range?>?

// The state of a routine that has only one variable.
pub fn only(low: Int?, high: Int?) -> State { [range(low, high)] }

fn pairwise(a: [Range?], b: [Range?], combine: fn(Range?, Range?) -> Range?) -> List<Range?> {
  List.filled_by(a.size, variable => combine(a[variable], b[variable]))
}

fn is_state_within(inner: State, outer: State) -> Bool {
  a = inner else return true
  b = outer else return false
  every variable, values in a { is_within(values, b[variable]) }
}

fn join_states(first: State, second: State) -> State {
  a = first else return second
  b = second else return first
  pairwise(a, b, hull)
}

fn widen_state(before: State, after: State) -> State {
  a = before else return after
  b = after else return before
  pairwise(a, b, widen)
}

fn narrow_state(before: State, after: State) -> State { pairwise(try before, try after, narrow) }

// The lattice of states: plain, with a widening, and with a narrowing too.
pub fn states() -> Lattice<State> {
  Lattice { bottom: none, join: join_states, is_at_most: is_state_within }
}

pub fn widened() -> Lattice<State> { Lattice { ..states(), widen: widen_state } }
pub fn narrowed() -> Lattice<State> { Lattice { ..widened(), narrow: narrow_state } }

// What's done to one variable. `copy_of` gives it the range of another.
pub type Action = set(Int) | add(Int) | copy_of(Int) | if_at_most(Int) | if_at_least(Int)

// A variable's range after the action, which is none if no value gets through.
fn Action.apply(self, variable: Int, ranges: [Range?]) -> Range? {
  Range { low, high } = try ranges[variable]
  after = match self {
    :set(n) => Range { low: n, high: n }
    :add(n) => Range { low: low.map(x => x + n), high: high.map(x => x + n) }
    :copy_of(other) => try ranges[other]
    :if_at_most(n) => Range { low, high: min(high else n, n) }
    :if_at_least(n) => Range { low: max(low else n, n), high }
  }

  if after.low is some(x) and after.high is some(y) and x > y { none } else { after }
}

// An edge, and the (variable, action) pairs that it carries out in turn.
pub data Statement { from: Int, effects: List<(Int, Action)>, to: Int }

// A program that's built by adding to its `end`. Each variable is 0 at node 0.
pub data Routine {
  starts: List<(Int, State)>,
  guesses: List<(Int, State)> = [],
  statements: List<Statement> = [],
  node_count: Size = 1,
  end: Size = 0,
}

pub fn Routine.new(variables: Size) -> Routine {
  Routine { starts: [(0, List.filled(variables, range(0, 0)))] }
}

// A routine with one variable, from (from, action, to) edges.
pub fn Routine.of(node_count: Size, edges: [(Int, Action, Int)]) -> Routine {
  var routine = Routine { ..Routine.new(1), node_count }
  for (from, action, to) in edges { routine.link(from, 0, action, to) }
  routine
}

pub fn Routine.link(edit self, from: Int, variable: Int, action: Action, to: Int) {
  @statements.push(Statement { from, effects: [(variable, action)], to })
}

// Adds an edge from the end to a new node, which becomes the end.
pub fn Routine.then(edit self, variable: Int, action: Action) {
  @link(@end, variable, action, @node_count)
  @end = @node_count
  @node_count += 1
}

// Gives the edge that was added last one more thing to do.
pub fn Routine.also(edit self, variable: Int, action: Action) {
  @statements[@statements.size - 1].effects.push((variable, action))
}

pub data Counter { variable: Int, limit: Int, head: Size }

// Adds a loop's head and its body. What's added before it's closed goes inside it.
pub fn Routine.open(edit self, variable: Int, limit: Int) -> Counter {
  @then(variable, :set(0))
  head = @end
  @then(variable, :if_at_most(limit - 1))
  Counter { variable, limit, head }
}

// Adds a loop's edge back, and its exit.
pub fn Routine.close(edit self, counter: Counter) {
  @link(@end, counter.variable, :add(1), counter.head)
  @end = counter.head
  @then(counter.variable, :if_at_least(counter.limit))
}

pub fn Routine.count(edit self, variable: Int, limit: Int) { @close(@open(variable, limit)) }

pub fn Routine.graph(self) -> Graph {
  Graph.new(@node_count, @statements.map(statement => (statement.from, statement.to)))
}

pub fn Routine.transfer(self, edge: Edge, state: State) -> State {
  var after = try state
  for (variable, action) in @statements[edge.index].effects {
    after[variable] = try action.apply(variable, after)
  }

  after
}

pub fn Routine.analyze(
  self,
  options: Options = Options {},
  lattice: Lattice<State> = narrowed(),
) -> Solution<State> {
  solve(@graph(), lattice, @starts, (edge, state) => @transfer(edge, state), options, @guesses)
}

pub fn Routine.is_solved_by(self, facts: [State]) -> Bool {
  is_solution(facts, @graph(), states(), @starts, (edge, state) => @transfer(edge, state))
}

pub fn Routine.least(self) -> List<State> {
  least_solution(@graph(), states(), @starts, (edge, state) => @transfer(edge, state))
}

// The least solution, or none if the facts seem to climb forever, which the model couldn't follow.
pub fn Routine.least_if_finite(self) -> List<State>? {
  _ = @analyze(Options { max_steps: 2000 }, states()) catch Unfinished(_) { return none }
  @least()
}

// i = 0; while i < limit { i += 1 }. Node 1 is the head, 2 is the body and 3 is the end.
pub fn counting_loop(limit: Int) -> Routine {
  var routine = Routine.new(1)
  routine.count(0, limit)
  routine
}

// A routine with one variable, on any graph of up to 12 nodes.
pub fn random_routine(edit rng: random.Rng) -> Routine {
  graph = random_graph(edit rng, 12)
  edges = graph.edges.map(edge => (Int(edge.from), random_action(edit rng), Int(edge.to)))
  Routine.of(graph.node_count, edges)
}

pub fn random_action(edit rng: random.Rng) -> Action {
  match rng.below(6) {
    0 => :set(rng.below(21) - 10)
    1 => :if_at_most(rng.below(21) - 10)
    2 => :if_at_least(rng.below(21) - 10)
    else => :add(rng.below(5) - 2)
  }
}
