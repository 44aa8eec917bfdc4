// Programs of counted loops, whose facts have a range for each of several variables.

import fixpoint { Edge, Graph, Lattice, Options, Solution, solve }
import ./model { is_solution, least_solution }
import ./ranges { Action, Range, hull, is_within, narrow, range, widen }

// This is none where a node is unreached. Otherwise none of its ranges is.
pub type State = List<Range?>?

fn pairwise(a: [Range?], b: [Range?], combine: fn(Range?, Range?) -> Range?) -> List<Range?> {
  List.filled_by(a.size, variable => combine(a[variable], b[variable]))
}

fn is_state_within(inner: State, outer: State) -> Bool {
  a = inner else return true
  b = outer else return false
  every variable, values in a { is_within(values, b[variable]) }
}

fn join_states(first: State, second: State) -> State {
  a = first else return second
  b = second else return first
  pairwise(a, b, hull)
}

fn widen_state(before: State, after: State) -> State {
  a = before else return after
  b = after else return before
  pairwise(a, b, widen)
}

fn narrow_state(before: State, after: State) -> State { pairwise(try before, try after, narrow) }

pub fn states() -> Lattice<State> {
  Lattice {
    bottom: none,
    join: join_states,
    is_at_most: is_state_within,
    widen: widen_state,
    narrow: narrow_state,
  }
}

// An edge, which acts on one variable.
pub data Statement { from: Int, variable: Int, action: Action, to: Int }

// A program that's built by adding to its `end`. Each variable is 0 at node 0.
pub data Routine {
  starts: List<(Int, State)>,
  guesses: List<(Int, State)> = [],
  statements: List<Statement> = [],
  node_count: Size = 1,
  end: Size = 0,
}

pub fn Routine.new(variables: Size) -> Routine {
  Routine { starts: [(0, List.filled(variables, range(0, 0)))] }
}

pub fn Routine.link(edit self, from: Int, variable: Int, action: Action, to: Int) {
  @statements.push(Statement { from, variable, action, to })
}

// Adds an edge from the end to a new node, which becomes the end.
pub fn Routine.then(edit self, variable: Int, action: Action) {
  @link(@end, variable, action, @node_count)
  @end = @node_count
  @node_count += 1
}

pub data Counter { variable: Int, limit: Int, head: Size }

// Adds a loop's head and its body. What's added before it's closed goes inside it.
pub fn Routine.open(edit self, variable: Int, limit: Int) -> Counter {
  @then(variable, :set(0))
  head = @end
  @then(variable, :if_at_most(limit - 1))
  Counter { variable, limit, head }
}

// Adds a loop's edge back, and its exit.
pub fn Routine.close(edit self, counter: Counter) {
  @link(@end, counter.variable, :add(1), counter.head)
  @end = counter.head
  @then(counter.variable, :if_at_least(counter.limit))
}

pub fn Routine.count(edit self, variable: Int, limit: Int) { @close(@open(variable, limit)) }

pub fn Routine.graph(self) -> Graph {
  Graph.new(@node_count, @statements.map(statement => (statement.from, statement.to)))
}

pub fn Routine.transfer(self, edge: Edge, state: State) -> State {
  statement = @statements[edge.index]
  var after = try state
  after[statement.variable] = try statement.action.apply(after[statement.variable])
  after
}

pub fn Routine.analyze(
  self,
  options: Options = Options {},
  lattice: Lattice<State> = states(),
) -> Solution<State> {
  solve(@graph(), lattice, @starts, (edge, state) => @transfer(edge, state), options, @guesses)
}

pub fn Routine.is_solved_by(self, facts: [State]) -> Bool {
  is_solution(facts, @graph(), states(), @starts, (edge, state) => @transfer(edge, state))
}

pub fn Routine.least(self) -> List<State> {
  least_solution(@graph(), states(), @starts, (edge, state) => @transfer(edge, state))
}
