import ./ranges { range }
import ./variables { Routine }

const i = 0
const j = 1

// Counts i to 10, and then j. The heads are 1 and 4, the bodies 2 and 5, and the exits 3 and 6.
fn two_loops() -> Routine {
  var routine = Routine.new(2)
  routine.count(i, 10)
  routine.count(j, 10)
  routine
}

test "narrowing alone loses a loop's bound in the loop that follows it" {
  solution = two_loops().analyze()
  expect solution.facts[3] == [range(10, 10), range(0, 0)]
  expect solution.facts[6] == [range(10, none), range(10, 10)] and solution.steps == 30
  expect two_loops().is_solved_by(solution.facts)
  expect two_loops().least()[6] == [range(10, 10), range(10, 10)]
}
