// The facts that a user expects loops' heads to hold, which the heads take in place of widening.

part of fixpoint

type Guesses<Fact: Owned + Copy> = Map<Size, Fact>

// One guess for each node that was given any.
fn joined_guesses<Fact: Owned + Copy>(
  graph: Graph,
  lattice: Lattice<Fact>,
  pairs: [(Int, Fact)],
) -> Guesses<Fact> fails UnknownNode {
  var guesses = Guesses<Fact>()
  for (node, fact) in pairs {
    if not 0 <= node < graph.node_count { fail UnknownNode { node } }
    guesses[node] = lattice.join(guesses.get(node) else lattice.bottom, fact)
  }

  guesses
}

// The guesses at a loop's nodes, numbered as in that loop's own graph. The work goes by the loop.
fn guesses_by_place<Fact: Owned + Copy>(guesses: Guesses<Fact>, nodes: [Size]) -> Guesses<Fact> {
  var inside = Guesses<Fact>()
  for place, node in nodes {
    if guesses.get(node) is some(guess) { inside[place] = guess }
  }

  inside
}

// A head's guess, unless it doesn't cover what the head now needs. Taking such a guess would lose
// facts, or leave the loop with something to add each time round.
fn Lattice.covering_guess(self, guesses: Guesses<Fact>, head: Size, needed: Fact) -> Fact? {
  guess = try guesses.get(head)
  if @is_at_most(needed, guess) { guess } else { none }
}
