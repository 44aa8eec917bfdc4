// The facts that a user expects loops' heads to hold, which the heads take in place of widening.

part of fixpoint

type Guesses<Fact: Owned + Copy> = Map<Size, Fact>

// One guess for each node that was given any.
fn joined_guesses<Fact: Owned + Copy>(
  graph: Graph,
  lattice: Lattice<Fact>,
  pairs: [(Int, Fact)],
) -> Guesses<Fact> fails UnknownNode {
  claim fails == any pair in pairs { not 0 <= pair.0 < graph.node_count }
  claim if succeeds { result.is_empty() == pairs.is_empty() }
  claim if succeeds and lattice.is_lawful() and every pair in pairs { lattice.is_fact(pair.1) } {
    lattice.can_take(result)
  }

  var guesses = Guesses<Fact>()
  for (node, fact) in pairs {
    if not 0 <= node < graph.node_count { fail UnknownNode { node } }
    guesses[node] = lattice.join(guesses.get(node) else lattice.bottom, fact)
  }

  guesses
}

// The guesses at a loop's nodes, numbered as in that loop's own graph. The work goes by the loop.
fn guesses_by_place<Fact: Owned + Copy>(guesses: Guesses<Fact>, nodes: [Size]) -> Guesses<Fact> {
  claim if guesses.is_empty() { result.is_empty() }
  claim every lattice: Lattice<Fact> {
    if lattice.can_take(guesses) { lattice.can_take(result) }
  }

  var inside = Guesses<Fact>()
  for place, node in nodes {
    if guesses.get(node) is some(guess) { inside[place] = guess }
  }

  inside
}

// A head's guess, unless it doesn't cover what the head now needs. Taking such a guess would lose
// facts, or leave the loop with something to add each time round.
fn Lattice.covering_guess(self, guesses: Guesses<Fact>, head: Size, needed: Fact) -> Fact? {
  guess = try guesses.get(head)
  if @is_at_most(needed, guess) { guess } else { none }
}

// Whether each guess that a head could take is a fact.
spec fn Lattice.can_take(self, guesses: Guesses<Fact>) -> Bool {
  opaque
  @widen is none or every _, guess in guesses { @is_fact(guess) }
}

// What a head's fact becomes when something new comes round its loop.
spec fn Lattice.guessed_or_raised(
  self,
  guesses: Guesses<Fact>,
  head: Size,
  before: Fact,
  arriving: Fact,
) -> Fact {
  if @widen is not none
      and guesses.get(head) is some(guess)
      and @is_at_most(@join(before, arriving), guess) {
    guess
  } else {
    @raised(before, arriving)
  }
}
