// Facts that are Sets of numbers, which own memory and may be large.

import fixpoint { Lattice }

fn union(a: Set<Int>, b: Set<Int>) -> Set<Int> { a.union(b) }
fn is_subset(a: Set<Int>, b: Set<Int>) -> Bool { b.has_all(a) }

pub fn sets() -> Lattice<Set<Int>> {
  Lattice { bottom: Set<Int>(), join: union, is_at_most: is_subset }
}
