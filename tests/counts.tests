// Facts that are whole numbers from 0 up, and so can climb forever.

import fixpoint { Lattice }

pub const infinity = 1 << 60

fn larger(a: Int, b: Int) -> Int { max(a, b) }
fn is_at_most(a: Int, b: Int) -> Bool { a <= b }
pub fn counts() -> Lattice<Int> { Lattice { bottom: 0, join: larger, is_at_most } }

fn jump_to(least: Int, _before: Int, after: Int) -> Int { max(after, least) }

// Widening raises a count to at least `least`, and there's no narrowing.
pub fn jumping_to(least: Int) -> Lattice<Int> {
  Lattice { ..counts(), widen: jump_to(least, _, _) }
}

fn to_infinity(_before: Int, _after: Int) -> Int { infinity }

fn from_infinity(before: Int, after: Int) -> Int {
  if before == infinity { after } else { before }
}

// Widening gives infinity, and narrowing takes back only that.
pub fn bounds() -> Lattice<Int> {
  Lattice { ..counts(), widen: to_infinity, narrow: from_infinity }
}

// What an edge that counts to `limit` makes of a count.
pub fn count_to(limit: Int, count: Int) -> Int { min(count, limit - 1) + 1 }
