// Facts that are whole numbers from 0 up, and so can climb forever.

import fixpoint { Lattice }

fn larger(a: Int, b: Int) -> Int { max(a, b) }
fn is_at_most(a: Int, b: Int) -> Bool { a <= b }
pub fn counts() -> Lattice<Int> { Lattice { bottom: 0, join: larger, is_at_most } }
