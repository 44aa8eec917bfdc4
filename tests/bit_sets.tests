// Facts that are sets of up to eight things, so that of two facts, neither may cover the other.

import fixpoint { Lattice }

fn bit_union(a: u8, b: u8) -> u8 { a | b }
pub fn is_bit_subset(a: u8, b: u8) -> Bool { (a & ~b) == 0 }

pub fn bit_sets() -> Lattice<u8> {
  Lattice { bottom: 0, join: bit_union, is_at_most: is_bit_subset }
}
