// Facts that are sets of up to eight things, so that of two facts, neither may cover the other.

import fixpoint { Edge, Graph, Lattice }
import random

fn bit_union(a: u8, b: u8) -> u8 { a | b }
pub fn is_bit_subset(a: u8, b: u8) -> Bool { (a & ~b) == 0 }

pub fn bit_sets() -> Lattice<u8> {
  Lattice { bottom: 0, join: bit_union, is_at_most: is_bit_subset }
}

// A transfer that's written out in full. For each edge, it has what arrives from each fact.
pub data Tables { by_edge: List<List<u8>> }

pub fn Tables.transfer(self, edge: Edge, fact: u8) -> u8 { @by_edge[edge.index][fact] }

// Random tables for sets of `bits` things. Each edge keeps about half of them, and makes about one
// in `made_one_in`, which is monotone. But about one entry in `noise` is any set at all, so with 1
// they all are, and with none the tables are monotone.
pub fn random_tables(
  edit rng: random.Rng,
  graph: Graph,
  bits: Size,
  noise: Size?,
  made_one_in: Size = 4,
) -> Tables {
  count = 1 << bits
  by_edge = graph.edges.map(_ => {
    kept = u8(rng.below(count))
    var made: u8 = 0
    for bit in 0..bits {
      if rng.below(made_one_in) == 0 { made |= u8(1 << bit) }
    }

    List.filled_by(count, fact => {
      is_noise = noise is some(one_in) and rng.below(one_in) == 0
      if is_noise { u8(rng.below(count)) } else { (u8(fact) & kept) | made }
    })
  })

  Tables { by_edge }
}
