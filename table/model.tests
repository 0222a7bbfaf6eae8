// The plain version of a table, and made-up input for it. It calls none of the package's code.
import random

pub type Counts = Map<u64, Int>

// One slot for each fingerprint and 4 bits of its count less one, and whole slots for the other
// bits.
pub fn slots_needed(counts: Counts, remainder_bits: Int) -> Int {
  counts.values().sum(count => slots_for(count, remainder_bits))
}

pub fn slots_for(count: Int, remainder_bits: Int) -> Int {
  if count == 0 { return 0 }
  1 + max(u64(count - 1).bit_width() - 4, 0).ceil_div(remainder_bits + 4)
}

pub fn in_order(counts: Counts) -> List<(u64, Int)> {
  counts.map((fingerprint, count) => (fingerprint, count)).sorted()
}

pub fn capacity(slots: Int) -> Int { slots * 15 / 16 }

// Where made-up fingerprints have their homes. A hash would seldom crowd them like this.
pub type Spread = anywhere | near_the_end | at_a_block_edge | in_one_home

pub fn any_fingerprint(
  edit rng: random.Rng,
  spread: Spread,
  home_bits: Int,
  remainder_bits: Int,
) -> u64 {
  slots = 1 << home_bits
  home = match spread {
    :anywhere => rng.below(slots)
    :near_the_end => (slots - 6 + rng.below(8)) % slots
    :at_a_block_edge => (62 + rng.below(4)) % slots
    :in_one_home => slots - 1
  }

  largest = (1 << remainder_bits) - 1
  remainder = match rng.below(4) {
    0 => 0
    1 => largest
    else => rng.between(0, largest)
  }

  (u64(home) << remainder_bits) | u64(remainder)
}

// Mostly 1, but now and then enough to need many digits.
pub fn any_times(edit rng: random.Rng) -> Int {
  match rng.below(16) {
    0 => 1 + rng.below(1 << rng.below(50))
    1 | 2 => 1 << rng.below(8)
    else => 1
  }
}
