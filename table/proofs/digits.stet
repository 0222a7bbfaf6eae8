// Counts can be read back from their entries, and fingerprints from their homes and remainders.
part of rows

pub proof fn digits_read_back(value: Int, shape: Shape) {
  require value >= 0
  decreases value
  claim number(digits(value, shape), shape) == value

  if value > 0 { digits_read_back(value / base(shape), shape) }
}

proof fn shifting_shortens(value: Int, shift: Int) {
  require value >= 0, shift >= 0
  decreases shift
  claim room.bit_length(value / (1 << shift)) == max(room.bit_length(value) - shift, 0)

  if shift > 0 {
    shifting_shortens(value / 2, shift - 1)
    prove 1 << shift == 2 * (1 << (shift - 1))
  }
}

pub proof fn number_of_digits(value: Int, shape: Shape) {
  require value >= 0
  decreases value
  claim digits(value, shape).size
    == room.digits_for(room.bit_length(value), shape.remainder_bits + 4)

  if value > 0 {
    number_of_digits(value / base(shape), shape)
    shifting_shortens(value, shape.remainder_bits + 4)
  }
}

pub proof fn counts_read_back(remainder: Int, count: Int, shape: Shape) {
  require remainder >= 0, count >= 0
  claim decoded(encoded(remainder, count, shape), shape) == count
  claim encoded(remainder, count, shape).size == room.slots_for(count, shape)

  if count > 0 {
    digits_read_back((count - 1) / 16, shape)
    number_of_digits((count - 1) / 16, shape)
  }
}

pub proof fn fingerprints_by_home(shape: Shape) {
  claim 1 << (shape.home_bits + shape.remainder_bits) == (1 << shape.home_bits) * per_home(shape)
  claim per_home(shape) <= 1 << 58 and base(shape) == 16 * per_home(shape)
}

pub proof fn stored_counts_are_read(row: Row, counts: [Int], shape: Shape) {
  require row.stores(counts, shape), row.slots.size >= 1 << shape.home_bits
  require counts.size == 1 << (shape.home_bits + shape.remainder_bits),
    every count in counts { count >= 0 }
  claim row.counts(shape) == counts

  fingerprints_by_home(shape)
  unfold row.counts(shape)
  prove every at in 0..counts.size { row.counts(shape)[at] == counts[at] } by {
    spec home = at / per_home(shape)
    spec remainder = at % per_home(shape)
    prove 0 <= home < 1 << shape.home_bits
    counts_read_back(remainder, counts[at], shape)
  }
}

// Changing one entry changes one count.
pub proof fn one_count_changes(
  before: Row,
  after: Row,
  counts: [Int],
  home: Int,
  remainder: Int,
  count: Int,
  shape: Shape,
) {
  require before.stores(counts, shape),
    after.is_laid_out(),
    after.has_the_others_of(before, home, remainder)
  require counts.size <= before.slots.size * per_home(shape)
  require 0 <= remainder < per_home(shape), 0 <= joined(home, remainder, shape) < counts.size
  require after.entry(home, remainder) == encoded(remainder, count, shape)
  claim after.stores(counts.with_item_at(joined(home, remainder, shape), count), shape)
}
