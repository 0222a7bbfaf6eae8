// How much room some counts take, for claims to use.
//
// To a proof, a filter is a list with a count for every fingerprint, nearly all of them 0.
import ./shape { Shape }

pub spec fn bit_length(number: Int) -> Int {
  claim result >= 0 and (result == 0) == (number <= 0)

  if number <= 0 { 0 } else { 1 + bit_length(number / 2) }
}

// How many digits of this width a number of this many bits has.
pub spec fn digits_for(length: Int, width: Int) -> Int {
  require width >= 1
  claim result >= 0 and (result == 0) == (length <= 0)

  if length <= 0 { 0 } else { 1 + digits_for(length - width, width) }
}

// A slot holds a count up to 16, and the rest of a larger one takes a slot for each digit.
pub spec fn slots_for(count: Int, shape: Shape) -> Int {
  if count <= 0 {
    0
  } else {
    1 + digits_for(bit_length((count - 1) / 16), shape.remainder_bits + 4)
  }
}

pub spec fn slots_needed(counts: [Int], shape: Shape) -> Int {
  counts.sum(count => slots_for(count, shape))
}

// Up to 15 in 16 slots may be used.
pub spec fn fits(counts: [Int], shape: Shape) -> Bool {
  16 * slots_needed(counts, shape) <= 15 * (1 << shape.home_bits)
}

pub spec fn can_double(shape: Shape, slot_limit: Int) -> Bool {
  2 << shape.home_bits <= slot_limit and shape.home_bits < 48 and shape.remainder_bits > 1
}

pub spec fn twice(shape: Shape) -> Shape {
  require shape.home_bits < 48, shape.remainder_bits > 1

  Shape { home_bits: shape.home_bits + 1, remainder_bits: shape.remainder_bits - 1 }
}

// Doubles a shape until the counts fit, or as far as the limit allows.
pub spec fn grown(shape: Shape, slot_limit: Int, counts: [Int]) -> Shape {
  decreases shape.remainder_bits
  claim result.home_bits + result.remainder_bits == shape.home_bits + shape.remainder_bits
  claim result == shape
    or (result.home_bits > shape.home_bits and 1 << result.home_bits <= slot_limit)
  claim fits(counts, result) or not can_double(result, slot_limit)

  if fits(counts, shape) or not can_double(shape, slot_limit) { return shape }
  grown(twice(shape), slot_limit, counts)
}

pub spec fn largest(shape: Shape, slot_limit: Int) -> Shape {
  decreases shape.remainder_bits
  claim result.home_bits + result.remainder_bits == shape.home_bits + shape.remainder_bits
  claim result.home_bits >= shape.home_bits and not can_double(result, slot_limit)
  claim result == shape or 1 << result.home_bits <= slot_limit

  if can_double(shape, slot_limit) { largest(twice(shape), slot_limit) } else { shape }
}

pub spec fn can_fit(counts: [Int], shape: Shape, slot_limit: Int) -> Bool {
  fits(counts, grown(shape, slot_limit, counts))
}

pub spec fn raised(counts: [Int], fingerprint: Int, times: Int) -> [Int] {
  count = counts.get(fingerprint) else return counts
  counts.with_item_at(fingerprint, count + times)
}

// Returns the counts after each of these fingerprints has been added once.
pub spec fn with_each(counts: [Int], fingerprints: [u64]) -> [Int] {
  claim result.size == counts.size
  claim every at in 0..counts.size {
    result[at] == counts[at] + fingerprints.count(own => own == at)
  }

  last = fingerprints.last() else return counts
  raised(with_each(counts, fingerprints[..fingerprints.size - 1]), last, 1)
}

// Whether some size within the limit has a slot to spare for each of these adds.
pub spec fn has_spare_slots(counts: [Int], adds: Int, shape: Shape, slot_limit: Int) -> Bool {
  decreases shape.remainder_bits

  16 * (slots_needed(counts, shape) + adds) <= 15 * (1 << shape.home_bits)
    or (can_double(shape, slot_limit) and has_spare_slots(counts, adds, twice(shape), slot_limit))
}

pub spec fn none_higher(counts: [Int], limits: [Int]) -> Bool {
  counts.size == limits.size and every at in 0..counts.size { 0 <= counts[at] <= limits[at] }
}

pub proof fn capacity_is_15_in_16(shape: Shape) {
  claim shape.slots() == 1 << shape.home_bits and 16 * shape.capacity() == 15 * shape.slots()
  claim shape.capacity() >= 60
}

proof fn longer_numbers(low: Int, high: Int) {
  require low <= high
  claim bit_length(low) <= bit_length(high)
  claim if high <= low + 1 { bit_length(high) <= bit_length(low) + 1 }

  if high > 0 { longer_numbers(low / 2, high / 2) }
}

proof fn more_digits(short: Int, long: Int, width: Int) {
  require short <= long, width >= 1
  claim digits_for(short, width) <= digits_for(long, width)
  claim if long <= short + 1 { digits_for(long, width) <= digits_for(short, width) + 1 }

  if long > 0 { more_digits(short - width, long - width, width) }
}

pub proof fn digits_cover_the_bits(length: Int, width: Int) {
  require length >= 0, width >= 1
  claim length <= digits_for(length, width) * width < length + width

  if length > width { digits_cover_the_bits(length - width, width) }
}

pub proof fn length_is_bit_width(number: u64) {
  claim bit_length(number) == number.bit_width()

  if number > 0 { length_is_bit_width(number / 2) }
}

// Adding to a count never frees a slot, and takes at most one for each that's added.
pub proof fn higher_counts_take_more(low: Int, high: Int, shape: Shape) {
  require 0 <= low <= high
  decreases high - low
  claim 0 <= slots_for(high, shape) - slots_for(low, shape) <= high - low

  if low < high {
    higher_counts_take_more(low, high - 1, shape)
    longer_numbers((high - 2) / 16, (high - 1) / 16)
    more_digits(bit_length((high - 2) / 16), bit_length((high - 1) / 16), shape.remainder_bits + 4)
  }
}

pub proof fn higher_lists_take_more(low: [Int], high: [Int], shape: Shape) {
  require none_higher(low, high)
  claim 0 <= slots_needed(high, shape) - slots_needed(low, shape) <= high.sum() - low.sum()

  if low.size > 0 {
    higher_lists_take_more(low[..low.size - 1], high[..low.size - 1], shape)
    higher_counts_take_more(low[low.size - 1], high[low.size - 1], shape)
  }
}

pub proof fn no_entry_is_over_13_slots(count: Int, shape: Shape) {
  require 0 <= count <= Int.max_value()
  claim slots_for(count, shape) <= 13
}

proof fn narrower_digits(length: Int, width: Int) {
  require length >= 0, width >= 6
  claim 2 * digits_for(length, width - 1) <= 3 * digits_for(length, width) + 1

  digits_cover_the_bits(length, width)
}

// A doubling makes the entries at most half again as long.
pub proof fn doubling_adds_half(counts: [Int], shape: Shape) {
  require shape.home_bits < 48, shape.remainder_bits > 1
  claim 2 * slots_needed(counts, twice(shape)) <= 3 * slots_needed(counts, shape)

  if counts.last() is some(last) {
    doubling_adds_half(counts[..counts.size - 1], shape)
    narrower_digits(bit_length((last - 1) / 16), shape.remainder_bits + 4)
  }
}

// Growing for some of the counts first doesn't change the size that all of them get.
pub proof fn growing_in_steps(shape: Shape, slot_limit: Int, first: [Int], all: [Int]) {
  require none_higher(first, all)
  decreases shape.remainder_bits
  claim grown(grown(shape, slot_limit, first), slot_limit, all) == grown(shape, slot_limit, all)
  claim if can_fit(all, shape, slot_limit) { can_fit(first, shape, slot_limit) }

  higher_lists_take_more(first, all, shape)
  if can_double(shape, slot_limit) { growing_in_steps(twice(shape), slot_limit, first, all) }
}

// Counts that fit at any size within the limit fit at the largest.
pub proof fn largest_holds_the_most(counts: [Int], shape: Shape, slot_limit: Int) {
  decreases shape.remainder_bits
  claim can_fit(counts, shape, slot_limit) == fits(counts, largest(shape, slot_limit))

  if can_double(shape, slot_limit) {
    doubling_adds_half(counts, shape)
    largest_holds_the_most(counts, twice(shape), slot_limit)
  }
}

// Counts grow as they would within a quarter of the largest size, or else to half of it, or to all.
pub proof fn three_sizes_are_enough(counts: [Int], shape: Shape, slot_limit: Int, quarter: Int) {
  require 4 * quarter == 1 << largest(shape, slot_limit).home_bits
  decreases shape.remainder_bits
  claim grown(shape, slot_limit, counts)
    == if can_fit(counts, shape, quarter) {
      grown(shape, quarter, counts)
    } else if fits(counts, largest(shape, 2 * quarter)) {
      largest(shape, 2 * quarter)
    } else {
      largest(shape, slot_limit)
    }

  if can_double(shape, slot_limit) {
    three_sizes_are_enough(counts, twice(shape), slot_limit, quarter)
  }
}

// Counts that can't fit don't fit in any size from this one to the limit.
//
// No proof uses this. The calls claim `can_fit`, and this turns that into README.md's promise that
// one is refused as full only if the counts are too many at every size that it may use.
pub proof fn no_size_is_missed(counts: [Int], shape: Shape, slot_limit: Int, other: Shape) {
  require other.fingerprint_bits() == shape.fingerprint_bits()
  require other == shape
    or (other.home_bits > shape.home_bits and 1 << other.home_bits <= slot_limit)
  decreases shape.remainder_bits
  claim if fits(counts, other) { can_fit(counts, shape, slot_limit) }

  if other != shape { no_size_is_missed(counts, twice(shape), slot_limit, other) }
}

pub proof fn spare_slots_are_enough(counts: [Int], more: [Int], shape: Shape, slot_limit: Int) {
  require none_higher(counts, more),
    has_spare_slots(counts, more.sum() - counts.sum(), shape, slot_limit)
  decreases shape.remainder_bits
  claim can_fit(more, shape, slot_limit)

  higher_lists_take_more(counts, more, shape)
  if not fits(more, shape) {
    spare_slots_are_enough(counts, more, twice(shape), slot_limit)
  }
}

pub proof fn each_adds_one(counts: [Int], fingerprints: [u64]) {
  require every own in fingerprints { own < counts.size }
  claim with_each(counts, fingerprints).sum() == counts.sum() + fingerprints.size

  if fingerprints.size > 0 { each_adds_one(counts, fingerprints[..fingerprints.size - 1]) }
}

pub proof fn adding_in_two_parts(counts: [Int], first: [u64], second: [u64]) {
  claim with_each(with_each(counts, first), second) == with_each(counts, first + second)
}

pub proof fn each_count_takes_a_slot(counts: [Int], shape: Shape) {
  claim counts.count(count => count > 0) <= slots_needed(counts, shape)
}

pub proof fn one_doubling_is_enough(counts: [Int], fingerprint: Int, times: Int, shape: Shape) {
  require fits(counts, shape),
    shape.home_bits < 48,
    shape.remainder_bits > 1,
    every count in counts { count >= 0 }
  require 0 <= fingerprint < counts.size, times >= 0, counts.sum() + times <= Int.max_value()
  claim fits(counts, twice(shape)) and fits(raised(counts, fingerprint, times), twice(shape))

  doubling_adds_half(counts, shape)
  no_entry_is_over_13_slots(counts[fingerprint] + times, twice(shape))
}

pub proof fn spare_slots_are_few(counts: [Int], adds: Int, shape: Shape, slot_limit: Int) {
  require has_spare_slots(counts, adds, shape, slot_limit)
  decreases shape.remainder_bits
  claim adds < 1 << shape.fingerprint_bits()

  if can_double(shape, slot_limit) and has_spare_slots(counts, adds, twice(shape), slot_limit) {
    spare_slots_are_few(counts, adds, twice(shape), slot_limit)
  }
}

pub proof fn fewer_adds_have_room(
  counts: [Int],
  adds: Int,
  fewer: Int,
  shape: Shape,
  slot_limit: Int,
) {
  require has_spare_slots(counts, adds, shape, slot_limit), fewer <= adds
  decreases shape.remainder_bits
  claim has_spare_slots(counts, fewer, shape, slot_limit)

  if can_double(shape, slot_limit) and has_spare_slots(counts, adds, twice(shape), slot_limit) {
    fewer_adds_have_room(counts, adds, fewer, twice(shape), slot_limit)
  }
}
