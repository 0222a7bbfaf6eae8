// A census tells how many slots its entries take, in any shape.
part of runs

spec fn Census.digits_below(self, shape: Shape, length: Int) -> Int {
  require length <= 64
  claim result >= 0

  if length <= 0 { return 0 }
  @digits_below(shape, length - 1)
    + @lengths[length - 1] * room.digits_for(length - 1, shape.remainder_bits + 4)
}

spec fn Census.digits(self, shape: Shape) -> Int { @digits_below(shape, 64) }

// Whether a census has the digits of an earlier one, and of one more count.
spec fn Census.has_digits_of(self, before: Census, count: Int) -> Bool {
  every shape: Shape {
    @digits(shape) == before.digits(shape) + room.slots_for(count, shape) - 1
  }
}

// Whether a census tells the slots that these counts take.
spec fn Census.measures(self, counts: [Int]) -> Bool {
  every shape: Shape {
    @entries + @digits(shape) == room.slots_needed(counts, shape)
  }
}

// Whether a census is an earlier one, with these entries too.
spec fn Census.has_taken_in(self, before: Census, entries: [Entry]) -> Bool {
  every shape: Shape {
    @entries + @digits(shape)
      == before.entries + before.digits(shape) + listings.slots_taken(entries, shape)
  }
}

// A census of the first few buckets measures the first few counts, which take no more than all do.
proof fn Census.measures_the_next(
  self,
  before: Census,
  entries: [Entry],
  counts: [Int],
  from: Int,
  to: Int,
  largest: Shape,
) {
  require lists(entries, counts, from, to), before.measures(counts[..from])
  require @has_taken_in(before, entries)
  claim @measures(counts[..to])
  claim room.slots_needed(counts[..to], largest) <= room.slots_needed(counts, largest)

  prove listings.spread(entries, from, to - from) == counts[from..to]
  prove every shape: Shape {
    @entries + @digits(shape) == room.slots_needed(counts[..to], shape)
  } by {
    listings.spreading_keeps_the_sizes(entries, from, to - from, shape)
  }
}

spec fn Census.grown(self, shape: Shape, slot_limit: Int) -> Shape {
  decreases shape.remainder_bits

  if 16 * (@entries + @digits(shape)) <= 15 * (1 << shape.home_bits)
      or not room.can_double(shape, slot_limit) {
    return shape
  }

  @grown(room.twice(shape), slot_limit)
}

proof fn Census.grows_as_the_counts_do(self, counts: [Int], shape: Shape, slot_limit: Int) {
  require @measures(counts)
  decreases shape.remainder_bits
  claim @grown(shape, slot_limit) == room.grown(shape, slot_limit, counts)

  if room.can_double(shape, slot_limit) {
    @grows_as_the_counts_do(counts, room.twice(shape), slot_limit)
  }
}

proof fn censuses_add(both: Census, ours: Census, theirs: Census, shape: Shape, length: Int) {
  require length <= 64,
    every at in 0..64 { both.lengths[at] == ours.lengths[at] + theirs.lengths[at] }
  decreases length
  claim both.digits_below(shape, length)
    == ours.digits_below(shape, length) + theirs.digits_below(shape, length)

  if length > 0 { censuses_add(both, ours, theirs, shape, length - 1) }
}

proof fn one_length_differs(after: Census, before: Census, own: Int, shape: Shape, length: Int) {
  require length <= 64,
    own >= 0,
    every at in 1..64 { after.lengths[at] == before.lengths[at] + Int(at == own) }
  decreases length
  claim after.digits_below(shape, length)
    == before.digits_below(shape, length)
      + if own < length { room.digits_for(own, shape.remainder_bits + 4) } else { 0 }

  if length > 0 { one_length_differs(after, before, own, shape, length - 1) }
}

proof fn one_length_is_counted(after: Census, before: Census, count: Count) {
  spec own = high_part(count).bit_width()

  require every at in 1..64 { after.lengths[at] == before.lengths[at] + Int(at == own) }

  claim after.has_digits_of(before, count)

  room.length_is_bit_width(high_part(count))
  prove every shape: Shape {
    after.digits(shape) == before.digits(shape) + room.slots_for(count, shape) - 1
  } by {
    one_length_differs(after, before, own, shape, 64)
  }
}
