// Choosing the shape for a source's entries: the smallest that holds them, of those that a given
// one doubles to within a limit.
part of runs

// Guesses the shape, by taking each bucket to be like the first.
fn shape_by_sampling<T: Bucketed>(
  smallest: Shape,
  slot_limit: Int,
  source: Source,
  counted: T,
) -> Shape {
  proved require source.describes(counted, smallest)
  claim result.fingerprint_bits() == smallest.fingerprint_bits()

  var sample = Census {}
  sample.include_each(counted.entries_of(source, 0))
  scale = min(1 << source.bucket_bits, source.most_entries / max(sample.entries, 1))
  shape_for_census(smallest, slot_limit, sample, scale)
}

// Returns the shape that the entries need, or none if they don't fit within the limit. It holds one
// bucket at a time, and stops once there are too many.
fn shape_by_counting<T: Bucketed>(
  smallest: Shape,
  slot_limit: Int,
  source: Source,
  counted: T,
) -> Shape? {
  spec counts = counted.bucketed_counts()
  proved require source.describes(counted, smallest)
  claim (result is not none) == room.can_fit(counts, smallest, slot_limit)
  claim if result is some(shape) { shape == room.grown(smallest, slot_limit, counts) }

  largest = smallest.largest(slot_limit)
  proof {
    room.largest_holds_the_most(counts, smallest, slot_limit)
    room.capacity_is_15_in_16(largest)
  }

  var census = Census {}
  for number in 0..1 << source.bucket_bits {
    spec from = listings.bucket_start(number, source.bucket_bits, source.fingerprint_bits)

    invariant 0 <= from <= counts.size and census.measures(counts[..from])
    invariant room.fits(counts[..from], largest)

    spec to = listings.bucket_start(number + 1, source.bucket_bits, source.fingerprint_bits)
    spec before = census
    entries = counted.entries_of(source, number)
    census.include_each(entries)
    proof census.measures_the_next(before, entries, counts, from, to, largest)
    if census.slots(largest) > largest.capacity() { return none }
  }

  proof {
    shift_of_sum(source.bucket_bits, source.fingerprint_bits - source.bucket_bits)
    census.grows_as_the_counts_do(counts, smallest, slot_limit)
  }

  shape_for_census(smallest, slot_limit, census, 1)
}

// Doubles a shape until it has room for `scale` times what a census found, or can't be doubled
// within the limit.
fn shape_for_census(smallest: Shape, slot_limit: Int, census: Census, scale: Int) -> Shape {
  claim result.fingerprint_bits() == smallest.fingerprint_bits()
  claim if scale == 1 { result == census.grown(smallest, slot_limit) }

  var shape = smallest
  while scale * census.slots(shape) > shape.capacity() {
    invariant if scale == 1 {
      census.grown(shape, slot_limit) == census.grown(smallest, slot_limit)
    }

    shape = shape.doubled(slot_limit) else break
  }

  proof room.capacity_is_15_in_16(shape)
  shape
}

// Enough about some entries to tell how many slots they take in any shape. `lengths[n]` is how many
// of their counts have a high part of n bits, for n from 1.
data Census { entries: Size = 0, lengths: [Size; 64] = [0; 64] }

inline fn Census.include(edit self, count: Count) {
  claim @entries == old @entries + 1 and @has_digits_of(old self, count)

  @entries += 1
  @include_digits(count)
}

inline fn Census.include_digits(edit self, count: Count) {
  claim @entries == old @entries and @has_digits_of(old self, count)

  if high_part(count) != 0 { @lengths[high_part(count).bit_width()] += 1 }
  proof one_length_is_counted(self, old self, count)
}

fn Census.include_each(edit self, entries: [Entry]) {
  claim @has_taken_in(old self, entries)

  for entry in entries { @include(entry.count) }
}

fn Census.include_all(edit self, other: Census) {
  claim @entries == old @entries + other.entries
  claim every shape: Shape {
    @digits(shape) == (old self).digits(shape) + other.digits(shape)
  }

  @entries += other.entries
  for length, entries in other.lengths { @lengths[length] += entries }

  prove every shape: Shape {
    @digits(shape) == (old self).digits(shape) + other.digits(shape)
  } by {
    censuses_add(self, old self, other, shape, 64)
  }
}

fn Census.slots(self, shape: Shape) -> Size {
  claim result == @entries + @digits(shape)

  var slots = @entries
  for length, entries in @lengths {
    proof room.digits_cover_the_bits(length, shape.width())
    if entries > 0 { slots += entries * length.ceil_div(shape.width()) }
  }

  slots
}
