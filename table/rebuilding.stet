// Building a table from entries that are in order, on all cores.
//
// The entries come a bucket at a time. Each core writes a stretch of the table as if no earlier run
// reached into it. The few entries that would go past a stretch's end are then added one by one.
part of runs

// Counts that can be read as entries, a bucket at a time.
internal trait Bucketed {
  spec bucketed_counts(self) -> [Int]

  // Whether it has fingerprints of this length, and can give them in 2^bucket_bits buckets.
  spec has_buckets(self, bucket_bits: Int, fingerprint_bits: Int) -> Bool

  pure entries_of(self, source: Source, number: Size) -> List<Entry>
    proved require @has_buckets(source.bucket_bits, source.fingerprint_bits),
      number < 1 << source.bucket_bits
    claim lists_bucket(
      result,
      @bucketed_counts(),
      number,
      source.bucket_bits,
      source.fingerprint_bits,
    )
}

// Describes the entries that a table is built from.
pub data Source { fingerprint_bits: Int, bucket_bits: BucketBits, most_entries: Size }

pub spec fn Source.describes<T: Bucketed>(self, counted: T, shape: Shape) -> Bool {
  @bucket_bits <= @fingerprint_bits == shape.home_bits + shape.remainder_bits
    and counted.has_buckets(@bucket_bits, @fingerprint_bits)
    and counted.bucketed_counts().size == 1 << @fingerprint_bits
}

Store is Bucketed {
  spec fn bucketed_counts(self) -> [Int] { @counts() }

  spec fn has_buckets(self, bucket_bits: Int, fingerprint_bits: Int) -> Bool {
    @is_sound() and bucket_bits <= fingerprint_bits == @shape().home_bits + @shape().remainder_bits
  }

  fn entries_of(self, source: Source, number: Size) -> List<Entry> {
    @bucket(source.bucket_bits, number)
  }
}

// A table's counts, together with some more.
type Sum<T: Bucketed> { store: read Store, more: read T }

Sum<T: Bucketed> is Bucketed {
  spec fn bucketed_counts(self) -> [Int] {
    listings.added(@store.counts(), @more.bucketed_counts())
  }

  spec fn has_buckets(self, bucket_bits: Int, fingerprint_bits: Int) -> Bool {
    @store.has_buckets(bucket_bits, fingerprint_bits)
      and @more.has_buckets(bucket_bits, fingerprint_bits)
  }

  fn entries_of(self, source: Source, number: Size) -> List<Entry> {
    (ours, theirs) = (@store.entries_of(source, number), @more.entries_of(source, number))
    spec (our_entries, their_entries) = (ours, theirs)
    sums = summed(ours, theirs)
    proof listings.listings_add(
      sums,
      our_entries,
      their_entries,
      @store.counts(),
      @more.bucketed_counts(),
      listings.bucket_start(number, source.bucket_bits, source.fingerprint_bits),
      listings.bucket_start(number + 1, source.bucket_bits, source.fingerprint_bits),
    )

    sums
  }
}

// Chooses buckets that are small enough to stay in a core's cache.
pub fn bucket_bits_for(slots: Size) -> BucketBits {
  claim if slots < 1 << 14 { result == 0 } else { result > 0 and 1 << (result + 13) <= slots }

  (slots >> 14).bit_width()
}

// Whether a table was built with these counts in this shape, or else they don't fit there.
pub spec fn is_built(built: Store?, counts: [Int], shape: Shape) -> Bool {
  store = built else return not room.fits(counts, shape)
  store.is_sound() and store.shape() == shape and store.counts() == counts
}

// Returns a table with the same counts in another shape, or none if they don't fit there.
internal fn Store.resized(self, shape: Shape) -> Store? {
  require shape.fingerprint_bits() == @shape().fingerprint_bits()
  proved require @is_sound()
  claim is_built(result, @counts(), shape)

  if @distinct > shape.capacity() { return none }
  built(shape, shape, 0, @source_for(shape), self)
}

// Describes a table's entries, for building one that has this shape or a larger one. A bucket can't
// be narrower than one of that shape's fingerprints.
fn Store.source_for(self, shape: Shape) -> Source {
  proved require @is_sound(), shape.fingerprint_bits() <= @shape().fingerprint_bits()
  claim result.describes(@shortened_for(shape), shape)
  claim if shape.fingerprint_bits() == @shape().fingerprint_bits() { result.describes(self, shape) }

  Source {
    fingerprint_bits: shape.fingerprint_bits(),
    bucket_bits: min(
      bucket_bits_for(max(@shape().slots(), shape.slots())),
      shape.fingerprint_bits(),
    ),
    most_entries: @distinct,
  }
}

// Returns a table with the sums of both tables' counts, each of which has to fit in an Int. It has
// this one's shape, doubled as often as it must be, or is none if that's over the limit.
internal fn Store.merged(self, other: Store, slot_limit: Int) -> Store? {
  require other.shape().fingerprint_bits() >= @shape().fingerprint_bits()
  spec sums = listings.added(@counts(), other.counts_for(@shape()))
  proved require @is_sound(), other.is_sound()
  claim is_built(result, sums, room.grown(@shape(), slot_limit, sums))

  // Longer fingerprints may land on far fewer, but equal ones settle it.
  if other.shape().fingerprint_bits() == @shape().fingerprint_bits()
      and other.distinct > max(slot_limit, @shape().slots()) {
    proof {
      other.cutting_keeps_the_total(@shape())
      room.each_count_takes_a_slot(other.counts(), room.grown(@shape(), slot_limit, sums))
      room.higher_lists_take_more(other.counts(), sums, room.grown(@shape(), slot_limit, sums))
    }

    return none
  }

  @with_added(other.source_for(@shape()), slot_limit, other.shortened_for(@shape()))
}

// Like `merged`, for any entries that come in buckets.
internal fn Store.with_added<T: Bucketed>(
  self,
  source: Source,
  slot_limit: Int,
  more: T,
) -> Store? {
  spec sums = listings.added(@counts(), more.bucketed_counts())
  proved require @is_sound(), source.describes(more, @shape())
  claim is_built(result, sums, room.grown(@shape(), slot_limit, sums))

  both = Source { ..source, most_entries: @distinct + source.most_entries }
  rebuilt(@shape(), slot_limit, both, Sum { store: self, more })
}

// Builds the smallest table that holds the entries, by doubling `smallest` within the limit.
//
// Counting the entries first would take nearly as long as writing them. So this judges the size
// from the first bucket, and starts again in the rare case that it was wrong.
fn rebuilt<T: Bucketed>(smallest: Shape, slot_limit: Int, source: Source, counted: T) -> Store? {
  spec counts = counted.bucketed_counts()
  proved require source.describes(counted, smallest)
  claim is_built(result, counts, room.grown(smallest, slot_limit, counts))

  var sample = Census {}
  sample.include_each(counted.entries_of(source, 0))
  scale = min(1 << source.bucket_bits, source.most_entries / max(sample.entries, 1))
  built(fitting(smallest, slot_limit, sample, scale), smallest, slot_limit, source, counted)
}

// Like `rebuilt`, with a guess at the shape.
fn built<T: Bucketed>(
  guess: Shape,
  smallest: Shape,
  slot_limit: Int,
  source: Source,
  counted: T,
) -> Store? {
  spec counts = counted.bucketed_counts()
  proved require source.describes(counted, smallest), source.describes(counted, guess)
  claim is_built(result, counts, room.grown(smallest, slot_limit, counts))

  var shape = guess, is_sure_to_fit = false
  loop {
    draft = drafted(shape, source, counted, is_sure_to_fit) else {
      shape = try shape_for(smallest, slot_limit, source, counted)
      is_sure_to_fit = true
      continue
    }

    needed = fitting(smallest, slot_limit, draft.census, 1)
    proof draft.census.grows_as_the_counts_do(counts, smallest, slot_limit)
    if needed == shape { return draft.finished() }
    shape = needed
  }
}

// Returns the shape that the entries need, or none if they don't fit within the limit. It holds one
// bucket at a time, and stops once there are too many.
fn shape_for<T: Bucketed>(smallest: Shape, slot_limit: Int, source: Source, counted: T) -> Shape? {
  spec counts = counted.bucketed_counts()
  proved require source.describes(counted, smallest)
  claim (result is not none) == room.can_fit(counts, smallest, slot_limit)
  claim if result is some(shape) { shape == room.grown(smallest, slot_limit, counts) }

  largest = smallest.largest(slot_limit)
  proof {
    room.largest_holds_the_most(counts, smallest, slot_limit)
    room.capacity_is_15_in_16(largest)
  }

  var census = Census {}
  for number in 0..1 << source.bucket_bits {
    spec from = listings.bucket_start(number, source.bucket_bits, source.fingerprint_bits)

    invariant 0 <= from <= counts.size and census.measures(counts[..from])
    invariant room.fits(counts[..from], largest)

    spec to = listings.bucket_start(number + 1, source.bucket_bits, source.fingerprint_bits)
    spec before = census
    entries = counted.entries_of(source, number)
    census.include_each(entries)
    proof census.measures_the_next(before, entries, counts, from, to, largest)
    if census.slots(largest) > largest.capacity() { return none }
  }

  proof {
    shift_of_sum(source.bucket_bits, source.fingerprint_bits - source.bucket_bits)
    census.grows_as_the_counts_do(counts, smallest, slot_limit)
  }

  fitting(smallest, slot_limit, census, 1)
}

// Doubles a shape until it has room for `scale` times what a census found, or can't be doubled
// within the limit.
fn fitting(smallest: Shape, slot_limit: Int, census: Census, scale: Int) -> Shape {
  claim result.fingerprint_bits() == smallest.fingerprint_bits()
  claim if scale == 1 { result == census.grown(smallest, slot_limit) }

  var shape = smallest
  while scale * census.slots(shape) > shape.capacity() {
    invariant if scale == 1 {
      census.grown(shape, slot_limit) == census.grown(smallest, slot_limit)
    }

    shape = shape.doubled(slot_limit) else break
  }

  proof room.capacity_is_15_in_16(shape)
  shape
}

// Enough about some entries to tell how many slots they take in any shape. `lengths[n]` is how many
// of their counts have a high part of n bits, for n from 1.
data Census { entries: Size = 0, lengths: [Size; 64] = [0; 64] }

inline fn Census.include(edit self, count: Count) {
  claim @entries == old @entries + 1 and @has_digits_of(old self, count)

  @entries += 1
  @include_digits(count)
}

inline fn Census.include_digits(edit self, count: Count) {
  claim @entries == old @entries and @has_digits_of(old self, count)

  if high_part(count) != 0 { @lengths[high_part(count).bit_width()] += 1 }
  proof one_length_is_counted(self, old self, count)
}

fn Census.include_each(edit self, entries: [Entry]) {
  claim @has_taken_in(old self, entries)

  for entry in entries { @include(entry.count) }
}

fn Census.include_all(edit self, other: Census) {
  claim @entries == old @entries + other.entries
  claim every shape: Shape {
    @digits(shape) == (old self).digits(shape) + other.digits(shape)
  }

  @entries += other.entries
  for length, entries in other.lengths { @lengths[length] += entries }

  prove every shape: Shape {
    @digits(shape) == (old self).digits(shape) + other.digits(shape)
  } by {
    censuses_add(self, old self, other, shape, 64)
  }
}

fn Census.slots(self, shape: Shape) -> Size {
  claim result == @entries + @digits(shape)

  var slots = @entries
  for length, entries in @lengths {
    proof room.digits_cover_the_bits(length, shape.width())
    if entries > 0 { slots += entries * length.ceil_div(shape.width()) }
  }

  slots
}

// A table, the entries that have yet to be added to it, and a census of both.
type Draft { table: Table, left_over: List<Entry>, census: Census }

// An entry that's left over takes many times its size in a table, so a draft of entries that may
// not fit keeps only this many from each stretch. Those that fit and are evenly spread hardly ever
// leave more.
const most_left_over = 128

// Returns none if a stretch has more than that left over, unless the entries are sure to fit.
fn drafted<T: Bucketed>(shape: Shape, source: Source, counted: T, is_sure_to_fit: Bool) -> Draft? {
  spec counts = counted.bucketed_counts()
  proved require source.describes(counted, shape)
  claim if result is some(draft) {
    draft.table.shape == shape and draft.is_sound() and draft.counts() == counts
  }

  stretch_bits = min(source.bucket_bits, shape.home_bits - 6)
  blocks_each = shape.slots() >> (6 + stretch_bits)
  buckets_each = 1 << (source.bucket_bits - stretch_bits)
  bytes_each = blocks_each * block_bytes(shape)
  proof stretches_cover_the_table(shape, source.bucket_bits, stretch_bits)

  var groups = blank_groups(shape), stretches = List<Written?>.filled(1 << stretch_bits, none)
  spec size = groups.size
  parallel.each_index(stretches.size, number => {
    invariant every at in (1 << stretch_bits) * bytes_each..size { groups[at] == 0 }
    invariant every done in 0..number {
      if stretches[done] is some(written) {
        written.is_stretch(
          groups[done * bytes_each..(done + 1) * bytes_each],
          counts,
          done,
          64 * blocks_each,
          shape,
        )
      }
    }

    stretches[number] = write_stretch(
      edit groups.chunk(number, bytes_each),
      shape,
      number,
      64 * blocks_each,
      buckets_each,
      source,
      counted,
      is_sure_to_fit,
    )
  })

  var census = Census {}, left_over = List<Entry>()
  left_over.reserve_exact(stretches.sum(stretch => stretch?.left_over.size else 0))
  spec var held = counts[..0]
  proof nothing_is_joined(groups, counts, shape)
  for number, stretch in stretches {
    invariant are_joined(
      groups[..number * bytes_each],
      number * 64 * blocks_each,
      held,
      census,
      left_over,
      counts,
      shape,
    )

    written = try stretch
    spec before = census
    census.include_all(written.census)
    proof stretch_is_joined(
      groups, number, blocks_each, held, before, left_over, written, census, counts, shape,
    )
    spec held = held + written.counts(number, 64 * blocks_each, shape)
    left_over.extend(written.left_over)
  }

  table = Table { shape, groups, distinct: census.entries, used_slots: census.slots(shape) }
  proof table.stretches_make_a_table(held, census, left_over, counts)
  census.include_each(left_over)

  draft = Draft { table, left_over, census }
  prove draft.counts() == counts
  draft
}

// Writes the entries of some buckets in a row, as far as they fit in a stretch of slots.
fn write_stretch<T: Bucketed>(
  edit groups: [u8],
  shape: Shape,
  number: Size,
  size: Size,
  buckets: Size,
  source: Source,
  counted: T,
  is_sure_to_fit: Bool,
) -> Written? {
  spec counts = counted.bucketed_counts()
  spec bucket_size = 1 << (source.fingerprint_bits - source.bucket_bits)
  proved require source.describes(counted, shape),
    buckets >= 1,
    (number + 1) * buckets <= 1 << source.bucket_bits
  proved require size % 16 == 0, groups.size == size / 16 * slots.size_of_group(shape.planes())
  proved require (number + 1) * size <= 1 << shape.home_bits,
    size * rows.per_home(shape) == buckets * bucket_size
  claim if result is some(written) { written.is_stretch(groups, counts, number, size, shape) }

  var writer = Writer.new(shape, number * size, size)
  spec from = writer.from()
  proof {
    writer.starts_sound(groups)
    rows.fingerprints_by_home(shape)
    prove from == number * buckets * bucket_size
      and writer.to() == (number + 1) * buckets * bucket_size
    prove 0 <= from <= writer.to() <= counts.size
  }

  spec first = writer
  for bucket in number * buckets..(number + 1) * buckets {
    invariant writer.is_sound(groups) and writer.has_the_stretch_of(first)

    entries = counted.entries_of(source, bucket)
    proof listings.listings_join(
      writer.written.all(),
      entries,
      counts,
      from,
      bucket * bucket_size,
      (bucket + 1) * bucket_size,
    )
    prove (bucket + 1) * bucket_size <= writer.to()
    writer.write(edit groups, entries)
    if writer.written.left_over.size > most_left_over and not is_sure_to_fit { return none }
  }

  writer.finish(edit groups)
}

// Returns none if the entries don't fit.
fn Draft.finished(take self) -> Store? {
  spec counts = (old self).counts()
  proved require @is_sound()
  claim is_built(result, counts, old @table.shape)

  spec shape = @table.shape
  spec held = @table.counts()
  proof room.capacity_is_15_in_16(shape)
  if @census.slots(@table.shape) > @table.shape.capacity() { return none }
  proof room.higher_lists_take_more(held, counts, shape)
  var store = Store.of(take @table)
  store.add_entries(@left_over)
  store
}

// Writes one stretch. It keeps a byte for each of the groups' bits until it's finished, since a
// byte can be stored without reading what's there.
type Writer {
  shape: Shape,
  first_home: Size,

  // `kinds[at + 1]` describes slot `at`, so that the first slot has one before it too.
  kinds: List<u8>,
  homes: List<u8>,

  // The slot after the last entry, and that entry's home.
  end: Size = 0,
  last_home: Int = -1,
  written: Written = Written {},
}

// What was written to a stretch, and what wasn't. The census is of the entries that were.
type Written {
  entries: ProofOnly<List<Entry>> = proof_only([]),
  census: Census = Census {},
  left_over: List<Entry> = [],
}

const remainder_flag: u8 = 0x80
const mark_flag: u8 = 0x40

fn Writer.new(shape: Shape, first_home: Size, slots: Size) -> Writer {
  Writer {
    shape,
    first_home,
    kinds: List.filled(slots + 1, u8(0)),
    homes: List.filled(slots, u8(0)),
  }
}

simd fn Writer.write(edit self, edit groups: [u8], entries: [Entry]) {
  spec all = (old @written).all() + entries
  proved require @is_sound(groups), listings.are_within(all, @from(), @to())
  claim @is_sound(groups) and @has_the_stretch_of(old self) and @written.all() == all

  taken = if @written.left_over.is_empty() {
    sparse = entries[..sparse_start(entries, @shape)]
    unrolled(@shape.planes(), planes => @write_while_they_fit(edit groups, planes, sparse))
  } else {
    0
  }

  @written.left_over.extend(entries[taken..])
}

// Returns how many it wrote.
inline fn Writer.write_while_they_fit(
  edit self,
  edit groups: [u8],
  planes: Planes,
  entries: [Entry],
) -> Size {
  spec earlier = old @written.entries
  proved require @is_sound(groups),
    planes == @shape.planes(),
    listings.are_within(earlier + entries, @from(), @to())
  claim @is_sound(groups)
    and @has_the_stretch_of(old self)
    and @written.left_over == old @written.left_over
  claim result <= entries.size and @written.entries == earlier + entries[..result]

  shape = @shape
  first = shape.fingerprint(@first_home, 0)
  size = @homes.size
  spec from = @from()
  proof values_fit(shape)
  prove first == from
  edit kinds = @kinds[..size + 1]
  edit homes = @homes[..]
  var end = @end, last_home = @last_home, taken = entries.size
  for number, entry in entries {
    invariant taken == entries.size and @written.census.entries == earlier.size
    invariant @written.census.has_digits(earlier + entries[..number])
    invariant is_written(
      drawn(kinds, homes, slots.view(groups, planes).row.slots, end),
      earlier + entries[..number],
      end,
      last_home,
      from,
      shape,
    )

    spec done = earlier + entries[..number]
    spec before = drawn(kinds, homes, slots.view(groups, planes).row.slots, end)
    spec own = rows.encoded(shape.remainder(entry.fingerprint), entry.count, shape)
    prove (earlier + entries)[..done.size + 1] == done + [entry]
      and earlier + entries[..number + 1] == done + [entry]
    proof entry_splits(earlier + entries, done.size, @first_home, size, shape)
    home = shape.home(entry.fingerprint - first)
    var at = max(end, home)
    if high_part(entry.count) != 0 {
      at = write_digits(edit groups, edit kinds, edit @written.census, shape, at, entry.count)
    }

    if at >= size {
      taken = number
      break
    }

    // Only now is it known whether the entry before this one ends its run.
    kinds[end] = remainder_flag | (mark_flag * u8(home != last_home))
    homes[home] = 0xff
    slots.set_value(edit groups, planes, at, head(shape.remainder(entry.fingerprint), entry.count))
    spec after = drawn(kinds, homes, slots.view(groups, planes).row.slots, at + 1)
    prove at + 1 == max(end, home) + own.size
    prove after.homes == before.homes.with_item_at(home, true)
    prove after.is_after_appending(before, end, last_home, home, own)
    proof entry_is_written(
      after,
      before,
      done,
      entry,
      end,
      last_home,
      home,
      shape.remainder(entry.fingerprint),
      from,
      shape,
    )
    (end, last_home) = (at + 1, home)
  }

  (@end, @last_home) = (end, last_home)
  @written.census.entries += taken
  @written.entries = proof_only(earlier + entries[..taken])
  taken
}

// Returns the slot after a count's digits, and writes them if that's in the stretch.
inline fn write_digits(
  edit groups: [u8],
  edit kinds: [u8],
  edit census: Census,
  shape: Shape,
  first: Size,
  count: Count,
) -> Size {
  spec digits = rows.digits((count - 1) / 16, shape)
  spec held = slots.view(old groups, shape.planes()).row.slots
  claim result == first + digits.size and census.entries == old census.entries
  claim if result + 1 >= kinds.size {
    groups == old groups and kinds == old kinds and census == old census
  } else {
    census.has_digits_of(old census, count)
      and are_digits_drawn(
        kinds,
        old kinds,
        slots.view(groups, shape.planes()).row.slots,
        held,
        first,
        digits,
      )
  }

  proof rows.number_of_digits((count - 1) / 16, shape)
  last = first + shape.digits(count)
  if last + 1 >= kinds.size { return last }

  var rest = high_part(count)
  census.include_digits(count)
  for at in first..last {
    invariant rows.digits(rest, shape) == digits[at - first..]
    invariant are_digits_drawn(
      kinds,
      old kinds,
      slots.view(groups, shape.planes()).row.slots,
      held,
      first,
      digits[..at - first],
    )

    proof digit_comes_off(rest, shape)
    slots.set_value(edit groups, shape.planes(), at, shape.lowest_digit(rest))
    kinds[at + 1] = mark_flag
    rest >>= shape.width()
  }

  last
}

simd fn Writer.finish(take self, edit groups: [u8]) -> Written {
  spec row = (old self).row(old groups)
  proved require @is_sound(groups)
  claim identical(result, old @written) and slots.view(groups, old @shape.planes()).row == row
  claim slots.view(groups, old @shape.planes()).is_laid_out()

  planes = @shape.planes()
  var kinds = take @kinds, open = 0
  kinds[@end] = remainder_flag | mark_flag
  for group in 0..@homes.size >> 4 {
    invariant open == row.open_runs(16 * group)
      and has_headers(slots.view(groups, planes), row, group)

    own_kinds = kinds[16 * group + 1..16 * group + 17]
    own_homes = @homes[16 * group..16 * group + 16]
    packed = Kinds {
      remainders: masks.bitmask_x16(k => own_kinds[k] >= remainder_flag),
      marks: masks.bitmask_x16(k => (own_kinds[k] & mark_flag) != 0),
    }

    homes = masks.bitmask_x16(k => own_homes[k] >= 0x80)
    proof {
      packed.describes_each(row.slots, 16 * group, 16)
      slots.ends_in_word(packed, row.slots, 16 * group, 16)
      slots.homes_in_word(homes, row.homes, 16 * group, 16)
    }

    slots.set_header(edit groups, planes, group, packed, homes, open)
    open += homes.count_ones() - packed.run_ends().count_ones()
  }

  take @written
}
