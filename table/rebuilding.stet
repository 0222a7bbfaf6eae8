// Building a table from entries that are in order, on all cores.
//
// The entries come a bucket at a time. Each core writes a stretch of the table as if no earlier run
// reached into it. The few entries that would go past a stretch's end are then added one by one.
part of runs

// Describes the entries that a table is built from.
pub data Source { bucket_bits: BucketBits, most_entries: Size }

// Chooses buckets that are small enough to stay in a core's cache.
pub fn bucket_bits_for(slots: Size) -> BucketBits { (slots >> 14).bit_width() }

// Returns a table with the same counts in another shape, or none if they don't fit there.
pub fn Table.resized(self, shape: Shape) -> Table? {
  require shape.fingerprint_bits() == @shape.fingerprint_bits()

  if @distinct > shape.capacity() { return none }
  bucket_bits = bucket_bits_for(max(@shape.slots(), shape.slots()))
  drafted(shape, bucket_bits, number => @bucket(bucket_bits, number)).finished()
}

// Returns a table with the sums of both tables' counts, each of which has to fit in an Int. It has
// this one's shape, doubled as often as it must be, or is none if that's over the limit.
pub fn Table.merged(self, other: Table, slot_limit: Int) -> Table? {
  require other.shape.fingerprint_bits() == @shape.fingerprint_bits()

  if other.distinct > max(slot_limit, @shape.slots()) { return none }
  bucket_bits = bucket_bits_for(max(@shape.slots(), other.shape.slots()))
  source = Source { bucket_bits, most_entries: other.distinct }
  @with_added(source, slot_limit, number => other.bucket(bucket_bits, number))
}

// Like `merged`, for any entries that come in buckets.
pub fn Table.with_added(
  self,
  source: Source,
  slot_limit: Int,
  bucket: pure fn(Size) -> List<Entry>,
) -> Table? {
  both = Source { ..source, most_entries: @distinct + source.most_entries }
  rebuilt(
    @shape,
    slot_limit,
    both,
    number => summed(@bucket(source.bucket_bits, number), bucket(number)),
  )
}

// Builds the smallest table that holds the entries, by doubling `smallest` within the limit.
//
// Counting the entries first would take nearly as long as writing them. So this judges the size
// from the first bucket, and starts again in the rare case that it was wrong.
fn rebuilt(
  smallest: Shape,
  slot_limit: Int,
  source: Source,
  bucket: pure fn(Size) -> List<Entry>,
) -> Table? {
  var sample = Census {}
  for entry in bucket(0) { sample.include(entry.count) }
  scale = min(1 << source.bucket_bits, source.most_entries / max(sample.entries, 1))
  var shape = fitting(smallest, slot_limit, sample, scale)
  loop {
    draft = drafted(shape, source.bucket_bits, bucket)
    needed = fitting(smallest, slot_limit, draft.census, 1)
    if needed == shape { return draft.finished() }
    shape = needed
  }
}

// Doubles a shape until it has room for `scale` times what a census found, or can't be doubled
// within the limit.
fn fitting(smallest: Shape, slot_limit: Int, census: Census, scale: Int) -> Shape {
  claim result.fingerprint_bits() == smallest.fingerprint_bits()
  claim if scale == 1 { result == census.grown(smallest, slot_limit) }

  var shape = smallest
  while scale * census.slots(shape) > shape.capacity() {
    invariant shape.fingerprint_bits() == smallest.fingerprint_bits()
    invariant if scale == 1 {
      census.grown(shape, slot_limit) == census.grown(smallest, slot_limit)
    }

    proof room.capacity_is_15_in_16(shape)
    shape = shape.doubled(slot_limit) else break
  }

  proof room.capacity_is_15_in_16(shape)
  shape
}

// Enough about some entries to tell how many slots they take in any shape. `lengths[n]` is how many
// of their counts have a high part of n bits, for n from 1.
data Census { entries: Size = 0, lengths: [Size; 64] = [0; 64] }

inline fn Census.include(edit self, count: Count) {
  claim @entries == old @entries + 1 and @has_digits_of(old self, count)

  @entries += 1
  @include_digits(count)
}

inline fn Census.include_digits(edit self, count: Count) {
  claim @entries == old @entries and @has_digits_of(old self, count)

  if high_part(count) != 0 { @lengths[high_part(count).bit_width()] += 1 }
  proof one_length_is_counted(self, old self, count)
}

fn Census.include_all(edit self, other: Census) {
  claim @entries == old @entries + other.entries
  claim every shape: Shape {
    @digits(shape) == (old self).digits(shape) + other.digits(shape)
  }

  @entries += other.entries
  for length, entries in other.lengths {
    invariant every at in 0..64 {
      @lengths[at] == (old @lengths)[at] + if at < length { other.lengths[at] } else { 0 }
    }

    @lengths[length] += entries
  }

  prove every shape: Shape {
    @digits(shape) == (old self).digits(shape) + other.digits(shape)
  } by {
    censuses_add(self, old self, other, shape, 64)
  }
}

fn Census.slots(self, shape: Shape) -> Size {
  claim result == @entries + @digits(shape)

  var slots = @entries
  for length, entries in @lengths {
    invariant slots == @entries + @digits_below(shape, length)

    proof room.digits_cover_the_bits(length, shape.width())
    prove length.ceil_div(shape.width()) == room.digits_for(length, shape.width())
    if entries > 0 { slots += entries * length.ceil_div(shape.width()) }
  }

  slots
}

// A table, the entries that have yet to be added to it, and a census of both.
type Draft { table: Table, left_over: List<Entry>, census: Census }

fn drafted(shape: Shape, bucket_bits: BucketBits, bucket: pure fn(Size) -> List<Entry>) -> Draft {
  stretch_bits = min(bucket_bits, shape.home_bits - 6)
  blocks_each = shape.slots() >> (6 + stretch_bits)
  buckets_each = 1 << (bucket_bits - stretch_bits)

  var table = Table.new(shape)
  bounds = List.filled_by((1 << stretch_bits) + 1, n => n * blocks_each * block_bytes(shape))
  stretches = parallel.map_parts(edit table.groups, bounds, (number, edit groups) => {
    var writer = Writer.new(shape, 64 * number * blocks_each, 64 * blocks_each)
    for n in number * buckets_each..(number + 1) * buckets_each {
      writer.write(edit groups, bucket(n))
    }

    writer.finish(edit groups)
  })

  var census = Census {}, left_over = List<Entry>()
  for written in stretches {
    census.include_all(written.census)
    left_over.extend(written.left_over)
  }

  (table.distinct, table.used_slots) = (census.entries, census.slots(shape))
  for entry in left_over { census.include(entry.count) }
  Draft { table, left_over, census }
}

// Returns none if the entries don't fit.
fn Draft.finished(take self) -> Table? {
  if @census.slots(@table.shape) > @table.shape.capacity() { return none }
  var table = take @table
  for entry in @left_over {
    _ = table.add(entry.fingerprint, entry.count) else panic("the census found room for these")
  }

  table
}

// Writes one stretch. It keeps a byte for each of the groups' bits until it's finished, since a
// byte can be stored without reading what's there.
type Writer {
  shape: Shape,
  first_home: Size,

  // `kinds[at + 1]` describes slot `at`, so that the first slot has one before it too.
  kinds: List<u8>,
  homes: List<u8>,

  // The slot after the last entry, and that entry's home.
  end: Size = 0,
  last_home: Int = -1,
  written: Written = Written {},
}

// What was written to a stretch, and what wasn't. The census is of the entries that were.
type Written {
  entries: ProofOnly<List<Entry>> = proof_only([]),
  census: Census = Census {},
  left_over: List<Entry> = [],
}

const remainder_flag: u8 = 0x80
const mark_flag: u8 = 0x40

fn Writer.new(shape: Shape, first_home: Size, slots: Size) -> Writer {
  Writer {
    shape,
    first_home,
    kinds: List.filled(slots + 1, u8(0)),
    homes: List.filled(slots, u8(0)),
  }
}

simd fn Writer.write(edit self, edit groups: [u8], entries: [Entry]) {
  spec all = (old @written).all() + entries
  proved require @is_sound(groups), listings.are_within(all, @from(), @to())
  claim @is_sound(groups) and @has_the_stretch_of(old self) and @written.all() == all

  prove @written.left_over.size > 0 or all == @written.entries + entries
  taken = if @written.left_over.is_empty() {
    unrolled(@shape.planes(), planes => @write_while_they_fit(edit groups, planes, entries))
  } else {
    0
  }

  @written.left_over.extend(entries[taken..])
  prove entries == entries[..taken] + entries[taken..]
}

// Returns how many it wrote.
inline fn Writer.write_while_they_fit(
  edit self,
  edit groups: [u8],
  planes: Planes,
  entries: [Entry],
) -> Size {
  spec earlier = old @written.entries
  proved require @is_sound(groups),
    planes == @shape.planes(),
    listings.are_within(earlier + entries, @from(), @to())
  claim @is_sound(groups)
    and @has_the_stretch_of(old self)
    and @written.left_over == old @written.left_over
  claim result <= entries.size and @written.entries == earlier + entries[..result]

  shape = @shape
  first = shape.fingerprint(@first_home, 0)
  size = @homes.size
  spec from = @from()
  proof values_fit(shape)
  prove first == from
  edit kinds = @kinds[..size + 1]
  edit homes = @homes[..]
  var end = @end, last_home = @last_home, taken = entries.size
  for number, entry in entries {
    invariant taken == entries.size and @written.census.entries == earlier.size
    invariant @written.census.has_digits(earlier + entries[..number])
    invariant is_written(
      drawn(kinds, homes, slots.view(groups, planes).row.slots, end),
      earlier + entries[..number],
      end,
      last_home,
      from,
      shape,
    )

    spec done = earlier + entries[..number]
    spec before = drawn(kinds, homes, slots.view(groups, planes).row.slots, end)
    spec own = rows.encoded(shape.remainder(entry.fingerprint), entry.count, shape)
    prove (earlier + entries)[..done.size + 1] == done + [entry]
      and earlier + entries[..number + 1] == done + [entry]
    proof entry_splits(earlier + entries, done.size, @first_home, size, shape)
    home = shape.home(entry.fingerprint - first)
    var at = max(end, home)
    if high_part(entry.count) != 0 {
      at = write_digits(edit groups, edit kinds, edit @written.census, shape, at, entry.count)
    }

    if at >= size {
      taken = number
      break
    }

    // Only now is it known whether the entry before this one ends its run.
    kinds[end] = remainder_flag | (mark_flag * u8(home != last_home))
    homes[home] = 0xff
    slots.set_value(edit groups, planes, at, head(shape.remainder(entry.fingerprint), entry.count))
    spec after = drawn(kinds, homes, slots.view(groups, planes).row.slots, at + 1)
    prove at + 1 == max(end, home) + own.size
    prove after.homes == before.homes.with_item_at(home, true)
    prove after.is_after_appending(before, end, last_home, home, own)
    proof entry_is_written(
      after,
      before,
      done,
      entry,
      end,
      last_home,
      home,
      shape.remainder(entry.fingerprint),
      from,
      shape,
    )
    (end, last_home) = (at + 1, home)
  }

  (@end, @last_home) = (end, last_home)
  @written.census.entries += taken
  @written.entries = proof_only(earlier + entries[..taken])
  taken
}

// Returns the slot after a count's digits, and writes them if that's in the stretch.
inline fn write_digits(
  edit groups: [u8],
  edit kinds: [u8],
  edit census: Census,
  shape: Shape,
  first: Size,
  count: Count,
) -> Size {
  spec digits = rows.digits((count - 1) / 16, shape)
  spec held = slots.view(old groups, shape.planes()).row.slots
  claim result == first + digits.size and census.entries == old census.entries
  claim if result + 1 >= kinds.size {
    groups == old groups and kinds == old kinds and census == old census
  } else {
    census.has_digits_of(old census, count)
      and are_digits_drawn(
        kinds,
        old kinds,
        slots.view(groups, shape.planes()).row.slots,
        held,
        first,
        digits,
      )
  }

  proof rows.number_of_digits((count - 1) / 16, shape)
  last = first + shape.digits(count)
  if last + 1 >= kinds.size { return last }

  var rest = high_part(count)
  census.include_digits(count)
  proof values_fit(shape)
  for at in first..last {
    invariant rows.digits(rest, shape) == digits[at - first..]
    invariant are_digits_drawn(
      kinds,
      old kinds,
      slots.view(groups, shape.planes()).row.slots,
      held,
      first,
      digits[..at - first],
    )

    proof digit_comes_off(rest, shape)
    prove digits[at - first..][0] == shape.lowest_digit(rest)
      and digits[at - first..][1..] == digits[at - first + 1..]
    slots.set_value(edit groups, shape.planes(), at, shape.lowest_digit(rest))
    kinds[at + 1] = mark_flag
    rest >>= shape.width()
  }

  last
}

simd fn Writer.finish(take self, edit groups: [u8]) -> Written {
  spec row = (old self).row(old groups)
  proved require @is_sound(groups)
  claim identical(result, old @written) and slots.view(groups, old @shape.planes()).row == row
  claim slots.view(groups, old @shape.planes()).is_laid_out()

  planes = @shape.planes()
  proof unfold holds_entries(row, @written.entries, @from(), @shape)
  var kinds = take @kinds, open = 0
  kinds[@end] = remainder_flag | mark_flag
  for group in 0..@homes.size >> 4 {
    invariant open == row.open_runs(16 * group)
      and has_headers(slots.view(groups, planes), row, group)

    own_kinds = kinds[16 * group + 1..16 * group + 17]
    own_homes = @homes[16 * group..16 * group + 16]
    packed = Kinds {
      remainders: masks.bitmask_x16(k => own_kinds[k] >= remainder_flag),
      marks: masks.bitmask_x16(k => (own_kinds[k] & mark_flag) != 0),
    }

    homes = masks.bitmask_x16(k => own_homes[k] >= 0x80)
    proof {
      prove packed.describes(row.slots, 16 * group, 16)
      prove slots.describes_homes(homes, row.homes, 16 * group, 16)
      packed.describes_each(row.slots, 16 * group, 16)
      slots.ends_in_word(packed, row.slots, 16 * group, 16)
      slots.homes_in_word(homes, row.homes, 16 * group, 16)
    }

    slots.set_header(edit groups, planes, group, packed, homes, open)
    open += homes.count_ones() - packed.run_ends().count_ones()
  }

  prove slots.view(groups, planes).row.slots == row.slots
    and slots.view(groups, planes).row.homes == row.homes
  take @written
}
