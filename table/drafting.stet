// Drafting a table of a given shape from a source's entries, on all cores.
//
// Each core writes a stretch of the table as if no earlier run reached into it. The few entries
// that would go past a stretch's end are left over, and are added one by one to finish the draft.
part of runs

// A table, the entries that have yet to be added to it, and a census of both.
type Draft { table: Table, left_over: List<Entry>, census: Census }

// An entry that's left over takes many times its size in a table, so a draft of entries that may
// not fit keeps only this many from each stretch. Those that fit and are evenly spread hardly ever
// leave more.
const most_left_over = 128

// Returns none if a stretch has more than that left over, unless it's told to keep them all. A
// caller only asks for that once it knows that the entries fit.
fn drafted<T: Bucketed>(
  shape: Shape,
  source: Source,
  counted: T,
  keeps_all_left_over: Bool,
) -> Draft? {
  spec counts = counted.bucketed_counts()
  proved require source.describes(counted, shape)
  claim if result is some(draft) {
    draft.table.shape == shape and draft.is_sound() and draft.counts() == counts
  }

  stretch_bits = min(source.bucket_bits, shape.home_bits - 6)
  blocks_each = shape.slots() >> (6 + stretch_bits)
  buckets_each = 1 << (source.bucket_bits - stretch_bits)
  bytes_each = blocks_each * block_bytes(shape)
  proof stretches_cover_the_table(shape, source.bucket_bits, stretch_bits)

  var groups = blank_groups(shape), stretches = List<Written?>.filled(1 << stretch_bits, none)
  spec size = groups.size
  parallel.each_index(stretches.size, number => {
    invariant every at in (1 << stretch_bits) * bytes_each..size { groups[at] == 0 }
    invariant every done in 0..number {
      if stretches[done] is some(written) {
        written.is_stretch(
          groups[done * bytes_each..(done + 1) * bytes_each],
          counts,
          done,
          64 * blocks_each,
          shape,
        )
      }
    }

    stretches[number] = write_stretch(
      edit groups.chunk(number, bytes_each),
      shape,
      number,
      64 * blocks_each,
      buckets_each,
      source,
      counted,
      keeps_all_left_over,
    )
  })

  var census = Census {}, left_over = List<Entry>()
  left_over.reserve_exact(stretches.sum(stretch => stretch?.left_over.size else 0))
  spec var held = counts[..0]
  proof nothing_is_joined(groups, counts, shape)
  for number, stretch in stretches {
    invariant are_joined(
      groups[..number * bytes_each],
      number * 64 * blocks_each,
      held,
      census,
      left_over,
      counts,
      shape,
    )

    written = try stretch
    spec before = census
    census.include_all(written.census)
    proof stretch_is_joined(
      groups, number, blocks_each, held, before, left_over, written, census, counts, shape,
    )
    spec held = held + written.counts(number, 64 * blocks_each, shape)
    left_over.extend(written.left_over)
  }

  table = Table { shape, groups, distinct: census.entries, used_slots: census.slots(shape) }
  proof table.stretches_make_a_table(held, census, left_over, counts)
  census.include_each(left_over)

  draft = Draft { table, left_over, census }
  prove draft.counts() == counts
  draft
}

// Writes the entries of some buckets in a row, as far as they fit in a stretch of slots.
fn write_stretch<T: Bucketed>(
  edit groups: [u8],
  shape: Shape,
  number: Size,
  size: Size,
  buckets: Size,
  source: Source,
  counted: T,
  keeps_all_left_over: Bool,
) -> Written? {
  spec counts = counted.bucketed_counts()
  spec bucket_size = 1 << (source.fingerprint_bits - source.bucket_bits)
  proved require source.describes(counted, shape),
    buckets >= 1,
    (number + 1) * buckets <= 1 << source.bucket_bits
  proved require size % 16 == 0, groups.size == size / 16 * slots.size_of_group(shape.planes())
  proved require (number + 1) * size <= 1 << shape.home_bits,
    size * rows.per_home(shape) == buckets * bucket_size
  claim if result is some(written) { written.is_stretch(groups, counts, number, size, shape) }

  var writer = Writer.new(shape, number * size, size)
  spec from = writer.from()
  proof {
    writer.starts_sound(groups)
    rows.fingerprints_by_home(shape)
    prove from == number * buckets * bucket_size
      and writer.to() == (number + 1) * buckets * bucket_size
    prove 0 <= from <= writer.to() <= counts.size
  }

  spec first = writer
  for bucket in number * buckets..(number + 1) * buckets {
    invariant writer.is_sound(groups) and writer.has_the_stretch_of(first)

    entries = counted.entries_of(source, bucket)
    proof listings.listings_join(
      writer.written.all(),
      entries,
      counts,
      from,
      bucket * bucket_size,
      (bucket + 1) * bucket_size,
    )
    prove (bucket + 1) * bucket_size <= writer.to()
    writer.write(edit groups, entries)
    if writer.written.left_over.size > most_left_over and not keeps_all_left_over { return none }
  }

  writer.finish(edit groups)
}

// Returns none if the entries don't fit.
fn Draft.finished(take self) -> Store? {
  spec counts = (old self).counts()
  proved require @is_sound()
  claim is_built(result, counts, old @table.shape)

  spec shape = @table.shape
  spec held = @table.counts()
  proof room.capacity_is_15_in_16(shape)
  if @census.slots(@table.shape) > @table.shape.capacity() { return none }
  proof room.higher_lists_take_more(held, counts, shape)
  var store = Store.of(take @table)
  store.add_entries(@left_over)
  store
}
