// Stretches that were written apart make one table.
part of runs

spec fn is_blank(groups: [u8], size: Int, shape: Shape) -> Bool {
  groups.size == size / 16 * slots.size_of_group(shape.planes())
    and every byte in groups { byte == 0 }
}

proof fn Table.zeros_are_sound(self) {
  require is_blank(@groups, (1 << @shape.home_bits) + 64, @shape), @used_slots == 0, @distinct == 0
  claim @is_sound() and every count in @counts() { count == 0 }

  spec zeros = listings.spread([], 0, 1 << (@shape.home_bits + @shape.remainder_bits))
  slots.whole_groups(((1 << @shape.home_bits) + 64) / 16, @shape.planes())
  slots.zeros_are_empty(@groups, @shape.planes())
  rows.empty_rows_have_no_entries(@row())
  listings.spreading_keeps_the_sizes([], 0, zeros.size, @shape)
  @holding_makes_it_sound(zeros)
}

spec fn Draft.counts(self) -> [Int] { listings.with_entries(@table.counts(), @left_over) }

spec fn Draft.is_sound(self) -> Bool {
  @table.stores(@table.counts())
    and @census.measures(@counts())
    and every entry in @left_over { entry.fingerprint < @table.counts().size }
}

proof fn stretches_cover_the_table(shape: Shape, bucket_bits: Int, stretch_bits: Int) {
  require 0 <= stretch_bits <= bucket_bits <= shape.home_bits + shape.remainder_bits,
    stretch_bits <= shape.home_bits - 6

  spec blocks = (1 << shape.home_bits) >> (6 + stretch_bits)
  spec buckets = 1 << (bucket_bits - stretch_bits)
  claim blocks >= 1 and (1 << stretch_bits) * 64 * blocks == 1 << shape.home_bits
  claim (1 << stretch_bits) * buckets == 1 << bucket_bits
  claim 64 * blocks * rows.per_home(shape)
    == buckets * (1 << (shape.home_bits + shape.remainder_bits - bucket_bits))

  prove blocks == 1 << (shape.home_bits - 6 - stretch_bits)
}

// The counts in a stretch's slots.
spec fn Written.counts(self, number: Int, size: Int, shape: Shape) -> [Int] {
  require size >= 0

  listings.spread(@entries, number * size * rows.per_home(shape), size * rows.per_home(shape))
}

// Whether a stretch's slots, and what was left over from it, have all of its homes' counts.
spec fn Written.is_stretch(
  self,
  groups: [u8],
  counts: [Int],
  number: Int,
  size: Int,
  shape: Shape,
) -> Bool {
  opaque

  view = slots.view(groups, shape.planes())
  from = number * size * rows.per_home(shape)
  view.is_laid_out()
    and view.row.slots.size == size
    and holds_entries(view.row, @entries, from, shape)
    and lists(@all(), counts, from, from + size * rows.per_home(shape))
    and @census.entries == @entries.size
    and @census.has_digits(@entries)
}

// Whether the first few stretches hold `held`, and the rest of their counts are left over.
spec fn are_joined(
  groups: [u8],
  size: Int,
  held: [Int],
  census: Census,
  left_over: [Entry],
  counts: [Int],
  shape: Shape,
) -> Bool {
  opaque

  view = slots.view(groups, shape.planes())
  view.is_laid_out()
    and view.row.slots.size == size
    and view.row.stores(held, shape)
    and held.size == size * rows.per_home(shape)
    and adds_up(held, census, left_over, counts)
}

spec fn adds_up(held: [Int], census: Census, left_over: [Entry], counts: [Int]) -> Bool {
  held.size <= counts.size
    and census.measures(held)
    and census.entries == held.count(count => count > 0)
    and (every entry in left_over { entry.fingerprint < held.size })
    and (every at in 0..held.size {
      held[at] >= 0 and held[at] + tally(left_over, at) == counts[at]
    })
    and every shape: Shape {
      room.slots_needed(held, shape) + listings.slots_taken(left_over, shape)
        == room.slots_needed(counts[..held.size], shape)
    }
}

proof fn nothing_is_joined(groups: [u8], counts: [Int], shape: Shape) {
  claim are_joined(groups[..0], 0, counts[..0], Census {}, [], counts, shape)
}

proof fn joined_groups_are_laid_out(groups: [u8], planes: Planes, middle: Int, end: Int) {
  spec size = slots.size_of_group(planes)

  require 0 <= middle <= end, end * size <= groups.size

  spec low = slots.view(groups[..middle * size], planes)
  spec high = slots.view(groups[middle * size..end * size], planes)
  spec both = slots.view(groups[..end * size], planes)

  require low.is_laid_out(), high.is_laid_out()

  claim both.row == low.row.followed_by(high.row) and both.is_laid_out()

  slots.view_of_part(groups, planes, 0, middle)
  slots.view_of_part(groups, planes, middle, end)
  slots.view_of_part(groups, planes, 0, end)
  prove both == low.followed_by(high)
  rows.joined_rows_are_laid_out(low.row, high.row)
  prove every group in 0..end {
    both.open_runs[group] == min(both.row.open_runs(16 * group), 255)
  }
}

proof fn stretch_adds_up(
  held: [Int],
  before: Census,
  left_over: [Entry],
  written: Written,
  after: Census,
  counts: [Int],
  size: Int,
) {
  spec own = listings.spread(written.entries, held.size, size)

  require size >= 0,
    adds_up(held, before, left_over, counts),
    lists(written.all(), counts, held.size, held.size + size)
  require written.census.has_digits(written.entries),
    after.entries == before.entries + written.entries.size
  require every shape: Shape {
    after.digits(shape) == before.digits(shape) + written.census.digits(shape)
  }

  claim adds_up(held + own, after, left_over + written.left_over, counts)

  spec from = held.size
  spec to = held.size + size
  listings.listing_is_tallying(written.all(), counts, from, to)
  listings.listings_split(written.all(), counts, from, to, written.entries.size)
  prove written.all()[..written.entries.size] == written.entries
    and written.all()[written.entries.size..] == written.left_over
  prove listings.are_within(written.entries, from, to)
    and listings.are_within(written.left_over, from, to)
  prove listings.spread(written.all(), from, size) == counts[from..to]
    and counts[..to] == counts[..from] + counts[from..to]
  prove every at in 0..to {
    (held + own)[at] + tally(left_over + written.left_over, at) == counts[at]
  } by {
    listings.tally_of_both(left_over, written.left_over, at)
    listings.tally_of_both(written.entries, written.left_over, at)
    cases at < from
  }

  listings.spreading_keeps_the_sizes(written.entries, from, size, Shape {
    home_bits: 6,
    remainder_bits: 1,
  })

  prove every shape: Shape {
    after.entries + after.digits(shape) == room.slots_needed(held + own, shape)
      and room.slots_needed(held + own, shape)
          + listings.slots_taken(left_over + written.left_over, shape)
        == room.slots_needed(counts[..to], shape)
  } by {
    listings.spreading_keeps_the_sizes(written.entries, from, size, shape)
    listings.spreading_keeps_the_sizes(written.all(), from, size, shape)
  }
}

proof fn stretch_is_joined(
  groups: [u8],
  number: Int,
  blocks: Int,
  held: [Int],
  before: Census,
  left_over: [Entry],
  written: Written,
  after: Census,
  counts: [Int],
  shape: Shape,
) {
  spec bytes = blocks * (4 * slots.size_of_group(shape.planes()))

  require number >= 0, blocks >= 0, (number + 1) * bytes <= groups.size
  require are_joined(
    groups[..number * bytes],
    number * 64 * blocks,
    held,
    before,
    left_over,
    counts,
    shape,
  )
  require written.is_stretch(
    groups[number * bytes..(number + 1) * bytes],
    counts,
    number,
    64 * blocks,
    shape,
  )
  require after.entries == before.entries + written.census.entries
  require every any_shape: Shape {
    after.digits(any_shape) == before.digits(any_shape) + written.census.digits(any_shape)
  }

  spec own = written.counts(number, 64 * blocks, shape)
  claim are_joined(
    groups[..(number + 1) * bytes],
    (number + 1) * 64 * blocks,
    held + own,
    after,
    left_over + written.left_over,
    counts,
    shape,
  )

  spec low = slots.view(groups[..number * bytes], shape.planes()).row
  spec high = slots.view(groups[number * bytes..(number + 1) * bytes], shape.planes()).row
  joined_groups_are_laid_out(groups, shape.planes(), 4 * number * blocks, 4 * (number + 1) * blocks)
  rows.joined_rows_store_both(low, high, held, own, shape)
  stretch_adds_up(
    held,
    before,
    left_over,
    written,
    after,
    counts,
    64 * blocks * rows.per_home(shape),
  )
}

// The spare block follows the last stretch.
proof fn Table.stretches_make_a_table(
  self,
  held: [Int],
  census: Census,
  left_over: [Entry],
  counts: [Int],
) {
  spec groups = (1 << @shape.home_bits) / 16
  spec bytes = groups * slots.size_of_group(@shape.planes())

  require @groups.size == (groups + 4) * slots.size_of_group(@shape.planes()),
    every at in bytes..@groups.size { @groups[at] == 0 }
  require are_joined(
    @groups[..bytes],
    1 << @shape.home_bits,
    held,
    census,
    left_over,
    counts,
    @shape,
  )
  require @distinct == census.entries, @used_slots == census.entries + census.digits(@shape)

  claim @counts() == held and @stores(held) and adds_up(held, census, left_over, counts)

  spec spare = slots.view(@groups[bytes..], @shape.planes())
  unfold are_joined(
    @groups[..bytes],
    1 << @shape.home_bits,
    held,
    census,
    left_over,
    counts,
    @shape,
  )
  rows.fingerprints_by_home(@shape)
  slots.whole_groups(groups + 4, @shape.planes())
  slots.zeros_are_empty(@groups[bytes..], @shape.planes())
  rows.empty_rows_have_no_entries(spare.row)
  joined_groups_are_laid_out(@groups, @shape.planes(), groups, groups + 4)
  rows.joined_rows_store_both(
    slots.view(@groups[..bytes], @shape.planes()).row,
    spare.row,
    held,
    [],
    @shape,
  )
  rows.stored_counts_are_read(@row(), held, @shape)
}
