// How a view follows from the bytes.
part of slots

proof fn view_reads_the_bytes(bytes: [u8], planes: Planes) {
  spec seen = view(bytes, planes)
  claim every at in 0..seen.row.slots.size { seen.row.slots[at] == slot_at(bytes, planes, at) }
  claim every at in 0..seen.row.homes.size { seen.row.homes[at] == flag(bytes, planes, 4, at) }
  claim every group in 0..seen.open_runs.size {
    seen.open_runs[group] == cell(bytes, planes, group, 6)
  }
}

proof fn same_bytes(ours: u64, theirs: u64) {
  require every plane in 0..8 { byte_in(ours, plane) == byte_in(theirs, plane) }
  claim ours == theirs by bits
}

proof fn value_is(bytes: [u8], planes: Planes, at: Int, value: u64) {
  require fits_planes(value, planes)
  require every plane in 0..planes {
    plane_byte(bytes, planes, at, plane) == byte_in(value, plane)
  }

  claim value_at(bytes, planes, at) == value
}

proof fn same_values(ours: [u8], at: Int, theirs: [u8], their_at: Int, planes: Planes) {
  require every plane in 0..planes {
    plane_byte(ours, planes, at, plane) == plane_byte(theirs, planes, their_at, plane)
  }

  claim value_at(ours, planes, at) == value_at(theirs, planes, their_at)
}

pub proof fn whole_groups(groups: Int, planes: Planes) {
  require groups >= 0
  claim groups_in(groups * size_of_group(planes), planes) == groups
}

proof fn is_a_group(size: Int, planes: Planes, group: Int) {
  require 0 <= group * size_of_group(planes) < size
  claim 0 <= group < groups_in(size, planes)
}

// Whether two strings of bytes differ only in a range of one group.
spec fn differ_within(
  ours: [u8],
  theirs: [u8],
  planes: Planes,
  group: Int,
  from: Int,
  to: Int,
) -> Bool {
  start = group * size_of_group(planes)
  ours.size == theirs.size
    and 0 <= from <= to <= size_of_group(planes)
    and every at in 0..ours.size { start + from <= at < start + to or ours[at] == theirs[at] }
}

proof fn other_cells_stay(
  ours: [u8],
  theirs: [u8],
  planes: Planes,
  group: Int,
  from: Int,
  to: Int,
) {
  require differ_within(ours, theirs, planes, group, from, to)
  claim every other in 0..groups_in(ours.size, planes) {
    every offset in 0..size_of_group(planes) {
      (other == group and from <= offset < to)
        or cell(ours, planes, other, offset) == cell(theirs, planes, other, offset)
    }
  }
}

// A write to one field of a header leaves the rest of the view alone.
proof fn header_changes(after: [u8], before: [u8], planes: Planes, group: Int, from: Int, to: Int) {
  require differ_within(after, before, planes, group, from, to), to <= 7

  spec now = view(after, planes)
  spec was = view(before, planes)
  claim every at in 0..now.row.slots.size { now.row.slots[at].value == was.row.slots[at].value }
  claim every at in 0..now.row.slots.size {
    (at / 16 == group and from < 4) or now.row.slots[at] == was.row.slots[at]
  }

  claim every at in 0..now.row.slots.size {
    (at / 16 == group and from < 6 and to > 4) or now.row.homes[at] == was.row.homes[at]
  }

  claim every other in 0..now.open_runs.size {
    (other == group and to > 6) or now.open_runs[other] == was.open_runs[other]
  }

  other_cells_stay(after, before, planes, group, from, to)
  view_reads_the_bytes(after, planes)
  view_reads_the_bytes(before, planes)
}

// A write to a group's planes changes only its values.
proof fn planes_change(after: [u8], before: [u8], planes: Planes, group: Int) {
  require differ_within(after, before, planes, group, 7, size_of_group(planes))

  spec now = view(after, planes)
  spec was = view(before, planes)
  claim now.has_headers_of(was)
  claim every at in 0..now.row.slots.size {
    now.row.slots[at]
      == if at / 16 == group {
        Slot { ..was.row.slots[at], value: value_at(after, planes, at) }
      } else {
        was.row.slots[at]
      }
  }

  other_cells_stay(after, before, planes, group, 7, size_of_group(planes))
  view_reads_the_bytes(after, planes)
  view_reads_the_bytes(before, planes)
}

// The 16 bits at an offset in a header have a flag for each slot.
proof fn flags_are(bytes: [u8], planes: Planes, group: Int, offset: Int, word: u64) {
  require group >= 0,
    word
      == u64(cell(bytes, planes, group, offset)) + 256 * u64(cell(bytes, planes, group, offset + 1))
  claim every k in 0..64 {
    has_bit(word, k) == (k < 16 and flag(bytes, planes, offset, 16 * group + k))
  }

  claim every at in 16 * group..16 * group + 16 {
    flag(bytes, planes, offset, at) == has_bit(word, at - 16 * group)
  }
}

proof fn kinds_are(bytes: [u8], planes: Planes, group: Int, both: u32) {
  require group >= 0, group * size_of_group(planes) + 4 <= bytes.size
  require both
    == little_endian(bytes[group * size_of_group(planes)..group * size_of_group(planes) + 4])
  claim group < view(bytes, planes).open_runs.size
  claim Kinds { remainders: both & 0xffff, marks: both >> 16 }.describes(
    view(bytes, planes).row.slots,
    16 * group,
    16,
  )

  view_reads_the_bytes(bytes, planes)
  flags_are(bytes, planes, group, 0, both & 0xffff)
  flags_are(bytes, planes, group, 2, both >> 16)
}

proof fn homes_are(bytes: [u8], planes: Planes, group: Int, word: u16) {
  require group >= 0, group * size_of_group(planes) + 6 <= bytes.size
  require word
    == little_endian(bytes[group * size_of_group(planes) + 4..group * size_of_group(planes) + 6])
  claim group < view(bytes, planes).open_runs.size
  claim describes_homes(word, view(bytes, planes).row.homes, 16 * group, 16)
  claim every at in 16 * group..16 * group + 16 {
    view(bytes, planes).row.homes[at] == has_bit(word, at - 16 * group)
  }

  view_reads_the_bytes(bytes, planes)
}

pub proof fn Kinds.describes_each(self, slots: [Slot], from: Int, size: Int) {
  require 0 <= size <= 64, @describes(slots, from, size)
  claim every at in from..from + size {
    slots[at].is_remainder == has_bit(@remainders, at - from)
      and slots[at].is_marked == has_bit(@marks, at - from)
  }
}

proof fn kinds_follow(low: Kinds, high: Kinds, slots: [Slot], from: Int, size: Int) {
  require 0 <= size <= 48, from >= 0, high.describes(slots, from + size, 16)
  require if size == 0 {
    low.remainders == 0 and low.marks == 0
  } else {
    low.describes(slots, from, size)
  }

  claim Kinds {
    remainders: low.remainders | (high.remainders <<% size),
    marks: low.marks | (high.marks <<% size),
  }.describes(slots, from, size + 16)
}

proof fn byte_is_added(value: u64, byte: u8, plane: Int) {
  require 0 <= plane < 8, byte_in(value, plane) == 0
  claim every k in 0..8 {
    byte_in(value | (u64(byte) << (8 * plane)), k)
      == if k == plane { byte } else { byte_in(value, k) }
  } by bits
}

// Whether the only change is that a value's lowest bytes are in their planes.
spec fn has_value_written(after: [u8], before: [u8], low: Int, written: Int, value: u64) -> Bool {
  after.size == before.size
    and 0 <= written <= 8
    and low >= 0
    and (written == 0 or low + 16 * (written - 1) < after.size)
    and every at in 0..after.size {
      after[at]
        == if low <= at < low + 16 * written and (at - low) % 16 == 0 {
          byte_in(value, (at - low) / 16)
        } else {
          before[at]
        }
    }
}

proof fn value_is_written(
  after: [u8],
  before: [u8],
  planes: Planes,
  at: Int,
  written: Int,
  value: u64,
) {
  require at >= 0, 1 <= written <= planes
  require has_value_written(
    after,
    before,
    at / 16 * size_of_group(planes) + 7 + at % 16,
    written,
    value,
  )
  require every plane in written..planes {
    plane_byte(before, planes, at, plane) == byte_in(value, plane)
  }

  spec was = view(before, planes)
  claim at < was.row.slots.size
  claim if fits_planes(value, planes) {
    view(after, planes) == was.with_slot(at, Slot { ..was.row.slots[at], value })
  }

  is_a_group(before.size, planes, at / 16)
  planes_change(after, before, planes, at / 16)
  prove every other in at / 16 * 16..at / 16 * 16 + 16 {
    other == at or value_at(after, planes, other) == value_at(before, planes, other)
  } by {
    same_values(after, other, before, other, planes)
  }

  if fits_planes(value, planes) { value_is(after, planes, at, value) }
}

proof fn low_byte_is_raised(after: [u8], before: [u8], planes: Planes, at: Int, more: u8) {
  spec low = at / 16 * size_of_group(planes) + 7 + at % 16

  require at >= 0,
    low < before.size,
    Int(before[low]) + more < 256,
    after == before.with_item_at(low, before[low] + more)

  spec was = view(before, planes)
  claim at < was.row.slots.size and was.row.slots[at].value + more <= u64.max_value()
  claim view(after, planes)
    == was.with_slot(at, Slot { ..was.row.slots[at], value: was.row.slots[at].value + more })

  spec value = value_at(before, planes, at)
  value_is_written(after, before, planes, at, 1, value + more)
  view_reads_the_bytes(before, planes)
}

pub proof fn view_of_part(bytes: [u8], planes: Planes, from: Int, to: Int) {
  require 0 <= from <= to, to * size_of_group(planes) <= bytes.size

  spec own = bytes[from * size_of_group(planes)..to * size_of_group(planes)]
  claim to <= view(bytes, planes).open_runs.size
  claim view(own, planes) == view(bytes, planes).part(from, to)

  whole_groups(to - from, planes)
  prove every group in 0..to - from {
    every offset in 0..size_of_group(planes) {
      cell(own, planes, group, offset) == cell(bytes, planes, from + group, offset)
    }
  }

  view_reads_the_bytes(own, planes)
  view_reads_the_bytes(bytes, planes)
  prove every at in 0..16 * (to - from) {
    slot_at(own, planes, at) == slot_at(bytes, planes, 16 * from + at)
  }
}

pub spec fn is_whole(bytes: [u8], planes: Planes) -> Bool {
  bytes.size == groups_in(bytes.size, planes) * size_of_group(planes)
}

// Editing some groups through a slice changes just that part of the view.
pub proof fn part_changes(after: [u8], before: [u8], planes: Planes, from: Int, to: Int) {
  spec start = from * size_of_group(planes)
  spec end = to * size_of_group(planes)

  require 0 <= from <= to, is_whole(before, planes), after.size == before.size, end <= before.size
  require every at in 0..after.size { start <= at < end or after[at] == before[at] }

  spec now = view(after, planes)
  spec was = view(before, planes)
  spec own = view(after[start..end], planes)
  claim to <= now.open_runs.size and own.open_runs.size == to - from
  claim every at in 0..now.row.slots.size {
    now.row.slots[at]
      == if 16 * from <= at < 16 * to { own.row.slots[at - 16 * from] } else { was.row.slots[at] }
  }

  claim every at in 0..now.row.homes.size {
    now.row.homes[at]
      == if 16 * from <= at < 16 * to { own.row.homes[at - 16 * from] } else { was.row.homes[at] }
  }

  claim every group in 0..now.open_runs.size {
    now.open_runs[group]
      == if from <= group < to { own.open_runs[group - from] } else { was.open_runs[group] }
  }

  spec groups = groups_in(before.size, planes)
  view_of_part(after, planes, from, to)
  view_of_part(after, planes, 0, from)
  view_of_part(before, planes, 0, from)
  view_of_part(after, planes, to, groups)
  view_of_part(before, planes, to, groups)
}

pub proof fn zeros_are_empty(bytes: [u8], planes: Planes) {
  require every byte in bytes { byte == 0 }

  spec seen = view(bytes, planes)
  claim every at in 0..seen.row.slots.size { not rows.is_used(seen.row.slots[at]) }
  claim every at in 0..seen.row.homes.size { not seen.row.homes[at] }
  claim every group in 0..seen.open_runs.size { seen.open_runs[group] == 0 }
}

pub proof fn zeros_are_appended(after: [u8], before: [u8], planes: Planes) {
  require is_whole(before, planes),
    after.size == before.size or after.size == before.size + 4 * size_of_group(planes)
  require every at in 0..after.size {
    after[at] == if at < before.size { before[at] } else { 0 }
  }

  spec padding = view(after[before.size..], planes)
  claim is_whole(after, planes) and view(after, planes) == view(before, planes).followed_by(padding)
  claim padding.row.is_empty() and every open in padding.open_runs { open == 0 }

  spec middle = groups_in(before.size, planes)
  spec end = if after.size == before.size { middle } else { middle + 4 }
  view_of_part(after, planes, 0, middle)
  view_of_part(after, planes, middle, end)
  zeros_are_empty(after[before.size..], planes)
}

// Rank on a word of run ends is rank on the row.
pub proof fn ends_in_word(kinds: Kinds, slots: [Slot], from: Int, size: Int) {
  require 0 <= size < 64, kinds.describes(slots, from, size)

  spec ends = kinds.remainders & kinds.marks
  claim every k in 0..64 {
    has_bit(ends, k) == (k < size and rows.is_end(slots[from + k]))
  }

  claim every k in 0..size + 1 {
    bits.rank(ends, k) == rows.ends_below(slots, from + k) - rows.ends_below(slots, from)
  }

  claim ends.count_ones() == rows.ends_below(slots, from + size) - rows.ends_below(slots, from)

  prove every k in 0..size + 1 {
    bits.ones_below(ends, k) == rows.ends_below(slots, from + k) - rows.ends_below(slots, from)
  }

  prove every k in 0..size + 1 { bits.rank(ends, k) == bits.ones_below(ends, k) } by {
    bits.rank_counts_ones(ends, k)
  }

  bits.no_high_bits(ends, size)
  bits.rank_counts_ones(ends, size)
}

pub proof fn homes_in_word(word: u64, homes: [Bool], from: Int, size: Int) {
  require 0 <= size < 64, describes_homes(word, homes, from, size)
  claim every k in 0..size + 1 {
    bits.rank(word, k) == rows.homes_below(homes, from + k) - rows.homes_below(homes, from)
  }

  claim word.count_ones() == rows.homes_below(homes, from + size) - rows.homes_below(homes, from)

  prove every k in 0..size + 1 {
    bits.ones_below(word, k) == rows.homes_below(homes, from + k) - rows.homes_below(homes, from)
  }

  prove every k in 0..size + 1 { bits.rank(word, k) == bits.ones_below(word, k) } by {
    bits.rank_counts_ones(word, k)
  }

  bits.no_high_bits(word, size)
  bits.rank_counts_ones(word, size)
}
