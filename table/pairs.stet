// Searching and shifting two neighboring groups at once, with their 32 slots as a vector's lanes.
// Nearly every run lies within the pair that starts at its home's group.
part of slots

// Returns the bytes of the pair that starts at a home's group.
pub inline fn pair_at(bytes: [u8], planes: Planes, home: Size) -> edit [u8] {
  start = (home >> 4) * group_bytes(planes)
  bytes[start..start + 2 * group_bytes(planes)]
}

// Starts loading that pair into the cache.
pub inline fn prefetch_pair(bytes: [u8], planes: Planes, home: Size) {
  start = (home >> 4) * group_bytes(planes)
  for offset in 0..2 * group_bytes(planes) by 64 { bytes.prefetch(start + offset) }
  bytes.prefetch(start + 2 * group_bytes(planes) - 1)
}

pub inline fn pair_kinds(pair: [u8], planes: Planes) -> Kinds {
  claim result.describes(view(pair, planes).row.slots, 0, 32)

  (low, high) = (kinds(pair, planes, 0), kinds(pair, planes, 1))
  low.followed_by(high, 16)
}

pub inline fn set_pair_kinds(edit pair: [u8], planes: Planes, kinds: Kinds) {
  spec was = view(old pair, planes)
  claim view(pair, planes).has_headers_of(was)
  claim view(pair, planes).row.slots == with_kinds(was.row.slots, 0, 32, kinds)

  prove every k in 16..32 {
    has_bit(kinds.remainders >> 16, k - 16) == has_bit(kinds.remainders, k)
      and has_bit(kinds.marks >> 16, k - 16) == has_bit(kinds.marks, k)
  } by bits

  set_kinds(edit pair, planes, 0, kinds)
  set_kinds(edit pair, planes, 1, Kinds {
    remainders: kinds.remainders >> 16,
    marks: kinds.marks >> 16,
  })
}

inline fn load_plane(pair: [u8], planes: Planes, plane: Int) -> [u8; 32] {
  proved require 0 <= plane < planes
  claim every at in 0..32 { result[at] == plane_byte(pair, planes, at, plane) }

  start = header_bytes + 16 * plane
  low = pair[start..start + 16]
  high = pair[group_bytes(planes) + start..group_bytes(planes) + start + 16]
  var row = [u8(0); 32]
  for k in 0..16 { row[k] = low[k] }
  for k in 0..16 { row[16 + k] = high[k] }
  row
}

inline fn store_plane(edit pair: [u8], planes: Planes, plane: Int, row: [u8; 32]) {
  spec first = 7 + 16 * plane
  spec second = size_of_group(planes) + first
  proved require 0 <= plane < planes
  claim pair.size == (old pair).size and second + 16 <= pair.size
  claim every at in 0..pair.size {
    pair[at]
      == if first <= at < first + 16 {
        row[at - first]
      } else if second <= at < second + 16 {
        row[at - second + 16]
      } else {
        (old pair)[at]
      }
  }

  start = header_bytes + 16 * plane
  edit low = pair[start..start + 16]
  for k in 0..16 { low[k] = row[k] }
  edit high = pair[group_bytes(planes) + start..group_bytes(planes) + start + 16]
  for k in 0..16 { high[k] = row[16 + k] }
}

// Returns the lanes whose values hold this remainder, or digits that look like it.
pub inline fn lanes_with(pair: [u8], planes: Planes, remainder: u64) -> u64 {
  spec slots = view(pair, planes).row.slots
  claim if slots.size == 32 and fits_planes(16 * remainder, planes) {
    every k in 0..64 {
      has_bit(result, k) == (k < 32 and rows.remainder_of(slots[k]) == remainder)
    }
  }

  least = head(remainder, 1)
  var same = [u8(0xff); 32]
  for plane in 0..planes {
    invariant every k in 0..32 {
      same[k] == if match_below(value_at(pair, planes, k), least, plane) { 0xff } else { 0 }
    }

    row = load_plane(pair, planes, plane)
    wanted = byte_of(least, plane)
    compared = byte_of(~low_count_mask, plane)
    for k in 0..32 {
      same[k] = if (row[k] & compared) == wanted { same[k] } else { 0 }
    }
  }

  proof if fits_planes(16 * remainder, planes) { lanes_are_compared(pair, planes, remainder) }
  masks.bitmask_x32(k => same[k] >= 0x80)
}

// Returns the lanes whose values hold a lower remainder than this, or digits that look like one.
pub inline fn lanes_below(pair: [u8], planes: Planes, remainder: u64) -> u64 {
  spec slots = view(pair, planes).row.slots
  claim if slots.size == 32 and fits_planes(16 * remainder, planes) {
    every k in 0..32 {
      has_bit(result, k) == (rows.remainder_of(slots[k]) < remainder)
    }
  }

  least = head(remainder, 1)
  var at_least: u32 = 0xffff_ffff
  for plane in 0..planes {
    invariant every k in 0..32 {
      has_bit(at_least, k) == at_least_below(value_at(pair, planes, k), least, plane)
    }

    row = load_plane(pair, planes, plane)
    wanted = byte_of(least, plane)
    (no_lower, equal) =
      (masks.bitmask_x32(k => row[k] >= wanted), masks.bitmask_x32(k => row[k] == wanted))

    at_least = no_lower & (at_least | ~equal)
  }

  proof if fits_planes(16 * remainder, planes) { lanes_are_compared(pair, planes, remainder) }
  ~at_least
}

// Like `insert`, for a home in the first group. `before` stands in for the pair's kinds, and has to
// have an empty slot from `at` on.
pub inline fn insert_in_pair(edit pair: [u8], planes: Planes, before: Kinds, at: Lane, slot: Slot) {
  spec was = view(old pair, planes)
  spec goal = Row {
    ..was.row,
    slots: rows.inserted(with_kinds(was.row.slots, 0, 32, before), at, slot),
  }

  spec is_valid = (old pair).size == 2 * size_of_group(planes)
    and fits_planes(slot.value, planes)
    and before.remainders >> 32 == 0
    and before.marks >> 32 == 0
  claim if is_valid {
    view(pair, planes).row == goal
      and was.open_runs.size == 2
      and view(pair, planes).open_runs
        == [was.open_runs[0], min(was.open_runs[0] + goal.open_runs(16), 255)]
  }

  proof if is_valid {
    kinds_describe_themselves(was.row.slots, before)
    kinds_are_inserted(before, with_kinds(was.row.slots, 0, 32, before), 32, at, slot)
  }

  empty = bits.from(~before.used(), at)
  after = before.with_inserted(bits.from(bits.through_lowest(empty), at), at, slot)
  set_pair_kinds(edit pair, planes, after)
  open = Int(stored_open_runs(pair, planes, 0)) + runs_opened(pair, planes, 0)
  set_open_runs(edit pair, planes, 1, open)
  last = empty.trailing_zeros()
  spec unshifted = pair
  for plane in 0..planes {
    invariant if is_valid {
      are_planes_shifted(pair, unshifted, planes, plane, at, last, slot.value)
    }

    var row = load_plane(pair, planes, plane)
    insert_in_row<32>(edit row, at, last, byte_of(slot.value, plane))
    store_plane(edit pair, planes, plane, row)
  }

  proof if is_valid {
    values_are_shifted(pair, unshifted, planes, 2, at, last, slot.value)
  }
}
