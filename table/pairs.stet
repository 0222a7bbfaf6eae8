// Searching and shifting two neighboring groups at once, with their 32 slots as a vector's lanes.
// Nearly every run lies within the pair that starts at its home's group.
part of slots

// Returns the bytes of the pair that starts at a home's group.
pub inline fn pair_at(bytes: [u8], planes: Planes, home: Size) -> edit [u8] {
  start = (home >> 4) * group_bytes(planes)
  bytes[start..start + 2 * group_bytes(planes)]
}

// Starts loading that pair into the cache.
pub inline fn prefetch_pair(bytes: [u8], planes: Planes, home: Size) {
  start = (home >> 4) * group_bytes(planes)
  for offset in 0..2 * group_bytes(planes) by 64 { bytes.prefetch(start + offset) }
  bytes.prefetch(start + 2 * group_bytes(planes) - 1)
}

pub inline fn pair_kinds(pair: [u8], planes: Planes) -> Kinds {
  kinds(pair, planes, 0).followed_by(kinds(pair, planes, 1), 16)
}

pub inline fn set_pair_kinds(edit pair: [u8], planes: Planes, kinds: Kinds) {
  set_kinds(edit pair, planes, 0, kinds)
  set_kinds(edit pair, planes, 1, Kinds {
    remainders: kinds.remainders >> 16,
    marks: kinds.marks >> 16,
  })
}

inline fn load_plane(pair: [u8], planes: Planes, plane: Int) -> [u8; 32] {
  start = header_bytes + 16 * plane
  low = pair[start..start + 16]
  high = pair[group_bytes(planes) + start..group_bytes(planes) + start + 16]
  var row = [u8(0); 32]
  for k in 0..16 { row[k] = low[k] }
  for k in 0..16 { row[16 + k] = high[k] }
  row
}

inline fn store_plane(edit pair: [u8], planes: Planes, plane: Int, row: [u8; 32]) {
  start = header_bytes + 16 * plane
  edit low = pair[start..start + 16]
  for k in 0..16 { low[k] = row[k] }
  edit high = pair[group_bytes(planes) + start..group_bytes(planes) + start + 16]
  for k in 0..16 { high[k] = row[16 + k] }
}

// Returns the lanes whose values hold this remainder, or digits that look like it.
pub inline fn lanes_with(pair: [u8], planes: Planes, remainder: u64) -> u64 {
  var same = [u8(0xff); 32]
  for plane in 0..planes {
    row = load_plane(pair, planes, plane)
    wanted = byte_of(head(remainder, 1), plane)
    compared = byte_of(~low_count_mask, plane)
    for k in 0..32 {
      same[k] = if (row[k] & compared) == wanted { same[k] } else { 0 }
    }
  }

  masks.bitmask_x32(k => same[k] >= 0x80)
}

// Returns the lanes whose values hold a lower remainder than this, or digits that look like one.
pub inline fn lanes_below(pair: [u8], planes: Planes, remainder: u64) -> u64 {
  var at_least: u32 = 0xffff_ffff
  for plane in 0..planes {
    row = load_plane(pair, planes, plane)
    wanted = byte_of(head(remainder, 1), plane)
    at_least = masks.bitmask_x32(k => row[k] >= wanted)
      & (at_least | ~masks.bitmask_x32(k => row[k] == wanted))
  }

  ~at_least
}

// Like `insert`, for a home in the first group. `before` stands in for the pair's kinds, and has to
// have an empty slot from `at` on.
pub inline fn insert_in_pair(edit pair: [u8], planes: Planes, before: Kinds, at: Lane, slot: Slot) {
  empty = bits.from(~before.used(), at)
  after = before.with_inserted(bits.from(bits.through_lowest(empty), at), at, slot)
  set_pair_kinds(edit pair, planes, after)
  open = Int(stored_open_runs(pair, planes, 0)) + runs_opened(pair, planes, 0)
  set_open_runs(edit pair, planes, 1, open)
  last = empty.trailing_zeros()
  for plane in 0..planes {
    var row = load_plane(pair, planes, plane)
    insert_in_row<32>(edit row, at, last, byte_of(slot.value, plane))
    store_plane(edit pair, planes, plane, row)
  }
}
