// A row of slots, kept in bytes, in groups of 16. A group's bytes lie together:
//
//     remainders | marks | homes | open runs | 16 low bytes | 16 next bytes | …
//
// Each set of 16 bytes is a plane, which has one byte of each slot's value. So a few vector
// instructions search or shift a whole group, however wide its values are.
//
// `remainders` and `marks` have a bit for each slot, and together say what it holds:
//
//     remainder  mark
//         0       0     nothing
//         0       1     a digit of the count that belongs to the next remainder
//         1       0     a remainder
//         1       1     a remainder that ends its run
//
// `homes` has a bit for each slot that's the home of some run, and `open runs` counts the runs of
// earlier groups' homes that don't end before this group. Both stay put when slots are shifted.
part pairs, views, proofs/bytes, proofs/shifting, proofs/lanes

import masks
import ./bits
import ./rows { Row }
import ./shape { Planes, head, low_count_mask }

const kinds_at = 0
const homes_at = 4
const open_runs_at = 6
const header_bytes = 7

// A group with at least this many open runs stores this number, and the true one is worked out.
pub const many_open_runs = 255

// A slot's place in a vector.
pub type Lane = Int where 0 <= it < 32

pub data Slot { is_remainder: Bool, is_marked: Bool, value: u64 }

// What each slot holds, for one group or several in a row.
pub data Kinds { remainders: u64, marks: u64 }

pub inline fn Kinds.run_ends(self) -> u64 { @remainders & @marks }

pub inline fn Kinds.digits(self) -> u64 { @marks & ~@remainders }

pub inline fn Kinds.used(self) -> u64 { @remainders | @marks }

pub inline fn Kinds.followed_by(self, next: Kinds, at: bits.Position) -> Kinds {
  Kinds { remainders: @remainders | (next.remainders << at), marks: @marks | (next.marks << at) }
}

// Shifts the slots that `changed` covers up by one, and puts a new one in the lowest.
inline fn Kinds.with_inserted(self, changed: u64, at: Lane, slot: Slot) -> Kinds {
  Kinds {
    remainders: with_bit_inserted(@remainders, changed, at, slot.is_remainder),
    marks: with_bit_inserted(@marks, changed, at, slot.is_marked),
  }
}

inline fn with_bit_inserted(word: u64, changed: u64, at: Lane, is_set: Bool) -> u64 {
  (word & ~changed) | (((word & changed) <<% 1) & changed) | (u64(is_set) << at)
}

pub inline fn group_bytes(planes: Planes) -> Size { header_bytes + 16 * planes }

pub inline fn kinds(bytes: [u8], planes: Planes, group: Size) -> Kinds {
  claim result.describes(view(bytes, planes).row.slots, 16 * group, 16)

  both = bytes.load_le32(group * group_bytes(planes) + kinds_at)
  proof kinds_are(bytes, planes, group, both)
  Kinds { remainders: both & 0xffff, marks: both >> 16 }
}

pub inline fn set_kinds(edit bytes: [u8], planes: Planes, group: Size, kinds: Kinds) {
  spec was = view(old bytes, planes)
  claim view(bytes, planes).has_headers_of(was) and group < was.open_runs.size
  claim view(bytes, planes).row.slots == with_kinds(was.row.slots, 16 * group, 16, kinds)

  both = u32(kinds.remainders & 0xffff) | (u32(kinds.marks & 0xffff) << 16)
  bytes.store_le32(group * group_bytes(planes) + kinds_at, both)
  proof {
    header_changes(bytes, old bytes, planes, group, 0, 4)
    kinds_are(bytes, planes, group, both)
  }
}

// Turns a run's last remainder into an ordinary one, so that another can follow it.
pub inline fn clear_run_end(edit bytes: [u8], planes: Planes, at: Size) {
  spec was = view(old bytes, planes)
  claim at < was.row.slots.size
    and view(bytes, planes) == was.with_slot(at, Slot { ..was.row.slots[at], is_marked: false })

  before = kinds(bytes, planes, at >> 4)
  set_kinds(edit bytes, planes, at >> 4, Kinds {
    ..before,
    marks: before.marks & ~bits.only(at & 15),
  })
}

pub inline fn homes(bytes: [u8], planes: Planes, group: Size) -> u64 {
  claim describes_homes(result, view(bytes, planes).row.homes, 16 * group, 16)

  word = bytes.load_le16(group * group_bytes(planes) + homes_at)
  proof homes_are(bytes, planes, group, word)
  word
}

inline fn set_homes(edit bytes: [u8], planes: Planes, group: Size, homes: u16) {
  spec was = view(old bytes, planes)
  claim view(bytes, planes).row.slots == was.row.slots
    and view(bytes, planes).open_runs == was.open_runs
    and group < was.open_runs.size
  claim every at in 0..was.row.homes.size {
    view(bytes, planes).row.homes[at]
      == if at / 16 == group { has_bit(homes, at % 16) } else { was.row.homes[at] }
  }

  bytes.store_le16(group * group_bytes(planes) + homes_at, homes)
  proof {
    header_changes(bytes, old bytes, planes, group, 4, 6)
    homes_are(bytes, planes, group, homes)
  }
}

pub inline fn add_home(edit bytes: [u8], planes: Planes, home: Size) {
  spec was = view(old bytes, planes)
  claim home < was.row.homes.size
    and view(bytes, planes)
      == View { ..was, row: Row { ..was.row, homes: was.row.homes.with_item_at(home, true) } }

  before = u16.wrap(homes(bytes, planes, home >> 4))
  set_homes(edit bytes, planes, home >> 4, before | (u16(1) << (home & 15)))
}

// This is only a lower bound if it's 255.
pub inline fn stored_open_runs(bytes: [u8], planes: Planes, group: Size) -> u8 {
  claim group < view(bytes, planes).open_runs.size
    and result == view(bytes, planes).open_runs[group]

  stored = bytes[group * group_bytes(planes) + open_runs_at]

  stored
}

pub inline fn set_open_runs(edit bytes: [u8], planes: Planes, group: Size, runs: Size) {
  spec was = view(old bytes, planes)
  claim group < was.open_runs.size
    and view(bytes, planes)
      == View { ..was, open_runs: was.open_runs.with_item_at(group, min(runs, 255)) }

  bytes[group * group_bytes(planes) + open_runs_at] = u8(min(runs, many_open_runs))
  proof header_changes(bytes, old bytes, planes, group, 6, 7)
}

pub inline fn open_runs(bytes: [u8], planes: Planes, group: Size) -> Size {
  spec seen = view(bytes, planes)
  claim if seen.knows_open_runs(group + 1) { result == seen.row.open_runs(16 * group) }

  var known = group, opened = 0
  while stored_open_runs(bytes, planes, known) == many_open_runs {
    invariant known <= group
      and opened == seen.row.open_runs(16 * group) - seen.row.open_runs(16 * known)

    known -= 1
    opened += runs_opened(bytes, planes, known)
  }

  Int(stored_open_runs(bytes, planes, known)) + opened
}

pub inline fn set_header(
  edit bytes: [u8],
  planes: Planes,
  group: Size,
  kinds: Kinds,
  homes: u16,
  open: Size,
) {
  set_kinds(edit bytes, planes, group, kinds)
  set_homes(edit bytes, planes, group, homes)
  set_open_runs(edit bytes, planes, group, open)
}

// How many more runs are open after a group than before it.
pub inline fn runs_opened(bytes: [u8], planes: Planes, group: Size) -> Int {
  spec row = view(bytes, planes).row
  claim result == row.open_runs(16 * group + 16) - row.open_runs(16 * group)

  (own_homes, own_kinds) = (homes(bytes, planes, group), kinds(bytes, planes, group))
  proof {
    homes_in_word(own_homes, row.homes, 16 * group, 16)
    ends_in_word(own_kinds, row.slots, 16 * group, 16)
  }

  own_homes.count_ones() - own_kinds.run_ends().count_ones()
}

// A block is four groups, which have a word of each kind of bit between them.
pub inline fn block_kinds(bytes: [u8], planes: Planes, block: Size) -> Kinds {
  spec slots = view(bytes, planes).row.slots
  claim result.describes(slots, 64 * block, 64)

  var all = Kinds { remainders: 0, marks: 0 }
  for group in 0..4 {
    invariant if group == 0 {
      all.remainders == 0 and all.marks == 0
    } else {
      all.describes(slots, 64 * block, 16 * group)
    }

    next = kinds(bytes, planes, 4 * block + group)
    proof kinds_follow(all, next, slots, 64 * block, 16 * group)
    all = all.followed_by(next, 16 * group)
  }

  all
}

pub inline fn block_homes(bytes: [u8], planes: Planes, block: Size) -> u64 {
  spec flags = view(bytes, planes).row.homes
  claim describes_homes(result, flags, 64 * block, 64)

  var all: u64 = 0
  for group in 0..4 {
    invariant if group == 0 {
      all == 0
    } else {
      describes_homes(all, flags, 64 * block, 16 * group)
    }

    next = homes(bytes, planes, 4 * block + group)
    all |= next << (16 * group)
  }

  all
}

// Returns where the low byte of a slot's value is.
inline fn place(planes: Planes, at: Size) -> Int {
  (at >> 4) * group_bytes(planes) + header_bytes + (at & 15)
}

pub inline fn value(bytes: [u8], planes: Planes, at: Size) -> u64 {
  claim at < view(bytes, planes).row.slots.size
    and result == view(bytes, planes).row.slots[at].value
  claim fits_planes(result, planes)

  low = place(planes, at)
  var value: u64 = 0
  for plane in 0..planes {
    invariant plane == 0 or low < bytes.size
    invariant every k in 0..8 {
      byte_in(value, k) == if k < plane { plane_byte(bytes, planes, at, k) } else { 0 }
    }

    byte = bytes[low + 16 * plane]
    proof byte_is_added(value, byte, plane)
    value |= u64(byte) << (8 * plane)
  }

  proof {
    is_a_group(bytes.size, planes, at >> 4)
    same_bytes(value, value_at(bytes, planes, at))
    view_reads_the_bytes(bytes, planes)
  }

  value
}

pub inline fn set_value(edit bytes: [u8], planes: Planes, at: Size, value: u64) {
  spec was = view(old bytes, planes)
  claim at < was.row.slots.size
  claim if fits_planes(value, planes) {
    view(bytes, planes) == was.with_slot(at, Slot { ..was.row.slots[at], value })
  }

  low = place(planes, at)
  for plane in 0..planes { bytes[low + 16 * plane] = byte_of(value, plane) }

  proof value_is_written(bytes, old bytes, planes, at, planes, value)
}

pub inline fn add_to_low_byte(edit bytes: [u8], planes: Planes, at: Size, more: u8) {
  spec was = view(old bytes, planes)
  claim at < was.row.slots.size
  claim view(bytes, planes).row.slots[at].value == was.row.slots[at].value + more
  claim view(bytes, planes) == was.with_slot(at, Slot {
    ..was.row.slots[at],
    value: view(bytes, planes).row.slots[at].value,
  })

  bytes[place(planes, at)] += more
  proof low_byte_is_raised(bytes, old bytes, planes, at, more)
}

inline fn byte_of(value: u64, plane: Int) -> u8 { u8((value >> (8 * plane)) & 0xff) }

// Whether a slot is empty from a position on. It starts at the far end, where one is likeliest.
pub inline fn has_empty_slot(bytes: [u8], planes: Planes, from: Size) -> Bool {
  for group in reverse from >> 4..bytes.size / group_bytes(planes) {
    empty = kinds(bytes, planes, group).used() ^ 0xffff
    if bits.from(empty, max(from - 16 * group, 0)) != 0 { return true }
  }

  false
}

pub spec fn can_insert(bytes: [u8], planes: Planes, home: Int, at: Int, slot: Slot) -> Bool {
  is_whole(bytes, planes)
    and 0 <= home <= at <= view(bytes, planes).row.slots.size
    and fits_planes(slot.value, planes)
    and view(bytes, planes).knows_open_runs(home / 16 + 1)
}

// Makes a home's run one slot longer, by shifting the slots from a position on up by one, as far as
// the next empty slot, which there must be.
pub inline fn insert(edit bytes: [u8], planes: Planes, home: Size, at: Size, slot: Slot) {
  spec was = view(old bytes, planes)
  claim if can_insert(old bytes, planes, home, at, slot) {
    view(bytes, planes).is_after_insert(was, home, at, slot)
  }

  spec is_valid = can_insert(bytes, planes, home, at, slot)
  spec goal = Row { ..was.row, slots: rows.inserted(was.row.slots, at, slot) }
  var open = open_runs(bytes, planes, home >> 4)
  for group in home >> 4..at >> 4 {
    invariant view(bytes, planes).row == was.row
    invariant if is_valid {
      open == was.row.open_runs(16 * group)
        and view(bytes, planes).has_open_runs_of(goal, home / 16, group, was)
    }

    set_open_runs(edit bytes, planes, group, open)
    proof rows.same_ends(goal.slots, 0, was.row.slots, 0, 16 * group)
    open += runs_opened(bytes, planes, group)
  }

  var group = at >> 4, first = at & 15, carried = slot
  proof if is_valid { rows.same_ends(goal.slots, 0, was.row.slots, 0, 16 * group) }
  loop {
    invariant 0 <= first < 16 and group >= 0 and bytes.size == (old bytes).size
    invariant if is_valid {
      is_shifting(view(bytes, planes), was, goal, home, at, group, first, carried)
        and open == goal.open_runs(16 * group)
        and fits_planes(carried.value, planes)
    }

    spec before = bytes
    edit own = bytes.chunk(group, group_bytes(planes))
    set_open_runs(edit own, planes, 0, open)
    pushed_out = last_slot(own, planes)
    last = insert_in_group(edit own, planes, first, carried)
    if last < 16 {
      proof if is_valid {
        group_is_shifted(bytes, before, planes, was, home, at, slot, group, first, carried)
      }

      return
    }

    opened = runs_opened(own, planes, 0)
    proof if is_valid {
      group_is_shifted(bytes, before, planes, was, home, at, slot, group, first, carried)
    }

    open += opened
    (group, first, carried) = (group + 1, 0, pushed_out)
  }
}

inline fn last_slot(group: [u8], planes: Planes) -> Slot {
  claim view(group, planes).row.slots.get(15) == result and fits_planes(result.value, planes)

  held = kinds(group, planes, 0)
  Slot {
    is_remainder: bits.is_set(held.remainders, 15),
    is_marked: bits.is_set(held.marks, 15),
    value: value(group, planes, 15),
  }
}

// Returns the empty slot that the shifting stopped at, or 16 if a slot was pushed out.
inline fn insert_in_group(edit own: [u8], planes: Planes, first: Lane, slot: Slot) -> Int {
  proved require own.size == size_of_group(planes), first < 16
  spec was = view(old own, planes)
  claim result == rows.next_empty(was.row.slots, first) and view(own, planes).has_headers_of(was)
  claim if fits_planes(slot.value, planes) {
    view(own, planes).row.slots == rows.inserted(was.row.slots, first, slot)
  }

  before = kinds(own, planes, 0)
  empty = bits.from(~before.used(), first)
  after = before.with_inserted(bits.from(bits.through_lowest(empty), first), first, slot)
  set_kinds(edit own, planes, 0, after)
  last = empty.trailing_zeros()
  proof {
    whole_groups(1, planes)
    kinds_are_inserted(before, was.row.slots, 16, first, slot)
  }

  spec unshifted = own
  for plane in 0..planes {
    invariant are_planes_shifted(own, unshifted, planes, plane, first, last, slot.value)

    edit row = own[header_bytes + 16 * plane..header_bytes + 16 * plane + 16]
    insert_in_row<16>(edit row, first, last, byte_of(slot.value, plane))
  }

  proof values_are_shifted(own, unshifted, planes, 1, first, last, slot.value)
  last
}

// Shifts bytes `first..last` up by one, and puts a new one at `first`.
inline fn insert_in_row<n>(edit row: [u8], first: Int, last: Int, byte: u8) {
  require row.size == n
  claim every k in 0..n {
    row[k]
      == if k == first { byte } else if first < k <= last { (old row)[k - 1] } else { (old row)[k] }
  }

  var before = [u8(0); n], shifted = [u8(0); n]
  (low, high) = (u8(first), u8(last))
  for k in 0..n { before[k] = row[k] }
  for k in 0..n {
    shifted[k] = if k == 0 { 0 } else { before[k - 1] }
  }

  for k in 0..n {
    shifted[k] = if (u8(k) > low) & (u8(k) <= high) { shifted[k] } else { before[k] }
  }

  for k in 0..n {
    shifted[k] = if u8(k) == low { byte } else { shifted[k] }
  }

  for k in 0..n { row[k] = shifted[k] }
}
