// A row of slots, kept in bytes, in groups of 16. A group is one stretch of memory:
//
//     remainders | marks | homes | open runs | 16 low bytes | 16 next bytes | …
//
// Each stretch of 16 bytes is a plane, which has one byte of each slot's value. So a few vector
// instructions search or shift a whole group, however wide its values are.
//
// `remainders` and `marks` have a bit for each slot, and together say what it holds:
//
//     remainder  mark
//         0       0     nothing
//         0       1     a digit of the count that belongs to the next remainder
//         1       0     a remainder
//         1       1     a remainder that ends its run
//
// `homes` has a bit for each slot that's the home of some run, and `open runs` counts the runs of
// earlier groups' homes that don't end before this group. Both stay put when slots are shifted.
part pairs

import masks
import ./bits
import ./shape { Planes, head, low_count_mask }

const kinds_at = 0
const homes_at = 4
const open_runs_at = 6
const header_bytes = 7

// A group with at least this many open runs stores this number, and the true one is worked out.
const many_open_runs = 255

// A slot's place in a vector.
pub type Lane = Int where 0 <= it < 32

pub data Slot { is_remainder: Bool, is_marked: Bool, value: u64 }

// What each slot holds, for one group or several in a row.
pub data Kinds { remainders: u64, marks: u64 }

pub inline fn Kinds.run_ends(self) -> u64 { @remainders & @marks }

pub inline fn Kinds.digits(self) -> u64 { @marks & ~@remainders }

pub inline fn Kinds.used(self) -> u64 { @remainders | @marks }

pub inline fn Kinds.followed_by(self, next: Kinds, at: bits.Position) -> Kinds {
  Kinds { remainders: @remainders | (next.remainders << at), marks: @marks | (next.marks << at) }
}

// Shifts the slots that `changed` covers up by one, and puts a new one in the lowest.
inline fn Kinds.with_inserted(self, changed: u64, at: Lane, slot: Slot) -> Kinds {
  Kinds {
    remainders: with_bit_inserted(@remainders, changed, at, slot.is_remainder),
    marks: with_bit_inserted(@marks, changed, at, slot.is_marked),
  }
}

inline fn with_bit_inserted(word: u64, changed: u64, at: Lane, is_set: Bool) -> u64 {
  (word & ~changed) | (((word & changed) <<% 1) & changed) | (u64(is_set) << at)
}

pub inline fn group_bytes(planes: Planes) -> Size { header_bytes + 16 * planes }

pub inline fn kinds(bytes: [u8], planes: Planes, group: Size) -> Kinds {
  both = bytes.load_le32(group * group_bytes(planes) + kinds_at)
  Kinds { remainders: both & 0xffff, marks: both >> 16 }
}

pub inline fn set_kinds(edit bytes: [u8], planes: Planes, group: Size, kinds: Kinds) {
  both = u32(kinds.remainders & 0xffff) | (u32(kinds.marks & 0xffff) << 16)
  bytes.store_le32(group * group_bytes(planes) + kinds_at, both)
}

// Turns a run's last remainder into an ordinary one, so that another can follow it.
pub inline fn clear_run_end(edit bytes: [u8], planes: Planes, at: Size) {
  before = kinds(bytes, planes, at >> 4)
  set_kinds(edit bytes, planes, at >> 4, Kinds {
    ..before,
    marks: before.marks & ~bits.only(at & 15),
  })
}

pub inline fn homes(bytes: [u8], planes: Planes, group: Size) -> u64 {
  bytes.load_le16(group * group_bytes(planes) + homes_at)
}

pub inline fn add_home(edit bytes: [u8], planes: Planes, home: Size) {
  start = (home >> 4) * group_bytes(planes) + homes_at
  bytes.store_le16(start, bytes.load_le16(start) | (u16(1) << (home & 15)))
}

// This is only a lower bound if it's 255.
pub inline fn stored_open_runs(bytes: [u8], planes: Planes, group: Size) -> u8 {
  bytes[group * group_bytes(planes) + open_runs_at]
}

pub inline fn set_open_runs(edit bytes: [u8], planes: Planes, group: Size, runs: Size) {
  bytes[group * group_bytes(planes) + open_runs_at] = u8(min(runs, many_open_runs))
}

pub inline fn open_runs(bytes: [u8], planes: Planes, group: Size) -> Size {
  var known = group, opened = 0
  while stored_open_runs(bytes, planes, known) == many_open_runs {
    known -= 1
    opened += runs_opened(bytes, planes, known)
  }

  Int(stored_open_runs(bytes, planes, known)) + opened
}

pub inline fn set_header(
  edit bytes: [u8],
  planes: Planes,
  group: Size,
  kinds: Kinds,
  homes: u16,
  open: Size,
) {
  set_kinds(edit bytes, planes, group, kinds)
  bytes.store_le16(group * group_bytes(planes) + homes_at, homes)
  set_open_runs(edit bytes, planes, group, open)
}

// How many more runs are open after a group than before it.
pub inline fn runs_opened(bytes: [u8], planes: Planes, group: Size) -> Int {
  homes(bytes, planes, group).count_ones() - kinds(bytes, planes, group).run_ends().count_ones()
}

// A block is four groups, which have a word of each kind of bit between them.
pub inline fn block_kinds(bytes: [u8], planes: Planes, block: Size) -> Kinds {
  var all = Kinds { remainders: 0, marks: 0 }
  for group in 0..4 {
    all = all.followed_by(kinds(bytes, planes, 4 * block + group), 16 * group)
  }

  all
}

pub inline fn block_homes(bytes: [u8], planes: Planes, block: Size) -> u64 {
  var all: u64 = 0
  for group in 0..4 {
    all |= homes(bytes, planes, 4 * block + group) << (16 * group)
  }

  all
}

// Returns where the low byte of a slot's value is.
inline fn place(planes: Planes, at: Size) -> Int {
  (at >> 4) * group_bytes(planes) + header_bytes + (at & 15)
}

pub inline fn value(bytes: [u8], planes: Planes, at: Size) -> u64 {
  low = place(planes, at)
  var value: u64 = 0
  for plane in 0..planes { value |= u64(bytes[low + 16 * plane]) << (8 * plane) }
  value
}

pub inline fn set_value(edit bytes: [u8], planes: Planes, at: Size, value: u64) {
  low = place(planes, at)
  for plane in 0..planes { bytes[low + 16 * plane] = byte_of(value, plane) }
}

pub inline fn add_to_low_byte(edit bytes: [u8], planes: Planes, at: Size, more: u8) {
  bytes[place(planes, at)] += more
}

inline fn byte_of(value: u64, plane: Int) -> u8 { u8((value >> (8 * plane)) & 0xff) }

// Whether a slot is empty from a position on. It starts at the far end, where one is likeliest.
pub inline fn has_empty_slot(bytes: [u8], planes: Planes, from: Size) -> Bool {
  for group in reverse from >> 4..bytes.size / group_bytes(planes) {
    empty = kinds(bytes, planes, group).used() ^ 0xffff
    if bits.from(empty, max(from - 16 * group, 0)) != 0 { return true }
  }

  false
}

// Makes a home's run one slot longer, by shifting the slots from a position on up by one, as far as
// the next empty slot, which there must be.
pub inline fn insert(edit bytes: [u8], planes: Planes, home: Size, at: Size, slot: Slot) {
  var open = open_runs(bytes, planes, home >> 4)
  for group in home >> 4..at >> 4 {
    set_open_runs(edit bytes, planes, group, open)
    open += runs_opened(bytes, planes, group)
  }

  var group = at >> 4, first = at & 15, carried = slot
  loop {
    edit own = bytes.chunk(group, group_bytes(planes))
    set_open_runs(edit own, planes, 0, open)
    before = kinds(own, planes, 0)
    empty = bits.from(~before.used(), first)
    pushed_out = Slot {
      is_remainder: bits.is_set(before.remainders, 15),
      is_marked: bits.is_set(before.marks, 15),
      value: value(own, planes, 15),
    }

    changed = bits.from(bits.through_lowest(empty), first)
    set_kinds(edit own, planes, 0, before.with_inserted(changed, first, carried))
    last = empty.trailing_zeros()
    for plane in 0..planes {
      edit row = own[header_bytes + 16 * plane..header_bytes + 16 * plane + 16]
      insert_in_row<16>(edit row, first, last, byte_of(carried.value, plane))
    }

    if last < 16 { return }
    open += runs_opened(own, planes, 0)
    (group, first, carried) = (group + 1, 0, pushed_out)
  }
}

// Shifts bytes `first..last` up by one, and puts a new one at `first`.
inline fn insert_in_row<n>(edit row: [u8], first: Int, last: Int, byte: u8) {
  require row.size == n

  var before = [u8(0); n], shifted = [u8(0); n]
  (low, high) = (u8(first), u8(last))
  for k in 0..n { before[k] = row[k] }
  for k in 0..n {
    shifted[k] = if k == 0 { 0 } else { before[k - 1] }
  }

  for k in 0..n {
    shifted[k] = if (u8(k) > low) & (u8(k) <= high) { shifted[k] } else { before[k] }
  }

  for k in 0..n {
    shifted[k] = if u8(k) == low { byte } else { shifted[k] }
  }

  for k in 0..n { row[k] = shifted[k] }
}
