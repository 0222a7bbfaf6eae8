// What the groups' bytes say, for claims to use. None of this is compiled.
part of slots

pub spec data View { row: Row, open_runs: List<Int> }

pub spec fn size_of_group(planes: Planes) -> Int { 7 + 16 * planes }

spec fn cell(bytes: [u8], planes: Planes, group: Int, offset: Int) -> u8 {
  bytes.get(group * size_of_group(planes) + offset) else 0
}

spec fn flag(bytes: [u8], planes: Planes, offset: Int, at: Int) -> Bool {
  has_bit(cell(bytes, planes, at / 16, offset + at % 16 / 8), at % 8)
}

spec fn plane_byte(bytes: [u8], planes: Planes, at: Int, plane: Int) -> u8 {
  if plane < planes { cell(bytes, planes, at / 16, 7 + 16 * plane + at % 16) } else { 0 }
}

spec fn byte_in(value: u64, plane: Int) -> u8 {
  require 0 <= plane < 8

  u8((value >> (8 * plane)) & 0xff)
}

spec fn value_at(bytes: [u8], planes: Planes, at: Int) -> u64 {
  opaque

  claim every plane in 0..8 {
    byte_in(result, plane) == plane_byte(bytes, planes, at, plane)
  }

  word_of([
    plane_byte(bytes, planes, at, 0),
    plane_byte(bytes, planes, at, 1),
    plane_byte(bytes, planes, at, 2),
    plane_byte(bytes, planes, at, 3),
    plane_byte(bytes, planes, at, 4),
    plane_byte(bytes, planes, at, 5),
    plane_byte(bytes, planes, at, 6),
    plane_byte(bytes, planes, at, 7),
  ])
}

spec fn word_of(bytes: [u8; 8]) -> u64 {
  opaque

  claim every plane in 0..8 { byte_in(result, plane) == bytes[plane] }

  u64(bytes[0])
    | (u64(bytes[1]) << 8)
    | (u64(bytes[2]) << 16)
    | (u64(bytes[3]) << 24)
    | (u64(bytes[4]) << 32)
    | (u64(bytes[5]) << 40)
    | (u64(bytes[6]) << 48)
    | (u64(bytes[7]) << 56)
}

spec fn slot_at(bytes: [u8], planes: Planes, at: Int) -> Slot {
  Slot {
    is_remainder: flag(bytes, planes, 0, at),
    is_marked: flag(bytes, planes, 2, at),
    value: value_at(bytes, planes, at),
  }
}

pub spec fn groups_in(size: Int, planes: Planes) -> Int {
  opaque

  require size >= 0
  claim result >= 0 and size <= result * size_of_group(planes) < size + size_of_group(planes)

  (size + size_of_group(planes) - 1) / size_of_group(planes)
}

pub spec fn view(bytes: [u8], planes: Planes) -> View {
  opaque

  claim result.open_runs.size == groups_in(bytes.size, planes)
  claim result.row.slots.size == 16 * result.open_runs.size
  claim result.row.homes.size == 16 * result.open_runs.size

  groups = groups_in(bytes.size, planes)
  View {
    row: Row {
      slots: range_list(0, 16 * groups).map(at => slot_at(bytes, planes, at)),
      homes: range_list(0, 16 * groups).map(at => flag(bytes, planes, 4, at)),
    },
    open_runs: range_list(0, groups).map(group => Int(cell(bytes, planes, group, 6))),
  }
}

pub spec fn View.part(self, from: Int, to: Int) -> View {
  require 0 <= from <= to <= @open_runs.size, 16 * to <= @row.slots.size, 16 * to <= @row.homes.size

  View {
    row: Row { slots: @row.slots[16 * from..16 * to], homes: @row.homes[16 * from..16 * to] },
    open_runs: @open_runs[from..to],
  }
}

pub spec fn View.followed_by(self, next: View) -> View {
  View { row: @row.followed_by(next.row), open_runs: @open_runs + next.open_runs }
}

// Whether the groups below `end` store how many runs are open there, or 255 if that's less.
pub spec fn View.knows_open_runs(self, end: Int) -> Bool {
  end <= @open_runs.size
    and every group in 0..end { @open_runs[group] == min(@row.open_runs(16 * group), 255) }
}

pub spec fn View.is_laid_out(self) -> Bool {
  @row.is_laid_out() and @knows_open_runs(@open_runs.size)
}

// Whether only the slots differ.
pub spec fn View.has_headers_of(self, before: View) -> Bool {
  @row.homes == before.row.homes
    and @open_runs == before.open_runs
    and @row.slots.size == before.row.slots.size
}

pub spec fn View.with_slot(self, at: Int, slot: Slot) -> View {
  require 0 <= at < @row.slots.size

  View { ..self, row: Row { ..@row, slots: @row.slots.with_item_at(at, slot) } }
}

pub spec fn fits_planes(value: Int, planes: Planes) -> Bool { 0 <= value < 1 << (8 * planes) }

// Whether these are the kinds of `size` slots in a row.
pub spec fn Kinds.describes(self, slots: [Slot], from: Int, size: Int) -> Bool {
  0 <= from <= slots.size - size
    and (every k in 0..64 {
      has_bit(@remainders, k) == (k < size and slots[from + k].is_remainder)
    })
    and every k in 0..64 {
      has_bit(@marks, k) == (k < size and slots[from + k].is_marked)
    }
}

pub spec fn describes_homes(word: u64, homes: [Bool], from: Int, size: Int) -> Bool {
  0 <= from <= homes.size - size
    and every k in 0..64 { has_bit(word, k) == (k < size and homes[from + k]) }
}

// Returns the slots with some of their kinds replaced.
pub spec fn with_kinds(slots: [Slot], from: Int, size: Int, kinds: Kinds) -> [Slot] {
  range_list(0, slots.size).map(at => {
    if at < from or at >= from + size { return slots[at] }
    Slot {
      is_remainder: has_bit(kinds.remainders, at - from),
      is_marked: has_bit(kinds.marks, at - from),
      value: slots[at].value,
    }
  })
}

// Whether a slot was inserted, and the open runs were brought up to date from a home's group to the
// last one that changed.
pub spec fn View.is_after_insert(self, before: View, home: Int, at: Int, slot: Slot) -> Bool {
  0 <= home <= at
    and rows.next_empty(before.row.slots, at) < before.row.slots.size
    and @row == Row { ..before.row, slots: rows.inserted(before.row.slots, at, slot) }
    and @has_open_runs_of(@row, home / 16, rows.next_empty(before.row.slots, at) / 16 + 1, before)
}

// Whether the groups `from..to` store a row's open runs, and the others store what they did.
pub spec fn View.has_open_runs_of(self, row: Row, from: Int, to: Int, before: View) -> Bool {
  @open_runs.size == before.open_runs.size and every group in 0..@open_runs.size {
    @open_runs[group]
      == if from <= group < to {
        min(row.open_runs(16 * group), 255)
      } else {
        before.open_runs[group]
      }
  }
}
