// Shifting bits and bytes shifts the slots that they stand for.
part of slots

proof fn lowest_bit(word: u64) {
  claim every k in 0..64 { k >= word.trailing_zeros() or not has_bit(word, k) } by bits
  claim word.trailing_zeros() == 64 or has_bit(word, word.trailing_zeros()) by bits
  claim every k in 0..64 {
    has_bit(bits.through_lowest(word), k) == (k <= word.trailing_zeros())
  } by bits
}

proof fn bit_is_inserted(word: u64, changed: u64, at: Lane, last: Int, is_set: Bool) {
  require at <= last < 64, every k in 0..64 { has_bit(changed, k) == (at <= k <= last) }
  claim every k in 0..64 {
    has_bit(with_bit_inserted(word, changed, at, is_set), k)
      == if k == at {
        is_set
      } else if at < k <= last {
        has_bit(word, k - 1)
      } else {
        has_bit(word, k)
      }
  }
}

proof fn kinds_are_inserted(before: Kinds, slots: [Slot], size: Int, at: Lane, slot: Slot) {
  require at < size <= 32, slots.size == size, before.describes(slots, 0, size)

  spec empty = bits.from(~before.used(), at)
  spec after = before.with_inserted(bits.from(bits.through_lowest(empty), at), at, slot)
  claim empty.trailing_zeros() == rows.next_empty(slots, at)
  claim every k in 0..size {
    has_bit(after.remainders, k) == rows.inserted(slots, at, slot)[k].is_remainder
      and has_bit(after.marks, k) == rows.inserted(slots, at, slot)[k].is_marked
  }

  spec last = rows.next_empty(slots, at)
  spec changed = bits.from(bits.through_lowest(empty), at)
  prove every k in 0..64 {
    has_bit(empty, k)
      == (k >= at and not has_bit(before.remainders, k) and not has_bit(before.marks, k))
  } by bits

  lowest_bit(empty)
  prove last <= size and has_bit(empty, last)

  bit_is_inserted(before.remainders, changed, at, last, slot.is_remainder)
  bit_is_inserted(before.marks, changed, at, last, slot.is_marked)
}

// Whether a value has been inserted in the first few planes of a group or two, and all their other
// bytes are as they were.
spec fn are_planes_shifted(
  now: [u8],
  was: [u8],
  planes: Planes,
  done: Int,
  first: Int,
  last: Int,
  value: u64,
) -> Bool {
  spec groups = groups_in(was.size, planes)
  now.size == was.size
    and 0 <= done <= planes
    and (every group in 0..groups {
      every offset in 0..7 {
        cell(now, planes, group, offset) == cell(was, planes, group, offset)
      }
    })
    and every plane in 0..planes {
      every at in 0..16 * groups {
        plane_byte(now, planes, at, plane)
          == if plane < done and at == first {
            byte_in(value, plane)
          } else {
            plane_byte(
              was,
              planes,
              if plane < done and first < at <= last { at - 1 } else { at },
              plane,
            )
          }
      }
    }
}

proof fn values_are_shifted(
  after: [u8],
  before: [u8],
  planes: Planes,
  groups: Int,
  first: Int,
  last: Int,
  value: u64,
) {
  require first >= 0, groups == groups_in(before.size, planes)
  require are_planes_shifted(after, before, planes, planes, first, last, value)

  spec now = view(after, planes)
  spec was = view(before, planes)
  claim now.has_headers_of(was)
  claim if fits_planes(value, planes) {
    every at in 0..16 * groups {
      now.row.slots[at] == Slot {
        ..was.row.slots[at],
        value: if at == first {
          value
        } else {
          was.row.slots[if first < at <= last { at - 1 } else { at }].value
        },
      }
    }
  }

  view_reads_the_bytes(after, planes)
  view_reads_the_bytes(before, planes)
  prove every at in 0..16 * groups {
    at == first
      or value_at(after, planes, at)
        == value_at(before, planes, if first < at <= last { at - 1 } else { at })
  }

  if first < 16 * groups and fits_planes(value, planes) { value_is(after, planes, first, value) }
}

// Whether an insertion has got as far as a group, where `carried` belongs in lane `first`.
spec fn is_shifting(
  now: View,
  was: View,
  goal: Row,
  home: Int,
  at: Int,
  group: Int,
  first: Int,
  carried: Slot,
) -> Bool {
  size = was.row.slots.size
  at >= 0
    and 16 * group + first == max(at, 16 * group)
    and at / 16 <= group
    and 0 <= first < 16
    and 16 * group + first <= rows.next_empty(was.row.slots, at)
    and now.row.slots.size == size
    and goal.slots.size == size
    and now.row.homes == was.row.homes
    and (16 * group >= size or goal.slots.get(16 * group + first) == carried)
    and now.has_open_runs_of(goal, home / 16, group, was)
    and every k in 0..size {
      now.row.slots[k] == if k < 16 * group { goal.slots[k] } else { was.row.slots[k] }
    }
}

proof fn group_is_shifted(
  after: [u8],
  before: [u8],
  planes: Planes,
  was: View,
  home: Int,
  at: Int,
  slot: Slot,
  group: Int,
  first: Int,
  carried: Slot,
) {
  require 0 <= home <= at, group >= 0, is_whole(before, planes), after.size == before.size

  spec start = group * size_of_group(planes)
  spec end = (group + 1) * size_of_group(planes)
  spec goal = Row { ..was.row, slots: rows.inserted(was.row.slots, at, slot) }

  require end <= before.size, every k in 0..after.size { start <= k < end or after[k] == before[k] }
  require is_shifting(view(before, planes), was, goal, home, at, group, first, carried)

  spec own_was = view(before[start..end], planes)
  spec own = view(after[start..end], planes)

  require own.row == Row { ..own_was.row, slots: rows.inserted(own_was.row.slots, first, carried) }
  require own.open_runs.get(0) == min(goal.open_runs(16 * group), 255)

  claim own_was.row.slots.size == 16
  claim if rows.next_empty(own_was.row.slots, first) < 16 {
    view(after, planes).is_after_insert(was, home, at, slot)
  } else {
    is_shifting(view(after, planes), was, goal, home, at, group + 1, 0, own_was.row.slots[15])
      and goal.open_runs(16 * group + 16) == goal.open_runs(16 * group) + own.row.open_runs(16)
  }

  spec now = view(after, planes)
  spec last = rows.next_empty(was.row.slots, at)
  spec own_last = rows.next_empty(own_was.row.slots, first)
  part_changes(after, before, planes, group, group + 1)
  view_of_part(before, planes, group, group + 1)
  prove every k in first..16 { own_was.row.slots[k] == was.row.slots[16 * group + k] }
  prove own_last == min(last - 16 * group, 16)

  prove every k in 16 * group..16 * group + 16 { own.row.slots[k - 16 * group] == goal.slots[k] }
  prove now.row.homes == was.row.homes
  prove now.has_open_runs_of(goal, home / 16, group + 1, was)
  rows.same_ends(goal.slots, 16 * group, own.row.slots, 0, 16)
  rows.same_homes(goal.homes, 16 * group, own.row.homes, 0, 16)
}
