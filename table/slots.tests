import random

fn unpacked(bytes: [u8], planes: Planes) -> List<Slot?> {
  List.filled_by(bytes.size / group_bytes(planes) * 16, at => {
    held = kinds(bytes, planes, at >> 4)
    if not bits.is_set(held.used(), at & 15) { return none }
    Slot {
      is_remainder: bits.is_set(held.remainders, at & 15),
      is_marked: bits.is_set(held.marks, at & 15),
      value: value(bytes, planes, at),
    }
  })
}

fn insert_plainly(edit row: List<Slot?>, from: Int, slot: Slot) {
  var carried = slot
  for at in from..row.size { carried = replace(edit row[at], some(carried)) else return }
}

fn any_slot(edit rng: random.Rng, planes: Planes) -> Slot {
  is_remainder = rng.chance(0.7)
  is_marked = not is_remainder or rng.chance(0.5)
  Slot { is_remainder, is_marked, value: rng.next() >> (64 - 8 * planes) }
}

// Fills a row to its last slot.
test "at every width, inserting shifts the same slots as in a plain row" {
  (planes, groups) = (each(1..=8), each(4, 8))
  var rng = random.new(each(0..8))
  var bytes = List.filled(groups * group_bytes(planes), u8(0))
  var row = List<Slot?>.filled(16 * groups, none)
  while row.has(none) {
    at = rng.below(row.size)
    expect has_empty_slot(bytes, planes, at) == row[at..].has(none)
    if not row[at..].has(none) { continue }

    // Each run needs a home, and these all come before any run.
    slot = any_slot(edit rng, planes)
    if slot.is_remainder and slot.is_marked { bytes[open_runs_at] += 1 }
    insert(edit bytes, planes, 0, at, slot)
    insert_plainly(edit row, at, slot)
    if at % 8 == 7 { expect unpacked(bytes, planes) == row }
  }

  expect unpacked(bytes, planes) == row
  for group in 0..groups { expect homes(bytes, planes, group) == 0 }
}

test "setting a value leaves its neighbors alone" {
  var bytes = List.filled(2 * group_bytes(2), u8(0))
  for at in 14..=16 { set_value(edit bytes, 2, at, 0xfff) }
  set_value(edit bytes, 2, 15, 0x123)
  expect [13, 14, 15, 16, 17].map(at => value(bytes, 2, at)) == [0, 0xfff, 0x123, 0xfff, 0]
}

test "a pair's lanes are compared as their remainders would be, one by one" (
  planes: Planes,
  seed: Int,
) {
  // Each value shares some of its high bits with the first, so that every plane gets to decide.
  var rng = random.new(seed), pair = List.filled(2 * group_bytes(planes), u8(0))
  first = any_slot(edit rng, planes).value
  values =
    List.filled_by(32, _ => first ^ (any_slot(edit rng, planes).value >> rng.below(8 * planes)))
  for lane, value in values { set_value(edit pair, planes, lane, value) }

  for lane, value in values {
    expect bits.is_set(lanes_with(pair, planes, first >> 4), lane) == (value >> 4 == first >> 4)
    expect bits.is_set(lanes_below(pair, planes, first >> 4), lane) == (value >> 4 < first >> 4)
  }
}

test "inserting in a pair gives the same bytes as inserting a group at a time" (
  planes: Planes,
  seed: Int,
) {
  var rng = random.new(seed), pair = List.filled(2 * group_bytes(planes), u8(0))
  pair[open_runs_at] = 32
  for _ in 0..40 {
    (at, slot) = (rng.below(32), any_slot(edit rng, planes))
    if not has_empty_slot(pair, planes, at) { continue }
    var expected = copy pair
    insert(edit expected, planes, 0, at, slot)
    set_open_runs(edit expected, planes, 1, 32 + runs_opened(expected, planes, 0))
    insert_in_pair(edit pair, planes, pair_kinds(pair, planes), at, slot)
    expect pair == expected
  }
}
