import random

data Filled { kind: Kind, value: u64 }

fn Slots.unpacked(self) -> List<Filled?> {
  List.filled_by((@last_block + 1) * 64, at => {
    is_remainder = bits.is_set(@remainders(at >> 6), at & 63)
    is_marked = bits.is_set(@words[@start(at >> 6) + marks_word], at & 63)
    kind =
      try Kind.all.first_where(k => k.is_remainder == is_remainder and k.is_marked == is_marked)
    Filled { kind, value: @value(at) }
  })
}

fn insert_plainly(edit ring: List<Filled?>, from: Int, filled: Filled) -> Int {
  var at = from, carried = filled
  loop {
    carried = replace(edit ring[at % ring.size], some(carried)) else return at
    at += 1
  }
}

test "at every width, inserting shifts the same slots as in a plain ring" {
  shape = Shape { home_bits: each(6, 7), remainder_bits: each(1..58) }
  check_insertions(shape)
}

test "the widest slots are shifted properly too" {
  check_insertions(Shape { home_bits: 6, remainder_bits: 58 })
}

// Fills a ring to its last slot.
fn check_insertions(shape: Shape) {
  var rng = random.new(shape.remainder_bits)
  var slots = Slots.new(shape), ring = List<Filled?>.filled(shape.slots(), none)
  for done in 0..shape.slots() {
    at = rng.below(2 * shape.slots())
    filled = Filled { kind: Kind.all[rng.below(3)], value: shape.lowest_digit(rng.next()) }
    expect slots.insert(at, filled.kind, filled.value) == insert_plainly(edit ring, at, filled)
    if done % 8 == 7 { expect slots.unpacked() == ring }
  }

  for block in 0..=slots.last_block { expect slots.offset(block) == 0 and slots.homes(block) == 0 }
}

test "a value that crosses two words leaves its neighbors alone" {
  var slots = Slots.new(Shape { home_bits: 6, remainder_bits: 8 })
  for at in 4..=6 { slots.fill(at, :remainder, 0xfff) }
  slots.set_value(5, 0x123)
  expect [3, 4, 5, 6, 7].map(at => slots.value(at)) == [0, 0xfff, 0x123, 0xfff, 0]
}
