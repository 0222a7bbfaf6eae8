test "a size has to be a power of two that leaves a remainder" {
  expect Shape.with_slots(64, 7) == Shape { home_bits: 6, remainder_bits: 1 }
  expect Shape.with_slots(64, 64) == Shape { home_bits: 6, remainder_bits: 58 }
  expect Shape.with_slots(1 << 48, 64) == Shape { home_bits: 48, remainder_bits: 16 }
  expect Shape.with_slots(each(Int.min_value(), -64, 0, 32, 65, 96, 1 << 49), 64) is none
  expect Shape.with_slots(256, 8) is none
}

test "doubling moves one bit from the remainder to the home" {
  expect Shape { home_bits: 6, remainder_bits: 2 }.doubled() == Shape.with_slots(128, 8)
  expect Shape { home_bits: 7, remainder_bits: 1 }.doubled() is none
  expect Shape { home_bits: 48, remainder_bits: 16 }.doubled() is none
}

test "a fingerprint is split into its high and low bits" {
  shape = Shape { home_bits: 8, remainder_bits: 4 }
  expect shape.home(0xabc) == 0xab and shape.remainder(0xabc) == 0xc
  expect shape.fingerprint(0xab, 0xc) == 0xabc
}

test "a count takes another digit each time that it passes a power of the base" {
  shape = Shape { home_bits: 6, remainder_bits: 4 }
  expect [1, 2, 16, 17, 4096, 4097].map(count => shape.digits(count)) == [0, 0, 0, 1, 1, 2]
  expect shape.digits(Int.max_value()) == 8
}

// A filter relies on this to grow in one step. Only a count's length matters, so these are all the
// cases.
test "doubling makes an entry at most half again as long, and none is over 13 slots" {
  for remainder_bits in 2..=58 {
    shape = Shape { home_bits: 6, remainder_bits }
    doubled = try shape.doubled()
    for length in 0..63 {
      count = (1 << length) + 1
      expect 2 * (1 + doubled.digits(count)) <= 3 * (1 + shape.digits(count))
      expect 1 + doubled.digits(count) <= 13
    }
  }
}
