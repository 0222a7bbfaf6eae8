// Comparing values a byte at a time compares their remainders.
part of slots

// Whether the lowest bytes of two values are the same, once the first has lost its count.
spec fn match_below(value: u64, least: u64, bytes: Int) -> Bool {
  require bytes <= 8

  bytes <= 0
    or (match_below(value, least, bytes - 1)
      and (byte_in(value, bytes - 1) & byte_in(~u64(15), bytes - 1)) == byte_in(least, bytes - 1))
}

// Whether the lowest bytes of one value make at least as high a number as another's.
spec fn at_least_below(value: u64, least: u64, bytes: Int) -> Bool {
  require bytes <= 8

  bytes <= 0
    or byte_in(value, bytes - 1) > byte_in(least, bytes - 1)
    or (byte_in(value, bytes - 1) == byte_in(least, bytes - 1)
      and at_least_below(value, least, bytes - 1))
}

spec fn low_bytes(value: u64, bytes: Int) -> u64 {
  require 0 <= bytes <= 8

  if bytes == 8 { value } else { value & ((u64(1) << (8 * bytes)) - 1) }
}

proof fn bytes_are_compared(value: u64, least: u64, bytes: Int) {
  require 0 <= bytes <= 8
  claim match_below(value, least, bytes)
    == (low_bytes(value & ~u64(15), bytes) == low_bytes(least, bytes))
  claim at_least_below(value, least, bytes) == (low_bytes(value, bytes) >= low_bytes(least, bytes))

  if bytes > 0 {
    bytes_are_compared(value, least, bytes - 1)
    one_more_byte(value, least, bytes - 1)
    one_more_byte(value & ~u64(15), least, bytes - 1)
    prove byte_in(value & ~u64(15), bytes - 1)
      == (byte_in(value, bytes - 1) & byte_in(~u64(15), bytes - 1)) by bits
  }
}

proof fn one_more_byte(ours: u64, theirs: u64, plane: Int) {
  require 0 <= plane < 8

  spec is_tied = byte_in(ours, plane) == byte_in(theirs, plane)
  claim (low_bytes(ours, plane + 1) == low_bytes(theirs, plane + 1))
    == (is_tied and low_bytes(ours, plane) == low_bytes(theirs, plane)) by bits
  claim (low_bytes(ours, plane + 1) >= low_bytes(theirs, plane + 1))
    == (byte_in(ours, plane) > byte_in(theirs, plane)
      or (is_tied and low_bytes(ours, plane) >= low_bytes(theirs, plane))) by bits
}

proof fn remainders_are_compared(value: u64, remainder: u64, planes: Planes) {
  require fits_planes(value, planes), fits_planes(16 * remainder, planes)
  claim 16 * remainder <= u64.max_value()
  claim match_below(value, 16 * remainder, planes) == (Int(value) / 16 == remainder)
  claim at_least_below(value, 16 * remainder, planes) == (Int(value) / 16 >= remainder)

  bytes_are_compared(value, 16 * remainder, planes)
  prove low_bytes(value, planes) == value
  prove low_bytes(16 * remainder, planes) == 16 * remainder
}

proof fn lanes_are_compared(pair: [u8], planes: Planes, remainder: u64) {
  require fits_planes(16 * remainder, planes)

  spec slots = view(pair, planes).row.slots
  claim 16 * remainder <= u64.max_value()
  claim every k in 0..slots.size {
    match_below(value_at(pair, planes, k), 16 * remainder, planes)
        == (rows.remainder_of(slots[k]) == remainder)
      and at_least_below(value_at(pair, planes, k), 16 * remainder, planes)
        == (rows.remainder_of(slots[k]) >= remainder)
  } by {
    remainders_are_compared(value_at(pair, planes, k), remainder, planes)
  }
}

proof fn kinds_describe_themselves(slots: [Slot], kinds: Kinds) {
  require slots.size == 32, kinds.remainders >> 32 == 0, kinds.marks >> 32 == 0
  claim kinds.describes(with_kinds(slots, 0, 32, kinds), 0, 32)
}
