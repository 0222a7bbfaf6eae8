// Rank and select on one word. Bit 0 is the lowest.

pub type Position = Int where 0 <= it < 64

const each_byte: u64 = 0x0101_0101_0101_0101
const top_of_each_byte: u64 = 0x8080_8080_8080_8080

// Returns a word with only this bit set.
pub inline fn only(position: Position) -> u64 { u64(1) << position }

// Returns a word with the bits below this one set.
pub inline fn below(position: Position) -> u64 { only(position) - 1 }

// Returns a word with this bit and those below it set.
pub inline fn through(position: Position) -> u64 { u64.max_value() >> (63 - position) }

pub inline fn is_set(word: u64, position: Position) -> Bool { ((word >> position) & 1) == 1 }

// Counts the set bits below a position.
pub inline fn rank(word: u64, position: Position) -> Int { (word & below(position)).count_ones() }

// Returns the position of the set bit that has `skipped` set bits below it. It has no branches,
// since a processor couldn't predict them.
pub inline fn select(word: u64, skipped: Position) -> Position {
  require skipped < word.count_ones()
  tested claim is_set(word, result) and rank(word, result) == skipped

  // Byte i of `totals` counts the set bits in bytes 0 to i of the word.
  pairs = word -% ((word >> 1) & 0x5555_5555_5555_5555)
  nibbles = (pairs & 0x3333_3333_3333_3333) +% ((pairs >> 2) & 0x3333_3333_3333_3333)
  totals = ((nibbles +% (nibbles >> 4)) & 0x0f0f_0f0f_0f0f_0f0f) *% each_byte
  byte_start = 8 * first_byte_above(totals, u64(skipped))
  skipped_in_byte = u64(skipped) -% (((totals <<% 8) >> byte_start) & 0xff)
  byte_start + Int(select_in_byte[Int(skipped_in_byte << 8 | ((word >> byte_start) & 0xff))])
}

// Returns the index of the first byte that's above the limit. All of them must be under 128.
inline fn first_byte_above(bytes: u64, limit: u64) -> Int {
  (~(((limit *% each_byte) | top_of_each_byte) -% bytes) & top_of_each_byte).trailing_zeros() >> 3
}

// The answers for one byte, at `skipped * 256 + byte`. It's 8 where the byte has too few set bits.
const select_in_byte: List<u8> = List.filled_by(8 * 256, index => {
  var byte = index % 256
  for _ in 0..index / 256 { byte &= byte - 1 }
  u8((byte | 256).trailing_zeros())
})
