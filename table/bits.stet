// Rank and select on one word. Bit 0 is the lowest.

pub type Position = Int where 0 <= it < 64

// Returns a word with only this bit set.
pub inline fn only(position: Position) -> u64 { u64(1) << position }

// Returns a word with the bits below this one set.
pub inline fn below(position: Position) -> u64 { only(position) - 1 }

// Returns the word without its bits below a position.
pub inline fn from(word: u64, position: Position) -> u64 { word & (u64.max_value() <<% position) }

// Returns a word with the bits set up to this word's lowest set bit, or all of them if it has none.
pub inline fn through_lowest(word: u64) -> u64 { word ^ (word -% 1) }

pub inline fn all_if(condition: Bool) -> u64 { 0 -% u64(condition) }

pub inline fn is_set(word: u64, position: Position) -> Bool { ((word >> position) & 1) == 1 }

// Counts the set bits below a position.
pub inline fn rank(word: u64, position: Position) -> Int { (word & below(position)).count_ones() }

// Returns the position of the set bit that has `skipped` set bits below it. It has no branches,
// since a processor couldn't predict them.
pub inline fn select(word: u32, skipped: Size) -> Position {
  require skipped < word.count_ones()
  tested claim is_set(word, result) and rank(word, result) == skipped

  half = 16 * Int((word & 0xffff).count_ones() <= skipped)
  byte = half + 8 * Int(rank(word, half + 8) <= skipped)
  skipped_in_byte = skipped - rank(word, byte)
  byte + Int(select_in_byte[skipped_in_byte * 256 + Int((word >> byte) & 0xff)])
}

// The answers for one byte, at `skipped * 256 + byte`. It's 8 where the byte has too few set bits.
const select_in_byte: List<u8> = List.filled_by(8 * 256, index => {
  var byte = index % 256
  for _ in 0..index / 256 { byte &= byte - 1 }
  u8((byte | 256).trailing_zeros())
})
