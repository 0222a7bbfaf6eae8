// Rank and select on one word. Bit 0 is the lowest.

pub type Position = Int where 0 <= it < 64

// Returns a word with only this bit set.
pub inline fn only(position: Position) -> u64 { u64(1) << position }

// Returns a word with the bits below this one set.
pub inline fn below(position: Position) -> u64 { only(position) - 1 }

// Returns the word without its bits below a position.
pub inline fn from(word: u64, position: Position) -> u64 { word & (u64.max_value() <<% position) }

// Returns a word with the bits set up to this word's lowest set bit, or all of them if it has none.
pub inline fn through_lowest(word: u64) -> u64 { word ^ (word -% 1) }

pub inline fn all_if(condition: Bool) -> u64 { 0 -% u64(condition) }

pub inline fn is_set(word: u64, position: Position) -> Bool { ((word >> position) & 1) == 1 }

// Counts the set bits below a position.
pub inline fn rank(word: u64, position: Position) -> Int { (word & below(position)).count_ones() }

// Returns the position of the set bit that has `skipped` set bits below it. It has no branches,
// since a processor couldn't predict them.
pub inline fn select(word: u32, skipped: Size) -> Position {
  require skipped < word.count_ones()
  claim is_set(word, result) and rank(word, result) == skipped

  half = 16 * Int((word & 0xffff).count_ones() <= skipped)
  byte = half + 8 * Int(rank(word, half + 8) <= skipped)
  skipped_in_byte = skipped - rank(word, byte)
  own_bits = (word >> byte) & 0xff
  prove 0 <= skipped_in_byte < own_bits.count_ones() by bits
  within = select_in_byte(own_bits, skipped_in_byte)
  proof rank_within_a_byte(word, byte, within)
  byte + within
}

inline fn select_in_byte(byte: u32, skipped: Size) -> Int {
  proved require byte < 256, skipped < byte.count_ones()
  claim 0 <= result < 8 and is_set(byte, result) and rank(byte, result) == skipped

  Int(answers.positions[skipped * 256 + Int(byte)])
}

// The answers for one byte, at `skipped * 256 + byte`. It's 8 where the byte has too few set bits.
// The build checks each of them.
type Answers { positions: List<u8> }
  where positions.size == 8 * 256
    and every at, position in positions { is_answer(at / 256, u32(at % 256), position) }

fn is_answer(skipped: Int, byte: u32, position: u8) -> Bool {
  skipped >= byte.count_ones()
    or (position < 8 and is_set(byte, position) and rank(byte, position) == skipped)
}

const answers = Answers {
  positions: List.filled_by(8 * 256, index => {
    var byte = index % 256
    for _ in 0..index / 256 { byte &= byte - 1 }
    u8((byte | 256).trailing_zeros())
  }),
}

proof fn rank_within_a_byte(word: u32, byte: Int, within: Int) {
  require byte == 0 or byte == 8 or byte == 16 or byte == 24, 0 <= within < 8
  claim is_set(word, byte + within) == is_set((word >> byte) & 0xff, within) by bits
  claim rank(word, byte + within) == rank(word, byte) + rank((word >> byte) & 0xff, within) by bits
}

// Counts the set bits below a position, one at a time.
pub spec fn ones_below(word: u64, end: Int) -> Int {
  claim 0 <= result <= max(end, 0)

  if end <= 0 { 0 } else { ones_below(word, end - 1) + Int(has_bit(word, end - 1)) }
}

pub proof fn rank_counts_ones(word: u64, position: Int) {
  require 0 <= position < 64
  claim rank(word, position) == ones_below(word, position)
  claim if word >> position == 0 { word.count_ones() == ones_below(word, position) }

  if position > 0 {
    rank_counts_ones(word, position - 1)
    prove rank(word, position) == rank(word, position - 1) + Int(has_bit(word, position - 1))
  }
}

pub proof fn no_high_bits(word: u64, size: Int) {
  require 0 <= size < 64, every k in 0..64 { k < size or not has_bit(word, k) }
  claim word >> size == 0 by bits
}

pub proof fn two_shifts_are_one(word: u64, first: Position, second: Position) {
  require first + second < 64
  claim (word >> first) >> second == word >> (first + second) by bits
}
