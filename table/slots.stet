// A ring of packed slots, in blocks of 64. A block is one stretch of memory, so that a lookup
// seldom needs more than two cache lines:
//
//     offset | homes | remainders | marks | 64 values, of `width` bits each
//
// `remainders` and `marks` have a bit for each slot, and together say what it holds:
//
//     remainder  mark
//         0       0     nothing
//         0       1     a digit of the count that belongs to the next remainder
//         1       0     a remainder
//         1       1     a remainder that ends its run
//
// The offset and the homes belong to the block's position, and stay put when its slots are shifted.
//
// A position past the last slot goes round to the first, and so does a block's number. Callers keep
// counting upward, so they can compare positions without thinking about the ring.
import ./bits
import ./shape { Shape, Width }

const offset_word = 0
const homes_word = 1
const remainders_word = 2
const marks_word = 3
const header_words = 4

pub table Kind | is_remainder: Bool | is_marked: Bool {
  digit        | false              | true
  remainder    | true               | false
  run_end      | true               | true
}

pub type Slots { words: List<u64>, width: Width, last_block: Size }

pub fn Slots.new(shape: Shape) -> Slots {
  blocks = shape.slots() >> 6

  // The spare word lets `value` read two words without a branch.
  words = List.filled(blocks * (header_words + shape.width()) + 1, u64(0))
  Slots { words, width: shape.width(), last_block: blocks - 1 }
}

pub fn Slots.bytes(self) -> Int { @words.size * 8 }

inline fn Slots.start(self, block: Int) -> Size { (block & @last_block) * (header_words + @width) }

// How many slots, from the block's first, are taken by the runs of homes in earlier blocks.
pub inline fn Slots.offset(self, block: Int) -> Size { Int(@words[@start(block) + offset_word]) }

pub inline fn Slots.set_offset(edit self, block: Int, offset: Size) {
  @words[@start(block) + offset_word] = u64(offset)
}

// Has a bit for each slot of the block that's the home of some run.
pub inline fn Slots.homes(self, block: Int) -> u64 { @words[@start(block) + homes_word] }

pub inline fn Slots.add_home(edit self, home: Int) {
  @words[@start(home >> 6) + homes_word] |= bits.only(home & 63)
}

pub inline fn Slots.remainders(self, block: Int) -> u64 { @words[@start(block) + remainders_word] }

pub inline fn Slots.run_ends(self, block: Int) -> u64 {
  @remainders(block) & @words[@start(block) + marks_word]
}

// Turns a run's last remainder into an ordinary one, so that another can follow it.
pub inline fn Slots.clear_run_end(edit self, at: Int) {
  @words[@start(at >> 6) + marks_word] &= ~bits.only(at & 63)
}

// Returns the word in which a slot's value starts, and its first bit there.
inline fn Slots.place(self, at: Int) -> (Size, bits.Position) {
  bit = (at & 63) * @width
  (@start(at >> 6) + header_words + (bit >> 6), bit & 63)
}

// Starts loading a home's header and the values at and just after it, so that a search waits for
// memory once and not twice.
pub inline fn Slots.prefetch(self, home: Int) {
  (word, _) = @place(home)
  @words.prefetch(@start(home >> 6))
  @words.prefetch(@start(home >> 6) + header_words - 1)
  @words.prefetch(word)
  @words.prefetch(word + 8)
}

pub inline fn Slots.value(self, at: Int) -> u64 {
  (word, bit) = @place(at)
  ((@words[word] >> bit) | ((@words[word + 1] <<% 1) <<% (63 - bit))) & bits.below(@width)
}

pub inline fn Slots.set_value(edit self, at: Int, value: u64) {
  require value <= bits.below(@width)

  (word, bit) = @place(at)
  change = @value(at) ^ value
  @words[word] ^= change <<% bit
  @words[word + 1] ^= (change >> 1) >> (63 - bit)
}

// Fills a slot that's empty.
pub inline fn Slots.fill(edit self, at: Int, kind: Kind, value: u64) {
  start = @start(at >> 6)
  @words[start + remainders_word] |= u64(kind.is_remainder) << (at & 63)
  @words[start + marks_word] |= u64(kind.is_marked) << (at & 63)
  @set_value(at, value)
}

// Puts a value at a position, and shifts what was there up by one, as far as the next empty slot.
// Returns the position of that slot. The ring must have one.
pub inline fn Slots.insert(edit self, at: Int, kind: Kind, value: u64) -> Int {
  var block = at >> 6, first: bits.Position = at & 63
  var is_remainder = kind.is_remainder, is_marked = kind.is_marked, carried = value
  loop {
    start = @start(block)
    remainders = @words[start + remainders_word]
    marks = @words[start + marks_word]
    empty = ~(remainders | marks) & ~bits.below(first)
    last = (empty | bits.only(63)).trailing_zeros()
    pushed_out = @value(block * 64 + last)

    @words[start + remainders_word] = with_bit_inserted(remainders, first, last, is_remainder)
    @words[start + marks_word] = with_bit_inserted(marks, first, last, is_marked)
    if first < last { @shift_values(start + header_words, first, last) }
    @set_value(block * 64 + first, carried)
    if empty != 0 { return block * 64 + last }

    (is_remainder, is_marked) = (bits.is_set(remainders, 63), bits.is_set(marks, 63))
    (block, first, carried) = (block + 1, 0, pushed_out)
  }
}

// Shifts bits `first..last` up by one, over bit `last`, and puts the new bit at `first`.
inline fn with_bit_inserted(
  word: u64,
  first: bits.Position,
  last: bits.Position,
  is_set: Bool,
) -> u64 {
  changed = bits.through(last) & ~bits.below(first)
  (word & ~changed) | (((word & changed) <<% 1) & changed) | (u64(is_set) << first)
}

// Shifts a block's values `first..last` up by one slot, a word at a time, and leaves junk in
// `first`.
inline fn Slots.shift_values(edit self, values: Size, first: bits.Position, last: bits.Position) {
  width = @width
  low_bit = first * width
  high_bit = (last + 1) * width - 1
  edit words = @words[values + (low_bit >> 6)..values + (high_bit >> 6) + 1]
  lowest = words[0]
  highest = words[words.size - 1]

  var carry: u64 = 0
  for edit word in words {
    (word, carry) = ((word <<% width) | carry, word >> (64 - width))
  }

  // The words at the two ends also hold slots that weren't meant to move.
  words[0] ^= (words[0] ^ lowest) & bits.below(low_bit & 63)
  words[words.size - 1] ^= (words[words.size - 1] ^ highest) & ~bits.through(high_bit & 63)
}
