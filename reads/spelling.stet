// The ways to read a fragment, and the one spelling that it's counted under.
part proofs/strands

import masks

pub type Reading = exact | one_strand | either_strand

pub spec fn is_base(byte: u8) -> Bool { byte is 'A' | 'C' | 'G' | 'T' | 'a' | 'c' | 'g' | 't' }

// The base that pairs with this one, in upper case.
pub spec fn partner(base: u8) -> u8 {
  match base.upper_ascii() {
    'A' => 'T'
    'C' => 'G'
    'G' => 'C'
    'T' => 'A'
    else => base
  }
}

pub spec fn upper_case(bases: [u8]) -> [u8] { bases.map(base => base.upper_ascii()) }

// The reverse complement, in upper case.
pub spec fn other_strand(bases: [u8]) -> [u8] { bases.reversed().map(base => partner(base)) }

pub spec fn Reading.is_clear(self, fragment: [u8]) -> Bool {
  self is :exact or every byte in fragment { is_base(byte) }
}

// A clear fragment's standard spelling. An unclear one has none, and is left as it is.
pub spec fn Reading.spelled(self, fragment: [u8]) -> [u8] {
  if self is :exact or not @is_clear(fragment) { return fragment }
  (own, other) = (upper_case(fragment), other_strand(fragment))
  if self is :either_strand and other.less(own) { other } else { own }
}

const base_letters = ascii_set("ACGTacgt")

// Returns where the first unclear byte is, from a position on, or else where the bytes end.
internal inline fn Reading.clear_until(self, bytes: [u8], from: Size) -> Size {
  require from <= bytes.size
  claim from <= result <= bytes.size and @is_clear(bytes[from..result])
  claim result == bytes.size or not @is_clear([bytes[result]])

  if self is :exact { bytes.size } else { bytes.skip(from, base_letters) }
}

pub inline fn Reading.accepts(self, fragment: [u8]) -> Bool {
  claim result == @is_clear(fragment)

  self is :exact or are_bases(fragment)
}

// Returns none if the fragment is unclear.
pub fn Reading.standard_spelling(self, fragment: [u8]) -> List<u8>? {
  claim (result is not none) == @is_clear(fragment)
  claim if result is some(spelling) { spelling == @spelled(fragment) }

  if not @accepts(fragment) { return none }
  if self is :exact { return copy fragment }
  var strands = Strands.new()
  strands.load(fragment, self)
  if self is :either_strand and strands.other < strands.own { strands.other } else { strands.own }
}

// Some bases in upper case, and their reverse complement. An unclear byte becomes any other. This
// is working space, which is worth keeping from one read to the next.
pub type Strands { pub readonly own: List<u8> = [], pub readonly other: List<u8> = [] }

pub inline fn Strands.new() -> Strands { Strands {} }

// It only works out the other strand for a reading that needs it.
pub inline fn Strands.load(edit self, bases: [u8], reading: Reading) {
  claim @are_loaded(bases, reading)

  refill(edit @own, bases.size, at => capital(bases[at]))
  if reading is :either_strand {
    refill(edit @other, bases.size, at => complement(capital(bases[bases.size - 1 - at])))
  }
}

// Whether the fragment at this position comes after its reverse complement in the alphabet.
pub inline fn Strands.is_other_first(self, at: Size, length: Size) -> Bool {
  claim result == @turns(at, length)

  (own, other) = (@own[at..at + length], @facing(at, length))
  if length >= 8 and own.load_be64(0) != other.load_be64(0) {
    other.load_be64(0) < own.load_be64(0)
  } else {
    other < own
  }
}

// The reverse complement of the fragment at this position.
pub inline fn Strands.facing(self, at: Size, length: Size) -> [u8] {
  @other[@other.size - at - length..@other.size - at]
}

// A short read is mostly what a vector loop would leave over, and do a byte at a time. So bytes are
// taken in rows, of which the last overlaps the one before.
const row_size = 16

inline fn refill(edit bytes: List<u8>, size: Size, byte_at: fn(Int) -> u8) {
  claim bytes.size == size and every at in 0..size { bytes[at] == byte_at(at) }

  bytes.truncate(size)
  bytes.grow_to(size, 0)
  if size < row_size {
    for at in 0..size { bytes[at] = byte_at(at) }
    return
  }

  for number in 0..size.ceil_div(row_size) {
    invariant bytes.size == size
      and every at in 0..min(number * row_size, size) { bytes[at] == byte_at(at) }

    start = min(number * row_size, size - row_size)
    var row = [u8(0); row_size]
    for k in 0..row_size { row[k] = byte_at(start + k) }
    for k in 0..row_size { bytes[start + k] = row[k] }
  }
}

inline fn are_bases(bytes: [u8]) -> Bool {
  claim result == every byte in bytes { is_base(byte) }

  if bytes.size < row_size { return bytes.all(byte => base_letters.has(byte)) }
  for number in 0..bytes.size.ceil_div(row_size) {
    invariant every at in 0..min(number * row_size, bytes.size) { is_base(bytes[at]) }

    start = min(number * row_size, bytes.size - row_size)
    row = bytes[start..start + row_size]
    if masks.bitmask_x16(k => capital(row[k]) is not ('A' | 'C' | 'G' | 'T')) != 0 { return false }
  }

  true
}

// This is only right for a letter, whose two cases differ in one bit.
inline fn capital(base: u8) -> u8 {
  claim is_base(base) == (result is 'A' | 'C' | 'G' | 'T')
  claim if is_base(base) { result == base.upper_ascii() }

  base & 0xdf
}

// This is only right for A, C, G and T. Just C and G have their second bit set.
inline fn complement(base: u8) -> u8 {
  base ^ if (base & 2) == 0 { 'A' ^ 'T' } else { 'C' ^ 'G' }
}
