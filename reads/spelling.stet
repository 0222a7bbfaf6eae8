// The ways to read a fragment, and the one spelling that it's counted under.

pub type Reading = exact | one_strand | either_strand

spec fn is_base(byte: u8) -> Bool { byte is 'A' | 'C' | 'G' | 'T' | 'a' | 'c' | 'g' | 't' }

// The base that pairs with this one, in upper case.
spec fn partner(base: u8) -> u8 {
  match base.upper_ascii() {
    'A' => 'T'
    'C' => 'G'
    'G' => 'C'
    'T' => 'A'
    else => base
  }
}

pub spec fn upper_case(bases: [u8]) -> [u8] { bases.map(base => base.upper_ascii()) }

// The reverse complement, in upper case.
pub spec fn other_strand(bases: [u8]) -> [u8] { bases.reversed().map(base => partner(base)) }

pub spec fn Reading.is_clear(self, fragment: [u8]) -> Bool {
  self is :exact or every byte in fragment { is_base(byte) }
}

// A clear fragment's standard spelling. An unclear one has none, and is left as it is.
pub spec fn Reading.spelled(self, fragment: [u8]) -> [u8] {
  if self is :exact or not @is_clear(fragment) { return fragment }
  (own, other) = (upper_case(fragment), other_strand(fragment))
  if self is :either_strand and other.less(own) { other } else { own }
}

const base_letters = ascii_set("ACGTacgt")

// Returns where the first unclear byte is, from a position on, or else where the bytes end.
pub inline fn Reading.clear_until(self, bytes: [u8], from: Size) -> Size {
  require from <= bytes.size
  claim from <= result <= bytes.size and @is_clear(bytes[from..result])
  claim result == bytes.size or not @is_clear([bytes[result]])

  if self is :exact { bytes.size } else { bytes.skip(from, base_letters) }
}

pub inline fn Reading.accepts(self, fragment: [u8]) -> Bool {
  claim result == @is_clear(fragment)

  @clear_until(fragment, 0) == fragment.size
}

// Returns none if the fragment is unclear.
pub fn Reading.standard_spelling(self, fragment: [u8]) -> List<u8>? {
  claim (result is not none) == @is_clear(fragment)
  claim if result is some(spelling) { spelling == @spelled(fragment) }

  if not @accepts(fragment) { return none }
  if self is :exact { return copy fragment }
  own = fragment.map(base => capital(base))
  if self is :one_strand { return own }
  other = List.filled_by(own.size, at => complement(own[own.size - 1 - at]))
  if other < own { other } else { own }
}

// This is only right for a letter, whose two cases differ in one bit.
inline fn capital(base: u8) -> u8 { base & 0xdf }

// This is only right for A, C, G and T. Just C and G have their second bit set.
inline fn complement(base: u8) -> u8 {
  base ^ if (base & 2) == 0 { 'A' ^ 'T' } else { 'C' ^ 'G' }
}
