// Made-up DNA, and the rules of spelling written out slowly for the tests to compare with. It calls
// none of the package's code. It isn't a .tests file, since the programs in full_size/ use it too.
import random
import ../fragment_counter { Reading }

// The fragments of a length are numbered in alphabetical order, from all As.
pub fn nth_fragment<length>(number: Int) -> [u8; length] {
  var bases = [u8(0); length]
  for at in 0..length { bases[at] = "ACGT"[(number >> (2 * (length - 1 - at))) & 3] }
  bases
}

pub fn first_fragments<length>(how_many: Int) -> List<[u8; length]> {
  List.filled_by(how_many, number => nth_fragment<length>(number))
}

pub fn random_bases(edit rng: random.Rng, length: Int) -> List<u8> {
  List.filled_by(length, _ => "ACGT"[rng.below(4)])
}

pub fn reverse_complement(bases: [u8]) -> List<u8> {
  bases.reversed().map(base => "ACGTacgt".find(base).map(at => "TGCAtgca"[at]) else base)
}

pub fn standard_spelling(reading: Reading, fragment: [u8]) -> List<u8>? {
  if reading is :exact { return copy fragment }
  upper = fragment.upper_ascii()
  if upper.any(base => not "ACGT".bytes.has(base)) { return none }
  if reading is :one_strand { upper } else { [reverse_complement(upper), upper].sorted()[0] }
}
