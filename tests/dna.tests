// The rules of spelling, written out slowly for the tests to compare with.
import ../fragment_counter { Reading }

pub fn reverse_complement(bases: [u8]) -> List<u8> {
  bases.reversed().map(base => "ACGTacgt".find(base).map(at => "TGCAtgca"[at]) else base)
}

pub fn standard_spelling(reading: Reading, fragment: [u8]) -> List<u8>? {
  if reading is :exact { return copy fragment }
  upper = fragment.upper_ascii()
  if upper.any(base => not "ACGT".bytes.has(base)) { return none }
  if reading is :one_strand { upper } else { [reverse_complement(upper), upper].sorted()[0] }
}
