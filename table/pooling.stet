// What becomes of counts when their fingerprints lose their low bits, for claims to use. None of
// this is compiled.

// Each shorter fingerprint has the sum of the counts of all those that begin with it.
pub spec fn pooled(counts: [Int], dropped_bits: Int) -> [Int] {
  require dropped_bits >= 0

  width = 1 << dropped_bits
  range_list(0, counts.size / width).map(at => counts[at * width..(at + 1) * width].sum())
}
