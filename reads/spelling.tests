fn Reading.spells(self, fragment: Str, spelling: Str) -> Bool {
  @standard_spelling(fragment) is some(found) and found == spelling.bytes
}

test "an exact reading gives any fragment back" (fragment: List<u8>) {
  expect Reading.exact.standard_spelling(fragment) == fragment
}

test "one strand is spelled in upper case" {
  expect Reading.one_strand.spells("tgTAatc", "TGTAATC") and Reading.one_strand.spells("", "")
}

test "either strand is spelled as the one that comes first" {
  (fragment, spelling) = each(
    ("", ""),
    ("t", "A"),
    ("G", "C"),
    ("gattaca", "GATTACA"),
    ("TGTAATC", "GATTACA"),
    ("acGT", "ACGT"),
    // As they're written, the first comes before its other strand, and the second after.
    ("TTa", "TAA"),
    ("aaC", "AAC"),
    // Only the middle base tells these from their other strands.
    ("AAAAAAAAACTTTTTTTTT", "AAAAAAAAACTTTTTTTTT"),
    ("AAAAAAAAAGTTTTTTTTT", "AAAAAAAAACTTTTTTTTT"),
  )
  expect Reading.either_strand.spells(fragment, spelling)
}

test "any other byte makes a fragment unclear, wherever it is" {
  (reading, at) = (each(Reading.one_strand, Reading.either_strand), each(0, 15, 16, 32, 39))
  var fragment = List.filled(40, u8('a'))
  for byte in 0..256 {
    fragment[at] = u8(byte)
    expect (reading.standard_spelling(fragment) is not none) == "ACGTacgt".bytes.has(u8(byte))
  }
}
