// Merging ponds that were tallied with different fingerprint lengths.
import ../fragment_counter { Entry, Filter, Options }
import ./dna { first_fragments }

fn with_counts(fingerprint_bits: Int, counts: [(Str, Int)]) -> Filter {
  var pond = Filter.new(Options { fingerprint_bits })
  for (fragment, times) in counts { _ = pond.add(fragment, times) }
  pond
}

fn with_reads(fingerprint_bits: Int, texts: [Str], length: Int) -> Filter {
  var pond = Filter.new(Options { fingerprint_bits, reading: :either_strand })
  pond.add_reads(texts.map(text => text.bytes), length)
  pond
}

fn with_four_bases(fingerprint_bits: Int, how_many: Int) -> Filter {
  var pond = Filter.new(Options { fingerprint_bits })
  for fragment in first_fragments<4>(how_many) { _ = pond.add(fragment) }
  pond
}

test "longer fingerprints are merged in, and mine keep their length" {
  var mine = with_counts(34, [("GATTACA", 2)])
  other = with_counts(each(35, 40, 64), [("GATTACA", 3), ("CCGG", 1)])
  expect mine.is_compatible(other)
  mine.merge(other)
  expect mine.count("GATTACA") == 5 and mine.count("CCGG") == 1
  expect mine.total == 6 and mine.distinct() == 2 and mine.fingerprint_bits() == 34
  expect mine == with_counts(34, [("GATTACA", 5), ("CCGG", 1)])
}

test "they bring their number skipped" {
  var mine = with_reads(34, ["ACGTACGT"], 4)
  mine.merge(with_reads(48, ["AACNGTTa", "NN"], 3))
  expect mine.total == 8 and mine.distinct() == 5 and mine.skipped == 3
  expect mine.count_reads(["AACNGTTa".bytes], 3) == [2, 0, 0, 0, 2, 1]
}

test "counts that land on one fingerprint add up" {
  var mine = with_counts(7, [])
  mine.merge(with_counts(34, [("AAAT", 9), ("TTGA", 8)]))
  expect mine.count("AAAT") == 17 and mine.count("TTGA") == 17
  expect mine.entries().list() == [Entry { fingerprint: 22, count: 17 }]
  expect mine.distinct() == 1 and mine.used_slots() == 2
}

test "my filter grows for them, as far as its own limit" {
  other = with_four_bases(40, 256)
  var mine = Filter.new(), limited = Filter.new(Options { growth_limit: 256 })
  mine.merge(other)
  expect mine.slots() == 512 and mine.used_slots() == 256
  expect first_fragments<4>(256).all(fragment => mine.count(fragment) == 1)

  expect limited.merge(other) fails :full
  expect limited == Filter.new(Options { growth_limit: 256 }) and limited.slots() == 64
}

test "they only need room for the fingerprints that they land on" {
  var mine = with_counts(7, []), refusing = copy mine
  other = with_four_bases(34, 78)
  expect other.distinct() == 78 and other.count("CATC") == 1 and other.count("CATG") == 0
  mine.merge(other)
  expect mine.total == 78 and mine.distinct() == 60
  expect mine.used_slots() == 60 and mine.slots() == 64

  expect refusing.merge(with_four_bases(34, 79)) fails :full
  expect refusing == with_counts(7, [])
}

test "their total can't overflow mine" {
  var mine = with_counts(34, [("AAA", Int.max_value() - 1)])
  other = with_counts(40, [("CCC", 1)])
  mine.merge(other)
  expect mine.merge(other) fails :total_too_large
  expect mine.count("CCC") == 1 and mine.total == Int.max_value()
}

test "another seed or reading is incompatible, at any length" {
  var mine = Filter.new()
  options = each(Options { seed: 1 }, Options { reading: :one_strand })
  other = Filter.new(Options { ..options, fingerprint_bits: each(30, 40) })
  expect not mine.is_compatible(other)
  expect mine.merge(other) fails :incompatible
}

test "counts with shorter fingerprints are incompatible, whatever their total" {
  var mine = with_counts(34, [("GATTACA", 2)])
  other = with_counts(each(7, 33), [("GATTACA", each(3, Int.max_value()))])
  expect not mine.is_compatible(other) and other.is_compatible(mine)
  expect mine.merge(other) fails :incompatible
  expect mine == with_counts(34, [("GATTACA", 2)])
}

test "a filter with shorter fingerprints and no counts adds just its number skipped" {
  var mine = with_reads(34, ["ACGTACGT"], 4)
  other = with_reads(each(7, 33), ["ACNGT"], 4)
  expect mine.is_compatible(other)
  mine.merge(other)
  expect mine == with_reads(34, ["ACGTACGT", "ACNGT"], 4) and mine.skipped == 2
}
