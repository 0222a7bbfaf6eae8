// Spells a number in base 4, so that different numbers give different fragments.
fn fragment(number: Int) -> List<u8> { List.filled_by(12, at => "ACGT"[(number >> (2 * at)) & 3]) }

test "it counts each fragment by itself" {
  var pond = Filter.new()
  expect pond.add("GATTACA") == 1 and pond.add("GATTACA") == 2
  expect pond.add("CCGG", times: 40) == 40 and pond.add("") == 1
  expect ["GATTACA", "CCGG", "", "gattaca", "TGTAATC"].map(f => pond.count(f)) == [2, 40, 1, 0, 0]
  expect pond.distinct() == 3 and pond.total == 43 and pond.used_slots() == 5
}

test "a fingerprint is the leading bits of XXH64" {
  expect Filter.new(Options { fingerprint_bits: 64 }).fingerprint("abc") == 0x44bc_2cf5_ad77_0999
  expect Filter.new().fingerprint("abc") == 0x4_4bc2_cf5a
  expect Filter.new(Options { seed: 1 }).fingerprint("abc") != 0x4_4bc2_cf5a
}

test "fragments that share a fingerprint share a count" {
  var pond = Filter.new(Options { fingerprint_bits: 7 })
  first = fragment(0)
  twins = List.filled_by(2000, n => fragment(n + 1))
  twin = try twins.first_where(f => pond.fingerprint(f) == pond.fingerprint(first))
  _ = pond.add(first, 3)
  expect pond.add(twin) == 4 and pond.count(first) == 4 and pond.distinct() == 1
}

test "a size that can't be used is refused" {
  slots = each(-64, 0, 32, 100, 1 << 36, Int.max_value())
  expect Filter.new(Options { slots }) fails Refusal.invalid_slots(_)
}

test "a full filter refuses what needs a slot, and still counts what doesn't" {
  var pond = Filter.new(Options { growth_limit: 0 })
  _ = pond.add(fragment(0), 2)
  for n in 1..59 { _ = pond.add(fragment(n)) }
  expect pond.used_slots() == 60

  before = copy pond
  expect pond.add(fragment(59)) fails :full
  expect pond.add(fragment(1)) fails :full
  expect pond == before
  expect pond.add(fragment(0)) == 3

  pond.resize(128)
  expect pond.add(fragment(59)) == 1
}

test "counts can't overflow" {
  var pond = Filter.new()
  expect pond.add("A", Int.max_value()) == Int.max_value()
  before = copy pond
  expect pond.add(each("A", "C")) fails :total_too_large
  expect pond == before
}

test "the fingerprints come back whole and in order" {
  var pond = Filter.new()
  expect pond.entries().list().is_empty()
  for n in 0..20 { _ = pond.add(fragment(n), n + 1) }
  added =
    List.filled_by(20, n => Entry { fingerprint: pond.fingerprint(fragment(n)), count: n + 1 })
  expect pond.entries().list() == added.sorted_by(entry => entry.fingerprint)
}

test "resizing up and down keeps every count" {
  var pond = Filter.new()
  for n in 0..25 { _ = pond.add(fragment(n), 1 + n * n * n) }
  before = copy pond
  for slots in [4096, 128, 128, 64] {
    pond.resize(slots)
    expect pond.slots() == slots and pond.entries().list() == before.entries().list()
    for n in 0..25 { expect pond.count(fragment(n)) == 1 + n * n * n }
  }

  expect pond == before
}

test "a resize that's too small or isn't a size changes nothing" {
  var pond = Filter.new(Options { fingerprint_bits: 20, slots: 128 })
  for n in 0..61 { _ = pond.add(fragment(n)) }
  before = copy pond
  expect pond.resize(64) fails :full
  expect pond.resize(each(0, 32, 200, 1 << 20)) fails :invalid_slots(_)
  expect pond == before
}

test "a filter doubles when it's full, as far as its limit" {
  var pond = Filter.new(Options { growth_limit: 300 })
  for n in 1..=240 {
    _ = pond.add(fragment(n))
    expect pond.slots() == if n <= 60 { 64 } else if n <= 120 { 128 } else { 256 }
  }

  expect pond.add(fragment(241)) fails :full
  for n in 1..=240 { expect pond.count(fragment(n)) == 1 }
}

test "one large count can double a filter twice" {
  var pond = Filter.new(Options { fingerprint_bits: 9 })
  for n in 0..100 {
    if pond.distinct() < 30 and pond.count(fragment(n)) == 0 { _ = pond.add(fragment(n), 8) }
  }

  // In 128 slots these would take 90, and the new count 32 more.
  expect pond.slots() == 64 and pond.count("T") == 0
  expect pond.add("T", 1 << 62) == 1 << 62 and pond.slots() == 256
}

test "a filter doesn't grow for an insertion that it then refuses" {
  var pond = Filter.new(Options { fingerprint_bits: 8 })
  for n in 0..20 { _ = pond.add(fragment(n), 16) }
  before = copy pond
  expect pond.add("T", 1 << 62) fails :full
  expect pond == before and pond.slots() == 64
}

fn sample(from: Int, to: Int, options: Options = Options {}) -> Filter {
  var pond = Filter.new(options)
  for n in from..to { _ = pond.add(fragment(n)) }
  pond
}

test "merging gives the filter that both samples would" {
  var north = sample(0, each(0, 10, 700)), both = copy north
  south_size = each(0, 10, 700)
  north.merge(sample(5, 5 + south_size))
  for n in 5..5 + south_size { _ = both.add(fragment(n)) }
  expect north == both
}

test "a filter merged with itself counts everything twice" {
  var pond = sample(0, 50)
  pond.merge(copy pond)
  expect pond.total == 100 and pond.distinct() == 50
  for n in 0..50 { expect pond.count(fragment(n)) == 2 }
}

test "a roomy filter can be merged into a small one that can't grow" {
  var pond = sample(0, 30, Options { growth_limit: 0 })
  pond.merge(sample(30, 60, Options { slots: 4096 }))
  expect pond == sample(0, 60, Options { growth_limit: 0 })
}

test "a merge that's refused changes nothing" {
  var pond = sample(0, 50, Options { growth_limit: 128 }), huge = Filter.new()
  _ = huge.add("A", Int.max_value() - 49)
  before = copy pond
  expect pond.merge(sample(0, 5, Options { seed: 1 })) fails :incompatible
  expect pond.merge(sample(0, 5, Options { fingerprint_bits: 35 })) fails :incompatible
  expect pond.merge(sample(50, 121)) fails :full
  expect pond.merge(huge) fails :total_too_large
  expect pond == before
}
