import random
import tasks
import ./tests/dna { first_fragments, nth_fragment, random_bases }

fn fragment(number: Int) -> List<u8> { nth_fragment<12>(number).list() }

test "it counts each fragment by itself" {
  var pond = Filter.new()
  expect pond.add("GATTACA") == 1 and pond.add("GATTACA") == 2
  expect pond.add("CCGG", times: 40) == 40 and pond.add("") == 1
  expect ["GATTACA", "CCGG", "", "gattaca", "TGTAATC"].map(f => pond.count(f)) == [2, 40, 1, 0, 0]
  expect pond.distinct() == 3 and pond.total == 43 and pond.used_slots() == 4
}

test "a fingerprint is the leading bits of XXH64" {
  expect Filter.new(Options { fingerprint_bits: 64 }).fingerprint("abc") == 0x44bc_2cf5_ad77_0999
  expect Filter.new().fingerprint("abc") == 0x1_12f0_b3d6
  expect Filter.new(Options { seed: 1 }).fingerprint("abc") != 0x1_12f0_b3d6
}

test "fragments that share a fingerprint share a count" {
  var pond = Filter.new(Options { fingerprint_bits: 7 })
  first = fragment(0)
  twins = List.filled_by(2000, n => fragment(n + 1))
  twin = try twins.first_where(f => pond.fingerprint(f) == pond.fingerprint(first))
  _ = pond.add(first, 3)
  expect pond.add(twin) == 4 and pond.count(first) == 4 and pond.distinct() == 1
}

test "a size that can't be used is refused" {
  slots = each(-64, 0, 32, 100, 1 << 34, Int.max_value())
  expect Filter.new(Options { slots }) fails Refusal.invalid_slots(_)
}

test "a full filter refuses what needs a slot, and still counts what doesn't" {
  var pond = Filter.new(Options { growth_limit: 0 })
  _ = pond.add(fragment(0), 17)
  for n in 1..59 { _ = pond.add(fragment(n), 16) }
  expect pond.used_slots() == 60

  before = copy pond
  expect pond.add(fragment(59)) fails :full
  expect pond.add(fragment(1)) fails :full
  expect pond == before
  expect pond.add(fragment(0)) == 18

  pond.resize(128)
  expect pond.add(fragment(59)) == 1
}

test "counts can't overflow" {
  var pond = Filter.new()
  expect pond.add("A", Int.max_value()) == Int.max_value()
  before = copy pond
  expect pond.add(each("A", "C")) fails :total_too_large
  expect pond == before
}

test "the fingerprints come back whole and in order" {
  var pond = Filter.new()
  expect pond.entries().list().is_empty()
  for n in 0..20 { _ = pond.add(fragment(n), n + 1) }
  added =
    List.filled_by(20, n => Entry { fingerprint: pond.fingerprint(fragment(n)), count: n + 1 })
  expect pond.entries().list() == added.sorted_by(entry => entry.fingerprint)
}

test "resizing up and down keeps every count" {
  var pond = Filter.new()
  for n in 0..25 { _ = pond.add(fragment(n), 1 + n * n * n) }
  before = copy pond
  for slots in [4096, 128, 128, 64] {
    pond.resize(slots)
    expect pond.slots() == slots and pond.entries().list() == before.entries().list()
    for n in 0..25 { expect pond.count(fragment(n)) == 1 + n * n * n }
  }

  expect pond == before
}

test "a resize that's too small or isn't a size changes nothing" {
  var pond = Filter.new(Options { fingerprint_bits: 20, slots: 128 })
  for n in 0..61 { _ = pond.add(fragment(n)) }
  before = copy pond
  expect pond.resize(64) fails :full
  expect pond.resize(each(0, 32, 200, 1 << 20)) fails :invalid_slots(_)
  expect pond == before
}

test "a filter doubles when it's full, as far as its limit" {
  var pond = Filter.new(Options { growth_limit: 300 })
  for n in 1..=240 {
    _ = pond.add(fragment(n))
    expect pond.slots() == if n <= 60 { 64 } else if n <= 120 { 128 } else { 256 }
  }

  expect pond.add(fragment(241)) fails :full
  for n in 1..=240 { expect pond.count(fragment(n)) == 1 }
}

test "one doubling takes the largest count, even if it makes every entry longer" {
  var pond = Filter.new(Options { fingerprint_bits: 8 })
  for n in 0..100 {
    if pond.distinct() < 30 and pond.count(fragment(n)) == 0 { _ = pond.add(fragment(n), 1024) }
  }

  expect pond.slots() == 64 and pond.used_slots() == 60 and pond.count("T") == 0
  largest = Int.max_value() - pond.total
  expect pond.add("T", largest) == largest
  expect pond.slots() == 128 and pond.used_slots() == 90 + 13
}

test "a filter stops growing when its fingerprints have no bit to spare" {
  var pond = Filter.new(Options { fingerprint_bits: 7 })
  for n in 0..100 {
    if pond.distinct() < 60 and pond.count(fragment(n)) == 0 { _ = pond.add(fragment(n)) }
  }

  before = copy pond
  expect pond.add(fragment(0), 16) fails :full
  expect pond == before and pond.slots() == 64
}

fn sample(from: Int, to: Int, options: Options = Options {}) -> Filter {
  var pond = Filter.new(options)
  for n in from..to { _ = pond.add(fragment(n)) }
  pond
}

test "merging gives the filter that both samples would" {
  var north = sample(0, each(0, 10, 700)), both = copy north
  south_size = each(0, 10, 700)
  north.merge(sample(5, 5 + south_size))
  for n in 5..5 + south_size { _ = both.add(fragment(n)) }
  expect north == both
}

test "a filter merged with itself counts everything twice" {
  var pond = sample(0, 50)
  pond.merge(copy pond)
  expect pond.total == 100 and pond.distinct() == 50
  for n in 0..50 { expect pond.count(fragment(n)) == 2 }
}

test "a roomy filter can be merged into a small one that can't grow" {
  var pond = sample(0, 30, Options { growth_limit: 0 })
  pond.merge(sample(30, 60, Options { slots: 4096 }))
  expect pond == sample(0, 60, Options { growth_limit: 0 })
}

// The large filter has 10 slots to spare, and adds a sample of up to 32 without being rebuilt.
test "a small sample is merged as its fragments would be, or not at all" {
  (growth_limit, size) = (each(1024, 2048), each(0, 15, 16, 32, 33))
  var lake = sample(0, 950, Options { growth_limit }), both = copy lake
  small = sample(945, 945 + size, Options { slots: each(64, 1 << 14) })
  if growth_limit == 1024 and size > 15 {
    expect lake.merge(small) fails :full
  } else {
    lake.merge(small)
    for n in 945..945 + size { _ = both.add(fragment(n)) }
  }

  expect lake == both
}

test "one doubling takes a small sample whose counts are as long as they can be" {
  var lake = Filter.new(Options { fingerprint_bits: 12, slots: 1024 })
  var small = Filter.new(Options { fingerprint_bits: 12 })
  fragments = lake.unlike_fragments(480 + 32)
  for bases in fragments[..480] { _ = lake.add(bases, 1024) }
  for bases in fragments[480..] { _ = small.add(bases, 1 << 57) }
  expect lake.used_slots() == 960

  lake.merge(small)
  expect lake.slots() == 2048 and lake.used_slots() == 3 * 480 + 12 * 32
  expect fragments.map(bases => lake.count(bases))
    == List.filled(480, 1024) + List.filled(32, 1 << 57)
}

test "a merge that's refused changes nothing" {
  var pond = sample(0, 50, Options { growth_limit: 128 }), huge = Filter.new()
  _ = huge.add("A", Int.max_value() - 49)
  before = copy pond
  expect pond.merge(sample(0, 5, Options { seed: 1 })) fails :incompatible
  expect pond.merge(sample(0, 5, Options { fingerprint_bits: 33 })) fails :incompatible
  expect pond.merge(sample(50, 121)) fails :full
  expect pond.merge(huge) fails :total_too_large
  expect pond == before
}

test "a slot costs the bytes for its remainder and 4 bits, and 3.5 bits more" {
  pond = Filter.new(Options { fingerprint_bits: 20, slots: 1024 })
  expect pond.bytes() == (1024 + 64) * (2 * 16 + 7) / 16
}

test "a refusal says what was wrong" {
  expect "{Refusal.invalid_slots(100)}".starts_with("a filter can't have 100 slots")
  expect "{Refusal.incompatible}".ends_with(
    "the same seed and reading, and either at least as many fingerprint_bits or no counts"
  )
}

test "reads are counted as their overlapping fragments" {
  reads = ["GATTACA", "AT", "", "TTAT"].map(bases => bases.bytes)
  var pond = Filter.new()
  pond.add_reads(reads, 3)
  expect pond.total == 7 and pond.distinct() == 6 and pond.count("TTA") == 2
  expect pond.count_reads(reads, 3) == [1, 1, 2, 1, 1, 2, 1]
  expect pond.count_reads(reads, 2) == List.filled(10, 0)
  expect pond.count_reads([], 3).is_empty()
  expect pond.summarize_reads(reads, 3, counts => counts.sum()) == [6, 0, 0, 3]
  expect pond.summarize_reads([], 3, counts => counts.sum()).is_empty()
}

// All the long reads' counts would take 8 MB, and one's take 40 KB.
test "summarizing long reads among many short ones doesn't hold all their counts" {
  set_time_limit(120s)
  bases = List.filled(5000, u8('G'))
  reads = List.filled(200, bases[..]) + List.filled(100_000, bases[..20])
  var pond = Filter.new()
  _ = pond.add(bases[..31])
  found = tasks.isolated(limits: tasks.Limits { memory: 2 << 20 }, () => {
    pond.summarize_reads(reads, 31, counts => counts.has(1))
  })

  expect found == List.filled(200, true) + List.filled(100_000, false)
}

test "reads that don't all fit aren't counted at all" {
  var pond = sample(0, 55, Options { growth_limit: 0 })
  fragments = List.filled_by(61, fragment)
  reads = fragments.map(bases => bases[..])
  before = copy pond
  expect pond.add_reads(reads, 12) fails :full
  expect pond == before

  pond.add_reads(reads[..60], 12)
  expect pond.used_slots() == 60 and pond.total == 115

  var huge = Filter.new()
  _ = huge.add("A", Int.max_value() - 60)
  expect huge.add_reads(reads, 12) fails :total_too_large
  expect huge.distinct() == 1
}

// These are enough fragments to be sorted, first into an empty filter and then into a used one.
test "many reads at once give the filter that adding each fragment would" {
  set_time_limit(120s)
  (fingerprint_bits, length) = each((34, 31), (64, 9), (17, 6), (20, 2))
  var rng = random.new(fingerprint_bits)
  var at_once = Filter.new(Options { fingerprint_bits, seed: 5 }), one_by_one = copy at_once
  for _ in 0..2 {
    bases = random_bases(edit rng, 21_000)
    reads = bases.chunks(150).list()
    at_once.add_reads(reads, length)
    for own in reads {
      for at in 0..=own.size - length { _ = one_by_one.add(own[at..at + length]) }
    }

    expect at_once == one_by_one
    counts = reads.map(own => {
      List.filled_by(own.size - length + 1, at => one_by_one.count(own[at..at + length]))
    })

    expect at_once.count_reads(reads, length) == counts.flatten()
    expect at_once.summarize_reads(reads, length, own => own.list()) == counts
  }
}

// Returns fragments that have different fingerprints in this filter.
fn Filter.unlike_fragments(self, wanted: Int) -> List<List<u8>> {
  var found = Map<u64, List<u8>>(), number = 0
  while found.size < wanted {
    found[@fingerprint(fragment(number))] = fragment(number)
    number += 1
  }

  found.values()
}

fn Filter.check_takes_just(self, room: Int, fragments: [List<u8>]) {
  reads = fragments.map(bases => bases[..])
  for size in 0..=reads.size {
    var pond = copy self
    if size <= room {
      pond.add_reads(reads[..size], 12)
      expect pond.distinct() == @distinct() + size
    } else {
      expect pond.add_reads(reads[..size], 12) fails :full
      expect pond == self
    }
  }
}

test "a batch may take the last slot that the limit allows, and one more is refused" {
  (growth_limit, room) = each((0, 60), (127, 60), (128, 120))
  pond = Filter.new(Options { growth_limit })
  pond.check_takes_just(room, pond.unlike_fragments(room + 3))
}

// With 15 of each, the batch has more fragments than even the largest table has slots.
test "a batch that may not fit still grows only as far as its counts need" {
  var pond = sample(0, each(0, 100, 300), Options { growth_limit: 1024 }), one_by_one = copy pond
  fragments = List.filled_by(each(70, 200, 241, 480, 481, 900), fragment)
  reads = fragments.map(bases => bases[..]).repeat(15)
  pond.add_reads(reads, 12)
  for bases in reads { _ = one_by_one.add(bases) }
  expect pond == one_by_one
}

test "a filter that starts above its growth limit may fill the slots that it has" {
  var pond = Filter.new(Options { slots: 1024, growth_limit: 128 })
  fragments = first_fragments<5>(961)
  reads = fragments.map(bases => bases[..])
  expect pond.add_reads(reads, 5) fails :full

  pond.add_reads(reads[..10].repeat(200), 5)
  expect pond.total == 2000 and pond.distinct() == 10
  expect pond.used_slots() == 20 and pond.slots() == 1024
}

// These counts take 60 slots of 64, and would take 90 of 128.
test "a batch is refused if it only fits until a doubling makes the old counts longer" {
  var pond = Filter.new(Options { fingerprint_bits: 8, growth_limit: 128 })
  fragments = pond.unlike_fragments(30 + 40)
  for bases in fragments[..30] { _ = pond.add(bases, 1024) }
  pond.check_takes_just(30, fragments[30..])
}

// These are enough fragments to be sorted.
test "a large batch may take the last slot too" {
  set_time_limit(120s)
  var pond = Filter.new(Options { growth_limit: 1 << 15 })
  fragments = pond.unlike_fragments(30_721)
  reads = fragments.map(bases => bases[..])
  expect pond.add_reads(reads, 12) fails :full
  expect pond.total == 0 and pond.distinct() == 0 and pond.slots() == 64

  pond.add_reads(reads[1..], 12)
  expect pond.used_slots() == 30_720 and pond.slots() == 1 << 15
}

test "a few reads for a large filter may take its last slots, and needn't take any" {
  var pond = Filter.new(Options { growth_limit: 1024 })
  fragments = pond.unlike_fragments(960 + 3)
  for bases in fragments[..950] { _ = pond.add(bases) }
  pond.check_takes_just(10, fragments[950..])

  for bases in fragments[950..960] { _ = pond.add(bases) }
  before = copy pond
  expect pond.add_reads(List.filled(16, fragments[0][..]), 12) fails :full
  expect pond == before
  pond.add_reads(List.filled(15, fragments[0][..]), 12)
  expect pond.count(fragments[0]) == 16 and pond.used_slots() == 960
}

test "fragments in order of fingerprint take more bytes only while they're crowded" {
  fragments = List.filled_by(6000, fragment)
  whole = sample(0, 6000)
  var ordered = fragments.sorted_by(bases => whole.fingerprint(bases))
  if each(false, true) { ordered.reverse() }

  var pond = Filter.new()
  for bases in ordered[..1800] { expect pond.add(bases) == 1 }
  expect pond.slots() == 2048 and pond.used_slots() == 1800
  expect pond.bytes() > sample(0, 1800).bytes()
  expect pond.count_reads(ordered.map(bases => bases[..]), 12)
    == List.filled(1800, 1) + List.filled(4200, 0)

  for bases in ordered[1800..] { _ = pond.add(bases) }
  expect pond == whole
}
