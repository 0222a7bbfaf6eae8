// A sample takes seconds to add in any order, even that of its fingerprints, and the order changes
// no count and no entry.
import random
import ../fragment_counter { Count, Filter, Options }
import ../tests/dna { first_fragments, nth_fragment, random_bases }
import ./checks { check }

const million = 1_000_000
const time_for_a_million = 5s

// How a sample is added: each fragment some number of times in one call, or in parts of some size.
type Way = singly(Count) | batches(Size) | merges(Size)

fn main() {
  ten_bases_singly()
  twelve_bases_in_parts()
  nine_bases_at_a_limit()

  var rng = random.new(1)
  bases = random_bases(edit rng, 10 * million + 30)
  fragments = List.filled_by(10 * million, at => bases[at..at + 31])
  for order in Order.all {
    for start in Start.all {
      // At a power of two, the sample just fills the homes that it reaches in one size of table.
      size = if rng.below(2) == 0 { 1 << 20 } else { rng.between(million, 2 * million - 1) }
      part_size = 1 << rng.between(7, 17)
      way = [Way.singly(1), Way.batches(part_size), Way.merges(part_size)][rng.below(3)]
      compare(start, order.arrange(edit rng, fragments[..size]), way, "{order}")
    }

    // Each of these adds takes two slots.
    compare(:empty, order.arrange(edit rng, fragments[..million]), :singly(17), "{order}")
  }

  rising = by_fingerprint(fragments)
  compare(:empty, rising, :batches(1000), "rising")
  compare(:empty, rising.reversed(), :singly(1), "falling")
}

// Each of these crowds the fingerprints so far into some of the homes.
type Order = rising | falling | from_both_ends | rising_twice | shuffled_ranges

fn Order.arrange(self, edit rng: random.Rng, fragments: [[u8]]) -> List<[u8]> {
  rising = by_fingerprint(fragments)
  size = rising.size
  match self {
    :rising => rising
    :falling => rising.reversed()
    :from_both_ends =>
      List.filled_by(size, at => rising[if at % 2 == 0 { at / 2 } else { size - 1 - at / 2 }])
    :rising_twice => by_fingerprint(fragments[..size / 2]) + by_fingerprint(fragments[size / 2..])
    :shuffled_ranges => {
      var ranges = rising.chunks(1 << rng.between(10, 16)).list()
      rng.shuffle(edit ranges)
      ranges.flat_map(range => range.list())
    }
  }
}

// The filter that a sample is added to.
type Start = empty | with_another_sample | too_small

fn Start.filter(self) -> Filter {
  var pond =
    Filter.new(if self is :too_small { Options { growth_limit: 1 << 19 } } else { Options {} })
  if self is :with_another_sample {
    for number in 0..200_000 { _ = pond.add(nth_fragment<12>(number)) }
  }

  pond
}

// One batch is sorted before it's added, so its order doesn't matter.
fn compare(start: Start, fragments: [[u8]], way: Way, order: Str) {
  Console.print("{order}, {start}:")
  var pond = start.filter()
  accepted = feed(edit pond, fragments, way)
  var at_once = start.filter()
  for _ in 0..if way is :singly(times) { times } else { 1 } { at_once.add_reads(accepted, 31) }
  check(pond.entries().list() == at_once.entries().list(), "the entries are wrong")
  check(pond.slots() == at_once.slots(), "the size is wrong")
  if start is :too_small {
    check(16 * (pond.used_slots() + way.part_size()) > 15 * pond.slots(), "it didn't fill up")
  } else {
    check(accepted.size == fragments.size, "some were refused")
    check(pond.bytes() <= 2 * at_once.bytes(), "it takes {pond.bytes()} bytes")
  }
}

fn ten_bases_singly() {
  fragments = first_fragments<10>(1 << 20)
  reads = fragments.map(bases => bases[..])
  alphabetical = fed(Filter.new(), reads, :singly(1))
  check(alphabetical.slots() == 2_097_152, "alphabetical order has another size")

  rising = by_fingerprint(reads)
  for ordered in [rising, rising.reversed()] {
    pond = fed(Filter.new(), ordered, :singly(1))
    check(pond.total == 1_048_576 and pond.distinct() == 1_048_538, "the counts are wrong")
    check(pond.bytes() <= 14_418_360, "it takes {pond.bytes()} bytes")
    check(pond.entries().list() == alphabetical.entries().list(), "the entries are wrong")
  }
}

fn twelve_bases_in_parts() {
  fragments = first_fragments<12>(million)
  rising = by_fingerprint(fragments.map(bases => bases[..]))
  for way in [Way.batches(1000), Way.merges(1000)] {
    pond = fed(Filter.new(), rising, way)
    check(pond.total == million and pond.distinct() == 999_965, "the counts are wrong")
    check(pond.bytes() <= 14_418_360, "it takes {pond.bytes()} bytes")
  }
}

fn nine_bases_at_a_limit() {
  fragments = first_fragments<9>(1 << 18)
  rising = by_fingerprint(fragments.map(bases => bases[..]))
  var pond = fed(Filter.new(Options { growth_limit: 131_072 }), rising[..122_882], :singly(1))
  check(pond.total == 122_882 and rising[122_882] == "ACACAACAC", "an earlier add was refused")
  check((pond.add("ACACAACAC") catch :full { 0 }) == 0, "the next add was accepted")
  check(pond.slots() == 131_072 and pond.distinct() == 122_880, "the sizes are wrong")
}

fn fed(take pond: Filter, fragments: [[u8]], way: Way) -> Filter {
  _ = feed(edit pond, fragments, way)
  pond
}

fn by_fingerprint(fragments: [[u8]]) -> List<[u8]> {
  pond = Filter.new()
  fragments.sorted_by(bases => pond.fingerprint(bases))
}

// Returns the fragments that were accepted. Fails if adding them takes too long.
fn feed(edit pond: Filter, fragments: [[u8]], way: Way) -> List<[u8]> {
  from fragments

  time_limit = time_for_a_million * max(fragments.size / million, 1)
  start = Clock.monotonic()
  var accepted = List<[u8]>()
  for part in fragments.chunks(way.part_size()) {
    way.add(edit pond, part) catch :full { continue }
    accepted.extend(part)
    if accepted.size % 128 == 0 and Clock.monotonic() - start > time_limit { break }
  }

  took = Clock.monotonic() - start
  Console.print("  {way}: {accepted.size} of {fragments.size} fragments in {took.ms()} ms")
  check(took < time_limit, "that should have taken under {time_limit}")
  accepted
}

fn Way.part_size(self) -> Size {
  match self {
    :singly(_) => 1
    :batches(size) | :merges(size) => size
  }
}

fn Way.add(self, edit pond: Filter, part: [[u8]]) {
  match self {
    :singly(times) => _ = pond.add(part[0], times)
    :batches(_) => pond.add_reads(part, part[0].size)
    :merges(_) => {
      var small = Filter.new()
      small.add_reads(part, part[0].size)
      pond.merge(small)
    }
  }
}
