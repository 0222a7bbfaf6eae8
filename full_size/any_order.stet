// A sample takes seconds to add in any order, even that of its fingerprints, and the order changes
// no count and no entry.
import ../fragment_counter { Filter, Options }
import ./checks { Failed, check, nth_fragment }

const million = 1_000_000
const time_for_a_million = 5s

// How a sample is added. The numbers are the fragments in each part.
type Way = singly | batches(Size) | merges(Size)

fn main() {
  ten_bases_singly()
  twelve_bases_in_parts()
  nine_bases_at_a_limit()
}

fn ten_bases_singly() {
  fragments = List.filled_by(1 << 20, number => nth_fragment<10>(number))
  reads = fragments.map(bases => bases[..])
  alphabetical = fed(Filter.new(), reads, :singly)
  check(alphabetical.slots() == 2_097_152, "alphabetical order has another size")

  rising = by_fingerprint(reads)
  for ordered in [rising, rising.reversed()] {
    pond = fed(Filter.new(), ordered, :singly)
    check(pond.total == 1_048_576 and pond.distinct() == 1_048_538, "the counts are wrong")
    check(pond.bytes() <= 14_418_360, "it takes {pond.bytes()} bytes")
    check(pond.entries().list() == alphabetical.entries().list(), "the entries are wrong")
  }
}

fn twelve_bases_in_parts() {
  fragments = List.filled_by(million, number => nth_fragment<12>(number))
  rising = by_fingerprint(fragments.map(bases => bases[..]))
  for way in [Way.batches(1000), Way.merges(1000)] {
    pond = fed(Filter.new(), rising, way)
    check(pond.total == million and pond.distinct() == 999_965, "the counts are wrong")
    check(pond.bytes() <= 14_418_360, "it takes {pond.bytes()} bytes")
  }
}

fn nine_bases_at_a_limit() {
  fragments = List.filled_by(1 << 18, number => nth_fragment<9>(number))
  rising = by_fingerprint(fragments.map(bases => bases[..]))
  var pond = fed(Filter.new(Options { growth_limit: 131_072 }), rising[..122_882], :singly)
  check(pond.total == 122_882 and rising[122_882] == "ACACAACAC", "an earlier add was refused")
  check((pond.add("ACACAACAC") catch :full { 0 }) == 0, "the next add was accepted")
  check(pond.slots() == 131_072 and pond.distinct() == 122_880, "the sizes are wrong")
}

fn by_fingerprint(fragments: [[u8]]) -> List<[u8]> {
  pond = Filter.new()
  fragments.sorted_by(bases => pond.fingerprint(bases))
}

// Returns the filter with those of the fragments that it accepted. Fails if that takes too long.
fn fed(take pond: Filter, fragments: [[u8]], way: Way) -> Filter {
  time_limit = time_for_a_million * max(fragments.size / million, 1)
  start = Clock.monotonic()
  for part in fragments.chunks(way.part_size()) {
    way.add(edit pond, part)
    if Clock.monotonic() - start > time_limit {
      fail Failed { problem: "{way}: only {pond.total} fragments in {time_limit}" }
    }
  }

  Console.print("  {way}: {fragments.size} fragments in {(Clock.monotonic() - start).ms()} ms")
  pond
}

fn Way.part_size(self) -> Size {
  match self {
    :singly => 1000
    :batches(size) | :merges(size) => size
  }
}

fn Way.add(self, edit pond: Filter, part: [[u8]]) {
  match self {
    :singly => for bases in part {
      _ = pond.add(bases) catch :full { continue }
    }
    :batches(_) => pond.add_reads(part, part[0].size) catch :full {}
    :merges(_) => {
      var small = Filter.new()
      small.add_reads(part, part[0].size)
      pond.merge(small) catch :full {}
    }
  }
}
