// Tallies ten million made-up fragments in two ponds, merges and resizes them, and checks every
// count against a sorted list. It prints how long each part took.
import random
import splitmix
import ../fragment_counter { Filter }
import ../tests/dna { first_fragments }
import ./checks { Failed, check }

const sample_size = 10_000_000

// Each sample names its fragments by number.
fn main() {
  var rng = random.new(1)
  run("all different", List.filled_by(sample_size, n => u32(n)))
  run("each about four times", List.filled_by(sample_size, _ => u32(rng.below(sample_size / 4))))
  run(
    "a few common, most rare",
    List.filled_by(sample_size, _ => u32(rng.below(1 << rng.below(30)))),
  )
}

fn run(title: Str, sample: [u32]) {
  Console.print("{title}:")
  whole = timed("tally", () => tally(sample))
  bytes_each = F64(whole.bytes()) / F64(whole.distinct())
  Console.print("  {whole.distinct().with_commas()} distinct, {bytes_each.to_fixed(1)} bytes each")
  check(whole.bytes() <= 6 * whole.distinct(), "it takes over 6 bytes for each distinct fragment")

  counts = timed("look up", () => sample.map(number => whole.count(spelled(number))))
  check_counts(whole, sample, counts)

  var north = tally(sample[..sample.size / 2])
  south = tally(sample[sample.size / 2..])
  timed("merge two halves", () => north.merge(south))
  check(north.entries().list() == whole.entries().list(), "merging differs from one tally")

  timed("double", () => north.resize(north.slots() * 2))
  check(north.entries().list() == whole.entries().list(), "resizing changed a count")
  for at in 0..sample.size by 10 {
    check(north.count(spelled(sample[at])) == counts[at], "a count is wrong after resizing")
  }
}

fn tally(sample: [u32]) -> Filter {
  var pond = Filter.new()
  for number in sample { _ = pond.add(spelled(number)) }
  pond
}

// A fragment's count has to be exactly the number of fragments with its fingerprint.
fn check_counts(pond: Filter, sample: [u32], counts: [Int]) {
  var seen = List.filled_by(sample.size, at => (pond.fingerprint(spelled(sample[at])), at))
  seen.sort_by_int(((fingerprint, _)) => Int(fingerprint))

  var entries = pond.entries(), too_high = 0
  for group in seen.chunks_by(((fingerprint, _)) => fingerprint) {
    (fingerprint, first) = group[0]
    entry = entries.next() else fail Failed { problem: "a fingerprint is missing" }
    check(entry.fingerprint == fingerprint and entry.count == group.size, "an entry is wrong")
    check(group.all(((_, at)) => counts[at] == group.size), "a count is wrong")
    if group.any(((_, at)) => sample[at] != sample[first]) { too_high += 1 }
  }

  check(entries.next() is none, "a fingerprint was made up")
  expected = F64(pond.distinct()).powi(2) / F64(2 << pond.fingerprint_bits())
  Console.print(
    "  {too_high} fingerprints are shared, and chance would give {expected.to_fixed(0)}"
  )
  check(F64(too_high) < expected + 5.0 * expected.sqrt(), "too many fingerprints are shared")
}

// Returns 32 bases, which differ for each number.
fn spelled(number: u32) -> [u8; 32] {
  var bases = [u8(0); 32]
  for at, byte in splitmix.mix(number).le_bytes() { bases.store_le32(4 * at, byte_spellings[byte]) }
  bases
}

// Four bases for each byte, so that spelling takes little of the time that's measured.
const byte_spellings: List<u32> = first_fragments<4>(256).map(bases => bases.load_le32(0))

fn timed<T, E>(what: Str, work: fn() -> T fails E) -> T fails E | Failed {
  start = Clock.monotonic()
  result = work()
  took = Clock.monotonic() - start
  Console.print("  {what}: {took.ms()} ms")
  check(took < 30s, "that should have taken seconds")
  result
}
