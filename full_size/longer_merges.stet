// Merges a pond with three million distinct fragments into filters with shorter fingerprints. Each
// merge has to end as adding the pond's reads would, in under a second.
import random
import ../fragment_counter { Filter, Options }
import ../tests/dna { random_bases }
import ./checks { check }

const fragment_length = 31
const time_limit = 1s

fn main() {
  var rng = random.new(1)
  bases = random_bases(edit rng, 4_500_000)
  (own_reads, other_reads) = ([bases[1_500_000..]], [bases[..3_001_000], bases[..500_000]])
  for fingerprint_bits in [35, 40, 64] {
    other = tally(other_reads, Options { fingerprint_bits })
    check(other.distinct() >= 3_000_000, "the pond is too small")
    Console.print("{fingerprint_bits} bits:")
    for (title, mine) in [
      ("an empty filter", Filter.new()),
      ("a running tally", tally(own_reads, Options {})),
      ("a filter that dwarfs it", Filter.new(Options { slots: 1 << 27 })),
      ("23 bits, which many share", tally(own_reads, Options { fingerprint_bits: 23 })),
      ("22 bits, which are too few", Filter.new(Options { fingerprint_bits: 22 })),
      ("7 bits", Filter.new(Options { fingerprint_bits: 7 })),
      ("a low growth limit", Filter.new(Options { growth_limit: 1024 })),
      ("a tally with room for some", tally(own_reads, Options { growth_limit: 1 << 22 })),
    ] {
      compare(title, mine, other, other_reads)
    }
  }
}

// The best of three times counts, since one may wait for a busy machine.
fn compare(title: Str, mine: Filter, other: Filter, other_reads: [[u8]]) {
  var fed = copy mine
  fed.add_reads(other_reads, fragment_length) catch :full {}

  var best = 1h
  for _ in 0..3 {
    var merged = copy mine
    start = Clock.monotonic()
    merged.merge(other) catch :full {}
    best = min(best, Clock.monotonic() - start)
    check(merged == fed, "{title}: merging differs from adding the reads")
  }

  outcome = if fed.total > mine.total { "accepted" } else { "refused" }
  Console.print("  into {title}: {outcome} in {best.ms()} ms")
  check(best < time_limit, "that should have taken under {time_limit}")
}

fn tally(reads: [[u8]], options: Options) -> Filter {
  var pond = Filter.new(options)
  pond.add_reads(reads, fragment_length)
  pond
}
