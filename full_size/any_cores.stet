// Makes each call that uses several cores, and checks its answers against single adds and lookups,
// which use one. It prints the number of cores, and then what shouldn't depend on that.
import cores
import random
import ../fragment_counter { Filter, Options, Reading }
import ../tests/dna { random_bases }
import ./checks { check, described }

const fragment_length = 31

fn main() {
  Console.print("{cores.count()} cores")
  var rng = random.new(1)
  genome = random_bases(edit rng, 600_000)
  reads = List.filled_by(15_000, _ => {
    start = rng.below((genome.size - 300) >> rng.below(8))
    genome[start..start + rng.below(300)]
  })

  // Short fingerprints are often shared, and their counts take several slots.
  for fingerprint_bits in [22, 34, 64] { compare(reads, Options { fingerprint_bits }) }

  blurred = reads.map(bases => bases.map(base => if rng.below(200) == 0 { u8('N') } else { base }))
  for reading in [Reading.one_strand, Reading.either_strand] {
    compare(blurred.map(bases => bases[..]), Options { reading })
  }
}

fn compare(reads: [[u8]], options: Options) {
  var one_by_one = Filter.new(options)
  for bases in reads {
    for own in fragments_of(bases) {
      _ = one_by_one.add(own) catch :unclear { continue }
    }
  }

  counts = reads.map(bases => fragments_of(bases).map(own => one_by_one.count(own)))
  var at_once = Filter.new(options), north = copy at_once, south = copy at_once
  at_once.add_reads(reads, fragment_length)
  check(described(at_once) == described(one_by_one), "adding all the reads differs")
  check(at_once.count_reads(reads, fragment_length) == counts.flatten(), "a count is wrong")
  summaries = at_once.summarize_reads(reads, fragment_length, own => own.list())
  check(summaries == counts, "a read's counts are wrong")

  north.add_reads(reads[..reads.size / 3], fragment_length)
  south.add_reads(reads[reads.size / 3..], fragment_length)
  var mixed = copy north, longer = Filter.new(Options { ..options, fingerprint_bits: 64 })
  longer.add_reads(reads[reads.size / 3..], fragment_length)
  mixed.merge(longer)
  check(described(mixed) == described(one_by_one), "merging longer fingerprints differs")

  north.merge(south)
  check(described(north) == described(one_by_one), "merging differs")
  check(north.total + north.skipped == counts.sum(own => own.size), "a fragment was lost")

  north.resize(north.slots() * 2)
  check(north.count_reads(reads, fragment_length) == counts.flatten(), "resizing changed a count")
  north.resize(north.slots() / 2)
  check(described(north) == described(one_by_one), "resizing back differs")

  (sizes, entries) = described(at_once)
  var digest: u64 = 0
  for entry in entries {
    digest = (digest *% 31 +% entry.fingerprint) *% 31 +% u64(entry.count)
  }

  Console.print(
    "sizes {sizes}, {at_once.skipped} skipped, {at_once.bytes()} bytes, entries {digest.hex(16)}"
  )
}

fn fragments_of(bases: [u8]) -> List<[u8]> {
  List.filled_by(max(bases.size - fragment_length + 1, 0), at => bases[at..at + fragment_length])
}
