// Tallies twenty million fragments as reads, and one at a time, and checks that the two agree.
// That's more than are sorted in one round, and only a built program runs the parallel loops on
// threads.
import random
import ../fragment_counter { Filter, Options }
import ../tests/dna { random_bases }
import ./checks { check, described }

const fragment_length = 31

fn main() {
  var rng = random.new(1)
  genome = random_bases(edit rng, 5_000_000)

  // The reads have all sizes, and the genome's start turns up thousands of times.
  reads = List.filled_by(165_000, _ => {
    start = rng.below((genome.size - 300) >> rng.below(12))
    genome[start..start + rng.below(300)]
  })

  for fingerprint_bits in [34, 64] { compare(reads, Options { fingerprint_bits }) }
}

fn compare(reads: [[u8]], options: Options) {
  var at_once = Filter.new(options), in_batches = copy at_once, one_by_one = copy at_once
  at_once.add_reads(reads, fragment_length)
  for batch in reads.chunks(3000) { in_batches.add_reads(batch, fragment_length) }
  for bases in reads {
    for at in 0..=bases.size - fragment_length {
      _ = one_by_one.add(bases[at..at + fragment_length])
    }
  }

  Console.print(
    "{at_once.total.with_commas()} fragments, {at_once.distinct().with_commas()} distinct"
  )
  check(at_once.total > 1 << 24, "the sample fits in one round")
  check(described(at_once) == described(one_by_one), "adding all the reads differs")
  check(described(in_batches) == described(one_by_one), "adding batches of reads differs")

  expected = reads.map(bases => {
    List.filled_by(max(bases.size - fragment_length + 1, 0), at => {
      one_by_one.count(bases[at..at + fragment_length])
    })
  })

  summaries = at_once.summarize_reads(reads, fragment_length, counts => counts.list())
  check(summaries == expected, "a read's counts are wrong")
  check(at_once.count_reads(reads, fragment_length) == expected.flatten(), "a count is wrong")
}
