// Adds ten million fragments from both strands of a made-up genome, in mixed case and with some Ns,
// and compares that with giving an exact filter each clear fragment's standard spelling in turn.
import random
import ../fragment_counter { Filter, Options, Reading }
import ../tests/dna { random_bases, reverse_complement }
import ./checks { check, described }

const read_length = 150

fn main() {
  var rng = random.new(1)
  genome = random_bases(edit rng, 2_000_000)
  owned = List.filled_by(83_334, _ => {
    start = rng.between(0, genome.size - read_length)
    bases = genome[start..start + read_length]
    strand = if rng.below(2) == 0 { copy bases } else { reverse_complement(bases) }
    strand.map(base => as_read(edit rng, base))
  })

  reads = owned.map(bases => bases[..])
  for length in [31, 21, 32, 75] {
    pond = compare(reads, length, :either_strand)
    turned = List.filled_by(reads.size, number => {
      if number % 2 == 1 { reverse_complement(reads[number]) } else { copy reads[number] }
    })

    var other = Filter.new(Options { reading: :either_strand })
    other.add_reads(turned.map(bases => bases[..]), length)
    check(described(other) == described(pond), "turning reads over changed a count")
    check(other.skipped == pond.skipped, "turning reads over changed the number skipped")
    check(length != 31 or pond.total + pond.skipped == 10_000_080, "a fragment was lost")
  }

  // That's more fragments than are sorted in one round.
  _ = compare(reads + reads, 31, :one_strand)
}

fn compare(reads: [[u8]], length: Int, reading: Reading) -> Filter {
  var pond = Filter.new(Options { reading }), exact = Filter.new(), unclear = 0
  pond.add_reads(reads, length)
  each_spelling(reads, length, reading, found => {
    if found is some(spelling) { _ = exact.add(spelling) } else { unclear += 1 }
  })

  Console.print("{reading}, {length} bases: {pond.total} counted, {pond.skipped} skipped")
  check(described(pond) == described(exact), "the counts differ from an exact filter's")
  check(pond.skipped == unclear, "the number skipped is wrong")

  var expected = List<Int>()
  each_spelling(reads, length, reading, found => {
    expected.push(if found is some(spelling) { exact.count(spelling) } else { 0 })
  })

  check(pond.count_reads(reads, length) == expected, "a count is wrong")
  summaries = pond.summarize_reads(reads, length, counts => counts.list())
  check(summaries.flatten() == expected, "a read's counts are wrong")
  pond
}

// Gives `visit` each fragment's standard spelling, or none if it has an N.
fn each_spelling<E>(reads: [[u8]], length: Int, reading: Reading, visit: fn([u8]?) fails E)
    fails E {
  for bases in reads {
    upper = bases.upper_ascii()
    turned = reverse_complement(upper)
    for at in 0..=bases.size - length {
      (own, other) = (upper[at..at + length], turned[bases.size - at - length..bases.size - at])
      if own.has('N') {
        visit(none)
      } else {
        visit(if reading is :either_strand and other < own { other } else { own })
      }
    }
  }
}

fn as_read(edit rng: random.Rng, base: u8) -> u8 {
  if rng.below(200) == 0 { 'N' } else if rng.below(2) == 0 { base.lower_ascii() } else { base }
}
