// Tallies ten million fragments through many small calls, as a caller does whose reads or samples
// come a few at a time. That has to take seconds, just as one large call does.
import random
import ../fragment_counter { Filter, Options }
import ../tests/dna { random_bases }
import ./checks { Failed, check }

const fragment_length = 31
const read_length = 150
const time_limit = 30s

fn main() {
  var rng = random.new(1)
  bases = random_bases(edit rng, 83_334 * read_length)
  reads = bases.chunks(read_length).list()
  feed_a_full_filter(reads)
  merge_small_samples(reads)
}

// The filter is full after two fifths of the reads. It refuses the rest, and then still counts the
// ones that it has.
fn feed_a_full_filter(reads: [[u8]]) {
  var pond = Filter.new(Options { growth_limit: 1 << 22 }), accepted = List<List<u8>>()
  timed_each("offering reads to a filter that fills up", reads, bases => {
    pond.add_reads([bases], fragment_length) catch :full { return }
    accepted.push(copy bases)
  })

  taken = accepted.map(bases => bases[..])
  check(16 * (pond.used_slots() + read_length) > 15 << 22, "the filter didn't fill up")
  timed_each("counting known reads in a full filter", taken, bases => {
    pond.add_reads([bases], fragment_length)
  })

  var at_once = Filter.new()
  for _ in 0..2 { at_once.add_reads(taken, fragment_length) }
  check(pond.entries().list() == at_once.entries().list(), "a full filter's counts are wrong")
}

fn merge_small_samples(reads: [[u8]]) {
  var lake = Filter.new()
  timed_each("merging small samples", reads.chunks(16).list(), sample => {
    var pond = Filter.new()
    pond.add_reads(sample, fragment_length)
    lake.merge(pond)
  })

  var at_once = Filter.new()
  at_once.add_reads(reads, fragment_length)
  check(lake.entries().list() == at_once.entries().list(), "the merged counts are wrong")
  check(lake.slots() == at_once.slots(), "the merged filter's size is wrong")
}

fn timed_each<T: Any, E>(what: Str, items: [T], work: fn(T) fails E) fails E | Failed {
  start = Clock.monotonic()
  for done, item in items {
    work(item)
    if Clock.monotonic() - start > time_limit {
      fail Failed { problem: "{what}: only {done} of {items.size} calls in {time_limit}" }
    }
  }

  Console.print("{what}: {items.size} calls in {(Clock.monotonic() - start).ms()} ms")
}
