// Adding or looking up ten million fragments of 31 bases, with one strand or either, may take three
// times as long as in an exact filter. This times each call on each kind of sample.
import random
import ../fragment_counter { Filter, Options, Reading }

const fragment_length = 31
const fragment_count = 10_000_000
const most_slowdown = 3

// In a short genome's reads the same few fragments recur, so an exact filter is at its quickest.
table Sample     | read_length: Int | genome_length: Int | letters: Str | unclear_one_in: Int {
  clear          | 150              | 3_000_000          | "ACGT"       | 0
  some_unclear   | 150              | 3_000_000          | "ACGT"       | 200
  mostly_unclear | 150              | 3_000_000          | "ACGT"       | 4
  all_unclear    | 150              | 3_000_000          | "ACGT"       | 1
  short_genome   | 150              | 2000               | "ACGT"       | 0
  two_letters    | 150              | 3_000_000          | "AT"         | 0
  one_read       | 10_000_030       | 10_000_030         | "ACGT"       | 200
  short_reads    | 36               | 3_000_000          | "ACGT"       | 200
  shortest_reads | 31               | 3_000_000          | "ACGT"       | 200
}

type Call = add_reads | count_reads | summarize_reads

fn main() -> u8 {
  var rng = random.new(1), too_slow = 0
  for sample in Sample.all {
    bases = sample.made_up(edit rng)
    reads = bases.chunks(sample.read_length).list()
    for call in Call.all {
      times = best_times(reads, call)
      Console.print("{sample}, {call}: {times.map(time => time.ms())} ms")
      if not are_quick_enough(times) { too_slow += 1 }
    }
  }

  Console.print("{too_slow} calls are too slow")
  u8(too_slow > 0)
}

// Returns the sample's reads, end to end.
fn Sample.made_up(self, edit rng: random.Rng) -> List<u8> {
  genome = List.filled_by(@genome_length, _ => @letters[rng.below(@letters.size)])
  var bases = List<u8>()
  for _ in 0..fragment_count.ceil_div(@read_length - fragment_length + 1) {
    start = rng.between(0, genome.size - @read_length)
    bases.extend(genome[start..start + @read_length])
  }

  if @unclear_one_in > 0 {
    for at in 0..bases.size by @unclear_one_in {
      bases[min(at + rng.below(@unclear_one_in), bases.size - 1)] = 'N'
    }
  }

  bases
}

fn are_quick_enough(times: [Duration]) -> Bool {
  times.all(time => time <= times[Int(Reading.exact)] * most_slowdown)
}

// Returns each reading's best time. They take turns, so that a busy machine slows them all, and
// get more turns while one seems too slow.
fn best_times(reads: [[u8]], call: Call) -> List<Duration> {
  var ponds = Reading.all.map(reading => Filter.new(Options { reading }))
  var times = List.filled(ponds.size, 1h)
  if call is not :add_reads {
    for edit pond in ponds { pond.add_reads(reads, fragment_length) }
  }

  for turn in 1..=10 {
    for at, pond in ponds { times[at] = min(times[at], time_of(pond, reads, call)) }
    if turn >= 2 and are_quick_enough(times) { break }
  }

  times
}

fn time_of(pond: Filter, reads: [[u8]], call: Call) -> Duration {
  start = Clock.monotonic()
  answer = match call {
    :add_reads => {
      var filled = copy pond
      filled.add_reads(reads, fragment_length)
      filled.total
    }
    :count_reads => pond.count_reads(reads, fragment_length).sum()
    :summarize_reads => pond.summarize_reads(reads, fragment_length, counts => counts.sum()).sum()
  }

  // Using the answer keeps the call from being optimized away.
  if answer < pond.total { panic("a fragment wasn't found") }
  Clock.monotonic() - start
}
