// Times a survey of two made-up ponds, written as an ordinary caller would. The times go to
// standard error, so that two builds can be compared by their output.
//
//     stet build bench/survey.stet -o tmp/survey && tmp/survey
//
// With --one-by-one it makes a call for each fragment, and otherwise it passes whole reads.
import random
import ../fragment_counter { Filter }

const fragment_length = 31
const read_length = 150
const reads_in_a_sample = 83_334
const genome_count = 200
const genome_length = 20_000
const misread_one_in = 200

fn main() {
  var rng = random.new(1)
  genomes = List.filled_by(genome_count, _ => random_bases(edit rng, genome_length))
  compare_ponds(edit rng, genomes)

  // In reads that are pure chance, no fragment turns up twice.
  strays = random_bases(edit rng, reads_in_a_sample * read_length)
  pond = timed("tally all different", () => tally(strays))
  describe("all different", pond)
  Console.print("its counts add up to {timed("look them up", () => look_up(pond, strays))}")
}

// Each sample is dropped once it has been used, so that the peak in memory is mostly the package's.
fn compare_ponds(edit rng: random.Rng, genomes: [List<u8>]) {
  north_sample = pond_sample(edit rng, genomes)
  south_sample = pond_sample(edit rng, genomes)
  south = timed("tally south", () => tally(south_sample))
  drop(take south_sample)
  var north = timed("tally north", () => tally(north_sample))
  describe("north", north)
  describe("south", south)

  shared = timed("look north up in south", () => look_up(south, north_sample))
  Console.print("north's counts in south add up to {shared}")
  drop(take north_sample)

  timed("merge", () => north.merge(south))
  describe("merged", north)
  timed("resize", () => north.resize(north.slots() * 2))
  describe("resized", north)
  Console.print("its entries hash to {timed("read in order", () => digest(north)).hex(16)}")
}

fn is_one_by_one() -> Bool { Env.args().any(arg => arg == "--one-by-one") }

fn tally(sample: [u8]) -> Filter {
  reads = sample.chunks(read_length).list()
  var pond = Filter.new()
  if is_one_by_one() {
    for bases in reads {
      for at in 0..=bases.size - fragment_length { _ = pond.add(bases[at..at + fragment_length]) }
    }
  } else {
    pond.add_reads(reads, fragment_length)
  }

  pond
}

fn look_up(pond: Filter, sample: [u8]) -> Int {
  reads = sample.chunks(read_length).list()
  var sum = 0
  if is_one_by_one() {
    for bases in reads {
      for at in 0..=bases.size - fragment_length {
        sum += pond.count(bases[at..at + fragment_length])
      }
    }
  } else {
    sum = pond.summarize_reads(reads, fragment_length, counts => counts.sum()).sum()
  }

  sum
}

fn digest(pond: Filter) -> u64 {
  var hash: u64 = 0
  for entry in pond.entries() {
    hash = (hash *% 31 +% entry.fingerprint) *% 31 +% u64(entry.count)
  }

  hash
}

fn describe(name: Str, pond: Filter) {
  Console.print(
    "{name}: {pond.total} fragments, {pond.distinct()} distinct, "
      + "{pond.used_slots()} of {pond.slots()} slots"
  )
  Log.line("  {pond.bytes() / 1024} KiB")
}

// Returns a pond's reads, end to end. The commonest genome is some 10,000 times as common as the
// rarest, and each pond ranks them in its own order.
fn pond_sample(edit rng: random.Rng, genomes: [List<u8>]) -> List<u8> {
  var abundances = List.filled_by(genomes.size, rank => 0.955.powi(rank))
  rng.shuffle(edit abundances)

  var sample = List<u8>()
  sample.reserve_exact(reads_in_a_sample * read_length)
  for _ in 0..reads_in_a_sample {
    genome = genomes[rng.weighted(abundances) else panic("some genome is in the pond")]
    start = rng.between(0, genome.size - read_length)
    for base in genome[start..start + read_length] {
      sample.push(if rng.below(misread_one_in) == 0 { misread(edit rng, base) } else { base })
    }
  }

  sample
}

fn misread(edit rng: random.Rng, base: u8) -> u8 {
  "ACGT"[("ACGT".find_or_end(base) + 1 + rng.below(3)) % 4]
}

fn random_bases(edit rng: random.Rng, length: Int) -> List<u8> {
  List.filled_by(length, _ => "ACGT"[rng.below(4)])
}

fn timed<T, E>(what: Literal, work: fn() -> T fails E) -> T fails E {
  start = Clock.monotonic()
  result = work()
  Log.line("{what}: {(Clock.monotonic() - start).ms()} ms")
  result
}
