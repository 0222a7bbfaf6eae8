// Compares two made-up ponds. Each sample is short reads from the creatures that live there, mixed
// with stray DNA that never turns up twice. They come from both strands, and have some Ns.
import random
import ../fragment_counter { Filter, Options }

const fragment_length = 21
const read_length = 60
const genome_length = 300
const unclear_one_in = 200

// A filter can't give its fragments back, so a survey notes each one as its count gets this high.
// It notes the standard spelling, which is the same from either strand.
const recurring = 10

type Survey { counts: Filter, recurring: Set<List<u8>> = Set() }

fn Survey.add_read(edit self, bases: [u8]) {
  @counts.add_reads([bases], fragment_length)
  for at, count in @counts.count_reads([bases], fragment_length) {
    if count < recurring { continue }
    spelling = @counts.standard_spelling(bases[at..at + fragment_length])
      else panic("an unclear fragment counts 0")
    _ = @recurring.add(spelling)
  }
}

fn random_bases(edit rng: random.Rng, length: Int) -> Text {
  var bases = ""
  for _ in 0..length { bases.add(["A", "C", "G", "T"][rng.below(4)]) }
  bases
}

// Reads one strand or the other, and now and then can't make a base out.
fn as_read(edit rng: random.Rng, bases: Str) -> List<u8> {
  strand = if rng.below(2) == 0 { copy bases.bytes } else { bases.bytes.reversed().map(partner) }
  strand.map(base => if rng.below(unclear_one_in) == 0 { u8('N') } else { base })
}

fn partner(base: u8) -> u8 { "TGCA"["ACGT".find_or_end(base)] }

// Each creature is its genome, and how many of the sample's reads come from it.
fn survey_pond(edit rng: random.Rng, name: Str, creatures: [(Str, Int)]) -> Survey {
  var survey = Survey { counts: Filter.new(Options { reading: :either_strand }) }
  for _ in 0..2500 {
    survey.add_read(as_read(edit rng, random_bases(edit rng, read_length)))
  }

  for (genome, reads) in creatures {
    for _ in 0..reads {
      at = rng.between(0, genome.size - read_length)
      survey.add_read(as_read(edit rng, genome[at..at + read_length]))
    }
  }

  Console.print("{name}: {summary(survey.counts)}, and {survey.recurring.size} keep turning up")
  survey
}

fn summary(counts: Filter) -> Text {
  "{counts.total.with_commas()} fragments, {counts.distinct().with_commas()} distinct"
    + ", {counts.skipped.with_commas()} skipped, in {counts.bytes() / 1024} KiB"
}

fn main() {
  var rng = random.new(7)
  algae = random_bases(edit rng, genome_length)
  newt = random_bases(edit rng, genome_length)
  snail = random_bases(edit rng, genome_length)
  north = survey_pond(edit rng, "North", [(algae, 400), (newt, 600)])
  south = survey_pond(edit rng, "South", [(algae, 300), (snail, 500)])

  var both = copy north.counts
  both.merge(south.counts)
  Console.print("Merged: {summary(both)}")

  Console.print("\nThe commonest fragment           north south  both")
  for (place, fragments) in [
    ("in both", north.recurring.intersection(south.recurring)),
    ("north only", north.recurring.difference(south.recurring)),
    ("south only", south.recurring.difference(north.recurring)),
  ] {
    commonest = fragments.keys().max_by(fragment => both.count(fragment)) else continue
    counts = [north.counts.count(commonest), south.counts.count(commonest), both.count(commonest)]
    columns = counts.map(count => "{count}".pad_start(6)).join("")
    Console.print("{place.pad_end(11)}{commonest.utf8_lossy()}{columns}")
  }
}
