// Compares two made-up ponds. Each sample is short reads from the creatures that live there, mixed
// with stray DNA that never turns up twice.
import random
import ../fragment_counter { Filter }

const fragment_length = 21
const read_length = 60
const genome_length = 300

// A filter can't give its fragments back, so a survey notes each one as its count gets this high.
const recurring = 10

type Survey { counts: Filter, recurring: Set<Text> = Set() }

fn Survey.add_read(edit self, bases: Str) {
  for at in 0..=bases.size - fragment_length {
    fragment = bases[at..at + fragment_length]
    if @counts.add(fragment) >= recurring { _ = @recurring.add(fragment) }
  }
}

fn random_bases(edit rng: random.Rng, length: Int) -> Text {
  var bases = ""
  for _ in 0..length { bases.add(["A", "C", "G", "T"][rng.below(4)]) }
  bases
}

// Each creature is its genome, and how many of the sample's reads come from it.
fn survey_pond(edit rng: random.Rng, name: Str, creatures: [(Str, Int)]) -> Survey {
  var survey = Survey { counts: Filter.new() }
  for _ in 0..2500 { survey.add_read(random_bases(edit rng, read_length)) }
  for (genome, reads) in creatures {
    for _ in 0..reads {
      at = rng.between(0, genome.size - read_length)
      survey.add_read(genome[at..at + read_length])
    }
  }

  Console.print("{name}: {summary(survey.counts)}, and {survey.recurring.size} keep turning up")
  survey
}

fn summary(counts: Filter) -> Text {
  "{counts.total.with_commas()} fragments, {counts.distinct().with_commas()} distinct"
    + ", in {counts.bytes() / 1024} KiB"
}

fn main() {
  var rng = random.new(7)
  algae = random_bases(edit rng, genome_length)
  newt = random_bases(edit rng, genome_length)
  snail = random_bases(edit rng, genome_length)
  north = survey_pond(edit rng, "North", [(algae, 400), (newt, 600)])
  south = survey_pond(edit rng, "South", [(algae, 300), (snail, 500)])

  var both = copy north.counts
  both.merge(south.counts)
  Console.print("Merged: {summary(both)}")

  Console.print("\nThe commonest fragment           north south  both")
  for (place, fragments) in [
    ("in both", north.recurring.intersection(south.recurring)),
    ("north only", north.recurring.difference(south.recurring)),
    ("south only", south.recurring.difference(north.recurring)),
  ] {
    commonest = fragments.keys().max_by(fragment => both.count(fragment)) else continue
    counts = [north.counts.count(commonest), south.counts.count(commonest), both.count(commonest)]
    columns = counts.map(count => "{count}".pad_start(6)).join("")
    Console.print("{place.pad_end(11)}{commonest}{columns}")
  }
}
