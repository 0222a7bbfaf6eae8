// Counting DNA as it's read: either strand, either case, and unclear bases.
import random
import ../fragment_counter { Filter, Options, Reading, Refusal }
import ./dna { first_fragments }

type SmallLength = Int where 1 <= it <= 40

fn empty(reading: Reading = :either_strand) -> Filter { Filter.new(Options { reading }) }

fn as_reads(texts: [Str]) -> List<[u8]> { texts.map(text => text.bytes) }

fn with_reads(texts: [Str], length: Int, reading: Reading = :either_strand) -> Filter {
  var pond = empty(reading)
  pond.add_reads(as_reads(texts), length)
  pond
}

fn spelling(pond: Filter, fragment: Str) -> Text? {
  (try pond.standard_spelling(fragment)).into_text()
}

test "a filter is exact unless it's given another reading" {
  reading = each(Reading.all)
  expect Filter.new().reading == :exact and empty(reading).reading == reading
}

test "the reading says which spellings count as one" {
  (reading, counts, distinct, spelled) = each(
    (Reading.either_strand, [1, 2, 5], 1, "GATTACA"),
    (Reading.one_strand, [1, 1, 4], 2, "TGTAATC"),
    (Reading.exact, [1, 1, 3], 3, "tgtaatc"),
  )
  var pond = empty(reading)
  expect [pond.add("GATTACA"), pond.add("tgtaatc"), pond.add("GaTTaCa", times: 3)] == counts
  expect pond.distinct() == distinct and spelling(pond, "tgtaatc") == spelled
  if reading is :either_strand { expect pond.count("TGTAATC") == 5 }
}

test "a fragment has the fingerprint of its standard spelling" {
  fragment = each("GATTACA", "tgtaatc", "GaTTaCa", "TGTAATC")
  expect spelling(empty(), fragment) == "GATTACA"
  expect empty().fingerprint(fragment) == empty(:exact).fingerprint("GATTACA")
}

test "a fragment that's its own reverse complement counts once for each sighting" {
  pond = with_reads(["ACGTACGT"], 4)
  expect pond.total == 5 and pond.distinct() == 3 and pond.skipped == 0
  expect pond.count_reads(as_reads(["ACGTACGT"]), 4) == [2, 2, 1, 2, 2]
}

test "a read's unclear fragments are skipped, and count 0 in their places" {
  (reading, distinct, counts) = each(
    (Reading.either_strand, 2, [2, 0, 0, 0, 2, 1]),
    (Reading.one_strand, 3, [1, 0, 0, 0, 1, 1]),
  )
  pond = with_reads(["AACNGTTa", "NN"], 3, reading)
  reads = as_reads(["AACNGTTa", "NN"])
  expect pond.total == 3 and pond.distinct() == distinct and pond.skipped == 3
  expect pond.count_reads(reads, 3) == counts
  expect pond.summarize_reads(reads, 3, own => own.list()) == [counts.list(), []]
}

test "an exact filter counts an N like any other byte" {
  pond = with_reads(["AACNGTTa", "NN"], 3, :exact)
  expect pond.total == 6 and pond.skipped == 0 and pond.count("CNG") == 1
}

test "an unclear fragment is refused by itself, and the empty one is clear" {
  fragment = each("GATNACA", "GAUUACA", "GATTACA\n", "gatnaca")
  var pond = empty(each(Reading.one_strand, Reading.either_strand))
  expect pond.add(fragment) fails :unclear
  expect pond.standard_spelling(fragment) is none and pond.total == 0 and pond.skipped == 0
  expect pond.fingerprint(fragment) == empty(:exact).fingerprint(fragment)
  expect pond.add("") == 1
  expect "{Refusal.unclear}".contains("unclear")
}

test "skipped fragments aren't in the total" {
  var pond = empty()
  _ = pond.add("AAA", Int.max_value() - 1)
  expect pond.add_reads(as_reads(["TTTTN"]), 3) fails :total_too_large
  expect pond.skipped == 0
  pond.add_reads(as_reads(["TTTNN"]), 3)
  expect pond.count("AAA") == Int.max_value() and pond.skipped == 2
  pond.add_reads(as_reads(["NNNN"]), 3)
  expect pond.skipped == 4
  expect pond.add("NNN") fails :unclear
}

// The batches are added in place, in turn, and by sorting.
test "skipped fragments take no room" {
  set_time_limit(120s)
  (fingerprint_bits, slots, gap) = each((7, 64, 1), (7, 64, 17_000), (34, 1 << 15, 17_000))
  var pond = Filter.new(Options { fingerprint_bits, slots, growth_limit: 0, reading: :one_strand })
  pond.add_reads(as_reads(["N".repeat(gap)]), 1)
  expect pond.total == 0 and pond.used_slots() == 0 and pond.skipped == gap
  pond.add_reads(as_reads(["a" + "N".repeat(gap) + "A"]), 1)
  expect pond.count("A") == 2 and pond.used_slots() == 1 and pond.slots() == slots
}

test "merging adds the numbers skipped, and resizing keeps them" {
  var pond = with_reads(["ACGTACGT"], 4)
  pond.merge(with_reads(["AACNGTTa", "NN"], 3))
  pond.resize(1024)
  expect pond.total == 8 and pond.distinct() == 5 and pond.skipped == 3

  var other = empty(each(Reading.exact, Reading.one_strand))
  expect pond.merge(other) fails :incompatible
  expect other.merge(pond) fails :incompatible
}

test "even empty filters are incompatible if their readings differ" {
  (own, other) = (each(Reading.all), each(Reading.all))
  expect empty(own).is_compatible(empty(other)) == (own == other)
}

test "the number skipped can't overflow" {
  var pond = with_reads(["N"], 1), most = empty()
  for _ in 0..62 {
    most.merge(pond)
    pond.merge(copy pond)
  }

  expect pond.merge(copy pond) fails :total_too_large
  expect pond.skipped == 1 << 62

  most.merge(pond)
  most.add_reads(as_reads(["A"]), 1)
  before = copy most
  expect most.add_reads(as_reads(["AN"]), 1) fails :total_too_large
  expect most.skipped == Int.max_value() and most == before
}

test "a batch that would skip too many is refused for that, even if it wouldn't fit" {
  var pond = Filter.new(Options { reading: :one_strand, growth_limit: 0 })
  for bases in first_fragments<3>(60) { _ = pond.add(bases) }
  var unclear = with_reads(["N"], 1, :one_strand)
  for _ in 0..62 {
    pond.merge(unclear)
    unclear.merge(copy unclear)
  }

  pond.merge(unclear)
  expect pond.skipped == Int.max_value()
  expect pond.add_reads(as_reads(["TTTN"]), 3) fails :total_too_large
  expect pond.add_reads(as_reads(["TTT"]), 3) fails :full
  pond.add_reads(as_reads(["aaa"]), 3)
  expect pond.count("AAA") == 2
}

test "an unclear fragment counts 0 even if it shares a fingerprint" {
  var pond = Filter.new(Options { fingerprint_bits: 7, reading: :either_strand })
  _ = pond.add("CAAT")
  expect pond.fingerprint("CAAT") == 69 and pond.fingerprint("ACGN") == 69
  expect pond.count("ATTG") == 1 and pond.count("ACGN") == 0
  expect pond.count_reads(as_reads(["ACGN"]), 4) == [0]
}

// Reads of a few letters have many fragments that start as their other strands do.
fn made_up_reads(edit rng: random.Rng, count: Int) -> List<List<u8>> {
  List.filled_by(count, _ => {
    letters = ["ACGTacgt", "ATat"][rng.below(2)]
    List.filled_by(rng.below(250), _ => {
      if rng.below(60) == 0 { u8('N') } else { letters[rng.below(letters.size)] }
    })
  })
}

test "with either strand, turning reads over or changing their case changes no count" (
  seed: u64,
  length: SmallLength,
) {
  var rng = random.new(seed), pond = empty(), other = empty()
  reads = made_up_reads(edit rng, 3)
  changed = reads.map(bases => {
    strand = if rng.below(2) == 0 { dna.reverse_complement(bases) } else { copy bases }
    strand.map(base => if rng.below(2) == 0 { base.upper_ascii() } else { base.lower_ascii() })
  })

  pond.add_reads(reads.map(bases => bases[..]), length)
  other.add_reads(changed.map(bases => bases[..]), length)
  expect pond == other
  for bases in reads {
    expect pond.count_reads([dna.reverse_complement(bases)], length)
      == pond.count_reads([bases], length).reversed()
  }
}

// These are enough fragments to be sorted.
test "many reads give what an exact filter gets from their standard spellings" {
  set_time_limit(120s)
  (reading, length) = (each(Reading.one_strand, Reading.either_strand), each(5, 31, 32))
  var rng = random.new(length), pond = empty(reading), exact = empty(:exact)
  owned = made_up_reads(edit rng, 200)
  reads = owned.map(bases => bases[..])
  spellings = reads.flat_map(bases => {
    List.filled_by(max(bases.size - length + 1, 0), at => {
      dna.standard_spelling(reading, bases[at..at + length])
    })
  })

  for own in spellings.filter_map(own => own) { _ = exact.add(own) }
  pond.add_reads(reads, length)
  expect spellings.size > 1 << 14 and pond.total + pond.skipped == spellings.size
  expect pond.entries().list() == exact.entries().list()
  expect pond.slots() == exact.slots() and pond.used_slots() == exact.used_slots()
  expect pond.count_reads(reads, length)
    == spellings.map(found => found.map(own => exact.count(own)) else 0)
}
