// Runs generated calls on a filter and on a model that keeps every fragment, as a user would see
// it.
import random
import xxh
import ../fragment_counter { Filter, FingerprintBits, Options, Reading, Refusal }
import ../table/model { Counts }
import ./dna

// Short fingerprints make fragments share them, and make filters run out of room.
type Bits = Int where 7 <= it <= 16
type SizeBits = Int where 5 <= it <= 10
type SampleSize = Int where 0 <= it <= 80
type FragmentSize = Int where 1 <= it <= 4
data Sample { seed: u8, size: SampleSize }

type Step =
  | add(Sample)
  | add_reads(Sample, FragmentSize)
  | merge(Sample)
  | merge_other_length(Sample, FingerprintBits)
  | merge_other_seed
  | resize(SizeBits)

type Steps = List<Step> where it.size <= 10

data Pond {
  bits: Int,
  growth_limit: Int,
  reading: Reading,
  slots: Int,
  seen: Map<Text, Int>,
  skipped: Int = 0,
}

fn Pond.is_clear(self, fragment: Str) -> Bool {
  dna.standard_spelling(@reading, fragment) is not none
}

fn Pond.fingerprint(self, fragment: Str) -> u64 {
  xxh.xxh64(dna.standard_spelling(@reading, fragment) else panic("it's clear")) >> (64 - @bits)
}

fn Pond.counts(self) -> Counts {
  var counts = Counts()
  for fragment, times in @seen { counts.get_or_insert(@fingerprint(fragment), 0) += times }
  counts
}

fn Pond.fits(self, slots: Int) -> Bool {
  model.slots_needed(@counts(), @bits - slots.trailing_zeros()) <= model.capacity(slots)
}

// Returns the pond with all of these, at the smallest size that holds them, or none if it can't
// grow that far.
fn Pond.after(self, fragments: [(Text, Int)]) -> Pond? {
  var pond = copy self
  for (fragment, times) in fragments {
    if @is_clear(fragment) {
      pond.seen.get_or_insert(fragment, 0) += times
    } else {
      pond.skipped += times
    }
  }

  while not pond.fits(pond.slots) {
    pond.slots *= 2
    if pond.slots > @growth_limit or pond.slots >= 1 << @bits { return none }
  }

  pond
}

fn Sample.fragments(self, reading: Reading) -> List<(Text, Int)> {
  letters = if reading is :exact { "ACGT" } else { "ACGTacgtN" }
  var rng = random.new(@seed), fragments = List<(Text, Int)>()
  for _ in 0..@size {
    var fragment = ""
    for _ in 0..rng.below(6) { fragment.push_char(Char(letters[rng.below(letters.size)])) }
    fragments.push((fragment, model.any_times(edit rng)))
  }

  fragments
}

fn check_add(edit filter: Filter, edit pond: Pond, fragment: Text, times: Int) {
  before = copy filter
  if not pond.is_clear(fragment) {
    expect filter.add(fragment, times) fails :unclear
    expect filter == before and filter.count(fragment) == 0
  } else if pond.after([(fragment, times)]) is some(after) {
    expect filter.add(fragment, times) == after.counts()[after.fingerprint(fragment)]
    pond = after
  } else {
    expect filter.add(fragment, times) fails :full
    expect filter == before
  }
}

// Takes the sample's fragments as reads.
fn check_add_reads(edit filter: Filter, edit pond: Pond, sample: Sample, length: Int) {
  texts = sample.fragments(pond.reading).map(((text, _)) => text)
  reads = texts.map(text => text.bytes)
  var fragments = List<(Text, Int)>()
  for text in texts {
    for at in 0..=text.size - length { fragments.push((text[at..at + length], 1)) }
  }

  before = copy filter
  if pond.after(fragments) is some(after) {
    filter.add_reads(reads, length)
    pond = after
  } else {
    expect filter.add_reads(reads, length) fails :full
    expect filter == before
  }

  counts = pond.counts()
  expect filter.count_reads(reads, length)
    == fragments.map(((fragment, _)) => if pond.is_clear(fragment) {
      counts.get(pond.fingerprint(fragment)) else 0
    } else {
      0
    })
}

fn check_merge(edit filter: Filter, edit pond: Pond, sample: Sample, bits: Int) {
  var other = Filter.new(Options { fingerprint_bits: bits, reading: pond.reading })
  var taken = List<(Text, Int)>()
  for (fragment, times) in sample.fragments(pond.reading) {
    if not pond.is_clear(fragment) {
      other.add_reads([fragment.bytes], fragment.size)
      taken.push((fragment, 1))
      continue
    }

    _ = other.add(fragment, times) catch :full { continue }
    taken.push((fragment, times))
  }

  before = copy filter
  is_compatible = bits >= pond.bits or not taken.any(((fragment, _)) => pond.is_clear(fragment))
  expect filter.is_compatible(other) == is_compatible
  if not is_compatible {
    expect filter.merge(other) fails :incompatible
    expect filter == before
  } else if pond.after(taken) is some(after) {
    filter.merge(other)
    pond = after
  } else {
    expect filter.merge(other) fails :full
    expect filter == before
  }
}

fn check_resize(edit filter: Filter, edit pond: Pond, slots: Int) {
  before = copy filter
  if slots < 64 or slots >= 1 << pond.bits {
    expect filter.resize(slots) fails :invalid_slots(_)
    expect filter == before
  } else if pond.fits(slots) {
    filter.resize(slots)
    pond.slots = slots
  } else {
    expect filter.resize(slots) fails :full
    expect filter == before
  }
}

fn check_counts(filter: Filter, pond: Pond) {
  counts = pond.counts()
  for fragment, times in pond.seen {
    expect filter.count(fragment) >= times
    expect filter.count(fragment) == counts[pond.fingerprint(fragment)]
  }

  var entries = List<(u64, Int)>()
  for entry in filter.entries() { entries.push((entry.fingerprint, entry.count)) }
  expect entries == model.in_order(counts)
  expect filter.slots() == pond.slots and filter.distinct() == counts.size
  expect filter.total == counts.values().sum() and filter.skipped == pond.skipped
}

fn check_steps(reading: Reading, bits: Bits, limit_bits: SizeBits, steps: Steps) {
  growth_limit = 1 << limit_bits
  var filter = Filter.new(Options { fingerprint_bits: bits, growth_limit, reading })
  var pond = Pond { bits, growth_limit, reading, slots: 64, seen: Map() }
  for step in steps {
    match step {
      :add(sample) => for (fragment, times) in sample.fragments(pond.reading) {
        check_add(edit filter, edit pond, fragment, times)
      }
      :add_reads(sample, length) => check_add_reads(edit filter, edit pond, sample, length)
      :merge(sample) => check_merge(edit filter, edit pond, sample, bits)
      :merge_other_length(sample, length) => check_merge(edit filter, edit pond, sample, length)
      :merge_other_seed => {
        other = Filter.new(Options { fingerprint_bits: bits, seed: 1, reading })
        expect filter.merge(other) fails Refusal.incompatible
      }
      :resize(size_bits) => check_resize(edit filter, edit pond, 1 << size_bits)
    }

    check_counts(filter, pond)
  }
}

test "a filter agrees with a model that keeps every fragment" (
  bits: Bits,
  limit_bits: SizeBits,
  steps: Steps,
) {
  check_steps(:exact, bits, limit_bits, steps)
}

test "so does a filter that reads one strand or either" (
  is_either: Bool,
  bits: Bits,
  limit_bits: SizeBits,
  steps: Steps,
) {
  check_steps(if is_either { :either_strand } else { :one_strand }, bits, limit_bits, steps)
}
