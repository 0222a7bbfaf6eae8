// A call that's refused as full may take one new table of the largest size allowed, and a little
// room to work. This makes each call under that limit on its memory.
import random
import tasks
import ../fragment_counter { Filter, FingerprintBits, Options, Refusal }
import ../tests/dna { nth_fragment, random_bases }
import ./checks { check }

const million = 1_000_000

// The largest size allowed in the drawn cases.
const largest_slots = 1 << 22

fn main() {
  merge_at_a_growth_limit()
  merge_into_short_fingerprints()
  resize_long_counts()

  var rng = random.new(1)
  bases = random_bases(edit rng, 20 * million)
  for times in [1, 40] {
    for percent_needed in [101, 107, 150, 300] {
      case = Case {
        fingerprint_bits: [30, 34, 64][rng.below(3)],
        percent_used: [0, 10, 45, 90][rng.below(4)],
        times,
        percent_needed,
        lacks_the_lowest: rng.below(2) == 0,
      }

      refuse_each_call(case, bases)
    }
  }

  for range_bits in [1, 6] { refuse_crowded_calls(range_bits, bases) }
}

fn merge_at_a_growth_limit() {
  limited = Options { growth_limit: 1 << 24 }
  mine = tally(0, 15 * million, limited)
  other = tally(15 * million, 30 * million, limited)
  refused = outcome(mine, allowance(mine.bytes(), other), pond => pond.merge(other))
  check(
    refused == Outcome {
      is_refused: true,
      total: 15 * million,
      distinct: 14_993_659,
      used_slots: 14_993_659,
      slots: 1 << 24,
    },
    "merging other fragments gave {refused}",
  )

  accepted = outcome(mine, allowance(mine.bytes(), mine), pond => pond.merge(mine))
  check(
    accepted == Outcome { ..refused, is_refused: false, total: 30 * million },
    "merging the same fragments gave {accepted}",
  )
}

fn merge_into_short_fingerprints() {
  other = tally(0, 30 * million, Options {})
  for fingerprint_bits in [24, 16, 7] {
    mine = Filter.new(Options { fingerprint_bits })
    largest = table_bytes(fingerprint_bits, 1 << (fingerprint_bits - 1))
    refused = outcome(mine, allowance(largest, other), pond => pond.merge(other))
    check(
      refused == Outcome { is_refused: true, total: 0, distinct: 0, used_slots: 0, slots: 64 },
      "merging into {fingerprint_bits} bits gave {refused}",
    )
  }
}

fn resize_long_counts() {
  var mine = Filter.new()
  for number in 0..15 * million { _ = mine.add(nth_fragment<13>(number), 40) }
  refused = outcome(mine, allowance(table_bytes(34, 1 << 24), mine), pond => pond.resize(1 << 24))
  check(
    refused == Outcome {
      is_refused: true,
      total: 600 * million,
      distinct: 14_993_659,
      used_slots: 29_987_318,
      slots: 1 << 25,
    },
    "resizing gave {refused}",
  )
}

data Case {
  fingerprint_bits: FingerprintBits,

  // The share of the largest table that my filter has used.
  percent_used: Int,

  // How often each fragment is seen. Counts of 40 take two slots.
  times: Int,

  // The slots that all the fragments need, as a share of those that the largest table has room for.
  percent_needed: Int,

  // Without the lowest fingerprints, the first few say nothing about the rest.
  lacks_the_lowest: Bool,
}

fn refuse_each_call(case: Case, bases: [u8]) {
  Console.print("{case}")
  unlimited = Options { fingerprint_bits: case.fingerprint_bits }
  one_percent = largest_slots / 16 * 15 / 100 / if case.times == 1 { 1 } else { 2 }
  (own_end, end) = (case.percent_used * one_percent, case.percent_needed * one_percent)
  mine = case.tally(bases, 0, own_end, Options { ..unlimited, growth_limit: largest_slots })
  var other = case.tally(bases, own_end, end, unlimited)
  largest = table_bytes(case.fingerprint_bits, largest_slots)
  merged = outcome(mine, allowance(largest, other), pond => pond.merge(other))

  other.merge(mine)
  resized = outcome(other, allowance(largest, other), pond => pond.resize(largest_slots))

  batch = bases[own_end..own_end + case.percent_needed * largest_slots / 100]
  added = outcome(mine, allowance(largest, mine), pond => pond.add_reads([batch], 31))
  check(merged.is_refused and resized.is_refused and added.is_refused, "a call was accepted")
}

// These fragments all lie in the lowest 1 in 2^range_bits of the fingerprints.
fn refuse_crowded_calls(range_bits: Int, bases: [u8]) {
  var mine = Filter.new(Options { growth_limit: 1 << 18 }), other = Filter.new()
  var reads = List<[u8]>(), at = 0
  while reads.size < 300_000 {
    if mine.fingerprint(bases[at..at + 31]) >> (34 - range_bits) == 0 {
      reads.push(bases[at..at + 31])
    }

    at += 1
  }

  mine.add_reads(reads[..100_000], 31)
  other.add_reads(reads, 31)
  allowed = allowance(table_bytes(34, 1 << 18), other) + 100 * reads.size
  merged = outcome(mine, allowed, pond => pond.merge(other))
  resized = outcome(other, allowed, pond => pond.resize(1 << 18))
  added = outcome(mine, allowed, pond => pond.add_reads(reads, 31))
  check(
    merged.is_refused and resized.is_refused and added.is_refused,
    "a crowded call was accepted",
  )
}

// Counts the fragments of 31 bases that start in a range.
fn Case.tally(self, bases: [u8], from: Int, to: Int, options: Options) -> Filter {
  var pond = Filter.new(options)
  for at in from..to {
    fragment = bases[at..at + 31]
    is_low = pond.fingerprint(fragment) >> (@fingerprint_bits - 8) == 0
    if not (is_low and @lacks_the_lowest) { _ = pond.add(fragment, @times) }
  }

  pond
}

// Counts some millions of the thirteen-base fragments.
fn tally(from: Int, to: Int, options: Options) -> Filter {
  var pond = Filter.new(options)
  for first in from..to by million {
    fragments = List.filled_by(million, at => nth_fragment<13>(first + at))
    pond.add_reads(fragments.map(bases => bases[..]), 13)
  }

  pond
}

fn table_bytes(fingerprint_bits: FingerprintBits, slots: Int) -> Size {
  Filter.new(Options { fingerprint_bits, slots }).bytes()
}

// As README.md says, the room to work is a MB, and a tenth of the largest table that's read or
// made.
fn allowance(new_table: Size, given: Filter) -> Size {
  new_table + million + max(new_table, given.bytes()) / 10
}

// How a call ended, and the filter's sizes after it.
data Outcome { is_refused: Bool, total: Int, distinct: Int, used_slots: Int, slots: Int }

// Makes a call on a copy of a filter, and fails if it runs out of memory.
fn outcome(mine: Filter, allowed: Size, call: fn(edit Filter) fails Refusal) -> Outcome {
  tasks.isolated(limits: tasks.Limits { memory: mine.bytes() + allowed }, () => {
    var pond = copy mine, is_refused = false
    call(edit pond) catch :full { is_refused = true }
    Outcome {
      is_refused,
      total: pond.total,
      distinct: pond.distinct(),
      used_slots: pond.used_slots(),
      slots: pond.slots(),
    }
  })
}
