// A counting quotient filter, which tallies recurring DNA fragments without storing them.
//
// Each fragment is hashed to a fingerprint, and only that is kept. A count is never too low, and is
// too high only when fragments share a fingerprint. A call that's refused changes nothing.

pub module

import parallel
import ./reads/buckets { Buckets }
import ./reads/fragments { Fragments, Hasher, fragments_in }
import ./table/runs { Table }
import ./table/shape { Shape }

pub type Count = shape.Count
pub type Entry = runs.Entry
pub type Entries = runs.Entries
pub type FragmentLength = fragments.Length

// The smallest table has 2^6 slots, and needs one more bit for its remainders.
pub type FingerprintBits = Int where 7 <= it <= 64

pub data Options {
  // With n distinct fragments, about n in 2^fingerprint_bits of the counts are too high.
  fingerprint_bits: FingerprintBits = 34,

  // Another seed makes other fragments share fingerprints.
  seed: u64 = 0,

  // The table's first size: a power of two from 64 to 2^48, and below 2^fingerprint_bits.
  slots: Int = 64,

  // A full table doubles by itself, but not to more slots than this. With 0 it never does. `resize`
  // isn't bound by it.
  growth_limit: Int = Int.max_value(),
}

pub type Refusal = full | total_too_large | incompatible | invalid_slots(Int)

Refusal is Shown {
  fn text(self) -> Text {
    match self {
      :full => "the counts don't fit in the slots that the filter may have"
      :total_too_large => "a filter's counts can't add up to more than 2^63 - 1"
      :incompatible => "filters can't be merged unless they have the same seed and fingerprint_bits"
      :invalid_slots(slots) =>
        "a filter can't have {slots} slots: that isn't a power of two from 64 to 2^48, "
          + "below 2^fingerprint_bits"
    }
  }
}

pub type Filter {
  table: Table,
  pub readonly seed: u64,
  growth_limit: Int,

  // The sum of all the counts. While this fits in an Int, so does each of them.
  pub readonly total: Int where it >= 0,
}

pub fn Filter.new(options: Options = Options {}) -> Filter fails Refusal {
  shape = Shape.with_slots(options.slots, options.fingerprint_bits)
    else fail :invalid_slots(options.slots)

  Filter {
    table: Table.new(shape),
    seed: options.seed,
    growth_limit: options.growth_limit,
    total: 0,
  }
}

// Returns the leading bits of the fragment's XXH64 hash. It doesn't depend on the table's size.
pub inline fn Filter.fingerprint(self, fragment: [u8]) -> u64 { @hasher().fingerprint(fragment) }

inline fn Filter.hasher(self) -> Hasher { Hasher { seed: @seed, bits: @fingerprint_bits() } }

// Returns how often this fragment was added, together with any others that have its fingerprint.
pub inline fn Filter.count(self, fragment: [u8]) -> Int { @table.count(@fingerprint(fragment)) }

// Counts a fragment, and returns its new count.
pub inline fn Filter.add(edit self, fragment: [u8], times: Count = 1) -> Count fails Refusal {
  claim if fails { identical(self, old self) } else { @total == old @total + times }

  total = @total.checked_add(times) else fail :total_too_large
  fingerprint = @fingerprint(fragment)
  count = @table.add(fingerprint, times) else @grow_and_add(fingerprint, times)
  @total = total
  count
}

// One doubling is always enough. It makes an entry at most half again as long, which leaves at
// least 30 slots free, and no entry takes more than 13.
fn Filter.grow_and_add(edit self, fingerprint: u64, times: Count) -> Count fails Refusal {
  doubled = @table.shape.doubled(@growth_limit) else fail :full
  @table = @table.resized(doubled) else panic("a doubled table has room for the old counts")
  @table.add(fingerprint, times) else panic("a doubled table has room for another count")
}

// How many fragments are hashed at a time. Their fingerprints stay in a core's cache.
const share_size = 2048

// Returns the count of every overlapping fragment of each read, in order, using all cores. A read
// that's shorter than a fragment has none.
pub fn Filter.count_reads(self, reads: [[u8]], fragment_length: FragmentLength) -> List<Int> {
  all = Fragments.new(reads, fragment_length)
  shares = all.shares(share_size)
  var counts = List.filled(all.size, 0)
  parallel.each_index(shares.size, n => {
    @table.count_all(shares[n].fingerprints(@hasher()), edit counts.chunk_up_to(n, share_size))
  })

  counts
}

// Gives each read's counts to `summarize`, and returns its answers in order. This is quicker than
// `count_reads` for a large sample, and doesn't hold all its counts at once.
pub fn Filter.summarize_reads<T: Owned>(
  self,
  reads: [[u8]],
  fragment_length: FragmentLength,
  summarize: pure fn([Int]) -> T,
) -> List<T> {
  shares = Fragments.new(reads, fragment_length).size / share_size + 1
  batches = parallel.map(reads.chunks(reads.size / shares + 1).list(), batch => {
    counts = @count_reads(batch, fragment_length)
    var end = 0
    batch.map(bases => {
      start = end
      end += fragments_in(bases, fragment_length)
      summarize(counts[start..end])
    })
  })

  var summaries = List<T>()
  summaries.reserve_exact(reads.size)
  for batch in take batches { summaries.append(batch) }
  summaries
}

// Counts every overlapping fragment of each read, as `add` would, but several times faster. If they
// don't all fit, none is counted.
pub fn Filter.add_reads(edit self, reads: [[u8]], fragment_length: FragmentLength) fails Refusal {
  claim if fails {
    identical(self, old self)
  } else {
    @total == old @total + reads.sum(bases => max(bases.size - fragment_length + 1, 0))
  }

  all = Fragments.new(reads, fragment_length)
  total = @total.checked_add(all.size) else fail :total_too_large
  if @table.is_sure_to_fit(all.size, @growth_limit) {
    for round in all.shares(round_size) { @add_round(round) }
  } else {
    var trial = copy self
    trial.add_in_turn(all)
    self = trial
  }

  @total = total
}

// The most fragments that are sorted at a time, which bounds the memory that sorting takes.
const round_size = 1 << 24

// The fragments have to be sure to fit.
fn Filter.add_round(edit self, round: Fragments) {
  // Sorting them into a new table is quicker, unless they're few beside the table's size.
  if round.size < max(@slots() / 8, 1 << 14) {
    @add_in_turn(round) catch _ { panic("there was room for each fragment to take a slot") }
    return
  }

  bucket_bits = runs.bucket_bits_for(max(round.size, @slots()))
  buckets = Buckets.new(round, @hasher(), bucket_bits)
  source = runs.Source {
    fingerprint_bits: @fingerprint_bits(),
    bucket_bits,
    most_entries: round.size,
  }

  @table = @table.with_added(source, @growth_limit, buckets)
    else panic("there was room for each fragment to take a slot")
}

// If it fails, some of the fragments may have been counted.
fn Filter.add_in_turn(edit self, all: Fragments) fails Refusal {
  for share in all.shares(share_size) {
    fingerprints = share.fingerprints(@hasher())
    var added = @table.add_all(fingerprints)
    while added < fingerprints.size {
      _ = @grow_and_add(fingerprints[added], 1)
      added += 1 + @table.add_all(fingerprints[added + 1..])
    }
  }
}

// Moves the counts to a larger or smaller table. The old one is kept until the new one is complete.
pub fn Filter.resize(edit self, slots: Int) fails Refusal {
  claim if fails { identical(self, old self) }

  resized = Shape.with_slots(slots, @fingerprint_bits()) else fail :invalid_slots(slots)
  @table = @table.resized(resized) else fail :full
}

// Whether the two filters give each fragment the same fingerprint. Their sizes may differ.
pub fn Filter.is_compatible(self, other: Filter) -> Bool {
  @seed == other.seed and @fingerprint_bits() == other.fingerprint_bits()
}

// Adds all of another filter's counts to this one, which grows as it would for the fragments
// themselves. It reads both tables from end to end, and builds a new one.
pub fn Filter.merge(edit self, other: Filter) fails Refusal {
  claim if fails { identical(self, old self) } else { @total == old @total + other.total }
  claim (fails Refusal.incompatible)
    == (old @seed != other.seed or (old self).fingerprint_bits() != other.fingerprint_bits())

  if not @is_compatible(other) { fail :incompatible }
  total = @total.checked_add(other.total) else fail :total_too_large
  @table = @table.merged(other.table, @growth_limit) else fail :full
  @total = total
}

// Goes through each fingerprint and its count, from the lowest fingerprint to the highest.
pub fn Filter.entries(self) -> Entries { @table.entries() }

pub fn Filter.fingerprint_bits(self) -> FingerprintBits { @table.shape.fingerprint_bits() }

// How many different fingerprints have been counted.
pub fn Filter.distinct(self) -> Int { @table.distinct }

pub fn Filter.slots(self) -> Int { @table.shape.slots() }

// A fingerprint takes one slot, and a count above 16 takes more. Up to 15 in 16 may be used.
pub fn Filter.used_slots(self) -> Int { @table.used_slots }

// The memory that the table takes.
pub fn Filter.bytes(self) -> Int { @table.bytes() }
