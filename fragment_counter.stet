// A counting quotient filter, which tallies recurring DNA fragments without storing them.
//
// Each fragment is hashed to a fingerprint, and only that is kept. A count is never too low, and is
// too high only when fragments share a fingerprint. A call that's refused changes nothing.

pub module

part proofs/several_adds, proofs/fingerprints

import parallel
import xxh
import ./reads/fragments { Fragments, Hasher, fragments_in }
import ./reads/spelling
import ./tallying { share_size }
import ./table/bits
import ./table/listings
import ./table/room
import ./runs { Store }
import ./table/shape { Shape }

pub type Count = shape.Count
pub type Entry = runs.Entry
pub type Entries = runs.Entries
pub type FragmentLength = fragments.Length
pub type Reading = spelling.Reading

// The smallest table has 2^6 slots, and needs one more bit for its remainders.
pub type FingerprintBits = Int where 7 <= it <= 64

pub data Options {
  // With n distinct fragments, about n in 2^fingerprint_bits of the counts are too high.
  fingerprint_bits: FingerprintBits = 34,

  // Another seed makes other fragments share fingerprints.
  seed: u64 = 0,

  // The table's first size: a power of two from 64 to 2^48, and below 2^fingerprint_bits.
  slots: Int = 64,

  // A full table doubles by itself, but not to more slots than this. With 0 it never does. `resize`
  // isn't bound by it.
  growth_limit: Int = Int.max_value(),

  // `:exact` compares bytes. `:one_strand` takes A, C, G and T in either case, and a fragment with
  // any other byte is unclear. `:either_strand` also counts a reverse complement as the same.
  reading: Reading = :exact,
}

pub type Refusal = full | total_too_large | incompatible | invalid_slots(Int) | unclear

Refusal is Shown {
  fn text(self) -> Text {
    match self {
      :full => "the counts don't fit in the slots that the filter may have"
      :total_too_large =>
        "a filter's counts can't add up to more than 2^63 - 1, and nor can its skipped fragments"
      :incompatible => "a filter can't be merged in unless it has the same seed and reading, "
        + "and either at least as many fingerprint_bits or no counts"
      :invalid_slots(slots) =>
        "a filter can't have {slots} slots: that isn't a power of two from 64 to 2^48, "
          + "below 2^fingerprint_bits"
      :unclear => "the fragment is unclear: it has a byte that isn't A, C, G or T, in either case"
    }
  }
}

pub type Filter {
  store: Store,
  pub readonly seed: u64,
  pub readonly reading: Reading,
  growth_limit: Int,

  // The sum of all the counts. While this fits in an Int, so does each of them.
  pub readonly total: Int where it >= 0,

  // How many unclear fragments `add_reads` has left out, here or in a filter that was merged in.
  pub readonly skipped: Int where it >= 0,
}
  claim @store.is_sound() and @total == @store.counts().sum()
  claim every pub method {
    @seed == old @seed
      and @reading == old @reading
      and @growth_limit == old @growth_limit
      and @fingerprint_bits() == (old self).fingerprint_bits()
  }

// The count of every fingerprint, from the lowest to the highest. Only claims can use this.
pub spec fn Filter.counts(self) -> [Int] { @store.counts() }

// The same, with each fingerprint cut to another filter's length if it's longer.
pub spec fn Filter.counts_for(self, other: Filter) -> [Int] {
  claim result.sum() == @total and every count in result { count >= 0 }
  claim if @fingerprint_bits() <= other.fingerprint_bits() {
    result == @counts()
  } else {
    result.size == other.counts().size
  }

  proof @store.cutting_keeps_the_total(other.store.shape())

  @store.counts_for(other.store.shape())
}

pub spec fn Filter.fingerprint_of(self, fragment: [u8]) -> u64 {
  claim result < @counts().size

  @hasher().of(fragment)
}

// An unclear fragment counts 0, whatever has its fingerprint.
pub spec fn Filter.count_of(self, fragment: [u8]) -> Int {
  if @reading.is_clear(fragment) { @counts()[Int(@fingerprint_of(fragment))] } else { 0 }
}

// The fingerprint of every overlapping fragment of each read, apart from the unclear ones.
pub spec fn Filter.fingerprints_in(self, reads: [[u8]], fragment_length: FragmentLength) -> [u64] {
  @hasher().of_clear(fragments.of_reads(reads, fragment_length))
}

// The count of each overlapping fragment of a read.
pub spec fn Filter.counts_in(self, bases: [u8], fragment_length: FragmentLength) -> [Int] {
  claim result.size == fragments_in(bases, fragment_length)
  claim every count in result { 0 <= count <= @total }

  proof @store.sizes_are_right()

  fragments.of_read(bases, fragment_length).map(own => @count_of(own))
}

// Whether these counts fit in the filter, or in one that it may double to.
pub spec fn Filter.has_room_for(self, counts: [Int]) -> Bool {
  room.can_fit(counts, @store.shape(), @growth_limit)
}

// Whether the filter has these counts, and has doubled just as often as they needed.
pub spec fn Filter.has_grown_for(self, counts: [Int], before: Filter) -> Bool {
  @counts() == counts
    and @store.shape() == room.grown(before.store.shape(), before.growth_limit, counts)
}

// Whether a number is a power of two from 64 to 2^48, below 2^fingerprint_bits.
pub spec fn is_a_size(slots: Int, fingerprint_bits: Int) -> Bool {
  any power in 6..49 { slots == 1 << power and power < fingerprint_bits }
}

pub fn Filter.new(options: Options = Options {}) -> Filter fails Refusal {
  claim succeeds == is_a_size(options.slots, options.fingerprint_bits)
  claim if fails refusal { refusal == Refusal.invalid_slots(options.slots) }
  claim if succeeds {
    (every count in result.counts() { count == 0 })
      and result.slots() == options.slots
      and result.skipped == 0
      and result.seed == options.seed
      and result.reading == options.reading
      and result.fingerprint_bits() == options.fingerprint_bits
      and result.growth_limit == options.growth_limit
  }

  shape = Shape.with_slots(options.slots, options.fingerprint_bits)
    else fail :invalid_slots(options.slots)

  Filter {
    store: Store.new(shape),
    seed: options.seed,
    reading: options.reading,
    growth_limit: options.growth_limit,
    total: 0,
    skipped: 0,
  }
}

// Returns the one spelling that the fragment is counted under, or none if it's unclear. An exact
// filter gives the fragment back.
pub fn Filter.standard_spelling(self, fragment: [u8]) -> List<u8>? {
  claim (result is not none) == @reading.is_clear(fragment)
  claim if result is some(own) { own == @reading.spelled(fragment) }

  @reading.standard_spelling(fragment)
}

// Returns the leading bits of the XXH64 hash of the fragment's standard spelling, or of the
// fragment itself if it has none. It doesn't depend on the table's size.
pub inline fn Filter.fingerprint(self, fragment: [u8]) -> u64 {
  claim result == @fingerprint_of(fragment)
  claim result == xxh.xxh64_spec(@reading.spelled(fragment), @seed) >> (64 - @fingerprint_bits())

  @hasher().fingerprint(fragment)
}

inline fn Filter.hasher(self) -> Hasher {
  Hasher { seed: @seed, bits: @fingerprint_bits(), reading: @reading }
}

// Returns how often this fragment was added, together with any others that have its fingerprint.
// That's 0 if it's unclear.
pub inline fn Filter.count(self, fragment: [u8]) -> Int {
  claim result == @count_of(fragment)

  if not @reading.accepts(fragment) { return 0 }
  @store.count(@fingerprint(fragment))
}

// Counts a fragment, and returns its new count. An unclear one is refused.
pub inline fn Filter.add(edit self, fragment: [u8], times: Count = 1) -> Count fails Refusal {
  spec before = old self
  spec wanted = room.raised(before.counts(), before.fingerprint_of(fragment), times)
  spec overflows = before.total + times > Int.max_value()
  spec is_clear = before.reading.is_clear(fragment)
  claim if fails { identical(self, old self) } else { @total == old @total + times }
  claim @skipped == old @skipped
  claim if succeeds {
    @has_grown_for(wanted, before) and result == wanted[Int(before.fingerprint_of(fragment))]
  }

  claim succeeds == (is_clear and not overflows and before.has_room_for(wanted))
  claim if fails refusal {
    refusal
      == if not is_clear {
        Refusal.unclear
      } else if overflows {
        Refusal.total_too_large
      } else {
        Refusal.full
      }
  }

  if not @reading.accepts(fragment) { fail :unclear }
  total = @total.checked_add(times) else fail :total_too_large
  fingerprint = @fingerprint(fragment)
  count = @store.add(fingerprint, times)
    else @store.grow_and_add(fingerprint, times, @growth_limit)
    else fail :full
  @total = total
  count
}

// Returns the count of every overlapping fragment of each read, in order, using all cores. A read
// that's shorter than a fragment has none, and an unclear fragment has a 0 in its place.
pub fn Filter.count_reads(self, reads: [[u8]], fragment_length: FragmentLength) -> List<Int> {
  spec listed = fragments.of_reads(reads, fragment_length)
  claim result.size == listed.size
  claim every at, fragment in listed { result[at] == @count_of(fragment) }

  all = Fragments.new(reads, fragment_length)
  shares = all.shares(share_size)
  var counts = List.filled(all.size, 0)
  parallel.each_index(shares.size, n => {
    invariant every at in 0..min(n * share_size, counts.size) {
      counts[at] == @count_of(listed[at])
    }

    @count_share(shares[n], edit counts.chunk_up_to(n, share_size))
  })

  counts
}

inline fn Filter.count_share(self, share: Fragments, edit counts: [Int]) {
  claim counts.size == share.size
  claim every at, fragment in share.listed() { counts[at] == @count_of(fragment) }

  @store.count_all(share.fingerprints(@hasher()), edit counts)
  if @reading is :exact { return }
  for at, is_clear in share.are_clear(@reading) {
    counts[at] = if is_clear { counts[at] } else { 0 }
  }
}

// Gives each read's counts to `summarize`, and returns its answers in order. This is quicker than
// `count_reads` for a large sample, and doesn't hold all its counts at once.
pub fn Filter.summarize_reads<T: Owned>(
  self,
  reads: [[u8]],
  fragment_length: FragmentLength,
  summarize: pure fn([Int]) -> T,
) -> List<T> {
  claim result.size == reads.size and every at, bases in reads {
    identical(result[at], summarize(@counts_in(bases, fragment_length)))
  }

  batches = fragments.batches(reads, fragment_length, share_size)
  answers = parallel.map(batches, batch => @summarize_batch(batch, fragment_length, summarize))

  var summaries = List<T>()
  summaries.reserve_exact(reads.size)
  for number, own in take answers {
    spec done = fragments.joined(batches[..number])

    invariant summaries.size == done.size and every at, bases in done {
      identical(summaries[at], summarize(@counts_in(bases, fragment_length)))
    }

    summaries.append(own)
  }

  summaries
}

// This holds all of a batch's counts, so it only takes one read, or a few short ones.
fn Filter.summarize_batch<T: Owned>(
  self,
  batch: [[u8]],
  fragment_length: FragmentLength,
  summarize: pure fn([Int]) -> T,
) -> List<T> {
  proved require batch.size == 1 or fragments.of_reads(batch, fragment_length).size <= share_size
  claim result.size == batch.size and every at, bases in batch {
    identical(result[at], summarize(@counts_in(bases, fragment_length)))
  }

  counts = @count_reads(batch, fragment_length)
  var summaries = List<T>(), start = 0
  summaries.reserve_exact(batch.size)
  for number, bases in batch {
    invariant start == fragments.of_reads(batch[..number], fragment_length).size
    invariant summaries.size == number and every at in 0..number {
      identical(summaries[at], summarize(@counts_in(batch[at], fragment_length)))
    }

    end = start + fragments_in(bases, fragment_length)
    proof fragments.read_is_within(batch, fragment_length, number)
    prove counts[start..end] == @counts_in(bases, fragment_length)
    summaries.push(summarize(counts[start..end]))
    start = end
  }

  summaries
}

// Counts every overlapping fragment of each read, as `add` would, but several times faster. If they
// don't all fit, none is counted. Unclear fragments are skipped.
pub fn Filter.add_reads(edit self, reads: [[u8]], fragment_length: FragmentLength) fails Refusal {
  spec before = old self
  spec added = before.fingerprints_in(reads, fragment_length).size
  spec unclear = reads.sum(bases => max(bases.size - fragment_length + 1, 0)) - added
  spec wanted = room.with_each(before.counts(), before.fingerprints_in(reads, fragment_length))
  spec overflows = max(before.total + added, before.skipped + unclear) > Int.max_value()
  claim if fails {
    identical(self, old self)
  } else {
    @total == old @total + added and @skipped == old @skipped + unclear
  }

  claim if succeeds { @has_grown_for(wanted, before) }
  claim succeeds == (not overflows and before.has_room_for(wanted))
  claim if fails refusal {
    refusal == if overflows { Refusal.total_too_large } else { Refusal.full }
  }

  all = Fragments.new(reads, fragment_length)
  clear = all.count_clear(@reading, share_size)
  total = @total.checked_add(clear) else fail :total_too_large
  skipped = @skipped.checked_add(all.size - clear) else fail :total_too_large
  hasher = @hasher()
  proof room.each_adds_one(@counts(), all.hashed(hasher))
  if not tallying.add_fragments(edit @store, all, hasher, @growth_limit) { fail :full }
  @total = total
  @skipped = skipped
}

// Moves the counts to a larger or smaller table. The old one is kept until the new one is complete.
pub fn Filter.resize(edit self, slots: Int) fails Refusal {
  spec before = old self
  spec is_valid = is_a_size(slots, before.fingerprint_bits())
  claim if fails {
    identical(self, old self)
  } else {
    @counts() == before.counts() and @slots() == slots and @skipped == before.skipped
  }

  claim succeeds
    == (is_valid
      and room.fits(before.counts(), Shape.with_slots(slots, before.fingerprint_bits()) else never))
  claim if fails refusal {
    refusal == if is_valid { Refusal.full } else { Refusal.invalid_slots(slots) }
  }

  resized = Shape.with_slots(slots, @fingerprint_bits()) else fail :invalid_slots(slots)
  @store = @store.resized(resized) else fail :full
}

// Whether the other filter can be merged into this one, given room. It needs the same seed and
// reading. If it has any counts, its fingerprints can't be shorter, since nothing would tell which
// of this filter's each count belongs to.
pub fn Filter.is_compatible(self, other: Filter) -> Bool {
  @seed == other.seed
    and @reading == other.reading
    and (other.fingerprint_bits() >= @fingerprint_bits() or other.total == 0)
}

// Adds all of another filter's counts to this one, which grows as it would for the fragments
// themselves, and keeps its own fingerprint length. It reads the other's table from end to end, and
// rebuilds this one unless the other has few counts beside its size.
pub fn Filter.merge(edit self, other: Filter) fails Refusal {
  spec before = old self
  spec wanted = listings.added(before.counts(), other.counts_for(before))
  spec overflows = max(before.total + other.total, before.skipped + other.skipped) > Int.max_value()
  claim if fails {
    identical(self, old self)
  } else {
    @total == old @total + other.total and @skipped == old @skipped + other.skipped
  }

  claim every fragment: List<u8> { @fingerprint_of(fragment) == before.fingerprint_of(fragment) }
  claim (fails Refusal.incompatible) == not before.is_compatible(other)
  claim (fails Refusal.incompatible)
    == (old @seed != other.seed
      or (before.fingerprint_bits() > other.fingerprint_bits() and other.total > 0)
      or old @reading != other.reading)
  claim if succeeds { @has_grown_for(wanted, before) }
  claim if before.is_compatible(other) {
    succeeds == (not overflows and before.has_room_for(wanted))
      and if fails refusal {
        refusal == if overflows { Refusal.total_too_large } else { Refusal.full }
      }
  }

  if not @is_compatible(other) { fail :incompatible }
  total = @total.checked_add(other.total) else fail :total_too_large
  skipped = @skipped.checked_add(other.skipped) else fail :total_too_large
  proof {
    other.store.cutting_keeps_the_total(@store.shape())
    prove if other.total == 0 { wanted == @counts() }
  }

  if other.total > 0 and not @store.merge(other.store, @growth_limit) { fail :full }
  @total = total
  @skipped = skipped
}

// Goes through each fingerprint and its count, from the lowest fingerprint to the highest.
pub fn Filter.entries(self) -> Entries {
  claim listings.lists(result.remaining(), @counts(), 0, @counts().size)

  proof {
    @store.sizes_are_right()
    listings.listed_lists_them(@counts(), 0, @counts().size)
  }

  @store.entries()
}

pub fn Filter.fingerprint_bits(self) -> FingerprintBits { @store.shape().fingerprint_bits() }

// How many different fingerprints have been counted.
pub fn Filter.distinct(self) -> Int {
  claim result == @counts().count(count => count > 0)

  @store.distinct
}

pub fn Filter.slots(self) -> Int { @store.shape().slots() }

// A fingerprint takes one slot, and a count above 16 takes more. Up to 15 in 16 may be used.
pub fn Filter.used_slots(self) -> Int {
  claim result == room.slots_needed(@counts(), @store.shape()) and 16 * result <= 15 * @slots()

  @store.used_slots
}

// The memory that the table takes, and about what its overflow does if fingerprints are crowded.
pub fn Filter.bytes(self) -> Int { @store.bytes() }
