// The rules that are about several calls, or about a caller's function. Each function here makes
// the calls as a user would, and its claims are proved for all arguments. Nothing calls them.
// The rules' numbers are those of NOTES.md, and lemmas that need a filter's fields are in proofs/.
import ./fragment_counter { Count, Filter, FragmentLength, Options, Reading, Refusal }
import ./reads/fragments { Hasher }
import ./reads/proofs/turning { is_same_dna }
import ./table/pooling
import ./table/room

pub data Sighting { fragment: List<u8>, times: Count }

// How often a fragment was seen, in any spelling that this reading takes as the same.
spec fn times_seen(reading: Reading, sample: [Sighting], fragment: [u8]) -> Int {
  sample.sum(seen => if reading.spelled(seen.fragment) == reading.spelled(fragment) {
    Int(seen.times)
  } else {
    0
  })
}

spec fn times_hashed_to(pond: Filter, sample: [Sighting], fingerprint: Int) -> Int {
  sample.sum(seen => if pond.fingerprint_of(seen.fragment) == fingerprint {
    Int(seen.times)
  } else {
    0
  })
}

fn feed(edit pond: Filter, sample: [Sighting]) fails Refusal {
  spec before = old pond
  claim pond.seed == before.seed and pond.fingerprint_bits() == before.fingerprint_bits()
  claim pond.reading == before.reading
  claim if succeeds { pond.total >= before.total + sample.size }
  claim if succeeds {
    every seen in sample { before.reading.is_clear(seen.fragment) }
  }

  claim if succeeds {
    every at in 0..pond.counts().size {
      pond.counts()[at] == before.counts()[at] + times_hashed_to(before, sample, at)
    }
  }

  for done, seen in sample {
    invariant every earlier in sample[..done] { before.reading.is_clear(earlier.fragment) }

    // Each count has risen by the sightings so far that have its fingerprint.
    invariant every at in 0..pond.counts().size {
      pond.counts()[at] == before.counts()[at] + times_hashed_to(before, sample[..done], at)
    }

    _ = pond.add(seen.fragment, seen.times)
  }
}

proof fn unclear_is_never_seen(reading: Reading, sample: [Sighting], fragment: [u8]) {
  require every seen in sample { reading.is_clear(seen.fragment) }
  claim reading.is_clear(fragment) or times_seen(reading, sample, fragment) == 0
}

// Rule 1: a fragment's count is never lower than the number of times that it was added.
pub fn count_after(options: Options, sample: [Sighting], fragment: [u8]) -> Int fails Refusal {
  claim if succeeds { result >= times_seen(options.reading, sample, fragment) }

  var pond = Filter.new(options)
  feed(edit pond, sample)
  proof unclear_is_never_seen(options.reading, sample, fragment)
  pond.count(fragment)
}

// Rule 2: it's too high only if another fragment that was added has the same fingerprint.
pub fn is_exact_unless_shared(
  options: Options,
  sample: [Sighting],
  fragment: [u8],
) -> ProofOnly<Bool> fails Refusal {
  claim if succeeds { result }

  var pond = Filter.new(options)
  spec empty = pond
  feed(edit pond, sample)
  count = pond.count(fragment)
  prove if options.reading.is_clear(fragment) {
    count == times_hashed_to(empty, sample, empty.fingerprint_of(fragment))
  }

  proof unclear_is_never_seen(options.reading, sample, fragment)
  proof_only(
    count == times_seen(options.reading, sample, fragment) or any seen in sample {
      options.reading.spelled(seen.fragment) != options.reading.spelled(fragment)
        and empty.fingerprint_of(seen.fragment) == empty.fingerprint_of(fragment)
    }
  )
}

// Rule 7: the order of a sample that fits changes no count, and the counts decide the entries.
pub fn order_changes_no_count(
  take pond: Filter,
  sample: [Sighting],
  reordered: [Sighting],
) -> ProofOnly<Bool> fails Refusal {
  proved require is_permutation(sample, reordered)
  claim if succeeds { result }

  var other = copy pond
  feed(edit pond, sample)
  feed(edit other, reordered)
  proof_only(pond.counts() == other.counts())
}

// Rule 3: resizing doesn't change a count, whether or not it's refused.
pub fn resizing_keeps_the_count(take pond: Filter, slots: Int, fragment: [u8]) -> Bool {
  claim result

  before = pond.count(fragment)
  pond.resize(slots) catch _ {}
  pond.count(fragment) == before
}

// A sample's counts under longer fingerprints pool into its counts under shorter ones.
proof fn sample_is_pooled(
  mine: Filter,
  other: Filter,
  sample: [Sighting],
  counts: [Int],
  fingerprint: Int,
) {
  spec dropped_bits = other.fingerprint_bits() - mine.fingerprint_bits()

  require dropped_bits >= 0, mine.is_compatible(other), counts.size == other.counts().size
  require every at in 0..counts.size { counts[at] == times_hashed_to(other, sample, at) }
  decreases sample.size

  claim pooling.pool(counts, dropped_bits, fingerprint, counts.size)
    == times_hashed_to(mine, sample, fingerprint)

  if sample.last() is some(last) {
    spec longer = Int(other.fingerprint_of(last.fragment))
    mine.fingerprint_is_a_prefix(other, last.fragment)
    sample_is_pooled(
      mine,
      other,
      sample[..sample.size - 1],
      room.raised(counts, longer, -last.times),
      fingerprint,
    )
    pooling.one_pool_is_raised(counts, longer, -last.times, dropped_bits, fingerprint, counts.size)
  }
}

// Rule 4: a merge that's accepted gives the same counts as feeding both samples to one filter. The
// two filters may have had any sizes, and any fingerprint lengths.
pub fn merging_is_feeding_both(
  take north: Filter,
  south_options: Options,
  south_sample: [Sighting],
  fragment: [u8],
) -> Bool fails Refusal {
  claim if succeeds { result }

  var south = Filter.new(south_options), both = copy north
  spec (empty, first) = (south, north)
  feed(edit south, south_sample)
  north.merge(south)
  feed(edit both, south_sample)

  proof if south.fingerprint_bits() >= first.fingerprint_bits() {
    sample_is_pooled(first, empty, south_sample, south.counts(), first.fingerprint_of(fragment))
  }

  north.count(fragment) == both.count(fragment)
}

// Rule 6, without the definition of fitting: an add is refused as full only if the filter is within
// one entry of 15 in 16 slots, and has no larger size that it may take.
pub fn full_means_full(edit pond: Filter, fragment: [u8], times: Count) fails Refusal {
  claim if fails Refusal.full {
    16 * (pond.used_slots() + 13) > 15 * pond.slots()
      and (2 * pond.slots() > min(pond.slot_limit(), 1 << 48)
        or 2 * pond.slots() >= 1 << pond.fingerprint_bits())
  }

  spec own = Int(pond.fingerprint_of(fragment))
  proof if pond.total + times <= Int.max_value() {
    prove pond.counts_for(pond) == pond.counts()
    room.no_entry_is_over_13_slots(pond.counts()[own] + times, pond.shape())
    if room.can_double(pond.shape(), pond.slot_limit()) {
      room.one_doubling_is_enough(pond.counts(), own, times, pond.shape())
    }
  }

  _ = pond.add(fragment, times)
}

// Rule 8, for batches: a batch of reads skips just the fragments that `add` refuses as unclear.
// It's refused just if another of them would be, or it would skip too many, and otherwise gives the
// same counts and size.
pub fn a_batch_is_its_fragments(
  take pond: Filter,
  reads: [[u8]],
  length: FragmentLength,
  fragment: [u8],
) -> Bool {
  claim result

  var one_by_one = copy pond
  unclear = add_each_fragment(edit one_by_one, reads, length)
  skipped = unclear?.checked_add(pond.skipped)
  pond.add_reads(reads, length) catch _ { return skipped is none }
  skipped == Int(pond.skipped)
    and pond.count(fragment) == one_by_one.count(fragment)
    and pond.slots() == one_by_one.slots()
    and pond.used_slots() == one_by_one.used_slots()
    and pond.total == one_by_one.total
}

// Returns how many were refused as unclear, or none if one was refused for another reason.
fn add_each_fragment(edit pond: Filter, reads: [[u8]], length: FragmentLength) -> Int? {
  spec before = old pond
  spec listed = fragments.of_reads(reads, length)
  spec all = before.fingerprints_in(reads, length)
  claim (result is not none) == before.can_add_each(all)
  claim if result is some(unclear) {
    pond.has_added_each(all, before) and unclear == listed.size - all.size
  }

  var unclear = 0
  spec var done = 0
  for number, bases in reads {
    invariant done + unclear == fragments.of_reads(reads[..number], length).size <= listed.size
    invariant done + unclear >= 0
      and done == before.fingerprints_of(listed[..done + unclear]).size
      and done <= all.size
      and pond.has_added_each(all[..done], before)

    proof fragments.read_is_within(reads, length, number)
    spec start = done + unclear
    for at in 0..max(bases.size - length + 1, 0) {
      invariant done + unclear == start + at
        and done == before.fingerprints_of(listed[..start + at]).size
        and done <= all.size
        and pond.has_added_each(all[..done], before)

      proof before.fragment_comes_next(listed, start + at)
      proof if before.reading.is_clear(listed[start + at]) {
        pond.one_more_is_added(before, all, done)
      }

      _ = pond.add(bases[at..at + length]) catch refusal {
        if refusal is not :unclear { return none }
        unclear += 1
        continue
      }

      spec done += 1
    }
  }

  unclear
}

// Rule 8, for readings: a filter starts as an exact one does, and adding a clear fragment keeps it
// like an exact one that's given the standard spelling. `merging_is_feeding_both` and
// `a_batch_is_its_fragments` carry that over to merges and batches.
pub fn a_new_filter_is_like_an_exact_one(options: Options) -> ProofOnly<Bool> fails Refusal {
  claim if succeeds { result }

  (pond, exact) = (Filter.new(options), Filter.new(Options { ..options, reading: :exact }))
  proof_only(pond.is_mirrored_by(exact))
}

pub fn adding_is_adding_the_spelling(
  edit pond: Filter,
  edit exact: Filter,
  seen: Sighting,
) -> Bool {
  proved require pond.is_mirrored_by(exact)
  claim result and pond.is_mirrored_by(exact)
  claim pond.slots() == exact.slots() and pond.used_slots() == exact.used_slots()

  spelling = pond.standard_spelling(seen.fragment) else return pond.count(seen.fragment) == 0
  count = pond.add(seen.fragment, seen.times) catch _ { 0 }
  expected = exact.add(spelling, seen.times) catch _ { 0 }
  count == expected and pond.count(seen.fragment) == exact.count(spelling)
}

// Rule 9: with either strand, it changes no count to reverse-complement any of the reads, or to
// change the case of any letter, whether in what's added or in what's looked up.
pub fn strand_and_case_change_no_count(
  take pond: Filter,
  reads: [[u8]],
  changed_reads: [[u8]],
  length: FragmentLength,
  fragment: [u8],
  changed_fragment: [u8],
) -> Bool {
  proved require pond.reading is :either_strand, is_same_dna(fragment, changed_fragment)
  proved require reads.size == changed_reads.size,
    every at, bases in reads { is_same_dna(bases, changed_reads[at]) }
  claim result

  spec hasher = Hasher { seed: pond.seed, bits: pond.fingerprint_bits(), reading: pond.reading }
  spec own = pond.fingerprints_in(reads, length)
  spec others = pond.fingerprints_in(changed_reads, length)
  prove every at in 0..pond.counts().size {
    own.count(one => one == at) == others.count(one => one == at)
  } by {
    turning.reads_add_the_same(hasher, reads, changed_reads, length, at)
  }

  proof pond.same_fingerprints_add_the_same(own, others)
  proof turning.same_dna_is_spelled_alike(fragment, changed_fragment)
  prove reads.map(bases => max(bases.size - length + 1, 0))
    == changed_reads.map(bases => max(bases.size - length + 1, 0))

  var other = copy pond
  is_added = was_added(edit pond, reads, length)
  is_added == was_added(edit other, changed_reads, length)
    and pond.count(fragment) == other.count(changed_fragment)
    and pond.skipped == other.skipped
}

fn was_added(edit pond: Filter, reads: [[u8]], length: FragmentLength) -> Bool {
  pond.add_reads(reads, length) catch _ { return false }
  true
}

// A claim about a function that's passed in is proved just for those that this project passes. This
// one shows all that it's given, so `summarize_reads` gives any function the same.
pub fn each_read_gets_its_counts(
  pond: Filter,
  reads: [[u8]],
  length: FragmentLength,
) -> List<List<Int>> {
  claim result.size == reads.size and every number, bases in reads {
    result[number].size == max(bases.size - length + 1, 0)
      and every at, count in result[number] { count == pond.count_of(bases[at..at + length]) }
  }

  pond.summarize_reads(reads, length, counts => copy counts)
}
