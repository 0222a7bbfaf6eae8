// What a list of entries says about the counts, for claims to use. None of this is compiled.
import ./room
import ../runs { Entry }
import ./shape { Shape }

pub spec fn are_in_order(entries: [Entry]) -> Bool {
  every high in 0..entries.size {
    every low in 0..high { entries[low].fingerprint < entries[high].fingerprint }
  }
}

// Whether these are, in order, all the counts that aren't 0 for the fingerprints `from..to`.
pub spec fn lists(entries: [Entry], counts: [Int], from: Int, to: Int) -> Bool {
  0 <= from <= to <= counts.size
    and are_in_order(entries)
    and (every entry in entries {
      from <= entry.fingerprint < to and counts[Int(entry.fingerprint)] == entry.count
    })
    and every at in from..to {
      counts[at] == 0 or any entry in entries { entry.fingerprint == at }
    }
}

// The entries that list those counts.
pub spec fn listed(counts: [Int], from: Int, to: Int) -> [Entry] {
  decreases to - from

  if to <= from { return [] }
  count = counts.get(to - 1) else 0
  if not (0 < count <= Int.max_value() and 0 < to <= 1 << 64) {
    return listed(counts, from, to - 1)
  }

  listed(counts, from, to - 1) + [Entry { fingerprint: u64(to - 1), count }]
}

pub proof fn listed_lists_them(counts: [Int], from: Int, to: Int) {
  require 0 <= from <= to <= counts.size <= 1 << 64
  require every count in counts { 0 <= count <= Int.max_value() }
  decreases to - from
  claim lists(listed(counts, from, to), counts, from, to)

  if from < to { listed_lists_them(counts, from, to - 1) }
}

pub proof fn only_one_listing(entries: [Entry], counts: [Int], from: Int, to: Int) {
  require lists(entries, counts, from, to)
  decreases to - from
  claim entries == listed(counts, from, to)

  if from == to { return }
  if entries.last() is some(last) and last.fingerprint == to - 1 {
    only_one_listing(entries[..entries.size - 1], counts, from, to - 1)
  } else {
    only_one_listing(entries, counts, from, to - 1)
  }
}

pub proof fn listed_in_two_parts(counts: [Int], from: Int, middle: Int, to: Int) {
  require from <= middle <= to
  decreases to - middle
  claim listed(counts, from, to) == listed(counts, from, middle) + listed(counts, middle, to)

  if middle < to { listed_in_two_parts(counts, from, middle, to - 1) }
}

pub proof fn each_entry_has_a_count(counts: [Int], from: Int, to: Int) {
  require 0 <= from <= to <= counts.size
  decreases to - from
  claim counts[..from].count(count => count > 0) + listed(counts, from, to).size
    <= counts[..to].count(count => count > 0)
    <= counts.count(count => count > 0)

  if from < to { each_entry_has_a_count(counts, from, to - 1) }
}

// Where one of 2^bucket_bits equal ranges of fingerprints starts.
pub spec fn bucket_start(number: Int, bucket_bits: Int, fingerprint_bits: Int) -> Int {
  number * (1 << max(fingerprint_bits - bucket_bits, 0))
}

pub spec fn lists_bucket(
  entries: [Entry],
  counts: [Int],
  number: Int,
  bucket_bits: Int,
  fingerprint_bits: Int,
) -> Bool {
  lists(
    entries,
    counts,
    bucket_start(number, bucket_bits, fingerprint_bits),
    bucket_start(number + 1, bucket_bits, fingerprint_bits),
  )
}

// What some entries add to a fingerprint's count.
pub spec fn tally(entries: [Entry], fingerprint: Int) -> Int {
  claim result >= 0 and (result > 0) == any entry in entries { entry.fingerprint == fingerprint }

  last = entries.last() else return 0
  tally(entries[..entries.size - 1], fingerprint)
    + if last.fingerprint == fingerprint { Int(last.count) } else { 0 }
}

pub proof fn tally_of_both(first: [Entry], second: [Entry], fingerprint: Int) {
  claim tally(first + second, fingerprint) == tally(first, fingerprint) + tally(second, fingerprint)

  if second.size > 0 { tally_of_both(first, second[..second.size - 1], fingerprint) }
}

// Whether some entries are in order, and add up to these counts for the fingerprints `from..to`.
pub spec fn tallies(entries: [Entry], counts: [Int], from: Int, to: Int) -> Bool {
  0 <= from <= to <= counts.size
    and are_in_order(entries)
    and (every entry in entries { from <= entry.fingerprint < to })
    and every at in from..to { tally(entries, at) == counts[at] }
}

pub proof fn listing_is_tallying(entries: [Entry], counts: [Int], from: Int, to: Int) {
  claim lists(entries, counts, from, to) == tallies(entries, counts, from, to)
}

pub proof fn listings_join(
  first: [Entry],
  second: [Entry],
  counts: [Int],
  from: Int,
  middle: Int,
  to: Int,
) {
  require lists(first, counts, from, middle), lists(second, counts, middle, to)
  claim lists(first + second, counts, from, to)
}

// Where the entries from a position on start.
pub spec fn boundary(entries: [Entry], at: Int, to: Int) -> Int {
  if entries.get(at) is some(entry) { Int(entry.fingerprint) } else { to }
}

pub proof fn listings_split(entries: [Entry], counts: [Int], from: Int, to: Int, at: Int) {
  require lists(entries, counts, from, to), 0 <= at <= entries.size

  spec middle = boundary(entries, at, to)
  claim lists(entries[..at], counts, from, middle) and lists(entries[at..], counts, middle, to)
}

pub spec fn added(ours: [Int], theirs: [Int]) -> [Int] {
  claim result.size == ours.size
  claim every at in 0..ours.size { result[at] == ours[at] + (theirs.get(at) else 0) }

  range_list(0, ours.size).map(at => ours[at] + (theirs.get(at) else 0))
}

// Whether one list is in order, and adds what two others do.
pub spec fn is_sum(sums: [Entry], ours: [Entry], theirs: [Entry]) -> Bool {
  are_in_order(sums)
    and every at in 0..1 << 64 { tally(sums, at) == tally(ours, at) + tally(theirs, at) }
}

pub proof fn listings_add(
  sums: [Entry],
  ours: [Entry],
  theirs: [Entry],
  our_counts: [Int],
  their_counts: [Int],
  from: Int,
  to: Int,
) {
  require is_sum(sums, ours, theirs),
    lists(ours, our_counts, from, to),
    lists(theirs, their_counts, from, to),
    to <= 1 << 64
  claim lists(sums, added(our_counts, their_counts), from, to)

  listing_is_tallying(ours, our_counts, from, to)
  listing_is_tallying(theirs, their_counts, from, to)
  prove every entry in sums { from <= entry.fingerprint < to } by {
    prove tally(sums, entry.fingerprint) > 0
  }
}

// Once one of two lists has run out, the rest of the other follows their sums.
pub proof fn rest_is_appended(
  sums: [Entry],
  ours: [Entry],
  our_at: Int,
  theirs: [Entry],
  their_at: Int,
) {
  require 0 <= our_at <= ours.size,
    0 <= their_at <= theirs.size,
    our_at == ours.size or their_at == theirs.size
  require are_in_order(ours), are_in_order(theirs), is_sum(sums, ours[..our_at], theirs[..their_at])
  require every sum in sums {
    (our_at == ours.size or sum.fingerprint < ours[our_at].fingerprint)
      and (their_at == theirs.size or sum.fingerprint < theirs[their_at].fingerprint)
  }

  spec all = sums + ours[our_at..] + theirs[their_at..]
  claim is_sum(all, ours, theirs)

  prove ours == ours[..our_at] + ours[our_at..]
    and theirs == theirs[..their_at] + theirs[their_at..]
  prove every at in 0..1 << 64 { tally(all, at) == tally(ours, at) + tally(theirs, at) } by {
    tally_of_both(sums, ours[our_at..], at)
    tally_of_both(sums + ours[our_at..], theirs[their_at..], at)
    tally_of_both(ours[..our_at], ours[our_at..], at)
  }
}

// The counts that some entries give to `size` fingerprints in a row.
pub spec fn spread(entries: [Entry], from: Int, size: Int) -> [Int] {
  opaque

  require size >= 0
  claim result.size == size and every at in 0..size { result[at] == tally(entries, from + at) }

  range_list(0, size).map(at => tally(entries, from + at))
}

pub spec fn slots_taken(entries: [Entry], shape: Shape) -> Int {
  entries.sum(entry => room.slots_for(entry.count, shape))
}

pub spec fn are_within(entries: [Entry], from: Int, to: Int) -> Bool {
  are_in_order(entries) and every entry in entries { from <= entry.fingerprint < to }
}

pub proof fn last_entry_is_spread(entries: [Entry], from: Int, size: Int) {
  require size >= 0, entries.size > 0, are_within(entries, from, from + size)

  spec last = entries[entries.size - 1]
  spec before = spread(entries[..entries.size - 1], from, size)
  claim before[last.fingerprint - from] == 0
  claim spread(entries, from, size) == before.with_item_at(last.fingerprint - from, last.count)
}

pub proof fn spreading_keeps_the_sizes(entries: [Entry], from: Int, size: Int, shape: Shape) {
  require size >= 0, are_within(entries, from, from + size)
  claim room.slots_needed(spread(entries, from, size), shape) == slots_taken(entries, shape)
  claim spread(entries, from, size).count(count => count > 0) == entries.size

  if entries.size > 0 {
    spreading_keeps_the_sizes(entries[..entries.size - 1], from, size, shape)
    last_entry_is_spread(entries, from, size)
  }
}

// Returns the counts after these entries have been added.
pub spec fn with_entries(counts: [Int], entries: [Entry]) -> [Int] {
  opaque

  claim result.size == counts.size
    and every at in 0..counts.size { result[at] == counts[at] + tally(entries, at) }

  range_list(0, counts.size).map(at => counts[at] + tally(entries, at))
}

// If all the entries fit, so do the first few.
pub proof fn one_more_entry(counts: [Int], entries: [Entry], done: Int, shape: Shape) {
  require 0 <= done < entries.size,
    entries[done].fingerprint < counts.size,
    every count in counts { count >= 0 }

  spec next = with_entries(counts, entries[..done + 1])
  claim next == room.raised(
    with_entries(counts, entries[..done]),
    entries[done].fingerprint,
    entries[done].count,
  )
  claim room.slots_needed(next, shape) <= room.slots_needed(with_entries(counts, entries), shape)

  room.higher_lists_take_more(next, with_entries(counts, entries), shape)
}

pub proof fn entries_take_13_at_most(counts: [Int], entries: [Entry], shape: Shape) {
  spec after = with_entries(counts, entries)

  require every count in counts { count >= 0 }
  require every entry in entries { entry.fingerprint < counts.size }
  require every count in after { count <= Int.max_value() }

  claim room.slots_needed(after, shape) <= room.slots_needed(counts, shape) + 13 * entries.size

  if entries.last() is some(last) {
    entries_take_13_at_most(counts, entries[..entries.size - 1], shape)
    one_more_entry(counts, entries, entries.size - 1, shape)
    room.no_entry_is_over_13_slots(after[Int(last.fingerprint)], shape)
  }
}
