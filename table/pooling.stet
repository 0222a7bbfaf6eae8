// What becomes of counts when their fingerprints lose their low bits, for claims to use. None of
// this is compiled.
import ./listings { are_in_order, lists, tally }
import ./room
import ../runs { Entry }

// Each shorter fingerprint has the sum of the counts of all those that begin with it.
pub spec fn pooled(counts: [Int], dropped_bits: Int) -> [Int] {
  require dropped_bits >= 0

  pools(counts, dropped_bits, counts.size)
}

// The same, from just the fingerprints below `end`.
pub spec fn pools(counts: [Int], dropped_bits: Int, end: Int) -> [Int] {
  opaque

  require dropped_bits >= 0
  claim result.size == counts.size >> dropped_bits
  claim every at in 0..result.size { result[at] == pool(counts, dropped_bits, at, end) }

  range_list(0, counts.size >> dropped_bits).map(at => pool(counts, dropped_bits, at, end))
}

// What one shorter fingerprint gets from those below `end`.
pub spec fn pool(counts: [Int], dropped_bits: Int, fingerprint: Int, end: Int) -> Int {
  require dropped_bits >= 0
  decreases end

  if end <= 0 { return 0 }
  pool(counts, dropped_bits, fingerprint, end - 1)
    + if (end - 1) >> dropped_bits == fingerprint { counts.get(end - 1) else 0 } else { 0 }
}

// What one shorter fingerprint gets from some entries.
pub spec fn pool_of(entries: [Entry], dropped_bits: Int, fingerprint: Int) -> Int {
  require 0 <= dropped_bits < 64

  last = entries.last() else return 0
  pool_of(entries[..entries.size - 1], dropped_bits, fingerprint)
    + if last.fingerprint >> dropped_bits == fingerprint { Int(last.count) } else { 0 }
}

// Whether one list is in order, and adds what another does without its fingerprints' low bits.
pub spec fn is_pooled(sums: [Entry], entries: [Entry], dropped_bits: Int) -> Bool {
  require 0 <= dropped_bits < 64

  are_in_order(sums)
    and every at in 0..1 << 64 { tally(sums, at) == pool_of(entries, dropped_bits, at) }
}

proof fn others_add_nothing(
  counts: [Int],
  dropped_bits: Int,
  fingerprint: Int,
  from: Int,
  to: Int,
) {
  require 0 <= dropped_bits < 64, 0 <= from <= to
  decreases to - from
  claim if to <= fingerprint * (1 << dropped_bits)
      or (fingerprint + 1) * (1 << dropped_bits) <= from {
    pool(counts, dropped_bits, fingerprint, to) == pool(counts, dropped_bits, fingerprint, from)
  }

  if from < to {
    others_add_nothing(counts, dropped_bits, fingerprint, from, to - 1)
  }
}

// Between equal lengths, pooling changes nothing.
pub proof fn no_bits_are_dropped(counts: [Int]) { claim pooled(counts, 0) == counts }

pub proof fn no_count_is_lost(counts: [Int], dropped_bits: Int, end: Int) {
  require 0 <= dropped_bits < 64, 0 <= end <= counts.size, every count in counts { count >= 0 }
  require counts.size == (counts.size >> dropped_bits) * (1 << dropped_bits)
  decreases end
  claim pools(counts, dropped_bits, end).sum() == counts[..end].sum()
  claim every count in pools(counts, dropped_bits, end) { count >= 0 }

  if end > 0 {
    no_count_is_lost(counts, dropped_bits, end - 1)
    prove pools(counts, dropped_bits, end) == room.raised(
      pools(counts, dropped_bits, end - 1),
      (end - 1) >> dropped_bits,
      counts[end - 1],
    )
  }
}

// Raising a count raises just that of the shorter fingerprint that it begins with.
pub proof fn one_pool_is_raised(
  counts: [Int],
  longer: Int,
  times: Int,
  dropped_bits: Int,
  fingerprint: Int,
  end: Int,
) {
  require dropped_bits >= 0, 0 <= longer < counts.size
  decreases end
  claim pool(room.raised(counts, longer, times), dropped_bits, fingerprint, end)
    == pool(counts, dropped_bits, fingerprint, end)
      + if longer < end and longer >> dropped_bits == fingerprint { times } else { 0 }

  if end > 0 {
    one_pool_is_raised(counts, longer, times, dropped_bits, fingerprint, end - 1)
  }
}

proof fn entries_fill_the_pool(
  entries: [Entry],
  counts: [Int],
  dropped_bits: Int,
  fingerprint: Int,
  from: Int,
  to: Int,
) {
  require 0 <= dropped_bits < 64, lists(entries, counts, from, to)
  decreases to - from
  claim pool_of(entries, dropped_bits, fingerprint)
    == pool(counts, dropped_bits, fingerprint, to) - pool(counts, dropped_bits, fingerprint, from)

  if from == to { return }
  if entries.last() is some(last) and last.fingerprint == to - 1 {
    entries_fill_the_pool(
      entries[..entries.size - 1],
      counts,
      dropped_bits,
      fingerprint,
      from,
      to - 1,
    )
  } else {
    entries_fill_the_pool(entries, counts, dropped_bits, fingerprint, from, to - 1)
  }
}

// `from..to` are shorter fingerprints, and the entries list all that begin with those.
pub proof fn listing_is_pooled(
  sums: [Entry],
  entries: [Entry],
  counts: [Int],
  dropped_bits: Int,
  from: Int,
  to: Int,
) {
  require 0 <= dropped_bits < 64, is_pooled(sums, entries, dropped_bits)
  require 0 <= from <= to <= counts.size >> dropped_bits, to <= 1 << 64
  require lists(entries, counts, from * (1 << dropped_bits), to * (1 << dropped_bits))
  claim lists(sums, pooled(counts, dropped_bits), from, to)

  spec (start, end) = (from * (1 << dropped_bits), to * (1 << dropped_bits))
  prove every at in 0..1 << 64 {
    tally(sums, at) == if from <= at < to { pool(counts, dropped_bits, at, counts.size) } else { 0 }
  } by {
    entries_fill_the_pool(entries, counts, dropped_bits, at, start, end)
    others_add_nothing(counts, dropped_bits, at, end, counts.size)
  }

  prove every entry in sums { from <= entry.fingerprint < to } by {
    prove tally(sums, entry.fingerprint) > 0
  }

  listings.listing_is_tallying(sums, pooled(counts, dropped_bits), from, to)
}

// A bucket starts at the same place among the shorter fingerprints as among the longer.
pub proof fn buckets_line_up(
  number: Int,
  bucket_bits: Int,
  fingerprint_bits: Int,
  dropped_bits: Int,
) {
  require 0 <= bucket_bits <= fingerprint_bits, dropped_bits >= 0, 0 <= number <= 1 << bucket_bits

  spec start = listings.bucket_start(number, bucket_bits, fingerprint_bits)
  claim 0 <= start <= 1 << fingerprint_bits
  claim start * (1 << dropped_bits)
    == listings.bucket_start(number, bucket_bits, fingerprint_bits + dropped_bits)
}
