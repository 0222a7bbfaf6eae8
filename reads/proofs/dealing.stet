// Each fingerprint is dealt to its bucket, and gathered from there, just once.
part of buckets

// Whether these are where each share's fingerprints start, and where the last one's end.
spec fn are_bounds(bounds: [Int], shares: Int, size: Int) -> Bool {
  shares >= 0
    and bounds.size == shares + 1
    and bounds[0] == 0
    and bounds[shares] == size
    and every share in 0..shares { 0 <= bounds[share] <= bounds[share + 1] <= size }
}

spec fn share_of(fingerprints: [u64], share: Int, bounds: [Int]) -> [u64] {
  fingerprints.slice(bounds.get(share) else 0, bounds.get(share + 1) else 0) else []
}

// A bucket's fingerprints, last first.
spec fn in_bucket(fingerprints: [u64], low_bits: LowBits, bucket: Int) -> [u64] {
  claim every own in result { own >> low_bits == bucket }

  last = fingerprints.last() else return []
  before = in_bucket(fingerprints[..fingerprints.size - 1], low_bits, bucket)
  if last >> low_bits == bucket { [last] + before } else { before }
}

// How many fingerprints are in lower buckets.
spec fn below(fingerprints: [u64], low_bits: LowBits, bucket: Int) -> Int {
  decreases bucket
  claim result >= 0

  if bucket <= 0 {
    0
  } else {
    below(fingerprints, low_bits, bucket - 1) + in_bucket(fingerprints, low_bits, bucket - 1).size
  }
}

spec fn is_item(items: [u8], place: Int, size: Planes, fingerprint: u64) -> Bool {
  place >= 0
    and (place + 1) * size <= items.size
    and every at in 0..size { items[place * size + at] == (fingerprint >> (8 * at)) & 0xff }
}

// Whether the first few fingerprints are at the ends of their buckets, from where `starts` says.
spec fn are_placed(
  items: [u8],
  starts: [u32],
  fingerprints: [u64],
  done: Int,
  low_bits: LowBits,
  size: Planes,
) -> Bool {
  0 <= done <= fingerprints.size and every bucket in 0..starts.size {
    own = in_bucket(fingerprints[..done], low_bits, bucket)
    starts[bucket] + own.size == below(fingerprints, low_bits, bucket + 1)
      and every at in 0..own.size { is_item(items, starts[bucket] + at, size, own[at]) }
  }
}

spec fn is_dealt(items: [u8], starts: [u32], fingerprints: [u64], low_bits: LowBits) -> Bool {
  opaque

  are_placed(items, starts, fingerprints, fingerprints.size, low_bits, item_bytes(low_bits))
}

spec fn is_share_dealt(
  items: [u8],
  starts: [u32],
  share: Int,
  share_bytes: Int,
  share_starts: Int,
  fingerprints: [u64],
  low_bits: LowBits,
) -> Bool {
  0 <= share * share_bytes <= (share + 1) * share_bytes <= items.size
    and 0 <= share * share_starts <= (share + 1) * share_starts <= starts.size
    and is_dealt(
      items[share * share_bytes..(share + 1) * share_bytes],
      starts[share * share_starts..(share + 1) * share_starts],
      fingerprints,
      low_bits,
    )
}

proof fn buckets_only_grow(fingerprints: [u64], done: Int, low_bits: LowBits, bucket: Int) {
  require 0 <= done <= fingerprints.size
  decreases fingerprints.size
  claim in_bucket(fingerprints[..done], low_bits, bucket).size
    <= in_bucket(fingerprints, low_bits, bucket).size

  if done < fingerprints.size {
    buckets_only_grow(fingerprints[..fingerprints.size - 1], done, low_bits, bucket)
  }
}

proof fn buckets_are_in_order(fingerprints: [u64], low_bits: LowBits, low: Int, high: Int) {
  require 0 <= low <= high
  decreases high
  claim below(fingerprints, low_bits, low) <= below(fingerprints, low_bits, high)

  if low < high { buckets_are_in_order(fingerprints, low_bits, low, high - 1) }
}

proof fn other_item_stays(
  items: [u8],
  before: [u8],
  changed: Int,
  place: Int,
  size: Planes,
  fingerprint: u64,
) {
  require items.size == before.size, place != changed, is_item(before, place, size, fingerprint)
  require every at in 0..items.size {
    changed * size <= at < (changed + 1) * size or items[at] == before[at]
  }

  claim is_item(items, place, size, fingerprint)
}

proof fn item_is_placed(
  items: [u8],
  starts: [u32],
  items_before: [u8],
  starts_before: [u32],
  fingerprints: [u64],
  done: Int,
  low_bits: LowBits,
  size: Planes,
) {
  require done < fingerprints.size,
    are_placed(items_before, starts_before, fingerprints, done, low_bits, size)

  spec own = Int(fingerprints[done] >> low_bits)

  require own < starts.size == starts_before.size, items.size == items_before.size
  require every bucket in 0..starts.size {
    starts[bucket] + Int(bucket == own) == starts_before[bucket]
  }

  require is_item(items, starts[own], size, fingerprints[done])
  require every at in 0..items.size {
    starts[own] * size <= at < (starts[own] + 1) * size or items[at] == items_before[at]
  }

  claim are_placed(items, starts, fingerprints, done + 1, low_bits, size)

  buckets_only_grow(fingerprints, done + 1, low_bits, own)
  prove every bucket in 0..starts.size {
    every at in 0..in_bucket(fingerprints[..done], low_bits, bucket).size {
      is_item(
        items,
        starts_before[bucket] + at,
        size,
        in_bucket(fingerprints[..done], low_bits, bucket)[at],
      )
    }
  } by {
    if bucket != own {
      buckets_are_in_order(fingerprints, low_bits, min(bucket, own) + 1, max(bucket, own))
    }

    other_item_stays(
      items,
      items_before,
      starts[own],
      starts_before[bucket] + at,
      size,
      in_bucket(fingerprints[..done], low_bits, bucket)[at],
    )
  }
}

spec fn Buckets.in_share(self, number: Int, share: Int) -> [u64] {
  in_bucket(share_of(@fingerprints, share, @bounds), @low_bits, number)
}

spec fn Buckets.in_shares(self, number: Int, first: Int, end: Int) -> [u64] {
  decreases end - first
  claim every own in result { own >> @low_bits == number }

  if end <= first {
    []
  } else {
    @in_shares(number, first, end - 1) + @in_share(number, end - 1)
  }
}

spec fn Buckets.start_of(self, share: Int, number: Int) -> Int {
  Int(@starts.get(share * ((1 << @bucket_bits) + 1) + number) else 0)
}

proof fn low_bytes_agree(word: u64, fingerprint: u64, low_bits: LowBits) {
  require every at in 0..8 {
    8 * at >= low_bits or (word >> (8 * at)) & 0xff == (fingerprint >> (8 * at)) & 0xff
  }

  claim word & bits.below(low_bits) == fingerprint & bits.below(low_bits) by bits
}

proof fn Buckets.item_is_loaded(self, share: Int, number: Int, item: Int) {
  require 0 <= share < @shares,
    0 <= number < 1 << @bucket_bits,
    0 <= item < @in_share(number, share).size

  spec size = item_bytes(@low_bits)
  spec start = share * @share_bytes + (@start_of(share, number) + item) * size

  require 0 <= start <= @items.size - 8

  spec fingerprint = @in_share(number, share)[item]
  claim @items.load_le64(start) & bits.below(@low_bits) == fingerprint & bits.below(@low_bits)

  low_bytes_agree(@items.load_le64(start), fingerprint, @low_bits)
}

proof fn low_bits_are_enough(fingerprints: [u64], number: Int, low_bits: LowBits) {
  require number >= 0,
    number << low_bits <= u64.max_value(),
    every own in fingerprints { own >> low_bits == number }
  claim every own in fingerprints {
    u64(number << low_bits) | (own & bits.below(low_bits)) == own
      and own & bits.below(low_bits) < 1 << low_bits
  }
}

proof fn high_bits_add(low: u64, number: Int, low_bits: LowBits) {
  require number >= 0, number << low_bits <= u64.max_value(), low < 1 << low_bits
  claim u64(number << low_bits) | low == (number << low_bits) + low
}

proof fn high_bits_keep_the_order(lows: [u64], number: Int, low_bits: LowBits) {
  require number >= 0,
    number << low_bits <= u64.max_value(),
    every low in lows { low < 1 << low_bits }
  claim every low in lows { u64(number << low_bits) | low == (number << low_bits) + low } by {
    high_bits_add(low, number, low_bits)
  }
}

// Whether some entries are in order, and say how often each of these fingerprints turns up.
pub spec fn are_tallied(entries: [Entry], fingerprints: [u64]) -> Bool {
  are_in_order(entries)
    and every at in 0..1 << 64 { tally(entries, at) == times_in(fingerprints, at) }
}

proof fn one_more_is_tallied(after: [Entry], before: [Entry], sorted: [u64], at: Int) {
  require 0 < at < sorted.size,
    sorted[at - 1] <= sorted[at],
    before.size > 0,
    are_tallied(before, sorted[..at])

  spec last = before[before.size - 1]
  spec is_repeat = sorted[at] == sorted[at - 1]

  require last.fingerprint == sorted[at - 1], after.size == before.size + Int(not is_repeat)
  require after[..after.size - 1] == before[..after.size - 1],
    after[after.size - 1].fingerprint == sorted[at]
  require after[after.size - 1].count == if is_repeat { last.count + 1 } else { 1 }

  claim are_tallied(after, sorted[..at + 1])
}

proof fn Buckets.shares_join(self, number: Int, middle: Int, end: Int) {
  require 0 <= middle <= end
  decreases end
  claim @in_shares(number, 0, end)
    == @in_shares(number, 0, middle) + @in_shares(number, middle, end)

  if middle < end { @shares_join(number, middle, end - 1) }
}

proof fn bucket_has_its_own(fingerprints: [u64], low_bits: LowBits, number: Int, wanted: Int) {
  claim times_in(in_bucket(fingerprints, low_bits, number), wanted)
    == if wanted >> low_bits == number { times_in(fingerprints, wanted) } else { 0 }

  if fingerprints.size > 0 {
    bucket_has_its_own(fingerprints[..fingerprints.size - 1], low_bits, number, wanted)
  }
}

proof fn Buckets.shares_have_them_all(self, number: Int, end: Int, wanted: Int) {
  require 0 <= end <= @shares
  decreases end

  spec all = @fingerprints[..@bounds[end]]
  claim times_in(@in_shares(number, 0, end), wanted)
    == if wanted >> @low_bits == number { times_in(all, wanted) } else { 0 }

  if end > 0 {
    spec own = share_of(@fingerprints, end - 1, @bounds)
    @shares_have_them_all(number, end - 1, wanted)
    bucket_has_its_own(own, @low_bits, number, wanted)
    prove all == @fingerprints[..@bounds[end - 1]] + own
  }
}

proof fn Buckets.bucket_is_listed(self, entries: [Entry], number: Int) {
  require 0 <= number < 1 << @bucket_bits, are_tallied(entries, @in_shares(number, 0, @shares))
  claim listings.lists_bucket(entries, @counts(), number, @bucket_bits, @bucket_bits + @low_bits)

  spec from = number * (1 << @low_bits)
  spec to = (number + 1) * (1 << @low_bits)
  shift_of_sum(@bucket_bits, @low_bits)
  prove every at in 0..1 << 64 {
    tally(entries, at) == if from <= at < to { times_in(@fingerprints, at) } else { 0 }
  } by {
    @shares_have_them_all(number, @shares, at)
    prove (at >> @low_bits == number) == (from <= at < to)
  }

  prove every entry in entries { from <= entry.fingerprint < to } by {
    prove tally(entries, entry.fingerprint) > 0
  }

  listings.listing_is_tallying(entries, @counts(), from, to)
}
