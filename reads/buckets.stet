// Sorts the fingerprints of millions of fragments, on all cores.
//
// Each share of the fragments is hashed, and dealt into buckets by its fingerprints' leading bits.
// A bucket is then small enough to be gathered from all the shares and sorted in a core's cache.
part proofs/dealing

import parallel
import sorted/numbers
import ../table/bits
import ../table/listings { are_in_order, tally }
import ../runs { BucketBits, Bucketed, Entry, Source }
import ../table/shape { Planes, unrolled }
import ./fragments { Fragments, Hasher }

// How many of a fingerprint's bits its bucket doesn't tell.
type LowBits = Int where 0 < it < 64

const most_in_a_share = 1 << 16

// Each share has a chunk of `items`, with its fingerprints in order of bucket and only the bytes
// that hold their low bits. Its chunk of `starts` says where each bucket starts there, and where
// the last ends. These are two large lists, and not two for each share, so that their memory goes
// back to the system when they're dropped.
pub type Buckets {
  bucket_bits: BucketBits,
  low_bits: LowBits,
  shares: Size,
  share_bytes: Size,
  items: List<u8>,
  starts: List<u32>,
  bounds: ProofOnly<List<Int>>,
  fingerprints: ProofOnly<List<u64>>,
}
  claim are_bounds(@bounds, @shares, @fingerprints.size) and @bucket_bits + @low_bits <= 64
  claim every share in 0..@shares {
    is_share_dealt(
      @items,
      @starts,
      share,
      @share_bytes,
      (1 << @bucket_bits) + 1,
      share_of(@fingerprints, share, @bounds),
      @low_bits,
    )
  }

// How often each fingerprint turns up.
pub spec fn Buckets.counts(self) -> [Int] { occurrences(@fingerprints, @bucket_bits + @low_bits) }

pub spec fn occurrences(fingerprints: [u64], fingerprint_bits: Int) -> [Int] {
  opaque

  require fingerprint_bits >= 0
  claim result.size == 1 << fingerprint_bits
    and every at in 0..result.size { result[at] == times_in(fingerprints, at) }

  range_list(0, 1 << fingerprint_bits).map(at => times_in(fingerprints, at))
}

pub spec fn times_in(fingerprints: [u64], wanted: Int) -> Int {
  fingerprints.count(own => own == wanted)
}

pub fn Buckets.new(fragments: Fragments, hasher: Hasher, bucket_bits: BucketBits) -> Buckets {
  require 0 < bucket_bits < hasher.bits
  claim result.has_buckets(bucket_bits, hasher.bits)
    and result.counts() == occurrences(fragments.hashed(hasher), hasher.bits)

  spec all = fragments.hashed(hasher)
  low_bits = hasher.bits - bucket_bits
  share_size = (fragments.size / 16).clamp(1 << 10, most_in_a_share)
  shares = fragments.shares(share_size)

  // The spare bytes let each item be read as a whole word.
  share_bytes = share_size * item_bytes(low_bits) + 7
  share_starts = (1 << bucket_bits) + 1
  var items = List.filled(shares.size * share_bytes, u8(0))
  var starts = List.filled(shares.size * share_starts, u32(0))
  deal_shares(shares, hasher, low_bits, edit items, share_bytes, edit starts, share_starts)

  spec bounds =
    range_list(0, shares.size + 1).map(n => fragments.clear_before(hasher.reading, n, share_size))
  prove every n in 0..shares.size {
    0 <= bounds[n] <= bounds[n + 1] <= all.size
      and shares[n].hashed(hasher) == share_of(all, n, bounds)
  } by {
    fragments.share_is_within(shares[n], hasher, n, share_size)
  }

  Buckets {
    bucket_bits,
    low_bits,
    shares: shares.size,
    share_bytes,
    items,
    starts,
    bounds: proof_only(bounds),
    fingerprints: proof_only(all),
  }
}

inline fn deal_shares(
  shares: [Fragments],
  hasher: Hasher,
  low_bits: LowBits,
  edit items: [u8],
  share_bytes: Size,
  edit starts: [u32],
  share_starts: Size,
) {
  claim every n in 0..shares.size {
    is_share_dealt(items, starts, n, share_bytes, share_starts, shares[n].hashed(hasher), low_bits)
  }

  parallel.each_index(shares.size, n => {
    deal(
      shares[n].clear_fingerprints(hasher),
      low_bits,
      edit items.chunk(n, share_bytes),
      edit starts.chunk(n, share_starts),
    )
  })
}

inline fn item_bytes(low_bits: LowBits) -> Planes { (low_bits + 7) >> 3 }

simd fn deal(fingerprints: [u64], low_bits: LowBits, edit items: [u8], edit starts: [u32]) {
  claim is_dealt(items, starts, fingerprints, low_bits)

  starts.fill(0)
  for fingerprint in fingerprints { starts[Int(fingerprint >> low_bits)] += 1 }

  for bucket in 1..starts.size {
    invariant every other in 0..starts.size {
      starts[other]
        == in_bucket(fingerprints, low_bits, other).size
          + if other < bucket { below(fingerprints, low_bits, other) } else { 0 }
    }

    starts[bucket] += starts[bucket - 1]
  }

  unrolled(
    item_bytes(low_bits),
    size => place_items(fingerprints, low_bits, size, edit items, edit starts),
  )
}

// Fills each bucket from its end, which `starts` has at first.
inline fn place_items(
  fingerprints: [u64],
  low_bits: LowBits,
  size: Planes,
  edit items: [u8],
  edit starts: [u32],
) {
  proved require are_placed(items, starts, fingerprints, 0, low_bits, size)
  claim are_placed(items, starts, fingerprints, fingerprints.size, low_bits, size)

  for done, fingerprint in fingerprints {
    spec (items_before, starts_before) = (items, starts)
    edit start = starts[Int(fingerprint >> low_bits)]
    start -= 1
    edit item = items.chunk(Int(start), size)
    for at in 0..size { item[at] = u8((fingerprint >> (8 * at)) & 0xff) }
    proof item_is_placed(
      items, starts, items_before, starts_before, fingerprints, done, low_bits, size,
    )
  }
}

pub Buckets is Bucketed {
  spec fn bucketed_counts(self) -> [Int] { @counts() }

  spec fn has_buckets(self, bucket_bits: Int, fingerprint_bits: Int) -> Bool {
    bucket_bits == @bucket_bits and fingerprint_bits == @bucket_bits + @low_bits
  }

  fn entries_of(self, _source: Source, number: Size) -> List<Entry> { @entries(number) }
}

// Returns a bucket's fingerprints in order, with how often each turned up.
//
// Sorting takes some 20 bytes an item, and all of a fragment's repeats are in one bucket. So a
// large bucket is sorted in pieces. They grow with the entries, so that summing them takes linear
// time.
fn Buckets.entries(self, number: Size, piece_size: Size = most_in_a_share) -> List<Entry> {
  proved require number < 1 << @bucket_bits
  claim listings.lists_bucket(result, @counts(), number, @bucket_bits, @bucket_bits + @low_bits)

  var entries = List<Entry>(), first_share = 0
  while first_share < @shares {
    invariant 0 <= first_share <= @shares
      and are_tallied(entries, @in_shares(number, 0, first_share))

    piece = @piece(number, first_share, max(piece_size, entries.size))
    proof @shares_join(number, first_share, piece.end_share)
    entries = runs.merged_entries(entries, @entries_in(piece))
    first_share = piece.end_share
  }

  proof @bucket_is_listed(entries, number)
  entries
}

// The items that some shares in a row have for one bucket.
data Piece { number: Size, first_share: Size, end_share: Size, items: Size }

// Takes one share, and then as many more as keep the piece within a size. It starts loading their
// items into the cache.
fn Buckets.piece(self, number: Size, first_share: Size, most_items: Size) -> Piece {
  require first_share < @shares
  claim result.number == number and result.first_share == first_share
  claim first_share < result.end_share <= @shares
  claim result.items <= most_items or result.end_share == first_share + 1

  var end_share = first_share, items = 0
  while end_share < @shares {
    (start, size) = @place(end_share, number)
    if end_share > first_share and items + size > most_items { break }
    for at in start..start + size * item_bytes(@low_bits) by 64 { @items.prefetch(at) }
    items += size
    end_share += 1
  }

  Piece { number, first_share, end_share, items }
}

simd fn Buckets.entries_in(self, piece: Piece) -> List<Entry> {
  spec own = @in_shares(piece.number, piece.first_share, piece.end_share)
  proved require piece.number < 1 << @bucket_bits, piece.first_share <= piece.end_share <= @shares
  claim are_tallied(result, own)

  high = u64(piece.number) << @low_bits
  proof low_bits_are_enough(own, piece.number, @low_bits)

  // Narrower numbers sort faster.
  if @low_bits <= 32 {
    var lows = @gathered(piece, low => u32.wrap(low))
    prove lows.map(low => high | low) == own
    numbers.sort_u32s(edit lows)
    spec sorted = lows.map(low => high | low)
    prove every low in lows { low < 1 << @low_bits }
    proof high_bits_keep_the_order(lows.map(low => u64(low)), piece.number, @low_bits)
    tallied(lows.size, at => high | lows[at], proof_only(sorted))
  } else {
    var lows = @gathered(piece, low => low)
    prove lows.map(low => high | low) == own
    numbers.sort_u64s(edit lows)
    spec sorted = lows.map(low => high | low)
    proof high_bits_keep_the_order(lows, piece.number, @low_bits)
    tallied(lows.size, at => high | lows[at], proof_only(sorted))
  }
}

// Returns the low bits of a piece's fingerprints.
inline fn Buckets.gathered<T: Plain>(self, piece: Piece, narrowed: fn(u64) -> T) -> List<T> {
  spec own = @in_shares(piece.number, piece.first_share, piece.end_share)
  proved require piece.first_share <= piece.end_share <= @shares, piece.number < 1 << @bucket_bits
  claim result.size == own.size and every at in 0..own.size {
    identical(result[at], narrowed(own[at] & bits.below(@low_bits)))
  }

  var lows = List<T>()
  lows.reserve_exact(piece.items)
  for share in piece.first_share..piece.end_share {
    spec earlier = @in_shares(piece.number, piece.first_share, share)

    invariant lows.size == earlier.size and every at in 0..lows.size {
      identical(lows[at], narrowed(earlier[at] & bits.below(@low_bits)))
    }

    (start, size) = @place(share, piece.number)
    spec so_far = @in_shares(piece.number, piece.first_share, share + 1)
    spec before = lows.size
    for item in 0..size {
      invariant lows.size == before + item and every at in 0..lows.size {
        identical(lows[at], narrowed(so_far[at] & bits.below(@low_bits)))
      }

      low = @items.load_le64(start + item * item_bytes(@low_bits)) & bits.below(@low_bits)
      proof @item_is_loaded(share, piece.number, item)
      lows.push(narrowed(low))
    }
  }

  lows
}

// Returns the byte where a share's items for a bucket start, and how many there are.
inline fn Buckets.place(self, share: Size, number: Size) -> (Size, Size) {
  starts = @starts.chunk(share, (1 << @bucket_bits) + 1)
  (
    share * @share_bytes + starts[number] * item_bytes(@low_bits),
    Int(starts[number + 1]) - starts[number],
  )
}

// Returns a few fingerprints in order, with how often each turned up. It needs no buckets.
pub fn entries_from(take fingerprints: List<u64>) -> List<Entry> {
  claim are_tallied(result, old fingerprints) and result.size <= (old fingerprints).size

  numbers.sort_u64s(edit fingerprints)
  tallied(fingerprints.size, at => fingerprints[at], proof_only(fingerprints))
}

// Counts the repeats among fingerprints that are in order. Whether the next is a repeat can't be
// predicted, so each one writes its entry, and the last to do so leaves the right count.
inline fn tallied(
  size: Size,
  fingerprint_at: fn(Size) -> u64,
  sorted: ProofOnly<List<u64>>,
) -> List<Entry> {
  spec are_sorted = sorted.size == size
    and (every at in 0..size { fingerprint_at(at) == sorted[at] })
    and every at in 1..size { sorted[at - 1] <= sorted[at] }
  claim result.size <= size and if are_sorted { are_tallied(result, sorted) }

  if size == 0 { return [] }

  var entries = List.filled(size, Entry { fingerprint: fingerprint_at(0), count: 1 })
  var last = 0, count = 1
  for at in 1..size {
    invariant entries.size == size and 0 <= last < at and entries[last].count == count
    invariant if are_sorted {
      entries[last].fingerprint == sorted[at - 1] and are_tallied(entries[..last + 1], sorted[..at])
    }

    spec before = entries[..last + 1]
    is_repeat = fingerprint_at(at) == fingerprint_at(at - 1)
    last += Int(not is_repeat)
    count = (count & -Int(is_repeat)) + 1
    entries[last] = Entry { fingerprint: fingerprint_at(at), count }
    proof if are_sorted { one_more_is_tallied(entries[..last + 1], before, sorted, at) }
  }

  entries.truncate(last + 1)
  entries
}
