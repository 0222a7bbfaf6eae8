// Sorts the fingerprints of millions of fragments, on all cores.
//
// Each share of the fragments is hashed, and dealt into buckets by its fingerprints' leading bits.
// A bucket is then small enough to be gathered from all the shares and sorted in a core's cache.
import parallel
import sorted/numbers
import ../table/bits
import ../table/runs { BucketBits, Bucketed, Entry, Source }
import ../table/shape { Planes, unrolled }
import ./fragments { Fragments, Hasher }

// How many of a fingerprint's bits its bucket doesn't tell.
type LowBits = Int where 0 < it < 64

const most_in_a_share = 1 << 16

// Each share has a chunk of `items`, with its fingerprints in order of bucket and only the bytes
// that hold their low bits. Its chunk of `starts` says where each bucket starts there, and where
// the last ends. These are two large lists, and not two for each share, so that their memory goes
// back to the system when they're dropped.
pub type Buckets {
  bucket_bits: BucketBits,
  low_bits: LowBits,
  shares: Size,
  share_bytes: Size,
  items: List<u8>,
  starts: List<u32>,
}

pub fn Buckets.new(fragments: Fragments, hasher: Hasher, bucket_bits: BucketBits) -> Buckets {
  require 0 < bucket_bits < hasher.bits

  low_bits = hasher.bits - bucket_bits
  share_size = (fragments.size / 16).clamp(1 << 10, most_in_a_share)
  shares = fragments.shares(share_size)

  // The spare bytes let each item be read as a whole word.
  share_bytes = share_size * item_bytes(low_bits) + 7
  share_starts = (1 << bucket_bits) + 1
  var items = List.filled(shares.size * share_bytes, u8(0))
  var starts = List.filled(shares.size * share_starts, u32(0))
  parallel.each_index(shares.size, n => {
    deal(
      shares[n].fingerprints(hasher),
      low_bits,
      edit items.chunk(n, share_bytes),
      edit starts.chunk(n, share_starts),
    )
  })

  Buckets { bucket_bits, low_bits, shares: shares.size, share_bytes, items, starts }
}

inline fn item_bytes(low_bits: LowBits) -> Planes { (low_bits + 7) >> 3 }

simd fn deal(fingerprints: [u64], low_bits: LowBits, edit items: [u8], edit starts: [u32]) {
  for fingerprint in fingerprints { starts[Int(fingerprint >> low_bits)] += 1 }
  for bucket in 1..starts.size { starts[bucket] += starts[bucket - 1] }
  unrolled(item_bytes(low_bits), size => {
    for fingerprint in fingerprints {
      edit start = starts[Int(fingerprint >> low_bits)]
      start -= 1
      edit item = items.chunk(Int(start), size)
      for at in 0..size { item[at] = u8((fingerprint >> (8 * at)) & 0xff) }
    }
  })
}

pub Buckets is Bucketed {
  spec fn bucketed_counts(self) -> [Int] { [] }

  spec fn has_buckets(self, bucket_bits: Int, fingerprint_bits: Int) -> Bool { false }

  fn entries_of(self, _source: Source, number: Size) -> List<Entry> { @entries(number) }
}

// Returns a bucket's fingerprints in order, with how often each turned up.
//
// Sorting takes some 20 bytes an item, and all of a fragment's repeats are in one bucket. So a
// large bucket is sorted in pieces. They grow with the entries, so that summing them takes linear
// time.
pub fn Buckets.entries(self, number: Size, piece_size: Size = most_in_a_share) -> List<Entry> {
  var entries = List<Entry>(), first_share = 0
  while first_share < @shares {
    piece = @piece(number, first_share, max(piece_size, entries.size))
    entries = runs.summed(entries, @entries_in(piece))
    first_share = piece.end_share
  }

  entries
}

// The items that some shares in a row have for one bucket.
data Piece { number: Size, first_share: Size, end_share: Size, items: Size }

// Takes one share, and then as many more as keep the piece within a size. It starts loading their
// items into the cache.
fn Buckets.piece(self, number: Size, first_share: Size, most_items: Size) -> Piece {
  require first_share < @shares
  claim first_share < result.end_share <= @shares
  claim result.items <= most_items or result.end_share == first_share + 1

  size = item_bytes(@low_bits)
  var end_share = first_share, bytes = 0
  while end_share < @shares {
    (start, end) = @place(end_share, number)
    if end_share > first_share and bytes + (end - start) > most_items * size { break }
    for at in start..end by 64 { @items.prefetch(at) }
    bytes += end - start
    end_share += 1
  }

  Piece { number, first_share, end_share, items: bytes / size }
}

simd fn Buckets.entries_in(self, piece: Piece) -> List<Entry> {
  high = u64(piece.number) << @low_bits

  // Narrower numbers sort faster.
  if @low_bits <= 32 {
    var lows = @gathered(piece, low => u32(low))
    numbers.sort_u32s(edit lows)
    tallied(lows.size, at => high | lows[at])
  } else {
    var lows = @gathered(piece, low => low)
    numbers.sort_u64s(edit lows)
    tallied(lows.size, at => high | lows[at])
  }
}

// Returns the low bits of a piece's fingerprints.
inline fn Buckets.gathered<T>(self, piece: Piece, narrowed: fn(u64) -> T) -> List<T> {
  var lows = List<T>()
  lows.reserve_exact(piece.items)
  for share in piece.first_share..piece.end_share {
    (start, end) = @place(share, piece.number)
    for at in start..end by item_bytes(@low_bits) {
      lows.push(narrowed(@items.load_le64(at) & bits.below(@low_bits)))
    }
  }

  lows
}

// Returns where a share's items for a bucket start and end.
inline fn Buckets.place(self, share: Size, number: Size) -> (Size, Size) {
  starts = @starts.chunk(share, (1 << @bucket_bits) + 1)
  first = share * @share_bytes
  (
    first + starts[number] * item_bytes(@low_bits),
    first + starts[number + 1] * item_bytes(@low_bits),
  )
}

// Counts the repeats among fingerprints that are in order. Whether the next is a repeat can't be
// predicted, so each one writes its entry, and the last to do so leaves the right count.
inline fn tallied(size: Size, fingerprint_at: fn(Size) -> u64) -> List<Entry> {
  if size == 0 { return [] }

  var entries = List.filled(size, Entry { fingerprint: fingerprint_at(0), count: 1 })
  var last = 0, count = 1
  for at in 1..size {
    is_repeat = fingerprint_at(at) == fingerprint_at(at - 1)
    last += Int(not is_repeat)
    count = (count & -Int(is_repeat)) + 1
    entries[last] = Entry { fingerprint: fingerprint_at(at), count }
  }

  entries.truncate(last + 1)
  entries
}
