// Sorts the fingerprints of millions of fragments, on all cores.
//
// Each share of the fragments is hashed, and dealt into buckets by its fingerprints' leading bits.
// A bucket is then small enough to be gathered from all the shares and sorted in a core's cache.
import parallel
import sorted/numbers
import ../table/bits
import ../table/runs { BucketBits, Entry }
import ../table/shape { Planes, unrolled }
import ./fragments { Fragments, Hasher }

// How many of a fingerprint's bits its bucket doesn't tell.
type LowBits = Int where 0 < it < 64

// Each share has a chunk of `items`, with its fingerprints in order of bucket and only the bytes
// that hold their low bits. Its chunk of `starts` says where each bucket starts there, and where
// the last ends. These are two large lists, and not two for each share, so that their memory goes
// back to the system when they're dropped.
pub type Buckets {
  bucket_bits: BucketBits,
  low_bits: LowBits,
  shares: Size,
  share_bytes: Size,
  items: List<u8>,
  starts: List<u32>,
}

pub fn Buckets.new(fragments: Fragments, hasher: Hasher, bucket_bits: BucketBits) -> Buckets {
  require 0 < bucket_bits < hasher.bits

  low_bits = hasher.bits - bucket_bits
  share_size = (fragments.size / 16).clamp(1 << 10, 1 << 16)
  shares = fragments.shares(share_size)

  // The spare bytes let each item be read as a whole word.
  share_bytes = share_size * item_bytes(low_bits) + 7
  share_starts = (1 << bucket_bits) + 1
  var items = List.filled(shares.size * share_bytes, u8(0))
  var starts = List.filled(shares.size * share_starts, u32(0))
  parallel.each_index(shares.size, n => {
    deal(
      shares[n].fingerprints(hasher),
      low_bits,
      edit items.chunk(n, share_bytes),
      edit starts.chunk(n, share_starts),
    )
  })

  Buckets { bucket_bits, low_bits, shares: shares.size, share_bytes, items, starts }
}

inline fn item_bytes(low_bits: LowBits) -> Planes { (low_bits + 7) >> 3 }

simd fn deal(fingerprints: [u64], low_bits: LowBits, edit items: [u8], edit starts: [u32]) {
  for fingerprint in fingerprints { starts[Int(fingerprint >> low_bits)] += 1 }
  for bucket in 1..starts.size { starts[bucket] += starts[bucket - 1] }
  unrolled(item_bytes(low_bits), size => {
    for fingerprint in fingerprints {
      edit start = starts[Int(fingerprint >> low_bits)]
      start -= 1
      edit item = items.chunk(Int(start), size)
      for at in 0..size { item[at] = u8((fingerprint >> (8 * at)) & 0xff) }
    }
  })
}

// Returns a bucket's fingerprints in order, with how often each turned up.
pub simd fn Buckets.entries(self, number: Size) -> List<Entry> {
  high = u64(number) << @low_bits

  // Narrower numbers sort faster.
  if @low_bits <= 32 {
    var lows = @gathered(number, low => u32(low))
    numbers.sort_u32s(edit lows)
    tallied(lows.size, at => high | lows[at])
  } else {
    var lows = @gathered(number, low => low)
    numbers.sort_u64s(edit lows)
    tallied(lows.size, at => high | lows[at])
  }
}

// Returns the low bits of a bucket's fingerprints.
inline fn Buckets.gathered<T>(self, number: Size, narrowed: fn(u64) -> T) -> List<T> {
  size = item_bytes(@low_bits)
  var total = 0
  for share in 0..@shares {
    (start, end) = @place(share, number)
    total += end - start
    for at in start..end by 64 { @items.prefetch(at) }
  }

  var lows = List<T>()
  lows.reserve_exact(total / size)
  for share in 0..@shares {
    (start, end) = @place(share, number)
    for at in start..end by size {
      lows.push(narrowed(@items.load_le64(at) & bits.below(@low_bits)))
    }
  }

  lows
}

// Returns where a share's items for a bucket start and end.
inline fn Buckets.place(self, share: Size, number: Size) -> (Size, Size) {
  starts = @starts.chunk(share, (1 << @bucket_bits) + 1)
  first = share * @share_bytes
  (
    first + starts[number] * item_bytes(@low_bits),
    first + starts[number + 1] * item_bytes(@low_bits),
  )
}

// Counts the repeats among fingerprints that are in order. Whether the next is a repeat can't be
// predicted, so each one writes its entry, and the last to do so leaves the right count.
inline fn tallied(size: Size, fingerprint_at: fn(Size) -> u64) -> List<Entry> {
  if size == 0 { return [] }

  var entries = List.filled(size, Entry { fingerprint: fingerprint_at(0), count: 1 })
  var last = 0, count = 1
  for at in 1..size {
    is_repeat = fingerprint_at(at) == fingerprint_at(at - 1)
    last += Int(not is_repeat)
    count = (count & -Int(is_repeat)) + 1
    entries[last] = Entry { fingerprint: fingerprint_at(at), count }
  }

  entries.truncate(last + 1)
  entries
}
