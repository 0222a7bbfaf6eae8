// The overlapping fragments of some reads, and their fingerprints.
part proofs/sharing

import xxh
import ./windows { Windows, most_windows }

pub type Length = Int where it >= 1

// What a filter makes of a fragment: the leading bits of its XXH64 hash.
pub data Hasher { seed: u64, bits: Int where 1 <= it <= 64 }

pub inline fn Hasher.fingerprint(self, fragment: [u8]) -> u64 {
  claim result == @of(fragment)

  xxh.xxh64(fragment, @seed) >> (64 - @bits)
}

pub spec fn Hasher.of(self, fragment: [u8]) -> u64 {
  opaque

  claim result < 1 << @bits

  xxh.xxh64_spec(fragment, @seed) >> (64 - @bits)
}

// The fingerprint of each overlapping fragment of a read.
pub spec fn Hasher.of_read(self, bases: [u8], length: Length) -> [u64] {
  range_list(0, max(bases.size - length + 1, 0)).map(at => @of(bases[at..at + length]))
}

pub spec fn Hasher.of_reads(self, reads: [[u8]], length: Length) -> [u64] {
  claim result.size == fragments_in_all(reads, length)
  claim every fingerprint in result { fingerprint < 1 << @bits }

  if reads.size == 0 { [] } else { @of_read(reads[0], length) + @of_reads(reads[1..], length) }
}

spec fn fragments_in_all(reads: [[u8]], length: Length) -> Int {
  reads.sum(bases => max(bases.size - length + 1, 0))
}

// `size` fragments in a row. The first starts `at` bases into the first read, and each of the
// others one base further on, or at the start of the next read that's long enough.
pub type Fragments { reads: [[u8]], length: Length, at: Size, pub readonly size: Size }
  claim @at + @size <= fragments_in_all(@reads, @length)
  claim @at == 0 or (@reads.size > 0 and @at <= @reads[0].size - @length)

pub spec fn Fragments.hashed(self, hasher: Hasher) -> [u64] {
  claim result.size == @size and every fingerprint in result { fingerprint < 1 << hasher.bits }

  hasher.of_reads(@reads, @length)[@at..@at + @size]
}

pub fn Fragments.new(reads: [[u8]], length: Length) -> Fragments {
  claim every hasher: Hasher { result.hashed(hasher) == hasher.of_reads(reads, length) }
  claim result.size == reads.sum(bases => max(bases.size - length + 1, 0))

  Fragments { reads, length, at: 0, size: reads.sum(bases => fragments_in(bases, length)) }
}

pub inline fn fragments_in(bases: [u8], length: Length) -> Size { max(bases.size - length + 1, 0) }

pub spec fn joined(batches: [[[u8]]]) -> [[u8]] {
  last = batches.last() else return []
  joined(batches[..batches.size - 1]) + last
}

// Splits reads into batches of up to `size` fragments. A read with more is a batch by itself.
pub fn batches(reads: [[u8]], length: Length, size: Size) -> List<[[u8]]> {
  claim joined(result) == reads
  claim every batch in result { batch.size == 1 or fragments_in_all(batch, length) <= size }

  var found = List<[[u8]]>(), first = 0
  while first < reads.size {
    // The batches so far are just the reads before `first`.
    invariant 0 <= first <= reads.size and joined(found) == reads[..first]

    var end = first + 1, held = fragments_in(reads[first], length)
    while end < reads.size and held + fragments_in(reads[end], length) <= size {
      held += fragments_in(reads[end], length)
      end += 1
    }

    found.push(reads[first..end])
    first = end
  }

  found
}

// Where a share starts, if `total` fragments are split into shares of this size.
pub spec fn share_start(number: Int, size: Int, total: Int) -> Int {
  max(min(number * size, total), 0)
}

pub spec fn Fragments.is_share(self, all: Fragments, number: Int, size: Int) -> Bool {
  start = share_start(number, size, all.size)
  end = share_start(number + 1, size, all.size)
  start < end
    and @size == end - start
    and every hasher: Hasher { @hashed(hasher) == all.hashed(hasher)[start..end] }
}

// Splits the fragments into shares of this size, and a last one with the rest.
pub fn Fragments.shares(self, size: Size) -> List<Fragments> {
  require size > 0
  claim result.size * size >= @size
    and every number, share in result { share.is_share(self, number, size) }

  var shares = List<Fragments>(), first_read = 0, at = @at
  while shares.size * size < @size {
    invariant fragments_in_all(@reads[..first_read], @length) + at == @at + shares.size * size

    start = shares.size * size
    while at >= fragments_in(@reads[first_read], @length) {
      invariant at >= 0
        and 0 <= first_read <= @reads.size
        and fragments_in_all(@reads[..first_read], @length) + at == @at + start

      at -= fragments_in(@reads[first_read], @length)
      first_read += 1
    }

    share = Fragments {
      reads: @reads[first_read..],
      length: @length,
      at,
      size: min(size, @size - start),
    }

    prove every hasher: Hasher {
      share.hashed(hasher) == @hashed(hasher)[start..start + share.size]
    } by {
      hasher.reads_split(@reads, @length, first_read)
    }

    shares.push(share)
    at += size
  }

  shares
}

// With fewer fragments than this, a read is quicker to hash one fragment at a time.
const fewest_windows = 12

pub simd fn Fragments.fingerprints(self, hasher: Hasher) -> List<u64> {
  claim result == @hashed(hasher)

  spec all = hasher.of_reads(@reads, @length)
  var fingerprints = List<u64>(), first = @at, space = Windows.new()
  fingerprints.reserve_exact(@size)
  for number, bases in @reads {
    invariant fingerprints.size <= @size and fingerprints == all[@at..@at + fingerprints.size]
    invariant fragments_in_all(@reads[..number], @length) + first == @at + fingerprints.size

    end = min(fragments_in(bases, @length), first + @size - fingerprints.size)
    spec own = hasher.of_read(bases, @length)
    spec (before, start) = (fingerprints, first)
    while @length < 32 and end - first >= fewest_windows {
      invariant start <= first <= end and fingerprints == before + own[start..first]

      count = min(end - first, most_windows)
      spanned = bases[first..first + count + @length - 1]
      spec shorter = fingerprints
      space.hash(spanned, @length, hasher.seed, 64 - hasher.bits, edit fingerprints)
      proof hasher.windows_are_fragments(fingerprints, shorter, bases, @length, first, count)
      first += count
    }

    for at in first..end {
      invariant fingerprints == before + own[start..at]

      fingerprints.push(hasher.fingerprint(bases[at..at + @length]))
    }

    proof hasher.read_is_within(@reads, @length, number)
    if fingerprints.size == @size { break }
    first = 0
  }

  fingerprints
}
