// The overlapping fragments of some reads, and their fingerprints.
import xxh
import ./windows { Windows, most_windows }

pub type Length = Int where it >= 1

// What a filter makes of a fragment: the leading bits of its XXH64 hash.
pub data Hasher { seed: u64, bits: Int where 1 <= it <= 64 }

pub inline fn Hasher.fingerprint(self, fragment: [u8]) -> u64 {
  xxh.xxh64(fragment, @seed) >> (64 - @bits)
}

// `size` fragments in a row. The first starts `at` bases into the first read, and each of the
// others one base further on, or at the start of the next read that's long enough.
pub type Fragments { reads: [[u8]], length: Length, at: Size, pub readonly size: Size }

pub fn Fragments.new(reads: [[u8]], length: Length) -> Fragments {
  Fragments { reads, length, at: 0, size: reads.sum(bases => fragments_in(bases, length)) }
}

pub inline fn fragments_in(bases: [u8], length: Length) -> Size { max(bases.size - length + 1, 0) }

// Splits the fragments into shares of this size, and a last one with the rest.
pub fn Fragments.shares(self, size: Size) -> List<Fragments> {
  require size > 0

  var shares = List<Fragments>(), first_read = 0, at = @at
  for start in 0..@size by size {
    while at >= fragments_in(@reads[first_read], @length) {
      at -= fragments_in(@reads[first_read], @length)
      first_read += 1
    }

    shares.push(Fragments {
      reads: @reads[first_read..],
      length: @length,
      at,
      size: min(size, @size - start),
    })

    at += size
  }

  shares
}

// With fewer fragments than this, a read is quicker to hash one fragment at a time.
const fewest_windows = 12

pub simd fn Fragments.fingerprints(self, hasher: Hasher) -> List<u64> {
  var fingerprints = List<u64>(), first = @at, space = Windows.new()
  fingerprints.reserve_exact(@size)
  for bases in @reads {
    end = min(fragments_in(bases, @length), first + @size - fingerprints.size)
    while @length < 32 and end - first >= fewest_windows {
      count = min(end - first, most_windows)
      spanned = bases[first..first + count + @length - 1]
      space.hash(spanned, @length, hasher.seed, 64 - hasher.bits, edit fingerprints)
      first += count
    }

    for at in first..end {
      fingerprints.push(hasher.fingerprint(bases[at..at + @length]))
    }

    if fingerprints.size == @size { break }
    first = 0
  }

  fingerprints
}
