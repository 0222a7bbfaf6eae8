// The overlapping fragments of some reads, and their fingerprints.
part proofs/sharing

import parallel
import xxh
import ./spelling { Reading, Strands }
import ./windows { Windows, most_windows }

pub type Length = Int where it >= 1

// What a filter makes of a fragment: the leading bits of its standard spelling's XXH64 hash. An
// unclear fragment is hashed as it is.
pub data Hasher { seed: u64, bits: Int where 1 <= it <= 64, reading: Reading = :exact }

pub inline fn Hasher.fingerprint(self, fragment: [u8]) -> u64 {
  claim result == @of(fragment)

  if @reading is :exact { @hash(fragment) } else { @hash_spelling(fragment) }
}

inline fn Hasher.hash(self, bytes: [u8]) -> u64 {
  claim result == @of_bytes(bytes)

  xxh.xxh64(bytes, @seed) >> (64 - @bits)
}

fn Hasher.hash_spelling(self, fragment: [u8]) -> u64 {
  claim result == @of(fragment)

  if @reading.standard_spelling(fragment) is some(own) { @hash(own) } else { @hash(fragment) }
}

pub spec fn Hasher.of(self, fragment: [u8]) -> u64 { @of_bytes(@reading.spelled(fragment)) }

pub spec fn Hasher.of_bytes(self, bytes: [u8]) -> u64 {
  opaque

  claim result < 1 << @bits

  xxh.xxh64_spec(bytes, @seed) >> (64 - @bits)
}

// The fingerprints of those fragments that are clear.
pub spec fn Hasher.of_clear(self, fragments: [[u8]]) -> [u64] {
  claim result.size == fragments.count(fragment => @reading.is_clear(fragment))
  claim every fingerprint in result { fingerprint < 1 << @bits }

  last = fragments.last() else return []
  before = @of_clear(fragments[..fragments.size - 1])
  if @reading.is_clear(last) { before + [@of(last)] } else { before }
}

// Each overlapping fragment of a read.
pub spec fn of_read(bases: [u8], length: Length) -> [[u8]] {
  range_list(0, max(bases.size - length + 1, 0)).map(at => bases[at..at + length])
}

pub spec fn of_reads(reads: [[u8]], length: Length) -> [[u8]] {
  claim result.size == fragments_in_all(reads, length)

  if reads.size == 0 { [] } else { of_read(reads[0], length) + of_reads(reads[1..], length) }
}

spec fn fragments_in_all(reads: [[u8]], length: Length) -> Int {
  reads.sum(bases => max(bases.size - length + 1, 0))
}

// `size` fragments in a row. The first starts `at` bases into the first read, and each of the
// others one base further on, or at the start of the next read that's long enough.
pub type Fragments { reads: [[u8]], length: Length, at: Size, pub readonly size: Size }
  claim @at + @size <= fragments_in_all(@reads, @length)
  claim @at == 0 or (@reads.size > 0 and @at <= @reads[0].size - @length)

pub spec fn Fragments.listed(self) -> [[u8]] {
  claim result.size == @size

  of_reads(@reads, @length)[@at..@at + @size]
}

pub spec fn Fragments.hashed(self, hasher: Hasher) -> [u64] {
  claim result.size <= @size and every fingerprint in result { fingerprint < 1 << hasher.bits }

  hasher.of_clear(@listed())
}

pub fn Fragments.new(reads: [[u8]], length: Length) -> Fragments {
  claim result.listed() == of_reads(reads, length)
  claim result.size == reads.sum(bases => max(bases.size - length + 1, 0))

  Fragments { reads, length, at: 0, size: reads.sum(bases => fragments_in(bases, length)) }
}

pub inline fn fragments_in(bases: [u8], length: Length) -> Size { max(bases.size - length + 1, 0) }

pub spec fn joined(batches: [[[u8]]]) -> [[u8]] {
  last = batches.last() else return []
  joined(batches[..batches.size - 1]) + last
}

// Splits reads into batches of up to `size` fragments. A read with more is a batch by itself.
pub fn batches(reads: [[u8]], length: Length, size: Size) -> List<[[u8]]> {
  claim joined(result) == reads
  claim every batch in result { batch.size == 1 or fragments_in_all(batch, length) <= size }

  var found = List<[[u8]]>(), first = 0
  while first < reads.size {
    // The batches so far are just the reads before `first`.
    invariant 0 <= first <= reads.size and joined(found) == reads[..first]

    var end = first + 1, held = fragments_in(reads[first], length)
    while end < reads.size and held + fragments_in(reads[end], length) <= size {
      held += fragments_in(reads[end], length)
      end += 1
    }

    found.push(reads[first..end])
    first = end
  }

  found
}

// Where a share starts, if `total` fragments are split into shares of this size.
pub spec fn share_start(number: Int, size: Int, total: Int) -> Int {
  max(min(number * size, total), 0)
}

pub spec fn Fragments.is_share(self, all: Fragments, number: Int, size: Int) -> Bool {
  start = share_start(number, size, all.size)
  end = share_start(number + 1, size, all.size)
  start < end and @listed() == all.listed()[start..end]
}

// How many clear fragments are in the shares before this one.
pub spec fn Fragments.clear_before(self, reading: Reading, number: Int, size: Int) -> Int {
  @listed()[..share_start(number, size, @size)].count(fragment => reading.is_clear(fragment))
}

// Splits the fragments into shares of this size, and a last one with the rest.
pub fn Fragments.shares(self, size: Size) -> List<Fragments> {
  require size > 0
  claim result.size * size >= @size
    and every number, share in result { share.is_share(self, number, size) }

  var shares = List<Fragments>(), first_read = 0, at = @at
  while shares.size * size < @size {
    invariant fragments_in_all(@reads[..first_read], @length) + at == @at + shares.size * size

    start = shares.size * size
    while at >= fragments_in(@reads[first_read], @length) {
      invariant at >= 0
        and 0 <= first_read <= @reads.size
        and fragments_in_all(@reads[..first_read], @length) + at == @at + start

      at -= fragments_in(@reads[first_read], @length)
      first_read += 1
    }

    share = Fragments {
      reads: @reads[first_read..],
      length: @length,
      at,
      size: min(size, @size - start),
    }

    prove share.listed() == @listed()[start..start + share.size] by {
      reads_split(@reads, @length, first_read)
    }

    shares.push(share)
    at += size
  }

  shares
}

// With fewer fragments than this, a read is quicker to hash one fragment at a time.
const fewest_windows = 12

// Whether each clear fragment has its fingerprint, and each unclear one has some number that's as
// short.
pub spec fn Hasher.has_hashed(self, fingerprints: [u64], fragments: [[u8]]) -> Bool {
  fingerprints.size == fragments.size and every at, fragment in fragments {
    fingerprints[at] < 1 << @bits
      and if @reading.is_clear(fragment) { fingerprints[at] == @of(fragment) }
  }
}

// Returns a number for each fragment. An unclear one's means nothing.
pub simd fn Fragments.fingerprints(self, hasher: Hasher) -> List<u64> {
  claim hasher.has_hashed(result, @listed())

  var fingerprints = List<u64>(), first = @at, space = Windows.new(), strands = Strands.new()
  fingerprints.reserve_exact(@size)
  for number, bases in @reads {
    // The next fragment starts `first` bases into this read.
    invariant @has_reached(number, first, fingerprints.size)
    invariant hasher.has_hashed(fingerprints, @listed()[..fingerprints.size])

    count = min(fragments_in(bases, @length) - first, @size - fingerprints.size)
    proof @next_are_in_read(number, first, fingerprints.size)
    if count > 0 {
      spanned = bases[first..first + count + @length - 1]
      if hasher.reading is :exact {
        hasher.hash_each(spanned, @length, edit space, edit fingerprints)
      } else {
        hasher.hash_spellings(spanned, @length, edit space, edit strands, edit fingerprints)
      }
    }

    if fingerprints.size == @size { break }
    first = 0
  }

  fingerprints
}

// Adds the hash of each of a read's fragments, just as it's spelled there.
inline fn Hasher.hash_each(
  self,
  bases: [u8],
  length: Length,
  edit space: Windows,
  edit out: List<u64>,
) {
  spec own = range_list(0, fragments_in(bases, length)).map(at => @of_bytes(bases[at..at + length]))
  claim out == old out + own

  end = fragments_in(bases, length)
  var first = 0
  while length < 32 and end - first >= fewest_windows {
    invariant 0 <= first <= end and out == old out + own[..first]

    spec shorter = out
    count = min(end - first, most_windows)
    space.hash(bases[first..first + count + length - 1], length, @seed, 64 - @bits, edit out)
    proof @windows_are_fragments(out, shorter, bases, length, first, count)
    first += count
  }

  for at in first..end {
    invariant out == old out + own[..at]

    out.push(@hash(bases[at..at + length]))
  }
}

// Adds the hash of each fragment's standard spelling, and some number for each that has none.
simd fn Hasher.hash_spellings(
  self,
  bases: [u8],
  length: Length,
  edit space: Windows,
  edit strands: Strands,
  edit out: List<u64>,
) {
  spec before = old out
  proved require @reading is not :exact
  claim before.is_prefix_of(out) and @has_hashed(out[before.size..], of_read(bases, length))

  strands.load(bases, @reading)
  (start, count) = (out.size, fragments_in(bases, length))
  if @reading is :one_strand {
    @hash_each(strands.own, length, edit space, edit out)
  } else if length < 32 and count >= fewest_windows {
    // Side by side, it's quickest to hash both strands and then choose.
    @hash_each(strands.own, length, edit space, edit out)
    @hash_each(strands.other, length, edit space, edit out)
    choose(strands, length, edit out[start..start + count], out[start + count..])
    out.truncate(start + count)
  } else {
    for at in 0..count {
      invariant every done in 0..at {
        out[start + done] == @of_bytes(strands.spelled(@reading, done, length))
      }

      (own, other) = (strands.own[at..at + length], strands.facing(at, length))
      out.push(@hash(if strands.is_other_first(at, length) { other } else { own }))
    }
  }

  prove every at in 0..count {
    if @reading.is_clear(bases[at..at + length]) { out[start + at] == @of(bases[at..at + length]) }
  } by {
    strands.spell_it(bases, @reading, at, length)
  }
}

// Keeps the hash of whichever strand comes first. The other strand's are in the opposite order.
fn choose(strands: Strands, length: Length, edit own: [u64], other: [u64]) {
  proved require own.size == other.size == fragments_in(strands.own, length),
    strands.other.size == strands.own.size
  spec before = old own
  claim every at in 0..own.size {
    own[at] == if strands.turns(at, length) { other[other.size - 1 - at] } else { before[at] }
  }

  for at in 0..own.size {
    (kept, facing) = (own[at], other[other.size - 1 - at])
    own[at] = if strands.is_other_first(at, length) { facing } else { kept }
  }
}

// Returns whether each fragment is clear.
pub simd fn Fragments.are_clear(self, reading: Reading) -> List<Bool> {
  claim result == @listed().map(fragment => reading.is_clear(fragment))

  var flags = List.filled(@size, true), done = 0, first = @at
  for number, bases in @reads {
    invariant every at in 0..@size { flags[at] == (at >= done or reading.is_clear(@listed()[at])) }

    count = min(fragments_in(bases, @length) - first, @size - done)
    proof @next_are_in_read(number, first, done)
    if count > 0 {
      spanned = bases[first..first + count + @length - 1]
      mark_unclear(reading, spanned, @length, edit flags[done..done + count])
      done += count
    }

    if done == @size { break }
    first = 0
  }

  flags
}

// Clears the flag of each of a read's fragments that has an unclear byte.
inline fn mark_unclear(reading: Reading, bases: [u8], length: Length, edit flags: [Bool]) {
  proved require flags.size == fragments_in(bases, length), every flag in flags { flag }
  claim every at, flag in flags { flag == reading.is_clear(bases[at..at + length]) }

  if reading.accepts(bases) { return }
  var first = 0
  while first < flags.size {
    invariant first >= 0 and every at, flag in flags {
      flag == (at >= first or reading.is_clear(bases[at..at + length]))
    }

    unclear = reading.clear_until(bases, first)
    if unclear == bases.size { return }
    flags[max(first, unclear - length + 1)..min(unclear + 1, flags.size)].fill(false)
    first = unclear + 1
  }
}

// Returns the fingerprints of just the clear fragments.
pub fn Fragments.clear_fingerprints(self, hasher: Hasher) -> List<u64> {
  claim result == @hashed(hasher)

  var fingerprints = @fingerprints(hasher), kept = 0
  proof hasher.none_is_left_out(@listed())
  if hasher.reading is :exact { return fingerprints }
  spec all = fingerprints
  for at, is_clear in @are_clear(hasher.reading) {
    invariant 0 <= kept <= at and fingerprints.size == all.size and fingerprints[at..] == all[at..]
    invariant fingerprints[..kept] == hasher.of_clear(@listed()[..at])

    fingerprints[kept] = fingerprints[at]
    kept += Int(is_clear)
  }

  fingerprints.truncate(kept)
  fingerprints
}

// Counts the clear fragments on all cores, in shares of this size.
pub fn Fragments.count_clear(self, reading: Reading, share_size: Size) -> Size {
  require share_size > 0
  claim result == @listed().count(fragment => reading.is_clear(fragment))

  if reading is :exact { return @size }
  shares = @shares(share_size)
  counts = parallel.map(shares, share => share.are_clear(reading).count(flag => flag))
  var clear = 0
  for number, count in counts {
    invariant clear == @clear_before(reading, number, share_size)

    proof @share_comes_next(shares[number], reading, number, share_size)
    clear += count
  }

  clear
}
