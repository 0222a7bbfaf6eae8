// XXH64 of each overlapping window of some bytes, with a window in each lane of a vector.
//
// This is only for windows of under 32 bytes. XXH64 folds those into the hash as words of 8 bytes,
// then one of 4, and then single bytes. Each of those steps is done here for all the windows in
// turn. A word or a byte is scrambled before it's folded in, and the windows share that work.
part proofs/hashing

import xxh

pub type ShortLength = Int where 1 <= it < 32

pub const most_windows = 128

// Room for the bytes of that many windows, and for the lanes past them in the last vector.
const room = most_windows + 48

const prime_1: u64 = 0x9e37_79b1_85eb_ca87
const prime_2: u64 = 0xc2b2_ae3d_27d4_eb4f
const prime_3: u64 = 0x1656_67b1_9e37_79f9
const prime_4: u64 = 0x85eb_ca77_c2b2_ae63
const prime_5: u64 = 0x27d4_eb2f_1656_67c5

// Working space, which is worth keeping from one call to the next.
pub type Windows {
  bytes: [u8; room + 8] = [0; room + 8],
  words: [u64; room] = [0; room],
  scrambled: [u64; room] = [0; room],
  hashes: [u64; most_windows] = [0; most_windows],
}

pub inline fn Windows.new() -> Windows { Windows {} }

// Adds each window's hash to a list, shifted right by `dropped_bits`.
pub inline fn Windows.hash(
  edit self,
  bytes: [u8],
  length: ShortLength,
  seed: u64,
  dropped_bits: Int,
  edit out: List<u64>,
) {
  require length <= bytes.size < length + most_windows, 0 <= dropped_bits < 64
  spec before = old out
  claim out.size == before.size + bytes.size - length + 1 and out[..before.size] == before
  claim every at in 0..bytes.size - length + 1 {
    out[before.size + at] == xxh.xxh64_spec(bytes[at..at + length], seed) >> dropped_bits
  }

  count = bytes.size - length + 1
  @bytes[..bytes.size].copy_from(bytes)
  for at in 0..bytes.size {
    invariant every done in 0..at { is_word(@words[done], bytes, done) }

    @words[at] = @bytes.load_le64(at)
  }

  @hashes.fill(seed +% prime_5 +% u64(length))
  combine(edit @scrambled, @words, bytes.size - 7, (_, word) => scrambled_word(word))
  for word in 0..length >> 3 {
    invariant every at in 0..count {
      @hashes[at] == after_words(bytes, at, word, first_state(seed, length))
    }

    combine(edit @hashes, @scrambled[8 * word..], count, with_word)
  }

  prove length & 24 == length / 8 * 8
    and length & 28 == length / 4 * 4
    and (length & 4 != 0) == (length % 8 >= 4) by bits
  if (length & 4) != 0 {
    combine(
      edit @hashes,
      @words[length & 24..],
      count,
      (hash, word) => with_half(hash, word & 0xffff_ffff),
    )
  }

  combine(
    edit @scrambled,
    @words[length & 28..],
    count + 2,
    (_, word) => scrambled_byte(word & 0xff),
  )
  prove every at in 0..count + length % 4 - 1 {
    @scrambled[at] == scrambled_byte(byte_at(bytes, length / 4 * 4 + at))
  }

  for byte in 0..length & 3 {
    invariant every at in 0..count {
      @hashes[at]
        == after_bytes(bytes, at + length / 4 * 4, byte, before_bytes(bytes, at, length, seed))
    }

    combine(edit @hashes, @scrambled[byte..], count, with_byte)
  }

  combine(edit @hashes, @words, count, (hash, _) => avalanche(hash) >> dropped_bits)
  prove every at in 0..count {
    @hashes[at] == xxh.xxh64_spec(bytes[at..at + length], seed) >> dropped_bits
  } by {
    short_hash_is_xxh64(bytes, at, length, seed)
  }

  out.extend(@hashes[..count])
}

inline fn scrambled_word(word: u64) -> u64 { (word *% prime_2).rotate_left(31) *% prime_1 }

inline fn with_word(hash: u64, scrambled: u64) -> u64 {
  (hash ^ scrambled).rotate_left(27) *% prime_1 +% prime_4
}

inline fn with_half(hash: u64, half: u64) -> u64 {
  (hash ^ (half *% prime_1)).rotate_left(23) *% prime_2 +% prime_3
}

inline fn scrambled_byte(byte: u64) -> u64 { byte *% prime_5 }

inline fn with_byte(hash: u64, scrambled: u64) -> u64 {
  (hash ^ scrambled).rotate_left(11) *% prime_1
}

inline fn avalanche(hash: u64) -> u64 {
  once = (hash ^ (hash >> 33)) *% prime_2
  twice = (once ^ (once >> 29)) *% prime_3
  twice ^ (twice >> 32)
}

// Replaces the first `count` items, and the rest of their last vector, with `step(item, other)`.
inline fn combine(edit items: [u64], others: [u64], count: Int, step: fn(u64, u64) -> u64) {
  claim every at in 0..count {
    at < items.size and at < others.size and items[at] == step((old items)[at], others[at])
  }

  for vector in 0..(count + 7) >> 3 {
    start = 8 * vector
    edit own = items[start..start + 8]
    other = others[start..start + 8]
    var row = [u64(0); 8], other_row = [u64(0); 8]
    for k in 0..8 { row[k] = own[k] }
    for k in 0..8 { other_row[k] = other[k] }
    for k in 0..8 { row[k] = step(row[k], other_row[k]) }
    for k in 0..8 { own[k] = row[k] }
  }
}
