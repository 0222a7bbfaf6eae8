// XXH64 of each overlapping window of some bytes, with a window in each lane of a vector.
//
// This is only for windows of under 32 bytes. XXH64 folds those into the hash as words of 8 bytes,
// then one of 4, and then single bytes. Each of those steps is done here for all the windows in
// turn. A word or a byte is scrambled before it's folded in, and the windows share that work.

pub type ShortLength = Int where 1 <= it < 32

pub const most_windows = 128

// Room for the bytes of that many windows, and for the lanes past them in the last vector.
const room = most_windows + 48

const prime_1: u64 = 0x9e37_79b1_85eb_ca87
const prime_2: u64 = 0xc2b2_ae3d_27d4_eb4f
const prime_3: u64 = 0x1656_67b1_9e37_79f9
const prime_4: u64 = 0x85eb_ca77_c2b2_ae63
const prime_5: u64 = 0x27d4_eb2f_1656_67c5

// Working space, which is worth keeping from one call to the next.
pub type Windows {
  bytes: [u8; room + 8] = [0; room + 8],
  words: [u64; room] = [0; room],
  scrambled: [u64; room] = [0; room],
  hashes: [u64; most_windows] = [0; most_windows],
}

pub inline fn Windows.new() -> Windows { Windows {} }

// Adds each window's hash to a list, shifted right by `dropped_bits`.
pub inline fn Windows.hash(
  edit self,
  bytes: [u8],
  length: ShortLength,
  seed: u64,
  dropped_bits: Int,
  edit out: List<u64>,
) {
  require length <= bytes.size < length + most_windows, 0 <= dropped_bits < 64

  count = bytes.size - length + 1
  @bytes[..bytes.size].copy_from(bytes)
  for at in 0..bytes.size { @words[at] = @bytes.load_le64(at) }
  @hashes.fill(seed +% prime_5 +% u64(length))

  combine(
    edit @scrambled,
    @words,
    bytes.size - 7,
    (_, word) => (word *% prime_2).rotate_left(31) *% prime_1,
  )
  for at in 0..length & 24 by 8 {
    combine(
      edit @hashes,
      @scrambled[at..],
      count,
      (hash, word) => (hash ^ word).rotate_left(27) *% prime_1 +% prime_4,
    )
  }

  if (length & 4) != 0 {
    combine(edit @hashes, @words[length & 24..], count, (hash, word) => {
      (hash ^ ((word & 0xffff_ffff) *% prime_1)).rotate_left(23) *% prime_2 +% prime_3
    })
  }

  combine(edit @scrambled, @words[length & 28..], count + 2, (_, word) => (word & 0xff) *% prime_5)
  for at in 0..length & 3 {
    combine(
      edit @hashes,
      @scrambled[at..],
      count,
      (hash, byte) => (hash ^ byte).rotate_left(11) *% prime_1,
    )
  }

  combine(edit @hashes, @words, count, (hash, _) => avalanche(hash) >> dropped_bits)
  out.extend(@hashes[..count])
}

inline fn avalanche(hash: u64) -> u64 {
  once = (hash ^ (hash >> 33)) *% prime_2
  twice = (once ^ (once >> 29)) *% prime_3
  twice ^ (twice >> 32)
}

// Replaces the first `count` items, and the rest of their last vector, with `step(item, other)`.
inline fn combine(edit items: [u64], others: [u64], count: Int, step: fn(u64, u64) -> u64) {
  for start in 0..count by 8 {
    edit own = items[start..start + 8]
    other = others[start..start + 8]
    var row = [u64(0); 8], other_row = [u64(0); 8]
    for k in 0..8 { row[k] = own[k] }
    for k in 0..8 { other_row[k] = other[k] }
    for k in 0..8 { row[k] = step(row[k], other_row[k]) }
    for k in 0..8 { own[k] = row[k] }
  }
}
