// XXH64 of under 32 bytes, in the steps that `Windows.hash` takes.
part of windows

spec fn byte_at(bytes: [u8], at: Int) -> u64 { u64(bytes.get(at) else 0) }

spec fn half_at(bytes: [u8], at: Int) -> u64 {
  byte_at(bytes, at)
    | (byte_at(bytes, at + 1) << 8)
    | (byte_at(bytes, at + 2) << 16)
    | (byte_at(bytes, at + 3) << 24)
}

spec fn word_at(bytes: [u8], at: Int) -> u64 { half_at(bytes, at) | (half_at(bytes, at + 4) << 32) }

spec fn after_words(bytes: [u8], start: Int, words: Int, hash: u64) -> u64 {
  if words <= 0 { return hash }
  with_word(
    after_words(bytes, start, words - 1, hash),
    scrambled_word(word_at(bytes, start + 8 * (words - 1))),
  )
}

spec fn after_bytes(bytes: [u8], start: Int, count: Int, hash: u64) -> u64 {
  if count <= 0 { return hash }
  with_byte(
    after_bytes(bytes, start, count - 1, hash),
    scrambled_byte(byte_at(bytes, start + count - 1)),
  )
}

spec fn before_bytes(bytes: [u8], start: Int, length: Int, seed: u64) -> u64 {
  require 0 <= length < 32

  hash = after_words(bytes, start, length / 8, first_state(seed, length))
  if length % 8 >= 4 { with_half(hash, half_at(bytes, start + length / 8 * 8)) } else { hash }
}

spec fn short_hash(bytes: [u8], start: Int, length: Int, seed: u64) -> u64 {
  require 0 <= length < 32

  avalanche(
    after_bytes(bytes, start + length / 4 * 4, length % 4, before_bytes(bytes, start, length, seed))
  )
}

// The library doesn't let a proof name the states that its hash goes through. But any of them is
// the first state for the bytes that are left, with another seed.
spec fn first_state(seed: u64, length: Int) -> u64 {
  require 0 <= length < 32

  seed +% prime_5 +% u64(length)
}

proof fn half_a_word_comes_next(bytes: [u8], seed: u64, next: u64) {
  require 4 <= bytes.size < 8
  require first_state(next, bytes.size - 4)
    == with_half(first_state(seed, bytes.size), half_at(bytes, 0))
  claim xxh.xxh64(bytes, seed) == xxh.xxh64(bytes[4..], next)
}

proof fn single_bytes_come_last(bytes: [u8], seed: u64) {
  require bytes.size < 4

  spec first = first_state(seed, bytes.size)
  claim xxh.xxh64(bytes, seed) == avalanche(after_bytes(bytes, 0, bytes.size, first))

  unfold xxh.xxh64
  prove if bytes.size == 0 {
    xxh.xxh64(bytes, seed) == avalanche(after_bytes(bytes, 0, 0, first))
  }

  prove if bytes.size == 1 {
    xxh.xxh64(bytes, seed) == avalanche(after_bytes(bytes, 0, 1, first))
  }

  prove if bytes.size == 2 {
    xxh.xxh64(bytes, seed) == avalanche(after_bytes(bytes, 0, 2, first))
  }

  prove if bytes.size == 3 {
    xxh.xxh64(bytes, seed) == avalanche(after_bytes(bytes, 0, 3, first))
  }
}

// Whether `next` is the seed for what's left after the first word.
spec fn follows_a_word(next: u64, bytes: [u8], seed: u64) -> Bool {
  8 <= bytes.size < 32
    and first_state(next, bytes.size - 8)
      == with_word(first_state(seed, bytes.size), scrambled_word(bytes.load_le64(0)))
}

// The prover has to follow the library's loops, so it's given a few lengths at a time.
proof fn first_of_one_word(bytes: [u8], seed: u64, next: u64) {
  require follows_a_word(next, bytes, seed), 8 <= bytes.size < 12
  claim xxh.xxh64(bytes, seed) == xxh.xxh64(bytes[8..], next)

  unfold xxh.xxh64
}

proof fn first_of_a_word_and_a_half(bytes: [u8], seed: u64, next: u64) {
  require follows_a_word(next, bytes, seed), 12 <= bytes.size < 16
  claim xxh.xxh64(bytes, seed) == xxh.xxh64(bytes[8..], next)

  unfold xxh.xxh64
}

proof fn first_of_two_words(bytes: [u8], seed: u64, next: u64) {
  require follows_a_word(next, bytes, seed), 16 <= bytes.size < 24
  claim xxh.xxh64(bytes, seed) == xxh.xxh64(bytes[8..], next)

  unfold xxh.xxh64
}

proof fn first_of_three_words(bytes: [u8], seed: u64, next: u64) {
  require follows_a_word(next, bytes, seed), 24 <= bytes.size < 32
  claim xxh.xxh64(bytes, seed) == xxh.xxh64(bytes[8..], next)

  unfold xxh.xxh64
}

proof fn a_word_comes_first(bytes: [u8], seed: u64, next: u64) {
  require follows_a_word(next, bytes, seed)
  claim xxh.xxh64(bytes, seed) == xxh.xxh64(bytes[8..], next)

  if bytes.size < 12 {
    first_of_one_word(bytes, seed, next)
  } else if bytes.size < 16 {
    first_of_a_word_and_a_half(bytes, seed, next)
  } else if bytes.size < 24 {
    first_of_two_words(bytes, seed, next)
  } else {
    first_of_three_words(bytes, seed, next)
  }
}

// Returns the seed that makes the hash of this many bytes start from a state.
spec fn seed_for(state: u64, length: Int) -> u64 {
  opaque

  require 0 <= length < 32
  claim first_state(result, length) == state

  state -% u64(length) -% prime_5
}

proof fn loads_are_words(copied: [u8], bytes: [u8], at: Int, own_at: Int) {
  require 0 <= at <= copied.size - 8, own_at >= 0
  require every k in 0..8 {
    own_at + k >= bytes.size or copied[at + k] == bytes[own_at + k]
  }

  claim is_word(copied.load_le64(at), bytes, own_at)
}

// Whether a word has the bytes from a position on, as far as there are any.
spec fn is_word(word: u64, bytes: [u8], at: Int) -> Bool {
  (at + 8 > bytes.size or word == word_at(bytes, at))
    and (at + 4 > bytes.size or word & 0xffff_ffff == half_at(bytes, at))
    and (at >= bytes.size or word & 0xff == byte_at(bytes, at))
}

proof fn words_come_first(bytes: [u8], start: Int, length: Int, seed: u64, words: Int) {
  require 0 <= 8 * words <= length < 32, 0 <= start <= bytes.size - length

  spec state = after_words(bytes, start, words, first_state(seed, length))
  claim xxh.xxh64(bytes[start..start + length], seed)
    == xxh.xxh64(bytes[start + 8 * words..start + length], seed_for(state, length - 8 * words))

  if words > 0 {
    spec rest = bytes[start + 8 * words - 8..start + length]
    words_come_first(bytes, start, length, seed, words - 1)
    loads_are_words(rest, bytes, 0, start + 8 * words - 8)
    a_word_comes_first(
      rest,
      seed_for(after_words(bytes, start, words - 1, first_state(seed, length)), rest.size),
      seed_for(state, length - 8 * words),
    )
  }
}

proof fn short_hash_is_xxh64(bytes: [u8], start: Int, length: Int, seed: u64) {
  require 0 <= length < 32, 0 <= start <= bytes.size - length
  claim short_hash(bytes, start, length, seed) == xxh.xxh64_spec(bytes[start..start + length], seed)

  spec rest = bytes[start + length / 8 * 8..start + length]
  spec last = bytes[start + length / 4 * 4..start + length]
  spec state = before_bytes(bytes, start, length, seed)
  words_come_first(bytes, start, length, seed, length / 8)
  if length % 8 >= 4 {
    prove half_at(rest, 0) == half_at(bytes, start + length / 8 * 8) and rest[4..] == last
    half_a_word_comes_next(
      rest,
      seed_for(after_words(bytes, start, length / 8, first_state(seed, length)), rest.size),
      seed_for(state, last.size),
    )
  }

  single_bytes_come_last(last, seed_for(state, last.size))
  prove every count in 0..last.size + 1 {
    after_bytes(last, 0, count, state) == after_bytes(bytes, start + length / 4 * 4, count, state)
  }
}
