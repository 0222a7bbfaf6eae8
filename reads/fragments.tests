import random

type SmallLength = Int where 1 <= it <= 40
type ShareSize = Int where 1 <= it <= 100

// Returns each fragment's fingerprint, or none if it's unclear.
fn plain_fingerprints(reads: [[u8]], length: Length, hasher: Hasher) -> List<u64?> {
  var fingerprints = List<u64?>()
  for bases in reads {
    for at in 0..=bases.size - length {
      spelling = hasher.reading.standard_spelling(bases[at..at + length])
      fingerprints.push(spelling.map(own => xxh.xxh64(own, hasher.seed) >> (64 - hasher.bits)))
    }
  }

  fingerprints
}

fn Fragments.check(self, hasher: Hasher, expected: [u64?]) {
  (found, flags) = (@fingerprints(hasher), @are_clear(hasher.reading))
  expect @size == expected.size and found.size == @size and flags.size == @size
  expect List.filled_by(@size, at => if flags[at] { some(found[at]) } else { none }) == expected

  clear = expected.filter_map(own => own)
  expect @clear_fingerprints(hasher) == clear and @count_clear(hasher.reading, 7) == clear.size
}

fn check_shares(reads: [[u8]], length: Length, hasher: Hasher, sizes: (ShareSize, ShareSize)) {
  fragments = Fragments.new(reads, length)
  expected = plain_fingerprints(reads, length, hasher)
  fragments.check(hasher, expected)

  var done = 0
  for share in fragments.shares(sizes.0) {
    expect done % sizes.0 == 0
    for inner in share.shares(sizes.1) {
      inner.check(hasher, expected[done..done + inner.size])
      done += inner.size
    }
  }

  expect done == expected.size
}

test "shares, and shares of shares, have each fragment's fingerprint once and in order" (
  owned: List<List<u8>>,
  length: SmallLength,
  hasher: Hasher,
  sizes: (ShareSize, ShareSize),
) {
  check_shares(owned.map(bases => bases[..]), length, hasher, sizes)
}

// Generated bytes are seldom bases. These reads have anything from no Ns to nothing else.
test "shares of DNA have each clear fragment's fingerprint once and in order" (
  seed: u64,
  length: SmallLength,
  hasher: Hasher,
  sizes: (ShareSize, ShareSize),
) {
  var rng = random.new(seed)
  owned = List.filled_by(rng.below(6), _ => {
    (rarity, letters) = (1 << rng.below(9), ["ACGTacgt", "ATat"][rng.below(2)])
    List.filled_by(rng.below(4 << rng.below(7)), _ => {
      if rng.below(rarity) == 0 { u8('N') } else { letters[rng.below(letters.size)] }
    })
  })

  check_shares(owned.map(bases => bases[..]), length, hasher, sizes)
}

test "batches have each read once and in order, and as many as fit" (
  owned: List<List<u8>>,
  length: SmallLength,
  size: ShareSize,
) {
  reads = owned.map(bases => bases[..])
  var done = 0
  for batch in batches(reads, length, size) {
    expect batch.size > 0 and batch == reads[done..done + batch.size]
    with_next = reads[done..].first_items(batch.size + 1)
    expect with_next == batch or Fragments.new(with_next, length).size > size
    done += batch.size
  }

  expect done == reads.size
}

test "a read that's too short has no fragments" {
  reads = ["", "ACG", "ACGT", "AC", "ACGTA", "A"].map(bases => bases.bytes)
  expect [1, 4, 5, 6, Int.max_value()].map(length => Fragments.new(reads, length).size)
    == [15, 3, 1, 0, 0]
}

test "a long read's fingerprints are right on both sides of each limit" {
  (length, count) = (each(1, 31, 32, 33), each(11, 12, 128, 129, 139, 140, 300))
  var rng = random.new(count)
  reading = each(Reading.all)
  bytes = rng.bytes(length + count - 1)
  bases = if reading is :exact { bytes } else { bytes.map(byte => "ACGTacgt"[byte & 7]) }
  reads = [bases[..], bases[1..]]
  hasher = Hasher { seed: 7, bits: 34, reading }
  Fragments.new(reads, length).check(hasher, plain_fingerprints(reads, length, hasher))
}
