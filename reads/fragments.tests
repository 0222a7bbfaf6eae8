import random

type SmallLength = Int where 1 <= it <= 40
type ShareSize = Int where 1 <= it <= 100

fn plain_fingerprints(reads: [[u8]], length: Length, hasher: Hasher) -> List<u64> {
  var fingerprints = List<u64>()
  for bases in reads {
    for at in 0..=bases.size - length {
      fingerprints.push(xxh.xxh64(bases[at..at + length], hasher.seed) >> (64 - hasher.bits))
    }
  }

  fingerprints
}

test "shares, and shares of shares, have each fragment's fingerprint once and in order" (
  owned: List<List<u8>>,
  length: SmallLength,
  hasher: Hasher,
  sizes: (ShareSize, ShareSize),
) {
  reads = owned.map(bases => bases[..])
  fragments = Fragments.new(reads, length)
  expected = plain_fingerprints(reads, length, hasher)
  expect fragments.size == expected.size and fragments.fingerprints(hasher) == expected

  var found = List<u64>()
  for share in fragments.shares(sizes.0) {
    expect found.size % sizes.0 == 0
    for piece in share.shares(sizes.1) { found.append(piece.fingerprints(hasher)) }
  }

  expect found == expected
}

test "batches have each read once and in order, and as many as fit" (
  owned: List<List<u8>>,
  length: SmallLength,
  size: ShareSize,
) {
  reads = owned.map(bases => bases[..])
  var done = 0
  for batch in batches(reads, length, size) {
    expect batch.size > 0 and batch == reads[done..done + batch.size]
    with_next = reads[done..].first_items(batch.size + 1)
    expect with_next == batch or Fragments.new(with_next, length).size > size
    done += batch.size
  }

  expect done == reads.size
}

test "a read that's too short has no fragments" {
  reads = ["", "ACG", "ACGT", "AC", "ACGTA", "A"].map(bases => bases.bytes)
  expect [1, 4, 5, 6, Int.max_value()].map(length => Fragments.new(reads, length).size)
    == [15, 3, 1, 0, 0]
}

test "a long read's fingerprints are right on both sides of each limit" {
  (length, count) = (each(1, 31, 32, 33), each(11, 12, 128, 129, 139, 140, 300))
  var rng = random.new(count)
  bases = rng.bytes(length + count - 1)
  reads = [bases[..], bases[1..]]
  hasher = Hasher { seed: 7, bits: 34 }
  expect Fragments.new(reads, length).fingerprints(hasher)
    == plain_fingerprints(reads, length, hasher)
}
