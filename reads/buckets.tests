import random
import ../tests/dna { random_bases }

type FewBucketBits = Int where 1 <= it <= 6
type FingerprintBits = Int where 7 <= it <= 64
type SmallLength = Int where 1 <= it <= 12
type ReadSize = Int where 0 <= it <= 1200

// Short fragments repeat a lot, and long ones hardly at all.
test "the buckets hold what a Map would count, in order" (
  bucket_bits: FewBucketBits,
  fingerprint_bits: FingerprintBits,
  length: SmallLength,
  sizes: (ReadSize, ReadSize),
  seed: u64,
) {
  var rng = random.new(seed)
  owned = [sizes.0, sizes.1].map(size => random_bases(edit rng, size))
  fragments = Fragments.new(owned.map(bases => bases[..]), length)
  hasher = Hasher { seed, bits: fingerprint_bits }
  var counts = Map<u64, Int>()
  for fingerprint in fragments.fingerprints(hasher) { counts.increment(fingerprint) }

  buckets = Buckets.new(fragments, hasher, bucket_bits)
  var found = List<(u64, Int)>()
  for number in 0..1 << bucket_bits {
    for entry in buckets.entries(number) {
      expect entry.fingerprint >> (fingerprint_bits - bucket_bits) == u64(number)
      found.push((entry.fingerprint, entry.count))
    }

    expect buckets.entries(number, piece_size: 1) == buckets.entries(number)
  }

  expect found == counts.map((fingerprint, count) => (fingerprint, count)).sorted()
}

// Sorting them all at once would take some 20 bytes for each.
test "one fragment's repeats are sorted a piece at a time" {
  set_time_limit(120s)
  bases = List.filled(100_000 + 30, u8('G'))
  hasher = Hasher { seed: 0, bits: 34 }
  buckets = Buckets.new(Fragments.new([bases[..]], 31), hasher, 3)
  fingerprint = hasher.fingerprint(bases[..31])
  number = Int(fingerprint >> 31)
  expect buckets.piece(number, 0, most_in_a_share).items == 62_500
  expect buckets.entries(number) == [Entry { fingerprint, count: 100_000 }]
}
