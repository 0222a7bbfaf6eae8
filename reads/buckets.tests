import random

type FewBucketBits = Int where 1 <= it <= 6
type FingerprintBits = Int where 7 <= it <= 64
type SmallLength = Int where 1 <= it <= 12
type ReadSize = Int where 0 <= it <= 1200

// Short fragments repeat a lot, and long ones hardly at all.
test "the buckets hold what a Map would count, in order" (
  bucket_bits: FewBucketBits,
  fingerprint_bits: FingerprintBits,
  length: SmallLength,
  sizes: (ReadSize, ReadSize),
  seed: u64,
) {
  var rng = random.new(seed)
  owned = [sizes.0, sizes.1].map(size => List.filled_by(size, _ => "ACGT"[rng.below(4)]))
  fragments = Fragments.new(owned.map(bases => bases[..]), length)
  hasher = Hasher { seed, bits: fingerprint_bits }
  var counts = Map<u64, Int>()
  for fingerprint in fragments.fingerprints(hasher) { counts.increment(fingerprint) }

  buckets = Buckets.new(fragments, hasher, bucket_bits)
  var found = List<(u64, Int)>()
  for number in 0..1 << bucket_bits {
    for entry in buckets.entries(number) {
      expect entry.fingerprint >> (fingerprint_bits - bucket_bits) == u64(number)
      found.push((entry.fingerprint, entry.count))
    }
  }

  expect found == counts.map((fingerprint, count) => (fingerprint, count)).sorted()
}
