// How fingerprints follow from fragments, at any length and in any reading, for proved.stet. None
// of this is compiled.
part of fragment_counter

internal spec fn Filter.fingerprints_of(self, listed: [[u8]]) -> [u64] {
  @hasher().of_clear(listed)
}

internal proof fn Filter.fragment_comes_next(self, listed: [[u8]], at: Int) {
  require 0 <= at < listed.size

  spec all = @fingerprints_of(listed)
  spec done = @fingerprints_of(listed[..at]).size
  spec is_clear = @reading.is_clear(listed[at])
  claim @fingerprints_of(listed[..at + 1]).size == done + Int(is_clear) <= all.size
  claim if is_clear { all[done] == @fingerprint_of(listed[at]) }

  @hasher().clear_ones_join(listed[..at + 1], listed[at + 1..])
}

// A fragment's fingerprint is the leading bits of a longer one.
internal proof fn Filter.fingerprint_is_a_prefix(self, other: Filter, fragment: [u8]) {
  spec dropped_bits = other.fingerprint_bits() - @fingerprint_bits()

  require dropped_bits >= 0, @is_compatible(other)

  claim @fingerprint_of(fragment) == other.fingerprint_of(fragment) >> dropped_bits

  spec hash = xxh.xxh64_spec(@reading.spelled(fragment), @seed)
  bits.two_shifts_are_one(hash, 64 - other.fingerprint_bits(), dropped_bits)
}

// Whether an exact filter has this one's counts, size and other options.
internal spec fn Filter.is_mirrored_by(self, exact: Filter) -> Bool {
  exact.reading is :exact
    and @counts() == exact.counts()
    and @store.shape() == exact.store.shape()
    and @seed == exact.seed
    and @growth_limit == exact.growth_limit
}
