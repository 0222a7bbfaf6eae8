// How a filter grows over several adds or a merge, which proved.stet relies on. None of this is
// compiled.
part of fragment_counter

internal spec fn Filter.can_add_each(self, fingerprints: [u64]) -> Bool {
  @total + fingerprints.size <= Int.max_value()
    and @has_room_for(room.with_each(@counts(), fingerprints))
}

internal spec fn Filter.has_added_each(self, fingerprints: [u64], before: Filter) -> Bool {
  @has_grown_for(room.with_each(before.counts(), fingerprints), before)
    and @total == before.total + fingerprints.size
    and @seed == before.seed
    and @reading == before.reading
    and @growth_limit == before.growth_limit
}

internal proof fn Filter.one_more_is_added(self, before: Filter, all: [u64], done: Int) {
  require 0 <= done < all.size, @has_added_each(all[..done], before)

  spec next = room.raised(@counts(), all[done], 1)
  claim next == room.with_each(before.counts(), all[..done + 1])
  claim room.grown(@store.shape(), @growth_limit, next)
    == room.grown(before.store.shape(), @growth_limit, next)
  claim if before.can_add_each(all) { @has_room_for(next) }

  prove next == room.with_each(before.counts(), all[..done + 1])
  room.growing_in_steps(before.store.shape(), @growth_limit, @counts(), next)
  room.growing_in_steps(
    before.store.shape(),
    @growth_limit,
    next,
    room.with_each(before.counts(), all),
  )
}

internal spec fn Filter.fingerprints_of(self, listed: [[u8]]) -> [u64] {
  @hasher().of_clear(listed)
}

internal proof fn Filter.fragment_comes_next(self, listed: [[u8]], at: Int) {
  require 0 <= at < listed.size

  spec all = @fingerprints_of(listed)
  spec done = @fingerprints_of(listed[..at]).size
  spec is_clear = @reading.is_clear(listed[at])
  claim @fingerprints_of(listed[..at + 1]).size == done + Int(is_clear) <= all.size
  claim if is_clear { all[done] == @fingerprint_of(listed[at]) }

  @hasher().clear_ones_join(listed[..at + 1], listed[at + 1..])
}

internal proof fn Filter.same_fingerprints_add_the_same(self, own: [u64], others: [u64]) {
  require @store.covers(own), @store.covers(others)
  require every at in 0..@counts().size {
    own.count(one => one == at) == others.count(one => one == at)
  }

  claim room.with_each(@counts(), own) == room.with_each(@counts(), others)
    and own.size == others.size

  room.each_adds_one(@counts(), own)
  room.each_adds_one(@counts(), others)
}

// A fragment's fingerprint is the leading bits of a longer one.
internal proof fn Filter.fingerprint_is_a_prefix(self, other: Filter, fragment: [u8]) {
  spec dropped_bits = other.fingerprint_bits() - @fingerprint_bits()

  require dropped_bits >= 0, @is_compatible(other)

  claim @fingerprint_of(fragment) == other.fingerprint_of(fragment) >> dropped_bits

  spec hash = xxh.xxh64_spec(@reading.spelled(fragment), @seed)
  bits.two_shifts_are_one(hash, 64 - other.fingerprint_bits(), dropped_bits)
}

// Whether an exact filter has this one's counts, size and other options.
internal spec fn Filter.is_mirrored_by(self, exact: Filter) -> Bool {
  exact.reading is :exact
    and @counts() == exact.counts()
    and @store.shape() == exact.store.shape()
    and @seed == exact.seed
    and @growth_limit == exact.growth_limit
}

// Rule 6, without the definition of fitting: an add is refused as full only if the table is within
// one entry of 15 in 16 slots, and has no larger size that it may take.
pub proof fn Filter.full_means_full(self, fragment: [u8], times: Count) {
  require @total + times <= Int.max_value(),
    not @has_room_for(room.raised(@counts(), @fingerprint_of(fragment), times))
  claim 16 * (@store.used_slots + 13) > 15 * @slots()
  claim 2 * @slots() > min(@growth_limit, 1 << 48) or 2 * @slots() >= 1 << @fingerprint_bits()

  spec own = Int(@fingerprint_of(fragment))
  @store.sizes_are_right()
  room.no_entry_is_over_13_slots(@counts()[own] + times, @store.shape())
  if room.can_double(@store.shape(), @growth_limit) {
    room.one_doubling_is_enough(@counts(), own, times, @store.shape())
  }
}
