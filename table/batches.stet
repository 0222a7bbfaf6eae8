// Looking up or adding many fingerprints. Each one's groups are fetched while earlier ones are
// being handled, so these seldom wait for memory.
part of runs

// How many fingerprints ahead to fetch.
const lead = 16

inline fn Store.prefetch(self, planes: Planes, fingerprint: u64) {
  slots.prefetch_pair(@table.groups, planes, @shape().home(fingerprint))
}

internal simd fn Store.count_all(self, fingerprints: [u64], edit counts: [Int]) {
  require counts.size == fingerprints.size
  proved require @is_sound(), @covers(fingerprints)
  claim every at, fingerprint in fingerprints { counts[at] == @counts()[Int(fingerprint)] }

  unrolled(@shape().planes(), planes => {
    for fingerprint in fingerprints.first_items(lead) { @prefetch(planes, fingerprint) }
    for at, fingerprint in fingerprints {
      invariant every done in 0..at { counts[done] == @counts()[Int(fingerprints[done])] }

      if fingerprints.get(at + lead) is some(later) { @prefetch(planes, later) }
      counts[at] = @count_with_planes(planes, fingerprint)
    }
  })
}

// Adds one to the count of each fingerprint, until one doesn't fit. Returns how many it added.
internal simd fn Store.add_all(edit self, fingerprints: [u64]) -> Size {
  spec before = (old self).counts()
  proved require @is_sound(), @covers(fingerprints)
  claim @is_sound() and @shape() == (old self).shape() and result <= fingerprints.size
  claim @counts() == room.with_each(before, fingerprints[..result])
  claim result == fingerprints.size
    or not room.fits(room.with_each(before, fingerprints[..result + 1]), @shape())

  unrolled(@shape().planes(), planes => {
    for fingerprint in fingerprints.first_items(lead) { @prefetch(planes, fingerprint) }
    for at, fingerprint in fingerprints {
      invariant @is_sound()
        and @shape() == (old self).shape()
        and @counts() == room.with_each(before, fingerprints[..at])

      if fingerprints.get(at + lead) is some(later) { @prefetch(planes, later) }
      if @add_with_planes(planes, fingerprint, 1) is none { return at }
    }

    fingerprints.size
  })
}

// Whether this many more adds of one must fit, whatever they are, once the store has doubled within
// the limit. Each takes at most a slot, and a doubling makes an entry at most half again as long.
internal fn Store.is_sure_to_fit(self, adds: Size, slot_limit: Int) -> Bool {
  proved require @is_sound()
  claim if result { room.has_spare_slots(@counts(), adds, @shape(), slot_limit) }

  var shape = @shape(), used_at_most = @used_slots
  while used_at_most + adds > shape.capacity() {
    invariant room.slots_needed(@counts(), shape) <= used_at_most
    invariant if room.has_spare_slots(@counts(), adds, shape, slot_limit) {
      room.has_spare_slots(@counts(), adds, @shape(), slot_limit)
    }

    proof if room.can_double(shape, slot_limit) { room.doubling_adds_half(@counts(), shape) }
    shape = shape.doubled(slot_limit) else return false
    used_at_most += used_at_most / 2
  }

  proof room.capacity_is_15_in_16(shape)
  true
}
