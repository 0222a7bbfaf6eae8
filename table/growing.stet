// Adds and merges that double a full store, as far as a limit on its slots.
part of runs

// Whether the store holds these counts, and has doubled from a shape just as often as they need.
pub spec fn Store.has_grown_for(self, counts: [Int], from: Shape, slot_limit: Int) -> Bool {
  @is_sound() and @counts() == counts and @shape() == room.grown(from, slot_limit, counts)
}

// Whether a call was accepted just if the counts that it wanted can fit, and then grew the store to
// hold them, or else changed nothing.
pub spec fn Store.has_all_or_none(
  self,
  wanted: [Int],
  before: Store,
  slot_limit: Int,
  is_accepted: Bool,
) -> Bool {
  is_accepted == room.can_fit(wanted, before.shape(), slot_limit)
    and if is_accepted {
      @has_grown_for(wanted, before.shape(), slot_limit)
    } else {
      identical(self, before)
    }
}

// Whether these fingerprints have the store's length, and no count could overflow.
pub spec fn Store.can_count(self, fingerprints: [u64]) -> Bool {
  @is_sound() and @covers(fingerprints) and @counts().sum() + fingerprints.size <= Int.max_value()
}

// Adds what didn't fit, and returns the new count. Returns none if the store can't be doubled.
//
// One doubling is always enough. It makes an entry at most half again as long, which leaves at
// least 30 slots free, and no entry takes more than 13.
internal fn Store.grow_and_add(
  edit self,
  fingerprint: u64,
  times: Count,
  slot_limit: Int,
) -> Count? {
  spec wanted = room.raised((old self).counts(), fingerprint, times)
  proved require @is_sound(),
    fingerprint < @counts().size,
    @counts().sum() + times <= Int.max_value()
  proved require not room.fits(wanted, @shape())
  claim @has_all_or_none(wanted, old self, slot_limit, result is not none)
  claim if result is some(count) { count == wanted[Int(fingerprint)] }

  doubled = try @shape().doubled(slot_limit)
  proof {
    room.one_doubling_is_enough(@counts(), fingerprint, times, @shape())
  }

  self = @resized(doubled) else impossible("a doubled store has room for the old counts")
  count = @add(fingerprint, times) else impossible("a doubled store has room for another count")
  count
}

// Adds one to the count of each fingerprint. If it returns false, only some of them fitted.
internal fn Store.add_all_growing(edit self, fingerprints: [u64], slot_limit: Int) -> Bool {
  spec before = old self
  spec wanted = room.with_each(before.counts(), fingerprints)
  proved require @can_count(fingerprints)
  claim result == room.can_fit(wanted, before.shape(), slot_limit)
  claim if result { @has_grown_for(wanted, before.shape(), slot_limit) }

  var added = 0
  loop {
    invariant @has_counted_first(before, fingerprints, added, slot_limit)

    spec (earlier, start) = (self, added)
    added += @add_all(fingerprints[added..])
    proof earlier.counts_the_next(before, fingerprints, start, added, slot_limit)
    if added == fingerprints.size { return true }
    proof {
      @counts_the_next(before, fingerprints, added, added + 1, slot_limit)
    }

    _ = @grow_and_add(fingerprints[added], 1, slot_limit) else return false
    added += 1
  }
}

// Adds another store's counts, with their fingerprints cut to this one's length. Returns false, and
// changes nothing, if they don't all fit.
internal fn Store.merge(edit self, other: Store, slot_limit: Int) -> Bool {
  require other.shape().fingerprint_bits() >= @shape().fingerprint_bits()
  spec before = old self
  spec sums = listings.added(before.counts(), other.counts_for(before.shape()))
  proved require @is_sound(),
    other.is_sound(),
    @counts().sum() + other.counts().sum() <= Int.max_value()
  claim @has_all_or_none(sums, before, slot_limit, result)

  proof {
    @sizes_are_right()
    other.cutting_keeps_the_total(@shape())
  }

  if @dwarfs(other.distinct) {
    entries = other.shortened_for(@shape()).entries()
    proof listings.listing_is_tallying(entries, other.counts_for(@shape()), 0, @counts().size)
    prove listings.with_entries(@counts(), entries) == sums
    return @add_few(entries, slot_limit)
  }

  self = @merged(other, slot_limit) else return false
  true
}

// Whether the store is what an earlier one grew to for the first few of these fingerprints.
pub spec fn Store.has_counted_first(
  self,
  before: Store,
  fingerprints: [u64],
  done: Int,
  slot_limit: Int,
) -> Bool {
  0 <= done <= fingerprints.size
    and @has_grown_for(
      room.with_each(before.counts(), fingerprints[..done]),
      before.shape(),
      slot_limit,
    )
}

// Counting fingerprints in parts comes to the same as counting them all at once.
pub proof fn Store.counts_the_next(
  self,
  before: Store,
  fingerprints: [u64],
  done: Int,
  end: Int,
  slot_limit: Int,
) {
  require before.can_count(fingerprints),
    @has_counted_first(before, fingerprints, done, slot_limit),
    done <= end <= fingerprints.size

  spec next = room.with_each(@counts(), fingerprints[done..end])
  claim @can_count(fingerprints[done..end])
    and next == room.with_each(before.counts(), fingerprints[..end])
  claim room.grown(@shape(), slot_limit, next) == room.grown(before.shape(), slot_limit, next)
  claim if room.can_fit(room.with_each(before.counts(), fingerprints), before.shape(), slot_limit) {
    room.can_fit(next, @shape(), slot_limit)
  }

  before.sizes_are_right()
  room.each_adds_one(before.counts(), fingerprints[..done])
  room.adding_in_two_parts(before.counts(), fingerprints[..done], fingerprints[done..end])
  room.adding_in_two_parts(before.counts(), fingerprints[..end], fingerprints[end..])
  prove fingerprints[..done] + fingerprints[done..end] == fingerprints[..end]
    and fingerprints[..end] + fingerprints[end..] == fingerprints
  room.growing_in_steps(before.shape(), slot_limit, @counts(), next)
  room.growing_in_steps(
    before.shape(),
    slot_limit,
    next,
    room.with_each(before.counts(), fingerprints),
  )
}
