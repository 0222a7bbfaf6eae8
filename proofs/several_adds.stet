// What several adds in a row come to, for proved.stet. None of this is compiled.
part of fragment_counter

// The private fields that decide how far a filter grows.
internal spec fn Filter.shape(self) -> Shape { @store.shape() }

internal spec fn Filter.slot_limit(self) -> Int { @growth_limit }

internal spec fn Filter.can_add_each(self, fingerprints: [u64]) -> Bool {
  @total + fingerprints.size <= Int.max_value()
    and @has_room_for(room.with_each(@counts(), fingerprints))
}

internal spec fn Filter.has_added_each(self, fingerprints: [u64], before: Filter) -> Bool {
  @has_grown_for(room.with_each(before.counts(), fingerprints), before)
    and @total == before.total + fingerprints.size
    and @seed == before.seed
    and @reading == before.reading
    and @growth_limit == before.growth_limit
}

internal proof fn Filter.one_more_is_added(self, before: Filter, all: [u64], done: Int) {
  require 0 <= done < all.size, @has_added_each(all[..done], before)

  spec next = room.raised(@counts(), all[done], 1)
  claim next == room.with_each(before.counts(), all[..done + 1])
  claim room.grown(@store.shape(), @growth_limit, next)
    == room.grown(before.store.shape(), @growth_limit, next)
  claim if before.can_add_each(all) { @has_room_for(next) }

  prove next == room.with_each(before.counts(), all[..done + 1])
  room.growing_in_steps(before.store.shape(), @growth_limit, @counts(), next)
  room.growing_in_steps(
    before.store.shape(),
    @growth_limit,
    next,
    room.with_each(before.counts(), all),
  )
}

internal proof fn Filter.same_fingerprints_add_the_same(self, own: [u64], others: [u64]) {
  require @store.covers(own), @store.covers(others)
  require every at in 0..@counts().size {
    own.count(one => one == at) == others.count(one => one == at)
  }

  claim room.with_each(@counts(), own) == room.with_each(@counts(), others)
    and own.size == others.size

  room.each_adds_one(@counts(), own)
  room.each_adds_one(@counts(), others)
}
