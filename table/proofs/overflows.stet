// A store's counts are the sums of its table's and its overflow's.
part of runs

pub proof fn Store.sizes_are_right(self) {
  require @is_sound()
  claim every count in @counts() { count >= 0 }
  claim @used_slots == room.slots_needed(@counts(), @shape()) and room.fits(@counts(), @shape())
  claim @distinct == @counts().count(count => count > 0)

  @has_two_parts()
}

proof fn Store.has_two_parts(self) {
  require @is_sound()
  claim @table.is_sound() and room.none_higher(@table.counts(), @counts())
  claim @counts() == listings.added(@table.counts(), @overflow.counts(@counts().size))

  unfold @counts()
}

proof fn Store.is_its_table(self) {
  require @table.is_sound(), @overflow.is_empty()
  claim @counts() == @table.counts()
  claim @is_sound() == (@used_slots == @table.used_slots and @distinct == @table.distinct)
}

// What fits in the store fits in its table.
proof fn Store.room_for_an_add(self, fingerprint: Int, times: Int) {
  require @is_sound(), 0 <= fingerprint < @counts().size, times >= 1

  spec count = @counts()[fingerprint]
  spec wanted = room.raised(@counts(), fingerprint, times)
  spec more = room.slots_for(count + times, @shape()) - room.slots_for(count, @shape())
  claim @table.is_sound() and count >= 0
  claim room.fits(wanted, @shape()) == (@used_slots + more <= @shape().capacity())
  claim if room.fits(wanted, @shape()) {
    room.fits(room.raised(@table.counts(), fingerprint, times), @shape())
  }

  @has_two_parts()
  @sizes_are_right()
  room.capacity_is_15_in_16(@shape())
  room.higher_lists_take_more(room.raised(@table.counts(), fingerprint, times), wanted, @shape())
}

// It's the same whichever part takes an add.
proof fn Store.one_part_is_raised(self, before: Store, fingerprint: Int, times: Int) {
  require before.is_sound(), 0 <= fingerprint < before.counts().size, times >= 1

  spec size = before.counts().size
  spec count = before.counts()[fingerprint]
  spec wanted = room.raised(before.counts(), fingerprint, times)

  require @shape() == before.shape(), @table.is_sound(), room.fits(wanted, @shape())
  require every at in 0..size {
    @table.counts()[at] + @overflow.counts(size)[at]
      == before.table.counts()[at]
        + before.overflow.counts(size)[at]
        + if at == fingerprint { times } else { 0 }
  }

  require @used_slots
    == before.used_slots + room.slots_for(count + times, @shape()) - room.slots_for(count, @shape())
  require @distinct == before.distinct + Int(count == 0)

  claim @is_sound() and @counts() == wanted

  before.has_two_parts()
  before.sizes_are_right()
  unfold @counts()
  prove @counts() == wanted
}
