// Raising one entry's count keeps a table sound.
part of runs

proof fn Table.room_for_an_add(self, fingerprint: Int, home: Int, remainder: Int, times: Int) {
  require @is_sound(), @splits(fingerprint, home, remainder), times >= 1

  spec count = @counts()[fingerprint]
  spec more = room.slots_for(count + times, @shape) - room.slots_for(count, @shape)
  claim @is_laid_out() and count >= 0 and more >= 0 and @used_slots <= @shape.capacity()
  claim room.fits(room.raised(@counts(), fingerprint, times), @shape)
    == (@used_slots + more <= @shape.capacity())

  room.capacity_is_15_in_16(@shape)
  room.higher_counts_take_more(count, count + times, @shape)
}

proof fn Table.entry_is_raised(
  self,
  before: Table,
  fingerprint: Int,
  home: Int,
  remainder: Int,
  times: Int,
) {
  require before.is_sound(), before.splits(fingerprint, home, remainder), times >= 1

  spec count = before.counts()[fingerprint]
  spec wanted = room.raised(before.counts(), fingerprint, times)

  require @shape == before.shape, @is_laid_out(), room.fits(wanted, @shape)
  require @row().has_the_others_of(before.row(), home, remainder)
  require @row().entry(home, remainder) == rows.encoded(remainder, count + times, @shape)
  require @used_slots
    == before.used_slots + room.slots_for(count + times, @shape) - room.slots_for(count, @shape)
  require @distinct == before.distinct + Int(count == 0)

  claim @is_sound() and @counts() == wanted

  unfold before.is_sound()
  rows.fingerprints_by_home(@shape)
  rows.one_count_changes(
    before.row(),
    @row(),
    before.counts(),
    home,
    remainder,
    count + times,
    @shape,
  )
  @holding_makes_it_sound(wanted)
}

proof fn digit_comes_off(number: u64, shape: Shape) {
  require number > 0
  claim rows.digits(number, shape)
    == [Int(shape.lowest_digit(number))] + rows.digits(number >> shape.width(), shape)
  claim shape.lowest_digit(number) < rows.base(shape)
}

proof fn digit_is_added(
  before: Row,
  after: Row,
  first: Int,
  at: Int,
  home: Int,
  remainder: Int,
  value: u64,
) {
  require before.has_entry(first, at, home, remainder), after.is_laid_out()
  require after.is_after_adding(before, at, home, Slot {
    is_remainder: false,
    is_marked: true,
    value,
  })

  claim after.has_entry(first, at + 1, home, remainder)
    and after.has_the_others_of(before, home, remainder)
  claim after.slots[at].value == value and after.slots[at + 1].value == before.slots[at].value
  claim every k in first..at { after.slots[k].value == before.slots[k].value }
}

// Marking a home and unmarking its run's end don't change the open runs up to its group.
proof fn earlier_groups_stay(now: View, was: View, home: Int, at: Int, slot: Slot) {
  require was.is_laid_out(),
    was.row.can_add(at, home, slot),
    was.row.slots.size == 16 * was.open_runs.size
  require now == View {
    ..was,
    row: Row {
      slots: was.row.slots_before_adding(at, home, slot),
      homes: was.row.homes.with_item_at(home, true),
    },
  }

  claim now.knows_open_runs(home / 16 + 1)
}
