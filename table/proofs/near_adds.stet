// An add that stays within a pair of groups does what the general one would.
part of runs

// Whether two views differ only in the pair that starts at a group.
spec fn differ_in_pair(now: View, was: View, group: Int) -> Bool {
  now.open_runs.size == was.open_runs.size
    and 0 <= group <= was.open_runs.size - 2
    and now.row.slots.size
      == now.row.homes.size
      == was.row.slots.size
      == was.row.homes.size
      == 16 * was.open_runs.size
    and (every at in 0..was.row.slots.size {
      16 * group <= at < 16 * group + 32
        or (now.row.slots[at] == was.row.slots[at] and now.row.homes[at] == was.row.homes[at])
    })
    and every other in 0..was.open_runs.size {
      group <= other < group + 2 or now.open_runs[other] == was.open_runs[other]
    }
}

proof fn Table.pair_is_replaced(self, before: Table, home: Int) {
  spec planes = before.shape.planes()
  spec start = home / 16 * slots.size_of_group(planes)
  spec end = (home / 16 + 2) * slots.size_of_group(planes)

  require home >= 0,
    @shape == before.shape,
    slots.is_whole(before.groups, planes),
    end <= @groups.size == before.groups.size
  require every at in 0..@groups.size { start <= at < end or @groups[at] == before.groups[at] }

  claim differ_in_pair(@view(), before.view(), home / 16)
  claim @view().part(home / 16, home / 16 + 2) == slots.view(@groups[start..end], planes)

  slots.part_changes(@groups, before.groups, planes, home / 16, home / 16 + 2)
}

proof fn one_slot_in_pair_changes(now: View, was: View, group: Int, at: Int, slot: Slot) {
  require differ_in_pair(now, was, group), 16 * group <= at < 16 * group + 32
  require now.part(group, group + 2) == was.part(group, group + 2).with_slot(at - 16 * group, slot)
  claim now == was.with_slot(at, slot)
}

proof fn Table.low_bits_are_raised(
  self,
  before: Table,
  fingerprint: Int,
  home: Int,
  remainder: Int,
  times: Int,
  first: Int,
  last: Int,
) {
  spec was = before.view()
  spec group = home / 16

  require before.is_sound(),
    before.splits(fingerprint, home, remainder),
    was.row.has_entry(first, last, home, remainder)
  require identical(self, Table { ..before, groups: @groups }), @groups.size == before.groups.size
  require differ_in_pair(@view(), was, group), 16 * group <= last < 16 * group + 32
  require times >= 1, was.row.slots[last].value % 16 + times < 16
  require @row().slots[last].value == was.row.slots[last].value + times
  require @view().part(group, group + 2)
    == was.part(group, group + 2)
      .with_slot(last - 16 * group, Slot { ..was.row.slots[last], value: @row().slots[last].value })

  claim @is_sound() and @counts() == room.raised(before.counts(), fingerprint, times)
  claim room.fits(@counts(), @shape)

  spec count = before.counts()[fingerprint]
  spec value = @row().slots[last].value
  before.room_for_an_add(fingerprint, home, remainder, times)
  before.entry_is_encoded(fingerprint, home, remainder)
  before.found_means_spelled(fingerprint, home, remainder, first, last)
  one_slot_in_pair_changes(@view(), was, group, last, Slot { ..was.row.slots[last], value })
  rows.value_changes(was.row, first, last, home, remainder, last, value)
  prove (count + times - 1) / 16 == (count - 1) / 16
    and value == 16 * remainder + (count + times - 1) % 16
  prove @row().entry(home, remainder) == rows.encoded(remainder, count + times, @shape)
  @entry_is_raised(before, fingerprint, home, remainder, times)
}

proof fn after_ends_by_bits(ends: u64, lane: Int) {
  require ends >> 32 == 0, 0 <= lane < 32

  spec after = ((ends <<% 1) | 1) & 0xffff_ffff
  claim after.count_ones() == 1 + bits.rank(ends, 31) by bits
  claim bits.is_set(after, lane) == (lane == 0 or has_bit(ends, lane - 1)) by bits
  claim lane == 0 or bits.rank(after, lane) == 1 + bits.rank(ends, lane - 1)
}

proof fn entries_by_bits(ends: u64, remainders: u64, first: Lane) {
  spec last = bits.from(ends, first).trailing_zeros()
  spec run = bits.from(bits.through_lowest(bits.from(ends, first)), first)
  claim first <= last and (last == 64 or has_bit(ends, last)) by bits
  claim every k in 0..64 { k < first or k >= last or not has_bit(ends, k) } by bits
  claim every k in 0..64 {
    has_bit(run & remainders, k) == (first <= k <= last and has_bit(remainders, k))
  } by bits
}

// Whether a word has a bit for each remainder in a home's run, which is all in the pair at `start`.
spec fn is_whole_run(entries: u64, row: Row, home: Int, start: Int) -> Bool {
  (every k in 0..64 {
    has_bit(entries, k) == (k < 31 and row.is_in_run(start + k, home))
  })
    and (every at in 0..row.slots.size { not row.is_in_run(at, home) or start <= at < start + 31 })
    and (row.homes.get(home) != true
      or any at in start..start + 31 { row.is_in_run(at, home) and rows.is_end(row.slots[at]) })
}

proof fn Probe.run_is_found(self, row: Row, home: Int, remainder: Int, lane: Int) {
  require @is_exact(row, home, remainder), @kinds.run_ends() >> 32 == 0, @shows_whole_run()
  require 0 <= lane < 64,
    bits.is_set(@after_ends(), lane),
    bits.rank(@after_ends(), lane) == @runs_before

  spec start = home / 16 * 16
  spec first = max(home % 16, lane)
  claim lane < 32
    and row.starts_run(start + first, home)
    and is_whole_run(@entries(first), row, home, start)

  spec ends = @kinds.run_ends()
  spec run = rows.homes_below(row.homes, home)
  after_ends_by_bits(ends, lane)
  slots.ends_in_word(@kinds, row.slots, start, 32)
  prove rows.ends_below(row.slots, start + lane) == run
  rows.no_run_ends_early(row, home)
  if start + lane < home { rows.ends_rise(row.slots, start + lane, home) }
  if @has_run {
    entries_by_bits(ends, @kinds.remainders, first)
    prove @entries(first)
      == (bits.from(bits.through_lowest(bits.from(ends, first)), first) & @kinds.remainders)
    spec last = bits.from(ends, first).trailing_zeros()
    prove every at in start + first..start + min(last, 31) + 1 {
      rows.ends_below(row.slots, at) == run
    } by {
      prove at == start + first or not has_bit(ends, at - 1 - start)
    }

    prove bits.rank(ends, 31) > @runs_before
    prove rows.ends_below(row.slots, start + 31) > run
    prove rows.is_end(row.slots[start + last]) and row.is_in_run(start + last, home)
    rows.nothing_is_before_a_start(row, start + first, home)
    prove every at in start + last + 1..row.slots.size { not row.is_in_run(at, home) } by {
      rows.ends_rise(row.slots, start + last, at)
    }
  }
}

proof fn gap_by_bits(entries: u64, below: u64, lookalikes: u64, at: Int) {
  require 0 <= at < 64
  claim every k in 0..64 {
    has_bit(entries & below, k) == (has_bit(entries, k) and has_bit(below, k))
  } by bits

  claim every k in 0..64 {
    (entries & lookalikes) != 0 or not (has_bit(entries, k) and has_bit(lookalikes, k))
  } by bits

  claim every k in 0..64 { entries >> at != 0 or k < at or not has_bit(entries, k) } by bits
  claim entries >> at == 0
    or (entries.bit_width() > at and has_bit(entries, entries.bit_width() - 1)) by bits
}

proof fn Probe.gap_is_found(
  self,
  row: Row,
  home: Int,
  remainder: Int,
  first: Int,
  entries: u64,
  below: u64,
  slot: Slot,
) {
  spec start = home / 16 * 16
  spec at = max(first, (entries & below).bit_width())

  require @is_exact(row, home, remainder), 0 <= first < 32, row.starts_run(start + first, home)
  require is_whole_run(entries, row, home, start), (entries & @lookalikes) == 0
  require every k in 0..32 {
    has_bit(below, k) == (rows.remainder_of(row.slots[start + k]) < remainder)
  }

  require slot.is_remainder,
    slot.is_marked == (Int(entries) >> at == 0),
    rows.remainder_of(slot) == remainder

  spec kinds = Kinds { ..@kinds, marks: @kinds.marks & ~(entries & bits.all_if(slot.is_marked)) }
  claim at < 32 and row.can_add(start + at, home, slot)
  claim kinds.describes(row.slots_before_adding(start + at, home, slot), start, 32)
  claim kinds.remainders >> 32 == 0 and kinds.marks >> 32 == 0

  highest_bit(entries & below)
  prove at < 32
    and (at == first or (row.is_in_run(start + at - 1, home) and has_bit(below, at - 1)))
  gap_by_bits(entries, below, @lookalikes, at)
  rows.nothing_is_before_a_start(row, start + first, home)
  prove every k in 0..row.slots.size {
    if row.is_in_run(k, home) {
      if k < start + at {
        rows.remainder_of(row.slots[k]) < remainder
      } else {
        rows.remainder_of(row.slots[k]) > remainder
      }
    }
  }

  prove every k in 0..64 {
    has_bit(kinds.marks, k)
      == (has_bit(@kinds.marks, k) and not (has_bit(entries, k) and slot.is_marked))
  } by bits

  if not slot.is_marked {
    spec later = start + entries.bit_width() - 1
    if at > first { rows.ends_rise(row.slots, start + at - 1, later) }
  } else if row.homes[home] {
    prove every k in start..start + 31 {
      if row.is_in_run(k, home) and rows.is_end(row.slots[k]) { k == start + at - 1 }
    } by {
      rows.ends_rise(row.slots, k, start + at - 1)
    }
  }

  bits.no_high_bits(kinds.remainders, 32)
}

proof fn empty_lane(kinds: Kinds, held: [Slot], start: Int, at: Lane) {
  require kinds.describes(held, start, 32), kinds.remainders >> 32 == 0, kinds.marks >> 32 == 0
  require bits.from(kinds.used() ^ 0xffff_ffff, at) != 0
  claim rows.next_empty(held, start + at) < start + 32
}

proof fn pair_is_shifted(now: View, was: View, kinds: Kinds, home: Int, at: Lane, slot: Slot) {
  spec group = home / 16
  spec start = 16 * group

  require differ_in_pair(now, was, group),
    was.is_laid_out(),
    was.row.can_add(start + at, home, slot),
    was.open_runs[group] < 255

  spec prepared = was.row.slots_before_adding(start + at, home, slot)

  require kinds.describes(prepared, start, 32), rows.next_empty(prepared, start + at) < start + 32

  spec pair = now.part(group, group + 2)
  spec pair_was = was.part(group, group + 2)

  require pair.row.slots
    == rows.inserted(slots.with_kinds(pair_was.row.slots, 0, 32, kinds), at, slot)
  require pair.row.homes == pair_was.row.homes.with_item_at(home % 16, true)
  require pair.open_runs
    == [was.open_runs[group], min(was.open_runs[group] + pair.row.open_runs(16), 255)]

  claim now.is_laid_out() and now.row.is_after_adding(was.row, start + at, home, slot)

  spec own = prepared[start..start + 32]
  if was.row.homes[home] and rows.is_end(slot) {
    rows.runs_follow_their_homes(was.row, start + at - 1, home)
  }

  prove slots.with_kinds(pair_was.row.slots, 0, 32, kinds) == own

  prove now.row.slots == rows.inserted(prepared, start + at, slot)
  prove now.row.homes == was.row.homes.with_item_at(home, true)
  rows.slot_is_added(was.row, start + at, home, slot)
  rows.same_ends(now.row.slots, start, pair.row.slots, 0, 16)
  rows.same_homes(now.row.homes, start, pair.row.homes, 0, 16)
}
