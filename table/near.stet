// The usual lookups and adds, whose run lies within the pair of groups that starts at its home's.
// Any others are handed to `count_anywhere` and `add_anywhere`.
//
// These mostly wait for memory. They're short, and avoid branching on what they read, so that the
// processor can start on the caller's next fragment meanwhile.
part of runs

// What a pair of groups says about a fingerprint.
data Probe {
  kinds: Kinds,

  // Whether the home has a run, and how many run ends come before that.
  has_run: Bool,
  runs_before: Size,

  // The entries with the same remainder. They may be in other runs.
  lookalikes: u64,
}

inline fn probe_pair(pair: [u8], planes: Planes, home: Size, remainder: u64) -> Probe {
  proved require pair.size == 2 * slots.size_of_group(planes),
    slots.fits_planes(16 * remainder, planes)
  claim result.is_of(slots.view(pair, planes), 0, home % 16, remainder)

  kinds = slots.pair_kinds(pair, planes)
  homes = slots.homes(pair, planes, 0)
  alike = slots.lanes_with(pair, planes, remainder)
  proof {
    slots.whole_groups(2, planes)
    slots.homes_in_word(homes, slots.view(pair, planes).row.homes, 0, 16)
    prove every k in 0..64 {
      has_bit(bits.from(alike, home & 15) & kinds.remainders, k)
        == (k >= home & 15 and has_bit(alike, k) and has_bit(kinds.remainders, k))
    } by bits
  }

  Probe {
    kinds,
    has_run: bits.is_set(homes, home & 15),
    runs_before: Int(slots.stored_open_runs(pair, planes, 0)) + bits.rank(homes, home & 15),
    lookalikes: bits.from(alike, home & 15) & kinds.remainders,
  }
}

inline fn Probe.first_lookalike(self) -> Lane { (@lookalikes | bits.only(31)).trailing_zeros() }

// Whether the first lookalike is in the home's run, which takes only rank to tell.
inline fn Probe.is_found(self) -> Bool {
  (@lookalikes != 0) & @has_run & (bits.rank(@kinds.run_ends(), @first_lookalike()) == @runs_before)
}

inline fn Probe.has_digits(self) -> Bool { (@lookalikes & (@kinds.digits() << 1)) != 0 }

inline fn Probe.span(self) -> Span {
  last = @first_lookalike()
  Span { first: (~@kinds.digits() & bits.below(last)).bit_width(), last }
}

// Returns how many of the home's run and those before it go on past the pair.
inline fn Probe.runs_left(self) -> Int {
  @runs_before + Int(@has_run) - @kinds.run_ends().count_ones()
}

// Bit i of this is set if a run could start in lane i.
inline fn Probe.after_ends(self) -> u32 { u32(((@kinds.run_ends() << 1) | 1) & 0xffff_ffff) }

// Whether the home's run, and a slot after it, are in the pair.
inline fn Probe.shows_whole_run(self) -> Bool {
  @after_ends().count_ones() > @runs_before + Int(@has_run)
}

// Returns the lanes that hold the remainders of the home's run, which starts at `first`.
inline fn Probe.entries(self, first: Lane) -> u64 {
  run = bits.from(bits.through_lowest(bits.from(@kinds.run_ends(), first)), first)
  run & @kinds.remainders & bits.all_if(@has_run)
}

inline fn Table.count_near(self, planes: Planes, fingerprint: u64) -> Int {
  proved require @is_sound(), fingerprint < @counts().size, planes == @shape.planes()
  claim result == @counts()[Int(fingerprint)]

  home = @shape.home(fingerprint)
  remainder = @shape.remainder(fingerprint)
  proof {
    fingerprint_splits(@shape, fingerprint)
    values_fit(@shape)
  }

  pair = slots.pair_at(@groups, planes, home)
  seen = probe_pair(pair, planes, home, remainder)
  proof @probe_tells_the_count(seen, pair, fingerprint, home, remainder)
  if seen.lookalikes.count_ones() > 1 or seen.runs_left() > 0 {
    return @count_anywhere(fingerprint)
  }

  if seen.has_digits() {
    return Int(seen.is_found()) * read_count(pair, @shape, planes, seen.span())
  }

  Int(seen.is_found()) * count_from(0, slots.value(pair, planes, seen.first_lookalike()))
}

inline fn Table.add_near(edit self, planes: Planes, fingerprint: u64, times: Count) -> Count? {
  proved require @is_sound(), fingerprint < @counts().size, planes == @shape.planes()
  claim @is_after_add(old self, fingerprint, times, result)

  home = @shape.home(fingerprint)
  remainder = @shape.remainder(fingerprint)
  shape = @shape
  has_room = @has_room(1)
  spec was = self
  proof {
    fingerprint_splits(@shape, fingerprint)
    values_fit(@shape)
    @room_for_an_add(fingerprint, home, remainder, times)
  }

  edit pair = slots.pair_at(edit @groups, planes, home)
  seen = probe_pair(pair, planes, home, remainder)
  spec pair_was = pair
  proof {
    was.probe_is_exact(seen, pair, home, remainder)
    was.probe_tells_the_count(seen, pair, fingerprint, home, remainder)
  }

  if seen.lookalikes != 0 and seen.is_found() {
    last = seen.first_lookalike()
    value = slots.value(pair, planes, last)
    if u64(times) > (~value & low_count_mask) { return @add_anywhere(fingerprint, times) }
    prove value % 16 + times < 16 by bits
    count = if seen.has_digits() {
      read_count(pair, shape, planes, seen.span())
    } else {
      count_from(0, value)
    }

    slots.add_to_low_byte(edit pair, planes, last, u8(times))
    proof {
      @pair_is_replaced(was, home)
      @low_bits_are_raised(
        was,
        fingerprint,
        home,
        remainder,
        times,
        home / 16 * 16 + seen.span().first,
        home / 16 * 16 + last,
      )
    }

    return count + times
  }

  if not seen.shows_whole_run() or high_part(times) != 0 or not has_room {
    return @add_anywhere(fingerprint, times)
  }

  lane = bits.select(seen.after_ends(), seen.runs_before)
  first = max(home & 15, lane)
  entries = seen.entries(first)
  if (entries & seen.lookalikes) != 0 { return @add_anywhere(fingerprint, times) }

  below = slots.lanes_below(pair, planes, remainder)
  at = max(first, (entries & below).bit_width())
  is_last = (entries >> at) == 0
  slot = Slot { is_remainder: true, is_marked: is_last, value: head(remainder, times) }
  kinds = Kinds { ..seen.kinds, marks: seen.kinds.marks & ~(entries & bits.all_if(is_last)) }
  spec place = home / 16 * 16 + at
  proof {
    bits.no_high_bits(seen.kinds.remainders, 32)
    prove seen.kinds.run_ends() >> 32 == 0 by bits
    seen.run_is_found(was.row(), home, remainder, lane)
    seen.gap_is_found(was.row(), home, remainder, first, entries, below, slot)
    was.missing_means_zero(fingerprint, home, remainder)
  }

  if bits.from(kinds.used() ^ 0xffff_ffff, at) != 0 {
    proof empty_lane(kinds, was.row().slots_before_adding(place, home, slot), home / 16 * 16, at)
    slots.add_home(edit pair, planes, home & 15)
    slots.insert_in_pair(edit pair, planes, kinds, at, slot)
    proof {
      @pair_is_replaced(was, home)
      pair_is_shifted(@view(), was.view(), kinds, home, at, slot)
    }

    @used_slots += 1
  } else {
    @insert_slot(home, (home & ~15) + at, slot)
  }

  @distinct += 1
  proof @entry_is_raised(was, fingerprint, home, remainder, times)
  times
}
