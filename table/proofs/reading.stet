// Reading a table's slots in order lists its counts.
part of runs

// The lowest fingerprint whose home is in a block.
spec fn block_start(block: Int, shape: Shape) -> Int { 64 * block * rows.per_home(shape) }

proof fn bucket_is_blocks(shape: Shape, bucket_bits: Int, number: Int) {
  spec block_bits = shape.home_bits - 6 - bucket_bits

  require bucket_bits >= 0, block_bits >= 0, 0 <= number < 1 << bucket_bits

  claim number << block_bits < (number + 1) << block_bits
    and 64 * ((number + 1) << block_bits) <= 1 << shape.home_bits
  claim block_start(number << block_bits, shape)
    == listings.bucket_start(number, bucket_bits, shape.fingerprint_bits())
  claim block_start((number + 1) << block_bits, shape)
    == listings.bucket_start(number + 1, bucket_bits, shape.fingerprint_bits())

  shift_of_sum(block_bits + 6, shape.remainder_bits)
}

proof fn bucket_is_in_block(shape: Shape, bucket_bits: Int, number: Int) {
  spec extra_bits = bucket_bits + 6 - shape.home_bits

  require bucket_bits <= shape.fingerprint_bits(),
    bucket_bits <= 42,
    extra_bits > 0,
    0 <= number < 1 << bucket_bits

  spec block = number >> extra_bits
  spec size = 1 << (shape.fingerprint_bits() - bucket_bits)
  claim 64 * (block + 1) <= 1 << shape.home_bits
  claim block_start(block, shape) <= number * size
    and (number + 1) * size <= block_start(block + 1, shape)

  shift_of_sum(shape.home_bits - 6, extra_bits)
  shift_of_sum(extra_bits, shape.fingerprint_bits() - bucket_bits)
  prove block * (1 << extra_bits) <= number and number + 1 <= (block + 1) * (1 << extra_bits)
}

proof fn lowest_is_cleared(word: u64) {
  require word != 0

  spec lowest = word.trailing_zeros()
  claim lowest < 64 and has_bit(word, lowest) by bits
  claim every k in 0..64 { k >= lowest or not has_bit(word, k) } by bits
  claim every k in 0..64 {
    has_bit(word & (word - 1), k) == (k > lowest and has_bit(word, k))
  } by bits
}

// Searches below `end` for the home of the run with this number.
spec fn home_of_run(homes: [Bool], run: Int, end: Int) -> Int {
  opaque

  claim if 0 <= run < rows.homes_below(homes, end) {
    0 <= result < min(end, homes.size) and homes[result] and rows.homes_below(homes, result) == run
  }

  if end <= 0 { return 0 }
  if run < rows.homes_below(homes, end - 1) { home_of_run(homes, run, end - 1) } else { end - 1 }
}

proof fn home_is_of_its_run(homes: [Bool], home: Int) {
  require 0 <= home < homes.size, homes[home]
  claim home_of_run(homes, rows.homes_below(homes, home), homes.size) == home
}

// Whether these are the homes in `from..to`, each as the high bits of a fingerprint.
spec fn are_homes(runs: [u64], homes: [Bool], from: Int, to: Int, shape: Shape) -> Bool {
  runs.size == rows.homes_below(homes, to) - rows.homes_below(homes, from)
    and every run in 0..runs.size {
      runs[run] == rows.joined(
        home_of_run(homes, rows.homes_below(homes, from) + run, homes.size),
        0,
        shape,
      )
    }
}

proof fn homes_are_skipped(flags: [Bool], block: Int, word: u64, from: Int, to: Int) {
  require 0 <= 64 * block <= from <= to <= 64 * block + 64 <= flags.size
  require every k in 0..64 {
    has_bit(word, k) == (64 * block + k >= from and flags[64 * block + k])
  }

  require word == 0 or every k in 0..to - 64 * block { not has_bit(word, k) }
  claim rows.homes_below(flags, to) == rows.homes_below(flags, from)
}

proof fn home_is_listed(
  runs: [u64],
  flags: [Bool],
  from: Int,
  next: Int,
  home: Size,
  shape: Shape,
) {
  require are_homes(runs, flags, from, next, shape),
    home < flags.size,
    flags[home],
    home < 1 << shape.home_bits
  require rows.homes_below(flags, home) == rows.homes_below(flags, next)
  claim are_homes(runs + [shape.fingerprint(home, 0)], flags, from, home + 1, shape)

  home_is_of_its_run(flags, home)
  values_fit(shape)
  prove shape.fingerprint(home, 0) == rows.joined(home, 0, shape)
}

// The slots in `from..to` that hold remainders.
spec fn places(held: [Slot], from: Int, to: Int) -> [Int] {
  decreases to - from
  claim every place in result {
    from <= place < to and 0 <= place < held.size and held[place].is_remainder
  }

  claim every high in 0..result.size {
    every low in 0..high { result[low] < result[high] }
  }

  if to <= from { return [] }
  if held.get(to - 1)?.is_remainder == true {
    places(held, from, to - 1) + [to - 1]
  } else {
    places(held, from, to - 1)
  }
}

proof fn place_is_listed(held: [Slot], from: Int, at: Int, to: Int) {
  require 0 <= from <= at < to, at < held.size, held[at].is_remainder
  decreases to
  claim places(held, from, to).get(places(held, from, at).size) == at

  if to > at + 1 { place_is_listed(held, from, at, to - 1) }
}

spec fn Table.home_at(self, at: Int) -> Int {
  home_of_run(@row().homes, rows.ends_below(@row().slots, at), @row().homes.size)
}

spec fn Table.fingerprint_at(self, at: Int) -> Int {
  opaque

  rows.joined(@home_at(at), @row().remainder_at(at), @shape)
}

spec fn Table.has_fingerprint_at(self, at: Int) -> Bool {
  @row().is_in_run(at, @home_at(at))
    and @splits(@fingerprint_at(at), @home_at(at), @row().remainder_at(at))
}

proof fn Table.remainders_have_fingerprints(self, at: Int) {
  require @is_sound(), 0 <= at < @row().slots.size, @row().slots[at].is_remainder
  claim @has_fingerprint_at(at)

  spec row = @row()
  spec home = @home_at(at)
  spec remainder = row.remainder_at(at)
  rows.homes_rise(row.homes, at + 1, row.homes.size)
  prove row.is_entry(at, home, remainder)
  prove row.entry(home, remainder)
    == rows.encoded(remainder, rows.count_at(@counts(), home, remainder, @shape), @shape)
  rows.fingerprints_by_home(@shape)
}

proof fn Table.entry_is_spelled(self, first: Int, last: Int) {
  require @is_sound(), @has_fingerprint_at(last), rows.are_digits(@row().slots, first, last)
  claim spell(@row().slots, first, last, @counts()[@fingerprint_at(last)], @shape)
  claim first < last or @counts()[@fingerprint_at(last)] <= 16

  @found_means_spelled(
    @fingerprint_at(last),
    @home_at(last),
    @row().remainder_at(last),
    first,
    last,
  )
}

// A sweep reads the runs of some homes, the first of which starts at `start`.
spec data Sweep { first_home: Int, end_home: Int, start: Int, runs: List<u64> }

// Whether there's an entry for each remainder before `next`, which is in the run with this number.
spec fn Table.has_swept(self, sweep: Sweep, next: Int, run: Int, entries: [Entry]) -> Bool {
  row = @row()
  own = places(row.slots, sweep.start, next)
  row.starts_run(sweep.start, sweep.first_home)
    and sweep.first_home < sweep.end_home <= 1 << @shape.home_bits
    and are_homes(sweep.runs, row.homes, sweep.first_home, sweep.end_home, @shape)
    and sweep.start <= next
    and 0 <= run <= sweep.runs.size
    and run == rows.ends_below(row.slots, next) - rows.homes_below(row.homes, sweep.first_home)
    and entries.size == own.size
    and every at in 0..own.size {
      entries[at].fingerprint == @fingerprint_at(own[at])
        and rows.ends_below(row.slots, own[at]) < rows.homes_below(row.homes, sweep.end_home)
    }
}

// Whether those entries have their counts, unless they have digits and aren't before `counted`.
spec fn Table.has_counted(self, sweep: Sweep, next: Int, counted: Int, entries: [Entry]) -> Bool {
  own = places(@row().slots, sweep.start, next)
  entries.size == own.size and every at in 0..own.size {
    @counts().get(@fingerprint_at(own[at])) == Int(entries[at].count)
      or (own[at] >= counted and own[at] > 0 and rows.is_digit(@row().slots[own[at] - 1]))
  }
}

// Whether a word has a bit for each of a block's remainders from `next` on.
spec fn are_left(word: u64, held: [Slot], block: Int, next: Int) -> Bool {
  0 <= 64 * block <= held.size - 64 and every k in 0..64 {
    has_bit(word, k) == (64 * block + k >= next and held[64 * block + k].is_remainder)
  }
}

// Whether a word has bits only for remainders in `from..to`, and for all of those that have digits.
spec fn are_long(word: u64, held: [Slot], block: Int, from: Int, to: Int) -> Bool {
  0 <= 64 * block <= from <= to <= 64 * block + 64 <= held.size
    and (every k in 0..64 {
      not has_bit(word, k) or (from <= 64 * block + k < to and held[64 * block + k].is_remainder)
    })
    and every at in from..to {
      if held[at].is_remainder and at > 0 and rows.is_digit(held[at - 1]) {
        has_bit(word, at - 64 * block)
      }
    }
}

proof fn Table.slots_are_skipped(
  self,
  sweep: Sweep,
  left: u64,
  block: Int,
  next: Int,
  to: Int,
  counted: Int,
  run: Int,
  entries: [Entry],
) {
  require @has_swept(sweep, next, run, entries), @has_counted(sweep, next, counted, entries)
  require are_left(left, @row().slots, block, next), 64 * block <= next <= to <= 64 * block + 64
  require left == 0 or every k in 0..to - 64 * block { not has_bit(left, k) }
  claim @has_swept(sweep, to, run, entries)
    and @has_counted(sweep, to, if counted == next { to } else { counted }, entries)
  claim @has_counted(sweep, to, counted, entries)

  spec held = @row().slots

  prove every at in next..to + 1 {
    places(held, sweep.start, at) == places(held, sweep.start, next)
      and rows.ends_below(held, at) == rows.ends_below(held, next)
  }
}

proof fn Table.entry_is_swept(
  self,
  sweep: Sweep,
  at: Int,
  counted: Int,
  run: Int,
  entries: [Entry],
  entry: Entry,
) {
  require @is_sound(),
    @has_swept(sweep, at, run, entries),
    @has_counted(sweep, at, counted, entries)
  require counted <= at < @row().slots.size, @row().slots[at].is_remainder, run < sweep.runs.size

  spec slot = @row().slots[at]

  require entry.fingerprint == sweep.runs[run] | remainder_in(slot.value),
    entry.count == slot.value % 16 + 1

  claim @has_swept(sweep, at + 1, run + Int(slot.is_marked), entries + [entry])
  claim @has_counted(sweep, at + 1, counted, entries + [entry])

  @remainders_have_fingerprints(at)
  values_fit(@shape)
  prove sweep.runs[run] == @home_at(at) << @shape.remainder_bits
  bits_side_by_side(u64(@home_at(at)), remainder_in(slot.value), @shape.remainder_bits)
  if at == 0 or not rows.is_digit(@row().slots[at - 1]) { @entry_is_spelled(at, at) }
}

proof fn rank_is_the_entry(remainders: u64, held: [Slot], start: Int, from: Int, lane: Int) {
  spec block = from / 64

  require 0 <= start <= from,
    0 <= lane < 64,
    from <= 64 * block + lane,
    are_left(remainders, held, block, from)

  claim places(held, start, from).size + bits.rank(remainders, lane)
    == places(held, start, 64 * block + lane).size

  bits.rank_counts_ones(remainders, lane)
  prove every k in 0..lane + 1 {
    places(held, start, from).size + bits.ones_below(remainders, k)
      == places(held, start, max(from, 64 * block + k)).size
  }
}

proof fn Table.entry_is_counted(
  self,
  sweep: Sweep,
  long: u64,
  block: Int,
  next: Int,
  counted: Int,
  at: Int,
  run: Int,
  before: [Entry],
  after: [Entry],
) {
  spec held = @row().slots

  require @has_swept(sweep, next, run, before),
    @has_counted(sweep, next, counted, before),
    sweep.start <= counted <= at < next
  require are_long(long, held, block, counted, next),
    held[at].is_remainder,
    every k in 0..at - 64 * block { not has_bit(long, k) }

  spec number = places(held, sweep.start, at).size

  require after.size == before.size,
    number < after.size,
    @counts().get(@fingerprint_at(at)) == Int(after[number].count)
  require every k in 0..after.size {
    after[k].fingerprint == before[k].fingerprint
      and (k == number or after[k].count == before[k].count)
  }

  claim @has_swept(sweep, next, run, after) and @has_counted(sweep, next, at + 1, after)

  place_is_listed(held, sweep.start, at, next)
}

proof fn Table.fingerprints_are_in_order(self, low: Int, high: Int) {
  require @is_laid_out(), @has_fingerprint_at(low), @has_fingerprint_at(high), low < high
  claim @fingerprint_at(low) < @fingerprint_at(high)

  rows.runs_are_in_order(@row(), low, @home_at(low), high, @home_at(high))
}

// A remainder is in a sweep's runs just if its fingerprint is in the sweep's range.
proof fn Table.runs_are_a_range(self, at: Int, home: Int) {
  require @has_fingerprint_at(at), home >= 0
  claim (@fingerprint_at(at) < home * rows.per_home(@shape))
    == (rows.ends_below(@row().slots, at) < rows.homes_below(@row().homes, home))
}

// Returns the slot with a fingerprint's remainder.
spec fn Table.place_of(self, fingerprint: Int) -> Int {
  @row().search(
    fingerprint / rows.per_home(@shape),
    fingerprint % rows.per_home(@shape),
    @row().slots.size,
  )
}

proof fn Table.counted_fingerprints_have_a_place(self, fingerprint: Int) {
  require @is_sound(), 0 <= fingerprint < @counts().size, @counts()[fingerprint] != 0
  claim @has_fingerprint_at(@place_of(fingerprint))
    and @fingerprint_at(@place_of(fingerprint)) == fingerprint

  spec home = fingerprint / rows.per_home(@shape)
  spec remainder = fingerprint % rows.per_home(@shape)
  rows.fingerprints_by_home(@shape)
  prove @splits(fingerprint, home, remainder)
  if @place_of(fingerprint) < 0 { @missing_means_zero(fingerprint, home, remainder) }
  home_is_of_its_run(@row().homes, home)
}

proof fn Table.sweep_lists_the_counts(self, sweep: Sweep, next: Int, entries: [Entry]) {
  require @is_sound(),
    @has_swept(sweep, next, sweep.runs.size, entries),
    @has_counted(sweep, next, next, entries)

  spec from = sweep.first_home * rows.per_home(@shape)
  spec to = sweep.end_home * rows.per_home(@shape)
  claim lists(entries, @counts(), from, to)

  spec row = @row()
  spec own = places(row.slots, sweep.start, next)
  @sound_means_laid_out()
  rows.fingerprints_by_home(@shape)
  prove every at in 0..own.size {
    @has_fingerprint_at(own[at]) and from <= entries[at].fingerprint < to
  } by {
    @remainders_have_fingerprints(own[at])
    rows.ends_rise(row.slots, sweep.start, own[at])
    @runs_are_a_range(own[at], sweep.first_home)
    @runs_are_a_range(own[at], sweep.end_home)
  }

  prove every high in 0..entries.size {
    every low in 0..high { entries[low].fingerprint < entries[high].fingerprint }
  } by {
    @fingerprints_are_in_order(own[low], own[high])
  }

  prove every fingerprint in from..to {
    @counts()[fingerprint] == 0 or tally(entries, fingerprint) > 0
  } by {
    spec at = @place_of(fingerprint)
    @counted_fingerprints_have_a_place(fingerprint)
    @runs_are_a_range(at, sweep.first_home)
    @runs_are_a_range(at, sweep.end_home)
    if at < sweep.start {
      rows.ends_rise(row.slots, at, sweep.start - 1)
      rows.homes_rise(row.homes, min(at + 1, sweep.first_home), sweep.first_home)
    }

    if at >= next { rows.ends_rise(row.slots, next, at) }
    place_is_listed(row.slots, sweep.start, at, next)
    prove entries[places(row.slots, sweep.start, at).size].fingerprint == fingerprint
  }
}
