// Going through a whole table in order of fingerprint, which needs no rank or select.
part of runs

pub data Entry { fingerprint: u64, count: Count }

// Reads a table's entries, from the lowest fingerprint to the highest. It takes the bits of 64
// slots at a time, so that few of its branches depend on them.
pub type Entries {
  groups: [u8],
  shape: Shape,

  // The block of the run that's being read, and the homes there whose runs haven't been finished.
  home_block: Size,
  homes: u64,

  // The block of the last entry that was read, without that entry and those before it.
  slot_block: Size,
  kinds: Kinds,

  // The slot after that entry.
  at: Size,
}

pub fn Table.entries(self) -> Entries {
  planes = @shape.planes()
  Entries {
    groups: @groups,
    shape: @shape,
    home_block: 0,
    homes: slots.block_homes(@groups, planes, 0),
    slot_block: 0,
    kinds: slots.block_kinds(@groups, planes, 0),
    at: 0,
  }
}

pub Entries is Iterator {
  inline fn next(edit self) -> Entry? {
    planes = @shape.planes()
    while @homes == 0 {
      if 64 * (@home_block + 1) == @shape.slots() { return none }
      @home_block += 1
      @homes = slots.block_homes(@groups, planes, @home_block)
    }

    while @kinds.remainders == 0 {
      @slot_block += 1
      @kinds = slots.block_kinds(@groups, planes, @slot_block)
    }

    home = 64 * @home_block + @homes.trailing_zeros()
    lane = @kinds.remainders.trailing_zeros()
    span = Span { first: max(@at, home), last: 64 * @slot_block + lane }
    @homes &= @homes - ((@kinds.marks >> lane) & 1)
    @kinds.remainders &= @kinds.remainders - 1
    @at = span.last + 1
    Entry {
      fingerprint: @shape.fingerprint(home, remainder_in(slots.value(@groups, planes, span.last))),
      count: read_count(@groups, @shape, planes, span),
    }
  }
}

// Reads two tables as if they were one.
type Union { ours: Entries, theirs: Entries, our_next: Entry?, their_next: Entry? }

fn Union.new(take ours: Entries, take theirs: Entries) -> Union {
  our_next = ours.next()
  their_next = theirs.next()
  Union { ours, theirs, our_next, their_next }
}

Union is Iterator {
  inline fn next(edit self) -> Entry? {
    ours = @our_next else return replace(edit @their_next, @theirs.next())
    theirs = @their_next else return replace(edit @our_next, @ours.next())
    if ours.fingerprint <= theirs.fingerprint { @our_next = @ours.next() }
    if theirs.fingerprint <= ours.fingerprint { @their_next = @theirs.next() }

    if ours.fingerprint < theirs.fingerprint { return ours }
    if theirs.fingerprint < ours.fingerprint { return theirs }
    Entry { fingerprint: ours.fingerprint, count: ours.count + theirs.count }
  }
}

// Returns a table of this shape with the sums of both tables' counts, or none if they don't fit
// there. Each sum has to fit in an Int.
pub fn Table.merged(self, other: Table, shape: Shape) -> Table? {
  require shape.fingerprint_bits() == @shape.fingerprint_bits()
  require shape.fingerprint_bits() == other.shape.fingerprint_bits()

  from_sorted(shape, Union(@entries(), other.entries()))
}

// Returns a table with the same counts in another shape, or none if they don't fit there.
pub fn Table.resized(self, shape: Shape) -> Table? {
  require shape.fingerprint_bits() == @shape.fingerprint_bits()

  from_sorted(shape, @entries())
}

// Builds the table that adding these entries would, without shifting anything. Their fingerprints
// have to rise. If they don't fit, it returns none before it has allocated.
fn from_sorted<Source: Copy + Iterator of Entry>(shape: Shape, entries: Source) -> Table? {
  // A rehearsal finds where the last run ends.
  var used_slots = 0, distinct = 0, end = 0
  for entry in copy entries {
    size = 1 + shape.digits(entry.count)
    used_slots += size
    if used_slots > shape.capacity() { return none }
    distinct += 1
    end = max(end, shape.home(entry.fingerprint)) + size
  }

  planes = shape.planes()
  blocks = max((shape.slots() >> 6) + 1, end.ceil_div(64))
  var groups = List.filled(blocks * block_bytes(shape), u8(0)), at = 0, last_home = -1
  for entry in copy entries {
    home = shape.home(entry.fingerprint)
    if home == last_home { slots.clear_run_end(edit groups, planes, at - 1) }
    slots.add_home(edit groups, planes, home)
    last_home = home
    at = write_entry(edit groups, shape, max(at, home), entry)
  }

  slots.count_open_runs(edit groups, planes)
  Table { shape, groups, used_slots, distinct }
}

// Writes an entry into empty slots, as the last of its run, and returns the position after it.
inline fn write_entry(edit groups: [u8], shape: Shape, first: Int, entry: Entry) -> Int {
  var rest = high_part(entry.count), at = first
  while rest != 0 {
    digit = Slot { is_remainder: false, is_marked: true, value: shape.lowest_digit(rest) }
    slots.fill(edit groups, shape.planes(), at, digit)
    rest >>= shape.width()
    at += 1
  }

  value = head(shape.remainder(entry.fingerprint), entry.count)
  slots.fill(edit groups, shape.planes(), at, Slot { is_remainder: true, is_marked: true, value })
  at + 1
}
