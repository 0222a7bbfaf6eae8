// Going through a whole table in order of fingerprint, which needs no rank or select.
part of runs

pub data Entry { fingerprint: u64, count: Count }

// Reads a table's entries, from the lowest fingerprint to the highest.
pub type Entries {
  table: read Table,
  left: Size,

  // The block of the run that's being read, and the homes there whose runs haven't been finished.
  block: Int,
  homes: u64,

  // The slot after the last entry that was read.
  at: Int,
}

pub fn Table.entries(self) -> Entries {
  // The first slots may hold the last runs, if those went round the ring.
  Entries { table: self, left: @distinct, block: 0, homes: @slots.homes(0), at: @slots.offset(0) }
}

pub Entries is Iterator {
  inline fn next(edit self) -> Entry? {
    if @left == 0 { return none }
    while @homes == 0 {
      @block += 1
      @homes = @table.slots.homes(@block)
    }

    home = @block * 64 + @homes.trailing_zeros()
    first = max(@at, home)
    last = @table.next_remainder(first)
    @homes &= @homes - u64(@table.is_run_end(last))
    @at = last + 1
    @left -= 1
    Entry {
      fingerprint: @table.shape.fingerprint(home, remainder_in(@table.slots.value(last))),
      count: @table.read_count(Span { first, last }),
    }
  }
}

// Reads two tables as if they were one.
type Union { ours: Entries, theirs: Entries, our_next: Entry?, their_next: Entry? }

fn Union.new(take ours: Entries, take theirs: Entries) -> Union {
  our_next = ours.next()
  their_next = theirs.next()
  Union { ours, theirs, our_next, their_next }
}

Union is Iterator {
  inline fn next(edit self) -> Entry? {
    ours = @our_next else return replace(edit @their_next, @theirs.next())
    theirs = @their_next else return replace(edit @our_next, @ours.next())
    if ours.fingerprint <= theirs.fingerprint { @our_next = @ours.next() }
    if theirs.fingerprint <= ours.fingerprint { @their_next = @theirs.next() }

    if ours.fingerprint < theirs.fingerprint { return ours }
    if theirs.fingerprint < ours.fingerprint { return theirs }
    Entry { fingerprint: ours.fingerprint, count: ours.count + theirs.count }
  }
}

// Returns a table of this shape with the sums of both tables' counts, or none if they don't fit
// there. Each sum has to fit in an Int.
pub fn Table.merged(self, other: Table, shape: Shape) -> Table? {
  require shape.fingerprint_bits() == @shape.fingerprint_bits()
  require shape.fingerprint_bits() == other.shape.fingerprint_bits()

  from_sorted(shape, Union(@entries(), other.entries()))
}

// Returns a table with the same counts in another shape, or none if they don't fit there.
pub fn Table.resized(self, shape: Shape) -> Table? {
  require shape.fingerprint_bits() == @shape.fingerprint_bits()

  from_sorted(shape, @entries())
}

// Builds the table that adding these entries would, without shifting anything. Their fingerprints
// have to rise. If they don't fit, it returns none before it has allocated.
fn from_sorted<Source: Copy + Iterator of Entry>(shape: Shape, entries: Source) -> Table? {
  // A rehearsal finds how far the last runs go round the ring, since the first must start behind
  // them. That can't push the last runs on again, as the ring has an empty slot somewhere.
  var used_slots = 0, distinct = 0, end = 0
  for entry in copy entries {
    size = 1 + shape.digits(entry.count)
    used_slots += size
    if used_slots > shape.capacity() { return none }
    distinct += 1
    end = max(end, shape.home(entry.fingerprint)) + size
  }

  var slots = Slots.new(shape), at = max(end - shape.slots(), 0)
  var last_home = -1, next_block = 0
  for entry in copy entries {
    home = shape.home(entry.fingerprint)
    settle_offsets(edit slots, edit next_block, home >> 6, at)
    if home == last_home { slots.clear_run_end(at - 1) }
    slots.add_home(home)
    last_home = home
    at = write_entry(edit slots, shape, max(at, home), entry)
  }

  settle_offsets(edit slots, edit next_block, (shape.slots() >> 6) - 1, at)
  Table { shape, slots, used_slots, distinct }
}

// Sets the offsets of the blocks up to `last_block`, once the runs of all earlier homes are known
// to stop at `end`.
inline fn settle_offsets(edit slots: Slots, edit next_block: Int, last_block: Int, end: Int) {
  while next_block <= last_block {
    slots.set_offset(next_block, max(end - next_block * 64, 0))
    next_block += 1
  }
}

// Writes an entry into empty slots, as the last of its run, and returns the position after it.
inline fn write_entry(edit slots: Slots, shape: Shape, first: Int, entry: Entry) -> Int {
  var rest = high_part(entry.count), at = first
  while rest != 0 {
    slots.fill(at, :digit, shape.lowest_digit(rest))
    rest >>= shape.width()
    at += 1
  }

  slots.fill(at, :run_end, head(shape.remainder(entry.fingerprint), entry.count))
  at + 1
}
