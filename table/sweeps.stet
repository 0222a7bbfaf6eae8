// Going through a whole table in order of fingerprint, which needs no rank or select.
part of runs

pub data Entry { fingerprint: u64, count: Count }

// Reads a table's entries, from the lowest fingerprint to the highest.
pub type Entries {
  table: read Table,
  left: Size,

  // The block of the run that's being read, and the homes there whose runs haven't been finished.
  block: Int,
  homes: u64,

  // The slot after the last entry that was read.
  at: Int,
}

pub fn Table.entries(self) -> Entries {
  // The first slots may hold the last runs, if those went round the ring.
  Entries { table: self, left: @distinct, block: 0, homes: @slots.homes(0), at: @slots.offset(0) }
}

pub Entries is Iterator {
  inline fn next(edit self) -> Entry? {
    if @left == 0 { return none }
    while @homes == 0 {
      @block += 1
      @homes = @table.slots.homes(@block)
    }

    home = @block * 64 + @homes.trailing_zeros()
    first = max(@at, home)
    last = @table.next_remainder(first)
    @homes &= @homes - u64(@table.is_run_end(last))
    @at = last + 1
    @left -= 1
    Entry {
      fingerprint: @table.shape.fingerprint(home, @table.slots.value(last)),
      count: @table.read_count(Span { first, last }),
    }
  }
}
