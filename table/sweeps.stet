// Going through a whole store or table in order of fingerprint, which needs no rank or select.
part of runs

// Reads a store's entries, from the lowest fingerprint to the highest. It unpacks a few buckets at
// a time, on all cores.
pub type Entries {
  store: read Store,
  bucket_bits: BucketBits,
  next_bucket: Size = 0,

  // The buckets that are unpacked and haven't been started, last first.
  waiting: List<List<Entry>> = [],
  current: List<Entry> = [],
  taken: Size = 0,
}
  claim @store.is_sound() and @bucket_bits <= @store.shape().home_bits
  claim @waiting.size <= @next_bucket <= 1 << @bucket_bits and @taken <= @current.size
  claim every n, own in @waiting {
    lists_bucket(
      own,
      @store.counts(),
      @next_bucket - 1 - n,
      @bucket_bits,
      @store.shape().fingerprint_bits(),
    )
  }

// The entries that are still to come, in order.
pub spec fn Entries.remaining(self) -> [Entry] {
  @current[@taken..] + listings.listed(@store.counts(), @unstarted(), @store.counts().size)
}

// The first fingerprint after the current bucket.
spec fn Entries.unstarted(self) -> Int {
  listings.bucket_start(
    @next_bucket - @waiting.size,
    @bucket_bits,
    @store.shape().fingerprint_bits(),
  )
}

internal fn Store.entries(self) -> Entries {
  proved require @is_sound()
  claim result.remaining() == listings.listed(@counts(), 0, @counts().size)

  Entries { store: self, bucket_bits: max(@shape().home_bits - 12, 0) }
}

pub Entries is Iterator {
  inline fn next(edit self) -> Entry? {
    claim if result is some(entry) {
      (old self).remaining() == [entry] + @remaining()
    } else {
      (old self).remaining().size == 0 and @remaining().size == 0
    }

    while @taken >= @current.size {
      if not @start_next_bucket() { return none }
    }

    @taken += 1
    @current[@taken - 1]
  }
}

// Returns false if there's none left.
fn Entries.start_next_bucket(edit self) -> Bool {
  proved require @taken == @current.size
  claim @remaining() == (old self).remaining() and (result or @remaining().size == 0)

  if @waiting.is_empty() {
    end = min(@next_bucket + 32, 1 << @bucket_bits)
    @waiting = parallel.filled_by(end - @next_bucket, n => @store.bucket(@bucket_bits, end - 1 - n))
    @next_bucket = end
  }

  spec from = (old self).unstarted()
  proof shift_of_sum(@bucket_bits, @store.shape().fingerprint_bits() - @bucket_bits)
  @current = @waiting.pop() else return false
  @taken = 0
  proof {
    listings.only_one_listing(@current, @store.counts(), from, @unstarted())
    listings.listed_in_two_parts(@store.counts(), from, @unstarted(), @store.counts().size)
  }

  true
}

// Returns the entries in one of 2^bucket_bits equal ranges of fingerprints.
internal simd fn Table.bucket(self, bucket_bits: BucketBits, number: Size) -> List<Entry> {
  proved require @is_sound(), bucket_bits <= @shape.fingerprint_bits(), number < 1 << bucket_bits
  claim lists_bucket(result, @counts(), number, bucket_bits, @shape.fingerprint_bits())

  block_bits = @shape.home_bits - 6 - bucket_bits
  if block_bits >= 0 {
    proof bucket_is_blocks(@shape, bucket_bits, number)
    return unrolled(@shape.planes(), planes => {
      @entries_of_blocks(planes, number << block_bits, (number + 1) << block_bits)
    })
  }

  // A small table's block spans several buckets.
  block = number >> -block_bits
  low_bits = @shape.fingerprint_bits() - bucket_bits
  proof bucket_is_in_block(@shape, bucket_bits, number)
  entries = @entries_of_blocks(@shape.planes(), block, block + 1)
  entries.into_filtered(entry => entry.fingerprint >> low_bits == u64(number))
}

// Returns the home of each run of these blocks, as the high bits of a fingerprint.
inline fn Table.runs_of_blocks(
  self,
  planes: Planes,
  first_block: Size,
  end_block: Size,
) -> List<u64> {
  spec flags = @row().homes
  proved require planes == @shape.planes(),
    first_block <= end_block,
    64 * end_block <= 1 << @shape.home_bits
  claim are_homes(result, flags, 64 * first_block, 64 * end_block, @shape)

  var runs = List<u64>()
  runs.reserve_exact(64 * (end_block - first_block))
  for block in first_block..end_block {
    invariant are_homes(runs, flags, 64 * first_block, 64 * block, @shape)

    var homes = slots.block_homes(@groups, planes, block)
    spec var next = 64 * block
    while homes != 0 {
      invariant 64 * block <= next <= 64 * block + 64
        and are_homes(runs, flags, 64 * first_block, next, @shape)
      invariant every k in 0..64 {
        has_bit(homes, k) == (64 * block + k >= next and flags[64 * block + k])
      }

      home = 64 * block + homes.trailing_zeros()
      proof {
        lowest_is_cleared(homes)
        homes_are_skipped(flags, block, homes, next, home)
        home_is_listed(runs, flags, 64 * first_block, next, home, @shape)
      }

      runs.push(@shape.fingerprint(home, 0))
      homes &= homes - 1
      spec next = home + 1
    }
  }

  runs
}

// Returns the entries whose homes are in these blocks. It takes the bits of 64 slots at a time, and
// leaves digits to a loop of their own, so that few of its branches depend on the table.
inline fn Table.entries_of_blocks(
  self,
  planes: Planes,
  first_block: Size,
  end_block: Size,
) -> List<Entry> {
  proved require @is_sound(),
    planes == @shape.planes(),
    first_block < end_block,
    64 * end_block <= 1 << @shape.home_bits
  claim lists(result, @counts(), block_start(first_block, @shape), block_start(end_block, @shape))

  spec row = @row()
  runs = @runs_of_blocks(planes, first_block, end_block)
  var entries = List<Entry>(), run = 0, from = @run_start(64 * first_block), follows_digit: u64 = 0
  spec sweep = Sweep { first_home: 64 * first_block, end_home: 64 * end_block, start: from, runs }
  spec var next = from
  entries.reserve(runs.size + runs.size / 2)
  while run < runs.size {
    invariant @has_swept(sweep, next, run, entries) and @has_counted(sweep, next, next, entries)
    invariant run == runs.size or next == from
    invariant from == 0
      or from > row.slots.size
      or not rows.is_digit(row.slots[from - 1])
      or (from % 64 == 0 and follows_digit == 1)

    block = from >> 6
    kinds = slots.block_kinds(@groups, planes, block)
    own = @groups.chunk(block, 4 * slots.group_bytes(planes))
    remainders = bits.from(kinds.remainders, from & 63)
    first_entry = entries.size
    proof {
      slots.view_of_part(@groups, planes, 4 * block, 4 * block + 4)
    }

    var left = remainders
    while left != 0 and run < runs.size {
      invariant from <= next <= 64 * block + 64 and are_left(left, row.slots, block, next)

      lane = left.trailing_zeros()
      value = slots.value(own, planes, lane)
      entry = Entry { fingerprint: runs[run] | remainder_in(value), count: count_from(0, value) }
      proof {
        lowest_is_cleared(left)
        @slots_are_skipped(sweep, left, block, next, 64 * block + lane, from, run, entries)
        @entry_is_swept(sweep, 64 * block + lane, from, run, entries, entry)
      }

      entries.push(entry)
      run += Int(bits.is_set(kinds.marks, lane))
      left &= left - 1
      spec next = 64 * block + lane + 1
    }

    var long = remainders & ~left & ((kinds.digits() <<% 1) | follows_digit)
    spec var counted = from
    while long != 0 {
      invariant from <= counted <= next and are_long(long, row.slots, block, counted, next)
      invariant @has_swept(sweep, next, run, entries)
        and @has_counted(sweep, next, counted, entries)

      lane = long.trailing_zeros()
      proof {
        lowest_is_cleared(long)
        @remainders_have_fingerprints(64 * block + lane)
        rank_is_the_entry(remainders, row.slots, sweep.start, from, lane)
      }

      spec before = entries
      entries[first_entry + bits.rank(remainders, lane)].count =
        @count_ending_at(planes, 64 * block + lane)
      proof @entry_is_counted(
        sweep,
        long,
        block,
        next,
        counted,
        64 * block + lane,
        run,
        before,
        entries,
      )
      long &= long - 1
      spec counted = 64 * block + lane + 1
    }

    proof if run < runs.size {
      @slots_are_skipped(sweep, left, block, next, 64 * block + 64, next, run, entries)
    }

    spec next = if run < runs.size { 64 * block + 64 } else { next }
    (from, follows_digit) = (64 * (block + 1), kinds.digits() >> 63)
  }

  proof @sweep_lists_the_counts(sweep, next, entries)
  entries
}

// Returns the count of the entry whose remainder is in this slot.
inline fn Table.count_ending_at(self, planes: Planes, last: Size) -> Count {
  spec held = @row().slots
  proved require @is_sound(), planes == @shape.planes(), @has_fingerprint_at(last)
  claim result == @counts()[@fingerprint_at(last)]

  var first = last
  while first > 0 and @is_digit(planes, first - 1) { first -= 1 }

  proof {
    @entry_is_spelled(first, last)
    spelled_counts_are_read(held, first, last, @counts()[@fingerprint_at(last)], @shape)
  }

  read_count(@groups, @shape, planes, Span { first, last })
}

inline fn Table.is_digit(self, planes: Planes, at: Size) -> Bool {
  spec held = slots.view(@groups, planes).row.slots
  claim at < held.size and result == rows.is_digit(held[at])

  kinds = slots.kinds(@groups, planes, at >> 4)
  bits.is_set(kinds.digits(), at & 15)
}
