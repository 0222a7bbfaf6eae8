// Going through a whole table in order of fingerprint, which needs no rank or select.
part of runs

pub data Entry { fingerprint: u64, count: Count }

// A bucket holds the fingerprints that share this many leading bits.
pub type BucketBits = Int where 0 <= it <= 42

// Reads a table's entries, from the lowest fingerprint to the highest. It unpacks a few buckets at
// a time, on all cores.
pub type Entries {
  table: read Table,
  bucket_bits: BucketBits,
  next_bucket: Size = 0,

  // The buckets that are unpacked and haven't been started, last first.
  waiting: List<List<Entry>> = [],
  current: List<Entry> = [],
  taken: Size = 0,
}

pub fn Table.entries(self) -> Entries {
  Entries { table: self, bucket_bits: max(@shape.home_bits - 12, 0) }
}

pub Entries is Iterator {
  inline fn next(edit self) -> Entry? {
    while @taken >= @current.size {
      @current = try @take_bucket()
      @taken = 0
    }

    @taken += 1
    @current[@taken - 1]
  }
}

fn Entries.take_bucket(edit self) -> List<Entry>? {
  if @waiting.is_empty() {
    end = min(@next_bucket + 32, 1 << @bucket_bits)
    @waiting = parallel.filled_by(end - @next_bucket, n => @table.bucket(@bucket_bits, end - 1 - n))
    @next_bucket = end
  }

  @waiting.pop()
}

// Returns the entries in one of 2^bucket_bits equal ranges of fingerprints.
pub simd fn Table.bucket(self, bucket_bits: BucketBits, number: Size) -> List<Entry> {
  block_bits = @shape.home_bits - 6 - bucket_bits
  if block_bits >= 0 {
    return unrolled(@shape.planes(), planes => {
      @entries_of_blocks(planes, number << block_bits, (number + 1) << block_bits)
    })
  }

  // A small table's block spans several buckets.
  block = number >> -block_bits
  low_bits = @shape.fingerprint_bits() - bucket_bits
  @entries_of_blocks(@shape.planes(), block, block + 1)
    .into_filtered(entry => entry.fingerprint >> low_bits == u64(number))
}

// Returns the entries whose homes are in these blocks. It takes the bits of 64 slots at a time, and
// leaves digits to a loop of their own, so that few of its branches depend on the table.
inline fn Table.entries_of_blocks(
  self,
  planes: Planes,
  first_block: Size,
  end_block: Size,
) -> List<Entry> {
  // Each run's home, as the high bits of a fingerprint.
  var runs = List<u64>()
  runs.reserve_exact(64 * (end_block - first_block))
  for block in first_block..end_block {
    var homes = slots.block_homes(@groups, planes, block)
    while homes != 0 {
      runs.push(@shape.fingerprint(64 * block + homes.trailing_zeros(), 0))
      homes &= homes - 1
    }
  }

  var entries = List<Entry>(), run = 0, from = @run_start(64 * first_block), follows_digit: u64 = 0
  entries.reserve(runs.size + runs.size / 2)
  while run < runs.size {
    block = from >> 6
    kinds = slots.block_kinds(@groups, planes, block)
    own = @groups.chunk(block, 4 * slots.group_bytes(planes))
    remainders = bits.from(kinds.remainders, from & 63)
    first_entry = entries.size

    var left = remainders
    while left != 0 and run < runs.size {
      lane = left.trailing_zeros()
      value = slots.value(own, planes, lane)
      entries.push(Entry {
        fingerprint: runs[run] | remainder_in(value),
        count: count_from(0, value),
      })

      run += Int(bits.is_set(kinds.marks, lane))
      left &= left - 1
    }

    var long = remainders & ~left & ((kinds.digits() <<% 1) | follows_digit)
    while long != 0 {
      lane = long.trailing_zeros()
      entries[first_entry + bits.rank(remainders, lane)].count =
        @count_ending_at(planes, 64 * block + lane)
      long &= long - 1
    }

    (from, follows_digit) = (64 * (block + 1), kinds.digits() >> 63)
  }

  entries
}

// Returns the count of the entry whose remainder is in this slot.
inline fn Table.count_ending_at(self, planes: Planes, last: Size) -> Count {
  var first = last
  while first > 0
      and bits.is_set(slots.kinds(@groups, planes, (first - 1) >> 4).digits(), (first - 1) & 15) {
    first -= 1
  }

  read_count(@groups, @shape, planes, Span { first, last })
}

// Merges two lists that are in order of fingerprint. Each sum has to fit in an Int.
pub fn summed(take ours: List<Entry>, take theirs: List<Entry>) -> List<Entry> {
  proved require are_in_order(ours), are_in_order(theirs)
  claim listings.is_sum(result, ours, theirs)

  if ours.is_empty() { return theirs }
  if theirs.is_empty() { return ours }

  var sums = List<Entry>(), our_at = 0, their_at = 0
  sums.reserve(ours.size + theirs.size)

  // Which list goes next is a coin toss, so this doesn't branch on it.
  while our_at < ours.size and their_at < theirs.size {
    invariant 0 <= our_at <= ours.size and 0 <= their_at <= theirs.size
    invariant listings.is_sum(sums, ours[..our_at], theirs[..their_at])
    invariant every sum in sums {
      (our_at == ours.size or sum.fingerprint < ours[our_at].fingerprint)
        and (their_at == theirs.size or sum.fingerprint < theirs[their_at].fingerprint)
    }

    spec before = sums
    (our, their) = (ours[our_at], theirs[their_at])
    takes_ours = Int(our.fingerprint <= their.fingerprint)
    takes_theirs = Int(their.fingerprint <= our.fingerprint)
    sums.push(Entry {
      fingerprint: min(our.fingerprint, their.fingerprint),
      count: (our.count & -takes_ours) + (their.count & -takes_theirs),
    })

    prove sums[..before.size] == before
      and ours[..our_at + 1][..our_at] == ours[..our_at]
      and theirs[..their_at + 1][..their_at] == theirs[..their_at]
    our_at += takes_ours
    their_at += takes_theirs
  }

  proof listings.rest_is_appended(sums, ours, our_at, theirs, their_at)
  sums.extend(ours[our_at..])
  sums.extend(theirs[their_at..])
  sums
}
