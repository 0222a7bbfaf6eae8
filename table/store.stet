// A filter's counts, which are in a table, and in an overflow where that's crowded.
//
// The overflow is empty unless the fingerprints so far are far from evenly spread. A fingerprint's
// count is the sum of what the two have. A store's sizes are those of a table with all its counts,
// so it grows and refuses just as that would. Each time that it's rebuilt, the overflow's entries
// are offered to the table again.
part of runs

pub type Store {
  table: Table,
  overflow: Overflow,
  pub readonly used_slots: Size,
  pub readonly distinct: Size,
}

// The count of every fingerprint, in order.
pub spec fn Store.counts(self) -> [Int] {
  opaque

  claim result.size == 1 << (@table.shape.home_bits + @table.shape.remainder_bits)

  listings.added(@table.counts(), @overflow.counts(@table.counts().size))
}

pub spec fn Store.is_sound(self) -> Bool {
  opaque

  @table.is_sound()
    and @used_slots == room.slots_needed(@counts(), @shape())
    and @distinct == @counts().count(count => count > 0)
    and room.fits(@counts(), @shape())
}

pub spec fn Store.covers(self, fingerprints: [u64]) -> Bool {
  every fingerprint in fingerprints { fingerprint < @counts().size }
}

// Whether an add counted the fingerprint and returned its count, or else changed nothing because
// that wouldn't fit.
pub spec fn Store.is_after_add(
  self,
  before: Store,
  fingerprint: Int,
  times: Int,
  answer: Count?,
) -> Bool {
  wanted = room.raised(before.counts(), fingerprint, times)
  if not room.fits(wanted, before.shape()) { return answer is none and identical(self, before) }
  @is_sound()
    and @shape() == before.shape()
    and @counts() == wanted
    and answer is some(count)
    and wanted.get(fingerprint) == Int(count)
}

pub fn Store.new(shape: Shape) -> Store {
  claim result.shape() == shape
    and result.is_sound()
    and every count in result.counts() { count == 0 }

  Store.of(Table.new(shape))
}

fn Store.of(take table: Table) -> Store {
  claim result.shape() == old table.shape
  claim if (old table).is_sound() {
    result.is_sound() and result.counts() == (old table).counts()
  }

  Store { overflow: Overflow.new(), used_slots: table.used_slots, distinct: table.distinct, table }
}

pub inline fn Store.shape(self) -> Shape { @table.shape }

pub fn Store.bytes(self) -> Int { @table.bytes() + @overflow.bytes() }

inline fn Store.has_room(self, more_slots: Int) -> Bool {
  @used_slots + more_slots <= @shape().capacity()
}

internal simd fn Store.count(self, fingerprint: u64) -> Int {
  proved require @is_sound(), fingerprint < @counts().size
  claim result == @counts()[Int(fingerprint)]

  unrolled(@shape().planes(), planes => @count_with_planes(planes, fingerprint))
}

// Like `count`, for a caller that has chosen the planes once for a whole loop.
inline fn Store.count_with_planes(self, planes: Planes, fingerprint: u64) -> Int {
  proved require @is_sound(), fingerprint < @counts().size, planes == @shape().planes()
  claim result == @counts()[Int(fingerprint)]

  proof @has_two_parts()
  held = @table.count_near(planes, fingerprint)
  if @overflow.is_empty() { held } else { held + @overflow.count(fingerprint) }
}

// Adds to a fingerprint's count and returns the sum, which has to fit in an Int. Returns none if
// that would take more slots than are left.
//
// Looking for crowding takes time, and most adds can skip it. So an add goes through these steps,
// and other callers join at the one that suits them:
// - `add` only chooses the code for the table's number of planes.
// - `add_with_planes` decides whether to look. `add_all` starts here, having chosen the planes
//   once.
// - `add_checked` looks, and then uses the table or the overflow. `add_entries` starts here, since
//   its entries come in order of fingerprint.
// - `add_to_table` is the quick ending of those two, for when nothing is crowded.
internal simd fn Store.add(edit self, fingerprint: u64, times: Count) -> Count? {
  proved require @is_sound(), fingerprint < @counts().size
  claim if result is none { identical(self, old self) }
  claim @is_after_add(old self, fingerprint, times, result)

  unrolled(@shape().planes(), planes => @add_with_planes(planes, fingerprint, times))
}

inline fn Store.add_with_planes(
  edit self,
  planes: Planes,
  fingerprint: u64,
  times: Count,
) -> Count? {
  proved require @is_sound(), fingerprint < @counts().size, planes == @shape().planes()
  claim @is_after_add(old self, fingerprint, times, result)

  // Crowding takes hundreds of adds to build up, so it's enough to look for it now and then.
  if not @overflow.is_empty() or is_spot_check(fingerprint) {
    return @add_checked(fingerprint, times)
  }

  @add_to_table(planes, fingerprint, times)
}

// With no overflow, the store's sizes are its table's, so the table alone can take or refuse an
// add.
inline fn Store.add_to_table(edit self, planes: Planes, fingerprint: u64, times: Count) -> Count? {
  proved require @is_sound(), fingerprint < @counts().size, planes == @shape().planes()
  proved require @overflow.is_empty()
  claim @is_after_add(old self, fingerprint, times, result)

  count = @table.add_near(planes, fingerprint, times)
  (@used_slots, @distinct) = (@table.used_slots, @table.distinct)
  proof @is_its_table()
  count
}

// Always looks for crowding, and adds to the overflow if it finds any.
simd fn Store.add_checked(edit self, fingerprint: u64, times: Count) -> Count? {
  proved require @is_sound(), fingerprint < @counts().size
  claim @is_after_add(old self, fingerprint, times, result)

  groups = if @overflow.is_empty() { unlikely_groups } else { nearby_groups }
  is_crowded = @table.is_crowded_at(fingerprint, 1 + @shape().digits(times), groups)
  if @overflow.is_empty() and not is_crowded {
    return unrolled(@shape().planes(), planes => @add_to_table(planes, fingerprint, times))
  }

  proof @room_for_an_add(fingerprint, times)
  before = @count(fingerprint)
  more_slots = @shape().more_slots(before, times)
  if not @has_room(more_slots) { return none }

  if is_crowded {
    @overflow.add(fingerprint, times)

    // The proof below finds this by itself, but only by a long search.
    spec size = @table.counts().size
    prove @overflow.counts(size) == room.raised((old @overflow).counts(size), fingerprint, times)
  } else {
    _ = @table.add(fingerprint, times) else impossible("the table has no more than the store")
  }

  @used_slots += more_slots
  @distinct += Int(before == 0)
  proof @one_part_is_raised(old self, fingerprint, times)
  before + times
}

// Returns the entries in one of 2^bucket_bits equal ranges of fingerprints.
fn Store.bucket(self, bucket_bits: BucketBits, number: Size) -> List<Entry> {
  proved require @is_sound(), bucket_bits <= @shape().fingerprint_bits(), number < 1 << bucket_bits
  claim lists_bucket(result, @counts(), number, bucket_bits, @shape().fingerprint_bits())

  spec size = @counts().size
  spec from = listings.bucket_start(number, bucket_bits, @shape().fingerprint_bits())
  spec to = listings.bucket_start(number + 1, bucket_bits, @shape().fingerprint_bits())
  held = @table.bucket(bucket_bits, number)
  if @overflow.is_empty() {
    proof @is_its_table()
    return held
  }

  low_bits = @shape().fingerprint_bits() - bucket_bits
  (first, end) = (i128(number) << low_bits, i128(number + 1) << low_bits)
  more = @overflow.entries(u64(first), u64(end - 1))
  spec (ours, theirs) = (held, more)
  sums = merged_entries(held, more)
  proof listings.listings_add(sums, ours, theirs, @table.counts(), @overflow.counts(size), from, to)
  sums
}
