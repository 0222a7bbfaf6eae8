// Going through a whole table in order of fingerprint, which needs no rank or select.
part of runs

pub data Entry { fingerprint: u64, count: Count }

// A bucket holds the fingerprints that share this many leading bits.
pub type BucketBits = Int where 0 <= it <= 42

// Reads a table's entries, from the lowest fingerprint to the highest. It takes the bits of 64
// slots at a time, so that few of its branches depend on them.
pub type Entries {
  groups: [u8],
  shape: Shape,
  last_block: Size,

  // The block of the run that's being read, and the homes there whose runs haven't been finished.
  home_block: Size,
  homes: u64,

  // The block of the last entry that was read, without that entry and those before it.
  slot_block: Size,
  kinds: Kinds,

  // The slot after that entry.
  at: Size,
}

pub fn Table.entries(self) -> Entries { @entries_of_blocks(0, (@shape.slots() >> 6) - 1) }

// Reads the entries whose homes are in these blocks.
inline fn Table.entries_of_blocks(self, first_block: Size, last_block: Size) -> Entries {
  planes = @shape.planes()
  at = @run_start(64 * first_block)

  // If the earlier runs take the table's last slot, there's nothing to read.
  slot_block = min(at >> 6, @groups.size / block_bytes(@shape) - 1)
  kinds = slots.block_kinds(@groups, planes, slot_block)
  Entries {
    groups: @groups,
    shape: @shape,
    last_block,
    home_block: first_block,
    homes: slots.block_homes(@groups, planes, first_block),
    slot_block,
    kinds: Kinds { ..kinds, remainders: bits.from(kinds.remainders, at & 63) },
    at,
  }
}

pub Entries is Iterator {
  inline fn next(edit self) -> Entry? { unrolled(@shape.planes(), planes => @next_with(planes)) }
}

inline fn Entries.next_with(edit self, planes: Planes) -> Entry? {
  while @homes == 0 {
    if @home_block == @last_block { return none }
    @home_block += 1
    @homes = slots.block_homes(@groups, planes, @home_block)
  }

  while @kinds.remainders == 0 {
    @slot_block += 1
    @kinds = slots.block_kinds(@groups, planes, @slot_block)
  }

  home = 64 * @home_block + @homes.trailing_zeros()
  lane = @kinds.remainders.trailing_zeros()
  span = Span { first: max(@at, home), last: 64 * @slot_block + lane }
  @homes &= @homes - ((@kinds.marks >> lane) & 1)
  @kinds.remainders &= @kinds.remainders - 1
  @at = span.last + 1
  Entry {
    fingerprint: @shape.fingerprint(home, remainder_in(slots.value(@groups, planes, span.last))),
    count: read_count(@groups, @shape, planes, span),
  }
}

// Returns the entries in one of 2^bucket_bits equal ranges of fingerprints.
pub simd fn Table.bucket(self, bucket_bits: BucketBits, number: Size) -> List<Entry> {
  low_bits = @shape.home_bits - 6 - bucket_bits
  first_block = if low_bits >= 0 { number << low_bits } else { number >> -low_bits }
  last_block = first_block + (1 << max(low_bits, 0)) - 1
  var entries = List<Entry>()
  entries.reserve(@distinct >> bucket_bits)
  unrolled(@shape.planes(), planes => {
    var reader = @entries_of_blocks(first_block, last_block)
    while reader.next_with(planes) is some(entry) { entries.push(entry) }
  })

  // A small table's block spans several buckets.
  if low_bits < 0 {
    entries.retain(
      entry => entry.fingerprint >> (@shape.fingerprint_bits() - bucket_bits) == u64(number)
    )
  }

  entries
}

// Merges two lists that are in order of fingerprint. Each sum has to fit in an Int.
pub fn summed(take ours: List<Entry>, take theirs: List<Entry>) -> List<Entry> {
  if ours.is_empty() { return theirs }
  if theirs.is_empty() { return ours }

  var sums = List<Entry>(), our_at = 0, their_at = 0
  sums.reserve(ours.size + theirs.size)

  // Which list goes next is a coin toss, so this doesn't branch on it.
  while our_at < ours.size and their_at < theirs.size {
    (our, their) = (ours[our_at], theirs[their_at])
    takes_ours = Int(our.fingerprint <= their.fingerprint)
    takes_theirs = Int(their.fingerprint <= our.fingerprint)
    sums.push(Entry {
      fingerprint: min(our.fingerprint, their.fingerprint),
      count: (our.count & -takes_ours) + (their.count & -takes_theirs),
    })

    our_at += takes_ours
    their_at += takes_theirs
  }

  sums.extend(ours[our_at..])
  sums.extend(theirs[their_at..])
  sums
}
