// Building a new store from entries that are in order, for a resize, a merge or a large batch.
//
// The entries come from a source (sources.stet). This file has a shape chosen for them
// (sizing.stet), and a table of that shape drafted (drafting.stet and writer.stet).
part of runs

// Whether a table was built with these counts in this shape, or else they don't fit there.
pub spec fn is_built(built: Store?, counts: [Int], shape: Shape) -> Bool {
  store = built else return not room.fits(counts, shape)
  store.is_sound() and store.shape() == shape and store.counts() == counts
}

// Returns a table with the same counts in another shape, or none if they don't fit there.
internal fn Store.resized(self, shape: Shape) -> Store? {
  require shape.fingerprint_bits() == @shape().fingerprint_bits()
  proved require @is_sound()
  claim is_built(result, @counts(), shape)

  if @distinct > shape.capacity() { return none }
  built(shape, shape, 0, @source_for(shape), self)
}

// Returns a table with the sums of both tables' counts, each of which has to fit in an Int. It has
// this one's shape, doubled as often as it must be, or is none if that's over the limit.
internal fn Store.merged(self, other: Store, slot_limit: Int) -> Store? {
  require other.shape().fingerprint_bits() >= @shape().fingerprint_bits()
  spec sums = listings.added(@counts(), other.counts_for(@shape()))
  proved require @is_sound(), other.is_sound()
  claim is_built(result, sums, room.grown(@shape(), slot_limit, sums))

  // Longer fingerprints may land on far fewer, but equal ones settle it.
  if other.shape().fingerprint_bits() == @shape().fingerprint_bits()
      and other.distinct > max(slot_limit, @shape().slots()) {
    proof {
      other.cutting_keeps_the_total(@shape())
      room.each_count_takes_a_slot(other.counts(), room.grown(@shape(), slot_limit, sums))
      room.higher_lists_take_more(other.counts(), sums, room.grown(@shape(), slot_limit, sums))
    }

    return none
  }

  @with_added(other.source_for(@shape()), slot_limit, other.shortened_for(@shape()))
}

// Like `merged`, for any entries that come in buckets.
internal fn Store.with_added<T: Bucketed>(
  self,
  source: Source,
  slot_limit: Int,
  more: T,
) -> Store? {
  spec sums = listings.added(@counts(), more.bucketed_counts())
  proved require @is_sound(), source.describes(more, @shape())
  claim is_built(result, sums, room.grown(@shape(), slot_limit, sums))

  both = Source { ..source, most_entries: @distinct + source.most_entries }
  rebuilt(@shape(), slot_limit, both, Sum { store: self, more })
}

// Builds the smallest table that holds the entries, by doubling `smallest` within the limit.
//
// Counting the entries first would take nearly as long as writing them. So this judges the size
// from the first bucket, and starts again in the rare case that it was wrong.
fn rebuilt<T: Bucketed>(smallest: Shape, slot_limit: Int, source: Source, counted: T) -> Store? {
  spec counts = counted.bucketed_counts()
  proved require source.describes(counted, smallest)
  claim is_built(result, counts, room.grown(smallest, slot_limit, counts))

  var sample = Census {}
  sample.include_each(counted.entries_of(source, 0))
  scale = min(1 << source.bucket_bits, source.most_entries / max(sample.entries, 1))
  built(fitting(smallest, slot_limit, sample, scale), smallest, slot_limit, source, counted)
}

// Like `rebuilt`, with a guess at the shape.
fn built<T: Bucketed>(
  guess: Shape,
  smallest: Shape,
  slot_limit: Int,
  source: Source,
  counted: T,
) -> Store? {
  spec counts = counted.bucketed_counts()
  proved require source.describes(counted, smallest), source.describes(counted, guess)
  claim is_built(result, counts, room.grown(smallest, slot_limit, counts))

  var shape = guess, is_sure_to_fit = false
  loop {
    draft = drafted(shape, source, counted, is_sure_to_fit) else {
      shape = try shape_for(smallest, slot_limit, source, counted)
      is_sure_to_fit = true
      continue
    }

    needed = fitting(smallest, slot_limit, draft.census, 1)
    proof draft.census.grows_as_the_counts_do(counts, smallest, slot_limit)
    if needed == shape { return draft.finished() }
    shape = needed
  }
}
