// Building a new store from entries that are in order, for a resize, a merge or a large batch.
//
// sources.stet gives the entries, sizing.stet chooses a shape for them, drafting.stet drafts a
// table of that shape, and writer.stet fills its slots. This file puts those steps together.
part of runs

// Whether a store was built with these counts in this shape, or else they don't fit there.
pub spec fn is_built(built: Store?, counts: [Int], shape: Shape) -> Bool {
  store = built else return not room.fits(counts, shape)
  store.is_sound() and store.shape() == shape and store.counts() == counts
}

// Returns a store with the same counts in another shape, or none if they don't fit there.
internal fn Store.resized(self, shape: Shape) -> Store? {
  require shape.fingerprint_bits() == @shape().fingerprint_bits()
  proved require @is_sound()
  claim is_built(result, @counts(), shape)

  if @distinct > shape.capacity() { return none }

  // Starting from this shape, with no room to double, makes it the only one that's tried.
  source = @source_for(shape)
  built_from_guess(guess: shape, smallest: shape, slot_limit: 0, source: source, counted: self)
}

// Returns a store with the sums of both stores' counts, each of which has to fit in an Int. It has
// this one's shape, doubled as often as it must be, or is none if that's over the limit.
internal fn Store.merged(self, other: Store, slot_limit: Int) -> Store? {
  require other.shape().fingerprint_bits() >= @shape().fingerprint_bits()
  spec sums = listings.added(@counts(), other.counts_for(@shape()))
  proved require @is_sound(), other.is_sound()
  claim is_built(result, sums, room.grown(@shape(), slot_limit, sums))

  // Longer fingerprints may land on far fewer, but equal ones settle it.
  if other.shape().fingerprint_bits() == @shape().fingerprint_bits()
      and other.distinct > max(slot_limit, @shape().slots()) {
    proof {
      other.cutting_keeps_the_total(@shape())
      room.each_count_takes_a_slot(other.counts(), room.grown(@shape(), slot_limit, sums))
      room.higher_lists_take_more(other.counts(), sums, room.grown(@shape(), slot_limit, sums))
    }

    return none
  }

  @with_added(other.source_for(@shape()), slot_limit, other.shortened_for(@shape()))
}

// Like `merged`, for any entries that come in buckets.
internal fn Store.with_added<T: Bucketed>(
  self,
  source: Source,
  slot_limit: Int,
  more: T,
) -> Store? {
  spec sums = listings.added(@counts(), more.bucketed_counts())
  proved require @is_sound(), source.describes(more, @shape())
  claim is_built(result, sums, room.grown(@shape(), slot_limit, sums))

  both = Source { ..source, most_entries: @distinct + source.most_entries }
  built_to_fit(@shape(), slot_limit, both, Sum { store: self, more })
}

// Builds the smallest store that holds the entries, by doubling `smallest` within the limit.
//
// It guesses the shape, since counting the entries would take nearly as long as writing them.
fn built_to_fit<T: Bucketed>(
  smallest: Shape,
  slot_limit: Int,
  source: Source,
  counted: T,
) -> Store? {
  spec counts = counted.bucketed_counts()
  proved require source.describes(counted, smallest)
  claim is_built(result, counts, room.grown(smallest, slot_limit, counts))

  guess = shape_by_sampling(smallest, slot_limit, source, counted)
  built_from_guess(guess, smallest, slot_limit, source, counted)
}

// Drafts a table in the shape that was guessed, and starts again in the rare case that the entries
// need another. Only the time depends on the guess.
fn built_from_guess<T: Bucketed>(
  guess: Shape,
  smallest: Shape,
  slot_limit: Int,
  source: Source,
  counted: T,
) -> Store? {
  spec counts = counted.bucketed_counts()
  proved require source.describes(counted, smallest), source.describes(counted, guess)
  claim is_built(result, counts, room.grown(smallest, slot_limit, counts))

  var shape = guess, keeps_all_left_over = false
  loop {
    draft = drafted(shape, source, counted, keeps_all_left_over) else {
      // The entries are crowded, or far too many for this shape, so find out whether they fit.
      shape = try shape_by_counting(smallest, slot_limit, source, counted)
      keeps_all_left_over = true
      continue
    }

    needed = shape_for_census(smallest, slot_limit, draft.census, 1)
    proof draft.census.grows_as_the_counts_do(counts, smallest, slot_limit)
    if needed == shape { return draft.finished() }
    shape = needed
  }
}
