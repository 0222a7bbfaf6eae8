// Adds a batch's clear fragments to a store, which grows as it would for one at a time.
//
// The way to add a batch is chosen by its whole size, which is at least how many it adds.
import ./table/listings
import ./table/room
import ./runs { Source, Store, impossible }
import ./reads/buckets { Buckets }
import ./reads/fragments { Fragments, Hasher }

// How many fragments are hashed at a time. Their fingerprints stay in a core's cache.
pub const share_size = 2048

// The most fragments that are sorted at a time, which bounds the memory that sorting takes.
const round_size = 1 << 24

// Whether a store can be asked to count these fragments.
pub spec fn can_ask(store: Store, all: Fragments, hasher: Hasher) -> Bool {
  store.can_count(all.hashed(hasher))
    and hasher.bits == store.shape().home_bits + store.shape().remainder_bits
}

// Returns false, and changes nothing, if they don't all fit.
internal fn add_fragments(
  edit store: Store,
  all: Fragments,
  hasher: Hasher,
  slot_limit: Int,
) -> Bool {
  spec wanted = room.with_each((old store).counts(), all.hashed(hasher))
  proved require can_ask(store, all, hasher)
  claim store.has_all_or_none(wanted, old store, slot_limit, result)

  if store.is_sure_to_fit(all.size, slot_limit) {
    proof {
      room.each_adds_one(store.counts(), all.hashed(hasher))
      room.spare_slots_are_few(store.counts(), all.size, store.shape(), slot_limit)
      room.fewer_adds_have_room(
        store.counts(),
        all.size,
        all.hashed(hasher).size,
        store.shape(),
        slot_limit,
      )
      room.spare_slots_are_enough(store.counts(), wanted, store.shape(), slot_limit)
    }

    add_in_rounds(edit store, all, hasher, slot_limit)
    return true
  }

  if store.dwarfs(all.size) {
    entries = buckets.entries_from(all.clear_fingerprints(hasher))
    prove every entry in entries { entry.fingerprint < store.counts().size } by {
      prove listings.tally(entries, entry.fingerprint) > 0
    }

    proof store.sizes_are_right()
    prove listings.with_entries(store.counts(), entries) == wanted
    return store.add_few(entries, slot_limit)
  }

  add_on_trial(edit store, all, hasher, slot_limit)
}

// Tries a batch that may not fit on a copy, which costs little beside a batch this large.
//
// A refusal may take just one table of the largest size, and a copy that doubled to that would hold
// half as much again. So one that outgrows a quarter of that size is dropped, and the batch starts
// over in the largest.
fn add_on_trial(edit store: Store, all: Fragments, hasher: Hasher, slot_limit: Int) -> Bool {
  spec wanted = room.with_each((old store).counts(), all.hashed(hasher))
  proved require can_ask(store, all, hasher)
  claim store.has_all_or_none(wanted, old store, slot_limit, result)

  largest = store.shape().largest(slot_limit)
  proof {
    room.largest_holds_the_most(store.counts(), store.shape(), slot_limit)
    room.three_sizes_are_enough(wanted, store.shape(), slot_limit, largest.slots() / 4)
  }

  if tried(copy store, all, hasher, largest.slots() / 4) is some(small) {
    store = small
    return true
  }

  if store.shape() == largest { return false }
  roomy = store.resized(largest) else impossible("a larger store has room for the old counts")
  filled = tried(roomy, all, hasher, slot_limit) else return false
  store = filled.resized(store.shape().largest(largest.slots() / 2)) else filled
  true
}

// Returns the store with all the fragments, or none if they don't fit.
fn tried(take store: Store, all: Fragments, hasher: Hasher, slot_limit: Int) -> Store? {
  spec wanted = room.with_each((old store).counts(), all.hashed(hasher))
  proved require can_ask(store, all, hasher)
  claim runs.is_built(result, wanted, room.grown((old store).shape(), slot_limit, wanted))

  if add_in_turn(edit store, all, hasher, slot_limit) { store } else { none }
}

fn add_in_rounds(edit store: Store, all: Fragments, hasher: Hasher, slot_limit: Int) {
  spec before = old store
  spec hashed = all.hashed(hasher)
  spec wanted = room.with_each(before.counts(), hashed)
  proved require can_ask(store, all, hasher), room.can_fit(wanted, store.shape(), slot_limit)
  proved require all.size < 1 << hasher.bits
  claim store.has_grown_for(wanted, before.shape(), slot_limit)

  proof store.sizes_are_right()
  for number, round in all.shares(round_size) {
    invariant store.has_counted_first(
      before,
      hashed,
      all.clear_before(hasher.reading, number, round_size),
      slot_limit,
    )

    proof all.share_is_within(round, hasher, number, round_size)
    proof store.counts_the_next(
      before,
      hashed,
      all.clear_before(hasher.reading, number, round_size),
      all.clear_before(hasher.reading, number + 1, round_size),
      slot_limit,
    )
    add_round(edit store, round, hasher, slot_limit)
  }
}

fn add_round(edit store: Store, round: Fragments, hasher: Hasher, slot_limit: Int) {
  spec wanted = room.with_each((old store).counts(), round.hashed(hasher))
  proved require can_ask(store, round, hasher), room.can_fit(wanted, store.shape(), slot_limit)
  proved require round.size < 1 << hasher.bits
  claim store.has_grown_for(wanted, (old store).shape(), slot_limit)

  // Sorting them into a new store is quicker, unless they're few beside the store's size.
  if round.size < max(store.shape().slots() / 8, 1 << 14) {
    if not add_in_turn(edit store, round, hasher, slot_limit) {
      impossible("there was room for each fragment to take a slot")
    }

    return
  }

  bucket_bits = runs.bucket_bits_for(max(round.size, store.shape().slots()))

  // This is what `Buckets.new` requires, so it won't panic.
  prove 0 < bucket_bits < hasher.bits
  sorted = Buckets.new(round, hasher, bucket_bits)
  source = Source { fingerprint_bits: hasher.bits, bucket_bits, most_entries: round.size }
  prove listings.added(store.counts(), sorted.counts()) == wanted
  store = store.with_added(source, slot_limit, sorted)
    else impossible("there was room for each fragment to take a slot")
}

// If it returns false, some of the fragments may have been counted.
fn add_in_turn(edit store: Store, all: Fragments, hasher: Hasher, slot_limit: Int) -> Bool {
  spec before = old store
  spec hashed = all.hashed(hasher)
  spec wanted = room.with_each(before.counts(), hashed)
  proved require can_ask(store, all, hasher)
  claim result == room.can_fit(wanted, before.shape(), slot_limit)
  claim if result { store.has_grown_for(wanted, before.shape(), slot_limit) }

  for number, share in all.shares(share_size) {
    invariant store.has_counted_first(
      before,
      hashed,
      all.clear_before(hasher.reading, number, share_size),
      slot_limit,
    )

    proof all.share_is_within(share, hasher, number, share_size)
    proof store.counts_the_next(
      before,
      hashed,
      all.clear_before(hasher.reading, number, share_size),
      all.clear_before(hasher.reading, number + 1, share_size),
      slot_limit,
    )
    if not store.add_all_growing(share.clear_fingerprints(hasher), slot_limit) { return false }
  }

  true
}
