// Adds a batch's clear fragments to a store, which grows as it would for one at a time.
//
// A batch takes the first of these routes that applies. They go by its whole size, with any unclear
// fragments, which is at least how many it adds.
// 1. If it's sure to fit, it's added in rounds, with no way back. A round that's worth sorting is
//    sorted on all cores, and the store is rebuilt with it. Any other is added in turn, which means
//    one fragment after another, on one core.
// 2. If the store dwarfs it, the slots that it needs are worked out first. If they're to be had,
//    it's then added in place.
// 3. Otherwise it's added in turn to a copy, on trial. If the copy outgrows a quarter of the
//    largest size allowed, the trial starts over at the largest.
import ./table/listings
import ./table/room
import ./runs { Source, Store, impossible }
import ./reads/buckets { Buckets }
import ./reads/fragments { Fragments, Hasher }

// How many fragments are hashed at a time. Their fingerprints stay in a core's cache.
pub const share_size = 2048

// The most fragments that are sorted at a time, which bounds the memory that sorting takes.
const round_size = 1 << 24

// Only fragments that are sure to fit can go in rounds.
table Way   | part_size: Size {
  in_rounds | round_size
  in_turn   | share_size
}

// Whether a store can be asked to count these fragments.
pub spec fn can_ask(store: Store, all: Fragments, hasher: Hasher) -> Bool {
  store.can_count(all.hashed(hasher))
    and hasher.bits == store.shape().home_bits + store.shape().remainder_bits
}

// Sorting a round into a new store is quicker than adding it in turn, unless it's small beside the
// store. It also has to make at least two buckets.
fn is_worth_sorting(round: Fragments, store: Store) -> Bool {
  round.size >= max(store.shape().slots() / 8, runs.slots_for_two_buckets)
}

// Returns false, and changes nothing, if they don't all fit.
internal fn add_fragments(
  edit store: Store,
  all: Fragments,
  hasher: Hasher,
  slot_limit: Int,
) -> Bool {
  spec wanted = room.with_each((old store).counts(), all.hashed(hasher))
  proved require can_ask(store, all, hasher)
  claim store.has_all_or_none(wanted, old store, slot_limit, result)

  if store.is_sure_to_fit(all.size, slot_limit) {
    proof {
      room.each_adds_one(store.counts(), all.hashed(hasher))
      room.spare_slots_are_few(store.counts(), all.size, store.shape(), slot_limit)
      room.fewer_adds_have_room(
        store.counts(),
        all.size,
        all.hashed(hasher).size,
        store.shape(),
        slot_limit,
      )
      room.spare_slots_are_enough(store.counts(), wanted, store.shape(), slot_limit)
    }

    return add_in_parts(edit store, all, hasher, slot_limit, :in_rounds)
  }

  if store.dwarfs(all.size) {
    entries = buckets.entries_from(all.clear_fingerprints(hasher))
    prove every entry in entries { entry.fingerprint < store.counts().size } by {
      prove listings.tally(entries, entry.fingerprint) > 0
    }

    proof store.sizes_are_right()
    return store.add_few(entries, slot_limit)
  }

  add_on_trial(edit store, all, hasher, slot_limit)
}

// Tries a batch that may not fit on a copy, which costs little beside a batch this large.
//
// A refusal may take just one table of the largest size, and a copy that doubled to that would hold
// half as much again. So one that outgrows a quarter of that size is dropped, and the batch starts
// over in the largest.
fn add_on_trial(edit store: Store, all: Fragments, hasher: Hasher, slot_limit: Int) -> Bool {
  spec wanted = room.with_each((old store).counts(), all.hashed(hasher))
  proved require can_ask(store, all, hasher)
  claim store.has_all_or_none(wanted, old store, slot_limit, result)

  largest = store.shape().largest(slot_limit)
  proof {
    room.largest_holds_the_most(store.counts(), store.shape(), slot_limit)
    room.three_sizes_are_enough(wanted, store.shape(), slot_limit, largest.slots() / 4)
  }

  if tried(copy store, all, hasher, largest.slots() / 4) is some(small) {
    store = small
    return true
  }

  if store.shape() == largest { return false }
  roomy = store.resized(largest) else impossible("a larger store has room for the old counts")
  filled = tried(roomy, all, hasher, slot_limit) else return false

  // A store may double only as often as its counts need. The trial went from a quarter of the
  // largest size straight to all of it, so half may still be enough.
  store = filled.resized(store.shape().largest(largest.slots() / 2)) else filled
  true
}

// Returns the store with all the fragments, or none if they don't fit.
fn tried(take store: Store, all: Fragments, hasher: Hasher, slot_limit: Int) -> Store? {
  spec wanted = room.with_each((old store).counts(), all.hashed(hasher))
  proved require can_ask(store, all, hasher)
  claim runs.is_built(result, wanted, room.grown((old store).shape(), slot_limit, wanted))

  if add_in_parts(edit store, all, hasher, slot_limit, :in_turn) { store } else { none }
}

// Adds the fragments a round or a share at a time. If it returns false, some of them may have been
// counted.
fn add_in_parts(
  edit store: Store,
  all: Fragments,
  hasher: Hasher,
  slot_limit: Int,
  way: Way,
) -> Bool {
  spec before = old store
  spec hashed = all.hashed(hasher)
  spec wanted = room.with_each(before.counts(), hashed)
  proved require can_ask(store, all, hasher)
  proved require if way is :in_rounds {
    room.can_fit(wanted, store.shape(), slot_limit) and all.size < 1 << hasher.bits
  }

  decreases way.part_size
  claim result == room.can_fit(wanted, before.shape(), slot_limit)
  claim if result { store.has_grown_for(wanted, before.shape(), slot_limit) }

  proof store.sizes_are_right()
  for number, part in all.shares(way.part_size) {
    spec done = all.clear_before(hasher.reading, number, way.part_size)

    invariant store.has_counted_first(before, hashed, done, slot_limit)

    spec end = all.clear_before(hasher.reading, number + 1, way.part_size)
    proof all.share_is_within(part, hasher, number, way.part_size)
    proof store.counts_the_next(before, hashed, done, end, slot_limit)
    match way {
      :in_rounds if is_worth_sorting(part, store) =>
        add_sorted(edit store, part, hasher, slot_limit)
      :in_rounds => if not add_in_parts(edit store, part, hasher, slot_limit, :in_turn) {
        impossible("there was room for each fragment to take a slot")
      }
      :in_turn => if not store.add_all_growing(part.clear_fingerprints(hasher), slot_limit) {
        return false
      }
    }
  }

  true
}

fn add_sorted(edit store: Store, round: Fragments, hasher: Hasher, slot_limit: Int) {
  spec wanted = room.with_each((old store).counts(), round.hashed(hasher))
  proved require can_ask(store, round, hasher), room.can_fit(wanted, store.shape(), slot_limit)
  proved require is_worth_sorting(round, store), round.size < 1 << hasher.bits
  claim store.has_grown_for(wanted, (old store).shape(), slot_limit)

  bucket_bits = runs.bucket_bits_for(max(round.size, store.shape().slots()))

  // This is what `Buckets.new` requires, so it won't panic.
  prove 0 < bucket_bits < hasher.bits
  sorted = Buckets.new(round, hasher, bucket_bits)
  source = Source { fingerprint_bits: hasher.bits, bucket_bits, most_entries: round.size }
  prove listings.added(store.counts(), sorted.counts()) == wanted
  store = store.with_added(source, slot_limit, sorted)
    else impossible("there was room for each fragment to take a slot")
}
