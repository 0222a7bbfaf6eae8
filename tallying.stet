// Adds a batch's clear fragments to a table, which grows as it would for one at a time.
//
// The way to add a batch is chosen by its whole size, which is at least how many it adds.
import ./table/listings
import ./table/room
import ./runs { Source, Table, impossible }
import ./reads/buckets { Buckets }
import ./reads/fragments { Fragments, Hasher }

// How many fragments are hashed at a time. Their fingerprints stay in a core's cache.
pub const share_size = 2048

// The most fragments that are sorted at a time, which bounds the memory that sorting takes.
const round_size = 1 << 24

// Whether a table can be asked to count these fragments.
pub spec fn can_ask(table: Table, all: Fragments, hasher: Hasher) -> Bool {
  table.can_count(all.hashed(hasher))
    and hasher.bits == table.shape.home_bits + table.shape.remainder_bits
}

// Returns false, and changes nothing, if they don't all fit.
internal fn add_fragments(
  edit table: Table,
  all: Fragments,
  hasher: Hasher,
  slot_limit: Int,
) -> Bool {
  spec wanted = room.with_each((old table).counts(), all.hashed(hasher))
  proved require can_ask(table, all, hasher)
  claim result == room.can_fit(wanted, old table.shape, slot_limit)
  claim if result {
    table.has_grown_for(wanted, old table.shape, slot_limit)
  } else {
    identical(table, old table)
  }

  if table.is_sure_to_fit(all.size, slot_limit) {
    proof {
      room.each_adds_one(table.counts(), all.hashed(hasher))
      room.spare_slots_are_few(table.counts(), all.size, table.shape, slot_limit)
      room.fewer_adds_have_room(
        table.counts(),
        all.size,
        all.hashed(hasher).size,
        table.shape,
        slot_limit,
      )
      room.spare_slots_are_enough(table.counts(), wanted, table.shape, slot_limit)
    }

    add_in_rounds(edit table, all, hasher, slot_limit)
    return true
  }

  if table.dwarfs(all.size) {
    entries = buckets.entries_from(all.clear_fingerprints(hasher))
    prove every entry in entries { entry.fingerprint < table.counts().size } by {
      prove listings.tally(entries, entry.fingerprint) > 0
    }

    prove listings.with_entries(table.counts(), entries) == wanted
    return table.add_few(entries, slot_limit)
  }

  add_on_trial(edit table, all, hasher, slot_limit)
}

// Tries a batch that may not fit on a copy, which costs little beside a batch this large.
//
// A refusal may take just one table of the largest size, and a copy that doubled to that would hold
// half as much again. So one that outgrows a quarter of that size is dropped, and the batch starts
// over in the largest.
fn add_on_trial(edit table: Table, all: Fragments, hasher: Hasher, slot_limit: Int) -> Bool {
  spec wanted = room.with_each((old table).counts(), all.hashed(hasher))
  proved require can_ask(table, all, hasher)
  claim result == room.can_fit(wanted, old table.shape, slot_limit)
  claim if result {
    table.has_grown_for(wanted, old table.shape, slot_limit)
  } else {
    identical(table, old table)
  }

  largest = table.shape.largest(slot_limit)
  proof {
    table.sizes_are_right()
    room.largest_holds_the_most(table.counts(), table.shape, slot_limit)
    room.three_sizes_are_enough(wanted, table.shape, slot_limit, largest.slots() / 4)
  }

  if tried(copy table, all, hasher, largest.slots() / 4) is some(small) {
    table = small
    return true
  }

  if table.shape == largest { return false }
  roomy = table.resized(largest) else impossible("a larger table has room for the old counts")
  filled = tried(roomy, all, hasher, slot_limit) else return false
  table = filled.resized(table.shape.largest(largest.slots() / 2)) else filled
  true
}

// Returns the table with all the fragments, or none if they don't fit.
fn tried(take table: Table, all: Fragments, hasher: Hasher, slot_limit: Int) -> Table? {
  spec wanted = room.with_each((old table).counts(), all.hashed(hasher))
  proved require can_ask(table, all, hasher)
  claim runs.is_built(result, wanted, room.grown(old table.shape, slot_limit, wanted))

  if add_in_turn(edit table, all, hasher, slot_limit) { table } else { none }
}

fn add_in_rounds(edit table: Table, all: Fragments, hasher: Hasher, slot_limit: Int) {
  spec before = old table
  spec hashed = all.hashed(hasher)
  spec wanted = room.with_each(before.counts(), hashed)
  proved require can_ask(table, all, hasher), room.can_fit(wanted, table.shape, slot_limit)
  proved require all.size < 1 << hasher.bits
  claim table.has_grown_for(wanted, before.shape, slot_limit)

  proof table.sizes_are_right()
  for number, round in all.shares(round_size) {
    invariant table.has_counted_first(
      before,
      hashed,
      all.clear_before(hasher.reading, number, round_size),
      slot_limit,
    )

    proof all.share_is_within(round, hasher, number, round_size)
    proof table.counts_the_next(
      before,
      hashed,
      all.clear_before(hasher.reading, number, round_size),
      all.clear_before(hasher.reading, number + 1, round_size),
      slot_limit,
    )
    add_round(edit table, round, hasher, slot_limit)
  }
}

fn add_round(edit table: Table, round: Fragments, hasher: Hasher, slot_limit: Int) {
  spec wanted = room.with_each((old table).counts(), round.hashed(hasher))
  proved require can_ask(table, round, hasher), room.can_fit(wanted, table.shape, slot_limit)
  proved require round.size < 1 << hasher.bits
  claim table.has_grown_for(wanted, old table.shape, slot_limit)

  // Sorting them into a new table is quicker, unless they're few beside the table's size.
  if round.size < max(table.shape.slots() / 8, 1 << 14) {
    if not add_in_turn(edit table, round, hasher, slot_limit) {
      impossible("there was room for each fragment to take a slot")
    }

    return
  }

  bucket_bits = runs.bucket_bits_for(max(round.size, table.shape.slots()))

  // This is what `Buckets.new` requires, so it won't panic.
  prove 0 < bucket_bits < hasher.bits
  sorted = Buckets.new(round, hasher, bucket_bits)
  source = Source { fingerprint_bits: hasher.bits, bucket_bits, most_entries: round.size }
  prove listings.added(table.counts(), sorted.counts()) == wanted
  table = table.with_added(source, slot_limit, sorted)
    else impossible("there was room for each fragment to take a slot")
}

// If it returns false, some of the fragments may have been counted.
fn add_in_turn(edit table: Table, all: Fragments, hasher: Hasher, slot_limit: Int) -> Bool {
  spec before = old table
  spec hashed = all.hashed(hasher)
  spec wanted = room.with_each(before.counts(), hashed)
  proved require can_ask(table, all, hasher)
  claim result == room.can_fit(wanted, before.shape, slot_limit)
  claim if result { table.has_grown_for(wanted, before.shape, slot_limit) }

  for number, share in all.shares(share_size) {
    invariant table.has_counted_first(
      before,
      hashed,
      all.clear_before(hasher.reading, number, share_size),
      slot_limit,
    )

    proof all.share_is_within(share, hasher, number, share_size)
    proof table.counts_the_next(
      before,
      hashed,
      all.clear_before(hasher.reading, number, share_size),
      all.clear_before(hasher.reading, number + 1, share_size),
      slot_limit,
    )
    if not table.add_all_growing(share.clear_fingerprints(hasher), slot_limit) { return false }
  }

  true
}
