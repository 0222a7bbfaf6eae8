// Adding a few entries to a large store, all or none, without copying or rebuilding it.
part of runs

// Whether this many entries are quicker to add one by one than to go through the whole store for.
pub fn Store.dwarfs(self, entries: Size) -> Bool { entries <= @shape().slots() / 32 }

// Adds entries that the store dwarfs, and doubles it if they need that. Returns false, and changes
// nothing, if they don't all fit.
//
// One doubling is always enough. It leaves 15 in 32 of the old number of slots free, and no entry
// takes more than 13.
internal fn Store.add_few(edit self, entries: [Entry], slot_limit: Int) -> Bool {
  spec before = old self
  spec wanted = listings.with_entries(before.counts(), entries)
  proved require @is_sound(), listings.are_within(entries, 0, @counts().size)
  proved require 32 * entries.size <= @shape().slots(),
    every count in wanted { count <= Int.max_value() }
  claim @has_all_or_none(wanted, before, slot_limit, result)

  proof room.capacity_is_15_in_16(@shape())
  if not @has_room(@more_slots_for(entries)) {
    doubled = @shape().doubled(slot_limit) else return false
    proof {
      room.doubling_adds_half(@counts(), @shape())
      listings.entries_take_13_at_most(@counts(), entries, doubled)
    }

    self = @resized(doubled) else impossible("a doubled store has room for the old counts")
  }

  @add_entries(entries)
  true
}

fn Store.more_slots_for(self, entries: [Entry]) -> Int {
  spec counts = @counts()
  proved require @is_sound(), listings.are_within(entries, 0, counts.size)
  claim @used_slots + result == room.slots_needed(listings.with_entries(counts, entries), @shape())

  proof @sizes_are_right()
  var more = 0
  for number, entry in entries {
    invariant @used_slots + more
      == room.slots_needed(listings.with_entries(counts, entries[..number]), @shape())

    proof listings.one_more_entry(counts, entries, number, @shape())
    if entries.get(number + lead) is some(later) { @prefetch(@shape().planes(), later.fingerprint) }
    more += @shape().more_slots(@count(entry.fingerprint), entry.count)
  }

  more
}

// Adds entries that fit.
fn Store.add_entries(edit self, entries: [Entry]) {
  spec held = (old self).counts()
  proved require @is_sound(), every entry in entries { entry.fingerprint < held.size }
  proved require room.fits(listings.with_entries(held, entries), @shape())
  claim @is_sound()
    and @shape() == (old self).shape()
    and @counts() == listings.with_entries(held, entries)

  for number, entry in entries {
    invariant @is_sound()
      and @shape() == (old self).shape()
      and @counts() == listings.with_entries(held, entries[..number])

    proof listings.one_more_entry(held, entries, number, @shape())
    _ = @add_checked(entry.fingerprint, entry.count)
      else impossible("there was room for all the entries")
  }
}
