// Telling where a table is crowded, and all the thresholds for that.
//
// An add goes through the slots from its home to the next empty one. That's a few if the
// fingerprints are evenly spread, but it may be most of the table if they all lie in part of their
// range, as the first of a sample do when it comes in order of fingerprint.
part of runs

// Evenly spread fingerprints hardly ever fill this many groups in a row, even in a full table.
const unlikely_groups = 1024

// Nor do they make a run that covers this many.
const long_run_groups = 3

// Nor do this many of them lie within this few homes.
const dense_entries = 64
const dense_homes = 16

// Once a table has been found crowded, it only takes an add that's this near enough empty slots.
const nearby_groups = 8

// Until then, only the adds of 1 fingerprint in 2^spot_check_bits look for crowding.
const spot_check_bits = 5

// Whether some groups from a fingerprint's home lack the empty slots that an add wants, or a run on
// the way to those is far too long or far too late. It reads only the groups' headers.
fn Table.is_crowded_at(self, fingerprint: u64, wanted: Size, groups: Size) -> Bool {
  planes = @shape.planes()
  home = @shape.home(fingerprint)
  end = @groups.size / slots.group_bytes(planes)
  var empty = 0, groups_in_run = 0
  for group in home >> 4..(home >> 4) + groups {
    if group == end { return false }
    kinds = slots.kinds(@groups, planes, group)
    empty += bits.from(kinds.used() ^ 0xffff, max(home - 16 * group, 0)).count_ones()
    if empty >= wanted { return false }

    groups_in_run = if kinds.run_ends() == 0 and kinds.used() == 0xffff {
      groups_in_run + 1
    } else {
      0
    }

    if groups_in_run == long_run_groups { return true }
    if slots.stored_open_runs(@groups, planes, group) == slots.many_open_runs { return true }
  }

  true
}

// Returns how many of some entries, which are in order, come before the first that are dense. A
// lookup among those would be slow.
fn sparse_start(entries: [Entry], shape: Shape) -> Size {
  claim result <= entries.size

  for at in 0..entries.size - (dense_entries - 1) by dense_entries {
    (first, last) = (entries[at], entries[at + dense_entries - 1])
    if shape.home(last.fingerprint) < shape.home(first.fingerprint) + dense_homes { return at }
  }

  entries.size
}

// Picks a fingerprint by all of its bits, since a sample may have been chosen by some.
inline fn is_spot_check(fingerprint: u64) -> Bool {
  (fingerprint *% 0x9e37_79b9_7f4a_7c15) >> (64 - spot_check_bits) == 0
}
