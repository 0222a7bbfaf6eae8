// What rank tells about a row that's laid out.
part of rows

pub proof fn ends_rise(slots: [Slot], low: Int, high: Int) {
  require 0 <= low <= high
  decreases high
  claim 0 <= ends_below(slots, high) - ends_below(slots, low) <= high - low
  claim if low < high and low < slots.size and is_end(slots[low]) {
    ends_below(slots, low) < ends_below(slots, high)
  }

  if low < high { ends_rise(slots, low, high - 1) }
}

pub proof fn homes_rise(homes: [Bool], low: Int, high: Int) {
  require 0 <= low <= high
  decreases high
  claim 0 <= homes_below(homes, high) - homes_below(homes, low) <= high - low
  claim if low < high and low < homes.size and homes[low] {
    homes_below(homes, low) < homes_below(homes, high)
  }

  if low < high { homes_rise(homes, low, high - 1) }
}

// Ranges of slots that have their run ends in the same places have as many.
pub proof fn same_ends(ours: [Slot], from: Int, theirs: [Slot], their_from: Int, size: Int) {
  require size >= 0, 0 <= from <= ours.size - size, 0 <= their_from <= theirs.size - size
  require every at in from..from + size {
    is_end(ours[at]) == is_end(theirs[at - from + their_from])
  }

  decreases size
  claim ends_below(ours, from + size) - ends_below(ours, from)
    == ends_below(theirs, their_from + size) - ends_below(theirs, their_from)

  if size > 0 { same_ends(ours, from, theirs, their_from, size - 1) }
}

pub proof fn same_homes(ours: [Bool], from: Int, theirs: [Bool], their_from: Int, size: Int) {
  require size >= 0, 0 <= from <= ours.size - size, 0 <= their_from <= theirs.size - size
  require every at in from..from + size { ours[at] == theirs[at - from + their_from] }
  decreases size
  claim homes_below(ours, from + size) - homes_below(ours, from)
    == homes_below(theirs, their_from + size) - homes_below(theirs, their_from)

  if size > 0 { same_homes(ours, from, theirs, their_from, size - 1) }
}

pub proof fn no_run_ends_early(row: Row, at: Int) {
  require row.is_packed(), 0 <= at <= row.slots.size
  claim row.open_runs(at) >= 0

  if at > 0 { no_run_ends_early(row, at - 1) }
}

// A slot is in the run of just one home, which isn't above it.
pub proof fn runs_follow_their_homes(row: Row, at: Int, home: Int) {
  require row.is_packed(), row.is_in_run(at, home)
  claim home <= at
}

pub proof fn runs_are_in_order(row: Row, low: Int, low_home: Int, high: Int, high_home: Int) {
  require row.is_in_run(low, low_home), row.is_in_run(high, high_home), low <= high
  claim low_home <= high_home
}

pub proof fn entry_is_at(row: Row, first: Int, last: Int, home: Int, remainder: Int) {
  require runs_are_sorted(row.slots), row.is_entry(last, home, remainder)
  require are_digits(row.slots, first, last)
  claim row.entry(home, remainder) == values(row.slots, first, last + 1)
}
