// Empty rows, and rows that are put end to end.
part of rows

pub proof fn empty_rows_have_no_entries(row: Row) {
  require row.is_empty()
  claim row.is_laid_out() and every at in 0..row.slots.size + 1 { row.open_runs(at) == 0 }
  claim every home in 0..row.slots.size {
    every remainder in 0..1 << 60 { row.entry(home, remainder) == [] }
  }
}

pub spec fn is_joined(both: Row, low: Row, high: Row) -> Bool {
  size = low.slots.size
  both == low.followed_by(high)
    and (every at in 0..both.slots.size + 1 {
      ends_below(both.slots, at)
        == if at <= size {
          ends_below(low.slots, at)
        } else {
          ends_below(low.slots, size) + ends_below(high.slots, at - size)
        }
    })
    and every at in 0..both.slots.size + 1 {
      homes_below(both.homes, at)
        == if at <= size {
          homes_below(low.homes, at)
        } else {
          homes_below(low.homes, size) + homes_below(high.homes, at - size)
        }
    }
}

pub proof fn joined_rows_are_laid_out(low: Row, high: Row) {
  require low.is_laid_out(), high.is_laid_out()

  spec both = low.followed_by(high)
  claim is_joined(both, low, high) and both.is_laid_out()

  spec size = low.slots.size
  prove every at in 0..both.slots.size + 1 {
    ends_below(both.slots, at)
      == if at <= size {
        ends_below(low.slots, at)
      } else {
        ends_below(low.slots, size) + ends_below(high.slots, at - size)
      }
  }

  prove every at in 0..both.slots.size + 1 {
    homes_below(both.homes, at)
      == if at <= size {
        homes_below(low.homes, at)
      } else {
        homes_below(low.homes, size) + homes_below(high.homes, at - size)
      }
  }

  prove every upper in 0..both.slots.size {
    every lower in 0..upper {
      if both.slots[lower].is_remainder
          and both.slots[upper].is_remainder
          and ends_below(both.slots, lower) == ends_below(both.slots, upper) {
        remainder_of(both.slots[lower]) < remainder_of(both.slots[upper])
      }
    }
  }
}

pub proof fn runs_stay_in_their_row(both: Row, low: Row, high: Row, at: Int, home: Int) {
  require low.is_packed(), high.is_packed(), is_joined(both, low, high)

  spec size = low.slots.size
  claim both.is_in_run(at, home)
    == (low.is_in_run(at, home) or high.is_in_run(at - size, home - size))
}

pub proof fn joined_rows_keep_their_entries(low: Row, high: Row, home: Int, remainder: Int) {
  require low.is_laid_out(), high.is_laid_out()

  spec size = low.slots.size
  spec both = low.followed_by(high)
  claim both.entry(home, remainder)
    == if home < size { low.entry(home, remainder) } else { high.entry(home - size, remainder) }

  joined_rows_are_laid_out(low, high)
  spec own = if home < size { low } else { high }
  spec start = if home < size { 0 } else { size }
  spec last = own.search(home - start, remainder, own.slots.size)
  if last < 0 {
    spec found = both.search(home, remainder, both.slots.size)
    runs_stay_in_their_row(both, low, high, found, home)
  } else {
    entry_moves(own, both, first_digit(own.slots, last), last, start, home - start, home, remainder)
  }
}

// Empty slots at the end change nothing.
pub proof fn padding_is_harmless(row: Row, padding: Row, at: Int, home: Int, slot: Slot) {
  require row.is_laid_out(), padding.is_empty(), row.can_add(at, home, slot)

  spec both = row.followed_by(padding)
  claim both.is_laid_out() and both.can_add(at, home, slot) and both.has_the_others_of(row, -1, -1)
  claim every k in 0..both.slots.size + 1 {
    both.open_runs(k) == if k <= row.slots.size { row.open_runs(k) } else { 0 }
  }

  joined_rows_are_laid_out(row, padding)
  prove every k in 0..both.slots.size { both.is_in_run(k, home) == row.is_in_run(k, home) }
  prove every other_home in 0..both.slots.size {
    every other in 0..1 << 60 {
      both.entry(other_home, other) == row.entry(other_home, other)
    }
  }
}

pub proof fn adding_after_padding(
  row: Row,
  padding: Row,
  after: Row,
  at: Int,
  home: Int,
  slot: Slot,
) {
  require row.is_laid_out(), padding.is_empty(), row.can_add(at, home, slot)

  spec both = row.followed_by(padding)

  require after.is_after_adding(both, at, home, slot), after.slots.size == both.slots.size

  claim after.is_after_adding(row, at, home, slot)

  padding_is_harmless(row, padding, at, home, slot)
}

pub proof fn joined_rows_store_both(
  low: Row,
  high: Row,
  low_counts: [Int],
  high_counts: [Int],
  shape: Shape,
) {
  require low.stores(low_counts, shape), high.stores(high_counts, shape)
  require low_counts.size == low.slots.size * per_home(shape)
  claim low.followed_by(high).stores(low_counts + high_counts, shape)

  spec both = low.followed_by(high)
  joined_rows_are_laid_out(low, high)
  prove every home in 0..both.slots.size {
    every remainder in 0..1 << 60 {
      both.entry(home, remainder)
        == encoded(remainder, count_at(low_counts + high_counts, home, remainder, shape), shape)
    }
  } by {
    joined_rows_keep_their_entries(low, high, home, remainder)
  }
}
