// Writing an entry after all of a row's others keeps the row laid out.
part of rows

// Whether a row's last entry ends just before `end`, and has this home, or else there's none.
pub spec fn Row.ends_at(self, end: Int, last_home: Int) -> Bool {
  0 <= end <= @slots.size
    and @homes.size == @slots.size
    and (if end == 0 {
      last_home == -1
    } else {
      @is_in_run(end - 1, last_home) and is_end(@slots[end - 1])
    })
    and (every at in end..@slots.size { not is_used(@slots[at]) })
    and every at in last_home + 1..@homes.size { not @homes[at] }
}

// Whether the only change is that an entry with these values has been written last.
pub spec fn Row.is_after_appending(
  self,
  before: Row,
  end: Int,
  last_home: Int,
  home: Int,
  entry: [Int],
) -> Bool {
  first = max(end, home)
  last = first + entry.size - 1
  0 <= home < before.homes.size
    and end >= 0
    and first <= last < before.slots.size
    and @slots.size == before.slots.size
    and @homes == before.homes.with_item_at(home, true)
    and (every at in 0..end {
      @slots[at]
        == if at == end - 1 {
          Slot { ..before.slots[at], is_marked: home != last_home }
        } else {
          before.slots[at]
        }
    })
    and (every at in first..last + 1 {
      @slots[at].is_marked
        and @slots[at].is_remainder == (at == last)
        and @slots[at].value == entry[at - first]
    })
    and every at in end..@slots.size { first <= at <= last or not is_used(@slots[at]) }
}

spec fn has_appended_ranks(
  after: Row,
  before: Row,
  end: Int,
  last_home: Int,
  home: Int,
  last: Int,
) -> Bool {
  size = before.slots.size
  runs = ends_below(before.slots, end)
  is_new = Int(home != last_home)
  (every at in last_home + 1..size + 1 { homes_below(before.homes, at) == runs })
    and (every at in 0..size + 1 {
      homes_below(after.homes, at)
        == homes_below(before.homes, at) + if at > home { is_new } else { 0 }
    })
    and (every at in 0..end {
      ends_below(after.slots, at) == ends_below(before.slots, at)
        and ends_below(before.slots, at) < runs
    })
    and every at in end..size + 1 {
      ends_below(after.slots, at) == runs + is_new - Int(at <= last)
    }
}

proof fn ranks_after_appending(
  after: Row,
  before: Row,
  end: Int,
  last_home: Int,
  home: Int,
  entry: [Int],
) {
  require before.ends_at(end, last_home),
    after.is_after_appending(before, end, last_home, home, entry),
    last_home <= home

  spec last = max(end, home) + entry.size - 1
  claim has_appended_ranks(after, before, end, last_home, home, last)

  prove every at in 0..end { ends_below(after.slots, at) == ends_below(before.slots, at) }
}

proof fn appending_keeps_the_layout(
  after: Row,
  before: Row,
  end: Int,
  last_home: Int,
  home: Int,
  entry: [Int],
) {
  require before.is_laid_out(),
    before.ends_at(end, last_home),
    after.is_after_appending(before, end, last_home, home, entry)
  require last_home < home
    or (last_home == home and before.remainder_at(end - 1) < entry[entry.size - 1] / 16)

  spec last = max(end, home) + entry.size - 1

  require has_appended_ranks(after, before, end, last_home, home, last)

  claim after.is_laid_out() and after.ends_at(last + 1, home)
  claim after.has_entry(max(end, home), last, home, entry[entry.size - 1] / 16)

  if end > 0 { runs_follow_their_homes(before, end - 1, last_home) }
}

proof fn appending_keeps_an_entry(
  after: Row,
  before: Row,
  end: Int,
  last_home: Int,
  home: Int,
  entry: [Int],
  other_home: Int,
  other: Int,
) {
  require before.is_laid_out(),
    before.ends_at(end, last_home),
    after.is_after_appending(before, end, last_home, home, entry)

  spec last = max(end, home) + entry.size - 1

  require last_home <= home,
    has_appended_ranks(after, before, end, last_home, home, last),
    after.is_laid_out()
  require after.is_entry(last, home, entry[entry.size - 1] / 16),
    other_home != home or other != entry[entry.size - 1] / 16

  claim after.entry(other_home, other) == before.entry(other_home, other)

  spec was_at = before.search(other_home, other, before.slots.size)
  if was_at < 0 {
    spec found = after.search(other_home, other, after.slots.size)
    if found == last { runs_are_in_order(after, last, home, last, other_home) }
  } else {
    entry_moves(
      before,
      after,
      first_digit(before.slots, was_at),
      was_at,
      0,
      other_home,
      other_home,
      other,
    )
  }
}

pub proof fn entry_is_appended(
  after: Row,
  before: Row,
  end: Int,
  last_home: Int,
  home: Int,
  entry: [Int],
) {
  require before.is_laid_out(),
    before.ends_at(end, last_home),
    after.is_after_appending(before, end, last_home, home, entry)

  spec remainder = entry[entry.size - 1] / 16

  require last_home < home or (last_home == home and before.remainder_at(end - 1) < remainder)

  spec last = max(end, home) + entry.size - 1
  claim after.is_laid_out()
    and after.ends_at(last + 1, home)
    and after.remainder_at(last) == remainder
  claim after.entry(home, remainder) == entry and after.has_the_others_of(before, home, remainder)

  ranks_after_appending(after, before, end, last_home, home, entry)
  appending_keeps_the_layout(after, before, end, last_home, home, entry)
  prove every other_home in 0..after.slots.size {
    every other in 0..1 << 60 {
      (other_home == home and other == remainder)
        or after.entry(other_home, other) == before.entry(other_home, other)
    }
  } by {
    appending_keeps_an_entry(after, before, end, last_home, home, entry, other_home, other)
  }
}

pub proof fn empty_rows_store_zeros(row: Row, counts: [Int], shape: Shape) {
  require row.is_empty(), every count in counts { count == 0 }
  claim row.stores(counts, shape)
}
