// Changing or adding a slot keeps a row laid out, and changes only that slot's entry.
part of rows

// An entry is the same if it has only moved.
proof fn entry_moves(
  before: Row,
  after: Row,
  first: Int,
  last: Int,
  by_slots: Int,
  home: Int,
  new_home: Int,
  remainder: Int,
) {
  require runs_are_sorted(before.slots), runs_are_sorted(after.slots)
  require before.has_entry(first, last, home, remainder)
  require after.has_entry(first + by_slots, last + by_slots, new_home, remainder)
  require every at in first..last + 1 { after.slots[at + by_slots].value == before.slots[at].value }
  claim after.entry(new_home, remainder) == before.entry(home, remainder)
}

pub proof fn others_stay_twice(first: Row, second: Row, third: Row, home: Int, remainder: Int) {
  require second.has_the_others_of(first, home, remainder),
    third.has_the_others_of(second, home, remainder)
  require first.homes.size <= second.slots.size, second.homes.size <= second.slots.size
  claim third.has_the_others_of(first, home, remainder)
}

pub proof fn value_changes(
  before: Row,
  first: Int,
  last: Int,
  home: Int,
  remainder: Int,
  at: Int,
  value: u64,
) {
  require before.is_laid_out(), before.has_entry(first, last, home, remainder), first <= at <= last
  require at < last or Int(value) / 16 == remainder

  spec after = Row {
    ..before,
    slots: before.slots.with_item_at(at, Slot { ..before.slots[at], value }),
  }

  claim after.is_laid_out() and after.has_entry(first, last, home, remainder)
  claim every k in 0..after.slots.size + 1 { after.open_runs(k) == before.open_runs(k) }
  claim after.entry(home, remainder)
    == before.entry(home, remainder).with_item_at(at - first, value)
  claim after.has_the_others_of(before, home, remainder)

  prove every k in 0..after.slots.size + 1 {
    ends_below(after.slots, k) == ends_below(before.slots, k)
  }

  prove every other_home in 0..after.slots.size {
    every other in 0..1 << 60 {
      (other_home == home and other == remainder)
        or after.entry(other_home, other) == before.entry(other_home, other)
    }
  } by {
    spec found = before.search(other_home, other, before.slots.size)
    if found >= 0 {
      if found == last {
        runs_are_in_order(before, found, other_home, last, home)
        runs_are_in_order(before, last, home, found, other_home)
      }
    }
  }
}

pub proof fn nothing_is_before_a_start(row: Row, at: Int, home: Int) {
  require row.is_packed(), row.starts_run(at, home)
  claim at == 0 or not is_digit(row.slots[at - 1])
  claim every k in 0..at { not row.is_in_run(k, home) }
}

// Where a slot is once another has been added at `at`, and `empty` has been filled.
spec fn moved(from: Int, at: Int, empty: Int) -> Int {
  if at <= from < empty { from + 1 } else { from }
}

// Whether a row is the result of adding a slot, with the ranks that follow from that.
spec fn is_shifted(after: Row, before: Row, at: Int, empty: Int, home: Int, slot: Slot) -> Bool {
  size = before.slots.size
  if not (0 <= home <= at <= empty < size
      and size == before.homes.size == after.homes.size == after.slots.size) {
    return false
  }

  is_new = Int(not before.homes[home])
  after.slots[at] == slot
    and not is_used(before.slots[empty])
    and after.homes == before.homes.with_item_at(home, true)
    and (every k in at..empty { is_used(before.slots[k]) })
    and (every k in 0..at {
      after.slots[k]
        == if k == at - 1 and is_end(slot) and before.homes[home] {
          Slot { ..before.slots[k], is_marked: false }
        } else {
          before.slots[k]
        }
    })
    and (every k in at + 1..size {
      after.slots[k] == before.slots[if k <= empty { k - 1 } else { k }]
    })
    and (every k in 0..size + 1 {
      homes_below(after.homes, k)
        == homes_below(before.homes, k) + if k > home { is_new } else { 0 }
    })
    and (every k in 0..at { ends_below(after.slots, k) == ends_below(before.slots, k) })
    and ends_below(after.slots, at) == homes_below(before.homes, home)
    and every k in at + 1..size + 1 {
      ends_below(after.slots, k)
        == ends_below(before.slots, if k <= empty { k - 1 } else { k }) + is_new
    }
}

proof fn ranks_are_shifted(before: Row, at: Int, home: Int, slot: Slot) {
  require before.homes.size == before.slots.size, before.can_take(at, home, is_end(slot))
  require next_empty(before.slots_before_adding(at, home, slot), at) < before.slots.size

  spec after = before.with_added(at, home, slot)
  spec empty = next_empty(before.slots_before_adding(at, home, slot), at)
  claim is_shifted(after, before, at, empty, home, slot)

  prove every k in 0..at { ends_below(after.slots, k) == ends_below(before.slots, k) }
}

proof fn shifting_keeps_it_packed(
  after: Row,
  before: Row,
  at: Int,
  empty: Int,
  home: Int,
  slot: Slot,
) {
  require before.is_packed(), before.can_take(at, home, is_end(slot)), is_used(slot)
  require is_shifted(after, before, at, empty, home, slot)
  claim after.is_packed()
  claim every k in 0..after.slots.size + 1 {
    home < k <= empty or after.open_runs(k) == before.open_runs(k)
  }

  prove every k in 0..after.slots.size {
    is_used(after.slots[k]) == (ends_below(after.slots, k) < homes_below(after.homes, k + 1))
  } by {
    if home <= k <= at { homes_rise(before.homes, home, k + 1) }
    if home <= k < at { ends_rise(before.slots, k, at - 1) }
  }
}

// Each old remainder is still in its home's run.
proof fn runs_keep_their_remainders(
  after: Row,
  before: Row,
  at: Int,
  empty: Int,
  home: Int,
  slot: Slot,
  from: Int,
  other_home: Int,
) {
  require before.is_packed(), before.can_take(at, home, is_end(slot))
  require is_shifted(after, before, at, empty, home, slot)
  require 0 <= from < before.slots.size, from != empty
  claim after.is_in_run(moved(from, at, empty), other_home) == before.is_in_run(from, other_home)
  claim if before.slots[from].is_remainder
      and ends_below(after.slots, moved(from, at, empty)) == ends_below(after.slots, at) {
    before.is_in_run(from, home)
  }

  if 0 <= other_home < home { homes_rise(before.homes, other_home, home) }
  if other_home > home { homes_rise(before.homes, home, other_home) }
  if from >= at {
    ends_rise(before.slots, at, from)
  } else {
    ends_rise(before.slots, from, at - 1)
    if from < home { homes_rise(before.homes, from + 1, home) }
  }
}

// Where a slot that's now at `to` was.
spec fn origin(to: Int, at: Int, empty: Int) -> Int {
  if at < to <= empty { to - 1 } else { to }
}

proof fn shifting_keeps_it_sorted(
  after: Row,
  before: Row,
  at: Int,
  empty: Int,
  home: Int,
  slot: Slot,
) {
  require before.is_laid_out(),
    before.can_add(at, home, slot),
    is_shifted(after, before, at, empty, home, slot)
  claim runs_are_sorted(after.slots)

  prove every high in 0..after.slots.size {
    every low in 0..high {
      if after.slots[low].is_remainder
          and after.slots[high].is_remainder
          and ends_below(after.slots, low) == ends_below(after.slots, high) {
        remainder_of(after.slots[low]) < remainder_of(after.slots[high])
      }
    }
  } by {
    spec old_low = origin(low, at, empty)
    spec old_high = origin(high, at, empty)
    if low != at {
      runs_keep_their_remainders(after, before, at, empty, home, slot, old_low, home)
    }

    if high != at {
      runs_keep_their_remainders(after, before, at, empty, home, slot, old_high, home)
    }

    if low < at < high {
      ends_rise(after.slots, low, at)
      ends_rise(after.slots, at, high)
    }
  }
}

proof fn other_entry_stays(
  after: Row,
  before: Row,
  at: Int,
  empty: Int,
  home: Int,
  slot: Slot,
  other_home: Int,
  other: Int,
) {
  require before.is_laid_out(),
    before.can_add(at, home, slot),
    is_shifted(after, before, at, empty, home, slot)
  require runs_are_sorted(after.slots)
  require other_home != home
    or other != remainder_of(if slot.is_remainder { slot } else { before.slots[at] })
  claim after.entry(other_home, other) == before.entry(other_home, other)

  spec last = before.search(other_home, other, before.slots.size)
  if last < 0 {
    spec found = after.search(other_home, other, after.slots.size)
    if found == at {
      runs_are_in_order(after, at, home, at, other_home)
      runs_are_in_order(after, at, other_home, at, home)
    } else if found >= 0 {
      runs_keep_their_remainders(
        after,
        before,
        at,
        empty,
        home,
        slot,
        origin(found, at, empty),
        other_home,
      )
    }
  } else {
    spec first = first_digit(before.slots, last)
    if last == at and not slot.is_remainder {
      runs_are_in_order(before, at, home, at, other_home)
      runs_are_in_order(before, at, other_home, at, home)
    }

    runs_keep_their_remainders(after, before, at, empty, home, slot, last, other_home)
    entry_moves(
      before,
      after,
      first,
      last,
      moved(last, at, empty) - last,
      other_home,
      other_home,
      other,
    )
  }
}

pub proof fn slot_is_added(before: Row, at: Int, home: Int, slot: Slot) {
  require before.is_laid_out(), before.can_add(at, home, slot)

  spec empty = next_empty(before.slots_before_adding(at, home, slot), at)

  require empty < before.slots.size

  spec after = before.with_added(at, home, slot)
  claim after.is_laid_out() and after.is_after_adding(before, at, home, slot)
  claim every k in 0..after.slots.size + 1 {
    home < k <= empty or after.open_runs(k) == before.open_runs(k)
  }

  ranks_are_shifted(before, at, home, slot)
  shifting_keeps_it_packed(after, before, at, empty, home, slot)
  shifting_keeps_it_sorted(after, before, at, empty, home, slot)
  others_are_shifted(after, before, at, empty, home, slot)
}

proof fn others_are_shifted(after: Row, before: Row, at: Int, empty: Int, home: Int, slot: Slot) {
  require before.is_laid_out(),
    before.can_add(at, home, slot),
    is_shifted(after, before, at, empty, home, slot)
  require runs_are_sorted(after.slots)
  claim after.is_after_adding(before, at, home, slot)

  spec remainder = remainder_of(if slot.is_remainder { slot } else { before.slots[at] })
  prove every other_home in 0..after.slots.size {
    every other in 0..1 << 60 {
      (other_home == home and other == remainder)
        or after.entry(other_home, other) == before.entry(other_home, other)
    }
  } by {
    other_entry_stays(after, before, at, empty, home, slot, other_home, other)
  }

  if not slot.is_remainder {
    spec first = first_digit(before.slots, at)
    entry_is_at(after, first, at + 1, home, remainder)
  }
}
