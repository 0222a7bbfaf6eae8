// What a row of slots means, for claims to use. None of this is compiled.
part proofs/ranks, proofs/digits, proofs/edits, proofs/joins, proofs/appending

import ./room
import ./shape { Shape }
import ./slots { Slot }

// A table's slots, and whether each is the home of some run.
pub spec data Row { slots: List<Slot>, homes: List<Bool> }

pub spec fn is_used(slot: Slot) -> Bool { slot.is_remainder or slot.is_marked }

pub spec fn is_digit(slot: Slot) -> Bool { slot.is_marked and not slot.is_remainder }

pub spec fn is_end(slot: Slot) -> Bool { slot.is_marked and slot.is_remainder }

// How many runs end below a slot. That's the number of the run that the slot is in.
pub spec fn ends_below(slots: [Slot], at: Int) -> Int {
  claim result >= 0

  if at <= 0 {
    0
  } else {
    ends_below(slots, at - 1) + Int(at <= slots.size and is_end(slots[at - 1]))
  }
}

// How many homes there are below a slot. If it's a home, that's the number of its run.
pub spec fn homes_below(homes: [Bool], at: Int) -> Int {
  claim result >= 0

  if at <= 0 {
    0
  } else {
    homes_below(homes, at - 1) + Int(at <= homes.size and homes[at - 1])
  }
}

pub spec fn Row.open_runs(self, at: Int) -> Int { homes_below(@homes, at) - ends_below(@slots, at) }

// A slot is used just if a run is waiting for it, and each home's run ends.
pub spec fn Row.is_packed(self) -> Bool {
  @homes.size == @slots.size and @open_runs(@slots.size) == 0 and every at in 0..@slots.size {
    is_used(@slots[at]) == (ends_below(@slots, at) < homes_below(@homes, at + 1))
  }
}

pub spec fn remainder_of(slot: Slot) -> Int { Int(slot.value) / 16 }

pub spec fn Row.remainder_at(self, at: Int) -> Int {
  if @slots.get(at) is some(slot) { remainder_of(slot) } else { -1 }
}

pub spec fn runs_are_sorted(slots: [Slot]) -> Bool {
  every high in 0..slots.size {
    every low in 0..high {
      if slots[low].is_remainder
          and slots[high].is_remainder
          and ends_below(slots, low) == ends_below(slots, high) {
        remainder_of(slots[low]) < remainder_of(slots[high])
      }
    }
  }
}

pub spec fn Row.is_laid_out(self) -> Bool { @is_packed() and runs_are_sorted(@slots) }

// Whether a slot holds a remainder of this home's run.
pub spec fn Row.is_in_run(self, at: Int, home: Int) -> Bool {
  0 <= at < @slots.size
    and 0 <= home < @homes.size
    and @slots[at].is_remainder
    and @homes[home]
    and ends_below(@slots, at) == homes_below(@homes, home)
}

pub spec fn Row.is_entry(self, at: Int, home: Int, remainder: Int) -> Bool {
  @is_in_run(at, home) and remainder_of(@slots[at]) == remainder
}

// Searches the slots below `end` for an entry's remainder. It's -1 if that isn't there.
pub spec fn Row.search(self, home: Int, remainder: Int, end: Int) -> Int {
  opaque

  claim result == -1 or @is_entry(result, home, remainder)
  claim every at in result + 1..end { not @is_entry(at, home, remainder) }

  if end <= 0 { return -1 }
  if @is_entry(end - 1, home, remainder) { end - 1 } else { @search(home, remainder, end - 1) }
}

// Whether `first..last` are all the digits just before `last`.
pub spec fn are_digits(slots: [Slot], first: Int, last: Int) -> Bool {
  0 <= first <= last < slots.size
    and (first == 0 or not is_digit(slots[first - 1]))
    and every at in first..last { is_digit(slots[at]) }
}

pub spec fn first_digit(slots: [Slot], last: Int) -> Int {
  opaque

  require 0 <= last < slots.size
  claim are_digits(slots, result, last)

  if last > 0 and is_digit(slots[last - 1]) { first_digit(slots, last - 1) } else { last }
}

pub spec fn values(slots: [Slot], first: Int, end: Int) -> [Int] {
  require 0 <= first <= end <= slots.size

  slots[first..end].map(slot => Int(slot.value))
}

// The values in an entry's slots. There are none if it has no entry.
pub spec fn Row.entry(self, home: Int, remainder: Int) -> [Int] {
  opaque

  last = @search(home, remainder, @slots.size)
  if last < 0 { [] } else { values(@slots, first_digit(@slots, last), last + 1) }
}

pub spec fn base(shape: Shape) -> Int {
  opaque

  claim result >= 32

  1 << (shape.remainder_bits + 4)
}

// A number's digits, lowest first.
pub spec fn digits(number: Int, shape: Shape) -> [Int] {
  decreases number

  if number <= 0 { [] } else { [number % base(shape)] + digits(number / base(shape), shape) }
}

pub spec fn number(digits: [Int], shape: Shape) -> Int {
  if digits.size == 0 { 0 } else { digits[0] + base(shape) * number(digits[1..], shape) }
}

pub spec fn encoded(remainder: Int, count: Int, shape: Shape) -> [Int] {
  if count <= 0 {
    []
  } else {
    digits((count - 1) / 16, shape) + [16 * remainder + (count - 1) % 16]
  }
}

pub spec fn decoded(entry: [Int], shape: Shape) -> Int {
  last = entry.last() else return 0
  16 * number(entry[..entry.size - 1], shape) + last % 16 + 1
}

// How many fingerprints have each home.
pub spec fn per_home(shape: Shape) -> Int {
  opaque

  claim result >= 2

  1 << shape.remainder_bits
}

pub spec fn joined(home: Int, remainder: Int, shape: Shape) -> Int {
  home * per_home(shape) + remainder
}

pub spec fn count_at(counts: [Int], home: Int, remainder: Int, shape: Shape) -> Int {
  if 0 <= remainder < per_home(shape) {
    counts.get(joined(home, remainder, shape)) else 0
  } else {
    0
  }
}

// Whether a row has an entry for each of these counts, and nothing else.
pub spec fn Row.stores(self, counts: [Int], shape: Shape) -> Bool {
  @is_laid_out() and every home in 0..@slots.size {
    every remainder in 0..1 << 60 {
      @entry(home, remainder) == encoded(remainder, count_at(counts, home, remainder, shape), shape)
    }
  }
}

// Whether two rows have the same entries, apart from this one.
pub spec fn Row.has_the_others_of(self, before: Row, home: Int, remainder: Int) -> Bool {
  every other_home in 0..@slots.size {
    every other in 0..1 << 60 {
      (other_home == home and other == remainder)
        or @entry(other_home, other) == before.entry(other_home, other)
    }
  }
}

// Returns the first empty slot from a position on, or the row's size.
pub spec fn next_empty(slots: [Slot], from: Int) -> Int {
  opaque

  require from >= 0
  decreases slots.size - from
  claim result >= from and (result >= slots.size or not is_used(slots[result]))
  claim every at in from..result { at < slots.size and is_used(slots[at]) }

  if from < slots.size and is_used(slots[from]) { next_empty(slots, from + 1) } else { from }
}

// Puts a slot in, and shifts those from there to the next empty one up.
pub spec fn inserted(slots: [Slot], at: Int, slot: Slot) -> [Slot] {
  opaque

  require at >= 0
  claim result.size == slots.size
  claim every k in 0..slots.size {
    result[k]
      == if k == at {
        slot
      } else if at < k <= next_empty(slots, at) {
        slots[k - 1]
      } else {
        slots[k]
      }
  }

  range_list(0, slots.size).map(k => {
    if k == at { slot } else if at < k <= next_empty(slots, at) { slots[k - 1] } else { slots[k] }
  })
}

// Whether an entry has its digits in `first..last`, and its remainder in `last`.
pub spec fn Row.has_entry(self, first: Int, last: Int, home: Int, remainder: Int) -> Bool {
  @is_entry(last, home, remainder) and are_digits(@slots, first, last)
}

// Whether a home's run starts here, or would if it had one.
pub spec fn Row.starts_run(self, at: Int, home: Int) -> Bool {
  0 <= home <= at <= @slots.size
    and home < @homes.size
    and ends_below(@slots, at) == homes_below(@homes, home)
    and (at == home or is_end(@slots[at - 1]))
}

// Whether a slot that's put here would be in a home's run, and would end it just if `ends`.
pub spec fn Row.can_take(self, at: Int, home: Int, ends: Bool) -> Bool {
  if not (0 <= home <= at <= @slots.size and home < @homes.size) { return false }
  if not @homes[home] { return ends and @starts_run(at, home) }
  if ends {
    @is_in_run(at - 1, home) and is_end(@slots[at - 1])
  } else {
    ends_below(@slots, at) == homes_below(@homes, home)
  }
}

// Whether a new remainder belongs here, between its run's lower and higher ones.
pub spec fn Row.is_gap_for(self, at: Int, home: Int, remainder: Int) -> Bool {
  0 <= at <= @slots.size
    and (at == 0 or not is_digit(@slots[at - 1]))
    and every k in 0..@slots.size {
      if @is_in_run(k, home) {
        if k < at {
          remainder_of(@slots[k]) < remainder
        } else {
          remainder_of(@slots[k]) > remainder
        }
      }
    }
}

// A remainder may go in its gap, and a digit just before a remainder.
pub spec fn Row.can_add(self, at: Int, home: Int, slot: Slot) -> Bool {
  @can_take(at, home, is_end(slot))
    and if slot.is_remainder {
      @is_gap_for(at, home, remainder_of(slot))
    } else {
      slot.is_marked and @is_in_run(at, home)
    }
}

// A run's last remainder loses its mark if another is to follow it.
pub spec fn Row.slots_before_adding(self, at: Int, home: Int, slot: Slot) -> [Slot] {
  if is_end(slot) and @homes.get(home) == true and @slots.get(at - 1) is some(last) {
    @slots.with_item_at(at - 1, Slot { ..last, is_marked: false })
  } else {
    @slots
  }
}

pub spec fn Row.with_added(self, at: Int, home: Int, slot: Slot) -> Row {
  require at >= 0, 0 <= home < @homes.size

  Row {
    slots: inserted(@slots_before_adding(at, home, slot), at, slot),
    homes: @homes.with_item_at(home, true),
  }
}

// Whether the only change is a new entry of one slot, or an entry's new highest digit.
pub spec fn Row.is_after_adding(self, before: Row, at: Int, home: Int, slot: Slot) -> Bool {
  if slot.is_remainder {
    return @has_entry(at, at, home, remainder_of(slot))
      and @entry(home, remainder_of(slot)) == [Int(slot.value)]
      and @has_the_others_of(before, home, remainder_of(slot))
  }

  head = before.slots.get(at) else return false
  first = first_digit(before.slots, at)
  @has_entry(first, at + 1, home, remainder_of(head))
    and @entry(home, remainder_of(head))
      == values(before.slots, first, at) + [Int(slot.value), Int(head.value)]
    and @has_the_others_of(before, home, remainder_of(head))
}

pub spec fn Row.is_empty(self) -> Bool {
  @slots.size == @homes.size
    and every at in 0..@slots.size { not is_used(@slots[at]) and not @homes[at] }
}

pub spec fn Row.followed_by(self, next: Row) -> Row {
  Row { slots: @slots + next.slots, homes: @homes + next.homes }
}

// Reads the count of every fingerprint.
pub spec fn Row.counts(self, shape: Shape) -> [Int] {
  opaque

  claim result.size == 1 << (shape.home_bits + shape.remainder_bits)

  range_list(0, 1 << (shape.home_bits + shape.remainder_bits)).map(fingerprint => {
    decoded(@entry(fingerprint / per_home(shape), fingerprint % per_home(shape)), shape)
  })
}
