// Fingerprints and their counts, in two layers.
//
// Callers get a `Store` (table/store.stet), which counts, adds, grows, merges and lists its
// entries. It's a `Table`, and an overflow for what doesn't fit nearby where that table is crowded.
// A table is private to this module and has a fixed number of homes. The rest of this file is about
// tables.
//
// The fingerprints that share a home form a run, sorted by remainder. Runs lie in the order of
// their homes, each as near its home as those before it allow, and never below it. So the nth home
// in a group owns the nth run end after those of the group's open runs, which rank and select can
// find.
//
// A fingerprint's entry ends with a slot for its remainder and its count's low bits. If there's
// more of the count, its digits come before that, lowest first.
//
// The last runs may be pushed past the last home, so a table ends with a spare block of 64 slots,
// and gets more of them if it needs to.
//
// A function with a `proved require` is `internal` and not `pub`, or else each program that imports
// the package would have to run all of its proofs. That's why this file is in the top folder.
part table/near
part table/crowding
part table/store
part table/batches
part table/growing
part table/few_entries
part table/entry_lists, table/sweeps
part table/rebuilding, table/sources, table/sizing, table/drafting, table/writer
part table/shortening, table/soundness
part table/proofs/entries, table/proofs/probes, table/proofs/adding, table/proofs/near_adds
part table/proofs/reading, table/proofs/census, table/proofs/writing, table/proofs/drafts
part table/proofs/overflows

import masks
import parallel
import ./table/bits
import ./table/listings { are_in_order, lists, lists_bucket, tally }
import ./table/overflow { Overflow }
import ./table/pooling
import ./table/room
import ./table/rows { Row }
import ./table/shape {
  Count, Planes, Shape, count_from, head, high_part, low_count_mask, remainder_in, unrolled,
}
import ./table/slots { Kinds, Lane, Slot, View }

type Table {
  pub readonly shape: Shape,
  groups: List<u8>,
  pub readonly used_slots: Size = 0,
  pub readonly distinct: Size = 0,
}

// The slots of an entry: `first..last` are its digits, and `last` is its remainder.
data Span { first: Size, last: Size }

// How a new entry would join the table.
type Opening = inside_run | ends_run

// Where a fingerprint's entry is, or where it would go.
type Place = found(Span) | missing(Size, Opening)

pub fn Table.new(shape: Shape) -> Table {
  claim result.shape == shape
    and result.is_sound()
    and every count in result.counts() { count == 0 }

  table = Table { shape, groups: blank_groups(shape) }
  proof table.zeros_are_sound()
  table
}

// Returns a table's groups, with the spare block.
fn blank_groups(shape: Shape) -> List<u8> {
  claim is_blank(result, (1 << shape.home_bits) + 64, shape)

  List.filled(((shape.slots() >> 6) + 1) * block_bytes(shape), u8(0))
}

inline fn block_bytes(shape: Shape) -> Size { 4 * slots.group_bytes(shape.planes()) }

pub fn Table.bytes(self) -> Int { @groups.size }

simd fn Table.count_anywhere(self, fingerprint: u64) -> Int {
  proved require @is_sound(), fingerprint < @counts().size
  claim result == @counts()[Int(fingerprint)]

  // Where homes are crowded, this saves a long search for where the run would have been.
  if not @has_run(@shape.home(fingerprint)) {
    proof {
      fingerprint_splits(@shape, fingerprint)
      @missing_means_zero(fingerprint, @shape.home(fingerprint), @shape.remainder(fingerprint))
    }

    return 0
  }

  :found(span) = @find(fingerprint) else return 0
  proof spelled_counts_are_read(
    @row().slots,
    span.first,
    span.last,
    @counts()[Int(fingerprint)],
    @shape,
  )
  read_count(@groups, @shape, @shape.planes(), span)
}

// Adds to a fingerprint's count and returns the sum, which has to fit in an Int. Returns none if
// that would take more slots than are left.
internal simd fn Table.add(edit self, fingerprint: u64, times: Count) -> Count? {
  proved require @is_sound(), fingerprint < @counts().size
  claim if result is none { identical(self, old self) }
  claim @is_after_add(old self, fingerprint, times, result)

  unrolled(@shape.planes(), planes => @add_near(planes, fingerprint, times))
}

simd fn Table.add_anywhere(edit self, fingerprint: u64, times: Count) -> Count? {
  proved require @is_sound(), fingerprint < @counts().size
  claim @is_after_add(old self, fingerprint, times, result)

  planes = @shape.planes()
  home = @shape.home(fingerprint)
  remainder = @shape.remainder(fingerprint)
  spec was = self
  spec count_was = @counts()[Int(fingerprint)]
  proof {
    fingerprint_splits(@shape, fingerprint)
    values_fit(@shape)
    @room_for_an_add(fingerprint, home, remainder, times)
  }

  match @find(fingerprint) {
    :found(span) => {
      proof {
        spelled_counts_are_read(@row().slots, span.first, span.last, count_was, @shape)
        @found_means_spelled(fingerprint, home, remainder, span.first, span.last)
      }

      count = read_count(@groups, @shape, planes, span) + times
      if not @has_room(@shape.digits(count) - (span.last - span.first)) { return none }
      @set_value(home, span, span.last, head(remainder, count))
      spec with_head = @row()
      @replace_digits(home, span, count)
      proof {
        rows.others_stay_twice(was.row(), with_head, @row(), home, remainder)
        @entry_is_raised(was, fingerprint, home, remainder, times)
      }

      count
    }
    :missing(at, opening) => {
      if not @has_room(1 + @shape.digits(times)) { return none }
      is_marked = opening is :ends_run
      @insert_slot(home, at, Slot { is_remainder: true, is_marked, value: head(remainder, times) })
      @distinct += 1
      spec with_head = @row()
      proof rows.entry_is_at(with_head, at, at, home, remainder)
      prove rows.values(with_head.slots, at, at + 1)[0] == with_head.slots[at].value
      @replace_digits(home, Span { first: at, last: at }, times)
      proof {
        rows.others_stay_twice(was.row(), with_head, @row(), home, remainder)
        @entry_is_raised(was, fingerprint, home, remainder, times)
      }

      times
    }
  }
}

inline fn Table.has_room(self, more_slots: Int) -> Bool {
  @used_slots + more_slots <= @shape.capacity()
}

inline fn Table.has_run(self, home: Size) -> Bool {
  claim @row().homes.get(home) == result

  bits.is_set(slots.homes(@groups, @shape.planes(), home >> 4), home & 15)
}

inline fn Table.find(self, fingerprint: u64) -> Place {
  spec row = @row()
  spec count = @counts()[Int(fingerprint)]
  spec own_home = fingerprint >> @shape.remainder_bits
  proved require @is_sound(), fingerprint < @counts().size
  claim match result {
    :found(span) => row.has_entry(span.first, span.last, own_home, @shape.remainder(fingerprint))
      and spell(row.slots, span.first, span.last, count, @shape)
    :missing(at, opening) => count == 0
      and row.is_gap_for(at, own_home, @shape.remainder(fingerprint))
      and row.can_take(at, own_home, opening is :ends_run)
  }

  planes = @shape.planes()
  home = @shape.home(fingerprint)
  wanted = @shape.remainder(fingerprint)
  proof {
    fingerprint_splits(@shape, fingerprint)
    @entry_is_encoded(fingerprint, home, wanted)
  }

  var first = @run_start(home)
  proof rows.nothing_is_before_a_start(row, first, home)
  if not @has_run(home) {
    proof @missing_means_zero(fingerprint, home, wanted)
    return :missing(first, :ends_run)
  }

  var at = first
  loop {
    invariant home <= first <= at <= row.slots.size
      and (first == 0 or not rows.is_digit(row.slots[first - 1]))
    invariant rows.ends_below(row.slots, first)
      == rows.ends_below(row.slots, at)
      == rows.homes_below(row.homes, home)
    invariant every k in first..at { rows.is_digit(row.slots[k]) }
    invariant every k in 0..first {
      not row.is_in_run(k, home) or rows.remainder_of(row.slots[k]) < wanted
    }

    kinds = slots.kinds(@groups, planes, at >> 4)
    proof {
      kinds.describes_each(row.slots, 16 * (at >> 4), 16)
      rows.homes_rise(row.homes, home, at + 1)
    }

    if bits.is_set(kinds.remainders, at & 15) {
      remainder = remainder_in(slots.value(@groups, planes, at))
      prove row.has_entry(first, at, home, remainder)
      if remainder == wanted {
        proof @found_means_spelled(fingerprint, home, wanted, first, at)
        return :found(Span { first, last: at })
      }

      if remainder > wanted {
        prove row.is_gap_for(first, home, wanted)
        proof @missing_means_zero(fingerprint, home, wanted)
        return :missing(first, :inside_run)
      }

      if bits.is_set(kinds.marks, at & 15) {
        prove every k in at + 1..row.slots.size { not row.is_in_run(k, home) } by {
          rows.ends_rise(row.slots, at, k)
        }

        prove row.is_gap_for(at + 1, home, wanted)
        proof @missing_means_zero(fingerprint, home, wanted)
        return :missing(at + 1, :ends_run)
      }

      first = at + 1
    }

    at += 1
  }
}

// Returns where a home's run starts, or would start if it had one.
inline fn Table.run_start(self, home: Size) -> Size {
  spec row = @row()
  proved require @is_laid_out(), home < row.slots.size
  claim row.starts_run(result, home)

  planes = @shape.planes()
  var group = home >> 4
  homes = slots.homes(@groups, planes, group)
  var runs_before = slots.open_runs(@groups, planes, group) + bits.rank(homes, home & 15)
  proof {
    slots.homes_in_word(homes, row.homes, 16 * group, 16)
    rows.no_run_ends_early(row, home)
    rows.ends_rise(row.slots, 16 * group, home)
  }

  if runs_before == 0 { return home }

  loop {
    invariant runs_before
      == rows.homes_below(row.homes, home) - rows.ends_below(row.slots, 16 * group)

    kinds = slots.kinds(@groups, planes, group)
    ends = kinds.run_ends()
    proof slots.ends_in_word(kinds, row.slots, 16 * group, 16)
    if runs_before <= ends.count_ones() {
      lane = bits.select(u32(ends), runs_before - 1)
      prove lane < 16 and rows.is_end(row.slots[16 * group + lane])
      prove rows.ends_below(row.slots, 16 * group + lane + 1) == rows.homes_below(row.homes, home)
      proof if 16 * group + lane < home { rows.ends_rise(row.slots, 16 * group + lane + 1, home) }
      return max(home, 16 * group + lane + 1)
    }

    runs_before -= ends.count_ones()
    group += 1
  }
}

inline fn read_count(groups: [u8], shape: Shape, planes: Planes, span: Span) -> Count {
  spec held = slots.view(groups, planes).row.slots
  spec has_digits = span.first <= span.last < held.size
    and every at in span.first..span.last { held[at].value < rows.base(shape) }
  claim if has_digits {
    result
      == 16 * rows.number(rows.values(held, span.first, span.last), shape)
        + Int(held[span.last].value) % 16
        + 1
  }

  var high: u64 = 0
  for at in reverse span.first..span.last {
    invariant if has_digits { high == rows.number(rows.values(held, at, span.last), shape) }

    proof if has_digits { digit_is_read(held, at, span.last, high, shape) }
    high = (high << shape.width()) | slots.value(groups, planes, at)
  }

  count_from(high, slots.value(groups, planes, span.last))
}

// Changes one of an entry's slots, but not its remainder.
inline fn Table.set_value(edit self, home: Size, span: Span, at: Size, value: u64) {
  spec was = (old self).row()
  spec remainder = was.remainder_at(span.last)
  proved require @is_laid_out(), was.has_entry(span.first, span.last, home, remainder)
  proved require span.first <= at <= span.last,
    value < rows.base(@shape),
    at < span.last or value / 16 == remainder
  claim @is_laid_out() and identical(self, Table { ..old self, groups: @groups })
  claim @row().has_entry(span.first, span.last, home, remainder)
    and @row().has_the_others_of(was, home, remainder)
  claim @row().slots == was.slots.with_item_at(at, Slot { ..was.slots[at], value })

  proof {
    values_fit(@shape)
    rows.value_changes(was, span.first, span.last, home, remainder, at, value)
  }

  slots.set_value(edit @groups, @shape.planes(), at, value)
}

// Replaces an entry's digits with those of a count that's no lower. The table must have room.
inline fn Table.replace_digits(edit self, home: Size, span: Span, count: Count) {
  spec was = (old self).row()
  spec remainder = was.remainder_at(span.last)
  spec digits = rows.digits((count - 1) / 16, old @shape)
  proved require @is_laid_out(), was.has_entry(span.first, span.last, home, remainder)
  proved require span.last - span.first < room.slots_for(count, @shape)
  claim @is_laid_out()
    and @shape == old @shape
    and @distinct == old @distinct
    and @row().slots.size >= was.slots.size
  claim @used_slots
    == old @used_slots + room.slots_for(count, @shape) - (span.last - span.first + 1)
  claim @row().entry(home, remainder) == digits + [Int(was.slots[span.last].value)]
  claim @row().has_the_others_of(was, home, remainder)

  proof rows.number_of_digits((count - 1) / 16, @shape)
  var rest = high_part(count), at = span.first
  while rest != 0 {
    invariant @is_laid_out()
      and @shape == old @shape
      and @distinct == old @distinct
      and @row().slots.size >= was.slots.size
    invariant span.first <= at <= span.first + digits.size
      and rows.digits(rest, @shape) == digits[at - span.first..]
    invariant @used_slots == old @used_slots + max(at - span.last, 0)
    invariant @row().has_entry(span.first, max(at, span.last), home, remainder)
    invariant @row().slots[max(at, span.last)].value == was.slots[span.last].value
    invariant every k in span.first..at { @row().slots[k].value == digits[k - span.first] }

    value = @shape.lowest_digit(rest)
    spec before = @row()
    proof digit_comes_off(rest, @shape)
    if at < span.last {
      @set_value(home, span, at, value)
    } else {
      @insert_slot(home, at, Slot { is_remainder: false, is_marked: true, value })
      proof digit_is_added(before, @row(), span.first, at, home, remainder, value)
    }

    proof rows.others_stay_twice(was, before, @row(), home, remainder)
    rest >>= @shape.width()
    at += 1
  }

  proof rows.entry_is_at(@row(), span.first, at, home, remainder)
}

// Makes a home's run one slot longer, which pushes on the runs behind it.
simd fn Table.insert_slot(edit self, home: Size, at: Size, slot: Slot) {
  proved require @is_laid_out(), @row().can_add(at, home, slot), slot.value < rows.base(@shape)
  claim @is_laid_out() and @row().is_after_adding((old self).row(), at, home, slot)
  claim @row().slots.size >= (old self).row().slots.size
  claim identical(self, Table { ..old self, groups: @groups, used_slots: old @used_slots + 1 })

  spec was = @view()
  if not unrolled(@shape.planes(), planes => slots.has_empty_slot(@groups, planes, at)) {
    @groups.grow_by(block_bytes(@shape), 0)
  }

  spec padding = slots.view(@groups[(old @groups).size..], @shape.planes())
  proof {
    values_fit(@shape)
    slots.zeros_are_appended(@groups, old @groups, @shape.planes())
    rows.padding_is_harmless(was.row, padding.row, at, home, slot)
    prove @is_laid_out()
  }

  unrolled(@shape.planes(), planes => shift_in(edit @groups, planes, home, at, slot))
  proof rows.adding_after_padding(was.row, padding.row, @row(), at, home, slot)
  @used_slots += 1
}

// There has to be an empty slot from `at` on.
inline fn shift_in(edit groups: [u8], planes: Planes, home: Size, at: Size, slot: Slot) {
  spec was = slots.view(old groups, planes)
  proved require slots.is_whole(groups, planes), was.is_laid_out(), was.row.can_add(at, home, slot)
  proved require slots.fits_planes(slot.value, planes)
  claim slots.view(groups, planes).is_laid_out()
    and slots.view(groups, planes).row.is_after_adding(was.row, at, home, slot)

  if slot.is_remainder
      and slot.is_marked
      and bits.is_set(slots.homes(groups, planes, home >> 4), home & 15) {
    slots.clear_run_end(edit groups, planes, at - 1)
  }

  slots.add_home(edit groups, planes, home)
  proof earlier_groups_stay(slots.view(groups, planes), was, home, at, slot)
  slots.insert(edit groups, planes, home, at, slot)
  proof rows.slot_is_added(was.row, at, home, slot)
}

// Marks a place that no call can reach. Unlike a plain panic, that has to be proved.
internal fn impossible(because: Str) -> never {
  proved require false

  panic("{because}")
}
