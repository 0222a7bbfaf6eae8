// A table of fingerprints and their counts, with a fixed number of homes.
//
// The fingerprints that share a home form a run, sorted by remainder. Runs lie in the order of
// their homes, each as near its home as those before it allow, and never below it. So the nth home
// in a group owns the nth run end after those of the group's open runs, which rank and select can
// find.
//
// A fingerprint's entry ends with a slot for its remainder and its count's low bits. If there's
// more of the count, its digits come before that, lowest first.
//
// The last runs may be pushed past the last home, so a table ends with a spare block of 64 slots,
// and gets more of them if it needs to.
part near, batches, sweeps, rebuilding

import masks
import parallel
import ./bits
import ./shape {
  Count, Planes, Shape, count_from, head, high_part, low_count_mask, remainder_in, unrolled,
}
import ./slots { Kinds, Lane, Slot }

pub type Table {
  pub readonly shape: Shape,
  groups: List<u8>,
  pub readonly used_slots: Size = 0,
  pub readonly distinct: Size = 0,
}

// The slots of an entry: `first..last` are its digits, and `last` is its remainder.
data Span { first: Size, last: Size }

// How a new entry would join the table.
type Opening = new_run | inside_run | after_run

// Where a fingerprint's entry is, or where it would go.
type Place = found(Span) | missing(Size, Opening)

pub fn Table.new(shape: Shape) -> Table {
  Table { shape, groups: List.filled(((shape.slots() >> 6) + 1) * block_bytes(shape), u8(0)) }
}

inline fn block_bytes(shape: Shape) -> Size { 4 * slots.group_bytes(shape.planes()) }

pub fn Table.bytes(self) -> Int { @groups.size }

pub simd fn Table.count(self, fingerprint: u64) -> Int {
  unrolled(@shape.planes(), planes => @count_near(planes, fingerprint))
}

simd fn Table.count_anywhere(self, fingerprint: u64) -> Int {
  // Where homes are crowded, this saves a long search for where the run would have been.
  if not @has_run(@shape.home(fingerprint)) { return 0 }
  :found(span) = @find(fingerprint) else return 0
  read_count(@groups, @shape, @shape.planes(), span)
}

// Adds to a fingerprint's count and returns the sum, which has to fit in an Int. Returns none if
// that would take more slots than are left.
pub simd fn Table.add(edit self, fingerprint: u64, times: Count) -> Count? {
  claim if result is none { identical(self, old self) }

  unrolled(@shape.planes(), planes => @add_near(planes, fingerprint, times))
}

simd fn Table.add_anywhere(edit self, fingerprint: u64, times: Count) -> Count? {
  planes = @shape.planes()
  home = @shape.home(fingerprint)
  remainder = @shape.remainder(fingerprint)
  match @find(fingerprint) {
    :found(span) => {
      count = read_count(@groups, @shape, planes, span) + times
      if not @has_room(@shape.digits(count) - (span.last - span.first)) { return none }
      slots.set_value(edit @groups, planes, span.last, head(remainder, count))
      @write_digits(home, span, count)
      count
    }
    :missing(at, opening) => {
      if not @has_room(1 + @shape.digits(times)) { return none }
      if opening is :after_run { slots.clear_run_end(edit @groups, planes, at - 1) }
      slots.add_home(edit @groups, planes, home)
      is_marked = opening is not :inside_run
      @insert_slot(home, at, Slot { is_remainder: true, is_marked, value: head(remainder, times) })
      @distinct += 1
      @write_digits(home, Span { first: at, last: at }, times)
      times
    }
  }
}

inline fn Table.has_room(self, more_slots: Int) -> Bool {
  @used_slots + more_slots <= @shape.capacity()
}

inline fn Table.has_run(self, home: Size) -> Bool {
  bits.is_set(slots.homes(@groups, @shape.planes(), home >> 4), home & 15)
}

inline fn Table.find(self, fingerprint: u64) -> Place {
  planes = @shape.planes()
  home = @shape.home(fingerprint)
  wanted = @shape.remainder(fingerprint)
  var first = @run_start(home)
  if not @has_run(home) { return :missing(first, :new_run) }

  var at = first
  loop {
    kinds = slots.kinds(@groups, planes, at >> 4)
    if bits.is_set(kinds.remainders, at & 15) {
      remainder = remainder_in(slots.value(@groups, planes, at))
      if remainder == wanted { return :found(Span { first, last: at }) }
      if remainder > wanted { return :missing(first, :inside_run) }
      if bits.is_set(kinds.marks, at & 15) { return :missing(at + 1, :after_run) }
      first = at + 1
    }

    at += 1
  }
}

// Returns where a home's run starts, or would start if it had one.
inline fn Table.run_start(self, home: Size) -> Size {
  planes = @shape.planes()
  var group = home >> 4
  var runs_before = slots.open_runs(@groups, planes, group)
    + bits.rank(slots.homes(@groups, planes, group), home & 15)
  if runs_before == 0 { return home }

  loop {
    ends = slots.kinds(@groups, planes, group).run_ends()
    if runs_before <= ends.count_ones() {
      return max(home, 16 * group + bits.select(u32(ends), runs_before - 1) + 1)
    }

    runs_before -= ends.count_ones()
    group += 1
  }
}

inline fn read_count(groups: [u8], shape: Shape, planes: Planes, span: Span) -> Count {
  var high: u64 = 0
  for at in reverse span.first..span.last {
    high = (high << shape.width()) | slots.value(groups, planes, at)
  }

  count_from(high, slots.value(groups, planes, span.last))
}

// Replaces an entry's digits with those of a count that's no lower. The table must have room.
inline fn Table.write_digits(edit self, home: Size, span: Span, count: Count) {
  var rest = high_part(count), at = span.first
  while rest != 0 {
    value = @shape.lowest_digit(rest)
    if at < span.last {
      slots.set_value(edit @groups, @shape.planes(), at, value)
    } else {
      @insert_slot(home, at, Slot { is_remainder: false, is_marked: true, value })
    }

    rest >>= @shape.width()
    at += 1
  }
}

// Makes a home's run one slot longer, which pushes on the runs behind it.
simd fn Table.insert_slot(edit self, home: Size, at: Size, slot: Slot) {
  unrolled(@shape.planes(), planes => {
    if not slots.has_empty_slot(@groups, planes, at) { @groups.grow_by(block_bytes(@shape), 0) }
    slots.insert(edit @groups, planes, home, at, slot)
  })

  @used_slots += 1
}
