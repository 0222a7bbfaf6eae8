// A table of fingerprints and their counts, of one fixed size.
//
// The fingerprints that share a home form a run, sorted by remainder. Runs lie in the order of
// their homes, each as near its home as those before it allow, and never below it. So the nth home
// in a block owns the nth run end after the block's offset, which rank and select can find.
//
// A fingerprint's entry ends with a slot for its remainder and its count's low bits. If there's
// more of the count, its digits come before that, lowest first.
part sweeps

import ./bits
import ./shape { Count, Shape, count_from, head, high_part, remainder_in }
import ./slots { Kind, Slots }

pub type Table {
  pub readonly shape: Shape,
  slots: Slots,
  pub readonly used_slots: Size = 0,
  pub readonly distinct: Size = 0,
}

// The slots of an entry: `first..last` are its digits, and `last` is its remainder.
data Span { first: Int, last: Int }

// How a new entry would join the table.
type Opening = new_run | inside_run | after_run

// Where a fingerprint's entry is, or where it would go.
type Place = found(Span) | missing(Int, Opening)

pub fn Table.new(shape: Shape) -> Table { Table { shape, slots: Slots.new(shape) } }

pub fn Table.bytes(self) -> Int { @slots.bytes() }

pub fn Table.count(self, fingerprint: u64) -> Int {
  :found(span) = @find(fingerprint) else return 0
  @read_count(span)
}

// Adds to a fingerprint's count and returns the sum, which has to fit in an Int. Returns none if
// that would take more slots than are left.
pub fn Table.add(edit self, fingerprint: u64, times: Count) -> Count? {
  claim if result is none { identical(self, old self) }

  home = @shape.home(fingerprint)
  remainder = @shape.remainder(fingerprint)
  match @find(fingerprint) {
    :found(span) => {
      count = @read_count(span) + times
      if not @has_room(@shape.digits(count) - (span.last - span.first)) { return none }
      @slots.set_value(span.last, head(remainder, count))
      @write_digits(home, span, count)
      count
    }
    :missing(at, opening) => {
      if not @has_room(1 + @shape.digits(times)) { return none }
      if opening is :after_run { @slots.clear_run_end(at - 1) }
      kind: Kind = if opening is :inside_run { :remainder } else { :run_end }
      @insert_slot(home, at, kind, head(remainder, times))
      @slots.add_home(home)
      @distinct += 1
      @write_digits(home, Span { first: at, last: at }, times)
      times
    }
  }
}

inline fn Table.has_room(self, more_slots: Int) -> Bool {
  @used_slots + more_slots <= @shape.capacity()
}

inline fn Table.find(self, fingerprint: u64) -> Place {
  home = @shape.home(fingerprint)
  wanted = @shape.remainder(fingerprint)
  @slots.prefetch(home)
  var first = @run_start(home)
  if not bits.is_set(@slots.homes(home >> 6), home & 63) { return :missing(first, :new_run) }

  loop {
    last = @next_remainder(first)
    remainder = remainder_in(@slots.value(last))
    if remainder == wanted { return :found(Span { first, last }) }
    if remainder > wanted { return :missing(first, :inside_run) }
    if @is_run_end(last) { return :missing(last + 1, :after_run) }
    first = last + 1
  }
}

// Returns where a home's run starts, or would start if it had one.
inline fn Table.run_start(self, home: Size) -> Int {
  block = home >> 6
  first_run = block * 64 + @slots.offset(block)
  runs_before = bits.rank(@slots.homes(block), home & 63)
  max(home, if runs_before == 0 { first_run } else { @run_end(first_run, runs_before - 1) + 1 })
}

// Returns the first run end from a position on, after skipping some.
inline fn Table.run_end(self, from: Int, skipped: bits.Position) -> Int {
  var block = from >> 6, left = skipped
  var ends = @slots.run_ends(block) & ~bits.below(from & 63)
  while ends.count_ones() <= left {
    left -= ends.count_ones()
    block += 1
    ends = @slots.run_ends(block)
  }

  block * 64 + bits.select(ends, left)
}

inline fn Table.is_run_end(self, at: Int) -> Bool { bits.is_set(@slots.run_ends(at >> 6), at & 63) }

// Returns the first slot, from a position on, that holds a remainder.
inline fn Table.next_remainder(self, from: Int) -> Int {
  var block = from >> 6
  var remainders = @slots.remainders(block) & ~bits.below(from & 63)
  while remainders == 0 {
    block += 1
    remainders = @slots.remainders(block)
  }

  block * 64 + remainders.trailing_zeros()
}

inline fn Table.read_count(self, span: Span) -> Count {
  var high: u64 = 0
  for at in reverse span.first..span.last { high = (high << @shape.width()) | @slots.value(at) }
  count_from(high, @slots.value(span.last))
}

// Replaces an entry's digits with those of a count that's no lower. The table must have room.
inline fn Table.write_digits(edit self, home: Size, span: Span, count: Count) {
  var rest = high_part(count), at = span.first
  while rest != 0 {
    digit = @shape.lowest_digit(rest)
    if at < span.last { @slots.set_value(at, digit) } else { @insert_slot(home, at, :digit, digit) }
    rest >>= @shape.width()
    at += 1
  }
}

// Makes a home's run one slot longer, which pushes on the runs behind it.
inline fn Table.insert_slot(edit self, home: Size, at: Int, kind: Kind, value: u64) {
  filled = @slots.insert(at, kind, value)
  for block in (home >> 6) + 1..=filled >> 6 { @slots.set_offset(block, @slots.offset(block) + 1) }
  @used_slots += 1
}
