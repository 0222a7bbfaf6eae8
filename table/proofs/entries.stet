// What a sound table has in the slots of one fingerprint.
part of runs

pub proof fn Table.sizes_are_right(self) {
  require @is_sound()
  claim every count in @counts() { count >= 0 }
  claim @used_slots == room.slots_needed(@counts(), @shape) and room.fits(@counts(), @shape)
  claim @distinct == @counts().count(count => count > 0)
}

proof fn Table.sound_means_laid_out(self) {
  require @is_sound()
  claim @is_laid_out()
}

proof fn Table.holding_makes_it_sound(self, counts: [Int]) {
  require @holds(counts)
  claim @is_sound() and @counts() == counts

  rows.stored_counts_are_read(@row(), counts, @shape)
}

proof fn values_fit(shape: Shape) {
  claim rows.base(shape) == 1 << shape.width() and rows.per_home(shape) == 1 << shape.remainder_bits
  claim rows.base(shape) == 16 * rows.per_home(shape)
    and rows.base(shape) <= 1 << (8 * shape.planes())
  claim rows.per_home(shape) <= 1 << 58
}

proof fn fingerprint_splits(shape: Shape, fingerprint: u64) {
  require fingerprint < 1 << (shape.home_bits + shape.remainder_bits)
  claim fingerprint >> shape.remainder_bits < 1 << shape.home_bits
  claim shape.remainder(fingerprint) < rows.per_home(shape)
  claim rows.joined(fingerprint >> shape.remainder_bits, shape.remainder(fingerprint), shape)
    == fingerprint
}

// Whether this is a fingerprint that the table could have, and these are its home and remainder.
spec fn Table.splits(self, fingerprint: Int, home: Int, remainder: Int) -> Bool {
  0 <= fingerprint < @counts().size
    and 0 <= home < 1 << @shape.home_bits
    and 0 <= remainder < rows.per_home(@shape)
    and rows.joined(home, remainder, @shape) == fingerprint
}

proof fn Table.entry_is_encoded(self, fingerprint: Int, home: Int, remainder: Int) {
  require @is_sound(), @splits(fingerprint, home, remainder)
  claim @is_laid_out() and @counts()[fingerprint] >= 0
  claim @row().entry(home, remainder) == rows.encoded(remainder, @counts()[fingerprint], @shape)
}

proof fn Table.missing_means_zero(self, fingerprint: Int, home: Int, remainder: Int) {
  require @is_sound(), @splits(fingerprint, home, remainder)
  require every at in 0..@row().slots.size { not @row().is_entry(at, home, remainder) }
  claim @counts()[fingerprint] == 0

  @entry_is_encoded(fingerprint, home, remainder)
}

proof fn digits_are_small(number: Int, shape: Shape) {
  decreases number
  claim every digit in rows.digits(number, shape) { 0 <= digit < rows.base(shape) }

  if number > 0 { digits_are_small(number / rows.base(shape), shape) }
}

// Whether the slots from `first` to `last` spell this count.
spec fn spell(slots: [Slot], first: Int, last: Int, count: Int, shape: Shape) -> Bool {
  0 <= first <= last < slots.size
    and count >= 1
    and Int(slots[last].value) % 16 == (count - 1) % 16
    and rows.values(slots, first, last) == rows.digits((count - 1) / 16, shape)
}

proof fn Table.found_means_spelled(
  self,
  fingerprint: Int,
  home: Int,
  remainder: Int,
  first: Int,
  last: Int,
) {
  require @is_sound(),
    @splits(fingerprint, home, remainder),
    @row().has_entry(first, last, home, remainder)

  spec count = @counts()[fingerprint]
  claim spell(@row().slots, first, last, count, @shape)
  claim last - first + 1 == room.slots_for(count, @shape)
  claim (first == last) == (count <= 16)

  @entry_is_encoded(fingerprint, home, remainder)
  rows.entry_is_at(@row(), first, last, home, remainder)
  rows.counts_read_back(remainder, count, @shape)
}

// Reading digits from the highest down.
proof fn digit_is_read(slots: [Slot], at: Int, last: Int, high: u64, shape: Shape) {
  require 0 <= at < last <= slots.size, slots[at].value < rows.base(shape)
  require high == rows.number(rows.values(slots, at + 1, last), shape)
  claim if high << shape.width() <= u64.max_value() {
    (u64(high << shape.width()) | slots[at].value)
      == rows.number(rows.values(slots, at, last), shape)
  }

  prove rows.values(slots, at, last)[1..] == rows.values(slots, at + 1, last)

  if high << shape.width() <= u64.max_value() {
    bits_side_by_side(high, slots[at].value, shape.width())
  }
}

proof fn bits_side_by_side(high: u64, low: u64, shift: Int) {
  require 0 <= shift < 64, low < 1 << shift, high << shift <= u64.max_value()
  claim (u64(high << shift) | low) == high * (1 << shift) + low by { cases shift }
}

proof fn spelled_counts_are_read(slots: [Slot], first: Int, last: Int, count: Int, shape: Shape) {
  require spell(slots, first, last, count, shape)
  claim every at in first..last { slots[at].value < rows.base(shape) }

  claim rows.number(rows.values(slots, first, last), shape) == (count - 1) / 16

  digits_are_small((count - 1) / 16, shape)
  rows.digits_read_back((count - 1) / 16, shape)
}
