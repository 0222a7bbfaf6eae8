// The arithmetic of a table: how it splits a fingerprint, and how many slots a count takes.
import ./room
import ./rows

// A table has at least one block of 64 slots. Above 2^48 slots, its bytes wouldn't fit in a List.
pub const min_home_bits = 6
pub const max_home_bits = 48

// Counts up to 16 need no slot of their own. Without these bits, every fragment that recurs would
// take two slots.
const low_count_bits = 4
pub const low_count_mask: u64 = (1 << low_count_bits) - 1

pub type HomeBits = Int where min_home_bits <= it <= max_home_bits
pub type RemainderBits = Int where 1 <= it <= 64 - min_home_bits
pub type Width = Int where 1 + low_count_bits <= it <= 64 - min_home_bits + low_count_bits
pub type Planes = Int where 1 <= it <= 8
pub type Count = Int where it >= 1

// A fingerprint's high bits choose its home slot, and the rest are its remainder. So tables of any
// size keep their fingerprints in the same order.
pub data Shape { home_bits: HomeBits, remainder_bits: RemainderBits }
  where home_bits + remainder_bits <= 64

// Returns none unless `slots` is a power of two, of at least 64, that leaves a bit for the
// remainder.
pub fn Shape.with_slots(slots: Int, fingerprint_bits: Int) -> Shape? {
  require fingerprint_bits <= 64
  claim (result is not none)
    == any power in 6..49 { slots == 1 << power and power < fingerprint_bits }
  claim if result is some(shape) {
    shape.slots() == slots and shape.fingerprint_bits() == fingerprint_bits
  }

  if slots <= 0 or not slots.is_power_of_two() { return none }
  home_bits = try HomeBits.of(slots.trailing_zeros())
  Shape { home_bits, remainder_bits: try RemainderBits.of(fingerprint_bits - home_bits) }
}

// Returns the shape with twice the slots for the same fingerprints, if there is one within the
// limit.
pub fn Shape.doubled(self, slot_limit: Int = Int.max_value()) -> Shape? {
  if 2 * @slots() > slot_limit { return none }
  Shape {
    home_bits: try HomeBits.of(@home_bits + 1),
    remainder_bits: try RemainderBits.of(@remainder_bits - 1),
  }
}

// Returns the shape that this one becomes, if it's doubled as often as it can be within the limit.
pub fn Shape.largest(self, slot_limit: Int) -> Shape {
  claim result == room.largest(self, slot_limit)

  var shape = self
  loop {
    invariant room.largest(shape, slot_limit) == room.largest(self, slot_limit)

    shape = shape.doubled(slot_limit) else return shape
  }
}

pub inline fn Shape.fingerprint_bits(self) -> Int { @home_bits + @remainder_bits }

pub inline fn Shape.slots(self) -> Size { 1 << @home_bits }

// How many slots may be used. An insertion shifts everything up to the next empty slot, so a fuller
// table would be slow, and one with no empty slot wouldn't work.
pub inline fn Shape.capacity(self) -> Size { @slots() - (@slots() >> 4) }

pub inline fn Shape.home(self, fingerprint: u64) -> Size { Int(fingerprint >> @remainder_bits) }

pub inline fn Shape.remainder(self, fingerprint: u64) -> u64 {
  fingerprint & ((u64(1) << @remainder_bits) - 1)
}

pub inline fn Shape.fingerprint(self, home: Size, remainder: u64) -> u64 {
  (u64(home) << @remainder_bits) | remainder
}

// The width of a slot's value, which is a remainder with a count's low bits, or one digit.
pub inline fn Shape.width(self) -> Width { @remainder_bits + low_count_bits }

// How many bytes a value takes.
pub inline fn Shape.planes(self) -> Planes { (@width() + 7) >> 3 }

// Gives `work` the number of planes, as a constant if it's one of the two that the default
// fingerprints have in a table of 2^14 to 2^29 slots. Its loops over planes are then unrolled.
pub inline fn unrolled<T>(planes: Planes, work: fn(Planes) -> T) -> T {
  if planes == 2 { work(2) } else if planes == 3 { work(3) } else { work(planes) }
}

// A count is stored less one. Its low bits share the remainder's slot, and this is the rest of it,
// which goes in digits that take a slot each.
pub inline fn high_part(count: Count) -> u64 { u64(count - 1) >> low_count_bits }

pub inline fn count_from(high: u64, head: u64) -> Count {
  claim result == 16 * high + head % 16 + 1

  Int((high << low_count_bits) | (head & low_count_mask)) + 1
}

// Returns the value for the slot that holds a remainder.
pub inline fn head(remainder: u64, count: Count) -> u64 {
  claim result == 16 * remainder + (count - 1) % 16

  (remainder << low_count_bits) | (u64(count - 1) & low_count_mask)
}

pub inline fn remainder_in(head: u64) -> u64 { head >> low_count_bits }

pub inline fn Shape.lowest_digit(self, high: u64) -> u64 { high & ((u64(1) << @width()) - 1) }

pub inline fn Shape.digits(self, count: Count) -> Size {
  claim 1 + result == room.slots_for(count, self)

  var digits = 0, rest = high_part(count)
  proof rows.number_of_digits(rest, self)
  while rest > 0 {
    invariant 1 + digits + rows.digits(rest, self).size == room.slots_for(count, self)

    proof unfold rows.base(self)
    rest >>= @width()
    digits += 1
  }

  digits
}

// How many more slots a count takes once it's raised. It may have been 0.
pub inline fn Shape.more_slots(self, count: Int, times: Count) -> Int {
  claim result == room.slots_for(count + times, self) - room.slots_for(count, self)

  @digits(count + times) + if count == 0 { 1 } else { -@digits(count) }
}
