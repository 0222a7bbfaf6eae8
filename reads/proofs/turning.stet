// With either strand, it makes no difference which strand a read is from, or what case it's in.
import ../fragments { Hasher, Length, of_read, of_reads }
import ../spelling { Reading, is_base, other_strand, partner, upper_case }

// Whether two bytes are the same base in either case, or neither is a base.
spec fn is_alike(one: u8, other: u8) -> Bool {
  if is_base(one) { one.upper_ascii() == other.upper_ascii() } else { not is_base(other) }
}

spec fn is_recased(one: [u8], other: [u8]) -> Bool {
  one.size == other.size and every at in 0..one.size { is_alike(one[at], other[at]) }
}

spec fn is_turned(one: [u8], other: [u8]) -> Bool {
  one.size == other.size
    and every at in 0..one.size { is_alike(partner(one[one.size - 1 - at]), other[at]) }
}

// Whether one is the other or its reverse complement, apart from the case of any letters.
pub spec fn is_same_dna(one: [u8], other: [u8]) -> Bool {
  is_recased(one, other) or is_turned(one, other)
}

pub proof fn same_dna_is_spelled_alike(one: [u8], other: [u8]) {
  require is_same_dna(one, other)

  spec reading = Reading.either_strand
  claim reading.is_clear(one) == reading.is_clear(other)
  claim if reading.is_clear(one) { reading.spelled(one) == reading.spelled(other) }

  if not is_recased(one, other) {
    prove if reading.is_clear(one) { other_strand(one) == upper_case(other) }
    prove if reading.is_clear(one) { upper_case(one) == other_strand(other) }
  }
}

spec fn is_counted_as(hasher: Hasher, fragment: [u8], wanted: Int) -> Bool {
  hasher.reading.is_clear(fragment) and hasher.of(fragment) == wanted
}

spec fn times_in(hasher: Hasher, fragments: [[u8]], wanted: Int) -> Int {
  fragments.count(fragment => is_counted_as(hasher, fragment, wanted))
}

proof fn times_are_counted(hasher: Hasher, fragments: [[u8]], wanted: Int) {
  claim times_in(hasher, fragments, wanted)
    == hasher.of_clear(fragments).count(own => own == wanted)

  if fragments.size > 0 {
    times_are_counted(hasher, fragments[..fragments.size - 1], wanted)
  }
}

proof fn a_read_adds_the_same(hasher: Hasher, one: [u8], other: [u8], length: Length, wanted: Int) {
  require hasher.reading is :either_strand, is_same_dna(one, other)
  claim times_in(hasher, of_read(one, length), wanted)
    == times_in(hasher, of_read(other, length), wanted)

  spec size = of_read(one, length).size
  spec own = of_read(one, length).map(fragment => is_counted_as(hasher, fragment, wanted))
  spec others = of_read(other, length).map(fragment => is_counted_as(hasher, fragment, wanted))
  if is_recased(one, other) {
    prove every at in 0..size { own[at] == others[at] } by {
      same_dna_is_spelled_alike(one[at..at + length], other[at..at + length])
    }
  } else {
    prove every at in 0..size { own[size - 1 - at] == others[at] } by {
      spec facing = one[size - 1 - at..size - 1 - at + length]
      same_dna_is_spelled_alike(facing, other[at..at + length])
    }

    prove own.reversed() == others
  }

  prove own.count(flag => flag) == others.count(flag => flag)
}

pub proof fn reads_add_the_same(
  hasher: Hasher,
  reads: [[u8]],
  others: [[u8]],
  length: Length,
  wanted: Int,
) {
  require hasher.reading is :either_strand, reads.size == others.size
  require every at, bases in reads { is_same_dna(bases, others[at]) }
  claim hasher.of_clear(of_reads(reads, length)).count(own => own == wanted)
    == hasher.of_clear(of_reads(others, length)).count(own => own == wanted)

  if reads.size > 0 {
    a_read_adds_the_same(hasher, reads[0], others[0], length, wanted)
    times_are_counted(hasher, of_read(reads[0], length), wanted)
    times_are_counted(hasher, of_read(others[0], length), wanted)
    reads_add_the_same(hasher, reads[1..], others[1..], length, wanted)
    hasher.clear_ones_join(of_read(reads[0], length), of_reads(reads[1..], length))
    hasher.clear_ones_join(of_read(others[0], length), of_reads(others[1..], length))
  }
}
