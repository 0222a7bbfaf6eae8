// A read's two strands hold the standard spelling of each of its clear fragments.
part of spelling

pub spec fn Strands.are_loaded(self, bases: [u8], reading: Reading) -> Bool {
  @own.size == bases.size
    and (every at, base in bases {
      if is_base(base) { @own[at] == base.upper_ascii() }
    })
    and if reading is :either_strand {
      @other.size == bases.size and every at in 0..bases.size {
        base = bases[bases.size - 1 - at]
        if is_base(base) { @other[at] == partner(base) }
      }
    }
}

// Whether the fragment at a position comes after its reverse complement.
pub spec fn Strands.turns(self, at: Int, length: Int) -> Bool {
  0 <= at <= at + length <= min(@own.size, @other.size)
    and @other[@other.size - at - length..@other.size - at].less(@own[at..at + length])
}

// What the strands have for the fragment at a position.
pub spec fn Strands.spelled(self, reading: Reading, at: Int, length: Int) -> [u8] {
  require 0 <= at <= at + length <= @own.size

  if reading is :either_strand and @turns(at, length) {
    @other[@other.size - at - length..@other.size - at]
  } else {
    @own[at..at + length]
  }
}

pub proof fn Strands.spell_it(self, bases: [u8], reading: Reading, at: Int, length: Int) {
  require reading is not :exact, @are_loaded(bases, reading), 0 <= at <= at + length <= bases.size

  spec fragment = bases[at..at + length]
  claim if reading.is_clear(fragment) { reading.spelled(fragment) == @spelled(reading, at, length) }
}
