// Where one read's fragments are among those of all the reads.
part of fragments

proof fn reads_split(reads: [[u8]], length: Length, at: Int) {
  require 0 <= at <= reads.size
  decreases at
  claim of_reads(reads, length) == of_reads(reads[..at], length) + of_reads(reads[at..], length)

  if at > 0 { reads_split(reads[1..], length, at - 1) }
}

pub proof fn read_is_within(reads: [[u8]], length: Length, number: Int) {
  require 0 <= number < reads.size

  spec start = fragments_in_all(reads[..number], length)
  spec own = of_read(reads[number], length)
  claim 0 <= start and start + own.size <= fragments_in_all(reads, length)
  claim of_reads(reads, length)[start..start + own.size] == own
}

// Whether `done` fragments come before the one that starts `first` bases into a read.
spec fn Fragments.has_reached(self, number: Int, first: Int, done: Int) -> Bool {
  0 <= number <= @reads.size
    and 0 <= done <= @size
    and first == (if number == 0 { @at } else { 0 })
    and fragments_in_all(@reads[..number], @length) + first == @at + done
}

proof fn Fragments.next_are_in_read(self, number: Int, first: Int, done: Int) {
  require @has_reached(number, first, done), number < @reads.size

  spec bases = @reads[number]
  spec count = min(fragments_in(bases, @length) - first, @size - done)
  claim count >= 0 and (done + count == @size or @has_reached(number + 1, 0, done + count))
  claim if count > 0 {
    @listed()[done..done + count] == of_read(bases[first..first + count + @length - 1], @length)
  }

  read_is_within(@reads, @length, number)
}

proof fn Hasher.windows_are_fragments(
  self,
  after: [u64],
  before: [u64],
  bases: [u8],
  length: Length,
  first: Int,
  count: Int,
) {
  require first >= 0, count >= 1, first + count + length - 1 <= bases.size

  spec spanned = bases[first..first + count + length - 1]

  require after.size == before.size + count, after[..before.size] == before
  require every at in 0..count {
    after[before.size + at] == xxh.xxh64_spec(spanned[at..at + length], @seed) >> (64 - @bits)
  }

  claim after
    == before + range_list(first, first + count).map(at => @of_bytes(bases[at..at + length]))
}

pub proof fn Hasher.none_is_left_out(self, fragments: [[u8]]) {
  claim if @reading is :exact { @of_clear(fragments) == fragments.map(own => @of(own)) }
}

pub proof fn Hasher.clear_ones_join(self, first: [[u8]], second: [[u8]]) {
  claim @of_clear(first + second) == @of_clear(first) + @of_clear(second)

  if second.size > 0 { @clear_ones_join(first, second[..second.size - 1]) }
}

proof fn Fragments.share_comes_next(
  self,
  share: Fragments,
  reading: Reading,
  number: Int,
  size: Int,
) {
  require share.is_share(self, number, size)
  claim @clear_before(reading, number + 1, size)
    == @clear_before(reading, number, size) + share.listed().count(own => reading.is_clear(own))
}

// Where a share's fingerprints are among those of the whole batch.
pub proof fn Fragments.share_is_within(
  self,
  share: Fragments,
  hasher: Hasher,
  number: Int,
  size: Int,
) {
  require share.is_share(self, number, size)

  spec start = @clear_before(hasher.reading, number, size)
  spec end = @clear_before(hasher.reading, number + 1, size)
  claim 0 <= start <= end <= @hashed(hasher).size
    and share.hashed(hasher) == @hashed(hasher)[start..end]

  spec (from, to) = (share_start(number, size, @size), share_start(number + 1, size, @size))
  hasher.clear_ones_join(@listed()[..from], share.listed())
  hasher.clear_ones_join(@listed()[..to], @listed()[to..])
}
