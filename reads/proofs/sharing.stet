// Where one read's fingerprints are among those of all the reads.
part of fragments

proof fn Hasher.reads_split(self, reads: [[u8]], length: Length, at: Int) {
  require 0 <= at <= reads.size
  decreases at
  claim @of_reads(reads, length) == @of_reads(reads[..at], length) + @of_reads(reads[at..], length)

  if at > 0 { @reads_split(reads[1..], length, at - 1) }
}

pub proof fn Hasher.read_is_within(self, reads: [[u8]], length: Length, number: Int) {
  require 0 <= number < reads.size

  spec start = fragments_in_all(reads[..number], length)
  spec own = @of_read(reads[number], length)
  claim 0 <= start and start + own.size <= fragments_in_all(reads, length)
  claim @of_reads(reads, length)[start..start + own.size] == own
}

proof fn Hasher.windows_are_fragments(
  self,
  after: [u64],
  before: [u64],
  bases: [u8],
  length: Length,
  first: Int,
  count: Int,
) {
  require first >= 0, count >= 1, first + count + length - 1 <= bases.size

  spec spanned = bases[first..first + count + length - 1]

  require after.size == before.size + count, after[..before.size] == before
  require every at in 0..count {
    after[before.size + at] == xxh.xxh64_spec(spanned[at..at + length], @seed) >> (64 - @bits)
  }

  claim after == before + @of_read(bases, length)[first..first + count]
}
