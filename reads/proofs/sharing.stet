// Where one read's fragments are among those of all the reads.
part of fragments

proof fn reads_split(reads: [[u8]], length: Length, at: Int) {
  require 0 <= at <= reads.size
  decreases at
  claim of_reads(reads, length) == of_reads(reads[..at], length) + of_reads(reads[at..], length)

  if at > 0 { reads_split(reads[1..], length, at - 1) }
}

pub proof fn read_is_within(reads: [[u8]], length: Length, number: Int) {
  require 0 <= number < reads.size

  spec start = fragments_in_all(reads[..number], length)
  spec own = of_read(reads[number], length)
  claim 0 <= start and start + own.size <= fragments_in_all(reads, length)
  claim of_reads(reads, length)[start..start + own.size] == own
}
