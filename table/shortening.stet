// Reading a table as if its fingerprints were shorter.
//
// A fingerprint is a hash's leading bits, so dropping its low bits gives a shorter one. Entries
// keep their order and their buckets, and those that come to share a fingerprint are neighbors.
part of runs

// Drops the low bits of fingerprints that are in order, and adds up the counts that land on one.
// Each sum has to fit in an Int.
fn shortened(take entries: List<Entry>, dropped_bits: bits.Position) -> List<Entry> {
  if dropped_bits == 0 { return entries }

  var sums = List<Entry>()
  sums.reserve(entries.size)
  for entry in entries {
    fingerprint = entry.fingerprint >> dropped_bits
    if sums.last()?.fingerprint == fingerprint {
      sums[sums.size - 1].count += entry.count
    } else {
      sums.push(Entry { fingerprint, count: entry.count })
    }
  }

  sums
}

// A table's counts, without the low bits of their fingerprints.
type Shortened { table: read Table, dropped_bits: bits.Position }

Shortened is Bucketed {
  spec fn bucketed_counts(self) -> [Int] { pooling.pooled(@table.counts(), @dropped_bits) }

  spec fn has_buckets(self, bucket_bits: Int, fingerprint_bits: Int) -> Bool {
    bucket_bits <= fingerprint_bits
      and @table.has_buckets(bucket_bits, fingerprint_bits + @dropped_bits)
  }

  fn entries_of(self, source: Source, number: Size) -> List<Entry> {
    shortened(@table.bucket(source.bucket_bits, number), @dropped_bits)
  }
}

fn Table.shortened_for(self, shape: Shape) -> Shortened {
  require shape.fingerprint_bits() <= @shape.fingerprint_bits()

  Shortened { table: self, dropped_bits: @shape.fingerprint_bits() - shape.fingerprint_bits() }
}

// A table's counts, with their fingerprints cut to a shape's length if they're longer.
pub spec fn Table.counts_for(self, shape: Shape) -> [Int] {
  pooling.pooled(@counts(), max(@shape.fingerprint_bits() - shape.fingerprint_bits(), 0))
}

fn Shortened.entries(self) -> List<Entry> { shortened(@table.entries().list(), @dropped_bits) }

// If the table's own number doesn't settle it, this counts them, and stops once there are too many.
fn Shortened.has_more_entries_than(self, source: Source, most: Int) -> Bool {
  if @table.distinct <= most { return false }
  if @dropped_bits == 0 { return true }

  var found = 0
  for number in 0..1 << source.bucket_bits {
    found += @entries_of(source, number).size
    if found > most { return true }
  }

  false
}
