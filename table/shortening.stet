// Reading a store as if its fingerprints were shorter.
//
// A fingerprint is a hash's leading bits, so dropping its low bits gives a shorter one. Entries
// keep their order and their buckets, and those that come to share a fingerprint are neighbors.
part of runs

// Drops the low bits of fingerprints that are in order, and adds up the counts that land on one.
// Each sum has to fit in an Int.
fn shortened(take entries: List<Entry>, dropped_bits: bits.Position) -> List<Entry> {
  proved require are_in_order(entries)
  claim pooling.is_pooled(result, entries, dropped_bits) and result.size <= entries.size

  if dropped_bits == 0 { return entries }

  var sums = List<Entry>()
  sums.reserve(entries.size)
  for number, entry in entries {
    // The sums are those of the entries so far, and only the last of them can still rise.
    invariant pooling.is_pooled(sums, entries[..number], dropped_bits) and sums.size <= number
    invariant every sum in sums {
      number > 0 and sum.fingerprint <= entries[number - 1].fingerprint >> dropped_bits
    }

    spec before = sums
    fingerprint = entry.fingerprint >> dropped_bits
    if sums.last()?.fingerprint == fingerprint {
      sums[sums.size - 1].count += entry.count
    } else {
      sums.push(Entry { fingerprint, count: entry.count })
    }

    // Either way, just this fingerprint's sum has risen, by the entry's count.
    prove every at in 0..1 << 64 {
      tally(sums, at) == tally(before, at) + if at == fingerprint { Int(entry.count) } else { 0 }
    }
  }

  sums
}

// A store's counts, without the low bits of their fingerprints.
type Shortened { store: read Store, dropped_bits: bits.Position }

Shortened is Bucketed {
  spec fn bucketed_counts(self) -> [Int] { pooling.pooled(@store.counts(), @dropped_bits) }

  spec fn has_buckets(self, bucket_bits: Int, fingerprint_bits: Int) -> Bool {
    bucket_bits <= fingerprint_bits
      and @store.has_buckets(bucket_bits, fingerprint_bits + @dropped_bits)
  }

  fn entries_of(self, source: Source, number: Size) -> List<Entry> {
    entries = @store.bucket(source.bucket_bits, number)
    spec longer = entries
    sums = shortened(entries, @dropped_bits)
    proof {
      @keeps_the_total()
      pooling.buckets_line_up(number, source.bucket_bits, source.fingerprint_bits, @dropped_bits)
      pooling.buckets_line_up(
        number + 1,
        source.bucket_bits,
        source.fingerprint_bits,
        @dropped_bits,
      )
      pooling.listing_is_pooled(
        sums,
        longer,
        @store.counts(),
        @dropped_bits,
        listings.bucket_start(number, source.bucket_bits, source.fingerprint_bits),
        listings.bucket_start(number + 1, source.bucket_bits, source.fingerprint_bits),
      )
    }

    sums
  }
}

fn Store.shortened_for(self, shape: Shape) -> Shortened {
  require shape.fingerprint_bits() <= @shape().fingerprint_bits()

  Shortened { store: self, dropped_bits: @shape().fingerprint_bits() - shape.fingerprint_bits() }
}

// A store's counts, with their fingerprints cut to a shape's length if they're longer.
pub spec fn Store.counts_for(self, shape: Shape) -> [Int] {
  pooling.pooled(@counts(), max(@shape().fingerprint_bits() - shape.fingerprint_bits(), 0))
}

spec fn Shortened.is_sound(self) -> Bool {
  @store.is_sound() and @dropped_bits <= @store.shape().fingerprint_bits()
}

proof fn Shortened.keeps_the_total(self) {
  require @is_sound()

  spec counts = @bucketed_counts()
  claim counts.size == 1 << (@store.shape().fingerprint_bits() - @dropped_bits)
  claim counts.size * (1 << @dropped_bits) == @store.counts().size
  claim counts.sum() == @store.counts().sum() and every count in counts { count >= 0 }

  shift_of_sum(@store.shape().fingerprint_bits() - @dropped_bits, @dropped_bits)
  pooling.no_count_is_lost(@store.counts(), @dropped_bits, @store.counts().size)
}

pub proof fn Store.cutting_keeps_the_total(self, shape: Shape) {
  require @is_sound()
  claim @counts_for(shape).sum() == @counts().sum()
  claim every count in @counts_for(shape) { count >= 0 }
  claim if @shape().fingerprint_bits() <= shape.fingerprint_bits() {
    @counts_for(shape) == @counts()
  } else {
    @counts_for(shape).size == 1 << shape.fingerprint_bits()
  }

  pooling.no_bits_are_dropped(@counts())
  if shape.fingerprint_bits() < @shape().fingerprint_bits() {
    @shortened_for(shape).keeps_the_total()
  }
}

fn Shortened.entries(self) -> List<Entry> {
  spec counts = @bucketed_counts()
  proved require @is_sound(), @store.counts().sum() <= Int.max_value()
  claim lists(result, counts, 0, counts.size) and result.size <= @store.distinct

  entries = @store.entries().list()
  spec (longer, held) = (entries, @store.counts())
  proof {
    @store.sizes_are_right()
    listings.listed_lists_them(held, 0, held.size)
    listings.each_entry_has_a_count(held, 0, held.size)
  }

  sums = shortened(entries, @dropped_bits)
  proof pooling.listing_is_pooled(sums, longer, held, @dropped_bits, 0, counts.size)
  sums
}
