// The sources that a store is built from. Each gives its entries in order, a bucket at a time, so
// that cores can read different buckets side by side.
//
// A store is one, and so is the sum of a store and another source. table/shortening.stet and
// reads/buckets.stet have the other two.
part of runs

// A bucket holds the fingerprints that share this many leading bits.
pub type BucketBits = Int where 0 <= it <= 42

// Counts that can be read as entries, a bucket at a time.
internal trait Bucketed {
  spec bucketed_counts(self) -> [Int]

  // Whether it has fingerprints of this length, and can give them in 2^bucket_bits buckets.
  spec has_buckets(self, bucket_bits: Int, fingerprint_bits: Int) -> Bool

  pure entries_of(self, source: Source, number: Size) -> List<Entry>
    proved require @has_buckets(source.bucket_bits, source.fingerprint_bits),
      number < 1 << source.bucket_bits
    claim lists_bucket(
      result,
      @bucketed_counts(),
      number,
      source.bucket_bits,
      source.fingerprint_bits,
    )
}

// Describes the entries that a store is built from.
pub data Source { fingerprint_bits: Int, bucket_bits: BucketBits, most_entries: Size }

pub spec fn Source.describes<T: Bucketed>(self, counted: T, shape: Shape) -> Bool {
  @bucket_bits <= @fingerprint_bits == shape.home_bits + shape.remainder_bits
    and counted.has_buckets(@bucket_bits, @fingerprint_bits)
    and counted.bucketed_counts().size == 1 << @fingerprint_bits
}

Store is Bucketed {
  spec fn bucketed_counts(self) -> [Int] { @counts() }

  spec fn has_buckets(self, bucket_bits: Int, fingerprint_bits: Int) -> Bool {
    @is_sound() and bucket_bits <= fingerprint_bits == @shape().home_bits + @shape().remainder_bits
  }

  fn entries_of(self, source: Source, number: Size) -> List<Entry> {
    @bucket(source.bucket_bits, number)
  }
}

// A store's counts, together with some more.
type Sum<T: Bucketed> { store: read Store, more: read T }

Sum<T: Bucketed> is Bucketed {
  spec fn bucketed_counts(self) -> [Int] {
    listings.added(@store.counts(), @more.bucketed_counts())
  }

  spec fn has_buckets(self, bucket_bits: Int, fingerprint_bits: Int) -> Bool {
    @store.has_buckets(bucket_bits, fingerprint_bits)
      and @more.has_buckets(bucket_bits, fingerprint_bits)
  }

  fn entries_of(self, source: Source, number: Size) -> List<Entry> {
    (ours, theirs) = (@store.entries_of(source, number), @more.entries_of(source, number))
    spec (our_entries, their_entries) = (ours, theirs)
    sums = merged_entries(ours, theirs)
    proof listings.listings_add(
      sums,
      our_entries,
      their_entries,
      @store.counts(),
      @more.bucketed_counts(),
      listings.bucket_start(number, source.bucket_bits, source.fingerprint_bits),
      listings.bucket_start(number + 1, source.bucket_bits, source.fingerprint_bits),
    )

    sums
  }
}

// Anything smaller is one bucket, and each doubling from here doubles the buckets.
const two_bucket_bits = 14
pub const slots_for_two_buckets = 1 << two_bucket_bits

// Chooses buckets that are small enough to stay in a core's cache.
pub fn bucket_bits_for(slots: Size) -> BucketBits {
  claim if slots < slots_for_two_buckets {
    result == 0
  } else {
    result > 0 and slots_for_two_buckets << (result - 1) <= slots
  }

  (slots >> two_bucket_bits).bit_width()
}

// Describes a store's entries, for building one that has this shape or a larger one. A bucket can't
// be narrower than one of that shape's fingerprints.
fn Store.source_for(self, shape: Shape) -> Source {
  proved require @is_sound(), shape.fingerprint_bits() <= @shape().fingerprint_bits()
  claim result.describes(@shortened_for(shape), shape)
  claim if shape.fingerprint_bits() == @shape().fingerprint_bits() { result.describes(self, shape) }

  Source {
    fingerprint_bits: shape.fingerprint_bits(),
    bucket_bits: min(
      bucket_bits_for(max(@shape().slots(), shape.slots())),
      shape.fingerprint_bits(),
    ),
    most_entries: @distinct,
  }
}
