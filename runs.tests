import random
import ./table/model { Counts, Spread }

type SmallHomeBits = Int where 6 <= it <= 8
type Width = Int where 1 <= it <= 56

// Only a store looks a fingerprint up in its table, so this is just for testing one by itself.
fn Table.count(self, fingerprint: u64) -> Int {
  unrolled(@shape.planes(), planes => @count_near(planes, fingerprint))
}

fn Store.pairs(self) -> List<(u64, Int)> {
  var pairs = List<(u64, Int)>()
  for entry in @entries() { pairs.push((entry.fingerprint, entry.count)) }
  pairs
}

// Adds to a table until well after it's full, and checks each answer against a Map.
fn filled_table(shape: Shape, spread: Spread, seed: Int) -> (Table, Counts) {
  var rng = random.new(seed), table = Table.new(shape), counts = Counts(), used = 0
  for _ in 0..shape.slots() * 3 / 2 {
    fingerprint = model.any_fingerprint(edit rng, spread, shape.home_bits, shape.remainder_bits)
    times = model.any_times(edit rng)
    before = counts.get(fingerprint) else 0
    expect table.count(fingerprint) == before

    more_slots = model.slots_for(before + times, shape.remainder_bits)
      - model.slots_for(before, shape.remainder_bits)
    if used + more_slots <= model.capacity(shape.slots()) {
      expect table.add(fingerprint, times) == before + times
      counts[fingerprint] = before + times
      used += more_slots
    } else {
      expect table.add(fingerprint, times) is none
    }

    expect table.used_slots == used and table.distinct == counts.size
  }

  for fingerprint, count in counts { expect table.count(fingerprint) == count }
  expect Store.of(table).pairs() == model.in_order(counts)
  (table, counts)
}

test "a table agrees with a Map, and refuses just what won't fit" (
  home_bits: SmallHomeBits,
  remainder_bits: Width,
  spread: Spread,
  seed: Int,
) {
  (table, counts) = filled_table(Shape { home_bits, remainder_bits }, spread, seed)
  expect table.used_slots == model.slots_needed(counts, remainder_bits)
}

test "the narrowest and the widest remainders work, however their homes are crowded" {
  shape = Shape { home_bits: 6, remainder_bits: each(1, 2, 3, 57, 58) }
  (table, counts) = filled_table(shape, each(Spread.all), 1)
  expect table.distinct == counts.size
}

test "a fingerprint that was never added has a count of 0" {
  (table, counts) = filled_table(Shape { home_bits: 7, remainder_bits: 4 }, each(Spread.all), 2)
  for fingerprint in 0..1 << 11 {
    expect table.count(u64(fingerprint)) == (counts.get(u64(fingerprint)) else 0)
  }
}

test "a count climbs through its digits without disturbing its neighbors" {
  var table = Table.new(Shape { home_bits: 6, remainder_bits: 2 })
  for neighbor in [0, 252, 254, 255] { _ = table.add(u64(neighbor), 7) }
  for count in 1..=1100 {
    expect table.add(253, 1) == count
    expect [0, 252, 254, 255].all(neighbor => table.count(u64(neighbor)) == 7)
  }
}

test "the largest count fits, even in the narrowest slots" {
  var table = Table.new(Shape { home_bits: 7, remainder_bits: 1 })
  expect table.add(255, Int.max_value() - 1) == Int.max_value() - 1
  expect table.add(255, 1) == Int.max_value()
  expect table.count(255) == Int.max_value() and table.used_slots == 13
}

test "a table works with more open runs than a group can store, and pushed far past its end" {
  shape = Shape { home_bits: 11, remainder_bits: 3 }
  var table = Table.new(shape), counts = Counts()
  for step in 0..1800 {
    fingerprint = u64((1 << 14) - 1 - 2 * (step * 7 % 1800))
    expect table.add(fingerprint, 1 + step % 17) == 1 + step % 17
    counts[fingerprint] = 1 + step % 17
  }

  expect slots.open_runs(table.groups, shape.planes(), 127) > 255
  for fingerprint in 12_000..1 << 14 {
    expect table.count(u64(fingerprint)) == (counts.get(u64(fingerprint)) else 0)
  }

  check_built(Store.of(table).resized(shape), shape, counts)
}

// The table that would hold all of a store's counts, if it had no overflow.
fn Store.as_table(self) -> Table {
  var table = copy @table
  for entry in @overflow.entries(0, u64.max_value()) {
    _ = table.add(entry.fingerprint, entry.count)
  }

  expect table.used_slots == @used_slots and table.distinct == @distinct
  table
}

// Adds to a store until well after it's full, and checks each answer against a table's. A small
// store would seldom look for crowding by itself, so half of the adds do.
fn filled_store(shape: Shape, spread: Spread, seed: Int) -> (Store, Counts) {
  var rng = random.new(seed), store = Store.new(shape), table = Table.new(shape), counts = Counts()
  for step in 0..shape.slots() * 3 / 2 {
    fingerprint = model.any_fingerprint(edit rng, spread, shape.home_bits, shape.remainder_bits)
    times = model.any_times(edit rng)
    expect store.count(fingerprint) == table.count(fingerprint)

    count = if step % 2 == 0 {
      store.add(fingerprint, times)
    } else {
      store.add_checked(fingerprint, times)
    }

    expect count == table.add(fingerprint, times)
    if count is some(sum) { counts[fingerprint] = sum }
  }

  expect store.as_table() == table and store.pairs() == model.in_order(counts)
  (store, counts)
}

test "a store with an overflow counts and refuses as a table does" {
  shape = Shape { home_bits: 8, remainder_bits: each(8, 56) }
  (store, counts) = filled_store(shape, each(Spread.at_a_block_edge, Spread.in_one_home), 1)
  expect store.bytes() > store.table.bytes()
  for fingerprint, count in counts { expect store.count(fingerprint) == count }
}

// In the last, each home's run is one slot, and starts at its home.
test "a table is crowded by a long run, many open runs, or a long way to an empty slot" {
  (entries, each_home) = each((64, 64), (1024, 2), (16 * unlikely_groups, 1))
  var table = Table.new(Shape { home_bits: 15, remainder_bits: 6 })
  for number in 0..entries {
    if number == entries / 4 { expect not table.is_crowded_at(0, 1, unlikely_groups) }
    _ = table.add(table.shape.fingerprint(number / each_home, u64(number % each_home)), 1)
  }

  expect table.is_crowded_at(0, 1, unlikely_groups)
  expect not table.is_crowded_at(table.shape.fingerprint(entries, 0), 1, nearby_groups)
}

test "an add of two slots is crowded if only one is near" {
  var table = Table.new(Shape { home_bits: 9, remainder_bits: 6 })
  for home in 1..400 { _ = table.add(table.shape.fingerprint(home, 0), 1) }
  expect not table.is_crowded_at(0, 1, nearby_groups) and table.is_crowded_at(0, 2, nearby_groups)
}

fn fits(counts: Counts, shape: Shape) -> Bool {
  model.slots_needed(counts, shape.remainder_bits) <= model.capacity(shape.slots())
}

// Doubles a shape until the model says that the counts fit, or as far as the limit allows.
fn doubled_to_fit(from: Shape, counts: Counts, limit: Int = Int.max_value()) -> Shape {
  var shape = from
  while not fits(counts, shape) { shape = shape.doubled(limit) else break }
  shape
}

// The layout of a table depends only on its counts, so the two ways of making one can be compared
// byte for byte. That covers the open runs, which reading the entries back wouldn't.
fn check_built(built: Store?, shape: Shape, counts: Counts) {
  if not fits(counts, shape) {
    expect built is none
    return
  }

  var added = Table.new(shape)
  for fingerprint, count in counts { _ = added.add(fingerprint, count) }
  expect built?.as_table() == added
  expect built?.pairs() == model.in_order(counts)
}

test "resizing gives the table that adding would, or none if the counts don't fit" (
  remainder_bits: Width,
  spread: Spread,
  seed: Int,
) {
  (store, counts) = filled_store(Shape { home_bits: 7, remainder_bits }, spread, seed)
  for slots in [64, 128, 256, 1024] {
    shape = Shape.with_slots(slots, 7 + remainder_bits) else continue
    resized = store.resized(shape)
    check_built(resized, shape, counts)
    if slots >= 128 {
      expect resized?.resized(store.shape())?.as_table() == store.as_table()
    }
  }
}

test "merging gives the table that adding both would, or none if the counts don't fit" (
  remainder_bits: Width,
  spreads: (Spread, Spread),
  seeds: (Int, Int),
) {
  small_shape = Shape { home_bits: 6, remainder_bits: remainder_bits + 1 }
  (small, small_counts) = filled_store(small_shape, spreads.0, seeds.0)
  (large, large_counts) = filled_store(Shape { home_bits: 7, remainder_bits }, spreads.1, seeds.1)
  var counts = copy small_counts
  for fingerprint, count in large_counts { counts.get_or_insert(fingerprint, 0) += count }

  // The merged store is the smallest that fits, and no smaller than the first of the two.
  for limit in [128, 256, 512] {
    shape = doubled_to_fit(large.shape(), counts, limit)
    check_built(large.merged(small, limit), shape, counts)
    expect small.merged(large, limit)?.resized(shape)?.as_table()
      == large.merged(small, limit)?.as_table()
  }
}

// With this many buckets the stretches are short, so that runs are often left over, and the first
// bucket is a poor guide to the size.
test "a table is the same however many buckets it's built from" (
  remainder_bits: Width,
  spread: Spread,
  seed: Int,
) {
  (store, counts) = filled_store(Shape { home_bits: 8, remainder_bits }, spread, seed)
  smallest = Shape { home_bits: 6, remainder_bits: remainder_bits + 2 }
  shape = doubled_to_fit(smallest, counts)
  expect fits(counts, shape)

  for bucket_bits in [0, 1, 2, 5, 8] {
    source = Source { fingerprint_bits: 8 + remainder_bits, bucket_bits, most_entries: 1000 }
    built = built_to_fit(smallest, 1024, source, store)
    check_built(built, shape, counts)
  }
}

test "a large table's entries come back in order, past stretches that are empty" {
  var rng = random.new(1), counts = Counts()
  var store = Store.new(Shape { home_bits: 19, remainder_bits: 3 })
  for _ in 0..2000 {
    fingerprint = u64(rng.below(2) * (3 << 20) + rng.below(1 << rng.below(21)))
    times = model.any_times(edit rng)
    counts[fingerprint] = try store.add(fingerprint, times)
  }

  expect store.pairs() == model.in_order(counts)
}

// The store is full, so these need a doubling unless they only raise counts that have room.
test "adding a few entries gives the table that adding each would, or changes nothing" (
  remainder_bits: Width,
  spread: Spread,
  seed: Int,
) {
  (store, counts) = filled_store(Shape { home_bits: 8, remainder_bits }, spread, seed)
  var rng = random.new(seed), more = Counts(), sums = copy counts
  for _ in 0..rng.below(9) {
    fingerprint = if rng.below(4) == 0 {
      model.any_fingerprint(edit rng, spread, 8, remainder_bits)
    } else {
      counts.keys()[rng.below(counts.size)]
    }

    times = model.any_times(edit rng)
    more.get_or_insert(fingerprint, 0) += times
    sums.get_or_insert(fingerprint, 0) += times
  }

  entries = model.in_order(more).map(((fingerprint, count)) => Entry { fingerprint, count })
  for limit in [0, 512] {
    shape = doubled_to_fit(store.shape(), sums, limit)
    var added = copy store
    if added.add_few(entries, limit) {
      check_built(added, shape, sums)
    } else {
      expect added == store and not fits(sums, shape)
    }
  }
}

// Returns the counts that both give, once the second's fingerprints have lost their low bits.
fn with_shortened(take counts: Counts, longer: Counts, dropped_bits: Int) -> Counts {
  for fingerprint, count in longer {
    counts.get_or_insert(fingerprint >> dropped_bits, 0) += count
  }

  counts
}

test "a table can be rebuilt with shorter fingerprints, down to one for each bucket" (
  remainder_bits: Width,
  spread: Spread,
  seed: Int,
) {
  (store, counts) = filled_store(Shape { home_bits: 7, remainder_bits }, spread, seed)
  for dropped_bits in [0, 1, remainder_bits / 2, remainder_bits] {
    fingerprint_bits = 7 + remainder_bits - dropped_bits
    sums = with_shortened(Counts(), counts, dropped_bits)
    smallest = try Shape.with_slots(64, fingerprint_bits)
    shape = doubled_to_fit(smallest, sums)

    for bucket_bits in [0, 2, 7] {
      source = Source { fingerprint_bits, bucket_bits, most_entries: store.distinct }
      check_built(
        built_to_fit(smallest, 1024, source, Shortened { store, dropped_bits }),
        shape,
        sums,
      )
    }
  }
}

fn check_merge(store: Store, longer: Store, limit: Int, sums: Counts) {
  shape = doubled_to_fit(store.shape(), sums, limit)
  var merged = copy store
  if merged.merge(longer, limit) {
    check_built(merged, shape, sums)
  } else {
    expect merged == store and not fits(sums, shape)
  }
}

// With 4,096 slots, the store dwarfs the other, and isn't rebuilt.
test "merging longer fingerprints gives the table that adding them cut short would" (
  remainder_bits: Width,
  spreads: (Spread, Spread),
  seeds: (Int, Int),
) {
  (store, counts) = filled_store(Shape { home_bits: 6, remainder_bits }, spreads.0, seeds.0)
  for dropped_bits in [1, 58 - remainder_bits] {
    longer_shape = Shape { home_bits: 7, remainder_bits: remainder_bits + dropped_bits - 1 }
    (longer, longer_counts) = filled_store(longer_shape, spreads.1, seeds.1)
    sums = with_shortened(counts, longer_counts, dropped_bits)
    for limit in [0, 128, 512] { check_merge(store, longer, limit, sums) }

    roomy = Shape.with_slots(4096, 6 + remainder_bits) else continue
    check_merge(try store.resized(roomy), longer, 0, sums)
  }
}

// A table of 2^22 slots is usually read in 512 buckets, and 7 bits make only 128 fingerprints.
test "a large table's many entries fit in the smallest, if they land on few enough fingerprints" {
  var longer = Store.new(Shape { home_bits: 22, remainder_bits: 2 }), sums = Counts()
  for number in 0..each(60, 61, 64, 65) {
    fingerprint = u64(127 - number)
    for low_bits in [0, 1, 1 << 16, (1 << 17) - 1] {
      _ = longer.add((fingerprint << 17) | u64(low_bits), 4)
    }

    sums[fingerprint] = 16
  }

  check_merge(Store.new(Shape { home_bits: 6, remainder_bits: 1 }), longer, each(0, 1024), sums)
}

// The first bucket is empty, so the first draft is far too small, and leaves most entries over.
test "entries are counted once too many are left over, and are refused just if they don't fit" {
  var store = Store.new(Shape { home_bits: 11, remainder_bits: 3 }), counts = Counts()
  for number in 0..each(480, 481) {
    counts[u64(4096 + 25 * number)] = try store.add(u64(4096 + 25 * number), 17)
  }

  source = Source { fingerprint_bits: 14, bucket_bits: 2, most_entries: store.distinct }
  smallest = Shape { home_bits: 6, remainder_bits: 8 }
  expect drafted(smallest, Source { ..source, bucket_bits: 0 }, store, false) is none
  check_built(built_to_fit(smallest, 1024, source, store), smallest.largest(1024), counts)
}
