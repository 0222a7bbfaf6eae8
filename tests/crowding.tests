// Each kind of call on a filter whose fingerprints stay crowded, so that it keeps an overflow.
import ../fragment_counter { Filter, Options }
import ./dna { first_fragments }

type Fragment = [u8; 9]

// Returns the 20,000 fragments with the lowest fingerprints, and the next 20,000, in rising order.
fn lowest_fragments() -> (List<Fragment>, List<Fragment>) {
  pond = Filter.new()
  var ranked = first_fragments<9>(1 << 18).map(bases => (Int(pond.fingerprint(bases)), bases))
  ranked.sort_by_int(((fingerprint, _)) => fingerprint)
  rising = ranked[..40_000].map(((_, bases)) => bases)
  (copy rising[..20_000], copy rising[20_000..])
}

fn tally(fragments: [Fragment], options: Options = Options {}) -> Filter {
  var pond = Filter.new(options)
  for bases in fragments { _ = pond.add(bases) }
  pond
}

test "a crowded filter's counts can be raised until it doubles" {
  set_time_limit(120s)
  (lowest, _) = lowest_fragments()
  expect lowest[0][..] == "AATACGCTC".bytes and lowest[19_999][..] == "CTTCTCATC".bytes
  var pond = tally(lowest)
  expect pond.total == 20_000 and pond.distinct() == 19_999 and pond.slots() == 32_768
  expect pond.bytes() > Filter.new(Options { slots: 32_768 }).bytes()

  for bases in lowest { _ = pond.add(bases, 16) }
  expect pond.total == 340_000 and pond.distinct() == 19_999
  expect pond.used_slots() == 39_998 and pond.slots() == 65_536
  expect ["AATACGCTC", "CTTCTCATC", "GAGTAACAG"].map(bases => pond.count(bases)) == [17, 17, 0]
}

test "resizing a crowded filter keeps its entries, and enough slots empty its overflow" {
  set_time_limit(120s)
  var pond = tally(lowest_fragments().0)
  entries = pond.entries().list()
  expect pond.resize(16_384) fails :full
  expect pond.entries().list() == entries

  pond.resize(524_288)
  expect pond.bytes() == 1_802_460 == Filter.new(Options { slots: 524_288 }).bytes()
  expect pond.entries().list() == entries

  pond.resize(32_768)
  expect pond.entries().list() == entries
}

test "a crowded filter can be merged into one with shorter fingerprints" {
  set_time_limit(120s)
  (lowest, _) = lowest_fragments()
  short = Options { fingerprint_bits: 16 }
  var pond = Filter.new(short)
  pond.merge(tally(lowest))
  expect pond.total == 20_000 and pond.distinct() == 4888 and pond.slots() == 8192
  expect pond.entries().list() == tally(lowest, short).entries().list()
}

test "a crowded filter at its limit refuses as many new fragments, and takes its own again" {
  set_time_limit(120s)
  (lowest, next) = lowest_fragments()
  var pond = tally(lowest, Options { growth_limit: 32_768 })
  before = copy pond
  expect pond.merge(tally(next)) fails :full
  expect pond == before

  pond.merge(before)
  expect pond.total == 40_000 and pond.distinct() == 19_999 and pond.slots() == 32_768
}
