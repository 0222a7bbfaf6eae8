// A call that's refused as full may take one new table of the largest size allowed, and a little
// room to work. This makes each call under that limit on its memory.
import tasks
import ../fragment_counter { Filter, FingerprintBits, Options, Refusal }
import ./checks { check, nth_fragment }

const million = 1_000_000
const room_to_work = 3 * million

fn main() {
  merge_at_a_growth_limit()
  merge_into_short_fingerprints()
  resize_long_counts()
}

fn merge_at_a_growth_limit() {
  limited = Options { growth_limit: 1 << 24 }
  mine = tally(0, 15 * million, limited)
  other = tally(15 * million, 30 * million, limited)
  refused = outcome(mine, mine.bytes(), pond => pond.merge(other))
  check(
    refused == Outcome {
      is_refused: true,
      total: 15 * million,
      distinct: 14_993_659,
      used_slots: 14_993_659,
      slots: 1 << 24,
    },
    "merging other fragments gave {refused}",
  )

  accepted = outcome(mine, mine.bytes(), pond => pond.merge(mine))
  check(
    accepted == Outcome { ..refused, is_refused: false, total: 30 * million },
    "merging the same fragments gave {accepted}",
  )
}

fn merge_into_short_fingerprints() {
  mine = Filter.new(Options { fingerprint_bits: 24 })
  other = tally(0, 30 * million, Options {})
  refused = outcome(mine, table_bytes(24, 1 << 23), pond => pond.merge(other))
  check(
    refused == Outcome { is_refused: true, total: 0, distinct: 0, used_slots: 0, slots: 64 },
    "merging into 24 bits gave {refused}",
  )
}

fn resize_long_counts() {
  mine = tally(0, 15 * million, Options {}, times: 40)
  refused = outcome(mine, table_bytes(34, 1 << 24), pond => pond.resize(1 << 24))
  check(
    refused == Outcome {
      is_refused: true,
      total: 600 * million,
      distinct: 14_993_659,
      used_slots: 29_987_318,
      slots: 1 << 25,
    },
    "resizing gave {refused}",
  )
}

// Counts some of the thirteen-base fragments.
fn tally(from: Int, to: Int, options: Options, times: Int = 1) -> Filter {
  var pond = Filter.new(options)
  for number in from..to { _ = pond.add(nth_fragment<13>(number), times) }
  pond
}

fn table_bytes(fingerprint_bits: FingerprintBits, slots: Int) -> Size {
  Filter.new(Options { fingerprint_bits, slots }).bytes()
}

// How a call ended, and the filter's sizes after it.
data Outcome { is_refused: Bool, total: Int, distinct: Int, used_slots: Int, slots: Int }

// Makes a call on a copy of a filter, and fails if it runs out of memory.
fn outcome(mine: Filter, largest_table: Size, call: fn(edit Filter) fails Refusal) -> Outcome {
  tasks.isolated(
    limits: tasks.Limits { memory: mine.bytes() + largest_table + room_to_work },
    () => {
      var pond = copy mine, is_refused = false
      call(edit pond) catch :full { is_refused = true }
      Outcome {
        is_refused,
        total: pond.total,
        distinct: pond.distinct(),
        used_slots: pond.used_slots(),
        slots: pond.slots(),
      }
    },
  )
}
