// A call with little to do has to take about as long in a large filter as in a small one, whether
// it's accepted or refused. This times each kind of call on filters in each kind of state.
import random
import ../fragment_counter { Filter, Options }
import ../tests/dna { random_bases }

const fragment_length = 31
const small_home_bits = 14
const large_home_bits = 22

// The large filter has 256 times the slots, and this leaves room for its cache misses.
const most_slowdown = 15

// What keeps a filter from doubling.
type Bound = no_bound | growth_limit | fingerprint_bits
type Fullness = roomy | nearly_full | full
type Call = add | count | add_reads | count_reads | summarize_reads | merge | merge_longer
type Input = known | unknown

// A filter, and the bases whose fragments it has counted.
data Pond { options: Options, filter: Filter, bases: List<u8> }

fn main() -> u8 {
  var rng = random.new(1), too_slow = 0
  for bound in Bound.all {
    for fullness in Fullness.all {
      small = filled(edit rng, small_home_bits, bound, fullness)
      large = filled(edit rng, large_home_bits, bound, fullness)
      for call in Call.all {
        for input in Input.all {
          quick = usual_time(edit rng, small, call, input)
          slow = usual_time(edit rng, large, call, input)
          if slow > max(quick, 10us) * most_slowdown {
            Console.print("{call}, {input}, {fullness}, {bound}: {quick} became {slow}")
            too_slow += 1
          }
        }
      }
    }
  }

  Console.print("{too_slow} kinds of call are too slow in a large filter")
  u8(too_slow > 0)
}

fn filled(edit rng: random.Rng, home_bits: Int, bound: Bound, fullness: Fullness) -> Pond {
  slots = 1 << home_bits
  options = match bound {
    :no_bound => Options {}
    :growth_limit => Options { growth_limit: slots }
    :fingerprint_bits => Options { fingerprint_bits: home_bits + 1 }
  }

  wanted = match fullness {
    :roomy => slots / 2
    :nearly_full => slots / 16 * 15 - 50
    :full => slots / 16 * 15
  }

  var filter = Filter.new(Options { ..options, slots }), done = 0
  var bases = random_bases(edit rng, 2 * slots)
  while filter.used_slots() < wanted {
    _ = filter.add(bases[done..done + fragment_length])
    done += 1
  }

  bases.truncate(done + fragment_length - 1)
  Pond { options, filter, bases }
}

// Returns the median, since the odd call has to double the filter, or waits for a busy machine.
fn usual_time(edit rng: random.Rng, pond: Pond, call: Call, input: Input) -> Duration {
  var filter = copy pond.filter
  var times = List.filled_by(31, _ => {
    size = fragment_length + rng.between(50, 200)
    from = rng.below(pond.bases.size - size)
    bases = match input {
      :known => copy pond.bases[from..from + size]
      :unknown => random_bases(edit rng, size)
    }

    fingerprint_bits = if call is :merge_longer { 64 } else { pond.options.fingerprint_bits }
    var sample = Filter.new(Options { ..pond.options, fingerprint_bits })
    sample.add_reads([bases], fragment_length)
    start = Clock.monotonic()
    answer = make_call(edit filter, call, bases, sample) catch :full { filter.total }
    took = Clock.monotonic() - start

    // Using the answer keeps the call from being optimized away.
    if input is :known and answer == 0 { panic("a known fragment wasn't found") }
    took
  })

  times.sort()
  times[times.size / 2]
}

// Returns what a lookup finds, or the filter's total after a change.
fn make_call(edit filter: Filter, call: Call, bases: [u8], sample: Filter) -> Int {
  match call {
    :count => return filter.count(bases[..fragment_length])
    :count_reads => return filter.count_reads([bases], fragment_length).sum()
    :summarize_reads => return filter.summarize_reads([bases], fragment_length, own => own.sum())[0]
    :add => _ = filter.add(bases[..fragment_length])
    :add_reads => filter.add_reads([bases], fragment_length)
    :merge | :merge_longer => filter.merge(sample)
  }

  filter.total
}
