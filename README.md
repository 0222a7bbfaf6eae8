# fragment_counter
A counting quotient filter that tallies recurring DNA fragments without storing them. It keeps a short fingerprint of each, so a count is never too low, and is too high only when fragments share a fingerprint. Filters grow, shrink and merge without the original fragments.

Add it to your program with `stet add DIR pond/fragment_counter`, where DIR is this folder.

```stet
import pond/fragment_counter { Filter }

fn main() {
  var north = Filter.new(), south = Filter.new()
  _ = north.add("GATTACA")
  _ = north.add("GATTACA")
  _ = south.add("GATTACA", times: 5)

  north.merge(south)
  Console.print("{north.count("GATTACA")} and {north.count("CCGG")}")  // 7 and 0
}
```

A filter can't give fragments back. To learn which ones recur, note each as `add` returns a high count. demo/main.stet does that to compare two made-up ponds: `stet build demo/main.stet -o tmp/demo && tmp/demo`.

## Calls
| Call | What it does |
|-|-|
| `Filter.new(options)` | Makes an empty filter. The options can be left out. |
| `add(fragment, times)` | Counts a fragment, which is any text or bytes, and returns its new count. `times` is 1 if it's left out, and can't be lower. |
| `count(fragment)` | Returns its count, or 0. |
| `merge(other)` | Adds another filter's counts. The two need the same `seed` and `fingerprint_bits`, as `is_compatible(other)` tells, but not the same size. |
| `resize(slots)` | Moves the counts to a larger or smaller table. |
| `entries()` | Goes through each fingerprint and its count, in order. `fingerprint(fragment)` gives a fragment's. |
| `total`, `distinct()`, `slots()`, `used_slots()`, `bytes()` | The sum of the counts, the number of fingerprints, and the table's size. |

| Option | Default | Meaning |
|-|-|-|
| `fingerprint_bits` | 34 | From 7 to 64. With n distinct fragments, about n in 2^bits of the counts are too high, which is 1 in 1,700 at ten million. It can't be changed later. |
| `seed` | 0 | Seeds the hash, XXH64, which is no defense against fragments that were chosen to collide. |
| `slots` | 64 | The first size: a power of two from 64 to 2^48, and below 2^`fingerprint_bits`. |
| `growth_limit` | no limit | When 15 in 16 slots are used, `add` and `merge` double the table, but not past this many slots. With 0 they never do. `resize` may go past it. |

A call that's refused changes nothing, and fails with a `Refusal`: `full`, `incompatible`, `invalid_slots`, or `total_too_large` if the counts would add up to over 2^63 - 1. Growing, resizing and merging read whole tables, and hold the old and the new one in memory together.

## How it works
A fingerprint's high bits choose its home slot, and the rest are its remainder. Remainders with the same home sit in a sorted run, which is found by rank over a bit for each home and select over a bit for each run's end. A slot holds a remainder and a count up to 16, and a larger count takes more slots for its digits. Each slot costs its remainder's bits and 8 more. Doubling moves one bit from the remainders to the homes. The code is in table/.

These are for ten million fragments of 32 bases, with the default options, on one core of a shared Xeon. To time your machine, run `stet build test/ten_million.stet -o tmp/ten && tmp/ten`.

| Sample | Distinct | Bytes for each | Tally | Look up | Merge two halves |
|-|-:|-:|-:|-:|-:|
| All different | 10.0 million | 3.8 | 2.4 s | 2.2 s | 0.6 s |
| Each about four times | 2.5 million | 4.3 | 1.6 s | 1.8 s | 0.2 s |
| A few common, most rare | 3.3 million | 3.2 | 1.7 s | 1.5 s | 0.2 s |

The bytes for each are highest just after a doubling, in small tables, whose remainders are longer, and when most counts are over 16. With all three, 250,000 fragments that are each seen 40 times take 12 bytes each.

## What's proved
These hold for calls that return. The table's indexes and sums are partly proved safe, and the rest are checked at run time.
- An insertion, a resize or a merge that's refused leaves the filter exactly as it was.
- A merge is refused as incompatible exactly when the seeds or the fingerprint lengths differ.
- An insertion or a merge that succeeds raises `total` by just what was added.
- Splitting a fingerprint into a home and a remainder loses nothing and keeps the order. Packing a remainder with a count's low bits loses nothing either.

## What's only tested
The table itself isn't proved. So it's only tested that counts are never too low and are too high only for shared fingerprints, that resizing and merging keep them, and that nothing is refused as `full` if it fits. The tests compare generated calls with a plain Map, using short fingerprints, full tables and crowded homes. test/ten_million.stet checks every count in the three samples above, along with their time and memory.
