# fragment_counter
This package counts how often each short DNA fragment turns up in a pond sample, so that you can compare ponds without storing their fragments. It tallies ten million fragments in seconds at most, and usually takes three or four bytes for each distinct one.

It's a counting quotient filter, which keeps only a short hash of each fragment, called its fingerprint. A count is never too low, and is too high only when fragments share a fingerprint. You can resize and merge filters without the original fragments.

## Tally and compare two ponds
Add the package to your program with `stet add DIR pond/fragment_counter`, where DIR is this folder.

```stet
import pond/fragment_counter { Filter, Options }

fn main() {
  // Real reads come from both strands, in mixed case, with an N where a base is unclear.
  north_reads = ["GATTACAGG", "TTGATTACA", "CCCCCCC"].map(bases => bases.bytes)
  south_reads = ["ctgtaatcNN"].map(bases => bases.bytes)
  options = Options { reading: :either_strand }

  // Tally every overlapping fragment of 7 bases in each read.
  var north = Filter.new(options), south = Filter.new(options)
  north.add_reads(north_reads, 7)
  south.add_reads(south_reads, 7)
  Console.print("North has {north.total} fragments.")
  Console.print("South has {south.total}, and skipped {south.skipped} unclear ones.")

  // You can also add a fragment, or look one up, by itself.
  _ = south.add("GATTACA", times: 4)
  Console.print("GATTACA: {north.count("GATTACA")} in north, {south.count("GATTACA")} in south.")

  // Ask how many fragments of each northern read were also seen in the south.
  shared = south.summarize_reads(north_reads, 7, counts => counts.count(count => count > 0))
  Console.print("Shared with south: {shared}")

  north.merge(south)
  Console.print("GATTACA: {north.count("GATTACA")} in both together.")
}
```

It prints this:

```text
North has 7 fragments.
South has 2, and skipped 2 unclear ones.
GATTACA: 2 in north, 5 in south.
Shared with south: [2, 1, 0]
GATTACA: 7 in both together.
```

Pass as many reads at once as you have. On a large sample that's about ten times as fast as a call for each fragment.

A filter can't give fragments back. To learn which ones recur, note the `standard_spelling` of each as its count gets high. demo/main.stet does that for two made-up ponds, and you can run it with `stet build demo/main.stet -o tmp/demo && tmp/demo`.

## What's proved
The compiler proves these of the real code, for every filter and any arguments.
- **Counts.** A fragment's count is exactly the number of times that it was added, in any spelling that the filter takes as the same. The one exception is when another fragment that was added has the same fingerprint, and then the count can only be higher. `add` raises just that fingerprint's count, and returns what `count` then would.
- **Spellings.** Fragments are spelled, found unclear and given fingerprints just as the Readings section says. Adding a clear one gives the same counts, `slots()` and `used_slots()` as adding its standard spelling to an exact filter. With either strand, reverse-complementing a read or a fragment that's looked up, or changing the case of any letter, changes no count and no refusal.
- **Whole reads.** `add_reads` gives the same counts, `total`, `slots()` and `used_slots()` as an `add` for each clear fragment, and adds the number of others to `skipped`. It's refused exactly when one of those adds would be, or `skipped` would overflow. `count_reads` and `summarize_reads` find what `count` would for each fragment.
- **Order.** Adding a sample in two different orders, with every add accepted, gives the same counts.
- **Resizing.** A resize changes no count. Neither it nor `add` changes `skipped`.
- **Merging.** An accepted merge gives the same counts as adding the other filter's sample would, even if the other's fingerprints are longer. It adds up the totals and the numbers skipped, and never changes the fingerprint that your filter gives a fragment.
- **Refusals.** A refused call leaves the filter exactly as it was, and calls are refused just when the Refusals section says. `is_compatible` says no exactly when a merge would be refused as `incompatible`. A call that has judged that its counts will fit never runs out of slots partway through.
- **Sizes.** A filter doubles only as often as its counts need. `entries()`, `total`, `distinct()` and `used_slots()` agree with the counts.

The proofs take Stet's own libraries on trust, such as XXH64, the sorts and SortedMap. What they say of `summarize_reads` is proved for the functions that this project passes it, one of which returns the counts as they came.

`stet prove --thorough` checks them in a few minutes. A program that imports the package doesn't have to. Run it in this folder, since four lemmas about XXH64 may fail without proofs/found/, which `stet add` doesn't copy.

## What's only tested
`stet test --thorough --scripts` runs these tests, and the example above.
- **That no call panics or runs forever.** The proofs are about calls that return, and about 130 indexes, sums and conversions are checked at run time. The tests compare generated calls with a plain Map, using short fingerprints and full or crowded filters.
- **That the number of cores makes no difference.** The proofs assume it. The tests make each call that uses cores on 1, 2, 3, 7 and 16 of them.
- **Speed and `bytes()`.** The tests add ten million fragments singly, as reads, as small merges and in crowded orders. They also time each reading, merges of longer fingerprints, and small calls on a large filter.
- **Memory.** The tests cap the memory of refused calls and of `summarize_reads`. A whole program's peak is only measured by hand.

## Calls
| Call | What it does |
|-|-|
| `Filter.new(options)` | Makes an empty filter. The options can be left out. |
| `add(fragment, times)` | Counts a fragment, which is any text or bytes, and returns its new count. `times` is 1 if it's left out, and can't be lower. |
| `count(fragment)` | Returns its count, or 0. |
| `add_reads(reads, fragment_length)` | Counts every overlapping fragment of each read. A read that's shorter than a fragment has none. |
| `count_reads(reads, fragment_length)` | Returns the counts of those fragments, in order, in one list. |
| `summarize_reads(reads, fragment_length, summarize)` | Gives each read's counts to your function, and returns its answer for each read. |
| `merge(other)` | Adds another filter's counts and its number skipped, and leaves the other as it was. Your filter keeps its own options. |
| `is_compatible(other)` | Tells whether the other filter can be merged into this one, given room. |
| `resize(slots)` | Moves the counts to a larger or smaller table. |
| `entries()` | Goes through each fingerprint that has a count, in order, with that count. |
| `fingerprint(fragment)`, `standard_spelling(fragment)` | Return a fragment's fingerprint, and the bytes that it's counted under. |
| `total`, `distinct()`, `skipped`, `reading` | Give the sum of the counts, the number of fingerprints, how many unclear fragments were skipped, and the filter's reading. |
| `slots()`, `used_slots()`, `bytes()` | Give the filter's size. A fingerprint takes one slot, and a count over 16 takes more. |

### Options
| Option | Default | Meaning |
|-|-|-|
| `fingerprint_bits` | 34 | A fingerprint has from 7 to 64 bits. With n distinct fragments, about n in 2^bits of the counts are too high, which is 1 in 1,700 at ten million. |
| `seed` | 0 | This seeds the hash, XXH64, which is no defense against fragments that were chosen to collide. |
| `slots` | 64 | This is the first size. A size is a power of two from 64 to 2^48, and below 2^`fingerprint_bits`. |
| `growth_limit` | no limit | When 15 in 16 slots are used, a filter doubles, but not past this many slots. With 0 it never does. `resize` may go past it. |
| `reading` | `:exact` | This says which fragments count as one. |

Only the number of slots can be changed later.

### Readings
| Reading | Takes as one | Standard spelling |
|-|-|-|
| `:exact` | The same bytes | The fragment itself |
| `:one_strand` | The same bases, in either case | Its upper case |
| `:either_strand` | Those, and their reverse complement | The upper case of whichever of the two comes first in the alphabet |

A fingerprint is the leading bits of the standard spelling's hash. A fragment that's its own reverse complement counts once for each sighting.

With one strand or either, a fragment is unclear if it holds any byte but A, C, G or T, in either case. It has no standard spelling, and `fingerprint` hashes it as it is. Its count is always 0, even in the lists of a read's counts. `add_reads` skips it, and never joins the bases on either side of the bad byte. Skipped fragments take no room, and aren't in `total`.

### Refusals
A refused call fails with a `Refusal` and changes nothing, so a batch of reads is counted whole or not at all.

| Refusal | When it happens |
|-|-|
| `unclear` | The fragment that's given to `add` is unclear. This comes before the others. |
| `incompatible` | The filter that's merged in has another `seed` or `reading`, or has counts and fewer `fingerprint_bits`. |
| `invalid_slots` | The number of slots for `Filter.new` or `resize` isn't a size. |
| `total_too_large` | `total` or `skipped` would be over 2^63 - 1. |
| `full` | The counts would need over 15 in 16 slots at every size that the call may use. Even with no `growth_limit`, the largest is 2^(`fingerprint_bits` - 1) slots. |

Running out of memory isn't a refusal, and stops the program.

### Merging different fingerprint lengths
A merge cuts longer fingerprints to your filter's length, and adds up the counts that land on one. Shorter ones can't be merged in, since their missing bits are gone. So give a running tally the shortest length that any of your ponds has.

To shorten a filter, merge it into a new one of that length, with the same `seed` and `reading`. More of its fragments may then share fingerprints, just as if they'd been tallied at that length.

## Memory
The bytes for each distinct fragment are highest just after a doubling, in a small filter, and when most counts are over 16. With all three, 250,000 fragments that are each seen 40 times take 14 bytes each.

Some calls need more memory while they work:
- Growing and resizing hold the old table and the new one together. So do `merge` and `add_reads`, unless what they add is small beside the filter.
- With the default options, a large batch also takes about 3 bytes for each fragment, for up to 2^24 at a time, even if they repeat or are unclear.
- A batch that might not fit under the limit, counting its unclear fragments, is added on one core. Unless it's small beside the filter, it's tried on a copy, which may reach the largest size allowed and be shrunk afterward.
- `summarize_reads` holds the counts of just one read, or of at most 2,048 fragments, on each core.

A merge, a resize or a batch that's refused as `full` needs at most the filters that it's given, one new table of the largest size allowed, and room to work. That room is about a MB for each core, and a tenth of the largest table that's read or made. For example, a refused merge of two 41 MB filters, with a `growth_limit` of 2^24, peaks at under 135 MB. If the fingerprints are crowded, allow up to 100 bytes more for each one in the crowd.

## Crowded fingerprints
Fingerprints are crowded when they all lie in one part of their range, as the first of a sample do if you add it in the order of `entries()`. The filter then keeps what doesn't fit nearby in an overflow, which takes up to about 32 bytes for each fingerprint, and is included in `bytes()`. Crowding changes no count, no number of slots and no refusal.

The overflow is empty again once the whole of an evenly spread sample is in. Ten million fragments in order of fingerprint reach about 80 MB on the way to their 41, and more for a moment while the filter grows.

It stays for good if a `growth_limit` cuts such a sample short, or if you choose fragments from one narrow range of fingerprints. The limit caps how many fingerprints there are, but not otherwise the overflow's bytes. To keep a fraction of your fragments, choose them by the fingerprints of a filter with another `seed`.

## Speed
On large inputs, the calls for reads, `entries`, growing, resizing and merging use all cores, unless `STET_CORES` limits them. Time only what `stet build` makes, since a development build, as from `stet run`, is many times slower.

These times are for exact filters with the default options, and samples of ten million fragments of 31 bases. They're from four cores of a shared Xeon with AVX-512, and drift by a third or more. To time your machine, run `stet build bench/survey.stet -o tmp/survey && tmp/survey`.

| Step | Whole reads | The same on one core | A call for each fragment |
|-|-:|-:|-:|
| Tally a pond, with 3.0 million distinct | 55 ms | 150 ms | 700 ms |
| Look its fragments up in the other | 50 ms | 140 ms | 420 ms |
| Merge the two | 25 ms | 70 ms | 25 ms |
| Resize to twice the slots | 20 ms | 55 ms | 20 ms |
| Read 5.3 million entries in order | 30 ms | 45 ms | 30 ms |
| Tally ten million that are all different | 65 ms | 200 ms | 1,300 ms |
| Look those up | 55 ms | 130 ms | 520 ms |
| The program's peak memory | 93 MB | 91 MB | 85 MB |

- **Readings.** Reads of 150 bases take about as long with one strand, and half as long again with either, in about the same memory. Reads of just 31 bases, or of a tiny genome, take about twice as long. The worst are reads of 31 bases that are mostly skipped, at about three times.
- **Small merges.** A merge reads all of the other filter's slots, however few are used, so small parts should start small. Ten million fragments in parts of 1,000 took 2.5 s with the default `slots`, and 83 s when each part started with 2^24.
- **Longer fingerprints.** They merge about as quickly as equal ones. Three million take under a second for a tally of up to ten million distinct fragments, but took 1.5 s on one core for a tally of 124 million.
- **Crowding.** In order of fingerprint, a million fragments take 0.2 to 0.3 s singly or in batches, and up to about 2 s as small merges.

## Changing the package
DESIGN.md says how it works, and where the code, the proofs and the tests are.
