# fragment_counter
A counting quotient filter that tallies recurring DNA fragments without storing them. It keeps a short fingerprint of each, so a count is never too low, and is too high only when fragments share a fingerprint. Filters grow, shrink and merge without the original fragments.

Add it to your program with `stet add DIR pond/fragment_counter`, where DIR is this folder.

```stet
import pond/fragment_counter { Filter, Options }

fn main() {
  // Tally every overlapping fragment of 7 bases in each read.
  reads = ["GATTACAGG", "TTGATTACA"].map(bases => bases.bytes)
  var north = Filter.new(), south = Filter.new()
  north.add_reads(reads, 7)
  _ = south.add("GATTACA", times: 5)

  // Look each read's fragments up in the other pond.
  Console.print("{south.summarize_reads(reads, 7, counts => counts.sum())}")  // [5, 5]

  north.merge(south)
  Console.print("{north.count("GATTACA")} and {north.count("CCGG")}")  // 7 and 0

  // Real reads come from both strands, in mixed case, with an N where a base is unclear.
  var pond = Filter.new(Options { reading: :either_strand })
  pond.add_reads(["GATTACANN", "tgtaatc"].map(bases => bases.bytes), 7)
  Console.print("{pond.count("GATTACA")}, and {pond.skipped} skipped")  // 2, and 2 skipped
}
```

Pass as many reads at once as you have. On a large sample that's over ten times as fast as a call for each fragment.

A filter can't give fragments back. To learn which ones recur, note the `standard_spelling` of each as its count gets high. demo/main.stet does that to compare two made-up ponds, which are read from both strands: `stet build demo/main.stet -o tmp/demo && tmp/demo`.

## Calls
| Call | What it does |
|-|-|
| `Filter.new(options)` | Makes an empty filter. The options can be left out. |
| `add(fragment, times)` | Counts a fragment, which is any text or bytes, and returns its new count. `times` is 1 if it's left out, and can't be lower. An unclear fragment is refused. |
| `count(fragment)` | Returns its count, or 0. An unclear fragment's is always 0. |
| `standard_spelling(fragment)` | Returns the bytes that it's counted under, or none if it's unclear. |
| `add_reads(reads, fragment_length)` | Counts every overlapping fragment of each read, as `add` would, and skips the unclear ones. If they don't all fit, it counts none. A read that's shorter than a fragment has none. |
| `count_reads(reads, fragment_length)` | Returns the counts of those fragments, in order, in one list. An unclear one has a 0 in its place. |
| `summarize_reads(reads, fragment_length, summarize)` | Gives each read's counts to your function, and returns its answer for each read. Each core holds the counts of just one long read, or a few short ones. |
| `merge(other)` | Adds another filter's counts, and its number skipped. The other needs the same `seed` and `reading`, and either at least as many `fingerprint_bits` or no counts. The time follows the other's slots, however few are used, so small parts should start small. |
| `is_compatible(other)` | Tells whether the other filter has what `merge` needs. With different fingerprint lengths, the answer can depend on which of the two you ask. |
| `resize(slots)` | Moves the counts to a larger or smaller table. |
| `entries()` | Goes through each fingerprint and its count, in order. `fingerprint(fragment)` gives a fragment's. |
| `total`, `distinct()`, `slots()`, `used_slots()`, `bytes()` | The sum of the counts, the number of fingerprints, and the table's size. `bytes()` includes any overflow, as under Crowded fingerprints. |
| `reading`, `skipped` | The filter's reading, and how many unclear fragments `add_reads` has skipped. |

| Option | Default | Meaning |
|-|-|-|
| `fingerprint_bits` | 34 | From 7 to 64. With n distinct fragments, about n in 2^bits of the counts are too high, which is 1 in 1,700 at ten million. It can't be changed later. |
| `seed` | 0 | Seeds the hash, XXH64, which is no defense against fragments that were chosen to collide. |
| `slots` | 64 | The first size: a power of two from 64 to 2^48, and below 2^`fingerprint_bits`. |
| `growth_limit` | no limit | When 15 in 16 slots are used, `add`, `add_reads` and `merge` double the table, but not past this many slots. With 0 they never do. `resize` may go past it. |
| `reading` | `:exact` | Which fragments count as one, as below. It can't be changed later. |

A call that's refused changes nothing, and fails with a `Refusal`: `full`, `incompatible`, `invalid_slots`, `unclear`, or `total_too_large` if `total` or `skipped` would be over 2^63 - 1. `unclear` comes before the others. Running out of memory isn't a refusal, and stops the program.

Growing and resizing read the whole table, and hold the old and the new one in memory together. So do `merge` and `add_reads`, unless what they add is small beside the filter. With a large batch and the default options, `add_reads` also holds about 3 bytes for each fragment, for up to 2^24 at a time, however often they repeat. If a batch has more fragments than the filter surely has room to grow for, `add_reads` uses one core, and unless the batch is small beside the filter, tries it on a copy. A copy that outgrows a quarter of the largest size allowed starts over at that size, and is shrunk afterward if it can be. Unclear fragments count toward a batch's size in those choices, but never toward whether it fits.

A merge, a resize or a batch that's refused as `full` needs at most the filters that it's given, one new table of the largest size allowed, and room to work. That room is about a MB for each core, and a tenth of the largest table that's read or made. So a refused merge of two 41 MB filters, with a `growth_limit` of 2^24, peaks at under 135 MB. If the fingerprints are crowded, allow up to 100 bytes more for each one in the crowd.

On large inputs, the calls for reads, `entries`, and growing, resizing and merging use all cores. `STET_CORES` limits that, and the answers don't depend on it.

## Readings
| Reading | Takes as one | Standard spelling |
|-|-|-|
| `:exact` | The same bytes | The fragment itself |
| `:one_strand` | The same bases, in either case | Its upper case |
| `:either_strand` | Those, and their reverse complement | The upper case of whichever of the two comes first in the alphabet |

A fragment has the fingerprint that an exact filter gives its standard spelling. One that's its own reverse complement counts once for each sighting.

With one strand or either, a fragment that holds any byte but A, C, G or T, in either case, is unclear, and has no standard spelling. `add_reads` skips just those fragments, and never joins the bases on either side of a bad byte. They take no room, and aren't in `total`. `fingerprint` gives for one what an exact filter would.

## Merging different fingerprint lengths
A filter keeps its own fingerprint length and other options in a merge, and the other filter isn't changed. Longer fingerprints are cut to its length, so each count goes to the fingerprint that its fragments have there. Counts that land on one fingerprint add up, and are one distinct fingerprint. The filter grows only as far as those sums need.

Counts with shorter fingerprints are refused as `incompatible`. The missing bits are gone, so any place for such a count could leave one fragment too low, or another too high. So give a running tally the shortest length that any of your ponds has. To shorten one that you already have, merge it into a new filter of that length, with the same `seed` and `reading`. More of its fragments may then share fingerprints, just as if they'd been tallied at that length.

## Crowded fingerprints
A sample may come in any order, even that of `entries()`. The order changes no count, no entry, and neither `slots()` nor `used_slots()`, as long as the sample fits.

But the first fragments of a sample in order of fingerprint all lie in one part of the range, and want more slots than the table has there. The filter then keeps what doesn't fit nearby in an overflow, which takes up to about 32 bytes for each fingerprint. It doesn't grow any sooner, or refuse any differently. Each time that it grows or is rebuilt, it moves what it can back to the table. So once the whole of an evenly spread sample is in, the overflow is empty, and `bytes()` is as in any other order. Ten million fragments in that order reach about 80 MB on the way to their 41, and more for a moment while the filter grows.

The overflow stays for as long as the fingerprints are crowded. That's for good if a `growth_limit` cuts such a sample short, or if the fragments were chosen by their fingerprints, such as all those in one narrow range. The limit doesn't cap the overflow's bytes, apart from capping how many fingerprints there are. To keep a fraction of the fragments, choose them by the fingerprints of a filter with another `seed`.

## How it works
A fingerprint's high bits choose its home slot, and the rest are its remainder. Remainders with the same home sit in a sorted run, which is found by rank over a bit for each home and select over a bit for each run's end. A lookup usually compares 32 slots at once, and then needs only rank to tell whether a match is in its run. A slot holds a remainder and a count up to 16, and a larger count takes more slots for its digits. Each slot costs its remainder's bits and 4 more, rounded up to whole bytes, and then 3.5 bits. Doubling moves one bit from the remainders to the homes. The code is in runs.stet and table/. table/crowding.stet tells where a table is crowded, and table/store.stet joins it with its overflow.

`add_reads` hashes a read's fragments side by side, sorts the fingerprints of a large batch, and builds the new table from them in order. With one strand or either, it first puts a stretch of the read in upper case, and for either it works out the other strand too. That code is in tallying.stet and reads/. A filter with at least 32 slots for each count that's merged into it isn't rebuilt: the slots that the counts need are worked out first, and then they're added in place. A few reads go into a nearly full filter in the same way. That's in table/few_entries.stet. Cutting fingerprints short keeps them in order, so a merge does it as it reads the other table, in table/shortening.stet.

## Speed and memory
bench/survey.stet surveys two made-up ponds, with ten million fragments of 31 bases in each sample and the default options. These are its times on four cores of a shared Xeon with AVX-512, where they drift by a third or more. To time your machine, run `stet build bench/survey.stet -o tmp/survey && tmp/survey`.

| Step | Whole reads | The same on one core | A call for each fragment |
|-|-:|-:|-:|
| Tally a pond, with 3.0 million distinct | 55 ms | 150 ms | 700 ms |
| Look its fragments up in the other | 50 ms | 140 ms | 420 ms |
| Merge the two | 25 ms | 70 ms | 25 ms |
| Resize to twice the slots | 20 ms | 55 ms | 20 ms |
| Read 5.3 million entries in order | 30 ms | 45 ms | 30 ms |
| Tally ten million that are all different | 65 ms | 200 ms | 1,300 ms |
| Look those up | 55 ms | 130 ms | 520 ms |
| The program's peak memory | 93 MB | 91 MB | 85 MB |

Those filters are exact. On reads of 150 bases, with or without Ns, adding or looking up whole reads takes about as long with one strand, and about half as long again with either. With a tiny genome, or reads of just 31 bases and few Ns, it's about twice as long. The worst is reads of 31 bases that are mostly skipped: with one base in 20 an N, adding them took 3.0 times as long on one core. Peak memory is the same to within a few MB.

Merging in three million distinct fragments with longer fingerprints takes about as long as with equal ones: 20 to 25 ms into a tally of the same size, and 200 ms into a filter of 2^27 slots, where they're added one by one. It takes under a second for tallies of up to ten million distinct fragments, but took 1.5 s on one core for a tally of 124 million.

A merge reads all of the other filter's slots. Ten million fragments, merged in parts of 1,000, took 2.5 s when each part had the default `slots`, and 83 s when each started with the tally's 2^24.

In rising or falling order of fingerprint, a million fragments take 0.2 to 0.3 s, singly or in batches, and up to about 2 s as merges of small parts.

A pond's filter takes 3.4 bytes for each distinct fragment, and the last one takes 4.1. That's highest just after a doubling, in small tables, whose remainders are longer, and when most counts are over 16. With all three, 250,000 fragments that are each seen 40 times take 14 bytes each.

Time what `stet build` makes. A development build, as from `stet run`, does vector work a lane at a time, and an add there takes about a microsecond.

## What's proved
These are proved of the real code, vectors and parallel loops included, for every filter, in any reading, and any arguments. The claims are on each call in fragment_counter.stet, and those about several calls are in proved.stet.
- A fragment's count is never lower than the number of times that it was added, in any spelling that the reading takes as the same. It's exactly that unless another fragment that was added has the same fingerprint, which is the leading bits of its standard spelling's XXH64 hash.
- Which fragments are unclear, and the standard spelling of the others, are just as the Readings section says. An unclear fragment counts 0.
- Adding a clear fragment gives the same counts, `slots()` and `used_slots()` as adding its standard spelling to an exact filter.
- With either strand, reverse-complementing any reads of a batch, or changing the case of any letter, changes no count, nor whether the batch is refused. Nor does doing so to a fragment that's looked up.
- `add` raises that one fingerprint's count by `times` and returns the sum, which is what `count` then returns.
- `add_reads` gives the same counts, `slots()` and `used_slots()` as an `add` for each clear fragment. It's refused exactly when one of those would be, or `skipped` would overflow. It raises `total` by the number of clear fragments, and `skipped` by the number of others.
- `count_reads` returns what `count` would for each fragment, in order. `summarize_reads` gives your function those counts, one read at a time.
- `entries()` gives each fingerprint whose count isn't 0, once and in order, with that count.
- Adding a sample in two different orders, with every add accepted, gives the same counts, and so the same entries.
- Resizing changes no count. Neither `resize` nor `add` changes `skipped`.
- A merge that's accepted gives the same counts as adding the other filter's sample would, even if the other's fingerprints are longer. It adds the two totals, and the two `skipped`. It never changes the fingerprint that your filter gives a fragment.
- A merge is refused as `incompatible` exactly when the seeds or readings differ, or the other filter has counts and shorter fingerprints. `is_compatible` says no in just those cases.
- An insertion, a batch of reads, a resize or a merge that's refused leaves the filter exactly as it was.
- A call is refused as `full` only if the counts would need over 15 in 16 slots at every size that it may use. Even with no `growth_limit`, that's at most 2^(`fingerprint_bits` - 1) slots. The other refusals come exactly when the Calls section says.
- A filter doubles only as often as its counts need, whatever their order and however crowded they are.
- `total` is the sum of the counts, `distinct()` is how many aren't 0, and `used_slots()` is the slots that they need.
- A call that has judged that its counts will fit never runs out of slots partway through.

### Where the proofs stop
- Apart from that last one, they're about calls that return. Some 120 indexes, sums and conversions are checked at run time, and would panic if they were wrong. It isn't proved that those never fail, or that each loop ends.
- They take on trust the claims of Stet's own libraries, such as XXH64, the sorts and SortedMap, and that a parallel loop gives a plain loop's result on any number of cores.
- The one about `summarize_reads` is proved for the functions that this project passes it. One of those returns the counts as they came.
- They say nothing about time or `bytes()`, and of memory only that `summarize_reads` looks up one read, or at most 2,048 fragments, at a time on each core.

To a proof, a filter is a list with a count for every fingerprint. reads/spelling.stet says how a fragment is spelled, table/views.stet what the bytes mean, table/rows.stet what the slots mean, table/room.stet what fits, table/pooling.stet what becomes of counts whose fingerprints are cut short, table/soundness.stet what every table keeps true, and table/store.stet how an overflow adds to it. The lemmas are in table/proofs/ and reads/proofs/. `stet prove --thorough` checks it all in a few minutes. A program that imports the package doesn't have to. Run it here and not there, since four lemmas about XXH64 may fail without the proofs that are saved in proofs/found/, which `stet add` doesn't copy.

## What's only tested
- That no call panics or runs forever. The tests compare generated calls with a plain Map, using short fingerprints, full tables and crowded homes, and try batches on both sides of a filter's last slot.
- That the number of cores makes no difference. test/any_cores.sh runs each call that uses cores on 1, 2, 3, 7 and 16. test/many_reads.sh compares twenty million fragments, added as reads, with single adds. test/both_strands.sh compares ten million from both strands, with Ns, with an exact filter that's given their standard spellings.
- Speed and size. test/ten_million.sh checks every count in three samples of ten million fragments, along with their time and `bytes()`. test/small_calls.sh tallies ten million through small batches and merges, and test/call_costs.sh checks that no small call slows down with the filter's size. test/reading_costs.sh checks that whole reads take at most three times as long with one strand or either as in an exact filter. test/longer_merges.sh checks that merging in three million distinct fragments with longer fingerprints ends as adding their reads would, in under a second. test/any_order.sh adds samples in rising, falling and other crowded orders, and checks their time, entries and `bytes()`.
- The memory that a refusal takes. test/refusal_memory.sh makes merges, resizes and batches that don't fit, on one core, with only the memory that the Calls section allows.
- That a program can add the package without trusting it, and run the example above, in test/as_a_package.sh.

A whole program's peak memory is only measured by hand. The tests limit just that of refusals and of `summarize_reads`. Tallying ten million copies of one fragment (bench/repeats.stet) peaks at 48 MB, of which the reads take 14.
