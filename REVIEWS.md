# Reviews

## 2027-01-07, a second look, at f01d71f
One more bug, in memory. No wrong count or wrong refusal turned up. The code is the same as in the
review below, so its bug and its questions are still open.

### Bug: a merge that's refused as `full` takes five times the memory that README.md says
- **Input:** make two filters with `growth_limit: 1 << 24` and the other options at their defaults.
  Give each its own 15 million random fragments of 31 bases, so that each takes 41 MB. Merge one
  into the other.
- **Right answer:** the refusal `full`, with a peak of about 125 MB. README.md says that a merge
  holds the old table and the new one together, and the limit keeps a new one to 41 MB. SPEC.md
  says that what won't fit is refused with nothing changed.
- **What it did:** it refused, but peaked at 596 MB, on one core or four. With no `growth_limit`,
  the same merge is accepted and peaks at 175 MB. So the option that caps a filter's size more than
  tripled the program's memory. Under `ulimit -d 500000`, the merge with no limit still succeeds,
  but the limited one stops the program (`stopped: Memory`, exit code 102), and both tallies are
  lost.
- **At other sizes:** with ten million fragments each, the peak is 240 MB. With 120 million each and
  a limit of 2^27, it's 4.7 GB for two filters of 327 MB, against 1.3 GB with no limit.
- **A refused `resize` does it too.** Add 15 million fragments 40 times each to a filter of 2^25
  slots, which takes 82 MB, and resize it to 2^24. That's refused, and peaks at 356 MB, where the
  two tables come to 123 MB.

### For the owner to decide
1. **Rule 7, seconds however a sample is split, fails if each part starts as large as the tally.**
   That happens when one `Options` with `slots: 1 << 24` is used for both. Ten million fragments in
   parts of 1,000 then took 48 s, of which the merges took 20. With the default `slots` they took
   2 s. The comment on `merge` says that it reads the other's whole table, but README.md says only
   "Its size doesn't matter", and that adding little avoids a whole read. Should it warn of this?

### What I tried
The callers were separate programs that got the package by `stet add`.
- Comparing entries, lookups, totals and `skipped` with a Python model that has its own XXH64, after
  a batch and a merge. That covered each reading, 25 fragment lengths from 1 to 2,049, and 17, 34
  and 64 bits, on reads with palindromes, mixed case and stray bytes. Plain, `--dev`, `--min`,
  `--no-avx512` and release builds all agreed with it, on one core and four.
- Sizes past 32 bits: 4.4 billion fragments in one batch, and resizing, adding, merging and looking
  up in tables of 6 GB, with up to 2^32 slots.
- Building filters inside the caller's own parallel loop, and calling filters from inside
  `summarize_reads`, with texts and lists as its answers.
- Timing tandem repeats with 22 periods from 1 to 100,000, ten million adds of up to 2^39 each into
  tables that fill up, and rule 12 without AVX-512. None was slow.
- README.md's advice on keeping a fraction by another seed, which works, and its rate of shared
  fingerprints, which holds for all the fragments of 8, 10, 11 or 12 bases.
- Negative, odd and extreme values of `slots` and `growth_limit`, README.md's example and the demo.

## 2027-01-07, at 39ee598
One bug, in speed. No wrong count, wrong refusal or panic turned up. Times are of `stet build`
programs, on four cores unless it says otherwise.

### Bug: adding fragments in the order of `entries()` takes minutes
- **Input:** take 3,000,030 random bases, and their three million fragments of 31. Put those in order
  of `fingerprint`, and `add` each to a new filter with the default options. That's the order that a
  user gets by going through a pond's `entries()` and adding each one's noted fragment to a new
  filter, say to leave out those seen once.
- **Right answer:** about a second. SPEC.md asks for ten million fragments in seconds, and rule 7 of
  NOTES.md says that holds however they're split. The same fragments take 0.6 s in the read's order,
  and 0.5 s in this order if the filter starts with its final number of slots. README.md warns only
  of fragments that were *chosen* by their fingerprints. These are a whole sample, evenly spread.
- **What it did:** it took 427 s. One million take 29 s, by `add` or by `add_reads` with 1,000
  fragments in each batch, against 16 ms in one batch. `distinct()` came out right each time.

### For the owner to decide
1. **The ticket is met in one direction only.** A default filter refuses, as `incompatible`, a 30-bit
   one that has `GATTACA` once. NOTES.md asks about this, and I see no way to accept it under rules 1
   and 2. But the way round, shortening the tally, has a price that README.md gives no size for here.
   Three million fragments that were each seen once have 0.3% of their counts too high at 30 bits,
   16% at 24 and 30% at 23. At 22 the merge is refused as `full`, though there's no growth limit.
2. **Keeping one range of fingerprints is slow, as README.md warns.** It's a usual way to thin out
   DNA samples. Of ten million fragments, the 499,842 in the lowest twentieth took 25 s to add and
   2.4 s to look up, against 7 ms and 6 ms with another seed. Is the warning enough?
3. **Rule 16, the merge in under a second, sets no limit on the tally.** Three million 40-bit
   fingerprints took 0.3 s into a tally of 122 million, but 1.2 to 1.4 s into one of 249 million that
   had to double. On one core, 125 million took 1.3 to 1.6 s. Equal lengths take as long.
4. **Rule 12, three times an exact filter's time, has no margin on reads of just 31 bases with many
   Ns.** With 1 base in 32 or 1 in 20 an N, `add_reads` with either strand usually took 2.5 to 2.8
   times as long, and 3.0 to 3.1 on one core. README.md says about twice at worst, and its test of
   such reads has 1 in 200. On four cores, reads of 32 or 36 bases stayed under twice.
5. **An allowed size can stop the caller's program,** as README.md says of running out of memory.
   `Filter.new` with 64-bit fingerprints and 2^48 slots did. Should that be a refusal?

### What I tried
- About 170,000 random series of 30 steps, each compared with a separate Map model, on 1, 3 and 4
  cores. They mixed every call and reading, 7 to 64 bits, growth limits, full tables, counts and
  totals at 2^63 - 1, any byte in a read, empty reads, fragment lengths from 1 to 2^63 - 1, batches of
  up to half a million bases, and merging a filter into itself.
- Timing a merge of three million 35-bit or 64-bit fingerprints, counted from 1 to 2^30 times each,
  into 7 to 34 bits. Accepted or refused, none took over 60 ms.
- Ten million fragments as batches and as merges of longer fingerprints, in parts of 10 to a million.
  Both ways gave the same filter, in at most 3.2 s.
- Timing each reading on reads that are all N, half N, all A or AT repeats.
