# Reviews

## 2027-01-07, at 39ee598
One bug, in speed. No wrong count, wrong refusal or panic turned up. Times are of `stet build`
programs, on four cores unless it says otherwise.

### Bug: adding fragments in the order of `entries()` takes minutes
- **Input:** take 3,000,030 random bases, and their three million fragments of 31. Put those in order
  of `fingerprint`, and `add` each to a new filter with the default options. That's the order that a
  user gets by going through a pond's `entries()` and adding each one's noted fragment to a new
  filter, say to leave out those seen once.
- **Right answer:** about a second. SPEC.md asks for ten million fragments in seconds, and rule 7 of
  NOTES.md says that holds however they're split. The same fragments take 0.6 s in the read's order,
  and 0.5 s in this order if the filter starts with its final number of slots. README.md warns only
  of fragments that were *chosen* by their fingerprints. These are a whole sample, evenly spread.
- **What it did:** it took 427 s. One million take 29 s, by `add` or by `add_reads` with 1,000
  fragments in each batch, against 16 ms in one batch. `distinct()` came out right each time.

### For the owner to decide
1. **The ticket is met in one direction only.** A default filter refuses, as `incompatible`, a 30-bit
   one that has `GATTACA` once. NOTES.md asks about this, and I see no way to accept it under rules 1
   and 2. But the way round, shortening the tally, has a price that README.md gives no size for here.
   Three million fragments that were each seen once have 0.3% of their counts too high at 30 bits,
   16% at 24 and 30% at 23. At 22 the merge is refused as `full`, though there's no growth limit.
2. **Keeping one range of fingerprints is slow, as README.md warns.** It's a usual way to thin out
   DNA samples. Of ten million fragments, the 499,842 in the lowest twentieth took 25 s to add and
   2.4 s to look up, against 7 ms and 6 ms with another seed. Is the warning enough?
3. **Rule 16, the merge in under a second, sets no limit on the tally.** Three million 40-bit
   fingerprints took 0.3 s into a tally of 122 million, but 1.2 to 1.4 s into one of 249 million that
   had to double. On one core, 125 million took 1.3 to 1.6 s. Equal lengths take as long.
4. **Rule 12, three times an exact filter's time, has no margin on reads of just 31 bases with many
   Ns.** With 1 base in 32 or 1 in 20 an N, `add_reads` with either strand usually took 2.5 to 2.8
   times as long, and 3.0 to 3.1 on one core. README.md says about twice at worst, and its test of
   such reads has 1 in 200. On four cores, reads of 32 or 36 bases stayed under twice.
5. **An allowed size can stop the caller's program,** as README.md says of running out of memory.
   `Filter.new` with 64-bit fingerprints and 2^48 slots did. Should that be a refusal?

### What I tried
- About 170,000 random series of 30 steps, each compared with a separate Map model, on 1, 3 and 4
  cores. They mixed every call and reading, 7 to 64 bits, growth limits, full tables, counts and
  totals at 2^63 - 1, any byte in a read, empty reads, fragment lengths from 1 to 2^63 - 1, batches of
  up to half a million bases, and merging a filter into itself.
- Timing a merge of three million 35-bit or 64-bit fingerprints, counted from 1 to 2^30 times each,
  into 7 to 34 bits. Accepted or refused, none took over 60 ms.
- Ten million fragments as batches and as merges of longer fingerprints, in parts of 10 to a million.
  Both ways gave the same filter, in at most 3.2 s.
- Timing each reading on reads that are all N, half N, all A or AT repeats.
