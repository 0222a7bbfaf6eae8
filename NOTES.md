# Notes

## Open questions
- Should a fragment and its reverse complement count as one, or `acgt` and `ACGT`? SPEC.md doesn't
  say. For now a fragment is any string of bytes, compared exactly, so a caller who wants those
  counted together has to pass one spelling. Fragments with an `N` are counted like any others.
- Is 14 bytes still "a few" for each distinct fragment? That's what ten million fragments take when
  each is seen 20 to 80 times, since a count over 16 takes a second slot. More bits for the count
  in every slot would about halve it, and cost up to a byte a slot for samples of rare fragments.
- Will anyone keep only the fragments with the lowest fingerprints, as a MinHash sketch does? Their
  time grows with the square of their number: 320,000 from the lowest eighth take 36 s to add, and
  14 s to merge. For now such a caller has to choose them by another seed, which takes 36 ms.
  Scrambling the homes would cure it, but `entries()` would no longer come in order.
- Should a size that memory can't hold be refused as one that "won't fit"? For now the program
  stops, whether `Filter.new`, `resize` or a doubling asked for it. Only `growth_limit` turns that
  into a refusal, and only for doublings.

## Rules that must always hold
1. A fragment's count is never lower than the number of times that I added it.
2. A count is too high only when another fragment that I added has the same fingerprint.
3. Resizing a filter doesn't change any fingerprint's count.
4. Merging two filters gives the same counts as feeding both samples to one.
5. An insertion, a batch of reads, a resize or a merge that's refused leaves my filter exactly as it
   was.
6. I'm refused only when it really won't fit, or the filters really are incompatible.
7. Ten million fragments take seconds, however I split them among batches and merges, and a few
   bytes for each distinct one.
8. Adding or looking up whole reads gives the same counts and size as a call for each fragment, on
   any number of cores.

## Other rules
- A filter never shrinks by itself, and a merge keeps the seed and the growth limit of the filter
  that it changes.
- A full filter still counts a fragment that it already has, unless the count needs another slot.
- `times` or `fragment_length` below 1, or `fingerprint_bits` outside 7 to 64, is the caller's
  mistake, and panics.
- `bytes()` includes 64 spare slots after the last home, and more if the last runs need them.
  `slots()` doesn't.
