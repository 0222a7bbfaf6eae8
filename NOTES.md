# Notes

## Open questions
- Should a fragment and its reverse complement count as one, or `acgt` and `ACGT`? SPEC.md doesn't
  say. For now a fragment is any string of bytes, compared exactly, so a caller who wants those
  counted together has to pass one spelling.

## Rules that must always hold
1. A fragment's count is never lower than the number of times that I added it.
2. A count is too high only when another fragment that I added has the same fingerprint.
3. Resizing a filter doesn't change any fingerprint's count.
4. Merging two filters gives the same counts as feeding both samples to one.
5. An insertion, a batch of reads, a resize or a merge that's refused leaves my filter exactly as it
   was.
6. I'm refused only when it really won't fit, or the filters really are incompatible.
7. Ten million fragments take seconds, however I split them among batches and merges, and a few
   bytes for each distinct one.
8. Adding or looking up whole reads gives the same counts and size as a call for each fragment, on
   any number of cores.

## Other rules
- A filter never shrinks by itself, and a merge keeps the seed and the growth limit of the filter
  that it changes.
- A full filter still counts a fragment that it already has, unless the count needs another slot.
- `times` or `fragment_length` below 1, or `fingerprint_bits` outside 7 to 64, is the caller's
  mistake, and panics. So does asking for more slots than the machine has memory for.
- `bytes()` includes 64 spare slots after the last home, and more if the last runs need them.
  `slots()` doesn't.
