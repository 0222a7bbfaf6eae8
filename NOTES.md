# Notes

## Open questions
- **Is a filter's extra memory acceptable when its fingerprints stay crowded for good?** The ticket
  allows more memory while the fragments so far are crowded, and twice the bytes once the whole
  sample is in. But a sample from one narrow range of fingerprints, or one in fingerprint order
  that's cut short by `growth_limit`, looks just like the start of a whole one, so it keeps its
  overflow. That's up to 32 bytes for each distinct fragment, on top of the table. `growth_limit`
  still caps the slots and the number of fingerprints, but not those bytes.

## Rules that must always hold
1. A clear fragment's count is never lower than the number of times that I added it, in any
   spelling. To an exact filter, every fragment is clear and has one spelling.
2. A count is too high only when another fragment that I added has the same fingerprint.
3. Resizing a filter doesn't change any fingerprint's count.
4. A merge that's accepted gives the same counts as feeding both samples to mine, whatever the
   other's fingerprint length.
5. An insertion, a batch of reads, a resize or a merge that's refused leaves my filter exactly as it
   was.
6. I'm refused only when it really won't fit, the filters really are incompatible, or the one
   fragment that I'm adding is unclear. Skipped fragments take no room.
7. Ten million fragments take seconds, even in order of fingerprint, and a few bytes for each
   distinct one. That's however I split them among batches and merges, so long as small parts start
   small.
8. Adding or looking up whole reads gives the same counts and size as a call for each fragment, on
   any number of cores. Where that call would be refused as unclear, the fragment is skipped. The
   size is `slots()` and `used_slots()`, and also `bytes()` unless the fingerprints are crowded.
9. With one strand or either, I get the counts and size of an exact filter that was given the
   standard spelling of each clear fragment, however I add them. An unclear fragment counts 0.
10. With either strand, reverse-complementing any of my reads, or changing the case of any letter,
    changes no count.
11. Each fragment of an accepted batch is either counted or skipped, exactly once.
12. On ten million fragments of 31 bases, adding or looking up whole reads with one strand or either
    takes at most three times as long as in an exact filter, with or without Ns, and holds no second
    copy of the sample. The time limit leaves out reads that have a single fragment and are mostly
    skipped.
13. A merge never changes the fingerprint that my filter gives a fragment.
14. After a merge that's accepted, my total is the sum of the two totals, and my number skipped is
    the sum of those two.
15. `is_compatible` says no exactly when merging that filter in would be refused as incompatible.
16. Merging in three million distinct fragments with longer fingerprints takes under a second, in a
    tally of up to ten million distinct fragments.
17. The order in which I add a sample that fits changes no count and no entry. With the whole sample
    in, my filter takes at most twice the bytes that it would in no special order.
18. A merge, a resize or a batch that's refused as full needs no more memory than README.md says.

## Other rules
- A filter never shrinks by itself, and a merge keeps all the options of the filter that it changes.
- A filter with shorter fingerprints and no counts is compatible, since it has nothing to misplace.
  Merging it in adds just its number skipped.
- A full filter still counts a fragment that it already has, unless the count needs another slot.
- `times` or `fragment_length` below 1, or `fingerprint_bits` outside 7 to 64, is the caller's
  mistake, and panics.
- `bytes()` includes 64 spare slots after the last home, and more if the last runs need them.
  `slots()` doesn't.
- An unclear fragment that's refused by `add` isn't among the skipped ones.
- A batch or a merge that would both skip too many and not fit is refused as `total_too_large`.
