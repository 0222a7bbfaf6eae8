# Notes

## Open questions
- The ticket asks to merge a filter whose fingerprint length differs, but all its cases merge longer
  fingerprints into shorter ones. **Counts with shorter fingerprints than mine are still refused as
  incompatible.** Their missing bits are gone, so nothing tells which of my fingerprints a count
  belongs to. Guessing breaks rules 1 and 4, giving it to every candidate breaks rules 2 and 14, and
  shortening mine breaks rule 13. Is it enough to keep the running tally at the shortest length in
  use? An existing tally gets there by being merged into a new filter of that length.

## Rules that must always hold
1. A clear fragment's count is never lower than the number of times that I added it, in any
   spelling. To an exact filter, every fragment is clear and has one spelling.
2. A count is too high only when another fragment that I added has the same fingerprint.
3. Resizing a filter doesn't change any fingerprint's count.
4. Merging another filter into mine gives the same counts as feeding both samples to mine, whatever
   the other's fingerprint length.
5. An insertion, a batch of reads, a resize or a merge that's refused leaves my filter exactly as it
   was.
6. I'm refused only when it really won't fit, the filters really are incompatible, or the one
   fragment that I'm adding is unclear. Skipped fragments take no room.
7. Ten million fragments take seconds, however I split them among batches and merges, and a few
   bytes for each distinct one.
8. Adding or looking up whole reads gives the same counts and size as a call for each fragment, on
   any number of cores. Where that call would be refused as unclear, the fragment is skipped.
9. With one strand or either, I get the counts and size of an exact filter that was given the
   standard spelling of each clear fragment, however I add them. An unclear fragment counts 0.
10. With either strand, reverse-complementing any of my reads, or changing the case of any letter,
    changes no count.
11. Each fragment of an accepted batch is either counted or skipped, exactly once.
12. On ten million fragments of 31 bases, adding or looking up whole reads with one strand or either
    takes at most three times as long as in an exact filter, with or without Ns, and holds no second
    copy of the sample.
13. A merge never changes the fingerprint that my filter gives a fragment.
14. After a merge that's accepted, my total is the sum of the two totals, and my number skipped is
    the sum of those two.
15. `is_compatible` says no exactly when merging that filter in would be refused as incompatible.
16. Merging in three million distinct fragments with longer fingerprints takes under a second.

## Other rules
- A filter never shrinks by itself, and a merge keeps all the options of the filter that it changes.
- A filter with shorter fingerprints and no counts is compatible, since it has nothing to misplace.
  Merging it in adds just its number skipped.
- A full filter still counts a fragment that it already has, unless the count needs another slot.
- `times` or `fragment_length` below 1, or `fingerprint_bits` outside 7 to 64, is the caller's
  mistake, and panics.
- `bytes()` includes 64 spare slots after the last home, and more if the last runs need them.
  `slots()` doesn't.
- An unclear fragment that's refused by `add` isn't among the skipped ones.
- A batch or a merge that would both skip too many and not fit is refused as `total_too_large`.
