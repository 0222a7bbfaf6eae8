# Notes

## Rules that must always hold
Comments in proved.stet cite these by number.

1. A clear fragment's count is never lower than the number of times that I added it, in any
   spelling. To an exact filter, every fragment is clear and has one spelling.
2. A count is too high only when another fragment that I added has the same fingerprint.
3. Resizing a filter doesn't change any fingerprint's count.
4. A merge that's accepted gives the same counts as feeding both samples to mine, whatever the
   other's fingerprint length. It adds up the two totals, and the two numbers skipped. No merge
   changes the fingerprint that my filter gives a fragment.
5. An insertion, a batch of reads, a resize or a merge that's refused leaves my filter exactly as it
   was. A merge, a resize or a batch that's refused as full needs no more memory than README.md says.
6. I'm refused only when it really won't fit, the filters really are incompatible, or the one
   fragment that I'm adding is unclear. Skipped fragments take no room. `is_compatible` says no
   exactly when a merge would be refused as incompatible.
7. Ten million fragments take seconds, and a few bytes for each distinct one. That's in any order,
   and however I split them among batches and merges, so long as small parts start small. The order
   of a sample that fits changes no count and no entry, and with the whole sample in, my filter takes
   at most twice the bytes that it would in no special order.
8. However I add or look up fragments, singly or as whole reads and on any number of cores, I get the
   counts and size of an exact filter that was given the standard spelling of each clear one in turn.
   An unclear fragment counts 0, and each fragment of an accepted batch is either counted or, if it's
   unclear, skipped, exactly once. The size is `slots()` and `used_slots()`, and also `bytes()` unless
   the fingerprints are crowded.
9. With either strand, reverse-complementing any of my reads, or changing the case of any letter,
   changes no count.
10. On ten million fragments of 31 bases, adding or looking up whole reads with one strand or either
    takes at most three times as long as in an exact filter, with or without Ns, and holds no second
    copy of the sample. The time limit leaves out reads that have a single fragment and are mostly
    skipped.
11. Merging in three million distinct fragments with longer fingerprints takes under a second, in a
    tally of up to ten million distinct fragments.

## Other rules
- A filter never shrinks by itself.
- A full filter still counts a fragment that it already has, unless the count needs another slot.
- `times` or `fragment_length` below 1, or `fingerprint_bits` outside 7 to 64, is the caller's
  mistake, and panics.
- `bytes()` includes 64 spare slots after the last home, and more if the last runs need them.
  `slots()` doesn't.
- A batch or a merge that would both skip too many and not fit is refused as `total_too_large`.
