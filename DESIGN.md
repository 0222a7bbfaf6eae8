# Design
This page is for someone who is going to change the package. README.md is for its users, and NOTES.md has the rules that a change has to keep.

## How it works
A **filter** hashes each fragment to a fingerprint, and keeps the counts in a **store**. A store is a **table**, and an **overflow** for what doesn't fit nearby where the table is crowded.

A fingerprint's high bits choose its home slot in the table, and the rest are its remainder. Remainders with the same home sit in a sorted run, which is found by rank over a bit for each home, and select over a bit for each run's end. A lookup usually compares 32 slots at once, and then needs only rank to tell whether a match is in its run.

A slot holds a remainder and a count up to 16, and a larger count takes more slots for its digits. Each slot costs its remainder's bits and 4 more, rounded up to whole bytes, and then 3.5 bits. Doubling moves one bit from the remainders to the homes, so fingerprints keep their order. Growing, resizing, merging and adding a large batch all use that order to build a new store on all cores.

## Words for parts of things
| Word | Is a part of | What it means |
|-|-|-|
| batch | a sample | The reads of one call. `summarize_reads` cuts its reads into smaller batches, and makes a call to `count_reads` for each. |
| round | a batch | Up to 2^24 fragments in a row that are sorted together. Rounds bound the memory that sorting takes. |
| share | a batch or a round | The fragments in a row that one core hashes at a time. It may start or end inside a read. |
| bucket | the range of fingerprints | The fingerprints with the same leading bits. Its entries are read or sorted together, in a core's cache. |
| piece | a bucket | What some shares in a row have for one bucket. A bucket with many repeats is sorted a piece at a time. |
| stretch | a new table | The slots in a row that one core writes, from one or more buckets. |
| group, pair, block | a table | 16, 32 and 64 slots in a row. |

## Where the code is
| Job | Files |
|-|-|
| The calls that users make, and the claims on each | fragment_counter.stet |
| Choosing the route for a batch | tallying.stet |
| Spelling, hashing and sorting the fragments of reads | reads/ |
| A store's lookups and adds | In table/: store, batches, crowding and overflow |
| Growing and merging a store | In table/: growing, few_entries and shortening |
| Building a new store | In table/: rebuilding, sources, sizing, drafting and writer |
| Reading entries in order | In table/: sweeps and entry_lists |
| A table's lookups and adds | runs.stet and table/near.stet |
| A table's arithmetic and bytes | In table/: shape, slots, pairs and bits |

## Where the proofs are
To a proof, a filter is a list with a count for every fingerprint. Claims about one call are on that call, and the rules about several calls are in proved.stet. They're stated in the terms of these files.

| File | What it defines |
|-|-|
| reads/spelling.stet | How a fragment is spelled |
| table/views.stet | What the bytes mean |
| table/rows.stet | What the slots mean |
| table/soundness.stet | What every table keeps true |
| table/store.stet | How an overflow adds to a table |
| table/room.stet | What fits, and how far a store grows |
| table/listings.stet | What a list of entries says about the counts |
| table/pooling.stet | What becomes of counts whose fingerprints are cut short |

Longer lemmas are in proofs/, table/proofs/ and reads/proofs/, beside the code that they're about. `stet prove` writes proofs/found/, which has to be committed.

## Where a test goes
| Place | What goes there |
|-|-|
| NAME.tests, beside NAME.stet | Tests of one module, which can see its private names. |
| tests/ | Tests that use a filter only as a user would, with a file for each subject. |
| full_size/ | Programs that check millions of fragments, speed, memory or several cores, which takes an optimized build. `sh full_size/run.sh NAME` runs one. |
| test/ | Only shell scripts, which `stet test --scripts` runs side by side. Name a new full-size program in one of them, and keep each under a minute. |

tests/dna.stet makes up DNA for all of those, and full_size/checks.stet has the programs' other helpers. The slow models are in tests/dna.stet, table/model.tests and tests/against_a_model.tests. They mustn't call the code that they check, or one slip would change both.
