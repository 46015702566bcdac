# Reviews

## 2027-01-06, at 8e7f00a, after the least tail
**No bug found.** Chunks below are written (start, first owned item, end). Sizes are 1 and ratings
are 0 unless others are given.

### What I tried
I called the package from projects of my own, which took it with `stet add`.
- **300,000 random cases against a separate model** of README.md's rules, through `split`,
  `split_measured` and `reassemble`. They mixed all the settings, with empty lists, ties, rising and
  falling ratings, items of size 0, oversized items, and sizes and ratings at the ends of Int. Every
  chunk and result agreed, including 7,543 folds.
- **37,000 words of real prose** in 60 sections, with limit 1,000 and overlap 200. It agreed with the
  model. Three sections ended in a chunk that owned less than it repeated, and with a least tail of
  200, none did.
- **Time for five million items,** as prose, with random or sawtooth ratings, and with 99% of the
  sizes 0. At limits of 10, 1,000 and a million and an overlap of a fifth, each took under 0.2 s, with
  or without the settings. test/large.stet peaked at 0.6 GB, as README.md says.
- **README.md's three examples** print what it shows. Wrong limits, a negative size and a wrong
  number of strengths are refused, with the right names and values.
- **A user's own code:** closures that count, log or could panic, and results that are floats or
  Maps. That program runs and passes `stet release`. Code that edits or forges a Plan, or forges
  Limits, doesn't compile.

### For the owner to decide
README.md names each of these gaps, so none is a bug. The first two are NOTES.md's open questions.
1. **A tiny last chunk stays if the chunk before has no room,** though the ticket says to drop it.
   Sizes 803 197 54, with limit 1,000, overlap 200 and least tail 200, give (0,0,2) (1,2,3). The last
   still repeats 197 to own 54, as in the ticket's complaint. Folding it would exceed the limit. No
   section of just two chunks is ever folded.
2. **A tiny section keeps its only chunk,** though the ticket spares only the list's first. Ratings
   0 0 9, with limit 6, overlap 2, break strength 9 and least tail 2, give (0,0,3) (3,3,4). Folding
   it would cross the break.
3. **Results in the wrong order can be joined with no warning.** The items 0 to 10, cut as (0,0,6)
   (5,6,11), with the two chunks' results swapped, reassemble to 5 6 7 8 9 10 1 2 3 4 5. That could
   hurt a user who collects parallel results as they finish, where chunks have equal counts.
4. **A least overlap with a low smallest size can be very slow.** A million items whose ratings
   always fall, with limit 10,000, overlap 2,000, smallest size 0 and least overlap 0, took 28 s and
   gave 990,001 chunks. The earlier ticket allows that. Prose didn't show it: with both of those
   settings at 0, five million words took 0.1 s.
