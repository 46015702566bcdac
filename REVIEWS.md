# Reviews

## 2027-01-06, at 8e7f00a, after the least tail
**No bug found.** Chunks below are written (start, first owned item, end). Sizes are 1 and ratings
are 0 unless others are given.

### What I tried
I called the package from projects of my own, which took it with `stet add`.
- **300,000 random cases against a separate model** of README.md's rules, through `split`,
  `split_measured` and `reassemble`. They mixed all the settings, with empty lists, ties, rising and
  falling ratings, items of size 0, oversized items, and sizes and ratings at the ends of Int. Every
  chunk and result agreed, including 7,543 folds.
- **37,000 words of real prose** in 60 sections, with limit 1,000 and overlap 200. It agreed with the
  model. Three sections ended in a chunk that owned less than it repeated, and with a least tail of
  200, none did.
- **Time for five million items,** as prose, with random or sawtooth ratings, and with 99% of the
  sizes 0. At limits of 10, 1,000 and a million and an overlap of a fifth, each took under 0.2 s, with
  or without the settings. test/large.stet peaked at 0.6 GB, as README.md says.
- **README.md's three examples** print what it shows. Wrong limits, a negative size and a wrong
  number of strengths are refused, with the right names and values.
- **A user's own code:** closures that count, log or could panic, and results that are floats or
  Maps. That program runs and passes `stet release`. Code that edits or forges a Plan, or forges
  Limits, doesn't compile.

### For the owner to decide
README.md names each of these gaps, so none is a bug. The first two are NOTES.md's open questions.
1. **A tiny last chunk stays if the chunk before has no room,** though the ticket says to drop it.
   Sizes 803 197 54, with limit 1,000, overlap 200 and least tail 200, give (0,0,2) (1,2,3). The last
   still repeats 197 to own 54, as in the ticket's complaint. Folding it would exceed the limit. No
   section of just two chunks is ever folded.
2. **A tiny section keeps its only chunk,** though the ticket spares only the list's first. Ratings
   0 0 9, with limit 6, overlap 2, break strength 9 and least tail 2, give (0,0,3) (3,3,4). Folding
   it would cross the break.
3. **Results in the wrong order can be joined with no warning.** The items 0 to 10, cut as (0,0,6)
   (5,6,11), with the two chunks' results swapped, reassemble to 5 6 7 8 9 10 1 2 3 4 5. That could
   hurt a user who collects parallel results as they finish, where chunks have equal counts.
4. **A least overlap with a low smallest size can be very slow.** A million items whose ratings
   always fall, with limit 10,000, overlap 2,000, smallest size 0 and least overlap 0, took 28 s and
   gave 990,001 chunks. The earlier ticket allows that. Prose didn't show it: with both of those
   settings at 0, five million words took 0.1 s.

## 2027-01-07, at 4c2c1d6, where the last review didn't look
**No bug found.** The code is the same as at the last review, and cases are written in the same way.

### What I tried
I read the code and its claims, and called the package from a project of my own.
- **Every list of up to five items,** with sizes 0, 1, 2 and 5, three ratings, and every setting at
  limits 1 to 4, with and without breaks. That's 99 million cases, and I added 200,000 random ones
  of up to 300 items. In each, I changed one thing and compared the answers:
  - Each section got the chunks that it does when copied out and cut alone, which isn't proved.
  - The same list twice, with a break between, was cut the same way twice.
  - No cut moved when the sizes and limits were scaled up, or the ratings moved to the ends of Int.
  - The least tail changed just what README.md says, and the plan reassembled.
- **Earlier versions, side by side.** On 300,000 random lists, the chunks matched 7d2b865's with no
  optional setting, and f1cdfd6's with breaks, a least overlap and a least tail of 0.
- **A known answer.** It found all 50,000 paragraph ends that I planted among weaker ratings.
- **Time, in 840 mixes** of sizes, ratings and settings, on five million items. They included long
  runs of size 0 between huge items, and ratings that interleave a rise and a fall. The slowest took
  0.42 s. With a least overlap, I kept the default smallest size.
- **Several callers and plans.** I worked on chunks in tasks and on several cores, split on several
  cores at once, split each chunk again, split a plan's own chunks, and retried a refused
  `reassemble`. All were right. Results with a cleanup were cleaned up once if repeated or refused.
- **Other builds.** As JavaScript, 20,000 cases, with numbers far above 2^53, gave the native
  answers, and five million items took under 1.4 s. A caller that says `must not panic` and
  `must terminate` is proved, with a type and functions of its own. The demo runs.

### For the owner to decide
The last review's four points are still open. README.md names the gaps below too, and the tickets
allow them, so none is a bug. But each is silent, and could hurt a user.
1. **A plan can be used on a list that has since changed.** I cut the words a to h by bytes, with
   limit 4 and overlap 1, and then put "LONGTITLE" at the list's front. The first chunk gave 12 bytes
   and wasn't flagged, and no chunk gave h. A user can compare `plan.item_count` with the list's
   size, but README.md doesn't mention that field.
2. **A least overlap doesn't promise any context.** Six items of size 3, with limit 10, overlap 2 and
   least overlap 2, give (0,0,3) (3,3,6), since no item fits in the overlap. Work that needs the item
   before, as the demo's does, would then be wrong at the start of the second chunk.
3. **A chunk that's nearly all repeats stays if it isn't its section's last.** Sizes 1 1 1 1 1 1 1 6,
   with limit 6, overlap 2 and least tail 2, give (0,0,6) (4,6,7) (7,7,8). The second repeats 2 to
   own 1, because the next item is large, and costs the extra call that the ticket complains of.
