# seams

This Stet package cuts a long list, such as a transcript or a document, into chunks that are small
enough to process one at a time. It cuts at the strongest boundaries that it can, so that a chunk
ends at a full stop and not in mid-sentence, and it can repeat the end of each chunk in the next, as
context.

You supply the items, their sizes and a rating for each boundary. You get back a plan, which says
which items each chunk owns and which it merely repeats. After you've worked on the chunks, the plan
joins your results without the repeats.

## Getting started
In your project's folder, run `stet add PATH/TO/THIS/FOLDER local/seams`. Then save this program as
example.stet, and run it with `stet run example.stet`. It prints each chunk, with its context in
brackets, and then the joined results.

```stet
import local/seams { Limits }

// A higher number is a better place to cut.
fn rate(before: Str, _after: Str) -> Int {
  if before.ends_with(".") { 2 } else if before.ends_with(",") { 1 } else { 0 }
}

fn main() {
  words = "It rained all day. We read, we slept and then, at last, the sun came out.".words().list()

  // Each word has a size of 1, so a chunk has up to 7 words, and repeats up to 1.
  plan = seams.split(words, Limits(7, overlap: 1), _ => 1, rate)
  for chunk in plan.chunks {
    Console.print("[{chunk.repeated(words).join(" ")}] {chunk.owned(words).join(" ")}")
  }

  // Work on each chunk, with its context, and get back one result for each word.
  results = plan.chunks.map(chunk => chunk.items(words).map(word => word.upper_ascii()))
  Console.print(plan.reassemble(results).join(" "))
}
```
```text
[] It rained all day.
[day.] We read, we slept and then,
[then,] at last, the sun came out.
IT RAINED ALL DAY. WE READ, WE SLEPT AND THEN, AT LAST, THE SUN CAME OUT.
```
demo/main.stet is a longer example, with paragraphs, sizes in bytes, and work that needs its
context.

## What to watch for
Each of these can give you a wrong or poor result without making any call fail.
- **A plan fits only the list that was cut.** It holds positions, and not items. If the list has
  changed since, a chunk may give the wrong items or exceed the limit, and some items may be in no
  chunk. Compare `plan.item_count` with your list's size, which catches a change of length.
- **Results must come in the chunks' order.** `reassemble` checks only the counts, so it can't tell
  if you swap the results of two chunks that have the same number of items. If you work on chunks in
  parallel, put their results back in order.
- **A chunk may have no context.** Even with a least overlap, it has none if the item before it is
  larger than `overlap`.
- **The least tail folds only a section's last chunk,** and only if there's room. A chunk that's
  nearly all repeats stays anywhere else, such as just before a large item.
- **An item that's larger than `max_size` isn't refused.** It gets a chunk to itself, so check
  `chunk.is_oversized` if whatever reads your chunks has a hard limit.
- **A low `min_size` can be very slow.** Keep it well above `overlap`, as it is by default unless
  the overlap fills most of a chunk. "How time grows" says why.

## Natural starts, and breaks
Two optional settings work alone or together. A least overlap, `min_overlap`, lets a chunk shorten
its context to end or begin at a stronger boundary. A `break_strength` divides the list into
sections, such as chapters, and each of those begins a fresh chunk.

```stet
import local/seams { Limits }

fn rate(before: Str, after: Str) -> Int {
  if after == "Chapter" { 2 } else if before.ends_with(".") { 1 } else { 0 }
}

fn main() {
  text = "Chapter 1. It rained all day. We read. At last the sun came out. Chapter 2. We left."
  words = text.words().list()

  // Repeat 1 to 4 words, and begin a fresh chunk at each boundary that's rated 2 or higher.
  limits = Limits(9, overlap: 4).with_min_overlap(1).with_break_strength(2)
  for chunk in seams.split(words, limits, _ => 1, rate).chunks {
    context = chunk.repeated(words).join(" ")
    Console.print("{chunk.section}: [{context}] {chunk.owned(words).join(" ")}")
  }
}
```
```text
0: [] Chapter 1. It rained all day. We read.
0: [We read.] At last the sun came out.
1: [] Chapter 2. We left.
```
Without them, the second chunk would be `[all day. We read.] At last the sun came`.

## Tiny last chunks
A list or a section often ends in a chunk that's nearly all repeats. With a least tail, `min_tail`,
a last chunk that owns less than that is folded into the chunk before it, if that one can make room
by giving up context. It works with or without the other two settings.

```stet
import local/seams { Limits }

fn rate(before: Str, _after: Str) -> Int {
  if before.ends_with(".") { 1 } else { 0 }
}

fn main() {
  words = "It rained all day. We read and slept. Bliss.".words().list()

  // Fold away a last chunk that owns fewer than 2 words.
  limits = Limits(6, overlap: 2).with_min_tail(2)
  for chunk in seams.split(words, limits, _ => 1, rate).chunks {
    Console.print("[{chunk.repeated(words).join(" ")}] {chunk.owned(words).join(" ")}")
  }
}
```
```text
[] It rained all day.
[day.] We read and slept. Bliss.
```
Without it, the last would be two: `[all day.] We read and slept.` and `[and slept.] Bliss.`

## Calls
| Call | What it does |
|-|-|
| `Limits(max_size, overlap: 0, min_size: …)` | Sets the allowed size range, which counts the overlap. `min_size` defaults to halfway from `overlap` to `max_size`. Fails unless `0 <= overlap < max_size` and `0 <= min_size <= max_size`. |
| `limits.with_min_overlap(size)` | Returns the limits with a least overlap. Fails with `WrongMinOverlap` unless `0 <= size <= overlap`. |
| `limits.with_break_strength(strength)` | Returns the limits with a break strength, which may be any rating. |
| `limits.with_min_tail(size)` | Returns the limits with a least tail. At 0, the default, nothing is folded. Fails with `WrongMinTail` unless `0 <= size <= max_size`. |
| `split(items, limits, size_of, rate)` | Returns a Plan. `rate` gets the items on either side of a boundary. Fails if a size is negative. |
| `split_measured(sizes, strengths, limits)` | Does the same, from two lists of Ints. `strengths[i]` rates the boundary after item `i`, so there's one fewer of them, or it fails. Use it if measuring can fail, or a rating needs more than two items. |
| `plan.item_count` | Holds the number of items in the list that was cut. |
| `plan.chunks` | Holds the chunks, in order. Each has the positions `start`, `owned_start` and `end` (exclusive), a `size`, `is_oversized` and the number of its `section`, from 0. |
| `chunk.items(list)`, `.repeated(list)`, `.owned(list)` | Return the chunk's items in the list that was cut: all of them, the context, or the rest. Each panics if the list is too short to hold the chunk. |
| `plan.reassemble(results)` | Takes a list for each chunk, in the chunks' order, with a result for each of its items, repeats included. Returns one result for each item. Fails if any count is wrong. |

A chunk's size is the sum of its items' sizes, in any unit, so count a separator in its item's size.
The `with_` calls can come in any order, and a setting that's given twice keeps its later value.

## How it cuts
Rules 1 to 5 are all that apply until you give an optional setting. Each setting adds its own.

1. A chunk begins by repeating as many of the previous chunk's last items as fit in `overlap`, and
   still leave room for one new item. This context may begin at a weak boundary, and is empty if the
   previous chunk's last item is larger than `overlap`.
2. If the rest of the list fits, the chunk takes it all. So the last chunk may be under `min_size`.
3. Otherwise it ends at the strongest boundary that gives it a new item and a size from `min_size`
   to `max_size`. If several tie, the last one wins.
4. If no boundary is in that range, the chunk takes all that fits, and is under `min_size`.
5. An item that's larger than `max_size` gets a chunk to itself, with no context, and with
   `is_oversized` set.

With a `min_overlap`, a chunk chooses among several starts.

6. Rule 1 gives the longest context, which never reaches back past the previous chunk's start. A
   chunk may have that one, whatever its size, or any with fewer items whose size is at least
   `min_overlap`. So at 0 it may repeat nothing.
7. Each of those starts leads to one cut, by rules 2 to 5. The start whose cut is strongest wins,
   even if its chunk is under `min_size` and another's isn't. Among ties, the start that lies at the
   strongest boundary wins, and then the earliest. The list's beginning and end outrank any rating.

With a `break_strength`, the list is cut in sections.

8. Each boundary that's rated `break_strength` or higher is a break, and the breaks divide the list
   into sections. With no breaks, every chunk is in section 0.
9. Each section is cut exactly as if it were a list of its own, so its first chunk repeats nothing,
   and its last may be under `min_size`. There's still one plan, and positions count from the start
   of the whole list.

With a `min_tail`, each section is first cut as above, and then its last chunk may be folded.

10. If the items that the last chunk owns add up to less than `min_tail`, that chunk is dropped, and
    the chunk before it owns those items too. Repeated items don't count in that sum.
11. To make room, that chunk gives up repeated items from its front, as few as it can. That may
    leave it less context than `min_overlap`, or none.
12. A tiny last chunk stays if the two chunks own more than `max_size` between them, or if it's its
    section's only chunk. A fold never exceeds the limit or crosses a break. So a section of two
    chunks keeps both, since its first has no context to give up.
13. A section is folded at most once, however little its new last chunk owns.

## How time grows
Without a `min_overlap`, splitting takes linear time, whatever the sizes and limits are, and however
many breaks there are. Five million items take 0.1 to 0.4 s. A `min_tail` doesn't change how time
grows, and memory is linear with any settings.

With a `min_overlap`, each chunk tries every allowed start, so time grows with the number of items
plus the number that the chunks could repeat, added up over all the chunks. With an overlap of a
fifth and the default `min_size`, five million items take about 0.2 s, whether a chunk holds ten
items or a million.

Your own work also grows with the repeats, and `overlap` limits only their total size, so a chunk
may repeat any number of items of size 0. Keep `min_size` well above `overlap`, or chunk after chunk
may repeat its whole context to own one new item. That can make your work quadratic, and with a
`min_overlap`, the splitting too.

## What's proved
These are proved for every input to `split_measured`, with any settings. rules.stet has the exact
terms, and begins with a list of where to find each promise.
- Every item is owned by exactly one chunk, and the chunks are in order.
- No chunk exceeds `max_size`, counting its overlap, unless it's a single oversized item. Such a
  chunk is flagged, and no other is.
- A chunk repeats only the end of the chunk before it, and no more than `overlap`.
- A cut inside a section gives its chunk a size from `min_size` to `max_size` if any cut could, and
  never passes over a stronger boundary in that range. The last chunk of a section, or of the list,
  just takes what's left, so it may be under `min_size`.
- With a `min_overlap`, no allowed start would give a chunk a stronger cut, or an equally strong cut
  and a stronger start.
- No chunk, counting its context, has items from both sides of a break, and its `section` is the
  number of breaks before it.
- A section's last chunk is folded exactly when it owns less than `min_tail`, and the chunk before
  it is in the same section and can make room. That chunk gives up no more context than it needs to.
  Every other chunk is just as it would be without a `min_tail`.
- The rest of rules 1 to 7 under "How it cuts" hold within each section. They describe the chunks
  before any fold, so a fold may leave less context than `min_overlap`.
- The call always finishes and never panics. It fails in just two cases. If the number of strengths
  is wrong, it gives both numbers. Otherwise, if a size is negative, it names the first such item
  and its size.

`Limits` accepts just the values given above. Its failure names the first limit that's wrong, in the
order `max_size`, `overlap`, `min_size`, with the value that you gave. `with_min_overlap` and
`with_min_tail` too accept just their ranges, and their failures have your value. Each `with_` call
changes only its own setting.

The other calls take your own types and functions, but **they're proved only for a few sample
ones,** such as the lists of Ints in proved.stet:
- `split` cuts by the same rules, from each item's size and the rating of each pair of neighbors. It
  fails exactly when a size is negative, and names the first. With the `size_of` and `rate` in
  proved.stet, which can return any Int, it always finishes and never panics.
- `chunk.items`, `chunk.repeated` and `chunk.owned` return just the items at the chunk's positions,
  and don't panic if the list reaches the chunk's end. The owned items of all the chunks make up the
  list that was cut.
- `reassemble` returns each item's result from the chunk that owns it, always finishes and never
  panics. It fails exactly when the number of lists is wrong, or else a chunk's number of results.
  It gives both numbers, and in the second case names the first such chunk.

## What's checked at run time
`chunk.items`, `chunk.repeated` and `chunk.owned` check on every call that the list reaches the
chunk's end, and panic if it doesn't. Nothing checks that it's the list that was cut, or that the
results for `reassemble` are in order.

## What's only tested
- Each of those three calls panics if the list is too short.
- `split` measures each item once, and rates each boundary once.
- Items and results may be borrowed, or of a type that can't be copied.
- A section gets the very chunks that it would if it were copied out and cut alone, as rule 9 says.
  The proofs state the rules in the whole list's positions, and don't compare the two.
- The failures have the right wording.
- Time grows as described above. test/large.stet cuts lists of five million items in 40 shapes, with
  equal, zero, mixed and oversized sizes, with and without the settings, and reassembles seven of
  them. It fails if one takes 30 s of CPU time, which catches quadratic work but not a small
  slowdown. Memory is only measured by hand, and that script peaks at about 0.6 GB.

The tests also compare the cuts with those of a slow, plain version, in tests/model.tests.

## Working on the package
Check a change with `stet prove --thorough`, and then `stet test --thorough --scripts`. NOTES.md
lists the rules that a change has to keep.

| Where | What it has |
|-|-|
| seams.stet, limits.stet, plan.stet | The calls, types and failures that users see |
| cutting.stet | The loops that build a plan, which are the place to start reading |
| sections.stet, tails.stet | Finding the breaks, and folding a tail |
| search.stet, starts.stet | Finding one chunk, and choosing its start under a `min_overlap` |
| survey.stet | The measurements that make those searches fast |
| rules.stet, proved.stet | The terms of the claims, and the laws about several calls |
| proofs/ | The steps that the prover needs |
