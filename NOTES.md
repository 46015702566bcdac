# Notes

## Open questions about the spec
- **Should a tiny last chunk stay when the chunk before has no room for it?** The least tail drops
  such a chunk, but the items that the two own may be over the limit even with no context at all.
  Rule 2 outranks it, so both chunks stay as they were cut. Seven items of size 1, with limit 6,
  overlap 2 and least tail 2, still give (0,0,6) (4,6,7).
- **Should a tiny section keep its only chunk?** The least tail spares only the list's first chunk,
  but the chunk before any other section's first is across a break. Rule 6 outranks it, so no
  section's first chunk is dropped.

## Rules that must always hold
These hold with any settings.
1. Every item is owned by exactly one chunk, and the chunks keep the items' order.
2. No chunk exceeds the limit, counting its overlap, unless it's a single oversized item. Such a
   chunk is flagged, and no other is.
3. A cut is in its allowed range if any boundary is, and never passes over a stronger one there.
   The range counts from the start that the chunk has.
4. A chunk repeats only the end of the chunk before it, and no more than the overlap that I asked for.
5. Reassembling gives me one result for each item, in order, from the chunk that owns it. Too many
   or too few lists of results, or results for a chunk, are refused.
6. No chunk, counting its context, has items from both sides of a break.
7. With a least overlap, no other allowed start would give a chunk a stronger cut, or an equally
   strong cut and a stronger start.
8. The least tail changes no chunk but one that's dropped and the one that takes its items.
9. A chunk that takes items gives up no more context than it needs to.

## Other rules
- An item may have a size of 0. With an overlap of 0, not even such an item is repeated.
- An oversized item shares its chunk with nothing, so its neighbors may form a chunk of size 0.
- A strength may be any Int, and only their order matters, the break strength included. No boundary
  is forbidden, and only a break is forced.
- The sizes may add up to more than an Int holds.
- An empty list has no chunks, and no chunk is empty.
- If several things are wrong, a failure names the first limit, item or chunk. A wrong number of
  strengths or of chunks is reported before anything that's wrong with one item or chunk.
