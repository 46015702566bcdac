# Notes

## Rules that must always hold
These hold with any settings.
1. Every item is owned by exactly one chunk, and the chunks keep the items' order.
2. No chunk exceeds the limit, counting its overlap, unless it's a single oversized item. Such a
   chunk is flagged, and no other is.
3. A cut inside a section is in its allowed range if any boundary is, and never passes over a
   stronger one there. The range counts from the start that the chunk has. The last chunk of a
   section, or of the list, just takes what's left, so it may be under the smallest size.
4. A chunk repeats only the end of the chunk before it, and no more than the overlap.
5. Reassembling gives one result for each item, in order, from the chunk that owns it. Too many or
   too few lists of results, or results for a chunk, are refused.
6. No chunk, counting its context, has items from both sides of a break.
7. With a least overlap, no other allowed start would give a chunk a stronger cut, or an equally
   strong cut and a stronger start.
8. The least tail changes no chunk but one that's dropped and the one that takes its items, which
   gives up no more context than it needs to.

## Other rules
- With an overlap of 0, not even an item of size 0 is repeated.
- Items of size 0 don't join an oversized neighbor, so they may form a chunk of size 0.
- A strength may be any Int, and only their order matters, the break strength included. No rating
  forbids a cut.
- The sizes may add up to more than an Int holds.
- An empty list has no chunks, and every chunk owns at least one item.
