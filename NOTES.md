# Notes

## Open questions about the spec
- **Does the smallest allowed size count the overlap?** The spec says that the limit does, and is
  silent on the other end of the range. Here both ends count it.
- **What if no boundary is in the allowed range?** That happens when a chunk is still too small and
  its next item doesn't fit. Here the chunk ends before that item, as near to the range as it can,
  however weak that boundary is. It could instead end at the strongest one that fits, and be smaller.
- **Should the context give way to a better cut?** Here it only shrinks to fit one new item. So a
  sentence that would fit in a chunk by itself is cut in two if it doesn't fit after the context.
  Repeating less would keep it whole.
- **Should the repeated context begin at a strong boundary too?** The spec only asks that of cuts.
  Here the context is as long as the limits allow, so it may begin in mid-sentence.
- **Should there be a limit on how many items a chunk repeats?** The spec only limits sizes, and so
  does this package. So with any overlap above 0, chunk after chunk may repeat a whole run of items
  of no size. Splitting stays linear, but reading all of those chunks' items can be quadratic: with
  `Limits(10, overlap: 1, min_size: 0)` and ever weaker boundaries, 100,000 items can become five
  billion. With the default `min_size`, the same list is read once.
- **Should a chunk refuse a list of another length than the one that was cut?** Here any list that
  reaches the chunk's end will do, so one that has since gained an item gives shifted items with no
  warning. Refusing it would also refuse a user who has only loaded the start of the list.

## Rules that must always hold
1. Every item is owned by exactly one chunk, and the chunks keep the items' order.
2. No chunk exceeds the limit, counting its overlap, unless it's a single oversized item. Such a
   chunk is flagged, and no other is.
3. A cut is in its allowed range if any boundary is, and never passes over a stronger one there.
4. A chunk repeats only the end of the chunk before it, and no more than the overlap that I asked for.
5. Reassembling gives me one result for each item, in order, from the chunk that owns it. Too many
   or too few lists of results, or results for a chunk, are refused.

## Other rules
- An item may have a size of 0. With an overlap of 0, not even such an item is repeated.
- An oversized item shares its chunk with nothing, so its neighbors may form a chunk of size 0.
- A strength may be any Int, and only their order matters. No boundary is forbidden or forced.
- The sizes may add up to more than an Int holds.
- An empty list has no chunks, and no chunk is empty.
- If several things are wrong, a failure names the first limit, item or chunk. A wrong number of
  strengths or of chunks is reported before anything that's wrong with one item or chunk.
