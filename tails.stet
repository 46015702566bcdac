// Folds a section's tiny last chunk, its tail, into the chunk before it.

part of seams

// `before` and `tail` are neighboring chunks of `section`. However little the tail owns, it stays
// if the folded chunk would be over the limit even with no context.
fn Survey.should_fold(self, section: Section, before: Chunk, tail: Chunk, limits: Limits) -> Bool {
  proved require before.end == tail.owned_start and tail.end <= @sizes.size
  proved require section.end == section_end(@strengths, limits, before.owned_start)
  claim result == is_foldable(before, tail, @sizes, @strengths, limits)

  tail.end == section.end
    and @size(tail.owned_start, tail.end) < limits.min_tail
    and @size(before.owned_start, tail.end) <= limits.max_size
}

// Returns `before` with the items that `tail` owns, and as much of its context as still fits.
fn Survey.fold(self, before: Chunk, tail: Chunk, limits: Limits) -> Chunk {
  proved require before.end == tail.owned_start and tail.end <= @sizes.size
  proved require size_between(@sizes, before.owned_start, tail.end) <= limits.max_size
  proved require not before.is_oversized

  // Some context always has to go. Had it all fit, `before` would have run to the section's end.
  proved require size_between(@sizes, before.start, tail.end) > limits.max_size
  claim is_fold_of(result, before, tail, @sizes, limits)
  claim keeps_limit(result, @sizes, limits) and result.section == before.section

  var start = before.start
  while @size(start, tail.end) > limits.max_size {
    invariant before.start <= start <= before.owned_start
    decreases before.owned_start - start

    start += 1
  }

  Chunk { ..before, start, end: tail.end, size: Int(@size(start, tail.end)) }
}
