// Folds a section's tiny last chunk, its tail, into the chunk before it.

part of seams

// `tail` is a chunk of `section`, and `before` is the chunk before it. However little the tail
// owns, it stays if the folded chunk would cross a break, or be over the limit even with no
// context.
fn Survey.should_fold(self, section: Section, before: Chunk, tail: Chunk, limits: Limits) -> Bool {
  proved require before.end == tail.owned_start and tail.end <= @sizes.size
  proved require section.end == section_end(@strengths, limits, tail.owned_start)
  proved require keeps_to_section(before, @strengths, limits)
  proved require keeps_to_section(tail, @strengths, limits)
  claim result == is_foldable(before, tail, @sizes, @strengths, limits)

  tail.end == section.end
    and before.section == tail.section
    and @size(tail.owned_start, tail.end) < limits.min_tail
    and @size(before.owned_start, tail.end) <= limits.max_size
}

// Returns `before` with the items that `tail` owns, and as much of its context as still fits.
fn Survey.fold(self, before: Chunk, tail: Chunk, limits: Limits) -> Chunk {
  proved require before.end == tail.owned_start and tail.end <= @sizes.size
  proved require size_between(@sizes, before.owned_start, tail.end) <= limits.max_size
  proved require not before.is_oversized
  claim keeps_limit(result, @sizes, limits) and result.section == before.section
  claim result.owned_start == before.owned_start and result.end == tail.end
  claim result.start == before.start or is_fold_of(result, before, tail, @sizes, limits)

  var start = before.start
  while @size(start, tail.end) > limits.max_size {
    invariant before.start <= start <= before.owned_start
    decreases before.owned_start - start

    start += 1
  }

  Chunk { ..before, start, end: tail.end, size: Int(@size(start, tail.end)) }
}
