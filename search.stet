// Finds where each chunk starts and ends. Without a min_overlap, all of a list's searches together
// take linear time. With one, starts.stet has more to try.

part of seams

// `starts` is there just when the limits have a min_overlap.
type Search { survey: Survey, limits: Limits, starts: StartSearch? }

// This is inline so that a short list doesn't pay to copy the result.
inline fn Search.new(sizes: [Int], strengths: [Int], limits: Limits) -> Search {
  proved require strengths.size == max(sizes.size - 1, 0) and every size in sizes { size >= 0 }
  claim result.survey.sizes == sizes and result.survey.strengths == strengths
  claim result.limits == limits and result.is_ready_for(0)

  Search {
    survey: Survey(sizes, strengths),
    limits,
    starts: limits.min_overlap.map(min_overlap => StartSearch(min_overlap, sizes.size)),
  }
}

// Returns the chunk of `section` that owns the items from `owned_start` on, and whose context
// reaches back no further than `earliest`. The chunks have to be asked for in order.
inline fn Search.next_chunk(
  edit self,
  section: Section,
  earliest: Size,
  owned_start: Size,
) -> Chunk {
  proved require section.matches(@survey.strengths, @limits)
  proved require section.start <= earliest <= owned_start < section.end <= @survey.sizes.size
  proved require @is_ready_for(owned_start)
  claim @is_ready_for(result.end)
  claim result.owned_start == owned_start
  claim is_as_cut(result, @survey.sizes, @survey.strengths, @limits, earliest)

  proof @survey.sizes_are_differences()
  is_oversized = @survey.size(owned_start, owned_start + 1) > @limits.max_size
  (start, end) = if is_oversized {
    (owned_start, owned_start + 1)
  } else if edit @starts is some(starts) {
    starts.best_span(@survey, section, earliest, owned_start, @limits)
  } else {
    @survey.longest_span(section, earliest, owned_start, @limits)
  }

  prove is_best_end(@survey.sizes, @survey.strengths, @limits, start, owned_start, end)
  prove is_best_start(@survey.sizes, @survey.strengths, @limits, earliest, start, owned_start, end)
  proof section.agrees_with_item(@survey.strengths, @limits, owned_start)
  size = Int(@survey.size(start, end))
  Chunk { start, owned_start, end, size, is_oversized, section: section.number }
}

// Returns the start of the longest context, and the cut that it leads to.
inline fn Survey.longest_span(
  self,
  section: Section,
  earliest: Size,
  owned_start: Size,
  limits: Limits,
) -> (Size, Size) {
  proved require earliest <= owned_start < @sizes.size
  proved require section.end == section_end(@strengths, limits, owned_start)
  proved require size_between(@sizes, owned_start, owned_start + 1) <= limits.max_size
  claim is_longest_context(@sizes, limits, earliest, result.0, owned_start)
  claim leads_to(@sizes, @strengths, limits, result.0, owned_start, result.1)

  start = @context_start(earliest, owned_start, limits)
  (start, @best_end(section, start, least_end: owned_start + 1, limits))
}

// Searches forward, so that over the whole list it passes each item only once.
inline fn Survey.context_start(self, earliest: Size, owned_start: Size, limits: Limits) -> Size {
  proved require earliest <= owned_start < @sizes.size
  claim earliest <= result <= owned_start
  claim is_longest_context(@sizes, limits, earliest, result, owned_start)

  // Items of no size would fit even in this overlap, but the caller has asked for no repeats.
  if limits.overlap == 0 { return owned_start }

  for start in earliest..owned_start {
    leaves_room = @size(start, owned_start + 1) <= limits.max_size
    if leaves_room and @size(start, owned_start) <= limits.overlap { return start }
  }

  owned_start
}

// Returns the best cut for a chunk that begins at `start`, among those from `least_end` on.
inline fn Survey.best_end(
  self,
  section: Section,
  start: Size,
  least_end: Size,
  limits: Limits,
) -> Size {
  proved require start < least_end <= @sizes.size
  proved require section.end == section_end(@strengths, limits, least_end - 1)
  proved require size_between(@sizes, start, least_end) <= limits.max_size

  // Those are the cuts that it could have if its first owned item were the one before `least_end`.
  claim leads_to(@sizes, @strengths, limits, start, least_end - 1, result)

  proof @sizes_are_differences()
  if @size(start, section.end) <= limits.max_size { return section.end }

  // Grow the chunk until it's large enough, or its next item doesn't fit.
  var last = least_end - 1
  while @size(start, last + 1) < limits.min_size and @size(start, last + 2) <= limits.max_size {
    invariant least_end <= last + 1 < section.end and @size(start, last + 1) <= limits.max_size
    invariant last + 1 == least_end or @size(start, last) < limits.min_size
    decreases section.end - last

    last += 1
  }

  // Then move on to each boundary that's at least as strong, for as long as it's in reach.
  spec first = last
  while @size(start, @rivals[last] + 1) <= limits.max_size {
    invariant first <= last < section.end - 1 and @size(start, last + 1) <= limits.max_size
    invariant every passed in first..last { @strengths[passed] <= @strengths[last] }
    decreases section.end - last

    last = @rivals[last]
  }

  last + 1
}
