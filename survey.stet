// Measures the items and their boundaries once, so that all of the cuts together take linear time,
// whatever the limits and the strengths are.

part of seams

type Survey {
  // totals[i] is the size of the first i items. No list of Ints can overflow an i128.
  totals: List<i128>,
  // rivals[i] is the first boundary after boundary i that's at least as strong, or else the last
  // item's position. Boundary i is the one that follows item i.
  rivals: List<Size>,
  sizes: ProofOnly<List<Int>>,
  strengths: [Int],
}
  claim are_totals(@totals, @sizes)
  claim @rivals.size == @strengths.size == max(@sizes.size - 1, 0)
  claim every at in 0..@rivals.size { is_rival(@strengths, at, @rivals[at]) }
  // The totals never fall, so a longer run of items is never smaller.
  claim every high in 0..@totals.size {
    every low in 0..high { @totals[low] <= @totals[high] }
  }

spec fn are_totals(totals: [i128], sizes: [Int]) -> Bool {
  totals.size == sizes.size + 1 and every at in 0..totals.size { totals[at] == sizes[..at].sum() }
}

spec fn is_rival(strengths: [Int], at: Int, rival: Int) -> Bool {
  0 <= at < rival <= strengths.size
    and (rival == strengths.size or strengths[rival] >= strengths[at])
    and every between in at + 1..rival { strengths[between] < strengths[at] }
}

fn Survey.new(sizes: [Int], strengths: [Int]) -> Survey {
  proved require strengths.size == max(sizes.size - 1, 0) and every size in sizes { size >= 0 }
  claim result.sizes == sizes and result.strengths == strengths

  Survey {
    totals: running_totals(sizes),
    rivals: find_rivals(strengths),
    sizes: proof_only(sizes),
    strengths,
  }
}

fn running_totals(sizes: [Int]) -> List<i128> {
  proved require every size in sizes { size >= 0 }
  claim are_totals(result, sizes)
  claim every high in 0..result.size {
    every low in 0..high { result[low] <= result[high] }
  }

  var totals = List.filled(sizes.size + 1, i128(0))
  for at, size in sizes { totals[at + 1] = totals[at] + size }
  totals
}

// This takes linear time, since no later search visits a boundary that one search has passed.
fn find_rivals(strengths: [Int]) -> List<Size> {
  claim result.size == strengths.size
  claim every at in 0..result.size { is_rival(strengths, at, result[at]) }

  var rivals: List<Size> = List.filled(strengths.size, strengths.size)
  for at in reverse 0..strengths.size {
    invariant every done in at..strengths.size { is_rival(strengths, done, rivals[done]) }

    var rival = at + 1
    while rival < strengths.size and strengths[rival] < strengths[at] {
      invariant at < rival <= strengths.size
      invariant every between in at + 1..rival { strengths[between] < strengths[at] }
      decreases strengths.size - rival

      rival = rivals[rival]
    }

    rivals[at] = rival
  }

  rivals
}

fn Survey.size(self, start: Size, end: Size) -> i128 {
  proved require start <= end <= @sizes.size
  claim result == size_between(@sizes, start, end)

  @totals[end] - @totals[start]
}

// Returns the chunk that owns the items from `owned_start` on. The chunk before it began at
// `previous_start`, which for a section's first chunk is `owned_start`.
fn Survey.next_chunk(
  self,
  edit known_ends: List<Size>,
  section: Section,
  previous_start: Size,
  owned_start: Size,
  limits: Limits,
) -> Chunk {
  proved require previous_start <= owned_start < @sizes.size
  proved require section.end == section_end(@strengths, limits, owned_start)
  proved require @are_known_ends(known_ends, owned_start, limits)
  claim @are_known_ends(known_ends, result.end, limits)
  claim result.section == section.number
  claim result.owned_start == owned_start and result.start >= previous_start
  claim keeps_limit(result, @sizes, limits)
  claim is_best_end(@sizes, @strengths, limits, result.start, owned_start, result.end)
  claim is_best_start(
    @sizes, @strengths, limits, previous_start, result.start, owned_start, result.end,
  )

  proof @sizes_are_differences()
  is_oversized = @size(owned_start, owned_start + 1) > limits.max_size
  (start, end) = if is_oversized {
    (owned_start, owned_start + 1)
  } else {
    @best_span(edit known_ends, section, previous_start, owned_start, limits)
  }

  Chunk {
    start,
    owned_start,
    end,
    size: Int(@size(start, end)),
    is_oversized,
    section: section.number,
  }
}

// Returns the start and the end of a chunk that isn't oversized. known_ends[start] is the cut that
// `start` led to when it was last tried, or 0.
fn Survey.best_span(
  self,
  edit known_ends: List<Size>,
  section: Section,
  previous_start: Size,
  owned_start: Size,
  limits: Limits,
) -> (Size, Size) {
  proved require previous_start <= owned_start < @sizes.size
  proved require section.end == section_end(@strengths, limits, owned_start)
  proved require size_between(@sizes, owned_start, owned_start + 1) <= limits.max_size
  proved require @are_known_ends(known_ends, owned_start, limits)
  claim @are_known_ends(known_ends, owned_start, limits)
  claim leads_to(@sizes, @strengths, limits, result.0, owned_start, result.1)
  claim is_best_start(@sizes, @strengths, limits, previous_start, result.0, owned_start, result.1)

  proof @sizes_are_differences()
  longest = @context_start(previous_start, owned_start, limits)
  var best_start = longest, best_end = @best_end(section, longest, owned_start, limits)
  proof @start_has_one_cut(longest, owned_start, best_end, limits)
  proof @allowed_starts(previous_start, longest, owned_start, limits)
  min_overlap = limits.min_overlap else return (best_start, best_end)

  var end = best_end
  for start in longest + 1..owned_start + 1 {
    invariant @are_known_ends(known_ends, owned_start, limits)
    invariant leads_to(@sizes, @strengths, limits, start - 1, owned_start, end)

    // The best cut so far is the one that its start leads to.
    invariant leads_to(@sizes, @strengths, limits, best_start, owned_start, best_end)
    invariant longest <= best_start < start
    invariant is_allowed_start(@sizes, limits, previous_start, best_start, owned_start)
    invariant every other in longest..start {
      every other_end in owned_start + 1..=@sizes.size {
        if leads_to(@sizes, @strengths, limits, other, owned_start, other_end) {
          not is_preferred(@strengths, other, other_end, best_start, best_end)
        }
      }
    }

    if @size(start, owned_start) < min_overlap { break }

    // A cut that's still ahead is still the best from its start. Otherwise the search resumes at
    // the previous start's cut, since a later start never leads to an earlier one. Together, these
    // keep the searches linear over the whole list.
    if known_ends[start] <= owned_start {
      known_ends[start] = @best_end(section, start, end - 1, limits)
      proof @search_can_resume(start, owned_start, end, known_ends[start], limits)
    }

    end = known_ends[start]
    proof @start_has_one_cut(start, owned_start, end, limits)
    if (@rank(end), @rank(start)) > (@rank(best_end), @rank(best_start)) {
      (best_start, best_end) = (start, end)
    }
  }

  (best_start, best_end)
}

// The strength of the boundary before `position`, with the list's two ends above any Int. A break
// needs no such help, since it's already stronger than any boundary inside a section.
fn Survey.rank(self, position: Size) -> i128 {
  if 0 < position <= @strengths.size { @strengths[position - 1] } else { i128(Int.max_value()) + 1 }
}

// Searches forward, so that over the whole list it passes each item only once.
fn Survey.context_start(self, previous_start: Size, owned_start: Size, limits: Limits) -> Size {
  proved require previous_start <= owned_start < @sizes.size
  claim previous_start <= result <= owned_start
  claim is_longest_context(@sizes, limits, previous_start, result, owned_start)

  // Items of no size would fit even in this overlap, but the caller has asked for no repeats.
  if limits.overlap == 0 { return owned_start }

  for start in previous_start..owned_start {
    leaves_room = @size(start, owned_start + 1) <= limits.max_size
    if leaves_room and @size(start, owned_start) <= limits.overlap { return start }
  }

  owned_start
}

fn Survey.best_end(self, section: Section, start: Size, owned_start: Size, limits: Limits) -> Size {
  proved require start <= owned_start < @sizes.size
  proved require section.end == section_end(@strengths, limits, owned_start)
  proved require size_between(@sizes, start, owned_start + 1) <= limits.max_size
  claim is_best_end(@sizes, @strengths, limits, start, owned_start, result)
  claim size_between(@sizes, start, result) <= limits.max_size

  proof @sizes_are_differences()
  if @size(start, section.end) <= limits.max_size { return section.end }

  // Grow the chunk until it's large enough, or its next item doesn't fit.
  var last = owned_start
  while @size(start, last + 1) < limits.min_size and @size(start, last + 2) <= limits.max_size {
    invariant owned_start <= last < section.end - 1 and @size(start, last + 1) <= limits.max_size
    invariant last == owned_start or @size(start, last) < limits.min_size
    decreases section.end - last

    last += 1
  }

  // Then move on to each boundary that's at least as strong, for as long as it's in reach.
  spec first = last
  while @size(start, @rivals[last] + 1) <= limits.max_size {
    invariant first <= last < section.end - 1 and @size(start, last + 1) <= limits.max_size
    invariant every passed in first..last { @strengths[passed] <= @strengths[last] }
    decreases section.end - last

    last = @rivals[last]
  }

  last + 1
}

proof fn Survey.sizes_are_differences(self) {
  claim every end in 0..=@sizes.size {
    every start in 0..=end {
      size_between(@sizes, start, end) == @totals[end] - @totals[start]
    }
  }
}
