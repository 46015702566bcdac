// Why best_span misses no start, and can reuse one search for another. Nothing here is compiled.

part of seams

// The search can be asked for the chunk that owns the items from `owned_start` on.
spec fn Search.is_ready_for(self, owned_start: Int) -> Bool {
  starts = @starts else return @limits.min_overlap is none
  starts.is_ready_for(@survey, owned_start, @limits)
}

// It was made for this list and these limits, and each known end that's past `owned_start` is the
// cut that its start leads to.
spec fn StartSearch.is_ready_for(self, survey: Survey, owned_start: Int, limits: Limits) -> Bool {
  limits.min_overlap == @min_overlap
    and @known_ends.size == survey.sizes.size
    and every start, known in @known_ends {
      if known is some(end) and end > owned_start {
        leads_to(survey.sizes, survey.strengths, limits, start, owned_start, end)
      }
    }
}

proof fn Survey.start_has_one_cut(self, start: Int, owned_start: Int, end: Int, limits: Limits) {
  require leads_to(@sizes, @strengths, limits, start, owned_start, end)
  claim every other in owned_start + 1..=@sizes.size {
    if leads_to(@sizes, @strengths, limits, start, owned_start, other) { other == end }
  }

  @sizes_are_differences()
}

// The search from `start` can skip the boundaries before the previous start's cut.
proof fn Survey.search_can_resume(
  self,
  start: Int,
  owned_start: Int,
  previous_end: Int,
  end: Int,
  limits: Limits,
) {
  require start <= owned_start
  require leads_to(@sizes, @strengths, limits, start - 1, owned_start, previous_end)
  require leads_to(@sizes, @strengths, limits, start, previous_end - 1, end)
  claim leads_to(@sizes, @strengths, limits, start, owned_start, end)

  @sizes_are_differences()
}

// The allowed starts are a run that begins with the longest context's.
proof fn Survey.allowed_starts(
  self,
  earliest: Size,
  longest: Size,
  owned_start: Size,
  limits: Limits,
) {
  require owned_start < @sizes.size
  require is_longest_context(@sizes, limits, earliest, longest, owned_start)
  claim every start in earliest..=owned_start {
    is_allowed_start(@sizes, limits, earliest, start, owned_start)
      == (start == longest
        or (start > longest
          and limits.min_overlap is some(least)
          and size_between(@sizes, start, owned_start) >= least))
  }

  @sizes_are_differences()
}
