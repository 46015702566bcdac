// Chooses a chunk's start when there's a min_overlap. Each chunk tries every allowed start, so time
// also grows with the number of items that the chunks could repeat.

part of seams

type StartSearch {
  min_overlap: Int,
  // known_ends[start] is the cut that `start` led to when it was last tried. It's kept because one
  // chunk after another may try the same start.
  known_ends: List<Size?>,
}

fn StartSearch.new(min_overlap: Int, item_count: Size) -> StartSearch {
  StartSearch { min_overlap, known_ends: List.filled(item_count, none) }
}

// Returns the best start for a chunk that isn't oversized, and the cut that it leads to.
fn StartSearch.best_span(
  edit self,
  survey: Survey,
  section: Section,
  earliest: Size,
  owned_start: Size,
  limits: Limits,
) -> (Size, Size) {
  spec sizes = survey.sizes
  spec strengths = survey.strengths
  proved require earliest <= owned_start < sizes.size
  proved require section.end == section_end(strengths, limits, owned_start)
  proved require size_between(sizes, owned_start, owned_start + 1) <= limits.max_size
  proved require @is_ready_for(survey, owned_start, limits)
  claim @is_ready_for(survey, owned_start, limits)
  claim leads_to(sizes, strengths, limits, result.0, owned_start, result.1)
  claim is_best_start(sizes, strengths, limits, earliest, result.0, owned_start, result.1)

  proof survey.sizes_are_differences()
  (longest, first_end) = survey.longest_span(section, earliest, owned_start, limits)
  proof survey.allowed_starts(earliest, longest, owned_start, limits)

  var best_start = longest, best_end = first_end, end = first_end
  var best_ranks = (survey.rank(best_end), survey.rank(best_start))
  for start in longest + 1..owned_start + 1 {
    invariant @is_ready_for(survey, owned_start, limits)
    invariant leads_to(sizes, strengths, limits, start - 1, owned_start, end)

    // The best cut so far is the one that its start leads to.
    invariant leads_to(sizes, strengths, limits, best_start, owned_start, best_end)
    invariant best_ranks == (survey.rank(best_end), survey.rank(best_start))
    invariant longest <= best_start < start
    invariant is_allowed_start(sizes, limits, earliest, best_start, owned_start)
    invariant every other in longest..start {
      every other_end in owned_start + 1..=sizes.size {
        if leads_to(sizes, strengths, limits, other, owned_start, other_end) {
          not is_preferred(strengths, other, other_end, best_start, best_end)
        }
      }
    }

    if survey.size(start, owned_start) < @min_overlap { break }

    // Without both of these shortcuts, the same boundaries could be searched again and again.
    if @known_ends[start] is some(known) and known > owned_start {
      // A cut that's still ahead is still the best from its start.
      end = known
    } else {
      // A later start never leads to an earlier cut, so the search resumes at the previous one.
      spec previous_end = end
      end = survey.best_end(section, start, least_end: end, limits)
      proof survey.search_can_resume(start, owned_start, previous_end, end, limits)
      @known_ends[start] = end
    }

    proof survey.start_has_one_cut(start, owned_start, end, limits)
    ranks = (survey.rank(end), survey.rank(start))
    if ranks > best_ranks { (best_start, best_end, best_ranks) = (start, end, ranks) }
  }

  (best_start, best_end)
}
