// The exact terms of the package's promises. Nothing here is compiled, and none of it shares code
// with the search that it judges.
//
// Begin with follows_rules, which `split` and `split_measured` claim, or look up one promise:
// - Every item has one owner, and the chunks are in order: owner_count and are_in_order.
// - Only a flagged single item exceeds the limit: keeps_limit.
// - No chunk crosses a break: keeps_to_section.
// - A cut passes over no stronger boundary in its range: is_best_end.
// - A chunk repeats no more than the overlap, and as much as it should: is_allowed_start.
// - No other allowed start would have been better: is_unbeaten.
// - A tail is folded exactly when it's due: chunk_follows_rules, took_tail and is_foldable.
// - Each item's result comes from the chunk that owns it: has_owners_results.
//
// Throughout, `earliest` is how far back a chunk's context may reach, as earliest_start gives it.

part of seams

// ---- A whole plan ----

// What `split` and `split_measured` promise: the plan is for this list, and each of its chunks
// follows the rules.
pub spec fn follows_rules(plan: Plan, sizes: [Int], strengths: [Int], limits: Limits) -> Bool {
  plan.item_count == sizes.size and every at in 0..plan.chunks.size {
    chunk_follows_rules(plan.chunks, at, sizes, strengths, limits)
  }
}

// `chunks[at]` is well cut. Either it took a tail, or it's just as it was cut and isn't a tail that
// the chunk before it should have taken.
pub spec fn chunk_follows_rules(
  chunks: [Chunk],
  at: Int,
  sizes: [Int],
  strengths: [Int],
  limits: Limits,
) -> Bool {
  require 0 <= at < chunks.size

  chunk = chunks[at]
  earliest = earliest_start(chunks, at, strengths, limits)
  is_well_cut(chunk, sizes, strengths, limits, earliest)
    and (took_tail(chunk, sizes, strengths, limits, earliest)
      or (is_allowed_start(sizes, limits, earliest, chunk.start, chunk.owned_start)
        and (at == 0 or not is_foldable(chunks[at - 1], chunk, sizes, strengths, limits))))
}

// What holds of every chunk, even one that took a tail. A fold may give up context that the rules
// for a start would have kept, so this doesn't say that the chunk's start is allowed.
pub spec fn is_well_cut(
  chunk: Chunk,
  sizes: [Int],
  strengths: [Int],
  limits: Limits,
  earliest: Int,
) -> Bool {
  keeps_limit(chunk, sizes, limits)
    and keeps_to_section(chunk, strengths, limits)
    and is_best_end(sizes, strengths, limits, chunk.start, chunk.owned_start, chunk.end)
    and is_unbeaten(sizes, strengths, limits, earliest, chunk.start, chunk.owned_start, chunk.end)
}

// The chunk is as it was cut, before any tail is folded, so its start is an allowed one too.
pub spec fn is_as_cut(
  chunk: Chunk,
  sizes: [Int],
  strengths: [Int],
  limits: Limits,
  earliest: Int,
) -> Bool {
  is_well_cut(chunk, sizes, strengths, limits, earliest)
    and is_allowed_start(sizes, limits, earliest, chunk.start, chunk.owned_start)
}

// How many of the chunks own `item`.
pub spec fn owner_count(chunks: [Chunk], item: Int) -> Int {
  chunks.count(chunk => chunk.owned_start <= item < chunk.end)
}

// The chunks own the first `item_count` items, in order, with no gaps. Each repeats only items of
// the one before it.
pub spec fn are_in_order(chunks: [Chunk], item_count: Int) -> Bool {
  if chunks.is_empty() { return item_count == 0 }
  chunks[0].owned_start == 0
    and chunks[chunks.size - 1].end == item_count
    and (every chunk in chunks { chunk.end <= item_count })
    and every at in 1..chunks.size {
      chunks[at].owned_start == chunks[at - 1].end and chunks[at].start >= chunks[at - 1].start
    }
}

// ---- Sizes ----

// The chunk reports its true size, counting its overlap. It's flagged exactly when that's over the
// limit, and then it's a single item.
pub spec fn keeps_limit(chunk: Chunk, sizes: [Int], limits: Limits) -> Bool {
  chunk.end <= sizes.size
    and chunk.size == size_between(sizes, chunk.start, chunk.end)
    and chunk.is_oversized == (chunk.size > limits.max_size)
    and (not chunk.is_oversized or chunk.end == chunk.start + 1)
}

// The total size of the items from `start` up to `end`.
pub spec fn size_between(sizes: [Int], start: Int, end: Int) -> Int {
  require 0 <= start <= end <= sizes.size

  sizes[start..end].sum()
}

// ---- Breaks and sections ----

// The chunk has no break inside it, counting its context, and reports the section that it's in.
pub spec fn keeps_to_section(chunk: Chunk, strengths: [Int], limits: Limits) -> Bool {
  chunk.owned_start <= strengths.size
    and chunk.section == section_number(strengths, limits, chunk.owned_start)
    and every position in chunk.start + 1..chunk.end { not is_break(strengths, limits, position) }
}

// There's a break just before the item at `position`.
pub spec fn is_break(strengths: [Int], limits: Limits, position: Int) -> Bool {
  0 < position <= strengths.size
    and limits.break_strength is some(break_strength)
    and strengths[position - 1] >= break_strength
}

// Where the section that has `item` ends: at the next break, or else at the end of the list.
pub spec fn section_end(strengths: [Int], limits: Limits, item: Int) -> Int {
  require 0 <= item <= strengths.size
  claim item < result <= strengths.size + 1
  claim result == strengths.size + 1 or is_break(strengths, limits, result)
  claim every position in item + 1..result { not is_break(strengths, limits, position) }
  decreases strengths.size - item

  if item == strengths.size or is_break(strengths, limits, item + 1) { return item + 1 }
  section_end(strengths, limits, item + 1)
}

// The number of the section that has `item`, which is how many breaks come before it.
pub spec fn section_number(strengths: [Int], limits: Limits, item: Int) -> Int {
  require 0 <= item <= strengths.size

  break_strength = limits.break_strength else return 0
  strengths[..item].count(strength => strength >= break_strength)
}

// ---- Where a chunk ends ----

// A chunk that starts at `start`, and owns the items from `owned_start` on, should end at `end`.
pub spec fn is_best_end(
  sizes: [Int],
  strengths: [Int],
  limits: Limits,
  start: Int,
  owned_start: Int,
  end: Int,
) -> Bool {
  if not (0 <= start <= owned_start < end <= sizes.size == strengths.size + 1) { return false }

  // A chunk can always end with its section, and has to if the rest of the section fits.
  furthest = section_end(strengths, limits, owned_start)
  if end >= furthest { return end == furthest }
  if size_between(sizes, start, furthest) <= limits.max_size { return false }

  // A chunk is only too small if its next item doesn't fit.
  if size_between(sizes, start, end) < limits.min_size
      and size_between(sizes, start, end + 1) <= limits.max_size {
    return false
  }

  // If any cut is in range then this one is, and it's the last of the strongest.
  every other in owned_start + 1..sizes.size {
    if is_in_range(sizes, limits, start, other) {
      is_in_range(sizes, limits, start, end)
        and strengths[other - 1] <= strengths[end - 1]
        and (other <= end or strengths[other - 1] < strengths[end - 1])
    }
  }
}

// A chunk from `start` up to `end` is in the allowed range.
pub spec fn is_in_range(sizes: [Int], limits: Limits, start: Int, end: Int) -> Bool {
  require 0 <= start <= end <= sizes.size

  limits.min_size <= size_between(sizes, start, end) <= limits.max_size
}

// ---- How much a chunk may repeat ----

// A chunk may have its longest context, or a shorter one whose size is at least min_overlap.
pub spec fn is_allowed_start(
  sizes: [Int],
  limits: Limits,
  earliest: Int,
  start: Int,
  owned_start: Int,
) -> Bool {
  if is_longest_context(sizes, limits, earliest, start, owned_start) { return true }
  min_overlap = limits.min_overlap else return false
  0 <= earliest <= start <= owned_start < sizes.size
    and (start == owned_start or can_repeat(sizes, limits, start, owned_start))
    and size_between(sizes, start, owned_start) >= min_overlap
}

// A chunk repeats as much as it may without starting before `earliest`.
pub spec fn is_longest_context(
  sizes: [Int],
  limits: Limits,
  earliest: Int,
  start: Int,
  owned_start: Int,
) -> Bool {
  earliest <= start
    and (start == owned_start or can_repeat(sizes, limits, start, owned_start))
    and (start == earliest or not can_repeat(sizes, limits, start - 1, owned_start))
}

// The items from `start` up to `owned_start` fit in the overlap, and leave room for an owned item.
pub spec fn can_repeat(sizes: [Int], limits: Limits, start: Int, owned_start: Int) -> Bool {
  0 <= start < owned_start < sizes.size
    and limits.overlap > 0
    and size_between(sizes, start, owned_start) <= limits.overlap
    and size_between(sizes, start, owned_start + 1) <= limits.max_size
}

// How far back the context of `chunks[at]` may reach: to the start of the chunk before it, unless
// it's the first of its section.
pub spec fn earliest_start(chunks: [Chunk], at: Int, strengths: [Int], limits: Limits) -> Int {
  require 0 <= at < chunks.size

  owned_start = chunks[at].owned_start
  if at == 0 or is_break(strengths, limits, owned_start) {
    owned_start
  } else {
    chunks[at - 1].start
  }
}

// ---- Which allowed start wins ----

// `start` is allowed, and no other allowed start, with the cut that it leads to, is preferred.
pub spec fn is_best_start(
  sizes: [Int],
  strengths: [Int],
  limits: Limits,
  earliest: Int,
  start: Int,
  owned_start: Int,
  end: Int,
) -> Bool {
  is_allowed_start(sizes, limits, earliest, start, owned_start)
    and is_unbeaten(sizes, strengths, limits, earliest, start, owned_start, end)
}

// No allowed start, with the cut that it leads to, is preferred to `start` and `end`.
pub spec fn is_unbeaten(
  sizes: [Int],
  strengths: [Int],
  limits: Limits,
  earliest: Int,
  start: Int,
  owned_start: Int,
  end: Int,
) -> Bool {
  every other in earliest..=owned_start {
    every other_end in owned_start + 1..=sizes.size {
      if is_allowed_start(sizes, limits, earliest, other, owned_start)
          and leads_to(sizes, strengths, limits, other, owned_start, other_end) {
        not is_preferred(strengths, other, other_end, start, end)
      }
    }
  }
}

// From `start`, a chunk that isn't oversized would be cut at `end`.
pub spec fn leads_to(
  sizes: [Int],
  strengths: [Int],
  limits: Limits,
  start: Int,
  owned_start: Int,
  end: Int,
) -> Bool {
  is_best_end(sizes, strengths, limits, start, owned_start, end)
    and size_between(sizes, start, end) <= limits.max_size
}

// The stronger cut wins, then the stronger start, and then the earlier start.
pub spec fn is_preferred(
  strengths: [Int],
  start: Int,
  end: Int,
  other_start: Int,
  other_end: Int,
) -> Bool {
  if is_stronger(strengths, end, other_end) { return true }
  if is_stronger(strengths, other_end, end) { return false }
  if is_stronger(strengths, start, other_start) { return true }
  if is_stronger(strengths, other_start, start) { return false }
  start < other_start
}

// The boundary before `position` is stronger than the one before `other`. The list's beginning and
// end are stronger than any rating.
pub spec fn is_stronger(strengths: [Int], position: Int, other: Int) -> Bool {
  0 < other <= strengths.size
    and (not (0 < position <= strengths.size) or strengths[position - 1] > strengths[other - 1])
}

// ---- Folding a tail ----

// The chunk stands in for two that were cut in its place, and that had to be folded.
pub spec fn took_tail(
  chunk: Chunk,
  sizes: [Int],
  strengths: [Int],
  limits: Limits,
  earliest: Int,
) -> Bool {
  any before: Chunk {
    any tail: Chunk {
      is_as_cut(before, sizes, strengths, limits, earliest)
        and is_as_cut(tail, sizes, strengths, limits, before.start)
        and is_foldable(before, tail, sizes, strengths, limits)
        and is_fold_of(chunk, before, tail, sizes, limits)
    }
  }
}

// `tail` follows `before`, ends its section and owns less than min_tail, and all that the two own
// fits in one chunk.
pub spec fn is_foldable(
  before: Chunk,
  tail: Chunk,
  sizes: [Int],
  strengths: [Int],
  limits: Limits,
) -> Bool {
  before.end == tail.owned_start
    and tail.end <= sizes.size == strengths.size + 1
    and tail.end == section_end(strengths, limits, before.owned_start)
    and 0 <= size_between(sizes, tail.owned_start, tail.end) < limits.min_tail
    and size_between(sizes, before.owned_start, tail.end) <= limits.max_size
}

// The chunk owns what `before` and `tail` did. It has given up some of the context of `before`, and
// has no room for one more item of it.
pub spec fn is_fold_of(
  chunk: Chunk,
  before: Chunk,
  tail: Chunk,
  sizes: [Int],
  limits: Limits,
) -> Bool {
  chunk.owned_start == before.owned_start
    and chunk.end == tail.end <= sizes.size
    and chunk.start > before.start
    and size_between(sizes, chunk.start - 1, chunk.end) > limits.max_size
}

// ---- Reading and reassembling ----

// `run` holds the list's items from `start` up to `end`, and nothing else.
pub spec fn is_run<T: Exact>(run: [T], list: [T], start: Int, end: Int) -> Bool {
  0 <= start <= end <= list.size
    and run.size == end - start
    and every at, item in run { identical(item, list[start + at]) }
}

// Each item that one of the chunks owns has the result which that chunk gave for it.
pub spec fn has_owners_results<R: Exact>(joined: [R], chunks: [Chunk], results: [List<R>]) -> Bool {
  chunks.size <= results.size and every at, chunk in chunks {
    chunk.end <= joined.size
      and chunk.end - chunk.start == results[at].size
      and every item in chunk.owned_start..chunk.end {
        identical(joined[item], results[at][item - chunk.start])
      }
  }
}

// ---- Failures ----

// `item` is the first one whose size is negative, and `size` is that size.
pub spec fn is_first_negative(sizes: [Int], item: Int, size: Int) -> Bool {
  0 <= item < sizes.size
    and size == sizes[item]
    and size < 0
    and every earlier in 0..item { sizes[earlier] >= 0 }
}

// The failure names the first chunk that has the wrong number of results, and gives both numbers.
pub spec fn is_first_miscount<R: Exact>(
  failure: WrongResultCount,
  chunks: [Chunk],
  results: [List<R>],
) -> Bool {
  at = failure.chunk
  at < chunks.size == results.size
    and failure.expected == chunks[at].end - chunks[at].start
    and failure.given == results[at].size
    and failure.given != failure.expected
    and every earlier in 0..at {
      results[earlier].size == chunks[earlier].end - chunks[earlier].start
    }
}
