// Why the plans with and without a min_tail agree: the rules allow only one way to cut a list, and
// that doesn't depend on min_tail. Nothing here is compiled.

part of proved

spec fn is_without_min_tail(plain: Limits, limits: Limits) -> Bool {
  plain.min_tail == 0
    and plain.max_size == limits.max_size
    and plain.overlap == limits.overlap
    and plain.min_size == limits.min_size
    and plain.min_overlap == limits.min_overlap
    and plain.break_strength == limits.break_strength
}

proof fn cut_ignores_min_tail(
  chunk: Chunk,
  sizes: [Int],
  strengths: [Int],
  plain: Limits,
  limits: Limits,
  earliest: Int,
) {
  require is_without_min_tail(plain, limits)
  require seams.is_as_cut(chunk, sizes, strengths, limits, earliest)
  claim seams.is_as_cut(chunk, sizes, strengths, plain, earliest)

  prove seams.section_end(strengths, plain, chunk.owned_start)
    == seams.section_end(strengths, limits, chunk.owned_start)
}

proof fn cut_is_unique(
  a: Chunk,
  b: Chunk,
  sizes: [Int],
  strengths: [Int],
  limits: Limits,
  earliest: Int,
) {
  require every size in sizes { size >= 0 }
  require a.owned_start == b.owned_start
  require seams.is_as_cut(a, sizes, strengths, limits, earliest)
  require seams.is_as_cut(b, sizes, strengths, limits, earliest)
  claim a == b

  if not a.is_oversized {
    prove not seams.is_preferred(strengths, a.start, a.end, b.start, b.end)
    prove not seams.is_preferred(strengths, b.start, b.end, a.start, a.end)
    prove seams.is_in_range(sizes, limits, a.start, a.end)
      == seams.is_in_range(sizes, limits, a.start, b.end)
  }
}

// `cut` and `folded` are one list's plans, without the min_tail of `limits` and with it.
spec fn are_both_plans(
  cut: Plan,
  folded: Plan,
  sizes: [Int],
  strengths: [Int],
  plain: Limits,
  limits: Limits,
) -> Bool {
  is_without_min_tail(plain, limits)
    and seams.follows_rules(cut, sizes, strengths, plain)
    and seams.follows_rules(folded, sizes, strengths, limits)
    and every size in sizes { size >= 0 }
}

// The two plans reach cut.chunks[source] and folded.chunks[at] with the same choices before them.
spec fn are_in_step(
  cut: Plan,
  folded: Plan,
  strengths: [Int],
  limits: Limits,
  source: Int,
  at: Int,
) -> Bool {
  0 <= source < cut.chunks.size
    and 0 <= at < folded.chunks.size
    and cut.chunks[source].owned_start == folded.chunks[at].owned_start
    and seams.earliest_start(cut.chunks, source, strengths, limits)
      == seams.earliest_start(folded.chunks, at, strengths, limits)
}

// The rules allow only one cut, so a chunk that took a tail was made from the next two chunks of
// `cut`, and any other is the next one itself.
proof fn one_chunk_agrees(
  cut: Plan,
  folded: Plan,
  sizes: [Int],
  strengths: [Int],
  plain: Limits,
  limits: Limits,
  source: Int,
  at: Int,
) {
  require are_both_plans(cut, folded, sizes, strengths, plain, limits)
  require are_in_step(cut, folded, strengths, limits, source, at)

  spec chunk = folded.chunks[at]
  spec earliest = seams.earliest_start(folded.chunks, at, strengths, limits)
  claim if seams.took_tail(chunk, sizes, strengths, limits, earliest) {
    chunk != cut.chunks[source] and comes_from(chunk, cut, source, sizes, strengths, limits)
  } else {
    chunk == cut.chunks[source]
  }

  prove seams.is_as_cut(cut.chunks[source], sizes, strengths, plain, earliest)
  if not seams.took_tail(chunk, sizes, strengths, limits, earliest) {
    cut_ignores_min_tail(chunk, sizes, strengths, plain, limits, earliest)
    cut_is_unique(chunk, cut.chunks[source], sizes, strengths, plain, earliest)
  } else {
    prove every before: Chunk, tail: Chunk {
      if seams.is_as_cut(before, sizes, strengths, limits, earliest)
          and seams.is_as_cut(tail, sizes, strengths, limits, before.start)
          and seams.is_foldable(before, tail, sizes, strengths, limits)
          and seams.is_fold_of(chunk, before, tail, sizes, limits) {
        cut.chunks[source] == before and cut.chunks.get(source + 1) == tail
      }
    } by {
      cut_ignores_min_tail(before, sizes, strengths, plain, limits, earliest)
      cut_is_unique(before, cut.chunks[source], sizes, strengths, plain, earliest)
      prove seams.earliest_start(cut.chunks, source + 1, strengths, plain) == before.start
      cut_ignores_min_tail(tail, sizes, strengths, plain, limits, before.start)
      cut_is_unique(tail, cut.chunks[source + 1], sizes, strengths, plain, before.start)
    }
  }
}

// Walks both plans together, passing two chunks of `cut` at each fold.
proof fn the_rest_agree(
  cut: Plan,
  folded: Plan,
  sizes: [Int],
  strengths: [Int],
  plain: Limits,
  limits: Limits,
  source: Int,
  at: Int,
) {
  require are_both_plans(cut, folded, sizes, strengths, plain, limits)
  require are_in_step(cut, folded, strengths, limits, source, at)
  claim every later in at..folded.chunks.size {
    any origin in 0..cut.chunks.size {
      comes_from(folded.chunks[later], cut, origin, sizes, strengths, limits)
    }
  }

  decreases folded.chunks.size - at

  one_chunk_agrees(cut, folded, sizes, strengths, plain, limits, source, at)
  if at + 1 < folded.chunks.size {
    next = source + if folded.chunks[at] == cut.chunks[source] { 1 } else { 2 }

    // It takes the next chunk to show that an unchanged one had no tail to take.
    one_chunk_agrees(cut, folded, sizes, strengths, plain, limits, next, at + 1)
    the_rest_agree(cut, folded, sizes, strengths, plain, limits, next, at + 1)
  }
}
