// Laws about several calls. This file is only here for its proofs, and users can't import it.

part proofs/plans

import ./seams { Chunk, Limits, Plan }

// Passing each chunk's items through unchanged, and reassembling them, gives the list back.
pub fn round_trip(plan: Plan, items: [Int]) -> List<Int> {
  require items.size == plan.item_count
  claim succeeds and result == items
  claim never panics

  plan.reassemble(plan.chunks.map(chunk => copy chunk.items(items)))
}

// A user who takes just what each chunk owns sees every item once, in order.
pub fn all_owned(plan: Plan, items: [Int]) -> List<Int> {
  require items.size == plan.item_count
  claim result == items
  claim never panics

  var seen = List<Int>()
  for at, chunk in plan.chunks {
    invariant seen == items[..if at == 0 { 0 } else { plan.chunks[at - 1].end }]

    seen.extend(chunk.owned(items))
  }

  seen
}

// A chunk's items are those that it repeats, and then at least one that it owns. Any list that
// reaches the chunk's end will do.
pub fn is_repeated_then_owned(chunk: Chunk, items: [Int]) -> Bool {
  require chunk.end <= items.size
  claim result
  claim never panics

  chunk.items(items) == chunk.repeated(items) + chunk.owned(items)
    and not chunk.owned(items).is_empty()
}

// The first chunk repeats nothing, and any other repeats only the end of the one before it.
pub proof fn context_ends_previous_chunk(plan: Plan, items: [Int], at: Size) {
  require items.size == plan.item_count and at < plan.chunks.size

  spec context = plan.chunks[at].repeated(items)
  claim if at == 0 {
    context.is_empty()
  } else {
    context == plan.chunks[at - 1].items(items).last_items(context.size)
  }
}

// Whatever reads a chunk is never handed more than the limit without a warning, nor more context
// than was asked for. This measures the items that a user gets, and uses nothing from rules.stet.
pub proof fn reader_is_never_overloaded(sizes: [Int], strengths: [Int], limits: Limits) {
  claim if seams.split_measured(sizes, strengths, limits) returns plan {
    every chunk in plan.chunks {
      chunk.end <= sizes.size
        and chunk.repeated(sizes).sum() <= limits.overlap
        and chunk.is_oversized == (chunk.items(sizes).sum() > limits.max_size)
        and (not chunk.is_oversized or chunk.items(sizes).size == 1)
    }
  }
}

// Whatever reads a chunk is never handed parts of two chapters, and the chunk's label counts
// the chapters before it. This too uses nothing from rules.stet.
pub proof fn chapters_are_never_mixed(
  sizes: [Int],
  strengths: [Int],
  limits: Limits,
  chapter: Int,
) {
  claim if seams.split_measured(
    sizes,
    strengths,
    limits.with_break_strength(chapter),
  ) returns plan {
    every chunk in plan.chunks {
      chunk.end <= sizes.size
        and chunk.section == strengths[..chunk.owned_start].count(strength => strength >= chapter)
        and every inside in chunk.start..chunk.end - 1 { strengths[inside] < chapter }
    }
  }
}

// A reader gets less context than min_overlap, or than the overlap if there's none, only when one
// more item can't be had. Neither this nor its three helpers use anything from rules.stet.
pub proof fn context_is_never_starved(sizes: [Int], strengths: [Int], limits: Limits, at: Size) {
  claim if seams.split_measured(sizes, strengths, limits) returns plan
      and 0 < at < plan.chunks.size {
    chunk = plan.chunks[at]
    has_enough = chunk.repeated(sizes).sum() >= (limits.min_overlap else limits.overlap)
    repeats_whole_chunk = chunk.start == plan.chunks[at - 1].start
    has_enough
      or repeats_whole_chunk
      or is_chapter_edge(chunk.start, strengths, limits)
      or has_no_room_to_repeat_more(chunk, sizes, limits)
      or is_full_last_chunk(chunk, sizes, strengths, limits)
  }
}

// A chapter begins or ends at `position`: it's one of the list's ends, or a break.
pub spec fn is_chapter_edge(position: Int, strengths: [Int], limits: Limits) -> Bool {
  if not (0 < position <= strengths.size) { return true }
  limits.break_strength is some(chapter) and strengths[position - 1] >= chapter
}

// One more repeated item would be over the overlap, or leave no room for the first owned item.
pub spec fn has_no_room_to_repeat_more(chunk: Chunk, sizes: [Int], limits: Limits) -> Bool {
  require 0 < chunk.start and chunk.end <= sizes.size

  sizes[chunk.start - 1..chunk.owned_start].sum() > limits.overlap
    or sizes[chunk.start - 1..chunk.owned_start + 1].sum() > limits.max_size
}

// With a min_tail, a chapter's last chunk may have taken a tail, so one more repeated item has to
// fit beside all that it owns. This one's wouldn't.
pub spec fn is_full_last_chunk(
  chunk: Chunk,
  sizes: [Int],
  strengths: [Int],
  limits: Limits,
) -> Bool {
  require 0 < chunk.start and chunk.end <= sizes.size

  limits.min_tail > 0
    and is_chapter_edge(chunk.end, strengths, limits)
    and sizes[chunk.start - 1..chunk.end].sum() > limits.max_size
}

// Without a min_overlap, a chunk that took no tail repeats all that it may, back to its section's
// start. The rules also stop it at the previous chunk's start, but that never costs it an item: the
// previous chunk would have repeated that item too.
pub proof fn context_is_full(plan: Plan, sizes: [Int], strengths: [Int], limits: Limits, at: Size) {
  require seams.follows_rules(plan, sizes, strengths, limits) and every size in sizes { size >= 0 }
  require limits.min_overlap is none and at < plan.chunks.size

  spec chunk = plan.chunks[at]
  spec earliest = seams.earliest_start(plan.chunks, at, strengths, limits)
  claim seams.took_tail(chunk, sizes, strengths, limits, earliest)
    or seams.is_break(strengths, limits, chunk.start)
    or not seams.can_repeat(sizes, limits, chunk.start - 1, chunk.owned_start)

  decreases at

  if at > 0 { context_is_full(plan, sizes, strengths, limits, at - 1) }
}

// The chunk is cut.chunks[source] with the next one folded in, if that's due, or else unchanged.
pub spec fn comes_from(
  chunk: Chunk,
  cut: Plan,
  source: Int,
  sizes: [Int],
  strengths: [Int],
  limits: Limits,
) -> Bool {
  before = cut.chunks.get(source) else return false
  if cut.chunks.get(source + 1) is some(tail)
      and seams.is_foldable(before, tail, sizes, strengths, limits) {
    seams.is_fold_of(chunk, before, tail, sizes, limits)
  } else {
    chunk == before
  }
}

// Setting a min_tail changes no chunk but one that's dropped and the one that takes its items,
// which gives up no more context than it needs to.
pub proof fn only_tails_change(sizes: [Int], strengths: [Int], plain: Limits, min_tail: Int) {
  require plain.min_tail == 0
  claim if plain.with_min_tail(min_tail) returns limits
      and seams.split_measured(sizes, strengths, plain) returns cut
      and seams.split_measured(sizes, strengths, limits) returns folded {
    every chunk in folded.chunks {
      any source in 0..cut.chunks.size { comes_from(chunk, cut, source, sizes, strengths, limits) }
    }
  }

  if plain.with_min_tail(min_tail) returns limits
      and seams.split_measured(sizes, strengths, plain) returns cut
      and seams.split_measured(sizes, strengths, limits) returns folded
      and not sizes.is_empty() {
    the_rest_agree(cut, folded, sizes, strengths, plain, limits, 0, 0)
  }
}

pub data Segment { size: Int, starts_at: Int, ends_at: Int }

// `split` is only proved for the functions that it's given here. These read both sides of a
// boundary, so a proof can tell if it measures or rates the wrong items. A size can be any Int, and
// the subtraction wraps so that a rating can too.
pub fn split_at_pauses(segments: [Segment], limits: Limits) -> Plan {
  claim never panics
  claim terminates

  seams.split(
    segments,
    limits,
    segment => segment.size,
    (before, after) => after.starts_at -% before.ends_at,
  )
}
