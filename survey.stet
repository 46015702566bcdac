// Measures the items and their boundaries once, so that all of the cuts together take linear time,
// whatever the limits and the strengths are.

part of seams

type Survey {
  // totals[i] is the size of the first i items. No list of Ints can overflow an i128.
  totals: List<i128>,
  // rivals[i] is the first boundary after boundary i that's at least as strong, or else the last
  // item's position. Boundary i is the one that follows item i.
  rivals: List<Size>,
}

fn Survey.new(sizes: [Int], strengths: [Int]) -> Survey {
  Survey { totals: running_totals(sizes), rivals: find_rivals(strengths) }
}

fn running_totals(sizes: [Int]) -> List<i128> {
  var totals = List.filled(sizes.size + 1, i128(0))
  for at, size in sizes { totals[at + 1] = totals[at] + size }
  totals
}

// This takes linear time, since no later search visits a boundary that one search has passed.
fn find_rivals(strengths: [Int]) -> List<Size> {
  var rivals: List<Size> = List.filled(strengths.size, strengths.size)
  for at in reverse 0..strengths.size {
    var rival = at + 1
    while rival < strengths.size and strengths[rival] < strengths[at] { rival = rivals[rival] }
    rivals[at] = rival
  }

  rivals
}

fn Survey.size(self, start: Size, end: Size) -> i128 { @totals[end] - @totals[start] }

// Returns the chunk that owns the items from `owned_start` on. The chunk before it began at
// `previous_start`.
fn Survey.next_chunk(self, previous_start: Size, owned_start: Size, limits: Limits) -> Chunk {
  start = @context_start(previous_start, owned_start, limits)
  is_oversized = @size(owned_start, owned_start + 1) > limits.max_size
  end = if is_oversized { owned_start + 1 } else { @best_end(start, owned_start, limits) }
  Chunk { start, owned_start, end, size: Int(@size(start, end)), is_oversized }
}

// Searches forward, so that over the whole list it passes each item only once.
fn Survey.context_start(self, previous_start: Size, owned_start: Size, limits: Limits) -> Size {
  // Items of no size would fit even in this overlap, but the caller has asked for no repeats.
  if limits.overlap == 0 { return owned_start }

  for start in previous_start..owned_start {
    leaves_room = @size(start, owned_start + 1) <= limits.max_size
    if leaves_room and @size(start, owned_start) <= limits.overlap { return start }
  }

  owned_start
}

fn Survey.best_end(self, start: Size, owned_start: Size, limits: Limits) -> Size {
  item_count = @totals.size - 1
  if @size(start, item_count) <= limits.max_size { return item_count }

  // Grow the chunk until it's large enough, or its next item doesn't fit.
  var last = owned_start
  while @size(start, last + 1) < limits.min_size and @size(start, last + 2) <= limits.max_size {
    last += 1
  }

  // Then move on to each boundary that's at least as strong, for as long as it's in reach.
  while @size(start, @rivals[last] + 1) <= limits.max_size { last = @rivals[last] }
  last + 1
}
