// The chunks that a list was cut into.

part of seams

// The items from `start` up to `end`. It owns those from `owned_start` on, and merely repeats the
// ones before that, for context.
pub type Chunk {
  pub readonly start: Size,
  pub readonly owned_start: Size,
  pub readonly end: Size,
  // The total of its items' sizes, including the repeated ones.
  pub readonly size: Int,
  // Whether it's a single item that's larger than max_size.
  pub readonly is_oversized: Bool,
  // The number of its section, which is how many breaks come before it.
  pub readonly section: Size,
} where start <= owned_start < end

// Each of these three takes the whole list that was cut, and returns a part of it without copying.

// Returns all of the chunk's items: the repeated ones, and then those that it owns.
pub fn Chunk.items<T>(self, list: [T]) -> [T] {
  from list
  require @end <= list.size
  claim is_run(result, list, @start, @end)
  claim never panics

  list[@start..@end]
}

// Returns the items that an earlier chunk owns, and that this one has only for context.
pub fn Chunk.repeated<T>(self, list: [T]) -> [T] {
  from list
  require @end <= list.size
  claim is_run(result, list, @start, @owned_start)
  claim never panics

  list[@start..@owned_start]
}

// Returns the items that this chunk owns. There's always at least one.
pub fn Chunk.owned<T>(self, list: [T]) -> [T] {
  from list
  require @end <= list.size
  claim is_run(result, list, @owned_start, @end)
  claim never panics

  list[@owned_start..@end]
}

// A plan holds positions and not items, so it copies nothing from the list.
pub type Plan { pub readonly chunks: List<Chunk>, pub readonly item_count: Size }
  // Every item is owned by exactly one chunk.
  claim every item in 0..@item_count { owner_count(@chunks, item) == 1 }
  claim are_in_order(@chunks, @item_count)

pub data WrongChunkCount { expected: Size, given: Size }
pub data WrongResultCount { chunk: Size, expected: Size, given: Size }

WrongChunkCount is Shown {
  fn text(self) -> Text {
    "expected a list of results for each chunk, {@expected} in all, but got {@given}"
  }
}

WrongResultCount is Shown {
  fn text(self) -> Text {
    "expected a result for each item of chunk {@chunk}, {@expected} in all, but got {@given}"
  }
}

// Joins the chunks' results into a list that has one for each item, from the chunk that owns it.
// results[k] has a result for each item of chunk k, including those that it repeats.
pub fn Plan.reassemble<R>(self, take results: List<List<R>>) -> List<R>
    fails WrongChunkCount | WrongResultCount {
  claim succeeds
    == (old results.size == @chunks.size
      and every at, chunk in @chunks { (old results)[at].size == chunk.end - chunk.start })
  claim if succeeds {
    result.size == @item_count and has_owners_results(result, @chunks, old results)
  }

  claim (fails WrongChunkCount) == (old results.size != @chunks.size)
  claim if fails WrongChunkCount { expected, given } {
    expected == @chunks.size and given == old results.size
  }

  claim if fails WrongResultCount(failure) { is_first_miscount(failure, @chunks, old results) }
  claim never panics
  claim terminates

  if results.size != @chunks.size {
    fail WrongChunkCount { expected: @chunks.size, given: results.size }
  }

  var joined = List<R>()
  for at, chunk in @chunks {
    invariant joined.size == if at == 0 { 0 } else { @chunks[at - 1].end }

    // One result too many or too few would shift the rest onto the wrong items.
    expected = chunk.end - chunk.start
    if results[at].size != expected {
      fail WrongResultCount { chunk: at, expected, given: results[at].size }
    }

    joined.append(results[at].split_off(chunk.owned_start - chunk.start))
  }

  joined
}
