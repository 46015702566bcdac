// Why cutting one section after another gives a plan that follows the rules. Nothing here is
// compiled.

part of seams

// Section `number` begins with the item at `start`.
spec fn begins_section(strengths: [Int], limits: Limits, start: Int, number: Int) -> Bool {
  (start == 0 or is_break(strengths, limits, start))
    and number == section_number(strengths, limits, start)
}

// The section's number, start and end are those that the breaks give it.
spec fn Section.matches(self, strengths: [Int], limits: Limits) -> Bool {
  begins_section(strengths, limits, @start, @number)
    and @end == section_end(strengths, limits, @start)
}

// The rules speak of the section that has an item, and for any of its items, that's this one.
proof fn Section.agrees_with_item(self, strengths: [Int], limits: Limits, item: Int) {
  require @matches(strengths, limits) and @start <= item < @end
  claim section_number(strengths, limits, item) == @number
  claim section_end(strengths, limits, item) == @end
}

proof fn Section.is_followed_by_next(self, strengths: [Int], limits: Limits) {
  require @matches(strengths, limits) and @end <= strengths.size
  claim begins_section(strengths, limits, @end, @number + 1)
}

// The chunks own the items before `done`, once each and in order, and they follow the rules.
spec fn Search.is_cut_up_to(self, chunks: [Chunk], done: Int) -> Bool {
  are_in_order(chunks, done)
    and (every item in 0..@survey.sizes.size {
      owner_count(chunks, item) == if item < done { 1 } else { 0 }
    })
    and every at in 0..chunks.size {
      chunk_follows_rules(chunks, at, @survey.sizes, @survey.strengths, @limits)
    }
}

// How far back the context of `chunk` may reach, if it comes next after `chunks`.
spec fn Search.earliest_after(self, chunks: [Chunk], chunk: Chunk) -> Int {
  earliest_start(chunks + [chunk], chunks.size, @survey.strengths, @limits)
}

// `chunk` would follow the rules if it came next after `chunks`.
spec fn Search.can_follow(self, chunks: [Chunk], chunk: Chunk) -> Bool {
  chunk.start >= @earliest_after(chunks, chunk)
    and chunk_follows_rules(
      chunks + [chunk],
      chunks.size,
      @survey.sizes,
      @survey.strengths,
      @limits,
    )
}

proof fn Search.push_keeps_rules(self, chunks: [Chunk], chunk: Chunk) {
  require @is_cut_up_to(chunks, chunk.owned_start) and @can_follow(chunks, chunk)
  claim @is_cut_up_to(chunks + [chunk], chunk.end)
}
