// Cuts a list into a plan, one section at a time.

part of seams

fn make_plan(sizes: [Int], strengths: [Int], limits: Limits) -> Plan {
  proved require strengths.size == max(sizes.size - 1, 0) and every size in sizes { size >= 0 }
  claim follows_rules(result, sizes, strengths, limits)

  var search = Search(sizes, strengths, limits)
  var chunks = List<Chunk>(), number: Size = 0, done: Size = 0
  while done < sizes.size {
    // The sections before `done` are finished, and no later one changes their chunks.
    invariant search.is_ready_for(done) and search.is_cut_up_to(chunks, done)
    invariant done == sizes.size or begins_section(strengths, limits, done, number)
    decreases sizes.size - done

    section = Section(number, done, strengths, limits)
    search.cut_section(section, edit chunks)
    proof if section.end < sizes.size { section.is_followed_by_next(strengths, limits) }
    (number, done) = (number + 1, section.end)
  }

  Plan { chunks, item_count: sizes.size }
}

// Adds the section's chunks to those of the sections before it. It's inline, as are the searches
// that it calls, because with tiny sections or chunks the calls would be much of the work.
inline fn Search.cut_section(edit self, section: Section, edit chunks: List<Chunk>) {
  proved require section.matches(@survey.strengths, @limits) and section.end <= @survey.sizes.size
  proved require @is_ready_for(section.start) and @is_cut_up_to(chunks, section.start)
  claim @is_ready_for(section.end) and @is_cut_up_to(chunks, section.end)

  // Each chunk is held back until the next one has been cut, since it may take that one as a tail.
  var chunk = @next_chunk(section, earliest: section.start, owned_start: section.start)
  while chunk.end < section.end {
    invariant section.start <= chunk.start and chunk.end <= section.end
    invariant @is_ready_for(chunk.end) and @is_cut_up_to(chunks, chunk.owned_start)
    invariant @can_follow(chunks, chunk)
    decreases section.end - chunk.end

    next = @next_chunk(section, earliest: chunk.start, owned_start: chunk.end)
    if @survey.should_fold(section, chunk, next, @limits) {
      spec before = chunk
      chunk = @survey.fold(chunk, next, @limits)
      proof @survey.fold_keeps_rules(chunk, before, next, @earliest_after(chunks, before), @limits)
    } else {
      proof @push_keeps_rules(chunks, chunk)
      chunks.push(chunk)
      chunk = next
    }
  }

  chunks.push(chunk)
}
