// Cuts a long list into size-limited, optionally overlapping chunks, at the strongest boundaries
// that it can.

pub module

must not panic
must terminate

part limits, plan, rules, search, sections, starts, survey, tails, proofs/cuts, proofs/folds

pub data NegativeSize { item: Size, size: Int }
pub data WrongStrengthCount { expected: Size, given: Size }

NegativeSize is Shown {
  fn text(self) -> Text { "item {@item} has a negative size, {@size}" }
}

WrongStrengthCount is Shown {
  fn text(self) -> Text {
    "expected a strength for each boundary, {@expected} in all, but got {@given}"
  }
}

// Cuts `items` into chunks. `rate` is given the items on either side of a boundary, and returns a
// higher number for a better place to cut. `size_of` is called once for each item, and `rate` once
// for each boundary.
pub fn split<T>(items: [T], limits: Limits, size_of: fn(T) -> Int, rate: fn(T, T) -> Int) -> Plan
    fails NegativeSize {
  claim fails == items.any(item => size_of(item) < 0)
  claim if fails NegativeSize { item, size } {
    is_first_negative(items.map(each => size_of(each)), item, size)
  }

  claim if succeeds {
    follows_rules(
      result,
      items.map(item => size_of(item)),
      range_list(0, max(items.size - 1, 0)).map(at => rate(items[at], items[at + 1])),
      limits,
    )
  }

  sizes = items.map(item => size_of(item))
  strengths = List.filled_by(max(items.size - 1, 0), at => rate(items[at], items[at + 1]))
  make_plan(sizes, strengths, limits)
}

// Cuts a list whose items and boundaries have already been measured. strengths[i] rates the
// boundary between items i and i + 1, and a higher number is a better place to cut.
pub fn split_measured(sizes: [Int], strengths: [Int], limits: Limits) -> Plan
    fails NegativeSize | WrongStrengthCount {
  claim fails == (strengths.size != max(sizes.size - 1, 0) or sizes.any(size => size < 0))
  claim (fails WrongStrengthCount) == (strengths.size != max(sizes.size - 1, 0))
  claim if fails WrongStrengthCount { expected, given } {
    expected == max(sizes.size - 1, 0) and given == strengths.size
  }

  claim if fails NegativeSize { item, size } { is_first_negative(sizes, item, size) }
  claim if succeeds { follows_rules(result, sizes, strengths, limits) }
  claim never panics
  claim terminates

  boundary_count = max(sizes.size - 1, 0)
  if strengths.size != boundary_count {
    fail WrongStrengthCount { expected: boundary_count, given: strengths.size }
  }

  make_plan(sizes, strengths, limits)
}

fn make_plan(sizes: [Int], strengths: [Int], limits: Limits) -> Plan fails NegativeSize {
  proved require strengths.size == max(sizes.size - 1, 0)
  claim fails == sizes.any(size => size < 0)
  claim if fails NegativeSize { item, size } { is_first_negative(sizes, item, size) }
  claim if succeeds { follows_rules(result, sizes, strengths, limits) }

  if sizes.find_where(size => size < 0) is some(item) {
    fail NegativeSize { item, size: sizes[item] }
  }

  var search = Search(sizes, strengths, limits)
  var section = Section(0, 0, strengths, limits)
  var chunks = List<Chunk>(), previous_start: Size = 0, done: Size = 0
  while done < sizes.size {
    invariant chunks.is_empty() or chunks[chunks.size - 1].start == previous_start
    invariant every item in 0..sizes.size {
      owner_count(chunks, item) == if item < done { 1 } else { 0 }
    }

    // A cut stays the best from its start as the boundaries before it are used up.
    invariant search.is_ready_for(done)

    invariant section.end == section_end(strengths, limits, max(done - 1, 0))
    invariant section.number == section_number(strengths, limits, max(done - 1, 0))
    invariant every position in previous_start + 1..done {
      not is_break(strengths, limits, position)
    }

    invariant every at in 0..chunks.size {
      chunk_follows_rules(chunks, at, sizes, strengths, limits)
    }

    // Only a section's last chunk can have taken a tail.
    invariant chunks.is_empty()
      or done == section.end
      or is_as_cut(
        chunks[chunks.size - 1],
        sizes,
        strengths,
        limits,
        earliest_start(chunks, chunks.size - 1, strengths, limits),
      )
    decreases sizes.size - done

    if done == section.end {
      section = Section(section.number + 1, done, strengths, limits)
      previous_start = done  // As at the start of the list, there's nothing to repeat.
    }

    var chunk = search.next_chunk(section, previous_start, done)
    if chunks.last() is some(before) and search.survey.should_fold(section, before, chunk, limits) {
      spec earliest = earliest_start(chunks, chunks.size - 1, strengths, limits)
      spec tail = chunk
      chunk = search.survey.fold(before, chunk, limits)
      proof search.survey.fold_keeps_rules(chunk, before, tail, earliest, limits)
      _ = chunks.pop()
    }

    chunks.push(chunk)
    (previous_start, done) = (chunk.start, chunk.end)
  }

  Plan { chunks, item_count: sizes.size }
}
