// Cuts a long list into size-limited, optionally overlapping chunks, at the strongest boundaries
// that it can.

pub module

part limits, plan, survey

pub data NegativeSize { item: Size, size: Int }
pub data WrongStrengthCount { expected: Size, given: Size }

NegativeSize is Shown {
  fn text(self) -> Text { "item {@item} has a negative size, {@size}" }
}

WrongStrengthCount is Shown {
  fn text(self) -> Text {
    "expected a strength for each boundary, {@expected} in all, but got {@given}"
  }
}

// Cuts a list whose items and boundaries have already been measured. strengths[i] rates the
// boundary between items i and i + 1, and a higher number is a better place to cut.
pub fn split_measured(sizes: [Int], strengths: [Int], limits: Limits) -> Plan
    fails NegativeSize | WrongStrengthCount {
  boundary_count = max(sizes.size - 1, 0)
  if strengths.size != boundary_count {
    fail WrongStrengthCount { expected: boundary_count, given: strengths.size }
  }

  if sizes.find_where(size => size < 0) is some(item) {
    fail NegativeSize { item, size: sizes[item] }
  }

  survey = Survey(sizes, strengths)
  var chunks = List<Chunk>(), previous_start: Size = 0, done: Size = 0
  while done < sizes.size {
    chunk = survey.next_chunk(previous_start, done, limits)
    chunks.push(chunk)
    (previous_start, done) = (chunk.start, chunk.end)
  }

  Plan { chunks, item_count: sizes.size }
}
