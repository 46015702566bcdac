// Cuts a long list into size-limited, optionally overlapping chunks, at the strongest boundaries
// that it can.

pub module

part limits, plan, survey

pub data NegativeSize { item: Size, size: Int }
pub data WrongStrengthCount { expected: Size, given: Size }

NegativeSize is Shown {
  fn text(self) -> Text { "item {@item} has a negative size, {@size}" }
}

WrongStrengthCount is Shown {
  fn text(self) -> Text {
    "expected a strength for each boundary, {@expected} in all, but got {@given}"
  }
}

// Cuts `items` into chunks. `rate` is given the items on either side of a boundary, and returns a
// higher number for a better place to cut. `size_of` is called once for each item, and `rate` once
// for each boundary.
pub fn split<T>(items: [T], limits: Limits, size_of: fn(T) -> Int, rate: fn(T, T) -> Int) -> Plan
    fails NegativeSize {
  sizes = items.map(item => size_of(item))
  strengths = List.filled_by(max(items.size - 1, 0), at => rate(items[at], items[at + 1]))
  make_plan(sizes, strengths, limits)
}

// Cuts a list whose items and boundaries have already been measured. strengths[i] rates the
// boundary between items i and i + 1, and a higher number is a better place to cut.
pub fn split_measured(sizes: [Int], strengths: [Int], limits: Limits) -> Plan
    fails NegativeSize | WrongStrengthCount {
  boundary_count = max(sizes.size - 1, 0)
  if strengths.size != boundary_count {
    fail WrongStrengthCount { expected: boundary_count, given: strengths.size }
  }

  make_plan(sizes, strengths, limits)
}

fn make_plan(sizes: [Int], strengths: [Int], limits: Limits) -> Plan fails NegativeSize {
  if sizes.find_where(size => size < 0) is some(item) {
    fail NegativeSize { item, size: sizes[item] }
  }

  survey = Survey(sizes, strengths)
  var chunks = List<Chunk>(), previous_start: Size = 0, done: Size = 0
  while done < sizes.size {
    chunk = survey.next_chunk(previous_start, done, limits)
    chunks.push(chunk)
    (previous_start, done) = (chunk.start, chunk.end)
  }

  Plan { chunks, item_count: sizes.size }
}
