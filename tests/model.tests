// Compares the package with a slow, plain version that's written from the rules in README.md and
// NOTES.md, and that calls none of the package's code.
import random
import seams { Limits }

data Case {
  sizes: List<Int>,
  strengths: List<Int>,
  max_size: Int,
  overlap: Int,
  min_size: Int,
  min_overlap: Int? = none,
  break_strength: Int? = none,
  min_tail: Int = 0,
}

data PlainChunk {
  start: Int,
  owned_start: Int,
  end: Int,
  size: Int,
  is_oversized: Bool,
  section: Int = 0,
}

fn Case.size(self, start: Int, end: Int) -> Int { @sizes[start..end].sum() }

fn Case.plain_start(self, previous_start: Int, owned_start: Int) -> Int {
  var start = owned_start
  while start > 0 and @overlap > 0 {
    if @min_overlap is not none and start == previous_start { break }
    if @size(start - 1, owned_start) > @overlap { break }
    if @size(start - 1, owned_start + 1) > @max_size { break }
    start -= 1
  }

  start
}

fn Case.plain_end(self, start: Int, owned_start: Int) -> Int {
  if @size(start, @sizes.size) <= @max_size { return @sizes.size }

  var furthest = owned_start + 1, best: Int? = none
  for end in owned_start + 1..@sizes.size {
    if @size(start, end) > @max_size { continue }
    furthest = end
    if @size(start, end) < @min_size { continue }
    if best is some(other) and @strengths[other - 1] > @strengths[end - 1] { continue }
    best = end
  }

  best else furthest
}

// The list's beginning and end outrank every rating.
fn Case.rank(self, position: Int) -> (Bool, Int) {
  if position == 0 or position == @sizes.size {
    (true, 0)
  } else {
    (false, @strengths[position - 1])
  }
}

fn Case.chosen_start(self, longest: Int, owned_start: Int) -> Int {
  var starts: List<Int> = [longest]
  for start in longest + 1..=owned_start {
    if @min_overlap is some(least) and @size(start, owned_start) >= least { starts.push(start) }
  }

  starts.sort_by(start => (@rank(@plain_end(start, owned_start)), @rank(start), -start))
  starts[starts.size - 1]
}

fn Case.plain_section(self) -> List<PlainChunk> {
  var chunks = List<PlainChunk>(), start = 0, owned_start = 0
  while owned_start < @sizes.size {
    start = @chosen_start(@plain_start(start, owned_start), owned_start)
    end = @plain_end(start, owned_start)
    size = @size(start, end)
    chunks.push(PlainChunk { start, owned_start, end, size, is_oversized: size > @max_size })
    owned_start = end
  }

  chunks
}

// Takes the chunks of one section. They stay as they are if no start makes room for the last one.
fn Case.plain_fold(self, take chunks: List<PlainChunk>) -> List<PlainChunk> {
  if chunks.size < 2 { return chunks }
  (before, last) = (chunks[chunks.size - 2], chunks[chunks.size - 1])
  if @size(last.owned_start, last.end) >= @min_tail { return chunks }

  for start in before.start..=before.owned_start {
    size = @size(start, last.end)
    if size <= @max_size {
      return chunks[..chunks.size - 2] + [PlainChunk { ..before, start, end: last.end, size }]
    }
  }

  chunks
}

// Copies each section into a list of its own, cuts that, and moves its chunks back into place.
fn Case.plain_chunks(self) -> List<PlainChunk> {
  var chunks = List<PlainChunk>(), start = 0, section = 0
  for end in 1..=@sizes.size {
    if end == @sizes.size or (@break_strength is some(least) and @strengths[end - 1] >= least) {
      alone = Case { ..self, sizes: @sizes[start..end], strengths: @strengths[start..end - 1] }
      for chunk in alone.plain_fold(alone.plain_section()) {
        chunks.push(PlainChunk {
          ..chunk,
          start: start + chunk.start,
          owned_start: start + chunk.owned_start,
          end: start + chunk.end,
          section,
        })
      }

      (start, section) = (end, section + 1)
    }
  }

  chunks
}

fn Case.real_chunks(self) -> List<PlainChunk> {
  var limits = Limits(@max_size, @overlap, @min_size).with_min_tail(@min_tail)
  if @min_overlap is some(least) { limits = limits.with_min_overlap(least) }
  if @break_strength is some(strength) { limits = limits.with_break_strength(strength) }
  plan = seams.split_measured(@sizes, @strengths, limits)
  plan.chunks.map(chunk => PlainChunk {
    start: chunk.start,
    owned_start: chunk.owned_start,
    end: chunk.end,
    size: chunk.size,
    is_oversized: chunk.is_oversized,
    section: chunk.section,
  })
}

fn Case.compare(self) { expect @real_chunks() == @plain_chunks() }

test "every small case is cut as the plain version cuts it" {
  break_strength: Int? = each(none, 1, 2)
  for sizes in 0..256 {
    for strengths in 0..27 {
      for overlap in 0..2 {
        for min_size in 0..=2 {
          case = Case {
            sizes: digits(sizes, base: 4, count: 4),
            strengths: digits(strengths, base: 3, count: 3),
            max_size: 2,
            overlap,
            min_size,
            break_strength,
          }

          case.compare()
          for min_overlap in 0..=overlap { Case { ..case, min_overlap }.compare() }
        }
      }
    }
  }
}

// Only a section of three chunks or more can fold, so these lists are longer than those above.
test "every small case is folded as the plain version folds it" {
  break_strength: Int? = each(none, 1)
  min_overlap: Int? = each(none, 1)
  for sizes in 0..243 {
    for strengths in 0..16 {
      for overlap in 1..3 {
        for min_tail in 1..=3 {
          Case {
            sizes: digits(sizes, base: 3, count: 5),
            strengths: digits(strengths, base: 2, count: 4),
            max_size: 3,
            overlap,
            min_size: 2,
            min_overlap,
            break_strength,
            min_tail,
          }.compare()
        }
      }
    }
  }
}

fn digits(number: Int, base: Int, count: Size) -> List<Int> {
  List.filled_by(count, place => number / base.pow(place) % base)
}

test "longer lists are cut as the plain version cuts them" (seed: u64) {
  var rng = random.new(seed)
  item_count = rng.below(120)
  size_count = 1 + rng.below(12)
  strength_count = 1 + rng.below(20)
  max_size = 1 + rng.below(40)
  case = Case {
    sizes: List.filled_by(item_count, _ => Int(rng.below(size_count))),
    strengths: List.filled_by(max(item_count - 1, 0), _ => rng.below(strength_count) - 3),
    max_size,
    overlap: rng.below(max_size),
    min_size: rng.below(max_size + 1),
  }

  min_overlap = rng.below(case.overlap + 1)
  break_strength = strength_count - 4 - rng.below(3)
  for min_tail in [0, 1 + rng.below(max_size)] {
    Case { ..case, min_tail }.compare()
    Case { ..case, min_tail, min_overlap }.compare()
    Case { ..case, min_tail, break_strength }.compare()
    Case { ..case, min_tail, min_overlap, break_strength }.compare()
  }
}
