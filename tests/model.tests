// Compares the package with a slow, plain version that's written from SPEC.md and NOTES.md, and
// that calls none of the package's code.
import random
import seams { Limits }

data Case {
  sizes: List<Int>,
  strengths: List<Int>,
  max_size: Int,
  overlap: Int,
  min_size: Int,
  break_strength: Int? = none,
}

data PlainChunk {
  start: Int,
  owned_start: Int,
  end: Int,
  size: Int,
  is_oversized: Bool,
  section: Int = 0,
}

fn Case.size(self, start: Int, end: Int) -> Int { @sizes[start..end].sum() }

fn Case.plain_start(self, owned_start: Int) -> Int {
  var start = owned_start
  while start > 0 and @overlap > 0 {
    if @size(start - 1, owned_start) > @overlap { break }
    if @size(start - 1, owned_start + 1) > @max_size { break }
    start -= 1
  }

  start
}

fn Case.plain_end(self, start: Int, owned_start: Int) -> Int {
  if @size(start, @sizes.size) <= @max_size { return @sizes.size }

  var furthest = owned_start + 1, best: Int? = none
  for end in owned_start + 1..@sizes.size {
    if @size(start, end) > @max_size { continue }
    furthest = end
    if @size(start, end) < @min_size { continue }
    if best is some(other) and @strengths[other - 1] > @strengths[end - 1] { continue }
    best = end
  }

  best else furthest
}

fn Case.plain_section(self) -> List<PlainChunk> {
  var chunks = List<PlainChunk>(), owned_start = 0
  while owned_start < @sizes.size {
    start = @plain_start(owned_start)
    end = @plain_end(start, owned_start)
    size = @size(start, end)
    chunks.push(PlainChunk { start, owned_start, end, size, is_oversized: size > @max_size })
    owned_start = end
  }

  chunks
}

// Copies each section into a list of its own, cuts that, and moves its chunks back into place.
fn Case.plain_chunks(self) -> List<PlainChunk> {
  var chunks = List<PlainChunk>(), start = 0, section = 0
  for end in 1..=@sizes.size {
    if end == @sizes.size or (@break_strength is some(least) and @strengths[end - 1] >= least) {
      alone = Case { ..self, sizes: @sizes[start..end], strengths: @strengths[start..end - 1] }
      for chunk in alone.plain_section() {
        chunks.push(PlainChunk {
          ..chunk,
          start: start + chunk.start,
          owned_start: start + chunk.owned_start,
          end: start + chunk.end,
          section,
        })
      }

      (start, section) = (end, section + 1)
    }
  }

  chunks
}

fn Case.real_chunks(self) -> List<PlainChunk> {
  var limits = Limits(@max_size, @overlap, @min_size)
  if @break_strength is some(strength) { limits = limits.with_break_strength(strength) }
  plan = seams.split_measured(@sizes, @strengths, limits)
  plan.chunks.map(chunk => PlainChunk {
    start: chunk.start,
    owned_start: chunk.owned_start,
    end: chunk.end,
    size: chunk.size,
    is_oversized: chunk.is_oversized,
    section: chunk.section,
  })
}

test "every small case is cut as the plain version cuts it" {
  break_strength: Int? = each(none, 1, 2)
  for sizes in 0..256 {
    for strengths in 0..27 {
      for overlap in 0..2 {
        for min_size in 0..=2 {
          case = Case {
            sizes: digits(sizes, base: 4, count: 4),
            strengths: digits(strengths, base: 3, count: 3),
            max_size: 2,
            overlap,
            min_size,
            break_strength,
          }

          expect case.real_chunks() == case.plain_chunks()
        }
      }
    }
  }
}

fn digits(number: Int, base: Int, count: Size) -> List<Int> {
  List.filled_by(count, place => number / base.pow(place) % base)
}

test "longer lists are cut as the plain version cuts them" (seed: u64) {
  var rng = random.new(seed)
  item_count = rng.below(120)
  size_count = 1 + rng.below(12)
  strength_count = 1 + rng.below(20)
  max_size = 1 + rng.below(40)
  case = Case {
    sizes: List.filled_by(item_count, _ => Int(rng.below(size_count))),
    strengths: List.filled_by(max(item_count - 1, 0), _ => rng.below(strength_count) - 3),
    max_size,
    overlap: rng.below(max_size),
    min_size: rng.below(max_size + 1),
  }

  expect case.real_chunks() == case.plain_chunks()

  with_breaks = Case { ..case, break_strength: strength_count - 4 - rng.below(3) }
  expect with_breaks.real_chunks() == with_breaks.plain_chunks()
}
