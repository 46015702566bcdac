import seams { Limits }
import ./helpers { plan_of, sections, spans }

test "the context shortens to begin at a stronger boundary" {
  strengths = [0, 0, 0, 2, 0, 2, 0, 0]
  limits = Limits(6, overlap: 3, min_size: 4)
  expect spans([1; 9], strengths, limits.with_min_overlap(1)) == [(0, 0, 6), (4, 6, 9)]
  for full in [limits, limits.with_min_overlap(3)] {
    expect spans([1; 9], strengths, full) == [(0, 0, 6), (3, 6, 9)]
  }
}

test "with a min_overlap of 0, a chunk may repeat nothing to reach a stronger cut" {
  strengths = [0, 0, 9, 0, 0, 9]
  limits = Limits(3, overlap: 1)
  expect spans([1; 7], strengths, limits.with_min_overlap(0)) == [(0, 0, 3), (3, 3, 6), (6, 6, 7)]
  for full in [limits, limits.with_min_overlap(1)] {
    expect spans([1; 7], strengths, full) == [(0, 0, 3), (2, 3, 5), (4, 5, 7)]
  }
}

test "a stronger cut outranks a stronger start" {
  strengths = [0, 0, 2, 0, 0, 2, 0, 0, 0, 0, 1, 0, 0]
  limits = Limits(6, overlap: 3, min_size: 4).with_min_overlap(1)
  expect spans([1; 14], strengths, limits) == [(0, 0, 6), (5, 6, 11), (8, 11, 14)]
}

test "the earliest of equal starts wins, and the list's end outranks any rating" {
  strengths = [each(0, Int.min_value(), Int.max_value()); 11]
  limits = Limits(5, overlap: 2)
  expect spans([1; 12], strengths, limits.with_min_overlap(1)) == [(0, 0, 5), (3, 5, 8), (7, 8, 12)]
  expect spans([1; 12], strengths, limits) == [(0, 0, 5), (3, 5, 8), (6, 8, 11), (9, 11, 12)]
}

test "the beginning of the list, or of a section, outranks any rating" {
  most = Int.max_value()
  limits = Limits(4, overlap: 2, min_size: 0).with_min_overlap(0)
  expect spans([1, 1, 4], [most, 0], limits) == [(0, 0, 1), (0, 1, 2), (2, 2, 3)]
  expect spans([1, 1, 1, 4], [most, most - 1, 0], limits.with_break_strength(most))
    == [(0, 0, 1), (1, 1, 2), (1, 2, 3), (3, 3, 4)]
}

test "the longest context is allowed even under min_overlap, and an oversized item has none" {
  sizes = [1, 1, 1, 4, 9, 1]
  limits = Limits(5, overlap: 3).with_min_overlap(2)
  expect spans(sizes, [0; 5], limits) == [(0, 0, 3), (2, 3, 4), (4, 4, 5), (5, 5, 6)]
  expect plan_of(sizes, [0; 5], limits).chunks.map(chunk => chunk.is_oversized)
    == [false, false, true, false]
}

test "even with a min_overlap, there's no context after an item that's larger than the overlap" {
  expect spans([3; 6], [0; 5], Limits(10, overlap: 2).with_min_overlap(2)) == [(0, 0, 3), (3, 3, 6)]
}

test "under falling ratings, each chunk owns one item until some start lets it take the rest" {
  limits = Limits(4, overlap: 2, min_size: 0).with_min_overlap(0)
  expect spans([1; 7], [6, 5, 4, 3, 2, 1], limits) == [(0, 0, 1), (0, 1, 2), (0, 2, 3), (3, 3, 7)]
}

test "a context doesn't reach back past the start of a chunk that shortened its own" {
  limits = Limits(5, overlap: 4, min_size: 0).with_min_overlap(0)
  expect spans([5, 1, 1, 1, 9], [0, 5, 2, 1], limits)
    == [(0, 0, 1), (1, 1, 2), (2, 2, 3), (2, 3, 4), (4, 4, 5)]
}

test "a min_overlap that equals the overlap still lets a context drop items of no size" {
  (sizes, strengths) = ([2, 0, 1, 2], [0, 1, 2])
  limits = Limits(3, overlap: 1)
  expect spans(sizes, strengths, limits) == [(0, 0, 3), (1, 3, 4)]
  expect spans(sizes, strengths, limits.with_min_overlap(1)) == [(0, 0, 3), (2, 3, 4)]
}

test "a stronger start wins even if it leaves the chunk under min_size" {
  (sizes, strengths) = ([3, 2, 2, 5], [0, 1, 0])
  limits = Limits(5, overlap: 2, min_size: 4)
  expect spans(sizes, strengths, limits) == [(0, 0, 2), (1, 2, 3), (3, 3, 4)]
  expect spans(sizes, strengths, limits.with_min_overlap(0)) == [(0, 0, 2), (2, 2, 3), (3, 3, 4)]
}

test "min_overlap and break_strength work together" {
  strengths = [0, 1, 0, 2, 0, 0, 9, 0]
  limits = Limits(4, overlap: 2, min_size: 3).with_min_overlap(1).with_break_strength(9)
  expect spans([1; 9], strengths, limits) == [(0, 0, 4), (3, 4, 7), (7, 7, 9)]
  expect sections([1; 9], strengths, limits) == [0, 0, 1]
}
