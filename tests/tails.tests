import seams { Limits }
import ./helpers { plan_of, reassembled_owners, sections, spans }

test "a tiny last chunk is folded into the one before it, and the plan reassembles" {
  limits = Limits(6, overlap: 2).with_min_tail(2)
  expect spans([1; 11], [0; 10], limits) == [(0, 0, 6), (5, 6, 11)]
  expect reassembled_owners([1; 11], [0; 10], limits) == [0, 0, 0, 0, 0, 0, 1, 1, 1, 1, 1]
}

test "a last chunk that owns at least min_tail stays" {
  limits = Limits(6, overlap: 2)
  for low in [limits, limits.with_min_tail(0), limits.with_min_tail(1)] {
    expect spans([1; 11], [0; 10], low) == [(0, 0, 6), (4, 6, 10), (8, 10, 11)]
  }

  expect spans([1; 12], [0; 11], limits.with_min_tail(2)) == [(0, 0, 6), (4, 6, 10), (8, 10, 12)]
}

test "a chunk may give up all of its context to take a tail" {
  expect spans([1; 12], [0; 11], Limits(6, overlap: 2).with_min_tail(3)) == [(0, 0, 6), (6, 6, 12)]
}

test "a chunk that takes a tail keeps a repeated item of no size" {
  sizes = [4, 1, 0, 1, 2, 2, 1]
  limits = Limits(6, overlap: 2)
  expect spans(sizes, [0; 6], limits) == [(0, 0, 4), (1, 4, 6), (5, 6, 7)]
  expect spans(sizes, [0; 6], limits.with_min_tail(2)) == [(0, 0, 4), (2, 4, 7)]
  expect plan_of(sizes, [0; 6], limits.with_min_tail(2)).chunks[1].size == 6
}

test "a tail is folded even across a strong boundary" {
  strengths = [0, 0, 0, 0, 0, 0, 0, 5, 0, 0]
  limits = Limits(6, overlap: 2)
  expect spans([1; 11], strengths, limits) == [(0, 0, 6), (4, 6, 8), (6, 8, 11)]
  expect spans([1; 11], strengths, limits.with_min_tail(4)) == [(0, 0, 6), (5, 6, 11)]
}

test "taking a tail may leave less context than min_overlap" {
  strengths = [0, 0, 0, 0, 0, 0, 0, 2, 0, 0, 0, 0, 0, 0]
  limits = Limits(8, overlap: 3).with_min_overlap(2)
  expect spans([1; 15], strengths, limits) == [(0, 0, 8), (5, 8, 13), (10, 13, 15)]
  expect spans([1; 15], strengths, limits.with_min_tail(3)) == [(0, 0, 8), (7, 8, 15)]
}

test "each section's tail is folded" {
  strengths = [0, 0, 0, 0, 0, 0, 0, 9, 0, 0, 0, 0, 0, 0, 0]
  limits = Limits(4, overlap: 1).with_break_strength(9).with_min_tail(2)
  expect spans([1; 16], strengths, limits) == [(0, 0, 4), (4, 4, 8), (8, 8, 12), (12, 12, 16)]
  expect sections([1; 16], strengths, limits) == [0, 0, 1, 1]
}

test "a section is folded only once, however little its new last chunk owns" {
  limits = Limits(5, overlap: 4)
  expect spans([1; 8], [0; 7], limits) == [(0, 0, 5), (1, 5, 6), (2, 6, 7), (3, 7, 8)]
  expect spans([1; 8], [0; 7], limits.with_min_tail(5)) == [(0, 0, 5), (1, 5, 6), (3, 6, 8)]
}

test "a tiny chunk stays if it isn't its section's last" {
  expect spans([1, 1, 1, 1, 1, 1, 1, 6], [0; 7], Limits(6, overlap: 2).with_min_tail(2))
    == [(0, 0, 6), (4, 6, 7), (7, 7, 8)]
}

test "an oversized item doesn't end a section, so the tiny chunk before it stays" {
  sizes = List.filled_by(23, at => if at == 11 { 9 } else { 1 })
  limits = Limits(6, overlap: 2).with_min_tail(2)
  expect spans(sizes, [0; 22], limits)
    == [(0, 0, 6), (4, 6, 10), (8, 10, 11), (11, 11, 12), (12, 12, 18), (17, 18, 23)]
  expect sections(sizes, [0; 22], limits) == [0; 6]
  expect plan_of(sizes, [0; 22], limits).chunks.map(chunk => chunk.is_oversized)
    == [false, false, false, true, false, false]
}

test "min_tail works together with min_overlap and break_strength" {
  strengths = [0, 0, 0, 1, 0, 2, 0, 0, 0, 0, 0, 9, 0, 0, 0, 0, 0, 0]
  limits = Limits(6, overlap: 3, min_size: 4).with_min_overlap(1).with_break_strength(9)
  expect spans([1; 19], strengths, limits)
    == [(0, 0, 6), (4, 6, 10), (7, 10, 12), (12, 12, 18), (15, 18, 19)]
  expect spans([1; 19], strengths, limits.with_min_tail(3))
    == [(0, 0, 6), (6, 6, 12), (12, 12, 18), (15, 18, 19)]
  expect sections([1; 19], strengths, limits.with_min_tail(3)) == [0, 0, 1, 1]
}

test "the list's first chunk is never dropped" {
  limits = Limits(5, overlap: 2).with_min_tail(5)
  expect spans([1], [], limits) == [(0, 0, 1)]
  expect spans([], [], limits) == []
}

test "a tiny section isn't folded across its break" {
  limits = Limits(6, overlap: 2).with_break_strength(9).with_min_tail(2)
  expect spans([1; 4], [0, 9, 9], limits) == [(0, 0, 2), (2, 2, 3), (3, 3, 4)]
}

test "a tail stays, and no context is given up, if there would still be no room" {
  limits = Limits(6, overlap: 2)
  expect spans([1; 7], [0; 6], limits.with_min_tail(2)) == [(0, 0, 6), (4, 6, 7)]
  expect spans([1; 13], [0; 12], limits.with_min_tail(4)) == [(0, 0, 6), (4, 6, 10), (8, 10, 13)]
}

test "an oversized item takes no tail, even one of no size" {
  expect spans([1, 9, 0], [0, 0], Limits(5, overlap: 2).with_min_tail(5))
    == [(0, 0, 1), (1, 1, 2), (2, 2, 3)]
}

test "a tail and the chunk before it may add up to more than an Int holds" {
  most = Int.max_value()
  limits = Limits(most, overlap: 1).with_min_tail(most)
  expect spans([most, 1], [0], limits) == [(0, 0, 1), (1, 1, 2)]
  expect spans([most - 1, 1, most - 1, 1], [0; 3], limits) == [(0, 0, 2), (2, 2, 4)]
}
