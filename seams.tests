import ./tests/helpers { plan_of, spans }

fn ends(sizes: [Int], strengths: [Int], limits: Limits) -> List<Int> {
  plan_of(sizes, strengths, limits).chunks.map(chunk => Int(chunk.end))
}

test "an empty list has no chunks" { expect ends([], [], Limits(5)) == [] }

test "a list that fits isn't cut, however strong its boundaries are" {
  expect ends([2, 2, 1], [9, 9], Limits(5)) == [3]
}

test "the cut is at the strongest boundary in the range, including both of its ends" {
  limits = Limits(4, min_size: 2)
  expect ends([1; 6], [0, 5, 1, 1, 0], limits) == [2, 6]
  expect ends([1; 6], [0, 1, 5, 1, 0], limits) == [3, 6]
  expect ends([1; 6], [0, 1, 1, 5, 0], limits) == [4, 6]
}

test "a stronger boundary outside the range is ignored" {
  expect ends([1; 6], [9, 1, 2, 1, 9], Limits(4, min_size: 2)) == [3, 6]
}

test "the last of equally strong boundaries wins" {
  expect ends([1; 6], [-3, -3, -3, -7, 0], Limits(4, min_size: 1)) == [3, 6]
}

test "with no boundary in the range, a chunk takes all that fits" {
  expect ends([1, 1, 9, 1], [9, 0, 0], Limits(10, min_size: 5)) == [2, 4]
}

test "an oversized item is alone and flagged, even among items of no size" {
  chunks = split_measured([0, 6, 0, 5, 7], [0; 4], Limits(5)).chunks
  expect chunks.map(chunk => (Int(chunk.end), chunk.size, chunk.is_oversized))
    == [(1, 0, false), (2, 6, true), (4, 5, false), (5, 7, true)]
}

test "a chunk repeats as many whole items as fit in the overlap, and they count toward its limit" {
  expect spans([2; 7], [0; 6], Limits(8, overlap: 5)) == [(0, 0, 4), (2, 4, 6), (4, 6, 7)]
  expect spans([2; 5], [0; 4], Limits(8, overlap: 1)) == [(0, 0, 4), (4, 4, 5)]
}

test "repeated items count toward min_size, but a chunk always owns an item" {
  expect spans([1; 7], [0, 0, 0, 9, 5, 1], Limits(4, overlap: 2, min_size: 3))
    == [(0, 0, 4), (2, 4, 5), (3, 5, 7)]
  expect spans([1; 4], [9, 5, 1], Limits(3, overlap: 2, min_size: 0))
    == [(0, 0, 1), (0, 1, 2), (0, 2, 3), (1, 3, 4)]
}

test "the context shrinks to make room for a large item" {
  expect spans([1, 1, 1, 4], [0; 3], Limits(5, overlap: 3)) == [(0, 0, 3), (2, 3, 4)]
}

test "the context doesn't shrink to bring a stronger boundary into range" {
  strengths = [0, 0, 9, 0, 0, 9]
  expect spans([1; 7], strengths, Limits(3)) == [(0, 0, 3), (3, 3, 6), (6, 6, 7)]
  expect spans([1; 7], strengths, Limits(3, overlap: 1)) == [(0, 0, 3), (2, 3, 5), (4, 5, 7)]
}

test "an oversized item has no context, and is never repeated" {
  expect spans([1, 0, 9, 1], [0; 3], Limits(5, overlap: 4)) == [(0, 0, 2), (2, 2, 3), (3, 3, 4)]
}

test "with no overlap, not even an item of no size is repeated" {
  expect spans([2, 0, 2], [0, 0], Limits(2)) == [(0, 0, 2), (2, 2, 3)]
  expect spans([2, 0, 2], [0, 0], Limits(2, overlap: 1)) == [(0, 0, 2), (1, 2, 3)]
}

test "the overlap limits the context's size, and not how many items of no size it has" {
  expect spans([0, 0, 0, 0, 3], [4, 3, 2, 1], Limits(2, overlap: 1, min_size: 0))
    == [(0, 0, 1), (0, 1, 2), (0, 2, 3), (0, 3, 4), (4, 4, 5)]
}

test "sizes may add up to more than an Int holds" {
  most = Int.max_value()
  expect ends([most, most, 1, most - 1], [most, Int.min_value(), 0], Limits(most)) == [1, 2, 4]
}

test "a negative size is refused" {
  expect split_measured([1, -2, -3], [0, 0], Limits(5)) fails NegativeSize { item: 1, size: -2 }
  expect "{NegativeSize { item: 1, size: -2 }}" == "item 1 has a negative size, -2"
}

test "there has to be one strength for each boundary" {
  expect split_measured([1, 1], [0, 0], Limits(5)) fails WrongStrengthCount {
    expected: 1,
    given: 2,
  }

  expect split_measured([1, 1], [], Limits(5)) fails WrongStrengthCount { expected: 1, given: 0 }
  expect split_measured([], [0], Limits(5)) fails WrongStrengthCount { expected: 0, given: 1 }
  expect "{WrongStrengthCount { expected: 1, given: 2 }}"
    == "expected a strength for each boundary, 1 in all, but got 2"
}

test "a wrong number of strengths is reported before a negative size" {
  expect split_measured([-1, 1], [], Limits(5)) fails WrongStrengthCount { expected: 1, given: 0 }
}

fn rate_words(before: Str, _after: Str) -> Int {
  if before.ends_with(".") { 2 } else if before.ends_with(",") { 1 } else { 0 }
}

test "a full stop outranks a later comma, and a comma outranks a space" {
  words = "It rained all day. We read, we slept and then, at last, the sun came out.".words().list()
  plan = split(words, Limits(7, overlap: 1, min_size: 3), _ => 1, rate_words)
  expect plan.chunks.map(chunk => (chunk.repeated(words).join(" "), chunk.owned(words).join(" ")))
    == [
      ("", "It rained all day."),
      ("day.", "We read, we slept and then,"),
      ("then,", "at last, the sun came out."),
    ]

  expect plan.chunks[2].items(words).join(" ") == "then, at last, the sun came out."
}

data Segment { starts_at: Int, ends_at: Int }

test "a rating sees the items on both sides, in order" {
  segments = [(0, 4), (5, 9), (20, 24), (25, 29), (30, 34)].map(((starts_at, ends_at)) => Segment {
    starts_at,
    ends_at,
  })

  plan = split(
    segments,
    Limits(16),
    segment => segment.ends_at - segment.starts_at,
    (before, after) => after.starts_at - before.ends_at,
  )
  expect plan.chunks.map(chunk => Int(chunk.end)) == [2, 5]
}

test "a rating may be any Int" {
  (least, most) = (Int.min_value(), Int.max_value())
  ratings = [most, most - 1, least + 1, least, 0]
  plan = split(ratings, Limits(2, min_size: 1), _ => 1, (before, _) => before)
  expect plan.chunks.map(chunk => Int(chunk.end)) == [1, 2, 3, 5]
}

test "each item is measured once, and each boundary is rated once" {
  var measured = List<Int>(), rated = List<(Int, Int)>()
  _ = split(
    [1, 2, 3],
    Limits(2, overlap: 1),
    item => {
      measured.push(item)
      1
    },
    (before, after) => {
      rated.push((before, after))
      0
    },
  )

  expect measured == [1, 2, 3] and rated == [(1, 2), (2, 3)]
}

expect split(List<Int>(), Limits(5), item => item, (_, _) => 0).chunks.is_empty()
expect split([3, -1], Limits(5), item => item, (_, _) => 0) fails NegativeSize { item: 1, size: -1 }
