import seams { Limits, NegativeSize }
import ./helpers { plan_of, reassembled_owners, sections, spans }

test "each section is cut by itself, and the one plan reassembles them all" {
  strengths = [5, 0, 0, 0, 0, 7, 4]
  limits = Limits(4, overlap: 1, min_size: 3).with_break_strength(5)
  expect spans([1; 8], strengths, limits) == [(0, 0, 1), (1, 1, 5), (4, 5, 6), (6, 6, 8)]
  expect sections([1; 8], strengths, limits) == [0, 1, 1, 2]
  expect reassembled_owners([1; 8], strengths, limits) == [0, 1, 1, 1, 1, 2, 3, 3]
}

test "a break is cut even if the whole list fits, and not even an item of no size crosses it" {
  limits = Limits(9, overlap: 5).with_break_strength(1)
  expect spans([1, 0, 0, 1], [0, 1, 0], limits) == [(0, 0, 2), (2, 2, 4)]
}

test "with no breaks, every chunk is in section 0" {
  most = Int.max_value()
  expect sections([1; 3], [most, most], Limits(1)) == [0, 0, 0]
  expect sections([1; 3], [4, 4], Limits(1).with_break_strength(5)) == [0, 0, 0]
}

test "the break strength may be any Int" {
  (least, most) = (Int.min_value(), Int.max_value())
  expect sections([1; 3], [least, most], Limits(9).with_break_strength(least)) == [0, 1, 2]
  expect spans([1; 3], [most - 1, most], Limits(9).with_break_strength(most))
    == [(0, 0, 2), (2, 2, 3)]
  expect spans([], [], Limits(9).with_break_strength(least)) == []
}

test "an oversized item is flagged beside a break, and makes no section by itself" {
  chunks = plan_of([1, 9, 9, 1], [0, 1, 0], Limits(5, overlap: 2).with_break_strength(1)).chunks
  expect chunks.map(chunk => (Int(chunk.section), chunk.size, chunk.is_oversized))
    == [(0, 1, false), (0, 9, true), (1, 9, true), (1, 1, false)]
}

test "a failure's position counts from the start of the whole list" {
  limits = Limits(5).with_break_strength(1)
  expect seams.split_measured([1, 1, 1, -2], [0, 1, 0], limits) fails NegativeSize {
    item: 3,
    size: -2,
  }

  expect seams.split([1, 1, -2], limits, size => size, (_, _) => 1) fails NegativeSize {
    item: 2,
    size: -2,
  }
}
