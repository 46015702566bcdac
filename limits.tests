test "min_size is halfway from the overlap to max_size, unless it's given" {
  expect Limits(100).min_size == 50
  expect Limits(100, overlap: 20).min_size == 60
  expect Limits(100, overlap: 99).min_size == 100
  expect Limits(1).min_size == 1
  expect Limits(100, min_size: each(0, 100)) succeeds
  expect Limits(100, overlap: 20, min_size: 7) == Limits { max_size: 100, overlap: 20, min_size: 7 }
}

test "the largest limits don't overflow" {
  most = Int.max_value()
  expect Limits(most, overlap: most - 1).min_size == most
}

expect Limits(0) fails :max_size(0)
expect Limits(10, overlap: -1) fails :overlap(-1)
expect Limits(10, overlap: 10) fails :overlap(10)
expect Limits(10, min_size: -1) fails :min_size(-1)
expect Limits(10, min_size: 11) fails :min_size(11)

test "of several wrong limits, the first is named" {
  expect Limits(-1, overlap: -2, min_size: -3) fails :max_size(-1)
  expect Limits(10, overlap: -2, min_size: -3) fails :overlap(-2)
}

expect "{LimitsError.max_size(0)}" == "max_size is 0, but has to be at least 1"

expect "{LimitsError.overlap(10)}"
  == "overlap is 10, but has to be at least 0 and less than max_size"

expect "{LimitsError.min_size(11)}" == "min_size is 11, but has to be from 0 to max_size"

fn limits_with(min_size: Int, min_overlap: Int) -> Limits {
  Limits(5, overlap: 2, min_size: min_size).with_min_overlap(min_overlap)
}

test "min_overlap is from 0 to the overlap, and is checked after the other limits" {
  given = each(3, -1)
  expect Limits(5, overlap: 2).with_min_overlap(given) fails WrongMinOverlap { given: named }
    and named == given
  expect limits_with(min_size: 6, min_overlap: given) fails LimitsError(:min_size(6))
  expect Limits(5, overlap: 2).with_min_overlap(each(0, 2)) succeeds
}

expect "{WrongMinOverlap { given: 3 }}" == "min_overlap is 3, but has to be from 0 to overlap"

test "min_tail is from 0 to max_size" {
  given = each(6, -1)
  expect Limits(5).with_min_tail(given) fails WrongMinTail { given: named } and named == given
  expect Limits(5).with_min_tail(5).min_tail == 5
  expect Limits(5).with_min_tail(0) == Limits(5)
}

expect "{WrongMinTail { given: 6 }}" == "min_tail is 6, but has to be from 0 to max_size"

test "the settings can be given in any order" {
  min_tail = each(0, 3)
  limits = Limits(5, overlap: 2)
  expected = Limits { ..limits, min_overlap: 1, break_strength: 7, min_tail }
  expect limits.with_min_overlap(1).with_break_strength(7).with_min_tail(min_tail) == expected
  expect limits.with_min_overlap(1).with_min_tail(min_tail).with_break_strength(7) == expected
  expect limits.with_break_strength(7).with_min_overlap(1).with_min_tail(min_tail) == expected
  expect limits.with_break_strength(7).with_min_tail(min_tail).with_min_overlap(1) == expected
  expect limits.with_min_tail(min_tail).with_min_overlap(1).with_break_strength(7) == expected
  expect limits.with_min_tail(min_tail).with_break_strength(7).with_min_overlap(1) == expected
}

test "a setting that's given twice keeps its later value" {
  limits = Limits(6, overlap: 2)
  earlier = limits.with_min_overlap(2).with_break_strength(1).with_min_tail(2)
  expect earlier.with_min_overlap(0).with_break_strength(9).with_min_tail(0)
    == limits.with_min_overlap(0).with_break_strength(9)
}
