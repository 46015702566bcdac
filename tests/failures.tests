// A user's program may list what each call fails with, and match every case of a LimitsError. So
// these stop compiling, as that program would, if a call gains a failure or the error gains a case.
import seams { Limits, LimitsError, NegativeSize, Plan, WrongStrengthCount }

fn limits_of(max_size: Int, overlap: Int, min_size: Int) -> Limits fails LimitsError {
  Limits(max_size, overlap, min_size)
}

fn wrong_value(error: LimitsError) -> Int {
  match error {
    :max_size(given) | :overlap(given) | :min_size(given) => given
  }
}

fn by_functions(sizes: [Int], limits: Limits) -> Plan fails NegativeSize {
  seams.split(sizes, limits, size => size, (_, _) => 0)
}

fn by_lists(sizes: [Int], limits: Limits) -> Plan fails NegativeSize | WrongStrengthCount {
  seams.split_measured(sizes, [0], limits)
}

test "a program may name every failure of the calls that it makes" {
  limits = limits_of(5, 2, 3)
  expect by_functions([3, 3], limits) == by_lists([3, 3], limits)
  expect wrong_value(:overlap(7)) == 7
}
