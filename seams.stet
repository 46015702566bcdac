// Cuts a long list into size-limited, optionally overlapping chunks, at the strongest boundaries
// that it can.

pub module

must not panic
must terminate

part cutting, limits, plan, rules, search, sections, starts, survey, tails
part proofs/cuts, proofs/folds, proofs/sections

pub data NegativeSize { item: Size, size: Int }
pub data WrongStrengthCount { expected: Size, given: Size }

NegativeSize is Shown {
  fn text(self) -> Text { "item {@item} has a negative size, {@size}" }
}

WrongStrengthCount is Shown {
  fn text(self) -> Text {
    "expected a strength for each boundary, {@expected} in all, but got {@given}"
  }
}

// Cuts `items` into chunks. `rate` is given the items on either side of a boundary, and returns a
// higher number for a better place to cut. `size_of` is called once for each item, and `rate` once
// for each boundary.
pub fn split<T>(items: [T], limits: Limits, size_of: fn(T) -> Int, rate: fn(T, T) -> Int) -> Plan
    fails NegativeSize {
  claim fails == items.any(item => size_of(item) < 0)
  claim if fails NegativeSize { item, size } {
    is_first_negative(items.map(each => size_of(each)), item, size)
  }

  claim if succeeds {
    follows_rules(
      result,
      items.map(item => size_of(item)),
      range_list(0, max(items.size - 1, 0)).map(at => rate(items[at], items[at + 1])),
      limits,
    )
  }

  sizes = items.map(item => size_of(item))
  strengths = List.filled_by(max(items.size - 1, 0), at => rate(items[at], items[at + 1]))
  check_sizes(sizes)
  make_plan(sizes, strengths, limits)
}

// Cuts a list whose items and boundaries have already been measured. strengths[i] rates the
// boundary between items i and i + 1, and a higher number is a better place to cut.
pub fn split_measured(sizes: [Int], strengths: [Int], limits: Limits) -> Plan
    fails NegativeSize | WrongStrengthCount {
  claim fails == (strengths.size != max(sizes.size - 1, 0) or sizes.any(size => size < 0))
  claim (fails WrongStrengthCount) == (strengths.size != max(sizes.size - 1, 0))
  claim if fails WrongStrengthCount { expected, given } {
    expected == max(sizes.size - 1, 0) and given == strengths.size
  }

  claim if fails NegativeSize { item, size } { is_first_negative(sizes, item, size) }
  claim if succeeds { follows_rules(result, sizes, strengths, limits) }
  claim never panics
  claim terminates

  boundary_count = max(sizes.size - 1, 0)
  if strengths.size != boundary_count {
    fail WrongStrengthCount { expected: boundary_count, given: strengths.size }
  }

  check_sizes(sizes)
  make_plan(sizes, strengths, limits)
}

fn check_sizes(sizes: [Int]) fails NegativeSize {
  claim fails == sizes.any(size => size < 0)
  claim if fails NegativeSize { item, size } { is_first_negative(sizes, item, size) }

  if sizes.find_where(size => size < 0) is some(item) {
    fail NegativeSize { item, size: sizes[item] }
  }
}
