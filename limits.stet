// How large a chunk may be, how much of the chunk before it it may repeat, and where it has to end.

part of seams

// The sizes are in the unit of the items' sizes, such as bytes, tokens or milliseconds. Both
// min_size and max_size count the items that a chunk repeats.
pub type Limits {
  pub readonly max_size: Int,
  pub readonly overlap: Int,
  pub readonly min_size: Int,
  pub readonly min_overlap: Int? = none,
  pub readonly break_strength: Int? = none,
  pub readonly min_tail: Int = 0,
}
  where 0 <= overlap < max_size
    and 0 <= min_size <= max_size
    and 0 <= (min_overlap else 0) <= overlap
    and 0 <= min_tail <= max_size

pub type LimitsError = max_size(Int) | overlap(Int) | min_size(Int)

LimitsError is Shown {
  fn text(self) -> Text {
    match self {
      :max_size(given) => "max_size is {given}, but has to be at least 1"
      :overlap(given) => "overlap is {given}, but has to be at least 0 and less than max_size"
      :min_size(given) => "min_size is {given}, but has to be from 0 to max_size"
    }
  }
}

// This isn't a case of LimitsError, since a program that matches those would no longer build.
pub data WrongMinOverlap { given: Int }

WrongMinOverlap is Shown {
  fn text(self) -> Text { "min_overlap is {@given}, but has to be from 0 to overlap" }
}

pub data WrongMinTail { given: Int }

WrongMinTail is Shown {
  fn text(self) -> Text { "min_tail is {@given}, but has to be from 0 to max_size" }
}

// By default min_size is halfway from overlap to max_size, so that repeated items alone never make
// a chunk large enough to cut.
pub fn Limits.new(max_size: Int, overlap: Int = 0, min_size: Int? = none) -> Limits
    fails LimitsError {
  claim succeeds == (0 <= overlap < max_size and 0 <= (min_size else 0) <= max_size)
  claim if succeeds { result.max_size == max_size and result.overlap == overlap }
  claim if succeeds {
    result.min_size == (min_size else (overlap + max_size + 1) / 2)
  }

  claim if succeeds { result.min_overlap is none and result.break_strength is none }
  claim if succeeds { result.min_tail == 0 }

  // A failure names the first limit that's wrong, with the value that the caller gave for it.
  claim if fails :max_size(given) { given == max_size and max_size < 1 }
  claim if fails :overlap(given) {
    given == overlap and max_size >= 1 and not (0 <= overlap < max_size)
  }

  claim if fails :min_size(given) {
    min_size == given and 0 <= overlap < max_size and not (0 <= given <= max_size)
  }

  claim never panics

  if max_size < 1 { fail :max_size(max_size) }

  // An overlap as large as a chunk would leave no room for new items.
  if not (0 <= overlap < max_size) { fail :overlap(overlap) }

  smallest = min_size else (max_size - (max_size - overlap) / 2)
  if not (0 <= smallest <= max_size) { fail :min_size(smallest) }
  Limits { max_size, overlap, min_size: smallest }
}

// Returns limits under which a chunk may shorten its context, down to a size of `min_overlap`, so
// as to end at a stronger boundary, or else to begin at one.
pub fn Limits.with_min_overlap(self, min_overlap: Int) -> Limits fails WrongMinOverlap {
  claim succeeds == (0 <= min_overlap <= @overlap)
  claim if succeeds { result == Limits { ..self, min_overlap } }
  claim if fails WrongMinOverlap { given } { given == min_overlap }
  claim never panics

  if not (0 <= min_overlap <= @overlap) { fail WrongMinOverlap { given: min_overlap } }
  Limits { ..self, min_overlap }
}

// Returns limits under which each boundary that's rated `strength` or higher is a break. The breaks
// divide the list into sections, and each section is cut as if it were a list of its own.
pub fn Limits.with_break_strength(self, strength: Int) -> Limits {
  claim result == Limits { ..self, break_strength: strength }
  claim never panics

  Limits { ..self, break_strength: strength }
}

// Returns limits under which a section's last chunk is dropped if it owns less than `min_tail`, so
// long as the section's chunk before it can make room for those items by giving up context.
pub fn Limits.with_min_tail(self, min_tail: Int) -> Limits fails WrongMinTail {
  claim succeeds == (0 <= min_tail <= @max_size)
  claim if succeeds { result == Limits { ..self, min_tail } }
  claim if fails WrongMinTail { given } { given == min_tail }
  claim never panics

  if not (0 <= min_tail <= @max_size) { fail WrongMinTail { given: min_tail } }
  Limits { ..self, min_tail }
}
