// The parts that the breaks divide a list into.

part of seams

// `end` is exclusive, and counts from the start of the whole list.
type Section { number: Size, end: Size }

// Returns the section that begins with the item at `start`.
fn Section.new(number: Size, start: Size, strengths: [Int], limits: Limits) -> Section {
  proved require start <= strengths.size
  claim result.number == number and result.end == section_end(strengths, limits, start)

  if limits.break_strength is some(break_strength) {
    for last in start..strengths.size {
      if strengths[last] >= break_strength { return Section { number, end: last + 1 } }
    }
  }

  Section { number, end: strengths.size + 1 }
}
