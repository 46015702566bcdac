// The parts that the breaks divide a list into.

part of seams

// The items from `start` up to `end`, counting from the start of the whole list.
type Section { number: Size, start: Size, end: Size }

// Returns the section that begins with the item at `start`.
fn Section.new(number: Size, start: Size, strengths: [Int], limits: Limits) -> Section {
  proved require start <= strengths.size
  claim result.number == number and result.start == start
  claim result.end == section_end(strengths, limits, start)

  if limits.break_strength is some(break_strength) {
    for last in start..strengths.size {
      if strengths[last] >= break_strength { return Section { number, start, end: last + 1 } }
    }
  }

  Section { number, start, end: strengths.size + 1 }
}
