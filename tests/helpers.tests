import seams { Limits, Plan }

// Splits in both ways, which have to agree, and checks that nothing is measured or rated twice.
pub fn plan_of(sizes: [Int], strengths: [Int], limits: Limits) -> Plan {
  items = List.filled_by(sizes.size, at => Int(at))
  var measured = List<Int>(), rated = List<Int>()
  plan = seams.split(
    items,
    limits,
    item => {
      measured.push(item)
      sizes[item]
    },
    (before, _) => {
      rated.push(before)
      strengths[before]
    },
  )

  expect measured == items and rated == items[..strengths.size]
  expect plan == seams.split_measured(sizes, strengths, limits)
  plan
}

// Each chunk's start, owned start and end.
pub fn spans(sizes: [Int], strengths: [Int], limits: Limits) -> List<(Int, Int, Int)> {
  chunks = plan_of(sizes, strengths, limits).chunks
  chunks.map(chunk => (Int(chunk.start), Int(chunk.owned_start), Int(chunk.end)))
}

pub fn sections(sizes: [Int], strengths: [Int], limits: Limits) -> List<Int> {
  plan_of(sizes, strengths, limits).chunks.map(chunk => Int(chunk.section))
}

// Has each chunk give its own number as the result for all of its items, and reassembles those.
pub fn reassembled_owners(sizes: [Int], strengths: [Int], limits: Limits) -> List<Int> {
  plan = plan_of(sizes, strengths, limits)
  results = List.filled_by(plan.chunks.size, at => plan.chunks[at].items(sizes).map(_ => Int(at)))
  plan.reassemble(results)
}
