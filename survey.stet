// Measures the items and their boundaries once, in linear time. A search can then get the size of
// any run of items, or skip to the next boundary that's at least as strong, in one step.

part of seams

type Survey {
  // totals[i] is the size of the first i items. No list of Ints can overflow an i128.
  totals: List<i128>,
  // rivals[i] is the first boundary after boundary i that's at least as strong, or else the last
  // item's position. Boundary i is the one that follows item i.
  rivals: List<Size>,
  sizes: ProofOnly<List<Int>>,
  strengths: [Int],
}
  claim are_totals(@totals, @sizes)
  claim @rivals.size == @strengths.size == max(@sizes.size - 1, 0)
  claim every at in 0..@rivals.size { is_rival(@strengths, at, @rivals[at]) }
  // The totals never fall, so a longer run of items is never smaller.
  claim every high in 0..@totals.size {
    every low in 0..high { @totals[low] <= @totals[high] }
  }

spec fn are_totals(totals: [i128], sizes: [Int]) -> Bool {
  totals.size == sizes.size + 1 and every at in 0..totals.size { totals[at] == sizes[..at].sum() }
}

spec fn is_rival(strengths: [Int], at: Int, rival: Int) -> Bool {
  0 <= at < rival <= strengths.size
    and (rival == strengths.size or strengths[rival] >= strengths[at])
    and every between in at + 1..rival { strengths[between] < strengths[at] }
}

fn Survey.new(sizes: [Int], strengths: [Int]) -> Survey {
  proved require strengths.size == max(sizes.size - 1, 0) and every size in sizes { size >= 0 }
  claim result.sizes == sizes and result.strengths == strengths

  Survey {
    totals: running_totals(sizes),
    rivals: find_rivals(strengths),
    sizes: proof_only(sizes),
    strengths,
  }
}

fn running_totals(sizes: [Int]) -> List<i128> {
  proved require every size in sizes { size >= 0 }
  claim are_totals(result, sizes)
  claim every high in 0..result.size {
    every low in 0..high { result[low] <= result[high] }
  }

  var totals = List.filled(sizes.size + 1, i128(0))
  for at, size in sizes { totals[at + 1] = totals[at] + size }
  totals
}

// This takes linear time, since no later search visits a boundary that one search has passed.
fn find_rivals(strengths: [Int]) -> List<Size> {
  claim result.size == strengths.size
  claim every at in 0..result.size { is_rival(strengths, at, result[at]) }

  var rivals: List<Size> = List.filled(strengths.size, strengths.size)
  for at in reverse 0..strengths.size {
    invariant every done in at..strengths.size { is_rival(strengths, done, rivals[done]) }

    var rival = at + 1
    while rival < strengths.size and strengths[rival] < strengths[at] {
      invariant at < rival <= strengths.size
      invariant every between in at + 1..rival { strengths[between] < strengths[at] }
      decreases strengths.size - rival

      rival = rivals[rival]
    }

    rivals[at] = rival
  }

  rivals
}

fn Survey.size(self, start: Size, end: Size) -> i128 {
  proved require start <= end <= @sizes.size
  claim result == size_between(@sizes, start, end)

  @totals[end] - @totals[start]
}

// The strength of the boundary before `position`, with the list's two ends above any Int. A break
// needs no such help, since it's already stronger than any boundary inside a section.
fn Survey.rank(self, position: Size) -> i128 {
  if 0 < position <= @strengths.size { @strengths[position - 1] } else { i128(Int.max_value()) + 1 }
}

proof fn Survey.sizes_are_differences(self) {
  claim every end in 0..=@sizes.size {
    every start in 0..=end {
      size_between(@sizes, start, end) == @totals[end] - @totals[start]
    }
  }
}
