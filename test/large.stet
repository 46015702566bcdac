// Cuts and reassembles long lists, in the shapes that would take hours if each cut searched its
// whole range or its whole overlap again.
import seams { Limits, Plan }
import tasks

const item_count = 5_000_000

// This is about a hundred times what a shape takes, so that one which has become quadratic fails,
// and doesn't hang.
const cpu_limit = tasks.Limits { cpu: :total(30s) }

data WrongAnswer { shape: Text }

// Both functions are given an item's position.
fn check_cuts(
  shape: Str,
  limits: Limits,
  size_at: fn(Int) -> Int,
  strength_after: fn(Int) -> Int,
  expected_chunks: Int,
) -> Plan {
  items = List.filled_by(item_count, at => (size_at(at), strength_after(at)))
  plan = tasks.isolated(limits: cpu_limit, () => {
    started = Clock.monotonic()
    timed = seams.split(items, limits, item => item.0, (before, _) => before.1)
    Console.print("{shape}: {timed.chunks.size} chunks in {Clock.monotonic() - started}")
    timed
  })

  if plan.chunks.size != expected_chunks { fail WrongAnswer { shape } }
  plan
}

fn check_reassembly(plan: Plan) {
  items = List.filled_by(item_count, at => Int(at))
  joined = tasks.isolated(limits: cpu_limit, () => {
    plan.reassemble(plan.chunks.map(chunk => copy chunk.items(items)))
  })

  if joined != items { fail WrongAnswer { shape: "reassembled" } }
}

// Under this rating the nearest boundary is always the best, so with a min_size of 0, each chunk
// owns one item until the rest fits.
fn falling(at: Int) -> Int { -at }
fn rising(at: Int) -> Int { at }
fn level(_at: Int) -> Int { 0 }

fn sentences(at: Int) -> Int {
  if at % 20 == 19 { 1 } else { 0 }
}

fn chapters(at: Int) -> Int {
  if at % 1_000_000 == 999_999 { 1 } else { 0 }
}

fn check_equal_sizes() {
  // The first chunk owns 1,000 items, and each full one after it owns 900.
  check_reassembly(check_cuts("sentences", Limits(1000, overlap: 100), _ => 1, sentences, 5556))

  wide = Limits(1_000_000, min_size: 0)
  _ = check_cuts("falling", wide, _ => 1, falling, 4_000_001)
  _ = check_cuts("rising", wide, _ => 1, rising, 5)
  _ = check_cuts("all context", Limits(1_000_000, overlap: 999_999), _ => 1, level, 4_000_001)
}

// The last item is oversized, so the rest of the list never fits in a chunk.
fn empty_until_last(at: Int) -> Int {
  if at == item_count - 1 { 11 } else { 0 }
}

fn full_every_millionth(at: Int) -> Int {
  if at % 1_000_000 == 0 { 10 } else { 0 }
}

// With items of no size, even a small limit has millions of items in its range or its overlap.
fn check_empty_items() {
  _ = check_cuts("all empty", Limits(10, overlap: 5), _ => 0, falling, 1)
  _ = check_cuts("empty, never in range", Limits(10), empty_until_last, falling, 2)

  any_size = Limits(10, min_size: 0)
  _ = check_cuts("empty, falling", any_size, empty_until_last, falling, item_count)
  _ = check_cuts("empty, rising", any_size, empty_until_last, rising, 2)

  // Each chunk repeats all of its run so far.
  overlapping = Limits(10, overlap: 5, min_size: 0)
  _ = check_cuts("empty, all context", overlapping, empty_until_last, falling, item_count)

  // The rest fits once the fourth of the five full items has been passed.
  _ = check_cuts("empty runs, falling", overlapping, full_every_millionth, falling, 3_000_002)
  check_reassembly(check_cuts("empty runs, level", overlapping, full_every_millionth, level, 5))
}

// Any million of these items in a row have a size of two million.
fn mixed(at: Int) -> Int { at % 5 }

fn check_mixed_sizes() {
  wide = Limits(2_000_000, min_size: 0)
  _ = check_cuts("mixed, falling", wide, mixed, falling, 4_000_001)
  _ = check_cuts("mixed, rising", wide, mixed, rising, 5)

  // After the first million items, there's a chunk for each one that has a size.
  all_context = Limits(2_000_000, overlap: 1_999_999)
  _ = check_cuts("mixed, all context", all_context, mixed, level, 3_200_001)

  // The same cuts, with sizes whose total is more than an Int holds.
  unit = Int.max_value() / 2_000_000
  huge = Limits(2_000_000 * unit, overlap: 2_000_000 * unit - 1)
  _ = check_cuts("mixed, huge", huge, at => mixed(at) * unit, level, 3_200_001)
}

fn check_oversized_items() {
  limits = Limits(2_000_000, overlap: 1_999_999, min_size: 0)
  for period in [1, 2, 1_000_000] {
    sizes = List.filled_by(item_count, at => if at % period == period - 1 {
      Int.max_value()
    } else {
      mixed(at)
    })

    shape = "1 in {period} oversized"
    _ = check_cuts("{shape}, falling", limits, at => sizes[at], falling, item_count)

    // Any items between two oversized ones fit in one chunk.
    oversized_count = item_count / period
    expected_chunks = if period == 1 { oversized_count } else { 2 * oversized_count }
    plan = check_cuts("{shape}, level", limits, at => sizes[at], level, expected_chunks)
    if plan.chunks.count(chunk => chunk.is_oversized) != oversized_count {
      fail WrongAnswer { shape }
    }

    check_reassembly(plan)
  }
}

fn check_breaks() {
  wide = Limits(1_000_000, overlap: 200_000).with_break_strength(0)
  check_reassembly(check_cuts("all breaks", wide, _ => 1, rising, item_count))
  _ = check_cuts("all breaks, min_overlap", wide.with_min_overlap(0), _ => 1, rising, item_count)

  // Each sentence is a section, whose chunks own 10, 8 and 2 items.
  narrow = Limits(10, overlap: 2).with_break_strength(1)
  _ = check_cuts("sentence breaks", narrow, _ => 1, sentences, 750_000)
  _ = check_cuts("no break found", narrow, _ => 1, level, 625_000)
}

fn check_min_overlap() {
  for size in [10, 1000, 1_000_000] {
    fifth = size / 5
    limits = Limits(size, overlap: fifth).with_min_overlap(0)
    shape = "min_overlap, {size} in a chunk"

    // The furthest cut is the strongest, so nothing is repeated.
    _ = check_cuts("{shape}, rising", limits, _ => 1, rising, item_count / size)

    // Every chunk but the first and the last repeats a fifth, and owns four fifths, or else two.
    level_count = 2 + (item_count - 10 * fifth).ceil_div(4 * fifth)
    falling_count = 2 + (item_count - 8 * fifth).ceil_div(2 * fifth)
    _ = check_cuts("{shape}, level", limits, _ => 1, level, level_count)
    _ = check_cuts("{shape}, falling", limits, _ => 1, falling, falling_count)
  }

  // Each of 15,000 chunks keeps the first item, and owns one empty one. Without that first item it
  // would run on to the last, so it's slow to search again for a cut that was turned down before.
  _ = check_cuts(
    "min_overlap, a distant cut turned down",
    Limits(10, overlap: 5, min_size: 5).with_min_overlap(0),
    at => if at == 0 { 5 } else { empty_until_last(at) },
    at => max(15_000 - at, 0),
    15_002,
  )
}

fn check_min_tail() {
  // Each sentence's chunks would own 10, 8 and 2 items, and the last two become one.
  narrow = Limits(10, overlap: 2).with_break_strength(1).with_min_tail(3)
  check_reassembly(check_cuts("min_tail, sentence breaks", narrow, _ => 1, sentences, 500_000))
  _ = check_cuts("min_tail and min_overlap", narrow.with_min_overlap(2), _ => 1, sentences, 500_000)
  _ = check_cuts("min_tail, all breaks", narrow, _ => 1, _ => 1, item_count)

  // In each of five sections, a chunk gives up 100,000 repeated items.
  wide = Limits(500_000, overlap: 100_000).with_break_strength(1).with_min_tail(500_000)
  _ = check_cuts("min_tail, long sections", wide, _ => 1, chapters, 10)

  // Every chunk but the first is tiny, and only the last is dropped.
  all_context = Limits(1_000_000, overlap: 999_999).with_min_tail(1_000_000)
  _ = check_cuts("min_tail, all context", all_context, _ => 1, level, 4_000_000)
}

fn main() {
  check_equal_sizes()
  check_empty_items()
  check_mixed_sizes()
  check_oversized_items()
  check_breaks()
  check_min_overlap()
  check_min_tail()
}
