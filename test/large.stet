// Cuts and reassembles long lists, in the shapes that would take hours if each cut searched its
// whole range or its whole overlap again.
import seams { Limits }

const item_count = 5_000_000

data WrongAnswer { shape: Text }

fn check_cuts(
  shape: Str,
  limits: Limits,
  expected_chunks: Int,
  strength_after: fn(Int) -> Int,
) -> seams.Plan {
  items = List.filled_by(item_count, at => Int(at))
  started = Clock.monotonic()
  plan = seams.split(items, limits, _ => 1, (before, _) => strength_after(before))
  Console.print("{shape}: {plan.chunks.size} chunks in {Clock.monotonic() - started}")
  if plan.chunks.size != expected_chunks { fail WrongAnswer { shape } }
  plan
}

fn main() {
  // Sentences of 20 items. The first chunk owns 1,000 items, and each full one after it owns 900.
  plan = check_cuts("sentences", Limits(1000, overlap: 100), 5556, at => if at % 20 == 19 {
    1
  } else {
    0
  })

  items = List.filled_by(item_count, at => Int(at))
  if plan.reassemble(plan.chunks.map(chunk => copy chunk.items(items))) != items {
    fail WrongAnswer { shape: "reassembled" }
  }

  // The nearest boundary is always the best, so each chunk owns one item until the rest fits.
  wide = Limits(1_000_000, min_size: 0)
  _ = check_cuts("falling", wide, 4_000_001, at => -at)
  _ = check_cuts("rising", wide, 5, at => at)
  _ = check_cuts("all context", Limits(1_000_000, overlap: 999_999), 4_000_001, _ => 0)
}
