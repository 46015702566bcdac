// Laws about several calls. This file is only here for its proofs, and users can't import it.
import ./seams { Plan }

// Passing each chunk's items through unchanged, and reassembling them, gives the list back.
pub fn round_trip(plan: Plan, items: [Int]) -> List<Int> {
  require items.size == plan.item_count
  claim succeeds and result == items

  plan.reassemble(plan.chunks.map(chunk => copy chunk.items(items)))
}
