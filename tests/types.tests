// The package asks nothing of a user's items or results: they needn't own their data, be copyable
// or have `==`.
import seams { Limits }

// T and R have no bounds, so this stops compiling if any generic call gains one. The results also
// have to outlive the plan.
fn map_in_chunks<T, R>(items: [T], work: fn(T) -> R) -> List<R> {
  plan = seams.split(items, Limits(3, overlap: 1), _ => 1, (_, _) => 0)
  for chunk in plan.chunks {
    expect chunk.repeated(items).size + chunk.owned(items).size == chunk.items(items).size
  }

  plan.reassemble(plan.chunks.map(chunk => chunk.items(items).map(item => work(item))))
}

test "items and results may be borrowed" (texts: List<Text>) {
  items: List<Str> = texts.map(text => text[..])
  expect map_in_chunks(items, item => item.trim()) == items.map(item => item.trim())
}

unique type Ticket { number: Int }

test "items and results needn't be copyable" (numbers: List<Int>) {
  tickets = numbers.map(number => Ticket { number })
  reissued = map_in_chunks(tickets, ticket => Ticket { number: ticket.number })
  expect reissued.map(ticket => ticket.number) == numbers
}
