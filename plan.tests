import sim
import tasks

// Its chunks have items 0 to 2, and 2 to 4.
fn overlapping_plan() -> Plan { split_measured([1; 5], [0; 4], Limits(3, overlap: 1)) }

type View = items | repeated | owned

fn View.read(self, chunk: Chunk, list: [Text]) -> Text {
  match self {
    :items => chunk.items(list).join("")
    :repeated => chunk.repeated(list).join("")
    :owned => chunk.owned(list).join("")
  }
}

const letters: List<Text> = ["a", "b", "c", "d", "e"]

test "a chunk can be read from any list that reaches its end" {
  chunks = overlapping_plan().chunks
  list = letters[..each(3..=5)]
  expect View.all.map(view => view.read(chunks[0], list)) == ["abc", "", "abc"]
  expect View.all.map(view => view.read(chunks[1], letters)) == ["cde", "c", "de"]
}

test "a plan knows how many items were cut, and reads no more from a list that has grown" {
  words = "a b c d e f g h i".words().list()
  plan = split(words[..8], Limits(4, overlap: 1), _ => 1, (_, _) => 0)
  expect plan.item_count == 8
  expect plan.chunks.map(chunk => chunk.items(words).join(" ")) == ["a b c d", "d e f g", "g h"]
  expect split_measured([], [], Limits(4)).item_count == 0
}

test "a list that's too short for the chunk panics, even if it holds the repeated items" {
  view = each(View.all)
  size = each(0..5)
  chunk = overlapping_plan().chunks[1]
  sim.allow_panics(1)
  expect tasks.isolated(() => view.read(chunk, letters[..size])) fails tasks.StopReport {
    reason: :panic,
    ..,
  }
}

test "a repeated item's result comes from the chunk that owns it" {
  results: List<List<Text>> = [["a", "b", "c"], ["repeat", "d", "e"]]
  expect overlapping_plan().reassemble(results) == ["a", "b", "c", "d", "e"]
}

test "a result may borrow from its item" {
  plan = overlapping_plan()
  words = "Rain, wind, hail and snow".words().list()
  results = plan.chunks.map(chunk => chunk.items(words).map(word => word.trim_suffix(",")))
  expect plan.reassemble(results).join(" ") == "Rain wind hail and snow"
}

test "an empty list reassembles to an empty list" {
  expect split_measured([], [], Limits(3)).reassemble(List<List<Int>>()) == []
}

test "a missing or extra chunk is refused" {
  plan = overlapping_plan()
  expect plan.reassemble<Int>([[1, 2, 3]]) fails WrongChunkCount { expected: 2, given: 1 }
  expect plan.reassemble<Int>([[1, 2, 3], [3, 4, 5], []]) fails WrongChunkCount {
    expected: 2,
    given: 3,
  }

  expect "{WrongChunkCount { expected: 2, given: 1 }}"
    == "expected a list of results for each chunk, 2 in all, but got 1"
}

test "a missing or extra result is refused, even if the total is right" {
  plan = overlapping_plan()
  expect plan.reassemble<Int>([[1, 2, 3], [4, 5]]) fails WrongResultCount {
    chunk: 1,
    expected: 3,
    given: 2,
  }

  expect plan.reassemble<Int>([[1, 2, 3, 3], [4, 5]]) fails WrongResultCount {
    chunk: 0,
    expected: 3,
    given: 4,
  }

  expect "{WrongResultCount { chunk: 1, expected: 3, given: 2 }}"
    == "expected a result for each item of chunk 1, 3 in all, but got 2"
}

test "a wrong number of chunks is reported before a wrong number of results" {
  expect overlapping_plan().reassemble<Int>([[1]]) fails WrongChunkCount { expected: 2, given: 1 }
}

data Item { name: Text, size: u8, strength: i8 }

test "reassembling the chunks' own items gives the list back" (items: List<Item>, limits: Limits) {
  plan = split(items, limits, item => item.size, (before, _) => before.strength)
  expect plan.reassemble(plan.chunks.map(chunk => copy chunk.items(items))) == items
}
