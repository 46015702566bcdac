// Capitalizes a transcript with a "model" that can only read 60 bytes at a time. The model needs to
// see the word before each one, so the chunks overlap.
import seams { Limits }
import unicode

const transcript = """
  the ferry left at dawn, with six cars aboard. fog came in off the headland, and the captain
  slowed down.

  by noon it had cleared. we saw seals on the rocks, a lighthouse, and at last the harbor. nobody
  was late.
  """

data Word { text: Text, ends_paragraph: Bool }

fn words_of(text: Str) -> List<Word> {
  var words = List<Word>()
  for paragraph in text.split_text("\n\n") {
    texts = paragraph.words().list()
    for at, word in texts {
      words.push(Word { text: word, ends_paragraph: at == texts.size - 1 })
    }
  }

  words
}

// A word takes up its own bytes and a space.
fn size_of(word: Word) -> Int { word.text.size + 1 }

fn rate(before: Word, _after: Word) -> Int {
  if before.ends_paragraph { return 3 }
  if before.text.ends_with(".") { return 2 }
  if before.text.ends_with(",") { 1 } else { 0 }
}

// The model returns a result for each word. It has to guess that its first word starts a sentence,
// but reassembling drops that guess wherever the word was only context.
fn capitalize(words: [Word]) -> List<Text> {
  List.filled_by(words.size, at => {
    text = words[at].text
    starts_sentence = at == 0 or words[at - 1].text.ends_with(".")
    initial = unicode.first_graphemes(text, 1)
    if starts_sentence { unicode.upper(initial) + text[initial.size..] } else { text }
  })
}

fn spaced(words: [Word]) -> Text { words.map(word => word.text).join(" ") }

fn main() {
  words = words_of(transcript)
  plan = seams.split(words, Limits(60, overlap: 12, min_size: 25), size_of, rate)
  for chunk in plan.chunks {
    Console.print(
      "{chunk.size} bytes: [{spaced(chunk.repeated(words))}] {spaced(chunk.owned(words))}"
    )
  }

  results = plan.chunks.map(chunk => capitalize(chunk.items(words)))
  Console.print(plan.reassemble(results).join(" "))
}
