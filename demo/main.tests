import system { FakeLog, FakeStdout }

test "the demo cuts at punctuation, and capitalizes only the starts of sentences" {
  var stdout = FakeStdout.new()
  code = with Console = edit stdout, Log = FakeLog.new() { main() }
  expect code == 0
  expect stdout.out.utf8_lossy().lines() == [
    "46 bytes: [] the ferry left at dawn, with six cars aboard.",
    "38 bytes: [aboard.] fog came in off the headland,",
    "39 bytes: [headland,] and the captain slowed down.",
    "30 bytes: [down.] by noon it had cleared.",
    "50 bytes: [cleared.] we saw seals on the rocks, a lighthouse,",
    "53 bytes: [lighthouse,] and at last the harbor. nobody was late.",
    "The ferry left at dawn, with six cars aboard. Fog came in off the headland, and the captain "
      + "slowed down. By noon it had cleared. We saw seals on the rocks, a lighthouse, and at last "
      + "the harbor. Nobody was late.",
  ]
}

test "a sentence keeps its first character, even if that isn't ASCII" {
  expect capitalize(words_of("élise won. “yes,” she said.")).join(" ")
    == "Élise won. “yes,” she said."
}
