import system { FakeLog, FakeStdout }

test "the French waits for the note, and both panes end together" {
  var stdout = FakeStdout.new()
  code = with Console = edit stdout, Log = FakeLog.new() { main() }
  expect code == 0

  printed = stdout.out.utf8_lossy()
  lines = printed.lines()
  expect lines[11] == "et la laisser dorer.       |2  |   [Translator's note:"
  expect lines[18] == "et la laisser dorer.       |2 3| Turn the pancake over,"
  expect lines.last() == "Bon appétit !              |3 3| Enjoy!"
}

test "a rewrap keeps the same words at the top, and going back restores both panes" {
  var stdout = FakeStdout.new()
  _ = with Console = edit stdout, Log = FakeLog.new() { main() }
  printed = stdout.out.utf8_lossy()
  lines = printed.lines()
  expect lines[22].starts_with("Beurrer le billig,")
  expect lines[29].starts_with("Beurrer le  ") and lines[30].starts_with("billig,")
  expect lines[36..42] == lines[22..28]
}
