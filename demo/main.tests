import system { FakeLog, FakeStdout }

test "the French waits for the note, and both panes end together" {
  var stdout = FakeStdout.new()
  code = with Console = edit stdout, Log = FakeLog.new() { main() }
  expect code == 0

  printed = stdout.out.utf8_lossy()
  lines = printed.lines()
  expect lines[11] == "et la laisser dorer.       |2  |   [Translator's note:"
  expect lines[18] == "et la laisser dorer.       |2 3| Turn the pancake over,"
  expect lines.last() == "Bon appétit !              |3 3| Enjoy!"
}
