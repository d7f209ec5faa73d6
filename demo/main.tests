import system { FakeLog, FakeStdout }

test "the demo merges eight pairs into two, and sets a kerned word" {
  var stdout = FakeStdout.new()
  code = with Console = edit stdout, Log = FakeLog.new() { main() }
  expect code == 0

  printed = stdout.out.utf8_lossy()
  expect printed.contains("pairs: 2 rows") and printed.contains("characters: 4 rows")
  expect printed.contains("W starts at 16\nÁ starts at 878\nV starts at 1481\nE starts at 2207\n")
  expect printed.contains("WÁVE is 2795 units wide")
  expect printed.contains("glyph 0: right_bearing is -130, outside -128 to 127")
}
