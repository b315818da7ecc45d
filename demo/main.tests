import system { FakeLog, FakeStdout }

test "the demo learns the dry product, and then the damp one" {
  var stdout = FakeStdout.new()
  code = with Console = edit stdout, Log = FakeLog.new() { main() }
  expect code == 0

  printed = stdout.out.utf8_lossy()
  line = printed.lines()[each(3, 9)]
  expect line.contains("good") and line.contains("top-ups: 0")
}
