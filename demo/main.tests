import system { FakeLog, FakeStdout }

test "the demo settles its carry, and prints a row for each size" {
  var stdout = FakeStdout.new()
  with Console = edit stdout, Log = FakeLog.new() { main() }
  text = stdout.out.utf8_lossy()
  expect text.lines().size == 11
  expect text.contains("fffffffffffffffd, low by at most 1\n")
  expect text.contains("fffffffffffffffe, after 1 widening\n")
}
