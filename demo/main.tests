import system { FakeLog, FakeStdout }

test "the demo converts both columns" {
  var stdout = FakeStdout.new()
  code = with Console = edit stdout, Log = FakeLog.new() { main() }
  printed = stdout.out.utf8_lossy()
  expect code == 0
  expect printed.contains("\"1,250\" is 1.25\n  \"(2.400,50)\" is -2400.5\n")
  expect printed.ends_with("  3 April 2024\n  5 May 2024\n  6 July 2024\n")
}
