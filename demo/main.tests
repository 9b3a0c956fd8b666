import system { FakeLog, FakeStdout }

test "the demo mends the practice text, and then types one capital H" {
  var stdout = FakeStdout.new()
  code = with Console = edit stdout, Log = FakeLog.new() { main() }
  printed = stdout.out.utf8_lossy()
  expect code == 0
  expect printed.contains("Current settings type Gheellooo, with 5 errors.")
  expect printed.contains("Recommended ones type Hello, with 0 errors.")
  expect printed.count("h down") == 1 and printed.contains("961 ms  event  h down [left_shift]")
}
