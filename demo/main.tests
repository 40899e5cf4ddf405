import system { FakeLog, FakeStdout }

test "the demo explains its pick, and compares two Januaries" {
  set_time_limit(120s)
  var stdout = FakeStdout.new()
  code = with Console = edit stdout, Log = FakeLog.new() { main() }
  expect code == 0
  printed = stdout.out.utf8_lossy()
  expect printed.contains("dense store, dense day, compressed customer, compressed product")
  expect printed.ends_with("Store 2 sold 221, a change of -1.\n")
}
