import system { FakeLog, FakeStdout }

test "the folder arrives after two interruptions" {
  var stdout = FakeStdout.new()
  code = with Console = edit stdout, Log = FakeLog.new() { main() }
  printed = stdout.out.utf8_lossy()
  expect code == 0 and printed.count("pulled out") == 2
  expect printed.contains("Recovered /today -> /friday: moved\nThe desk has 0 folders left")
  expect printed.contains("-> /friday/invoice.pdf") and printed.count("300000 bytes, 2 names") == 2
}
