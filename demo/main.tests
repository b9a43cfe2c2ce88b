import system { FakeLog, FakeStdout }

test "the demo prints the front page, the waiting list and the reasons" {
  var stdout = FakeStdout.new()
  code = with Console = edit stdout, Log = FakeLog.new() { main() }
  expect code == 0

  printed = stdout.out.utf8_lossy()
  expect printed.starts_with("Front page\n  1. Mayor resigns (replacement: Bridge reopens)\n")
  expect printed.contains("Waiting list\n  Bridge reopens, In praise of buses, School wins prize, ")
  expect printed.contains("  In praise of buses: opinion has room for 1 (Ban the leaf blower)\n")
}
