import system { FakeLog, FakeStdout }

test "the demo prints the front page, the waiting list and the reasons" {
  var stdout = FakeStdout.new()
  code = with Console = edit stdout, Log = FakeLog.new() { main() }
  expect code == 0

  printed = stdout.out.utf8_lossy()
  expect printed.starts_with("Front page\n  1. Mayor resigns (replacement: Bridge reopens)\n")
  expect printed.contains("Waiting list\n  Bridge reopens, In praise of buses, School wins prize, ")
  expect printed.contains("  In praise of buses: opinion has room for 1 (Ban the leaf blower)\n")
}

test "the demo shows what reserves change, and how they're refused" {
  var stdout = FakeStdout.new()
  code = with Console = edit stdout, Log = FakeLog.new() { main() }
  expect code == 0

  printed = stdout.out.utf8_lossy()
  expect printed.contains(
    "5. Jazz in the park (replacement: Ban the leaf blower)\n     needed by arts\n"
  )
  expect printed.contains("     passed over for New gallery opens, Jazz in the park\n")
  expect printed.contains("Short: science reserved 1, got 0\n")
  expect printed.ends_with("Those reserves are refused: opinion needs 2 and has a cap of 1\n")
}
