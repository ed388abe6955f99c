import system { FakeLog, FakeStdout }

test "the school run gets the first double-decker, and every duty leaves in the end" {
  var stdout = FakeStdout.new()
  code = with Console = edit stdout, Log = FakeLog.new() { main() }
  expect code == 0

  printed = stdout.out.utf8_lossy()
  expect printed.lines().filter(line => line.contains("LEAVES")) == [
    "  Duty 2 LEAVES with driver 42 and bus 501.",
    "  Duty 3 LEAVES with driver 44 and bus 302.",
    "  Duty 1 LEAVES with driver 41 and bus 502.",
  ]

  expect printed.contains("  Duty 3 lacks a suitable driver with route 35.\n")
}
