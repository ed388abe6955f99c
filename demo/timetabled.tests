import system { FakeStdout }

test "each duty waits for its time, and a standby covers the one that has no driver" {
  var stdout = FakeStdout.new()
  with Console = edit stdout { run_morning() }
  expect stdout.out.utf8_lossy().lines() == [
    "The next day's duties go up overnight, and 3 are held until they start.",
    "  05:10 Duty 2 leaves with driver 41, until 07:05.",
    "It's 05:30. Next is 06:00.",
    "  06:10 Duty 3 is overdue.",
    "  06:10 Duty 3 leaves with driver 90, until 08:05.",
    "It's 07:00. Next is 07:30.",
    "  07:35 Duty 1 leaves with driver 41, until 09:30.",
    "  11:00 Driver 41's shift ends.",
    "It's 12:00. Nothing more is due.",
  ]
}
