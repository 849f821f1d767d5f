import system { FakeLog, FakeStdout }

test "the alarm rings once, the late point is refused, and all 480 points are read or counted" {
  var stdout = FakeStdout.new()
  code = with Console = edit stdout, Log = FakeLog.new() { main() }
  expect code == 0
  expect stdout.out.utf8_lossy().lines() == [
    "alarm: 23 degrees at 3495",
    "restarted: 127 points in 238 bytes",
    "refused: the point is earlier than the last one, at 7185",
    "report: missed 320 points",
    "report: read 160 points",
    "last ten minutes: 40 points, with a mean of 20.30",
  ]
}
