import system { FakeLog, FakeStdout }

test "the alarm rings once, the late point is refused, and all 480 points are saved" {
  var stdout = FakeStdout.new()
  code = with Console = edit stdout, Log = FakeLog.new() { main() }
  expect code == 0
  expect stdout.out.utf8_lossy().lines() == [
    "alarm: 23 degrees at 3495",
    "refused: the point is earlier than the last one, at 7185",
    "chunk 1: 424 points in 268 bytes, with a mean of 21.69",
    "chunk 2: 56 points in 86 bytes, with a mean of 20.40",
  ]
}
