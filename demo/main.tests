import system { FakeLog, FakeStdout }

test "the correction appears whole after the power cut" {
  var stdout = FakeStdout.new()
  code = with Console = edit stdout, Log = FakeLog.new() { main() }
  expect code == 0
  expect stdout.out.utf8_lossy().lines() == [
    "Prepared: 0 of 2000 captions are correct",
    "Interrupted: the device failed: simulated failure",
    "Restarted: 2000 of 2000 captions are correct",
    "Tried again: refused",
    "Undone: 0 of 2000 captions are correct",
  ]
}
