import system { FakeLog, FakeStdout }

test "the corrections appear together after the power cut" {
  var stdout = FakeStdout.new()
  code = with Console = edit stdout, Log = FakeLog.new() { main() }
  expect code == 0
  expect stdout.out.utf8_lossy().lines() == [
    "Prepared: 0 captions are correct, and 2000 pictures are intact",
    "Interrupted: the device failed: simulated failure",
    "Restarted: 2000 captions are correct, and 2000 pictures are intact",
    "Tried again: refused",
    "Undone: 0 captions are correct, and 2000 pictures are intact",
  ]
}
