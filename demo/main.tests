import system { FakeLog, FakeStdout }

test "the good handler's edits are restored, and the bad ones' are refused" {
  var stdout = FakeStdout.new()
  code = with Console = edit stdout, Log = FakeLog.new() { main() }
  expect code == 0
  expect stdout.out.utf8_lossy().lines() == [
    "saved in 896 bytes, of at most 2239",
    "the handler added the matrix, for 1920 bytes",
    "resumed at 0x4004, with row 0 holding \"thirty-two bytes of vector data.\"",
    "refused: the frame changes privileged bits 0x100 of the status",
    "refused: directory entry 0 has the wrong size or offset",
  ]
}
