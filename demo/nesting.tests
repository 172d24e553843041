import system { FakeLog, FakeStdout }

test "the handler resumes, and then the task with the inner handler's edit" {
  var stdout = FakeStdout.new()
  code = with Console = edit stdout, Log = FakeLog.new() { main() }
  expect code == 0
  expect stdout.out.utf8_lossy().lines() == ["0x2000", "0x1000 sixteen bytes..."]
}

const readme: [u8] = embed "../README.md"
const source: [u8] = embed "nesting.stet"

test "README.md shows the same example" {
  expect readme.contains(source[try source.find_bytes("fn main")..])
}
