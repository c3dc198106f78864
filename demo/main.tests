import system { FakeLog, FakeStdout }

test "the demo edits, undoes and finds a distant line" {
  var stdout = FakeStdout.new()
  code = with Console = edit stdout, Log = FakeLog.new() { main() }
  expect code == 0
  expect stdout.out.utf8_lossy().lines() == [
    `Edited: ["thé", "crêpes", "🥐 et café"]`,
    `Undone: ["thé", "crêpes", "café"]`,
    "Refused: byte 3 is inside a character",
    "Line 76543 is at byte 1971108, character 1894565:",
    "request 76543 took 10 µs",
  ]
}
