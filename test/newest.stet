// Follows a long log as a viewer does, and checks the memory that's held at the end.
import runtime
import tasks
import textrope { Rope }

data Mismatch { what: Text }

fn verify(holds: Bool, what: Str) {
  if not holds { fail Mismatch { what } }
}

fn memory_left() -> Int {
  runtime.read(:memory_left) else panic("the task has a limit")
}

fn main() {
  line = "x".repeat(49) + "\n"
  tasks.isolated(limits: tasks.Limits { memory: 1 << 30 }, () => {
    before = memory_left()
    var log = Rope()
    for _ in 0..1_000_000 {
      log = log.insert(log.byte_count(), line).keep_newest(1_000_020)
    }

    held = before - memory_left()

    verify(log.byte_count() == 1_000_000 and log.line_count() == 20_001, "the size")
    verify(log.text() == line.repeat(20_000), "the text")
    verify(500_000 < held < 10_000_000, "the memory, which is {held} bytes")
  })
}
