// Follows a long log as a viewer does, and checks the memory that's held at the end.
import textrope { Rope }
import ./checks { verify, with_held_memory }

fn main() {
  line = "x".repeat(49) + "\n"
  (log, held) = with_held_memory(() => {
    var trimmed = Rope()
    for _ in 0..1_000_000 {
      trimmed = trimmed.insert(trimmed.byte_count(), line).keep_newest(1_000_020)
    }

    trimmed
  })

  verify(log.byte_count() == 1_000_000 and log.line_count() == 20_001, "the size")
  verify(log.text() == line.repeat(20_000), "the text")
  verify(500_000 < held < 10_000_000, "the memory, which is {held} bytes")
}
