// Times each operation on ropes of several sizes. The largest needs about 3 GB of memory.
import random
import textrope { Options, Rope }
import ./timing { report, time }

const calls = 200_000
const log_line = "2027-01-06 09:00:00 request from Zoë took 12 µs, status 200\n"

// Returns positions that are between characters, in a rope that's all `log_line`s.
fn line_starts(rope: Rope) -> List<Int> {
  var rng = random.new(1)
  List.filled_by(calls, _ => rng.below(rope.line_count() - 1) * log_line.size)
}

fn time_reads(rope: Rope) {
  starts = line_starts(rope)
  time("byte_to_char", calls, n => rope.byte_to_char(starts[n]))
  time("char_to_byte", calls, n => rope.char_to_byte(starts[n] * 9 / 10))
  time("line_to_byte", calls, n => rope.line_to_byte(starts[n] / log_line.size))
  time("line", calls, n => rope.line(starts[n] / log_line.size).byte_count())
  time("slice", calls, n => {
    other = starts[calls - 1 - n]
    rope.slice(min(starts[n], other), max(starts[n], other)).byte_count()
  })

  time("concat", calls, _ => rope.concat(rope).byte_count())
  time("walk all chunks", 1, _ => rope.chunks().count())
}

fn time_searches(rope: Rope) {
  (starts, size) = (line_starts(rope), rope.byte_count())
  time("find nearby", calls, n => rope.find("status", starts[n], size) else 0)
  time("find_last nearby", calls, n => rope.find_last("status", 0, starts[n]) else 0)
  time("find, no match", 1, _ => rope.find("timed out", 0, size) else 0)
  time("find_last, no match", 1, _ => rope.find_last("timed out", 0, size) else 0)

  options = Options { ignore_case: true, whole_words: true }
  time("count, both options", 1, _ => rope.count_matches("Status", 0, size, options))
  time("replace on every line", 1, _ => rope.replace_all("\n", "\r\n", 0, size).1)
}

fn time_edits(original: Rope) {
  starts = line_starts(original)
  time("insert, old version kept", calls, n => original.insert(starts[n], "x").byte_count())

  // These aren't closures, which wouldn't own the rope, and so would keep its old version.
  var rope = original, start = Clock.monotonic()
  for n in 0..calls { rope = rope.insert(starts[0] + n, "x") }
  report("type in one place", start, calls, rope.byte_count())

  rope = original
  start = Clock.monotonic()
  for at in starts { rope = rope.insert(at, log_line) }
  report("insert a line anywhere", start, calls, rope.byte_count())

  start = Clock.monotonic()
  for at in starts { rope = rope.delete(at, at + log_line.size) }
  report("delete a line anywhere", start, calls, rope.byte_count())
}

fn time_trims(original: Rope) {
  var log = original, start = Clock.monotonic()
  for _ in 0..calls {
    log = log.insert(log.byte_count(), log_line).keep_newest(original.byte_count())
  }

  report("append a line and trim", start, calls, log.byte_count())
}

fn main() {
  for megabytes in [1, 32, 1000] {
    var text = log_line.repeat(megabytes * 1_000_000 / log_line.size), rope = Rope()
    Console.print("{megabytes} MB")
    time("new", 1, _ => {
      rope = Rope(text)
      rope.line_count()
    })

    time_reads(rope)
    time_searches(rope)
    time_edits(rope)
    time_trims(rope)
    time("insert in a plain string", 20, _ => {
      text.insert(text.first_bytes(text.size / 2).size, log_line)
      1
    })
  }
}
