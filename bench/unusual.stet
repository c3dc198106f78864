// Times ropes that are unlike the load in load.stet: tiny ones, and texts of unusual kinds.
import random
import textrope { Rope }
import ./timing { time }

const calls = 200_000

fn time_text(name: Str, text: Str) {
  Console.print(name)
  var rope = Rope(), rng = random.new(1)
  time("new", (50_000_000 / text.size).clamp(1, calls), _ => {
    rope = Rope(text)
    rope.line_count()
  })

  time("char_to_byte", calls, _ => rope.char_to_byte(rng.below(rope.char_count())))
  time("line_to_byte", calls, _ => rope.line_to_byte(rng.below(rope.line_count())))
  time("line", calls, _ => rope.line(rng.below(rope.line_count())).byte_count())
  time("insert anywhere", calls, _ => {
    edited = rope.insert(rope.char_to_byte(rng.below(rope.char_count())), "x")
    if text.size > 1000 { rope = edited }
    edited.byte_count()
  })

  time("walk all chunks", 1, _ => rope.chunks().map(chunk => chunk.size).sum())
}

fn main() {
  time_text("A tiny text", "héllo\nworld")
  time_text("One line of 30 MB", "[1,\"é\"],".repeat(3_333_333))
  time_text("30 MB of line breaks", "\n".repeat(30_000_000))
  time_text("30 MB of short lines", "12345678\n".repeat(3_333_333))
  time_text("30 MB of long lines in Japanese", ("日本語".repeat(200) + "\n").repeat(16_666))
}
