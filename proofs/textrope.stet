// Lemmas about a rope's characters and lines.
part of textrope

proof fn line_of_is_line(text: [u8], line: Int) {
  spec start = start_of_line(text, line)
  spec end = start_of_line(text, line + 1)

  require 0 <= line <= breaks_in(text)

  claim start <= end and is_line(text, line, start, end) and line_of(text, line) == text[start..end]
}

// A rope's text is valid UTF-8 up to any character, since each of its chunks is.
internal proof fn rope_is_utf8(rope: Rope, end: Int) {
  require rope.bytes().is_boundary(end)
  decreases end
  claim is_utf8(rope.bytes()[..end])

  if end > 0 {
    (start, chunk) = rope.chunk_around(end - 1)
    rope_is_utf8(rope, start)
    utf8_join(rope.bytes()[..start], chunk.bytes[..end - start])
  }
}

// A line never starts inside a character.
proof fn line_starts_char(rope: Rope, at: Int) {
  claim if starts_line(rope.bytes(), at) { rope.bytes().is_boundary(at) }

  rope_is_utf8(rope, rope.bytes().size)
}

proof fn no_line_starts_between(text: [u8], line: Counts, next: Counts) {
  require is_line_position(line, text, line.breaks), is_line_position(next, text, line.breaks + 1)
  claim every at in line.bytes + 1..next.bytes { not starts_line(text, at) }
}
