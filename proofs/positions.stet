// Lemmas about positions in a plain string.
part of counts

// The three units agree about which of two positions comes first.
pub proof fn positions_are_ordered(text: [u8], a: Counts, b: Counts) {
  require is_position(a, text), is_position(b, text)
  claim if a.bytes <= b.bytes { a.precedes(b) } else { b.precedes(a) }
  claim (a.bytes == b.bytes) == (a.chars == b.chars)

  if a.bytes <= b.bytes { span_is_part(text, a, b) } else { span_is_part(text, b, a) }
}

// The text between two positions has the difference of their counts.
pub proof fn span_is_part(text: [u8], start: Counts, end: Counts) {
  require is_span(start, end, text)
  claim start.precedes(end) and (start.bytes == end.bytes or start.chars < end.chars)
  claim has_part(text, start, text[start.bytes..end.bytes])
  claim end.minus(start).is_all(text[start.bytes..end.bytes])
}

pub proof fn counts_add_up(a: Counts, first: [u8], b: Counts, second: [u8], sum: Counts) {
  require a.is_all(first), b.is_all(second), sum.is_sum(a, b)
  claim sum.is_all(first + second) and is_position(a, first + second)
}

pub proof fn texts_are_parts(counts: Counts, first: [u8], second: [u8]) {
  require counts.is_all(first), second.is_boundary(0)
  claim has_part(first + second, Counts {}, first) and has_part(first + second, counts, second)
}

// A position in a part is one in the whole text, once the part's start is added.
pub proof fn position_in_part(text: [u8], start: Counts, part: [u8], inner: Counts, outer: Counts) {
  require has_part(text, start, part), outer.is_sum(start, inner), 0 <= inner.bytes <= part.size
  claim is_position(inner, part) == is_position(outer, text)
  claim if inner.bytes > 0 { part[inner.bytes - 1] == text[outer.bytes - 1] }

  unfold is_position(start, text)
  unfold is_position(inner, part)
  unfold is_position(outer, text)
}

pub proof fn boundary_in_part(text: [u8], start: Counts, part: [u8], byte: Int) {
  require has_part(text, start, part), 0 <= byte <= part.size
  claim part.is_boundary(byte) == text.is_boundary(start.bytes + byte)
}

pub proof fn slice_in_part(text: [u8], start: Counts, part: [u8], from: Int, to: Int) {
  require has_part(text, start, part), 0 <= from <= to <= part.size
  claim part[from..to] == text[start.bytes + from..start.bytes + to]
}

// A range of the text that lies within a part is a range of that part.
pub proof fn span_in_part(text: [u8], start: Counts, part: [u8], from: Counts, to: Counts) {
  require has_part(text, start, part), is_span(from, to, text)
  require start.bytes <= from.bytes, to.bytes <= start.bytes + part.size
  claim is_span(start.until(from), start.until(to), part)
  claim part[from.bytes - start.bytes..to.bytes - start.bytes] == text[from.bytes..to.bytes]

  position_in_part(text, start, part, start.until(from), from)
  position_in_part(text, start, part, start.until(to), to)
}

// To edit a part, and put it back, is to edit the whole text.
pub proof fn splice_in_part(
  text: [u8],
  start: Counts,
  part: [u8],
  from: Int,
  to: Int,
  added: [u8],
) {
  spec base = start.bytes

  require has_part(text, start, part), 0 <= from <= to <= part.size

  claim spliced(text, base, base + part.size, spliced(part, from, to, added))
    == spliced(text, base + from, base + to, added)
}

pub proof fn part_in_part(
  text: [u8],
  start: Counts,
  part: [u8],
  inner: Counts,
  outer: Counts,
  piece: [u8],
) {
  require has_part(text, start, part), has_part(part, inner, piece), outer.is_sum(start, inner)
  claim has_part(text, outer, piece)

  position_in_part(text, start, part, inner, outer)
}

// A line has only one start.
pub proof fn line_starts_at(text: [u8], line: Int, byte: Int) {
  require is_line_start(text, line, byte)
  claim start_of_line(text, line) == byte
}

// A line runs from its start to that of the next, or else to the end of the text.
pub proof fn line_is_between(text: [u8], line: Int, start: Counts, end: Counts) {
  require is_line_position(start, text, line)
  require is_line_position(end, text, line + 1) or (end.is_all(text) and end.breaks == line)
  claim start.precedes(end) and line_of(text, line) == text[start.bytes..end.bytes]

  positions_are_ordered(text, start, end)
  line_starts_at(text, line, start.bytes)
  if end.breaks > line { line_starts_at(text, line + 1, end.bytes) }
}

// The same, for ends that are yet to be found.
pub proof fn line_is_between_its_ends(text: [u8], line: Int) {
  claim every start: Counts {
    every end: Counts {
      if is_line_position(start, text, line)
          and (is_line_position(end, text, line + 1) or (end.is_all(text) and end.breaks == line)) {
        start.precedes(end) and line_of(text, line) == text[start.bytes..end.bytes]
      }
    }
  } by {
    line_is_between(text, line, start, end)
  }
}

// A line of a part is one of the whole text, unless it may go on past either end of the part.
pub proof fn line_in_part(text: [u8], start: Counts, part: [u8], line: Int) {
  require has_part(text, start, part), 0 <= line <= breaks_in(part)
  require line > 0 or start.bytes == 0
  require line < breaks_in(part) or start.bytes + part.size == text.size
  claim line_of(part, line) == line_of(text, start.breaks + line)

  line_start_in_part(text, start, part, line)
}

proof fn line_start_in_part(text: [u8], start: Counts, part: [u8], line: Int) {
  require has_part(text, start, part), line >= 0
  require line > 0 or start.bytes == 0
  require line <= breaks_in(part) or start.bytes + part.size == text.size
  claim start_of_line(text, start.breaks + line) == start.bytes + start_of_line(part, line)

  unfold is_position(start, text)
  byte = start_of_line(part, line)
  if line <= breaks_in(part) {
    line_starts_at(text, start.breaks + line, start.bytes + byte)
  }
}
