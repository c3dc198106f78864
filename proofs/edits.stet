// Lemmas about what an edit of a plain string leaves alone on either side.
part of counts

// Whether two texts are the same up to a position that they both have.
pub spec fn share_head(a: [u8], b: [u8], end: Counts) -> Bool {
  opaque

  is_position(end, a) and is_position(end, b) and a[..end.bytes] == b[..end.bytes]
}

// Whether two texts are the same from a position of each on.
pub spec fn share_tail(a: [u8], in_a: Counts, b: [u8], in_b: Counts) -> Bool {
  opaque

  claim if result {
    is_position(in_a, a) and is_position(in_b, b) and a.size - in_a.bytes == b.size - in_b.bytes
  }

  is_position(in_a, a) and is_position(in_b, b) and a[in_a.bytes..] == b[in_b.bytes..]
}

// Whether two texts have the same positions and lines in their first `size` bytes.
pub spec fn agree_up_to(a: [u8], b: [u8], size: Int) -> Bool {
  (every byte in 0..=size { a.is_boundary(byte) == b.is_boundary(byte) }) and every at: Counts {
    if at.bytes <= size {
      is_position(at, a) == is_position(at, b)
        and is_line_position(at, a, at.breaks) == is_line_position(at, b, at.breaks)
    }
  }
}

pub proof fn head_is_shared(a: [u8], b: [u8], end: Counts) {
  require share_head(a, b, end)
  claim agree_up_to(a, b, end.bytes)
}

// Any other position is on the same side of this one in each unit.
pub proof fn others_are_ordered(text: [u8], at: Counts) {
  require is_position(at, text)
  claim every other: Counts {
    if is_position(other, text) {
      if other.bytes <= at.bytes { other.precedes(at) } else { at.precedes(other) }
    }
  } by {
    positions_are_ordered(text, other, at)
  }

  claim every other: Counts {
    if is_line_position(other, text, other.breaks) and other.breaks <= at.breaks {
      other.bytes <= at.bytes
    }
  }
}

pub proof fn edit_keeps_sides(text: [u8], start: Counts, end: Counts, added: [u8], cursor: Counts) {
  spec edited = spliced(text, start.bytes, end.bytes, added)

  require is_span(start, end, text), text.is_boundary(0), added.is_boundary(0)
  require cursor.is_valid(), start.until(cursor).measure(added)

  claim share_head(text, edited, start) and agree_up_to(text, edited, start.bytes)
  claim share_tail(text, end, edited, cursor) and share_tail(edited, cursor, text, end)
  claim every line: Counts {
    if is_line_position(line, text, start.breaks) { is_line_position(line, edited, start.breaks) }
  }

  claim every counts: Counts {
    if counts.measure(edited) { counts.is_all(edited) }
  }

  claim chars_in(edited) == cursor.chars + chars_in(text) - end.chars
  claim breaks_in(edited) == cursor.breaks + breaks_in(text) - end.breaks

  edit_has_sides(text, start, end, added, cursor)
  others_are_ordered(text, start)
}

proof fn edit_has_sides(text: [u8], start: Counts, end: Counts, added: [u8], cursor: Counts) {
  spec edited = spliced(text, start.bytes, end.bytes, added)

  require is_span(start, end, text), text.is_boundary(0), added.is_boundary(0)
  require cursor.is_valid(), start.until(cursor).measure(added)

  claim share_head(text, edited, start) and is_position(Counts {}, edited)
  claim share_tail(text, end, edited, cursor) and share_tail(edited, cursor, text, end)
  claim chars_in(edited) == cursor.chars + chars_in(text) - end.chars
  claim breaks_in(edited) == cursor.breaks + breaks_in(text) - end.breaks

  unfold is_position(end, text)
  prove edited[..start.bytes] == text[..start.bytes] and edited[cursor.bytes..] == text[end.bytes..]
  prove edited[..cursor.bytes] == text[..start.bytes] + added
  prove is_position(start, edited) and is_position(cursor, edited)
}

pub proof fn tail_is_shared(a: [u8], in_a: Counts, b: [u8], in_b: Counts, from: Int, to: Int) {
  spec shift = in_b.bytes - in_a.bytes

  require share_tail(a, in_a, b, in_b), in_a.bytes <= from <= to <= a.size

  claim a[from..to] == b[from + shift..to + shift]
    and a.is_boundary(to) == b.is_boundary(to + shift)
}

proof fn tail_is_part(a: [u8], in_a: Counts, b: [u8], in_b: Counts) {
  require share_tail(a, in_a, b, in_b)
  claim has_part(a, in_a, a[in_a.bytes..]) and has_part(b, in_b, a[in_a.bytes..])
}

pub proof fn position_in_tail(a: [u8], in_a: Counts, b: [u8], in_b: Counts, at: Counts) {
  spec inner = in_a.until(at)

  require share_tail(a, in_a, b, in_b), is_span(in_a, at, a), b.size <= Int.max_value()

  claim inner.is_valid() and in_b.can_add(inner)
  claim is_position(in_b.plus(inner), b)
  claim if inner.bytes > 0 { a[at.bytes - 1] == b[in_b.bytes + inner.bytes - 1] }

  positions_are_ordered(a, in_a, at)
}

pub proof fn line_in_head(a: [u8], b: [u8], end: Counts, line: Int) {
  require share_head(a, b, end),
    is_position(Counts {}, a),
    is_position(Counts {}, b),
    0 <= line < end.breaks
  claim line < breaks_in(a) and line_of(a, line) == line_of(b, line)

  line_in_part(a, Counts {}, a[0..end.bytes], line)
  line_in_part(b, Counts {}, b[0..end.bytes], line)
}

pub proof fn line_in_tail(a: [u8], in_a: Counts, b: [u8], in_b: Counts, line: Int) {
  spec same = line - in_a.breaks + in_b.breaks

  require share_tail(a, in_a, b, in_b), in_a.breaks < line <= breaks_in(a)

  claim same <= breaks_in(b) and line_of(a, line) == line_of(b, same)

  tail_is_part(a, in_a, b, in_b)
  line_in_part(a, in_a, a[in_a.bytes..], line - in_a.breaks)
}
