// Refuses a caller's bad arguments, and turns each good position into the counts before it.
part of textrope

inline fn Rope.before_byte(self, byte: Int) -> Counts {
  claim succeeds == @bytes().is_boundary(byte)
  claim if succeeds { result.bytes == byte and is_position(result, @bytes()) }
  claim if fails error { error.is_for_byte(@bytes(), byte) }

  check_position(byte, @byte_count())
  @try_before_byte(byte) else fail Error.inside_char(byte)
}

inline fn Rope.before_char(self, char: Int) -> Counts {
  check_position(char, @char_count())
  match @state {
    :settled(tree) => tree.before_char(char)
    :drafted(draft) => draft.before_char(char)
  }
}

inline fn Rope.before_line(self, line: Int) -> Counts {
  check_position(line, @line_count() - 1)
  match @state {
    :settled(tree) => tree.before_line(line)
    :drafted(draft) => draft.before_line(line)
  }
}

// Returns the counts before each end of a range of bytes.
inline fn Rope.range(self, start: Int, end: Int) -> (Counts, Counts) {
  from = @before_byte(start)
  to = if end == start { from } else { @before_byte(end) }
  if end < start { fail Error.backwards(Backwards { start, end }) }
  (from, to)
}

fn Rope.check_search(self, pattern: Str, start: Int, end: Int) {
  _ = @range(start, end)
  if pattern.is_empty() { fail Error.empty_pattern }
}

fn check_position(position: Int, last: Int) {
  if position < 0 or position > last { fail Error.out_of_range(OutOfRange { position, last }) }
}

fn check_room(kept: Int, added: Int) {
  if added > max_bytes - kept { fail Error.too_large }
}

// Refuses matches that would add more than `room` bytes, at `growth` each. This comes first, since
// building such a result could run out of memory long before it was too large.
fn check_growth(matches: Matches, range_size: Int, growth: Int, room: Int) {
  proved require room >= 0 and matches.remaining().size <= range_size
  claim fails == (matches.remaining().size * growth > room)
  claim if fails { fails Error.too_large }
  claim never panics
  claim terminates

  if growth <= 0 { return }
  most = room / growth
  if most < range_size and (copy matches).get(most) is not none { fail Error.too_large }
}
