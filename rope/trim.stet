// Finds where `keep_newest` cuts a text, from its counts and without reading its lines.
part of textrope

// Returns the counts before the first line that starts at or after a byte and isn't empty. If
// there's no such line, they're those before the first character there.
fn Rope.cut_from(self, byte: Int) -> Counts {
  proved require 0 <= byte <= @bytes().size
  claim succeeds and is_position(result, @bytes()) and is_cut_for(@bytes(), byte, result.bytes)
  claim never panics
  claim terminates

  first = @before_next_char(byte)
  prove every at in byte..first.bytes { not starts_line(@bytes(), at) } by {
    line_starts_char(self, at)
  }

  if first.breaks == @counts().breaks { return first }
  its_line = @before_line(first.breaks)
  proof others_are_ordered(@bytes(), first)
  if its_line.bytes == first.bytes { return first }
  next_line = @before_line(first.breaks + 1)
  proof no_line_starts_between(@bytes(), its_line, next_line)
  if next_line.bytes < @byte_count() { next_line } else { first }
}

// Returns the counts before a byte position, or after the character that it's inside.
fn Rope.before_next_char(self, byte: Int) -> Counts {
  proved require 0 <= byte <= @bytes().size
  claim is_position(result, @bytes()) and result.bytes >= byte
  claim every inside in byte..result.bytes { not @bytes().is_boundary(inside) }
  claim never panics
  claim terminates

  var at = byte
  loop {
    invariant every inside in byte..at { not @bytes().is_boundary(inside) }
    decreases @bytes().size - at

    if @try_before_byte(at) is some(counts) { return counts }
    at += 1
  }
}
