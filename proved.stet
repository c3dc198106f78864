// Laws about several calls. This file is only here for its claims, and users can't import it.
import ./counts { chars_in, chars_in_counts_chars, is_char_start, is_line_start }
import ./textrope { Rope, is_range, max_bytes }
import ./tree { height_is_logarithmic }

// Converting a character position to bytes and back returns the same position.
pub fn char_round_trip(rope: Rope, char: Int) -> Int {
  claim if 0 <= char <= chars_in(rope.bytes()) { succeeds and result == char }

  rope.byte_to_char(rope.char_to_byte(char))
}

// So does converting a byte position that's between characters.
pub fn byte_round_trip(rope: Rope, byte: Int) -> Int {
  claim if rope.bytes().is_boundary(byte) { succeeds and result == byte }

  rope.char_to_byte(rope.byte_to_char(byte))
}

// Deleting what was just inserted loses nothing else.
pub fn insert_is_undone(rope: Rope, at: Int, text: Str) -> Bool {
  claim if rope.bytes().is_boundary(at) and rope.bytes().size + text.size <= max_bytes {
    succeeds and result
  }

  rope.insert(at, text).delete(at, at + text.size) == rope
}

// Cutting a range out and pasting it back loses nothing.
pub fn cut_is_undone(rope: Rope, start: Int, end: Int) -> Bool {
  claim if is_range(rope.bytes(), start, end) { succeeds and result }

  (cut, rest) = (rope.slice(start, end), rope.delete(start, end))
  rest.slice(0, start).concat(cut).concat(rest.slice(start, rest.byte_count())) == rope
}

// A caller that saves a rope a chunk at a time gets its whole text, and finishes.
pub fn saved(rope: Rope) -> List<u8> {
  claim result == rope.bytes()
  claim never panics
  claim terminates

  var file = List<u8>()
  for chunk in rope.chunks() {
    invariant file + _rest.rest() == rope.bytes()
    decreases _rest.rest().size

    file.extend(chunk)
  }

  file
}

// The rope counts characters as Stet's own strings do.
pub fn counts_chars_as_a_string(rope: Rope) -> Bool {
  claim result

  proof chars_in_counts_chars(rope.bytes())
  rope.char_count() == rope.text().char_count()
}

// The height of a rope's tree is logarithmic in the rope's own size, whatever it used to hold.
pub proof fn rope_is_low(rope: Rope) {
  spec height = rope.stored_tree().height()

  claim if height >= 2 { 4.power(height - 2) <= rope.bytes().size + 2048 }

  height_is_logarithmic(rope.stored_tree())
}

// The conversions' claims speak only of the text. These two show that they leave just one answer,
// so it can't depend on where chunks end.

pub proof fn char_starts_once(text: [u8], char: Int, a: Int, b: Int) {
  require is_char_start(text, char, a), is_char_start(text, char, b), a <= b
  claim a == b
}

pub proof fn line_starts_once(text: [u8], line: Int, a: Int, b: Int) {
  require is_line_start(text, line, a), is_line_start(text, line, b), a <= b
  claim a == b
}
