// Laws about several calls. This file is only here for its claims, and users can't import it.
import ./counts { chars_in, is_char_start, is_line_start }
import ./textrope { Rope }

// Converting a character position to bytes and back returns the same position.
pub fn char_round_trip(rope: Rope, char: Int) -> Int {
  claim if 0 <= char <= chars_in(rope.bytes()) { succeeds and result == char }

  rope.byte_to_char(rope.char_to_byte(char))
}

// So does converting a byte position that's between characters.
pub fn byte_round_trip(rope: Rope, byte: Int) -> Int {
  claim if rope.bytes().is_boundary(byte) { succeeds and result == byte }

  rope.char_to_byte(rope.byte_to_char(byte))
}

// The conversions' claims speak only of the text. These two show that they leave just one answer,
// so it can't depend on where chunks end.

pub proof fn char_starts_once(text: [u8], char: Int, a: Int, b: Int) {
  require is_char_start(text, char, a), is_char_start(text, char, b), a <= b
  claim a == b
}

pub proof fn line_starts_once(text: [u8], line: Int, a: Int, b: Int) {
  require is_line_start(text, line, a), is_line_start(text, line, b), a <= b
  claim a == b
}
