// Laws about several calls. This file is only here for its claims, and users can't import it.

part proofs/laws

import ./counts { breaks_in, chars_in, chars_in_counts_chars, is_char_start, is_line_start }
import ./draft { max_removed }
import ./query { Query, replaced_from }
import ./textrope { Options, Rope, can_search, is_range, max_bytes }
import ./tree { height_is_logarithmic, tree_holds_little }

// Converting a character position to bytes and back returns the same position.
pub fn char_round_trip(rope: Rope, char: Int) -> Int {
  claim if 0 <= char <= chars_in(rope.bytes()) { succeeds and result == char }

  rope.byte_to_char(rope.char_to_byte(char))
}

// So does converting a byte position that's between characters.
pub fn byte_round_trip(rope: Rope, byte: Int) -> Int {
  claim if rope.bytes().is_boundary(byte) { succeeds and result == byte }

  rope.char_to_byte(rope.byte_to_char(byte))
}

// Deleting what was just inserted loses nothing else.
pub fn insert_is_undone(rope: Rope, at: Int, text: Str) -> Bool {
  claim if rope.bytes().is_boundary(at) and rope.bytes().size + text.size <= max_bytes {
    succeeds and result
  }

  rope.insert(at, text).delete(at, at + text.size) == rope
}

// Cutting a range out and pasting it back loses nothing.
pub fn cut_is_undone(rope: Rope, start: Int, end: Int) -> Bool {
  claim if is_range(rope.bytes(), start, end) { succeeds and result }

  (cut, rest) = (rope.slice(start, end), rope.delete(start, end))
  rest.slice(0, start).concat(cut).concat(rest.slice(start, rest.byte_count())) == rope
}

// A caller that saves a rope a chunk at a time gets its whole text, and finishes.
pub fn saved(rope: Rope) -> List<u8> {
  claim result == rope.bytes()
  claim never panics
  claim terminates

  var file = List<u8>()
  for chunk in rope.chunks() {
    invariant file + _rest.rest() == rope.bytes()
    decreases _rest.rest().size

    file.extend(chunk)
  }

  file
}

// The rope counts characters as Stet's own strings do.
pub fn counts_chars_as_a_string(rope: Rope) -> Bool {
  claim result

  proof chars_in_counts_chars(rope.bytes())
  rope.char_count() == rope.text().char_count()
}

// What Find Next shows can be selected, and is the pattern itself unless case is ignored.
pub fn match_is_selected(rope: Rope, pattern: Str, start: Int, end: Int, options: Options) -> Bool {
  claim if can_search(rope.bytes(), pattern.bytes, start, end) {
    succeeds and (result or options.ignore_case)
  }

  at = rope.find(pattern, start, end, options) else return true
  rope.slice(at, at + pattern.size) == Rope(pattern)
}

// Replacing a string with itself loses nothing.
pub fn same_text_is_put_back(rope: Rope, pattern: Str, start: Int, end: Int) -> Bool {
  claim if can_search(rope.bytes(), pattern.bytes, start, end) { succeeds and result }

  proof if is_range(rope.bytes(), start, end) {
    same_bytes_are_put_back(rope.query(pattern, start, end, Options {}), 0)
  }

  rope.replace_all(pattern, pattern, start, end).0 == rope
}

// Replacing in a selection never changes the text before it or after it.
pub fn only_the_range_is_changed(
  rope: Rope,
  pattern: Str,
  replacement: Str,
  start: Int,
  end: Int,
  options: Options,
) -> Rope {
  spec was = rope.bytes()

  claim if succeeds {
    after = result.bytes().size - (was.size - end)
    start <= after
      and result.bytes()[..start] == was[..start]
      and result.bytes()[after..] == was[end..]
  }

  proof if is_range(was, start, end) {
    sides_are_kept(rope.query(pattern, start, end, options), 0, replacement.bytes)
  }

  rope.replace_all(pattern, replacement, start, end, options).0
}

// What's left of a log is its end, unchanged, and is never over the limit.
pub fn only_the_end_is_left(log: Rope, limit: Int) -> Rope {
  spec was = log.bytes()

  claim if limit >= 0 {
    succeeds
      and result.bytes().size <= min(limit, was.size)
      and result.bytes() == was[was.size - result.bytes().size..]
  }

  log.keep_newest(limit)
}

// No line is lost that would have fitted along with all that follows it.
pub fn line_that_fits_is_kept(log: Rope, limit: Int, line: Int) -> Bool {
  claim if limit >= 0 and 0 <= line <= breaks_in(log.bytes()) { succeeds and result }

  needed = log.byte_count() - log.line_to_byte(line)
  needed > limit or needed <= log.keep_newest(limit).byte_count()
}

// A viewer doesn't go blank if it has room for a character of any size.
pub fn viewer_is_not_blank(log: Rope, limit: Int) -> Bool {
  claim if limit >= 4 and log.bytes().size > 0 { succeeds and result }

  proof if log.bytes().size > 0 { last_char_is_short(log) }
  not log.keep_newest(limit).is_empty()
}

// The height of a rope's tree is logarithmic in the rope's own size, whatever it used to hold.
pub proof fn rope_is_low(rope: Rope) {
  spec height = rope.stored_tree().height()

  claim if height >= 2 { 4.power(height - 2) <= rope.bytes().size + max_removed }

  height_is_logarithmic(rope.stored_tree())
}

// The next two have the figures that README.md promises, and not the code's constants, so that a
// change to a constant can't loosen them.

// Deleted text leaves a rope's tree, apart from 2 KB.
pub proof fn deleted_text_is_dropped(rope: Rope) {
  claim rope.stored_tree().counts.bytes <= rope.bytes().size + 2 * 1024
}

// A rope holds at most ten times its text, plus 256 KB, however it was made.
pub proof fn rope_holds_little(rope: Rope) {
  claim rope.memory() <= 10 * rope.bytes().size + 256 * 1024

  tree_holds_little(rope.stored_tree())
}

// The conversions' claims speak only of the text. These two show that they leave just one answer,
// so it can't depend on where chunks end.

pub proof fn char_starts_once(text: [u8], char: Int, a: Int, b: Int) {
  require is_char_start(text, char, a), is_char_start(text, char, b), a <= b
  claim a == b
}

pub proof fn line_starts_once(text: [u8], line: Int, a: Int, b: Int) {
  require is_line_start(text, line, a), is_line_start(text, line, b), a <= b
  claim a == b
}
