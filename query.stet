// What a search of a plain string finds. This is only for claims, and is never compiled.

part proofs/query

import unicode
import ./textrope { Options }

// A search for a pattern in the bytes of a text from `start` up to but not including `end`.
pub spec data Query { text: [u8], pattern: [u8], start: Int, end: Int, options: Options }

pub spec fn Query.has_match_at(self, at: Int) -> Bool {
  @start <= at <= @end - @pattern.size and is_match(@text, at, @pattern, @options)
}

pub spec fn is_match(text: [u8], at: Int, pattern: [u8], options: Options) -> Bool {
  opaque

  claim if result { 0 <= at < at + pattern.size <= text.size }

  end = at + pattern.size
  0 <= at < end <= text.size
    and (every k in 0..pattern.size { are_alike(text[at + k], pattern[k], options) })
    and not (options.whole_words and (has_word_byte(text, at - 1) or has_word_byte(text, end)))
}

pub spec fn are_alike(a: u8, b: u8, options: Options) -> Bool {
  a == b or (options.ignore_case and 'A' <= min(a, b) <= 'Z' and max(a, b) - min(a, b) == 'a' - 'A')
}

// Whether the text has a byte here, which is part of a word character.
pub spec fn has_word_byte(text: [u8], at: Int) -> Bool {
  opaque

  claim if result { 0 <= at < text.size }
  claim if 0 <= at < text.size and text[at] < 128 { result == is_word_point(text[at]) }

  any start in at - 3..=at {
    is_char_around(text, start, at) and is_word_point(utf8_point(text, start))
  }
}

// Whether a character starts at `start`, and has the byte `at`.
pub spec fn is_char_around(text: [u8], start: Int, at: Int) -> Bool {
  0 <= start <= at < text.size and utf8_whole(text, start) and at < start + utf8_width(text[start])
}

// Whether this is the code point of a word character.
pub spec fn is_word_point(point: Int) -> Bool {
  if point < 128 {
    return 'a' <= point <= 'z' or 'A' <= point <= 'Z' or '0' <= point <= '9' or point == '_'
  }

  narrow = u32.of(point) else return false
  char = Char.of(narrow) else return false
  point != 0xfeff and unicode.category(char).label[0] is not ('P' | 'S' | 'Z')
}

// Whether this is the match that starts earliest, or none if there's no match.
pub spec fn Query.is_first(self, found: Int?) -> Bool {
  if found is some(at) and not @has_match_at(at) { return false }
  every earlier in @start..(found else @end) { not @has_match_at(earlier) }
}

// Whether this is the match that starts latest, or none if there's no match.
pub spec fn Query.is_last(self, found: Int?) -> Bool {
  if found is some(at) and not @has_match_at(at) { return false }
  every later in (found else @start - 1) + 1..@end { not @has_match_at(later) }
}

// Whether a match, if there is one, starts and ends between characters.
pub spec fn Query.can_cut_out(self, found: Int?) -> Bool {
  at = found else return true
  @text.is_boundary(at) and @text.is_boundary(at + @pattern.size)
}

// The same search, from a later start.
pub spec fn Query.from(self, start: Int) -> Query { Query { ..self, start } }

// The matches from left to right. Each is the first at or after the end of the one before.
pub spec fn Query.walk(self) -> [Int] {
  opaque

  decreases max(0, @end - @start)
  claim result.size <= max(0, @end - @start)

  if @start >= @end { return [] }
  if @has_match_at(@start) { return [@start] + @from(@start + @pattern.size).walk() }
  @from(@start + 1).walk()
}

// The text with a replacement in place of each of the walk's matches.
pub spec fn Query.replaced(self, replacement: [u8]) -> [u8] {
  replaced_from(@text, 0, @walk(), @pattern.size, replacement)
}

// The text from byte `from` on, with a replacement for the `size` bytes at each of some places,
// which are in order.
pub spec fn replaced_from(
  text: [u8],
  from: Int,
  places: [Int],
  size: Int,
  replacement: [u8],
) -> [u8] {
  opaque

  decreases places.size

  at = places.first() else text.size
  if not 0 <= from <= at <= text.size { return [] }
  if places.size == 0 { return text[from..] }
  text[from..at] + replacement + replaced_from(text, at + size, places[1..], size, replacement)
}
