// Finds the matches of a pattern in a range of a rope.
//
// A backward search is a forward one for the reversed pattern in the reversed text, so inside this
// module, positions count from whichever end of the rope the search starts at.

import masks
import ./pattern { Pattern }
import ./reader { Reader }
import ./textrope { Options, Rope }

pub type Direction = forward | backward

// How a search sees a text of this size.
data View { size: Int, direction: Direction, options: Options }

// Converts the position of some bytes in the text to theirs in the view, or the other way.
inline fn View.place(self, at: Int, size: Int) -> Int {
  if @direction is :forward { at } else { @size - size - at }
}

inline fn View.fold(self, byte: u8) -> u8 {
  if @options.ignore_case { byte.lower_ascii() } else { byte }
}

// No byte of a character outside ASCII is in ASCII, so any one of a character's bytes tells.
inline fn is_in_word(byte: u8) -> Bool {
  byte is 'a'..='z' | 'A'..='Z' | '0'..='9' | '_' | 128..=255
}

inline fn View.has_word_at(self, edit reader: Reader, at: Int) -> Bool {
  0 <= at < @size and is_in_word(reader.byte(@place(at, 1)))
}

// Returns the text from `at` to `end`, or as much of it as is in the same chunk as `at`.
inline fn View.part(self, edit reader: Reader, at: Int, end: Int) -> [u8] {
  start = @place(at, end - at)
  reader.bytes_around(@place(at, 1), start, start + (end - at))
}

// Reads a part of the text until the whole pattern is matched, or the part ends. Returns how many
// bytes that passed, and how many of the pattern's are then matched.
simd fn View.scan(self, part: [u8], pattern: Pattern, matched: Int) -> (Int, Int) {
  view = View { ..self, size: part.size }
  var at = 0, now = matched
  while at < part.size {
    if now == 0 { at = view.skip(part, at, pattern.bytes) }
    now = pattern.advance(now, view.fold(part[view.place(at, 1)]))
    at += 1
    if now < pattern.bytes.size { continue }

    // In a long word, every byte may end an occurrence, and it's slow to return for each.
    runs_on = @options.whole_words and at < part.size and is_in_word(part[view.place(at, 1)])
    if not runs_on { break }
  }

  (at, now)
}

const lanes = 32

// Passes over places at which the pattern can't start, by testing two of its bytes at many places
// at once. It stops short of the text's end.
inline fn View.skip(self, text: [u8], start: Int, pattern: [u8]) -> Int {
  other = min(pattern.size - 1, lanes)
  var at = start
  while at + other + lanes < text.size {
    hits = @marks(text, at, pattern[0]) & @marks(text, at + other, pattern[other])
    if hits != 0 {
      return at + if @direction is :forward { hits.trailing_zeros() } else { hits.leading_zeros() }
    }

    at += lanes
  }

  at
}

// Marks where a byte is, among the places from `at` on. The bits are in the order of the text.
inline fn View.marks(self, text: [u8], at: Int, byte: u8) -> u32 {
  first = @place(at, lanes)
  masks.bitmask_x32(k => @fold(text[first + k]) == byte)
}

// The bytes from `at` to `end` have yet to be searched. The byte before an occurrence has a reader
// of its own, since it may be many chunks back.
pub type Search { pattern: Pattern, view: View, ahead: Reader, behind: Reader, at: Int, end: Int }

pub fn Search.new(
  rope: Rope,
  pattern: Str,
  start: Int,
  end: Int,
  options: Options,
  direction: Direction,
) -> Search {
  view = View { size: rope.byte_count(), direction, options }
  pattern_view = View { ..view, size: pattern.size }
  bytes = List.filled_by(pattern.size, at => view.fold(pattern[pattern_view.place(at, 1)]))
  at = view.place(start, end - start)
  Search {
    pattern: Pattern(bytes),
    view,
    ahead: Reader(rope),
    behind: Reader(rope),
    at,
    end: at + (end - start),
  }
}

// Returns the position of the next match in the rope, and moves past it.
pub fn Search.next(edit self) -> Int? {
  size = @pattern.bytes.size
  var matched = 0
  while @at < @end {
    part = @view.part(edit @ahead, @at, @end)
    (passed, now) = @view.scan(part, @pattern, matched)
    matched = now
    @at += passed
    if matched < size { continue }

    start = @at - size
    touches_word = @view.options.whole_words
      and (@view.has_word_at(edit @ahead, @at) or @view.has_word_at(edit @behind, start - 1))
    if not touches_word { return @view.place(start, size) }
  }

  none
}
