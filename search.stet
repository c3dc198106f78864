// Finds the matches of a pattern in a range of a rope.
//
// A backward search is a forward one for the reversed pattern in the reversed text, so inside this
// module, positions count from whichever end of the rope the search starts at.

import ./pattern { Pattern }
import ./reader { Reader }
import ./textrope { Options, Rope }

pub type Direction = forward | backward

// How a search sees a text of this size.
data View { size: Int, direction: Direction, ignore_case: Bool }

// Converts the position of some bytes in the text to theirs in the view, or the other way.
inline fn View.place(self, at: Int, size: Int) -> Int {
  if @direction is :forward { at } else { @size - size - at }
}

inline fn View.fold(self, byte: u8) -> u8 {
  if @ignore_case { byte.lower_ascii() } else { byte }
}

inline fn View.byte(self, edit reader: Reader, at: Int) -> u8 { @fold(reader.byte(@place(at, 1))) }

// Whether there's a word character here. No byte of a character outside ASCII is in ASCII, so any
// one of its bytes tells.
inline fn View.has_word_at(self, edit reader: Reader, at: Int) -> Bool {
  0 <= at < @size and @byte(edit reader, at) is 'a'..='z' | 'A'..='Z' | '0'..='9' | '_' | 128..=255
}

// The bytes from `at` to `end` have yet to be searched. The byte before an occurrence has a reader
// of its own, since it may be many chunks back.
pub type Search {
  pattern: Pattern,
  whole_words: Bool,
  view: View,
  ahead: Reader,
  behind: Reader,
  at: Int,
  end: Int,
}

pub fn Search.new(
  rope: Rope,
  pattern: Str,
  start: Int,
  end: Int,
  options: Options,
  direction: Direction,
) -> Search {
  view = View { size: rope.byte_count(), direction, ignore_case: options.ignore_case }
  pattern_view = View { ..view, size: pattern.size }
  bytes = List.filled_by(pattern.size, at => view.fold(pattern[pattern_view.place(at, 1)]))
  at = view.place(start, end - start)
  Search {
    pattern: Pattern(bytes),
    whole_words: options.whole_words,
    view,
    ahead: Reader(rope),
    behind: Reader(rope),
    at,
    end: at + (end - start),
  }
}

// Returns the position of the next match in the rope, and moves past it.
pub fn Search.next(edit self) -> Int? {
  size = @pattern.bytes.size
  var matched = 0
  while @at < @end {
    matched = @pattern.advance(matched, @view.byte(edit @ahead, @at))
    @at += 1
    if matched < size { continue }

    start = @at - size
    is_in_word = @whole_words
      and (@view.has_word_at(edit @ahead, @at) or @view.has_word_at(edit @behind, start - 1))
    if not is_in_word { return @view.place(start, size) }
  }

  none
}
