// Finds the matches of a pattern in a range of a rope.
//
// A backward search is a forward one for the reversed pattern in the reversed text, so inside this
// module, positions count from whichever end of the rope the search starts at.

import ./pattern { Pattern }
import ./reader { Reader }
import ./textrope { Rope }

pub type Direction = forward | backward

// How a search sees a text of this size.
data View { size: Int, direction: Direction }

// Converts the position of some bytes in the text to theirs in the view, or the other way.
inline fn View.place(self, at: Int, size: Int) -> Int {
  if @direction is :forward { at } else { @size - size - at }
}

inline fn View.byte(self, edit reader: Reader, at: Int) -> u8 { reader.byte(@place(at, 1)) }

// The bytes from `at` to `end` have yet to be searched.
pub type Search { pattern: Pattern, view: View, reader: Reader, at: Int, end: Int }

pub fn Search.new(rope: Rope, pattern: Str, start: Int, end: Int, direction: Direction) -> Search {
  view = View { size: rope.byte_count(), direction }
  pattern_view = View { ..view, size: pattern.size }
  bytes = List.filled_by(pattern.size, at => pattern[pattern_view.place(at, 1)])
  at = view.place(start, end - start)
  Search { pattern: Pattern(bytes), view, reader: Reader(rope), at, end: at + (end - start) }
}

// Returns the position of the next match in the rope, and moves past it.
pub fn Search.next(edit self) -> Int? {
  size = @pattern.bytes.size
  var matched = 0
  while @at < @end {
    matched = @pattern.advance(matched, @view.byte(edit @reader, @at))
    @at += 1
    if matched == size { return @view.place(@at - size, size) }
  }

  none
}
