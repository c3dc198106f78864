// Finds the matches of a pattern in a range of a rope.

import ./pattern { Pattern }
import ./reader { Reader }
import ./textrope { Rope }

// The bytes from `at` to `end` have yet to be searched.
pub type Search { pattern: Pattern, reader: Reader, at: Int, end: Int }

pub fn Search.new(rope: Rope, pattern: Str, start: Int, end: Int) -> Search {
  Search { pattern: Pattern(copy pattern.bytes), reader: Reader(rope), at: start, end }
}

// Returns the next match, and moves past it.
pub fn Search.next(edit self) -> Int? {
  size = @pattern.bytes.size
  var matched = 0
  while @at < @end {
    matched = @pattern.advance(matched, @reader.byte(@at))
    @at += 1
    if matched == size { return @at - size }
  }

  none
}
