// Reads a rope at any position. It keeps the last chunk that it found, so a pass in either
// direction searches the tree once for each chunk, and not for each byte.

import ./counts { is_piece }
import ./query { char_is_in_text, is_char_around }
import ./textrope { Rope, is_range }

// `chunk` is the rope's text from byte `start` on.
pub type Reader { pub readonly rope: read Rope, start: Int = 0, chunk: Str = "" }
  claim @start >= 0 and (@chunk.is_empty() or is_piece(@chunk.bytes, @rope.bytes(), @start))

pub fn Reader.new(rope: Rope) -> Reader {
  claim result.rope.bytes() == rope.bytes()

  Reader { rope }
}

pub inline fn Reader.byte(edit self, at: Int) -> u8 {
  proved require 0 <= at < @rope.bytes().size
  claim result == @rope.bytes()[at]
  claim @rope.bytes() == (old self).rope.bytes()
  claim never panics
  claim terminates

  @move_to(at)
  @chunk[at - @start]
}

// Returns the character that has a byte. All of it is in that byte's chunk.
pub inline fn Reader.char_around(edit self, at: Int) -> Char {
  spec text = (old self).rope.bytes()

  proved require 0 <= at < @rope.bytes().size
  claim any start in at - 3..=at {
    is_char_around(text, start, at) and utf8_point(text, start) == Int(result)
  }

  claim @rope.bytes() == text
  claim never panics
  claim terminates

  @move_to(at)
  var start = at - @start
  while not @chunk.is_boundary(start) {
    // No character starts among the bytes that were passed.
    invariant 0 <= start <= at - @start
    invariant every inside in start + 1..=at - @start { not @chunk.bytes.is_boundary(inside) }
    decreases start

    start -= 1
  }

  proof char_is_in_text(text, @start + start, @chunk[start..].bytes, at)
  @chunk[start..].chars.first() else panic("the chunk has the byte")
}

// These two return as many of the first or the last bytes of a range as are in one chunk.

pub inline fn Reader.first_bytes(edit self, start: Int, end: Int) -> [u8] {
  proved require 0 <= start < end <= @rope.bytes().size
  claim 0 < result.size <= end - start and result == @rope.bytes()[start..start + result.size]
  claim @start <= start and start + result.size == min(end, @start + @chunk.size)
  claim @rope.bytes() == (old self).rope.bytes()
  claim never panics
  claim terminates

  @move_to(start)
  @chunk.bytes[start - @start..min(end - @start, @chunk.size)]
}

pub inline fn Reader.last_bytes(edit self, start: Int, end: Int) -> [u8] {
  proved require 0 <= start < end <= @rope.bytes().size
  claim 0 < result.size <= end - start and result == @rope.bytes()[end - result.size..end]
  claim @rope.bytes() == (old self).rope.bytes()
  claim never panics
  claim terminates

  @move_to(end - 1)
  @chunk.bytes[max(start - @start, 0)..end - @start]
}

// Returns `first_bytes` as a string, for a range that's whole characters. A search's needn't be.
pub inline fn Reader.text(edit self, start: Int, end: Int) -> Str {
  spec text = (old self).rope.bytes()

  proved require start < end and is_range(@rope.bytes(), start, end)
  claim is_piece(result.bytes, text, start) and result.size <= end - start
  claim @rope.bytes() == text
  claim never panics
  claim terminates

  size = @first_bytes(start, end).size
  @chunk[start - @start..start - @start + size]
}

inline fn Reader.move_to(edit self, at: Int) {
  proved require 0 <= at < @rope.bytes().size
  claim @start <= at < @start + @chunk.size
  claim @rope.bytes() == (old self).rope.bytes()
  claim never panics
  claim terminates

  if not 0 <= at - @start < @chunk.size { (@start, @chunk) = @rope.chunk_around(at) }
}
