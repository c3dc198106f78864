// Reads a rope at any position. It keeps the last chunk that it found, so a pass in either
// direction searches the tree once for each chunk, and not for each byte.

import ./textrope { Rope }

// `chunk` is the rope's text from byte `start` on.
pub type Reader { pub readonly rope: read Rope, start: Int = 0, chunk: Str = "" }

pub fn Reader.new(rope: Rope) -> Reader { Reader { rope } }

pub inline fn Reader.byte(edit self, at: Int) -> u8 {
  @move_to(at)
  @chunk[at - @start]
}

// Returns the text from `start` to `end`, or as much of its start as is in one chunk.
pub inline fn Reader.text(edit self, start: Int, end: Int) -> Str {
  @move_to(start)
  @chunk[start - @start..min(end - @start, @chunk.size)]
}

// Returns as much of the bytes from `start` to `end` as is in the same chunk as `at`.
pub inline fn Reader.bytes_around(edit self, at: Int, start: Int, end: Int) -> [u8] {
  @move_to(at)
  @chunk.bytes[max(start - @start, 0)..min(end - @start, @chunk.size)]
}

inline fn Reader.move_to(edit self, at: Int) {
  if not 0 <= at - @start < @chunk.size { (@start, @chunk) = @rope.chunk_around(at) }
}
