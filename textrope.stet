// A persistent rope for large texts.
//
// A Rope never changes. An edit returns a new version, which shares all but a few chunks with the
// old one, and copying a Rope takes constant time.
//
// Positions count from 0. A character is a Unicode scalar value. A line break is an LF, so CR LF is
// one break and a lone CR is none.

pub module

import ./counts { breaks_in, chars_in, is_char_start, is_line_start }
import ./tree { Place, Tree, join }

// The most bytes that a rope can have, so that its number of lines fits in an Int. Since parts are
// shared, a rope that's joined to itself over and over gets there with little memory.
pub const max_bytes: Int = Int.max_value() - 1

pub type Rope { root: Tree }
  claim @root.counts.bytes <= max_bytes

// An iterator of Strs, which are borrowed from a rope.
pub type Chunks = tree.Chunks

// Why a call was refused.
pub type Error = out_of_range(OutOfRange) | inside_char(Int) | backwards(Backwards) | too_large

// A position, in the unit that the call takes, and the last one that the call would have accepted.
pub data OutOfRange { position: Int, last: Int }

// A range of bytes that ends before it starts.
pub data Backwards { start: Int, end: Int }

Error is Shown {
  fn text(self) -> Text {
    match self {
      :out_of_range(range) => "position {range.position} isn't between 0 and {range.last}"
      :inside_char(byte) => "byte {byte} is inside a character"
      :backwards(range) => "the range {range.start}..{range.end} ends before it starts"
      :too_large => "a rope can't have more than {max_bytes} bytes"
    }
  }
}

Rope is Shown {
  // Copies the whole text into one string.
  fn text(self) -> Text {
    claim result.bytes == @bytes()

    var out = ""
    out.reserve(@byte_count())
    @root.write_to(edit out)
    out
  }
}

// Two ropes are equal if their texts are, wherever their chunks end.
Rope is Equal {
  fn equals(self, other: Rope) -> Bool {
    if @root.counts != other.root.counts { return false }

    var theirs = other.chunks(), unmatched: [u8] = []
    for chunk in @chunks() {
      var rest = chunk.bytes
      while not rest.is_empty() {
        if unmatched.is_empty() {
          unmatched = (theirs.next() else panic("the sizes match")).bytes
        }

        size = min(rest.size, unmatched.size)
        if rest[..size] != unmatched[..size] { return false }
        rest = rest[size..]
        unmatched = unmatched[size..]
      }
    }

    true
  }
}

// Copies a string into a new rope.
pub fn Rope.new(text: Str = "") -> Rope {
  claim result.bytes() == text.bytes

  Rope { root: Tree.of(text) }
}

pub fn Rope.byte_count(self) -> Int {
  claim result == @bytes().size

  @root.counts.bytes
}

pub fn Rope.char_count(self) -> Int {
  claim result == chars_in(@bytes())

  @root.counts.chars
}

// One more than the number of line breaks. So an empty rope has one line, and a rope that ends with
// a break has an empty last line.
pub fn Rope.line_count(self) -> Int {
  claim result == breaks_in(@bytes()) + 1

  @root.counts.breaks + 1
}

pub fn Rope.is_empty(self) -> Bool { @byte_count() == 0 }

// Walks the text in order without copying it. Each chunk is one or more whole characters. Where
// chunks end depends on how the rope was made, and may be between a CR and its LF.
pub fn Rope.chunks(self) -> Chunks { @root.chunks() }

// Returns a version with `text` inserted at a byte position.
pub fn Rope.insert(take self, at: Int, text: Str) -> Rope fails Error {
  spec was = (old self).bytes()

  claim succeeds == (was.is_boundary(at) and was.size + text.size <= max_bytes)
  claim if succeeds { result.bytes() == was[..at] + text.bytes + was[at..] }

  @replace(at, at, text)
}

// Returns a version without the bytes from `start` up to but not including `end`.
pub fn Rope.delete(take self, start: Int, end: Int) -> Rope fails Error {
  spec was = (old self).bytes()

  claim succeeds == is_range(was, start, end)
  claim if succeeds { result.bytes() == was[..start] + was[end..] }

  @replace(start, end, "")
}

// Returns a version with `text` in place of the bytes from `start` up to but not including `end`.
pub fn Rope.replace(take self, start: Int, end: Int, text: Str) -> Rope fails Error {
  spec was = (old self).bytes()

  claim succeeds
    == (is_range(was, start, end) and was.size - (end - start) + text.size <= max_bytes)
  claim if succeeds { result.bytes() == was[..start] + text.bytes + was[end..] }

  @check_range(start, end)
  check_room(@byte_count() - (end - start), text.size)
  var root = take @root
  root.replace(start, end, text)
  Rope { root }
}

// Returns the text from byte `start` up to but not including byte `end`.
pub fn Rope.slice(self, start: Int, end: Int) -> Rope fails Error {
  claim succeeds == is_range(@bytes(), start, end)
  claim if succeeds { result.bytes() == @bytes()[start..end] }

  @check_range(start, end)
  Rope { root: @root.slice(start, end) }
}

// Returns the text of a line, with its line break if it has one.
pub fn Rope.line(self, line: Int) -> Rope fails Error {
  claim succeeds == (0 <= line <= breaks_in(@bytes()))
  claim if succeeds {
    any from in 0..=@bytes().size {
      any to in from..=@bytes().size {
        is_line(@bytes(), line, from, to) and result.bytes() == @bytes()[from..to]
      }
    }
  }

  start = @line_to_byte(line)
  end = if line == @line_count() - 1 { @byte_count() } else { @line_to_byte(line + 1) }
  Rope { root: @root.slice(start, end) }
}

// Returns this text followed by the other.
pub fn Rope.concat(take self, take other: Rope) -> Rope fails Error {
  spec joined = (old self).bytes() + (old other).bytes()

  claim if joined.size > max_bytes { fails } else { succeeds and result.bytes() == joined }

  check_room(@byte_count(), other.byte_count())
  Rope { root: join(take @root, take other.root) }
}

// Returns the number of characters before a byte position.
pub fn Rope.byte_to_char(self, byte: Int) -> Int fails Error {
  claim succeeds == @bytes().is_boundary(byte)
  claim if succeeds { result == chars_in(@bytes()[..byte]) }

  @at_byte(byte).char()
}

// Returns the line that a byte position is on. A line break is part of the line that it ends.
pub fn Rope.byte_to_line(self, byte: Int) -> Int fails Error {
  claim succeeds == @bytes().is_boundary(byte)
  claim if succeeds { result == breaks_in(@bytes()[..byte]) }

  @at_byte(byte).line()
}

// Returns the number of bytes before a character position.
pub fn Rope.char_to_byte(self, char: Int) -> Int fails Error {
  claim succeeds == (0 <= char <= chars_in(@bytes()))
  claim if succeeds { is_char_start(@bytes(), char, result) }

  @at_char(char).byte()
}

// Returns the line that a character position is on.
pub fn Rope.char_to_line(self, char: Int) -> Int fails Error {
  claim succeeds == (0 <= char <= chars_in(@bytes()))
  claim if succeeds {
    any byte in 0..=@bytes().size {
      is_char_start(@bytes(), char, byte) and result == breaks_in(@bytes()[..byte])
    }
  }

  @at_char(char).line()
}

// Returns the byte position at which a line starts.
pub fn Rope.line_to_byte(self, line: Int) -> Int fails Error {
  claim succeeds == (0 <= line <= breaks_in(@bytes()))
  claim if succeeds { is_line_start(@bytes(), line, result) }

  @at_line(line).byte()
}

// Returns the character position at which a line starts.
pub fn Rope.line_to_char(self, line: Int) -> Int fails Error {
  claim succeeds == (0 <= line <= breaks_in(@bytes()))
  claim if succeeds {
    any byte in 0..=@bytes().size {
      is_line_start(@bytes(), line, byte) and result == chars_in(@bytes()[..byte])
    }
  }

  @at_line(line).char()
}

fn Rope.at_byte(self, byte: Int) -> Place {
  check_position(byte, @byte_count())
  place = @root.at_byte(byte)
  if place.is_inside_char() { fail Error.inside_char(byte) }
  place
}

fn Rope.at_char(self, char: Int) -> Place {
  check_position(char, @char_count())
  @root.at_char(char)
}

fn Rope.at_line(self, line: Int) -> Place {
  check_position(line, @line_count() - 1)
  @root.at_line(line)
}

fn Rope.check_range(self, start: Int, end: Int) {
  _ = @at_byte(start)
  if end != start { _ = @at_byte(end) }
  if end < start { fail Error.backwards(Backwards { start, end }) }
}

fn check_position(position: Int, last: Int) {
  if position < 0 or position > last { fail Error.out_of_range(OutOfRange { position, last }) }
}

fn check_room(kept: Int, added: Int) {
  if added > max_bytes - kept { fail Error.too_large }
}

// The plain string that a rope stands for. This is only for claims, and is never compiled.
pub spec fn Rope.bytes(self) -> [u8] { @root.text() }

pub spec fn is_range(text: [u8], start: Int, end: Int) -> Bool {
  start <= end and text.is_boundary(start) and text.is_boundary(end)
}

pub spec fn is_line(text: [u8], line: Int, start: Int, end: Int) -> Bool {
  is_line_start(text, line, start)
    and if line == breaks_in(text) { end == text.size } else { is_line_start(text, line + 1, end) }
}
