// A persistent rope for large texts.
//
// A Rope never changes. An edit returns a new version, which shares all but a few chunks with the
// old one, and copying a Rope takes constant time.
//
// Positions count from 0. A character is a Unicode scalar value. A line break is an LF, so CR LF is
// one break and a lone CR is none.

pub module

import ./tree { Tree }

pub type Rope { root: Tree }

// An iterator of Strs, which are borrowed from a rope.
pub type Chunks = tree.Chunks

Rope is Shown {
  // Copies the whole text into one string.
  fn text(self) -> Text {
    var out = ""
    out.reserve(@byte_count())
    @root.write_to(edit out)
    out
  }
}

// Copies a string into a new rope.
pub fn Rope.new(text: Str = "") -> Rope { Rope { root: Tree.of(text) } }

pub fn Rope.byte_count(self) -> Int { @root.counts.bytes }

pub fn Rope.char_count(self) -> Int { @root.counts.chars }

// One more than the number of line breaks. So an empty rope has one line, and a rope that ends with
// a break has an empty last line.
pub fn Rope.line_count(self) -> Int { @root.counts.breaks + 1 }

pub fn Rope.is_empty(self) -> Bool { @byte_count() == 0 }

// Walks the text in order without copying it. Each chunk is one or more whole characters. Where
// chunks end depends on how the rope was made, and may be between a CR and its LF.
pub fn Rope.chunks(self) -> Chunks { @root.chunks() }
